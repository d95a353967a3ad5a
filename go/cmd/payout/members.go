package main

import (
	"cmp"
	"encoding/json"
	"fmt"
	"strings"

	"typhoon"
)

type member struct {
	Name  string
	Cover typhoon.Cover
}

// readMembers refuses the whole list if anyone in it might be left out, or paid twice.
func readMembers(data []byte) ([]member, error) {
	var records []json.RawMessage
	if err := json.Unmarshal(data, &records); err != nil {
		return nil, err
	}

	members := make([]member, len(records))
	places := map[[2]string]int{}
	for i, record := range records {
		m, place := &members[i], i+1
		if err := checkKeys(record); err != nil {
			return nil, fmt.Errorf("member %d: %w", place, err)
		}
		if err := json.Unmarshal(record, m); err != nil {
			return nil, err
		}
		if strings.TrimSpace(m.Name) == "" {
			return nil, fmt.Errorf("member %d: the name is blank", place)
		}
		who := [2]string{m.Name, m.Cover.Market}
		if earlier, isListed := places[who]; isListed {
			return nil, fmt.Errorf("member %d: %s of %s is already listed, as member %d", place, m.Name, m.Cover.Market, earlier)
		}
		places[who] = place
	}
	return members, nil
}

// checkKeys insists on one name and one cover. Go would keep the last of two, and so lose a member
// whose record ran into the next.
func checkKeys(record []byte) error {
	var given struct{ Name, Cover values }
	if err := json.Unmarshal(record, &given); err != nil {
		return err
	}
	return cmp.Or(given.Name.checkOne("name"), given.Cover.checkOne("cover"))
}

// values are all that an object gives for one key.
type values []string

// UnmarshalJSON adds a value to the others. The decoder calls it on the same field each time that it meets
// the key, even with a null. So this sees just the keys that would fill a member, whatever their case.
func (v *values) UnmarshalJSON(data []byte) error {
	*v = append(*v, string(data))
	return nil
}

func (v values) checkOne(key string) error {
	if len(v) > 1 {
		return fmt.Errorf("%q is repeated", key)
	}
	if len(v) == 0 || v[0] == "null" {
		return fmt.Errorf("%q is missing", key)
	}
	return nil
}
