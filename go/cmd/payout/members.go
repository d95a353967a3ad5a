package main

import (
	"cmp"
	"encoding/json"
	"fmt"
	"strings"

	"typhoon"
)

type member struct {
	Name  string
	Cover typhoon.Cover
}

// readMembers refuses the whole list if anyone in it might be left out, or paid twice.
func readMembers(data []byte) ([]member, error) {
	var records []json.RawMessage
	if err := json.Unmarshal(data, &records); err != nil {
		return nil, err
	}

	members := make([]member, len(records))
	places := map[[2]string]int{}
	for i, record := range records {
		m, place := &members[i], i+1
		if err := checkKeys(record); err != nil {
			return nil, fmt.Errorf("member %d: %w", place, err)
		}
		if err := json.Unmarshal(record, m); err != nil {
			return nil, err
		}
		if strings.TrimSpace(m.Name) == "" {
			return nil, fmt.Errorf("member %d: the name is blank", place)
		}
		who := [2]string{m.Name, m.Cover.Market}
		if earlier, isListed := places[who]; isListed {
			return nil, fmt.Errorf("member %d: %s of %s is already listed, as member %d", place, m.Name, m.Cover.Market, earlier)
		}
		places[who] = place
	}
	return members, nil
}

// checkKeys insists on one name and one cover. Go would keep the last of two, and so lose a member
// whose record ran into the next.
func checkKeys(record []byte) error {
	var given struct{ Name, Cover values }
	if err := json.Unmarshal(record, &given); err != nil {
		return err
	}
	return cmp.Or(given.Name.checkOne("name"), given.Cover.checkOne("cover"))
}

// values counts how often an object has one key.
type values struct {
	count  int
	isNull bool
}

func (v *values) UnmarshalJSON(data []byte) error {
	*v = values{v.count + 1, string(data) == "null"}
	return nil
}

func (v values) checkOne(key string) error {
	if v.count > 1 {
		return fmt.Errorf("%q is repeated", key)
	}
	if v.count == 0 || v.isNull {
		return fmt.Errorf("%q is missing", key)
	}
	return nil
}
