package typhoon

import (
	"bytes"
	"encoding/json"
	"errors"
	"fmt"
	"math/big"
	"reflect"
	"strings"
	"time"
	"unicode/utf8"
)

// In JSON, a quantity is a decimal number of pesos, km, km/h, mm or percent.

func (m Money) MarshalJSON() ([]byte, error)    { return []byte(decimal(m, Peso)), nil }
func (d Distance) MarshalJSON() ([]byte, error) { return []byte(shortDecimal(d, Kilometer)), nil }
func (w Wind) MarshalJSON() ([]byte, error)     { return []byte(shortDecimal(w, KPH)), nil }
func (r Rainfall) MarshalJSON() ([]byte, error) { return []byte(shortDecimal(r, Millimeter)), nil }
func (s Share) MarshalJSON() ([]byte, error)    { return []byte(shortDecimal(s, Percent)), nil }

func (m *Money) UnmarshalJSON(data []byte) error    { return readDecimal(data, Peso, m) }
func (d *Distance) UnmarshalJSON(data []byte) error { return readDecimal(data, Kilometer, d) }
func (w *Wind) UnmarshalJSON(data []byte) error     { return readDecimal(data, KPH, w) }
func (r *Rainfall) UnmarshalJSON(data []byte) error { return readDecimal(data, Millimeter, r) }
func (s *Share) UnmarshalJSON(data []byte) error    { return readDecimal(data, Percent, s) }

// readDecimal never rounds, since that could carry a measurement over a tier's threshold.
func readDecimal[T ~int64](data []byte, unit T, into *T) error {
	number, ok := new(big.Rat).SetString(string(data))
	if !ok || !number.Mul(number, big.NewRat(int64(unit), 1)).IsInt() {
		return fmt.Errorf("%s isn't a number in steps of %s", data, decimal(1, unit))
	}
	if !number.Num().IsInt64() {
		return fmt.Errorf("%s is too large", data)
	}
	*into = T(number.Num().Int64())
	return nil
}

func (d Date) MarshalText() ([]byte, error) { return []byte(d.String()), nil }

func (d *Date) UnmarshalText(text []byte) error {
	day, err := time.Parse(time.DateOnly, string(text))
	if err != nil {
		return fmt.Errorf("%w (it has to be %s)", err, allowedDate)
	}
	d.Year, d.Month, d.Day = day.Date()
	return nil
}

func (d *Days) UnmarshalJSON(data []byte) error    { return readRecord(data, d) }
func (f *Fix) UnmarshalJSON(data []byte) error     { return readRecord(data, f) }
func (r *Reading) UnmarshalJSON(data []byte) error { return readRecord(data, r) }
func (c *Cover) UnmarshalJSON(data []byte) error   { return readRecord(data, c) }
func (p *Payment) UnmarshalJSON(data []byte) error { return readRecord(data, p) }

func (e *DeclaredEvent) UnmarshalJSON(data []byte) error { return readRecord(data, e) }

// UnmarshalJSON puts the storm's name, if it has one, in the refusal of any of its fixes.
func (s *Storm) UnmarshalJSON(data []byte) error {
	err := readRecord(data, s)
	var named struct{ Name string }
	if err != nil && json.Unmarshal(data, &named) == nil && named.Name != "" {
		return fmt.Errorf("storm %s: %w", named.Name, err)
	}
	return err
}

// ParseEvent reads an event from a JSON object that has NewEvent's arguments as its "id", "days",
// "track" and "rain". It needs all four, so an event with no storm has "track": [].
func ParseEvent(data []byte) (*Event, error) {
	var records struct {
		ID    string    `json:"id"`
		Days  Days      `json:"days"`
		Track []Fix     `json:"track"`
		Rain  []Reading `json:"rain"`
	}
	if err := readRecord(data, &records); err != nil {
		return nil, err
	}
	return NewEvent(records.ID, records.Days, records.Track, records.Rain)
}

// ParseSeason reads a season from a JSON object that has NewSeason's arguments as its "storms", "rain"
// and "events". It needs all three.
func ParseSeason(data []byte) (*Season, error) {
	var records struct {
		Storms []Storm         `json:"storms"`
		Rain   []Reading       `json:"rain"`
		Events []DeclaredEvent `json:"events"`
	}
	if err := readRecord(data, &records); err != nil {
		return nil, err
	}
	return NewSeason(records.Storms, records.Rain, records.Events)
}

// readRecord insists on each of a struct's fields, exactly once, and ignores any other key. Go
// would leave an absent field as it was, and keep the last of two. Here that could mean a calm
// storm, a dry day, or a member who hasn't been paid yet.
func readRecord[T any](data []byte, into *T) error {
	values, err := readObject(data)
	if err != nil {
		return err
	}

	// A new record shares no list with the one that it replaces, which the caller may have kept.
	var record T
	var problems []error
	fields := reflect.ValueOf(&record).Elem()
	for i := range fields.NumField() {
		key := fields.Type().Field(i).Tag.Get("json")
		switch found := values[key]; len(found) {
		case 0:
			problems = append(problems, fmt.Errorf("%q is missing from %s", key, excerpt(data)))
		case 1:
			err := readField(key, found[0], fields.Field(i))
			if err != nil && fields.Field(i).Kind() != reflect.Slice { // A list's records name themselves.
				err = fmt.Errorf("%w, in %s", err, excerpt(data))
			}
			problems = append(problems, err)
		default:
			problems = append(problems, fmt.Errorf("%q is repeated in %s", key, excerpt(data)))
		}
	}
	if err := errors.Join(problems...); err != nil {
		return err
	}
	*into = record
	return nil
}

// readObject returns all of the values that an object has for each key, which is in lower case.
func readObject(data []byte) (map[string][]json.RawMessage, error) {
	// A decoder alone wouldn't notice an object that's cut short, or anything after it.
	if err := json.Unmarshal(data, &struct{}{}); err != nil {
		return nil, err
	}
	decoder := json.NewDecoder(bytes.NewReader(data))
	if _, err := decoder.Token(); err != nil {
		return nil, err
	}

	values := map[string][]json.RawMessage{}
	for decoder.More() {
		token, err := decoder.Token()
		if err != nil {
			return nil, err
		}
		var value json.RawMessage
		if err := decoder.Decode(&value); err != nil {
			return nil, err
		}
		key := strings.ToLower(token.(string))
		values[key] = append(values[key], value)
	}
	return values, nil
}

func readField(key string, value json.RawMessage, into reflect.Value) error {
	if err := json.Unmarshal(value, into.Addr().Interface()); err != nil {
		return err
	}

	// Go writes an empty list as null, so that's the only kind of field that may be.
	if string(value) == "null" && into.Kind() != reflect.Slice {
		return fmt.Errorf("%q is null", key)
	}

	// Go would replace the bad bytes, and the name would then match nothing in the terms.
	isText := into.Kind() == reflect.String || into.Type() == reflect.TypeFor[[]string]()
	if isText && !utf8.Valid(value) {
		return fmt.Errorf("%q has to be saved as UTF-8, and %+q isn't", key, value)
	}
	return nil
}

func excerpt(data []byte) string {
	return fmt.Sprintf("%.120s", bytes.Join(bytes.Fields(data), []byte(" ")))
}
