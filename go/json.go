package typhoon

import (
	"encoding/json"
	"fmt"
	"math/big"
	"time"
)

// In JSON, a quantity is a decimal number of pesos, km, km/h, mm or percent.

func (m Money) MarshalJSON() ([]byte, error)    { return []byte(decimal(m, Peso)), nil }
func (d Distance) MarshalJSON() ([]byte, error) { return []byte(shortDecimal(d, Kilometer)), nil }
func (w Wind) MarshalJSON() ([]byte, error)     { return []byte(shortDecimal(w, KPH)), nil }
func (r Rainfall) MarshalJSON() ([]byte, error) { return []byte(shortDecimal(r, Millimeter)), nil }
func (s Share) MarshalJSON() ([]byte, error)    { return []byte(shortDecimal(s, Percent)), nil }

func (m *Money) UnmarshalJSON(data []byte) error    { return readDecimal(data, Peso, m) }
func (d *Distance) UnmarshalJSON(data []byte) error { return readDecimal(data, Kilometer, d) }
func (w *Wind) UnmarshalJSON(data []byte) error     { return readDecimal(data, KPH, w) }
func (r *Rainfall) UnmarshalJSON(data []byte) error { return readDecimal(data, Millimeter, r) }
func (s *Share) UnmarshalJSON(data []byte) error    { return readDecimal(data, Percent, s) }

// readDecimal never rounds, since that could carry a measurement over a tier's threshold.
func readDecimal[T ~int64](data []byte, unit T, into *T) error {
	number, ok := new(big.Rat).SetString(string(data))
	if !ok || !number.Mul(number, big.NewRat(int64(unit), 1)).IsInt() {
		return fmt.Errorf("%s isn't a number in steps of %s", data, decimal(1, unit))
	}
	if !number.Num().IsInt64() {
		return fmt.Errorf("%s is too large", data)
	}
	*into = T(number.Num().Int64())
	return nil
}

func (d Date) MarshalText() ([]byte, error) { return []byte(d.String()), nil }

func (d *Date) UnmarshalText(text []byte) error {
	day, err := time.Parse(time.DateOnly, string(text))
	if err != nil {
		return err
	}
	d.Year, d.Month, d.Day = day.Date()
	return nil
}

// Go would read an absent field as zero, which here would mean a calm storm, a dry day, or a member
// who hasn't been paid yet. So these records insist on such fields.

func (f *Fix) UnmarshalJSON(data []byte) error {
	type fix Fix
	return readRecord(data, (*fix)(f), "east_km", "north_km", "wind_kph")
}

func (r *Reading) UnmarshalJSON(data []byte) error {
	type reading Reading
	return readRecord(data, (*reading)(r), "gauge", "rain_mm")
}

func (c *Cover) UnmarshalJSON(data []byte) error {
	type cover Cover
	return readRecord(data, (*cover)(c), "amount", "payments")
}

func (p *Payment) UnmarshalJSON(data []byte) error {
	type payment Payment
	return readRecord(data, (*payment)(p), "amount")
}

func readRecord(data []byte, into any, required ...string) error {
	var fields map[string]json.RawMessage
	if err := json.Unmarshal(data, &fields); err != nil {
		return err
	}
	for _, name := range required {
		if fields[name] == nil {
			return fmt.Errorf("%q is missing from %s", name, data)
		}
	}
	return json.Unmarshal(data, into)
}
