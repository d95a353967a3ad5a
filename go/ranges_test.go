package typhoon

import (
	"fmt"
	"math"
	"slices"
	"strings"
	"testing"
	"time"
)

func TestARefusalSaysWhichRecordIsWrong(t *testing.T) {
	_, err := NewEvent("Amihan", amihanDays, nil, []Reading{{"Guiuan", november(19), 9999 * Millimeter}})
	expectStopped(t, err, "Guiuan", "2027-11-19", "9999 mm", "0 to 5000 mm")
	_, err = NewEvent("Amihan", amihanDays, []Fix{{At: hour(20, 6), Wind: 999 * KPH}}, nil)
	expectStopped(t, err, "2027-11-20T06:00:00+08:00", "999 km/h", "0 to 500 km/h")
	_, err = NewEvent("Amihan", Days{november(22), november(19)}, nil, nil)
	expectStopped(t, err, "2027-11-22", "2027-11-19")
	_, err = leyte().Settle(amihan(nil), novemberCover(Payment{"Amihan", amihanDays, -Peso}))
	expectStopped(t, err, "Amihan", "-1.00")
}

// records has all that a service passes in. The event's fields are named as they are in JSON.
type records struct {
	ID    string
	Days  Days
	Track []Fix
	Rain  []Reading
	Cover Cover
}

// atTheLimits returns good records with values at each end of each range, which mustn't be blamed.
func atTheLimits() *records {
	first, leap, last := Date{0, 1, 1}, Date{2028, 2, 29}, Date{9999, 12, 31}
	const edge = 10_000 * Kilometer

	// The storm takes eight days from one corner of the map to the other.
	track := []Fix{{hour(12, 6), -edge, edge, 0}, {hour(20, 6), edge, -edge, 500 * KPH}}
	for day := 13; day < 20; day++ {
		east := Distance(day-16) * 2490 * Kilometer
		track = append(track, Fix{At: hour(day, 6).UTC(), East: east, North: -east})
	}
	return &records{
		ID:    "Amihan",
		Days:  amihanDays,
		Track: track,
		Rain:  []Reading{{"Palo", first, 0}, {"Guiuan", last, 5000 * Millimeter}, {"Santo Niño", leap, 1}, {"Dulag", november(19), 1}},
		Cover: novemberCover(
			Payment{"Bagwis", Days{first, last}, 0},
			Payment{"Habagat", Days{leap, leap}, 0},
			Payment{"Rains", Days{november(2), november(3)}, Peso},
		),
	}
}

func (r *records) settle(terms *Terms) error {
	event, err := NewEvent(r.ID, r.Days, r.Track, r.Rain)
	if err == nil {
		_, err = terms.Settle(event, r.Cover)
	}
	return err
}

// spoil gives a field each bad value in turn. It passes on what the refusal has to say of it.
func spoil[T any](field *T, bad []T, allowed string, refused func(value, allowed string)) {
	good := *field
	for _, *field = range bad {
		switch value := any(*field).(type) {
		case time.Time:
			refused(value.Format(time.RFC3339), allowed)
		case string:
			refused(fmt.Sprintf("%q", value), allowed)
		default:
			refused(fmt.Sprint(value), allowed)
		}
	}
	*field = good
}

func outside[T ~int64](low, high T) []T { return []T{math.MinInt64, low - 1, high + 1, math.MaxInt64} }

func TestAnyFieldOutOfRangeIsNamedWithItsRecord(t *testing.T) {
	terms, r := leyte(), atTheLimits()
	expectEqual(t, r.settle(terms), nil)
	naming := func(record ...string) func(value, allowed string) {
		return func(value, allowed string) {
			expectStopped(t, r.settle(terms), slices.Concat(record, []string{value, allowed})...)
		}
	}

	const years = "the years 0 to 9999"
	names := []string{"Para\xf1aque", "\xed\xa0\x80", "\xc0\x80"}
	amounts := []Money{math.MinInt64, -Centavo}
	times := []time.Time{
		time.Date(-1, 12, 31, 23, 59, 59, 999_999_999, time.UTC),
		time.Date(0, 1, 1, 7, 59, 59, 0, PhilippineTime),
		time.Date(10_000, 1, 1, 0, 0, 0, 0, time.UTC),
	}
	dates := []Date{
		{}, {-1, 12, 31}, {10_000, 1, 1}, {2027, 0, 1}, {2027, 13, 1}, {2027, 11, 0}, {2027, 11, 31},
		{2100, 2, 29}, {1<<32 + 2027, 11, 20}, {2027, 1<<32 + 11, 20}, {2027, 11, math.MinInt + 20},
	}
	spoilDays := func(days *Days, record ...string) {
		spoil(&days.First, dates, years, naming(record...))
		spoil(&days.Last, dates, years, naming(record...))
		backwards := []Days{{november(20), november(19)}, {Date{2028, 1, 1}, Date{2027, 12, 31}}}
		spoil(days, backwards, "can't end before", naming(record...))
	}

	spoil(&r.ID, names, "UTF-8", naming("event"))
	spoilDays(&r.Days, "event", r.ID)
	for i := range r.Track {
		fix, place := &r.Track[i], fmt.Sprintf("track[%d]", i)
		named := naming(place, fix.At.Format(time.RFC3339))
		spoil(&fix.At, times, years, naming(place))
		spoil(&fix.East, outside(-10_000*Kilometer, 10_000*Kilometer), "-10000 to 10000 km", named)
		spoil(&fix.North, outside(-10_000*Kilometer, 10_000*Kilometer), "-10000 to 10000 km", named)
		spoil(&fix.Wind, outside(0, 500*KPH), "0 to 500 km/h", named)
	}
	for i := range r.Rain {
		reading, place := &r.Rain[i], fmt.Sprintf("rain[%d]", i)
		gauge, day := reading.Gauge, reading.Day.String()
		spoil(&reading.Gauge, names, "UTF-8", naming(place, day))
		spoil(&reading.Day, dates, years, naming(place, gauge))
		spoil(&reading.Rain, outside(0, 5000*Millimeter), "0 to 5000 mm", naming(place, gauge, day))
	}

	spoil(&r.Cover.Market, names, "UTF-8", naming("cover"))
	spoil(&r.Cover.Amount, amounts, "can't be negative", naming("cover", "Tacloban"))
	spoil(&r.Cover.Starts, dates, years, naming("cover", "Tacloban"))
	for i := range r.Cover.Payments {
		payment, place := &r.Cover.Payments[i], fmt.Sprintf("payments[%d]", i)
		id, days := payment.Event, payment.Days.String()
		spoil(&payment.Event, names, "UTF-8", naming(place, days))
		spoilDays(&payment.Days, place, id)
		spoil(&payment.Amount, amounts, "can't be negative", naming(place, id, days))
	}
}

// JSON refuses a date that doesn't exist, and a number beyond an int64, before the library sees it.
func TestAValueThatJSONRefusesIsNamedWithItsRecord(t *testing.T) {
	r := atTheLimits()
	for _, slip := range []struct{ good, bad, record, allowed string }{
		{"2028-02-29", "2027-02-29", "Santo Niño", "the years 0 to 9999"},
		{"9999-12-31", "10000-01-01", "Guiuan", "the years 0 to 9999"},
		{"2027-11-21", "2027-11-31", "Amihan", "the years 0 to 9999"},
		{"5000", "1e30", "Guiuan", "too large"},
		{"500", "1e30", "2027-11-20T06:00:00+08:00", "too large"},
	} {
		_, err := ParseEvent([]byte(strings.Replace(encode(r), slip.good, slip.bad, 1)))
		for _, part := range []string{slip.bad, slip.record, slip.allowed} {
			expectError[error](t, err, part)
		}
	}
	for good, record := range map[string]string{"2027-11-01": "Tacloban", "2027-11-03": "Rains"} {
		expectError[*time.ParseError](t, decodeError[Cover](strings.Replace(encode(r.Cover), good, "2027-11-31", 1)), record)
	}
}
