package typhoon

import (
	"fmt"
	"math"
	"slices"
	"strings"
	"testing"
	"time"
)

func TestARefusalSaysWhichRecordIsWrong(t *testing.T) {
	_, err := NewEvent("Amihan", amihanDays, nil, []Reading{{"Guiuan", november(19), 9999 * Millimeter}})
	expectStopped(t, err, "Guiuan", "2027-11-19", "9999 mm", "0 to 5000 mm")
	_, err = NewEvent("Amihan", amihanDays, []Fix{{At: hour(20, 6), Wind: 999 * KPH}}, nil)
	expectStopped(t, err, "2027-11-20T06:00:00+08:00", "999 km/h", "0 to 500 km/h")
	_, err = NewEvent("Amihan", Days{november(22), november(19)}, nil, nil)
	expectStopped(t, err, "2027-11-22", "2027-11-19")
	_, err = leyte().Settle(amihan(nil), novemberCover(Payment{"Amihan", amihanDays, -Peso}))
	expectStopped(t, err, "Amihan", "-1.00")
}

// records has all that a service passes in. The event's fields are named as they are in JSON.
type records struct {
	ID    string
	Days  Days
	Track []Fix
	Rain  []Reading
	Cover Cover
}

// atTheLimits returns good records with values at each end of each range, which mustn't be blamed.
func atTheLimits() *records {
	first, leap, last := Date{0, 1, 1}, Date{2028, 2, 29}, Date{9999, 12, 31}
	const edge = 10_000 * Kilometer

	// The storm takes eight days from one corner of the map to the other.
	track := []Fix{{hour(12, 6), -edge, edge, 0}, {hour(20, 6), edge, -edge, 500 * KPH}}
	for day := 13; day < 20; day++ {
		east := Distance(day-16) * 2490 * Kilometer
		track = append(track, Fix{At: hour(day, 6).UTC(), East: east, North: -east})
	}
	return &records{
		ID:    "Amihan",
		Days:  amihanDays,
		Track: track,
		Rain:  []Reading{{"Palo", first, 0}, {"Guiuan", last, 5000 * Millimeter}, {"Santo Niño", leap, 1}, {"Dulag", november(19), 1}},
		Cover: novemberCover(
			Payment{"Bagwis", Days{first, last}, 0},
			Payment{"Habagat", Days{leap, leap}, 0},
			Payment{"Rains", Days{november(2), november(3)}, Peso},
		),
	}
}

func (r *records) settle(terms *Terms) error {
	event, err := NewEvent(r.ID, r.Days, r.Track, r.Rain)
	if err == nil {
		_, err = terms.Settle(event, r.Cover)
	}
	return err
}

// A stopCheck makes a call with the records as they now are, and wants a StoppedError with these parts.
type stopCheck func(parts ...string)

// naming also wants the words that say which record is at fault.
func (check stopCheck) naming(record ...string) stopCheck {
	return func(parts ...string) { check(slices.Concat(record, parts)...) }
}

// spoil gives a field each bad value in turn. The refusal has to give that value, and what's allowed.
func spoil[T any](field *T, bad []T, allowed string, check stopCheck) {
	good := *field
	for _, *field = range bad {
		switch value := any(*field).(type) {
		case time.Time:
			check(value.Format(time.RFC3339), allowed)
		case string:
			check(fmt.Sprintf("%q", value), allowed)
		default:
			check(fmt.Sprint(value), allowed)
		}
	}
	*field = good
}

func outside[T ~int64](low, high T) []T { return []T{math.MinInt64, low - 1, high + 1, math.MaxInt64} }

const allowedYears = "the years 0 to 9999"

func spoilName(name *string, check stopCheck) {
	spoil(name, []string{"Para\xf1aque", "\xed\xa0\x80", "\xc0\x80"}, "UTF-8", check)
}

func spoilAmount(amount *Money, check stopCheck) {
	spoil(amount, []Money{math.MinInt64, -Centavo}, "can't be negative", check)
}

func spoilDate(date *Date, check stopCheck) {
	spoil(date, []Date{
		{}, {-1, 12, 31}, {10_000, 1, 1}, {2027, 0, 1}, {2027, 13, 1}, {2027, 11, 0}, {2027, 11, 31},
		{2100, 2, 29}, {1<<32 + 2027, 11, 20}, {2027, 1<<32 + 11, 20}, {2027, 11, math.MinInt + 20},
	}, allowedYears, check)
}

func spoilDays(days *Days, check stopCheck) {
	spoilDate(&days.First, check)
	spoilDate(&days.Last, check)
	backwards := []Days{{november(20), november(19)}, {Date{2028, 1, 1}, Date{2027, 12, 31}}}
	spoil(days, backwards, "can't end before", check)
}

// spoilTrack wants each refusal to have the prefix just before the fix's place in the track.
func spoilTrack(track []Fix, prefix string, check stopCheck) {
	for i := range track {
		fix, placed := &track[i], check.naming(fmt.Sprintf("%strack[%d]", prefix, i))
		spoil(&fix.At, []time.Time{
			time.Date(-1, 12, 31, 23, 59, 59, 999_999_999, time.UTC),
			time.Date(0, 1, 1, 7, 59, 59, 0, PhilippineTime),
			time.Date(10_000, 1, 1, 0, 0, 0, 0, time.UTC),
			fix.At.AddDate(8000, 0, 0),
		}, allowedYears, placed)

		timed := placed.naming(fix.At.Format(time.RFC3339))
		spoil(&fix.East, outside(-10_000*Kilometer, 10_000*Kilometer), "-10000 to 10000 km", timed)
		spoil(&fix.North, outside(-10_000*Kilometer, 10_000*Kilometer), "-10000 to 10000 km", timed)
		spoil(&fix.Wind, outside(0, 500*KPH), "0 to 500 km/h", timed)
	}
}

func spoilRain(rain []Reading, check stopCheck) {
	for i := range rain {
		reading, placed := &rain[i], check.naming(fmt.Sprintf("rain[%d]", i))
		gauge, day := reading.Gauge, reading.Day.String()
		spoilName(&reading.Gauge, placed.naming(day))
		spoilDate(&reading.Day, placed.naming(gauge))
		spoil(&reading.Rain, outside(0, 5000*Millimeter), "0 to 5000 mm", placed.naming(gauge, day))
	}
}

func TestAnyFieldOutOfRangeIsNamedWithItsRecord(t *testing.T) {
	terms, r := leyte(), atTheLimits()
	expectEqual(t, r.settle(terms), nil)
	check := stopCheck(func(parts ...string) { expectStopped(t, r.settle(terms), parts...) })

	spoilName(&r.ID, check.naming("event"))
	spoilDays(&r.Days, check.naming("event", r.ID))
	spoilTrack(r.Track, "", check)
	spoilRain(r.Rain, check)

	spoilName(&r.Cover.Market, check.naming("cover"))
	spoilAmount(&r.Cover.Amount, check.naming("cover", "Tacloban"))
	spoilDate(&r.Cover.Starts, check.naming("cover", "Tacloban"))
	for i := range r.Cover.Payments {
		payment, placed := &r.Cover.Payments[i], check.naming(fmt.Sprintf("payments[%d]", i))
		id, days := payment.Event, payment.Days.String()
		spoilName(&payment.Event, placed.naming(days))
		spoilDays(&payment.Days, placed.naming(id))
		spoilAmount(&payment.Amount, placed.naming(id, days))
	}
}

func TestAnyFieldOfASeasonThatIsOutOfRangeIsNamed(t *testing.T) {
	limits := atTheLimits()
	storms, rain := []Storm{{"Amihan", limits.Track}, passes("Bagwis", 26)}, limits.Rain
	events := []DeclaredEvent{declared("Late", 19, 27, "Amihan", "Bagwis"), declared("Early", 5, 7)}
	must(NewSeason(storms, rain, events))
	check := stopCheck(func(parts ...string) {
		_, err := NewSeason(storms, rain, events)
		expectStopped(t, err, parts...)
	})

	for i := range storms {
		storm := &storms[i]
		spoilName(&storm.Name, check.naming(fmt.Sprintf("storms[%d]", i)))
		spoilTrack(storm.Track, "storm "+storm.Name+": ", check)
	}
	spoilRain(rain, check)
	for i := range events {
		event, place := &events[i], fmt.Sprintf("events[%d]", i)
		named := check.naming(fmt.Sprintf("%s, the event %q", place, event.ID))
		spoilName(&event.ID, check.naming(place))
		spoilDays(&event.Days, named)
		for j := range event.Storms {
			spoilName(&event.Storms[j], named)
		}
	}
}

// JSON refuses a date that doesn't exist, and a number beyond an int64, before the library sees it.
func TestAValueThatJSONRefusesIsNamedWithItsRecord(t *testing.T) {
	r := atTheLimits()
	for _, slip := range []struct{ good, bad, record, allowed string }{
		{"2028-02-29", "2027-02-29", "Santo Niño", allowedYears},
		{"9999-12-31", "10000-01-01", "Guiuan", allowedYears},
		{"2027-11-21", "2027-11-31", "Amihan", allowedYears},
		{"5000", "1e30", "Guiuan", "too large"},
		{"500", "1e30", "2027-11-20T06:00:00+08:00", "too large"},
	} {
		_, err := ParseEvent([]byte(strings.Replace(encode(r), slip.good, slip.bad, 1)))
		for _, part := range []string{slip.bad, slip.record, slip.allowed} {
			expectError[error](t, err, part)
		}
	}
	for good, record := range map[string]string{"2027-11-01": "Tacloban", "2027-11-03": "Rains"} {
		expectError[*time.ParseError](t, decodeError[Cover](strings.Replace(encode(r.Cover), good, "2027-11-31", 1)), record)
	}
}
