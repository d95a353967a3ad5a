package typhoon

import (
	"fmt"
	"testing"
	"time"
)

func TestBadSeasonsAreRefused(t *testing.T) {
	refused := func(storms []Storm, events ...DeclaredEvent) error {
		_, err := NewSeason(storms, nil, events)
		return err
	}
	amihan, a := passes("Amihan", 20), declared("A", 17, 20, "Amihan")
	one := []Storm{amihan}
	bagwis := func(track ...Fix) error { return refused([]Storm{amihan, {"Bagwis", track}}, a) }

	expectEqual(t, refused(nil), nil)
	expectEqual(t, bagwis(), nil)
	for want, err := range map[string]error{
		"A (2027-11-17 to 2027-11-20) shares a day with B": refused(one, a, declared("B", 20, 22)),
		"two events have the id A":                         refused(nil, declared("A", 5, 7), declared("A", 19, 22)),
		"storm Amihan is named by A, and again by B":       refused(one, a, declared("B", 21, 22, "Amihan")),
		`A names an unknown storm, "Amihan"`:               refused(nil, a),
		"two storms are called Amihan":                     refused([]Storm{amihan, amihan}),
		"storm Bagwis: the track has more than 24 hours":   bagwis(Fix{At: hour(8, 0)}, Fix{At: hour(9, 1)}),
		"storm Bagwis: track[1] has no time":               bagwis(Fix{At: hour(8, 0)}, Fix{}),
	} {
		expectError[*SeasonError](t, err, want)
	}
	expectStopped(t, bagwis(Fix{At: hour(8, 0), Wind: 999 * KPH}), "storm Bagwis: track[0]", "999 km/h")
}

func TestAnyFieldOfASeasonThatIsOutOfRangeIsNamed(t *testing.T) {
	limits := atTheLimits()
	storms, rain := []Storm{{"Amihan", limits.Track}, passes("Bagwis", 26)}, limits.Rain
	events := []DeclaredEvent{declared("Late", 19, 27, "Amihan", "Bagwis"), declared("Early", 5, 7)}
	must(NewSeason(storms, rain, events))
	naming := func(format string, values ...any) func(value, allowed string) {
		return func(value, allowed string) {
			_, err := NewSeason(storms, rain, events)
			expectStopped(t, err, fmt.Sprintf(format, values...), value, allowed)
		}
	}

	const years = "the years 0 to 9999"
	names, dates := []string{"Para\xf1aque"}, []Date{{}, november(31)}
	places := outside(-10_000*Kilometer, 10_000*Kilometer)
	for i := range storms {
		spoil(&storms[i].Name, names, "UTF-8", naming("storms[%d]", i))
		for j := range storms[i].Track {
			fix, named := &storms[i].Track[j], naming("storm %s: track[%d]", storms[i].Name, j)
			spoil(&fix.At, []time.Time{fix.At.AddDate(8000, 0, 0)}, years, named)
			spoil(&fix.East, places, "-10000 to 10000 km", named)
			spoil(&fix.North, places, "-10000 to 10000 km", named)
			spoil(&fix.Wind, outside(0, 500*KPH), "0 to 500 km/h", named)
		}
	}
	for i := range rain {
		named := naming("rain[%d]", i)
		spoil(&rain[i].Gauge, names, "UTF-8", named)
		spoil(&rain[i].Day, dates, years, named)
		spoil(&rain[i].Rain, outside(0, 5000*Millimeter), "0 to 5000 mm", named)
	}
	for i := range events {
		event, named := &events[i], naming("events[%d], the event %q", i, events[i].ID)
		spoil(&event.ID, names, "UTF-8", naming("events[%d]", i))
		spoil(&event.Days.First, dates, years, named)
		spoil(&event.Days.Last, dates, years, named)
		spoil(&event.Days, []Days{{november(20), november(19)}}, "can't end before", named)
		for j := range event.Storms {
			spoil(&event.Storms[j], names, "UTF-8", named)
		}
	}
}
