package typhoon

import "testing"

func TestBadSeasonsAreRefused(t *testing.T) {
	refused := func(storms []Storm, events ...DeclaredEvent) error {
		_, err := NewSeason(storms, nil, events)
		return err
	}
	amihan, a := passes("Amihan", 20), declared("A", 17, 20, "Amihan")
	one := []Storm{amihan}
	bagwis := func(track ...Fix) error { return refused([]Storm{amihan, {"Bagwis", track}}, a) }

	expectEqual(t, refused(nil), nil)
	expectEqual(t, bagwis(), nil)
	for want, err := range map[string]error{
		"A (2027-11-17 to 2027-11-20) shares a day with B": refused(one, a, declared("B", 20, 22)),
		"two events have the id A":                         refused(nil, declared("A", 5, 7), declared("A", 19, 22)),
		"storm Amihan is named by A, and again by B":       refused(one, a, declared("B", 21, 22, "Amihan")),
		`A names an unknown storm, "Amihan"`:               refused(nil, a),
		"two storms are called Amihan":                     refused([]Storm{amihan, amihan}),
		"storm Bagwis: the track has more than 24 hours":   bagwis(Fix{At: hour(8, 0)}, Fix{At: hour(9, 1)}),
		"storm Bagwis: track[1] has no time":               bagwis(Fix{At: hour(8, 0)}, Fix{}),
	} {
		expectError[*SeasonError](t, err, want)
	}
	expectStopped(t, bagwis(Fix{At: hour(8, 0), Wind: 999 * KPH}), "storm Bagwis: track[0]", "999 km/h")
}

func TestAFixWithNoTimeIsReportedBeforeAnyOtherFault(t *testing.T) {
	wild, timeless := Fix{At: hour(8, 0), Wind: 999 * KPH}, Fix{}
	_, err := NewEvent("", Days{}, []Fix{wild, timeless, timeless}, []Reading{{}})
	expectEqual[error](t, err, &EventError{"track[1] has no time"})
	_, err = NewSeason([]Storm{{"", []Fix{wild}}, {"Bagwis", []Fix{wild, timeless}}}, []Reading{{}}, nil)
	expectEqual[error](t, err, &SeasonError{"storm Bagwis: track[1] has no time"})
}
