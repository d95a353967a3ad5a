package typhoon

import (
	"math"
	"runtime"
	"testing"
)

func TestAStatementHasAllOfItsParts(t *testing.T) {
	storms, rain, events := busySeason()
	b, a := events[0].Days, events[1].Days
	atNoon := func(day int, storm Storm) *Approach {
		return &Approach{hour(day, 12), 30 * Kilometer, 140 * KPH, storm.Track[0], storm.Track[1]}
	}
	sixty := Tier{60 * Percent, 21, "pay 60% within 50 km at 118 km/h"}
	findings := []Finding{
		{Trigger: "Typhoon", Status: Met, Days: &b, Tier: &sixty, StormName: "Bagwis", Storm: atNoon(26, storms[0])},
		{Trigger: "Three-day rain", Status: Undecided, Days: &b, MissingDays: []Date{november(26)}},
	}
	refusal := "A shares a day with Old (2027-11-19 to 2027-11-22), which was already paid"

	got := must(leyte().Statement(must(NewSeason(busySeason())), juneCover(Payment{"Old", a, 1000 * Peso})))
	expectEqual(t, got, Statement{
		Entries: []Entry{
			{"A", a, nil, &CoverError{refusal}},
			{"B", b, &Settlement{6000 * Peso, 6000 * Peso, 1500 * Peso, 3000 * Peso, findings, &findings[0]}, nil},
		},
		Total:     6000 * Peso,
		CoverLeft: 3000 * Peso,
		Undecided: 1500 * Peso,
		Payments:  []Payment{{"B", b, 6000 * Peso}},
		Overlooked: []Overlooked{
			{Trigger: "Typhoon", Tier: sixty, StormName: "Amihan", Storm: atNoon(20, storms[1])},
			{
				Trigger: "Three-day rain",
				Tier:    Tier{40 * Percent, 28, "pay 40% at 300 mm"},
				Days:    &Days{november(8), november(10)},
				Rain:    &RainTotal{310 * Millimeter, []DailyRain{{rain[0], true}}},
			},
		},
	})
}

func TestABadCoverHasNoStatement(t *testing.T) {
	refused := func(cover Cover) error {
		_, err := leyte().Statement(must(NewSeason(nil, nil, nil)), cover)
		return err
	}
	expectError[*CoverError](t, refused(Cover{Market: "Cebu", Starts: november(1)}), "no market called Cebu")
	expectError[*CoverError](t, refused(juneCover(Payment{"Old", amihanDays, 10_001 * Peso})), "more than the cover")
	expectStopped(t, refused(juneCover(Payment{"Old", amihanDays, -Peso})), "payments[0]", "can't be negative")
}

func TestUndecidedAmountsDoNotOverflow(t *testing.T) {
	events := []DeclaredEvent{declared("A", 1, 1), declared("B", 2, 2), declared("C", 3, 3)}
	got := must(percentTerms().Statement(must(NewSeason(nil, nil, events)), plazaCover(math.MaxInt64)))
	expectEqual(t, got.Entries[2].Settlement.Undecided, math.MaxInt64)
	expectEqual(t, got.Undecided, math.MaxInt64)
}

// Calls that stop, and seasons that are collected, mustn't disturb what the others are reading.
func TestGoroutinesShareAHeavySeason(t *testing.T) {
	terms, season := leyte(), must(NewSeason(heavySeason()))
	var want [300]Statement
	for n := range want {
		cover := heavyCover(n)
		want[n] = must(terms.Statement(season, cover))
		if want[n].Total == 0 || len(want[n].Overlooked) == 0 {
			t.Errorf("member %d has too quiet a season to test much", n)
		}
		cover.Payments = want[n].Payments
		expectEqual(t, must(terms.Statement(season, cover)).Total, 0)
	}

	together(8, func(first int) {
		for n := first; n < 10_000; n += 8 {
			expectEqual(t, must(terms.Statement(season, heavyCover(n))), want[n%len(want)])
			if n%99 == 0 {
				_, err := terms.Statement(season, Cover{})
				expectStopped(t, err, "has to be a date")
				must(NewSeason(busySeason()))
				runtime.GC()
			}
		}
	})
}

func BenchmarkStatement(b *testing.B) {
	terms, season := leyte(), must(NewSeason(heavySeason()))
	for b.Loop() {
		must(terms.Statement(season, juneCover()))
	}
}
