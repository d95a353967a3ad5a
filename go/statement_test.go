package typhoon

import (
	"fmt"
	"math"
	"runtime"
	"sync"
	"testing"
	"time"
)

// busySeason has a storm in each of its events, and rain on the 10th that no event takes in.
func busySeason() ([]Storm, []Reading, []DeclaredEvent) {
	return []Storm{passes("Bagwis", 26), passes("Amihan", 20)},
		[]Reading{{"Palo", november(10), 310 * Millimeter}},
		[]DeclaredEvent{declared("B", 26, 26, "Bagwis"), declared("A", 19, 22, "Amihan")}
}

func founder(payments ...Payment) Cover {
	return Cover{"Tacloban", 10_000 * Peso, Date{2027, time.June, 1}, payments}
}

func TestAStatementHasAllOfItsParts(t *testing.T) {
	storms, rain, events := busySeason()
	b, a := events[0].Days, events[1].Days
	atNoon := func(day int, storm Storm) *Approach {
		return &Approach{hour(day, 12), 30 * Kilometer, 140 * KPH, storm.Track[0], storm.Track[1]}
	}
	sixty := Tier{60 * Percent, 21, "pay 60% within 50 km at 118 km/h"}
	findings := []Finding{
		{Trigger: "Typhoon", Status: Met, Days: &b, Tier: &sixty, StormName: "Bagwis", Storm: atNoon(26, storms[0])},
		{Trigger: "Three-day rain", Status: Undecided, Days: &b, MissingDays: []Date{november(26)}},
	}
	refusal := "A shares a day with Old (2027-11-19 to 2027-11-22), which was already paid"

	got := must(leyte().Statement(must(NewSeason(busySeason())), founder(Payment{"Old", a, 1000 * Peso})))
	expectEqual(t, got, Statement{
		Entries: []Entry{
			{"A", a, nil, &CoverError{refusal}},
			{"B", b, &Settlement{6000 * Peso, 6000 * Peso, 1500 * Peso, 3000 * Peso, findings, &findings[0]}, nil},
		},
		Total:     6000 * Peso,
		CoverLeft: 3000 * Peso,
		Undecided: 1500 * Peso,
		Payments:  []Payment{{"B", b, 6000 * Peso}},
		Overlooked: []Overlooked{
			{Trigger: "Typhoon", Tier: sixty, StormName: "Amihan", Storm: atNoon(20, storms[1])},
			{
				Trigger: "Three-day rain",
				Tier:    Tier{40 * Percent, 28, "pay 40% at 300 mm"},
				Days:    &Days{november(8), november(10)},
				Rain:    &RainTotal{310 * Millimeter, []DailyRain{{rain[0], true}}},
			},
		},
	})
}

func TestABadCoverHasNoStatement(t *testing.T) {
	refused := func(cover Cover) error {
		_, err := leyte().Statement(must(NewSeason(nil, nil, nil)), cover)
		return err
	}
	expectError[*CoverError](t, refused(Cover{Market: "Cebu", Starts: november(1)}), "no market called Cebu")
	expectError[*CoverError](t, refused(founder(Payment{"Old", amihanDays, 10_001 * Peso})), "more than the cover")
	expectStopped(t, refused(founder(Payment{"Old", amihanDays, -Peso})), "payments[0]", "can't be negative")
}

func TestUndecidedAmountsDoNotOverflow(t *testing.T) {
	events := []DeclaredEvent{declared("A", 1, 1), declared("B", 2, 2), declared("C", 3, 3)}
	got := must(percentTerms().Statement(must(NewSeason(nil, nil, events)), plazaCover(math.MaxInt64)))
	expectEqual(t, got.Entries[2].Settlement.Undecided, math.MaxInt64)
	expectEqual(t, got.Undecided, math.MaxInt64)
}

// heavySeason has 30 storms of 60 fixes, 25 events and 100 gauges. The storms cross from the east,
// each farther north than the last, and the rain has a gap now and then.
func heavySeason() ([]Storm, []Reading, []DeclaredEvent) {
	events := make([]DeclaredEvent, 25)
	for n := range events {
		events[n] = DeclaredEvent{ID: fmt.Sprint("Event ", n), Days: seasonDays(8*n+8, 8*n+13)}
	}

	storms := make([]Storm, 30)
	for n := range storms {
		storm, event := &storms[n], &events[n%len(events)]
		storm.Name = fmt.Sprint("Storm ", n)
		for i := range 60 {
			at := event.Days.First.midnight().Add(time.Duration(3*i) * time.Hour)
			east, north := Distance(1900-40*i)*Kilometer, Distance(650+35*n+3*i)*Kilometer
			storm.Track = append(storm.Track, Fix{at, east, north, Wind(60+n%4*20+i) * KPH})
		}
		if n%7 != 0 {
			event.Storms = append(event.Storms, storm.Name)
		}
	}

	gauges := []string{"Tacloban Airport", "Palo", "Ormoc Port", "Kananga", "Maasin City"}
	for len(gauges) < 100 {
		gauges = append(gauges, fmt.Sprint("Gauge ", len(gauges)))
	}
	var rain []Reading
	for n, gauge := range gauges {
		for day := range 214 {
			if (day+n)%17 != 0 {
				rain = append(rain, Reading{gauge, seasonDay(day), Rainfall((5*day+n)%115) * Millimeter})
			}
		}
	}
	return storms, rain, events
}

func heavyCover(n int) Cover {
	return Cover{Market: []string{"Tacloban", "Ormoc", "Maasin"}[n%3], Amount: 9999_99, Starts: seasonDay(n % 100)}
}

// Calls that stop, and seasons that are collected, mustn't disturb what the others are reading.
func TestGoroutinesShareAHeavySeason(t *testing.T) {
	terms, season := leyte(), must(NewSeason(heavySeason()))
	var want [300]Statement
	for n := range want {
		cover := heavyCover(n)
		want[n] = must(terms.Statement(season, cover))
		if want[n].Total == 0 || len(want[n].Overlooked) == 0 {
			t.Errorf("member %d has too quiet a season to test much", n)
		}
		cover.Payments = want[n].Payments
		expectEqual(t, must(terms.Statement(season, cover)).Total, 0)
	}

	var group sync.WaitGroup
	for first := range 8 {
		group.Add(1)
		go func() {
			defer group.Done()
			for n := first; n < 10_000; n += 8 {
				expectEqual(t, must(terms.Statement(season, heavyCover(n))), want[n%len(want)])
				if n%99 == 0 {
					_, err := terms.Statement(season, Cover{})
					expectStopped(t, err, "has to be a date")
					must(NewSeason(busySeason()))
					runtime.GC()
				}
			}
		}()
	}
	group.Wait()
}

func BenchmarkStatement(b *testing.B) {
	terms, season := leyte(), must(NewSeason(heavySeason()))
	for b.Loop() {
		must(terms.Statement(season, founder()))
	}
}
