package typhoon

import (
	"fmt"
	"math"
	"runtime"
	"testing"
	"time"
)

func TestSettlementHasAllOfItsEvidence(t *testing.T) {
	storm := Finding{
		Trigger: "Typhoon",
		Status:  Met,
		Days:    &amihanDays,
		Tier:    &Tier{60 * Percent, 21, "pay 60% within 50 km at 118 km/h"},
		Storm:   &Approach{hour(20, 12), 30 * Kilometer, 150 * KPH, amihanTrack[0], amihanTrack[1]},
	}
	used := []DailyRain{{amihanRain[0], false}, {amihanRain[1], true}, {amihanRain[2], false}}
	rain := Finding{
		Trigger: "Three-day rain",
		Status:  Met,
		Days:    &amihanDays,
		Tier:    &Tier{75 * Percent, 29, "pay 75% at 450 mm"},
		Rain:    &RainTotal{46025, used},
	}
	expectEqual(t, must(leyte().Settle(amihan(amihanRain), novemberCover())), Settlement{
		Payout:    7500 * Peso,
		Earned:    7500 * Peso,
		CoverLeft: 2500 * Peso,
		Findings:  []Finding{storm, rain},
		Deciding:  &rain,
	})
}

func TestLateRainPaysTheDifferenceOnce(t *testing.T) {
	early := must(leyte().Settle(amihan(amihanRain[:1]), novemberCover()))
	expectEqual(t, early.Payout, 6000*Peso)
	expectEqual(t, early.Undecided, 1500*Peso)
	expectEqual(t, early.Findings[1].Status, Undecided)
	expectEqual(t, early.Findings[1].MissingDays, []Date{november(20), november(21)})

	cover := novemberCover(Payment{"Amihan", amihanDays, early.Payout})
	late := must(leyte().Settle(amihan(amihanRain), cover))
	expectEqual(t, late.Payout, 1500*Peso)
	expectEqual(t, late.Earned, 7500*Peso)

	cover.Payments = append(cover.Payments, Payment{"Amihan", amihanDays, late.Payout})
	expectEqual(t, must(leyte().Settle(amihan(amihanRain), cover)).Payout, 0)
}

func TestTheLastCentavoOfTheCover(t *testing.T) {
	cover := novemberCover(Payment{"Habagat", Days{november(15), november(18)}, 10_000*Peso - Centavo})
	expectEqual(t, must(leyte().Settle(amihan(amihanRain), cover)).Payout, Centavo)
}

func TestANewMemberIsStillWaiting(t *testing.T) {
	cover := novemberCover()
	cover.Starts = november(15)
	expectEqual(t, must(leyte().Settle(amihan(amihanRain), cover)), Settlement{
		CoverLeft: cover.Amount,
		Findings: []Finding{
			{Trigger: "Typhoon", Status: NotCovered},
			{Trigger: "Three-day rain", Status: NotCovered},
		},
	})
}

func TestBadCoversAreRefused(t *testing.T) {
	settle := func(cover Cover) error {
		_, err := leyte().Settle(amihan(nil), cover)
		return err
	}
	expectError[*CoverError](t, settle(Cover{Starts: november(1)}), "no market")
	expectError[*CoverError](t, settle(novemberCover(Payment{"amihan", amihanDays, Peso})), "shares a day")
	expectError[*StoppedError](t, settle(novemberCover(Payment{"Amihan", amihanDays, -Peso})), "can't be negative")

	// A forgotten start mustn't skip the waiting period.
	expectError[*StoppedError](t, settle(Cover{Market: "Tacloban", Amount: Peso}), "0000-00-00 has to be a date")
}

// Calls that stop, and events that are collected, mustn't disturb what the others are reading.
func TestGoroutinesShareTermsAndAnEvent(t *testing.T) {
	terms, shared := leyte(), amihan(amihanRain)
	want := must(terms.Settle(shared, novemberCover()))
	together(8, func(int) {
		for i := range 500 {
			_, err := terms.Settle(shared, novemberCover(Payment{"Amihan", amihanDays, -Peso}))
			expectError[*StoppedError](t, err, "can't be negative")
			expectEqual(t, must(terms.Settle(shared, novemberCover())), want)
			expectEqual(t, must(terms.Settle(amihan(amihanRain), novemberCover())), want)
			if i%100 == 0 {
				runtime.GC()
			}
		}
	})
}

// One event as long as the season, with a fix every 10 minutes and 1,000 other gauges.
func TestASeasonOfRecords(t *testing.T) {
	season := Days{Date{2027, time.June, 1}, Date{2027, time.December, 31}}
	var track []Fix
	var rain []Reading
	at := time.Date(2027, time.June, 1, 0, 0, 0, 0, PhilippineTime)
	for ; at.Year() == 2027; at = at.Add(10 * time.Minute) {
		track = append(track, Fix{at, Distance(len(track)) * 37 * Meter, 1274 * Kilometer, 150 * KPH})
		if at.Hour() == 0 && at.Minute() == 0 {
			day := Date{2027, at.Month(), at.Day()}
			rain = append(rain, Reading{"Palo", day, Rainfall(at.Day()) * Millimeter})
			for gauge := range 1000 {
				rain = append(rain, Reading{fmt.Sprint("Gauge ", gauge), day, 500 * Millimeter})
			}
		}
	}

	cover := novemberCover()
	cover.Starts = season.First
	settlement := must(leyte().Settle(must(NewEvent("Everything", season, track, rain)), cover))
	expectEqual(t, settlement.Payout, 6000*Peso)
	expectEqual(t, settlement.Deciding.Storm.Distance, 30*Kilometer)
	expectEqual(t, settlement.Findings[1].Status, NotMet)
	expectEqual(t, settlement.Findings[1].Rain.Total, (29+30+31)*Millimeter)
}

// The largest cover, with a leg of 24 hours at each end of the calendar, and the heaviest rain on the last
// day there is. A leg from one end to the other is refused.
func TestTheLimitsAreSettled(t *testing.T) {
	terms := must(Compile(`
		season 0000-01-01 to 9999-12-31
		market Corner
		at 10000 km east 10000 km north
		gauge Roof
		storm trigger Anywhere
		pay 99.99% within 9223372036854775.807 km at 500 km/h
		rain trigger Endless
		total 9223372036854775807 days
		pay 100% at 92233720368547758.07 mm
		storm trigger Never
		wait 9223372036854775807 days
		pay 100% within 1 km at 0 km/h`))
	first, last := Date{0, time.January, 1}, Date{9999, time.December, 31}
	const edge = 10_000 * Kilometer
	withLeg := func(from, to time.Time) (*Event, error) {
		track := []Fix{{from, -edge, -edge, 500 * KPH}, {to, -edge, -edge + Meter, 500 * KPH}}
		return NewEvent("Forever", Days{first, last}, track, []Reading{{"Roof", last, 5000 * Millimeter}})
	}
	earliest := time.Date(0, time.January, 1, 0, 0, 0, 0, time.UTC)
	latest := time.Date(9999, time.December, 31, 23, 59, 59, 0, time.UTC)
	_, err := withLeg(earliest, latest)
	expectError[*EventError](t, err, "0000-01-01T00:00:00.000Z and 9999-12-31T23:59:59.000Z")

	for _, from := range []time.Time{earliest, latest.Add(-24 * time.Hour)} {
		event := must(withLeg(from, from.Add(24*time.Hour)))
		got := must(terms.Settle(event, Cover{Market: "Corner", Amount: math.MaxInt64, Starts: first}))
		expectEqual(t, got.Payout, math.MaxInt64*9999/10_000)
		expectEqual(t, got.Undecided, math.MaxInt64-got.Payout)
		expectEqual(t, got.Findings[0].Storm.Distance, 28_284_270*Meter)
		expectEqual(t, len(got.Findings[1].MissingDays), 3_652_425-1)
		expectEqual(t, got.Findings[2].Status, NotCovered)
	}
}

func BenchmarkSettle(b *testing.B) {
	terms, event := leyte(), amihan(amihanRain)
	for b.Loop() {
		must(terms.Settle(event, novemberCover()))
	}
}
