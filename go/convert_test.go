package typhoon

import (
	"fmt"
	"slices"
	"strings"
	"testing"
	"time"
)

// Nothing may be dropped, cut short or rounded on its way into the library, or out of it. So these
// tests use long lists and names, and numbers whose last digit matters.

func TestEveryFixArrives(t *testing.T) {
	terms := plazaTerms("storm trigger Wind\npay 12.34% within 5000 km at 400 km/h")
	start := time.Date(2027, time.June, 1, 0, 0, 1, 0, PhilippineTime)
	far := make([]Fix, 300)
	for i := range far {
		at := start.Add(time.Duration(i) * 3607 * time.Second)
		far[i] = Fix{at, -3_059_999 + Distance(i), 4_080_001 + Distance(i), 4001 + Wind(i)}
	}

	// Each fix in turn is the only one that comes near enough.
	for i := range far {
		track := slices.Clone(far)
		track[i].East, track[i].North = -3*999_999, 4*999_999
		to := max(i, 1)
		want := &Approach{track[i].At, 5 * 999_999, track[i].Wind, track[to-1], track[to]}

		// Neither the order nor the time zone matters, and a fraction of a second is dropped.
		track[i].At = track[i].At.UTC().Add(999 * time.Millisecond)
		slices.Reverse(track)
		got := must(terms.Settle(must(NewEvent("Amihan", seasonDays(0, 20), track, nil)), plazaCover(100*Peso)))
		expectEqual(t, got.Payout, 12_34)
		expectEqual(t, got.Findings[0].Storm, want)
	}
}

func TestEveryReadingArrivesAndComesBack(t *testing.T) {
	var rain []Reading
	var want RainTotal
	for n := range 366 {
		used := DailyRain{Reading{"Spare", seasonDay(n), Rainfall(n)}, true}
		if n%3 != 0 {
			rain = append(rain, used.Reading)
			used = DailyRain{Reading{"Main", seasonDay(n), 5000*Millimeter - Rainfall(n)}, false}
		}
		rain = append(rain, used.Reading)
		want.Total += used.Reading.Rain
		want.Days = append(want.Days, used)
	}

	terms := plazaTerms("rain trigger Year\ntotal 366 days\npay 1% at 1 mm")
	event := must(NewEvent("Habagat", seasonDays(0, 365), nil, rain))
	expectEqual(t, must(terms.Settle(event, plazaCover(Peso))).Findings[0].Rain, &want)
}

func TestEveryFindingAndMissingDayComesBack(t *testing.T) {
	const count = 300
	reading := Reading{"Main", seasonDay(count), Millimeter}
	var triggers string
	var want []Finding
	for n := range count {
		tier := Tier{Share: Share(n + 1), Line: 10 + 4*n}
		tier.Text = fmt.Sprintf("pay %v at 1 mm", tier.Share)
		days := seasonDays(n, count)
		finding := Finding{
			Trigger: fmt.Sprint("Rain ", n),
			Status:  Met,
			Days:    &days,
			Tier:    &tier,
			Rain:    &RainTotal{reading.Rain, []DailyRain{{reading, false}}},
		}
		for day := n; day < count; day++ {
			finding.MissingDays = append(finding.MissingDays, seasonDay(day))
		}
		want = append(want, finding)
		triggers += fmt.Sprintf("rain trigger %s\nwait %d days\ntotal 1 day\n%s\n", finding.Trigger, n, tier.Text)
	}

	event := must(NewEvent("Habagat", seasonDays(0, count), nil, []Reading{reading}))
	got := must(plazaTerms(triggers).Settle(event, plazaCover(Peso)))
	if len(got.Findings) != count {
		t.Fatalf("got %d findings, want %d", len(got.Findings), count)
	}
	for n := range want {
		expectEqual(t, got.Findings[n], want[n])
	}
	expectEqual(t, got.Deciding, &want[count-1])
}

func TestNamesAreMatchedExactly(t *testing.T) {
	name := strings.Repeat("Santo Niño ", 30) + "Pier"
	terms := must(Compile(strings.NewReplacer("Tacloban Airport", name, "Tacloban", name).Replace(leyteText())))
	day := Days{november(20), november(20)}
	settle := func(market, gauge string, payments ...Payment) (Settlement, error) {
		cover := novemberCover(payments...)
		cover.Market = market
		return terms.Settle(must(NewEvent(name, day, nil, []Reading{{gauge, day.First, 200 * Millimeter}})), cover)
	}

	got := must(settle(name, name, Payment{name, day, Peso}))
	expectEqual(t, got.Payout, 1999*Peso)
	expectEqual(t, got.Deciding.Rain.Days[0].Reading.Gauge, name)

	for _, other := range []string{name + " ", name + "s", strings.ToLower(name)} {
		_, err := settle(other, name)
		expectError[*CoverError](t, err, "no market")
		_, err = settle(name, name, Payment{other, day, Peso})
		expectError[*CoverError](t, err, "shares a day")
		expectEqual(t, must(settle(name, other)).Findings[1].Status, Undecided)
	}
}
