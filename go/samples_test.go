package typhoon

import (
	"fmt"
	"os"
	"strings"
	"time"
)

// The terms, weather and covers that several files of tests share.

func leyteText() string { return string(must(os.ReadFile("../examples/leyte.terms"))) }

// leyteWith is the sample terms, with this put in under the season, as line 3.
func leyteWith(line string) string {
	return strings.Replace(leyteText(), "2027-12-31\n", "2027-12-31\n  "+line+"\n", 1)
}

func leyte() *Terms { return must(Compile(leyteText())) }

// juneCover starts with the season, so its waits are long over by November.
func juneCover(payments ...Payment) Cover {
	return Cover{"Tacloban", 10_000 * Peso, Date{2027, time.June, 1}, payments}
}

// novemberCover starts on 1 November, so storms count from the 8th, and rain from the 15th.
func novemberCover(payments ...Payment) Cover {
	return Cover{Market: "Tacloban", Amount: 10_000 * Peso, Starts: november(1), Payments: payments}
}

func november(day int) Date { return Date{2027, time.November, day} }

func hour(day, hour int) time.Time {
	return time.Date(2027, time.November, day, hour, 0, 0, 0, PhilippineTime)
}

var amihanDays = Days{november(19), november(21)}

// It passes 30 km north of Tacloban at noon, though both fixes are 300 km away.
var amihanTrack = []Fix{
	{hour(20, 0), 1018 * Kilometer, 1274 * Kilometer, 160 * KPH},
	{hour(21, 0), 418 * Kilometer, 1274 * Kilometer, 140 * KPH},
}

var amihanRain = []Reading{
	{"Tacloban Airport", november(19), 100 * Millimeter},
	{"Palo", november(20), 30025},
	{"Tacloban Airport", november(21), 60 * Millimeter},
}

func amihan(rain []Reading) *Event { return must(NewEvent("Amihan", amihanDays, amihanTrack, rain)) }

// passes returns a storm that is 30 km north of Tacloban at noon, which meets the 60% tier there.
func passes(name string, day int) Storm {
	return Storm{name, []Fix{
		{hour(day, 6), 868 * Kilometer, 1274 * Kilometer, 150 * KPH},
		{hour(day, 18), 568 * Kilometer, 1274 * Kilometer, 130 * KPH},
	}}
}

func declared(id string, first, last int, storms ...string) DeclaredEvent {
	return DeclaredEvent{id, Days{november(first), november(last)}, storms}
}

// busySeason has a storm in each of its events, and rain on the 10th that no event takes in.
func busySeason() ([]Storm, []Reading, []DeclaredEvent) {
	return []Storm{passes("Bagwis", 26), passes("Amihan", 20)},
		[]Reading{{"Palo", november(10), 310 * Millimeter}},
		[]DeclaredEvent{declared("B", 26, 26, "Bagwis"), declared("A", 19, 22, "Amihan")}
}

// heavySeason has 30 storms of 60 fixes, 25 events and 100 gauges. The storms cross from the east,
// each farther north than the last, and the rain has a gap now and then.
func heavySeason() ([]Storm, []Reading, []DeclaredEvent) {
	events := make([]DeclaredEvent, 25)
	for n := range events {
		events[n] = DeclaredEvent{ID: fmt.Sprint("Event ", n), Days: seasonDays(8*n+8, 8*n+13)}
	}

	storms := make([]Storm, 30)
	for n := range storms {
		storm, event := &storms[n], &events[n%len(events)]
		storm.Name = fmt.Sprint("Storm ", n)
		for i := range 60 {
			at := event.Days.First.midnight().Add(time.Duration(3*i) * time.Hour)
			east, north := Distance(1900-40*i)*Kilometer, Distance(650+35*n+3*i)*Kilometer
			storm.Track = append(storm.Track, Fix{at, east, north, Wind(60+n%4*20+i) * KPH})
		}
		if n%7 != 0 {
			event.Storms = append(event.Storms, storm.Name)
		}
	}

	gauges := []string{"Tacloban Airport", "Palo", "Ormoc Port", "Kananga", "Maasin City"}
	for len(gauges) < 100 {
		gauges = append(gauges, fmt.Sprint("Gauge ", len(gauges)))
	}
	var rain []Reading
	for n, gauge := range gauges {
		for day := range 214 {
			if (day+n)%17 != 0 {
				rain = append(rain, Reading{gauge, seasonDay(day), Rainfall((5*day+n)%115) * Millimeter})
			}
		}
	}
	return storms, rain, events
}

func heavyCover(n int) Cover {
	return Cover{Market: []string{"Tacloban", "Ormoc", "Maasin"}[n%3], Amount: 9999_99, Starts: seasonDay(n % 100)}
}

// plazaTerms are for a test that writes its own triggers. They have one market, and a season of 366 days.
func plazaTerms(triggers string) *Terms {
	return must(Compile(`
		season 2027-06-01 to 2028-05-31
		market Plaza
		at 0 km east 0 km north
		gauge Main
		backup Spare
		` + triggers))
}

// percentTerms pay 1% for each millimeter on an event's wettest day.
func percentTerms() *Terms {
	trigger := "rain trigger Rain\ntotal 1 day\n"
	for percent := 1; percent <= 100; percent++ {
		trigger += fmt.Sprintf("pay %d%% at %d mm\n", percent, percent)
	}
	return plazaTerms(trigger)
}

func plazaCover(amount Money) Cover {
	return Cover{Market: "Plaza", Amount: amount, Starts: seasonDay(0)}
}

// seasonDay counts from 1 June 2027, when every sample season starts, and runs over a new year and a leap day.
func seasonDay(n int) Date {
	year, month, day := time.Date(2027, time.June, 1+n, 0, 0, 0, 0, time.UTC).Date()
	return Date{year, month, day}
}

func seasonDays(first, last int) Days { return Days{seasonDay(first), seasonDay(last)} }
