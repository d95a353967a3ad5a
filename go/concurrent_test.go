package typhoon

import (
	"fmt"
	"math/rand/v2"
	"runtime"
	"runtime/debug"
	"testing"
	"time"
)

// What these tests look for ends the whole process, with a fatal error of Go's runtime.

func TestGoroutinesEachMakeSeasonsAndStatements(t *testing.T) {
	defer debug.SetGCPercent(debug.SetGCPercent(10)) // It's the collector that finds a bad pointer.
	terms := leyte()
	december := func(day int) Date { return Date{2027, time.December, day} }
	together(8, func(n int) {
		random := rand.New(rand.NewPCG(uint64(n), 0))
		for range 5000 {
			var rain []Reading
			var events []DeclaredEvent
			for day := 1; day <= 31; day++ {
				rain = append(rain, Reading{"Palo", december(day), Rainfall(random.IntN(120)) * Millimeter})
				if day%7 == 0 {
					days := Days{december(day), december(day + random.IntN(4))}
					events = append(events, DeclaredEvent{ID: fmt.Sprint(day), Days: days})
				}
			}
			cover := Cover{Market: "Tacloban", Amount: 10_000 * Peso, Starts: november(1 + random.IntN(30))}
			must(terms.Statement(must(NewSeason(nil, rain, events)), cover))
		}
	})
}

// Each goroutine draws its calls, so that each kind follows every other on a thread, and finds what
// that one left in memory. Every answer has to be the one that the call gives when it's made alone.
func TestAnyMixOfCallsGivesTheSameAnswers(t *testing.T) {
	terms, text, event, season := leyte(), leyteText(), amihan(amihanRain), must(NewSeason(busySeason()))
	answer := func(value any, err error) any { return [2]any{value, err} }
	refusal := func(_ any, err error) any { return err }
	calls := []func() any{
		func() any { return refusal(Compile(text + "pay")) },
		func() any { return refusal(NewEvent("", amihanDays, amihanTrack, amihanRain)) },
		func() any { return refusal(NewSeason(nil, amihanRain, []DeclaredEvent{declared("A", 1, 2, "Amihan")})) },
		func() any { return refusal(NewSeason(nil, []Reading{{}}, nil)) },
	}
	waiting := Cover{Market: "Maasin", Amount: Peso, Starts: november(30)}
	for _, cover := range []Cover{juneCover(), juneCover(Payment{"Old", amihanDays, Peso}), waiting, {}} {
		calls = append(calls,
			func() any { return answer(terms.Settle(event, cover)) },
			func() any { return answer(terms.Settle(amihan(nil), cover)) },
			func() any { return answer(terms.Statement(season, cover)) },
			func() any { return answer(terms.Statement(must(NewSeason(nil, amihanRain, nil)), cover)) },
			func() any { return answer(must(Compile(text)).Statement(must(NewSeason(busySeason())), cover)) },
		)
	}
	alone := convert(calls, func(call func() any) any { return call() })

	defer debug.SetGCPercent(debug.SetGCPercent(10))
	together(16, func(n int) {
		random := rand.New(rand.NewPCG(uint64(n), 0))
		for range 3000 {
			which := random.IntN(len(calls))
			expectEqual(t, calls[which](), alone[which])
		}
	})
	expectEqual(t, len(turns), 0) // However a call ended, it gave its turn back.
}

// Go allows a process 10,000 threads. That's lowered here, so that it needn't take minutes to reach.
func TestThousandsOfCallsAtOnceNeedFewThreads(t *testing.T) {
	defer debug.SetMaxThreads(debug.SetMaxThreads(100 + 10*runtime.NumCPU()))
	terms, season := leyte(), must(NewSeason(heavySeason()))
	together(10_000, func(n int) { must(terms.Statement(season, heavyCover(n))) })
}
