package typhoon

import (
	"fmt"
	"math/rand/v2"
	"runtime/debug"
	"sync"
	"testing"
	"time"
)

// What these tests look for ends the whole process, with a fatal error of Go's runtime.

// together runs this many goroutines, and waits for them.
func together(count int, work func(n int)) {
	var group sync.WaitGroup
	for n := range count {
		group.Add(1)
		go func() {
			defer group.Done()
			work(n)
		}()
	}
	group.Wait()
}

func TestGoroutinesEachMakeSeasonsAndStatements(t *testing.T) {
	defer debug.SetGCPercent(debug.SetGCPercent(10)) // It's the collector that finds a bad pointer.
	terms := leyte()
	december := func(day int) Date { return Date{2027, time.December, day} }
	together(8, func(n int) {
		random := rand.New(rand.NewPCG(uint64(n), 0))
		for range 5000 {
			var rain []Reading
			var events []DeclaredEvent
			for day := 1; day <= 31; day++ {
				rain = append(rain, Reading{"Palo", december(day), Rainfall(random.IntN(120)) * Millimeter})
				if day%7 == 0 {
					days := Days{december(day), december(day + random.IntN(4))}
					events = append(events, DeclaredEvent{ID: fmt.Sprint(day), Days: days})
				}
			}
			cover := Cover{Market: "Tacloban", Amount: 10_000 * Peso, Starts: november(1 + random.IntN(30))}
			must(terms.Statement(must(NewSeason(nil, rain, events)), cover))
		}
	})
}
