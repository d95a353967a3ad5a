# Reviews

## 8 January 2027, at 55bd068

One bug was found, and it's a crash. No amount was wrong.

### Bug: statements made from several goroutines can kill the whole Go process

**Input.** Build go/lib, save this as go/cmd/crash/main.go, and run `go run ./cmd/crash` in go/. Eight
goroutines share the sample terms. Each keeps making a season, with a month of ordinary rain and four
events, and one member's statement for it.

```go
package main

import (
	"fmt"
	"math/rand"
	"os"
	"time"

	. "typhoon"
)

func day(n int) Date { return Date{Year: 2027, Month: 12, Day: n} }

func oneMember(terms *Terms) {
	var rain []Reading
	var events []DeclaredEvent
	for n := 1; n <= 31; n++ {
		rain = append(rain, Reading{Gauge: "Palo", Day: day(n), Rain: Rainfall(rand.Intn(120)) * Millimeter})
		if n%7 == 0 {
			events = append(events, DeclaredEvent{ID: fmt.Sprint(n), Days: Days{First: day(n), Last: day(n + rand.Intn(4))}})
		}
	}
	cover := Cover{Market: "Tacloban", Amount: 10_000 * Peso, Starts: Date{Year: 2027, Month: 11, Day: 1 + rand.Intn(30)}}
	season, err := NewSeason(nil, rain, events)
	if err == nil {
		_, err = terms.Statement(season, cover)
	}
	if err != nil {
		panic(err)
	}
}

func main() {
	text, _ := os.ReadFile("../examples/leyte.terms")
	terms, _ := Compile(string(text))
	for range 8 {
		go func() {
			for {
				oneMember(terms)
			}
		}()
	}
	time.Sleep(12 * time.Second)
}
```

**Right answer.** It prints nothing, and exits with 0 after 12 seconds. Every argument is valid, rule 7
says that a valid cover is always settled, and README.md allows any number of goroutines.

**What it did.** It died within about 10 seconds in 12 runs of 12, six with `stet release`'s library and
six with `stet build`'s, on Go 1.26 with four cores and default settings. The exit status was 2, with one of:

```text
fatal error: found bad pointer in Go heap (incorrect use of unsafe or cgo?)
fatal error: found pointer to free object
```

A service can't recover from those, so all of its work in progress ends too. A larger caller, with storms
and payments, also died of a SIGSEGV in Go's garbage collector. Neither caller uses `unsafe`.

It depends on timing. Each of these variants survived six runs, which doesn't show that it's safe: no
`Statement` call, one goroutine, `NewEvent` and `Settle` instead, and each season shared by 1,000
statements. cmd/payout survived 150 runs with 10,000 members.

### What was tried

All of it went through Go, with callers that aren't committed.

- 50,000 random seasons against a new model of the amounts, which follows each storm second by second.
  They mixed steps, waits, the season's end, ties, backups, missing days and earlier payments. The runs
  that didn't crash agreed on every amount, and a recorded statement paid nothing more.
- About 70 odd spellings of the step, numbers, dates, names, comments and line endings in the terms.
- The edges of a tier, a day, a wait and the season, and covers from 0 to the largest amount.
- A season's JSON cut at every byte, doubled and nested, and with nulls. Covers with huge exponents.

### For the owner to decide

These aren't counted as bugs, and README.md or NOTES.md names most of them, but each could hurt someone.
All were seen with the sample terms, and a Tacloban cover of 7,500.50 unless another is given.

1. **A misspelled main gauge can pay nothing, with no warning.** With 160 mm on three days at
   `Tacloban airport` and 10 mm at Palo, the payout is 0 and not 5,625.37. Nothing is undecided or overlooked.
2. **A named storm with an empty track is "not met",** so a feed that lost the track looks like a miss.
3. **One storm can pay twice.** A pass at midnight pays 1,875.12 for each of two adjacent events, if
   they're settled alone, or if a season has it under two names, such as its local and international ones.
4. **Two storms in one track can pay the whole cover.** Fixes 400 km east and 400 km west of the market,
   six hours apart at 190 km/h, are joined into a direct hit.
5. **A paid event's added days can pay again** under another id, unless the service records a zero for
   them. A statement doesn't list that zero among its payments.
6. **Splitting a paid event can block the other part.** A paid 1,500.10 for 5 to 10 November, and is
   redrawn as 5 to 8. B, 10 to 12, has 480 mm and is refused. Its rain is shown as overlooked.
7. **A backup's reading is treated as decided.** With only Palo's, nothing is undecided, whether they pay
   0 or 5,625.37, though the main gauge's may yet replace them.
8. **One 30-hour gap refuses the whole season,** even in a storm over 4,000 km away that no event names.
9. **Two rounded payouts still need small change,** as NOTES.md asks: 7,500.50 when the cover runs out,
   and 19.90 after 1,500.10 was paid. The ticket says that each payout is rounded up.
10. **A late reading can lower another event's payout in a statement.** On a cover of 10,000, filling in
    A's missing day took A from 0 to 7,500, and B from 6,000 to 2,500. The total rose, so rule 9 holds
    here only if it means the total.
11. **cmd/payout counts a member twice** if the file lists them twice: 16,000 to send on a cover of 10,000.
12. **A season with a far end is slow.** A statement takes 0.4 s if the terms end on 9999-12-31, against
    0.03 ms for 2027-12-31.

### What README.md calls proved

Each rule was read against its claims. These sentences said more than is proved, and are corrected:

- "Never lower the payout" is proved for an event that's settled alone, and not in a statement (see 10).
- The proofs that compare terms with and without `round up` need the tiers to keep their line numbers.
  Putting the line in as line 3 moves them, and each finding's line number with them.
- "The same storm" means the same name, in one statement (see 3).
- "No line is passed over" rests on cutting the text into lines, which is only tested.
- The limit on a corrected event supposes that each payout is recorded, under the same terms and cover.
- "No call panics" is about the Stet code, and not about a call from Go (see the bug).

## 8 January 2027, second review, at 536d7de

No new bug was found. **The crash above is still there:** its caller died in 3 runs of 3.

### What was tried

All of it went through Go and `stet release`'s library, with callers that aren't committed.

- The evidence, since the first review modeled only the amounts. 32,000 seasons had random terms, up to
  three markets, a leap day, many ties, and shuffled and repeated fixes in mixed time zones. A new model
  agreed on all 900,000 findings and 177,000 overlooked items: status, days, tier, storm, distance,
  readings, missing days, order and the deciding finding. The names and records that were passed in
  were overwritten before each statement, and that changed nothing.
- Other ways to reach the crash, in about 50 runs of 10 to 20 seconds: a shared event or season with up to
  64 goroutines, a shared season that's replaced while in use, a new goroutine for each call, and
  `GOGC=5`. None died, which doesn't show that they're safe. The Go tests pass with `-race`.
- Memory, over 70,000 to 300,000 calls of each kind. Settlements, statements and refusals leak nothing.
- Size. With 730,000 readings and 240,000 fixes, `NewSeason` takes 0.4 s, `ParseSeason` 12 s for the 73 MB,
  and a statement 0.07 s. Terms with 20,000 markets compile in 0.02 s.
- Events that are renamed, merged or split after they've paid, faulty feeds, lines of the terms that run
  together or are commented out, the largest waits and distances, and slips in the members' file.

### For the owner to decide

These follow the twelve above, and aren't counted as bugs. They were seen with the sample terms and a
Tacloban cover of 10,000, unless the sample members are named.

13. **One bad position can pay the whole cover.** A storm of 190 km/h stays over 1,400 km away, but one
    fix is at 0 east, 0 north, as a feed might write "unknown". The line to it crosses Tacloban and pays
    10,000. Nothing limits a storm's speed, here about 480 km/h.
14. **A faulty gauge is believed.** A day of 999 mm pays 7,500, though 9999 is refused. A main gauge
    that's stuck at 0 pays nothing while its backup has 600 mm, and nothing is undecided or overlooked.
    And one -999, from a gauge that the terms don't name, refuses the whole season.
15. **A line that runs into a name is taken as part of it.** `storm trigger Typhoon wait 7 days` compiles
    with no wait, and pays the sample's Dodong 6,000 during his waiting period, and not 0. Each of
    `gauge Tacloban Airport backup Palo`, `gauge Tacloban Airport // main` and `gauge "Tacloban Airport"`
    compiles too, and matches no reading. With the last two, the backup decides unnoticed, as in 1. It also
    does for `gauge Pier # 2`, which is `Pier`, and for a `Parañaque` whose ñ is encoded another way than the feed's.
16. **A track that stops early is "not met".** With only Amihan's first fix from the ticket's case 5, the
    payout is 0 and not 6,000. Nothing is undecided, so it looks as final as a miss.
17. **Rain whose date is corrected can pay twice.** A, 5 to 7 November, is paid 2,000 for 210 mm on the
    6th. The reading is moved to the 8th, and B, 8 to 10, is paid 2,000 for it. A then earns 0, but
    nothing in the statement points out that it was overpaid.
18. **Two paid events can't be merged.** A and B have each paid 2,000, and are redrawn as one, whose
    corrected rain meets 75%. It's refused, so the other 3,500 isn't paid. The rain is shown as overlooked.
19. **cmd/payout can leave out money and still exit with 0.** If the `}, {` between Luz and Ben is lost
    from examples/members.json, leaving a comma, Luz vanishes and the total falls from 11,875.13 to
    3,875.13. Repeated keys are refused in a cover, but not in a member. With `-season`, a refused event
    also leaves the status at 0, and shows only in that member's statement.
20. **Terms and events that are made for each member pile up,** since they're only freed when Go next
    collects, and it doesn't see their size. Beside a Go heap of 100 MB, 160,000 calls of `Compile` held
    1.4 GB. README.md says to make them once, but its `settle` example makes both on every call.
21. **A service that uses `go mod vendor` doesn't build,** because lib/typhoon.h isn't copied. It builds
    with `replace` alone, as README.md describes.
