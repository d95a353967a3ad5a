# Typhoon Payout Triggers

This library works out what a market vendors' association owes its members after severe weather, so that
nobody has to inspect each stall. You give it the insurance terms as text, the season's storm tracks and
rain readings, and a member's cover. It returns the member's *statement*, which says what to pay, and
which measurements earned it.

The association decides what counts as one spell of bad weather, and declares that as an *event*, with an
id and a run of days. An event pays a member once, and a season never pays more than the cover.

The library is written in Stet, and go/ is the Go package that calls it through cgo. It stores nothing.
The association's service keeps the memberships and the payments, and sends the money. Before you pay
anyone with it, read [the service's duties](#the-services-duties) and [the limits](#limits).

## Build it and try it

You need Stet, Go 1.24 or later, and a C compiler. These commands build the library, and run a small
sample caller on a made-up season with four members.

```sh
stet release typhoon.stet --lib c -o go/lib
cd go
go run ./cmd/payout -season ../examples/leyte.terms ../examples/season.json ../examples/members.json
```

It prints each member's statement, and ends with the association's total to send. It begins like this:

```text
Luz, Tacloban: send PHP 8000.00 (cover left PHP 2000.00)
  Amihan, 2027-11-19 to 2027-11-22: pay PHP 6000.00 (earned PHP 6000.00, cover left PHP 4000.00)
    Decided by Typhoon
    Typhoon: met
      line 21: pay 60% within 50 km at 118 km/h
      storm Amihan
      37.225 km away with winds of 157.3 km/h, at 2027-11-20 11:01:12
```

Without `-season`, it settles one event alone:

```sh
go run ./cmd/payout ../examples/leyte.terms ../examples/amihan.json ../examples/members.json
```

The caller reports each refusal on standard error, and then exits with 1. A cover that's refused is left
out of the total, and an event that's refused in a statement is reported with its member. The others are
still settled. But no payout is printed if a member's name or cover is missing or given twice, a name is
blank, or two members have exactly the same name and market. The member at fault is then given by place in
the list, counting from 1.

## Call it from Go

Once the library is built, add `require typhoon v0.0.0` and `replace typhoon => PATH/go` to the service's
go.mod, where PATH is this folder. This whole program makes the terms and the season once, and then prints
a statement for each member.

```go
package main

import (
	"fmt"
	"log"
	"time"

	"typhoon"
)

const termsText = `
season 2027-06-01 to 2027-12-31

market Tacloban
  at 718 km east 1244 km north
  gauge Tacloban Airport

storm trigger Typhoon
  wait 7 days
  pay 60% within 50 km at 118 km/h

rain trigger Downpour
  total 1 day
  pay 20% at 200 mm
`

func main() {
	terms, err := typhoon.Compile(termsText)
	if err != nil {
		log.Fatal(err)
	}
	season, err := makeSeason()
	if err != nil {
		log.Fatal(err)
	}

	// A real service would also fill in each cover's Payments, from its own records.
	covers := []typhoon.Cover{
		{Market: "Tacloban", Amount: 10_000 * typhoon.Peso, Starts: date(time.June, 1)},
		{Market: "Tacloban", Amount: 5_000 * typhoon.Peso, Starts: date(time.November, 17)},
	}
	for _, cover := range covers {
		statement, err := terms.Statement(season, cover)
		if err != nil {
			log.Print(err) // One refused cover needn't hold up the others.
			continue
		}
		printStatement(statement)
	}
}

func makeSeason() (*typhoon.Season, error) {
	const km, kph = typhoon.Kilometer, typhoon.KPH
	dawn := time.Date(2027, time.November, 20, 6, 0, 0, 0, typhoon.PhilippineTime)
	storms := []typhoon.Storm{{Name: "Amihan", Track: []typhoon.Fix{
		{At: dawn, East: 868 * km, North: 1274 * km, Wind: 150 * kph},
		{At: dawn.Add(12 * time.Hour), East: 568 * km, North: 1274 * km, Wind: 130 * kph},
	}}}

	day := date(time.November, 20)
	rain := []typhoon.Reading{{Gauge: "Tacloban Airport", Day: day, Rain: 210 * typhoon.Millimeter}}
	events := []typhoon.DeclaredEvent{
		{ID: "November storm", Days: typhoon.Days{First: day, Last: day}, Storms: []string{"Amihan"}},
	}
	return typhoon.NewSeason(storms, rain, events)
}

func date(month time.Month, day int) typhoon.Date {
	return typhoon.Date{Year: 2027, Month: month, Day: day}
}

func printStatement(statement typhoon.Statement) {
	fmt.Printf("Send %v, which leaves %v.\n", statement.Total, statement.CoverLeft)
	for _, entry := range statement.Entries {
		if entry.Refusal != nil {
			fmt.Printf("  %s is refused: %v\n", entry.Event, entry.Refusal)
			continue
		}
		fmt.Printf("  %s pays %v.\n", entry.Event, entry.Settlement.Payout)
		if deciding := entry.Settlement.Deciding; deciding != nil {
			fmt.Printf("    It met %q.\n", deciding.Tier.Text)
		}
	}
	for _, weather := range statement.Overlooked {
		fmt.Printf("  Weather that meets %q was overlooked.\n", weather.Tier.Text)
	}
}
```

The storm passes 30 km from the market between its two *fixes*, or recorded positions. The second member
joined too late for it, and is paid for the rain. So the program prints this:

```text
Send PHP 6000.00, which leaves PHP 4000.00.
  November storm pays PHP 6000.00.
    It met "pay 60% within 50 km at 118 km/h".
Send PHP 1000.00, which leaves PHP 4000.00.
  November storm pays PHP 1000.00.
    It met "pay 20% at 200 mm".
```

A statement has these parts:

- **`Entries`** has each event's settlement, in date order, with earlier payouts taken off the cover
  first. A settlement has a finding for each trigger, with its measurement. A storm counts only for the
  event that names it, and `StormName` says which one was measured. An event that the payments disagree
  with has a `Refusal` instead, and adds nothing.
- **`Total`** is what to send, and **`Payments`** is what to record.
- **`Undecided`** is the most that readings for the missing days could add. It's the sum over the events,
  but no more than `CoverLeft`.
- **`Overlooked`** is weather that meets a higher tier than its events did. It changes no amount.
  It lists a storm that meets a tier on any of the member's covered days, unless the event that names it
  met as large a share. It lists a run of days likewise, unless an event that shares a day with it did. A
  trigger's runs that share days are listed once, by the wettest.

To settle one event alone, make it once with `NewEvent`, which takes an id, days, one storm's track and
the rain. Then call `terms.Settle(event, cover)` for each member.

The records can also be read from JSON like that in examples/: a season by `ParseSeason`, an event by
`ParseEvent`, and a cover by `json.Unmarshal`. Each field has to be there exactly once, and only a list
may be `null`, which means that it's empty. Other keys are ignored.

## Write the terms

The terms give the season, the markets and the triggers. Each `pay` line of a trigger is a *tier*, which
pays a share of the member's cover.

```text
season 2027-06-01 to 2027-12-31
  round up to 20 pesos                # optional

market Tacloban
  at 718 km east 1244 km north        # on the same flat map as the storm tracks
  gauge Tacloban Airport
  backup Palo                         # optional

storm trigger Typhoon
  wait 7 days                         # optional
  pay 25% within 100 km at 89 km/h
  pay 60% within 50 km at 118 km/h

rain trigger Three-day rain
  wait 14 days
  total 3 days
  pay 20% at 200 mm
  pay 40% at 300 mm
```

There can be any number of markets, triggers and tiers, and every trigger applies to every market.
A mistake is refused with its line number, and so is a tier that pays no more for worse weather.
A `#` begins a comment at the start of a line, or where it stands alone. In a name it needs a digit
after it, as in `Pier #2`.

The name of a market, gauge, backup or trigger is the rest of its line. So that another line can't be
lost in it, the terms are refused if a name has:

- `wait`, `pay` or `backup` as a whole word in lower case, with another word after it, or
- `//`, or a double quotation mark, straight or curly.

A comment may hold any of those.

### How tiers and waits work

An event earns only the highest tier that its wind or its rain meets, across all the triggers.

- **A storm tier** is met if, at any one second, the center is that near or nearer and the storm's
  wind is that strong or stronger. Between two fixes, the position and the wind change at a steady
  rate. Distances are rounded down to the meter.
- **A rain tier** is met if that many days in a row have that much rain or more. If fewer days of
  the event are covered, those are totaled.
- **A missing day** is taken from the backup gauge. If that has none either, a run is totaled over its
  other days, and pays the tier that they reach. A run with no reading has no total. The trigger is
  undecided while a covered day is missing and a higher tier is open.
- **A wait** counts from the start of the member's cover. With `wait 7 days`, a cover that starts on
  the 1st counts weather from the 8th. Days run from midnight to midnight in Philippine time.

### Round up for a cash counter

One `round up` line may go under the season. Its step is a whole number from 1 to 1000, with no decimal
point, followed by `peso` or `pesos`. What an event earns is worked out to the centavo, and then rounded
up to a multiple of the step, so with 20, a share of 1,500.10 earns and pays 1,520. Zero stays zero, and a
multiple stays as it is. What's undecided, the cover that's left and a statement's amounts follow from that.

Each payout is a multiple of the step too, except in two cases. **Pay those exactly as they're shown.**

- **The cover runs out.** The last payout is just what's left. A 100% tier on a cover of 7,500.50 earns
  7,520 and pays 7,500.50.
- **The event's earlier payments aren't a multiple,** as when the line is added during a season. It's
  brought up to what it earns, and no further: with 1,500.10 recorded, one that earns 1,520 pays 19.90.

Neither happens if the cover and all of its payments are multiples of the step.

## The service's duties

The library knows only what it's told, so the service has to do these things, whether it makes statements
or settles events alone.

1. **Declare each event,** with an id and days that take in both its wind and its rain. Weather outside
   those days doesn't count. In a season, name the event's storms too, and redraw the events when weather
   is overlooked.
2. **Never let two events share a day.** A season refuses events that do. For an event that's settled
   alone, the library only notices when the day is listed under another that has paid the member.
3. **Give each storm once, with a track of its own,** since one that's given under two names can pay twice.
   If two storms share a day, name both in one event of a season, or settle each alone under one id.
4. **Record each payout** in the cover's `Payments`, with its event's id and days. Read the payments,
   settle and record in one transaction for each member.
5. **Keep a payment of zero with each event's latest days** among each member's `Payments`. A statement
   doesn't make those. An id with any payment above zero holds all the days that are listed under it, with
   zeros too. Without the zero, the days that a paid event was extended over could pay again under another
   id. Replace it when the event is redrawn, since old days stay held while any payment lists them.
6. **Keep an event's id and its storms once it has paid,** unless it's merged as below. A payment doesn't
   list storms, so one that's moved to another event in any other way can pay again.
7. **Settle again when readings arrive, or anything is corrected,** with a new season or event. Only the
   difference is paid, and nothing is ever taken back. Do it even if `Undecided` was zero, since a
   correction can add more, and so can a main gauge's late reading, which replaces its backup's.

### Merge events that have paid

Weather may be overlooked because it fell across the border of two events. Once both have paid a member,
moving that border is refused, and so is merging them with the payments left as they were. To merge them:

1. **Keep one id,** and give it the days of both. Drop the other event.
2. **Name the storms of both** in the event that's kept.
3. **List every payment of both under that id, zeros too,** with its days and amount unchanged. Do that
   for every member, even one whom only the other event paid.

The merged event then pays what it earns, less what both have paid, alone or in a statement. Say that
460 mm fell across A and B, which each paid 2,000 on a cover of 10,000. Merged as A, they earn 7,500,
and pay the other 3,500.

## Limits

### Mistakes that aren't noticed

- **A track that's empty or stops early reads as "not met".** Nothing is undecided, so it looks like a miss.
- **A wrong position is believed unless it makes the track jump,** as defined below. With fixes a day
  apart, a position that's 3,600 km from its neighbors is believed. So are two storms in one track, if it
  has no jump or long gap. The line between such fixes can pay.
- **Any reading that's in range is believed,** even from a gauge that's stuck at 0.
- **Rain whose date is corrected into another event can pay again.**
- **If a main gauge is misspelled, its backup decides,** and only the evidence shows it. Ids, markets and
  gauges are matched exactly as they're spelled, and a gauge that the terms don't name is ignored.
- **A slip in a name in the terms isn't noticed,** unless it's one of those [listed above](#write-the-terms).

### Records that are refused

**One bad record refuses a whole season, even if no event uses it,** and even if it's from a gauge that the
terms don't name. An event that's settled alone is refused in the same way.

- A track is refused if two fixes disagree, or if one is more than 24 hours before the next.
- A track is refused if it *jumps*: a fix is more than 150 km from the next, and the storm would have to
  move faster than 150 km/h between them. That's measured in a straight line, rounded down to the meter.
- The rain is refused if two readings disagree.
- Names and ids have to be UTF-8. Dates have to exist, dates and times have to be in the years 0 to 9999,
  and a run of days can't end before it starts.
- Amounts can't be negative, and the largest is 92,233,720,368,547,758.07. Coordinates have to be within
  ±10,000 km, wind from 0 to 500 km/h, and a day's rain from 0 to 5,000 mm.

The ranges in those last two items are checked on every call. A value that's out of range gets a
`StoppedError`, which gives the first bad record, its value and what's allowed:

```text
rain[7], the reading of gauge "Guiuan" for 2027-11-19: the rain is 9999 mm, and has to be 0 to 5000 mm
```

### Building and running a service

- **Terms, events and seasons are freed only when Go collects them,** so making them for each member piles
  up memory. Make them once, and share them among as many goroutines as you like.
- Four calls run at once for each processor, and the others wait their turn.
- **A service that uses `go mod vendor` doesn't build,** because that doesn't copy all of go/lib.

## What's proved

The proofs are about the Stet code, from the arguments that reach it to the answer that it returns. They
take Stet's own library as given, and don't limit a call's time or memory. They can't know whether the
service has recorded and passed every payment. Their claims are beside the code, and those about several
calls are in proved.stet and proofs/. `stet prove` checks them.

**The Stet code never overflows, panics or runs forever,** with arguments in the ranges above. That leaves
out the Go package around it, which is only tested.

### Terms, events and seasons

- Compiled terms have the season, step, markets, triggers and tiers that their lines give, with exactly
  the numbers, dates and names that are written there. A line that isn't understood gets the terms refused.
  Finding those lines and their words in the text is only tested.
- No name has `//`, a double quotation mark, or `wait`, `pay` or `backup` before another word.
- An event has exactly the id, days, fixes and readings that it was given.
- An event is refused just when its id is blank, two fixes or two readings disagree, a fix is more than
  24 hours before the next, or the track jumps. So no storm is measured along a jump.
- A season has exactly the storms, readings and events that it was given. The events are in date order,
  and each has just the storms that it names.
- A season is refused just when a track or the readings would refuse an event, an id or a storm's name is
  blank or repeated, two events share a day, or the events name a storm that's unknown, or name one twice.

### The weather that counts

- Only days in the event, in the season and after the trigger's wait are covered. Each runs from midnight
  to midnight, eight hours ahead of UTC.
- A storm tier is met exactly when the storm was near and strong enough at some whole second of a covered
  day, including the seconds between two fixes.
- A rain tier is met exactly when a run of covered days has a reading, and its readings reach that tier.
  So rain that was measured earns its tier, whatever is missing. The run has the trigger's number of days,
  missing ones included, or all the covered days if there are fewer.
- Each day's reading is the main gauge's, or else the named backup's. The evidence is all the readings of
  one run, and nothing else. A finding's missing days are just the covered days that both gauges lack.
- A trigger is not covered if none of its days are, and undecided if a day is missing and a higher tier is
  still open. Otherwise it's met if the weather met a tier, or else not met.

### An event that's settled alone

- The event earns the highest tier that it met, across all triggers, and comes with a measurement from the
  given records that meets that tier.
- The payout brings the event's payments up to what it earned and no further, unless the cover runs out
  first. Once it's recorded, settling the same event again pays nothing.
- The season's payments, the payout and the cover that's left add up to the cover, to the centavo.
- However often an event is corrected, it's paid no more in all than the highest tier that any version of
  it met, if each payout is recorded, and the terms and the cover stay the same.
- `Undecided` is exactly what the top tier of the rain triggers with a missing day would add to the payout.
  Late readings for days that both gauges lacked never lower the payout, or add more than that. That
  doesn't hold in a statement, where they can leave less of the cover for a later event.
- The event is refused for a member whose payments list one of its days under another event that has paid
  them. A payment of zero counts for listing those days, and causes no other refusal.
- A valid cover is settled. One is refused only if its market is unknown, its payments exceed it, or a
  payment is outside the season or disagrees with the event about its id or days.

### A statement

- Each event has the findings and earns the amount that it would if settled alone. Its payout and undecided
  amount are cut only to fit what earlier payouts left.
- The given payments, the total and the cover that's left add up to the cover. The undecided amount is the
  events' sum, up to the cover that's left.
- There's one payment to record for each payout above zero. Once they're recorded, the same season pays
  nothing.
- Within one statement, no two events' evidence has a storm of the same name, or rain from the same day.
- If covered weather meets a tier, an event or some overlooked weather shows at least that share. Each
  share that's listed as overlooked is one that covered weather met.
- A statement is refused just when the market is unknown, or the payments exceed the cover or are outside
  the season. One of its events is refused just when the payments disagree with it about its id or days.

### Rounding

These are about an event that's settled alone, unless they mention a statement.

- A tier is worth its share of the cover, rounded down to the centavo, and then up to a multiple of the
  step, or to the largest amount if that multiple is too large to hold. With no `round up` line, nothing is
  rounded up.
- A payout is a multiple of the step, unless it uses up the cover or the event's earlier payments don't add
  up to a multiple.
- Given the same payments, adding a `round up` line never lowers a payout or a statement's total. It adds
  less than one step to a payout, and changes no tier or evidence. That's proved where the tiers keep their
  line numbers, as when it replaces a blank line, and only tested where it moves them down.

## What's only tested

`stet test --scripts` runs the tests of the Stet code, the tests of the Go code, and the program above.

- **Reading the terms** is tested: cutting them into sections, lines and words, dropping comments,
  accepting good terms, refusing mistakes, and quoting a tier's text. Generated terms, with numbers from
  the whole of their ranges, have to compile to what was written. Comments and characters that can't be
  seen are tried on every line, and so is running it into the next.
- **The wording of refusals** is tested, and so is which of several faults is reported, such as a
  track's earliest gap, or its jump last. A `StoppedError` is tried for each field at both ends of its range.
- **The choice of evidence** is tested: which tier or run of days is shown when two tie, which storm is
  shown when several meet the same tier or none does, and that a finding with no tier shows the nearest
  that the weather came.
- **Overlooked weather** is tested for just which storms and runs are listed, with their names, days,
  measurements and order.
- **Merged events** are tested to be accepted, and to pay just the difference.
- **Whole runs of events, and statements,** are compared with plain models, which share no code with the
  library.
- **All of the Go code is only tested,** as is the generated C between it and Stet. The tests pass up to
  70,000 payments, hundreds of fixes, readings and triggers, long names and the largest amounts. They
  compare a season's payouts with a plain ledger, and make slips in each field of the JSON.
- **Calls from many goroutines** are tested not to crash the process. They share an event, and a season of
  30 storms, 25 events and 100 gauges for 10,000 statements. They draw every kind of call while the
  collector runs, and 10,000 calls at once have to get by with a few threads. A test of the package's types
  finds any copy of a pointer that the library left unset.
