# Typhoon Payout Triggers

A library for a market vendors' association that pays its members after severe weather, without
inspecting each stall. It compiles insurance terms from text. Given an event's storm track and rain
records, and a member's cover, it returns the payout and the measurements that earned it. Given a
whole season, it returns the member's statement: what each event pays, and any weather they overlook.

It's written in Stet, and go/ is the Go package that calls it through cgo. It stores nothing: the
association's service keeps the memberships and the payments, and sends the money.

## Build it and try it

You need Stet, Go 1.24 or later, and a C compiler.

```sh
stet release typhoon.stet --lib c -o go/lib
cd go
go run ./cmd/payout ../examples/leyte.terms ../examples/amihan.json ../examples/members.json
```

That small caller settles a made-up typhoon for four members. It begins:

```text
Luz, Tacloban: pay PHP 6000.00 (earned PHP 6000.00, cover left PHP 4000.00)
  Decided by Typhoon
  Typhoon: met
    line 21: pay 60% within 50 km at 118 km/h
    37.225 km away with winds of 157.3 km/h, at 2027-11-20 11:01:12
  Three-day rain: met
    line 27: pay 20% at 200 mm
    281.4 mm in all
```

With `-season` it prints each member's statement, and ends with the association's total to send. A
cover that's refused is left out of that total and reported, and the exit status is then 1. An event
that's refused in a statement is reported too, with its member, and also makes the status 1.

```sh
go run ./cmd/payout -season ../examples/leyte.terms ../examples/season.json ../examples/members.json
```

For an event or a season, the whole list of members is refused if a member's name or cover is missing or
given twice, a name is blank, or two members have exactly the same name and market. No payout is printed,
the member at fault is given by place in the list, counting from 1, and the exit status is 1.

## Write the terms

```text
season 2027-06-01 to 2027-12-31
  round up to 20 pesos                # optional

market Tacloban
  at 718 km east 1244 km north        # on the same flat map as the storm tracks
  gauge Tacloban Airport
  backup Palo                         # optional

storm trigger Typhoon
  wait 7 days                         # optional
  pay 25% within 100 km at 89 km/h    # each `pay` line is a tier
  pay 60% within 50 km at 118 km/h

rain trigger Three-day rain
  wait 14 days
  total 3 days
  pay 20% at 200 mm
  pay 40% at 300 mm
```

There can be any number of markets, triggers and tiers, and every trigger applies to every market.
A mistake is refused with its line number, and so is a tier that pays no more for worse weather.
A `#` begins a comment at the start of a line, or where it stands alone. In a name it needs a digit
after it, as in `Pier #2`.

The name of a market, gauge, backup or trigger is the rest of its line. So that another line can't be
lost in it, the terms are refused if a name has:

- `wait`, `pay` or `backup` as a whole word in lower case, with another word after it, or
- `//`, or a double quotation mark, straight or curly.

A comment may hold any of those. **Other slips in a name aren't noticed,** such as a misspelled gauge.

The tiers and waits work like this:

- **A storm tier** is met if, at any one second, the center is that near or nearer and the storm's
  wind is that strong or stronger. Between two fixes, the position and the wind change at a steady
  rate. Distances are rounded down to the meter.
- **A rain tier** is met if that many days in a row have that much rain or more. If fewer days of
  the event are covered, those are totaled.
- **A missing day** is taken from the backup gauge. If that has none either, a run is totaled over its
  other days, and pays the tier that they reach. A run with no reading has no total. The trigger is
  undecided while a covered day is missing and a higher tier is open.
- **A wait** counts from the start of the member's cover. With `wait 7 days`, a cover that starts on
  the 1st counts weather from the 8th. Days run from midnight to midnight in Philippine time.

### Round up for a cash counter

One `round up` line may go under the season. Its step is a whole number from 1 to 1000, with no decimal
point, followed by `peso` or `pesos`. What an event earns is worked out to the centavo, and then rounded
up to a multiple of the step, so with 20, a share of 1,500.10 earns and pays 1,520. Zero stays zero, and a
multiple stays as it is. What's undecided, the cover that's left and a statement's amounts follow from that.

Each payout is a multiple of the step too, except in two cases. **Pay those exactly as they're shown.**

- **The cover runs out.** The last payout is just what's left. A 100% tier on a cover of 7,500.50 earns
  7,520 and pays 7,500.50.
- **The event's earlier payments aren't a multiple,** as when the line is added during a season. It's
  brought up to what it earns, and no further: with 1,500.10 recorded, one that earns 1,520 pays 19.90.

Neither happens if the cover and all of its payments are multiples of the step.

## Call it from Go

Add `require typhoon v0.0.0` and `replace typhoon => PATH/go` to the service's go.mod.

```go
func settle(termsText string) (typhoon.Settlement, error) {
	terms, err := typhoon.Compile(termsText)
	if err != nil {
		return typhoon.Settlement{}, err
	}

	const km, kph = typhoon.Kilometer, typhoon.KPH
	day := typhoon.Date{Year: 2027, Month: time.November, Day: 20}
	dawn := time.Date(2027, time.November, 20, 6, 0, 0, 0, typhoon.PhilippineTime)
	track := []typhoon.Fix{
		{At: dawn, East: 868 * km, North: 1274 * km, Wind: 150 * kph},
		{At: dawn.Add(12 * time.Hour), East: 568 * km, North: 1274 * km, Wind: 130 * kph},
	}
	rain := []typhoon.Reading{{Gauge: "Palo", Day: day, Rain: 210 * typhoon.Millimeter}}
	event, err := typhoon.NewEvent("Amihan", typhoon.Days{First: day, Last: day}, track, rain)
	if err != nil {
		return typhoon.Settlement{}, err
	}

	// The Payout is PHP 6000.00, and Deciding.Storm says that it passed 30 km away at noon.
	return terms.Settle(event, typhoon.Cover{
		Market: "Tacloban",
		Amount: 10_000 * typhoon.Peso,
		Starts: typhoon.Date{Year: 2027, Month: time.June, Day: 1},
	})
}
```

Make the terms and the event once, and settle every member with them, from as many goroutines as
you like. Four calls run at once for each processor, and the others wait their turn. A service that
settles one event at a time has four duties:

1. **Declare each event,** with an id and days that take in both its wind and its rain. Weather
   outside those days doesn't count. Never let two events share a day. The library only notices that
   when the day is listed under one that has paid the member, and then it refuses the other.
   A track is one storm's. An event is refused if a fix is more than 24 hours before the next, or if
   the track *jumps*: a fix is more than 150 km from the next, and the storm would have to move faster
   than 150 km/h between them. That's measured in a straight line, rounded down to the meter.
   **A smaller error in a position is believed,** and so are two storms in one track that keep within
   those limits, so the line between such fixes can pay. If two storms share a day, settle each in turn
   under one id, or use a season.
2. **Record each payout** in the cover's `Payments`, with that id and those days. Read the payments,
   settle and record in one transaction for each member, since the library only knows what it's told.
3. **Keep a payment of zero with each event's latest days** among each member's `Payments`. An id
   with any payment above zero holds all the days that are listed under it, with zeros too. Without
   that zero, the days that a paid event was extended over could pay again under another id.
4. **Settle again when late readings arrive.** Only the difference is paid, and nothing is ever
   taken back. `Undecided` is the most that readings for the missing days could add. A correction, or
   a main gauge's late reading that replaces its backup's, can add more, so settle again even if
   `Undecided` was zero.

Ids, markets and gauges are matched exactly as they're spelled. A gauge that the terms don't name is
ignored, so **if the feed misspells a main gauge, its backup decides,** and only the evidence shows it.

The records can also be read from JSON like that in examples/: an event by `ParseEvent`, a season by
`ParseSeason`, and a cover by `json.Unmarshal`. Each field has to be there exactly once, and only a list
may be `null`, which means that it's empty. Other keys are ignored.

## Settle a whole season

A season has named storms, all the rain readings, and the declared events. Make it once, and share it
among members and goroutines.

```go
season, err := typhoon.NewSeason(
	[]typhoon.Storm{{Name: "Amihan", Track: track}},
	rain,
	[]typhoon.DeclaredEvent{{ID: "A", Days: days, Storms: []string{"Amihan"}}},
)
if err != nil {
	return err
}
statement, err := terms.Statement(season, cover)
```

- **`Entries`** has each event's settlement, in date order, with earlier payouts taken off the cover
  first. A storm counts only for the event that names it, and a finding's `StormName` says which one
  was measured. An event that the payments disagree with has a `Refusal` instead, and adds nothing.
- **`Total`** is what to send, and `Payments` is what to record. `Undecided` is the sum over the
  events, but no more than `CoverLeft`.
- **`Overlooked`** changes no amount. It lists a storm that meets a tier on any of the member's covered
  days, unless the event that names it met as large a share. It lists a run of days likewise, unless an
  event that shares a day with it did. A trigger's runs that share days are listed once, by the wettest.

A season refuses events that share a day, an id or a storm, and never joins two tracks. The service
keeps these duties:

1. **Declare the events and name their storms,** and redraw them when weather is overlooked. Give each
   storm once, with a track of its own, since one that's given under two names can pay twice.
2. **Keep an event's id and its storms once it has paid,** even if it was settled alone, unless it's
   merged as below. A payment doesn't list storms, so one that's moved to another event in any other way
   can pay again in a later statement.
3. **Record the statement's `Payments`.** Read the payments, make the statement and record in one
   transaction for each member.
4. **Keep a payment of zero with each event's latest days,** as above. A statement doesn't make those.
   Replace the zero when an event is redrawn, or its old days stay held once it has paid.
5. **Make the season and its statements again** when readings arrive, or anything is corrected.

### Merge events that have paid

Weather may be overlooked because it fell across the border of two events. Once both have paid a member,
moving that border is refused, and so is merging them with the payments left as they were. To merge them:

1. **Keep one id,** and give it the days of both. Drop the other event.
2. **Name the storms of both** in the event that's kept.
3. **List every payment of both under that id, zeros too,** with its days and amount unchanged. Do that
   for every member, even one whom only the other event paid.

The merged event then pays what it earns, less what both have paid, alone or in a statement. Say that
460 mm fell across A and B, which each paid 2,000 on a cover of 10,000. Merged as A, they earn 7,500,
and pay the other 3,500.

## What's proved, and what's tested

Proved of the Stet code, from the arguments that reach it to the answer that it returns. A rule about
a payout is for an event that's settled alone, unless it mentions a statement.

- **Terms.** Compiled terms have the season, step, markets, triggers and tiers that their lines give,
  with exactly the numbers, dates and names that are written there. A line that isn't understood gets
  the terms refused. No name has `//`, a double quotation mark, or `wait`, `pay` or `backup` before another
  word. Finding those lines and words in the text is only tested.
- **Events.** An event has exactly the id, days, fixes and readings that it was given. It's refused
  just when its id is blank, two fixes or two readings disagree, a fix is more than 24 hours
  before the next, or the track jumps. So no storm is measured along a jump.
- **Days.** Only days in the event, in the season and after the trigger's wait are covered. Each
  runs from midnight to midnight, eight hours ahead of UTC.
- **Storms.** A storm tier is met exactly when the storm was near and strong enough at some whole
  second of a covered day, including the seconds between two fixes.
- **Rain.** A rain tier is met exactly when a run of covered days has a reading, and its readings
  reach that tier. The run has the trigger's number of days, missing ones included, or all the covered
  days if there are fewer. Each day's reading is the main gauge's, or else the named backup's. The
  evidence is all the readings of one run, and nothing else. A finding's missing days are just the
  covered days that both gauges lack. So rain that was measured earns its tier, whatever is missing.
- **Status.** A trigger is not covered if none of its days are, and undecided if a day is missing
  and a higher tier is still open. Otherwise it's met if the weather met a tier, or else not met.
- **Payouts.** An event earns the highest tier that it met, across all triggers, and comes with a
  measurement from the given records that meets that tier. The payout brings that event's payments
  up to that amount and no further, unless the cover runs out first. Once it's recorded, settling
  the same event again pays nothing. However often an event is corrected, it's paid no more in all
  than the highest tier that any version of it met, if the terms and the cover stay the same.
- **Rounding.** A tier is worth its share of the cover, rounded down to the centavo, and then up to a
  multiple of the step, or to the largest amount if that multiple is too large to hold. With no `round up`
  line, nothing is rounded up. A payout is a multiple of the step, unless it uses up the cover or the
  event's earlier payments don't add up to a multiple.
- **Adding a `round up` line.** Given the same payments, it never lowers a payout or a statement's total.
  It adds less than one step to a payout, and changes no tier or evidence. That's proved where the tiers
  keep their line numbers, as when it replaces a blank line, and only tested where it moves them down.
- **Shared days.** An event is refused for a member if their payments list one of its days under another
  event that has paid them. A payment of zero counts for listing those days, and causes no other refusal.
- **The cover.** The season's payments, the payout and the cover that's left add up to the cover, to
  the centavo.
- **`Undecided`** is exactly what the top tier of the rain triggers with a missing day would add to
  the payout. Late readings for days that both gauges lacked never lower the payout, or add more than
  that. In a statement, they can leave less of the cover for a later event.
- **Seasons.** A season has exactly the storms, readings and events that it was given, with the events
  in date order, and each with just the storms that it names. It's refused just when a track or the
  readings would refuse an event, an id or a storm's name is blank or repeated, two events share a day,
  or the events name a storm that's unknown, or name one twice.
- **Statements.** Each event has the findings and earns the amount that it would if settled by itself.
  Its payout and undecided amount are cut only to fit what earlier payouts left. The given payments, the
  total and the cover that's left add up to the cover. There's one payment to record for each payout
  above zero, and once they're recorded, the same season pays nothing. The undecided amount is the
  events' sum, up to the cover that's left.
- **A statement's refusals.** It's refused just when the market is unknown, or the payments exceed the
  cover or are outside the season. One of its events is refused just when the payments disagree with
  that event about its id or days.
- **Weather in a statement.** Within one statement, no two events' evidence has a storm of the same name,
  or rain from the same day. If covered weather meets a tier, an event or some overlooked weather shows
  at least that share. Each share that's listed as overlooked is one that covered weather met.
- **A valid cover is settled.** One is refused only if its market is unknown, its payments exceed
  it, or a payment is outside the season or disagrees with the event about its id or days.
- **The Stet code never overflows, panics or runs forever,** with arguments in the ranges below. That
  leaves out the Go package around it, which is only tested.

The proofs stop there. They take Stet's own library as given, and don't limit a call's time or
memory. They can't know whether the service has recorded and passed every payment. Their claims are
beside the code, and those about several calls are in proved.stet and proofs/.

Only tested:

- Cutting the terms into sections, lines and words, and dropping comments. That good terms are
  accepted and mistakes refused, a tier's quoted text, and the wording of errors. Generated terms,
  with numbers from the whole of their ranges, have to compile to what was written. Comments and
  characters that can't be seen are tried on every line, and so is running it into the next.
- Which tier or run of days is shown when two tie, and that a finding with no tier shows the nearest
  that the weather came.
- That the gap or jump which a track's refusal gives is the earliest, and that a jump is reported last.
- Which storm a finding shows when several meet the same tier, or none does.
- Just which storms and runs are listed as overlooked, with their names, days, measurements and order.
- That paid events which are merged as above are accepted, and pay just the difference.
- That whole seasons and statements agree with plain models, which share no code with the library.
- All of the Go code, and the generated C between it and Stet. Its tests pass up to 70,000 payments,
  hundreds of fixes, readings and triggers, long names and the largest amounts. They also compare
  whole seasons with a plain ledger, share one event among goroutines, and make slips in each field
  of the JSON. Goroutines also share a season of 30 storms, 25 events and 100 gauges, to make 10,000
  statements.
- That calls from many goroutines don't crash the process. They draw every kind of call while the
  collector runs, and a test of the package's types finds any copy of a pointer that the library left unset.
  10,000 calls at once have to get by with a few threads.

Checked on every call: names and ids are UTF-8, dates exist, dates and times are in the years 0 to
9999, a run of days doesn't end before it starts, amounts aren't negative, coordinates are within
±10,000 km, wind is 0 to 500 km/h, and a day's rain is 0 to 5,000 mm. Anything else is a
`StoppedError`, which gives the first bad record, its value and what's allowed. That wording is only
tested, for each field at both ends of its range:

```text
rain[7], the reading of gauge "Guiuan" for 2027-11-19: the rain is 9999 mm, and has to be 0 to 5000 mm
```
