# Notes

## Open questions
None.

## Rules that must always hold
1. A storm that passes close to my market between two recorded positions still counts, in any track
   that's accepted.
2. One event pays me what its highest tier is worth and no more, however often it's settled. A tier is
   worth its share of my cover, to the centavo. Only a `round up` line rounds that up, to a multiple of
   its step, and rounding never takes an event past what it earned.
3. My payouts for a season never exceed my cover, to the centavo, whether they're rounded or not, and
   whether they're settled alone or in a statement.
4. Rain that was measured pays the tier that it reaches, and missing rain is never guessed. It comes
   from the named backup gauge, or the higher tiers are left undecided.
5. Weather in my waiting period, or outside the season, earns nothing.
6. Every payout comes with a measurement that meets the tier that was paid.
7. My terms mean what they say, and never lose a wait, a tier or a backup because its line ran into a name.
8. No event pays me while it shares a day with one that has paid me, as my payments list them.
9. For an event that's settled alone, a reading that fills a missing day never lowers my payout, or adds
   more than was undecided.
10. A valid cover is always settled, and valid input never crashes the service, however many calls run
    at once.
11. In a statement, one storm's wind or one day's rain earns for one event at most. Once its payments are
    recorded, the same season pays me nothing more.
12. If my covered weather meets a tier, my statement shows at least that share, in an event or as
    overlooked.
13. Given the same payments, my statement's total is never less with a `round up` line than without it.
14. Paid events that are merged as README.md says pay me what the merged event earns, less what both paid.

## Other rules
- A wait isn't a pause between two payouts, and a member whose wait ends during an event is covered for
  the rest of it.
- If a corrected record earns less than was paid, the payout is zero, and what was paid still counts
  against the cover.
- A tie goes to the first trigger or tier in the terms, and to the earliest run of days.
- Fixes and readings may be repeated, and may come in any order. Two fixes disagree if they differ about
  the same second, and two readings if they differ about the same gauge and day.
- A track isn't extended before its first fix or after its last.
- A long gap or a jump refuses an event even outside its days. The refusal gives both times of the
  earliest, in UTC. A jump is only reported if that track has no long gap, and no fixes that disagree.
- The evidence for rain is the run of days with the largest total.
- An event's days may be extended or corrected after it has paid, if they still share a day with the
  days of each payment. If they don't, it's taken for a reused id, and the cover is refused.
- A payment is outside the season only if all of its days are. An id with only zeros holds no days.
- A cover is refused for the first of its payments that's at fault. A day that's held only by a zero is
  reported after any other fault.
- Terms are refused if they have a character that can't be seen, other than spaces, tabs and line
  endings. A comment may have a no-break or zero-width one, but no control character.
- Spaces and tabs between the words of a name in the terms count as one space. Only they separate words,
  so `pre-pay` isn't the word `pay`.
- A name with several slips is refused for a stray `#`, or else for a keyword, `//` or a quotation mark,
  in that order.
- A number with too many decimal places is refused, in the terms and in JSON, and never rounded.
  Pesos, percentages and millimeters have two, kilometers three, and km/h one.
- In the sample caller's list, a name or a cover that's `null` is missing. Of two members with the same
  name and market, the later is at fault.

## Other rules for a season
- A season is refused for its first fault. Its storms are checked in the order given, then its rain, and
  then its events. A fix with no time comes before all of those, and then any value that's out of range.
- A storm trigger shows the storm with the largest share, then the nearest measurement, then the first
  that the event names. It names no storm if none was measured on a covered day.
- A statement settles each event against the payments as given, so its own payouts hold no days until
  they're recorded.
- Overlooked weather is judged by the share that an event met, and not by what it was paid. An event
  that's refused meets no tier.
- An overlooked run's first and last days may be dry or missing. A run that isn't overlooked doesn't
  join two that are.
