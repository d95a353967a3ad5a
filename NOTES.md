# Notes

## Open questions
None.

## Rules that must always hold
1. A storm that passes close to my market between two recorded positions still counts, in any track
   that's accepted.
2. One event pays me its highest tier and no more, however often it's settled. With a `round up` line, a
   tier is worth its share of my cover, rounded up to a multiple of the step.
3. My payouts for a season never exceed my cover, to the centavo.
4. Rain that was measured pays the tier that it reaches, and missing rain is never guessed. It comes
   from the named backup gauge, or the higher tiers are left undecided.
5. Weather in my waiting period, or outside the season, earns nothing.
6. Every payout comes with a measurement that meets the tier that was paid.
7. My terms mean what they say, and a valid cover is always settled.
8. No event pays me while it shares a day with one that has paid me, as my payments list them.
9. A reading that fills a missing day never lowers my payout, or adds more than was undecided.
10. A statement never takes me past my cover, and once its payments are recorded, the same season pays
    me nothing more.
11. In a statement, one storm's wind or one day's rain earns for one event at most.
12. If my covered weather meets a tier, my statement shows at least that share, in an event or as
    overlooked.
13. Given the same payments, my statement's total is never less with a `round up` line than without it.
14. Terms without that line pay me my tier's share to the centavo, and round nothing up.
15. Valid input never crashes the service, however many calls run at once.
16. My terms never lose a wait, a tier or a backup because its line ran into a name.
17. Rounding never takes me past my cover, or an event past what it earned.
18. Refusing faulty terms, tracks or members changes no other amount: whatever is accepted pays me exactly
    what it would without those checks.
19. Paid events that are merged as README.md says pay me what the merged event earns, less what both paid.

## Other rules
- The association declares the events. It gives each an id and a run of days, and the wind and the
  rain of those days pay once, together.
- A wait runs from the day that the cover starts. It isn't a pause between two payouts.
- A main gauge's late reading replaces its backup's.
- Nothing is taken back. If a corrected record earns less, the payout is zero, and what was paid still
  counts against the cover.
- A gauge that the terms don't name is ignored, though its readings have to be in range and agree.
- A run of days is totaled over those that have a reading, and one with no reading has no total. The
  evidence is the run with the largest total, and lists only real readings.
- Fixes that follow each other in time may be 24 hours apart at most. A longer gap refuses the whole
  event, even outside its days. The refusal gives both times of the earliest such gap, in UTC.
- A jump refuses it likewise, with both times of the earliest. It's only reported if that track has no
  such gap, and no fixes that disagree. Like those, it comes before a fault in a later storm or in the rain.
- A share of the cover is rounded down to the centavo, before any `round up` line is applied.
- If the multiple that an event earns is past the largest amount, 92,233,720,368,547,758.07, it's shown as
  that amount, so that the cover is still settled. That changes no payout.
- A tie goes to the first trigger or tier in the terms, and to the earliest run of days.
- Fixes and readings may be repeated. Two that disagree about the same second, or the same gauge and
  day, refuse the whole event.
- A track isn't extended before its first fix or after its last. With no track, a storm trigger is
  not met, rather than undecided.
- A member whose wait ends during an event is covered for the rest of it.
- An event's days may be extended or corrected after it has paid, if they still share a day with the
  days of each payment. If they don't, it's taken for a reused id, and the cover is refused.
- A cover is refused if its payments already exceed it, or if one is wholly outside the season.
- An id with any payment above zero holds all the days that are listed under it, with zeros too, so
  days that are cut from a paid event stay held while a payment lists them. In every other respect a
  zero is ignored, and an id with only zeros holds nothing.
- Terms are refused if they have a character that can't be seen, other than spaces, tabs and line
  endings. A comment may have a no-break or zero-width one, but no control character.
- Spaces and tabs between the words of a name in the terms count as one space. Only they separate words,
  so `pre-pay` isn't the word `pay`. The double quotation marks that a name can't have are `"`, `“` and `”`.
- A number with too many decimal places is refused, in the terms and in JSON, and never rounded.
  Pesos, percentages and millimeters have two, kilometers three, and km/h one.
- In the sample caller's list, a name or a cover that's `null` is missing. Of two members with the same
  name and market, the later is at fault. Names that differ only in case or spacing are two members.

## Other rules for a season
- A season is refused for its first fault: a record that an event would be refused for, even in a storm
  that no event names; a blank or repeated id or storm's name; two events that share a day; or a storm
  that's unknown or named twice, even by one event.
- A storm counts only for the event that names it, on that event's covered days. Tracks are never joined.
- A payment doesn't list storms, so the service must not move a paid event's storm to another event,
  unless its payments move there too.
- A storm trigger shows the storm with the largest share, then the nearest measurement, then the first
  that the event names. It names no storm if none was measured on a covered day.
- A statement settles its events in date order, each against the payments as given. Its own earlier
  payouts come off the cover, but hold no days until they're recorded.
- An unknown market, or payments that exceed the cover or are outside the season, refuse the whole
  statement. An event that the payments only disagree with shows its refusal, and meets no tier.
- A statement's undecided amount is the sum over its events, but no more than the cover that's left.
- Overlooked weather is judged by the share that an event met, and not by what it was paid.
- An overlooked run's first and last days may be dry or missing. A run that isn't overlooked doesn't
  join two that are.
