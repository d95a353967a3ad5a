# Notes

## Open questions for the owner
- **Who says what one event is?** SPEC.md doesn't. Here the association does: it gives each event
  an id and a run of days, and the wind and the rain of those days pay once, together. An event is
  refused for a member who was paid under another id for one of its days.
- **Should a total with a missing day pay, if its other days already reach a tier?** Here it doesn't,
  since SPEC.md says that missing rainfall leaves the trigger undecided. If both gauges are lost for
  good, that part stays undecided until the association supplies a reading. Another run of days in
  the same event still pays if it's complete. This can look unfair: after a missing day and then
  500 mm, a member whose wait ended between them is paid, while one of long standing isn't yet.
- **Should a reading from a gauge that the terms don't name be refused?** Here it's ignored, so that
  a whole region's feed can be passed in. But if the feed spells a main gauge differently, its
  backup decides every day, and only the evidence shows that.
- **Is there a longest gap between two fixes?** Here there's none. If two storms are put in one
  track, the line from the end of one to the start of the other counts as a storm, and can pay.
- **Is a backup's reading final?** Here it isn't. If the main gauge's reading for that day comes
  later, it replaces the backup's, so a trigger that was decided can still come to pay more.
- **What does a waiting period wait for?** Here it runs from the day that a member's cover starts,
  and each trigger has its own. It isn't a pause between two payouts.
- **Is money taken back when a corrected record earns less?** Here it isn't. The payout is then zero,
  and what was paid still counts against the cover.

## Rules that must always hold
1. A storm that passes close to my market between two recorded positions still counts.
2. One event pays me its highest tier and no more, however often it's settled.
3. My payouts for a season never exceed my cover, to the centavo.
4. Missing rainfall is never guessed. It comes from the named backup gauge, or the trigger is left
   undecided.
5. Weather in my waiting period, or outside the season, earns nothing.
6. Every payout comes with a measurement that meets the tier that was paid.
7. My terms mean what they say, and a valid cover is always settled.
8. No event pays me while it shares a day with one that has paid me, as my payments list them.

## Other rules
- A share of the cover is rounded down to the centavo.
- A tie goes to the first trigger or tier in the terms, and to the earliest run of days.
- Fixes and readings may be repeated. Two that disagree about the same second, or the same gauge and
  day, refuse the whole event.
- A track isn't extended before its first fix or after its last. With no track, a storm trigger is
  not met, rather than undecided.
- A member whose wait ends during an event is covered for the rest of it.
- An event's days may be extended or corrected after it has paid, if they still share a day with the
  days of each payment. If they don't, it's taken for a reused id, and the cover is refused.
- A cover is refused if its payments already exceed it, or if one is wholly outside the season.
- An id with any payment above zero holds all the days that are listed under it, with zeros too, so
  days that are cut from a paid event stay held while a payment lists them. In every other respect a
  zero is ignored, and an id with only zeros holds nothing.
- Terms are refused if they have a character that can't be seen, other than spaces, tabs and line
  endings. A comment may have a no-break or zero-width one, but no control character.
- Spaces and tabs between the words of a name in the terms count as one space.
- A number with too many decimal places is refused, in the terms and in JSON, and never rounded.
  Pesos, percentages and millimeters have two, kilometers three, and km/h one.
