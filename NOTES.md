# Notes

## Open questions for the owner
1. **Should a home that lacks a stated need be offered at all?** SPEC.md has households turning
   such homes down, so by default they are offered, with the missing needs listed. But while a
   household holds that offer, it is skipped for a home that would suit it. A village that would
   rather pass it over sets `skips_unmet_needs` in its policy.
2. **What is the village's policy on repeated refusals?** SPEC.md doesn't say, so the caller gives
   it: the number of refusals, what they cost, and whether silence counts. Refusals are counted
   for each kind of home separately, like seniority, and don't expire.
3. **Does seniority keep growing during a pause?** It does here, and pauses have no limit.
4. **Should a second vacancy wait for a senior household that is considering the first?** It
   doesn't here. That household is skipped, and is considered again if the home is turned down.
5. **Should a mistyped date be caught?** The library has no clock, so it isn't. A preference dated
   in the future can be offered a home today. An offer dated in the future can't be declined or
   lapsed before then, and is mended by withdrawing the vacancy and opening it again.

## Rules that must always hold
1. A vacancy goes to the most senior eligible household, and everyone ahead of it is listed with
   a true reason for being skipped.
2. No household holds two offers at once.
3. Adding a preference never borrows seniority from another. It starts at the back of that line.
4. Turning down a home that lacks a stated need never counts as a refusal.
5. Nobody loses their place unless they give it up, take a home or reach the refusal limit.
6. A report that is rejected changes nothing.
7. A list that is saved and loaded is the same list.
8. Whoever declines a vacancy or lets it lapse isn't offered it again, even if that was excused.
9. A refusal costs what the policy says and no more, and never gives a better place.
10. A report changes only what it's about.

## Other rules
- Kinds of home and features are declared before they're used. All names are compared byte for byte.
- Households that join a line on the same day stand in the order they were reported.
- Nobody joins a line, or is moved to its back, with a date before that of its last place. So enter
  an existing list oldest first. A preference dated far ahead by mistake is mended by dropping it.
- Repeating a preference keeps its place. Dropping one forgets its seniority, refusals and suspension.
- A pause covers every line. A pause or a suspension "until" a day is over on that day.
- An offer stands if its holder pauses, and has to be answered before that preference is dropped.
- An offer doesn't expire by itself. The office may lapse it from the day after its last day for a
  reply, and until it does, a late reply is taken.
- A need excuses a refusal if the home lacked it when it was offered, or lacks it at the reply. So a
  household can state a need after a viewing, and it's for the office to judge whether it's real.
- A home that's withdrawn and opened again is a new vacancy, and turning it down again counts again.
- Each pass starts from the top of the line, so someone who was skipped earlier may get the home.
- A penalty starts the count of refusals again. A lower limit only applies from the next refusal.
- Accepting a home takes the household off every line for good, so report it once the sale is firm.
- Withdrawing a vacancy costs its offer's holder nothing.
- A refusal is rejected, and its offer stands, if its penalty can't be dated: a move to the back
  before the date of the line's last place, or a suspension that would end after the year 9999.
- A saved list has to have every field that `Save` wrote, and null isn't an empty list. Only a
  vacancy's `offer` and a place's `suspended_until` may be absent, which means that there is none.
