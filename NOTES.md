# Notes

## Rules that must always hold
1. A vacancy goes to the most senior eligible household, or waits for it, and everyone ahead of it
   is listed with a true reason for being skipped. An offer that doesn't suit a household never
   causes a home that does suit it to go to someone junior.
2. A household has at most one home on offer or reserved, and a reserved home is offered to nobody.
3. Adding a preference never borrows seniority from another. It starts at the back of that line.
4. Turning down a home that lacks a stated need never counts as a refusal, and nor does backing out
   of its reservation. If a correction shows that afterward, it gives back that home's own refusal,
   and no other in its place. A refusal is given back only once, by a correction or by hand.
5. Nobody loses their place unless they give it up, take a home or reach the refusal limit.
6. A refusal costs what the policy says and no more. It never moves a household up a line, gives it
   an earlier date, or helps to bring two suspensions.
7. Giving a refusal back never gives a household more seniority than it once had in that line,
   moves it down the line, adds a refusal, or changes the order of the others.
8. Whoever declines a vacancy or lets it lapse isn't offered it again, even if that was excused. The
   one exception is when a correction of its features makes it suit a household in its line that it
   didn't suit just before, and that had no refusal of it that could be given back.
9. A report changes only what it's about, and one that is rejected changes nothing.
10. A list that is saved and loaded is the same list.

## Other rules
These are the ones that SPEC.md and README.md don't give.

### Names and lines
- Kinds of home and features are declared before they're used. All names are compared byte for byte.
- A vacancy remembers who turned it down by their id, so don't give an old id to another household.
- Households that join a line on the same day stand in the order they were reported.
- Nobody joins a line with a date before that of its last place, so enter an existing list oldest first.
- Repeating a preference keeps its place. Dropping one forgets its seniority, refusals and suspension.
- A pause covers every line and has no limit, and seniority keeps growing during it.
- A pause or a suspension "until" a day is over on that day.

### Offers and reservations
- A home waits under every policy, and behind an unsuitable offer of any kind of home, even one from
  the same pass. Several homes may wait for one household.
- Whom a vacancy waits for, like whom it skipped, is what the last pass found. It stays until the
  next pass, even if that household has since declined, accepted, paused or left, or the home has
  been corrected. Only reserving ends the waits for a household at once, with their skips.
- Of several reasons for a skip, the first of these is given: it turned the home down, is paused, is
  suspended, has an unmet need, or holds another home.
- An offer has to be answered before that preference is dropped, and can lapse while its holder is paused.
- An offer's holder may reserve that home, even while paused or overdue, on any day from the offer's.
  The last day for completing the sale can be moved either way, but is never before that day.
- The pause after a failed sale takes the place of any pause that the household had.
- Withdrawing a vacancy costs nothing to the household that was offered it or has reserved it.

### Refusals
- A need that's stated after a viewing excuses a refusal. It's for the office to judge whether it's real.
- Turning down a home again, once it has been withdrawn and reopened, is another refusal.
- Refusals don't expire, but a penalty starts the count again. A lower limit only applies from the
  next refusal.
- A refusal isn't given back if the household has since left or dropped that preference.
- Giving a refusal back undoes every penalty since, and never brings one. So a household may be at
  or over the limit until it next refuses.
- A refusal that was given back doesn't count again if the home is corrected a second time.

### Mistyped dates
- A preference dated in the future can be offered a home today. Until it's dropped, nobody can join
  that line.
- An offer dated in the future can't be reserved, declined or lapsed before then, and a reservation
  can't be declined or lapsed before its day. Withdrawing the vacancy and opening it again mends that.
- Offers dated in the past skip households whose pause or suspension has since ended, and may be
  overdue at once.
- A refusal dated in the future dates its penalty from then. Giving it back ends that.

### Saves
- The office can mend a save by hand. Deleting an `offer` or a `reservation` frees that home to be
  offered again, and deleting a `suspended_until` ends the suspension. Null isn't an empty list.
- An older save may lack what's needed to give a refusal back.
  - One from before `former` can't undo a penalty.
  - If it doesn't show which home a refusal was of, no correction finds it, so give it back by hand.
    Nor does that refusal stop a home that turns out to suit the household from being offered again.
  - If it lacks the record of one of a day's refusals, correcting another of them takes the day's
    last. Giving back by hand takes the last that has a record, which may be of an open vacancy.
- An older release may reject a newer one's save, or load it without its reservations.
