# Notes

## Open questions for the owner
1. **When a mistyped place is passed over, should a penalty that came after it still be undone?** Di
   is dated 2072, is removed, joins again on 3 March, and is moved to the back on 1 April. Giving her
   first refusal back would return her to 2072, so she keeps her present date, as the ticket says.
   That's 1 April. The refusals that moved her back count again, and giving one of them back no longer
   returns her to 3 March. If she had been removed on 1 April instead, she'd return dated 2072.
   The other choice is the earliest place that she has held since that refusal.

## Rules that must always hold
1. A vacancy goes to the most senior eligible household, or waits for it, and everyone ahead of it
   is listed with a true reason for being skipped.
2. A household has at most one home on offer or reserved, and a reserved home is offered to nobody.
3. Adding a preference never borrows seniority from another. It starts at the back of that line.
4. Turning down a home that lacks a stated need never counts as a refusal, and nor does backing out
   of its reservation. If a correction of the vacancy shows that afterward, the refusal is given
   back. The office can also do that by hand.
5. Nobody loses their place unless they give it up, take a home or reach the refusal limit.
6. A report that is rejected changes nothing.
7. A list that is saved and loaded is the same list.
8. Whoever declines a vacancy or lets it lapse isn't offered it again, even if that was excused. The
   one exception is when a correction of its features makes it suit a household in its line that it
   didn't suit just before, and that had no refusal of it that could be given back.
9. A refusal costs what the policy says and no more, and never moves a household up a line or gives
   it an earlier date.
10. A report changes only what it's about.
11. While a household holds an offer that doesn't suit it, that offer never causes a home that does
    suit it to go to someone junior. A home suits a household if it now has every need that the
    household now states.
12. Giving a refusal back never gives a household more seniority than it once had in that line,
    never moves it down the line, and never changes the order of the others.
13. A refusal is given back only once, whether by hand or by a correction.
14. Reserving a home, or a sale falling through, never changes anyone's place, seniority or refusals.
15. Correcting a home's kind never takes anyone out of a line, or adds a refusal. Those that an
    undone penalty had used up may count again, but they aren't new.
16. A corrected home keeps its age among the vacancies.
17. A correction gives back the refusal of the home that was corrected, and no other in its place.
18. No refusal helps to bring two suspensions.

## Other rules
- The policy on refusals is the caller's. They're counted for each kind of home separately, like
  seniority, and don't expire.
- Kinds of home and features are declared before they're used. All names are compared byte for byte.
- Households that join a line on the same day stand in the order they were reported.
- Nobody joins a line with a date before that of its last place. So enter an existing list oldest
  first. A preference dated far ahead by mistake is mended by dropping it.
- A household that's moved to the back takes the refusal's date, or keeps its own if that's later. It
  goes behind everyone with that date or an earlier one, and ahead of the rest.
- Repeating a preference keeps its place. Dropping one forgets its seniority, refusals and suspension.
- A pause covers every line and has no limit, and seniority keeps growing during it.
- A pause or a suspension "until" a day is over on that day.
- An offer stands if its holder pauses, and has to be answered before that preference is dropped.
- An offer doesn't expire by itself. The office may lapse it from the day after its last day for a
  reply, and until it does, a late reply is taken.
- A need excuses a refusal if the home lacked it when it was offered, or lacks it at the reply. So a
  household can state a need after a viewing, and it's for the office to judge whether it's real.
- Correcting features only gives a refusal back for a need that was stated by the time of that
  refusal. Correcting the kind gives back every counted refusal of that vacancy, in the line where it
  was counted. A second correction doesn't count it again. By hand, any counted one can be given back.
- Naming the kind that a home already has changes nothing, and is taken even while it's on offer or
  reserved. A home whose kind is corrected keeps its name, its features and who turned it down.
- In each case, a refusal isn't given back if the household has since left or dropped that preference.
  Otherwise it returns to its old place, even among those who joined on the same day. But if its
  present place has an earlier date than that one, it keeps its present date and position. Offers
  made meanwhile stand, and giving back doesn't itself get it that vacancy again.
- Of several refusals on one day in one line, giving back by hand takes the last, so a penalty from
  earlier that day stands. Correcting that refusal's home then gives nothing more back.
- Giving a refusal back never brings a penalty. Every penalty since that refusal is undone. All the
  refusals that brought an undone suspension are wiped, and can't be given back later. The others
  count again, so a household may be at or over the limit until it next refuses.
- An older save may lack what's needed to give a refusal back. One from before `former` can't undo a
  penalty. If it doesn't show which of a day's refusals was last, one of an open vacancy is taken.
  If it doesn't show which home a refusal was of, no correction finds it, so give it back by hand.
  Nor does that refusal stop a home that turns out to suit the household from being offered again.
  If it lacks the record of one of a day's refusals, correcting another of them takes the day's last.
- A vacancy remembers who turned it down by their id, so don't give an old id to another household.
- A home that's withdrawn and opened again is a new vacancy, and turning it down again counts again.
- Each pass starts from the top of the line, so someone who was skipped earlier may get the home.
- Under every policy, a vacancy waits when it reaches a household that it suits, and whose only
  reason to be skipped is an offer that doesn't. That offer may be of any kind of home, or from the
  same pass, and stands as it was. Several vacancies may wait for one household.
- Otherwise a vacancy doesn't wait for a household that holds an offer. That household is skipped,
  and is considered again if the home is turned down.
- Whom a vacancy waits for, like whom it skipped, is what the last pass found. It stays until the
  next pass, even if that household has since declined, accepted, paused or left, or the home has
  been corrected. But no vacancy waits for a household with a reservation, so reserving ends those
  waits at once, with their skips.
- An offer's holder may reserve that home, even while paused or overdue, on any day from the offer's.
  The last day for completing the sale can be moved either way, but is never before that day.
- A reservation takes the place of the offer, and keeps its unmet needs and its skips. The household
  keeps its places, can't drop that preference, and is skipped for every other home. That reason is
  the last to be given.
- A reservation is accepted, declined or lapsed as an offer is, at the same cost and with the same
  excuses. Its own two days stand in for the offer's, and it doesn't expire by itself either.
- A sale that falls through costs nothing, and pauses the household with no end date, in place of
  any pause that it had. It hasn't turned the home down, and may be offered it again once it resumes.
- Nothing else ends a reservation, except that the home is withdrawn or the household leaves. Giving
  a refusal back doesn't restore one.
- A penalty starts the count of refusals again. A lower limit only applies from the next refusal.
- Accepting a home takes the household off every line for good, so until the sale is firm, reserve it.
- Withdrawing a vacancy costs nothing to the household that was offered it or has reserved it.
- A refusal is rejected, and its offer or reservation stands, if it would bring a suspension that
  ends after 9999.
- Each date is taken as given, and checking it against a clock is the sales program's job.
  - A preference dated in the future can be offered a home today. Until it's dropped, nobody can
    join that line.
  - An offer dated in the future can't be reserved, declined or lapsed before then, and a reservation
    can't be declined or lapsed before its day. Withdrawing the vacancy and opening it again mends that.
  - Offers dated in the past skip households whose pause or suspension has since ended, and may be
    overdue at once.
  - A refusal dated in the future dates its penalty from then. Giving it back ends that.
- A save has no checksum, so the office can mend one by hand. Deleting an `offer` or a `reservation`
  frees that home to be offered again, and deleting a `suspended_until` ends the suspension.
- A saved list has to have every field that `Save` wrote, and null isn't an empty list. Only
  `offer`, `reservation`, `waiting_for`, `suspended_until`, `former`, `open_refusals` and a refusal's
  `vacancy` may be absent, which means that there is none. So may `shows_order` and
  `brought_suspension`, which older saves lack.
- An older release may reject a newer one's save, or load it without its reservations.
