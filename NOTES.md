# Notes

## Open questions for the owner
1. **Should a home that lacks a stated need be offered at all?** SPEC.md has households turning
   such homes down, so by default they are offered, with the missing needs listed. But while a
   household holds that offer, it is skipped for a home that would suit it. A village that would
   rather pass it over sets `skips_unmet_needs` in its policy.
2. **What is the village's policy on repeated refusals?** SPEC.md doesn't say, so the caller gives
   it: the number of refusals, what they cost, and whether silence counts. Refusals are counted
   for each kind of home separately, like seniority, and don't expire.
3. **Does seniority keep growing during a pause?** It does here, and pauses have no limit.
4. **Should a second vacancy wait for a senior household that is considering the first?** It
   doesn't here. That household is skipped, and is considered again if the home is turned down.

## Rules that must always hold
1. A vacancy goes to the most senior eligible household, and everyone ahead of it is listed with
   a true reason for being skipped.
2. No household holds two offers at once.
3. Adding a preference never borrows seniority from another. It starts at the back of that line.
4. Turning down a home that lacks a stated need never counts as a refusal.
5. Nobody loses their place unless they give it up, take a home or reach the refusal limit.
6. A report that is rejected changes nothing.
7. A list that is saved and loaded is the same list.
