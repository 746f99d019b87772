# Reviews

## 7 January 2027, of 1ba579d
**No bug found.**

### What was tried
All of this went through the Go package, from callers that aren't committed.
- 12,000 random histories of 600 steps, compared after each step with a model written for this review.
  They had many ties on a day, backdated reports, changes of policy, reservations, reloads, both
  corrections and refusals given back by hand. The model follows NOTES.md, so it shares its choices.
- 7,500 saves written by five earlier versions. Each loads, is saved as it was, and can be carried on.
- A save cut short at every byte, doubled, with a name repeated or misspelled, and with 200,000 random
  edits. Names that are empty, 4 MB long or hold control characters. The years 0 and 9999, and the
  largest numbers in a policy.
- Eight goroutines on one list, whose memory stayed level. 10,000 paused households and 200 homes,
  where no call took a second. 30,000 refusals. The README's build command and its example.

### For the owner to decide
README.md or NOTES.md names each of these gaps, and each was seen. They could hurt a household, the
worst first. The lines and the policy are those of the ticket on correcting a kind.

1. **A home's kind can't be corrected while it's on offer, which is when a viewing finds the mistake.**
   This is the open question in NOTES.md. Elm is offered to Ann, and correcting it to a flat gets
   `ErrVacancyHeld`. If she accepts, she has a flat ahead of Cy, who is senior for flats. If she declines
   so that it can be corrected, she's never offered it as a flat: with Cy paused, it goes to Di, her
   junior. Withdrawing it loses its age. Should a correction end the offer, at no cost?
2. **A correction can say that a refusal was given back, and leave its penalty standing.** Ann declines
   Oak on 2 February and Elm on 2 March, and moves to the back. She also declines Ash on 2 March.
   Correcting Elm's kind or features returns Ann, but she stays last, dated 2 March 2027. Had she
   declined Ash on 3 March, she'd be first again, from 2020. She stays last even if the limit was raised
   to three before Ash, when Oak and Ash alone would have cost her nothing. Should a correction give
   back that home's own refusal, and not the day's last?
3. **One mistyped year holds up a line.** Di's cottage preference is dated 2072. Nobody can then join
   that line, and Ann's second refusal can be neither declined nor lapsed, so her home stays on offer.
   The errors don't name Di. Offers dated 2072 can't be declined either, nor their kind corrected.
4. **A refusal from a first-release save stays, without warning.** In tests/first-release.json, Cy has
   refused c1. Correcting c1 to a flat returns nobody, and the refusal still counts until it's given
   back by hand. Ann's suspension there can't be undone by any call.
5. **A home that's withdrawn and opened again can cost two refusals.** Ann declines Elm. It's withdrawn,
   reopened and offered to her again. Declining it again moves her to the back.
6. **A home that was wrongly listed as lacking a need isn't offered again.** Ann needs step-free, and
   declines Elm, which is listed without it. Elm is corrected to be step-free, and goes to Bob, with
   Ann skipped as having turned it down. The correction returns nobody, so she gets no letter.
7. **One mistake can give back two refusals.** With a limit of three, Ann declines Elm and then Ash on
   one day. The office gives that day's refusal back by hand, meaning Elm's, and then corrects Elm's
   kind. She now has none, though Ash was rightly listed. Likewise, correcting a kind by mistake and
   back again forgives every refusal of that home for good.
8. **A corrected home shows its old line until the next offers.** Oak waits for Bob, and is corrected
   to a flat. `Vacancies` then shows a flat that waits for Bob, who isn't in the flat line.

### What's called proved
Each of these slips was made in a scratch copy. Every claim was still proved, and the tests failed.
- Adding a preference backdates to 1990 the places that the line keeps for undoing penalties. So
  "no more seniority than they once had" is only proved against that record.
- A removal keeps no such place, so the refusal that brought it can't be given back.
- Undoing a penalty suspends the household until 9999. No claim says that it's left no worse off.
