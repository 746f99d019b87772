# Reviews

## 7 January 2027, of 1ba579d
**No bug found.**

### What was tried
All of this went through the Go package, from callers that aren't committed.
- 12,000 random histories of 600 steps, compared after each step with a model written for this review.
  They had many ties on a day, backdated reports, changes of policy, reservations, reloads, both
  corrections and refusals given back by hand. The model follows NOTES.md, so it shares its choices.
- 7,500 saves written by five earlier versions. Each loads, is saved as it was, and can be carried on.
- A save cut short at every byte, doubled, with a name repeated or misspelled, and with 200,000 random
  edits. Names that are empty, 4 MB long or hold control characters. The years 0 and 9999, and the
  largest numbers in a policy.
- Eight goroutines on one list, whose memory stayed level. 10,000 paused households and 200 homes,
  where no call took a second. 30,000 refusals. The README's build command and its example.

### For the owner to decide
README.md or NOTES.md names each of these gaps, and each was seen. They could hurt a household, the
worst first. The lines and the policy are those of the ticket on correcting a kind.

1. **A home's kind can't be corrected while it's on offer, which is when a viewing finds the mistake.**
   This is the open question in NOTES.md. Elm is offered to Ann, and correcting it to a flat gets
   `ErrVacancyHeld`. If she accepts, she has a flat ahead of Cy, who is senior for flats. If she declines
   so that it can be corrected, she's never offered it as a flat: with Cy paused, it goes to Di, her
   junior. Withdrawing it loses its age. Should a correction end the offer, at no cost?
2. **A correction can say that a refusal was given back, and leave its penalty standing.** Ann declines
   Oak on 2 February and Elm on 2 March, and moves to the back. She also declines Ash on 2 March.
   Correcting Elm's kind or features returns Ann, but she stays last, dated 2 March 2027. Had she
   declined Ash on 3 March, she'd be first again, from 2020. She stays last even if the limit was raised
   to three before Ash, when Oak and Ash alone would have cost her nothing. Should a correction give
   back that home's own refusal, and not the day's last?
3. **One mistyped year holds up a line.** Di's cottage preference is dated 2072. Nobody can then join
   that line, and Ann's second refusal can be neither declined nor lapsed, so her home stays on offer.
   The errors don't name Di. Offers dated 2072 can't be declined either, nor their kind corrected.
4. **A refusal from a first-release save stays, without warning.** In tests/first-release.json, Cy has
   refused c1. Correcting c1 to a flat returns nobody, and the refusal still counts until it's given
   back by hand. Ann's suspension there can't be undone by any call.
5. **A home that's withdrawn and opened again can cost two refusals.** Ann declines Elm. It's withdrawn,
   reopened and offered to her again. Declining it again moves her to the back.
6. **A home that was wrongly listed as lacking a need isn't offered again.** Ann needs step-free, and
   declines Elm, which is listed without it. Elm is corrected to be step-free, and goes to Bob, with
   Ann skipped as having turned it down. The correction returns nobody, so she gets no letter.
7. **One mistake can give back two refusals.** With a limit of three, Ann declines Elm and then Ash on
   one day. The office gives that day's refusal back by hand, meaning Elm's, and then corrects Elm's
   kind. She now has none, though Ash was rightly listed. Likewise, correcting a kind by mistake and
   back again forgives every refusal of that home for good.
8. **A corrected home shows its old line until the next offers.** Oak waits for Bob, and is corrected
   to a flat. `Vacancies` then shows a flat that waits for Bob, who isn't in the flat line.

### What's called proved
Each of these slips was made in a scratch copy. Every claim was still proved, and the tests failed.
- Adding a preference backdates to 1990 the places that the line keeps for undoing penalties. So
  "no more seniority than they once had" is only proved against that record.
- A removal keeps no such place, so the refusal that brought it can't be given back.
- Undoing a penalty suspends the household until 9999. No claim says that it's left no worse off.

## 7 January 2027, a second review, of 98a1d02
**No bug found.** Item 9 below comes closest.

### What was tried
This looked where the first review didn't. It all went through the Go package, on the README's release
build, from callers that aren't committed.
- 80,000 random histories with 900,000 refusals given back by hand, judged by the harm done and not by
  a model of NOTES.md. They mixed all the penalties, with many ties, and half had backdated reports.
  Once every refusal was given back, each line was in its order of joining. Item 12 came from these.
- The same history with a true listing, a wrong one and a corrected one, carried on past the correction.
- The library inside a busy Go program: 128,000 loads and closes from 16 goroutines, with level memory,
  among signals, profiling, recovered panics and child processes. 20,000 lists open at once, and calls
  from 20,000 short-lived threads.
- A save as storage or an editor might return it. It loads the same with its keys reordered, CRLF or a
  byte order mark. It's rejected if it's nil, in Latin-1, padded with zeros or nested 5 million deep.
- Going back to four older versions. Each rejects a save that has a reservation, and none loses it.
- Correcting a home that 4,000 households refused on one day, under each penalty. It took under a
  second, and restored the whole line.

### For the owner to decide
Each of these follows a rule in NOTES.md, was seen, and could hurt a household. The worst is first, and
the numbers go on from the first review's. The lines and the policy are the same, unless one is given.

9. **Giving a refusal back can get a household suspended twice.** The second refusal brings 90 days'
   suspension. Ann declines Oak on 2 February and Elm on 2 March, and is suspended until 31 May, so Fir
   goes to Cy on 1 April. Once that's served, Elm's refusal is given back, in any of the three ways, and
   her count rises from none to one. She declines Yew on 1 July and is suspended until 29 September, so
   Box goes to Cy on 1 August. That's 180 days for two real refusals. With a true listing she'd have
   served 90. With no correction she'd have served 90, and been offered Box.

   It isn't called a bug because you settled that the other refusals count again. But that rule was
   meant to ensure that a correction never punishes, and README.md's "is no worse off" isn't true here.
   Should a suspension that has been served count toward the next?
10. **No call can mend a place that was dropped or left out by mistake.** Ann's cottage preference is
    dropped in error. Adding it again from 1 January 2020 gets `ErrDateOutOfOrder`, so she loses seven
    years, unless a save is edited or an older one is loaded. The same goes for a form from 2020 that
    turns up after someone has joined in 2027. Should the office be able to enter a place by its date?
11. **A household that pauses can be penalized for silence.** Ann has one refusal, and is offered Elm on
    1 March. She pauses, as she might for a stay in hospital. Lapsing the offer on 16 March counts, and
    moves her to the back. The office has to notice, and give it back by hand.
12. **Giving a refusal back can bring a mistyped date back.** The first refusal brings removal. Di's
    cottage preference is dated 2072, and with the others paused she's offered Elm, declines and is
    removed. She joins again on 3 March 2027, and Ed the next day. Correcting Elm's kind dates her 2072
    again, which puts her behind Ed and stops anyone joining. She too is worse off. Should a household
    keep its present place when that's the better one?
13. **Offers dated in the past go to a junior, and can cost a refusal at once.** Ann's pause ended on
    1 December 2026. On 7 January 2027 the offers are mistakenly dated 2026. Elm goes to Bob, with Ann
    skipped as paused, and lapsing it that same day counts against him.
14. **A suitable home can stand empty behind a run of unsuitable ones.** Ann needs step-free, and is
    alone in the flat line. Three flats with stairs open, and then a step-free cottage. She's offered
    each flat in turn, and doesn't reply. The cottage waits from 1 March to 15 April before she's offered it.
15. **A household inherits the refused homes of an id that's used again.** Ann declines Elm and leaves.
    A new household is registered as Ann, and is skipped for Elm as having turned it down.
