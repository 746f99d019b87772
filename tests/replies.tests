// Accepting, declining and lapsing an offer, and what a refusal costs.

import time { Date }
import ../line { Place }
import ../policy { Outcome, Penalty, Policy }
import ../vacancy { Offer }
import ../waitlist { Village }
import ./helpers {
  ann_refuses, day, decide, declines, describe, join, offer, offer_ann_elm, offer_cottage, on,
  order, place_of, sample, usual,
}

test "an offer passes down the line, and accepting it leaves every line" {
  var village = sample(needs_step_free: "ann")
  village.add_preference("bob", "flat", day(5))
  _ = offer_cottage(edit village, "c1", day(10))
  expect village.decline("c1", "ann", day(11)) == :counted
  expect decide(edit village, day(11)) == "c1 to bob (ann turned_down)"
  expect village.decline("c1", "ann", day(11)) fails :no_such_offer
  expect village.accept("c1", "cy") fails :no_such_offer
  village.accept("c1", "bob")
  expect order(village) == "ann cy" and village.line("flat").is_empty()
  expect village.open_vacancies().is_empty()
}

test "whoever turned a home down isn't offered it again, even after joining afresh" {
  var village = sample(needs_step_free: "ann")
  for household in ["bob", "cy"] { village.leave(household) }
  _ = offer_cottage(edit village, "c1", day(10), [])
  _ = if each(false, true) {
    village.lapse("c1", "ann", day(25))
  } else {
    village.decline("c1", "ann", day(25))
  }

  _ = village.correct_features("c1", ["pets"])
  village.leave("ann")
  village.register("ann", [])
  village.add_preference("ann", "cottage", day(26))
  expect decide(edit village, day(26)) == "c1 to nobody (ann turned_down)"
}

test "an offer only lapses after its last day, and the policy says whether that counts" {
  silence_counts = each(false, true)
  var village = sample(needs_step_free: "ann")
  village.set_policy(Policy { ..usual, silence_counts })
  _ = offer_cottage(edit village, "c1", day(10))
  expect village.decline("c1", "ann", day(9)) fails :date_out_of_order
  expect village.lapse("c1", "ann", day(24)) fails :not_overdue
  expect village.lapse("c1", "ann", day(25))
    == if silence_counts { :counted } else { :excused_silence }
  expect village.make_offers(day(25))[0].offer?.household == "bob"
}

test "the penalty comes at the limit, and only in that line" {
  (penalty, outcome, after) = each(
    (Penalty.no_penalty, Outcome.counted, "ann bob cy"),
    (:back_of_line, :moved_to_back, "bob cy ann"),
    (:removal, :removed_from_line, "bob cy"),
    (:suspension(30), :suspended_until(day(41)), "ann bob cy"),
  )
  var village = sample(needs_step_free: "ann")
  village.set_policy(Policy { ..usual, penalty, silence_counts: each(false, true) })
  village.add_preference("ann", "flat", day(5))
  expect ann_refuses(edit village, day(10)) == :counted
  expect ann_refuses(edit village, day(11)) == outcome
  expect order(village) == after
  expect village.line("flat") == [Place { household: "ann", since: day(5), refusals: [] }]
}

test "a suspension ends on its day, and the count starts again" {
  var village = sample(needs_step_free: "ann")
  village.set_policy(Policy { ..usual, penalty: :suspension(30) })
  for _ in 0..2 { _ = ann_refuses(edit village, day(10)) }
  expect describe(offer_cottage(edit village, "c1", day(39)))
    == "c1 to bob (ann suspended_until(2020-02-10))"
  expect ann_refuses(edit village, day(40)) == :counted
}

test "a refusal whose penalty can't be dated is rejected, and the offer stands" {
  var village = sample(needs_step_free: "ann")
  village.set_policy(Policy { ..usual, refusal_limit: 1, penalty: :suspension(Int.max_value()) })
  _ = offer_cottage(edit village, "c1", day(10))
  before = copy village
  expect village.decline("c1", "ann", day(11)) fails :date_out_of_range
  expect village == before
}

test "a lower limit applies from the next refusal, even to a household that's past it" {
  var village = sample(needs_step_free: "ann")
  village.set_policy(Policy { ..usual, refusal_limit: 5 })
  for number in 10..13 { expect ann_refuses(edit village, day(number)) == :counted }
  village.set_policy(usual)
  expect village.line("cottage")[0].refusals == [day(10), day(11), day(12)]
  expect ann_refuses(edit village, day(13)) == :moved_to_back
  expect village.line("cottage")[2] == Place { household: "ann", since: day(13), refusals: [] }
}

test "a home that lacks a need is never a refusal, whenever that comes to light" {
  var village = sample(needs_step_free: "ann")
  village.set_policy(Policy { ..usual, refusal_limit: 1 })
  match each("known", "need dropped", "need added", "listing wrong") {
    "known" => _ = offer_cottage(edit village, "c1", day(10), [])
    "need dropped" => {
      _ = offer_cottage(edit village, "c1", day(10), [])
      village.state_needs("ann", [])
    }
    "need added" => {
      _ = offer_cottage(edit village, "c1", day(10))
      village.state_needs("ann", ["step-free", "pets"])
    }
    else => {
      _ = offer_cottage(edit village, "c1", day(10))
      _ = village.correct_features("c1", [])
    }
  }

  outcome = if each(false, true) {
    village.lapse("c1", "ann", day(25))
  } else {
    village.decline("c1", "ann", day(25))
  }

  expect outcome == :excused_unmet_need
  expect village.line("cottage") == sample(needs_step_free: "ann").line("cottage")
}

// Ann has one refusal, and is offered Elm on 1 March. Di joins the next day, and then Ed.
fn ann_has_yet_to_reply(ed_since: Date) -> Village {
  var village = sample()
  expect declines(edit village, "ann", "oak", on(2, 2)) == :counted
  village.withdraw_vacancy("oak")
  village.open_vacancy("elm", "cottage", [])
  expect offer(edit village, "elm", on(3, 1)) == "ann"
  join(edit village, "di", on(3, 2))
  join(edit village, "ed", ed_since)
  village
}

test "a decline that's entered late moves a household back only as far as its date" {
  var village = ann_has_yet_to_reply(on(3, 3, each(2027, 2072)))
  expect village.decline("elm", "ann", on(3, 2)) == :moved_to_back
  expect order(village) == "bob cy di ann ed" and place_of(village, "ann")?.since == on(3, 2)
  expect join(edit village, "flo", on(3, 2)) fails :date_out_of_order

  village = Village.load(village.save())
  village.give_back_refusal("ann", "cottage", on(3, 2))
  expect order(village) == "ann bob cy di ed"
}

test "a mistyped year doesn't stop an offer or a reservation from lapsing" {
  var village = ann_has_yet_to_reply(on(3, 3, 2072))
  if each(false, true) { village.reserve("elm", "ann", on(3, 5), on(3, 15)) }
  expect village.lapse("elm", "ann", on(3, 16)) == :moved_to_back
  expect order(village) == "bob cy di ann ed" and place_of(village, "ann")?.since == on(3, 16)
}

test "a household that's moved back keeps its own date if that's later than the refusal's" {
  var village = sample(Policy { ..usual, refusal_limit: 1 }, paused: "ann bob cy")
  for household in ["di", "ed"] { join(edit village, household, on(2, 1, 2072)) }
  join(edit village, "flo", on(2, 2, 2072))
  expect declines(edit village, "di", "elm", on(3, 2)) == :moved_to_back
  expect order(village) == "ann bob cy ed di flo"
  expect place_of(village, "di")?.since == on(2, 1, 2072)
}

test "an offer keeps its last day when the policy changes, but the new policy says what it costs" {
  var village = sample()
  offer_ann_elm(edit village)
  village.set_policy(Policy { ..usual, reply_days: 3, silence_counts: false })
  expect village.lapse("elm", "ann", on(3, 15)) fails :not_overdue
  if each(false, true) {
    expect village.lapse("elm", "ann", on(3, 16)) == :excused_silence
  } else {
    expect village.decline("elm", "ann", on(3, 16)) == :counted
  }

  expect village.make_offers(on(3, 16))[0].offer
    == Offer { household: "bob", made_on: on(3, 16), reply_by: on(3, 19), unmet_needs: [] }
}

test "a suspension is only in one line, and is forgotten when that preference is dropped" {
  var village = sample(Policy { ..usual, refusal_limit: 1, penalty: :suspension(90) }, flat: "ann")
  expect declines(edit village, "ann", "elm", on(3, 2)) == :suspended_until(on(5, 31))
  village.open_vacancy("loft", "flat", [])
  expect decide(edit village, on(3, 3)) == "elm to bob (ann turned_down), loft to ann"

  village.drop_preference("ann", "cottage")
  village.add_preference("ann", "cottage", on(3, 4))
  expect village.line("cottage").last() == Place { household: "ann", since: on(3, 4), refusals: [] }
  expect village.give_back_refusal("ann", "cottage", on(3, 2)) fails :no_such_refusal
}
