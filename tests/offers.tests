// Who is offered a home, who is skipped, and when a home waits.

import ../policy { Policy }
import ../vacancy { Offer }
import ../waitlist { Village }
import ./helpers { day, decide, describe, offer_cottage, on, open, sample, usual }

test "a vacancy goes to the most senior household, and only once" {
  var village = sample(needs_step_free: "ann")
  vacancy = offer_cottage(edit village, "c1", day(10))
  expect vacancy.offer
    == Offer { household: "ann", made_on: day(10), reply_by: day(24), unmet_needs: [] }
  expect vacancy.skipped.is_empty()
  expect village.make_offers(day(99)).is_empty()
  expect village.open_vacancies() == [vacancy]
}

test "a household that holds an offer is skipped, even for another kind of home" {
  var village = sample(needs_step_free: "ann")
  village.add_preference("ann", "flat", day(5))
  village.open_vacancy("f1", "flat", [])
  village.open_vacancy("c1", "cottage", [])
  expect decide(edit village, day(10)) == `f1 to ann, c1 to bob (ann holds_offer("f1"))`
}

test "a pause keeps a household's place, and ends on its day" {
  var village = sample(needs_step_free: "ann")
  village.set_availability("ann", :paused_until(day(20)))
  village.set_availability("bob", :paused)
  village.set_availability("cy", :paused)
  expect describe(offer_cottage(edit village, "c1", day(19)))
    == "c1 to nobody (ann paused_until(2020-01-21)) (bob paused) (cy paused)"
  expect village.make_offers(day(20))[0].offer?.household == "ann"
  village.set_availability("bob", :ready)
  expect offer_cottage(edit village, "c2", day(21)).offer?.household == "bob"
}

test "the policy says whether a home that lacks a need is offered" {
  var village = sample(needs_step_free: "ann")
  expect offer_cottage(edit village, "c1", day(10), ["pets"]).offer?.unmet_needs == ["step-free"]
  village.withdraw_vacancy("c1")
  village.set_policy(Policy { ..usual, skips_unmet_needs: true })
  vacancy = offer_cottage(edit village, "c2", day(10), ["pets"])
  expect describe(vacancy) == `c2 to bob (ann unmet_needs(["step-free"]))`
}

test "a home that suits a household doesn't go to a junior while it holds one that doesn't" {
  var village = sample(needs_step_free: "ann")
  open(edit village, "stairs level")
  vacancies = village.make_offers(on(3, 1))
  expect vacancies.map(describe) == ["stairs to ann", "level waits for ann"]

  village = Village.load(village.save())
  expect village.open_vacancies() == vacancies
  expect village.decline("stairs", "ann", on(3, 3)) == :excused_unmet_need
  expect decide(edit village, on(3, 3)) == "stairs to bob (ann turned_down), level to ann"
  for vacancy in village.open_vacancies() {
    expect vacancy.offer?.reply_by == on(3, 17) and vacancy.waiting_for is none
  }
}

test "a home stops waiting for a household that takes the other one, or pauses" {
  var village = sample(needs_step_free: "ann")
  open(edit village, "stairs level")
  stairs = village.make_offers(on(3, 1))[0]

  var accepted = copy village
  accepted.accept("stairs", "ann")
  expect decide(edit accepted, on(3, 2)) == "level to bob"

  village.set_availability("ann", :paused)
  expect decide(edit village, on(3, 2)) == "level to bob (ann paused)"
  expect village.open_vacancies()[0] == stairs
}

test "several homes wait for one household, and the oldest goes to it" {
  var village = sample(needs_step_free: "ann")
  open(edit village, "stairs level elm")
  expect decide(edit village, on(3, 1)) == "stairs to ann, level waits for ann, elm waits for ann"
  _ = village.decline("stairs", "ann", on(3, 3))
  expect decide(edit village, on(3, 3))
    == "stairs to bob (ann turned_down), level to ann, "
      + `elm to cy (ann holds_offer("level")) (bob holds_offer("stairs"))`
}

test "a home doesn't wait for a household that it doesn't suit either" {
  var village = sample(needs_step_free: "ann")
  open(edit village, "stairs1 stairs2")
  expect decide(edit village, on(3, 1))
    == `stairs1 to ann, stairs2 to bob (ann holds_offer("stairs1"))`
}

test "a home waits behind an offer of another kind, even if the policy skips unsuitable homes" {
  var village = sample(needs_step_free: "ann")
  village.set_policy(Policy { ..usual, skips_unmet_needs: true })
  village.add_preference("ann", "flat", day(5))
  village.open_vacancy("f1", "flat", ["step-free"])
  expect decide(edit village, on(3, 1)) == "f1 to ann"
  expect village.correct_features("f1", []).is_empty()
  open(edit village, "level")
  expect decide(edit village, on(3, 2)) == "level waits for ann"
  village.withdraw_vacancy("f1")
  expect decide(edit village, on(3, 3)) == "level to ann"
}

test "a home keeps waiting while its household is offered one unsuitable home after another" {
  var village = sample(flat: "ann", needs_step_free: "ann")
  for flat in ["loft", "attic"] { village.open_vacancy(flat, "flat", []) }
  open(edit village, "elm")
  expect decide(edit village, on(3, 1))
    == `loft to ann, attic to nobody (ann holds_offer("loft")), elm waits for ann`
  expect village.lapse("loft", "ann", on(3, 16)) == :excused_unmet_need
  expect decide(edit village, on(3, 16))
    == "loft to nobody (ann turned_down), attic to ann, elm waits for ann"
  expect village.decline("attic", "ann", on(3, 17)) == :excused_unmet_need
  expect decide(edit village, on(3, 17))
    == "loft to nobody (ann turned_down), attic to nobody (ann turned_down), elm to ann"
}

test "a home waits by today's needs and features, and not by those that the offer lists" {
  var village = sample(needs_step_free: "ann")
  open(edit village, "stairs level")
  expect decide(edit village, on(3, 1)) == "stairs to ann, level waits for ann"
  if each(false, true) {
    village.state_needs("ann", [])
  } else {
    _ = village.correct_features("stairs", ["step-free"])
  }

  expect decide(edit village, on(3, 2)) == `level to bob (ann holds_offer("stairs"))`
  village.state_needs("bob", ["pets"])
  village.open_vacancy("kennel", "cottage", ["pets"])
  expect decide(edit village, on(3, 3)) == `kennel waits for bob (ann holds_offer("stairs"))`
}

test "a senior household that was busy is considered again when the home passes on" {
  var village = sample(needs_step_free: "ann")
  _ = offer_cottage(edit village, "c1", day(10))
  _ = offer_cottage(edit village, "c2", day(10))
  _ = village.decline("c1", "ann", day(11))
  _ = village.decline("c2", "bob", day(11))
  expect decide(edit village, day(11)) == "c1 to bob (ann turned_down), c2 to ann"
}

test "a bad vacancy or deadline is rejected" {
  var village = sample(needs_step_free: "ann")
  village.open_vacancy("f1", "flat", [])
  expect village.open_vacancy("f1", "cottage", []) fails :vacancy_exists
  expect village.open_vacancy("v1", "villa", []) fails :unknown_kind
  expect village.open_vacancy("f2", "flat", ["moat"]) fails :unknown_feature
  expect village.withdraw_vacancy("f2") fails :unknown_vacancy
  expect village.correct_features("f2", []) fails :unknown_vacancy
  expect village.correct_features("f1", ["moat"]) fails :unknown_feature
  village.set_policy(Policy { ..usual, reply_days: Int.max_value() })
  expect village.make_offers(day(10)) fails :date_out_of_range
}
