// Reserving a home while its sale goes through, and each way that a reservation ends.

import ../line { Place }
import ../policy { Policy }
import ../vacancy { Reservation }
import ../waitlist { Village }
import ./helpers { decide, expect_same_lines, homes, offer_ann_elm, on, open, order, sample, usual }

fn two_lines() -> Village { sample(flat: "ann cy", needs_step_free: "ann") }

fn ann_reserves_elm() -> Village {
  var village = two_lines()
  offer_ann_elm(edit village, ["step-free"])
  village.reserve("elm", "ann", on(3, 5), on(5, 31))
  village
}

test "a household that has reserved a home is skipped for every other, until its sale completes" {
  var village = ann_reserves_elm()
  is_reloaded = each(false, true)
  if is_reloaded { village = Village.load(village.save()) }
  elm = village.open_vacancies()[0]
  expect elm.offer is none
  expect elm.reservation == Reservation {
    household: "ann",
    reserved_on: on(3, 5),
    complete_by: on(5, 31),
    unmet_needs: [],
  }

  open(edit village, "oak loft")
  offers = `oak to bob (ann has_reserved("elm")), loft to cy (ann has_reserved("elm"))`
  expect decide(edit village, on(3, 6)) == offers
  if is_reloaded { village = Village.load(village.save()) }
  expect village.open_vacancies()[0] == elm and homes(village) == "elm reserved by ann, {offers}"
  expect_same_lines(village, two_lines())

  village.accept("elm", "ann")
  expect homes(village) == offers
  expect order(village) == "bob cy" and order(village, "flat") == "cy"
}

test "only an offer's holder reserves a home, just once, and with its days in order" {
  var village = two_lines()
  offer_ann_elm(edit village, ["step-free"])
  expect village.reserve("oak", "ann", on(3, 5), on(5, 31)) fails :unknown_vacancy
  expect village.reserve("elm", "bob", on(3, 5), on(5, 31)) fails :no_such_offer
  expect village.reserve("elm", "ann", on(2, 28), on(5, 31)) fails :date_out_of_order
  expect village.reserve("elm", "ann", on(3, 5), on(3, 4)) fails :last_day_too_early
  expect village.move_last_day("elm", "ann", on(5, 31)) fails :no_such_reservation
  expect village.fall_through("elm", "ann") fails :no_such_reservation

  village.reserve("elm", "ann", on(3, 20), on(5, 31))
  before = copy village
  expect village.reserve("elm", "ann", on(3, 20), on(5, 31)) fails :already_reserved
  expect village.reserve("elm", "bob", on(3, 20), on(5, 31)) fails :no_such_offer
  expect village.move_last_day("elm", "ann", on(3, 19)) fails :last_day_too_early
  expect village.move_last_day("elm", "bob", on(6, 30)) fails :no_such_reservation
  expect village.fall_through("elm", "bob") fails :no_such_reservation
  expect village.decline("elm", "ann", on(3, 19)) fails :date_out_of_order
  expect village.decline("elm", "bob", on(3, 20)) fails :no_such_offer
  expect village.drop_preference("ann", "cottage") fails :sale_pending
  expect village.accept("elm", "bob") fails :no_such_offer
  expect village == before

  village.drop_preference("ann", "flat")
  expect village.open_vacancies() == before.open_vacancies()
}

test "a paused household reserves on the day of its offer, to complete that same day" {
  var village = two_lines()
  offer_ann_elm(edit village, ["step-free"])
  village.set_availability("ann", :paused)
  village.reserve("elm", "ann", on(3, 1), on(3, 1))
  expect decide(edit village, on(12, 31)) == ""
  expect homes(village) == "elm reserved by ann"
}

test "no home waits for a household that has reserved one, even one that doesn't suit it" {
  var village = two_lines()
  open(edit village, "stairs oak")
  expect decide(edit village, on(3, 1)) == "stairs to ann, oak waits for ann"
  village.reserve("stairs", "ann", on(3, 5), on(5, 31))
  expect village.open_vacancies()[0].reservation?.unmet_needs == ["step-free"]
  expect homes(village) == "stairs reserved by ann, oak to nobody"
  expect decide(edit village, on(3, 5)) == `oak to bob (ann has_reserved("stairs"))`

  // It lacked her need when it was offered, so backing out is excused whatever it has now.
  expect village.correct_features("stairs", ["step-free"]).is_empty()
  expect village.decline("stairs", "ann", on(4, 1)) == :excused_unmet_need
  expect_same_lines(village, two_lines())
}

test "a reservation outlasts a correction and a pause, and is the last reason for a skip" {
  var village = ann_reserves_elm()
  expect village.correct_features("elm", []).is_empty()
  open(edit village, "oak")
  expect decide(edit village, on(3, 6)) == `oak to bob (ann has_reserved("elm"))`
  village.set_availability("ann", :paused)
  open(edit village, "loft")
  expect decide(edit village, on(3, 7)) == "loft to cy (ann paused)"
  expect village.open_vacancies()[0].reservation
    == ann_reserves_elm().open_vacancies()[0].reservation
  expect village.decline("elm", "ann", on(3, 8)) == :excused_unmet_need
  expect_same_lines(village, two_lines())
}

test "a reservation ends at no cost if its home is withdrawn, or its household leaves" {
  var village = ann_reserves_elm()
  open(edit village, "oak")

  var withdrawn = copy village
  withdrawn.withdraw_vacancy("elm")
  expect_same_lines(withdrawn, two_lines())
  expect withdrawn.household("ann").availability == :ready
  expect decide(edit withdrawn, on(3, 6)) == "oak to ann"

  village.leave("ann")
  expect decide(edit village, on(3, 6)) == `elm to bob, oak to cy (bob holds_offer("elm"))`
}

test "a reservation only lapses after its own last day, and the policy says whether that counts" {
  silence_counts = each(false, true)
  var village = ann_reserves_elm()
  village.set_policy(Policy { ..usual, silence_counts })
  for early in [on(3, 16), on(5, 31)] {
    expect village.lapse("elm", "ann", early) fails :not_overdue
  }

  village.move_last_day("elm", "ann", on(6, 30))
  expect village.lapse("elm", "ann", on(6, 1)) fails :not_overdue
  expect village.lapse("elm", "ann", on(7, 1))
    == if silence_counts { :counted } else { :excused_silence }
  expect village.line("cottage")[0].refusals == if silence_counts { [on(7, 1)] } else { [] }
  expect decide(edit village, on(7, 1)) == "elm to bob (ann turned_down)"
}

test "a reservation can lapse before its offer would have" {
  var village = two_lines()
  offer_ann_elm(edit village, ["step-free"])
  village.reserve("elm", "ann", on(3, 2), on(3, 3))
  expect village.lapse("elm", "ann", on(3, 4)) == :counted
}

test "the last day can be brought forward as far as the day of reserving" {
  var village = ann_reserves_elm()
  village.move_last_day("elm", "ann", on(3, 5))
  expect village.lapse("elm", "ann", on(3, 5)) fails :not_overdue
  expect village.lapse("elm", "ann", on(3, 6)) == :counted
}

test "backing out is rejected if its penalty can't be dated, and the reservation stands" {
  var village = ann_reserves_elm()
  village.set_policy(Policy { ..usual, refusal_limit: 1, penalty: :suspension(Int.max_value()) })
  before = copy village
  expect village.decline("elm", "ann", on(4, 1)) fails :date_out_of_range
  expect village == before
}

test "a sale that falls through costs nothing, and pauses the household until it resumes" {
  var village = two_lines()
  offer_ann_elm(edit village, ["step-free"])
  _ = village.decline("elm", "ann", on(3, 2))
  expect decide(edit village, on(3, 2)) == "elm to bob (ann turned_down)"
  village.reserve("elm", "bob", on(3, 5), on(5, 31))
  expect homes(village) == "elm reserved by bob (ann turned_down)"

  village.set_availability("bob", :paused_until(on(5, 1)))
  village.fall_through("elm", "bob")
  expect village.fall_through("elm", "bob") fails :no_such_reservation
  expect homes(village) == "elm to nobody"
  expect village.household("bob").availability == :paused
  expect village.line("cottage")[1]
    == Place { household: "bob", since: on(1, 2, 2020), refusals: [] }

  var resumed = copy village
  expect decide(edit village, on(5, 10)) == "elm to cy (ann turned_down) (bob paused)"

  resumed.set_availability("bob", :ready)
  expect decide(edit resumed, on(5, 10)) == "elm to bob (ann turned_down)"
  expect resumed.open_vacancies()[0].offer?.reply_by == on(5, 24)
}

test "a home whose sale falls through keeps its age, and offers made meanwhile stand" {
  var village = ann_reserves_elm()
  open(edit village, "oak")
  oak = village.make_offers(on(3, 6))[0]
  open(edit village, "stairs")
  village.fall_through("elm", "ann")
  expect_same_lines(village, two_lines())
  expect village.make_offers(on(3, 7)).map(vacancy => vacancy.offer?.household else "")
    == ["cy", ""]
  expect village.open_vacancies()[1] == oak
}
