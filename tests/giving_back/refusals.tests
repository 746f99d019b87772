// Who gets a refusal back, and which one, whether by a correction or by hand.

import time { Date }
import ../../line { Place }
import ../../policy { Penalty, Policy }
import ../../waitlist { Village }
import ../helpers {
  ann_declines_elm, ann_refuses, day, decide, declines, expect_ann_first, expect_same_lines, homes,
  offer, offer_ann_elm, offer_cottage, on, open, order, sample, usual,
}

test "a refusal is given back if the home then turns out to lack a need" {
  penalty = each(Penalty.no_penalty, :back_of_line, :removal, :suspension(30))
  var village = sample(needs_step_free: "ann")
  village.set_policy(Policy { ..usual, refusal_limit: each(1, 2), penalty })
  _ = offer_cottage(edit village, "c1", day(2000))
  expect village.decline("c1", "ann", day(2001)) != :excused_unmet_need
  _ = village.correct_features("c1", [])
  expect village.line("cottage") == sample(needs_step_free: "ann").line("cottage")
}

test "a correction returns those that it gave a refusal back to, in the order that they refused" {
  var village = sample(needs_step_free: "ann")
  village.state_needs("cy", ["step-free"])
  village.set_availability("ann", :paused_until(on(3, 3)))
  open(edit village, "elm")
  for number, household in ["bob", "cy", "ann"] {
    expect offer(edit village, "elm", on(3, 1 + number)) == household
    _ = village.decline("elm", household, on(3, 1 + number))
  }

  expect village.correct_features("elm", []) == ["cy", "ann"]
  expect village.correct_features("elm", []).is_empty()
}

test "a refusal from before the correction is given back, and a later one counts in the new line" {
  var village = sample(flat: "cy ann di")
  _ = ann_declines_elm(edit village)
  expect village.correct_kind("elm", "flat") == ["ann"]
  expect_same_lines(village, sample(flat: "cy ann di"))

  expect decide(edit village, on(3, 2)) == "elm to cy"
  expect village.decline("elm", "cy", on(3, 3)) == :counted
  expect village.line("flat")[0].refusals == [on(3, 3)]
  expect village.line("cottage") == sample(flat: "cy ann di").line("cottage")
  expect decide(edit village, on(3, 3)) == "elm to di (cy turned_down) (ann turned_down)"
}

test "a correction doesn't bring back a household that has dropped that preference" {
  var village = sample(flat: "cy ann di")
  _ = ann_declines_elm(edit village)
  village.drop_preference("ann", "cottage")
  expect village.correct_kind("elm", "flat").is_empty()
  expect order(village) == "bob cy"
}

test "a household that was excused has no refusal to get back" {
  var village = sample(flat: "cy ann di")
  village.state_needs("ann", ["step-free"])
  offer_ann_elm(edit village)
  expect village.decline("elm", "ann", on(3, 2)) == :excused_unmet_need
  expect village.correct_kind("elm", "flat").is_empty()
  expect_same_lines(village, sample(flat: "cy ann di"))
}

test "a refusal of an earlier vacancy with the same name still counts" {
  var village = sample(flat: "cy ann di")
  _ = ann_declines_elm(edit village)
  village.withdraw_vacancy("elm")
  village.open_vacancy("elm", "cottage", [])
  expect village.correct_kind("elm", "flat").is_empty()
  expect village.line("cottage")[0].refusals == [on(3, 2)]
}

test "a refusal is given back by hand after its home has gone" {
  var village = sample(needs_step_free: "ann")
  expect ann_declines_elm(edit village, ["step-free"]) == :counted
  expect decide(edit village, on(3, 2)) == "elm to bob (ann turned_down)"
  village.accept("elm", "bob")
  expect offer_cottage(edit village, "oak", on(4, 1)).offer?.household == "ann"
  expect village.decline("oak", "ann", on(4, 2)) == :moved_to_back
  expect order(village) == "cy ann"
  expect village.correct_features("elm", []) fails :unknown_vacancy

  expect village.give_back_refusal("ann", "cottage", on(3, 3)) fails :no_such_refusal
  expect village.give_back_refusal("ann", "cottage", on(3, 2)) succeeds
  expect order(village) == "ann cy"
  expect village.line("cottage")[0]
    == Place { household: "ann", since: day(0), refusals: [on(4, 2)] }
  expect village.give_back_refusal("ann", "cottage", on(3, 2)) fails :no_such_refusal
}

test "only a counted refusal, of a known household and kind, can be given back" {
  var village = sample(needs_step_free: "ann")
  village.add_preference("ann", "flat", day(5))
  _ = offer_cottage(edit village, "stairs", on(3, 1), [])
  expect village.decline("stairs", "ann", on(3, 1)) == :excused_unmet_need
  expect declines(edit village, "ann", "elm", on(3, 2), ["step-free"]) == :counted
  before = copy village
  expect village.give_back_refusal("di", "cottage", on(3, 2)) fails :unknown_household
  expect village.give_back_refusal("ann", "villa", on(3, 2)) fails :unknown_kind
  expect village.give_back_refusal("ann", "flat", on(3, 2)) fails :no_such_refusal
  expect village.give_back_refusal("bob", "cottage", on(3, 2)) fails :no_such_refusal
  expect village.give_back_refusal("ann", "cottage", on(3, 1)) fails :no_such_refusal
  expect village == before

  _ = village.correct_features("elm", [])
  expect village.give_back_refusal("ann", "cottage", on(3, 2)) fails :no_such_refusal
}

test "a refusal that was given back by hand isn't given back again" {
  var village = sample(flat: "cy ann di")
  _ = ann_declines_elm(edit village)
  village.give_back_refusal("ann", "cottage", on(3, 2))
  expect village.correct_kind("elm", "flat").is_empty()
  expect_same_lines(village, sample(flat: "cy ann di"))
}

test "backing out is a refusal, and giving it back doesn't restore the reservation" {
  var village = sample(flat: "ann cy", needs_step_free: "ann")
  open(edit village, "oak")
  expect decide(edit village, on(2, 1)) == "oak to ann"
  expect village.decline("oak", "ann", on(2, 2)) == :counted
  village.withdraw_vacancy("oak")

  offer_ann_elm(edit village, ["step-free"])
  village.reserve("elm", "ann", on(3, 5), on(5, 31))
  expect village.decline("elm", "ann", on(4, 1)) == :moved_to_back
  expect order(village) == "bob cy ann" and order(village, "flat") == "ann cy"
  expect decide(edit village, on(4, 1)) == "elm to bob"
  village.reserve("elm", "bob", on(4, 2), on(6, 30))
  bobs = village.open_vacancies()[0].reservation

  if each(false, true) {
    expect village.correct_features("elm", []) == ["ann"]
  } else {
    village.give_back_refusal("ann", "cottage", on(4, 1))
  }

  expect order(village) == "ann bob cy"
  expect village.line("cottage")[0]
    == Place { household: "ann", since: on(1, 1, 2020), refusals: [on(2, 2)] }
  expect homes(village) == "elm reserved by bob" and village.open_vacancies()[0].reservation == bobs
}

// Ann turns down Elm and then Oak on 2 March, and the third refusal would bring the penalty.
fn two_on_one_day() -> Village {
  var village = sample(needs_step_free: "ann")
  village.set_policy(Policy { ..usual, refusal_limit: 3 })
  _ = ann_declines_elm(edit village, ["step-free"])
  open(edit village, "oak")
  expect decide(edit village, on(3, 2)) == "elm to bob (ann turned_down), oak to ann"
  _ = village.decline("oak", "ann", on(3, 2))
  village
}

test "the day's last refusal is given back by hand, and a correction doesn't give it back again" {
  var village = two_on_one_day()
  village.give_back_refusal("ann", "cottage", on(3, 2))
  expect village.line("cottage")[0].refusals == [on(3, 2)]
  expect village.correct_features("oak", []).is_empty()
  expect village.line("cottage")[0].refusals == [on(3, 2)]
  expect village.correct_features("elm", []) == ["ann"]
  expect village.line("cottage")[0].refusals.is_empty()
}

test "the day's last refusal is still known when one of the two homes has gone" {
  (gone, corrected, left) = each(("oak", "elm", 0), ("elm", "oak", 1))
  var village = two_on_one_day()
  village.withdraw_vacancy(gone)
  village = Village.load(village.save())
  village.give_back_refusal("ann", "cottage", on(3, 2))
  expect village.correct_features(corrected, []).size == 1 - left
  expect village.line("cottage")[0].refusals.size == left
}

test "a refusal that was entered late is given back without reordering the others" {
  var village = sample(needs_step_free: "ann")
  village.set_policy(Policy { ..usual, penalty: :no_penalty })
  for number in [2, 9, 2] { _ = ann_refuses(edit village, on(3, number)) }
  village.give_back_refusal("ann", "cottage", on(3, 2))
  expect village.line("cottage")[0].refusals == [on(3, 2), on(3, 9)]
}

fn expect_ann_last(village: Village, refusals: [Date]) {
  expect village.line("cottage")[2] == Place { household: "ann", since: on(3, 2), refusals }
}

// Elm moves Ann to the back, and she declines Ash later that day. Each home has all that she needs.
fn three_refusals(needs: [Text] = []) -> Village {
  var village = sample(paused: "bob cy")
  village.state_needs("ann", needs)
  expect declines(edit village, "ann", "oak", on(2, 2), needs) == :counted
  expect declines(edit village, "ann", "elm", on(3, 2), needs) == :moved_to_back
  expect declines(edit village, "ann", "ash", on(3, 2), needs) == :counted
  Village.load(village.save())
}

test "a correction gives back that home's own refusal, and not a later one of the same day" {
  is_of_kind = each(true, false)
  var village = if is_of_kind { three_refusals() } else { three_refusals(["step-free"]) }
  if is_of_kind {
    expect village.correct_kind("elm", "flat") == ["ann"]
  } else {
    expect village.correct_features("elm", []) == ["ann"]
  }

  expect_ann_first(village, [on(2, 2), on(3, 2)])
  expect village.correct_kind("ash", "flat") == ["ann"]
  expect_ann_first(village, [on(2, 2)])
}

test "giving back the day's last refusal leaves an earlier penalty, until its home is corrected" {
  var village = three_refusals()
  if each(true, false) {
    expect village.correct_kind("ash", "flat") == ["ann"]
  } else {
    village.give_back_refusal("ann", "cottage", on(3, 2))
  }

  expect_ann_last(village, [])
  expect village.correct_kind("elm", "flat") == ["ann"]
  expect_ann_first(village, [on(2, 2)])
}
