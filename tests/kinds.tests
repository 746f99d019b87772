// Correcting a home that was listed as the wrong kind.

import ../line { Place }
import ../policy { Penalty, Policy }
import ../waitlist { Village }
import ./helpers {
  ann_declines_elm, decide, describe, expect_same_lines, offer_ann_elm, on, order, sample, usual,
}

test "a corrected home goes down its new line, ahead of a newer vacancy" {
  var village = sample(flat: "cy ann di")
  village.open_vacancy("elm", "cottage", [])
  village.open_vacancy("loft", "flat", [])
  expect village.correct_kind("elm", "flat").is_empty()
  village = Village.load(village.save())
  expect decide(edit village, on(3, 1)) == `elm to cy, loft to ann (cy holds_offer("elm"))`
}

test "a refusal from before the correction is given back, and a later one counts in the new line" {
  var village = sample(flat: "cy ann di")
  _ = ann_declines_elm(edit village)
  expect village.correct_kind("elm", "flat") == ["ann"]
  expect_same_lines(village, sample(flat: "cy ann di"))

  expect decide(edit village, on(3, 2)) == "elm to cy"
  expect village.decline("elm", "cy", on(3, 3)) == :counted
  expect village.line("flat")[0].refusals == [on(3, 3)]
  expect village.line("cottage") == sample(flat: "cy ann di").line("cottage")
  expect decide(edit village, on(3, 3)) == "elm to di (cy turned_down) (ann turned_down)"
}

test "a correction undoes a penalty, leaves other homes' refusals, and isn't undone by another" {
  var village = sample(flat: "cy ann di")
  village.open_vacancy("oak", "cottage", [])
  expect decide(edit village, on(2, 1)) == "oak to ann"
  _ = village.decline("oak", "ann", on(2, 2))
  village.withdraw_vacancy("oak")
  _ = ann_declines_elm(edit village)
  expect order(village) == "bob cy ann"
  expect decide(edit village, on(3, 2)) == "elm to bob"
  expect village.lapse("elm", "bob", on(3, 17)) == :counted

  expect village.correct_kind("elm", "flat") == ["ann", "bob"]
  mended = village.line("cottage")
  expect mended == [
    Place { household: "ann", since: on(1, 1, 2020), refusals: [on(2, 2)] },
    Place { household: "bob", since: on(1, 2, 2020), refusals: [] },
    Place { household: "cy", since: on(1, 3, 2020), refusals: [] },
  ]
  expect village.correct_kind("elm", "cottage").is_empty()
  expect village.line("cottage") == mended
  expect decide(edit village, on(3, 17)) == "elm to cy (ann turned_down) (bob turned_down)"
}

test "naming the same kind changes nothing, and an unknown kind or vacancy is rejected" {
  var village = sample(flat: "cy ann di")
  _ = ann_declines_elm(edit village)
  before = village.save()
  expect village.correct_kind("elm", "cottage").is_empty()
  expect village.correct_kind("elm", "villa") fails :unknown_kind
  expect village.correct_kind("oak", "flat") fails :unknown_vacancy
  expect village.save() == before
  expect village.open_vacancies()[0].kind == "cottage"
  expect village.line("cottage")[0].refusals == [on(3, 2)]
}

test "a refusal that was given back by hand isn't given back again" {
  var village = sample(flat: "cy ann di")
  _ = ann_declines_elm(edit village)
  village.give_back_refusal("ann", "cottage", on(3, 2))
  expect village.correct_kind("elm", "flat").is_empty()
  expect_same_lines(village, sample(flat: "cy ann di"))
}

test "a correction doesn't bring back a household that has dropped that preference" {
  var village = sample(flat: "cy ann di")
  _ = ann_declines_elm(edit village)
  village.drop_preference("ann", "cottage")
  expect village.correct_kind("elm", "flat").is_empty()
  expect order(village) == "bob cy"
}

test "a household that was excused has no refusal to get back" {
  var village = sample(flat: "cy ann di")
  village.state_needs("ann", ["step-free"])
  offer_ann_elm(edit village)
  expect village.decline("elm", "ann", on(3, 2)) == :excused_unmet_need
  expect village.correct_kind("elm", "flat").is_empty()
  expect_same_lines(village, sample(flat: "cy ann di"))
}

test "every kind of penalty is undone" {
  penalty = each(Penalty.back_of_line, :removal, :suspension(30))
  var village = sample(flat: "cy ann di")
  village.set_policy(Policy { ..usual, refusal_limit: 1, penalty })
  _ = ann_declines_elm(edit village)
  expect village.correct_kind("elm", "flat") == ["ann"]
  expect_same_lines(village, sample(flat: "cy ann di"))
}

test "a refusal of an earlier vacancy with the same name still counts" {
  var village = sample(flat: "cy ann di")
  _ = ann_declines_elm(edit village)
  village.withdraw_vacancy("elm")
  village.open_vacancy("elm", "cottage", [])
  expect village.correct_kind("elm", "flat").is_empty()
  expect village.line("cottage")[0].refusals == [on(3, 2)]
}

// Ann is behind Cy in the flat line, and Bob isn't in it.
test "a home that's on offer or reserved keeps its kind and its holder until it's free" {
  holder = each("ann", "bob")
  var village = sample(flat: "cy ann di")
  if holder == "ann" {
    village.open_vacancy("elm", "cottage", [])
  } else {
    _ = ann_declines_elm(edit village)
  }

  expect village.make_offers(on(3, 2))[0].offer?.household == holder
  if each(false, true) { village.reserve("elm", holder, on(3, 3), on(5, 31)) }

  before = village.save()
  expect village.correct_kind("elm", "flat") fails :vacancy_held
  expect village.correct_kind("elm", "cottage").is_empty()
  expect village.save() == before

  expect village.decline("elm", holder, on(3, 4)) == :counted
  expect village.correct_kind("elm", "flat").last() == holder
  expect_same_lines(village, sample(flat: "cy ann di"))
  expect decide(edit village, on(3, 4)) == "elm to cy"
}

// This is the way that README.md gives. Ann is first for a flat, since Cy is paused.
test "a home is freed for a change of kind at no cost, by reserving it and letting that fall through" {
  var village = sample(flat: "cy ann di")
  village.set_availability("cy", :paused)
  offer_ann_elm(edit village)
  village.open_vacancy("loft", "flat", [])
  expect village.correct_kind("elm", "flat") fails :vacancy_held

  village.reserve("elm", "ann", on(3, 2), on(3, 2))
  village.fall_through("elm", "ann")
  village.set_availability("ann", :ready)
  expect village.correct_kind("elm", "flat").is_empty()
  expect_same_lines(village, sample(flat: "cy ann di"))
  expect decide(edit village, on(3, 2))
    == `elm to ann (cy paused), loft to di (cy paused) (ann holds_offer("elm"))`
}

test "a home that was waiting goes down its new line at the next offers" {
  var village = sample(flat: "cy ann di")
  village.state_needs("ann", ["step-free"])
  offer_ann_elm(edit village)
  village.open_vacancy("oak", "cottage", ["step-free"])
  expect decide(edit village, on(3, 1)) == "oak waits for ann"
  expect village.correct_kind("oak", "flat").is_empty()
  village = Village.load(village.save())
  expect describe(village.open_vacancies()[1]) == "oak waits for ann"
  expect decide(edit village, on(3, 2)) == "oak to cy"
}
