// What correcting its kind or its features does to a home, and who is offered it next. The refusals
// that a correction gives back are tested in giving_back/.

import ../waitlist { Village }
import ./helpers {
  ann_declines_elm, decide, declines, describe, expect_ann_first, expect_same_lines, offer,
  offer_ann_elm, on, sample,
}

test "a corrected home goes down its new line, ahead of a newer vacancy" {
  var village = sample(flat: "cy ann di")
  village.open_vacancy("elm", "cottage", [])
  village.open_vacancy("loft", "flat", [])
  expect village.correct_kind("elm", "flat").is_empty()
  village = Village.load(village.save())
  expect decide(edit village, on(3, 1)) == `elm to cy, loft to ann (cy holds_offer("elm"))`
}

test "naming the same kind changes nothing, and an unknown kind or vacancy is rejected" {
  var village = sample(flat: "cy ann di")
  _ = ann_declines_elm(edit village)
  before = village.save()
  expect village.correct_kind("elm", "cottage").is_empty()
  expect village.correct_kind("elm", "villa") fails :unknown_kind
  expect village.correct_kind("oak", "flat") fails :unknown_vacancy
  expect village.save() == before
  expect village.open_vacancies()[0].kind == "cottage"
  expect village.line("cottage")[0].refusals == [on(3, 2)]
}

// Ann is behind Cy in the flat line, and Bob isn't in it.
test "a home that's on offer or reserved keeps its kind and its holder until it's free" {
  holder = each("ann", "bob")
  var village = sample(flat: "cy ann di")
  if holder == "ann" {
    village.open_vacancy("elm", "cottage", [])
  } else {
    _ = ann_declines_elm(edit village)
  }

  expect village.make_offers(on(3, 2))[0].offer?.household == holder
  if each(false, true) { village.reserve("elm", holder, on(3, 3), on(5, 31)) }

  before = village.save()
  expect village.correct_kind("elm", "flat") fails :vacancy_held
  expect village.correct_kind("elm", "cottage").is_empty()
  expect village.save() == before

  expect village.decline("elm", holder, on(3, 4)) == :counted
  expect village.correct_kind("elm", "flat").last() == holder
  expect_same_lines(village, sample(flat: "cy ann di"))
  expect decide(edit village, on(3, 4)) == "elm to cy"
}

// This is the way that README.md gives. Ann is first for a flat, since Cy is paused.
test "a home is freed for a change of kind at no cost, by reserving it and letting that fall through" {
  var village = sample(flat: "cy ann di")
  village.set_availability("cy", :paused)
  offer_ann_elm(edit village)
  village.open_vacancy("loft", "flat", [])
  expect village.correct_kind("elm", "flat") fails :vacancy_held

  village.reserve("elm", "ann", on(3, 2), on(3, 2))
  village.fall_through("elm", "ann")
  village.set_availability("ann", :ready)
  expect village.correct_kind("elm", "flat").is_empty()
  expect_same_lines(village, sample(flat: "cy ann di"))
  expect decide(edit village, on(3, 2))
    == `elm to ann (cy paused), loft to di (cy paused) (ann holds_offer("elm"))`
}

test "a home that was waiting goes down its new line at the next offers" {
  var village = sample(flat: "cy ann di")
  village.state_needs("ann", ["step-free"])
  offer_ann_elm(edit village)
  village.open_vacancy("oak", "cottage", ["step-free"])
  expect decide(edit village, on(3, 1)) == "oak waits for ann"
  expect village.correct_kind("oak", "flat").is_empty()
  village = Village.load(village.save())
  expect describe(village.open_vacancies()[1]) == "oak waits for ann"
  expect decide(edit village, on(3, 2)) == "oak to cy"
}

// Elm is listed without the features that Ann needs, and she turns it down.
fn ann_is_excused(needs: [Text] = ["step-free"]) -> Village {
  var village = sample()
  village.state_needs("ann", needs)
  expect declines(edit village, "ann", "elm", on(3, 2)) == :excused_unmet_need
  village
}

test "a home that turns out to suit a household is offered to it again, once" {
  var village = ann_is_excused()
  expect village.correct_features("elm", ["step-free"]) == ["ann"]
  village = Village.load(village.save())
  expect offer(edit village, "elm", on(3, 3)) == "ann"
  expect village.decline("elm", "ann", on(3, 3)) == :counted
  expect village.correct_features("elm", ["step-free"]).is_empty()
  expect offer(edit village, "elm", on(3, 3)) == "bob"
}

test "an offer or a reservation that was made before that correction stands" {
  var village = ann_is_excused()
  expect offer(edit village, "elm", on(3, 2)) == "bob"
  if each(false, true) { village.reserve("elm", "bob", on(3, 2), on(5, 31)) }
  before = village.open_vacancies()[0]
  expect village.correct_features("elm", ["step-free"]) == ["ann"]
  expect village.make_offers(on(3, 3)).is_empty()
  expect village.open_vacancies()[0].hold() == before.hold()
  _ = village.decline("elm", "bob", on(3, 3))
  expect offer(edit village, "elm", on(3, 3)) == "ann"
}

test "a home isn't offered again if it still lacks a need, or the household has left its line" {
  has_left = each(false, true)
  var village = if has_left { ann_is_excused() } else { ann_is_excused(["step-free", "pets"]) }
  if has_left { village.drop_preference("ann", "cottage") }
  expect village.correct_features("elm", ["step-free"]).is_empty()
  expect village.open_vacancies()[0].turned_down_by == ["ann"]
  expect offer(edit village, "elm", on(3, 3)) == "bob"
}

test "a home isn't offered again to a household whose refusal of it could be given back" {
  var village = sample()
  expect declines(edit village, "ann", "elm", on(3, 2)) == :counted
  village.state_needs("ann", ["step-free"])

  var given_back = copy village
  given_back.give_back_refusal("ann", "cottage", on(3, 2))
  expect given_back.correct_features("elm", ["step-free"]) == ["ann"]
  expect offer(edit given_back, "elm", on(3, 3)) == "ann"

  expect village.correct_features("elm", ["step-free"]).is_empty()
  expect offer(edit village, "elm", on(3, 3)) == "bob"
  expect_ann_first(village, [on(3, 2)])
}

test "a correction returns both kinds of household, in the order that they turned the home down" {
  var village = sample(paused: "ann")
  for household in ["ann", "bob"] { village.state_needs(household, ["step-free"]) }
  village.state_needs("cy", ["pets"])
  expect declines(edit village, "bob", "elm", on(3, 2), ["pets"]) == :excused_unmet_need
  expect offer(edit village, "elm", on(3, 2)) == "cy"
  expect village.decline("elm", "cy", on(3, 2)) == :counted
  village.set_availability("ann", :ready)
  expect offer(edit village, "elm", on(3, 2)) == "ann"
  expect village.lapse("elm", "ann", on(3, 17)) == :excused_unmet_need

  // The home will suit Cy too, but this correction is what gives her refusal back.
  village.state_needs("cy", ["step-free"])
  expect village.correct_features("elm", ["step-free"]) == ["bob", "cy", "ann"]
  expect village.open_vacancies()[0].turned_down_by == ["cy"]
}

test "once a home's kind is corrected, it's only offered again to a household in its new line" {
  wants_a_flat = each(true, false)
  var village = sample(flat: if wants_a_flat { "ann" } else { "" }, needs_step_free: "ann")
  expect declines(edit village, "ann", "elm", on(3, 2)) == :excused_unmet_need
  expect village.correct_kind("elm", "flat").is_empty()
  if wants_a_flat {
    expect village.correct_features("elm", ["step-free"]) == ["ann"]
    expect decide(edit village, on(3, 3)) == "elm to ann"
  } else {
    expect village.correct_features("elm", ["step-free"]).is_empty()
    expect decide(edit village, on(3, 3)) == "elm to nobody"
  }
}
