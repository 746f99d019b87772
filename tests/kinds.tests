// Correcting a home that was listed as the wrong kind.

import time { Date }
import ../line { Place }
import ../policy { Penalty, Policy }
import ../vacancy { Vacancy }
import ../waitlist { Village }

fn on(month: Int, day: Int, year: Int = 2027) -> Date {
  Date.of(year, month, day) else panic("a date")
}

const usual = Policy {
  reply_days: 14,
  refusal_limit: 2,
  penalty: :back_of_line,
  silence_counts: true,
  skips_unmet_needs: false,
}

// Ann, Bob and Cy wait for a cottage, and Cy, Ann and Di for a flat.
fn sample() -> Village {
  var village = Village.new(usual)
  for kind in ["cottage", "flat"] { village.add_kind(kind) }
  village.add_feature("step-free")
  for household in ["ann", "bob", "cy", "di"] { village.register(household, []) }
  for number, household in ["ann", "bob", "cy"] {
    village.add_preference(household, "cottage", on(1, 1 + number, 2020))
  }

  for number, household in ["cy", "ann", "di"] {
    village.add_preference(household, "flat", on(6, 1 + number, 2020))
  }

  village
}

fn describe(vacancy: Vacancy) -> Text {
  skips = vacancy.skipped.map(skip => " ({skip.household} {skip.reason})").join("")
  if vacancy.waiting_for is some(awaited) { return "{vacancy.id} waits for {awaited}{skips}" }
  "{vacancy.id} to {vacancy.offer?.household else "nobody"}{skips}"
}

// Makes the day's offers, and says what became of each free vacancy.
fn decide(edit village: Village, today: Date) -> Text {
  village.make_offers(today).map(describe).join(", ")
}

fn order(village: Village, kind: Str) -> Text {
  village.line(kind).map(place => place.household).join(" ")
}

fn expect_lines_as_at_first(village: Village) {
  for kind in ["cottage", "flat"] { expect village.line(kind) == sample().line(kind) }
}

fn offer_ann_elm(edit village: Village) {
  village.open_vacancy("elm", "cottage", [])
  expect decide(edit village, on(3, 1)) == "elm to ann"
}

fn ann_declines_elm(take village: Village = sample()) -> Village {
  offer_ann_elm(edit village)
  _ = village.decline("elm", "ann", on(3, 2))
  village
}

test "a corrected home goes down its new line, ahead of a newer vacancy" {
  var village = sample()
  village.open_vacancy("elm", "cottage", [])
  village.open_vacancy("loft", "flat", [])
  expect village.correct_kind("elm", "flat").is_empty()
  village = Village.load(village.save())
  expect decide(edit village, on(3, 1)) == `elm to cy, loft to ann (cy holds_offer("elm"))`
}

test "a refusal from before the correction is given back, and a later one counts in the new line" {
  var village = ann_declines_elm()
  expect village.correct_kind("elm", "flat") == ["ann"]
  expect_lines_as_at_first(village)

  expect decide(edit village, on(3, 2)) == "elm to cy"
  expect village.decline("elm", "cy", on(3, 3)) == :counted
  expect village.line("flat")[0].refusals == [on(3, 3)]
  expect village.line("cottage") == sample().line("cottage")
  expect decide(edit village, on(3, 3)) == "elm to di (cy turned_down) (ann turned_down)"
}

test "a correction undoes a penalty, leaves other homes' refusals, and isn't undone by another" {
  var village = sample()
  village.open_vacancy("oak", "cottage", [])
  expect decide(edit village, on(2, 1)) == "oak to ann"
  _ = village.decline("oak", "ann", on(2, 2))
  village.withdraw_vacancy("oak")
  village = ann_declines_elm(village)
  expect order(village, "cottage") == "bob cy ann"
  expect decide(edit village, on(3, 2)) == "elm to bob"
  expect village.lapse("elm", "bob", on(3, 17)) == :counted

  expect village.correct_kind("elm", "flat") == ["ann", "bob"]
  mended = village.line("cottage")
  expect mended == [
    Place { household: "ann", since: on(1, 1, 2020), refusals: [on(2, 2)] },
    Place { household: "bob", since: on(1, 2, 2020), refusals: [] },
    Place { household: "cy", since: on(1, 3, 2020), refusals: [] },
  ]
  expect village.correct_kind("elm", "cottage").is_empty()
  expect village.line("cottage") == mended
  expect decide(edit village, on(3, 17)) == "elm to cy (ann turned_down) (bob turned_down)"
}

test "naming the same kind changes nothing, and an unknown kind or vacancy is rejected" {
  var village = ann_declines_elm()
  expect village.correct_kind("elm", "cottage").is_empty()
  expect village.correct_kind("elm", "villa") fails :unknown_kind
  expect village.correct_kind("oak", "flat") fails :unknown_vacancy
  expect village.save() == ann_declines_elm().save()
  expect village.open_vacancies()[0].kind == "cottage"
  expect village.line("cottage")[0].refusals == [on(3, 2)]
}

test "a refusal that was given back by hand isn't given back again" {
  var village = ann_declines_elm()
  village.give_back_refusal("ann", "cottage", on(3, 2))
  expect village.correct_kind("elm", "flat").is_empty()
  expect_lines_as_at_first(village)
}

test "a correction doesn't bring back a household that has dropped that preference" {
  var village = ann_declines_elm()
  village.drop_preference("ann", "cottage")
  expect village.correct_kind("elm", "flat").is_empty()
  expect order(village, "cottage") == "bob cy"
}

test "a household that was excused has no refusal to get back" {
  var village = sample()
  village.state_needs("ann", ["step-free"])
  offer_ann_elm(edit village)
  expect village.decline("elm", "ann", on(3, 2)) == :excused_unmet_need
  expect village.correct_kind("elm", "flat").is_empty()
  expect_lines_as_at_first(village)
}

test "every kind of penalty is undone" {
  penalty = each(Penalty.back_of_line, :removal, :suspension(30))
  var village = sample()
  village.set_policy(Policy { ..usual, refusal_limit: 1, penalty })
  village = ann_declines_elm(village)
  expect village.correct_kind("elm", "flat") == ["ann"]
  expect_lines_as_at_first(village)
}

test "a refusal of an earlier vacancy with the same name still counts" {
  var village = ann_declines_elm()
  village.withdraw_vacancy("elm")
  village.open_vacancy("elm", "cottage", [])
  expect village.correct_kind("elm", "flat").is_empty()
  expect village.line("cottage")[0].refusals == [on(3, 2)]
}

// Ann is behind Cy in the flat line, and Bob isn't in it.
test "a home that's on offer or reserved keeps its kind and its holder until it's free" {
  holder = each("ann", "bob")
  var village = if holder == "ann" { sample() } else { ann_declines_elm() }
  if holder == "ann" { village.open_vacancy("elm", "cottage", []) }
  expect village.make_offers(on(3, 2))[0].offer?.household == holder
  if each(false, true) { village.reserve("elm", holder, on(3, 3), on(5, 31)) }

  before = village.save()
  expect village.correct_kind("elm", "flat") fails :vacancy_held
  expect village.correct_kind("elm", "cottage").is_empty()
  expect village.save() == before

  expect village.decline("elm", holder, on(3, 4)) == :counted
  expect village.correct_kind("elm", "flat").last() == holder
  expect_lines_as_at_first(village)
  expect decide(edit village, on(3, 4)) == "elm to cy"
}

// This is the way that README.md gives. Ann is first for a flat, since Cy is paused.
test "a home is freed for a change of kind at no cost, by reserving it and letting that fall through" {
  var village = sample()
  village.set_availability("cy", :paused)
  offer_ann_elm(edit village)
  village.open_vacancy("loft", "flat", [])
  expect village.correct_kind("elm", "flat") fails :vacancy_held

  village.reserve("elm", "ann", on(3, 2), on(3, 2))
  village.fall_through("elm", "ann")
  village.set_availability("ann", :ready)
  expect village.correct_kind("elm", "flat").is_empty()
  expect_lines_as_at_first(village)
  expect decide(edit village, on(3, 2))
    == `elm to ann (cy paused), loft to di (cy paused) (ann holds_offer("elm"))`
}

test "a home that was waiting goes down its new line at the next offers" {
  var village = sample()
  village.state_needs("ann", ["step-free"])
  offer_ann_elm(edit village)
  village.open_vacancy("oak", "cottage", ["step-free"])
  expect decide(edit village, on(3, 1)) == "oak waits for ann"
  expect village.correct_kind("oak", "flat").is_empty()
  village = Village.load(village.save())
  expect describe(village.open_vacancies()[1]) == "oak waits for ann"
  expect decide(edit village, on(3, 2)) == "oak to cy"
}
