// What becomes of a penalty, and of the household's place, when a refusal is given back.

import ../../line { Place }
import ../../policy { Penalty, Policy }
import ../../waitlist { Village }
import ../helpers {
  ann_declines_elm, ann_refuses, day, decide, declines, expect_ann_first, expect_same_lines, join,
  offer_ann_elm, offer_cottage, on, order, place_of, sample, usual,
}

test "every kind of penalty is undone" {
  penalty = each(Penalty.back_of_line, :removal, :suspension(30))
  var village = sample(flat: "cy ann di")
  village.set_policy(Policy { ..usual, refusal_limit: 1, penalty })
  _ = ann_declines_elm(edit village)
  expect village.correct_kind("elm", "flat") == ["ann"]
  expect_same_lines(village, sample(flat: "cy ann di"))
}

test "a correction undoes a penalty, leaves other homes' refusals, and isn't undone by another" {
  var village = sample(flat: "cy ann di")
  village.open_vacancy("oak", "cottage", [])
  expect decide(edit village, on(2, 1)) == "oak to ann"
  _ = village.decline("oak", "ann", on(2, 2))
  village.withdraw_vacancy("oak")
  _ = ann_declines_elm(edit village)
  expect order(village) == "bob cy ann"
  expect decide(edit village, on(3, 2)) == "elm to bob"
  expect village.lapse("elm", "bob", on(3, 17)) == :counted

  expect village.correct_kind("elm", "flat") == ["ann", "bob"]
  mended = village.line("cottage")
  expect mended == [
    Place { household: "ann", since: on(1, 1, 2020), refusals: [on(2, 2)] },
    Place { household: "bob", since: on(1, 2, 2020), refusals: [] },
    Place { household: "cy", since: on(1, 3, 2020), refusals: [] },
  ]
  expect village.correct_kind("elm", "cottage").is_empty()
  expect village.line("cottage") == mended
  expect decide(edit village, on(3, 17)) == "elm to cy (ann turned_down) (bob turned_down)"
}

test "a removal is undone by hand, unless the household has since given up that line" {
  var village = sample(needs_step_free: "ann")
  village.set_policy(Policy { ..usual, refusal_limit: 1, penalty: :removal })
  expect ann_declines_elm(edit village, ["step-free"]) == :removed_from_line
  expect decide(edit village, on(3, 2)) == "elm to bob"

  var given_up = copy village
  if each(false, true) {
    given_up.drop_preference("ann", "cottage")
  } else {
    given_up.leave("ann")
    given_up.register("ann", [])
  }

  if each(false, true) { given_up.add_preference("ann", "cottage", on(3, 2)) }
  expect given_up.give_back_refusal("ann", "cottage", on(3, 2)) fails :no_such_refusal

  village.give_back_refusal("ann", "cottage", on(3, 2))
  expect village.line("cottage") == sample(needs_step_free: "ann").line("cottage")
  expect village.open_vacancies()[0].offer?.household == "bob"
}

test "giving a refusal back undoes every penalty since, and wipes only a suspension's refusals" {
  later = each(1, 2, 3)
  penalty = each(Penalty.removal, :suspension(30))
  var village = sample(needs_step_free: "ann")
  for household in ["bob", "cy"] { village.set_availability(household, :paused) }
  _ = offer_cottage(edit village, "c1", day(10))
  expect village.decline("c1", "ann", day(10)) == :counted
  expect ann_refuses(edit village, day(11)) == :moved_to_back
  village.set_policy(Policy { ..usual, penalty })
  for number in 1..later { _ = ann_refuses(edit village, day(11 + number)) }

  _ = village.correct_features("c1", [])
  left = if later == 3 and penalty is :suspension(_) { 1 } else { later }
  refusals = List.filled_by(left, number => day(11 + number))
  expect village.line("cottage")[0] == Place { household: "ann", since: day(0), refusals }
  expect ann_refuses(edit village, day(14)) != :counted
}

test "an earlier penalty stands, even one from the same day" {
  var village = sample(needs_step_free: "ann")
  village.set_policy(Policy { ..usual, refusal_limit: 1 })
  for household in ["bob", "cy"] { village.set_availability(household, :paused) }
  expect ann_refuses(edit village, day(10)) == :moved_to_back
  _ = offer_cottage(edit village, "c1", day(10))
  expect village.decline("c1", "ann", day(10)) == :moved_to_back
  _ = village.correct_features("c1", [])
  expect village.line("cottage")[2] == Place { household: "ann", since: day(10), refusals: [] }
}

test "a penalty is undone in order of date, and an offer that was made meanwhile stands" {
  var village = sample(needs_step_free: "ann")
  village.set_policy(Policy { ..usual, refusal_limit: 1, penalty: :removal })
  for household in ["ann", "bob"] { village.set_availability(household, :paused) }
  village.state_needs("cy", ["step-free"])
  _ = offer_cottage(edit village, "c1", day(10))
  expect village.decline("c1", "cy", day(10)) == :removed_from_line
  join(edit village, "di", day(1))
  join(edit village, "ed", day(2))
  made = village.make_offers(day(11))[0].offer
  _ = village.correct_features("c1", [])
  expect order(village) == "ann bob di cy ed"
  expect made?.household == "di" and village.open_vacancies()[0].offer == made
}

test "households of one day return in their old order, though an older preference came between" {
  var village = sample(needs_step_free: "ann")
  village.set_policy(Policy { ..usual, refusal_limit: 1, penalty: :removal })
  for household in ["ann", "bob"] { village.add_preference(household, "flat", day(10)) }
  village.open_vacancy("f1", "flat", ["step-free"])
  for household in ["ann", "bob"] {
    expect decide(edit village, day(11)) == "f1 to {household}"
    expect village.decline("f1", household, day(11)) == :removed_from_line
  }

  village.add_preference("cy", "flat", day(8))
  for household in each(["ann", "bob"], ["bob", "ann"]) {
    village.give_back_refusal(household, "flat", day(11))
  }

  expect order(village, "flat") == "cy ann bob"
}

test "a household keeps its present place if the one that it would return to has a later date" {
  policy = Policy { ..usual, refusal_limit: 1, penalty: :removal }
  var village = sample(policy, paused: "ann bob cy")
  join(edit village, "di", on(2, 1, 2072))
  village.state_needs("di", ["pets"])
  expect declines(edit village, "di", "elm", on(3, 2), ["pets"]) == :removed_from_line
  village.add_preference("di", "cottage", on(3, 3))
  join(edit village, "ed", on(3, each(4, 3)))

  // A second refusal suspends her, and that's undone as usual.
  if each(false, true) {
    village.set_availability("ed", :paused)
    village.set_policy(Policy { ..policy, penalty: :suspension(90) })
    expect declines(edit village, "di", "oak", on(3, 5), ["pets"]) is :suspended_until(_)
  }

  match each("kind", "features", "by hand") {
    "kind" => expect village.correct_kind("elm", "flat") == ["di"]
    "features" => expect village.correct_features("elm", []) == ["di"]
    else => village.give_back_refusal("di", "cottage", on(3, 2))
  }

  expect order(village) == "ann bob cy di ed"
  expect place_of(village, "di") == Place { household: "di", since: on(3, 3), refusals: [] }
  expect village.give_back_refusal("di", "cottage", on(3, 2)) fails :no_such_refusal
}

fn ann_is_suspended() -> Village {
  var village = sample(Policy { ..usual, penalty: :suspension(90) }, paused: "bob cy")
  expect declines(edit village, "ann", "oak", on(2, 2)) == :counted
  expect declines(edit village, "ann", "elm", on(3, 2)) == :suspended_until(on(5, 31))
  village
}

test "undoing a suspension wipes all the refusals that brought it" {
  var village = ann_is_suspended()
  expect village.correct_kind("elm", "flat") == ["ann"]
  expect_ann_first(village, [])
  expect village.correct_kind("oak", "flat").is_empty()
  expect village.give_back_refusal("ann", "cottage", on(2, 2)) fails :no_such_refusal
  expect declines(edit village, "ann", "yew", on(7, 1)) == :counted
}

test "a refusal that came after an undone suspension still counts" {
  var village = ann_is_suspended()
  expect declines(edit village, "ann", "yew", on(7, 1)) == :counted
  village.give_back_refusal("ann", "cottage", on(3, 2))
  expect_ann_first(village, [on(7, 1)])
}

test "of several undone penalties, only the suspension's refusals are wiped, even on one day" {
  var village = sample(paused: "bob cy")
  for (penalty, homes) in [
    (Penalty.back_of_line, "oak elm"),
    (:suspension(0), "ash yew"),
    (:removal, "fir box"),
  ] {
    village.set_policy(Policy { ..usual, penalty })
    for home in homes.words() { _ = declines(edit village, "ann", home, on(3, 2)) }
  }

  expect village.correct_kind("oak", "flat") == ["ann"]
  expect_ann_first(village, [on(3, 2), on(3, 2), on(3, 2)])
  for home in ["ash", "yew"] { expect village.correct_kind(home, "flat").is_empty() }
  for home in ["elm", "fir", "box"] { expect village.correct_kind(home, "flat") == ["ann"] }
  expect_ann_first(village, [])
}

test "a suspension's refusals are wiped even if the office has ended it by editing the save" {
  saved = ann_is_suspended().save()
  suspension = `,"suspended_until":"2027-05-31"`
  expect saved.count(suspension) == 1
  var village = Village.load(saved.replace(suspension, ""))
  village.give_back_refusal("ann", "cottage", on(3, 2))
  expect_ann_first(village, [])
}

test "a paused household's silence counts, and giving that back leaves it paused" {
  var village = sample()
  expect declines(edit village, "ann", "oak", on(2, 2)) == :counted
  village.withdraw_vacancy("oak")
  offer_ann_elm(edit village)
  village.set_availability("ann", :paused)
  expect village.lapse("elm", "ann", on(3, 16)) == :moved_to_back
  expect village.line("cottage").last()
    == Place { household: "ann", since: on(3, 16), refusals: [] }

  village.give_back_refusal("ann", "cottage", on(3, 16))
  expect_ann_first(village, [on(2, 2)])
  expect village.household("ann").availability == :paused
}

// This is the limit that README.md gives. She doesn't return to 3 March.
test "a household that keeps its present place keeps the date that a later penalty gave it" {
  policy = Policy { ..usual, refusal_limit: 1, penalty: :removal }
  var village = sample(policy, paused: "ann bob cy")
  join(edit village, "di", on(2, 1, 2072))
  expect declines(edit village, "di", "elm", on(3, 2)) == :removed_from_line
  village.add_preference("di", "cottage", on(3, 3))
  village.set_policy(Policy { ..policy, penalty: :back_of_line })
  expect declines(edit village, "di", "oak", on(4, 1)) == :moved_to_back

  village.give_back_refusal("di", "cottage", on(3, 2))
  expect place_of(village, "di") == Place { household: "di", since: on(4, 1), refusals: [on(4, 1)] }
}
