// Joining and leaving the list and its lines.

import ./helpers { day, decide, offer_cottage, order, sample }

test "a new preference starts at the back, however long the household has waited elsewhere" {
  var village = sample(needs_step_free: "ann")
  village.add_preference("cy", "flat", day(10))
  village.add_preference("ann", "flat", day(10))
  expect order(village, "flat") == "cy ann"
  expect village.line("flat")[1].since == day(10)
  expect village.line("cottage") == sample(needs_step_free: "ann").line("cottage")
}

test "repeating a preference, a kind or a feature changes nothing" {
  var village = sample(needs_step_free: "ann")
  village.add_preference("ann", "cottage", day(10))
  village.add_kind("cottage")
  village.add_feature("pets")
  expect village == sample(needs_step_free: "ann")
}

test "a dropped preference starts again from nothing" {
  var village = sample(needs_step_free: "ann")
  village.drop_preference("ann", "cottage")
  village.add_preference("ann", "cottage", day(10))
  expect order(village) == "bob cy ann"
}

test "a preference can't be dated before the last one in its own line" {
  var village = sample(needs_step_free: "ann")
  village.register("di", [])
  expect village.add_preference("di", "cottage", day(1)) fails :date_out_of_order
  village.add_preference("di", "flat", day(1))
}

test "a date mistyped far in the future is undone by dropping that preference" {
  var village = sample(needs_step_free: "ann")
  village.add_preference("ann", "flat", day(70_000))
  expect village.add_preference("bob", "flat", day(10)) fails :date_out_of_order
  village.drop_preference("ann", "flat")
  village.add_preference("bob", "flat", day(10))
}

test "unknown and repeated names are rejected" {
  var village = sample(needs_step_free: "ann")
  expect village.register("ann", []) fails :household_exists
  expect village.register("di", ["stepfree"]) fails :unknown_feature
  expect village.state_needs("ann", ["stepfree"]) fails :unknown_feature
  expect village.state_needs("di", []) fails :unknown_household
  expect village.set_availability("di", :paused) fails :unknown_household
  expect village.add_preference("di", "flat", day(5)) fails :unknown_household
  expect village.add_preference("ann", "villa", day(5)) fails :unknown_kind
  expect village.drop_preference("di", "flat") fails :unknown_household
  expect village.drop_preference("ann", "villa") fails :unknown_kind
  expect village.line("villa") fails :unknown_kind
  expect village.household("di") fails :unknown_household
  expect village == sample(needs_step_free: "ann")
}

test "a kind or a feature that's declared late starts empty, and disturbs nothing" {
  var village = sample(needs_step_free: "ann")
  vacancy = offer_cottage(edit village, "c1", day(10))
  village.add_kind("villa")
  village.add_feature("garden")
  expect village.line("villa").is_empty()
  expect village.line("cottage") == sample(needs_step_free: "ann").line("cottage")
  expect village.open_vacancies() == [vacancy]
}

test "an offer has to be answered before its preference is dropped" {
  var village = sample(needs_step_free: "ann")
  village.add_preference("ann", "flat", day(5))
  _ = offer_cottage(edit village, "c1", day(10))
  expect village.drop_preference("ann", "cottage") fails :reply_needed
  village.drop_preference("ann", "flat")
}

test "a household that leaves frees its offer" {
  var village = sample(needs_step_free: "ann")
  _ = offer_cottage(edit village, "c1", day(10))
  village.leave("ann")
  expect village.leave("ann") fails :unknown_household
  expect decide(edit village, day(11)) == "c1 to bob"
}
