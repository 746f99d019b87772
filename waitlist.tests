fn day(number: Int) -> Date {
  Date { year: 2020, month: 1, day: 1 }.plus_days(number) else panic("a date")
}

// Ann, Bob and Cy wait for a cottage, in that order. Ann needs it to be step-free.
fn sample() -> Village {
  var village = Village.new()
  for kind in ["cottage", "flat"] { village.add_kind(kind) }
  for feature in ["step-free", "pets"] { village.add_feature(feature) }
  for number, household in ["ann", "bob", "cy"] {
    village.register(household, [])
    village.add_preference(household, "cottage", day(number))
  }

  village.state_needs("ann", ["step-free"])
  village
}

fn Village.order(self, kind: Kind) -> List<Text> { @line(kind).map(place => place.household) }

test "a new preference starts at the back, however long the household has waited elsewhere" {
  var village = sample()
  village.add_preference("cy", "flat", day(10))
  village.add_preference("ann", "flat", day(10))
  expect village.order("flat") == ["cy", "ann"]
  expect village.line("flat")[1].since == day(10)
  expect village.line("cottage") == sample().line("cottage")
}

test "repeating a preference, a kind or a feature changes nothing" {
  var village = sample()
  village.add_preference("ann", "cottage", day(10))
  village.add_kind("cottage")
  village.add_feature("pets")
  expect village == sample()
}

test "a dropped preference starts again from nothing" {
  var village = sample()
  village.drop_preference("ann", "cottage")
  village.add_preference("ann", "cottage", day(10))
  expect village.order("cottage") == ["bob", "cy", "ann"]
}

test "a preference can't be dated before the last one in its own line" {
  var village = sample()
  village.register("di", [])
  expect village.add_preference("di", "cottage", day(1)) fails :date_out_of_order
  village.add_preference("di", "flat", day(1))
}

test "a date mistyped far in the future is undone by dropping that preference" {
  var village = sample()
  village.add_preference("ann", "flat", day(70_000))
  expect village.add_preference("bob", "flat", day(10)) fails :date_out_of_order
  village.drop_preference("ann", "flat")
  village.add_preference("bob", "flat", day(10))
}

test "unknown and repeated names are rejected" {
  var village = sample()
  expect village.register("ann", []) fails :household_exists
  expect village.register("di", ["stepfree"]) fails :unknown_feature
  expect village.state_needs("ann", ["stepfree"]) fails :unknown_feature
  expect village.state_needs("di", []) fails :unknown_household
  expect village.add_preference("di", "flat", day(5)) fails :unknown_household
  expect village.add_preference("ann", "villa", day(5)) fails :unknown_kind
  expect village.drop_preference("di", "flat") fails :unknown_household
  expect village.drop_preference("ann", "villa") fails :unknown_kind
  expect village.line("villa") fails :unknown_kind
  expect village.household("di") fails :unknown_household
  expect village == sample()
}
