fn day(number: Int) -> Date {
  Date { year: 2020, month: 1, day: 1 }.plus_days(number) else panic("a date")
}

const usual = Policy { reply_days: 14 }

// Ann, Bob and Cy wait for a cottage, in that order. Ann needs it to be step-free.
fn sample() -> Village {
  var village = Village.new(usual)
  for kind in ["cottage", "flat"] { village.add_kind(kind) }
  for feature in ["step-free", "pets"] { village.add_feature(feature) }
  for number, household in ["ann", "bob", "cy"] {
    village.register(household, [])
    village.add_preference(household, "cottage", day(number))
  }

  village.state_needs("ann", ["step-free"])
  village
}

fn Village.order(self, kind: Kind) -> List<Text> { @line(kind).map(place => place.household) }

test "a new preference starts at the back, however long the household has waited elsewhere" {
  var village = sample()
  village.add_preference("cy", "flat", day(10))
  village.add_preference("ann", "flat", day(10))
  expect village.order("flat") == ["cy", "ann"]
  expect village.line("flat")[1].since == day(10)
  expect village.line("cottage") == sample().line("cottage")
}

test "repeating a preference, a kind or a feature changes nothing" {
  var village = sample()
  village.add_preference("ann", "cottage", day(10))
  village.add_kind("cottage")
  village.add_feature("pets")
  expect village == sample()
}

test "a dropped preference starts again from nothing" {
  var village = sample()
  village.drop_preference("ann", "cottage")
  village.add_preference("ann", "cottage", day(10))
  expect village.order("cottage") == ["bob", "cy", "ann"]
}

test "a preference can't be dated before the last one in its own line" {
  var village = sample()
  village.register("di", [])
  expect village.add_preference("di", "cottage", day(1)) fails :date_out_of_order
  village.add_preference("di", "flat", day(1))
}

test "a date mistyped far in the future is undone by dropping that preference" {
  var village = sample()
  village.add_preference("ann", "flat", day(70_000))
  expect village.add_preference("bob", "flat", day(10)) fails :date_out_of_order
  village.drop_preference("ann", "flat")
  village.add_preference("bob", "flat", day(10))
}

test "unknown and repeated names are rejected" {
  var village = sample()
  expect village.register("ann", []) fails :household_exists
  expect village.register("di", ["stepfree"]) fails :unknown_feature
  expect village.state_needs("ann", ["stepfree"]) fails :unknown_feature
  expect village.state_needs("di", []) fails :unknown_household
  expect village.add_preference("di", "flat", day(5)) fails :unknown_household
  expect village.add_preference("ann", "villa", day(5)) fails :unknown_kind
  expect village.drop_preference("di", "flat") fails :unknown_household
  expect village.drop_preference("ann", "villa") fails :unknown_kind
  expect village.line("villa") fails :unknown_kind
  expect village.household("di") fails :unknown_household
  expect village == sample()
}

fn Vacancy.holder(self) -> Text? { @offer?.household }

fn Vacancy.reasons(self) -> List<(Text, SkipReason)> {
  @skipped.map(skip => (skip.household, skip.reason))
}

// Opens a cottage, and makes the day's offers.
fn Village.offer_cottage(
  edit self,
  id: VacancyId,
  today: Date,
  features: [Feature] = ["step-free"],
) -> Vacancy {
  @open_vacancy(id, "cottage", features)
  @make_offers(today).last() else panic("the new vacancy is considered")
}

test "a vacancy goes to the most senior household, and only once" {
  var village = sample()
  vacancy = village.offer_cottage("c1", day(10))
  expect vacancy.offer
    == Offer { household: "ann", made_on: day(10), reply_by: day(24), unmet_needs: [] }
  expect vacancy.skipped.is_empty()
  expect village.make_offers(day(99)).is_empty()
  expect village.open_vacancies() == [vacancy]
}

test "a household that holds an offer is skipped, even for another kind of home" {
  var village = sample()
  village.add_preference("ann", "flat", day(5))
  village.open_vacancy("f1", "flat", [])
  village.open_vacancy("c1", "cottage", [])
  vacancies = village.make_offers(day(10))
  expect vacancies.map(vacancy => vacancy.holder() else "") == ["ann", "bob"]
  expect vacancies[1].reasons() == [("ann", :holds_offer("f1"))]
}

test "a pause keeps a household's place, and ends on its day" {
  var village = sample()
  village.set_availability("ann", :paused_until(day(20)))
  village.set_availability("bob", :paused)
  village.set_availability("cy", :paused)
  vacancy = village.offer_cottage("c1", day(19))
  expect vacancy.offer is none
  expect vacancy.reasons() == [("ann", :paused_until(day(20))), ("bob", :paused), ("cy", :paused)]
  expect village.make_offers(day(20))[0].holder() == "ann"
  village.set_availability("bob", :ready)
  expect village.offer_cottage("c2", day(21)).holder() == "bob"
}

test "the policy says whether a home that lacks a need is offered" {
  var village = sample()
  expect village.offer_cottage("c1", day(10), ["pets"]).offer?.unmet_needs == ["step-free"]
  village.withdraw_vacancy("c1")
  village.set_policy(Policy { ..usual, skips_unmet_needs: true })
  vacancy = village.offer_cottage("c2", day(10), ["pets"])
  expect vacancy.holder() == "bob"
  expect vacancy.reasons() == [("ann", :unmet_needs(["step-free"]))]
}

test "an offer has to be answered before its preference is dropped" {
  var village = sample()
  village.add_preference("ann", "flat", day(5))
  _ = village.offer_cottage("c1", day(10))
  expect village.drop_preference("ann", "cottage") fails :reply_needed
  village.drop_preference("ann", "flat")
}

test "a bad vacancy or deadline is rejected" {
  var village = sample()
  village.open_vacancy("f1", "flat", [])
  expect village.open_vacancy("f1", "cottage", []) fails :vacancy_exists
  expect village.open_vacancy("v1", "villa", []) fails :unknown_kind
  expect village.open_vacancy("f2", "flat", ["moat"]) fails :unknown_feature
  expect village.withdraw_vacancy("f2") fails :unknown_vacancy
  village.set_policy(Policy { ..usual, reply_days: Int.max_value() })
  expect village.make_offers(day(10)) fails :date_out_of_range
}
