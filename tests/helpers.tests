// The dates, the sample village, the saved lists and the steps that all the tests share.

import random
import time { Date }
import ../line { Place }
import ../policy { Outcome, Penalty, Policy }
import ../vacancy { Vacancy }
import ../waitlist { Village }

pub fn on(month: Int, day: Int, year: Int = 2027) -> Date {
  Date.of(year, month, day) else panic("a date")
}

// The day that's this long after 1 January 2020, for tests that count days.
pub fn day(number: Int) -> Date { on(1, 1, 2020).plus_days(number) else panic("a date") }

pub const kinds: List<Text> = ["cottage", "flat"]
pub const features: List<Text> = ["step-free", "pets"]

pub const usual = Policy {
  reply_days: 14,
  refusal_limit: 2,
  penalty: :back_of_line,
  silence_counts: true,
  skips_unmet_needs: false,
}

// Lists that earlier releases saved. Never write the .json files again from newer code, since
// villages have lists like them.
pub const first_release: [u8] = embed "first-release.json"

// Ann has been removed from the line for turning down c1, which is still open.
const penalty_file: [u8] = embed "with-a-penalty.json"

pub fn with_a_penalty() -> Text { penalty_file.utf8_lossy().trim() }

pub fn draw_penalty(edit rng: random.Rng, suspension_under: Int) -> Penalty {
  days = rng.below(suspension_under)
  penalties: List<Penalty> = [:no_penalty, :back_of_line, :removal, :suspension(days)]
  penalties[rng.below(4)]
}

// A village that has declared its kinds and features, and has no households.
pub fn empty_village(policy: Policy) -> Village {
  var village = Village.new(policy)
  for kind in kinds { village.add_kind(kind) }
  for feature in features { village.add_feature(feature) }
  village
}

// Ann, Bob and Cy wait for a cottage, from 1, 2 and 3 January 2020. The other parameters name
// households, with spaces between. Those in `flat` wait for one from 1 June 2020, a day apart.
pub fn sample(
  policy: Policy = usual,
  flat: Str = "",
  needs_step_free: Str = "",
  paused: Str = "",
) -> Village {
  var village = empty_village(policy)
  for number, household in ["ann", "bob", "cy"] { join(edit village, household, day(number)) }
  for number, household in flat.words().list() {
    village.register(household, []) catch :household_exists {}
    village.add_preference(household, "flat", on(6, 1 + number, 2020))
  }

  for household in needs_step_free.words() { village.state_needs(household, ["step-free"]) }
  for household in paused.words() { village.set_availability(household, :paused) }
  village
}

// Registers a household with no needs, and puts it in the cottage line.
pub fn join(edit village: Village, household: Str, since: Date) {
  village.register(household, [])
  village.add_preference(household, "cottage", since)
}

// Opens homes in this order. Loft is a flat and the rest are cottages. They're listed as step-free,
// unless they're named for their stairs.
pub fn open(edit village: Village, ids: Str) {
  for id in ids.words() {
    listed: List<Text> = if id.starts_with("stairs") { [] } else { ["step-free"] }
    village.open_vacancy(id, if id == "loft" { "flat" } else { "cottage" }, listed)
  }
}

// Makes the day's offers, and says what became of each free vacancy.
pub fn decide(edit village: Village, today: Date) -> Text {
  village.make_offers(today).map(describe).join(", ")
}

// Makes the day's offers, and returns the household that a home is then on offer to.
pub fn offer(edit village: Village, home: Str, today: Date) -> Text? {
  _ = village.make_offers(today)
  village.open_vacancies().first_where(vacancy => vacancy.id == home)?.offer?.household
}

// Opens a cottage, makes the day's offers, and returns what became of it.
pub fn offer_cottage(
  edit village: Village,
  home: Str,
  today: Date,
  listed: [Text] = ["step-free"],
) -> Vacancy {
  village.open_vacancy(home, "cottage", listed)
  village.make_offers(today).last() else panic("the new vacancy is considered")
}

// Elm opens as a cottage, and is offered to Ann on 1 March.
pub fn offer_ann_elm(edit village: Village, listed: [Text] = []) {
  village.open_vacancy("elm", "cottage", listed)
  expect decide(edit village, on(3, 1)) == "elm to ann"
}

// She declines it the next day.
pub fn ann_declines_elm(edit village: Village, listed: [Text] = []) -> Outcome {
  offer_ann_elm(edit village, listed)
  village.decline("elm", "ann", on(3, 2))
}

// A cottage opens, is offered to a household and is declined, all on one day.
pub fn declines(
  edit village: Village,
  household: Str,
  home: Str,
  today: Date,
  listed: [Text] = [],
) -> Outcome {
  village.open_vacancy(home, "cottage", listed)
  expect offer(edit village, home, today) == household
  village.decline(home, household, today)
}

// Ann declines a step-free cottage, which is then taken off the market.
pub fn ann_refuses(edit village: Village, today: Date) -> Outcome {
  outcome = declines(edit village, "ann", "refused", today, ["step-free"])
  village.withdraw_vacancy("refused")
  outcome
}

// Says who holds a home or is waited for, and who was skipped, as in "elm to bob (ann paused)".
pub fn describe(vacancy: Vacancy) -> Text {
  skips = vacancy.skipped.map(skip => " ({skip.household} {skip.reason})").join("")
  if vacancy.waiting_for is some(awaited) { return "{vacancy.id} waits for {awaited}{skips}" }
  if vacancy.reservation is some(held) { return "{vacancy.id} reserved by {held.household}{skips}" }
  "{vacancy.id} to {vacancy.offer?.household else "nobody"}{skips}"
}

pub fn homes(village: Village) -> Text { village.open_vacancies().map(describe).join(", ") }

pub fn order(village: Village, kind: Str = "cottage") -> Text {
  village.line(kind).map(place => place.household).join(" ")
}

pub fn place_of(village: Village, household: Str) -> Place? {
  village.line("cottage").first_where(place => place.household == household)
}

pub fn expect_same_lines(village: Village, other: Village) {
  for kind in kinds { expect village.line(kind) == other.line(kind) }
}

// Ann is first for a cottage, with the date that she joined on and no suspension.
pub fn expect_ann_first(village: Village, refusals: [Date]) {
  expect village.line("cottage")[0] == Place { household: "ann", since: on(1, 1, 2020), refusals }
}
