// A household mustn't pay for the office's mistakes, or for the way that they're mended.

import random
import time { Date }
import ../line { Place }
import ../policy { Penalty, Policy }
import ../waitlist { Village }
import ./helpers {
  declines, draw_penalty, expect_ann_first, join, offer, on, order, place_of, sample, usual,
}

fn expect_ann_last(village: Village, refusals: [Date]) {
  expect village.line("cottage")[2] == Place { household: "ann", since: on(3, 2), refusals }
}

// Elm moves Ann to the back, and she declines Ash later that day. Each home has all that she needs.
fn three_refusals(needs: [Text] = []) -> Village {
  var village = sample(paused: "bob cy")
  village.state_needs("ann", needs)
  expect declines(edit village, "ann", "oak", on(2, 2), needs) == :counted
  expect declines(edit village, "ann", "elm", on(3, 2), needs) == :moved_to_back
  expect declines(edit village, "ann", "ash", on(3, 2), needs) == :counted
  Village.load(village.save())
}

test "a correction gives back that home's own refusal, and not a later one of the same day" {
  is_of_kind = each(true, false)
  var village = if is_of_kind { three_refusals() } else { three_refusals(["step-free"]) }
  if is_of_kind {
    expect village.correct_kind("elm", "flat") == ["ann"]
  } else {
    expect village.correct_features("elm", []) == ["ann"]
  }

  expect_ann_first(village, [on(2, 2), on(3, 2)])
  expect village.correct_kind("ash", "flat") == ["ann"]
  expect_ann_first(village, [on(2, 2)])
}

test "giving back the day's last refusal leaves an earlier penalty, until its home is corrected" {
  var village = three_refusals()
  if each(true, false) {
    expect village.correct_kind("ash", "flat") == ["ann"]
  } else {
    village.give_back_refusal("ann", "cottage", on(3, 2))
  }

  expect_ann_last(village, [])
  expect village.correct_kind("elm", "flat") == ["ann"]
  expect_ann_first(village, [on(2, 2)])
}

fn draw_policy(edit rng: random.Rng) -> Policy {
  Policy {
    ..usual,
    refusal_limit: 1 + rng.below(3),
    penalty: draw_penalty(edit rng, suspension_under: 2),
  }
}

fn standing(village: Village) -> List<(Text, Date, Date?)> {
  village.line("cottage").map(place => (copy place.household, place.since, place.suspended_until))
}

// Standing any better would mean that an earlier refusal was given back in that home's place.
test "whatever else was refused, a correction leaves a household as it stood before that home" (
  seed: u32,
) {
  var rng = random.new(seed)
  var village = sample(paused: "bob cy")
  village.state_needs("ann", ["pets"])
  var today = on(3, 1), stood = List<List<(Text, Date, Date?)>>()
  for home in 0..8 {
    village.set_policy(draw_policy(edit rng))
    village.add_preference("ann", "cottage", today)
    stood.push(standing(village))
    outcome = declines(edit village, "ann", "{home}", today, ["pets"])
    if outcome is :suspended_until(end) { today = end }
    if rng.below(4) == 0 { village = Village.load(village.save()) }
  }

  for home, before in stood {
    var corrected = copy village
    if rng.below(2) == 0 {
      expect corrected.correct_kind("{home}", "flat") == ["ann"]
    } else {
      expect corrected.correct_features("{home}", []) == ["ann"]
    }

    expect standing(corrected) == before
  }
}

// Elm is listed without the features that Ann needs, and she turns it down.
fn ann_is_excused(needs: [Text] = ["step-free"]) -> Village {
  var village = sample()
  village.state_needs("ann", needs)
  expect declines(edit village, "ann", "elm", on(3, 2)) == :excused_unmet_need
  village
}

test "a home that turns out to suit a household is offered to it again, once" {
  var village = ann_is_excused()
  expect village.correct_features("elm", ["step-free"]) == ["ann"]
  village = Village.load(village.save())
  expect offer(edit village, "elm", on(3, 3)) == "ann"
  expect village.decline("elm", "ann", on(3, 3)) == :counted
  expect village.correct_features("elm", ["step-free"]).is_empty()
  expect offer(edit village, "elm", on(3, 3)) == "bob"
}

test "an offer or a reservation that was made before that correction stands" {
  var village = ann_is_excused()
  expect offer(edit village, "elm", on(3, 2)) == "bob"
  if each(false, true) { village.reserve("elm", "bob", on(3, 2), on(5, 31)) }
  before = village.open_vacancies()[0]
  expect village.correct_features("elm", ["step-free"]) == ["ann"]
  expect village.make_offers(on(3, 3)).is_empty()
  expect village.open_vacancies()[0].hold() == before.hold()
  _ = village.decline("elm", "bob", on(3, 3))
  expect offer(edit village, "elm", on(3, 3)) == "ann"
}

test "a home isn't offered again if it still lacks a need, or the household has left its line" {
  has_left = each(false, true)
  var village = if has_left { ann_is_excused() } else { ann_is_excused(["step-free", "pets"]) }
  if has_left { village.drop_preference("ann", "cottage") }
  expect village.correct_features("elm", ["step-free"]).is_empty()
  expect village.open_vacancies()[0].turned_down_by == ["ann"]
  expect offer(edit village, "elm", on(3, 3)) == "bob"
}

test "a home isn't offered again to a household whose refusal of it could be given back" {
  var village = sample()
  expect declines(edit village, "ann", "elm", on(3, 2)) == :counted
  village.state_needs("ann", ["step-free"])

  var given_back = copy village
  given_back.give_back_refusal("ann", "cottage", on(3, 2))
  expect given_back.correct_features("elm", ["step-free"]) == ["ann"]
  expect offer(edit given_back, "elm", on(3, 3)) == "ann"

  expect village.correct_features("elm", ["step-free"]).is_empty()
  expect offer(edit village, "elm", on(3, 3)) == "bob"
  expect_ann_first(village, [on(3, 2)])
}

test "a correction returns both kinds of household, in the order that they turned the home down" {
  var village = sample(paused: "ann")
  for household in ["ann", "bob"] { village.state_needs(household, ["step-free"]) }
  village.state_needs("cy", ["pets"])
  expect declines(edit village, "bob", "elm", on(3, 2), ["pets"]) == :excused_unmet_need
  expect offer(edit village, "elm", on(3, 2)) == "cy"
  expect village.decline("elm", "cy", on(3, 2)) == :counted
  village.set_availability("ann", :ready)
  expect offer(edit village, "elm", on(3, 2)) == "ann"
  expect village.lapse("elm", "ann", on(3, 17)) == :excused_unmet_need

  // The home will suit Cy too, but this correction is what gives her refusal back.
  village.state_needs("cy", ["step-free"])
  expect village.correct_features("elm", ["step-free"]) == ["bob", "cy", "ann"]
  expect village.open_vacancies()[0].turned_down_by == ["cy"]
}

fn ann_is_suspended() -> Village {
  var village = sample(Policy { ..usual, penalty: :suspension(90) }, paused: "bob cy")
  expect declines(edit village, "ann", "oak", on(2, 2)) == :counted
  expect declines(edit village, "ann", "elm", on(3, 2)) == :suspended_until(on(5, 31))
  village
}

test "undoing a suspension wipes all the refusals that brought it" {
  var village = ann_is_suspended()
  expect village.correct_kind("elm", "flat") == ["ann"]
  expect_ann_first(village, [])
  expect village.correct_kind("oak", "flat").is_empty()
  expect village.give_back_refusal("ann", "cottage", on(2, 2)) fails :no_such_refusal
  expect declines(edit village, "ann", "yew", on(7, 1)) == :counted
}

test "a refusal that came after an undone suspension still counts" {
  var village = ann_is_suspended()
  expect declines(edit village, "ann", "yew", on(7, 1)) == :counted
  village.give_back_refusal("ann", "cottage", on(3, 2))
  expect_ann_first(village, [on(7, 1)])
}

test "of several undone penalties, only the suspension's refusals are wiped, even on one day" {
  var village = sample(paused: "bob cy")
  for (penalty, homes) in [
    (Penalty.back_of_line, "oak elm"),
    (:suspension(0), "ash yew"),
    (:removal, "fir box"),
  ] {
    village.set_policy(Policy { ..usual, penalty })
    for home in homes.words() { _ = declines(edit village, "ann", home, on(3, 2)) }
  }

  expect village.correct_kind("oak", "flat") == ["ann"]
  expect_ann_first(village, [on(3, 2), on(3, 2), on(3, 2)])
  for home in ["ash", "yew"] { expect village.correct_kind(home, "flat").is_empty() }
  for home in ["elm", "fir", "box"] { expect village.correct_kind(home, "flat") == ["ann"] }
  expect_ann_first(village, [])
}

test "a suspension's refusals are wiped even if the office has ended it by editing the save" {
  saved = ann_is_suspended().save()
  suspension = `,"suspended_until":"2027-05-31"`
  expect saved.count(suspension) == 1
  var village = Village.load(saved.replace(suspension, ""))
  village.give_back_refusal("ann", "cottage", on(3, 2))
  expect_ann_first(village, [])
}

// Each refusal has a day of its own, so the count before a suspension says which ones brought it.
test "no refusal helps to bring two suspensions, however others are given back" (seed: u32) {
  var rng = random.new(seed)
  var village = sample(paused: "bob cy")
  village.state_needs("ann", ["pets"])
  var days = List<Date>(), served_for = List<Date>()
  for home in 0..12 {
    today = on(3, 1 + home)
    days.push(today)
    village.set_policy(draw_policy(edit rng))
    village.add_preference("ann", "cottage", today)
    counted = (place_of(village, "ann")?.refusals else []) + [today]
    if declines(edit village, "ann", "{home}", today, ["pets"]) is :suspended_until(_) {
      expect not counted.any(day => served_for.has(day))
      served_for += counted
    }

    mended = rng.below(days.size)
    match rng.below(8) {
      0 => _ = village.correct_kind("{mended}", "flat")
      1 => _ = village.correct_features("{mended}", [])
      2 => village.give_back_refusal("ann", "cottage", days[mended]) catch :no_such_refusal {}
      3 => village = Village.load(village.save())
      else => {}
    }
  }
}

// Ann has one refusal, and is offered Elm on 1 March. Di joins the next day, and then Ed.
fn ann_has_yet_to_reply(ed_since: Date) -> Village {
  var village = sample()
  expect declines(edit village, "ann", "oak", on(2, 2)) == :counted
  village.withdraw_vacancy("oak")
  village.open_vacancy("elm", "cottage", [])
  expect offer(edit village, "elm", on(3, 1)) == "ann"
  join(edit village, "di", on(3, 2))
  join(edit village, "ed", ed_since)
  village
}

test "a decline that's entered late moves a household back only as far as its date" {
  var village = ann_has_yet_to_reply(on(3, 3, each(2027, 2072)))
  expect village.decline("elm", "ann", on(3, 2)) == :moved_to_back
  expect order(village) == "bob cy di ann ed" and place_of(village, "ann")?.since == on(3, 2)
  expect join(edit village, "flo", on(3, 2)) fails :date_out_of_order

  village = Village.load(village.save())
  village.give_back_refusal("ann", "cottage", on(3, 2))
  expect order(village) == "ann bob cy di ed"
}

test "a mistyped year doesn't stop an offer or a reservation from lapsing" {
  var village = ann_has_yet_to_reply(on(3, 3, 2072))
  if each(false, true) { village.reserve("elm", "ann", on(3, 5), on(3, 15)) }
  expect village.lapse("elm", "ann", on(3, 16)) == :moved_to_back
  expect order(village) == "bob cy di ann ed" and place_of(village, "ann")?.since == on(3, 16)
}

test "a household that's moved back keeps its own date if that's later than the refusal's" {
  var village = sample(Policy { ..usual, refusal_limit: 1 }, paused: "ann bob cy")
  for household in ["di", "ed"] { join(edit village, household, on(2, 1, 2072)) }
  join(edit village, "flo", on(2, 2, 2072))
  expect declines(edit village, "di", "elm", on(3, 2)) == :moved_to_back
  expect order(village) == "ann bob cy ed di flo"
  expect place_of(village, "di")?.since == on(2, 1, 2072)
}

test "a household keeps its present place if the one that it would return to has a later date" {
  policy = Policy { ..usual, refusal_limit: 1, penalty: :removal }
  var village = sample(policy, paused: "ann bob cy")
  join(edit village, "di", on(2, 1, 2072))
  village.state_needs("di", ["pets"])
  expect declines(edit village, "di", "elm", on(3, 2), ["pets"]) == :removed_from_line
  village.add_preference("di", "cottage", on(3, 3))
  join(edit village, "ed", on(3, each(4, 3)))

  // A second refusal suspends her, and that's undone as usual.
  if each(false, true) {
    village.set_availability("ed", :paused)
    village.set_policy(Policy { ..policy, penalty: :suspension(90) })
    expect declines(edit village, "di", "oak", on(3, 5), ["pets"]) is :suspended_until(_)
  }

  match each("kind", "features", "by hand") {
    "kind" => expect village.correct_kind("elm", "flat") == ["di"]
    "features" => expect village.correct_features("elm", []) == ["di"]
    else => village.give_back_refusal("di", "cottage", on(3, 2))
  }

  expect order(village) == "ann bob cy di ed"
  expect place_of(village, "di") == Place { household: "di", since: on(3, 3), refusals: [] }
  expect village.give_back_refusal("di", "cottage", on(3, 2)) fails :no_such_refusal
}
