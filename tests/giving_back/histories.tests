// Giving refusals back over drawn histories.
//
// A wrong listing mustn't cost anyone anything once it's corrected. So the first two tests give two
// villages the same reports, except that one lists a home rightly from the start.

import random
import time { Date }
import ../../line { Place }
import ../../policy { Policy }
import ../../waitlist { Village }
import ../helpers {
  day, declines, draw_penalty, empty_village, features, join, kinds, on, place_of, sample, usual,
}

fn draw_features(edit rng: random.Rng) -> List<Text> {
  var drawn = List<Text>()
  for feature in features {
    if rng.below(2) == 0 { drawn.push(feature) }
  }

  drawn
}

// Offers the one open vacancy to the next household, which turns it down or lets it lapse. Returns
// that household if the home lacks one of its needs.
fn pass_on(edit village: Village, today: Int, edit rng: random.Rng) -> Text? {
  [vacancy] = village.make_offers(day(today)) else panic("one vacancy")
  offer = try vacancy.offer
  outcome = if rng.below(2) == 0 {
    village.decline(vacancy.id, offer.household, day(today + 1))
  } else {
    village.lapse(vacancy.id, offer.household, day(today + 1))
  }

  if outcome is :excused_unmet_need { offer.household } else { none }
}

// Six households, many of which joined on the same day, and some of which have refused homes.
fn draw_village(edit rng: random.Rng) -> Village {
  var village = empty_village(Policy {
    reply_days: 0,
    refusal_limit: 1 + rng.below(3),
    penalty: draw_penalty(edit rng, suspension_under: 9),
    silence_counts: rng.below(4) > 0,
    skips_unmet_needs: false,
  })

  for number in 0..6 {
    village.register("h{number}", draw_features(edit rng))
    for kind in kinds { village.add_preference("h{number}", kind, day(number / 4)) }
  }

  for today in 1..=rng.below(3) {
    village.open_vacancy("home", "cottage", features)
    for _ in 0..rng.below(6) { _ = pass_on(edit village, today, edit rng) }
    village.withdraw_vacancy("home")
  }

  village
}

// Passes the home down its line, while households come and go and change their minds. Returns
// who turned it down for lacking a need, and when.
fn carry_on(edit village: Village, seed: u32) -> List<(Text, Date)> {
  var today = 3, excused = List<(Text, Date)>()
  for step in 0..12 {
    var rng = random.new(Int(seed) * 12 + step)
    household = "h{rng.below(6)}"
    match rng.below(12) {
      0 | 1 => village.add_preference(household, "cottage", day(today))
      2 => village.drop_preference(household, kinds[rng.below(2)])
      3 => village.state_needs(household, draw_features(edit rng))
      4 => {
        village.leave(household)
        village.register(household, draw_features(edit rng))
      }
      5 => village = Village.load(village.save())
      else => {
        if pass_on(edit village, today, edit rng) is some(refuser) {
          excused.push((refuser, day(today + 1)))
        }

        today += 1
      }
    }
  }

  excused
}

// The line that mending a wrong listing has to leave. It's that of the true listing, except that a
// household that was wrongly suspended has its count wiped.
fn due_line(kind: Str, listed_rightly: Village, listed_wrongly: Village) -> List<Place> {
  wrong = listed_wrongly.line(kind)
  listed_rightly.line(kind).map(place => {
    was_suspended = wrong.any(
      other => other.household == place.household and other.suspended_until != place.suspended_until
    )
    if was_suspended { Place { ..place, refusals: [] } } else { place }
  })
}

test "a late correction leaves the lines as a true listing would have" (seed: u32) {
  var rng = random.new(seed)
  var listed_rightly = draw_village(edit rng)
  var corrected = copy listed_rightly
  truth = draw_features(edit rng)

  listed_rightly.open_vacancy("home", "cottage", truth)
  _ = carry_on(edit listed_rightly, seed)

  corrected.open_vacancy("home", "cottage", features)
  _ = carry_on(edit corrected, seed)
  listed_wrongly = copy corrected
  for _ in 0..2 {
    _ = corrected.correct_features("home", truth)
    for kind in kinds {
      expect corrected.line(kind) == due_line(kind, listed_rightly, listed_wrongly)
    }
  }
}

test "giving refusals back by hand, in any order, leaves the lines as a true listing would have" (
  seed: u32,
) {
  var rng = random.new(seed)
  var listed_rightly = draw_village(edit rng)
  var mended = copy listed_rightly

  listed_rightly.open_vacancy("home", "cottage", draw_features(edit rng))
  var excused = carry_on(edit listed_rightly, seed)
  rng.shuffle(edit excused)

  mended.open_vacancy("home", "cottage", features)
  _ = carry_on(edit mended, seed)
  mended.withdraw_vacancy("home")
  listed_wrongly = copy mended
  mended = Village.load(mended.save())
  for (household, refused_on) in excused {
    // It isn't on record if it was a silence that didn't count, or the place has been given up.
    mended.give_back_refusal(household, "cottage", refused_on) catch :no_such_refusal {}
    expect mended.give_back_refusal(household, "cottage", refused_on) fails :no_such_refusal
  }

  for kind in kinds {
    expect mended.line(kind) == due_line(kind, listed_rightly, listed_wrongly)
  }
}

// Only the days and the order of joining say where each household belongs.
test "however late preferences are entered, a line is in order once all are given back" (
  seed: u32,
) {
  var rng = random.new(seed)
  var village =
    empty_village(Policy { ..usual, reply_days: 0, refusal_limit: 1, penalty: :removal })
  var joined = List<(Text, Date)>(), removed = List<Text>()
  for step in 0..40 {
    match rng.below(4) {
      0 => {
        since = max(day(rng.below(3)), village.line("cottage").last()?.since else day(0))
        join(edit village, "h{step}", since)
        joined.push(("h{step}", since))
      }
      1 if not removed.is_empty() =>
        village.give_back_refusal(removed.remove(rng.below(removed.size)), "cottage", day(9))
      else => {
        for (household, _) in joined {
          village.set_availability(household, if rng.below(3) == 0 { :paused } else { :ready })
        }

        village.open_vacancy("home", "cottage", [])
        if village.make_offers(day(9))[0].offer is some(offer) {
          expect village.decline("home", offer.household, day(9)) == :removed_from_line
          removed.push(offer.household)
        }

        village.withdraw_vacancy("home")
      }
    }
  }

  rng.shuffle(edit removed)
  for household in removed { village.give_back_refusal(household, "cottage", day(9)) }
  expect village.line("cottage").map(place => place.household)
    == joined.sorted_by(((_, since)) => since).map(((household, _)) => household)
}

fn draw_policy(edit rng: random.Rng) -> Policy {
  Policy {
    ..usual,
    refusal_limit: 1 + rng.below(3),
    penalty: draw_penalty(edit rng, suspension_under: 2),
  }
}

fn standing(village: Village) -> List<(Text, Date, Date?)> {
  village.line("cottage").map(place => (copy place.household, place.since, place.suspended_until))
}

// Standing any better would mean that an earlier refusal was given back in that home's place.
test "whatever else was refused, a correction leaves a household as it stood before that home" (
  seed: u32,
) {
  var rng = random.new(seed)
  var village = sample(paused: "bob cy")
  village.state_needs("ann", ["pets"])
  var today = on(3, 1), stood = List<List<(Text, Date, Date?)>>()
  for home in 0..8 {
    village.set_policy(draw_policy(edit rng))
    village.add_preference("ann", "cottage", today)
    stood.push(standing(village))
    outcome = declines(edit village, "ann", "{home}", today, ["pets"])
    if outcome is :suspended_until(end) { today = end }
    if rng.below(4) == 0 { village = Village.load(village.save()) }
  }

  for home, before in stood {
    var corrected = copy village
    if rng.below(2) == 0 {
      expect corrected.correct_kind("{home}", "flat") == ["ann"]
    } else {
      expect corrected.correct_features("{home}", []) == ["ann"]
    }

    expect standing(corrected) == before
  }
}

// Each refusal has a day of its own, so the count before a suspension says which ones brought it.
test "no refusal helps to bring two suspensions, however others are given back" (seed: u32) {
  var rng = random.new(seed)
  var village = sample(paused: "bob cy")
  village.state_needs("ann", ["pets"])
  var days = List<Date>(), served_for = List<Date>()
  for home in 0..12 {
    today = on(3, 1 + home)
    days.push(today)
    village.set_policy(draw_policy(edit rng))
    village.add_preference("ann", "cottage", today)
    counted = (place_of(village, "ann")?.refusals else []) + [today]
    if declines(edit village, "ann", "{home}", today, ["pets"]) is :suspended_until(_) {
      expect not counted.any(day => served_for.has(day))
      served_for += counted
    }

    mended = rng.below(days.size)
    match rng.below(8) {
      0 => _ = village.correct_kind("{mended}", "flat")
      1 => _ = village.correct_features("{mended}", [])
      2 => village.give_back_refusal("ann", "cottage", days[mended]) catch :no_such_refusal {}
      3 => village = Village.load(village.save())
      else => {}
    }
  }
}
