// A wrong listing mustn't cost anyone anything once it's corrected. This gives two villages the
// same reports, except that one lists a home rightly from the start and the other corrects it last.

import random
import time { Date }
import ../policy { Penalty, Policy }
import ../waitlist { Village }

const kinds: List<Text> = ["cottage", "flat"]
const features: List<Text> = ["step-free", "pets"]

fn day(number: Int) -> Date {
  Date { year: 2020, month: 1, day: 1 }.plus_days(number) else panic("a date")
}

fn draw_features(edit rng: random.Rng) -> List<Text> {
  var drawn = List<Text>()
  for feature in features {
    if rng.below(2) == 0 { drawn.push(feature) }
  }

  drawn
}

// Offers the one open vacancy to the next household, which turns it down or lets it lapse.
fn pass_on(edit village: Village, today: Int, edit rng: random.Rng) {
  [vacancy] = village.make_offers(day(today)) else panic("one vacancy")
  offer = vacancy.offer else return
  _ = if rng.below(2) == 0 {
    village.decline(vacancy.id, offer.household, day(today + 1))
  } else {
    village.lapse(vacancy.id, offer.household, day(today + 1))
  }
}

// Six households, many of which joined on the same day, and some of which have refused homes.
fn draw_village(edit rng: random.Rng) -> Village {
  penalties: List<Penalty> = [:no_penalty, :back_of_line, :removal, :suspension(rng.below(9))]
  var village = Village.new(Policy {
    reply_days: 0,
    refusal_limit: 1 + rng.below(3),
    penalty: penalties[rng.below(4)],
    silence_counts: rng.below(4) > 0,
    skips_unmet_needs: false,
  })

  for feature in features { village.add_feature(feature) }
  for kind in kinds { village.add_kind(kind) }
  for number in 0..6 {
    village.register("h{number}", draw_features(edit rng))
    for kind in kinds { village.add_preference("h{number}", kind, day(number / 4)) }
  }

  for today in 1..=rng.below(3) {
    village.open_vacancy("home", "cottage", features)
    for _ in 0..rng.below(6) { pass_on(edit village, today, edit rng) }
    village.withdraw_vacancy("home")
  }

  village
}

// Passes the home down its line, while households come and go and change their minds.
fn carry_on(edit village: Village, seed: u32) {
  var today = 3
  for step in 0..12 {
    var rng = random.new(Int(seed) * 12 + step)
    household = "h{rng.below(6)}"
    match rng.below(12) {
      0 | 1 => village.add_preference(household, "cottage", day(today))
      2 => village.drop_preference(household, kinds[rng.below(2)])
      3 => village.state_needs(household, draw_features(edit rng))
      4 => {
        village.leave(household)
        village.register(household, draw_features(edit rng))
      }
      5 => village = Village.load(village.save())
      else => {
        pass_on(edit village, today, edit rng)
        today += 1
      }
    }
  }
}

test "a late correction leaves the lines as a true listing would have" (seed: u32) {
  var rng = random.new(seed)
  var listed_rightly = draw_village(edit rng)
  var corrected = copy listed_rightly
  truth = draw_features(edit rng)

  listed_rightly.open_vacancy("home", "cottage", truth)
  carry_on(edit listed_rightly, seed)

  corrected.open_vacancy("home", "cottage", features)
  carry_on(edit corrected, seed)
  for _ in 0..2 {
    corrected.correct_features("home", truth)
    for kind in kinds { expect corrected.line(kind) == listed_rightly.line(kind) }
  }
}
