// Giving a refusal back in a list that an earlier release saved, or that was mended by hand.

import json
import ../../line { Place }
import ../../policy { Outcome, Policy }
import ../../waitlist { Village }
import ../helpers {
  declines, expect_ann_first, first_release, homes, on, order, sample, usual, with_a_penalty,
}

test "a saved penalty is undone by a later correction" {
  var village = Village.load(with_a_penalty())
  expect village.save() == with_a_penalty()
  _ = village.correct_features("c1", [])
  expect order(village, "flat") == "ann"
}

test "a refusal in an older save is given back by hand, if the save has its day" {
  var village = Village.load(first_release)
  village.give_back_refusal("cy", "cottage", on(1, 12, 2020))
  expect village.line("cottage")[2].refusals.is_empty()

  // The first release kept nothing of the refusals that brought Ann's suspension.
  tenth = on(1, 10, 2020)
  expect village.give_back_refusal("ann", "cottage", tenth) fails :no_such_refusal

  village = Village.load(with_a_penalty())
  village.give_back_refusal("ann", "flat", tenth)
  expect order(village, "flat") == "ann"
  expect not village.save().contains("former") and not village.save().contains("open_refusals")
}

test "correcting a kind gives back a refusal in an older save, if the save says of which home" {
  var village = Village.load(with_a_penalty())
  village.add_kind("cottage")
  expect village.correct_kind("c1", "cottage") == ["ann"]
  expect order(village, "flat") == "ann"

  // The first release kept only the day of Cy's refusal.
  village = Village.load(first_release)
  expect village.correct_kind("c1", "flat").is_empty()
  expect village.line("cottage") == Village.load(first_release).line("cottage")
}

// From the last release whose corrections took the day's last refusal. On 2 March Ann declined Oak,
// then Elm, which moved her to the back, and then Ash.
const busy_day_file: [u8] = embed "../with-a-busy-day.json"
const joined = on(1, 1, 2020)
const busy_day = on(3, 2)

// Releases before that one kept no record of a refusal once its home had closed.
fn without_record(number: Int) -> Village {
  var tree = json.parse(busy_day_file).tree()
  expect tree.remove_at(["open_refusals", "{number}"]) is not none
  expect tree.remove_at(["vacancies", "{number}"]) is not none
  Village.load(tree.json())
}

test "an older save that has a record of each of a day's refusals shows which was which" {
  (home, since, left) = each(("oak", joined, 2), ("elm", joined, 2), ("ash", busy_day, 0))
  var village = Village.load(busy_day_file)
  expect village.save() == busy_day_file.utf8_lossy().trim()
  expect village.correct_kind(home, "flat") == ["ann"]
  expect village.line("cottage")
    == [Place { household: "ann", since, refusals: List.filled(left, busy_day) }]
}

test "a correction takes the day's last refusal if an older save can't show which was which" {
  (closed, home) = each((0, "elm"), (1, "oak"), (2, "oak"), (2, "elm"))
  var village = without_record(closed)
  expect village.correct_kind(home, "flat") == ["ann"]
  expect village.line("cottage") == [Place { household: "ann", since: busy_day, refusals: [] }]
}

test "a new refusal is told from the others of its day, even if an older save lacks one of them" {
  var village = without_record(0)
  for (home, outcome) in [
    ("fir", Outcome.moved_to_back),
    ("yew", :counted),
    ("box", :moved_to_back),
  ] {
    village.open_vacancy(home, "cottage", [])
    _ = village.make_offers(busy_day)
    expect village.decline(home, "ann", busy_day) == outcome
  }

  village = Village.load(village.save())
  expect village.correct_kind("fir", "flat") == ["ann"]
  expect village.line("cottage")[0].refusals == [busy_day, busy_day, busy_day]
}

// From that same release. Ann declined Oak and then Elm, which suspended her.
const suspension_file: [u8] = embed "../with-a-suspension.json"

test "undoing a suspension in an older save wipes the refusals that brought it" {
  var village = Village.load(suspension_file)
  expect village.save() == suspension_file.utf8_lossy().trim()
  expect village.correct_kind("elm", "flat") == ["ann"]
  expect village.line("cottage") == [Place { household: "ann", since: joined, refusals: [] }]
  expect village.correct_kind("oak", "flat").is_empty()
}

test "a correction returns a household whose name was deleted from those who turned the home down" {
  var village =
    Village.load(with_a_penalty().replace(`"turned_down_by":["ann"]`, `"turned_down_by":[]`))
  expect village.correct_features("c1", []) == ["ann"]
}

// From the first release with `shows_order` and `brought_suspension`. Ann was suspended for
// declining Elm on 2 March, and Bob has reserved it.
const reservation_file: [u8] = embed "../with-a-reservation.json"

fn with_a_reservation() -> Text { reservation_file.utf8_lossy().trim() }

test "a saved suspension is undone by hand, and a reservation that was made meanwhile stands" {
  var village = Village.load(reservation_file)
  expect village.save() == with_a_reservation()
  before = village.open_vacancies()
  village.give_back_refusal("ann", "cottage", on(3, 2))
  expect_ann_first(village, [])
  expect homes(village) == "elm reserved by bob (ann turned_down)"
  expect village.open_vacancies() == before
}

test "a record that was repeated by hand gives back one refusal, and both copies go" {
  record =
    with_a_penalty().cut_text(`"open_refusals":[`).1?.trim_suffix("]}") else panic("a record")
  var village = Village.load(with_a_penalty().replace(record, "{record},{record}"))
  expect village.correct_features("c1", []) == ["ann"]
  expect order(village, "flat") == "ann" and not village.save().contains("open_refusals")
}

test "a record whose day was deleted from the line goes, and undoes nothing" {
  day_in_line = `"refusals":["2020-01-10"]`
  expect with_a_penalty().count(day_in_line) == 1
  var village = Village.load(with_a_penalty().replace(day_in_line, `"refusals":[]`))
  expect village.give_back_refusal("ann", "flat", on(1, 10, 2020)) fails :no_such_refusal
  expect village.correct_features("c1", []) == ["ann"]
  expect village.line("flat").is_empty() and not village.save().contains("open_refusals")
}

test "wiping a refusal that has no record leaves the record of a later one from that day" {
  policy = Policy { ..usual, refusal_limit: 3, penalty: :suspension(0) }
  var village = sample(policy, paused: "bob cy")
  for home in ["oak", "elm"] { _ = declines(edit village, "ann", home, on(3, 2)) }
  expect declines(edit village, "ann", "ash", on(3, 1)) == :suspended_until(on(3, 1))
  expect declines(edit village, "ann", "yew", on(3, 2)) == :counted
  var tree = json.parse(village.save()).tree()
  expect tree.remove_at(["open_refusals", "0"]) is not none

  village = Village.load(tree.json())
  village.give_back_refusal("ann", "cottage", on(3, 1))
  expect_ann_first(village, [on(3, 2)])
  expect village.correct_kind("elm", "flat").is_empty()
  expect village.correct_kind("yew", "flat") == ["ann"]
  expect_ann_first(village, [])
}
