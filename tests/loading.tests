// Loads saved lists, whole and with one thing wrong. Never write those files again from newer code,
// since villages have lists like them.

import json
import ../line { Place }
import ../policy { Outcome, Policy }
import ../waitlist { Village }
import ./helpers { join, on, order, usual }

const first_release: [u8] = embed "first-release.json"

fn saved() -> Text { first_release.utf8_lossy().trim() }

fn edited(from: Str, to: Str) -> Text {
  expect saved().count(from) == 1
  saved().replace(from, to)
}

test "a list from the first release loads, and is saved as it was" {
  expect Village.load(first_release).save() == saved()
}

test "an edit that breaks a rule is rejected, and one beside it that doesn't is taken" {
  (from, good, bad) = each(
    (`"needs":["step-free"]`, `"needs":["pets"]`, `"needs":["moat"]`),
    (`"features":["step-free"]`, `"features":["pets"]`, `"features":["moat"]`),
    (`"unmet_needs":[]`, `"unmet_needs":["pets"]`, `"unmet_needs":["moat"]`),
    (`"reply_by":"2020-01-26"`, `"reply_by":"2020-01-12"`, `"reply_by":"2020-01-11"`),
    (`"turned_down_by":[]`, `"turned_down_by":["bob"]`, `"turned_down_by":["bob","cy"]`),
    (`"id":"c2"`, `"id":"c3"`, `"id":"c1"`),
    (`"id":"c2"`, `"id":"c2","waiting_for":null`, `"id":"c2","waiting_for":"bob"`),
    (`"c1","kind":"cottage"`, `"c1","kind":"flat"`, `"c1","kind":"villa"`),
  )
  expect Village.load(edited(from, good)) succeeds
  expect Village.load(edited(from, bad)) fails json.Error { .. }
}

test "a list that has lost a field is rejected" {
  (path, fields) = each(
    ("", "policy features households lines vacancies"),
    ("policy", "reply_days refusal_limit penalty silence_counts skips_unmet_needs"),
    ("households bob", "needs availability"),
    ("lines flat", "places"),
    ("lines cottage places 2", "household since refusals"),
    ("vacancies 0", "id kind features turned_down_by skipped"),
    ("vacancies 0 skipped 0", "household reason"),
    ("vacancies 1 offer", "household made_on reply_by unmet_needs"),
  )
  for field in fields.words() {
    var tree = json.parse(first_release).tree()
    expect tree.remove_at("{path} {field}".words().list()) is not none
    expect Village.load(tree.json()) fails json.Error { .. }
  }
}

// With nothing else in the list, no other rule can be what rejects it.
test "an empty list that has lost a field, or has null for it, is rejected" {
  field = each("features", "households", "lines", "vacancies")
  policy = Policy { ..usual, penalty: :removal, skips_unmet_needs: true }
  var tree = json.parse(Village.new(policy).save()).tree()
  expect Village.load(tree.json()) succeeds
  if each(false, true) { _ = tree.remove(field) } else { _ = tree.put(field, :null) }
  expect Village.load(tree.json()) fails json.Error { .. }
}

// Ann has been removed from the line for turning down c1, which is still open.
const penalty_file: [u8] = embed "with-a-penalty.json"

fn with_a_penalty() -> Text { penalty_file.utf8_lossy().trim() }

test "a saved penalty is undone by a later correction" {
  var village = Village.load(with_a_penalty())
  expect village.save() == with_a_penalty()
  _ = village.correct_features("c1", [])
  expect order(village, "flat") == "ann"
}

test "a correction returns a household whose name was deleted from those who turned the home down" {
  var village =
    Village.load(with_a_penalty().replace(`"turned_down_by":["ann"]`, `"turned_down_by":[]`))
  expect village.correct_features("c1", []) == ["ann"]
}

test "a refusal in an older save is given back by hand, if the save has its day" {
  var village = Village.load(first_release)
  village.give_back_refusal("cy", "cottage", on(1, 12, 2020))
  expect village.line("cottage")[2].refusals.is_empty()

  // The first release kept nothing of the refusals that brought Ann's suspension.
  tenth = on(1, 10, 2020)
  expect village.give_back_refusal("ann", "cottage", tenth) fails :no_such_refusal

  village = Village.load(with_a_penalty())
  village.give_back_refusal("ann", "flat", tenth)
  expect order(village, "flat") == "ann"
  expect not village.save().contains("former") and not village.save().contains("open_refusals")
}

test "correcting a kind gives back a refusal in an older save, if the save says of which home" {
  var village = Village.load(with_a_penalty())
  village.add_kind("cottage")
  expect village.correct_kind("c1", "cottage") == ["ann"]
  expect order(village, "flat") == "ann"

  // The first release kept only the day of Cy's refusal.
  village = Village.load(first_release)
  expect village.correct_kind("c1", "flat").is_empty()
  expect village.line("cottage") == Village.load(first_release).line("cottage")
}

test "a household that gives up its place leaves no refusal or penalty in the save" {
  var village = Village.load(with_a_penalty())
  if each(false, true) { village.leave("ann") } else { village.drop_preference("ann", "flat") }
  expect not village.save().contains("former") and not village.save().contains("open_refusals")
}

test "a saved record of a refusal or a penalty is rejected if it breaks a rule" {
  (from, to) = each(
    (`"vacancy":"c1"`, `"vacancy":"c2"`),
    (`"kind":"flat","household"`, `"kind":"villa","household"`),
    (`"household":"ann","refused_on"`, `"household":"di","refused_on"`),
    (`"flat","features":["step-free"]`, `"flat","features":[]`),
    (`"refused_on":"2020-01-10",`, ""),
    (`"ahead":0`, `"ahead":1`),
    (`"ahead":0`, `"ahead":-1`),
  )
  expect with_a_penalty().count(from) == 1
  expect Village.load(with_a_penalty().replace(from, to)) fails json.Error { .. }
}

// From the last release without reservations. Ann is offered Stairs, and Oak waits for her.
const wait_file: [u8] = embed "with-a-wait.json"

// Ann has reserved Stairs from that list, Oak is on offer to Bob, and Elm is free. Cy has joined
// the line, and Di hasn't.
fn with_a_reservation() -> Text {
  var village = Village.load(wait_file)
  fifth = on(3, 5)
  village.reserve("stairs", "ann", fifth, on(5, 31))
  _ = village.make_offers(fifth)
  join(edit village, "cy", fifth)
  village.register("di", [])
  village.open_vacancy("elm", "cottage", [])
  village.save()
}

test "a list from before reservations loads, and is saved as it was" {
  expect Village.load(wait_file).save() == wait_file.utf8_lossy().trim()
}

fn reserved_by(household: Str) -> Text {
  days = `"reserved_on":"2027-03-05","complete_by":"2027-05-31"`
  `"reservation":{"household":"` + household + `",` + days + `,"unmet_needs":[]}`
}

test "a saved reservation is rejected if it breaks a rule, and one beside it that doesn't is taken" {
  elm = `"id":"elm"`
  ann = `"reservation":{"household":"ann"`
  stairs = `"turned_down_by":[],"reservation"`
  (from, good, bad) = each(
    (ann, `"reservation":{"household":"cy"`, `"reservation":{"household":"bob"`),
    (ann, `"reservation":{"household":"cy"`, `"reservation":{"household":"di"`),
    (`"2027-05-31"`, `"2027-03-05"`, `"2027-03-04"`),
    (`"unmet_needs":["step-free"]`, `"unmet_needs":[]`, `"unmet_needs":["moat"]`),
    (stairs, `"turned_down_by":["bob"],"reservation"`, `"turned_down_by":["ann"],"reservation"`),
    (`"id":"stairs"`, `"id":"stairs","waiting_for":null`, `"id":"stairs","waiting_for":"bob"`),
    (elm, `"id":"elm","waiting_for":"bob"`, `"id":"elm","waiting_for":"ann"`),
    (elm, `"id":"elm",` + reserved_by("cy"), `"id":"elm",` + reserved_by("ann")),
    (`"id":"oak"`, `"id":"oak","reservation":null`, `"id":"oak",` + reserved_by("cy")),
  )
  save = with_a_reservation()
  expect save.count(from) == 1
  expect Village.load(save.replace(from, good)) succeeds
  expect Village.load(save.replace(from, bad)) fails json.Error { .. }
}

test "a saved reservation that has lost a field is rejected" {
  field = each("household", "reserved_on", "complete_by", "unmet_needs")
  save = with_a_reservation()
  var tree = json.parse(save).tree()
  expect tree.remove_at(["vacancies", "0", "reservation", field]) is not none
  expect Village.load(tree.json()) fails json.Error { .. }
}

// From the last release whose corrections took the day's last refusal. On 2 March Ann declined Oak,
// then Elm, which moved her to the back, and then Ash.
const busy_day_file: [u8] = embed "with-a-busy-day.json"
const joined = on(1, 1, 2020)
const busy_day = on(3, 2)

// Releases before that one kept no record of a refusal once its home had closed.
fn without_record(number: Int) -> Village {
  var tree = json.parse(busy_day_file).tree()
  expect tree.remove_at(["open_refusals", "{number}"]) is not none
  expect tree.remove_at(["vacancies", "{number}"]) is not none
  Village.load(tree.json())
}

test "an older save that has a record of each of a day's refusals shows which was which" {
  (home, since, left) = each(("oak", joined, 2), ("elm", joined, 2), ("ash", busy_day, 0))
  var village = Village.load(busy_day_file)
  expect village.save() == busy_day_file.utf8_lossy().trim()
  expect village.correct_kind(home, "flat") == ["ann"]
  expect village.line("cottage")
    == [Place { household: "ann", since, refusals: List.filled(left, busy_day) }]
}

test "a correction takes the day's last refusal if an older save can't show which was which" {
  (closed, home) = each((0, "elm"), (1, "oak"), (2, "oak"), (2, "elm"))
  var village = without_record(closed)
  expect village.correct_kind(home, "flat") == ["ann"]
  expect village.line("cottage") == [Place { household: "ann", since: busy_day, refusals: [] }]
}

test "a new refusal is told from the others of its day, even if an older save lacks one of them" {
  var village = without_record(0)
  for (home, outcome) in [
    ("fir", Outcome.moved_to_back),
    ("yew", :counted),
    ("box", :moved_to_back),
  ] {
    village.open_vacancy(home, "cottage", [])
    _ = village.make_offers(busy_day)
    expect village.decline(home, "ann", busy_day) == outcome
  }

  village = Village.load(village.save())
  expect village.correct_kind("fir", "flat") == ["ann"]
  expect village.line("cottage")[0].refusals == [busy_day, busy_day, busy_day]
}

// From that same release. Ann declined Oak and then Elm, which suspended her.
const suspension_file: [u8] = embed "with-a-suspension.json"

test "undoing a suspension in an older save wipes the refusals that brought it" {
  var village = Village.load(suspension_file)
  expect village.save() == suspension_file.utf8_lossy().trim()
  expect village.correct_kind("elm", "flat") == ["ann"]
  expect village.line("cottage") == [Place { household: "ann", since: joined, refusals: [] }]
  expect village.correct_kind("oak", "flat").is_empty()
}
