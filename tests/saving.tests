// Saving a list, and loading one, whole and with one thing wrong.

import json
import ../policy { Policy }
import ../waitlist { Village }
import ./helpers {
  ann_refuses, day, first_release, join, offer_cottage, on, sample, usual, with_a_penalty,
}

test "a list that is saved and loaded carries on as before" {
  var village = sample(needs_step_free: "ann")
  village.set_availability("bob", :paused_until(day(50)))
  _ = ann_refuses(edit village, day(9))
  _ = offer_cottage(edit village, "c1", day(10))
  _ = offer_cottage(edit village, "c2", day(10))
  var loaded = Village.load(village.save())
  expect loaded == village
  expect loaded.decline("c1", "ann", day(11)) == :moved_to_back
}

test "a saved list that is damaged or breaks a rule is rejected" {
  var village = sample(needs_step_free: "ann")
  _ = offer_cottage(edit village, "c1", day(10))
  _ = offer_cottage(edit village, "c2", day(10))
  saved = village.save()
  damaged = each(
    "",
    saved.first_bytes(saved.size - 1),
    saved.replace(`"offer":{"household":"bob"`, `"offer":{"household":"ann"`),
    saved.replace(`"offer":{"household":"bob"`, `"offer":{"household":"di"`),
    saved.replace(`"household":"cy"`, `"household":"ann"`),
    saved.replace(`"household":"cy"`, `"household":"di"`),
    saved.replace(`"since":"2020-01-03"`, `"since":"2019-01-03"`),
    saved.replace(`"refusal_limit":2`, `"refusal_limit":0`),
    saved.replace(`"vacancies"`, `"vacancise"`),
    saved.replace(`"refusals"`, `"refusasl"`),
  )
  expect Village.load(damaged) fails json.Error { .. }
}

fn saved() -> Text { first_release.utf8_lossy().trim() }

fn edited(from: Str, to: Str) -> Text {
  expect saved().count(from) == 1
  saved().replace(from, to)
}

test "a list from the first release loads, and is saved as it was" {
  expect Village.load(first_release).save() == saved()
}

test "an edit that breaks a rule is rejected, and one beside it that doesn't is taken" {
  (from, good, bad) = each(
    (`"needs":["step-free"]`, `"needs":["pets"]`, `"needs":["moat"]`),
    (`"features":["step-free"]`, `"features":["pets"]`, `"features":["moat"]`),
    (`"unmet_needs":[]`, `"unmet_needs":["pets"]`, `"unmet_needs":["moat"]`),
    (`"reply_by":"2020-01-26"`, `"reply_by":"2020-01-12"`, `"reply_by":"2020-01-11"`),
    (`"turned_down_by":[]`, `"turned_down_by":["bob"]`, `"turned_down_by":["bob","cy"]`),
    (`"id":"c2"`, `"id":"c3"`, `"id":"c1"`),
    (`"id":"c2"`, `"id":"c2","waiting_for":null`, `"id":"c2","waiting_for":"bob"`),
    (`"c1","kind":"cottage"`, `"c1","kind":"flat"`, `"c1","kind":"villa"`),
  )
  expect Village.load(edited(from, good)) succeeds
  expect Village.load(edited(from, bad)) fails json.Error { .. }
}

test "a list that has lost a field is rejected" {
  (path, fields) = each(
    ("", "policy features households lines vacancies"),
    ("policy", "reply_days refusal_limit penalty silence_counts skips_unmet_needs"),
    ("households bob", "needs availability"),
    ("lines flat", "places"),
    ("lines cottage places 2", "household since refusals"),
    ("vacancies 0", "id kind features turned_down_by skipped"),
    ("vacancies 0 skipped 0", "household reason"),
    ("vacancies 1 offer", "household made_on reply_by unmet_needs"),
  )
  for field in fields.words() {
    var tree = json.parse(first_release).tree()
    expect tree.remove_at("{path} {field}".words().list()) is not none
    expect Village.load(tree.json()) fails json.Error { .. }
  }
}

// With nothing else in the list, no other rule can be what rejects it.
test "an empty list that has lost a field, or has null for it, is rejected" {
  field = each("features", "households", "lines", "vacancies")
  policy = Policy { ..usual, penalty: :removal, skips_unmet_needs: true }
  var tree = json.parse(Village.new(policy).save()).tree()
  expect Village.load(tree.json()) succeeds
  if each(false, true) { _ = tree.remove(field) } else { _ = tree.put(field, :null) }
  expect Village.load(tree.json()) fails json.Error { .. }
}

test "a household that gives up its place leaves no refusal or penalty in the save" {
  var village = Village.load(with_a_penalty())
  if each(false, true) { village.leave("ann") } else { village.drop_preference("ann", "flat") }
  expect not village.save().contains("former") and not village.save().contains("open_refusals")
}

test "a saved record of a refusal or a penalty is rejected if it breaks a rule" {
  (from, to) = each(
    (`"vacancy":"c1"`, `"vacancy":"c2"`),
    (`"kind":"flat","household"`, `"kind":"villa","household"`),
    (`"household":"ann","refused_on"`, `"household":"di","refused_on"`),
    (`"flat","features":["step-free"]`, `"flat","features":[]`),
    (`"refused_on":"2020-01-10",`, ""),
    (`"ahead":0`, `"ahead":1`),
    (`"ahead":0`, `"ahead":-1`),
  )
  expect with_a_penalty().count(from) == 1
  expect Village.load(with_a_penalty().replace(from, to)) fails json.Error { .. }
}

// From the last release without reservations. Ann is offered Stairs, and Oak waits for her.
const wait_file: [u8] = embed "with-a-wait.json"

// Ann has reserved Stairs from that list, Oak is on offer to Bob, and Elm is free. Cy has joined
// the line, and Di hasn't.
fn with_a_reservation() -> Text {
  var village = Village.load(wait_file)
  fifth = on(3, 5)
  village.reserve("stairs", "ann", fifth, on(5, 31))
  _ = village.make_offers(fifth)
  join(edit village, "cy", fifth)
  village.register("di", [])
  village.open_vacancy("elm", "cottage", [])
  village.save()
}

test "a list from before reservations loads, and is saved as it was" {
  expect Village.load(wait_file).save() == wait_file.utf8_lossy().trim()
}

fn reserved_by(household: Str) -> Text {
  days = `"reserved_on":"2027-03-05","complete_by":"2027-05-31"`
  `"reservation":{"household":"` + household + `",` + days + `,"unmet_needs":[]}`
}

test "a saved reservation is rejected if it breaks a rule, and one beside it that doesn't is taken" {
  elm = `"id":"elm"`
  ann = `"reservation":{"household":"ann"`
  stairs = `"turned_down_by":[],"reservation"`
  (from, good, bad) = each(
    (ann, `"reservation":{"household":"cy"`, `"reservation":{"household":"bob"`),
    (ann, `"reservation":{"household":"cy"`, `"reservation":{"household":"di"`),
    (`"2027-05-31"`, `"2027-03-05"`, `"2027-03-04"`),
    (`"unmet_needs":["step-free"]`, `"unmet_needs":[]`, `"unmet_needs":["moat"]`),
    (stairs, `"turned_down_by":["bob"],"reservation"`, `"turned_down_by":["ann"],"reservation"`),
    (`"id":"stairs"`, `"id":"stairs","waiting_for":null`, `"id":"stairs","waiting_for":"bob"`),
    (elm, `"id":"elm","waiting_for":"bob"`, `"id":"elm","waiting_for":"ann"`),
    (elm, `"id":"elm",` + reserved_by("cy"), `"id":"elm",` + reserved_by("ann")),
    (`"id":"oak"`, `"id":"oak","reservation":null`, `"id":"oak",` + reserved_by("cy")),
  )
  save = with_a_reservation()
  expect save.count(from) == 1
  expect Village.load(save.replace(from, good)) succeeds
  expect Village.load(save.replace(from, bad)) fails json.Error { .. }
}

test "a saved reservation that has lost a field is rejected" {
  field = each("household", "reserved_on", "complete_by", "unmet_needs")
  save = with_a_reservation()
  var tree = json.parse(save).tree()
  expect tree.remove_at(["vacancies", "0", "reservation", field]) is not none
  expect Village.load(tree.json()) fails json.Error { .. }
}
