// Loads a list that the first release saved, whole and with one thing wrong. Never write that file
// again from newer code, since villages have lists like it.

import json
import ../policy { Policy }
import ../waitlist { Village }

const first_release: [u8] = embed "first-release.json"

fn saved() -> Text { first_release.utf8_lossy().trim() }

fn edited(from: Str, to: Str) -> Text {
  expect saved().count(from) == 1
  saved().replace(from, to)
}

test "a list from the first release loads, and is saved as it was" {
  expect Village.load(first_release).save() == saved()
}

test "an edit that breaks a rule is rejected, and one beside it that doesn't is taken" {
  (from, good, bad) = each(
    (`"needs":["step-free"]`, `"needs":["pets"]`, `"needs":["moat"]`),
    (`"features":["step-free"]`, `"features":["pets"]`, `"features":["moat"]`),
    (`"unmet_needs":[]`, `"unmet_needs":["pets"]`, `"unmet_needs":["moat"]`),
    (`"reply_by":"2020-01-26"`, `"reply_by":"2020-01-12"`, `"reply_by":"2020-01-11"`),
    (`"turned_down_by":[]`, `"turned_down_by":["bob"]`, `"turned_down_by":["bob","cy"]`),
    (`"id":"c2"`, `"id":"c3"`, `"id":"c1"`),
    (`"c1","kind":"cottage"`, `"c1","kind":"flat"`, `"c1","kind":"villa"`),
  )
  expect Village.load(edited(from, good)) succeeds
  expect Village.load(edited(from, bad)) fails json.Error { .. }
}

test "a list that has lost a field is rejected" {
  (path, fields) = each(
    ("", "policy features households lines vacancies"),
    ("policy", "reply_days refusal_limit penalty silence_counts skips_unmet_needs"),
    ("households bob", "needs availability"),
    ("lines flat", "places"),
    ("lines cottage places 2", "household since refusals"),
    ("vacancies 0", "id kind features turned_down_by skipped"),
    ("vacancies 0 skipped 0", "household reason"),
    ("vacancies 1 offer", "household made_on reply_by unmet_needs"),
  )
  for field in fields.words() {
    var tree = json.parse(first_release).tree()
    expect tree.remove_at("{path} {field}".words().list()) is not none
    expect Village.load(tree.json()) fails json.Error { .. }
  }
}

// With nothing else in the list, no other rule can be what rejects it.
test "an empty list that has lost a field, or has null for it, is rejected" {
  field = each("features", "households", "lines", "vacancies")
  policy = Policy {
    reply_days: 14,
    refusal_limit: 2,
    penalty: :removal,
    silence_counts: true,
    skips_unmet_needs: true,
  }

  var tree = json.parse(Village.new(policy).save()).tree()
  expect Village.load(tree.json()) succeeds
  if each(false, true) { _ = tree.remove(field) } else { _ = tree.put(field, :null) }
  expect Village.load(tree.json()) fails json.Error { .. }
}
