// Loads a list that the first release saved, whole and with one thing wrong. Never write that file
// again from newer code, since villages have lists like it.

import json
import ../waitlist { Village }

const first_release: [u8] = embed "first-release.json"

fn saved() -> Text { first_release.utf8_lossy().trim() }

fn edited(from: Str, to: Str) -> Text {
  expect saved().count(from) == 1
  saved().replace(from, to)
}

test "a list from the first release loads, and is saved as it was" {
  expect Village.load(first_release).save() == saved()
}

test "an edit that breaks a rule is rejected, and one beside it that doesn't is taken" {
  (from, good, bad) = each(
    (`"needs":["step-free"]`, `"needs":["pets"]`, `"needs":["moat"]`),
    (`"features":["step-free"]`, `"features":["pets"]`, `"features":["moat"]`),
    (`"unmet_needs":[]`, `"unmet_needs":["pets"]`, `"unmet_needs":["moat"]`),
    (`"reply_by":"2020-01-26"`, `"reply_by":"2020-01-12"`, `"reply_by":"2020-01-11"`),
    (`"turned_down_by":[]`, `"turned_down_by":["bob"]`, `"turned_down_by":["bob","cy"]`),
    (`"id":"c2"`, `"id":"c3"`, `"id":"c1"`),
    (`"c1","kind":"cottage"`, `"c1","kind":"flat"`, `"c1","kind":"villa"`),
  )
  expect Village.load(edited(from, good)) succeeds
  expect Village.load(edited(from, bad)) fails json.Error { .. }
}
