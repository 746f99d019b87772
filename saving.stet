// The list as JSON, for the caller to store between runs.

part of waitlist

Village is Json {
  is_saved = true
  omits_defaults = true

  // Every save uses this name, though the records are of closed vacancies too.
  refusals as "open_refusals"
}

Refusal is Json { omits_defaults = true }

export fn Village.save(self) -> Text {
  claim json.spells(result, self)

  json.encode(self)
}

// Reads what `save` wrote. A list that breaks one of Village's claims is rejected.
export fn Village.load(saved: [u8]) -> Village fails json.Error {
  claim every village: Village {
    if json.spells(saved, village) { succeeds and result == village }
  }

  json.decode_saved<Village>(saved)
}
