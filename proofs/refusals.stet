// Lemmas for refusals.stet.

part of waitlist

// Leaving out a household that made one of the refusals doesn't change who the bystanders are.
proof fn same_bystanders(refusals: [Refusal], refusal: Refusal, places: [Place]) {
  require refusals.has(refusal)
  claim bystanders(refusals, places.filter(place => place.household != refusal.household))
    == bystanders(refusals, places)

  if places.size > 0 {
    same_bystanders(refusals, refusal, places[..places.size - 1])
  }
}

// Leaving out an owed refusal, or any that it may wipe, doesn't change which are untouched.
proof fn same_untouched(owed: [Refusal], refusal: Refusal, line: Line, refusals: [Refusal]) {
  require owed.has(refusal)
  claim untouched(owed, line, refusals.filter(other => other != refusal))
    == untouched(owed, line, refusals)
  claim if line.has_suspended(refusal.household) {
    untouched(owed, line, of_others(refusals, refusal.household, refusal.kind))
      == untouched(owed, line, refusals)
  }

  if refusals.size > 0 {
    same_untouched(owed, refusal, line, refusals[..refusals.size - 1])
  }
}
