// The records of counted refusals, and giving them back.

part of waitlist

// A refusal that was counted, and hasn't been given back or wiped.
data Refusal {
  // This is none once the vacancy has closed. The record stays, to show the order of a day's
  // refusals.
  vacancy: VacancyId? = none,
  kind: Kind,
  household: HouseholdId,
  refused_on: Date,
  // The household's stated needs on that day.
  needs: List<Feature>,
  // Whether every later refusal is sure to have a record too, which older saves can't promise.
  shows_order: Bool = false,
}

fn Refusal.is_on(self, household: HouseholdId, kind: Kind, day: Date) -> Bool {
  @household == household and @kind == kind and @refused_on == day
}

fn give_back(owed: [Refusal], edit refusals: List<Refusal>, edit line: Line) {
  claim only_gives_back(owed, old line, line) and line.borrows_nothing(old line)
  claim line.adds_no_refusal_to(old line)
  claim only_loses(owed, old line, old refusals, refusals)

  for done, refusal in owed {
    invariant only_gives_back(owed, old line, line) and line.borrows_nothing(old line)
    invariant line.suspends_nobody_new(old line)
    invariant untouched(owed, old line, refusals) == untouched(owed, old line, old refusals)
    invariant every kept in refusals { (old refusals).has(kept) and not owed[..done].has(kept) }

    // An edited save may owe one household two, and giving back the first may wipe the second.
    if not refusals.has(refusal) { continue }
    spec before = line
    later = refusal.later_that_day(refusals, line)
    proof same_untouched(owed, refusal, old line, refusals)
    refusals.retain(other => other != refusal)
    proof same_untouched(owed, refusal, old line, refusals)
    if line.give_back(refusal.household, refusal.refused_on, later) is some(wiped) {
      wipe(edit refusals, refusal.household, refusal.kind, wiped)
      proof same_untouched(owed, refusal, old line, refusals)
    }

    proof same_bystanders(owed, refusal, before.places)
    proof same_bystanders(owed, refusal, line.places)
  }
}

// Returns how many refusals the household made after this one, on the same day and in that line.
// If an older save can't show that, this one is taken to be the last.
fn Refusal.later_that_day(self, refusals: [Refusal], line: Line) -> Int {
  proved require refusals.has(self)
  claim result == 0 or 0 < result < line.refusal_count(@household, @refused_on)

  that_day = refusals.filter(other => other.is_on(@household, @kind, @refused_on))
  at = that_day.find(self) else never
  unrecorded = line.refusal_count(@household, @refused_on) - that_day.size
  if unrecorded == 0 or (unrecorded > 0 and @shows_order) { that_day.size - 1 - at } else { 0 }
}

// Removes the records of a household's wiped refusals, so that no correction can give them back.
fn wipe(edit refusals: List<Refusal>, household: HouseholdId, kind: Kind, wiped: [Wiped]) {
  claim of_others(refusals, household, kind) == of_others(old refusals, household, kind)
  claim every refusal in refusals { (old refusals).has(refusal) }
  claim if wiped.is_empty() { refusals == old refusals }

  for gone in wiped {
    that_day = List
      .filled_by(refusals.size, at => at)
      .filter(at => refusals[at].is_on(household, kind, gone.refused_on))

    // An older save may have no record of it.
    if 0 <= gone.later < that_day.size {
      _ = refusals.remove(that_day[that_day.size - 1 - gone.later])
    }
  }
}
