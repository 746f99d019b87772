// Mending the office's mistakes: a wrong listing, or a refusal that shouldn't have counted.

part of waitlist

// Replaces a vacancy's features, as when a viewing finds a step that the listing left out. A
// refusal of it is given back if the home now lacks a need that the household had stated by then.
// A household that it now suits, and didn't, may be offered it again. Returns the households of
// both sorts, in the order that they turned it down.
export fn Village.correct_features(
  edit self,
  id: VacancyId,
  features: [Feature],
) -> List<HouseholdId> fails Problem {
  claim succeeds == ((old self).is_open(id) and are_declared(features, @features))
  claim identical(self, Village {
    ..old self,
    lines: @lines,
    vacancies: @vacancies,
    refusals: @refusals,
  })

  claim @vacancies.size == old @vacancies.size
  claim if succeeds {
    every at, before in old @vacancies {
      @vacancies[at]
        == if before.id == id {
          Vacancy { ..before, features, turned_down_by: (old self).refusers_left(before, features) }
        } else {
          before
        }
    }
  }

  // A feature that the listing left out never keeps a household from a home that suits it.
  claim if succeeds {
    every at, before in old @vacancies {
      every household in before.turned_down_by {
        if before.id == id and (old self).is_due_another_offer(household, before, features) {
          not @vacancies[at].turned_down_by.has(household) and result.has(household)
        }
      }
    }
  }

  claim if succeeds {
    owed = (old @refusals).filter(refusal => refusal.is_owed_back(id, features))
    owed_to = owed.map(refusal => refusal.household)
    every before in old @vacancies {
      if before.id == id {
        result == (old self).owed_a_letter(before, features, owed_to)
          and is_same_except(@lines, old @lines, before.kind)
          and only_loses(owed, (old @lines)[before.kind], old @refusals, @refusals)
          and only_gives_back(owed, (old @lines)[before.kind], @lines[before.kind])
      }
    }
  }

  @check_features(features)
  at = @find_vacancy(id)
  owed = @find_owed(id, features)
  owed_to = owed.map(refusal => refusal.household)
  (refusers, affected) = @review_refusers(at, features, owed_to)
  give_back_owed(owed, edit @refusals, edit @lines[@vacancies[at].kind])
  @vacancies[at].features = features
  @vacancies[at].turned_down_by = refusers
  affected
}

// Returns the refusals of a vacancy that are owed back if it has only these features.
fn Village.find_owed(self, id: VacancyId, features: [Feature]) -> List<Refusal> {
  claim result == @refusals.filter(refusal => refusal.is_owed_back(id, features))

  @refusals.filter(
    refusal => refusal.vacancy == id and not refusal.needs.all(need => features.has(need))
  )
}

// Returns who still counts as having turned a home down once it has these features, and whom that
// correction affects. `owed_to` has the households that are owed a refusal back.
fn Village.review_refusers(
  self,
  at: Int,
  features: [Feature],
  owed_to: [HouseholdId],
) -> (List<HouseholdId>, List<HouseholdId>) {
  proved require 0 <= at < @vacancies.size
  claim result.0 == @refusers_left(@vacancies[at], features)
  claim result.1 == @owed_a_letter(@vacancies[at], features, owed_to)

  refusers = @vacancies[at].turned_down_by
  var left = List<HouseholdId>(), affected = List<HouseholdId>()
  for done, household in refusers {
    invariant left
      == refusers[..done].filter(id => not @is_due_another_offer(id, @vacancies[at], features))
    invariant affected == refusers[..done].filter(
      id => owed_to.has(id) or @is_due_another_offer(id, @vacancies[at], features)
    )

    is_suited = @is_newly_suited(household, at, features)
    if not is_suited { left.push(household) }
    if is_suited or owed_to.has(household) { affected.push(household) }
  }

  // A save that was mended by hand may have a refusal whose household isn't among the refusers.
  (left, affected + owed_to.filter(household => not refusers.has(household)))
}

// Whether new features would make a home suit a household in its line. One that still has a refusal
// of it doesn't count, since it turned down a home that had all it needed then.
fn Village.is_newly_suited(self, household: HouseholdId, at: Int, features: [Feature]) -> Bool {
  proved require 0 <= at < @vacancies.size
  claim result == @is_due_another_offer(household, @vacancies[at], features)

  vacancy = @vacancies[at]
  details = @households.get(household) else return false
  not vacancy.suits(details)
    and details.unmet_needs(features).is_empty()
    and @lines[vacancy.kind].has(household)
    and not @refusals.any(
      refusal => refusal.vacancy == vacancy.id and refusal.household == household
    )
}

// Changes a vacancy's kind, so that the next make_offers takes it down that line. Each refusal of
// it that still counts is given back. Returns those households, in the order that they refused.
export fn Village.correct_kind(edit self, id: VacancyId, kind: Kind) -> List<HouseholdId>
    fails Problem {
  claim succeeds
    == ((old @lines).has(kind) and any open in old @vacancies {
      open.id == id and (open.kind == kind or holder_of(open) is none)
    })

  claim identical(self, Village {
    ..old self,
    lines: @lines,
    vacancies: @vacancies,
    refusals: @refusals,
  })

  // Only its kind changes, so it keeps its age among the vacancies.
  claim @vacancies.size == old @vacancies.size
  claim if succeeds {
    every at, before in old @vacancies {
      @vacancies[at] == if before.id == id { Vacancy { ..before, kind } } else { before }
    }
  }

  claim if succeeds {
    every open in old @vacancies {
      if open.id == id and open.kind == kind { result.is_empty() and identical(self, old self) }
    }
  }

  claim if succeeds {
    owed = (old @refusals).filter(refusal => refusal.vacancy == id)
    every open in old @vacancies {
      if open.id == id and open.kind != kind {
        result == owed.map(refusal => refusal.household)
          and only_loses(owed, (old @lines)[open.kind], old @refusals, @refusals)
          and is_same_except(@lines, old @lines, open.kind)
          and only_gives_back(owed, (old @lines)[open.kind], @lines[open.kind])
      }
    }
  }

  // Nobody is taken out of any line, or has a refusal that they didn't have.
  claim every name, before in old @lines {
    @lines.get(name) is some(now)
      and (every place in before.places { now.has(place.household) })
      and now.adds_no_refusal_to(before)
  }

  at = @find_vacancy(id)
  if not @lines.has(kind) { fail :unknown_kind }
  if @vacancies[at].kind == kind { return [] }

  // Its holder was chosen from the wrong line, and a correction doesn't take a home from anyone.
  if not @vacancies[at].is_free() { fail :vacancy_held }
  owed = @refusals.filter(refusal => refusal.vacancy == id)
  give_back_owed(owed, edit @refusals, edit @lines[@vacancies[at].kind])
  @vacancies[at].kind = kind
  owed.map(refusal => refusal.household)
}

// Gives back the last refusal that a household made on a day in one line, whichever home it was
// of, and whether or not that vacancy is still open.
export fn Village.give_back_refusal(edit self, household: HouseholdId, kind: Kind, refused_on: Date)
    fails Problem {
  claim succeeds
    == (@households.has(household)
      and (old @lines).get(kind) is some(line)
      and line.is_on_record(household, refused_on))
  claim identical(self, Village { ..old self, lines: @lines, refusals: @refusals })
  claim is_same_except(@lines, old @lines, kind)
  claim if succeeds and (old @lines).get(kind) is some(before) {
    @lines[kind].has(household) and @lines[kind].without(household) == before.without(household)
  }

  // It never leaves the household further down the line, or with a later date.
  claim if succeeds and (old @lines).get(kind) is some(before) {
    not @lines[kind].has_moved_down(household, before) and @lines[kind].takes_nothing_from(before)
  }

  // The day's last refusal loses its record, so that no correction can give it back again. Others
  // only lose theirs if a suspension is undone.
  claim every refusal in @refusals { (old @refusals).has(refusal) }
  claim if succeeds and (old @lines).get(kind) is some(before) {
    if before.has_suspended(household) {
      of_others(@refusals, household, kind) == of_others(old @refusals, household, kind)
    } else {
      is_without_last_of(household, kind, refused_on, old @refusals, @refusals)
    }
  }

  if not @households.has(household) { fail :unknown_household }
  edit line = @lines.get(kind) else fail :unknown_kind
  give_back_last(household, kind, refused_on, edit @refusals, edit line)
}
