// Opening vacancies, and offering each to the next household in its line.

part of waitlist

// Reports an empty home. It isn't offered until the next call of make_offers.
export fn Village.open_vacancy(edit self, id: VacancyId, kind: Kind, features: [Feature])
    fails Problem {
  claim succeeds
    == (not (old self).is_open(id) and @lines.has(kind) and are_declared(features, @features))
  claim identical(self, Village { ..old self, vacancies: @vacancies })
  claim if succeeds {
    @vacancies
      == old @vacancies
        + [Vacancy { id, kind, features, turned_down_by: [], offer: none, skipped: [] }]
  }

  if @vacancies.any(vacancy => vacancy.id == id) { fail :vacancy_exists }
  if not @lines.has(kind) { fail :unknown_kind }
  @check_features(features)
  @vacancies.push(Vacancy { id, kind, features, turned_down_by: [], skipped: [] })
}

// Replaces a vacancy's features, as when a viewing finds a step that the listing left out. A
// refusal of it is given back if the home now lacks a need that the household had stated by then.
// A household that it now suits, and didn't, may be offered it again. Returns the households of
// both sorts, in the order that they turned it down.
export fn Village.correct_features(
  edit self,
  id: VacancyId,
  features: [Feature],
) -> List<HouseholdId> fails Problem {
  claim succeeds == ((old self).is_open(id) and are_declared(features, @features))
  claim identical(self, Village {
    ..old self,
    lines: @lines,
    vacancies: @vacancies,
    refusals: @refusals,
  })

  claim @vacancies.size == old @vacancies.size
  claim if succeeds {
    every at, before in old @vacancies {
      @vacancies[at]
        == if before.id == id {
          Vacancy { ..before, features, turned_down_by: (old self).refusers_left(before, features) }
        } else {
          before
        }
    }
  }

  // A feature that the listing left out never keeps a household from a home that suits it.
  claim if succeeds {
    every at, before in old @vacancies {
      every household in before.turned_down_by {
        if before.id == id and (old self).is_due_another_offer(household, before, features) {
          not @vacancies[at].turned_down_by.has(household) and result.has(household)
        }
      }
    }
  }

  spec excused = (old @refusals).filter(refusal => refusal.is_excused_by(id, features))
  spec refunded = excused.map(refusal => refusal.household)
  claim if succeeds {
    every before in old @vacancies {
      if before.id == id {
        result == (old self).owed_a_letter(before, features, refunded)
      }
    }
  }

  claim if succeeds {
    every vacancy in old @vacancies {
      if vacancy.id == id {
        is_same_except(@lines, old @lines, vacancy.kind)
          and only_loses(excused, (old @lines)[vacancy.kind], old @refusals, @refusals)
          and only_gives_back(excused, (old @lines)[vacancy.kind], @lines[vacancy.kind])
      }
    }
  }

  @check_features(features)
  at = @find_vacancy(id)
  owed = @refusals.filter(refusal => refusal.is_owed(id, features))

  // This keeps the proof of the result quick.
  prove owed == excused
  given_back = owed.map(refusal => refusal.household)
  (refusers, affected) = @review_refusers(at, features, given_back)
  give_back(owed, edit @refusals, edit @lines[@vacancies[at].kind])
  @vacancies[at].features = features
  @vacancies[at].turned_down_by = refusers
  affected
}

// Returns who still counts as having turned a home down once it has these features, and whom that
// correction affects.
fn Village.review_refusers(
  self,
  at: Int,
  features: [Feature],
  given_back: [HouseholdId],
) -> (List<HouseholdId>, List<HouseholdId>) {
  proved require 0 <= at < @vacancies.size
  claim result.0 == @refusers_left(@vacancies[at], features)
  claim result.1 == @owed_a_letter(@vacancies[at], features, given_back)

  refusers = @vacancies[at].turned_down_by
  var left = List<HouseholdId>(), affected = List<HouseholdId>()
  for done, household in refusers {
    invariant left
      == refusers[..done].filter(id => not @is_due_another_offer(id, @vacancies[at], features))
    invariant affected == refusers[..done].filter(
      id => given_back.has(id) or @is_due_another_offer(id, @vacancies[at], features)
    )

    is_suited = @is_newly_suited(household, at, features)
    if not is_suited { left.push(household) }
    if is_suited or given_back.has(household) { affected.push(household) }
  }

  // A save that was mended by hand may have a refusal whose household isn't among the refusers.
  (left, affected + given_back.filter(household => not refusers.has(household)))
}

// Whether new features would make a home suit a household in its line. One that still has a refusal
// of it doesn't count, since it turned down a home that had all it needed then.
fn Village.is_newly_suited(self, household: HouseholdId, at: Int, features: [Feature]) -> Bool {
  proved require 0 <= at < @vacancies.size
  claim result == @is_due_another_offer(household, @vacancies[at], features)

  vacancy = @vacancies[at]
  details = @households.get(household) else return false
  not vacancy.suits(details)
    and details.unmet_needs(features).is_empty()
    and @lines[vacancy.kind].has(household)
    and not @refusals.any(
      refusal => refusal.vacancy == vacancy.id and refusal.household == household
    )
}

fn Refusal.is_owed(self, id: VacancyId, features: [Feature]) -> Bool {
  @vacancy == id and not @needs.all(need => features.has(need))
}

// Changes a vacancy's kind, so that the next make_offers takes it down that line. Each refusal of
// it that still counts is given back. Returns those households, in the order that they refused.
export fn Village.correct_kind(edit self, id: VacancyId, kind: Kind) -> List<HouseholdId>
    fails Problem {
  claim succeeds
    == ((old @lines).has(kind) and any open in old @vacancies {
      open.id == id and (open.kind == kind or holder_of(open) is none)
    })

  claim identical(self, Village {
    ..old self,
    lines: @lines,
    vacancies: @vacancies,
    refusals: @refusals,
  })

  // Only its kind changes, so it keeps its age among the vacancies.
  claim @vacancies.size == old @vacancies.size
  claim if succeeds {
    every at, before in old @vacancies {
      @vacancies[at] == if before.id == id { Vacancy { ..before, kind } } else { before }
    }
  }

  spec counted = (old @refusals).filter(refusal => refusal.vacancy == id)
  claim if succeeds {
    every open in old @vacancies {
      if open.id == id and open.kind == kind { result.is_empty() and identical(self, old self) }
    }
  }

  claim if succeeds {
    every open in old @vacancies {
      if open.id == id and open.kind != kind {
        result == counted.map(refusal => refusal.household)
          and only_loses(counted, (old @lines)[open.kind], old @refusals, @refusals)
          and is_same_except(@lines, old @lines, open.kind)
          and only_gives_back(counted, (old @lines)[open.kind], @lines[open.kind])
      }
    }
  }

  // Nobody is taken out of any line, or has a refusal that they didn't have.
  claim every name, before in old @lines {
    @lines.get(name) is some(now)
      and (every place in before.places { now.has(place.household) })
      and now.adds_no_refusal_to(before)
  }

  at = @find_vacancy(id)
  if not @lines.has(kind) { fail :unknown_kind }
  if @vacancies[at].kind == kind { return [] }

  // Its holder was chosen from the wrong line, and a correction doesn't take a home from anyone.
  if not @vacancies[at].is_free() { fail :vacancy_held }
  owed = @refusals.filter(refusal => refusal.vacancy == id)
  give_back(owed, edit @refusals, edit @lines[@vacancies[at].kind])
  @vacancies[at].kind = kind
  owed.map(refusal => refusal.household)
}

fn give_back(owed: [Refusal], edit refusals: List<Refusal>, edit line: Line) {
  claim only_gives_back(owed, old line, line) and line.borrows_nothing(old line)
  claim line.adds_no_refusal_to(old line)
  claim only_loses(owed, old line, old refusals, refusals)

  for done, refusal in owed {
    invariant only_gives_back(owed, old line, line) and line.borrows_nothing(old line)
    invariant line.suspends_nobody_new(old line)
    invariant untouched(owed, old line, refusals) == untouched(owed, old line, old refusals)
    invariant every kept in refusals { (old refusals).has(kept) and not owed[..done].has(kept) }

    // An edited save may owe one household two, and giving back the first may wipe the second.
    if not refusals.has(refusal) { continue }
    spec before = line
    later = refusal.later_that_day(refusals, line)
    proof same_untouched(owed, refusal, old line, refusals)
    refusals.retain(other => other != refusal)
    proof same_untouched(owed, refusal, old line, refusals)
    if line.give_back(refusal.household, refusal.refused_on, later) is some(wiped) {
      wipe(edit refusals, refusal.household, refusal.kind, wiped)
      proof same_untouched(owed, refusal, old line, refusals)
    }

    proof same_bystanders(owed, refusal, before.places)
    proof same_bystanders(owed, refusal, line.places)
  }
}

// Returns how many refusals the household made after this one, on the same day and in that line.
// If an older save can't show that, this one is taken to be the last.
fn Refusal.later_that_day(self, refusals: [Refusal], line: Line) -> Int {
  proved require refusals.has(self)
  claim result == 0 or 0 < result < line.refusal_count(@household, @refused_on)

  that_day = refusals.filter(other => other.is_on(@household, @kind, @refused_on))
  at = that_day.find(self) else never
  unrecorded = line.refusal_count(@household, @refused_on) - that_day.size
  if unrecorded == 0 or (unrecorded > 0 and @shows_order) { that_day.size - 1 - at } else { 0 }
}

// Leaving out a household that made one of the refusals doesn't change who the bystanders are.
proof fn same_bystanders(refusals: [Refusal], refusal: Refusal, places: [Place]) {
  require refusals.has(refusal)
  claim bystanders(refusals, places.filter(place => place.household != refusal.household))
    == bystanders(refusals, places)

  if places.size > 0 {
    same_bystanders(refusals, refusal, places[..places.size - 1])
  }
}

// Leaving out an owed refusal, or any that it may wipe, doesn't change which are untouched.
proof fn same_untouched(owed: [Refusal], refusal: Refusal, line: Line, refusals: [Refusal]) {
  require owed.has(refusal)
  claim untouched(owed, line, refusals.filter(other => other != refusal))
    == untouched(owed, line, refusals)
  claim if line.has_suspended(refusal.household) {
    untouched(owed, line, of_others(refusals, refusal.household, refusal.kind))
      == untouched(owed, line, refusals)
  }

  if refusals.size > 0 {
    same_untouched(owed, refusal, line, refusals[..refusals.size - 1])
  }
}

// Takes a home off the market. An offer or a reservation of it ends, at no cost to the household.
export fn Village.withdraw_vacancy(edit self, id: VacancyId) fails Problem {
  claim succeeds == (old self).is_open(id)
  claim identical(self, Village { ..old self, vacancies: @vacancies, refusals: @refusals })

  claim every at, before in old @vacancies {
    if before.id == id { @vacancies == (old @vacancies).without(at) }
  }

  claim if succeeds { @refusals == once_closed(id, old @refusals) }

  @close_vacancy(@find_vacancy(id))
}

fn Village.close_vacancy(edit self, at: Int) {
  proved require 0 <= at < @vacancies.size
  claim @refusals == once_closed((old @vacancies)[at].id, old @refusals)

  closed = @vacancies.remove(at)
  for edit refusal in @refusals {
    if refusal.vacancy == closed.id { refusal.vacancy = none }
  }
}

// Returns every open vacancy, oldest first.
export fn Village.open_vacancies(self) -> List<Vacancy> {
  claim result == @vacancies

  @vacancies
}

// Offers each vacancy that isn't on offer or reserved to the most senior eligible household, oldest
// vacancy first. A home waits instead if it suits a household whose only obstacle is an offer that
// doesn't. Returns those vacancies, including any that wait or that nobody could be offered.
export fn Village.make_offers(edit self, today: Date) -> List<Vacancy> fails Problem {
  claim identical(self, Village { ..old self, vacancies: @vacancies })
  claim fails == (today.plus_days(@policy.reply_days) is none)
  claim @vacancies.size == old @vacancies.size
  claim if succeeds {
    every at, before in old @vacancies {
      if before.is_free() {
        is_same_home(@vacancies[at], before)
          and @is_fair(@vacancies[at], today)
          and @has_true_terms(@vacancies[at], today)
      } else {
        @vacancies[at] == before
      }
    }
  }

  // An offer that doesn't suit a household never sends a home that does to someone junior.
  claim if succeeds {
    every at, before in old @vacancies {
      if before.is_free() { not @goes_to_a_junior(@vacancies[at], today) }
    }
  }

  // The oldest is served first: nobody is skipped or waited for because of an offer of a newer one
  // from the same call.
  claim if succeeds {
    every at, before in old @vacancies {
      every newer in at + 1..@vacancies.size {
        if before.is_free() and (old @vacancies)[newer].is_free() {
          (every skip in @vacancies[at].skipped {
            skip.reason != :holds_offer(@vacancies[newer].id)
          })
            and if @vacancies[at].waiting_for is some(awaited) {
              not @vacancies[newer].is_held_by(awaited)
            }
        }
      }
    }
  }

  claim if succeeds {
    every vacancy in result { @vacancies.has(vacancy) }
  }

  claim if succeeds {
    result.map(vacancy => vacancy.id)
      == (old @vacancies).filter(vacancy => vacancy.is_free()).map(vacancy => vacancy.id)
  }

  claim if succeeds {
    result.size == (old @vacancies).count(vacancy => vacancy.is_free())
  }

  reply_by = today.plus_days(@policy.reply_days) else fail :date_out_of_range
  var considered = List<Vacancy>()
  for at in 0..@vacancies.size {
    if not @vacancies[at].is_free() { continue }
    vacancy = @offered(@vacancies[at], today, reply_by)

    // Newer free vacancies have no offer yet, so they can't be why anyone was skipped.
    prove every newer in at + 1..@vacancies.size {
      if @vacancies[newer].is_free() {
        every skip in vacancy.skipped { skip.reason != :holds_offer(@vacancies[newer].id) }
      }
    }

    considered.push(vacancy)
    @vacancies[at] = vacancy
  }

  prove every vacancy in @vacancies {
    if @is_fair(vacancy, today) { not @goes_to_a_junior(vacancy, today) }
  } by {
    fair_offer_spares_seniors(self, vacancy, today)
  }

  considered
}

// Everyone ahead of a fair offer has a true reason to be skipped, and one that's held back has
// none.
proof fn fair_offer_spares_seniors(village: Village, vacancy: Vacancy, today: Date) {
  claim if village.is_fair(vacancy, today) { not village.goes_to_a_junior(vacancy, today) }
}

// Goes down a vacancy's line, and returns the vacancy with the outcome filled in.
fn Village.offered(self, vacancy: Vacancy, today: Date, reply_by: Date) -> Vacancy {
  proved require @vacancies.has(vacancy) and vacancy.is_free()
  proved require today.plus_days(@policy.reply_days) == reply_by
  claim is_same_home(result, vacancy) and @is_fair(result, today) and @has_true_terms(result, today)
  claim if result.offer is some(offer) {
    result.waiting_for is none
      and every other in @vacancies { not other.is_held_by(offer.household) }
  }

  claim if result.waiting_for is some(awaited) {
    any other in @vacancies { other.offer?.household == awaited }
  }

  var skipped = List<Skip>()
  for place in @lines[vacancy.kind].places {
    household = @households[place.household]
    reason: SkipReason = vacancy.obstacle(place, household, @policy, today) else {
      held = @find_held(place.household) else {
        unmet_needs = household.unmet_needs(vacancy.features)
        offer = Offer { household: place.household, made_on: today, reply_by, unmet_needs }
        return Vacancy { ..vacancy, offer, waiting_for: none, skipped }
      }

      if @vacancies[held].reservation is not none {
        :has_reserved(@vacancies[held].id)
      } else if vacancy.suits(household) and not @vacancies[held].suits(household) {
        return Vacancy { ..vacancy, waiting_for: place.household, skipped }
      } else {
        :holds_offer(@vacancies[held].id)
      }
    }

    skipped.push(Skip { household: place.household, reason })
  }

  Vacancy { ..vacancy, waiting_for: none, skipped }
}

// Returns the position of the vacancy that's on offer to a household, or reserved by it.
fn Village.find_held(self, household: HouseholdId) -> Int? {
  @vacancies.find_where(vacancy => vacancy.is_held_by(household))
}

fn Village.find_vacancy(self, id: VacancyId) -> Int fails Problem {
  @vacancies.find_where(vacancy => vacancy.id == id) else fail :unknown_vacancy
}
