// Opening vacancies, and offering each to the next household in its line.

part of waitlist

// Reports an empty home. It isn't offered until the next call of make_offers.
export fn Village.open_vacancy(edit self, id: VacancyId, kind: Kind, features: [Feature])
    fails Problem {
  claim succeeds
    == (not (old self).is_open(id) and @lines.has(kind) and are_declared(features, @features))
  claim identical(self, Village { ..old self, vacancies: @vacancies })
  claim if succeeds {
    @vacancies
      == old @vacancies
        + [Vacancy { id, kind, features, turned_down_by: [], offer: none, skipped: [] }]
  }

  if @vacancies.any(vacancy => vacancy.id == id) { fail :vacancy_exists }
  if not @lines.has(kind) { fail :unknown_kind }
  @check_features(features)
  @vacancies.push(Vacancy { id, kind, features, turned_down_by: [], skipped: [] })
}

// Takes a home off the market. An offer or a reservation of it ends, at no cost to the household.
export fn Village.withdraw_vacancy(edit self, id: VacancyId) fails Problem {
  claim succeeds == (old self).is_open(id)
  claim identical(self, Village { ..old self, vacancies: @vacancies, refusals: @refusals })

  claim every at, before in old @vacancies {
    if before.id == id { @vacancies == (old @vacancies).without(at) }
  }

  claim if succeeds { @refusals == once_closed(id, old @refusals) }

  @close_vacancy(@find_vacancy(id))
}

fn Village.close_vacancy(edit self, at: Int) {
  proved require 0 <= at < @vacancies.size
  claim @refusals == once_closed((old @vacancies)[at].id, old @refusals)

  closed = @vacancies.remove(at)
  for edit refusal in @refusals {
    if refusal.vacancy == closed.id { refusal.vacancy = none }
  }
}

// Returns every open vacancy, oldest first.
export fn Village.open_vacancies(self) -> List<Vacancy> {
  claim result == @vacancies

  @vacancies
}

// Offers each vacancy that isn't on offer or reserved to the most senior eligible household, oldest
// vacancy first. A home waits instead if it suits a household whose only obstacle is an offer that
// doesn't. Returns those vacancies, including any that wait or that nobody could be offered.
export fn Village.make_offers(edit self, today: Date) -> List<Vacancy> fails Problem {
  claim identical(self, Village { ..old self, vacancies: @vacancies })
  claim fails == (today.plus_days(@policy.reply_days) is none)
  claim @vacancies.size == old @vacancies.size
  claim if succeeds {
    every at, before in old @vacancies {
      if before.is_free() {
        is_same_home(@vacancies[at], before)
          and @is_fair(@vacancies[at], today)
          and @has_true_terms(@vacancies[at], today)
      } else {
        @vacancies[at] == before
      }
    }
  }

  // An offer that doesn't suit a household never sends a home that does to someone junior.
  claim if succeeds {
    every at, before in old @vacancies {
      if before.is_free() { not @goes_to_a_junior(@vacancies[at], today) }
    }
  }

  // The oldest is served first: nobody is skipped or waited for because of an offer of a newer one
  // from the same call.
  claim if succeeds {
    every at, before in old @vacancies {
      every newer in at + 1..@vacancies.size {
        if before.is_free() and (old @vacancies)[newer].is_free() {
          (every skip in @vacancies[at].skipped {
            skip.reason != :holds_offer(@vacancies[newer].id)
          })
            and if @vacancies[at].waiting_for is some(awaited) {
              not @vacancies[newer].is_held_by(awaited)
            }
        }
      }
    }
  }

  claim if succeeds {
    every vacancy in result { @vacancies.has(vacancy) }
  }

  claim if succeeds {
    result.map(vacancy => vacancy.id)
      == (old @vacancies).filter(vacancy => vacancy.is_free()).map(vacancy => vacancy.id)
  }

  reply_by = today.plus_days(@policy.reply_days) else fail :date_out_of_range
  var considered = List<Vacancy>()
  for at in 0..@vacancies.size {
    if not @vacancies[at].is_free() { continue }
    vacancy = @offered(@vacancies[at], today, reply_by)

    // Newer free vacancies have no offer yet, so they can't be why anyone was skipped.
    prove every newer in at + 1..@vacancies.size {
      if @vacancies[newer].is_free() {
        every skip in vacancy.skipped { skip.reason != :holds_offer(@vacancies[newer].id) }
      }
    }

    considered.push(vacancy)
    @vacancies[at] = vacancy
  }

  prove every vacancy in @vacancies {
    if @is_fair(vacancy, today) { not @goes_to_a_junior(vacancy, today) }
  } by {
    fair_offer_spares_seniors(self, vacancy, today)
  }

  considered
}

// Everyone ahead of a fair offer has a true reason to be skipped, and one that's held back has
// none.
proof fn fair_offer_spares_seniors(village: Village, vacancy: Vacancy, today: Date) {
  claim if village.is_fair(vacancy, today) { not village.goes_to_a_junior(vacancy, today) }
}

// Goes down a vacancy's line, and returns the vacancy with the outcome filled in.
fn Village.offered(self, vacancy: Vacancy, today: Date, reply_by: Date) -> Vacancy {
  proved require @vacancies.has(vacancy) and vacancy.is_free()
  proved require today.plus_days(@policy.reply_days) == reply_by
  claim is_same_home(result, vacancy) and @is_fair(result, today) and @has_true_terms(result, today)
  claim if result.offer is some(offer) {
    result.waiting_for is none
      and every other in @vacancies { not other.is_held_by(offer.household) }
  }

  claim if result.waiting_for is some(awaited) {
    any other in @vacancies { other.offer?.household == awaited }
  }

  var skipped = List<Skip>()
  for place in @lines[vacancy.kind].places {
    household = @households[place.household]
    reason: SkipReason = vacancy.obstacle(place, household, @policy, today) else {
      held = @find_home_held_by(place.household) else {
        unmet_needs = household.unmet_needs(vacancy.features)
        offer = Offer { household: place.household, made_on: today, reply_by, unmet_needs }
        return Vacancy { ..vacancy, offer, waiting_for: none, skipped }
      }

      if @vacancies[held].reservation is not none {
        :has_reserved(@vacancies[held].id)
      } else if vacancy.suits(household) and not @vacancies[held].suits(household) {
        return Vacancy { ..vacancy, waiting_for: place.household, skipped }
      } else {
        :holds_offer(@vacancies[held].id)
      }
    }

    skipped.push(Skip { household: place.household, reason })
  }

  Vacancy { ..vacancy, waiting_for: none, skipped }
}

// Returns the position of the vacancy that's on offer to a household, or reserved by it.
fn Village.find_home_held_by(self, household: HouseholdId) -> Int? {
  @vacancies.find_where(vacancy => vacancy.is_held_by(household))
}

fn Village.find_vacancy(self, id: VacancyId) -> Int fails Problem {
  @vacancies.find_where(vacancy => vacancy.id == id) else fail :unknown_vacancy
}
