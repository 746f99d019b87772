// The stage between an offer and its acceptance, while the household's sale goes through.

part of waitlist

// Reserves a home for the holder of its offer, in place of that offer. Any home that was waiting
// for the household stops waiting.
export fn Village.reserve(
  edit self,
  vacancy: VacancyId,
  household: HouseholdId,
  today: Date,
  complete_by: Date,
) fails Problem {
  claim succeeds == any open in old @vacancies {
    open.id == vacancy
      and open.offer is some(made)
      and made.household == household
      and made.made_on <= today
      and today <= complete_by
  }

  claim identical(self, Village { ..old self, vacancies: @vacancies })
  claim @vacancies.size == old @vacancies.size
  claim if succeeds {
    every at, before in old @vacancies {
      @vacancies[at]
        == if before.id == vacancy and before.offer is some(made) {
          Vacancy {
            ..before,
            offer: none,
            reservation: Reservation {
              household,
              reserved_on: today,
              complete_by,
              unmet_needs: made.unmet_needs,
            },
          }
        } else if before.waiting_for == household {
          Vacancy { ..before, waiting_for: none, skipped: [] }
        } else {
          before
        }
    }
  }

  (at, _) = @find_hold(vacancy, household)
  offer = @vacancies[at].offer else fail :already_reserved
  if today < offer.made_on { fail :date_out_of_order }
  if complete_by < today { fail :last_day_too_early }

  for edit other in @vacancies {
    if other.waiting_for == household {
      other.waiting_for = none
      other.skipped = []
    }
  }

  @vacancies[at].offer = none
  @vacancies[at].reservation = Reservation {
    household,
    reserved_on: today,
    complete_by,
    unmet_needs: offer.unmet_needs,
  }
}

// Moves the last day for completing a sale, either way.
export fn Village.move_last_day(
  edit self,
  vacancy: VacancyId,
  household: HouseholdId,
  complete_by: Date,
) fails Problem {
  claim succeeds == any open in old @vacancies {
    open.id == vacancy
      and open.reservation is some(made)
      and made.household == household
      and made.reserved_on <= complete_by
  }

  claim identical(self, Village { ..old self, vacancies: @vacancies })
  claim @vacancies.size == old @vacancies.size
  claim if succeeds {
    every at, before in old @vacancies {
      @vacancies[at]
        == if before.id == vacancy and before.reservation is some(made) {
          Vacancy { ..before, reservation: Reservation { ..made, complete_by } }
        } else {
          before
        }
    }
  }

  (at, reservation) = @find_reserved(vacancy, household)
  if complete_by < reservation.reserved_on { fail :last_day_too_early }
  @vacancies[at].reservation = Reservation { ..reservation, complete_by }
}

// Reports that a sale has failed, through no fault of the household's. That costs nothing, and the
// home is free again. The household can't buy for now, so it's paused until it resumes.
export fn Village.fall_through(edit self, vacancy: VacancyId, household: HouseholdId)
    fails Problem {
  claim succeeds == any open in old @vacancies {
    open.id == vacancy and open.reservation?.household == household
  }

  claim identical(self, Village { ..old self, households: @households, vacancies: @vacancies })
  claim is_same_except(@households, old @households, household)
  claim if succeeds {
    @households.get(household)
      == Household { ..(old @households)[household], availability: :paused }
  }

  claim @vacancies.size == old @vacancies.size
  claim if succeeds {
    every at, before in old @vacancies {
      @vacancies[at]
        == if before.id == vacancy {
          Vacancy { ..before, reservation: none, skipped: [] }
        } else {
          before
        }
    }
  }

  (at, _) = @find_reserved(vacancy, household)
  @households[household].availability = :paused
  @vacancies[at].release()
}

fn Village.find_reserved(self, vacancy: VacancyId, household: HouseholdId) -> (Int, Reservation)
    fails Problem {
  at = @find_vacancy(vacancy)
  reservation = @vacancies[at].reservation else fail :no_such_reservation
  if reservation.household != household { fail :no_such_reservation }
  (at, reservation)
}
