// What happens when a household gives its answer about a home that it holds, or doesn't.

part of waitlist

// Reports that a household has taken a home that it was offered or had reserved. The vacancy
// closes, and the household leaves the list.
export fn Village.accept(edit self, vacancy: VacancyId, household: HouseholdId) fails Problem {
  claim succeeds == (old self).is_holder(vacancy, household)
  claim if succeeds {
    @has_only_lost(household, old self) and not @is_open(vacancy)
  }

  claim if succeeds {
    every at, before in old @vacancies {
      if before.id == vacancy { @vacancies == (old @vacancies).without(at) }
    }
  }

  claim if succeeds {
    @refusals
      == once_closed(vacancy, old @refusals).filter(refusal => refusal.household != household)
  }

  (at, _) = @find_hold(vacancy, household)
  @close_vacancy(at)
  @remove_household(household)
}

// Reports that a household has turned a home down, or backed out of its reservation. The next call
// of make_offers passes it on. The date is the reply's own, which may be long past.
export fn Village.decline(
  edit self,
  vacancy: VacancyId,
  household: HouseholdId,
  declined_on: Date,
) -> Outcome fails Problem {
  claim succeeds == any open in old @vacancies {
    open.id == vacancy
      and holder_of(open) == household
      and is_held_on(open, declined_on)
      and (old self).can_pass_on(open, declined_on, is_silent: false)
  }

  claim if succeeds {
    every open in old @vacancies {
      if open.id == vacancy {
        @follows_turning_down(old self, open, declined_on, result, is_silent: false)
      }
    }
  }

  // A home that lacks a need can always be turned down, even once it's reserved.
  claim every open in old @vacancies {
    if open.id == vacancy
        and holder_of(open) == household
        and is_held_on(open, declined_on)
        and (old self).is_excused(open) {
      succeeds
    }
  }

  (at, hold) = @find_hold(vacancy, household)
  if declined_on < hold.first_day { fail :date_out_of_order }
  @pass_on(at, hold, declined_on, is_silent: false)
}

// Ends an offer or a reservation that is past its last day. Until then, a late reply is still
// taken. The date is the lapse's own, which may be long past.
export fn Village.lapse(
  edit self,
  vacancy: VacancyId,
  household: HouseholdId,
  lapsed_on: Date,
) -> Outcome fails Problem {
  claim succeeds == any open in old @vacancies {
    open.id == vacancy
      and holder_of(open) == household
      and is_overdue(open, lapsed_on)
      and (old self).can_pass_on(open, lapsed_on, is_silent: true)
  }

  claim if succeeds {
    every open in old @vacancies {
      if open.id == vacancy {
        @follows_turning_down(old self, open, lapsed_on, result, is_silent: true)
      }
    }
  }

  (at, hold) = @find_hold(vacancy, household)
  if lapsed_on <= hold.last_day { fail :not_overdue }
  @pass_on(at, hold, lapsed_on, is_silent: true)
}

// Frees a home that its holder has declined or let lapse, and counts that unless it's excused.
fn Village.pass_on(edit self, at: Int, hold: Hold, replied_on: Date, is_silent: Bool) -> Outcome
    fails Problem {
  proved require 0 <= at < @vacancies.size and @vacancies[at].hold() == hold
  spec open = (old @vacancies)[at]
  claim succeeds == (old self).can_pass_on(open, replied_on, is_silent)
  claim if succeeds {
    @follows_turning_down(old self, open, replied_on, result, is_silent)
  }

  claim if fails { identical(self, old self) }
  claim @borrows_nothing(old self) and @adds_no_seniority_to(old self)

  kind = @vacancies[at].kind
  unmet_now = @households[hold.household].unmet_needs(@vacancies[at].features)
  outcome: Outcome = if not hold.unmet_needs.is_empty() or not unmet_now.is_empty() {
    :excused_unmet_need
  } else if is_silent and not @policy.silence_counts {
    :excused_silence
  } else {
    cost = @lines[kind].count_refusal(hold.household, @policy, replied_on)

    // The holders of other homes are still in the line.
    prove every place in (old @lines)[kind].places {
      place.household == hold.household or @lines[kind].has(place.household)
    }

    @refusals.push(Refusal {
      vacancy: @vacancies[at].id,
      kind,
      household: hold.household,
      refused_on: replied_on,
      needs: @households[hold.household].needs,
      shows_order: true,
    })

    cost
  }

  @vacancies[at].turned_down_by.push(hold.household)
  @vacancies[at].release()
  outcome
}

// Finds a vacancy that the household holds, with the terms. A reply names its household, so one
// that's repeated or stale can't answer someone else's offer.
fn Village.find_hold(self, vacancy: VacancyId, household: HouseholdId) -> (Int, Hold)
    fails Problem {
  at = @find_vacancy(vacancy)
  hold = @vacancies[at].hold() else fail :no_such_offer
  if hold.household != household { fail :no_such_offer }
  (at, hold)
}
