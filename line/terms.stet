// The terms that claims use about a line. They mustn't call the code that they judge.

part of line

// The places of everyone else, in the same order.
pub spec fn Line.without(self, household: HouseholdId) -> [Place] {
  @places.filter(place => place.household != household)
}

pub spec fn Line.is_new(self) -> Bool { @places.is_empty() and @former.is_empty() }

// Whether each place here, present or former, is one that its household held in the line before,
// with at least as much seniority.
pub spec fn Line.borrows_nothing(self, before: Line) -> Bool {
  (every place in @places { before.has_held(place) })
    and every former in @former { before.has_held(former.place) }
}

spec fn Line.has_held(self, place: Place) -> Bool {
  (any held in @places {
    held.household == place.household and held.since <= place.since
  })
    or any former in @former {
      former.place.household == place.household and former.place.since <= place.since
    }
}

// Whether a household has a counted refusal of this day, even one that a penalty has used up.
pub spec fn Line.is_on_record(self, household: HouseholdId, refused_on: Date) -> Bool {
  (any place in @places {
    place.household == household and place.refusals.has(refused_on)
  })
    or any former in @former {
      former.place.household == household and former.place.refusals.has(refused_on)
    }
}

// How many counted refusals of this day a household has, with those that a penalty has used up.
pub spec fn Line.times_on_record(self, household: HouseholdId, day: Date) -> Int {
  times_in_present(@places, household, day) + times_in_former(@former, household, day)
}

spec fn times_in_present(places: [Place], household: HouseholdId, day: Date) -> Int {
  places.sum(place => times_in(place, household, day))
}

spec fn times_in_former(formers: [FormerPlace], household: HouseholdId, day: Date) -> Int {
  formers.sum(former => times_in(former.place, household, day))
}

spec fn times_in(place: Place, household: HouseholdId, day: Date) -> Int {
  claim result >= 0

  if place.household == household { times_on(place.refusals, day) } else { 0 }
}

spec fn times_on(days: [Date], day: Date) -> Int { days.count(other => other == day) }

// Whether nobody has more refusals of any day on record than they had in the line before.
pub spec fn Line.adds_no_refusal_to(self, before: Line) -> Bool {
  every household: HouseholdId {
    every day: Date {
      @times_on_record(household, day) <= before.times_on_record(household, day)
    }
  }
}

// Whether the line shows that a household has had a suspension.
pub spec fn Line.has_suspended(self, household: HouseholdId) -> Bool {
  (any place in @places {
    place.household == household and place.suspended_until is not none
  })
    or any former in @former {
      former.place.household == household
        and (former.brought_suspension or former.place.suspended_until is not none)
    }
}

// Whether the line shows no suspension of a household that had none in the line before.
pub spec fn Line.suspends_nobody_new(self, before: Line) -> Bool {
  every household: HouseholdId {
    before.has_suspended(household) or not @has_suspended(household)
  }
}

// Whether one more refusal would bring a household to the limit.
pub spec fn Line.is_last_chance(self, household: HouseholdId, policy: Policy) -> Bool {
  any place in @places {
    place.household == household and place.refusals.size + 1 >= policy.refusal_limit
  }
}

// Whether two lines differ only in their counts of refusals.
pub spec fn Line.has_standing_of(self, other: Line) -> Bool {
  @places.size == other.places.size and every i in 0..@places.size {
    @places[i].household == other.places[i].household
      and @places[i].since == other.places[i].since
      and @places[i].suspended_until == other.places[i].suspended_until
  }
}

// Whether a household is nearer the front of this line than it was before.
pub spec fn Line.has_moved_up(self, household: HouseholdId, before: Line) -> Bool {
  any was_at, was in before.places {
    was.household == household
      and any at, place in @places { place.household == household and at < was_at }
  }
}

// Whether a household is further from the front of this line than it was before.
pub spec fn Line.has_moved_down(self, household: HouseholdId, before: Line) -> Bool {
  before.has_moved_up(household, self)
}

// Whether everyone who was in the line before still is, with at least as much seniority.
pub spec fn Line.takes_nothing_from(self, before: Line) -> Bool {
  every was in before.places {
    any place in @places {
      place.household == was.household and place.since <= was.since
    }
  }
}

// The penalty that a household's next refusal brings.
pub spec fn Line.penalty_due(self, household: HouseholdId, policy: Policy) -> Penalty {
  if @is_last_chance(household, policy) { policy.penalty } else { :no_penalty }
}

// Whether a penalty that's given on this day ends by the year 9999. Nothing else can stop one.
pub spec fn can_give(penalty: Penalty, refused_on: Date) -> Bool {
  if penalty is :suspension(days) { refused_on.plus_days(days) is not none } else { true }
}

// Whether a household has a fresh place with this date, behind everyone with that date or an
// earlier one, and ahead of the rest.
spec fn Line.is_last_of_day(self, household: HouseholdId, since: Date) -> Bool {
  any at, place in @places {
    place == Place { household, since, refusals: [], suspended_until: none }
      and every position, other in @places { (position <= at) == (other.since <= since) }
  }
}

// Whether this line and outcome are just what a counted refusal with that penalty leaves.
pub spec fn Line.follows_refusal(
  self,
  before: Line,
  household: HouseholdId,
  penalty: Penalty,
  refused_on: Date,
  outcome: Outcome,
) -> Bool {
  match penalty {
    :no_penalty => outcome is :counted
      and @has_standing_of(before)
      and every at, place in before.places {
        @places[at].refusals
          == if place.household == household {
            place.refusals + [refused_on]
          } else {
            place.refusals
          }
      }
    :back_of_line => outcome is :moved_to_back
      and @without(household) == before.without(household)
      and every was in before.places {
        if was.household == household { @is_last_of_day(household, max(refused_on, was.since)) }
      }
    :removal => outcome is :removed_from_line and @places == before.without(household)
    :suspension(days) => outcome is :suspended_until(end)
      and refused_on.plus_days(days) == end
      and @places.size == before.places.size
      and every at, place in before.places {
        @places[at]
          == if place.household == household {
            Place { ..place, refusals: [], suspended_until: end }
          } else {
            place
          }
      }
  }
}

// Whether a mark points to one of a household's refusals.
pub spec fn Line.is_mark_of(self, household: HouseholdId, mark: Mark) -> Bool {
  match mark.spot {
    :present(at) => 0 <= at < @places.size
      and @places[at].household == household
      and 0 <= mark.which < @places[at].refusals.size
    :former(at) => 0 <= at < @former.size
      and @former[at].place.household == household
      and 0 <= mark.which < @former[at].place.refusals.size
  }
}
