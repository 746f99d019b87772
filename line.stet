// The households that are waiting for one kind of home.

part line/penalties, line/undoing, line/terms, proofs/undoing

import json { Json }
import time { Date }
import ./names { HouseholdId }
import ./policy { Outcome, Penalty, Policy }
import ./problem { Problem }

// A household's place in one line.
pub data Place {
  household: HouseholdId,
  // The day from which its seniority counts.
  since: Date,
  // The days of the refusals that have been counted in this line since its last penalty.
  refusals: List<Date>,
  // The day on which its latest suspension ends, or ended.
  suspended_until: Date? = none,
}

pub type Line {
  // The most senior household comes first. Ties on a day stay in the order they were reported.
  pub readonly places: List<Place>,
  // These let a penalty be undone. Those of one day are in the order that they would stand in, and
  // those of one household are in the order of its penalties.
  former: List<FormerPlace> = [],
}
  // allow(slow-guard): a line holds thousands at most, and is only tested when it's loaded.
  claim every i in 0..@places.size {
    every j in 0..i {
      @places[j].household != @places[i].household and @places[j].since <= @places[i].since
    }
  }
  claim every former in @former { 0 <= former.ahead <= @places.size }

pub Line is Json { omits_defaults = true }

pub fn Line.new() -> Line { Line { places: [] } }

pub fn Line.has(self, household: HouseholdId) -> Bool {
  claim result == @places.map(place => place.household).has(household)

  @places.any(place => place.household == household)
}

pub fn Line.join(edit self, household: HouseholdId, today: Date) fails Problem {
  proved require not @has(household)
  claim fails == (old @places).any(place => today < place.since)
  claim @places
    == if succeeds {
      old @places + [Place { household, since: today, refusals: [] }]
    } else {
      old @places
    }

  // An earlier date would put a newcomer ahead of a household that's already waiting.
  if @places.last() is some(last) and today < last.since { fail :date_out_of_order }
  @enter(household, today)
}

// Gives a household a place behind everyone with that date or an earlier one.
fn Line.enter(edit self, household: HouseholdId, since: Date) {
  proved require not @has(household)
  claim @without(household) == old @places and @is_last_of_day(household, since)

  at = @places.partition_point(place => place.since <= since)
  @places.insert(at, Place { household, since, refusals: [] })
  for edit former in @former {
    if since < former.place.since { former.ahead += 1 }
  }
}

// Takes a household out for good, so that undoing a penalty can't bring it back.
pub fn Line.leave(edit self, household: HouseholdId) {
  claim @places == (old self).without(household)
  claim @borrows_nothing(old self)

  @step_out(household)
  @former.retain(former => former.place.household != household)
}

fn Line.step_out(edit self, household: HouseholdId) {
  claim @places == (old self).without(household)
  claim @places.size >= old @places.size - 1
  claim every other: HouseholdId {
    every day: Date {
      times_in_present(@places, other, day)
        == if other == household { 0 } else { times_in_present(old @places, other, day) }
    }
  }

  claim every other: HouseholdId {
    every day: Date {
      times_in_former(@former, other, day) == times_in_former(old @former, other, day)
    }
  }

  at = @places.find_where(place => place.household == household) else return
  @places.retain(place => place.household != household)
  for edit former in @former {
    if former.ahead > at { former.ahead -= 1 }
  }
}
