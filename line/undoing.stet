// Taking a refusal off a household's count, and undoing the penalties since.

part of line

// A place as it was before a penalty, with all the refusals that brought the penalty.
data FormerPlace {
  place: Place,
  // How many of the line's present places would be ahead of it.
  ahead: Int,
  // Whether the penalty was a suspension. An older save only shows that in the next place.
  brought_suspension: Bool = false,
}

FormerPlace is Json { omits_defaults = true }

// A refusal that had helped to bring a suspension, which has been undone.
pub data Wiped {
  refused_on: Date,
  // How many of the household's later refusals of that day still count.
  later: Int,
}

// Where a counted refusal is kept: the position of its place, and then its own in that place.
type Spot = present(Int, Int) | former(Int, Int)

// How many counted refusals of this day a household has, with those that a penalty has used up.
pub fn Line.refusal_count(self, household: HouseholdId, day: Date) -> Int {
  @find_refusals(household, day).size
}

// Finds a household's counted refusals of one day, in the order that they were reported.
fn Line.find_refusals(self, household: HouseholdId, day: Date) -> List<Spot> {
  claim result.is_empty() == not @is_on_record(household, day)
  claim every spot in result { @is_spot_of(household, spot) }

  var spots = List<Spot>()
  for at, former in @former {
    if former.place.household == household {
      spots += positions_of(day, former.place.refusals).map(which => Spot.former(at, which))
    }
  }

  at = @places.find_where(place => place.household == household) else return spots
  spots + positions_of(day, @places[at].refusals).map(which => Spot.present(at, which))
}

fn positions_of(day: Date, days: [Date]) -> List<Int> {
  claim result.is_empty() == not days.has(day)
  claim every at in result { 0 <= at < days.size }

  List.filled_by(days.size, at => at).filter(at => days[at] == day)
}

// Takes one refusal off a household's count, which is the one that has `later` more of that day
// after it. If it helped to bring a penalty, that and every penalty since are undone. Returns the
// other refusals that this wipes, newest first, or none if it has no refusal of that day.
pub fn Line.give_back(
  edit self,
  household: HouseholdId,
  refused_on: Date,
  later: Int,
) -> List<Wiped>? {
  proved require later == 0 or 0 < later < @refusal_count(household, refused_on)
  claim (result is not none) == (old self).is_on_record(household, refused_on)
  claim if result is some(wiped) {
    @has(household) and (wiped.is_empty() or (old self).has_suspended(household))
  } else {
    self == old self
  }

  claim @without(household) == (old self).without(household)
  claim @borrows_nothing(old self)
  claim @adds_no_refusal_to(old self)
  claim @suspends_nobody_new(old self)
  claim not @has_moved_down(household, old self) and @takes_nothing_from(old self)

  spots = @find_refusals(household, refused_on)
  if spots.is_empty() { return none }
  match spots[spots.size - 1 - later] {
    :present(at, which) => {
      strike(edit @places[at].refusals, which)
      List<Wiped>()
    }
    :former(undone, which) => {
      strike(edit @former[undone].place.refusals, which)
      @undo_penalties(undone)
    }
  }
}

fn strike(edit refusals: List<Date>, which: Int) {
  proved require 0 <= which < refusals.size
  claim every day: Date { times_on(refusals, day) <= times_on(old refusals, day) }

  refusals.remove(which)
}

// Returns a household to one of its former places. Returns the refusals that this wipes.
fn Line.undo_penalties(edit self, undone: Int) -> List<Wiped> {
  proved require 0 <= undone < @former.size
  spec returning = (old @former)[undone].place.household
  claim @has(returning) and @without(returning) == (old self).without(returning)
  claim result.is_empty() or (old self).has_suspended(returning)
  claim @borrows_nothing(old self)
  claim @adds_no_refusal_to(old self)
  claim @suspends_nobody_new(old self)
  claim not @has_moved_down(returning, old self) and @takes_nothing_from(old self)

  household = @former[undone].place.household
  (refusals, wiped) = @recount(household, undone)
  newer = @former.split_off(undone + 1)
  @former[undone].place.refusals = refusals
  spec merged = @former[undone]
  @former += newer.filter(former => former.place.household != household)
  proof merging_adds_no_refusal(old self, undone, merged, @former)

  // This keeps the proof quick: so far, only refusals have changed and former places have gone.
  prove @borrows_nothing(old self)
  @return_to(undone)
  wiped
}

// Goes back through a household's places as far as a former one. Returns the refusals that count
// once those penalties are undone, and the ones that are wiped because they brought a suspension.
fn Line.recount(self, household: HouseholdId, undone: Int) -> (List<Date>, List<Wiped>) {
  proved require 0 <= undone < @former.size
  claim result.1.is_empty() or @has_suspended(household)
  claim every day: Date {
    times_on(result.0, day)
      <= times_in_former(@former[undone..], household, day)
        + times_in_present(@places, household, day)
  }

  var refusals = List<Date>(), wiped = List<Wiped>(), is_next_suspended = false
  if @places.find_where(place => place.household == household) is some(at) {
    refusals = @places[at].refusals
    is_next_suspended = @places[at].suspended_until is not none
  }

  for at in reverse undone..@former.size {
    invariant @has_suspended(household) or (wiped.is_empty() and not is_next_suspended)
    invariant every day: Date {
      times_on(refusals, day)
        <= times_in_former(@former[at..], household, day)
          + times_in_present(@places, household, day)
    }

    former = @former[at]
    if former.place.household != household { continue }
    if former.brought_suspension or is_next_suspended {
      for refused_on in reverse former.place.refusals {
        wiped.push(Wiped { refused_on, later: refusals.count(day => day == refused_on) })
      }
    } else {
      refusals = former.place.refusals + refusals
    }

    is_next_suspended = former.place.suspended_until is not none
  }

  (refusals, wiped)
}

// Gives a household a former place in exchange for any that it has. If the present one is further
// ahead, as when the former's year was mistyped, it keeps that date and position.
fn Line.return_to(edit self, which: Int) {
  proved require 0 <= which < @former.size
  spec returning = (old @former)[which].place.household
  claim @has(returning) and @without(returning) == (old self).without(returning)
  claim not @has_moved_down(returning, old self) and @takes_nothing_from(old self)
  claim @borrows_nothing(old self) and @suspends_nobody_new(old self)
  claim every household: HouseholdId {
    every day: Date {
      @times_on_record(household, day)
        <= times_in_former(old @former, household, day)
          + if household == returning { 0 } else { times_in_present(old @places, household, day) }
    }
  }

  FormerPlace { place, ahead, .. } = copy @former[which]
  present = @places.find_where(other => other.household == place.household)
  if present is some(at) and (@places[at].since, at) < (place.since, ahead) {
    @places[at] = Place { ..place, since: @places[at].since }
    _ = @former.remove(which)
  } else {
    @step_out(place.household)
    prove @former[which].place == place and @former[which].ahead <= ahead
    prove if present is some(at) { @places == (old @places).without(at) }
    @restore(which)
  }
}

fn Line.restore(edit self, which: Int) {
  proved require 0 <= which < @former.size and not @has(@former[which].place.household)
  spec household = (old @former)[which].place.household
  claim @without(household) == old @places and @has(household)
  claim @takes_nothing_from(old self)
  spec was = (old @former)[which]
  claim every at, now in @places {
    if now.household == household {
      now.since == was.place.since and every i in 0..at {
        (old @places)[i].since < now.since
          or ((old @places)[i].since == now.since and i < was.ahead)
      }
    }
  }

  claim @borrows_nothing(old self) and @adds_no_refusal_to(old self)
  claim @suspends_nobody_new(old self)

  FormerPlace { place, ahead, .. } = @former.remove(which)

  // Its date decides, and `ahead` settles a tie.
  at = ahead.clamp(
    @places.partition_point(other => other.since < place.since),
    @places.partition_point(other => other.since <= place.since),
  )
  @places.insert(at, place)
  for position, edit former in @former {
    if (former.place.since, position) >= (place.since, which) { former.ahead += 1 }
  }
}
