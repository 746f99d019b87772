// Taking a refusal off a household's count, and undoing the penalties since.

part of line

// A place as it was before a penalty, with all the refusals that brought the penalty.
data FormerPlace {
  place: Place,
  // How many of the line's present places would be ahead of it.
  ahead: Int,
  // Whether the penalty was a suspension. Older saves lack this, so ask `ended_in_suspension`.
  brought_suspension: Bool = false,
}

FormerPlace is Json { omits_defaults = true }

// The allowance for older saves, which only show a suspension in the household's next place.
fn FormerPlace.ended_in_suspension(self, next: read Place?) -> Bool {
  @brought_suspension or next?.suspended_until is not none
}

// Where a place is kept: its position among the present places, or among the former ones.
pub type Spot = present(Int) | former(Int)

// A counted refusal, as a line keeps it. It's only good until the line next changes.
pub data Mark {
  refused_on: Date,
  spot: Spot,
  // Its position among that place's refusals.
  which: Int,
}

// Returns a household's counted refusals in the order that they were reported, including those that
// a penalty has used up.
pub fn Line.marks(self, household: HouseholdId) -> List<Mark> {
  claim every day: Date {
    result.any(mark => mark.refused_on == day) == @is_on_record(household, day)
  }

  claim every mark in result { @is_mark_of(household, mark) }

  var marks = List<Mark>()
  for at, former in @former {
    invariant every day: Date {
      marks.any(mark => mark.refused_on == day) == any done in @former[..at] {
        done.place.household == household and done.place.refusals.has(day)
      }
    }

    if former.place.household == household { add_marks(edit marks, former.place, :former(at)) }
  }

  present = @places.find_where(place => place.household == household)
  if present is some(at) { add_marks(edit marks, @places[at], :present(at)) }
  marks
}

fn add_marks(edit marks: List<Mark>, place: Place, spot: Spot) {
  claim every day: Date {
    marks.any(mark => mark.refused_on == day)
      == ((old marks).any(mark => mark.refused_on == day) or place.refusals.has(day))
  }

  claim every mark in marks {
    (old marks).has(mark) or (mark.spot == spot and 0 <= mark.which < place.refusals.size)
  }

  for which, refused_on in place.refusals { marks.push(Mark { refused_on, spot, which }) }
}

// Takes one refusal off a household's count. If it helped to bring a penalty, that and every
// penalty since are undone. Returns the spots whose marks this wipes, because they brought a
// suspension.
pub fn Line.give_back(edit self, household: HouseholdId, mark: Mark) -> List<Spot> {
  proved require @is_mark_of(household, mark)
  claim @has(household) and (result.is_empty() or (old self).has_suspended(household))
  claim @without(household) == (old self).without(household)
  claim @borrows_nothing(old self)
  claim @adds_no_refusal_to(old self)
  claim @suspends_nobody_new(old self)
  claim not @has_moved_down(household, old self) and @takes_nothing_from(old self)

  match mark.spot {
    :present(at) => {
      strike(edit @places[at].refusals, mark.which)
      []
    }
    :former(undone) => {
      strike(edit @former[undone].place.refusals, mark.which)
      @undo_penalties(undone)
    }
  }
}

fn strike(edit refusals: List<Date>, which: Int) {
  proved require 0 <= which < refusals.size
  claim every day: Date { times_on(refusals, day) <= times_on(old refusals, day) }

  refusals.remove(which)
}

// Returns a household to one of its former places. Returns the spots whose marks this wipes.
fn Line.undo_penalties(edit self, undone: Int) -> List<Spot> {
  proved require 0 <= undone < @former.size
  spec returning = (old @former)[undone].place.household
  claim @has(returning) and @without(returning) == (old self).without(returning)
  claim result.is_empty() or (old self).has_suspended(returning)
  claim @borrows_nothing(old self)
  claim @adds_no_refusal_to(old self)
  claim @suspends_nobody_new(old self)
  claim not @has_moved_down(returning, old self) and @takes_nothing_from(old self)

  household = @former[undone].place.household
  (refusals, wiped) = @recount(household, undone)
  newer = @former.split_off(undone + 1)
  @former[undone].place.refusals = refusals
  spec merged = @former[undone]
  @former += newer.filter(former => former.place.household != household)
  proof merging_adds_no_refusal(old self, undone, merged, @former)

  // This keeps the proof quick: so far, only refusals have changed and former places have gone.
  prove @borrows_nothing(old self)
  @return_to(undone)
  wiped
}

// Goes back through a household's places as far as a former one. Returns the refusals that count
// once those penalties are undone, and the spots of those that are wiped instead.
fn Line.recount(self, household: HouseholdId, undone: Int) -> (List<Date>, List<Spot>) {
  proved require 0 <= undone < @former.size
  claim result.1.is_empty() or @has_suspended(household)
  claim every day: Date {
    times_on(result.0, day)
      <= times_in_former(@former[undone..], household, day)
        + times_in_present(@places, household, day)
  }

  var next: read Place? = @places.first_where(place => place.household == household)
  var refusals: List<Date> = next?.refusals else []
  var wiped = List<Spot>()
  for at in reverse undone..@former.size {
    invariant @has_suspended(household) or (wiped.is_empty() and next?.suspended_until is none)
    invariant every day: Date {
      times_on(refusals, day)
        <= times_in_former(@former[at..], household, day)
          + times_in_present(@places, household, day)
    }

    former = @former[at]
    if former.place.household != household { continue }
    if former.ended_in_suspension(next) {
      wiped.push(:former(at))
    } else {
      refusals = former.place.refusals + refusals
    }

    next = former.place
  }

  (refusals, wiped)
}

// Gives a household a former place in exchange for any that it has. If the present one is further
// ahead, as when the former's year was mistyped, it keeps that date and position.
fn Line.return_to(edit self, which: Int) {
  proved require 0 <= which < @former.size
  spec returning = (old @former)[which].place.household
  claim @has(returning) and @without(returning) == (old self).without(returning)
  claim not @has_moved_down(returning, old self) and @takes_nothing_from(old self)
  claim @borrows_nothing(old self) and @suspends_nobody_new(old self)
  claim every household: HouseholdId {
    every day: Date {
      @times_on_record(household, day)
        <= times_in_former(old @former, household, day)
          + if household == returning { 0 } else { times_in_present(old @places, household, day) }
    }
  }

  FormerPlace { place, ahead, .. } = copy @former[which]
  present = @places.find_where(other => other.household == place.household)
  if present is some(at) and (@places[at].since, at) < (place.since, ahead) {
    @places[at] = Place { ..place, since: @places[at].since }
    _ = @former.remove(which)
  } else {
    @step_out(place.household)
    prove @former[which].place == place and @former[which].ahead <= ahead
    prove if present is some(at) { @places == (old @places).without(at) }
    @restore(which)
  }
}

fn Line.restore(edit self, which: Int) {
  proved require 0 <= which < @former.size and not @has(@former[which].place.household)
  spec household = (old @former)[which].place.household
  claim @without(household) == old @places and @has(household)
  claim @takes_nothing_from(old self)
  spec was = (old @former)[which]
  claim every at, now in @places {
    if now.household == household {
      now.since == was.place.since and every i in 0..at {
        (old @places)[i].since < now.since
          or ((old @places)[i].since == now.since and i < was.ahead)
      }
    }
  }

  claim @borrows_nothing(old self) and @adds_no_refusal_to(old self)
  claim @suspends_nobody_new(old self)

  FormerPlace { place, ahead, .. } = @former.remove(which)

  // Its date decides, and `ahead` settles a tie.
  at = ahead.clamp(
    @places.partition_point(other => other.since < place.since),
    @places.partition_point(other => other.since <= place.since),
  )
  @places.insert(at, place)
  for position, edit former in @former {
    if (former.place.since, position) >= (place.since, which) { former.ahead += 1 }
  }
}
