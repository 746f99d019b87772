// The households that are waiting for one kind of home.

import json { Json }
import time { Date }
import ./names { HouseholdId }
import ./policy { Outcome, Penalty, Policy }
import ./problem { Problem }

// A household's place in one line.
pub data Place {
  household: HouseholdId,
  // The day from which its seniority counts.
  since: Date,
  // The days of the refusals that have been counted in this line since its last penalty.
  refusals: List<Date>,
  // The day on which its latest suspension ends, or ended.
  suspended_until: Date? = none,
}

// A place as it was before a penalty, with all the refusals that brought the penalty.
data FormerPlace {
  place: Place,
  // How many of the line's present places would be ahead of it.
  ahead: Int,
  // Whether the penalty was a suspension. An older save only shows that in the next place.
  brought_suspension: Bool = false,
}

FormerPlace is Json { omits_defaults = true }

// A refusal that had helped to bring a suspension, which has been undone.
pub data Wiped {
  refused_on: Date,
  // How many of the household's later refusals of that day still count.
  later: Int,
}

// Where a counted refusal is kept: the position of its place, and then its own in that place.
type Spot = present(Int, Int) | former(Int, Int)

pub type Line {
  // The most senior household comes first. Ties on a day stay in the order they were reported.
  pub readonly places: List<Place>,
  // These let a penalty be undone. Those of one day are in the order that they would stand in, and
  // those of one household are in the order of its penalties.
  former: List<FormerPlace> = [],
}
  // allow(slow-guard): a line holds thousands at most, and is only tested when it's loaded.
  claim every i in 0..@places.size {
    every j in 0..i {
      @places[j].household != @places[i].household and @places[j].since <= @places[i].since
    }
  }
  claim every former in @former { 0 <= former.ahead <= @places.size }

pub Line is Json { omits_defaults = true }

pub fn Line.new() -> Line { Line { places: [] } }

pub fn Line.has(self, household: HouseholdId) -> Bool {
  claim result == @places.map(place => place.household).has(household)

  @places.any(place => place.household == household)
}

// The places of everyone else, in the same order.
pub spec fn Line.without(self, household: HouseholdId) -> [Place] {
  @places.filter(place => place.household != household)
}

pub spec fn Line.is_new(self) -> Bool { @places.is_empty() and @former.is_empty() }

// Whether each place here, present or former, is one that its household held in the line before,
// with at least as much seniority.
pub spec fn Line.borrows_nothing(self, before: Line) -> Bool {
  (every place in @places { before.has_held(place) })
    and every former in @former { before.has_held(former.place) }
}

spec fn Line.has_held(self, place: Place) -> Bool {
  (any held in @places {
    held.household == place.household and held.since <= place.since
  })
    or any former in @former {
      former.place.household == place.household and former.place.since <= place.since
    }
}

// Whether a household has a counted refusal of this day, even one that a penalty has used up.
pub spec fn Line.is_on_record(self, household: HouseholdId, refused_on: Date) -> Bool {
  (any place in @places {
    place.household == household and place.refusals.has(refused_on)
  })
    or any former in @former {
      former.place.household == household and former.place.refusals.has(refused_on)
    }
}

// How many counted refusals of this day a household has, with those that a penalty has used up.
pub spec fn Line.times_on_record(self, household: HouseholdId, day: Date) -> Int {
  times_in_present(@places, household, day) + times_in_former(@former, household, day)
}

spec fn times_in_present(places: [Place], household: HouseholdId, day: Date) -> Int {
  places.sum(place => times_in(place, household, day))
}

spec fn times_in_former(formers: [FormerPlace], household: HouseholdId, day: Date) -> Int {
  formers.sum(former => times_in(former.place, household, day))
}

spec fn times_in(place: Place, household: HouseholdId, day: Date) -> Int {
  claim result >= 0

  if place.household == household { times_on(place.refusals, day) } else { 0 }
}

spec fn times_on(days: [Date], day: Date) -> Int { days.count(other => other == day) }

// Whether nobody has more refusals of any day on record than they had in the line before.
pub spec fn Line.adds_no_refusal_to(self, before: Line) -> Bool {
  every household: HouseholdId {
    every day: Date {
      @times_on_record(household, day) <= before.times_on_record(household, day)
    }
  }
}

// Whether the line shows that a household has had a suspension.
pub spec fn Line.has_suspended(self, household: HouseholdId) -> Bool {
  (any place in @places {
    place.household == household and place.suspended_until is not none
  })
    or any former in @former {
      former.place.household == household
        and (former.brought_suspension or former.place.suspended_until is not none)
    }
}

// Whether the line shows no suspension of a household that had none in the line before.
pub spec fn Line.suspends_nobody_new(self, before: Line) -> Bool {
  every household: HouseholdId {
    before.has_suspended(household) or not @has_suspended(household)
  }
}

// Whether one more refusal would bring a household to the limit.
pub spec fn Line.is_last_chance(self, household: HouseholdId, policy: Policy) -> Bool {
  any place in @places {
    place.household == household and place.refusals.size + 1 >= policy.refusal_limit
  }
}

// Whether two lines differ only in their counts of refusals.
pub spec fn Line.has_standing_of(self, other: Line) -> Bool {
  @places.size == other.places.size and every i in 0..@places.size {
    @places[i].household == other.places[i].household
      and @places[i].since == other.places[i].since
      and @places[i].suspended_until == other.places[i].suspended_until
  }
}

// Whether a household is nearer the front of this line than it was before.
pub spec fn Line.has_moved_up(self, household: HouseholdId, before: Line) -> Bool {
  any was_at, was in before.places {
    was.household == household
      and any at, place in @places { place.household == household and at < was_at }
  }
}

// Whether a household is further from the front of this line than it was before.
pub spec fn Line.has_moved_down(self, household: HouseholdId, before: Line) -> Bool {
  before.has_moved_up(household, self)
}

// Whether everyone who was in the line before still is, with at least as much seniority.
pub spec fn Line.takes_nothing_from(self, before: Line) -> Bool {
  every was in before.places {
    any place in @places {
      place.household == was.household and place.since <= was.since
    }
  }
}

// The penalty that a household's next refusal brings.
pub spec fn Line.penalty_due(self, household: HouseholdId, policy: Policy) -> Penalty {
  if @is_last_chance(household, policy) { policy.penalty } else { :no_penalty }
}

// Whether a penalty that's given on this day ends by the year 9999. Nothing else can stop one.
pub spec fn can_give(penalty: Penalty, today: Date) -> Bool {
  if penalty is :suspension(days) { today.plus_days(days) is not none } else { true }
}

// Whether a household has a fresh place with this date, behind everyone with that date or an
// earlier one, and ahead of the rest.
spec fn Line.is_last_of_day(self, household: HouseholdId, since: Date) -> Bool {
  any at, place in @places {
    place == Place { household, since, refusals: [], suspended_until: none }
      and every position, other in @places { (position <= at) == (other.since <= since) }
  }
}

// Whether this line and outcome are just what a counted refusal with that penalty leaves.
pub spec fn Line.follows_refusal(
  self,
  before: Line,
  household: HouseholdId,
  penalty: Penalty,
  today: Date,
  outcome: Outcome,
) -> Bool {
  match penalty {
    :no_penalty => outcome is :counted
      and @has_standing_of(before)
      and every at, place in before.places {
        @places[at].refusals
          == if place.household == household { place.refusals + [today] } else { place.refusals }
      }
    :back_of_line => outcome is :moved_to_back
      and @without(household) == before.without(household)
      and every was in before.places {
        if was.household == household { @is_last_of_day(household, max(today, was.since)) }
      }
    :removal => outcome is :removed_from_line and @places == before.without(household)
    :suspension(days) => outcome is :suspended_until(end)
      and today.plus_days(days) == end
      and @places.size == before.places.size
      and every at, place in before.places {
        @places[at]
          == if place.household == household {
            Place { ..place, refusals: [], suspended_until: end }
          } else {
            place
          }
      }
  }
}

pub fn Line.join(edit self, household: HouseholdId, today: Date) fails Problem {
  proved require not @has(household)
  claim fails == (old @places).any(place => today < place.since)
  claim @places
    == if succeeds {
      old @places + [Place { household, since: today, refusals: [] }]
    } else {
      old @places
    }

  // An earlier date would put a newcomer ahead of a household that's already waiting.
  if @places.last() is some(last) and today < last.since { fail :date_out_of_order }
  @enter(household, today)
}

// Gives a household a place behind everyone with that date or an earlier one.
fn Line.enter(edit self, household: HouseholdId, since: Date) {
  proved require not @has(household)
  claim @without(household) == old @places and @is_last_of_day(household, since)

  at = @places.partition_point(place => place.since <= since)
  @places.insert(at, Place { household, since, refusals: [] })
  for edit former in @former {
    if since < former.place.since { former.ahead += 1 }
  }
}

// Takes a household out for good, so that undoing a penalty can't bring it back.
pub fn Line.leave(edit self, household: HouseholdId) {
  claim @places == (old self).without(household)
  claim @borrows_nothing(old self)

  @step_out(household)
  @former.retain(former => former.place.household != household)
}

// Counts a refusal, and applies the penalty if that reaches the limit.
pub fn Line.count_refusal(edit self, household: HouseholdId, policy: Policy, today: Date) -> Outcome
    fails Problem {
  proved require @has(household)
  claim @without(household) == (old self).without(household)
  claim every place in old @places { place.household == household or @has(place.household) }
  claim (old self).is_last_chance(household, policy) or @has_standing_of(old self)
  claim not @has_moved_up(household, old self)
  claim every place in @places {
    any was in old @places {
      was.household == place.household and was.since <= place.since
    }
  }

  claim @borrows_nothing(old self)
  spec penalty = (old self).penalty_due(household, policy)
  claim succeeds == can_give(penalty, today)
  claim if succeeds {
    @follows_refusal(old self, household, penalty, today, result)
  } else {
    self == old self
  }

  at = @places.find_where(place => place.household == household) else never
  is_at_limit = @places[at].refusals.size + 1 >= policy.refusal_limit
  match if is_at_limit { policy.penalty } else { :no_penalty } {
    :no_penalty => {
      @places[at].refusals.push(today)
      :counted
    }
    :back_of_line => {
      @remember(at, today)
      @move_back(at, today)
      :moved_to_back
    }
    :removal => {
      @remember(at, today)
      @step_out(household)
      :removed_from_line
    }
    :suspension(days) => {
      end = today.plus_days(days) else fail :date_out_of_range
      @remember(at, today, brought_suspension: true)
      @places[at] = Place { ..@places[at], refusals: [], suspended_until: end }
      :suspended_until(end)
    }
  }
}

// Moves a household back as far as the day of its refusal, or its own date if that's later.
fn Line.move_back(edit self, at: Int, today: Date) {
  proved require 0 <= at < @places.size
  spec was = (old @places)[at]
  claim @without(was.household) == (old self).without(was.household)
  claim @is_last_of_day(was.household, max(today, was.since))
  claim not @has_moved_up(was.household, old self)
  claim @borrows_nothing(old self)

  household = copy @places[at].household
  since = max(today, @places[at].since)
  @step_out(household)
  prove @places == (old @places).without(at)
  @enter(household, since)
}

// How many counted refusals of this day a household has, with those that a penalty has used up.
pub fn Line.refusal_count(self, household: HouseholdId, day: Date) -> Int {
  @find_refusals(household, day).size
}

// Takes one refusal off a household's count, which is the one that has `later` more of that day
// after it. If it helped to bring a penalty, that and every penalty since are undone. Returns the
// other refusals that this wipes, newest first, or none if it has no refusal of that day.
pub fn Line.give_back(
  edit self,
  household: HouseholdId,
  refused_on: Date,
  later: Int,
) -> List<Wiped>? {
  proved require later == 0 or 0 < later < @refusal_count(household, refused_on)
  claim (result is not none) == (old self).is_on_record(household, refused_on)
  claim if result is some(wiped) {
    @has(household) and (wiped.is_empty() or (old self).has_suspended(household))
  } else {
    self == old self
  }

  claim @without(household) == (old self).without(household)
  claim @borrows_nothing(old self)
  claim @adds_no_refusal_to(old self)
  claim @suspends_nobody_new(old self)
  claim not @has_moved_down(household, old self) and @takes_nothing_from(old self)

  spots = @find_refusals(household, refused_on)
  if spots.is_empty() { return none }
  match spots[spots.size - 1 - later] {
    :present(at, which) => {
      strike(edit @places[at].refusals, which)
      List<Wiped>()
    }
    :former(undone, which) => {
      strike(edit @former[undone].place.refusals, which)
      @undo_penalties(undone)
    }
  }
}

// Finds a household's counted refusals of one day, in the order that they were reported.
fn Line.find_refusals(self, household: HouseholdId, day: Date) -> List<Spot> {
  claim result.is_empty() == not @is_on_record(household, day)
  claim every spot in result { @is_spot_of(household, spot) }

  var spots = List<Spot>()
  for at, former in @former {
    if former.place.household == household {
      spots += positions_of(day, former.place.refusals).map(which => Spot.former(at, which))
    }
  }

  at = @places.find_where(place => place.household == household) else return spots
  spots + positions_of(day, @places[at].refusals).map(which => Spot.present(at, which))
}

fn positions_of(day: Date, days: [Date]) -> List<Int> {
  claim result.is_empty() == not days.has(day)
  claim every at in result { 0 <= at < days.size }

  List.filled_by(days.size, at => at).filter(at => days[at] == day)
}

spec fn Line.is_spot_of(self, household: HouseholdId, spot: Spot) -> Bool {
  match spot {
    :present(at, which) => 0 <= at < @places.size
      and @places[at].household == household
      and 0 <= which < @places[at].refusals.size
    :former(at, which) => 0 <= at < @former.size
      and @former[at].place.household == household
      and 0 <= which < @former[at].place.refusals.size
  }
}

// Returns a household to one of its former places. Returns the refusals that this wipes.
fn Line.undo_penalties(edit self, undone: Int) -> List<Wiped> {
  proved require 0 <= undone < @former.size
  spec returning = (old @former)[undone].place.household
  claim @has(returning) and @without(returning) == (old self).without(returning)
  claim result.is_empty() or (old self).has_suspended(returning)
  claim @borrows_nothing(old self)
  claim @adds_no_refusal_to(old self)
  claim @suspends_nobody_new(old self)
  claim not @has_moved_down(returning, old self) and @takes_nothing_from(old self)

  household = @former[undone].place.household
  (refusals, wiped) = @recount(household, undone)
  newer = @former.split_off(undone + 1)
  @former[undone].place.refusals = refusals
  spec merged = @former[undone]
  @former += newer.filter(former => former.place.household != household)
  proof merging_adds_no_refusal(old self, undone, merged, @former)

  // This keeps the proof quick: so far, only refusals have changed and former places have gone.
  prove @borrows_nothing(old self)
  @return_to(undone)
  wiped
}

// Gives a household a former place in exchange for any that it has. If the present one is further
// ahead, as when the former's year was mistyped, it keeps that date and position.
fn Line.return_to(edit self, which: Int) {
  proved require 0 <= which < @former.size
  spec returning = (old @former)[which].place.household
  claim @has(returning) and @without(returning) == (old self).without(returning)
  claim not @has_moved_down(returning, old self) and @takes_nothing_from(old self)
  claim @borrows_nothing(old self) and @suspends_nobody_new(old self)
  claim every household: HouseholdId {
    every day: Date {
      @times_on_record(household, day)
        <= times_in_former(old @former, household, day)
          + if household == returning { 0 } else { times_in_present(old @places, household, day) }
    }
  }

  FormerPlace { place, ahead, .. } = copy @former[which]
  present = @places.find_where(other => other.household == place.household)
  if present is some(at) and (@places[at].since, at) < (place.since, ahead) {
    @places[at] = Place { ..place, since: @places[at].since }
    _ = @former.remove(which)
  } else {
    @step_out(place.household)
    prove @former[which].place == place and @former[which].ahead <= ahead
    prove if present is some(at) { @places == (old @places).without(at) }
    @restore(which)
  }
}

// Goes back through a household's places as far as a former one. Returns the refusals that count
// once those penalties are undone, and the ones that are wiped because they brought a suspension.
fn Line.recount(self, household: HouseholdId, undone: Int) -> (List<Date>, List<Wiped>) {
  proved require 0 <= undone < @former.size
  claim result.1.is_empty() or @has_suspended(household)
  claim every day: Date {
    times_on(result.0, day)
      <= times_in_former(@former[undone..], household, day)
        + times_in_present(@places, household, day)
  }

  var refusals = List<Date>(), wiped = List<Wiped>(), is_next_suspended = false
  if @places.find_where(place => place.household == household) is some(at) {
    refusals = @places[at].refusals
    is_next_suspended = @places[at].suspended_until is not none
  }

  for at in reverse undone..@former.size {
    invariant @has_suspended(household) or (wiped.is_empty() and not is_next_suspended)
    invariant every day: Date {
      times_on(refusals, day)
        <= times_in_former(@former[at..], household, day)
          + times_in_present(@places, household, day)
    }

    former = @former[at]
    if former.place.household != household { continue }
    if former.brought_suspension or is_next_suspended {
      for refused_on in reverse former.place.refusals {
        wiped.push(Wiped { refused_on, later: refusals.count(day => day == refused_on) })
      }
    } else {
      refusals = former.place.refusals + refusals
    }

    is_next_suspended = former.place.suspended_until is not none
  }

  (refusals, wiped)
}

// Merging a household's places, from a former one on, gives its former places no more refusals than
// they and its present place had, and adds none to anyone else's.
proof fn merging_adds_no_refusal(line: Line, from: Int, merged: FormerPlace, after: [FormerPlace]) {
  require 0 <= from < line.former.size

  spec household = merged.place.household
  spec newer = line.former[from + 1..]
  spec kept = newer.filter(former => former.place.household != household)

  require after == line.former[..from] + [merged] + kept
  require every day: Date {
    times_on(merged.place.refusals, day)
      <= times_in_former(line.former[from..], household, day)
        + times_in_present(line.places, household, day)
  }

  claim every other: HouseholdId {
    every day: Date {
      times_in_former(after, other, day)
        <= times_in_former(line.former, other, day)
          + if other == household { times_in_present(line.places, other, day) } else { 0 }
    }
  }

  prove line.former[from..] == [line.former[from]] + newer
}

fn strike(edit refusals: List<Date>, which: Int) {
  proved require 0 <= which < refusals.size
  claim every day: Date { times_on(refusals, day) <= times_on(old refusals, day) }

  refusals.remove(which)
}

// Keeps a copy of a place whose refusal today brings a penalty.
fn Line.remember(edit self, at: Int, today: Date, brought_suspension: Bool = false) {
  proved require 0 <= at < @places.size
  claim @places == old @places

  place = Place { ..@places[at], refusals: @places[at].refusals + [today] }
  behind = @former.find_where(former => former.place.since == place.since and former.ahead > at)
  @former.insert(behind else @former.size, FormerPlace { place, ahead: at, brought_suspension })
}

fn Line.step_out(edit self, household: HouseholdId) {
  claim @places == (old self).without(household)
  claim @places.size >= old @places.size - 1
  claim every other: HouseholdId {
    every day: Date {
      times_in_present(@places, other, day)
        == if other == household { 0 } else { times_in_present(old @places, other, day) }
    }
  }

  claim every other: HouseholdId {
    every day: Date {
      times_in_former(@former, other, day) == times_in_former(old @former, other, day)
    }
  }

  at = @places.find_where(place => place.household == household) else return
  @places.retain(place => place.household != household)
  for edit former in @former {
    if former.ahead > at { former.ahead -= 1 }
  }
}

fn Line.restore(edit self, which: Int) {
  proved require 0 <= which < @former.size and not @has(@former[which].place.household)
  spec household = (old @former)[which].place.household
  claim @without(household) == old @places and @has(household)
  claim @takes_nothing_from(old self)
  spec was = (old @former)[which]
  claim every at, now in @places {
    if now.household == household {
      now.since == was.place.since and every i in 0..at {
        (old @places)[i].since < now.since
          or ((old @places)[i].since == now.since and i < was.ahead)
      }
    }
  }

  claim @borrows_nothing(old self) and @adds_no_refusal_to(old self)
  claim @suspends_nobody_new(old self)

  FormerPlace { place, ahead, .. } = @former.remove(which)

  // Its date decides, and `ahead` settles a tie.
  at = ahead.clamp(
    @places.partition_point(other => other.since < place.since),
    @places.partition_point(other => other.since <= place.since),
  )
  @places.insert(at, place)
  for position, edit former in @former {
    if (former.place.since, position) >= (place.since, which) { former.ahead += 1 }
  }
}
