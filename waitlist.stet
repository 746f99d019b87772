// A retirement village's waiting list, with separate seniority for each kind of home.

must not panic

part offers, replies, reservations, saving, corrections, refusals, fairness, proofs/refusals

import json { Json }
import time { Date }
import ./household { Availability, Household }
import ./line { Line, Mark, Place, Spot, can_give }
import ./names { Feature, HouseholdId, Kind, VacancyId }
import ./policy { Outcome, Policy }
import ./problem { Problem }
import ./vacancy { Hold, Offer, Reservation, Skip, SkipReason, Vacancy }

// Only give a default to an optional field, or to one that older saves lack, here or at any depth.
// A saved list that has lost a field with a default still loads.
pub type Village {
  policy: Policy,
  // What a home can have and a household can need, such as "step-free".
  features: List<Feature>,
  households: Map<HouseholdId, Household>,
  lines: Map<Kind, Line>,
  // The oldest comes first.
  vacancies: List<Vacancy>,
  // In the order that they were reported. refusals.stet says how they go with those in the lines.
  refusals: List<Refusal> = [],
}
  // Each vacancy has its own id.
  // allow(slow-guard): a village has few homes empty at once.
  claim every i in 0..@vacancies.size {
    every j in 0..i { @vacancies[i].id != @vacancies[j].id }
  }
  // Each is of a declared kind, and has only declared features.
  // allow(slow-guard): a village declares few features.
  claim every vacancy in @vacancies {
    @lines.has(vacancy.kind) and every feature in vacancy.features { @features.has(feature) }
  }
  // Everyone in a line is registered.
  claim every _, line in @lines {
    every place in line.places { @households.has(place.household) }
  }
  // No home could meet a need that isn't declared, so it would excuse every refusal.
  // allow(slow-guard): a village declares few features.
  claim every _, household in @households {
    every need in household.needs { @features.has(need) }
  }
  // A home has at most one of an offer, a reservation and a wait.
  claim every vacancy in @vacancies {
    (vacancy.offer is none or vacancy.reservation is none)
      and (vacancy.is_free() or vacancy.waiting_for is none)
  }
  // A household has at most one home on offer or reserved.
  // allow(slow-guard): a village has few homes empty at once.
  claim every i in 0..@vacancies.size {
    if @vacancies[i].hold() is some(hold) {
      every j in 0..@vacancies.size { i == j or not @vacancies[j].is_held_by(hold.household) }
    }
  }
  // The holder of an offer or a reservation is in that line, and hasn't turned the home down.
  // allow(slow-guard): a village has few homes empty at once.
  claim every vacancy in @vacancies {
    if vacancy.hold() is some(hold) {
      @lines.get(vacancy.kind) is some(line)
        and line.has(hold.household)
        and not vacancy.turned_down_by.has(hold.household)
        and hold.first_day <= hold.last_day
        and every need in hold.unmet_needs { @features.has(need) }
    }
  }
  // No vacancy waits for a household that has reserved a home.
  // allow(slow-guard): a village has few homes empty at once.
  claim every vacancy in @vacancies {
    if vacancy.reservation is some(reservation) {
      every other in @vacancies { other.waiting_for != reservation.household }
    }
  }
  // A refusal of an open vacancy only counts while it has every need that the household had stated.
  // allow(slow-guard): a village has few homes empty at once.
  claim every refusal in @refusals {
    @households.has(refusal.household)
      and if refusal.vacancy is some(id) {
        any vacancy in @vacancies {
          vacancy.id == id
            and vacancy.kind == refusal.kind
            and every need in refusal.needs { vacancy.features.has(need) }
        }
      }
  }
  // A report that is rejected changes nothing.
  claim every pub method {
    if fails { identical(self, old self) }
  }
  // Whoever has turned a vacancy down is only forgotten if a correction makes it suit them.
  claim every pub method except [correct_features] { @remembers_refusers_of(old self) }
  // Only a new preference, or undoing a penalty, puts anyone in a line or adds to their seniority.
  claim every pub method except [
    add_preference,
    correct_features,
    correct_kind,
    give_back_refusal,
  ] { @adds_no_seniority_to(old self) }
  // Undoing a penalty only returns seniority that the household had in that same line.
  claim every pub method except [add_preference] { @borrows_nothing(old self) }
  // Only these can change anyone's place, or end an offer or a reservation. Their own claims say
  // whose.
  claim every pub method except [
    drop_preference,
    leave,
    accept,
    decline,
    lapse,
    correct_features,
    correct_kind,
    give_back_refusal,
  ] { @keeps_places_of(old self) }
  claim every pub method except [withdraw_vacancy, leave, accept, decline, lapse, reserve] {
    @keeps_offers_of(old self)
  }
  claim every pub method except [
    withdraw_vacancy,
    leave,
    accept,
    decline,
    lapse,
    move_last_day,
    fall_through,
  ] { @keeps_reservations_of(old self) }
  // No other report makes a reservation, or brings one back.
  claim every pub method except [reserve, move_last_day] { (old self).keeps_reservations_of(self) }

export fn Village.new(policy: Policy) -> Village {
  claim result.policy == policy and result.features.is_empty() and result.households.is_empty()
  claim result.lines.is_empty() and result.vacancies.is_empty() and result.refusals.is_empty()

  Village { policy, features: [], households: Map(), lines: Map(), vacancies: [] }
}

// Changes the policy from now on. Offers that have been made keep their dates.
export fn Village.set_policy(edit self, policy: Policy) {
  claim identical(self, Village { ..old self, policy })

  @policy = policy
}

// Starts an empty line for a kind of home, unless it has one already.
export fn Village.add_kind(edit self, kind: Kind) {
  claim identical(self, Village { ..old self, lines: @lines })
  claim is_same_except(@lines, old @lines, kind)
  claim @lines.get(kind) is some(line)
    and if (old @lines).get(kind) is some(before) { line == before } else { line.places.is_empty() }

  if not @lines.has(kind) { @lines[kind] = Line.new() }
}

// Declares a feature. Others are rejected, so that a misspelled need can't go unnoticed.
export fn Village.add_feature(edit self, feature: Feature) {
  claim identical(self, Village { ..old self, features: @features })
  claim @features
    == if (old @features).has(feature) { old @features } else { old @features + [feature] }

  @features.push_unique(feature)
}

// Registers a household. It has no seniority until it adds a preference.
export fn Village.register(edit self, household: HouseholdId, needs: [Feature]) fails Problem {
  claim succeeds == (not (old @households).has(household) and are_declared(needs, @features))
  claim identical(self, Village { ..old self, households: @households })
  claim is_same_except(@households, old @households, household)
  claim if succeeds {
    @households.get(household) == Household { needs, availability: :ready }
  }

  if @households.has(household) { fail :household_exists }
  @check_features(needs)
  @households[household] = Household { needs, availability: :ready }
}

// Replaces all of a household's stated needs.
export fn Village.state_needs(edit self, household: HouseholdId, needs: [Feature]) fails Problem {
  claim succeeds == ((old @households).has(household) and are_declared(needs, @features))
  claim identical(self, Village { ..old self, households: @households })
  claim is_same_except(@households, old @households, household)
  claim if succeeds {
    @households.get(household) == Household { ..(old @households)[household], needs }
  }

  @check_features(needs)
  edit details = @households.get(household) else fail :unknown_household
  details.needs = needs
}

// Pauses or resumes a household in every line. It keeps its places, and any home that it holds.
export fn Village.set_availability(edit self, household: HouseholdId, availability: Availability)
    fails Problem {
  claim succeeds == (old @households).has(household)
  claim identical(self, Village { ..old self, households: @households })
  claim is_same_except(@households, old @households, household)
  claim if succeeds {
    @households.get(household) == Household { ..(old @households)[household], availability }
  }

  edit details = @households.get(household) else fail :unknown_household
  details.availability = availability
}

// Puts a household at the back of the line for a kind of home. If it's already in that line, it
// stays where it is.
export fn Village.add_preference(edit self, household: HouseholdId, kind: Kind, today: Date)
    fails Problem {
  claim succeeds
    == (@households.has(household)
      and (old @lines).get(kind) is some(waiting)
      and (waiting.has(household) or every place in waiting.places { place.since <= today }))
  claim identical(self, Village { ..old self, lines: @lines })
  claim is_same_except(@lines, old @lines, kind)
  claim if succeeds and (old @lines).get(kind) is some(before) {
    @lines[kind].places
      == if before.has(household) {
        before.places
      } else {
        before.places + [Place { household, since: today, refusals: [] }]
      }
  }

  if not @households.has(household) { fail :unknown_household }
  edit line = @lines.get(kind) else fail :unknown_kind
  if not line.has(household) { line.join(household, today) }
}

// Takes a household out of one line. Its seniority there is gone for good.
export fn Village.drop_preference(edit self, household: HouseholdId, kind: Kind) fails Problem {
  claim succeeds
    == (@households.has(household)
      and (old @lines).has(kind)
      and every vacancy in @vacancies { vacancy.kind != kind or holder_of(vacancy) != household })

  claim identical(self, Village { ..old self, lines: @lines, refusals: @refusals })
  claim is_same_except(@lines, old @lines, kind)
  claim if succeeds and (old @lines).get(kind) is some(before) {
    @lines[kind].places == before.without(household)
  }

  claim if succeeds {
    @refusals
      == (old @refusals).filter(refusal => refusal.household != household or refusal.kind != kind)
  }

  if not @households.has(household) { fail :unknown_household }
  if @find_home_held_by(household) is some(held) and @vacancies[held].kind == kind {
    if @vacancies[held].reservation is not none { fail :sale_pending }
    fail :reply_needed
  }

  edit line = @lines.get(kind) else fail :unknown_kind
  line.leave(household)
  @refusals.retain(refusal => refusal.household != household or refusal.kind != kind)
}

// Takes a household off the whole list. If it holds an offer or a reservation, that home is free to
// be offered again.
export fn Village.leave(edit self, household: HouseholdId) fails Problem {
  claim succeeds == (old @households).has(household)
  claim not @households.has(household)
  claim if succeeds { @has_only_lost(household, old self) }
  claim @refusals == (old @refusals).filter(refusal => refusal.household != household)
  claim @vacancies.size == old @vacancies.size
  claim every at, before in old @vacancies {
    @vacancies[at]
      == if holder_of(before) == household {
        Vacancy { ..before, offer: none, reservation: none, skipped: [] }
      } else {
        before
      }
  }

  if not @households.has(household) { fail :unknown_household }
  if @find_home_held_by(household) is some(held) { @vacancies[held].release() }
  @remove_household(household)
}

fn Village.remove_household(edit self, household: HouseholdId) {
  proved require every vacancy in @vacancies { not vacancy.is_held_by(household) }
  claim @borrows_nothing(old self)

  for _, edit line in @lines { line.leave(household) }
  @refusals.retain(refusal => refusal.household != household)
  _ = @households.swap_remove(household)
}

// Returns the line for a kind of home, most senior first.
export fn Village.line(self, kind: Kind) -> List<Place> fails Problem {
  claim succeeds == @lines.has(kind)
  claim if succeeds { result == @lines[kind].places }

  line = @lines.get(kind) else fail :unknown_kind
  line.places
}

export fn Village.household(self, household: HouseholdId) -> Household fails Problem {
  claim succeeds == @households.has(household)
  claim if succeeds { result == @households[household] }

  @households.get(household) else fail :unknown_household
}

fn Village.check_features(self, features: [Feature]) fails Problem {
  if not features.all(feature => @features.has(feature)) { fail :unknown_feature }
}
