// An empty home, and the rule for who may be offered it.

import time { Date }
import ./household { Household }
import ./line { Place }
import ./names { Feature, HouseholdId, Kind, VacancyId }
import ./policy { Policy }

pub data Vacancy {
  id: VacancyId,
  kind: Kind,
  features: List<Feature>,
  // Those who declined this vacancy or let it lapse, and so won't be offered it again. A correction
  // that makes it suit one of them may take that one off.
  turned_down_by: List<HouseholdId>,
  offer: Offer? = none,
  // This takes the place of the offer while a sale goes through.
  reservation: Reservation? = none,
  // The household that the last make_offers kept this home for, because it suits them and the one
  // that they had been offered didn't.
  waiting_for: HouseholdId? = none,
  // Everyone who was ahead of the offer's holder when it was made, or of the household that's
  // waited for, most senior first. If the last make_offers found nobody, this is the whole line as
  // it was then. A reservation keeps its offer's. It's emptied when the home is freed.
  skipped: List<Skip>,
}

pub data Offer {
  household: HouseholdId,
  made_on: Date,
  reply_by: Date,
  // The stated needs that the home lacked when it was offered.
  unmet_needs: List<Feature>,
}

pub data Reservation {
  household: HouseholdId,
  reserved_on: Date,
  // The last day for completing the sale.
  complete_by: Date,
  // The stated needs that the home lacked when it was offered.
  unmet_needs: List<Feature>,
}

// What an offer and a reservation have in common, which is all that a reply needs.
pub data Hold {
  household: HouseholdId,
  first_day: Date,
  last_day: Date,
  unmet_needs: List<Feature>,
}

pub data Skip { household: HouseholdId, reason: SkipReason }

// If several reasons apply, the first of them is given.
pub type SkipReason =
  | turned_down
  | paused
  | paused_until(Date)
  | suspended_until(Date)
  | unmet_needs(List<Feature>)
  | holds_offer(VacancyId)
  | has_reserved(VacancyId)

// Whether the home is on offer to a household, or reserved by it.
pub fn Vacancy.is_held_by(self, household: HouseholdId) -> Bool {
  claim result == (@offer?.household == household or @reservation?.household == household)

  (@offer is some(offer) and offer.household == household)
    or (@reservation is some(reservation) and reservation.household == household)
}

pub fn Vacancy.is_free(self) -> Bool {
  claim result == (@offer is none and @reservation is none)

  @offer is none and @reservation is none
}

// Returns the terms of the home's reservation, or else of its offer.
pub fn Vacancy.hold(self) -> Hold? {
  // Village's claims rely on this to cover both.
  claim (result is none) == (@offer is none and @reservation is none)
  claim if result is some(hold) {
    Hold { household, first_day, last_day, unmet_needs } = hold
    @reservation
        == Reservation { household, reserved_on: first_day, complete_by: last_day, unmet_needs }
      or @offer == Offer { household, made_on: first_day, reply_by: last_day, unmet_needs }
  }

  if @reservation is some(Reservation { household, reserved_on, complete_by, unmet_needs }) {
    return Hold { household, first_day: reserved_on, last_day: complete_by, unmet_needs }
  }

  Offer { household, made_on, reply_by, unmet_needs } = try @offer
  Hold { household, first_day: made_on, last_day: reply_by, unmet_needs }
}

pub fn Vacancy.suits(self, household: Household) -> Bool {
  claim result == every need in household.needs { @features.has(need) }

  household.needs.all(need => @features.has(need))
}

// Ends the home's offer or reservation.
pub fn Vacancy.release(edit self) {
  @offer = none
  @reservation = none
  @skipped = []
}

// Returns why a household can't be offered this home, leaving aside any other that it holds.
pub fn Vacancy.obstacle(
  self,
  place: Place,
  household: Household,
  policy: Policy,
  today: Date,
) -> SkipReason? {
  if @turned_down_by.has(place.household) { return :turned_down }
  match household.availability {
    :paused => return :paused
    :paused_until(end) => if today < end { return :paused_until(end) }
    :ready => {}
  }

  if place.suspended_until is some(end) and today < end { return :suspended_until(end) }
  if policy.skips_unmet_needs {
    unmet = household.unmet_needs(@features)
    if not unmet.is_empty() { return :unmet_needs(unmet) }
  }

  none
}
