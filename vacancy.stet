// An empty home, and the rule for who may be offered it.

import time { Date }
import ./household { Household }
import ./names { Feature, HouseholdId, Kind, VacancyId }
import ./policy { Policy }

pub data Vacancy {
  id: VacancyId,
  kind: Kind,
  features: List<Feature>,
  offer: Offer? = none,
  // Everyone who was ahead of the offer's holder when it was made, most senior first. If nobody
  // could be offered the home, this is the whole line.
  skipped: List<Skip> = [],
}

pub data Offer {
  household: HouseholdId,
  made_on: Date,
  reply_by: Date,
  // The stated needs that the home lacked when it was offered.
  unmet_needs: List<Feature>,
}

pub data Skip { household: HouseholdId, reason: SkipReason }

// If several reasons apply, the first of them is given.
pub type SkipReason =
  | paused
  | paused_until(Date)
  | unmet_needs(List<Feature>)
  | holds_offer(VacancyId)

pub fn Vacancy.is_offered_to(self, household: HouseholdId) -> Bool {
  @offer is some(offer) and offer.household == household
}

// Returns why a household can't be offered this home, leaving aside any other offer that it holds.
pub fn Vacancy.obstacle(self, household: Household, policy: Policy, today: Date) -> SkipReason? {
  match household.availability {
    :paused => return :paused
    :paused_until(end) => if today < end { return :paused_until(end) }
    :ready => {}
  }

  if policy.skips_unmet_needs {
    unmet = household.unmet_needs(@features)
    if not unmet.is_empty() { return :unmet_needs(unmet) }
  }

  none
}
