// What a household has told the village, apart from its preferences.

import time { Date }
import ./names { Feature }

pub type Availability =
  | ready
  | paused
  // The household is ready again on this day.
  | paused_until(Date)

pub data Household { needs: List<Feature>, availability: Availability }

// Returns the stated needs that a home with these features lacks.
pub fn Household.unmet_needs(self, features: [Feature]) -> List<Feature> {
  claim every need in @needs { features.has(need) or result.has(need) }
  claim every need in result { @needs.has(need) and not features.has(need) }

  @needs.filter(need => not features.has(need))
}
