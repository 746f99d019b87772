// The names that the caller chooses. They are compared byte for byte.

pub type HouseholdId = Text
pub type Kind = Text
pub type Feature = Text
pub type VacancyId = Text
