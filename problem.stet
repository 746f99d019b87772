// Why a report was rejected.
pub type Problem =
  | unknown_household
  | unknown_kind
  | unknown_feature
  | unknown_vacancy
  | household_exists
  | vacancy_exists
  // The household holds an offer of this kind of home, and has to answer it first.
  | reply_needed
  | no_such_offer
  | not_overdue
  | date_out_of_order
  | date_out_of_range
  | no_such_refusal
  | already_reserved
  | no_such_reservation
  // The household has reserved a home of this kind, and that has to end first.
  | sale_pending
  // The last day for completing a sale would be before the day of reserving.
  | last_day_too_early
  // The home is on offer or reserved, and that has to end before its kind is corrected.
  | vacancy_held
