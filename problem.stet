// Why a report was rejected.
pub type Problem =
  | unknown_household
  | unknown_kind
  | unknown_feature
  | household_exists
  | date_out_of_order
