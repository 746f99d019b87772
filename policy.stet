// The rules that each village chooses for itself.

import time { Date }

pub type Days = Int where it >= 0
pub type RefusalLimit = Int where it >= 1

// What reaching the refusal limit costs. It only applies in the line where the limit was reached.
pub type Penalty =
  | no_penalty
  | back_of_line
  | removal
  // The household keeps its place, but is skipped for this long.
  | suspension(Days)

pub data Policy {
  // An offer's last day for a reply is this long after it's made.
  reply_days: Days,
  // The refusal that brings the penalty, such as 3 for the third. The count then starts again.
  refusal_limit: RefusalLimit,
  penalty: Penalty,
  // Whether letting an offer lapse is a refusal.
  silence_counts: Bool,
  // Whether to skip a household for a home that lacks one of its needs, or to offer it anyway.
  skips_unmet_needs: Bool,
}

// What it cost a household to turn a home down, or to let its offer lapse.
pub type Outcome =
  | excused_unmet_need
  | excused_silence
  // The refusal was counted, and brought no penalty.
  | counted
  | moved_to_back
  | removed_from_line
  | suspended_until(Date)
