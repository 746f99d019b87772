// The rules that each village chooses for itself.

pub type Days = Int where it >= 0

pub data Policy {
  // An offer's last day for a reply is this long after it's made.
  reply_days: Days,
  // Whether to skip a household for a home that lacks one of its needs, or to offer it anyway.
  skips_unmet_needs: Bool = false,
}
