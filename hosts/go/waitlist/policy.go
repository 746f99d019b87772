package waitlist

// #include "library.h"
import "C"

// A Penalty is what reaching the refusal limit costs, in the line where it was reached.
type Penalty int

const (
	NoPenalty  Penalty = C.waitlist_Penalty_no_penalty
	BackOfLine Penalty = C.waitlist_Penalty_back_of_line
	Removal    Penalty = C.waitlist_Penalty_removal
	Suspension Penalty = C.waitlist_Penalty_suspension // It keeps its place, but is skipped.
)

// A Policy has the rules that each village chooses for itself.
type Policy struct {
	ReplyDays       int // An offer's last day for a reply is this long after it's made.
	RefusalLimit    int // The refusal that brings the penalty, such as 3 for the third.
	Penalty         Penalty
	SuspensionDays  int  // Only for Suspension.
	SilenceCounts   bool // Whether letting an offer lapse is a refusal.
	SkipsUnmetNeeds bool // Whether to skip a household for a home that lacks one of its needs.
}

func (c *call) policy(p Policy) *C.waitlist_Policy {
	switch {
	case p.ReplyDays < 0 || p.SuspensionDays < 0:
		c.invalid("a number of days can't be negative")
	case p.RefusalLimit < 1:
		c.invalid("RefusalLimit must be at least 1")
	case p.Penalty < NoPenalty || p.Penalty > Suspension:
		c.invalid("%d isn't a Penalty", p.Penalty)
	case p.Penalty != Suspension && p.SuspensionDays != 0:
		c.invalid("SuspensionDays is only for Suspension")
	}
	policy := alloc[C.waitlist_Policy](c, 1)
	policy.reply_days = C.int64_t(p.ReplyDays)
	policy.refusal_limit = C.int64_t(p.RefusalLimit)
	policy.penalty.kind = C.uint8_t(p.Penalty)
	*member[C.int64_t](&policy.penalty.anon0[0]) = C.int64_t(p.SuspensionDays)
	policy.silence_counts = C.bool(p.SilenceCounts)
	policy.skips_unmet_needs = C.bool(p.SkipsUnmetNeeds)
	return policy
}
