package waitlist

// #include "library.h"
import "C"

// A Reservation keeps a home for a household while its sale goes through. It stands until it's
// accepted, declined or lapsed, or the sale falls through, or its home or household is taken away.
type Reservation struct {
	Household  string
	ReservedOn Date
	CompleteBy Date     // The last day for completing the sale.
	UnmetNeeds []string // Those that the home lacked when offered. If there are any, backing out won't count.
}

// Reserve reserves a home for the holder of its offer, in place of that offer. The household is then
// skipped for every other home, and none waits for it.
func (v *Village) Reserve(vacancy, household string, today, completeBy Date) error {
	return v.report(func(c *call, result *C.waitlist_NothingOrProblem) C.waitlist_TryStatus {
		return C.waitlist_try_Village_reserve(c.heap, c.village, c.text(vacancy), c.text(household), c.date(today), c.date(completeBy), result)
	})
}

// MoveLastDay changes a reservation's CompleteBy, to any day from its ReservedOn.
func (v *Village) MoveLastDay(vacancy, household string, completeBy Date) error {
	return v.report(func(c *call, result *C.waitlist_NothingOrProblem) C.waitlist_TryStatus {
		return C.waitlist_try_Village_move_last_day(c.heap, c.village, c.text(vacancy), c.text(household), c.date(completeBy), result)
	})
}

// FallThrough reports that the sale of a reserved home has failed, through no fault of the
// household's. That costs nothing, and the next MakeOffers passes the home on. The household is
// paused with no end date, and may be offered the same home again after Resume.
func (v *Village) FallThrough(vacancy, household string) error {
	return v.report(func(c *call, result *C.waitlist_NothingOrProblem) C.waitlist_TryStatus {
		return C.waitlist_try_Village_fall_through(c.heap, c.village, c.text(vacancy), c.text(household), result)
	})
}

func goReservation(from *C.waitlist_Reservation) *Reservation {
	return &Reservation{
		Household:  goText(&from.household),
		ReservedOn: goDate(&from.reserved_on),
		CompleteBy: goDate(&from.complete_by),
		UnmetNeeds: goTexts(&from.unmet_needs),
	}
}
