package waitlist

// #include "library.h"
import "C"

import "errors"

// A call that returns one of these has changed nothing. Test for them with errors.Is.
var (
	ErrUnknownHousehold  = errors.New("no such household")
	ErrUnknownKind       = errors.New("no such kind of home")
	ErrUnknownFeature    = errors.New("no such feature")
	ErrUnknownVacancy    = errors.New("no such vacancy")
	ErrHouseholdExists   = errors.New("the household is already registered")
	ErrVacancyExists     = errors.New("the vacancy is already open")
	ErrReplyNeeded       = errors.New("the household has to answer its offer first")
	ErrNoSuchOffer       = errors.New("the vacancy isn't on offer to that household")
	ErrNoSuchRefusal     = errors.New("no refusal of that day is on record for the household in that line")
	ErrAlreadyReserved   = errors.New("the household has already reserved that home")
	ErrNoSuchReservation = errors.New("the household hasn't reserved that home")
	ErrSalePending       = errors.New("the household has reserved a home of that kind")
	ErrLastDayTooEarly   = errors.New("the last day for completing the sale is before the day of reserving")
	ErrVacancyHeld       = errors.New("the home's kind can't change while it's on offer or reserved")
	ErrNotOverdue        = errors.New("the household still has time to reply, or to complete its sale")
	ErrDateOutOfOrder    = errors.New("the date is before the offer or the reservation, or before the last place in the line")
	ErrDateOutOfRange    = errors.New("the policy leads to a date after the year 9999")
	ErrInvalidArgument   = errors.New("invalid argument")
	ErrBadSave           = errors.New("not a valid saved list")
	ErrClosed            = errors.New("the list is closed")
)

// ErrLost means that the library had to stop a call, as when memory runs out. The Village is then
// closed, and has to be loaded again from its last save.
var ErrLost = errors.New("the list in memory was lost")

var problems = map[C.waitlist_Problem]error{
	C.waitlist_Problem_unknown_household:   ErrUnknownHousehold,
	C.waitlist_Problem_unknown_kind:        ErrUnknownKind,
	C.waitlist_Problem_unknown_feature:     ErrUnknownFeature,
	C.waitlist_Problem_unknown_vacancy:     ErrUnknownVacancy,
	C.waitlist_Problem_household_exists:    ErrHouseholdExists,
	C.waitlist_Problem_vacancy_exists:      ErrVacancyExists,
	C.waitlist_Problem_reply_needed:        ErrReplyNeeded,
	C.waitlist_Problem_no_such_offer:       ErrNoSuchOffer,
	C.waitlist_Problem_not_overdue:         ErrNotOverdue,
	C.waitlist_Problem_date_out_of_order:   ErrDateOutOfOrder,
	C.waitlist_Problem_date_out_of_range:   ErrDateOutOfRange,
	C.waitlist_Problem_no_such_refusal:     ErrNoSuchRefusal,
	C.waitlist_Problem_already_reserved:    ErrAlreadyReserved,
	C.waitlist_Problem_no_such_reservation: ErrNoSuchReservation,
	C.waitlist_Problem_sale_pending:        ErrSalePending,
	C.waitlist_Problem_last_day_too_early:  ErrLastDayTooEarly,
	C.waitlist_Problem_vacancy_held:        ErrVacancyHeld,
}
