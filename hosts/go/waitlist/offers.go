package waitlist

// #include "library.h"
import "C"

// A Vacancy is an empty home.
type Vacancy struct {
	ID           string
	Kind         string
	Features     []string
	TurnedDownBy []string
	Offer        *Offer       // This is nil if nobody holds an offer of it.
	Reservation  *Reservation // This takes the place of the offer, and is nil if the home isn't reserved.

	// The household that the last MakeOffers kept this home for, because it suits them and the one
	// that they had been offered didn't. It's nil if the home isn't waiting, and is no promise.
	WaitingFor *string

	// Everyone who was ahead of the offer's holder when it was made, or of the household that's waited
	// for, most senior first. If the last MakeOffers found nobody, this is the whole line as it was
	// then. A reservation keeps its offer's. It's emptied when the home is freed.
	Skipped []Skip
}

// An Offer stands until it's reserved, accepted, declined or lapsed, or its home or household is
// taken away.
type Offer struct {
	Household  string
	MadeOn     Date
	ReplyBy    Date
	UnmetNeeds []string // If there are any, turning the home down won't count.
}

// A Reason is why a household was skipped. If several apply, the first of these is given.
type Reason int

const (
	TurnedDown  Reason = C.waitlist_SkipReason_turned_down
	Paused      Reason = C.waitlist_SkipReason_paused
	PausedUntil Reason = C.waitlist_SkipReason_paused_until
	Suspended   Reason = C.waitlist_SkipReason_suspended_until
	UnmetNeeds  Reason = C.waitlist_SkipReason_unmet_needs
	HoldsOffer  Reason = C.waitlist_SkipReason_holds_offer
	HasReserved Reason = C.waitlist_SkipReason_has_reserved
)

// A Skip is a household that was passed over.
type Skip struct {
	Household string
	Reason    Reason
	Until     Date     // For PausedUntil and Suspended.
	Needs     []string // For UnmetNeeds.
	Vacancy   string   // For HoldsOffer and HasReserved.
}

// A Cost is what came of turning a home down, or of letting its offer lapse.
type Cost int

const (
	ExcusedUnmetNeed Cost = C.waitlist_Outcome_excused_unmet_need
	ExcusedSilence   Cost = C.waitlist_Outcome_excused_silence
	Counted          Cost = C.waitlist_Outcome_counted // It was a refusal, but brought no penalty.
	MovedToBack      Cost = C.waitlist_Outcome_moved_to_back
	RemovedFromLine  Cost = C.waitlist_Outcome_removed_from_line
	SuspendedUntil   Cost = C.waitlist_Outcome_suspended_until
)

// An Outcome is the result of Decline or Lapse.
type Outcome struct {
	Cost  Cost
	Until Date // For SuspendedUntil.
}

// OpenVacancy reports an empty home. It isn't offered until the next MakeOffers.
func (v *Village) OpenVacancy(id, kind string, features ...string) error {
	return v.report(func(c *call, result *C.waitlist_NothingOrProblem) C.waitlist_TryStatus {
		return C.waitlist_try_Village_open_vacancy(c.heap, c.village, c.text(id), c.text(kind), c.texts(features), result)
	})
}

// CorrectFeatures replaces a vacancy's features. Anyone who turned the home down while they had a
// need that it now lacks gets that refusal back, and any penalty since then is undone.
// A household in its line that it now suits, and didn't, no longer counts as having turned it down,
// unless it had a refusal of it that could be given back.
// It returns both sorts, in the order that they turned it down, since they're owed a letter.
// Once the vacancy is accepted or withdrawn, use GiveBackRefusal.
func (v *Village) CorrectFeatures(id string, features ...string) (households []string, err error) {
	return v.correct(func(c *call, result *C.waitlist_TextListOrProblem) C.waitlist_TryStatus {
		return C.waitlist_try_Village_correct_features(c.heap, c.village, c.text(id), c.texts(features), result)
	})
}

// CorrectKind changes a vacancy's kind, so that the next MakeOffers takes it down that line. It keeps
// its age, and who turned it down. Each refusal of it that still counts is given back, and any
// penalty since then is undone. It returns those households, in the order that they refused.
// Naming the kind that it has changes nothing. Any other fails with ErrVacancyHeld while the home is
// on offer or reserved.
func (v *Village) CorrectKind(id, kind string) (households []string, err error) {
	return v.correct(func(c *call, result *C.waitlist_TextListOrProblem) C.waitlist_TryStatus {
		return C.waitlist_try_Village_correct_kind(c.heap, c.village, c.text(id), c.text(kind), result)
	})
}

func (v *Village) correct(body func(*call, *C.waitlist_TextListOrProblem) C.waitlist_TryStatus) (households []string, err error) {
	err = v.do(func(c *call) {
		result := alloc[C.waitlist_TextListOrProblem](c, 1)
		c.check(body(c, result))
		c.rejectIf(result.kind == C.waitlist_TextListOrProblem_failed, &result.anon0[0])
		list := member[C.waitlist_TextList](&result.anon0[0])
		households = goTexts(list)
		c.check(C.waitlist_try_drop_TextList(c.heap, list))
	})
	return households, err
}

// WithdrawVacancy takes a home off the market. An offer or a reservation of it ends, at no cost to
// the household.
func (v *Village) WithdrawVacancy(id string) error {
	return v.report(func(c *call, result *C.waitlist_NothingOrProblem) C.waitlist_TryStatus {
		return C.waitlist_try_Village_withdraw_vacancy(c.heap, c.village, c.text(id), result)
	})
}

// Vacancies returns every open vacancy, oldest first.
func (v *Village) Vacancies() (vacancies []Vacancy, err error) {
	err = v.do(func(c *call) {
		list := alloc[C.waitlist_VacancyList](c, 1)
		c.check(C.waitlist_try_Village_open_vacancies(c.heap, c.village, list))
		vacancies = c.takeVacancies(list)
	})
	return vacancies, err
}

// MakeOffers offers each vacancy that isn't on offer or reserved to the most senior eligible
// household, oldest vacancy first. A home waits instead if it suits a household whose only obstacle
// is an offer that doesn't. It returns those vacancies, including any that wait or that nobody could
// be offered.
func (v *Village) MakeOffers(today Date) (vacancies []Vacancy, err error) {
	err = v.do(func(c *call) {
		result := alloc[C.waitlist_VacancyListOrProblem](c, 1)
		c.check(C.waitlist_try_Village_make_offers(c.heap, c.village, c.date(today), result))
		c.rejectIf(result.kind == C.waitlist_VacancyListOrProblem_failed, &result.anon0[0])
		vacancies = c.takeVacancies(member[C.waitlist_VacancyList](&result.anon0[0]))
	})
	return vacancies, err
}

// Accept reports that a household has taken a home that it was offered or had reserved. The vacancy
// closes, and the household leaves the list.
func (v *Village) Accept(vacancy, household string) error {
	return v.report(func(c *call, result *C.waitlist_NothingOrProblem) C.waitlist_TryStatus {
		return C.waitlist_try_Village_accept(c.heap, c.village, c.text(vacancy), c.text(household), result)
	})
}

// Decline reports that a household has turned a home down, or backed out of its reservation. The
// next MakeOffers passes it on. The date is the reply's own, which may be long past.
func (v *Village) Decline(vacancy, household string, declinedOn Date) (Outcome, error) {
	return v.passOn(func(c *call, result *C.waitlist_OutcomeOrProblem) C.waitlist_TryStatus {
		return C.waitlist_try_Village_decline(c.heap, c.village, c.text(vacancy), c.text(household), c.date(declinedOn), result)
	})
}

// Lapse ends an offer that is past its ReplyBy, or a reservation that is past its CompleteBy. Until
// it's called, a late reply is still taken. The date is the lapse's own, which may be long past.
func (v *Village) Lapse(vacancy, household string, lapsedOn Date) (Outcome, error) {
	return v.passOn(func(c *call, result *C.waitlist_OutcomeOrProblem) C.waitlist_TryStatus {
		return C.waitlist_try_Village_lapse(c.heap, c.village, c.text(vacancy), c.text(household), c.date(lapsedOn), result)
	})
}

func (v *Village) passOn(body func(*call, *C.waitlist_OutcomeOrProblem) C.waitlist_TryStatus) (outcome Outcome, err error) {
	err = v.do(func(c *call) {
		result := alloc[C.waitlist_OutcomeOrProblem](c, 1)
		c.check(body(c, result))
		c.rejectIf(result.kind == C.waitlist_OutcomeOrProblem_failed, &result.anon0[0])
		from := member[C.waitlist_Outcome](&result.anon0[0])
		outcome.Cost = Cost(from.kind)
		if outcome.Cost == SuspendedUntil {
			outcome.Until = goDate(member[C.waitlist_Date](&from.anon0[0]))
		}
	})
	return outcome, err
}

// GiveBackRefusal takes the last refusal that a household made on a day in one line off its count,
// and undoes any penalty since then. It works whether or not that vacancy is still open. Here and
// in a correction, undoing a suspension wipes all the refusals that brought it.
func (v *Village) GiveBackRefusal(household, kind string, refusedOn Date) error {
	return v.report(func(c *call, result *C.waitlist_NothingOrProblem) C.waitlist_TryStatus {
		return C.waitlist_try_Village_give_back_refusal(c.heap, c.village, c.text(household), c.text(kind), c.date(refusedOn), result)
	})
}

// takeVacancies copies a list that the library made, and frees it.
func (c *call) takeVacancies(list *C.waitlist_VacancyList) []Vacancy {
	vacancies := goList(&list.data, list.size, goVacancy)
	c.check(C.waitlist_try_drop_VacancyList(c.heap, list))
	return vacancies
}

func goVacancy(from *C.waitlist_Vacancy) Vacancy {
	vacancy := Vacancy{
		ID:           goText(&from.id),
		Kind:         goText(&from.kind),
		Features:     goTexts(&from.features),
		TurnedDownBy: goTexts(&from.turned_down_by),
		Skipped:      goList(&from.skipped.data, from.skipped.size, goSkip),
	}
	if offer := &from.offer.value; from.offer.is_some {
		vacancy.Offer = &Offer{
			Household:  goText(&offer.household),
			MadeOn:     goDate(&offer.made_on),
			ReplyBy:    goDate(&offer.reply_by),
			UnmetNeeds: goTexts(&offer.unmet_needs),
		}
	}
	if from.reservation.is_some {
		vacancy.Reservation = goReservation(&from.reservation.value)
	}
	if from.waiting_for.is_some {
		household := goText(&from.waiting_for.value)
		vacancy.WaitingFor = &household
	}
	return vacancy
}

func goSkip(from *C.waitlist_Skip) Skip {
	skip := Skip{Household: goText(&from.household), Reason: Reason(from.reason.kind)}
	union := &from.reason.anon0[0]
	switch skip.Reason {
	case PausedUntil, Suspended:
		skip.Until = goDate(member[C.waitlist_Date](union))
	case UnmetNeeds:
		skip.Needs = goTexts(member[C.waitlist_TextList](union))
	case HoldsOffer, HasReserved:
		skip.Vacancy = goText(member[C.waitlist_Text](union))
	}
	return skip
}
