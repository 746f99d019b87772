package waitlist

// #include "library.h"
import "C"

// A Household is what a household has told the village, apart from its preferences.
type Household struct {
	Needs       []string
	Paused      bool // Whether it has paused with no end date.
	PausedUntil Date // The day on which a pause with an end date ends, or ended.
}

// A Place is a household's place in one line.
type Place struct {
	Household      string
	Since          Date   // The day from which its seniority counts.
	Refusals       []Date // Those counted in this line since its last penalty.
	SuspendedUntil Date   // The day on which its latest suspension ends, or ended.
}

// Register adds a household. It has no seniority until it adds a preference.
func (v *Village) Register(household string, needs ...string) error {
	return v.report(func(c *call, result *C.waitlist_NothingOrProblem) C.waitlist_TryStatus {
		return C.waitlist_try_Village_register(c.heap, c.village, c.text(household), c.texts(needs), result)
	})
}

// StateNeeds replaces all of a household's needs.
func (v *Village) StateNeeds(household string, needs ...string) error {
	return v.report(func(c *call, result *C.waitlist_NothingOrProblem) C.waitlist_TryStatus {
		return C.waitlist_try_Village_state_needs(c.heap, c.village, c.text(household), c.texts(needs), result)
	})
}

// AddPreference puts a household at the back of a line, unless it's already in it.
func (v *Village) AddPreference(household, kind string, today Date) error {
	return v.report(func(c *call, result *C.waitlist_NothingOrProblem) C.waitlist_TryStatus {
		return C.waitlist_try_Village_add_preference(c.heap, c.village, c.text(household), c.text(kind), c.date(today), result)
	})
}

// DropPreference takes a household out of one line. Its seniority there is gone for good.
func (v *Village) DropPreference(household, kind string) error {
	return v.report(func(c *call, result *C.waitlist_NothingOrProblem) C.waitlist_TryStatus {
		return C.waitlist_try_Village_drop_preference(c.heap, c.village, c.text(household), c.text(kind), result)
	})
}

// Pause has a household skipped until it resumes. It keeps its places, and any home that it holds.
func (v *Village) Pause(household string) error {
	return v.setAvailability(household, C.waitlist_Availability_paused, nil)
}

// PauseUntil is like Pause, but the household is ready again on the day given.
func (v *Village) PauseUntil(household string, end Date) error {
	return v.setAvailability(household, C.waitlist_Availability_paused_until, &end)
}

// Resume ends a pause of either sort.
func (v *Village) Resume(household string) error {
	return v.setAvailability(household, C.waitlist_Availability_ready, nil)
}

func (v *Village) setAvailability(household string, kind C.uint8_t, end *Date) error {
	return v.report(func(c *call, result *C.waitlist_NothingOrProblem) C.waitlist_TryStatus {
		availability := alloc[C.waitlist_Availability](c, 1)
		availability.kind = kind
		if end != nil {
			*member[C.waitlist_Date](&availability.anon0[0]) = *c.date(*end)
		}
		return C.waitlist_try_Village_set_availability(c.heap, c.village, c.text(household), availability, result)
	})
}

// Leave takes a household off the whole list, and ends any offer or reservation that it holds.
func (v *Village) Leave(household string) error {
	return v.report(func(c *call, result *C.waitlist_NothingOrProblem) C.waitlist_TryStatus {
		return C.waitlist_try_Village_leave(c.heap, c.village, c.text(household), result)
	})
}

// Household returns a household's needs and its pause.
func (v *Village) Household(id string) (household Household, err error) {
	err = v.do(func(c *call) {
		result := alloc[C.waitlist_HouseholdOrProblem](c, 1)
		c.check(C.waitlist_try_Village_household(c.heap, c.village, c.text(id), result))
		c.rejectIf(result.kind == C.waitlist_HouseholdOrProblem_failed, &result.anon0[0])
		found := member[C.waitlist_Household](&result.anon0[0])
		household.Needs = goTexts(&found.needs)
		household.Paused = found.availability.kind == C.waitlist_Availability_paused
		if found.availability.kind == C.waitlist_Availability_paused_until {
			household.PausedUntil = goDate(member[C.waitlist_Date](&found.availability.anon0[0]))
		}
		c.check(C.waitlist_try_drop_Household(c.heap, found))
	})
	return household, err
}

// Line returns the line for a kind of home, most senior first.
func (v *Village) Line(kind string) (places []Place, err error) {
	err = v.do(func(c *call) {
		result := alloc[C.waitlist_PlaceListOrProblem](c, 1)
		c.check(C.waitlist_try_Village_line(c.heap, c.village, c.text(kind), result))
		c.rejectIf(result.kind == C.waitlist_PlaceListOrProblem_failed, &result.anon0[0])
		list := member[C.waitlist_PlaceList](&result.anon0[0])
		places = goList(&list.data, list.size, goPlace)
		c.check(C.waitlist_try_drop_PlaceList(c.heap, list))
	})
	return places, err
}

func goPlace(from *C.waitlist_Place) Place {
	place := Place{
		Household: goText(&from.household),
		Since:     goDate(&from.since),
		Refusals:  goList(&from.refusals.data, from.refusals.size, goDate),
	}
	if from.suspended_until.is_some {
		place.SuspendedUntil = goDate(&from.suspended_until.value)
	}
	return place
}
