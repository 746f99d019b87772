package waitlist

import (
	"testing"
	"time"
)

func day(number int) Date { return DateOf(time.Date(2020, 1, 1+number, 0, 0, 0, 0, time.UTC)) }

// Ann, Bob and Cy wait for a cottage, in that order. Ann needs it to be step-free.
func sample(t *testing.T) *Village {
	v := empty(t)
	for i, household := range []string{"ann", "bob", "cy"} {
		ok(v.Register(household))
		ok(v.AddPreference(household, "cottage", day(i)))
	}
	ok(v.StateNeeds("ann", "step-free"))
	return v
}

func TestEachKindHasItsOwnLine(t *testing.T) {
	v := sample(t)
	ok(v.AddPreference("cy", "flat", day(5)))
	ok(v.AddPreference("ann", "flat", day(6)))
	equal(t, must(v.Line("flat")), []Place{{Household: "cy", Since: day(5)}, {Household: "ann", Since: day(6)}})
	ok(v.DropPreference("ann", "cottage"))
	ok(v.Leave("cy"))
	equal(t, must(v.Line("cottage")), []Place{{Household: "bob", Since: day(1)}})
}

func TestNeedsAndPausesReadBack(t *testing.T) {
	v := empty(t)
	id, needs := "Zoë \"\x00", []string{"pets", "step-free"}
	ok(v.Register(id, needs...))
	ok(v.Pause(id))
	equal(t, must(v.Household(id)), Household{Needs: needs, Paused: true})
	ok(v.PauseUntil(id, day(9)))
	equal(t, must(v.Household(id)), Household{Needs: needs, PausedUntil: day(9)})
	ok(v.Resume(id))
	equal(t, must(v.Household(id)), Household{Needs: needs})
}

func TestRejectedReportsAboutHouseholds(t *testing.T) {
	v := sample(t)
	ok(v.Register("di"))
	before := must(v.Save())
	fails(t, v.Register("ann"), ErrHouseholdExists)
	fails(t, v.Register("ed", "moat"), ErrUnknownFeature)
	fails(t, v.Register("ed", "pets", "\xff"), ErrInvalidArgument)
	fails(t, v.AddPreference("di", "cottage", day(0)), ErrDateOutOfOrder)
	_, err := v.Household("ed")
	fails(t, err, ErrUnknownHousehold)
	_, err = v.Line("villa")
	fails(t, err, ErrUnknownKind)
	for _, date := range []Date{{}, {2021, 2, 29}, {2100, 2, 29}, {2020, 13, 1}, {-1, 1, 1}, {10000, 1, 1}} {
		fails(t, v.AddPreference("di", "flat", date), ErrInvalidArgument)
		fails(t, v.PauseUntil("di", date), ErrInvalidArgument)
	}
	equal(t, must(v.Save()), before)
}

func TestADateIsTheDayInItsOwnTimeZone(t *testing.T) {
	morning := time.Date(2020, 1, 1, 9, 0, 0, 0, time.FixedZone("Auckland", 13*60*60))
	equal(t, DateOf(morning), Date{2020, 1, 1})
}

func TestTheEndsOfTheCalendarAreSaved(t *testing.T) {
	v := sample(t)
	ok(v.AddPreference("ann", "flat", Date{0, 2, 29}))
	ok(v.AddPreference("bob", "flat", Date{9999, 12, 31}))
	loaded := must(Load(must(v.Save())))
	defer loaded.Close()
	equal(t, must(loaded.Line("flat")), must(v.Line("flat")))
}
