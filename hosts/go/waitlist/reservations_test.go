package waitlist

import (
	"errors"
	"sync"
	"sync/atomic"
	"testing"
)

// Ann is offered c1, which has stairs.
func offered(t *testing.T) *Village {
	v := sample(t)
	ok(v.OpenVacancy("c1", "cottage"))
	must(v.MakeOffers(day(10)))
	return v
}

func TestAReservationReadsBack(t *testing.T) {
	v := offered(t)
	ok(errors.Join(v.Reserve("c1", "ann", day(12), day(90)), v.OpenVacancy("c2", "cottage", "step-free")))
	equal(t, must(v.Vacancies())[0].Reservation.CompleteBy, day(90))
	ok(v.MoveLastDay("c1", "ann", day(120)))
	offers := must(v.MakeOffers(day(12)))
	equal(t, offers, []Vacancy{{
		ID: "c2", Kind: "cottage", Features: []string{"step-free"},
		Offer:   &Offer{Household: "bob", MadeOn: day(12), ReplyBy: day(26)},
		Skipped: []Skip{{Household: "ann", Reason: HasReserved, Vacancy: "c1"}},
	}})

	loaded := must(Load(must(v.Save())))
	defer loaded.Close()
	equal(t, must(loaded.Vacancies()), []Vacancy{{
		ID: "c1", Kind: "cottage",
		Reservation: &Reservation{Household: "ann", ReservedOn: day(12), CompleteBy: day(120), UnmetNeeds: []string{"step-free"}},
	}, offers[0]})
	ok(loaded.Accept("c1", "ann"))
	equal(t, must(loaded.Vacancies()), offers)
}

func TestASaleFallsThrough(t *testing.T) {
	v := offered(t)
	before := must(v.Line("cottage"))
	ok(errors.Join(v.Reserve("c1", "ann", day(12), day(90)), v.FallThrough("c1", "ann")))
	equal(t, must(v.Household("ann")).Paused, true)
	equal(t, must(v.Line("cottage")), before)
	equal(t, must(v.Vacancies()), []Vacancy{{ID: "c1", Kind: "cottage"}})
}

func TestRejectedReportsAboutReservations(t *testing.T) {
	v := offered(t)
	fails(t, v.Reserve("c1", "bob", day(12), day(90)), ErrNoSuchOffer)
	fails(t, v.Reserve("c1", "ann", day(9), day(90)), ErrDateOutOfOrder)
	fails(t, v.Reserve("c1", "ann", day(12), day(11)), ErrLastDayTooEarly)
	fails(t, v.Reserve("c1", "ann", day(12), Date{}), ErrInvalidArgument)
	fails(t, v.MoveLastDay("c1", "ann", day(90)), ErrNoSuchReservation)
	fails(t, v.FallThrough("c1", "ann"), ErrNoSuchReservation)

	ok(v.Reserve("c1", "ann", day(12), day(90)))
	fails(t, v.Reserve("c1", "ann", day(12), day(90)), ErrAlreadyReserved)
	fails(t, v.MoveLastDay("c1", "ann", day(11)), ErrLastDayTooEarly)
	fails(t, v.MoveLastDay("c1", "ann", Date{}), ErrInvalidArgument)
	fails(t, v.DropPreference("ann", "cottage"), ErrSalePending)
	_, err := v.Lapse("c1", "ann", day(90))
	fails(t, err, ErrNotOverdue)
}

// Half of the clerks report a failed sale and half a completed one, each after trying to reserve.
func TestClerksReportingOneSaleAtOnce(t *testing.T) {
	v := offered(t)
	var clerks sync.WaitGroup
	var reserved, ended atomic.Int64
	for clerk := range 16 {
		clerks.Add(1)
		go func() {
			defer clerks.Done()
			if v.Reserve("c1", "ann", day(12), day(90)) == nil {
				reserved.Add(1)
			}
			end := []func(vacancy, household string) error{v.FallThrough, v.Accept}[clerk%2]
			if end("c1", "ann") == nil {
				ended.Add(1)
			}
		}()
	}
	clerks.Wait()
	equal(t, reserved.Load(), 1)
	equal(t, ended.Load(), 1)
}
