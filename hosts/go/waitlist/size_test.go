package waitlist

import (
	"fmt"
	"testing"
	"time"
)

func stopwatch(t *testing.T) (lap func(what string)) {
	start := time.Now()
	return func(what string) {
		t.Log(what, time.Since(start))
		start = time.Now()
	}
}

// This is far more than a village has: 10,000 households in each of two lines, with the first
// 1,000 paused, and 200 homes empty at once.
func TestAVeryLargeVillage(t *testing.T) {
	lap := stopwatch(t)
	v := empty(t)
	for i := range 10_000 {
		id := fmt.Sprintf("h%05d", i)
		ok(v.Register(id, "pets"))
		ok(v.AddPreference(id, "cottage", day(i)))
		ok(v.AddPreference(id, "flat", day(i)))
		if i < 1000 {
			ok(v.Pause(id))
		}
	}
	for i := range 200 {
		ok(v.OpenVacancy(fmt.Sprint(i), []string{"cottage", "flat"}[i%2], "pets"))
	}
	lap("all the reports")

	vacancies := must(v.MakeOffers(day(10_000)))
	lap("offers")
	equal(t, len(vacancies), 200)
	for i, vacancy := range vacancies {
		equal(t, vacancy.Offer.Household, fmt.Sprintf("h%05d", 1000+i))
		equal(t, len(vacancy.Skipped), 1000+i)
	}

	saved := must(v.Save())
	lap(fmt.Sprintf("save of %d bytes", len(saved)))
	loaded := must(Load(saved))
	defer loaded.Close()
	lap("load")
	equal(t, must(loaded.Vacancies()), vacancies)
}

// One home that was wrongly listed removes 1,000 of 10,000 households, and then 200 homes wait.
func TestManyRefusalsAndWaitingHomes(t *testing.T) {
	lap := stopwatch(t)
	id := func(i int) string { return fmt.Sprintf("h%05d", i) }

	v := empty(t)
	ok(v.SetPolicy(Policy{RefusalLimit: 1, Penalty: Removal}))
	for i := range 10_000 {
		ok(v.Register(id(i), "step-free"))
		ok(v.AddPreference(id(i), "cottage", day(i/100)))
	}
	before := must(v.Line("cottage"))
	ok(v.OpenVacancy("stairs", "cottage", "step-free"))
	for i := range 1000 {
		must(v.MakeOffers(day(100)))
		must(v.Decline("stairs", id(i), day(100)))
	}
	lap("all the reports")

	for i := 0; i < 1000; i += 2 {
		ok(v.GiveBackRefusal(id(i), "cottage", day(100)))
	}
	lap("giving 500 back by hand")
	equal(t, len(must(v.CorrectFeatures("stairs"))), 500)
	lap("giving 500 back by a correction")
	equal(t, must(v.Line("cottage")), before)

	for i := range 1000 {
		ok(v.Pause(id(i)))
	}
	for i := range 200 {
		ok(v.OpenVacancy(fmt.Sprint(i), "cottage", "step-free"))
	}
	vacancies := must(v.MakeOffers(day(101)))
	lap("offers")
	equal(t, len(vacancies), 201)
	for _, vacancy := range vacancies[1:] {
		equal(t, *vacancy.WaitingFor, id(1000))
		equal(t, len(vacancy.Skipped), 1000)
	}
}

// A flat that was listed as a cottage sends 1,000 of 10,000 households to the back of that line.
func TestManyRefusalsOfTheWrongKind(t *testing.T) {
	lap := stopwatch(t)
	v := empty(t)
	ok(v.SetPolicy(Policy{RefusalLimit: 1, Penalty: BackOfLine}))
	var ids []string
	for i := range 10_000 {
		ids = append(ids, fmt.Sprintf("h%05d", i))
		ok(v.Register(ids[i]))
		ok(v.AddPreference(ids[i], "cottage", day(i/100)))
		ok(v.AddPreference(ids[i], "flat", day(i/100)))
	}
	before := must(v.Line("cottage"))
	ok(v.OpenVacancy("loft", "cottage"))
	for _, id := range ids[:1000] {
		must(v.MakeOffers(day(100)))
		must(v.Decline("loft", id, day(100)))
	}
	lap("all the reports")

	equal(t, must(v.CorrectKind("loft", "flat")), ids[:1000])
	lap("giving 1,000 back by a correction")
	equal(t, must(v.Line("cottage")), before)
	equal(t, must(v.MakeOffers(day(100)))[0].Offer.Household, ids[1000])
}

// Of 10,000 households, 1,000 turn down a home whose listing left out a feature. Once that's corrected
// they refuse it after all, and then another, which brings a penalty. Half the line joined later.
func TestManyMistakes(t *testing.T) {
	for _, penalty := range []Penalty{BackOfLine, Suspension} {
		lap := stopwatch(t)
		v := empty(t)
		ok(v.SetPolicy(Policy{RefusalLimit: 2, Penalty: penalty}))
		var ids []string
		for i := range 10_000 {
			ids = append(ids, fmt.Sprintf("h%05d", i))
			ok(v.Register(ids[i], "step-free"))
			ok(v.AddPreference(ids[i], "cottage", day(i/50)))
		}
		want := must(v.Line("cottage"))
		allDecline := func(home string) {
			for _, id := range ids[:1000] {
				must(v.MakeOffers(day(100)))
				must(v.Decline(home, id, day(100)))
			}
		}
		ok(v.OpenVacancy("oak", "cottage"))
		allDecline("oak")
		lap("all the reports")
		equal(t, must(v.CorrectFeatures("oak", "step-free")), ids[:1000])
		lap("offering a home to 1,000 again")

		allDecline("oak")
		ok(v.WithdrawVacancy("oak"))
		ok(v.OpenVacancy("elm", "cottage", "step-free"))
		allDecline("elm")
		lap("2,000 refusals")
		equal(t, must(v.CorrectKind("elm", "flat")), ids[:1000])
		lap("undoing 1,000 penalties")
		if penalty == BackOfLine {
			for i := range 1000 {
				want[i].Refusals = []Date{day(100)}
			}
		}
		equal(t, must(v.Line("cottage")), want)
	}
}

// Of 10,000 households, 200 reserve a home and are skipped for 200 more. Then their sales all end.
func TestManyReservations(t *testing.T) {
	lap := stopwatch(t)
	id := func(i int) string { return fmt.Sprintf("h%05d", i) }

	v := empty(t)
	for i := range 10_000 {
		ok(v.Register(id(i)))
		ok(v.AddPreference(id(i), "cottage", day(0)))
	}
	for i := range 200 {
		ok(v.OpenVacancy(fmt.Sprint(i), "cottage"))
	}
	must(v.MakeOffers(day(1)))
	for i := range 200 {
		ok(v.OpenVacancy(fmt.Sprint(200+i), "cottage"))
	}
	lap("all the reports")

	for i := range 200 {
		ok(v.Reserve(fmt.Sprint(i), id(i), day(2), day(90)))
		ok(v.MoveLastDay(fmt.Sprint(i), id(i), day(60)))
	}
	lap("reserving 200, and moving their last days")
	vacancies := must(v.MakeOffers(day(2)))
	lap("offers")
	equal(t, len(vacancies), 200)
	for i, vacancy := range vacancies {
		equal(t, vacancy.Offer.Household, id(200+i))
		equal(t, vacancy.Skipped[i], Skip{Household: id(i), Reason: HasReserved, Vacancy: fmt.Sprint(i)})
	}

	loaded := must(Load(must(v.Save())))
	defer loaded.Close()
	lap("save and load")
	for i := 0; i < 200; i += 4 {
		ok(loaded.FallThrough(fmt.Sprint(i), id(i)))
		must(loaded.Decline(fmt.Sprint(i+1), id(i+1), day(61)))
		must(loaded.Lapse(fmt.Sprint(i+2), id(i+2), day(61)))
		ok(loaded.Accept(fmt.Sprint(i+3), id(i+3)))
	}
	lap("ending 200")
	equal(t, len(must(loaded.MakeOffers(day(61)))), 150)
}
