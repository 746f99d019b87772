package waitlist

import (
	"fmt"
	"testing"
	"time"
)

func stopwatch(t *testing.T) (lap func(what string)) {
	start := time.Now()
	return func(what string) {
		t.Log(what, time.Since(start))
		start = time.Now()
	}
}

// This is far more than a village has: 10,000 households in each of two lines, with the first
// 1,000 paused, and 200 homes empty at once.
func TestAVeryLargeVillage(t *testing.T) {
	lap := stopwatch(t)
	v := empty(t)
	for i := range 10_000 {
		id := fmt.Sprintf("h%05d", i)
		ok(v.Register(id, "pets"))
		ok(v.AddPreference(id, "cottage", day(i)))
		ok(v.AddPreference(id, "flat", day(i)))
		if i < 1000 {
			ok(v.Pause(id))
		}
	}
	for i := range 200 {
		ok(v.OpenVacancy(fmt.Sprint(i), []string{"cottage", "flat"}[i%2], "pets"))
	}
	lap("all the reports")

	vacancies := must(v.MakeOffers(day(10_000)))
	lap("offers")
	equal(t, len(vacancies), 200)
	for i, vacancy := range vacancies {
		equal(t, vacancy.Offer.Household, fmt.Sprintf("h%05d", 1000+i))
		equal(t, len(vacancy.Skipped), 1000+i)
	}

	saved := must(v.Save())
	lap(fmt.Sprintf("save of %d bytes", len(saved)))
	loaded := must(Load(saved))
	defer loaded.Close()
	lap("load")
	equal(t, must(loaded.Vacancies()), vacancies)
}

// One home that was wrongly listed removes 1,000 of 10,000 households, and then 200 homes wait.
func TestManyRefusalsAndWaitingHomes(t *testing.T) {
	lap := stopwatch(t)
	id := func(i int) string { return fmt.Sprintf("h%05d", i) }

	v := empty(t)
	ok(v.SetPolicy(Policy{RefusalLimit: 1, Penalty: Removal}))
	for i := range 10_000 {
		ok(v.Register(id(i), "step-free"))
		ok(v.AddPreference(id(i), "cottage", day(i/100)))
	}
	before := must(v.Line("cottage"))
	ok(v.OpenVacancy("stairs", "cottage", "step-free"))
	for i := range 1000 {
		must(v.MakeOffers(day(100)))
		must(v.Decline("stairs", id(i), day(100)))
	}
	lap("all the reports")

	for i := 0; i < 1000; i += 2 {
		ok(v.GiveBackRefusal(id(i), "cottage", day(100)))
	}
	lap("giving 500 back by hand")
	equal(t, len(must(v.CorrectFeatures("stairs"))), 500)
	lap("giving 500 back by a correction")
	equal(t, must(v.Line("cottage")), before)

	for i := range 1000 {
		ok(v.Pause(id(i)))
	}
	for i := range 200 {
		ok(v.OpenVacancy(fmt.Sprint(i), "cottage", "step-free"))
	}
	vacancies := must(v.MakeOffers(day(101)))
	lap("offers")
	equal(t, len(vacancies), 201)
	for _, vacancy := range vacancies[1:] {
		equal(t, *vacancy.WaitingFor, id(1000))
		equal(t, len(vacancy.Skipped), 1000)
	}
}
