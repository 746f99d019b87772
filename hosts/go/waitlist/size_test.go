package waitlist

import (
	"fmt"
	"testing"
	"time"
)

// This is far more than a village has: 10,000 households in each of two lines, with the first
// 1,000 paused, and 200 homes empty at once.
func TestAVeryLargeVillage(t *testing.T) {
	start := time.Now()
	lap := func(what string) {
		t.Log(what, time.Since(start))
		start = time.Now()
	}

	v := empty(t)
	for i := range 10_000 {
		id := fmt.Sprintf("h%05d", i)
		ok(v.Register(id, "pets"))
		ok(v.AddPreference(id, "cottage", day(i)))
		ok(v.AddPreference(id, "flat", day(i)))
		if i < 1000 {
			ok(v.Pause(id))
		}
	}
	for i := range 200 {
		ok(v.OpenVacancy(fmt.Sprint(i), []string{"cottage", "flat"}[i%2], "pets"))
	}
	lap("all the reports")

	vacancies := must(v.MakeOffers(day(10_000)))
	lap("offers")
	equal(t, len(vacancies), 200)
	for i, vacancy := range vacancies {
		equal(t, vacancy.Offer.Household, fmt.Sprintf("h%05d", 1000+i))
		equal(t, len(vacancy.Skipped), 1000+i)
	}

	saved := must(v.Save())
	lap(fmt.Sprintf("save of %d bytes", len(saved)))
	loaded := must(Load(saved))
	defer loaded.Close()
	lap("load")
	equal(t, must(loaded.Vacancies()), vacancies)
}
