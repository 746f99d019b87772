// Example offers a cottage down a line of two households, who reply, and then saves the list.
package main

import (
	"fmt"
	"log"
	"time"

	"village/waitlist"
)

func main() {
	list := must(waitlist.New(waitlist.Policy{ReplyDays: 14, RefusalLimit: 3, Penalty: waitlist.BackOfLine}))
	defer list.Close()
	check(list.AddKind("cottage"))
	check(list.AddFeature("step-free"))

	// Ann and then Bob join the line. Ann needs a home without steps.
	check(list.Register("ann", "step-free"))
	check(list.AddPreference("ann", "cottage", date(2020, time.January, 1)))
	check(list.Register("bob"))
	check(list.AddPreference("bob", "cottage", date(2021, time.June, 5)))

	// A cottage with stairs is offered to Ann, who turns it down at no cost.
	today := date(2027, time.March, 1)
	check(list.OpenVacancy("3 Elm Walk", "cottage"))
	offer := must(list.MakeOffers(today))[0].Offer
	fmt.Println("Offered to", offer.Household, "until", offer.ReplyBy, "though it lacks", offer.UnmetNeeds)
	outcome := must(list.Decline("3 Elm Walk", "ann", today))
	fmt.Println("Her refusal is excused:", outcome.Cost == waitlist.ExcusedUnmetNeed)

	// It passes to Bob, who reserves it while his sale goes through.
	home := must(list.MakeOffers(today))[0]
	fmt.Println("Offered to", home.Offer.Household, "after skipping", home.Skipped[0].Household)
	check(list.Reserve("3 Elm Walk", "bob", today, date(2027, time.May, 31)))

	// A real program would store the save, and load it when it next starts.
	saved := must(list.Save())
	loaded := must(waitlist.Load(saved))
	defer loaded.Close()
	check(loaded.Accept("3 Elm Walk", "bob"))
	for _, place := range must(loaded.Line("cottage")) {
		fmt.Println("Still waiting:", place.Household, "since", place.Since)
	}
}

func date(year int, month time.Month, day int) waitlist.Date {
	return waitlist.Date{Year: year, Month: month, Day: day}
}

func must[T any](value T, err error) T {
	check(err)
	return value
}

func check(err error) {
	if err != nil {
		log.Fatal(err)
	}
}
