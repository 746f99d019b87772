// Sales is a small sales program. It keeps the contact details and writes the letters, and leaves
// every decision to the waiting list. It plays out a few years at one village.
package main

import (
	"fmt"
	"log"
	"strings"
	"time"

	"village/waitlist"
)

// The list only knows these ids.
var contacts = map[string]string{
	"h1": "Mrs Abbott",
	"h2": "Mr and Mrs Baker",
	"h3": "Dr Chen",
	"h4": "Ms Diaz",
}

type office struct{ list *waitlist.Village }

func main() {
	list, err := waitlist.New(waitlist.Policy{ReplyDays: 14, RefusalLimit: 2, Penalty: waitlist.BackOfLine})
	check(err)
	check(list.AddKind("cottage"))
	check(list.AddKind("flat"))
	check(list.AddFeature("step-free"))

	check(list.Register("h4"))
	check(list.AddPreference("h4", "flat", on("2018-06-01")))
	check(list.Register("h1", "step-free"))
	check(list.AddPreference("h1", "cottage", on("2019-03-04")))
	check(list.Register("h2"))
	check(list.AddPreference("h2", "cottage", on("2020-07-15")))
	check(list.Register("h3"))
	check(list.AddPreference("h3", "cottage", on("2021-01-20")))
	check(list.AddPreference("h4", "cottage", on("2023-09-12"))) // Her years for a flat don't count here.
	check(list.PauseUntil("h2", on("2026-01-01")))

	// A real program would store this after each change, along with its own records.
	saved, err := list.Save()
	check(err)
	list.Close()
	list, err = waitlist.Load(saved)
	check(err)
	defer list.Close()

	desk := office{list}
	check(list.OpenVacancy("3 Elm Walk", "cottage"))
	check(list.OpenVacancy("8 Oak Row", "cottage", "step-free"))
	desk.sendOffers(on("2025-04-01"))
	desk.decline("3 Elm Walk", "h1", on("2025-04-03"))
	desk.decline("3 Elm Walk", "h3", on("2025-04-10"))
	desk.decline("3 Elm Walk", "h4", on("2025-04-16"))
	desk.accept("8 Oak Row", "h1")
	desk.sendOffers(on("2026-01-01"))
	desk.accept("3 Elm Walk", "h2")
	check(list.OpenVacancy("5 Elm Walk", "cottage"))
	desk.sendOffers(on("2026-05-11"))
	desk.decline("5 Elm Walk", "h3", on("2026-05-20"))
	desk.reserve("5 Elm Walk", "h4", on("2026-05-28"), on("2026-08-31"))
	check(list.OpenVacancy("2 The Lofts", "flat"))
	desk.sendOffers(on("2026-06-15"))
	desk.fallThrough("5 Elm Walk", "h4", on("2026-08-10"))
	check(list.Resume("h4"))
	desk.sendOffers(on("2026-11-02"))
	desk.printLine("cottage")
}

func (o office) sendOffers(today waitlist.Date) {
	vacancies, err := o.list.MakeOffers(today)
	check(err)
	for _, vacancy := range vacancies {
		if vacancy.WaitingFor != nil {
			fmt.Printf("%v: %s is waiting for %s.\n", today, vacancy.ID, contacts[*vacancy.WaitingFor])
		} else if offer := vacancy.Offer; offer == nil {
			fmt.Printf("%v: nobody can be offered %s yet.\n", today, vacancy.ID)
		} else {
			fmt.Printf("%v: Dear %s, %s is yours if you reply by %v.\n", today, contacts[offer.Household], vacancy.ID, offer.ReplyBy)
			if len(offer.UnmetNeeds) > 0 {
				fmt.Printf("  It isn't %s, so you may say no freely.\n", strings.Join(offer.UnmetNeeds, " or "))
			}
		}
		for _, skip := range vacancy.Skipped {
			fmt.Printf("  (Skipped %s: %s.)\n", contacts[skip.Household], explain(skip))
		}
	}
}

func explain(skip waitlist.Skip) string {
	switch skip.Reason {
	case waitlist.TurnedDown:
		return "turned this home down"
	case waitlist.Paused:
		return "paused"
	case waitlist.PausedUntil:
		return "paused until " + skip.Until.String()
	case waitlist.Suspended:
		return "suspended until " + skip.Until.String()
	case waitlist.UnmetNeeds:
		return "needs " + strings.Join(skip.Needs, " and ")
	case waitlist.HoldsOffer:
		return "is considering " + skip.Vacancy
	case waitlist.HasReserved:
		return "has reserved " + skip.Vacancy
	}
	panic("unknown reason")
}

// decline acknowledges a reply, and passes the home on.
func (o office) decline(vacancy, household string, today waitlist.Date) {
	outcome, err := o.list.Decline(vacancy, household, today)
	check(err)
	fmt.Printf("%v: Dear %s, you turned down %s. %s\n", today, contacts[household], vacancy, consequence(outcome))
	o.sendOffers(today)
}

func consequence(outcome waitlist.Outcome) string {
	switch outcome.Cost {
	case waitlist.ExcusedUnmetNeed, waitlist.ExcusedSilence:
		return "That doesn't count as a refusal."
	case waitlist.Counted:
		return "That counts as a refusal, but you keep your place."
	case waitlist.MovedToBack:
		return "You now move to the back of that line."
	case waitlist.RemovedFromLine:
		return "You are no longer in that line."
	case waitlist.SuspendedUntil:
		return "You won't be offered that kind of home until " + outcome.Until.String() + "."
	}
	panic("unknown cost")
}

func (o office) reserve(vacancy, household string, today, completeBy waitlist.Date) {
	check(o.list.Reserve(vacancy, household, today, completeBy))
	fmt.Printf("%v: Dear %s, %s is reserved for you. Please complete by %v.\n", today, contacts[household], vacancy, completeBy)
}

// fallThrough acknowledges a failed sale, and passes the home on.
func (o office) fallThrough(vacancy, household string, today waitlist.Date) {
	check(o.list.FallThrough(vacancy, household))
	fmt.Printf("%v: Dear %s, we're sorry that your sale fell through. You keep your place, so tell us when you're ready.\n", today, contacts[household])
	o.sendOffers(today)
}

func (o office) accept(vacancy, household string) {
	check(o.list.Accept(vacancy, household))
	fmt.Printf("Dear %s, welcome to %s!\n", contacts[household], vacancy)
}

func (o office) printLine(kind string) {
	places, err := o.list.Line(kind)
	check(err)
	fmt.Printf("Waiting for a %s:\n", kind)
	for i, place := range places {
		fmt.Printf("  %d. %s, since %v\n", i+1, contacts[place.Household], place.Since)
	}
}

func on(date string) waitlist.Date {
	t, err := time.Parse(time.DateOnly, date)
	check(err)
	return waitlist.DateOf(t)
}

func check(err error) {
	if err != nil {
		log.Fatal(err)
	}
}
