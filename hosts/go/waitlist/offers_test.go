package waitlist

import (
	"errors"
	"fmt"
	"math"
	"sync"
	"sync/atomic"
	"testing"
)

func TestEveryReasonForASkip(t *testing.T) {
	v := sample(t)
	ok(v.SetPolicy(Policy{ReplyDays: 7, RefusalLimit: 1, Penalty: Suspension, SuspensionDays: 30, SkipsUnmetNeeds: true}))
	for _, household := range []string{"di", "ed", "flo", "gus"} {
		ok(errors.Join(v.Register(household), v.AddPreference(household, "cottage", day(5))))
	}
	ok(errors.Join(v.Pause("bob"), v.PauseUntil("cy", day(20)), v.OpenVacancy("c1", "cottage"), v.OpenVacancy("c2", "cottage", "pets")))
	must(v.MakeOffers(day(10)))
	equal(t, must(v.Decline("c1", "di", day(11))), Outcome{SuspendedUntil, day(41)})
	must(v.Decline("c2", "ed", day(12)))
	equal(t, must(v.Line("cottage"))[3], Place{Household: "di", Since: day(5), SuspendedUntil: day(41)})

	vacancies := must(v.MakeOffers(day(12)))
	equal(t, vacancies[1], Vacancy{
		ID: "c2", Kind: "cottage", Features: []string{"pets"}, TurnedDownBy: []string{"ed"},
		Offer: &Offer{Household: "gus", MadeOn: day(12), ReplyBy: day(19)},
		Skipped: []Skip{
			{Household: "ann", Reason: UnmetNeeds, Needs: []string{"step-free"}},
			{Household: "bob", Reason: Paused},
			{Household: "cy", Reason: PausedUntil, Until: day(20)},
			{Household: "di", Reason: Suspended, Until: day(41)},
			{Household: "ed", Reason: TurnedDown},
			{Household: "flo", Reason: HoldsOffer, Vacancy: "c1"},
		},
	})
	equal(t, must(v.Vacancies()), vacancies)
}

func TestASuitableHomeWaits(t *testing.T) {
	v := empty(t)
	senior := "" // Even this is a name.
	for _, household := range []string{"di", senior, "bob"} {
		ok(errors.Join(v.Register(household), v.AddPreference(household, "cottage", day(0))))
	}
	ok(errors.Join(v.Pause("di"), v.StateNeeds(senior, "step-free")))
	ok(errors.Join(v.OpenVacancy("stairs", "cottage"), v.OpenVacancy("level", "cottage", "step-free")))
	vacancies := must(v.MakeOffers(day(10)))
	equal(t, vacancies[1], Vacancy{
		ID: "level", Kind: "cottage", Features: []string{"step-free"},
		WaitingFor: &senior, Skipped: []Skip{{Household: "di", Reason: Paused}},
	})

	loaded := must(Load(must(v.Save())))
	defer loaded.Close()
	equal(t, must(loaded.Vacancies()), vacancies)
	must(loaded.Decline("stairs", senior, day(12)))
	level := must(loaded.MakeOffers(day(12)))[1]
	equal(t, level.Offer.Household, senior)
	equal(t, level.WaitingFor, nil)
}

func TestWhatSilenceCosts(t *testing.T) {
	for cost, policy := range map[Cost]Policy{
		ExcusedSilence:  {RefusalLimit: 1, Penalty: Removal},
		Counted:         {RefusalLimit: 1, Penalty: NoPenalty, SilenceCounts: true},
		MovedToBack:     {RefusalLimit: 1, Penalty: BackOfLine, SilenceCounts: true},
		RemovedFromLine: {RefusalLimit: 1, Penalty: Removal, SilenceCounts: true},
	} {
		v := sample(t)
		ok(errors.Join(v.SetPolicy(policy), v.OpenVacancy("c1", "cottage", "step-free")))
		must(v.MakeOffers(day(10)))
		equal(t, must(v.Lapse("c1", "ann", day(11))), Outcome{Cost: cost})
	}
}

func TestAnOfferPassesDownTheLine(t *testing.T) {
	v := sample(t)
	ok(v.OpenVacancy("c1", "cottage", "step-free"))
	must(v.CorrectFeatures("c1"))
	equal(t, must(v.MakeOffers(day(10)))[0].Offer.UnmetNeeds, []string{"step-free"})
	equal(t, must(v.Decline("c1", "ann", day(11))).Cost, ExcusedUnmetNeed)
	must(v.MakeOffers(day(11)))
	equal(t, must(v.Decline("c1", "bob", day(12))).Cost, Counted)
	must(v.MakeOffers(day(12)))
	ok(v.Accept("c1", "cy"))
	equal(t, must(v.Line("cottage")), []Place{
		{Household: "ann", Since: day(0)},
		{Household: "bob", Since: day(1), Refusals: []Date{day(12)}},
	})
	equal(t, must(v.Vacancies()), nil)
}

func TestAReplyIsEnteredLate(t *testing.T) {
	v := sample(t)
	ok(errors.Join(v.SetPolicy(Policy{RefusalLimit: 1, Penalty: BackOfLine}), v.OpenVacancy("c1", "cottage", "step-free")))
	must(v.MakeOffers(day(10)))
	ok(errors.Join(v.Register("di"), v.AddPreference("di", "cottage", day(12))))
	equal(t, must(v.Decline("c1", "ann", day(11))).Cost, MovedToBack)
	equal(t, must(v.Line("cottage"))[2:], []Place{{Household: "ann", Since: day(11)}, {Household: "di", Since: day(12)}})
}

func TestACorrectionReplacesTheFeatures(t *testing.T) {
	v := sample(t)
	ok(v.OpenVacancy("c1", "cottage", "step-free"))
	equal(t, must(v.CorrectFeatures("c1", "pets")), nil)
	equal(t, must(v.Vacancies())[0].Features, []string{"pets"})
}

func TestALateCorrectionUndoesAPenalty(t *testing.T) {
	v := sample(t)
	before := must(v.Line("cottage"))
	ok(errors.Join(v.SetPolicy(Policy{RefusalLimit: 1, Penalty: Removal}), v.OpenVacancy("c1", "cottage", "step-free")))
	must(v.MakeOffers(day(10)))
	equal(t, must(v.Decline("c1", "ann", day(10))).Cost, RemovedFromLine)

	loaded := must(Load(must(v.Save())))
	defer loaded.Close()
	equal(t, must(loaded.CorrectFeatures("c1")), []string{"ann"})
	equal(t, must(loaded.Line("cottage")), before)
}

func TestAHomeThatTurnsOutToSuitIsOfferedAgain(t *testing.T) {
	v := sample(t)
	ok(v.OpenVacancy("c1", "cottage"))
	must(v.MakeOffers(day(10)))
	equal(t, must(v.Decline("c1", "ann", day(10))).Cost, ExcusedUnmetNeed)
	equal(t, must(v.CorrectFeatures("c1", "step-free")), []string{"ann"})
	vacancy := must(v.MakeOffers(day(11)))[0]
	equal(t, vacancy.Offer.Household, "ann")
	equal(t, vacancy.TurnedDownBy, nil)
}

func TestAHomesKindIsCorrected(t *testing.T) {
	v := sample(t)
	before := must(v.Line("cottage"))
	ok(errors.Join(v.SetPolicy(Policy{RefusalLimit: 1, Penalty: Removal}), v.OpenVacancy("c1", "cottage", "step-free")))
	ok(errors.Join(v.Register("di"), v.AddPreference("di", "flat", day(5))))
	for _, household := range []string{"ann", "bob"} {
		must(v.MakeOffers(day(10)))
		equal(t, must(v.Decline("c1", household, day(10))).Cost, RemovedFromLine)
	}

	equal(t, must(v.CorrectKind("c1", "cottage")), nil)
	equal(t, must(v.CorrectKind("c1", "flat")), []string{"ann", "bob"})
	equal(t, must(v.Line("cottage")), before)
	equal(t, must(v.MakeOffers(day(11))), []Vacancy{{
		ID: "c1", Kind: "flat", Features: []string{"step-free"}, TurnedDownBy: []string{"ann", "bob"},
		Offer: &Offer{Household: "di", MadeOn: day(11), ReplyBy: day(11)},
	}})

	_, err := v.CorrectKind("c1", "cottage")
	fails(t, err, ErrVacancyHeld)
	_, err = v.CorrectKind("c1", "villa")
	fails(t, err, ErrUnknownKind)
	_, err = v.CorrectKind("c2", "flat")
	fails(t, err, ErrUnknownVacancy)
	_, err = v.CorrectKind("c1", "\xff")
	fails(t, err, ErrInvalidArgument)
}

func TestARefusalIsGivenBackByHand(t *testing.T) {
	v := sample(t)
	before := must(v.Line("cottage"))
	ok(errors.Join(v.SetPolicy(Policy{RefusalLimit: 1, Penalty: Removal}), v.OpenVacancy("c1", "cottage", "step-free")))
	must(v.MakeOffers(day(10)))
	equal(t, must(v.Decline("c1", "ann", day(11))).Cost, RemovedFromLine)
	ok(v.WithdrawVacancy("c1"))

	fails(t, v.GiveBackRefusal("di", "cottage", day(11)), ErrUnknownHousehold)
	fails(t, v.GiveBackRefusal("ann", "villa", day(11)), ErrUnknownKind)
	fails(t, v.GiveBackRefusal("ann", "cottage", day(10)), ErrNoSuchRefusal)
	fails(t, v.GiveBackRefusal("ann", "cottage", Date{}), ErrInvalidArgument)
	ok(v.GiveBackRefusal("ann", "cottage", day(11)))
	equal(t, must(v.Line("cottage")), before)
}

func TestRejectedReportsAboutOffers(t *testing.T) {
	v := sample(t)
	ok(errors.Join(v.OpenVacancy("c1", "cottage"), v.OpenVacancy("f1", "flat")))
	equal(t, must(v.MakeOffers(day(10)))[1].Offer, nil)
	fails(t, v.OpenVacancy("c1", "flat"), ErrVacancyExists)
	fails(t, v.DropPreference("ann", "cottage"), ErrReplyNeeded)
	fails(t, v.Accept("c1", "bob"), ErrNoSuchOffer)
	_, err := v.Lapse("c1", "ann", day(24))
	fails(t, err, ErrNotOverdue)
	ok(v.WithdrawVacancy("c1"))
	fails(t, v.Accept("c1", "ann"), ErrUnknownVacancy)
	_, err = v.CorrectFeatures("c1")
	fails(t, err, ErrUnknownVacancy)
	ok(v.SetPolicy(Policy{ReplyDays: math.MaxInt, RefusalLimit: 1}))
	_, err = v.MakeOffers(day(10))
	fails(t, err, ErrDateOutOfRange)
}

func TestClerksWorkingAtOnce(t *testing.T) {
	v := sample(t)
	var clerks sync.WaitGroup
	var offers, replies atomic.Int64
	atOnce := func(work func(clerk int)) {
		for clerk := range 16 {
			clerks.Add(1)
			go func() { defer clerks.Done(); work(clerk) }()
		}
		clerks.Wait()
	}

	atOnce(func(clerk int) {
		ok(v.OpenVacancy(fmt.Sprint(clerk), "cottage", "step-free"))
		for _, vacancy := range must(v.MakeOffers(day(10))) {
			if vacancy.Offer != nil {
				offers.Add(1)
			}
		}
		must(v.Save())
	})
	equal(t, offers.Load(), 3)

	// They all enter the same letter from Ann, who holds the oldest vacancy.
	oldest := must(v.Vacancies())[0].ID
	atOnce(func(int) {
		if _, err := v.Decline(oldest, "ann", day(11)); !errors.Is(err, ErrNoSuchOffer) {
			ok(err)
			replies.Add(1)
		}
	})
	equal(t, replies.Load(), 1)
	equal(t, must(v.Line("cottage"))[0].Refusals, []Date{day(11)})

	// They all give that refusal back.
	var givenBack atomic.Int64
	atOnce(func(int) {
		if err := v.GiveBackRefusal("ann", "cottage", day(11)); !errors.Is(err, ErrNoSuchRefusal) {
			ok(err)
			givenBack.Add(1)
		}
	})
	equal(t, givenBack.Load(), 1)
	equal(t, must(v.Line("cottage"))[0].Refusals, nil)

	// They all correct the kind of a home that Bob has turned down, and he's owed one letter.
	bobs := must(v.Vacancies())[1].ID
	equal(t, must(v.Decline(bobs, "bob", day(11))).Cost, Counted)
	var letters atomic.Int64
	atOnce(func(int) { letters.Add(int64(len(must(v.CorrectKind(bobs, "flat"))))) })
	equal(t, letters.Load(), 1)
	equal(t, must(v.Line("cottage"))[1].Refusals, nil)
}
