// What a fair offer and a fair refusal are, for the claims. These say it in their own words, and
// mustn't call the code that they judge.

part of waitlist

// Whether two tables agree on everything but one name.
spec fn is_same_except<T: Equal + Owned>(a: Map<Text, T>, b: Map<Text, T>, name: Text) -> Bool {
  every other: Text { other == name or a.get(other) == b.get(other) }
}

spec fn are_declared(features: [Feature], declared: [Feature]) -> Bool {
  every feature in features { declared.has(feature) }
}

spec fn lacks_a_need(household: Household, vacancy: Vacancy) -> Bool {
  any need in household.needs { not vacancy.features.has(need) }
}

spec fn lists_unmet_needs(listed: [Feature], household: Household, vacancy: Vacancy) -> Bool {
  (every need in listed { household.needs.has(need) and not vacancy.features.has(need) })
    and every need in household.needs { vacancy.features.has(need) or listed.has(need) }
}

// The household that a home is on offer to, or reserved by.
spec fn holder_of(vacancy: Vacancy) -> HouseholdId? {
  if vacancy.reservation is some(reservation) { return reservation.household }
  vacancy.offer?.household
}

// Whether a home had been reserved by this day, or if it isn't reserved, offered.
spec fn is_held_on(vacancy: Vacancy, day: Date) -> Bool {
  (vacancy.offer is some(offer) and offer.made_on <= day)
    or (vacancy.reservation is some(reservation) and reservation.reserved_on <= day)
}

// Whether the last day has passed for a reply to a home's offer, or for completing its sale.
spec fn is_overdue(vacancy: Vacancy, day: Date) -> Bool {
  (vacancy.offer is some(offer) and offer.reply_by < day)
    or (vacancy.reservation is some(reservation) and reservation.complete_by < day)
}

// Whether a household may be offered a vacancy, as long as it holds no other home.
spec fn Village.is_eligible(self, vacancy: Vacancy, place: Place, today: Date) -> Bool {
  household = @households.get(place.household) else return false
  is_paused = household.availability is :paused
    or (household.availability is :paused_until(end) and today < end)
  is_suspended = place.suspended_until is some(until) and today < until
  is_unsuitable = @policy.skips_unmet_needs and lacks_a_need(household, vacancy)
  not (vacancy.turned_down_by.has(place.household) or is_paused or is_suspended or is_unsuitable)
}

spec fn Village.is_true_reason(
  self,
  reason: SkipReason,
  vacancy: Vacancy,
  place: Place,
  today: Date,
) -> Bool {
  household = @households.get(place.household) else return false
  match reason {
    :turned_down => vacancy.turned_down_by.has(place.household)
    :paused => household.availability is :paused
    :paused_until(end) => household.availability == :paused_until(end) and today < end
    :suspended_until(end) => place.suspended_until == end and today < end
    :unmet_needs(needs) =>
      @policy.skips_unmet_needs and needs.size > 0 and lists_unmet_needs(needs, household, vacancy)
    :holds_offer(id) => id != vacancy.id and any held in @vacancies {
      held.id == id
        and held.offer?.household == place.household
        and (lacks_a_need(household, vacancy) or not lacks_a_need(household, held))
    }
    :has_reserved(id) => id != vacancy.id and any held in @vacancies {
      held.id == id and held.reservation?.household == place.household
    }
  }
}

// Whether the skipped households are the front of the line, each with a true reason, and the offer
// is to the next one, who is eligible. There's only no offer if the home waits for that one, who is
// held back from it, or if the whole line was skipped.
spec fn Village.is_fair(self, vacancy: Vacancy, today: Date) -> Bool {
  line = @lines.get(vacancy.kind) else return false
  ahead = vacancy.skipped.size
  if ahead > line.places.size { return false }
  are_skips_true = every i in 0..ahead {
    vacancy.skipped[i].household == line.places[i].household
      and @is_true_reason(vacancy.skipped[i].reason, vacancy, line.places[i], today)
  }

  are_skips_true
    and if vacancy.offer is some(offer) {
      ahead < line.places.size
        and offer.household == line.places[ahead].household
        and vacancy.waiting_for is none
        and @is_eligible(vacancy, line.places[ahead], today)
        and (offer.unmet_needs.size > 0)
          == (@households.get(offer.household) is some(household)
            and lacks_a_need(household, vacancy))
    } else if vacancy.waiting_for is some(awaited) {
      ahead < line.places.size
        and awaited == line.places[ahead].household
        and @is_held_back(vacancy, line.places[ahead], today)
    } else {
      ahead == line.places.size
    }
}

// Whether a household holds an offer of a home that doesn't suit it, and could otherwise have this
// one, which does.
spec fn Village.is_held_back(self, vacancy: Vacancy, place: Place, today: Date) -> Bool {
  household = @households.get(place.household) else return false
  @is_eligible(vacancy, place, today)
    and not lacks_a_need(household, vacancy)
    and any held in @vacancies {
      held.offer?.household == place.household and lacks_a_need(household, held)
    }
}

// Whether a vacancy is on offer to someone junior to a household that's held back from it.
spec fn Village.goes_to_a_junior(self, vacancy: Vacancy, today: Date) -> Bool {
  line = @lines.get(vacancy.kind) else return false
  any junior in 0..line.places.size {
    vacancy.offer?.household == line.places[junior].household
      and any senior in 0..junior { @is_held_back(vacancy, line.places[senior], today) }
  }
}

// Whether a new offer is dated today, allows the policy's time to reply, and lists the needs that
// the home lacks.
spec fn Village.has_true_terms(self, vacancy: Vacancy, today: Date) -> Bool {
  offer = vacancy.offer else return true
  household = @households.get(offer.household) else return false
  offer.made_on == today
    and today.plus_days(@policy.reply_days) == offer.reply_by
    and lists_unmet_needs(offer.unmet_needs, household, vacancy)
}

spec fn Village.is_open(self, id: VacancyId) -> Bool {
  any vacancy in @vacancies { vacancy.id == id }
}

spec fn Village.is_holder(self, id: VacancyId, household: HouseholdId) -> Bool {
  any vacancy in @vacancies { vacancy.id == id and holder_of(vacancy) == household }
}

// Whether two vacancies differ only in their offers, their skips and whom they wait for.
spec fn is_same_home(a: Vacancy, b: Vacancy) -> Bool {
  a.id == b.id
    and a.kind == b.kind
    and a.features == b.features
    and a.turned_down_by == b.turned_down_by
    and a.reservation == b.reservation
}

// Whether a household is gone from the whole list, and nothing else has changed but the vacancies
// and their refusals.
spec fn Village.has_only_lost(self, household: HouseholdId, before: Village) -> Bool {
  @policy == before.policy
    and @features == before.features
    and not @households.has(household)
    and is_same_except(@households, before.households, household)
    and (every kind: Kind { @lines.has(kind) == before.lines.has(kind) })
    and every kind, line in before.lines { @lines.get(kind)?.places == line.without(household) }
}

// Whether a vacancy lacks a need that its holder has stated, or had when it was offered.
spec fn Village.is_excused(self, vacancy: Vacancy) -> Bool {
  holder = holder_of(vacancy) else return false
  household = @households.get(holder) else return false
  (vacancy.offer is some(offer) and offer.unmet_needs.size > 0)
    or (vacancy.reservation is some(reservation) and reservation.unmet_needs.size > 0)
    or lacks_a_need(household, vacancy)
}

// Whether the lines that follow a household's turning a vacancy down are fair to everyone.
spec fn Village.is_fair_refusal(
  self,
  vacancy: Vacancy,
  household: HouseholdId,
  lines: Map<Kind, Line>,
) -> Bool {
  if @is_excused(vacancy) { return identical(lines, @lines) }
  before = @lines.get(vacancy.kind) else return false
  after = lines.get(vacancy.kind) else return false
  (every kind: Kind { kind == vacancy.kind or lines.get(kind) == @lines.get(kind) })
    and after.without(household) == before.without(household)
    and not after.has_moved_up(household, before)
    and (before.is_last_chance(household, @policy) or after.has_standing_of(before))
}

// Whether turning a vacancy down, or staying silent about it, counts as a refusal.
spec fn Village.is_counted(self, vacancy: Vacancy, is_silent: Bool) -> Bool {
  not @is_excused(vacancy) and (not is_silent or @policy.silence_counts)
}

// Whether the penalty for turning a vacancy down, if there is one, can be given on this day.
spec fn Village.can_pass_on(self, vacancy: Vacancy, replied_on: Date, is_silent: Bool) -> Bool {
  holder = holder_of(vacancy) else return false
  line = @lines.get(vacancy.kind) else return false
  not @is_counted(vacancy, is_silent) or can_give(line.penalty_due(holder, @policy), replied_on)
}

// Whether the outcome of turning a vacancy down, and the lines that follow, are what the policy
// says.
spec fn Village.is_due_cost(
  self,
  vacancy: Vacancy,
  replied_on: Date,
  outcome: Outcome,
  lines: Map<Kind, Line>,
  is_silent: Bool,
) -> Bool {
  if @is_excused(vacancy) {
    return outcome is :excused_unmet_need and identical(lines, @lines)
  }

  if not @is_counted(vacancy, is_silent) {
    return outcome is :excused_silence and identical(lines, @lines)
  }

  holder = holder_of(vacancy) else return false
  before = @lines.get(vacancy.kind) else return false
  after = lines.get(vacancy.kind) else return false
  penalty = before.penalty_due(holder, @policy)
  is_same_except(lines, @lines, vacancy.kind)
    and after.follows_refusal(before, holder, penalty, replied_on, outcome)
}

// Whether the refusals that follow turning a vacancy down have gained it, just if it counts.
spec fn Village.is_true_record(
  self,
  vacancy: Vacancy,
  replied_on: Date,
  refusals: [Refusal],
  is_silent: Bool,
) -> Bool {
  if not @is_counted(vacancy, is_silent) { return refusals == @refusals }
  holder = holder_of(vacancy) else return false
  household = @households.get(holder) else return false
  refusals
    == @refusals + [
      Refusal {
        vacancy: vacancy.id,
        kind: vacancy.kind,
        household: holder,
        refused_on: replied_on,
        needs: household.needs,
        shows_order: true,
      },
    ]
}

// Whether a refusal was of this vacancy, by a household with a need that these features don't meet.
spec fn Refusal.is_owed_back(self, id: VacancyId, features: [Feature]) -> Bool {
  @vacancy == id and any need in @needs { not features.has(need) }
}

// Whether giving a vacancy these features makes it suit a household in its line that it doesn't
// suit now, and that has no refusal of it to be given back.
spec fn Village.is_due_another_offer(
  self,
  id: HouseholdId,
  vacancy: Vacancy,
  features: [Feature],
) -> Bool {
  household = @households.get(id) else return false
  line = @lines.get(vacancy.kind) else return false
  (any place in line.places { place.household == id })
    and lacks_a_need(household, vacancy)
    and (every need in household.needs { features.has(need) })
    and every refusal in @refusals { refusal.vacancy != vacancy.id or refusal.household != id }
}

// Those who count as having turned a vacancy down, once it's corrected to have these features.
spec fn Village.refusers_left(self, vacancy: Vacancy, features: [Feature]) -> [HouseholdId] {
  vacancy.turned_down_by.filter(id => not @is_due_another_offer(id, vacancy, features))
}

// Those who get a refusal back or are due another offer, in the order that they turned it down.
spec fn Village.owed_a_letter(
  self,
  vacancy: Vacancy,
  features: [Feature],
  owed_to: [HouseholdId],
) -> [HouseholdId] {
  vacancy.turned_down_by.filter(
    id => owed_to.has(id) or @is_due_another_offer(id, vacancy, features)
  ) + owed_to.filter(id => not vacancy.turned_down_by.has(id))
}

// The same refusals, once a vacancy has closed and its id is free to be used again.
spec fn once_closed(id: VacancyId, refusals: [Refusal]) -> [Refusal] {
  refusals.map(refusal => if refusal.vacancy == id {
    Refusal { ..refusal, vacancy: none }
  } else {
    refusal
  })
}

spec fn Refusal.is_of(self, household: HouseholdId, kind: Kind, day: Date) -> Bool {
  @household == household and @kind == kind and @refused_on == day
}

// Whether the refusals have lost a household's last of one day in one line, and no other.
spec fn is_without_last_of(
  household: HouseholdId,
  kind: Kind,
  day: Date,
  before: [Refusal],
  after: [Refusal],
) -> Bool {
  if every refusal in before { not refusal.is_of(household, kind, day) } { return after == before }
  any last in 0..before.size {
    before[last].is_of(household, kind, day)
      and (every later in last + 1..before.size { not before[later].is_of(household, kind, day) })
      and after == before.without(last)
  }
}

// The refusals of other households, or in other lines, in the same order.
spec fn of_others(refusals: [Refusal], household: HouseholdId, kind: Kind) -> [Refusal] {
  refusals.filter(refusal => refusal.household != household or refusal.kind != kind)
}

// Whether the refusals have lost those that were owed and gained none, and have kept the rest in
// order, apart from any that an undone suspension could have wiped.
spec fn only_loses(owed: [Refusal], line: Line, before: [Refusal], after: [Refusal]) -> Bool {
  (every refusal in after { before.has(refusal) and not owed.has(refusal) })
    and untouched(owed, line, after) == untouched(owed, line, before)
}

spec fn untouched(owed: [Refusal], line: Line, refusals: [Refusal]) -> [Refusal] {
  refusals.filter(refusal => not owed.has(refusal) and not may_be_wiped(refusal, owed, line))
}

spec fn may_be_wiped(refusal: Refusal, owed: [Refusal], line: Line) -> Bool {
  line.has_suspended(refusal.household) and any given in owed {
    given.household == refusal.household and given.kind == refusal.kind
  }
}

// The places of the households that made none of these refusals, in the same order.
spec fn bystanders(refusals: [Refusal], places: [Place]) -> [Place] {
  places.filter(place => not refusals.any(refusal => refusal.household == place.household))
}

// Whether a line has only changed for those who made these refusals, and nobody has lost their
// place or any seniority.
spec fn only_gives_back(refusals: [Refusal], before: Line, after: Line) -> Bool {
  bystanders(refusals, after.places) == bystanders(refusals, before.places)
    and after.takes_nothing_from(before)
}

// Whether one vacancy is free again and remembers who turned it down, while the others are
// as they were.
spec fn Village.has_passed_on(
  self,
  id: VacancyId,
  household: HouseholdId,
  before: Village,
) -> Bool {
  @vacancies.size == before.vacancies.size and every at, was in before.vacancies {
    now = @vacancies[at]
    if was.id == id {
      now.id == id
        and now.kind == was.kind
        and now.features == was.features
        and now.turned_down_by == was.turned_down_by + [household]
        and now.offer is none
        and now.reservation is none
        and now.skipped.is_empty()
    } else {
      now == was
    }
  }
}

// Whether this list and outcome are just what's left once a vacancy's holder has turned it down, or
// stayed silent about it.
spec fn Village.follows_turning_down(
  self,
  before: Village,
  vacancy: Vacancy,
  replied_on: Date,
  outcome: Outcome,
  is_silent: Bool,
) -> Bool {
  holder = holder_of(vacancy) else return false
  identical(self, Village { ..before, lines: @lines, vacancies: @vacancies, refusals: @refusals })
    and before.is_fair_refusal(vacancy, holder, @lines)
    and before.is_due_cost(vacancy, replied_on, outcome, @lines, is_silent)
    and before.is_true_record(vacancy, replied_on, @refusals, is_silent)
    and @has_passed_on(vacancy.id, holder, before)
}

// The rest are harms that no report may do, including one that's added later. Each compares the
// list with what it was before the report.

// Whether each vacancy that's still open remembers everyone who had turned it down.
spec fn Village.remembers_refusers_of(self, before: Village) -> Bool {
  every was in before.vacancies {
    every now in @vacancies {
      if now.id == was.id {
        every household in was.turned_down_by { now.turned_down_by.has(household) }
      }
    }
  }
}

// Whether everyone still has the same place in every line, so that any newcomer is behind them.
spec fn Village.keeps_places_of(self, before: Village) -> Bool {
  every kind, was in before.lines {
    @lines.get(kind) is some(now) and was.places.is_prefix_of(now.places)
  }
}

// Whether everyone in a line was in that same line before, with at least as much seniority.
spec fn Village.adds_no_seniority_to(self, before: Village) -> Bool {
  every kind, now in @lines {
    every place in now.places {
      before.lines.get(kind) is some(was) and any earlier in was.places {
        earlier.household == place.household and earlier.since <= place.since
      }
    }
  }
}

// Whether each line only has seniority that was earned in it, counting what penalties took.
spec fn Village.borrows_nothing(self, before: Village) -> Bool {
  every kind, now in @lines {
    if before.lines.get(kind) is some(was) { now.borrows_nothing(was) } else { now.is_new() }
  }
}

// Whether every offer still stands, on the same terms.
spec fn Village.keeps_offers_of(self, before: Village) -> Bool {
  every was in before.vacancies {
    was.offer is none or any now in @vacancies { now.id == was.id and now.offer == was.offer }
  }
}

// Whether every reservation still stands, on the same terms.
spec fn Village.keeps_reservations_of(self, before: Village) -> Bool {
  every was in before.vacancies {
    was.reservation is none
      or any now in @vacancies { now.id == was.id and now.reservation == was.reservation }
  }
}
