// Runs years of generated reports through the library and through a plain model, which is written
// from the rules and shares no logic with it. The model keeps one table of numbered tickets.

import random
import ../household { Availability }
import ../policy { Outcome, Policy }
import ../vacancy { Offer, Reservation, SkipReason }
import ../waitlist { Village }
import ./helpers { day, draw_penalty, empty_village, features, kinds }

data Ticket {
  number: Int,
  household: Text,
  kind: Text,
  since: Int,
  refusals: List<Charge> = [],
  barred_until: Int = 0,
  is_wiped_if_undone: Bool = false,  // Only for a ticket that was forfeited for a suspension.
}

data Person { needs: List<Text>, paused_until: Int? = 0 }  // None is a pause with no end.
data Charge { household: Text, kind: Text, opening: Int, day: Int, needs: List<Text> }

data Home {
  id: Text,
  opening: Int,  // An id may be used again, but this isn't.
  kind: Text,
  features: List<Text>,
  refusers: List<Text> = [],
  kept_for: Text? = none,
}

data Letter {
  home: Text,
  sent: Int,
  last_day: Int,
  lacked: List<Text>,
  sale: Sale? = none,  // Once the home is reserved, the letter's own days no longer matter.
}

data Sale { began: Int, last_day: Int }

data Model {
  rules: Policy,
  today: Int = 0,
  issued: Int = 0,
  tickets: List<Ticket> = [],
  forfeited: List<Ticket> = [],  // As they were at each penalty, oldest penalty first.
  charges: List<Charge> = [],    // In the order that they were made.
  openings: Int = 0,
  people: Map<Text, Person> = Map(),
  homes: List<Home> = [],
  letters: Map<Text, Letter> = Map(),  // By household.
}

fn Model.queue(self, kind: Str) -> List<Ticket> {
  @tickets.filter(ticket => ticket.kind == kind).sorted_by(ticket => (ticket.since, ticket.number))
}

fn Model.issue(edit self, household: Str, kind: Str, since: Int) {
  @issued += 1
  @tickets.push(Ticket { number: @issued, household, kind, since })
}

fn Ticket.is_of(self, household: Str, kind: Str) -> Bool {
  @household == household and @kind == kind
}

fn Model.give_up(edit self, household: Str, kind: Str) {
  @tickets.retain(ticket => not ticket.is_of(household, kind))
  @forfeited.retain(ticket => not ticket.is_of(household, kind))
  @charges.retain(charge => charge.household != household or charge.kind != kind)
}

fn Model.forget(edit self, household: Str) {
  for kind in kinds { @give_up(household, kind) }
  _ = @people.swap_remove(household)
  _ = @letters.swap_remove(household)
}

fn Model.lacks(self, household: Str, home: Home) -> List<Text> {
  @people[household].needs.filter(need => not home.features.has(need))
}

fn Model.why_not(self, ticket: Ticket, home: Home) -> SkipReason? {
  if home.refusers.has(ticket.household) { return :turned_down }
  end = @people[ticket.household].paused_until else return :paused
  if end > @today { return :paused_until(day(end)) }
  if ticket.barred_until > @today { return :suspended_until(day(ticket.barred_until)) }
  lacks = @lacks(ticket.household, home)
  if @rules.skips_unmet_needs and lacks.size > 0 { return :unmet_needs(lacks) }
  letter = try @letters.get(ticket.household)
  if letter.sale is none { :holds_offer(letter.home) } else { :has_reserved(letter.home) }
}

// Whether a home would be this household's, and suit it, but for an offer that doesn't.
fn Model.is_kept_for(self, ticket: Ticket, home: Home) -> Bool {
  @why_not(ticket, home) is some(:holds_offer(id))
    and @lacks(ticket.household, home).is_empty()
    and @homes.any(held => held.id == id and @lacks(ticket.household, held).size > 0)
}

// Returns each home that was free, who got it, whom it waits for, and who was skipped.
fn Model.make_offers(edit self) -> List<(Text, Text?, Text?, List<(Text, SkipReason)>)> {
  var decisions = List<(Text, Text?, Text?, List<(Text, SkipReason)>)>()
  for home in @homes.filter(home => not @letters.any((_, letter) => letter.home == home.id)) {
    queue = @queue(home.kind)
    stop = queue.find_where(ticket => @why_not(ticket, home) is none or @is_kept_for(ticket, home))
      else queue.size
    ahead = queue[..stop]
    next = queue[stop..].first_items(1).first_where(ticket => @why_not(ticket, home) is none)
    kept_for = if next is none { copy queue.get(stop)?.household } else { none }
    reasons =
      ahead.map(ticket => (copy ticket.household, @why_not(ticket, home) else panic("a reason")))
    decisions.push((home.id, next?.household, kept_for, reasons))
    for edit same in @homes {
      if same.id == home.id { same.kept_for = kept_for }
    }

    if next is some(ticket) {
      lacked = @lacks(ticket.household, home)
      @letters[ticket.household] = Letter {
        home: home.id,
        sent: @today,
        last_day: @today + @rules.reply_days,
        lacked,
      }
    }
  }

  decisions
}

fn Model.refuse(edit self, household: Str, dated: Int, is_silent: Bool) -> Outcome {
  letter = @letters.swap_remove(household) else panic("an offer")
  home_at = @homes.find_where(home => home.id == letter.home) else panic("a home")
  @homes[home_at].refusers.push(household)
  home = @homes[home_at]
  if letter.lacked.size > 0 or @lacks(household, home).size > 0 { return :excused_unmet_need }
  if is_silent and not @rules.silence_counts { return :excused_silence }

  at = @tickets.find_where(ticket => ticket.household == household and ticket.kind == home.kind)
    else panic("a ticket")
  needs = @people[household].needs
  charge = Charge { household, kind: home.kind, opening: home.opening, day: dated, needs }
  @tickets[at].refusals.push(charge)
  @charges.push(charge)
  if @tickets[at].refusals.size < @rules.refusal_limit { return :counted }
  if @rules.penalty is not :no_penalty {
    @forfeited.push(Ticket { ..@tickets[at], is_wiped_if_undone: @rules.penalty is :suspension(_) })
  }

  match @rules.penalty {
    :no_penalty => :counted
    :removal => {
      _ = @tickets.remove(at)
      :removed_from_line
    }
    :back_of_line => {
      old_ticket = @tickets.remove(at)
      @issue(household, old_ticket.kind, max(dated, old_ticket.since))
      :moved_to_back
    }
    :suspension(days) => {
      @tickets[at].refusals = []
      @tickets[at].barred_until = dated + days
      :suspended_until(day(dated + days))
    }
  }
}

// Lays a household's tickets out in order, and goes back to the one that was charged.
fn Model.refund(edit self, charge: Charge) {
  kind = charge.kind
  var chain = @forfeited.filter(ticket => ticket.is_of(charge.household, kind))
  chain += @tickets.filter(ticket => ticket.is_of(charge.household, kind))
  at = chain.find_where(ticket => ticket.refusals.has(charge)) else panic("a charge")
  wiped =
    chain[at..].filter(ticket => ticket.is_wiped_if_undone).flat_map(ticket => ticket.refusals)
  @charges.retain(other => other != charge and not wiped.has(other))
  refusals = chain[at..].flat_map(ticket => ticket.refusals).filter(other => @charges.has(other))
  var refunded = Ticket { ..chain[at], refusals, is_wiped_if_undone: false }
  for held in @tickets {
    if held.is_of(charge.household, kind) and held.since < refunded.since {
      refunded = Ticket { ..refunded, number: held.number, since: held.since }
    }
  }

  @forfeited = @forfeited.filter(ticket => not ticket.is_of(charge.household, kind)) + chain[..at]
  @tickets = @tickets.filter(ticket => not ticket.is_of(charge.household, kind)) + [refunded]
}

fn Model.correct(edit self, at: Int, present: List<Text>) -> List<Text> {
  listed = copy @homes[at]
  @homes[at].features = present
  var written_to = List<Text>()
  for household in listed.refusers {
    charged = copy @charges.first_where(
      charge => charge.opening == listed.opening and charge.household == household
    )
    if charged is some(charge) {
      if Set.of(present).has_all(Set.of(charge.needs)) { continue }
      @refund(charge)
    } else {
      if not @tickets.any(ticket => ticket.is_of(household, listed.kind)) { continue }
      if @lacks(household, listed).is_empty() or @lacks(household, @homes[at]).size > 0 { continue }
      @homes[at].refusers.retain(refuser => refuser != household)
    }

    written_to.push(household)
  }

  written_to
}

fn Model.correct_kind(edit self, at: Int, kind: Str) -> List<Text> {
  if @homes[at].kind == kind { return [] }
  @homes[at].kind = kind
  owed = @charges.filter(charge => charge.opening == @homes[at].opening)
  for charge in owed { @refund(charge) }
  owed.map(charge => charge.household)
}

fn draw_policy(edit rng: random.Rng) -> Policy {
  Policy {
    reply_days: rng.below(4),
    refusal_limit: 1 + rng.below(3),
    penalty: draw_penalty(edit rng, suspension_under: 30),
    silence_counts: rng.below(2) == 0,
    skips_unmet_needs: rng.below(2) == 0,
  }
}

fn draw_delay(most: Int, edit rng: random.Rng) -> Int {
  if rng.below(3) == 0 { rng.below(most + 1) } else { 0 }
}

// Answers a household's offer or reservation in one of the three ways, if it has one.
fn reply(edit village: Village, edit model: Model, household: Str, edit rng: random.Rng) {
  letter = model.letters.get(household) else {
    for home in model.homes {
      expect village.decline(home.id, household, day(model.today)) fails :no_such_offer
    }

    return
  }

  // Some are entered late, with any date since the offer or the reservation.
  dated = model.today - draw_delay(model.today - (letter.sale?.began else letter.sent), edit rng)
  match rng.below(10) {
    0 => {
      village.accept(letter.home, household)
      model.homes.retain(home => home.id != letter.home)
      model.forget(household)
    }
    1..=3 if dated <= (letter.sale?.last_day else letter.last_day) =>
      expect village.lapse(letter.home, household, day(dated)) fails :not_overdue
    1..=3 => expect village.lapse(letter.home, household, day(dated))
      == model.refuse(household, dated, true)
    else => expect village.decline(letter.home, household, day(dated))
      == model.refuse(household, dated, false)
  }
}

// Reserves the home that a household was offered, or says how its sale is going.
fn report_sale(edit village: Village, edit model: Model, household: Str, edit rng: random.Rng) {
  today = day(model.today)
  last_day = model.today - 1 + rng.below(8)
  for home in model.homes {
    held = copy model.letters.get(household)
    if held?.home != home.id {
      expect village.reserve(home.id, household, today, today) fails :no_such_offer
    }

    if held?.home != home.id or held?.sale is none {
      expect village.move_last_day(home.id, household, today) fails :no_such_reservation
      expect village.fall_through(home.id, household) fails :no_such_reservation
    }
  }

  letter = copy model.letters.get(household) else return
  sale = letter.sale else {
    if last_day < model.today {
      expect village.reserve(letter.home, household, today, day(last_day)) fails :last_day_too_early
      return
    }

    village.reserve(letter.home, household, today, day(last_day))
    model.letters[household].sale = Sale { began: model.today, last_day }
    for edit home in model.homes {
      if home.kept_for == household { home.kept_for = none }
    }

    return
  }

  expect village.reserve(letter.home, household, today, today) fails :already_reserved
  expect village.decline(letter.home, household, day(sale.began - 1)) fails :date_out_of_order
  if rng.below(3) == 0 {
    village.fall_through(letter.home, household)
    _ = model.letters.swap_remove(household)
    model.people[household].paused_until = none
  } else if last_day < sale.began {
    expect village.move_last_day(letter.home, household, day(last_day)) fails :last_day_too_early
  } else {
    village.move_last_day(letter.home, household, day(last_day))
    model.letters[household].sale = Sale { ..sale, last_day }
  }
}

// Names the day of one of a household's charges, in either line, or else a recent day.
fn give_back(
  edit village: Village,
  edit model: Model,
  household: Str,
  kind: Str,
  edit rng: random.Rng,
) {
  charged = model.charges.filter(charge => charge.household == household).map(charge => charge.day)
  days = charged + [model.today - rng.below(9)]
  named = days[rng.below(days.size)]
  last = copy model.charges.last_where(
    charge => charge.household == household and charge.kind == kind and charge.day == named
  )
  if last is some(charge) {
    village.give_back_refusal(household, kind, day(named))
    model.refund(charge)
  } else {
    expect village.give_back_refusal(household, kind, day(named)) fails :no_such_refusal
  }
}

// Names a kind for a home, which may be the one that it has.
fn correct_kind(edit village: Village, edit model: Model, id: Str, kind: Str) {
  at = model.homes.find_where(home => home.id == id) else {
    expect village.correct_kind(id, kind) fails :unknown_vacancy
    return
  }

  expect village.correct_kind(id, "villa") fails :unknown_kind
  if model.homes[at].kind != kind and model.letters.any((_, letter) => letter.home == id) {
    expect village.correct_kind(id, kind) fails :vacancy_held
  } else {
    expect village.correct_kind(id, kind) == model.correct_kind(at, kind)
  }
}

fn report(edit village: Village, edit model: Model, edit rng: random.Rng) {
  household = "h{rng.below(5)}"
  id = "v{rng.below(4)}"
  kind = kinds[rng.below(2)]
  var drawn = List<Text>()
  for feature in features {
    if rng.below(3) == 0 { drawn.push(feature) }
  }

  home_at = model.homes.find_where(home => home.id == id)
  if not model.people.has(household) {
    village.register(household, drawn)
    model.people[household] = Person { needs: drawn }
  }

  match rng.below(31) {
    0..=3 => {
      // Some are entered late, with any date that the line allows, and some are dated ahead.
      earliest = model.queue(kind).last()?.since else 0
      since = if rng.below(8) == 0 {
        model.today + rng.below(9)
      } else {
        model.today - draw_delay(max(model.today - earliest, 0), edit rng)
      }

      if model.queue(kind).any(ticket => ticket.household == household) {
        village.add_preference(household, kind, day(since))
      } else if since < earliest {
        expect village.add_preference(household, kind, day(since)) fails :date_out_of_order
      } else {
        village.add_preference(household, kind, day(since))
        model.issue(household, kind, since)
      }
    }
    4 => if model.homes.any(
      home => home.kind == kind and model.letters.get(household)?.home == home.id
    ) {
      if model.letters[household].sale is none {
        expect village.drop_preference(household, kind) fails :reply_needed
      } else {
        expect village.drop_preference(household, kind) fails :sale_pending
      }
    } else {
      village.drop_preference(household, kind)
      model.give_up(household, kind)
    }
    5 => {
      village.state_needs(household, drawn)
      model.people[household].needs = drawn
    }
    6 => {
      end = model.today + rng.below(9)
      choices: List<(Availability, Int?)> = [
        (:ready, 0),
        (:paused, none),
        (:paused_until(day(end)), end),
      ]
      (availability, paused_until) = choices[rng.below(3)]
      village.set_availability(household, availability)
      model.people[household].paused_until = paused_until
    }
    7..=10 if home_at is none => {
      present = features.filter(feature => not drawn.has(feature))
      village.open_vacancy(id, kind, present)
      model.openings += 1
      model.homes.push(Home { id, opening: model.openings, kind, features: present })
    }
    7 | 8 => {
      village.withdraw_vacancy(id)
      model.homes.retain(home => home.id != id)
      model.letters.retain((_, letter) => letter.home != id)
    }
    9 if home_at is some(at) =>
      expect village.correct_features(id, drawn) == model.correct(at, drawn)
    10..=14 => {
      decisions = village.make_offers(day(model.today)).map(
        vacancy => (
          copy vacancy.id,
          copy vacancy.offer?.household,
          copy vacancy.waiting_for,
          vacancy.skipped.map(skip => (copy skip.household, copy skip.reason)),
        )
      )
      expect decisions == model.make_offers()
    }
    15 if rng.below(4) == 0 => {
      village.leave(household)
      model.forget(household)
    }
    15 => {
      model.rules = draw_policy(edit rng)
      village.set_policy(model.rules)
    }
    16 if rng.below(4) == 0 => village = Village.load(village.save())
    16 if rng.below(4) == 0 => {
      // A save from the release before these two fields has to carry on just the same.
      older =
        village.save().replace(`,"shows_order":true`, "").replace(`,"brought_suspension":true`, "")
      village = Village.load(older)
    }
    17 if rng.below(4) == 0 => {
      late = "late {rng.below(3)}"
      village.add_kind(late)
      village.add_feature(late)
      expect village.line(late).is_empty()
    }
    24 => give_back(edit village, edit model, household, kind, edit rng)
    25..=28 => report_sale(edit village, edit model, household, edit rng)
    29 | 30 => correct_kind(edit village, edit model, id, kind)
    else => reply(edit village, edit model, household, edit rng)
  }
}

fn Model.offer_of(self, home: Home) -> Offer? {
  for household, letter in @letters {
    if letter.home == home.id and letter.sale is none {
      return Offer {
        household,
        made_on: day(letter.sent),
        reply_by: day(letter.last_day),
        unmet_needs: letter.lacked,
      }
    }
  }

  none
}

fn Model.reservation_of(self, home: Home) -> Reservation? {
  for household, letter in @letters {
    if letter.home == home.id and letter.sale is some(sale) {
      return Reservation {
        household,
        reserved_on: day(sale.began),
        complete_by: day(sale.last_day),
        unmet_needs: letter.lacked,
      }
    }
  }

  none
}

fn compare(village: Village, model: Model) {
  for kind in kinds {
    places = village.line(kind)
    expect places.size == model.queue(kind).size
    for at, ticket in model.queue(kind) {
      expect places[at].household == ticket.household and places[at].since == day(ticket.since)
      expect places[at].refusals == ticket.refusals.map(charge => day(charge.day))
      expect (places[at].suspended_until else day(0)) == day(ticket.barred_until)
    }
  }

  vacancies = village.open_vacancies()
  expect vacancies.size == model.homes.size
  for at, home in model.homes {
    expect vacancies[at].id == home.id and vacancies[at].kind == home.kind
    expect vacancies[at].features == home.features
    expect vacancies[at].turned_down_by == home.refusers
    expect vacancies[at].offer == model.offer_of(home)
    expect vacancies[at].reservation == model.reservation_of(home)
    expect vacancies[at].waiting_for == home.kept_for
  }

  for household, person in model.people {
    expect village.household(household).needs == person.needs
    expect (village.household(household).availability is :paused) == (person.paused_until is none)
  }
}

test "the library agrees with a plain model" (seed: u32) {
  var rng = random.new(seed)
  var model = Model { rules: draw_policy(edit rng) }
  var village = empty_village(model.rules)

  // In a busy village, a household often turns down several homes on one day.
  is_busy = rng.below(2) == 0
  for _ in 0..640 {
    if not is_busy or rng.below(50) == 0 { model.today += rng.below(3) }
    report(edit village, edit model, edit rng)
    compare(village, model)
  }
}
