import json
import ./policy { Penalty }
import ./tests/helpers {
  ann_declines_elm, ann_refuses, day, decide, declines, describe, join, offer, offer_cottage, on,
  open, order, sample, usual,
}

test "a new preference starts at the back, however long the household has waited elsewhere" {
  var village = sample(needs_step_free: "ann")
  village.add_preference("cy", "flat", day(10))
  village.add_preference("ann", "flat", day(10))
  expect order(village, "flat") == "cy ann"
  expect village.line("flat")[1].since == day(10)
  expect village.line("cottage") == sample(needs_step_free: "ann").line("cottage")
}

test "repeating a preference, a kind or a feature changes nothing" {
  var village = sample(needs_step_free: "ann")
  village.add_preference("ann", "cottage", day(10))
  village.add_kind("cottage")
  village.add_feature("pets")
  expect village == sample(needs_step_free: "ann")
}

test "a dropped preference starts again from nothing" {
  var village = sample(needs_step_free: "ann")
  village.drop_preference("ann", "cottage")
  village.add_preference("ann", "cottage", day(10))
  expect order(village) == "bob cy ann"
}

test "a preference can't be dated before the last one in its own line" {
  var village = sample(needs_step_free: "ann")
  village.register("di", [])
  expect village.add_preference("di", "cottage", day(1)) fails :date_out_of_order
  village.add_preference("di", "flat", day(1))
}

test "a date mistyped far in the future is undone by dropping that preference" {
  var village = sample(needs_step_free: "ann")
  village.add_preference("ann", "flat", day(70_000))
  expect village.add_preference("bob", "flat", day(10)) fails :date_out_of_order
  village.drop_preference("ann", "flat")
  village.add_preference("bob", "flat", day(10))
}

test "unknown and repeated names are rejected" {
  var village = sample(needs_step_free: "ann")
  expect village.register("ann", []) fails :household_exists
  expect village.register("di", ["stepfree"]) fails :unknown_feature
  expect village.state_needs("ann", ["stepfree"]) fails :unknown_feature
  expect village.state_needs("di", []) fails :unknown_household
  expect village.set_availability("di", :paused) fails :unknown_household
  expect village.add_preference("di", "flat", day(5)) fails :unknown_household
  expect village.add_preference("ann", "villa", day(5)) fails :unknown_kind
  expect village.drop_preference("di", "flat") fails :unknown_household
  expect village.drop_preference("ann", "villa") fails :unknown_kind
  expect village.line("villa") fails :unknown_kind
  expect village.household("di") fails :unknown_household
  expect village == sample(needs_step_free: "ann")
}

test "a vacancy goes to the most senior household, and only once" {
  var village = sample(needs_step_free: "ann")
  vacancy = offer_cottage(edit village, "c1", day(10))
  expect vacancy.offer
    == Offer { household: "ann", made_on: day(10), reply_by: day(24), unmet_needs: [] }
  expect vacancy.skipped.is_empty()
  expect village.make_offers(day(99)).is_empty()
  expect village.open_vacancies() == [vacancy]
}

test "a kind or a feature that's declared late starts empty, and disturbs nothing" {
  var village = sample(needs_step_free: "ann")
  vacancy = offer_cottage(edit village, "c1", day(10))
  village.add_kind("villa")
  village.add_feature("garden")
  expect village.line("villa").is_empty()
  expect village.line("cottage") == sample(needs_step_free: "ann").line("cottage")
  expect village.open_vacancies() == [vacancy]
}

test "a household that holds an offer is skipped, even for another kind of home" {
  var village = sample(needs_step_free: "ann")
  village.add_preference("ann", "flat", day(5))
  village.open_vacancy("f1", "flat", [])
  village.open_vacancy("c1", "cottage", [])
  expect decide(edit village, day(10)) == `f1 to ann, c1 to bob (ann holds_offer("f1"))`
}

test "a pause keeps a household's place, and ends on its day" {
  var village = sample(needs_step_free: "ann")
  village.set_availability("ann", :paused_until(day(20)))
  village.set_availability("bob", :paused)
  village.set_availability("cy", :paused)
  expect describe(offer_cottage(edit village, "c1", day(19)))
    == "c1 to nobody (ann paused_until(2020-01-21)) (bob paused) (cy paused)"
  expect village.make_offers(day(20))[0].offer?.household == "ann"
  village.set_availability("bob", :ready)
  expect offer_cottage(edit village, "c2", day(21)).offer?.household == "bob"
}

test "the policy says whether a home that lacks a need is offered" {
  var village = sample(needs_step_free: "ann")
  expect offer_cottage(edit village, "c1", day(10), ["pets"]).offer?.unmet_needs == ["step-free"]
  village.withdraw_vacancy("c1")
  village.set_policy(Policy { ..usual, skips_unmet_needs: true })
  vacancy = offer_cottage(edit village, "c2", day(10), ["pets"])
  expect describe(vacancy) == `c2 to bob (ann unmet_needs(["step-free"]))`
}

test "a home that suits a household doesn't go to a junior while it holds one that doesn't" {
  var village = sample(needs_step_free: "ann")
  open(edit village, "stairs level")
  vacancies = village.make_offers(on(3, 1))
  expect vacancies.map(describe) == ["stairs to ann", "level waits for ann"]

  village = Village.load(village.save())
  expect village.open_vacancies() == vacancies
  expect village.decline("stairs", "ann", on(3, 3)) == :excused_unmet_need
  expect decide(edit village, on(3, 3)) == "stairs to bob (ann turned_down), level to ann"
  for vacancy in village.open_vacancies() {
    expect vacancy.offer?.reply_by == on(3, 17) and vacancy.waiting_for is none
  }
}

test "a home stops waiting for a household that takes the other one, or pauses" {
  var village = sample(needs_step_free: "ann")
  open(edit village, "stairs level")
  stairs = village.make_offers(on(3, 1))[0]

  var accepted = copy village
  accepted.accept("stairs", "ann")
  expect decide(edit accepted, on(3, 2)) == "level to bob"

  village.set_availability("ann", :paused)
  expect decide(edit village, on(3, 2)) == "level to bob (ann paused)"
  expect village.open_vacancies()[0] == stairs
}

test "several homes wait for one household, and the oldest goes to it" {
  var village = sample(needs_step_free: "ann")
  open(edit village, "stairs level elm")
  expect decide(edit village, on(3, 1)) == "stairs to ann, level waits for ann, elm waits for ann"
  _ = village.decline("stairs", "ann", on(3, 3))
  expect decide(edit village, on(3, 3))
    == "stairs to bob (ann turned_down), level to ann, "
      + `elm to cy (ann holds_offer("level")) (bob holds_offer("stairs"))`
}

test "a home doesn't wait for a household that it doesn't suit either" {
  var village = sample(needs_step_free: "ann")
  open(edit village, "stairs1 stairs2")
  expect decide(edit village, on(3, 1))
    == `stairs1 to ann, stairs2 to bob (ann holds_offer("stairs1"))`
}

test "a home waits behind an offer of another kind, even if the policy skips unsuitable homes" {
  var village = sample(needs_step_free: "ann")
  village.set_policy(Policy { ..usual, skips_unmet_needs: true })
  village.add_preference("ann", "flat", day(5))
  village.open_vacancy("f1", "flat", ["step-free"])
  expect decide(edit village, on(3, 1)) == "f1 to ann"
  expect village.correct_features("f1", []).is_empty()
  open(edit village, "level")
  expect decide(edit village, on(3, 2)) == "level waits for ann"
  village.withdraw_vacancy("f1")
  expect decide(edit village, on(3, 3)) == "level to ann"
}

test "a home waits by today's needs and features, and not by those that the offer lists" {
  var village = sample(needs_step_free: "ann")
  open(edit village, "stairs level")
  expect decide(edit village, on(3, 1)) == "stairs to ann, level waits for ann"
  if each(false, true) {
    village.state_needs("ann", [])
  } else {
    _ = village.correct_features("stairs", ["step-free"])
  }

  expect decide(edit village, on(3, 2)) == `level to bob (ann holds_offer("stairs"))`
  village.state_needs("bob", ["pets"])
  village.open_vacancy("kennel", "cottage", ["pets"])
  expect decide(edit village, on(3, 3)) == `kennel waits for bob (ann holds_offer("stairs"))`
}

test "an offer has to be answered before its preference is dropped" {
  var village = sample(needs_step_free: "ann")
  village.add_preference("ann", "flat", day(5))
  _ = offer_cottage(edit village, "c1", day(10))
  expect village.drop_preference("ann", "cottage") fails :reply_needed
  village.drop_preference("ann", "flat")
}

test "a bad vacancy or deadline is rejected" {
  var village = sample(needs_step_free: "ann")
  village.open_vacancy("f1", "flat", [])
  expect village.open_vacancy("f1", "cottage", []) fails :vacancy_exists
  expect village.open_vacancy("v1", "villa", []) fails :unknown_kind
  expect village.open_vacancy("f2", "flat", ["moat"]) fails :unknown_feature
  expect village.withdraw_vacancy("f2") fails :unknown_vacancy
  expect village.correct_features("f2", []) fails :unknown_vacancy
  expect village.correct_features("f1", ["moat"]) fails :unknown_feature
  village.set_policy(Policy { ..usual, reply_days: Int.max_value() })
  expect village.make_offers(day(10)) fails :date_out_of_range
}

test "an offer passes down the line, and accepting it leaves every line" {
  var village = sample(needs_step_free: "ann")
  village.add_preference("bob", "flat", day(5))
  _ = offer_cottage(edit village, "c1", day(10))
  expect village.decline("c1", "ann", day(11)) == :counted
  expect decide(edit village, day(11)) == "c1 to bob (ann turned_down)"
  expect village.decline("c1", "ann", day(11)) fails :no_such_offer
  expect village.accept("c1", "cy") fails :no_such_offer
  village.accept("c1", "bob")
  expect order(village) == "ann cy" and village.line("flat").is_empty()
  expect village.open_vacancies().is_empty()
}

test "whoever turned a home down isn't offered it again, even after joining afresh" {
  var village = sample(needs_step_free: "ann")
  for household in ["bob", "cy"] { village.leave(household) }
  _ = offer_cottage(edit village, "c1", day(10), [])
  _ = if each(false, true) {
    village.lapse("c1", "ann", day(25))
  } else {
    village.decline("c1", "ann", day(25))
  }

  _ = village.correct_features("c1", ["pets"])
  village.leave("ann")
  village.register("ann", [])
  village.add_preference("ann", "cottage", day(26))
  expect decide(edit village, day(26)) == "c1 to nobody (ann turned_down)"
}

test "a senior household that was busy is considered again when the home passes on" {
  var village = sample(needs_step_free: "ann")
  _ = offer_cottage(edit village, "c1", day(10))
  _ = offer_cottage(edit village, "c2", day(10))
  _ = village.decline("c1", "ann", day(11))
  _ = village.decline("c2", "bob", day(11))
  expect decide(edit village, day(11)) == "c1 to bob (ann turned_down), c2 to ann"
}

test "the penalty comes at the limit, and only in that line" {
  (penalty, outcome, after) = each(
    (Penalty.no_penalty, Outcome.counted, "ann bob cy"),
    (:back_of_line, :moved_to_back, "bob cy ann"),
    (:removal, :removed_from_line, "bob cy"),
    (:suspension(30), :suspended_until(day(41)), "ann bob cy"),
  )
  var village = sample(needs_step_free: "ann")
  village.set_policy(Policy { ..usual, penalty, silence_counts: each(false, true) })
  village.add_preference("ann", "flat", day(5))
  expect ann_refuses(edit village, day(10)) == :counted
  expect ann_refuses(edit village, day(11)) == outcome
  expect order(village) == after
  expect village.line("flat") == [Place { household: "ann", since: day(5), refusals: [] }]
}

test "a suspension ends on its day, and the count starts again" {
  var village = sample(needs_step_free: "ann")
  village.set_policy(Policy { ..usual, penalty: :suspension(30) })
  for _ in 0..2 { _ = ann_refuses(edit village, day(10)) }
  expect describe(offer_cottage(edit village, "c1", day(39)))
    == "c1 to bob (ann suspended_until(2020-02-10))"
  expect ann_refuses(edit village, day(40)) == :counted
}

test "a refusal whose penalty can't be dated is rejected, and the offer stands" {
  var village = sample(needs_step_free: "ann")
  village.set_policy(Policy { ..usual, refusal_limit: 1, penalty: :suspension(Int.max_value()) })
  _ = offer_cottage(edit village, "c1", day(10))
  before = copy village
  expect village.decline("c1", "ann", day(11)) fails :date_out_of_range
  expect village == before
}

test "a lower limit applies from the next refusal, even to a household that's past it" {
  var village = sample(needs_step_free: "ann")
  village.set_policy(Policy { ..usual, refusal_limit: 5 })
  for number in 10..13 { expect ann_refuses(edit village, day(number)) == :counted }
  village.set_policy(usual)
  expect village.line("cottage")[0].refusals == [day(10), day(11), day(12)]
  expect ann_refuses(edit village, day(13)) == :moved_to_back
  expect village.line("cottage")[2] == Place { household: "ann", since: day(13), refusals: [] }
}

test "a home that lacks a need is never a refusal, whenever that comes to light" {
  var village = sample(needs_step_free: "ann")
  village.set_policy(Policy { ..usual, refusal_limit: 1 })
  match each("known", "need dropped", "need added", "listing wrong") {
    "known" => _ = offer_cottage(edit village, "c1", day(10), [])
    "need dropped" => {
      _ = offer_cottage(edit village, "c1", day(10), [])
      village.state_needs("ann", [])
    }
    "need added" => {
      _ = offer_cottage(edit village, "c1", day(10))
      village.state_needs("ann", ["step-free", "pets"])
    }
    else => {
      _ = offer_cottage(edit village, "c1", day(10))
      _ = village.correct_features("c1", [])
    }
  }

  outcome = if each(false, true) {
    village.lapse("c1", "ann", day(25))
  } else {
    village.decline("c1", "ann", day(25))
  }

  expect outcome == :excused_unmet_need
  expect village.line("cottage") == sample(needs_step_free: "ann").line("cottage")
}

test "a refusal is given back if the home then turns out to lack a need" {
  penalty = each(Penalty.no_penalty, :back_of_line, :removal, :suspension(30))
  var village = sample(needs_step_free: "ann")
  village.set_policy(Policy { ..usual, refusal_limit: each(1, 2), penalty })
  _ = offer_cottage(edit village, "c1", day(2000))
  expect village.decline("c1", "ann", day(2001)) != :excused_unmet_need
  _ = village.correct_features("c1", [])
  expect village.line("cottage") == sample(needs_step_free: "ann").line("cottage")
}

test "giving a refusal back undoes every penalty since, and wipes only a suspension's refusals" {
  later = each(1, 2, 3)
  penalty = each(Penalty.removal, :suspension(30))
  var village = sample(needs_step_free: "ann")
  for household in ["bob", "cy"] { village.set_availability(household, :paused) }
  _ = offer_cottage(edit village, "c1", day(10))
  expect village.decline("c1", "ann", day(10)) == :counted
  expect ann_refuses(edit village, day(11)) == :moved_to_back
  village.set_policy(Policy { ..usual, penalty })
  for number in 1..later { _ = ann_refuses(edit village, day(11 + number)) }

  _ = village.correct_features("c1", [])
  left = if later == 3 and penalty is :suspension(_) { 1 } else { later }
  refusals = List.filled_by(left, number => day(11 + number))
  expect village.line("cottage")[0] == Place { household: "ann", since: day(0), refusals }
  expect ann_refuses(edit village, day(14)) != :counted
}

test "an earlier penalty stands, even one from the same day" {
  var village = sample(needs_step_free: "ann")
  village.set_policy(Policy { ..usual, refusal_limit: 1 })
  for household in ["bob", "cy"] { village.set_availability(household, :paused) }
  expect ann_refuses(edit village, day(10)) == :moved_to_back
  _ = offer_cottage(edit village, "c1", day(10))
  expect village.decline("c1", "ann", day(10)) == :moved_to_back
  _ = village.correct_features("c1", [])
  expect village.line("cottage")[2] == Place { household: "ann", since: day(10), refusals: [] }
}

test "a penalty is undone in order of date, and an offer that was made meanwhile stands" {
  var village = sample(needs_step_free: "ann")
  village.set_policy(Policy { ..usual, refusal_limit: 1, penalty: :removal })
  for household in ["ann", "bob"] { village.set_availability(household, :paused) }
  village.state_needs("cy", ["step-free"])
  _ = offer_cottage(edit village, "c1", day(10))
  expect village.decline("c1", "cy", day(10)) == :removed_from_line
  join(edit village, "di", day(1))
  join(edit village, "ed", day(2))
  made = village.make_offers(day(11))[0].offer
  _ = village.correct_features("c1", [])
  expect order(village) == "ann bob di cy ed"
  expect made?.household == "di" and village.open_vacancies()[0].offer == made
}

test "a correction returns those that it gave a refusal back to, in the order that they refused" {
  var village = sample(needs_step_free: "ann")
  village.state_needs("cy", ["step-free"])
  village.set_availability("ann", :paused_until(on(3, 3)))
  open(edit village, "elm")
  for number, household in ["bob", "cy", "ann"] {
    expect offer(edit village, "elm", on(3, 1 + number)) == household
    _ = village.decline("elm", household, on(3, 1 + number))
  }

  expect village.correct_features("elm", []) == ["cy", "ann"]
  expect village.correct_features("elm", []).is_empty()
}

test "a refusal is given back by hand after its home has gone" {
  var village = sample(needs_step_free: "ann")
  expect ann_declines_elm(edit village, ["step-free"]) == :counted
  expect decide(edit village, on(3, 2)) == "elm to bob (ann turned_down)"
  village.accept("elm", "bob")
  expect offer_cottage(edit village, "oak", on(4, 1)).offer?.household == "ann"
  expect village.decline("oak", "ann", on(4, 2)) == :moved_to_back
  expect order(village) == "cy ann"
  expect village.correct_features("elm", []) fails :unknown_vacancy

  expect village.give_back_refusal("ann", "cottage", on(3, 3)) fails :no_such_refusal
  expect village.give_back_refusal("ann", "cottage", on(3, 2)) succeeds
  expect order(village) == "ann cy"
  expect village.line("cottage")[0]
    == Place { household: "ann", since: day(0), refusals: [on(4, 2)] }
  expect village.give_back_refusal("ann", "cottage", on(3, 2)) fails :no_such_refusal
}

test "a removal is undone by hand, unless the household has since given up that line" {
  var village = sample(needs_step_free: "ann")
  village.set_policy(Policy { ..usual, refusal_limit: 1, penalty: :removal })
  expect ann_declines_elm(edit village, ["step-free"]) == :removed_from_line
  expect decide(edit village, on(3, 2)) == "elm to bob"

  var given_up = copy village
  if each(false, true) {
    given_up.drop_preference("ann", "cottage")
  } else {
    given_up.leave("ann")
    given_up.register("ann", [])
  }

  if each(false, true) { given_up.add_preference("ann", "cottage", on(3, 2)) }
  expect given_up.give_back_refusal("ann", "cottage", on(3, 2)) fails :no_such_refusal

  village.give_back_refusal("ann", "cottage", on(3, 2))
  expect village.line("cottage") == sample(needs_step_free: "ann").line("cottage")
  expect village.open_vacancies()[0].offer?.household == "bob"
}

test "only a counted refusal, of a known household and kind, can be given back" {
  var village = sample(needs_step_free: "ann")
  village.add_preference("ann", "flat", day(5))
  _ = offer_cottage(edit village, "stairs", on(3, 1), [])
  expect village.decline("stairs", "ann", on(3, 1)) == :excused_unmet_need
  expect declines(edit village, "ann", "elm", on(3, 2), ["step-free"]) == :counted
  before = copy village
  expect village.give_back_refusal("di", "cottage", on(3, 2)) fails :unknown_household
  expect village.give_back_refusal("ann", "villa", on(3, 2)) fails :unknown_kind
  expect village.give_back_refusal("ann", "flat", on(3, 2)) fails :no_such_refusal
  expect village.give_back_refusal("bob", "cottage", on(3, 2)) fails :no_such_refusal
  expect village.give_back_refusal("ann", "cottage", on(3, 1)) fails :no_such_refusal
  expect village == before

  _ = village.correct_features("elm", [])
  expect village.give_back_refusal("ann", "cottage", on(3, 2)) fails :no_such_refusal
}

// Ann turns down Elm and then Oak on 2 March, and the third refusal would bring the penalty.
fn two_on_one_day() -> Village {
  var village = sample(needs_step_free: "ann")
  village.set_policy(Policy { ..usual, refusal_limit: 3 })
  _ = ann_declines_elm(edit village, ["step-free"])
  open(edit village, "oak")
  expect decide(edit village, on(3, 2)) == "elm to bob (ann turned_down), oak to ann"
  _ = village.decline("oak", "ann", on(3, 2))
  village
}

test "the day's last refusal is given back by hand, and a correction doesn't give it back again" {
  var village = two_on_one_day()
  village.give_back_refusal("ann", "cottage", on(3, 2))
  expect village.line("cottage")[0].refusals == [on(3, 2)]
  expect village.correct_features("oak", []).is_empty()
  expect village.line("cottage")[0].refusals == [on(3, 2)]
  expect village.correct_features("elm", []) == ["ann"]
  expect village.line("cottage")[0].refusals.is_empty()
}

test "the day's last refusal is still known when one of the two homes has gone" {
  (gone, corrected, left) = each(("oak", "elm", 0), ("elm", "oak", 1))
  var village = two_on_one_day()
  village.withdraw_vacancy(gone)
  village = Village.load(village.save())
  village.give_back_refusal("ann", "cottage", on(3, 2))
  expect village.correct_features(corrected, []).size == 1 - left
  expect village.line("cottage")[0].refusals.size == left
}

test "a refusal that was entered late is given back without reordering the others" {
  var village = sample(needs_step_free: "ann")
  village.set_policy(Policy { ..usual, penalty: :no_penalty })
  for number in [2, 9, 2] { _ = ann_refuses(edit village, on(3, number)) }
  village.give_back_refusal("ann", "cottage", on(3, 2))
  expect village.line("cottage")[0].refusals == [on(3, 2), on(3, 9)]
}

test "households of one day return in their old order, though an older preference came between" {
  var village = sample(needs_step_free: "ann")
  village.set_policy(Policy { ..usual, refusal_limit: 1, penalty: :removal })
  for household in ["ann", "bob"] { village.add_preference(household, "flat", day(10)) }
  village.open_vacancy("f1", "flat", ["step-free"])
  for household in ["ann", "bob"] {
    expect decide(edit village, day(11)) == "f1 to {household}"
    expect village.decline("f1", household, day(11)) == :removed_from_line
  }

  village.add_preference("cy", "flat", day(8))
  for household in each(["ann", "bob"], ["bob", "ann"]) {
    village.give_back_refusal(household, "flat", day(11))
  }

  expect order(village, "flat") == "cy ann bob"
}

test "an offer only lapses after its last day, and the policy says whether that counts" {
  silence_counts = each(false, true)
  var village = sample(needs_step_free: "ann")
  village.set_policy(Policy { ..usual, silence_counts })
  _ = offer_cottage(edit village, "c1", day(10))
  expect village.decline("c1", "ann", day(9)) fails :date_out_of_order
  expect village.lapse("c1", "ann", day(24)) fails :not_overdue
  expect village.lapse("c1", "ann", day(25))
    == if silence_counts { :counted } else { :excused_silence }
  expect village.make_offers(day(25))[0].offer?.household == "bob"
}

test "a household that leaves frees its offer" {
  var village = sample(needs_step_free: "ann")
  _ = offer_cottage(edit village, "c1", day(10))
  village.leave("ann")
  expect village.leave("ann") fails :unknown_household
  expect decide(edit village, day(11)) == "c1 to bob"
}

test "a list that is saved and loaded carries on as before" {
  var village = sample(needs_step_free: "ann")
  village.set_availability("bob", :paused_until(day(50)))
  _ = ann_refuses(edit village, day(9))
  _ = offer_cottage(edit village, "c1", day(10))
  _ = offer_cottage(edit village, "c2", day(10))
  var loaded = Village.load(village.save())
  expect loaded == village
  expect loaded.decline("c1", "ann", day(11)) == :moved_to_back
}

test "a saved list that is damaged or breaks a rule is rejected" {
  var village = sample(needs_step_free: "ann")
  _ = offer_cottage(edit village, "c1", day(10))
  _ = offer_cottage(edit village, "c2", day(10))
  saved = village.save()
  damaged = each(
    "",
    saved.first_bytes(saved.size - 1),
    saved.replace(`"offer":{"household":"bob"`, `"offer":{"household":"ann"`),
    saved.replace(`"offer":{"household":"bob"`, `"offer":{"household":"di"`),
    saved.replace(`"household":"cy"`, `"household":"ann"`),
    saved.replace(`"household":"cy"`, `"household":"di"`),
    saved.replace(`"since":"2020-01-03"`, `"since":"2019-01-03"`),
    saved.replace(`"refusal_limit":2`, `"refusal_limit":0`),
    saved.replace(`"vacancies"`, `"vacancise"`),
    saved.replace(`"refusals"`, `"refusasl"`),
  )
  expect Village.load(damaged) fails json.Error { .. }
}
