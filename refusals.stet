// A counted refusal is kept in two shapes, and this file keeps them in step.
//
// - Its line has a mark, which is the bare day, in the place that the household held then. Marks
//   bring penalties, and are what the caller sees.
// - The village has a record, which says which home was refused, so that a correction can find it.
//
// The form of a save forces both. The first release saved only marks, and nothing in a save links a
// mark to its record. But both are in the order that they were reported, so those of one household,
// line and day are paired by position. That's counted back from the day's last, because a list from
// an older release may lack some records from its time there, but has all that came afterward.

part of waitlist

// The record of a refusal that was counted, and hasn't been given back or wiped.
data Refusal {
  // This is none once the vacancy has closed. The record stays, so that its day still pairs up.
  vacancy: VacancyId? = none,
  kind: Kind,
  household: HouseholdId,
  refused_on: Date,
  // The household's stated needs on that day.
  needs: List<Feature>,
  // Whether every later refusal is sure to have a record too, which older saves can't promise.
  shows_order: Bool = false,
}

fn Refusal.is_on(self, household: HouseholdId, kind: Kind, day: Date) -> Bool {
  @household == household and @kind == kind and @refused_on == day
}

// A mark, and the position of its record. Only an older or an edited save can lack one of them.
data Pair { mark: Mark?, record: Int? }

// Pairs a household's marks of one day with their records. The day's last comes first.
fn pair_up(
  marks: [Mark],
  refusals: [Refusal],
  household: HouseholdId,
  kind: Kind,
  day: Date,
) -> List<Pair> {
  claim every pair in result {
    if pair.mark is some(mark) { marks.has(mark) }
  }

  claim every pair in result {
    if pair.record is some(at) {
      0 <= at < refusals.size and refusals[at].is_of(household, kind, day)
    }
  }

  days_marks = marks.filter(mark => mark.refused_on == day)
  days_records =
    List.filled_by(refusals.size, at => at).filter(at => refusals[at].is_on(household, kind, day))
  List.filled_by(max(days_marks.size, days_records.size), back => Pair {
    mark: days_marks.get(days_marks.size - 1 - back),
    record: days_records.get(days_records.size - 1 - back),
  })
}

// Returns the mark to give back with the record at this position.
fn mark_for(at: Int, marks: [Mark], refusals: [Refusal]) -> Mark? {
  proved require 0 <= at < refusals.size
  claim if result is some(mark) { marks.has(mark) }

  refusal = refusals[at]
  pairs = pair_up(marks, refusals, refusal.household, refusal.kind, refusal.refused_on)
  if refusal.may_be_mispaired(pairs) { return pairs.first()?.mark }
  pairs.first_where(pair => pair.record == at)?.mark
}

// The allowance for older saves. Some releases dropped a record when its vacancy closed, so a gap
// may be anywhere in the day, unless this record is newer than they are. An edited save may also
// have more records than marks. In either case, the day's last mark has to stand in for its own.
fn Refusal.may_be_mispaired(self, pairs: [Pair]) -> Bool {
  pairs.any(pair => pair.mark is none or (pair.record is none and not @shows_order))
}

// Gives back the refusals that a correction owes, which were all counted in this line.
fn give_back_owed(owed: [Refusal], edit refusals: List<Refusal>, edit line: Line) {
  claim only_gives_back(owed, old line, line) and line.borrows_nothing(old line)
  claim line.adds_no_refusal_to(old line)
  claim only_loses(owed, old line, old refusals, refusals)

  for done, refusal in owed {
    invariant only_gives_back(owed, old line, line) and line.borrows_nothing(old line)
    invariant line.suspends_nobody_new(old line)
    invariant untouched(owed, old line, refusals) == untouched(owed, old line, old refusals)
    invariant every kept in refusals { (old refusals).has(kept) and not owed[..done].has(kept) }

    // An edited save may owe one household two, and giving back the first may wipe the second.
    at = refusals.find(refusal) else continue
    spec before = line
    marks = line.marks(refusal.household)
    found = mark_for(at, marks, refusals)
    proof same_untouched(owed, refusal, old line, refusals)
    refusals.retain(other => other != refusal)
    proof same_untouched(owed, refusal, old line, refusals)
    if found is some(mark) {
      give_back_mark(mark, marks, refusal.household, refusal.kind, edit refusals, edit line)
      proof same_untouched(owed, refusal, old line, refusals)
    }

    proof same_bystanders(owed, refusal, before.places)
    proof same_bystanders(owed, refusal, line.places)
  }
}

// Gives back a household's last refusal of a day. That's the day's last mark, and its last record.
fn give_back_last(
  household: HouseholdId,
  kind: Kind,
  day: Date,
  edit refusals: List<Refusal>,
  edit line: Line,
) fails Problem {
  marks = line.marks(household)
  mark = marks.last_where(other => other.refused_on == day) else fail :no_such_refusal
  last = refusals.find_last_where(refusal => refusal.is_on(household, kind, day))
  if last is some(at) { _ = refusals.remove(at) }
  give_back_mark(mark, marks, household, kind, edit refusals, edit line)
}

// Gives back one of a household's marks, once its record has gone. If that wipes other marks, their
// records go too, so that no correction can give them back.
fn give_back_mark(
  mark: Mark,
  marks: [Mark],
  household: HouseholdId,
  kind: Kind,
  edit refusals: List<Refusal>,
  edit line: Line,
) {
  proved require line.is_mark_of(household, mark)

  wiped = line.give_back(household, mark)
  if wiped.is_empty() { return }
  drop_wiped_records(wiped, marks.filter(other => other != mark), household, kind, edit refusals)
}

fn drop_wiped_records(
  wiped: [Spot],
  marks: [Mark],
  household: HouseholdId,
  kind: Kind,
  edit refusals: List<Refusal>,
) {
  claim of_others(refusals, household, kind) == of_others(old refusals, household, kind)
  claim every refusal in refusals { (old refusals).has(refusal) }
  claim if wiped.is_empty() { refusals == old refusals }

  // The oldest goes first, since that doesn't disturb the pairs that come after it.
  for mark in marks {
    if not wiped.has(mark.spot) { continue }
    pairs = pair_up(marks, refusals, household, kind, mark.refused_on)
    if pairs.first_where(pair => pair.mark == mark)?.record is some(at) { _ = refusals.remove(at) }
  }
}
