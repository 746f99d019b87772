// A lemma for line/undoing.stet.

part of line

// Merging a household's places, from a former one on, gives its former places no more refusals than
// they and its present place had, and adds none to anyone else's.
proof fn merging_adds_no_refusal(line: Line, from: Int, merged: FormerPlace, after: [FormerPlace]) {
  require 0 <= from < line.former.size

  spec household = merged.place.household
  spec newer = line.former[from + 1..]
  spec kept = newer.filter(former => former.place.household != household)

  require after == line.former[..from] + [merged] + kept
  require every day: Date {
    times_on(merged.place.refusals, day)
      <= times_in_former(line.former[from..], household, day)
        + times_in_present(line.places, household, day)
  }

  claim every other: HouseholdId {
    every day: Date {
      times_in_former(after, other, day)
        <= times_in_former(line.former, other, day)
          + if other == household { times_in_present(line.places, other, day) } else { 0 }
    }
  }

  prove line.former[from..] == [line.former[from]] + newer
}
