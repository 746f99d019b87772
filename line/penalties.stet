// Counting a refusal, and the penalty that it may bring.

part of line

// Counts a refusal, and applies the penalty if that reaches the limit.
pub fn Line.count_refusal(
  edit self,
  household: HouseholdId,
  policy: Policy,
  refused_on: Date,
) -> Outcome fails Problem {
  proved require @has(household)
  claim @without(household) == (old self).without(household)
  claim (old self).is_last_chance(household, policy) or @has_standing_of(old self)
  claim not @has_moved_up(household, old self)
  claim every place in @places {
    any was in old @places {
      was.household == place.household and was.since <= place.since
    }
  }

  claim @borrows_nothing(old self)
  spec penalty = (old self).penalty_due(household, policy)
  claim succeeds == can_give(penalty, refused_on)
  claim if succeeds {
    @follows_refusal(old self, household, penalty, refused_on, result)
  } else {
    self == old self
  }

  at = @places.find_where(place => place.household == household) else never
  is_at_limit = @places[at].refusals.size + 1 >= policy.refusal_limit
  match if is_at_limit { policy.penalty } else { :no_penalty } {
    :no_penalty => {
      @places[at].refusals.push(refused_on)
      :counted
    }
    :back_of_line => {
      @remember(at, refused_on)
      @move_back(at, refused_on)
      :moved_to_back
    }
    :removal => {
      @remember(at, refused_on)
      @step_out(household)
      :removed_from_line
    }
    :suspension(days) => {
      end = refused_on.plus_days(days) else fail :date_out_of_range
      @remember(at, refused_on, brought_suspension: true)
      @places[at] = Place { ..@places[at], refusals: [], suspended_until: end }
      :suspended_until(end)
    }
  }
}

// Moves a household back as far as the day of its refusal, or its own date if that's later.
fn Line.move_back(edit self, at: Int, refused_on: Date) {
  proved require 0 <= at < @places.size
  spec was = (old @places)[at]
  claim @without(was.household) == (old self).without(was.household)
  claim @is_last_of_day(was.household, max(refused_on, was.since))
  claim not @has_moved_up(was.household, old self)
  claim @borrows_nothing(old self)

  household = copy @places[at].household
  since = max(refused_on, @places[at].since)
  @step_out(household)
  prove @places == (old @places).without(at)
  @enter(household, since)
}

// Keeps a copy of a place whose latest refusal brings a penalty.
fn Line.remember(edit self, at: Int, refused_on: Date, brought_suspension: Bool = false) {
  proved require 0 <= at < @places.size
  claim @places == old @places

  place = Place { ..@places[at], refusals: @places[at].refusals + [refused_on] }
  behind = @former.find_where(former => former.place.since == place.since and former.ahead > at)
  @former.insert(behind else @former.size, FormerPlace { place, ahead: at, brought_suspension })
}
