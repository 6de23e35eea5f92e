// What rules.stet asks of the freezer. Like its other rules, these don't use the plan's code, so a
// slip there can't get past them.
part of state

fn State.batch(self, household_id: Str, day: Day) -> Batch {
  @dish(household_id, day)?.batch else Batch {}
}

// Any housemate may do this.
fn only_moves_portions(was: Dinner?, now: Dinner?) -> Bool {
  (some(one), some(other)) = (was, now) else return false
  (some(dish), some(moved)) = (one.dish, other.dish) else return false
  moved.batch != dish.batch and other == Dinner { ..one, dish: Dish { ..dish, batch: moved.batch } }
}

fn keeps_frozen_dish(before: State, after: State, household_id: Str, day: Day) -> Bool {
  before.batch(household_id, day).frozen == 0
    or not after.households.has(household_id)
    or after.dish(household_id, day)?.id == before.dish(household_id, day)?.id
}

fn moves_portions_in_time(
  before: State,
  after: State,
  household_id: Str,
  day: Day,
  now: Moment,
) -> Bool {
  dish = after.dish(household_id, day) else return true
  was = before.batch(household_id, day)
  if dish.batch == was { return true }
  today = after.today(household_id, now) else return false
  day <= today <= day + dish.details.keeps
}

// This is `pub` for the proofs in freezer.stet.
pub fn freezer_robs_no_dinner(before: State, after: State, household_id: Str, day: Day) -> Bool {
  dish = after.dish(household_id, day) else return true
  if dish.batch.frozen == before.batch(household_id, day).frozen { return true }
  every to in day + 1..=day + 7 {
    after.eaten(household_id, day, to) >= before.eaten(household_id, day, to)
  }
}
