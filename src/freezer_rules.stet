// What rules.stet asks of the freezer. Like its other rules, these don't use the plan's code, so a
// slip there can't get past them.
part of state

fn State.batch(self, household_id: Str, day: Day) -> Batch {
  @dish(household_id, day)?.batch else Batch {}
}

// Any housemate may do this. Putting back also records what passed dinners did without.
fn only_changes_batch(was: Dinner?, now: Dinner?) -> Bool {
  (some(one), some(other)) = (was, now) else return false
  (some(dish), some(changed)) = (one.dish, other.dish) else return false
  changed.batch != dish.batch
    and other
      == Dinner { ..one, dish: Dish { ..dish, batch: changed.batch, missed: changed.missed } }
}

fn keeps_frozen_dish(before: State, after: State, household_id: Str, day: Day) -> Bool {
  before.batch(household_id, day).frozen == 0
    or not after.households.has(household_id)
    or after.dish(household_id, day)?.id == before.dish(household_id, day)?.id
}

fn batch_changes_in_time(
  before: State,
  after: State,
  household_id: Str,
  day: Day,
  now: Moment,
) -> Bool {
  dish = after.dish(household_id, day) else return true
  was = before.batch(household_id, day)
  if dish.batch == was { return true }
  today = after.today(household_id, now) else return false
  if dish.batch.frozen == was.frozen { return today <= day + 90 }
  today <= day + dish.details.keeps and (day <= today or dish.batch.frozen < was.frozen)
}

fn only_past_misses_batch(
  before: State,
  after: State,
  household_id: Str,
  day: Day,
  now: Moment,
) -> Bool {
  dish = after.dish(household_id, day) else return true
  was = before.batch(household_id, day)
  if dish.batch.missed == was.missed { return true }
  today = after.today(household_id, now) else return false
  every age in 1..=7 {
    day + age < today or dish.batch.missed_at(age) == was.missed_at(age)
  }
}

// Whether each dinner that has passed still ate as much from this day's batch.
pub fn keeps_thawed(before: State, after: State, household_id: Str, day: Day, today: Day) -> Bool {
  every to in day + 1..=day + 90 {
    to >= today or after.thawed(household_id, day, to) == before.thawed(household_id, day, to)
  }
}

// This is `pub` for the proofs in freezer.stet.
pub fn freezer_robs_no_dinner(before: State, after: State, household_id: Str, day: Day) -> Bool {
  dish = after.dish(household_id, day) else return true
  if dish.batch.frozen == before.batch(household_id, day).frozen { return true }
  every to in day + 1..=day + 7 {
    after.eaten(household_id, day, to) >= before.eaten(household_id, day, to)
  }
    and every to in day + 1..=day + 90 {
      after.thawed(household_id, day, to) >= before.thawed(household_id, day, to)
    }
}

// ## Claims

pub fn new_frozen_claims_are_met(before: State, after: State, household_id: Str, to: Day) -> Bool {
  changed = after.dinner(household_id, to) else return true
  every from, held in changed.frozen_claims {
    held.portions <= before.frozen_wanted(household_id, from, to, held.dish_id)
      or after.batch_can_feed(household_id, from, to, held.dish_id)
      or stays_lost(
        held,
        before.dinner(household_id, to)?.frozen_claims.get(from),
        after.dish(household_id, from),
      )
  }
}

// Whether the batch is in date on `to`, and has enough for every dinner that claims from it.
pub fn State.batch_can_feed(self, household_id: Str, from: Day, to: Day, dish_id: Str) -> Bool {
  dish = @dish(household_id, from) else return false
  dish.id == dish_id
    and from < to <= from + 90
    and dish.batch.missed_at(to - from) == 0
    and @frozen_owed_before(household_id, from, from + 91, dish) <= for_dinners(dish.batch)
}

fn for_dinners(batch: Batch) -> Int { batch.frozen - batch.taken_out }

// How many of a batch's portions go to the dinner on `to`, which has to be within its date.
pub fn State.thawed(self, household_id: Str, from: Day, to: Day) -> Int {
  dish = @dish(household_id, from) else return 0
  owed = @frozen_owed(household_id, from, to, dish)
  if owed == 0 { return 0 }
  min(owed, max(0, for_dinners(dish.batch) - @frozen_owed_before(household_id, from, to, dish)))
}

fn State.frozen_owed_before(self, household_id: Str, from: Day, day: Day, dish: Dish) -> Int {
  claim result == @frozen_demand(household_id, from, day, dish)

  var total = 0
  for to in from + 1..day {
    invariant total == @frozen_demand(household_id, from, to, dish)

    total += @frozen_owed(household_id, from, to, dish)
  }

  total
}

// The same sum, in the form that proofs use.
pub spec fn State.frozen_demand(self, household_id: Str, from: Day, day: Day, dish: Dish) -> Int {
  decreases day - from

  if day <= from + 1 { return 0 }
  @frozen_demand(household_id, from, day - 1, dish)
    + @frozen_owed(household_id, from, day - 1, dish)
}

pub fn State.frozen_owed(self, household_id: Str, from: Day, to: Day, dish: Dish) -> Int {
  max(0, @frozen_wanted(household_id, from, to, dish.id) - dish.batch.missed_at(to - from))
}

pub fn State.frozen_wanted(self, household_id: Str, from: Day, to: Day, dish_id: Str) -> Int {
  eater = @dinner(household_id, to) else return 0
  held = eater.frozen_claims.get(from) else return 0
  if held.dish_id == dish_id { held.portions } else { 0 }
}
