// What a new claim has to meet, and the store's own count of what each dinner gets. rules.stet has
// the two rules themselves, since a move is let off them.
part of state

// ## Fresh claims

pub fn new_claims_are_met(before: State, after: State, household_id: Str, to: Day) -> Bool {
  changed = after.dinner(household_id, to) else return true
  every from, claims in changed.claims {
    held = claims[claims.size - 1]
    held.portions <= before.wanted(household_id, from, to, held.dish_id)
      or after.can_feed(household_id, from, to, held.dish_id)
      or stays_lost(
        held,
        before.dinner(household_id, to)?.claims.get(from),
        after.dish(household_id, from),
      )
  }
}

// An older claim becomes the newest when those after it are dropped. It's no new claim, so long as
// it isn't on the night's dish.
fn stays_lost(held: Claim, was: Claims?, cooked: Dish?) -> Bool {
  cooked?.id != held.dish_id and was is some(claims) and claims[..claims.size - 1].has(held)
}

// Whether the dish is good on `to`, and has enough for every dinner that it's good for.
pub fn State.can_feed(self, household_id: Str, from: Day, to: Day, dish_id: Str) -> Bool {
  dish = @dish(household_id, from) else return false
  last_day = from + dish.details.keeps
  dish.id == dish_id
    and from < to <= last_day
    and dish.missed_at(to - from) == 0
    and @owed_through(household_id, from, last_day, dish_id) <= in_fridge(dish)
}

fn in_fridge(dish: Dish) -> Int { dish.details.spare - dish.batch.frozen }

// How many of a dish's fresh portions go to the dinner on `to`.
pub fn State.eaten(self, household_id: Str, from: Day, to: Day) -> Int {
  dish = @dish(household_id, from) else return 0
  if to > from + dish.details.keeps { return 0 }
  left = max(0, in_fridge(dish) - @owed_through(household_id, from, to - 1, dish.id))
  min(left, @owed(household_id, from, to, dish.id))
}

fn State.owed_through(self, household_id: Str, from: Day, last_day: Day, dish_id: Str) -> Int {
  require last_day - from <= 7
  claim result == @demand(household_id, from, last_day, dish_id)

  var total = 0
  for to in from + 1..last_day + 1 {
    invariant total == @demand(household_id, from, to - 1, dish_id)

    total += @owed(household_id, from, to, dish_id)
  }

  total
}

// The same sum, in the form that proofs use.
pub spec fn State.demand(self, household_id: Str, from: Day, last_day: Day, dish_id: Str) -> Int {
  [1, 2, 3, 4, 5, 6, 7].sum(age => if from + age <= last_day {
    @owed(household_id, from, from + age, dish_id)
  } else {
    0
  })
}

pub fn State.owed(self, household_id: Str, from: Day, to: Day, dish_id: Str) -> Int {
  missed = @dish(household_id, from)?.missed_at(to - from) else 0
  max(0, @wanted(household_id, from, to, dish_id) - missed)
}

pub fn State.wanted(self, household_id: Str, from: Day, to: Day, dish_id: Str) -> Int {
  eater = @dinner(household_id, to) else return 0
  held = eater.claims.get(from)?.last() else return 0
  if held.dish_id == dish_id { held.portions } else { 0 }
}

// ## Frozen claims

pub fn new_frozen_claims_are_met(before: State, after: State, household_id: Str, to: Day) -> Bool {
  changed = after.dinner(household_id, to) else return true
  every from, claims in changed.frozen_claims {
    held = claims[claims.size - 1]
    held.portions <= before.frozen_wanted(household_id, from, to, held.dish_id)
      or after.batch_can_feed(household_id, from, to, held.dish_id)
      or stays_lost(
        held,
        before.dinner(household_id, to)?.frozen_claims.get(from),
        after.dish(household_id, from),
      )
  }
}

// Whether the batch is in date on `to`, and has enough for every dinner that claims from it.
pub fn State.batch_can_feed(self, household_id: Str, from: Day, to: Day, dish_id: Str) -> Bool {
  dish = @dish(household_id, from) else return false
  dish.id == dish_id
    and from < to <= from + 90
    and dish.batch.missed_at(to - from) == 0
    and @frozen_owed_before(household_id, from, from + 91, dish) <= for_dinners(dish.batch)
}

fn for_dinners(batch: Batch) -> Int { batch.frozen - batch.taken_out }

// How many of a batch's portions go to the dinner on `to`, which has to be within its date.
pub fn State.thawed(self, household_id: Str, from: Day, to: Day) -> Int {
  dish = @dish(household_id, from) else return 0
  owed = @frozen_owed(household_id, from, to, dish)
  if owed == 0 { return 0 }
  min(owed, max(0, for_dinners(dish.batch) - @frozen_owed_before(household_id, from, to, dish)))
}

fn State.frozen_owed_before(self, household_id: Str, from: Day, day: Day, dish: Dish) -> Int {
  claim result == @frozen_demand(household_id, from, day, dish)

  var total = 0
  for to in from + 1..day {
    invariant total == @frozen_demand(household_id, from, to, dish)

    total += @frozen_owed(household_id, from, to, dish)
  }

  total
}

// The same sum, in the form that proofs use.
pub spec fn State.frozen_demand(self, household_id: Str, from: Day, day: Day, dish: Dish) -> Int {
  decreases day - from

  if day <= from + 1 { return 0 }
  @frozen_demand(household_id, from, day - 1, dish)
    + @frozen_owed(household_id, from, day - 1, dish)
}

pub fn State.frozen_owed(self, household_id: Str, from: Day, to: Day, dish: Dish) -> Int {
  max(0, @frozen_wanted(household_id, from, to, dish.id) - dish.batch.missed_at(to - from))
}

pub fn State.frozen_wanted(self, household_id: Str, from: Day, to: Day, dish_id: Str) -> Int {
  eater = @dinner(household_id, to) else return 0
  held = eater.frozen_claims.get(from)?.last() else return 0
  if held.dish_id == dish_id { held.portions } else { 0 }
}
