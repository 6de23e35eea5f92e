// The store's rules on batches. claim_rules.stet has what a frozen claim has to meet.
part of state

fn check_freezer(before: State, after: State, edit tx: saved_state.Tx) {
  are_batches_kept = after.dinners.all_changes(before.dinners, ((id, day), _, _) => {
    keeps_frozen_dish(before, after, id, day)
  })

  kept_batches = tx.keeps_rule("a dish that has frozen portions stays", are_batches_kept)
  proved require kept_batches

  is_in_time = after.dinners.all_changes(before.dinners, ((id, day), _, _) => {
    batch_changes_in_time(before, after, id, day, tx.now)
  })

  kept_dates = tx.keeps_rule("a batch only changes while its portions are good", is_in_time)
  proved require kept_dates

  are_gone = after.dinners.all_changes(before.dinners, ((id, day), _, _) => {
    not after.households.has(id)
      or after.batch(id, day).taken_out >= before.batch(id, day).taken_out
  })

  kept_out = tx.keeps_rule("portions are taken out for good", are_gone)
  proved require kept_out

  is_harmless = after.dinners.all_changes(before.dinners, ((id, day), _, _) => {
    freezer_robs_no_dinner(before, after, id, day)
  })

  kept_portions =
    tx.keeps_rule("freezing and putting back take no portion from a dinner", is_harmless)
  proved require kept_portions
}

fn State.batch(self, household_id: Str, day: Day) -> Batch {
  @dish(household_id, day)?.batch else Batch {}
}

// Any housemate may do this. Putting back also records what passed dinners did without.
fn only_changes_batch(was: Dinner?, now: Dinner?) -> Bool {
  (some(one), some(other)) = (was, now) else return false
  (some(dish), some(changed)) = (one.dish, other.dish) else return false
  changed.batch != dish.batch
    and other
      == Dinner { ..one, dish: Dish { ..dish, batch: changed.batch, missed: changed.missed } }
}

fn keeps_frozen_dish(before: State, after: State, household_id: Str, day: Day) -> Bool {
  before.batch(household_id, day).frozen == 0
    or not after.households.has(household_id)
    or after.dish(household_id, day)?.id == before.dish(household_id, day)?.id
}

fn batch_changes_in_time(
  before: State,
  after: State,
  household_id: Str,
  day: Day,
  now: Moment,
) -> Bool {
  dish = after.dish(household_id, day) else return true
  was = before.batch(household_id, day)
  if dish.batch == was { return true }
  today = after.today(household_id, now) else return false
  if dish.batch.frozen == was.frozen { return today <= day + 90 }
  today <= day + dish.details.keeps and (day <= today or dish.batch.frozen < was.frozen)
}

fn only_past_misses_batch(
  before: State,
  after: State,
  household_id: Str,
  day: Day,
  now: Moment,
) -> Bool {
  dish = after.dish(household_id, day) else return true
  was = before.batch(household_id, day)
  if dish.batch.missed == was.missed { return true }
  today = after.today(household_id, now) else return false
  every age in 1..=7 {
    day + age < today or dish.batch.missed_at(age) == was.missed_at(age)
  }
}

// Whether each dinner that has passed still ate as much from this day's batch.
pub fn keeps_thawed(before: State, after: State, household_id: Str, day: Day, today: Day) -> Bool {
  every to in day + 1..=day + 90 {
    to >= today or after.thawed(household_id, day, to) == before.thawed(household_id, day, to)
  }
}

// This is `pub` for the proofs in freezer.stet.
pub fn freezer_robs_no_dinner(before: State, after: State, household_id: Str, day: Day) -> Bool {
  dish = after.dish(household_id, day) else return true
  if dish.batch.frozen == before.batch(household_id, day).frozen { return true }
  every to in day + 1..=day + 7 {
    after.eaten(household_id, day, to) >= before.eaten(household_id, day, to)
  }
    and every to in day + 1..=day + 90 {
      after.thawed(household_id, day, to) >= before.thawed(household_id, day, to)
    }
}
