// The store's rules on who may change a dinner, and on the nights that have passed.
part of state

fn check_dinners(before: State, after: State, edit tx: saved_state.Tx) {
  by_housemate = after.dinners.all_changes(before.dinners, ((id, _), _, new_row) => {
    before.lives_in(tx.user_id, id) and (new_row is none or new_row?.owner == id)
  })

  kept_apart = tx.keeps_rule("only its own housemates can change a plan", by_housemate)
  proved require kept_apart

  is_cook_at_home = after.dinners.all_changes(before.dinners, ((id, day), _, _) => {
    cook_id = after.dinner(id, day)?.cook_id else return true
    before.dinner(id, day)?.cook_id == cook_id or after.lives_in(cook_id, id)
  })

  kept_at_home = tx.keeps_rule("a night only goes to a housemate", is_cook_at_home)
  proved require kept_at_home
}

fn check_passed_nights(before: State, after: State, edit tx: saved_state.Tx) {
  is_past_kept = after.dinners.all_changes(
    before.dinners,
    ((id, day), _, _) => keeps_past(before, after, id, day, tx.now),
  )
  kept_past = tx.keeps_rule(
    "a night that has passed keeps its cook, its claims and its portions",
    is_past_kept,
  )
  proved require kept_past

  is_turn_kept = after.dinners.all_changes(before.dinners, ((id, day), _, _) => {
    only_past_misses(before, after, id, day, tx.now)
      and only_past_misses_batch(before, after, id, day, tx.now)
  })

  kept_turn = tx.keeps_rule("a dinner keeps its turn until it has passed", is_turn_kept)
  proved require kept_turn

  is_past_closed = after.households.all_changes(before.households, (id, _, _) => {
    reopens_no_dinner(before, after, id, tx.now)
  })

  kept_closed = tx.keeps_rule("a new time zone brings back no dinner", is_past_closed)
  proved require kept_closed
}

// rules.stet has this rule, since a move is let off it.
fn may_change_dinner(
  before: State,
  after: State,
  user_id: Str,
  id: Str,
  day: Day,
  now: Moment,
) -> Bool {
  may_change(before, user_id, id, before.dinner(id, day), after.dinner(id, day))
    or stands_in_for_cook(before, after, user_id, id, day, now)
    or only_changes_batch(before.dinner(id, day), after.dinner(id, day))
}

fn may_change(before: State, user_id: Str, household_id: Str, was: Dinner?, now: Dinner?) -> Bool {
  if was?.cook_id == user_id or (was is none and now?.cook_id == user_id) { return true }
  if not before.organizes(user_id, household_id) { return false }
  changed = now else return true
  changed == Dinner { ..(was else Dinner { cook_id: "" }), cook_id: changed.cook_id }
}

// The organizer may correct a passed dish whose cook no longer lives here. `keeps_past` holds them
// to the limits that its cook had.
fn stands_in_for_cook(
  before: State,
  after: State,
  user_id: Str,
  household_id: Str,
  day: Day,
  now: Moment,
) -> Bool {
  cook_id = before.dinner(household_id, day)?.cook_id else return false
  today = after.today(household_id, now) else return false
  day < today
    and before.organizes(user_id, household_id)
    and not before.lives_in(cook_id, household_id)
}

fn reopens_no_dinner(before: State, after: State, household_id: Str, now: Moment) -> Bool {
  old_today = before.today(household_id, now) else return true
  new_today = after.today(household_id, now) else return true
  every day in new_today..old_today { before.dinner(household_id, day) is none }
}

fn keeps_past(before: State, after: State, household_id: Str, day: Day, now: Moment) -> Bool {
  // A household that's deleted takes its past with it.
  if not after.households.has(household_id) { return true }
  today = after.today(household_id, now) else return false
  day >= today or keeps_dinner(before, after, household_id, day, today)
}

// This is `pub` for the proof in dishes.stet.
pub fn keeps_dinner(before: State, after: State, household_id: Str, day: Day, today: Day) -> Bool {
  was = before.dinner(household_id, day) else return false
  changed = after.dinner(household_id, day) else return false
  changed.cook_id == was.cook_id
    and changed.claims == was.claims
    and changed.frozen_claims == was.frozen_claims
    and changed.dish?.id == was.dish?.id
    and every to in day + 1..=day + 7 {
      to >= today or after.eaten(household_id, day, to) == before.eaten(household_id, day, to)
    }
    and (changed.dish?.batch == was.dish?.batch
      or keeps_thawed(before, after, household_id, day, today))
}

fn only_past_misses(before: State, after: State, household_id: Str, day: Day, now: Moment) -> Bool {
  dish = after.dish(household_id, day) else return true
  was = before.dish(household_id, day)
  if was == dish { return true }
  today = after.today(household_id, now) else return false

  // If the clock has been set back, changing a batch leaves an open night's record as it was.
  is_unedited = was?.id == dish.id and was?.details == dish.details
  every age in 1..=7 {
    day + age < today
      or dish.missed_at(age) == 0
      or (is_unedited and was?.missed_at(age) == dish.missed_at(age))
  }
}
