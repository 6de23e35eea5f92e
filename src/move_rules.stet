// What counts as a move, which rules.stet lets off four of its rules.
part of state

// Whether all that differs in the plans is that this dinner has moved, and the claims on it with
// it.
pub spec fn is_whole_move(
  before: State,
  after: State,
  user_id: Str,
  id: Str,
  from: Day,
  to: Day,
  today: Day,
) -> Bool {
  carries_dinner(before, after, user_id, id, from, to, today) and every key: (Text, Day) {
    if key.0 == id and key.1 >= today {
      follows_move(before, after, id, from, to, key.1)
    } else {
      identical(after.dinners.row(key), before.dinners.row(key))
    }
  }
}

// Whether this change is such a move.
fn moves_a_dinner(before: State, after: State, user_id: Str, now: Moment) -> Bool {
  claim if before.homes.row(user_id) is some(home)
      and before.today(home.household_id, now) is some(tonight) {
    every old_day: Day, new_day: Day {
      if is_whole_move(before, after, user_id, home.household_id, old_day, new_day, tonight) {
        result
      }
    }
  }

  id = before.homes.get(user_id)?.household_id else return false
  today = before.today(id, now) else return false
  (old_keys, new_keys) = (before.dinners.keys_in(:under(id)), after.dinners.keys_in(:under(id)))
  prove every day: Day {
    (before.dinner(id, day) is none or old_keys.has((id, day)))
      and (after.dinner(id, day) is none or new_keys.has((id, day)))
  }

  (_, from) = old_keys.first_where(((_, day)) => {
    before.dinner(id, day) is not none and after.dinner(id, day) is none
  }) else return false

  (_, to) = new_keys.first_where(((_, day)) => {
    before.dinner(id, day) is none and after.dinner(id, day) is not none
  }) else return false

  is_move(before, after, user_id, id, from, to, today)
}

fn is_move(
  before: State,
  after: State,
  user_id: Str,
  id: Str,
  from: Day,
  to: Day,
  today: Day,
) -> Bool {
  claim if is_whole_move(before, after, user_id, id, from, to, today) { result }

  carries_dinner(before, after, user_id, id, from, to, today)
    and after.dinners.all_changes(before.dinners, ((changed_id, day), _, _) => {
      changed_id == id and today <= day and follows_move(before, after, id, from, to, day)
    })
    and before.dinners.keys_in(:under(id)).all(((_, day)) => {
      day < today or follows_move(before, after, id, from, to, day)
    })
}

// Whether this night's dish has come from another night.
fn takes_a_dish(before: State, after: State, household_id: Str, day: Day) -> Bool {
  dish = after.dish(household_id, day) else return false
  before.dish(household_id, day)?.id != dish.id
    and not after.dinners.all_changes(before.dinners, ((id, other), _, _) => {
      before.dish(id, other)?.id != dish.id
    })
}

fn carries_dinner(
  before: State,
  after: State,
  user_id: Str,
  id: Str,
  from: Day,
  to: Day,
  today: Day,
) -> Bool {
  was = before.dinner(id, from) else return false
  dish: Dish? = if was.dish is some(it) { Dish { id: it.id, details: it.details } } else { none }
  was.cook_id == user_id
    and today <= from
    and today <= to <= today + 365
    and before.dinner(id, to) is none
    and after.dinner(id, from) is none
    and after.dinner(id, to) == Dinner { ..was, dish }
}

// Whether any other night is as it was, except that its claims on the dish are under the new night.
// This is `pub` for the proof in moves.stet.
pub fn follows_move(before: State, after: State, id: Str, from: Day, to: Day, day: Day) -> Bool {
  if day == from or day == to { return true }
  was = before.dinner(id, day) else return after.dinner(id, day) is none
  changed = after.dinner(id, day) else return false
  dish_id = before.dish(id, from)?.id
  changed.cook_id == was.cook_id
    and changed.dish == was.dish
    and claims_follow(was.claims, changed.claims, dish_id, from, to)
    and claims_follow(was.frozen_claims, changed.frozen_claims, dish_id, from, to)
}

fn claims_follow(
  was: Map<Day, Claims>,
  now: Map<Day, Claims>,
  dish_id: Text?,
  from: Day,
  to: Day,
) -> Bool {
  moving = was.get(from)?.last() else return now == was
  if moving.dish_id != dish_id { return now == was }
  is_one_more(was.get(from), now.get(from), moving)
    and is_one_more(now.get(to), was.get(to), moving)
    and every day, kept in was { day == from or day == to or now.get(day) == kept }
    and every day, _ in now { day == to or was.has(day) }
}

// Whether `more` has just the claims that `fewer` has, and then `newest`.
fn is_one_more(more: Claims?, fewer: Claims?, newest: Claim) -> Bool {
  claims = more else return false
  claims.last() == newest
    and if fewer is some(older) { claims[..claims.size - 1] == older } else { claims.size == 1 }
}
