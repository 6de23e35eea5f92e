// What rules.stet asks of a move. Like its other rules, these don't use the plan's code, so a slip
// there can't get past them.
part of state

// Whether this change to the plans is one of the user's dinners moving, and nothing more.
fn moves_a_dinner(before: State, after: State, user_id: Str, now: Moment) -> Bool {
  not after.dinners.all_changes(before.dinners, ((id, to), old_row, _) => {
    old_row is not none or after.dinners.all_changes(before.dinners, ((_, from), _, new_row) => {
      new_row is not none or not is_move(before, after, user_id, id, from, to, now)
    })
  })
}

// Whether this night's dish has come from another night.
fn takes_a_dish(before: State, after: State, household_id: Str, day: Day) -> Bool {
  dish = after.dish(household_id, day) else return false
  before.dish(household_id, day)?.id != dish.id
    and not after.dinners.all_changes(before.dinners, ((id, other), _, _) => {
      before.dish(id, other)?.id != dish.id
    })
}

// This is `pub` for the claim in moves.stet.
pub fn is_move(
  before: State,
  after: State,
  user_id: Str,
  household_id: Str,
  from: Day,
  to: Day,
  now: Moment,
) -> Bool {
  today = before.today(household_id, now) else return false
  was = before.dinner(household_id, from) else return false
  dish = was.dish.map(it => Dish { id: it.id, details: it.details })
  was.cook_id == user_id
    and today <= from
    and today <= to <= today + 365
    and before.dinner(household_id, to) is none
    and after.dinner(household_id, from) is none
    and after.dinner(household_id, to) == Dinner { ..was, dish }
    and after.dinners.all_changes(before.dinners, ((id, day), _, _) => {
      id == household_id and (day == to or (today <= day and before.dinners.has((id, day))))
    })
    and before.dinners.keys_in(:under(household_id)).all(((_, day)) => {
      day < today
        or day == from
        or day == to
        or follows_dish(
          before.dinner(household_id, day),
          after.dinner(household_id, day),
          dish?.id,
          from,
          to,
        )
    })
}

// Whether a dinner is as it was, except that its claims on the dish are under the new night.
pub fn follows_dish(was: Dinner?, now: Dinner?, dish_id: Text?, from: Day, to: Day) -> Bool {
  (some(one), some(other)) = (was, now) else return was == now
  other.cook_id == one.cook_id
    and other.dish == one.dish
    and claims_follow(one.claims, other.claims, dish_id, from, to)
    and claims_follow(one.frozen_claims, other.frozen_claims, dish_id, from, to)
}

pub fn claims_follow(
  was: Map<Day, Claim>,
  now: Map<Day, Claim>,
  dish_id: Text?,
  from: Day,
  to: Day,
) -> Bool {
  held = was.get(from) else return now == was
  if held.dish_id != dish_id { return now == was }
  now.get(to) == Claim { ..held, displaced: all_claims(was.get(to)) }
    and all_claims(now.get(from)) == held.displaced
    and every day, kept in was { day == from or day == to or now.get(day) == kept }
    and every day, _ in now { day == to or was.has(day) }
}

// Every claim that a dinner has on one night.
fn all_claims(held: Claim?) -> List<LostClaim> {
  Claim { dish_id, dish_name, portions, displaced } = held else return []
  displaced + [LostClaim { dish_id, dish_name, portions }]
}
