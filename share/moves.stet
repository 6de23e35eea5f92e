// Moving a dinner to another night.
part of plan

// Says why this day's dinner can't be moved, or gives none if it can.
pub fn Plan.move_refusal(self, day: Day) -> Text? {
  claim (result is none) == (@frozen(day) == 0)

  dish = try @dish(day)
  if dish.batch.frozen == 0 { return none }
  "Some of {dish.details.name} has been frozen, so it can't be moved."
}

// The plan as it would be if the dinner on `from` were moved today. A dinner that has passed is
// left as it was, since the dish is too late for it on either night.
pub fn Plan.with_move(self, from: Day, to: Day, today: Day) -> Plan {
  require @dinners.has(from) and not @dinners.has(to) and @batch(from).frozen == 0
  claim is_moved(self, result, from, to, today)

  var changed = self, moving = @dinners[from]
  _ = changed.dinners.swap_remove(from)
  if @dish(from) is some(dish) {
    for day, other in @dinners {
      invariant not changed.dinners.has(from)
      invariant every night: Day {
        night == from
          or if night < today or _rest.has(night) {
            identical(changed.dinners.get(night), @dinners.get(night))
          } else {
            dinner_has_followed(@dinners.get(night), changed.dinners.get(night), dish.id, from, to)
          }
      }

      if day < today or day == from { continue }
      if not (other.claims.has(from) or other.frozen_claims.has(from)) { continue }
      changed.dinners[day] = Dinner {
        ..other,
        claims: following(other.claims, dish.id, from, to),
        frozen_claims: following(other.frozen_claims, dish.id, from, to),
      }
    }

    // No dinner has missed it on its new night.
    moving.dish = Dish { id: dish.id, details: dish.details }
  }

  changed.dinners[to] = moving
  changed
}

// A dinner's claims, with any on the dish that's moving put under its new night.
fn following(claims: Map<Day, Claims>, dish_id: Str, from: Day, to: Day) -> Map<Day, Claims> {
  proved require from != to
  claim has_followed(claims, result, dish_id, from, to)

  var staying: List<Claim> = claims.get(from) else return claims
  moving = staying.pop() else panic("a night that's listed has a claim")
  if moving.dish_id != dish_id { return claims }

  // Claims on dishes that were called off stay with their nights.
  var changed = claims
  put_claims(edit changed, from, staying)
  put_claims(edit changed, to, (claims.get(to) else []) + [moving])
  changed
}

// ## What's proved

// Whether the dinner is on its new night alone, and the rest differ only in following its dish.
pub spec fn is_moved(before: Plan, after: Plan, from: Day, to: Day, today: Day) -> Bool {
  (some(was), some(moved)) = (before.dinners.get(from), after.dinners.get(to)) else return false
  not after.dinners.has(from)
    and moved.cook_id == was.cook_id
    and match was.dish {
      some(dish) => moved.dish == Dish { id: dish.id, details: dish.details }
      none => moved.dish is none
    }
    and identical(moved.claims, was.claims)
    and identical(moved.frozen_claims, was.frozen_claims)
    and every day: Day {
      day == from
        or day == to
        or if was.dish is some(dish) and day >= today {
          dinner_has_followed(before.dinners.get(day), after.dinners.get(day), dish.id, from, to)
        } else {
          identical(after.dinners.get(day), before.dinners.get(day))
        }
    }
}

pub spec fn dinner_has_followed(
  was: Dinner?,
  now: Dinner?,
  dish_id: Str,
  from: Day,
  to: Day,
) -> Bool {
  (some(one), some(other)) = (was, now) else return was is none and now is none
  other.cook_id == one.cook_id
    and other.dish == one.dish
    and has_followed(one.claims, other.claims, dish_id, from, to)
    and has_followed(one.frozen_claims, other.frozen_claims, dish_id, from, to)
}

pub spec fn has_followed(
  was: Map<Day, Claims>,
  now: Map<Day, Claims>,
  dish_id: Str,
  from: Day,
  to: Day,
) -> Bool {
  moving = listed(was, from).last() else return identical(now, was)
  if moving.dish_id != dish_id { return identical(now, was) }
  listed(now, from) + [moving] == listed(was, from)
    and listed(now, to) == listed(was, to) + [moving]
    and every day: Day { day == from or day == to or now.get(day) == was.get(day) }
}

// No dinner that has passed gains or loses a portion.
pub proof fn a_move_keeps_passed_meals(
  before: Plan,
  after: Plan,
  from: Day,
  to: Day,
  today: Day,
  source: Day,
  day: Day,
) {
  require is_moved(before, after, from, to, today)
  require day < today <= min(from, to)
  claim after.fair_share(source, day) == before.fair_share(source, day)
  claim after.frozen_share(source, day) == before.frozen_share(source, day)

  meals_so_far_decide(before, after, day)
  if source < day { frozen_meals_so_far_decide(before, after, source, day) }
}

// Each coming dinner claims as much of the dish on its new night as it did on its old one.
pub proof fn claims_stay_on_a_moved_dish(
  before: Plan,
  after: Plan,
  from: Day,
  to: Day,
  today: Day,
  day: Day,
) {
  require is_moved(before, after, from, to, today) and not before.dinners.has(to)
  require today <= day and day != from
  claim if before.is_standing(:fresh, from, day) {
    after.claimed(:fresh, to, day) == before.claimed(:fresh, from, day)
  }

  claim if before.is_standing(:frozen, from, day) {
    after.claimed(:frozen, to, day) == before.claimed(:frozen, from, day)
  }
}
