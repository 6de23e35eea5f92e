// Moving a dinner to another night.
part of plan

// Says why this day's dinner can't be moved, or gives none if it can.
pub fn Plan.move_refusal(self, day: Day) -> Text? {
  claim (result is none) == (@frozen(day) == 0)

  dish = try @dish(day)
  if dish.batch.frozen == 0 { return none }
  "Some of {dish.details.name} has been frozen, so it can't be moved."
}

// The plan as it would be if the dinner on `from` were moved today. A dinner that has passed is
// left as it was, since the dish is too late for it on either night.
pub fn Plan.with_move(self, from: Day, to: Day, today: Day) -> Plan {
  require @dinners.has(from) and not @dinners.has(to) and @batch(from).frozen == 0

  var changed = self, moving = @dinners[from]
  _ = changed.dinners.swap_remove(from)
  if @dish(from) is some(dish) {
    // No dinner has missed it on its new night.
    moving.dish = Dish { id: dish.id, details: dish.details }
    for day, other in @dinners {
      if day < today or day == from { continue }
      changed.dinners[day] = Dinner {
        ..other,
        claims: following(other.claims, dish.id, from, to),
        frozen_claims: following(other.frozen_claims, dish.id, from, to),
      }
    }
  }

  changed.dinners[to] = moving
  changed
}

// The coming dinners that gain or lose portions if that move turns this plan into `after`, from the
// earliest on. The one that moves is under its new night.
pub fn Plan.effects_of_move(self, after: Plan, from: Day, to: Day, today: Day) -> List<Effect> {
  after.dinners.keys()
    .filter(day => day >= today)
    .sorted()
    .map(day => Effect {
      day,
      was_short: @short_by(if day == to { from } else { day }),
      is_short: after.short_by(day),
    })
    .filter(effect => effect.was_short != effect.is_short)
}

// A dinner's claims, with any on the dish that's moving put under its new night.
fn following(claims: Map<Day, Claim>, dish_id: Str, from: Day, to: Day) -> Map<Day, Claim> {
  held = claims.get(from) else return claims
  if held.dish_id != dish_id { return claims }

  var changed = claims
  _ = changed.swap_remove(from)

  // Claims on dishes that were called off stay with their nights.
  var left_behind = held.displaced
  if left_behind.pop() is some(LostClaim { dish_id: lost_id, dish_name, portions }) {
    changed[from] = Claim { dish_id: lost_id, dish_name, portions, displaced: left_behind }
  }

  var displaced = List<LostClaim>()
  if claims.get(to) is some(lost) {
    displaced = lost.displaced
    displaced.push(LostClaim {
      dish_id: lost.dish_id,
      dish_name: lost.dish_name,
      portions: lost.portions,
    })
  }

  changed[to] = Claim { ..held, displaced }
  changed
}
