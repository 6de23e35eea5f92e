pub fn cook(
  edit planned: Plan,
  day: Day,
  name: dinner.DishName,
  spare: Portions = 0,
  keeps: pot.KeepingDays = 3,
) {
  dish = Dish { id: name, details: Details { name, spare, keeps } }
  planned.dinners.get_or_insert(day, Dinner { cook_id: "ann" }).dish = dish
}

pub fn use(edit planned: Plan, from: Day, to: Day, portions: Portions) {
  dish = planned.dish(from) else panic("there's no dish to claim")
  held = Claim { dish_id: dish.id, dish_name: dish.details.name, portions }
  planned.dinners.get_or_insert(to, Dinner { cook_id: "bo" }).claims[from] = [held]
}

// Day 0's roast leaves 6. Day 3 claims 3 of them, and then day 1 claims 2.
fn roast_week() -> Plan {
  var planned = Plan {}
  cook(edit planned, 0, "Roast", spare: 6)
  use(edit planned, 0, 3, 3)
  use(edit planned, 0, 1, 2)
  planned
}

fn outcomes(planned: Plan) -> List<(Day, Int, Shortage?)> {
  planned.transfers_from(:fresh, 0)
    .map(transfer => (transfer.to, transfer.served, transfer.shortage))
}

test "the latest dinner loses first, even if it claimed first" {
  less = roast_week().with_details(0, Details { name: "Roast", spare: 3 }, today: 0)
  expect outcomes(less) == [(1, 2, none), (3, 1, some(:too_few))]
  expect roast_week().effects(less, in_reach(:fresh, 0))
    == [Effect { day: 3, was_short: 0, is_short: 2 }]
  expect less.effects(roast_week(), in_reach(:fresh, 0))
    == [Effect { day: 3, was_short: 2, is_short: 0 }]
}

test "fewer keeping days leave a late dinner short, and free its portions" {
  briefer = roast_week().with_details(0, Details { name: "Roast", spare: 6, keeps: 2 }, today: 0)
  expect outcomes(briefer) == [(1, 2, none), (3, 0, some(:too_old))]
  expect briefer.pot(0).unclaimed() == 4
}

test "a new dish doesn't fill the claims on one that was called off" {
  var replaced = roast_week().with_dish(0, none)
  cook(edit replaced, 0, "Fish", spare: 9)
  expect outcomes(replaced) == [(1, 0, some(:called_off)), (3, 0, some(:called_off))]
  expect replaced.pot(0).unclaimed() == 9
    and replaced.transfers_to(:fresh, 3)[0].dish_name == "Roast"
}

test "a renamed dish keeps its claims" {
  renamed = roast_week().with_details(0, Details { name: "Chicken", spare: 6 }, today: 0)
  transfer = renamed.transfers_to(:fresh, 3)[0]
  expect transfer.served == 3 and transfer.dish_name == "Chicken" and transfer.claimed_as == "Roast"
}

test "a plan agrees with handing portions out of a fridge, one at a time" (
  spare: Portions,
  keeps: pot.KeepingDays,
  claims: List<(pot.KeepingDays, Portions)>,
) {
  var planned = Plan {}, wanted = [0; 8]
  cook(edit planned, 100, "Stew", spare, keeps)
  for (age, portions) in claims {
    use(edit planned, 100, 100 + age, portions)
    wanted[age] = portions
  }

  var in_fridge = Int(spare)
  for age in 1..=7 {
    var missing = 0
    for _ in 0..wanted[age] {
      if in_fridge > 0 and age <= keeps { in_fridge -= 1 } else { missing += 1 }
    }

    expect planned.short_by(100 + age) == missing
  }

  expect planned.pot(100).unclaimed() == in_fridge
  expect planned.transfers_from(:fresh, 100).sum(transfer => transfer.served) == spare - in_fridge
}

// ## Moving

// What a dinner gets from each dish that it claims.
fn arrivals(planned: Plan, day: Day) -> List<(Day, Int, Shortage?)> {
  planned.transfers_to(:fresh, day)
    .map(transfer => (transfer.from, transfer.served, transfer.shortage))
}

test "claims follow a dish that moves, and its keeping days count from its new night" {
  earlier = roast_week().with_move(0, -1, today: -1)
  expect not earlier.dinners.has(0) and earlier.dish(-1) == roast_week().dish(0)
  expect arrivals(earlier, 1) == [(-1, 2, none)]
  expect arrivals(earlier, 3) == [(-1, 0, some(:too_old))]

  later = roast_week().with_move(0, 2, today: 0)
  expect arrivals(later, 1) == [(2, 0, some(:too_early))] and arrivals(later, 3) == [(2, 3, none)]
  expect later.pot(2).unclaimed() == 3
}

test "a dinner takes its claims with it, and is served in its new place in the calendar" {
  less = roast_week().with_details(0, Details { name: "Roast", spare: 4 }, today: 0)
  expect outcomes(less.with_move(1, 2, today: 0)) == [(2, 2, none), (3, 2, some(:too_few))]
  overtaken = less.with_move(1, 2, today: 0).with_move(3, 1, today: 0)
  expect outcomes(overtaken) == [(1, 3, none), (2, 1, some(:too_few))]
}

test "a claim on a dish that was called off doesn't follow the one that replaced it" {
  var replaced = roast_week()
  cook(edit replaced, 0, "Fish", spare: 9)
  expect arrivals(replaced.with_move(0, 2, today: 0), 3) == [(0, 0, some(:called_off))]
}

test "a dinner that has passed isn't changed by a move" {
  later = roast_week().with_move(0, 5, today: 0)
  again = later.with_move(5, 2, today: 2)
  expect again.dinners[1] == later.dinners[1] and arrivals(again, 3) == [(2, 3, none)]
}

test "moving a dinner there and back leaves the plan as it began" {
  (from, to) = (each(0, 1, 3), each(-1, 2, 4, 365))
  expect roast_week().with_move(from, to, today: -1).with_move(to, from, today: -1) == roast_week()
}

test "a dinner keeps its claims on dishes that were called off, when another moves to that night" {
  var planned = roast_week()
  for day in [-1, 2] {
    cook(edit planned, day, if day == 2 { "Fish" } else { "Pie" }, spare: 4)
    use(edit planned, day, 3, 1)
  }

  _ = planned.dinners.swap_remove(2)
  planned = planned.with_move(-1, 2, today: -1)
  _ = planned.dinners.swap_remove(2)
  expect planned.short_by(3) == 2

  moved = planned.with_move(0, 2, today: 0)
  listed = moved.transfers_to(:fresh, 3)
  expect listed.map(it => Text("{it.dish_name} from {it.from}: {it.served} of {it.wanted}"))
    == ["Fish from 2: 0 of 1", "Pie from 2: 0 of 1", "Roast from 2: 3 of 3"]
  expect moved.short_by(3) == 2 and moved.with_move(2, 0, today: 0) == planned
}
