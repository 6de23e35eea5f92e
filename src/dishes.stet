// What a cook is making, and how much of it will be spare.
import calls { Edit, Seen }
import time
import server/backend { Tx }
import ../share/days { Day }
import ../share/dinner { Details, Dinner, Dish }
import ../share/night { Night }
import ../share/plan { Plan }
import ./access { Housemate }
import ./state { State }

export mutation add(edit db: State, edit tx: Tx, date: time.Date, details: Details) {
  (me, day) = (access.housemate(db, tx.user_id), date.day_number())
  plan = access.plan_for(db, me, :cook, day, tx.now)
  if plan.dish(day) is some(dish) {
    fail calls.invalid("You're already cooking {dish.details.name} that night.")
  }

  save(edit db, me, plan, day, Dish { id: tx.new_id(), details })
}

export mutation change(
  edit db: State,
  edit tx: Tx,
  date: time.Date,
  typed: Edit<Details>,
) -> Details {
  (me, day) = (access.housemate(db, tx.user_id), date.day_number())
  plan = access.plan_for(db, me, :correct, day, tx.now)
  dish = plan.dish(day) else fail calls.invalid("That dish has been called off.")
  details = typed.over(dish.details)
  check_eaten_portions_stay(plan, day, details, access.household(db, me).today(tx.now))

  save(edit db, me, plan, day, Dish { id: dish.id, details })
  details
}

export mutation call_off(edit db: State, edit tx: Tx, seen: Seen<Night>) {
  (me, day) = (access.housemate(db, tx.user_id), seen.value.date.day_number())
  plan = access.plan_for(db, me, :cook, day, tx.now)
  seen.check_unchanged(Night(plan, day))
  save(edit db, me, plan, day, none)
}

fn check_eaten_portions_stay(plan: Plan, day: Day, details: Details, today: Day) {
  for effect in plan.effects(day, plan.with_dish(day, details)) {
    if effect.day < today and effect.is_short > effect.was_short {
      fail calls.invalid("{days.weekday(effect.day)}'s dinner has already used those portions.")
    }
  }
}

fn save(edit db: State, me: Housemate, plan: Plan, day: Day, dish: Dish?) {
  mine = plan.dinners.get(day) else panic("a cook's night has a dinner")
  db.put_dinner(me.household_id(), day, Dinner { ..mine, dish })
}
