// What a cook is making, and how much of it will be spare.
import calls { Edit, Seen }
import time
import server/backend { Tx }
import ../share/days { Day }
import ../share/dinner { Details, Dinner, Dish }
import ../share/night { Night }
import ../share/plan { Plan }
import ./access { Housemate }
import ./news
import ./state { State }

export mutation add(edit db: State, edit tx: Tx, date: time.Date, details: Details) {
  (me, day) = (access.housemate(db, tx.user_id), date.day_number())
  plan = access.plan_for(db, me, :cook, day, tx.now)
  if plan.dish(day) is some(dish) {
    fail calls.invalid("You're already cooking {dish.details.name} that night.")
  }

  save(edit db, me, plan, day, Dish { id: tx.new_id(), details })
  news.report(
    edit db,
    edit tx,
    me,
    "planned {details.name} for {days.in_full(day)}, with {details.spare} spare",
  )
}

export mutation change(
  edit db: State,
  edit tx: Tx,
  date: time.Date,
  typed: Edit<Details>,
) -> Details {
  (me, day) = (access.housemate(db, tx.user_id), date.day_number())
  plan = access.plan_for(db, me, :correct, day, tx.now)
  dish = plan.dish(day) else fail calls.invalid("That dish has been called off.")
  details = typed.over(dish.details)
  check_eaten_portions_stay(plan, day, details, access.household(db, me).today(tx.now))

  save(edit db, me, plan, day, Dish { id: dish.id, details })
  if details != dish.details {
    news.report_change(edit db, edit tx, me, describe_edit(day, dish.details, details), plan, day)
  }

  details
}

export mutation call_off(edit db: State, edit tx: Tx, seen: Seen<Night>) {
  (me, day) = (access.housemate(db, tx.user_id), seen.value.date.day_number())
  plan = access.plan_for(db, me, :cook, day, tx.now)
  seen.check_unchanged(Night(plan, day))
  dish = plan.dish(day) else return
  save(edit db, me, plan, day, none)
  news.report_change(
    edit db,
    edit tx,
    me,
    "called off {days.weekday(day)}'s {dish.details.name}",
    plan,
    day,
  )
}

fn check_eaten_portions_stay(plan: Plan, day: Day, details: Details, today: Day) {
  for effect in plan.effects(day, plan.with_dish(day, details)) {
    if effect.day < today and effect.is_short > effect.was_short {
      fail calls.invalid("{days.weekday(effect.day)}'s dinner has already used those portions.")
    }
  }
}

fn save(edit db: State, me: Housemate, plan: Plan, day: Day, dish: Dish?) {
  mine = plan.dinners.get(day) else panic("a cook's night has a dinner")
  db.put_dinner(me.household_id(), day, Dinner { ..mine, dish })
}

fn describe_edit(day: Day, was: Details, now: Details) -> Text {
  meal: Text = "{days.weekday(day)}'s {now.name}"
  if (was.spare, was.keeps) == (now.spare, now.keeps) { return "edited {meal}" }
  "changed {meal} to {now.spare} spare, good until {days.weekday(day + now.keeps)}"
}
