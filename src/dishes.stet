// What a cook is making, and how much of it will be spare.
import calls { Edit, Seen }
import time
import server/backend { Tx }
import ../share/days { Day }
import ../share/dinner { Details, Dinner, Dish }
import ../share/night { Night }
import ../share/plan { Plan }
import ../share/pot { max_keeping_days }
import ./access { Housemate }
import ./news
import ./state { State }

export mutation add(edit db: State, edit tx: Tx, date: time.Date, details: Details) {
  (me, day) = (access.housemate(db, tx.user_id), date.day_number())
  plan = access.plan_for(db, me, :cook, day, tx.now)
  if plan.dish(day) is some(dish) {
    fail calls.invalid("You're already cooking {dish.details.name} that night.")
  }

  save(edit db, me, plan, day, Dish { id: tx.new_id(), details })
  news.report(
    edit db,
    edit tx,
    me,
    "planned {details.name} for {days.in_full(day)}, with {details.spare} spare",
  )
}

export mutation change(
  edit db: State,
  edit tx: Tx,
  date: time.Date,
  typed: Edit<Details>,
) -> Details {
  (me, day) = (access.housemate(db, tx.user_id), date.day_number())
  plan = access.plan_for(db, me, :correct, day, tx.now)
  dish = plan.dish(day) else fail calls.invalid("That dish has been called off.")
  details = typed.over(dish.details)
  today = access.household(db, me).today(tx.now)
  edited = plan.with_details(day, details, today)
  check_eaten_portions_stay(plan, edited, day, today)

  proof eaten_portions_agree(db, me.household_id(), plan, date)
  save(edit db, me, plan, day, edited.dish(day))
  proof eaten_portions_agree(db, me.household_id(), edited, date)
  if details != dish.details {
    news.report_change(edit db, edit tx, me, describe_edit(day, dish.details, details), plan, day)
  }

  details
}

// allow(mass-assignment): the dinner in `seen` is only compared with the saved one.
export mutation call_off(edit db: State, edit tx: Tx, seen: Seen<Night>) {
  (me, day) = (access.housemate(db, tx.user_id), seen.value.date.day_number())
  plan = access.plan_for(db, me, :cook, day, tx.now)
  seen.check_unchanged(Night(plan, day))
  dish = plan.dish(day) else return
  save(edit db, me, plan, day, none)
  news.report_change(
    edit db,
    edit tx,
    me,
    "called off {days.weekday(day)}'s {dish.details.name}",
    plan,
    day,
  )
}

fn check_eaten_portions_stay(plan: Plan, edited: Plan, day: Day, today: Day) {
  // An edit is refused exactly when it would cost a dinner that has passed a portion.
  claim succeeds == every later in day + 1..=day + 7 {
    later >= today or edited.fair_share(day, later) >= plan.fair_share(day, later)
  }

  (before, after) = (plan.pot(day), edited.pot(day))
  for age in 1..=max_keeping_days {
    if day + age < today and after.served_at(age) < before.served_at(age) {
      fail calls.invalid("{days.weekday(day + age)}'s dinner has already used those portions.")
    }
  }
}

fn save(edit db: State, me: Housemate, plan: Plan, day: Day, dish: Dish?) {
  mine = plan.dinners.get(day) else panic("a cook's night has a dinner")
  db.put_dinner(me.household_id(), day, Dinner { ..mine, dish })
}

fn describe_edit(day: Day, was: Details, now: Details) -> Text {
  meal: Text = "{days.weekday(day)}'s {now.name}"
  if (was.spare, was.keeps) == (now.spare, now.keeps) { return "edited {meal}" }
  "changed {meal} to {now.spare} spare, good until {days.weekday(day + now.keeps)}"
}

// The plan and the store's rule count what's eaten separately, and this shows that they agree.
proof fn eaten_portions_agree(db: State, id: Text, plan: Plan, date: time.Date) {
  spec from = date.day_number()

  require db.saved_dinner(id, from) is some(source) and source.dish == plan.cooked(from)
  require every day in from + 1..=from + 7 {
    identical(plan.dinners.get(day), db.saved_dinner(id, day))
  }

  claim every to in from + 1..=from + 7 { db.eaten(id, from, to) == plan.fair_share(from, to) }

  if plan.cooked(from) is some(dish) {
    prove every day in from + 1..=from + 7 {
      db.owed(id, from, day, dish.id) == plan.owed(from, day)
    }

    prove every to in from + 1..=from + 7 {
      db.eaten(id, from, to) == plan.fair_share(from, to)
    } by {
      cases to - from
    }
  }
}
