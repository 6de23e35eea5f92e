// The household's freezer, which any housemate may use.
import calls
import time
import server/backend { Tx }
import ../share/days { Day }
import ../share/dinner { Dish }
import ../share/plan { Plan }
import ../share/pot { SomePortions }
import ./access
import ./dishes
import ./news
import ./state { State }

export mutation freeze(
  edit db: State,
  edit tx: Tx,
  date: time.Date,
  dish_id: Text,
  portions: SomePortions,
) {
  (me, day) = (access.housemate(db, tx.user_id), date.day_number())
  today = access.household(db, me).today(tx.now)
  plan = access.plan_around(db, me, day, day)
  dish = shown_dish(plan, day, dish_id)
  most = plan.freezable(day, today)
  if portions > most { fail calls.invalid(why_not_freeze(dish, day, today, most)) }

  changed = plan.with_frozen(day, portions, today)
  dishes.save(edit db, me, plan, day, changed.dish(day))
  news.report(edit db, edit tx, me, "froze {portions} of {news.dated_dish(dish.details.name, day)}")
}

fn shown_dish(plan: Plan, day: Day, dish_id: Str) -> Dish {
  if plan.dish(day) is some(dish) and dish.id == dish_id { return dish }
  fail calls.invalid("That dish has been called off.")
}

fn why_not_freeze(dish: Dish, day: Day, today: Day, most: Int) -> Text {
  if today < day {
    return "Portions can't be frozen before the day that they're cooked."
  }

  if today > day + dish.details.keeps { return "Those portions are past their keeping days." }
  if most == 0 { return "There are no spare portions left to freeze." }
  "You can freeze at most {most.with_noun("portion", "portions")} of that."
}
