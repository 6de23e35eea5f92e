// The household's freezer, which any housemate may use.
import calls { Seen }
import time
import server/backend { Now, Tx, User }
import ../share/days { Day }
import ../share/dinner { Dish, freezer_days }
import ../share/plan { Plan, use_by }
import ../share/pot { SomePortions }
import ../share/removal { Removal }
import ./access { Housemate }
import ./dishes
import ./news
import ./state { State }

// `plan` has every batch that's in date, and each dinner that could claim from one.
pub data Contents { today: Day, plan: Plan }

export query contents(user: User, db: State, now: Now) -> Contents {
  // It's sent no dinner but the user's own household's.
  claim if succeeds {
    db.homes.row(user.id) is some(home) and every day, sent in result.plan.dinners {
      identical(some(sent), db.saved_dinner(home.household_id, day))
    }
  }

  me = access.housemate(db, user.id)
  today = access.household(db, me).today(now)
  Contents { today, plan: access.plan_around(db, me, today, use_by(today)) }
}

export mutation freeze(
  edit db: State,
  edit tx: Tx,
  date: time.Date,
  dish_id: Text,
  portions: SomePortions,
) {
  (me, day) = (access.housemate(db, tx.user_id), date.day_number())
  today = access.household(db, me).today(tx.now)
  plan = access.plan_around(db, me, day, use_by(day))
  dish = shown_dish(plan, day, dish_id)
  most = plan.freezable(day, today)
  if portions > most { fail calls.invalid(why_not_freeze(dish, day, today, most)) }

  changed = plan.with_frozen(day, portions, today)
  dishes.save(edit db, me, plan, day, changed.dish(day))
  report(edit db, edit tx, me, "froze {portions} of {named(dish, day)}", plan, changed, day)
}

export mutation put_back(
  edit db: State,
  edit tx: Tx,
  date: time.Date,
  dish_id: Text,
  portions: SomePortions,
) {
  (me, day) = (access.housemate(db, tx.user_id), date.day_number())
  today = access.household(db, me).today(tx.now)
  plan = access.plan_around(db, me, day, use_by(day))
  dish = shown_dish(plan, day, dish_id)
  most = plan.returnable(day, today)
  if portions > most { fail calls.invalid(why_not_put_back(dish, day, today, most)) }

  changed = plan.with_put_back(day, portions, today)
  dishes.save(edit db, me, plan, day, changed.dish(day))
  deed: Text = "put {portions} of {named(dish, day)} back in the fridge"
  report(edit db, edit tx, me, deed, plan, changed, day)
}

export mutation take_out(edit db: State, edit tx: Tx, seen: Seen<Removal>) {
  (me, day) = (access.housemate(db, tx.user_id), seen.value.date.day_number())
  (portions, today) = (seen.value.portions, access.household(db, me).today(tx.now))
  plan = access.plan_around(db, me, day, use_by(day))
  dish = shown_dish(plan, day, seen.value.dish_id)
  most = plan.in_freezer(day, today)
  if portions > most { fail calls.invalid(why_not_take_out(day, today, most)) }

  current = Removal(plan, day, portions, today)
  seen.check_unchanged(
    current,
    message: "Nothing was taken out, since the plan has changed. If you try again: {current.warning()}",
  )

  changed = plan.with_taken_out(day, portions, today)
  dishes.save(edit db, me, plan, day, changed.dish(day))
  deed: Text = "took {portions} of {named(dish, day)} out of the freezer"
  report(edit db, edit tx, me, deed, plan, changed, day)
}

// As in "the Roast from Monday 1 March". A batch may be months old, so a weekday isn't enough.
fn named(dish: Dish, day: Day) -> Text { "the {dish.details.name} from {days.in_full(day)}" }

fn report(edit db: State, edit tx: Tx, me: Housemate, deed: Str, was: Plan, now: Plan, day: Day) {
  lines = was.effects(day, now, freezer_days).map(effect => news.describe(effect, is_dated: true))
  news.report(edit db, edit tx, me, deed, consequences: lines)
}

fn shown_dish(plan: Plan, day: Day, dish_id: Str) -> Dish {
  if plan.dish(day) is some(dish) and dish.id == dish_id { return dish }
  fail calls.invalid("That dish has been called off.")
}

fn why_not_freeze(dish: Dish, day: Day, today: Day, most: Int) -> Text {
  if today < day {
    return "Portions can't be frozen before the day that they're cooked."
  }

  if today > day + dish.details.keeps { return "Those portions are past their keeping days." }
  if most == 0 { return "There are no spare portions left to freeze." }
  "You can freeze at most {most.with_noun("portion", "portions")} of that."
}

fn why_not_put_back(dish: Dish, day: Day, today: Day, most: Int) -> Text {
  if today > day + dish.details.keeps {
    return "That dish's keeping days are over, so its portions can't go back in the fridge."
  }

  if most == 0 { return "There are no unclaimed portions to put back." }
  "You can put back at most {most.with_noun("portion", "portions")} of that."
}

fn why_not_take_out(day: Day, today: Day, most: Int) -> Text {
  if today > use_by(day) {
    return "That batch is past its use-by date, and can't be changed."
  }

  if most == 0 {
    return "That batch has no portions left, so nothing was taken out."
  }

  "That batch only has {most.with_noun("portion", "portions")} left, so nothing was taken out."
}
