// The household's freezer, which any housemate may use.
import calls { Seen }
import time
import server/backend { Now, Tx, User }
import ../share/days { Day }
import ../share/dinner { Dinner, Dish }
import ../share/plan {
  Plan, costs_no_dinner, in_reach, keeps_passed_meals, losses_in, only_changes_batch, use_by,
  warning_of,
}
import ../share/pot { SomePortions }
import ../share/taking_out { TakingOut }
import ./access { Housemate }
import ./claims
import ./dishes
import ./news
import ./state { State }

// `plan` has every batch that's in date, and each dinner that could claim from one.
pub data Contents { household_id: Text, today: Day, plan: Plan }

export query contents(user: User, db: State, now: Now) -> Contents {
  claim if succeeds {
    db.homes.row(user.id) is some(home) and every day in result.today - 90..=result.today + 90 {
      db.saved_dinner(home.household_id, day)?.uses_freezer() != true
        or identical(result.plan.dinners.get(day), db.saved_dinner(home.household_id, day))
    }
  }

  // It's sent no dinner but the user's own household's.
  claim if succeeds {
    db.homes.row(user.id) is some(home) and every day, sent in result.plan.dinners {
      identical(some(sent), db.saved_dinner(home.household_id, day))
    }
  }

  me = access.housemate(db, user.id)
  today = access.household(db, me).today(now)
  Contents {
    household_id: me.household_id(),
    today,
    plan: access.plan_around(db, me, today, use_by(today)),
  }
}

export mutation freeze(
  edit db: State,
  edit tx: Tx,
  household_id: Text,
  date: time.Date,
  dish_id: Text,
  portions: SomePortions,
) {
  (me, day) = (access.acting_in(db, tx.user_id, household_id), date.day_number())
  today = access.household(db, me).today(tx.now)
  plan = access.plan_around(db, me, day, use_by(day))
  dish = shown_dish(plan, day, dish_id)
  most = plan.freezable(day, today)
  if portions > most { fail calls.invalid(why_not_freeze(dish, day, today, most)) }

  changed = plan.with_frozen(day, portions, today)
  dishes.save(edit db, me, plan, day, changed.dish(day))
  proof a_batch_change_keeps_the_rules(old db, db, me.household_id(), plan, changed, date, today)
  deed: Text = "froze {portions} of {named(dish, day)}"
  news.report(edit db, edit tx, me, deed, plan.effects(changed, in_reach(:frozen, day)))
}

export mutation put_back(
  edit db: State,
  edit tx: Tx,
  household_id: Text,
  date: time.Date,
  dish_id: Text,
  portions: SomePortions,
) {
  (me, day) = (access.acting_in(db, tx.user_id, household_id), date.day_number())
  today = access.household(db, me).today(tx.now)
  plan = access.plan_around(db, me, day, use_by(day))
  dish = shown_dish(plan, day, dish_id)
  most = plan.returnable(day, today)
  if portions > most { fail calls.invalid(why_not_put_back(dish, day, today, most)) }

  changed = plan.with_put_back(day, portions, today)
  dishes.save(edit db, me, plan, day, changed.dish(day))
  proof a_batch_change_keeps_the_rules(old db, db, me.household_id(), plan, changed, date, today)
  deed: Text = "put {portions} of {named(dish, day)} back in the fridge"
  news.report(edit db, edit tx, me, deed, plan.effects(changed, in_reach(:frozen, day)))
}

export mutation take_out(edit db: State, edit tx: Tx, household_id: Text, seen: Seen<TakingOut>) {
  (me, day) = (access.acting_in(db, tx.user_id, household_id), seen.value.date.day_number())
  (portions, today) = (seen.value.portions, access.household(db, me).today(tx.now))
  plan = access.plan_around(db, me, day, use_by(day))
  dish = shown_dish(plan, day, seen.value.dish_id)
  most = plan.in_freezer(day, today)
  if portions > most { fail calls.invalid(why_not_take_out(day, today, most)) }

  changed = plan.with_taken_out(day, portions, today)
  effects = plan.effects(changed, in_reach(:frozen, day))
  current = TakingOut { ..seen.value, losses: losses_in(effects) }
  seen.check_unchanged(
    current,
    message: "Nothing was taken out, since the plan has changed. If you try again: {warning_of(current.losses)}",
  )

  dishes.save(edit db, me, plan, day, changed.dish(day))
  proof a_batch_change_keeps_the_rules(
    old db,
    db,
    me.household_id(),
    plan,
    changed,
    seen.value.date,
    today,
  )
  deed: Text = "took {portions} of {named(dish, day)} out of the freezer"
  news.report(edit db, edit tx, me, deed, effects)
}

fn named(dish: Dish, day: Day) -> Text { news.dish_from(dish.details.name, day) }

fn shown_dish(plan: Plan, day: Day, dish_id: Str) -> Dish {
  if plan.dish(day) is some(dish) and dish.id == dish_id { return dish }
  fail calls.invalid("That dish has been moved or called off.")
}

fn why_not_freeze(dish: Dish, day: Day, today: Day, most: Int) -> Text {
  if today < day {
    return "Portions can't be frozen before the day that they're cooked."
  }

  if today > day + dish.details.keeps { return "Those portions are past their keeping days." }
  if most == 0 { return "There are no spare portions left to freeze." }
  "You can freeze at most {most.with_noun("portion", "portions")} of that."
}

fn why_not_put_back(dish: Dish, day: Day, today: Day, most: Int) -> Text {
  if today > day + dish.details.keeps {
    return "That dish's keeping days are over, so its portions can't go back in the fridge."
  }

  if most == 0 { return "There are no unclaimed portions to put back." }
  "You can put back at most {most.with_noun("portion", "portions")} of that."
}

fn why_not_take_out(day: Day, today: Day, most: Int) -> Text {
  if today > use_by(day) {
    return "That batch is past its use-by date, and can't be changed."
  }

  if most == 0 {
    return "That batch has no portions left, so nothing was taken out."
  }

  "That batch only has {most.with_noun("portion", "portions")} left, so nothing was taken out."
}

// The plan and the store's rules count what each dinner gets separately, and this shows that they
// agree about a change to a batch.
proof fn a_batch_change_keeps_the_rules(
  before: State,
  after: State,
  id: Text,
  was: Plan,
  changed: Plan,
  date: time.Date,
  today: Day,
) {
  spec from = date.day_number()

  require every day in from..=from + 90 {
    identical(was.dinners.get(day), before.saved_dinner(id, day))
  }

  require only_changes_batch(was, changed, from, today)
  require keeps_passed_meals(was, changed, from, today)
  require changed.frozen(from) == was.frozen(from) or costs_no_dinner(was, changed, from)
  require after.dinners.differs_only_at(before.dinners, (id, from))
  require was.dinners.get(from) is some(source)
    and identical(
      after.saved_dinner(id, from),
      some(Dinner { ..source, dish: changed.cooked(from) }),
    )

  claim state.keeps_dinner(before, after, id, from, today)
  claim state.freezer_robs_no_dinner(before, after, id, from)

  prove every day in from + 1..=from + 90 {
    identical(changed.dinners.get(day), after.saved_dinner(id, day))
  }

  dishes.eaten_portions_agree(before, id, was, date)
  dishes.eaten_portions_agree(after, id, changed, date)
  thawed_portions_agree(before, id, was, date)
  thawed_portions_agree(after, id, changed, date)
}

proof fn thawed_portions_agree(db: State, id: Text, planned: Plan, date: time.Date) {
  spec from = date.day_number()

  require db.saved_dinner(id, from) is some(source) and source.dish == planned.cooked(from)
  require every day in from + 1..=from + 90 {
    identical(planned.dinners.get(day), db.saved_dinner(id, day))
  }

  claim every to in from + 1..=from + 90 {
    db.thawed(id, from, to) == planned.frozen_share(from, to)
  }

  if planned.cooked(from) is some(dish) {
    prove every day in from + 1..=from + 90 {
      db.frozen_owed(id, from, day, dish) == planned.frozen_owed(from, day)
    }

    prove every to in from + 1..=from + 90 {
      db.thawed(id, from, to) == planned.frozen_share(from, to)
    } by {
      claims.demands_agree(db, id, planned, dish, from, to, to, 0)
    }
  }
}
