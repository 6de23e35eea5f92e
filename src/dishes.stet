// What a cook is making, and how much of it will be spare.
import calls { Edit, Seen }
import time
import server/backend { Tx }
import ../share/days { Day }
import ../share/dinner { Details, Dinner, Dish }
import ../share/night { Night }
import ../share/plan { Plan, in_reach }
import ./access { Housemate }
import ./news
import ./state { State }

export mutation add(
  edit db: State,
  edit tx: Tx,
  household_id: Text,
  date: time.Date,
  details: Details,
) {
  (me, day) = (access.acting_in(db, tx.user_id, household_id), date.day_number())
  plan = access.plan_for(db, me, :cook, day, tx.now)
  if plan.dish(day) is some(dish) {
    fail calls.invalid("You're already cooking {dish.details.name} that night.")
  }

  save(edit db, me, plan, day, Dish { id: tx.new_id(), details })
  news.report(
    edit db,
    edit tx,
    me,
    "planned {details.name} for {days.in_full(day)}, with {details.spare} spare",
  )
}

export mutation change(
  edit db: State,
  edit tx: Tx,
  household_id: Text,
  date: time.Date,
  dish_id: Text,
  typed: Edit<Details>,
) -> Details {
  // An edit that's made for one dish is never saved on another.
  claim if succeeds {
    db.dinners.differs_only_at((old db).dinners, (household_id, date.day_number()))
      and (old db).saved_dinner(household_id, date.day_number())?.dish?.id == dish_id
  }

  // The store's rules need to know this.
  claim if succeeds and not identical(db.dinners, (old db).dinners) {
    keeps_the_past(old db, db, household_id, date.day_number(), tx.now)
  }

  (me, day) = (access.acting_in(db, tx.user_id, household_id), date.day_number())
  access.check_shown_dish(db, me, day, dish_id)
  plan = access.plan_for(db, me, :correct, day, tx.now)
  dish = plan.dish(day) else panic("the dish that was shown is still there")
  details = typed.over(dish.details)
  if details == dish.details { return details }

  today = access.household(db, me).today(tx.now)
  if plan.edit_refusal(day, details, today) is some(reason) { fail calls.invalid(reason) }

  edited = plan.with_details(day, details, today)
  save(edit db, me, plan, day, edited.dish(day))
  prove db.dinners.differs_only_at((old db).dinners, (me.household_id(), day))
  effects = plan.effects(edited, in_reach(:fresh, day))
  news.report(edit db, edit tx, me, describe_edit(day, dish.details, details), effects)
  prove db.dinners.differs_only_at((old db).dinners, (me.household_id(), day))
  proof an_edit_keeps_the_past(old db, db, me.household_id(), plan, edited, date, today)
  details
}

// allow(mass-assignment): the dinner in `seen` is only compared with the saved one.
export mutation call_off(edit db: State, edit tx: Tx, household_id: Text, seen: Seen<Night>) {
  (me, day) = (access.acting_in(db, tx.user_id, household_id), seen.value.date.day_number())
  plan = access.plan_for(db, me, :cook, day, tx.now)
  if plan.call_off_refusal(day) is some(reason) { fail calls.invalid(reason) }
  seen.check_unchanged(Night(plan, day))
  dish = plan.dish(day) else return
  save(edit db, me, plan, day, none)
  effects = plan.effects(plan.with_dish(day, none), in_reach(:fresh, day))
  news.report(edit db, edit tx, me, "called off {news.dish_from(dish.details.name, day)}", effects)
}

pub fn save(edit db: State, me: Housemate, plan: Plan, day: Day, dish: Dish?) {
  planned = plan.dinners.get(day) else panic("a cook's night has a dinner")
  db.put_dinner(me.household_id(), day, Dinner { ..planned, dish })
}

fn describe_edit(day: Day, was: Details, now: Details) -> Text {
  meal = news.dish_from(now.name, day)
  if (was.spare, was.keeps) == (now.spare, now.keeps) { return "edited {meal}" }
  "changed {meal} to {now.spare} spare, good until {days.in_full(day + now.keeps)}"
}

// Whether the passed dinners ate the same, and only they are recorded as having done without.
spec fn keeps_the_past(before: State, after: State, id: Text, day: Day, now: Moment) -> Bool {
  today = after.saved_today(id, now) else return false
  dish = after.saved_dinner(id, day)?.dish else return false
  dish.batch == before.saved_dinner(id, day)?.dish?.batch
    and every age in 1..=7 { day + age < today or dish.missed_at(age) == 0 }
    and if state.keeps_dinner(before, after, id, day, today) returns is_kept { is_kept }
}

proof fn an_edit_keeps_the_past(
  before: State,
  after: State,
  id: Text,
  plan: Plan,
  edited: Plan,
  date: time.Date,
  today: Day,
) {
  spec from = date.day_number()

  require every day in from..=from + 7 {
    identical(plan.dinners.get(day), before.saved_dinner(id, day))
  }

  require every to in from + 1..=from + 7 {
    identical(edited.dinners.get(to), plan.dinners.get(to))
      and (to >= today or edited.fair_share(from, to) == plan.fair_share(from, to))
  }

  require edited.cooked(from)?.id == plan.cooked(from)?.id
  require edited.cooked(from)?.batch == plan.cooked(from)?.batch
  require after.dinners.differs_only_at(before.dinners, (id, from))
  require plan.dinners.get(from) is some(was)
    and identical(after.saved_dinner(id, from), some(Dinner { ..was, dish: edited.cooked(from) }))

  claim state.keeps_dinner(before, after, id, from, today)

  eaten_portions_agree(before, id, plan, date)
  eaten_portions_agree(after, id, edited, date)
}

// The plan and the store's rule count what's eaten separately, and this shows that they agree.
pub proof fn eaten_portions_agree(db: State, id: Text, plan: Plan, date: time.Date) {
  spec from = date.day_number()

  require db.saved_dinner(id, from) is some(source) and source.dish == plan.cooked(from)
  require every day in from + 1..=from + 7 {
    identical(plan.dinners.get(day), db.saved_dinner(id, day))
  }

  claim every to in from + 1..=from + 7 { db.eaten(id, from, to) == plan.fair_share(from, to) }

  if plan.cooked(from) is some(dish) {
    prove every day in from + 1..=from + 7 {
      db.owed(id, from, day, dish.id) == plan.owed(from, day)
    }

    prove every to in from + 1..=from + 7 {
      db.eaten(id, from, to) == plan.fair_share(from, to)
    } by {
      cases to - from
    }
  }
}
