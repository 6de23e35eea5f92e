// Moving a dinner to another night.
import calls { Seen }
import time
import server/backend { Now, Tx, User }
import ../share/days { Day }
import ../share/move { Move }
import ../share/plan { Loss, Plan, is_moved, losses_in, warning_of }
import ./access { Housemate }
import ./news
import ./state { State }

// The dinners that this move would leave shorter. They may be far from the week that the page has.
export query losses(
  user: User,
  db: State,
  now: Now,
  household_id: Text,
  from: time.Date,
  to: time.Date,
) -> List<Loss> {
  me = access.acting_in(db, user.id, household_id)
  (old_day, new_day) = (from.day_number(), to.day_number())
  today = access.household(db, me).today(now)
  plan = plan_for_move(db, me, old_day, new_day, now)
  moved = plan.with_move(old_day, new_day, today)
  losses_in(plan.effects(moved, moved.nights_from(today), moved: (old_day, new_day)))
}

export mutation move(edit db: State, edit tx: Tx, household_id: Text, seen: Seen<Move>) {
  // It's saved whole, on the nights that were named, and replaces no dinner.
  claim if succeeds {
    (old db).saved_today(household_id, tx.now) is some(tonight)
      and state.is_whole_move(
        old db,
        db,
        tx.user_id,
        household_id,
        seen.value.from.day_number(),
        seen.value.to.day_number(),
        tonight,
      )
  }

  me = access.acting_in(db, tx.user_id, household_id)
  (from, to) = (seen.value.from.day_number(), seen.value.to.day_number())
  today = access.household(db, me).today(tx.now)
  plan = plan_for_move(db, me, from, to, tx.now)
  moved = plan.with_move(from, to, today)
  effects = plan.effects(moved, moved.nights_from(today), moved: (from, to))

  current = Move { ..seen.value, dish_id: plan.dish(from)?.id, losses: losses_in(effects) }
  change: Text = if current.dish_id == seen.value.dish_id {
    "the plan has changed. If you try again: {warning_of(current.losses)}"
  } else {
    "that night's dish has changed."
  }

  seen.check_unchanged(current, message: "Nothing was moved, since {change}")

  save(edit db, me.household_id(), plan, moved, from)
  proof a_saved_move_is_whole(old db, db, me.id, me.household_id(), plan, moved, seen.value, today)

  meal: Text = if plan.dish(from) is some(dish) {
    "the {dish.details.name}"
  } else {
    "their dinner"
  }

  deed: Text = "moved {meal} from {days.in_full(from)} to {days.in_full(to)}"
  news.report(edit db, edit tx, me, deed, effects)
}

// Returns the whole plan if `me` may make this move, since a dinner on any night may claim the
// dish.
fn plan_for_move(db: State, me: Housemate, from: Day, to: Day, now: Moment) -> Plan {
  spec today = access.household(db, me).today(now)
  claim if succeeds {
    result.dinners.get(from)?.cook_id == me.id
      and result.frozen(from) == 0
      and not result.dinners.has(to)
      and today <= from
      and today <= to <= today + 365
      and every day: Day {
        identical(result.dinners.get(day), db.saved_dinner(me.household_id(), day))
      }
  }

  nearby = access.plan_for(db, me, :move, from, now)
  if nearby.move_refusal(from) is some(reason) { fail calls.invalid(reason) }
  if to == from { fail calls.invalid("It's already on that night.") }
  _ = access.plan_for(db, me, :volunteer, to, now)
  access.whole_plan(db, me)
}

// Saves the nights on which `moved` differs from `was`. Only `from` has become free.
fn save(edit db: State, household_id: Text, was: Plan, moved: Plan, from: Day) {
  proved require not moved.dinners.has(from)
  claim every key: (Text, Day) { is_saved_at(old db, db, household_id, was, moved, from, key) }

  db.dinners.remove((household_id, from))
  for day, planned in moved.dinners {
    invariant every key: (Text, Day) {
      if key.0 == household_id and _rest.has(key.1) {
        identical(db.dinners.row(key), (old db).dinners.row(key))
      } else {
        is_saved_at(old db, db, household_id, was, moved, from, key)
      }
    }

    if was.dinners.get(day) != planned { db.put_dinner(household_id, day, planned) }
  }
}

spec fn is_saved_at(
  before: State,
  after: State,
  id: Text,
  was: Plan,
  moved: Plan,
  from: Day,
  key: (Text, Day),
) -> Bool {
  if key == (id, from) { return after.dinners.row(key) is none }
  if key.0 == id
      and moved.dinners.get(key.1) is some(planned)
      and was.dinners.get(key.1) != planned {
    return identical(after.saved_dinner(id, key.1), some(planned))
  }

  identical(after.dinners.row(key), before.dinners.row(key))
}

// The plan and the store's rule say what a move is separately, and this shows that they agree.
proof fn a_saved_move_is_whole(
  before: State,
  after: State,
  user_id: Text,
  id: Text,
  was: Plan,
  moved: Plan,
  asked: Move,
  today: Day,
) {
  spec from = asked.from.day_number()
  spec to = asked.to.day_number()

  require every day: Day {
    identical(was.dinners.get(day), before.saved_dinner(id, day))
  }

  require every key: (Text, Day) { is_saved_at(before, after, id, was, moved, from, key) }
  require was.dinners.get(from)?.cook_id == user_id and not was.dinners.has(to)
  require today <= from and today <= to <= today + 365 and is_moved(was, moved, from, to, today)

  claim state.is_whole_move(before, after, user_id, id, from, to, today)

  prove after.dinners.row((id, from)) is none
  prove identical(after.saved_dinner(id, to), moved.dinners.get(to))
  prove every day: Day {
    day < today or state.follows_move(before, after, id, from, to, day)
  }
}
