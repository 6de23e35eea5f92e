// Moving a dinner to another night.
import calls { Seen }
import time
import server/backend { Now, Tx, User }
import ../share/days { Day }
import ../share/move { Move }
import ../share/plan { Effect, Plan }
import ../share/removal { Loss }
import ./access { Housemate }
import ./news
import ./state { State }

// The dinners that this move would leave shorter. They may be far from the week that the page has.
export query losses(user: User, db: State, now: Now, from: time.Date, to: time.Date) -> List<Loss> {
  me = access.housemate(db, user.id)
  (old_day, new_day) = (from.day_number(), to.day_number())
  today = access.household(db, me).today(now)
  plan = plan_for_move(db, me, old_day, new_day, now)
  losses_in(plan.effects_of_move(plan.with_move(old_day, new_day, today), old_day, new_day, today))
}

export mutation move(edit db: State, edit tx: Tx, seen: Seen<Move>) {
  // It's saved whole, on the nights that were named, and replaces no dinner.
  claim if succeeds {
    (old db).homes.row(tx.user_id) is some(home)
      and state.is_move(
        old db,
        db,
        tx.user_id,
        home.household_id,
        seen.value.from.day_number(),
        seen.value.to.day_number(),
        tx.now,
      )
  }

  me = access.housemate(db, tx.user_id)
  (from, to) = (seen.value.from.day_number(), seen.value.to.day_number())
  today = access.household(db, me).today(tx.now)
  plan = plan_for_move(db, me, from, to, tx.now)
  moved = plan.with_move(from, to, today)
  effects = plan.effects_of_move(moved, from, to, today)

  current = Move { ..seen.value, dish_id: plan.dish(from)?.id, losses: losses_in(effects) }
  change: Text = if current.dish_id == seen.value.dish_id {
    "the plan has changed. If you try again: {removal.warning(current.losses)}"
  } else {
    "that night's dish has changed."
  }

  seen.check_unchanged(current, message: "Nothing was moved, since {change}")

  db.dinners.remove((me.household_id(), from))
  for day, planned in moved.dinners {
    if plan.dinners.get(day) != planned { db.put_dinner(me.household_id(), day, planned) }
  }

  meal: Text = if plan.dish(from) is some(dish) {
    "the {dish.details.name}"
  } else {
    "their dinner"
  }

  news.report(
    edit db,
    edit tx,
    me,
    "moved {meal} from {days.in_full(from)} to {days.in_full(to)}",
    consequences: effects.map(effect => news.describe(effect, is_dated: true)),
  )
}

// Returns the whole plan if `me` may make this move, since a dinner on any night may claim the
// dish.
fn plan_for_move(db: State, me: Housemate, from: Day, to: Day, now: Moment) -> Plan {
  nearby = access.plan_for(db, me, :move, from, now)
  if nearby.move_refusal(from) is some(reason) { fail calls.invalid(reason) }
  if to == from { fail calls.invalid("It's already on that night.") }
  _ = access.plan_for(db, me, :volunteer, to, now)
  access.whole_plan(db, me)
}

fn losses_in(effects: [Effect]) -> List<Loss> {
  effects
    .filter(effect => effect.is_short > effect.was_short)
    .map(effect => Loss { day: effect.day, short_by: effect.is_short })
}
