// Who cooks on which night.
import calls { Seen }
import time
import server/backend { Tx }
import ../share/days { Day }
import ../share/dinner { Dinner, freezer_days }
import ../share/night { Night }
import ../share/plan { Plan, in_reach }
import ./access { Housemate }
import ./news
import ./state { State }

export mutation volunteer(edit db: State, edit tx: Tx, household_id: Text, date: time.Date) {
  (me, day) = (access.acting_in(db, tx.user_id, household_id), date.day_number())
  _ = access.plan_for(db, me, :volunteer, day, tx.now)
  db.put_dinner(me.household_id(), day, Dinner { cook_id: me.id })
  news.report(edit db, edit tx, me, "took {days.in_full(day)}")
}

// The new cook takes over the night's dish and its claims.
// allow(mass-assignment): the dinner in `seen` is only compared with the saved one.
export mutation assign(
  edit db: State,
  edit tx: Tx,
  household_id: Text,
  seen: Seen<Night>,
  cook_id: Text,
) {
  (me, day) = (access.acting_in(db, tx.user_id, household_id), seen.value.date.day_number())
  plan = access.plan_for(db, me, :assign, day, tx.now)
  seen.check_unchanged(Night(plan, day))
  access.check_lives_with(db, me, cook_id)

  var assigned = plan.dinners.get(day) else Dinner { cook_id }
  assigned.cook_id = cook_id
  db.put_dinner(me.household_id(), day, assigned)
  news.report(edit db, edit tx, me, "gave {days.in_full(day)} to {db.name_of(cook_id)}")
}

// allow(mass-assignment): the dinner in `seen` is only compared with the saved one.
export mutation free(edit db: State, edit tx: Tx, household_id: Text, seen: Seen<Night>) {
  (me, day) = (access.acting_in(db, tx.user_id, household_id), seen.value.date.day_number())
  plan = access.plan_for(db, me, :free, day, tx.now)
  if plan.call_off_refusal(day) is some(reason) { fail calls.invalid(reason) }
  seen.check_unchanged(Night(plan, day))

  // Its frozen portions may go to a dinner that's months later.
  before = access.plan_around(db, me, day, day + freezer_days)
  db.dinners.remove((me.household_id(), day))
  effects =
    before.effects(access.plan_around(db, me, day, day + freezer_days), in_reach(:frozen, day))
  news.report(edit db, edit tx, me, "freed {days.in_full(day)}", effects)
}

// Fills the week that has `date` in it, and returns how many nights that was.
export mutation repeat_cooks(
  edit db: State,
  edit tx: Tx,
  household_id: Text,
  date: time.Date,
) -> Int {
  me = access.organizer(db, tx.user_id, household_id)
  today = access.household(db, me).today(tx.now)
  monday = days.monday_of(date.day_number())
  cooks = cooks_to_repeat(db, me, access.plan_around(db, me, monday, monday + 6), monday, today)
  for day, cook_id in cooks {
    invariant every key: (Text, Day) {
      identical(db.dinners.row(key), (old db).dinners.row(key))
        or (key.0 == me.household_id()
          and cooks.has(key.1)
          and db.saved_dinner(key.0, key.1) is some(given)
          and cooks.get(key.1) == given.cook_id
          and given.dish is none
          and given.claims.is_empty()
          and given.frozen_claims.is_empty())
    }

    db.put_dinner(me.household_id(), day, Dinner { cook_id })
  }

  prove every day, _ in cooks { (old db).saved_dinner(me.household_id(), day) is none }
  if cooks.size > 0 {
    news.report(edit db, edit tx, me, "repeated the cooks for the week of {days.in_full(monday)}")
  }

  cooks.size
}

// For each free night that `me` may give out, whoever had it the week before, if they still live
// here.
pub fn cooks_to_repeat(
  db: State,
  me: Housemate,
  plan: Plan,
  monday: Day,
  today: Day,
) -> Map<Day, Text> {
  claim every day, cook_id in result {
    monday <= day < monday + 7
      and today <= day
      and not plan.dinners.has(day)
      and db.lives_in(cook_id, me.household_id())
  }

  var cooks = Map<Day, Text>()
  for day in monday..monday + 7 {
    cook_id = plan.dinners.get(day - 7)?.cook_id else continue
    if plan.dinners.has(day) or not db.lives_in(cook_id, me.household_id()) { continue }
    if access.night_actions(db, me, plan, day, today).has(:assign) { cooks[day] = cook_id }
  }

  cooks
}
