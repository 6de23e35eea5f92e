// Who cooks on which night.
import calls { Seen }
import time
import server/backend { Tx }
import ../share/days
import ../share/dinner { Dinner }
import ../share/night { Night }
import ./access
import ./state { State }

export mutation volunteer(edit db: State, edit tx: Tx, date: time.Date) {
  (me, day) = (access.housemate(db, tx.user_id), date.day_number())
  _ = access.plan_for(db, me, :volunteer, day, tx.now)
  db.put_dinner(me.household_id(), day, Dinner { cook_id: me.id })
}

// The new cook takes over the night's dish and its claims.
export mutation assign(edit db: State, edit tx: Tx, seen: Seen<Night>, cook_id: Text) {
  (me, day) = (access.housemate(db, tx.user_id), seen.value.date.day_number())
  plan = access.plan_for(db, me, :assign, day, tx.now)
  seen.check_unchanged(Night(plan, day))
  access.check_lives_with(db, me, cook_id)

  var assigned = plan.dinners.get(day) else Dinner { cook_id }
  assigned.cook_id = cook_id
  db.put_dinner(me.household_id(), day, assigned)
}

export mutation free(edit db: State, edit tx: Tx, seen: Seen<Night>) {
  (me, day) = (access.housemate(db, tx.user_id), seen.value.date.day_number())
  plan = access.plan_for(db, me, :free, day, tx.now)
  seen.check_unchanged(Night(plan, day))
  db.dinners.remove((me.household_id(), day))
}

// Gives each of a week's free nights to whoever had it the week before, if they still live here.
// Returns how many that filled.
export mutation repeat_cooks(edit db: State, edit tx: Tx, date: time.Date) -> Int {
  me = access.organizer(db, tx.user_id)
  today = access.household(db, me).today(tx.now)
  monday = days.monday_of(date.day_number())
  plan = access.plan_around(db, me, monday - 7, monday + 6)
  var filled = 0
  for day in monday..monday + 7 {
    cook_id = plan.dinners.get(day - 7)?.cook_id else continue
    is_open = access.night_actions(me, plan, day, today).has(:volunteer)
    if is_open and db.lives_in(cook_id, me.household_id()) {
      db.put_dinner(me.household_id(), day, Dinner { cook_id })
      filled += 1
    }
  }

  filled
}
