// Everything that the page needs to draw one week.
import calls
import time
import server/backend { Now, User }
import ../share/days { Day }
import ../share/plan { Plan, max_days_ahead }
import ./access { NightAction }
import ./housemates { Person }
import ./nights
import ./state { State }

// `plan` reaches into the weeks on either side, since portions carry over. `cook_names` is by id,
// and includes cooks who have since left. `allowed` is what the user may do on each of the nights.
pub data Week {
  household_id: Text,
  monday: Day,
  today: Day,
  plan: Plan,
  people: List<Person>,
  cook_names: Map<Text, Text>,
  allowed: Map<Day, List<NightAction>>,
  may_repeat_cooks: Bool,
}

// Returns the week that has `date` in it, or else today. It's none if the user has no household.
export query around(user: User, db: State, now: Now, date: time.Date?) -> Week? {
  claim if succeeds { (result is not none) == db.homes.has(user.id) }

  // The page is sent the saved dinners, far enough each way to decide every row that it draws.
  claim if succeeds and result is some(week) {
    db.homes.row(user.id) is some(home) and every day in week.monday - 14..=week.monday + 20 {
      identical(week.plan.dinners.get(day), db.saved_dinner(home.household_id, day))
    }
  }

  // That includes every batch that those rows could claim from, and every rival claim.
  claim if succeeds and result is some(week) {
    db.homes.row(user.id) is some(home) and every day in week.monday - 97..=week.monday + 103 {
      db.saved_dinner(home.household_id, day)?.uses_freezer() != true
        or identical(week.plan.dinners.get(day), db.saved_dinner(home.household_id, day))
    }
  }

  // It's sent no dinner but the user's own household's.
  claim if succeeds and result is some(week) {
    db.homes.row(user.id) is some(home) and every day, sent in week.plan.dinners {
      identical(some(sent), db.saved_dinner(home.household_id, day))
    }
  }

  if date is some(asked) and not (2000 <= asked.year < 3000) {
    fail calls.not_found("There's no such week.")
  }

  if not db.homes.has(user.id) { return none }

  me = access.housemate(db, user.id)
  today = access.household(db, me).today(now)
  monday = days.monday_of(date?.day_number() else today)
  around_week = access.plan_around(db, me, monday, monday + 6)

  // The week also draws the next one's dinners, if it passes them portions.
  nearby = access.with_sources(db, me, around_week, monday, monday + 13)
  Week {
    household_id: me.household_id(),
    monday,
    today,
    plan: nearby,
    people: housemates.people(db, me),
    cook_names: Map.of(
      nearby.dinners.map((_, planned) => planned.cook_id),
      id => (id, db.cook_name(me.household_id(), id)),
    ),
    allowed: Map.of(
      days.run(monday, 7),
      day => (day, access.night_actions(db, me, nearby, day, today)),
    ),
    may_repeat_cooks: nights.cooks_to_repeat(db, me, nearby, monday, today).size > 0,
  }
}

pub data ShortDinner { key day: Day, short_by: Int }

// The user's own dinners that are short, from today on.
export query my_short_dinners(user: User, db: State, now: Now) -> List<ShortDinner> {
  // It never names anyone else's dinner, or one in another household.
  claim if succeeds {
    every alert in result {
      db.homes.row(user.id) is some(home)
        and db.saved_dinner(home.household_id, alert.day)?.cook_id == user.id
    }
  }

  // The alerts begin with the household's own today, and leave out no short dinner.
  claim if succeeds and db.homes.row(user.id) is some(home) {
    db.saved_today(home.household_id, now) is some(today)
      and result.all(alert => alert.day >= today)
      and tells_of_short_dinners(db, home.household_id, user.id, today, result)
  }

  if not db.homes.has(user.id) { return [] }

  me = access.housemate(db, user.id)
  short_dinners(db, me, access.household(db, me).today(now))
}

fn short_dinners(db: State, me: access.Housemate, today: Day) -> List<ShortDinner> {
  claim tells_of_short_dinners(db, me.household_id(), me.id, today, result)

  ahead = access.plan_around(db, me, today, today + max_days_ahead)
  prove every whole: Plan {
    if is_whole_plan(db, me.household_id(), whole) {
      every day in today..=today + 365 { ahead.is_short(day) == whole.is_short(day) }
    }
  } by {
    plan.one_week_decides(ahead, whole, today, today + 365)
    plan.ninety_days_decide(ahead, whole, today, today + 365)
  }

  ahead.nights_of(me.id, today)
    .map(day => ShortDinner { day, short_by: ahead.short_by(day) })
    .filter(it => it.short_by > 0)
}

// A cook is told of each short dinner of theirs in the coming year, and of no other.
spec fn tells_of_short_dinners(
  db: State,
  household_id: Str,
  cook_id: Str,
  today: Day,
  alerts: [ShortDinner],
) -> Bool {
  every whole: Plan {
    if is_whole_plan(db, household_id, whole) {
      every day in today..=today + 365 {
        alerts.any(it => it.day == day)
          == (whole.dinners.get(day)?.cook_id == cook_id and whole.is_short(day))
      }
    }
  }
}

// Whether `whole` has just the dinners that are saved for this household.
spec fn is_whole_plan(db: State, household_id: Str, whole: Plan) -> Bool {
  every day: Day {
    identical(whole.dinners.get(day), db.saved_dinner(household_id, day))
  }
}
