// Setting up a household, and its settings.
import calls { Edit }
import tzdata
import server/backend { Tx, User }
import server/private_rows { Private }
import ../share/days { Day }
import ./access { Housemate }
import ./invitations
import ./state { Home, Household, State }

pub type HouseholdName = state.HouseholdName

pub data Settings { name: HouseholdName, zone: Text }

pub data Profile { id: Text, settings: Settings }

// Returns none if the user isn't in a household yet.
export query mine(user: User, db: State) -> Profile? {
  if not db.homes.has(user.id) { return none }
  me = access.housemate(db, user.id)
  Household { name, zone } = access.household(db, me)
  Profile { id: me.household_id(), settings: Settings { name, zone } }
}

export mutation set_up(edit db: State, edit tx: Tx, name: HouseholdName, zone: Text = "UTC") {
  access.check_has_no_household(db, tx.user_id)
  check_zone(zone)
  household_id = tx.new_id()
  db.households.insert(household_id, Private(household_id, Household { name, zone }))
  db.homes.insert(tx.user_id, Home { household_id, is_organizer: true })
  me = access.organizer(db, tx.user_id, household_id)
  invitations.renew(edit db, edit tx, me)
}

export mutation change(
  edit db: State,
  edit tx: Tx,
  household_id: Text,
  settings: Edit<Settings>,
) -> Settings {
  me = access.organizer(db, tx.user_id, household_id)
  saved = access.household(db, me)
  Settings { name, zone } = settings.over(Settings { name: saved.name, zone: saved.zone })
  check_zone(zone)
  changed = Household { name, zone }
  (today, new_today) = (saved.today(tx.now), changed.today(tx.now))
  check_passed_dinners_stay(db, me, new_today, today)
  db.households.put(me.household_id(), Private(me.household_id(), changed))

  // These steps show that the store's rule counts the same days.
  prove (old db).saved_today(me.household_id(), tx.now) == today
  prove db.saved_today(me.household_id(), tx.now) == new_today
  prove every day in new_today..today { (old db).saved_dinner(me.household_id(), day) is none }

  Settings { name, zone }
}

export query zones(_user: User) -> List<Text> { tzdata.names() }

fn check_zone(zone: Str) {
  if tzdata.load(zone) is none {
    fail calls.invalid("Choose a time zone from the list.", field: "zone")
  }
}

// Otherwise the organizer could go west, free last night's dinner, and come back.
fn check_passed_dinners_stay(db: State, me: Housemate, new_today: Day, today: Day) {
  claim succeeds
    == every day in new_today..today { db.saved_dinner(me.household_id(), day) is none }

  nearby = access.plan_around(db, me, new_today, today)
  for day in new_today..today {
    if nearby.dinners.has(day) {
      night = days.weekday(day)
      fail calls.invalid(
        "{night}'s dinner has passed, so wait until {night} is over in that time zone.",
        field: "zone",
      )
    }
  }
}
