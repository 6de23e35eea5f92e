// Setting up a household, and its settings.
import calls { Edit }
import tzdata
import server/backend { Tx, User }
import server/private_rows { Private }
import ./access
import ./invitations
import ./state { Home, Household, State }

pub type HouseholdName = state.HouseholdName

pub data Settings { name: HouseholdName, zone: Text }

// Returns none if the user isn't in a household yet.
export query mine(user: User, db: State) -> Settings? {
  if not db.homes.has(user.id) { return none }
  Household { name, zone } = access.household(db, access.housemate(db, user.id))
  Settings { name, zone }
}

export mutation set_up(edit db: State, edit tx: Tx, name: HouseholdName, zone: Text = "UTC") {
  access.check_has_no_household(db, tx.user_id)
  check_zone(zone)
  household_id = tx.new_id()
  db.households.insert(household_id, Private(household_id, Household { name, zone }))
  db.homes.insert(tx.user_id, Home { household_id, is_organizer: true })
  me = access.organizer(db, tx.user_id)
  invitations.renew(edit db, edit tx, me)
}

export mutation change(edit db: State, edit tx: Tx, settings: Edit<Settings>) -> Settings {
  me = access.organizer(db, tx.user_id)
  saved = access.household(db, me)
  Settings { name, zone } = settings.over(Settings { name: saved.name, zone: saved.zone })
  check_zone(zone)
  db.households.put(me.household_id(), Private(me.household_id(), Household { name, zone }))
  Settings { name, zone }
}

export query zones(_user: User) -> List<Text> { tzdata.names() }

fn check_zone(zone: Str) {
  if tzdata.load(zone) is none {
    fail calls.invalid("Choose a time zone from the list.", field: "zone")
  }
}
