// Setting up a household.
import calls
import tzdata
import server/backend { Tx, User }
import server/private_rows { Private }
import ./access
import ./invitations
import ./state { Home, Household, State }

pub type HouseholdName = state.HouseholdName

pub data Settings { name: HouseholdName, zone: Text }

// Returns none if the user isn't in a household yet.
export query mine(user: User, db: State) -> Settings? {
  if not db.homes.has(user.id) { return none }
  Household { name, zone } = access.household(db, access.housemate(db, user.id))
  Settings { name, zone }
}

export mutation set_up(edit db: State, edit tx: Tx, name: HouseholdName, zone: Text = "UTC") {
  access.check_has_no_household(db, tx.user_id)
  check_zone(zone)
  household_id = tx.new_id()
  db.households.insert(household_id, Private(household_id, Household { name, zone }))
  db.homes.insert(tx.user_id, Home { household_id, is_organizer: true })
  me = access.organizer(db, tx.user_id)
  invitations.renew(edit db, edit tx, me)
}

export query zones(_user: User) -> List<Text> { tzdata.names() }

fn check_zone(zone: Str) {
  if tzdata.load(zone) is none {
    fail calls.invalid("Choose a time zone from the list.", field: "zone")
  }
}
