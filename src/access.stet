// Who may see and do what. A household's rows are private, so queries and mutations get them from
// these functions, and don't test the user themselves.
import calls
import server/private_rows { Reader }
import ./state { Household, State }

// A user who lives in a household. Only `housemate` makes one, so a query can't skip the check.
pub check Housemate { pub readonly id: Text, pub readonly is_organizer: Bool, reader: Reader }

pub fn housemate(db: State, user_id: Str) -> Housemate {
  claim succeeds == db.homes.has(user_id)
  claim if succeeds {
    result.id == user_id and db.lives_in(user_id, result.reader.owner)
  }

  claim if succeeds {
    result.is_organizer == db.organizes(user_id, result.reader.owner)
  }

  home = db.homes.get(user_id) else fail calls.forbidden("You aren't in a household.")
  reader = private_rows.read_as(home.household_id)
  Housemate { id: user_id, is_organizer: home.is_organizer, reader }
}

pub fn Housemate.household_id(self) -> Text { @reader.owner }

pub fn check_has_no_household(db: State, user_id: Str) {
  if db.homes.has(user_id) {
    fail calls.invalid("You're already in a household. Leave that one first.")
  }
}

// ## The household

pub fn household(db: State, me: Housemate) -> Household {
  stored = db.households.get(me.household_id()) else panic("a home's household exists")
  stored.read(me.reader) else panic("a household owns its own row")
}
