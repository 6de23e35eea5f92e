// Who may see and do what. A household's rows are private, so queries and mutations get them from
// these functions, and don't test the user themselves.
import calls
import server/private_rows { Reader }
import ./state { Household, State }

// A user who lives in a household. Only `housemate` makes one, so a query can't skip the check.
pub check Housemate { pub readonly id: Text, pub readonly is_organizer: Bool, reader: Reader }

pub fn housemate(db: State, user_id: Str) -> Housemate {
  claim succeeds == db.homes.has(user_id)
  claim if succeeds {
    result.id == user_id and db.lives_in(user_id, result.reader.owner)
  }

  claim if succeeds {
    result.is_organizer == db.organizes(user_id, result.reader.owner)
  }

  home = db.homes.get(user_id) else fail calls.forbidden("You aren't in a household.")
  reader = private_rows.read_as(home.household_id)
  Housemate { id: user_id, is_organizer: home.is_organizer, reader }
}

pub fn organizer(db: State, user_id: Str) -> Housemate {
  me = housemate(db, user_id)
  if not me.is_organizer {
    fail calls.forbidden("Only the household's organizer can do that.")
  }

  me
}

pub fn Housemate.household_id(self) -> Text { @reader.owner }

pub fn check_has_no_household(db: State, user_id: Str) {
  if db.homes.has(user_id) {
    fail calls.invalid("You're already in a household. Leave that one first.")
  }
}

// ## The household

pub fn household(db: State, me: Housemate) -> Household {
  stored = db.households.get(me.household_id()) else panic("a home's household exists")
  stored.read(me.reader) else panic("a household owns its own row")
}

pub fn housemate_ids(db: State, me: Housemate) -> List<Text> {
  db.homes.all_with_key(it => it.household, me.household_id()).keys()
}

pub fn check_lives_with(db: State, me: Housemate, other_id: Str) {
  if not db.lives_in(other_id, me.household_id()) {
    fail calls.not_found("They aren't in your household.")
  }
}

pub fn invitation_code(db: State, me: Housemate) -> Text {
  claim if succeeds { me.is_organizer }

  if not me.is_organizer {
    fail calls.forbidden("Only the household's organizer can invite people.")
  }

  stored = db.invitations.get(me.household_id()) else panic("every household has a link")
  stored.read(me.reader) else panic("a household owns its link")
}

// All that the holder of a link may learn.
pub data Invitation { household_id: Text, household_name: Text }

pub fn invitation(db: State, code: Str) -> Invitation? {
  (household_id, _) = try db.invitations.find(it => it.code, code)
  stored = try db.households.get(household_id)
  household_name = (try stored.read(private_rows.read_as(household_id))).name
  Invitation { household_id, household_name }
}
