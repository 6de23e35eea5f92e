// The link by which people join a household. It ends in a code that can't be guessed.
import calls
import server/backend { Tx, User }
import server/private_rows { Private }
import ./access { Housemate }
import ./account { UserName }
import ./news
import ./state { Home, State }

const max_housemates = 20

export query code(user: User, db: State) -> Text {
  access.invitation_code(db, access.housemate(db, user.id))
}

pub data Destination { household_name: Text, is_my_home: Bool }

// Returns none if the code doesn't work.
export query destination(user: User, db: State, code: Text) -> Destination? {
  access.Invitation { household_id, household_name } = try access.invitation(db, code)
  Destination { household_name, is_my_home: db.lives_in(user.id, household_id) }
}

// Only someone who could otherwise join is told that their name is taken.
export query needs_another_name(user: User, db: State, code: Text) -> Bool {
  household_id = access.invitation(db, code)?.household_id else return false
  not db.homes.has(user.id)
    and db.housemate_count(household_id) < max_housemates
    and access.is_name_taken(db, household_id, user.id)
}

// With a `name`, the user changes theirs to that as they join.
export mutation accept(edit db: State, edit tx: Tx, code: Text, name: UserName? = none) {
  invitation = access.invitation(db, code)
    else fail calls.not_found("That link no longer works. Ask your housemates for a new one.")
  if db.lives_in(tx.user_id, invitation.household_id) {
    fail calls.invalid("You already live at {invitation.household_name}.")
  }

  access.check_has_no_household(db, tx.user_id)
  if db.housemate_count(invitation.household_id) >= max_housemates {
    fail calls.invalid("That household is full.")
  }

  if name is some(chosen) { account.set_name(edit db, tx.user_id, chosen) }
  account.check_name_is_free(db, invitation.household_id, tx.user_id)

  db.homes.insert(tx.user_id, Home { household_id: invitation.household_id, is_organizer: false })
  db.entry_codes.put(tx.user_id, Private(tx.user_id, code))
  db.former_names.remove((invitation.household_id, tx.user_id))
  me = access.acting_in(db, tx.user_id, invitation.household_id)
  news.report(edit db, edit tx, me, "joined")
}

export mutation replace_link(edit db: State, edit tx: Tx, household_id: Text) {
  me = access.organizer(db, tx.user_id, household_id)
  renew(edit db, edit tx, me)
}

// Gives the household a new link, which ends the old one.
pub fn renew(edit db: State, edit tx: Tx, me: Housemate) {
  db.invitations.put(me.household_id(), Private(me.household_id(), tx.new_id()))
}
