// Joining, signing in, and a user's own account.
import calls { Edit }
import server/backend { Password, Session, Tx, User }
import ./access
import ./account_mail
import ./state { database, State }

pub type UserName = state.UserName

export query my_name(user: User, db: State) -> UserName { db.name_of(user.id) }

export mutation rename(edit db: State, edit tx: Tx, name: Edit<UserName>) -> UserName {
  chosen = name.over(db.name_of(tx.user_id))
  set_name(edit db, tx.user_id, chosen)
  chosen
}

pub fn set_name(edit db: State, user_id: Str, name: UserName) {
  if db.homes.get(user_id) is some(home)
      and access.is_name_taken(db, home.household_id, user_id, name) {
    fail calls.invalid(
      "Someone in this household already has that name. Choose another.",
      field: "name",
    )
  }

  db.names.put(user_id, name)
}

// The page calls this twice: the first call mails a code, and the second brings it. Without that, a
// stranger could take someone's address. The function that's passed last runs in the transaction
// that adds the user.
export mutation join(
  edit session: Session,
  name: UserName,
  email: Text,
  password: Password,
  code: Text?,
) by anyone {
  safe to repeat

  account_mail.check_can_send()
  backend.sign_up_with_code(edit session, email, password, code, database, (draft, user) => {
    if draft.state.homes.has(user.id) { panic("a new user has no housemate to share a name with") }
    draft.state.names.insert(user.id, name)
  })
}

export mutation sign_in(edit session: Session, email: Text, password: Password) by anyone {
  safe to repeat

  backend.sign_in(edit session, email, password, database)
}

export mutation change_password(
  edit session: Session,
  user: User,
  old_password: Password,
  new_password: Password,
) {
  backend.change_password(edit session, user, old_password, new_password, database, (_, _) => {})
}
