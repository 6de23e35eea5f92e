// Joining, signing in, and a user's own account.
import calls { Edit }
import server/backend { Password, Session, Tx, User }
import ./access
import ./account_mail
import ./state { database, State }

pub type UserName = state.UserName

export query my_name(user: User, db: State) -> UserName { db.name_of(user.id) }

export mutation rename(edit db: State, edit tx: Tx, name: Edit<UserName>) -> UserName {
  chosen = name.over(db.name_of(tx.user_id))
  set_name(edit db, tx.user_id, chosen)
  if db.homes.get(tx.user_id) is some(home) {
    check_name_is_free(db, home.household_id, tx.user_id)
  }

  chosen
}

pub fn check_name_is_free(db: State, household_id: Str, user_id: Str) {
  if access.is_name_taken(db, household_id, user_id) {
    fail calls.invalid(
      "Someone in this household already has that name. Choose another.",
      field: "name",
    )
  }
}

// Each household that they've left keeps the old name. Otherwise they could write on its plan.
// Callers follow this with `check_name_is_free`, whose refusal undoes it.
pub fn set_name(edit db: State, user_id: Str, name: UserName) {
  claim every id in (old db).cooked_in(user_id) {
    db.lives_in(user_id, id) or db.cook_name(id, user_id) == (old db).cook_name(id, user_id)
  }

  household_ids = db.cooked_in(user_id)
  for done, id in household_ids {
    invariant every key: (Text, Text) {
      db.cook_name(key.0, key.1) == (old db).cook_name(key.0, key.1)
    }

    invariant every earlier in household_ids[..done] {
      db.lives_in(user_id, earlier) or db.former_names.has((earlier, user_id))
    }

    if not db.lives_in(user_id, id) {
      former_name = db.cook_name(id, user_id)
      db.former_names.put((id, user_id), former_name)
    }
  }

  db.names.put(user_id, name)
}

// The page calls this twice: the first call mails a code, and the second brings it. Without that, a
// stranger could take someone's address. The function that's passed last runs in the transaction
// that adds the user.
export mutation join(
  edit session: Session,
  name: UserName,
  email: Text,
  password: Password,
  code: Text?,
) by anyone {
  safe to repeat

  account_mail.check_can_send()
  backend.sign_up_with_code(edit session, email, password, code, database, (draft, user) => {
    if draft.state.homes.has(user.id) { panic("a new user has no housemate to share a name with") }
    draft.state.names.insert(user.id, name)
  })
}

export mutation sign_in(edit session: Session, email: Text, password: Password) by anyone {
  safe to repeat

  backend.sign_in(edit session, email, password, database)
}

export mutation change_password(
  edit session: Session,
  user: User,
  old_password: Password,
  new_password: Password,
) {
  backend.change_password(edit session, user, old_password, new_password, database, (_, _) => {})
}
