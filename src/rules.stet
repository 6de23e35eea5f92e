// These rules run after every change, whichever mutation made it, and nothing is saved if one is
// broken. Those with `proved require` are also proved for every mutation.
part of state

pub State is saved_state.Stored {
  keeps_members = true
  keeps_jobs = true

  fn rules(before: State, after: State, edit tx: saved_state.Tx) {
    // A new table won't compile until it's listed here.
    State { names, homes, households, invitations } = after

    is_own_name = names.all_changes(before.names, (id, _, _) => id == tx.user_id)
    tx.guard_rule("nobody can set someone else's name", is_own_name)

    by_organizer = households.all_changes(before.households, (id, old_row, _) => {
      old_row is none or before.organizes(tx.user_id, id)
    })

    kept_settings = tx.keeps_rule("only its organizer can change a household", by_organizer)
    proved require kept_settings

    // Whoever sets up a household makes its link, and whoever leaves it ends that.
    is_own_link = invitations.all_changes(before.invitations, (id, _, _) => {
      after.organizes(tx.user_id, id)
        or (before.lives_in(tx.user_id, id) and not homes.has(tx.user_id))
    })

    tx.guard_rule("only the organizer or a leaver can replace the link", is_own_link)

    is_fair_move = homes.all_changes(before.homes, (id, old_home, new_home) => {
      may_move(before, tx.user_id, id, old_home, new_home)
    })

    tx.guard_rule("only the organizer can remove or promote a housemate", is_fair_move)
  }

  fn invariants(before: State, after: State, edit checks: saved_state.Checks) {
    is_organized = after.homes.all_changes(before.homes, (_, old_home, new_home) => {
      has_one_organizer(after, old_home) and has_one_organizer(after, new_home)
    })

    checks.guard_rule("a household has one organizer, who lives in it", is_organized)
  }
}

// ## Housemates

// Whether `user_id` may change where `moved_id` lives, or their role there.
fn may_move(before: State, user_id: Str, moved_id: Str, old_home: Home?, new_home: Home?) -> Bool {
  if old_home is some(home) {
    return before.organizes(user_id, home.household_id)
      or (moved_id == user_id and new_home is none)
  }

  home = new_home else return true
  moved_id == user_id and not (home.is_organizer and before.households.has(home.household_id))
}

// A household that has been deleted has nobody in it at all.
fn has_one_organizer(db: State, home: Home?) -> Bool {
  id = home?.household_id else return true
  if not db.households.has(id) { return db.housemate_count(id) == 0 }
  db.homes.count_by(it => it.organized, id) == 1
}
