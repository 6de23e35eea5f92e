// The store's rules on people's names.
part of state

fn check_names(before: State, after: State, edit tx: saved_state.Tx) {
  is_own_name = after.names.all_changes(before.names, (id, _, _) => id == tx.user_id)
  kept_names = tx.keeps_rule("nobody can set someone else's name", is_own_name)
  proved require kept_names

  // These aren't invariants, since a household may have been saved with two names alike.
  is_new_name_free = after.names.all_changes(before.names, (id, _, _) => not after.has_namesake(id))
  kept_renaming = tx.keeps_rule("nobody takes a housemate's name", is_new_name_free)
  proved require kept_renaming

  is_newcomer_distinct = after.homes.all_changes(before.homes, (id, old_home, new_home) => {
    household_id = new_home?.household_id else return true
    is_joining = old_home?.household_id != household_id and before.households.has(household_id)
    not (is_joining and after.has_namesake(id))
  })

  kept_joining = tx.keeps_rule("nobody joins under a housemate's name", is_newcomer_distinct)
  proved require kept_joining

  is_leaver_unseen = after.names.all_changes(before.names, (user_id, old_name, _) => {
    old_name is none
      or before.cooked_in(user_id).all(id => keeps_leavers_name(before, after, id, user_id))
  })
    and after.former_names.all_changes(before.former_names, ((id, user_id), _, new_name) => {
      if after.lives_in(user_id, id) { return new_name is none }
      keeps_leavers_name(before, after, id, user_id)
    })

  kept_former =
    tx.keeps_rule("a leaver's nights keep the name that they left with", is_leaver_unseen)
  proved require kept_former
}

fn State.has_namesake(self, user_id: Str) -> Bool {
  home = @homes.get(user_id) else return false
  @homes.all_with_key(it => it.household, home.household_id).keys().any(other_id => {
    other_id != user_id
      and unicode.name_key(@name_of(other_id)) == unicode.name_key(@name_of(user_id))
  })
}

fn keeps_leavers_name(before: State, after: State, household_id: Str, user_id: Str) -> Bool {
  not after.households.has(household_id)
    or after.lives_in(user_id, household_id)
    or after.cook_name(household_id, user_id) == before.cook_name(household_id, user_id)
}
