// The store's rules on households: who runs one, who gets in, and what leaving does.
part of state

fn check_households(before: State, after: State, edit tx: saved_state.Tx) {
  by_organizer = after.households.all_changes(before.households, (id, old_row, _) => {
    old_row is none or before.organizes(tx.user_id, id)
  })

  kept_settings = tx.keeps_rule("only its organizer can change a household", by_organizer)
  proved require kept_settings

  // Whoever sets up a household makes its link, and whoever leaves it ends that.
  is_own_link = after.invitations.all_changes(before.invitations, (id, _, _) => {
    after.organizes(tx.user_id, id)
      or (before.lives_in(tx.user_id, id) and not after.homes.has(tx.user_id))
  })

  kept_link = tx.keeps_rule("only the organizer or a leaver can replace the link", is_own_link)
  proved require kept_link

  is_own_news = after.news.all_changes(before.news, ((id, _), _, _) => {
    before.lives_in(tx.user_id, id) or after.lives_in(tx.user_id, id)
  })

  kept_news = tx.keeps_rule("only its own housemates can make a household's news", is_own_news)
  proved require kept_news
}

fn check_homes(before: State, after: State, edit tx: saved_state.Tx) {
  is_home_change_fair = after.homes.all_changes(before.homes, (id, old_home, new_home) => {
    may_change_home(before, tx.user_id, id, old_home, new_home)
  })

  kept_homes =
    tx.keeps_rule("only the organizer can remove or promote a housemate", is_home_change_fair)
  proved require kept_homes

  is_invited = after.homes.all_changes(before.homes, (id, old_home, new_home) => {
    household_id = new_home?.household_id else return true
    old_home?.household_id == household_id
      or (old_home is none and id == tx.user_id and may_enter(before, after, id, household_id))
  })

  kept_door = tx.keeps_rule("joining takes the household's current link", is_invited)
  proved require kept_door
}

fn check_leaving(before: State, after: State, edit tx: saved_state.Tx) {
  is_link_ended = after.homes.all_changes(before.homes, (_, old_home, new_home) => {
    id = old_home?.household_id else return true
    new_home?.household_id == id or after.link(id) is none or after.link(id) != before.link(id)
  })

  tx.guard_rule("a link ends when someone leaves", is_link_ended)

  are_nights_given_up = after.homes.all_changes(before.homes, (user_id, old_home, _) => {
    id = old_home?.household_id else return true
    after.lives_in(user_id, id) or not after.has_coming_night(id, user_id, tx.now)
  })

  tx.guard_rule("a leaver keeps no coming night", are_nights_given_up)

  are_meals_kept = after.homes.all_changes(before.homes, (user_id, old_home, _) => {
    id = old_home?.household_id else return true
    after.lives_in(user_id, id) or keeps_meals_so_far(before, after, id, tx.now)
  })

  kept_meals = tx.keeps_rule("leaving changes no dish or claim up to tonight", are_meals_kept)
  proved require kept_meals
}

fn check_household_invariants(before: State, after: State, edit checks: saved_state.Checks) {
  is_organized = after.homes.all_changes(before.homes, (_, old_home, new_home) => {
    has_one_organizer(after, old_home?.household_id)
      and has_one_organizer(after, new_home?.household_id)
  }) and after.households.all_changes(before.households, (id, _, _) => has_one_organizer(after, id))

  checks.guard_rule("a household has one organizer, who lives in it", is_organized)

  is_cleared = after.households.all_changes(before.households, (id, _, new_row) => {
    new_row is not none
      or (not after.invitations.has(id)
        and after.dinners.count_under(id) == 0
        and after.former_names.count_under(id) == 0
        and after.news.count_under(id) == 0)
  })

  checks.guard_rule("a deleted household leaves nothing behind", is_cleared)
}

// Whether `user_id` may change where `person_id` lives, or their role there.
fn may_change_home(
  before: State,
  user_id: Str,
  person_id: Str,
  old_home: Home?,
  new_home: Home?,
) -> Bool {
  if old_home is some(home) {
    return before.organizes(user_id, home.household_id)
      or (person_id == user_id and new_home is none)
  }

  home = new_home else return true
  person_id == user_id and not (home.is_organizer and before.households.has(home.household_id))
}

// Whether they're setting up that household, or have shown the code in its link.
fn may_enter(before: State, after: State, user_id: Str, household_id: Str) -> Bool {
  if not before.households.has(household_id) { return after.organizes(user_id, household_id) }
  shown = after.entry_codes.get(user_id) else return false
  shown.read(private_rows.read_as(user_id)) is some(code) and before.link(household_id) == code
}

fn State.link(self, household_id: Str) -> Text? {
  stored = try @invitations.get(household_id)
  stored.read(private_rows.read_as(stored.owner))
}

// A household that has been deleted has nobody in it at all.
fn has_one_organizer(db: State, household_id: Text?) -> Bool {
  id = household_id else return true
  if not db.households.has(id) { return db.housemate_count(id) == 0 }
  db.homes.count_by(it => it.organized, id) == 1
}

fn State.has_coming_night(self, household_id: Str, user_id: Str, now: Moment) -> Bool {
  today = @today(household_id, now) else return false
  @dinners.keys_in(:under(household_id)).any(((_, day)) => {
    day >= today and @dinner(household_id, day)?.cook_id == user_id
  })
}

// A household that's deleted has no today, and keeps nothing.
fn keeps_meals_so_far(before: State, after: State, household_id: Str, now: Moment) -> Bool {
  today = after.today(household_id, now) else return true
  after.dinners.all_changes(before.dinners, ((id, day), _, _) => {
    id != household_id or day > today or is_same_meal(before.dinner(id, day), after.dinner(id, day))
  })
}

// Whether a night makes and uses the same food, whoever its cook is.
fn is_same_meal(was: Dinner?, now: Dinner?) -> Bool {
  match (was, now) {
    (some(one), some(other)) => one.dish == other.dish
      and one.claims == other.claims
      and one.frozen_claims == other.frozen_claims
    (some(only), none) | (none, some(only)) =>
      only.dish is none and only.claims.is_empty() and only.frozen_claims.is_empty()
    (none, none) => true
  }
}
