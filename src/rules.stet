// These rules run after every change, whichever mutation made it, and nothing is saved if one is
// broken. Those with `proved require` are also proved for every mutation.
part of state

pub State is saved_state.Stored {
  keeps_members = true
  keeps_jobs = true

  fn rules(before: State, after: State, edit tx: saved_state.Tx) {
    // A new table won't compile until it's listed here. An entry code only matters to `may_enter`.
    State { names, homes, households, dinners, former_names, news, invitations, entry_codes: _ } =
      after

    is_own_name = names.all_changes(before.names, (id, _, _) => id == tx.user_id)
    kept_names = tx.keeps_rule("nobody can set someone else's name", is_own_name)
    proved require kept_names

    // These aren't invariants, since a household may have been saved with two names alike.
    is_new_name_free = names.all_changes(before.names, (id, _, _) => not after.has_namesake(id))
    kept_renaming = tx.keeps_rule("nobody takes a housemate's name", is_new_name_free)
    proved require kept_renaming

    is_newcomer_distinct = homes.all_changes(before.homes, (id, old_home, new_home) => {
      household_id = new_home?.household_id else return true
      is_joining = old_home?.household_id != household_id and before.households.has(household_id)
      not (is_joining and after.has_namesake(id))
    })

    kept_joining = tx.keeps_rule("nobody joins under a housemate's name", is_newcomer_distinct)
    proved require kept_joining

    is_leaver_unseen = names.all_changes(before.names, (user_id, old_name, _) => {
      old_name is none
        or before.cooked_in(user_id).all(id => keeps_leavers_name(before, after, id, user_id))
    })
      and former_names.all_changes(before.former_names, ((id, user_id), _, new_name) => {
        if after.lives_in(user_id, id) { return new_name is none }
        keeps_leavers_name(before, after, id, user_id)
      })

    kept_former =
      tx.keeps_rule("a leaver's nights keep the name that they left with", is_leaver_unseen)
    proved require kept_former

    by_organizer = households.all_changes(before.households, (id, old_row, _) => {
      old_row is none or before.organizes(tx.user_id, id)
    })

    kept_settings = tx.keeps_rule("only its organizer can change a household", by_organizer)
    proved require kept_settings

    // Whoever sets up a household makes its link, and whoever leaves it ends that.
    is_own_link = invitations.all_changes(before.invitations, (id, _, _) => {
      after.organizes(tx.user_id, id)
        or (before.lives_in(tx.user_id, id) and not homes.has(tx.user_id))
    })

    kept_link = tx.keeps_rule("only the organizer or a leaver can replace the link", is_own_link)
    proved require kept_link

    is_home_change_fair = homes.all_changes(before.homes, (id, old_home, new_home) => {
      may_change_home(before, tx.user_id, id, old_home, new_home)
    })

    kept_homes =
      tx.keeps_rule("only the organizer can remove or promote a housemate", is_home_change_fair)
    proved require kept_homes

    is_invited = homes.all_changes(before.homes, (id, old_home, new_home) => {
      household_id = new_home?.household_id else return true
      old_home?.household_id == household_id
        or (old_home is none and id == tx.user_id and may_enter(before, after, id, household_id))
    })

    kept_door = tx.keeps_rule("joining takes the household's current link", is_invited)
    proved require kept_door

    is_link_ended = homes.all_changes(before.homes, (_, old_home, new_home) => {
      id = old_home?.household_id else return true
      new_home?.household_id == id or after.link(id) is none or after.link(id) != before.link(id)
    })

    tx.guard_rule("a link ends when someone leaves", is_link_ended)

    is_own_news = news.all_changes(before.news, ((id, _), _, _) => {
      before.lives_in(tx.user_id, id) or after.lives_in(tx.user_id, id)
    })

    kept_news = tx.keeps_rule("only its own housemates can make a household's news", is_own_news)
    proved require kept_news

    by_housemate = dinners.all_changes(before.dinners, ((id, _), _, new_row) => {
      before.lives_in(tx.user_id, id) and (new_row is none or new_row?.owner == id)
    })

    kept_apart = tx.keeps_rule("only its own housemates can change a plan", by_housemate)
    proved require kept_apart

    by_cook = dinners.all_changes(before.dinners, ((id, day), _, _) => {
      may_change(before, tx.user_id, id, before.dinner(id, day), after.dinner(id, day))
        or stands_in_for_cook(before, after, tx.user_id, id, day, tx.now)
        or only_changes_batch(before.dinner(id, day), after.dinner(id, day))
    })

    are_claims_met = dinners.all_changes(before.dinners, ((id, day), _, _) => {
      new_claims_are_met(before, after, id, day)
    })

    are_frozen_claims_met = dinners.all_changes(before.dinners, ((id, day), _, _) => {
      new_frozen_claims_are_met(before, after, id, day)
    })

    do_dishes_stay = dinners.all_changes(before.dinners, ((id, day), _, _) => {
      not takes_a_dish(before, after, id, day)
    })

    // Only a move is let off those four. It makes no new claim, and changes other cooks' dinners
    // only so that they keep theirs. Finding one reads the whole plan, so that's done last.
    is_moving = not (by_cook and are_claims_met and are_frozen_claims_met and do_dishes_stay)
      and moves_a_dinner(before, after, tx.user_id, tx.now)

    kept_whole =
      tx.keeps_rule("a dish only changes nights with its whole dinner", do_dishes_stay or is_moving)
    proved require kept_whole

    kept_cooks = tx.keeps_rule(
      "a dinner is its cook's, though the organizer can say who that is",
      by_cook or is_moving,
    )
    proved require kept_cooks

    is_cook_at_home = dinners.all_changes(before.dinners, ((id, day), _, _) => {
      cook_id = after.dinner(id, day)?.cook_id else return true
      before.dinner(id, day)?.cook_id == cook_id or after.lives_in(cook_id, id)
    })

    kept_at_home = tx.keeps_rule("a night only goes to a housemate", is_cook_at_home)
    proved require kept_at_home

    are_nights_given_up = homes.all_changes(before.homes, (user_id, old_home, _) => {
      id = old_home?.household_id else return true
      after.lives_in(user_id, id) or not after.has_coming_night(id, user_id, tx.now)
    })

    tx.guard_rule("a leaver keeps no coming night", are_nights_given_up)

    are_meals_kept = homes.all_changes(before.homes, (user_id, old_home, _) => {
      id = old_home?.household_id else return true
      after.lives_in(user_id, id) or keeps_meals_so_far(before, after, id, tx.now)
    })

    kept_meals = tx.keeps_rule("leaving changes no dish or claim up to tonight", are_meals_kept)
    proved require kept_meals

    is_past_kept = dinners.all_changes(
      before.dinners,
      ((id, day), _, _) => keeps_past(before, after, id, day, tx.now),
    )
    kept_past = tx.keeps_rule(
      "a night that has passed keeps its cook, its claims and its portions",
      is_past_kept,
    )
    proved require kept_past

    is_turn_kept = dinners.all_changes(before.dinners, ((id, day), _, _) => {
      only_past_misses(before, after, id, day, tx.now)
        and only_past_misses_batch(before, after, id, day, tx.now)
    })

    kept_turn = tx.keeps_rule("a dinner keeps its turn until it has passed", is_turn_kept)
    proved require kept_turn

    is_past_closed = households.all_changes(before.households, (id, _, _) => {
      reopens_no_dinner(before, after, id, tx.now)
    })

    kept_closed = tx.keeps_rule("a new time zone brings back no dinner", is_past_closed)
    proved require kept_closed

    kept_claims = tx.keeps_rule(
      "a new claim is for portions that are cooked, still good and unclaimed",
      are_claims_met or is_moving,
    )
    proved require kept_claims

    kept_frozen_claims = tx.keeps_rule(
      "a new frozen claim is for portions that are frozen, in date and unclaimed",
      are_frozen_claims_met or is_moving,
    )
    proved require kept_frozen_claims

    are_batches_kept = dinners.all_changes(before.dinners, ((id, day), _, _) => {
      keeps_frozen_dish(before, after, id, day)
    })

    kept_batches = tx.keeps_rule("a dish that has frozen portions stays", are_batches_kept)
    proved require kept_batches

    is_in_time = dinners.all_changes(before.dinners, ((id, day), _, _) => {
      batch_changes_in_time(before, after, id, day, tx.now)
    })

    kept_dates = tx.keeps_rule("a batch only changes while its portions are good", is_in_time)
    proved require kept_dates

    are_gone = dinners.all_changes(before.dinners, ((id, day), _, _) => {
      not households.has(id) or after.batch(id, day).taken_out >= before.batch(id, day).taken_out
    })

    kept_out = tx.keeps_rule("portions are taken out for good", are_gone)
    proved require kept_out

    is_harmless = dinners.all_changes(before.dinners, ((id, day), _, _) => {
      freezer_robs_no_dinner(before, after, id, day)
    })

    kept_portions =
      tx.keeps_rule("freezing and putting back take no portion from a dinner", is_harmless)
    proved require kept_portions
  }

  fn invariants(before: State, after: State, edit checks: saved_state.Checks) {
    is_organized = after.homes.all_changes(before.homes, (_, old_home, new_home) => {
      has_one_organizer(after, old_home?.household_id)
        and has_one_organizer(after, new_home?.household_id)
    })
      and after.households.all_changes(
        before.households,
        (id, _, _) => has_one_organizer(after, id),
      )

    checks.guard_rule("a household has one organizer, who lives in it", is_organized)

    is_cleared = after.households.all_changes(before.households, (id, _, new_row) => {
      new_row is not none
        or (not after.invitations.has(id)
          and after.dinners.count_under(id) == 0
          and after.former_names.count_under(id) == 0
          and after.news.count_under(id) == 0)
    })

    checks.guard_rule("a deleted household leaves nothing behind", is_cleared)
  }
}

// ## Housemates

// Whether `user_id` may change where `person_id` lives, or their role there.
fn may_change_home(
  before: State,
  user_id: Str,
  person_id: Str,
  old_home: Home?,
  new_home: Home?,
) -> Bool {
  if old_home is some(home) {
    return before.organizes(user_id, home.household_id)
      or (person_id == user_id and new_home is none)
  }

  home = new_home else return true
  person_id == user_id and not (home.is_organizer and before.households.has(home.household_id))
}

// Whether they're setting up that household, or have shown the code in its link.
fn may_enter(before: State, after: State, user_id: Str, household_id: Str) -> Bool {
  if not before.households.has(household_id) { return after.organizes(user_id, household_id) }
  shown = after.entry_codes.get(user_id) else return false
  shown.read(private_rows.read_as(user_id)) is some(code) and before.link(household_id) == code
}

fn State.has_namesake(self, user_id: Str) -> Bool {
  home = @homes.get(user_id) else return false
  @homes.all_with_key(it => it.household, home.household_id).keys().any(other_id => {
    other_id != user_id
      and unicode.name_key(@name_of(other_id)) == unicode.name_key(@name_of(user_id))
  })
}

fn keeps_leavers_name(before: State, after: State, household_id: Str, user_id: Str) -> Bool {
  not after.households.has(household_id)
    or after.lives_in(user_id, household_id)
    or after.cook_name(household_id, user_id) == before.cook_name(household_id, user_id)
}

fn State.link(self, household_id: Str) -> Text? {
  stored = try @invitations.get(household_id)
  stored.read(private_rows.read_as(stored.owner))
}

// A household that has been deleted has nobody in it at all.
fn has_one_organizer(db: State, household_id: Text?) -> Bool {
  id = household_id else return true
  if not db.households.has(id) { return db.housemate_count(id) == 0 }
  db.homes.count_by(it => it.organized, id) == 1
}

// ## Dinners

fn State.dinner(self, household_id: Str, day: Day) -> Dinner? {
  stored = try @dinners.get((household_id, day))
  stored.read(private_rows.read_as(household_id))
}

// This is for claims, since other modules' code has to ask access.stet for a dinner.
pub spec fn State.saved_dinner(self, household_id: Str, day: Day) -> Dinner? {
  @dinner(household_id, day)
}

fn State.dish(self, household_id: Str, day: Day) -> Dish? { (try @dinner(household_id, day)).dish }

fn may_change(before: State, user_id: Str, household_id: Str, was: Dinner?, now: Dinner?) -> Bool {
  if was?.cook_id == user_id or (was is none and now?.cook_id == user_id) { return true }
  if not before.organizes(user_id, household_id) { return false }
  changed = now else return true
  changed == Dinner { ..(was else Dinner { cook_id: "" }), cook_id: changed.cook_id }
}

// The organizer may correct a passed dish whose cook no longer lives here. `keeps_past` holds them
// to the limits that its cook had.
fn stands_in_for_cook(
  before: State,
  after: State,
  user_id: Str,
  household_id: Str,
  day: Day,
  now: Moment,
) -> Bool {
  cook_id = before.dinner(household_id, day)?.cook_id else return false
  today = after.today(household_id, now) else return false
  day < today
    and before.organizes(user_id, household_id)
    and not before.lives_in(cook_id, household_id)
}

fn State.today(self, household_id: Str, now: Moment) -> Day? {
  stored = try @households.get(household_id)
  stored.read(private_rows.read_as(household_id))?.today(now)
}

pub spec fn State.saved_today(self, household_id: Str, now: Moment) -> Day? {
  @today(household_id, now)
}

fn State.has_coming_night(self, household_id: Str, user_id: Str, now: Moment) -> Bool {
  today = @today(household_id, now) else return false
  @dinners.keys_in(:under(household_id)).any(((_, day)) => {
    day >= today and @dinner(household_id, day)?.cook_id == user_id
  })
}

// A household that's deleted has no today, and keeps nothing.
fn keeps_meals_so_far(before: State, after: State, household_id: Str, now: Moment) -> Bool {
  today = after.today(household_id, now) else return true
  after.dinners.all_changes(before.dinners, ((id, day), _, _) => {
    id != household_id or day > today or is_same_meal(before.dinner(id, day), after.dinner(id, day))
  })
}

// Whether a night makes and uses the same food, whoever its cook is.
fn is_same_meal(was: Dinner?, now: Dinner?) -> Bool {
  match (was, now) {
    (some(one), some(other)) => one.dish == other.dish
      and one.claims == other.claims
      and one.frozen_claims == other.frozen_claims
    (some(only), none) | (none, some(only)) =>
      only.dish is none and only.claims.is_empty() and only.frozen_claims.is_empty()
    (none, none) => true
  }
}

fn reopens_no_dinner(before: State, after: State, household_id: Str, now: Moment) -> Bool {
  old_today = before.today(household_id, now) else return true
  new_today = after.today(household_id, now) else return true
  every day in new_today..old_today { before.dinner(household_id, day) is none }
}

fn keeps_past(before: State, after: State, household_id: Str, day: Day, now: Moment) -> Bool {
  // A household that's deleted takes its past with it.
  if not after.households.has(household_id) { return true }
  today = after.today(household_id, now) else return false
  day >= today or keeps_dinner(before, after, household_id, day, today)
}

// This is `pub` for the proof in dishes.stet.
pub fn keeps_dinner(before: State, after: State, household_id: Str, day: Day, today: Day) -> Bool {
  was = before.dinner(household_id, day) else return false
  changed = after.dinner(household_id, day) else return false
  changed.cook_id == was.cook_id
    and changed.claims == was.claims
    and changed.frozen_claims == was.frozen_claims
    and changed.dish?.id == was.dish?.id
    and every to in day + 1..=day + 7 {
      to >= today or after.eaten(household_id, day, to) == before.eaten(household_id, day, to)
    }
    and (changed.dish?.batch == was.dish?.batch
      or keeps_thawed(before, after, household_id, day, today))
}

fn only_past_misses(before: State, after: State, household_id: Str, day: Day, now: Moment) -> Bool {
  dish = after.dish(household_id, day) else return true
  was = before.dish(household_id, day)
  if was == dish { return true }
  today = after.today(household_id, now) else return false

  // If the clock has been set back, changing a batch leaves an open night's record as it was.
  is_unedited = was?.id == dish.id and was?.details == dish.details
  every age in 1..=7 {
    day + age < today
      or dish.missed_at(age) == 0
      or (is_unedited and was?.missed_at(age) == dish.missed_at(age))
  }
}

// ## Claims
// These don't use share/pot.stet or share/plan.stet, so a slip in those can't get past them. Some
// are `pub` for the mutations' proofs, and main.stet's claim stops any code there from calling
// them.

pub fn new_claims_are_met(before: State, after: State, household_id: Str, to: Day) -> Bool {
  changed = after.dinner(household_id, to) else return true
  every from, held in changed.claims {
    held.portions <= before.wanted(household_id, from, to, held.dish_id)
      or after.can_feed(household_id, from, to, held.dish_id)
      or stays_lost(
        held,
        before.dinner(household_id, to)?.claims.get(from),
        after.dish(household_id, from),
      )
  }
}

// A claim that was displaced comes back to the top when the one above it is dropped. It's no new
// claim, so long as it isn't on the night's dish.
fn stays_lost(held: Claim, was: Claim?, cooked: Dish?) -> Bool {
  Claim { dish_id, dish_name, portions, .. } = held
  cooked?.id != dish_id
    and was is some(above)
    and above.displaced.has(LostClaim { dish_id, dish_name, portions })
}

// Whether the dish is good on `to`, and has enough for every dinner that it's good for.
pub fn State.can_feed(self, household_id: Str, from: Day, to: Day, dish_id: Str) -> Bool {
  dish = @dish(household_id, from) else return false
  last_day = from + dish.details.keeps
  dish.id == dish_id
    and from < to <= last_day
    and dish.missed_at(to - from) == 0
    and @owed_through(household_id, from, last_day, dish_id) <= in_fridge(dish)
}

fn in_fridge(dish: Dish) -> Int { dish.details.spare - dish.batch.frozen }

// How many of a dish's fresh portions go to the dinner on `to`.
pub fn State.eaten(self, household_id: Str, from: Day, to: Day) -> Int {
  dish = @dish(household_id, from) else return 0
  if to > from + dish.details.keeps { return 0 }
  left = max(0, in_fridge(dish) - @owed_through(household_id, from, to - 1, dish.id))
  min(left, @owed(household_id, from, to, dish.id))
}

fn State.owed_through(self, household_id: Str, from: Day, last_day: Day, dish_id: Str) -> Int {
  require last_day - from <= 7
  claim result == @demand(household_id, from, last_day, dish_id)

  var total = 0
  for to in from + 1..last_day + 1 {
    invariant total == @demand(household_id, from, to - 1, dish_id)

    total += @owed(household_id, from, to, dish_id)
  }

  total
}

// The same sum, in the form that proofs use.
pub spec fn State.demand(self, household_id: Str, from: Day, last_day: Day, dish_id: Str) -> Int {
  [1, 2, 3, 4, 5, 6, 7].sum(age => if from + age <= last_day {
    @owed(household_id, from, from + age, dish_id)
  } else {
    0
  })
}

pub fn State.owed(self, household_id: Str, from: Day, to: Day, dish_id: Str) -> Int {
  missed = @dish(household_id, from)?.missed_at(to - from) else 0
  max(0, @wanted(household_id, from, to, dish_id) - missed)
}

pub fn State.wanted(self, household_id: Str, from: Day, to: Day, dish_id: Str) -> Int {
  eater = @dinner(household_id, to) else return 0
  held = eater.claims.get(from) else return 0
  if held.dish_id == dish_id { held.portions } else { 0 }
}
