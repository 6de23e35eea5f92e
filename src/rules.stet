// These rules run after every change, whichever mutation made it, and nothing is saved if one is
// broken. Those with `proved require` are also proved for every mutation.
//
// Each subject's rules are in a file of its own. None of them uses share/pot.stet or
// share/plan.stet, so a slip in those can't get past them. Some of their functions are `pub` for
// the mutations' proofs, and main.stet's claim stops any code there from calling them.
part of state

pub State is saved_state.Stored {
  keeps_members = true
  keeps_jobs = true

  fn rules(before: State, after: State, edit tx: saved_state.Tx) {
    // A new table won't compile until it's listed here. An entry code only matters to `may_enter`.
    State {
      names: _,
      former_names: _,
      homes: _,
      households: _,
      invitations: _,
      entry_codes: _,
      news: _,
      dinners,
    } = after

    check_names(before, after, edit tx)
    check_households(before, after, edit tx)
    check_homes(before, after, edit tx)
    check_leaving(before, after, edit tx)
    check_dinners(before, after, edit tx)
    check_passed_nights(before, after, edit tx)
    check_freezer(before, after, edit tx)

    // A move is let off the next four rules, and no others. It makes no new claim, and changes
    // other cooks' dinners only so that they keep theirs.
    by_cook = dinners.all_changes(before.dinners, ((id, day), _, _) => {
      may_change_dinner(before, after, tx.user_id, id, day, tx.now)
    })

    are_claims_met = dinners.all_changes(before.dinners, ((id, day), _, _) => {
      new_claims_are_met(before, after, id, day)
    })

    are_frozen_claims_met = dinners.all_changes(before.dinners, ((id, day), _, _) => {
      new_frozen_claims_are_met(before, after, id, day)
    })

    do_dishes_stay = dinners.all_changes(before.dinners, ((id, day), _, _) => {
      not takes_a_dish(before, after, id, day)
    })

    // Finding a move reads the whole plan, so that's only done if one of the four needs it.
    is_moving = not (by_cook and are_claims_met and are_frozen_claims_met and do_dishes_stay)
      and moves_a_dinner(before, after, tx.user_id, tx.now)

    // This comes first, since its proofs aren't found if it follows the other three.
    kept_whole =
      tx.keeps_rule("a dish only changes nights with its whole dinner", do_dishes_stay or is_moving)
    proved require kept_whole

    kept_cooks = tx.keeps_rule(
      "a dinner is its cook's, though the organizer can say who that is",
      by_cook or is_moving,
    )
    proved require kept_cooks

    kept_claims = tx.keeps_rule(
      "a new claim is for portions that are cooked, still good and unclaimed",
      are_claims_met or is_moving,
    )
    proved require kept_claims

    kept_frozen_claims = tx.keeps_rule(
      "a new frozen claim is for portions that are frozen, in date and unclaimed",
      are_frozen_claims_met or is_moving,
    )
    proved require kept_frozen_claims
  }

  fn invariants(before: State, after: State, edit checks: saved_state.Checks) {
    check_household_invariants(before, after, edit checks)
  }
}

// ## Reading the rows

fn State.dinner(self, household_id: Str, day: Day) -> Dinner? {
  reader = private_rows.read_as(household_id)
  try @dinners.read((household_id, day), stored => copy stored.read(reader))
}

// This is for claims, since other modules' code has to ask access.stet for a dinner.
pub spec fn State.saved_dinner(self, household_id: Str, day: Day) -> Dinner? {
  @dinner(household_id, day)
}

fn State.dish(self, household_id: Str, day: Day) -> Dish? { (try @dinner(household_id, day)).dish }

fn State.today(self, household_id: Str, now: Moment) -> Day? {
  stored = try @households.get(household_id)
  stored.read(private_rows.read_as(household_id))?.today(now)
}

pub spec fn State.saved_today(self, household_id: Str, now: Moment) -> Day? {
  @today(household_id, now)
}
