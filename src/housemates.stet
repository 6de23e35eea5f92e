// Who lives in a household, who organizes it, and leaving it.
import calls
import server/backend { Tx, User }
import ../share/days { Day }
import ../share/dinner { Dinner }
import ../share/plan { Plan, max_days_ahead }
import ./access { Housemate }
import ./invitations
import ./news
import ./state { Home, State }

pub data Person { key id: Text, name: Text, is_organizer: Bool, is_me: Bool }

pub fn people(db: State, me: Housemate) -> List<Person> {
  access.housemate_ids(db, me)
    .map(id => Person {
      id,
      name: db.name_of(id),
      is_organizer: db.organizes(id, me.household_id()),
      is_me: id == me.id,
    })
    .sorted_by(person => person.name.lower_ascii())
}

export query list(user: User, db: State) -> List<Person> {
  if not db.homes.has(user.id) { return [] }
  people(db, access.housemate(db, user.id))
}

// The caller becomes an ordinary housemate.
export mutation make_organizer(edit db: State, edit tx: Tx, household_id: Text, id: Text) {
  me = access.organizer(db, tx.user_id, household_id)
  access.check_lives_with(db, me, id)
  db.homes.put(me.id, Home { household_id: me.household_id(), is_organizer: false })
  db.homes.put(id, Home { household_id: me.household_id(), is_organizer: true })
  news.report(edit db, edit tx, me, "made {db.name_of(id)} the organizer")
}

export mutation remove(edit db: State, edit tx: Tx, household_id: Text, id: Text) {
  me = access.organizer(db, tx.user_id, household_id)
  access.check_lives_with(db, me, id)
  end_stay(edit db, edit tx, me, id)
}

// `deletes_plan` is whether the user was warned of that, and agreed to it.
export mutation leave(edit db: State, edit tx: Tx, household_id: Text, deletes_plan: Bool = false) {
  claim if succeeds {
    (old db).lives_in(tx.user_id, household_id)
      and if deletes_plan {
        not db.households.has(household_id)
      } else {
        identical(db.households, (old db).households)
      }
  }

  // It makes no claim for any dinner, which the store's rules need to know.
  claim if succeeds {
    every id: Text, day: Day {
      state.new_claims_are_met(old db, db, id, day)
        and state.new_frozen_claims_are_met(old db, db, id, day)
    }
  }

  me = access.acting_in(db, tx.user_id, household_id)
  if me.is_organizer and db.housemate_count(me.household_id()) == 1 {
    if not deletes_plan {
      fail calls.invalid(
        "You're now the last one here, so leaving would delete the plan. You haven't left."
      )
    }

    delete_household(edit db, me)
  } else {
    if deletes_plan {
      fail calls.invalid("You're no longer the last one here, so the plan stays. You haven't left.")
    }

    end_stay(edit db, edit tx, me, me.id)
  }
}

fn end_stay(edit db: State, edit tx: Tx, me: Housemate, leaver_id: Str) {
  if db.organizes(leaver_id, me.household_id()) {
    fail calls.invalid("Make someone else the organizer before you leave.")
  }

  today = access.household(db, me).today(tx.now)
  last_day = today + max_days_ahead
  plan = access.plan_around(db, me, today, last_day)
  prove db.saved_today(me.household_id(), tx.now) == today
  heir_id = access.organizer_id(db, me)
  handed_over = give_up_nights(edit db, me, plan, leaver_id, heir_id, today)
  db.remove_home(leaver_id)

  deed: Text = if leaver_id == me.id { "moved out" } else { "removed {db.name_of(leaver_id)}" }
  outcome: Text = if handed_over.is_empty() {
    "freed their nights"
  } else {
    (dates, heir) = (handed_over.map(days.in_full).join(" and "), db.name_of(heir_id))
    rest = if handed_over == [today] { "later" } else { "other" }
    "gave {dates} to {heir} and freed their {rest} nights"
  }

  after = access.plan_around(db, me, today, last_day)
  shorter = plan.effects(after, after.nights_from(today)).filter(effect => effect.is_loss())
  news.report(edit db, edit tx, me, "{deed}, which {outcome}", shorter)

  // Otherwise they could let themselves back in, with the link that they joined by.
  invitations.renew(edit db, edit tx, me)
}

// Frees a leaver's nights from today on, except those that go to `heir_id`, which it returns.
fn give_up_nights(
  edit db: State,
  me: Housemate,
  plan: Plan,
  leaver_id: Str,
  heir_id: Str,
  today: Day,
) -> List<Day> {
  proved require every day, planned in plan.dinners {
    identical(db.saved_dinner(me.household_id(), day), some(planned))
  }

  claim only_gives_up_nights(old db, db, me.household_id(), leaver_id, heir_id, today)

  nights = plan.nights_of(leaver_id, today)
  for day in nights {
    invariant only_gives_up_nights(old db, db, me.household_id(), leaver_id, heir_id, today)

    if outlasts_its_cook(plan.dinners[day], day, today) {
      db.put_dinner(me.household_id(), day, Dinner { ..plan.dinners[day], cook_id: heir_id })
    } else {
      db.dinners.remove((me.household_id(), day))
    }
  }

  nights.filter(day => outlasts_its_cook(plan.dinners[day], day, today)).sorted()
}

spec fn only_gives_up_nights(
  before: State,
  after: State,
  household_id: Str,
  leaver_id: Str,
  heir_id: Str,
  today: Day,
) -> Bool {
  every key: (Text, Day) {
    identical(after.dinners.row(key), before.dinners.row(key))
      or (key.0 == household_id
        and key.1 >= today
        and before.saved_dinner(key.0, key.1) is some(was)
        and was.cook_id == leaver_id
        and if outlasts_its_cook(was, key.1, today) {
          identical(after.saved_dinner(key.0, key.1), some(Dinner { ..was, cook_id: heir_id }))
        } else {
          after.dinners.row(key) is none
        })
  }
}

// Tonight's dinner may have been eaten already. A later one may have been cooked and frozen, if the
// household has since changed to a time zone further west.
fn outlasts_its_cook(planned: Dinner, day: Day, today: Day) -> Bool {
  if day > today { return planned.dish is some(dish) and dish.batch.frozen > 0 }
  planned.dish is not none or not planned.claims.is_empty() or not planned.frozen_claims.is_empty()
}

fn delete_household(edit db: State, me: Housemate) {
  db.remove_home(me.id)
  db.households.remove(me.household_id())
  db.invitations.remove(me.household_id())
  _ = db.dinners.remove_range(:under(me.household_id()))
  _ = db.news.remove_range(:under(me.household_id()))
  _ = db.former_names.remove_range(:under(me.household_id()))
}
