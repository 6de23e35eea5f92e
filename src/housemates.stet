// Who lives in a household, who organizes it, and moving out.
import calls
import server/backend { Tx, User }
import ./access { Housemate }
import ./invitations
import ./news
import ./state { Home, State }
import ../share/days

pub data Person { key id: Text, name: Text, is_organizer: Bool, is_me: Bool }

pub fn people(db: State, me: Housemate) -> List<Person> {
  access.housemate_ids(db, me)
    .map(id => Person {
      id,
      name: db.name_of(id),
      is_organizer: db.organizes(id, me.household_id()),
      is_me: id == me.id,
    })
    .sorted_by(person => person.name.lower_ascii())
}

export query list(user: User, db: State) -> List<Person> {
  people(db, access.housemate(db, user.id))
}

// The caller becomes an ordinary housemate.
export mutation make_organizer(edit db: State, edit tx: Tx, id: Text) {
  me = access.organizer(db, tx.user_id)
  access.check_lives_with(db, me, id)
  db.homes.put(me.id, Home { household_id: me.household_id(), is_organizer: false })
  db.homes.put(id, Home { household_id: me.household_id(), is_organizer: true })
  news.report(edit db, edit tx, me, "made {db.name_of(id)} the organizer")
}

export mutation remove(edit db: State, edit tx: Tx, id: Text) {
  me = access.organizer(db, tx.user_id)
  access.check_lives_with(db, me, id)
  move_out(edit db, edit tx, me, id)
}

export mutation leave(edit db: State, edit tx: Tx) {
  me = access.housemate(db, tx.user_id)
  if me.is_organizer and db.housemate_count(me.household_id()) == 1 {
    delete_household(edit db, me)
  } else {
    move_out(edit db, edit tx, me, me.id)
  }
}

fn move_out(edit db: State, edit tx: Tx, me: Housemate, leaver_id: Str) {
  if db.organizes(leaver_id, me.household_id()) {
    fail calls.invalid("Make someone else the organizer before you leave.")
  }

  today = access.household(db, me).today(tx.now)
  plan = access.plan_around(db, me, today, today + access.max_days_ahead)
  prove db.saved_today(me.household_id(), tx.now) == today
  for day in plan.nights_of(leaver_id, today) {
    invariant every key: (Text, days.Day) {
      identical(db.dinners.row(key), (old db).dinners.row(key))
        or (key.0 == me.household_id()
          and key.1 >= today
          and db.dinners.row(key) is none
          and plan.dinners.get(key.1)?.cook_id == leaver_id)
    }

    db.dinners.remove((me.household_id(), day))
  }

  db.remove_home(leaver_id)
  deed: Text = if leaver_id == me.id { "moved out" } else { "removed {db.name_of(leaver_id)}" }
  news.report(edit db, edit tx, me, "{deed}, which freed their nights")

  // Otherwise they could let themselves back in, with the link that they joined by.
  invitations.renew(edit db, edit tx, me)
}

fn delete_household(edit db: State, me: Housemate) {
  db.remove_home(me.id)
  db.households.remove(me.household_id())
  db.invitations.remove(me.household_id())
  _ = db.dinners.remove_range(:under(me.household_id()))
  _ = db.news.remove_range(:under(me.household_id()))
}
