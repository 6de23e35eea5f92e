import server/access_test { Customer }
import server/request_search
import server/scenarios { TestClient, anonymous, checkpoint }
import server/two_worlds
import ../share/dinner { Details, DishName }
import ./account
import ./dishes
import ./freezer
import ./helpers/dates { friday, march, monday, thursday, tuesday, wednesday }
import ./helpers/people { founder, home_of, id_of, joined, mailed_code, new_housemate, set_zone }
import ./helpers/planning {
  call_off, cook, editing, free, freeze_some, move_dinner, put_some_back, resize, take_some, use,
}
import ./helpers/reading { dish_on, seen_night }
import ./households
import ./housemates
import ./invitations
import ./main { play }
import ./nights
import ./reset

// This finds each export by itself, and fails if one household can see or change another's data.
test "each route keeps households apart" with scenarios {
  set_time_limit(5m)
  access_test.run(play, set_up_household, [
    :shared("/_calls/account/join"),
    :shared("/_calls/reset/*"),
    :shared("/_calls/households/zones"),
    :shared_input("/_calls/invitations/*", "code"),
  ])
}

// Each role may also use the calls of those above it. Any call that isn't listed, such as a new
// one, has to refuse everyone but the organizer.
const for_visitors = paths(["session", "sign_out", "account/join", "account/sign_in", "reset/*"])

const for_newcomers = paths([
  "account/*", "households/mine", "households/set_up", "households/zones", "housemates/list",
  "invitations/accept", "invitations/destination", "invitations/needs_another_name",
  "weeks/around", "weeks/my_short_dinners",
])

const for_housemates = paths([
  "claims/drop", "claims/set", "dishes/add", "dishes/call_off", "dishes/change", "freezer/*",
  "housemates/leave", "moves/*", "news/latest", "nights/assign", "nights/free", "nights/volunteer",
])

fn paths(names: [Str]) -> Text { names.map(name => Text("/_calls/{name}")).join(" ") }

// This is called for each of two households, on one server.
fn set_up_household(name: Str) -> Customer {
  signed_out = joined("old-{name}")
  expect signed_out.post("/_calls/sign_out", "").status() == 204
  host = founder(name)
  (leaver, evicted) = (new_housemate(host, "left-{name}"), new_housemate(host, "evicted-{name}"))
  _ = host.send(Server.invitations.destination(host.send(Server.invitations.code())))
  plan_some_dinners(host, DishName.of("{name} pie") else panic("that name is too long"))
  mate = new_housemate(host, "mate-{name}")
  for (lodger, date) in [(leaver, march(6)), (evicted, march(7))] {
    cook(lodger, date, "Toast")
    use(lodger, thursday, date, 1)
  }

  // These need the household's id, so the tests copy them, which is quicker than guessing.
  home = home_of(host)
  set_zone(host, "UTC")
  host.send(Server.housemates.make_organizer(home, id_of(host)))
  host.send(Server.invitations.replace_link(home))
  _ = host.send(Server.nights.repeat_cooks(home, march(15)))
  host.send(Server.housemates.remove(home, id_of(mate)))
  mate.send(Server.invitations.accept(host.send(Server.invitations.code())))
  mate.send(Server.housemates.leave(home))
  mate.send(Server.invitations.accept(host.send(Server.invitations.code())))

  changed = mate.post_call(Server.account.change_password("a-password", "a-password"))
  Customer {
    people: [copy host, mate.with_login(changed)],
    refused: [
      (signed_out, "/_calls/* except {for_visitors}"),
      (
        mate.with_login(changed),
        "/_calls/* except {for_visitors} {for_newcomers} {for_housemates}",
      ),
    ],
    leavers: [
      (copy leaver, leaver.new_call(Server.housemates.leave(home_of(leaver)))),
      (copy evicted, host.new_call(Server.housemates.remove(home_of(host), id_of(evicted)))),
    ],
  }
}

// These calls need arguments that agree, which the test can't make up, so it copies them. Each has
// a night of its own, so that repeating one doesn't spoil another.
fn plan_some_dinners(host: TestClient, dish_name: DishName) {
  // Only tonight's dish can be frozen, so it has enough for many repeats.
  cook(host, monday, dish_name, spare: 24)
  for date in [wednesday, thursday] { cook(host, date, dish_name, spare: 6) }
  resize(host, wednesday, 6)
  cook(host, tuesday, dish_name, spare: 6)
  for _ in 0..2 { call_off(host, tuesday) }

  for portions in [2, 0, 2, 2] { use(host, monday, thursday, portions) }
  for portions in [11, 1] { freeze_some(host, monday, portions) }
  put_some_back(host, monday, 1)
  take_some(host, monday, 1)
  for _ in 0..2 { use(host, monday, wednesday, 1, :frozen) }

  host.send(Server.nights.assign(home_of(host), seen_night(host, friday), id_of(host)))
  free(host, friday)

  cook(host, march(10), dish_name)
  move_dinner(host, march(10), march(11))
  move_dinner(host, march(11), march(10))

  // This leaves the host a short dinner to be alerted to.
  for date in [march(8), march(9)] { cook(host, date, dish_name, spare: 24) }
  use(host, march(8), march(9), 3)
  resize(host, march(8), 0)
}

// The mutations have to refuse whatever the store's rules would, and none of them may panic.
test "no request breaks a rule" (seed: request_search.Seed) with scenarios {
  set_time_limit(20m)
  request_search.run(play, seed, set_up_household)
}

// two_worlds can't make up these calls, so outsiders send them for it to copy. They name the same
// nights as the secrets do.
fn snoop(outsider: TestClient) {
  for date in [monday, tuesday] { cook(outsider, date, "Roast", spare: 24) }
  resize(outsider, monday, 24)
  for portions in [1, 0, 0, 1, 1] { use(outsider, monday, tuesday, portions) }
  for portions in [11, 1] { freeze_some(outsider, monday, portions) }
  put_some_back(outsider, monday, 1)
  take_some(outsider, monday, 1)
  for _ in 0..2 { use(outsider, monday, tuesday, 1, :frozen) }
  for _ in 0..2 { call_off(outsider, tuesday) }

  move_dinner(outsider, tuesday, friday)
  move_dinner(outsider, friday, tuesday)
  outsider.send(
    Server.nights.assign(home_of(outsider), seen_night(outsider, monday), id_of(outsider))
  )
  outsider.send(Server.nights.volunteer(home_of(outsider), wednesday))
  free(outsider, wednesday)
}

fn reset_a_password() {
  (_, since) = (joined("rex"), checkpoint())
  anonymous().send(Server.reset.send_link("rex@example.com"))
  anonymous().send(Server.reset.set_password(mailed_code("rex", since), "another-password"))
}

// This plays a scene twice, changing only a secret, and fails if any route then sends an outsider
// something different.
test "a stranger can't tell where a household is, even with its link" with scenarios {
  set_time_limit(20m)
  two_worlds.run(play, worlds => {
    (ann, mal) = (joined("Ann"), founder("Mal"))
    _ = worlds.secretly_either(
      owner: ann,
      outsiders: [mal, anonymous()],
      () => ann.post_call(Server.households.set_up("Elm Street", zone: "Europe/Oslo")),
      () => ann.post_call(Server.households.set_up("Elm Street", zone: "Europe/Rome")),
    )

    snoop(mal)
    reset_a_password()
  })
}

test "neither a stranger nor a former housemate can tell what's for dinner" with scenarios {
  set_time_limit(20m)
  two_worlds.run(play, worlds => {
    ann = founder("Ann")
    (bo, mal) = (new_housemate(ann, "Bo"), founder("Mal"))
    bo.send(Server.housemates.leave(home_of(bo)))
    bo.send(Server.households.set_up("Bo's flat"))
    ann.send(Server.nights.volunteer(home_of(ann), monday))
    _ = worlds.secretly_either(
      owner: ann,
      outsiders: [bo, mal, anonymous()],
      () => ann.post_call(Server.dishes.add(home_of(ann), monday, Details {
        name: "Roast",
        spare: 4,
      })),
      () => ann.post_call(Server.dishes.add(home_of(ann), monday, Details { name: "Toast" })),
    )

    for outsider in [bo, mal] { snoop(outsider) }
    reset_a_password()
  })
}

test "a stranger can't tell that a dinner is short" with scenarios {
  set_time_limit(20m)
  two_worlds.run(play, worlds => {
    (ann, mal) = (founder("Ann"), founder("Mal"))
    for date in [monday, tuesday] { cook(ann, date, "Roast", spare: 4) }
    use(ann, monday, tuesday, 3)
    was = dish_on(ann, monday).details
    _ = worlds.secretly_either(
      owner: ann,
      outsiders: [mal, anonymous()],
      () => ann.post_call(editing(ann, monday, Details { ..was, spare: 1 })),
      () => ann.post_call(editing(ann, monday, Details { ..was, spare: 5 })),
    )

    snoop(mal)
    reset_a_password()
  })
}

test "neither a stranger nor a former housemate can tell what's in the freezer" with scenarios {
  set_time_limit(20m)
  two_worlds.run(play, worlds => {
    ann = founder("Ann")
    (bo, mal) = (new_housemate(ann, "Bo"), founder("Mal"))
    bo.send(Server.housemates.leave(home_of(bo)))

    // Otherwise two_worlds would hand Bo the new link, and he'd rightly be let back in.
    bo.send(Server.households.set_up("Bo's flat"))
    cook(ann, monday, "Roast", spare: 4)
    dish_id = dish_on(ann, monday).id
    _ = worlds.secretly_either(
      owner: ann,
      outsiders: [bo, mal, anonymous()],
      () => ann.post_call(Server.freezer.freeze(home_of(ann), monday, dish_id, 1)),
      () => ann.post_call(Server.freezer.freeze(home_of(ann), monday, dish_id, 4)),
    )

    for outsider in [bo, mal] { snoop(outsider) }
    reset_a_password()
  })
}
