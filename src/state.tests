// These tests break each of the store's rules on purpose. The mutations never do, so nothing else
// would notice if a rule were weakened or removed.

import ../share/dinner { Details, Kind }
import ../share/pot { Portions }

const stew = Dish { id: "stew", details: Details { name: "Stew", spare: 3, keeps: 2 } }
const greeting = NewsItem { at: Moment.epoch(), headline: "Hello.", consequences: [] }
const housemate = Home { household_id: "elm", is_organizer: false }
const organizer = Home { household_id: "elm", is_organizer: true }

// Ann organizes Elm, where Bo and Cy live too, and Mal organizes Oak. Ann's stew on day 3 leaves 3
// portions, and Bo claims 2 for day 5.
fn two_households() -> State {
  var db = State {}
  for id in ["elm", "oak"] {
    db.households.put(id, Private(id, Household { name: "Home", zone: "UTC" }))
    db.invitations.put(id, Private(id, Text("{id} code")))
  }

  for id in ["ann", "bo", "cy", "mal", "zed"] { db.names.put(id, id) }
  db.homes.put("ann", organizer)
  db.homes.put("bo", housemate)
  db.homes.put("cy", housemate)
  db.homes.put("mal", Home { household_id: "oak", is_organizer: true })
  for day in [-1, 1] { db.put_dinner("elm", day, Dinner { cook_id: "bo" }) }
  db.put_dinner("elm", -2, Dinner { cook_id: "zed" })
  db.put_dinner("elm", 3, Dinner { cook_id: "ann", dish: stew })
  db.put_dinner("elm", 5, claiming_stew("bo", 2))
  db.former_names.put(("elm", "mal"), "Malcolm")
  db.news.put(("elm", "0"), Private("elm", greeting))
  db
}

fn claiming_stew(cook_id: Str, portions: Portions, dish_id: Str = "stew") -> Dinner {
  var planned = Dinner { cook_id }
  planned.claims[3] = [Claim { dish_id, dish_name: "Stew", portions }]
  planned
}

// Returns those whom the rules let make this edit. Zed has left Elm, and has no household.
fn allowed(
  today: Day = 0,
  before: State = two_households(),
  make_edit: fn(edit State),
) -> List<Text> {
  people: List<Text> = ["ann", "bo", "cy", "mal", "zed"]
  people.filter(user_id => {
    var after = copy before, tx = saved_state.fake_tx(user_id, days.date(today).start_of_day(), 0)
    make_edit(edit after)
    saved_state.run_rules(before, after, edit tx)
    tx.broken_rule is none
  })
}

fn join(edit db: State, user_id: Str, code: Text) {
  db.homes.put(user_id, housemate)
  db.entry_codes.put(user_id, Private(user_id, code))
}

fn leave(edit db: State, user_id: Str) {
  db.remove_home(user_id)
  db.invitations.put("elm", Private("elm", Text("new code")))
}

test "nobody can set someone else's name" {
  expect allowed(db => db.names.put("bo", "Bob")) == ["bo"]
}

test "nobody takes a housemate's name" {
  expect allowed(db => db.names.put("cy", " BO ")).is_empty()
  expect allowed(db => db.names.put("cy", each("CY", "mal", "zed"))) == ["cy"]
}

test "nobody joins under a housemate's name" {
  var before = two_households()
  before.names.put("zed", "Bo ")
  expect allowed(0, before, db => join(edit db, "zed", "elm code")).is_empty()
  expect ["zed"] == allowed(0, before, db => {
    join(edit db, "zed", "elm code")
    db.names.put("zed", "Bo K")
  })
}

test "a leaver's nights keep the name that they left with" {
  expect allowed(db => db.names.put("zed", "Zeb")).is_empty()
  cook_id = each("zed", "bo")
  expect allowed(db => db.former_names.put(("elm", cook_id), "Zeb")).is_empty()
  expect ["zed"] == allowed(db => {
    db.former_names.put(("elm", "zed"), "zed")
    db.names.put("zed", "Zeb")
  })
}

test "a household that was saved with two names alike goes on working" {
  var before = two_households()
  for id in ["bo", "cy"] { before.names.put(id, "Sam") }
  sam = each("bo", "cy")
  expect allowed(0, before, db => db.names.put(sam, "Sam K")) == [sam]
  expect allowed(0, before, db => db.put_dinner("elm", 0, Dinner { cook_id: sam })) == ["ann", sam]
  expect allowed(0, before, db => join(edit db, "zed", "elm code")) == ["zed"]
  expect allowed(6, before, db => leave(edit db, sam)) == ["ann", sam]
  expect ["ann"] == allowed(0, before, db => {
    db.homes.put("ann", housemate)
    db.homes.put(sam, organizer)
  })
}

test "only its organizer can change a household" {
  renamed = Private("elm", Household { name: "Ours", zone: "UTC" })
  expect allowed(db => db.households.put("elm", renamed)) == ["ann"]
}

test "only the organizer can remove or promote a housemate" {
  expect allowed(db => leave(edit db, "cy")) == ["ann", "cy"]
  expect allowed(db => join(edit db, "zed", "elm code")) == ["zed"]
  expect ["ann"] == allowed(db => {
    db.homes.put("ann", housemate)
    db.homes.put("bo", organizer)
  })
}

test "joining takes the household's current link" {
  expect allowed(db => db.homes.put("zed", housemate)).is_empty()
  expect allowed(db => join(edit db, "zed", each("old code", "oak code", ""))).is_empty()

  // A mutation can copy the link's row without knowing what's in it.
  expect [] == allowed(db => {
    db.homes.put("zed", housemate)
    db.entry_codes.put("zed", db.invitations.get("elm") else panic("Elm has a link"))
  })
}

test "an organizer can't put a housemate in another household, even with its link" {
  expect [] == allowed(db => {
    db.homes.put("cy", Home { household_id: "oak", is_organizer: false })
    db.entry_codes.put("cy", Private("cy", Text("oak code")))
    db.invitations.put("elm", Private("elm", Text("new code")))
  })
}

test "a link ends when someone leaves" { expect allowed(db => db.remove_home("cy")).is_empty() }

test "a household has one organizer, who lives in it" {
  expect allowed(6, db => leave(edit db, "ann")).is_empty()
  expect allowed(db => db.homes.put("bo", organizer)).is_empty()

  empty = Private("ash", Household { name: "Home", zone: "UTC" })
  expect allowed(db => db.households.put("ash", empty)).is_empty()
}

// Deletes Elm's rows from every table but one.
fn delete_elm(edit db: State, forgotten: Str) {
  db.households.remove("elm")
  if forgotten != "homes" {
    for id in ["ann", "bo", "cy"] { db.remove_home(id) }
  }

  if forgotten != "invitations" { db.invitations.remove("elm") }
  if forgotten != "dinners" { _ = db.dinners.remove_range(:under("elm")) }
  if forgotten != "former_names" { _ = db.former_names.remove_range(:under("elm")) }
  if forgotten != "news" { _ = db.news.remove_range(:under("elm")) }
}

test "a deleted household leaves nothing behind" {
  expect allowed(db => delete_elm(edit db, "nothing")) == ["ann"]
  forgotten = each("homes", "invitations", "dinners", "former_names", "news")
  expect allowed(db => delete_elm(edit db, forgotten)).is_empty()
}

test "a night only goes to a housemate" {
  expect allowed(db => db.put_dinner("elm", 1, Dinner { cook_id: each("mal", "zed") })).is_empty()
}

test "a leaver keeps no coming night" {
  expect allowed(5, db => leave(edit db, "bo")).is_empty()
  expect allowed(6, db => leave(edit db, "bo")) == ["ann", "bo"]
  expect allowed(-400, db => leave(edit db, "bo")).is_empty()
}

test "leaving changes no dish or claim up to tonight" {
  var before = two_households()
  tonight = each(claiming_stew("bo", 2), Dinner { cook_id: "bo", dish: stew })
  before.put_dinner("elm", 5, tonight)
  expect [] == allowed(5, before, db => {
    leave(edit db, "bo")
    db.dinners.remove(("elm", 5))
  })

  expect [] == allowed(5, before, db => {
    leave(edit db, "bo")
    db.put_dinner("elm", 5, Dinner { cook_id: "ann" })
  })

  expect ["ann", "bo"] == allowed(5, before, db => {
    leave(edit db, "bo")
    db.put_dinner("elm", 5, Dinner { ..tonight, cook_id: "ann" })
  })
}

test "a housemate who isn't leaving can't replace the link" {
  expect allowed(db => db.invitations.put("elm", Private("elm", Text("code")))) == ["ann"]
}

test "only its own housemates can change a plan" {
  expect allowed(db => db.put_dinner("elm", -2, Dinner { cook_id: "zed", dish: stew })).is_empty()
  expect not allowed(db => db.put_dinner("elm", 9, Dinner { cook_id: "mal" })).has("mal")
  expect allowed(db => db.dinners.put(("elm", 9), Private("oak", Dinner { cook_id: "ann" })))
    .is_empty()
}

test "a dinner is its cook's, though the organizer can say who that is" {
  expect allowed(db => db.put_dinner("elm", 1, Dinner { cook_id: "bo", dish: stew })) == ["bo"]
  expect allowed(db => db.put_dinner("elm", 1, Dinner { cook_id: "cy" })) == ["ann", "bo"]
  expect allowed(db => db.dinners.remove(("elm", 1))) == ["ann", "bo"]
  expect allowed(db => db.put_dinner("elm", 0, Dinner { cook_id: "cy" })) == ["ann", "cy"]
}

test "the organizer corrects a dish only if it has passed, and its cook no longer lives here" {
  var before = two_households()
  cook_id = each("bo", "mal", "zed")
  before.put_dinner("elm", 3, Dinner { cook_id, dish: stew })
  less = Dinner { cook_id, dish: Dish { ..stew, details: Details { ..stew.details, spare: 1 } } }
  (on_the_night, afterward) = (
    allowed(3, before, db => db.put_dinner("elm", 3, less)),
    allowed(4, before, db => db.put_dinner("elm", 3, less)),
  )

  if cook_id == "bo" {
    expect on_the_night == ["bo"] and afterward == ["bo"]
  } else {
    expect on_the_night.is_empty() and afterward == ["ann"]
  }

  expect allowed(6, before, db => db.put_dinner("elm", 3, less)).is_empty()
  for too_much in [Dinner { ..less, cook_id: "ann" }, Dinner { cook_id }] {
    expect allowed(4, before, db => db.put_dinner("elm", 3, too_much)).is_empty()
  }
}

test "a night that has passed keeps its cook" {
  expect allowed(db => db.put_dinner("elm", each(-1, -9), Dinner { cook_id: "cy" })).is_empty()
  expect allowed(db => db.dinners.remove(("elm", -1))).is_empty()
}

test "a new claim is for portions that are cooked, still good and unclaimed" {
  expect allowed(db => db.put_dinner("elm", 4, claiming_stew("cy", 1))) == ["cy"]
  expect allowed(db => db.put_dinner("elm", 4, claiming_stew("cy", 2))).is_empty()
  expect allowed(db => db.put_dinner("elm", 4, claiming_stew("cy", 1, dish_id: "fish"))).is_empty()
  for day in [2, 6] {
    expect allowed(db => db.put_dinner("elm", day, claiming_stew("cy", 1))).is_empty()
  }
}

test "an older claim can become the newest, but only as it was, and not on the night's dish" {
  kind = each(Kind.fresh, Kind.frozen)
  (lost_id, portions) = (each("fish", "pie", "stew"), each(Portions(2), Portions(3)))
  var before = two_households()
  before.put_dinner("elm", 4, claiming_on_day_3(kind, [
    Claim { dish_id: "fish", dish_name: "Lost", portions: 2 },
    Claim { dish_id: "stew", dish_name: "Lost", portions: 2 },
    Claim { dish_id: "dal", dish_name: "Dal", portions: 1 },
  ]))

  after = claiming_on_day_3(kind, [Claim { dish_id: lost_id, dish_name: "Lost", portions }])
  expected: List<Text> = if (lost_id, portions) == ("fish", 2) { ["cy"] } else { [] }
  expect allowed(0, before, db => db.put_dinner("elm", 4, after)) == expected
}

fn claiming_on_day_3(kind: Kind, claims: Claims) -> Dinner {
  var planned = Dinner { cook_id: "cy" }
  planned.claims_of(kind)[3] = claims
  planned
}

test "only its own housemates can make a household's news" {
  expect allowed(db => db.news.put(("elm", "1"), Private("elm", greeting))) == ["ann", "bo", "cy"]
}

test "a night that has passed keeps its claims and its portions" {
  expect allowed(6, db => db.put_dinner("elm", 5, claiming_stew("bo", 1))).is_empty()

  details = each(Details { ..stew.details, spare: 1 }, Details { ..stew.details, keeps: 1 })
  less = Dinner { cook_id: "ann", dish: Dish { ..stew, details } }
  expect allowed(5, db => db.put_dinner("elm", 3, less)) == ["ann"]
  expect allowed(6, db => db.put_dinner("elm", 3, less)).is_empty()
}

test "a dinner that has passed isn't given the portions that it did without" {
  var before = two_households()
  details = each(Details { ..stew.details, spare: 1 }, Details { ..stew.details, keeps: 1 })
  before.put_dinner("elm", 3, Dinner { cook_id: "ann", dish: Dish { ..stew, details } })
  more = Dinner { cook_id: "ann", dish: stew }
  expect allowed(5, before, db => db.put_dinner("elm", 3, more)) == ["ann"]
  expect allowed(6, before, db => db.put_dinner("elm", 3, more)).is_empty()

  var found_late = stew
  found_late.missed[1] = if details.keeps == 1 { 2 } else { 1 }
  expect allowed(6, before, db => db.put_dinner("elm", 3, Dinner { ..more, dish: found_late }))
    == ["ann"]
}

test "a dinner keeps its turn until it has passed" {
  skipping = Dinner { cook_id: "ann", dish: Dish { ..stew, missed: [0, 1, 0, 0, 0, 0, 0] } }
  expect allowed(each(0, 5), db => db.put_dinner("elm", 3, skipping)).is_empty()
}

test "a dish that has been cooked isn't called off or replaced, even if nobody has had any yet" {
  changed = Dinner { cook_id: "ann", dish: each(none, some(Dish { ..stew, id: "fish" })) }
  expect allowed(3, db => db.put_dinner("elm", 3, changed)) == ["ann"]
  expect allowed(4, db => db.put_dinner("elm", 3, changed)).is_empty()
}

test "a new time zone brings back no dinner" {
  further_west = Private("elm", Household { name: "Home", zone: "America/Lima" })
  expect allowed(5, db => db.households.put("elm", further_west)) == ["ann"]
  expect allowed(6, db => db.households.put("elm", further_west)).is_empty()
}

// ## The freezer

// Ann's dinner on day 3, with this batch of her stew.
fn with_batch(batch: Batch) -> Dinner { Dinner { cook_id: "ann", dish: Dish { ..stew, batch } } }

// As `two_households`, but the stew's last portion has been frozen.
fn one_frozen() -> State {
  var db = two_households()
  db.put_dinner("elm", 3, with_batch(Batch { frozen: 1 }))
  db
}

test "any housemate can freeze a dish, from its night to its last keeping day" {
  frozen = with_batch(Batch { frozen: 1 })
  for today in [3, 5] {
    expect allowed(today, db => db.put_dinner("elm", 3, frozen)) == ["ann", "bo", "cy"]
  }

  for today in [2, 6] {
    expect allowed(today, db => db.put_dinner("elm", 3, frozen)).is_empty()
  }
}

test "freezing a dish doesn't let a housemate edit it" {
  more = Dish { ..stew, details: Details { ..stew.details, spare: 4 }, batch: Batch { frozen: 1 } }
  expect allowed(3, db => db.put_dinner("elm", 3, Dinner { cook_id: "ann", dish: more })) == ["ann"]
}

test "any housemate can put portions back, up to their last keeping day" {
  expect allowed(5, one_frozen(), db => db.put_dinner("elm", 3, with_batch(Batch {}))).size == 3
  expect allowed(6, one_frozen(), db => db.put_dinner("elm", 3, with_batch(Batch {}))).is_empty()
}

test "what's put back goes to a short dinner only until that has passed" {
  var before = two_households()
  before.put_dinner("elm", 4, claiming_stew("cy", 1))
  before.put_dinner("elm", 3, with_batch(Batch { frozen: 3 }))
  skipping = Dinner { cook_id: "ann", dish: Dish { ..stew, missed: [1, 0, 0, 0, 0, 0, 0] } }
  for (today, fair, unfair) in [
    (4, with_batch(Batch {}), skipping),
    (5, skipping, with_batch(Batch {})),
  ] {
    expect allowed(today, before, db => db.put_dinner("elm", 3, fair)).size == 3
    expect allowed(today, before, db => db.put_dinner("elm", 3, unfair)).is_empty()
  }
}

test "freezing and putting back take no portion from a dinner" {
  var before = one_frozen()
  before.put_dinner("elm", 93, thawing_stew("cy", 1))
  expect allowed(3, before, db => db.put_dinner("elm", 3, with_batch(Batch {}))).is_empty()
  expect allowed(3, db => db.put_dinner("elm", 3, with_batch(Batch { frozen: 2 }))).is_empty()
}

test "a dish that has frozen portions stays" {
  expect allowed(3, one_frozen(), db => db.dinners.remove(("elm", 3))).is_empty()
  changed = Dinner { cook_id: "ann", dish: each(none, some(Dish { ..stew, id: "fish" })) }
  expect allowed(3, one_frozen(), db => db.put_dinner("elm", 3, changed)).is_empty()
  expect allowed(3, one_frozen(), db => delete_elm(edit db, "nothing")) == ["ann"]
}

fn thawing_stew(cook_id: Str, portions: Portions, dish_id: Str = "stew") -> Dinner {
  Dinner { cook_id, frozen_claims: claiming_stew(cook_id, portions, dish_id).claims }
}

test "a new frozen claim is for portions that are frozen, in date and unclaimed" {
  for day in [4, 93] {
    expect allowed(0, one_frozen(), db => db.put_dinner("elm", day, thawing_stew("cy", 1)))
      == ["cy"]
    expect allowed(db => db.put_dinner("elm", day, thawing_stew("cy", 1))).is_empty()
  }

  var before = one_frozen()
  for (day, planned) in [
    (2, thawing_stew("cy", 1)),
    (94, thawing_stew("cy", 1)),
    (4, thawing_stew("cy", 2)),
    (4, thawing_stew("cy", 1, dish_id: "fish")),
    (4, claiming_stew("cy", 1)),
  ] {
    expect allowed(0, before, db => db.put_dinner("elm", day, planned)).is_empty()
  }

  before.put_dinner("elm", 93, thawing_stew("bo", 1))
  expect allowed(0, before, db => db.put_dinner("elm", 4, thawing_stew("cy", 1))).is_empty()
}

test "a frozen claim is its cook's, and stays once its night has passed or its cook leaves on it" {
  var before = one_frozen()
  before.put_dinner("elm", 9, thawing_stew("cy", 1))
  expect allowed(9, before, db => db.put_dinner("elm", 9, Dinner { cook_id: "cy" })) == ["cy"]
  expect allowed(10, before, db => db.put_dinner("elm", 9, Dinner { cook_id: "cy" })).is_empty()
  expect [] == allowed(9, before, db => {
    leave(edit db, "cy")
    if each(true, false) {
      db.dinners.remove(("elm", 9))
    } else {
      db.put_dinner("elm", 9, Dinner { cook_id: "ann" })
    }
  })
}

const all_taken_out = Batch { frozen: 1, taken_out: 1 }

test "any housemate can take portions out for good, up to their use-by date" {
  emptied = with_batch(all_taken_out)
  expect allowed(93, one_frozen(), db => db.put_dinner("elm", 3, emptied)) == ["ann", "bo", "cy"]
  expect allowed(94, one_frozen(), db => db.put_dinner("elm", 3, emptied)).is_empty()

  var before = two_households()
  before.put_dinner("elm", 3, emptied)
  expect allowed(4, before, db => db.put_dinner("elm", 3, with_batch(Batch { frozen: 1 })))
    .is_empty()
}

test "portions that a passed dinner ate can't be taken out" {
  var before = one_frozen()
  before.put_dinner("elm", 92, thawing_stew("cy", 1))
  expect allowed(92, before, db => db.put_dinner("elm", 3, with_batch(all_taken_out))).size == 3
  expect allowed(93, before, db => db.put_dinner("elm", 3, with_batch(all_taken_out))).is_empty()
}

test "what's frozen later goes to a short dinner only until that has passed" {
  var before = two_households()
  before.put_dinner("elm", 3, with_batch(all_taken_out))
  before.put_dinner("elm", 4, thawing_stew("cy", 1))
  before.dinners.remove(("elm", 5))
  more = Batch { frozen: 2, taken_out: 1 }
  skipping = Batch { ..more, missed: [1, 0, 0, 0, 0, 0, 0] }
  for (today, fair, unfair) in [(4, more, skipping), (5, skipping, more)] {
    expect allowed(today, before, db => db.put_dinner("elm", 3, with_batch(fair))).size == 3
    expect allowed(today, before, db => db.put_dinner("elm", 3, with_batch(unfair))).is_empty()
  }
}

// ## Moving

// Moves Ann's stew from day 3, with Bo's claim on it.
fn move_stew(edit db: State, to: Day) {
  db.put_dinner("elm", to, db.dinner("elm", 3) else panic("Ann cooks on day 3"))
  db.dinners.remove(("elm", 3))
  var eater = db.dinner("elm", 5) else panic("Bo cooks on day 5")
  eater.claims[to] = eater.claims.swap_remove(3) else panic("Bo claims the stew")
  db.put_dinner("elm", 5, eater)
}

test "only its cook moves a dinner, from an open night to a free one in the next 365 days" {
  for to in [0, 4, 365] { expect allowed(db => move_stew(edit db, to)) == ["ann"] }
  for to in [-3, 1, 366] { expect allowed(db => move_stew(edit db, to)).is_empty() }
  expect allowed(3, db => move_stew(edit db, 4)) == ["ann"]
  expect allowed(4, db => move_stew(edit db, 4)).is_empty()
}

test "a move doesn't replace its cook's own dinner, or take a frozen dish" {
  var before = two_households()
  before.put_dinner("elm", 4, Dinner { cook_id: "ann" })
  expect allowed(0, before, db => move_stew(edit db, 4)).is_empty()
  expect allowed(3, one_frozen(), db => move_stew(edit db, 4)).is_empty()
  expect [] == allowed(3, one_frozen(), db => {
    move_stew(edit db, 4)
    db.put_dinner("elm", 4, with_batch(Batch {}))
  })
}

test "a dinner may take its claims out of reach, but can't raise them on the way" {
  for (portions, cooks) in [(2, 1), (3, 0)] {
    movers = allowed(db => {
      db.dinners.remove(("elm", 5))
      db.put_dinner("elm", each(2, 9), claiming_stew("bo", portions))
    })

    expect movers == List.filled(cooks, Text("bo"))
  }
}

test "a move leaves no claim behind, and changes nothing else" {
  var following = Dinner { cook_id: "bo" }
  following.claims[4] = [Claim { dish_id: "stew", dish_name: "Stew", portions: 2 }]
  var lowered = following
  lowered.claims[4] = [Claim { dish_id: "stew", dish_name: "Stew", portions: 1 }]
  (day, planned) = each(
    (5, claiming_stew("bo", 2)),
    (5, Dinner { cook_id: "bo" }),
    (5, lowered),
    (5, Dinner { ..following, cook_id: "cy" }),
    (4, Dinner { cook_id: "cy", dish: stew }),
    (3, Dinner { cook_id: "ann" }),
    (6, Dinner { cook_id: "ann", dish: stew }),
  )

  expect [] == allowed(db => {
    move_stew(edit db, 4)
    db.put_dinner("elm", day, planned)
  })
}

test "a move doesn't drop another cook's claim on a dish that was called off" {
  var before = two_households(), eater = claiming_stew("bo", 2)
  eater.claims[4] = [Claim { dish_id: "fish", dish_name: "Fish", portions: 1 }]
  before.put_dinner("elm", 5, eater)
  expect allowed(0, before, db => move_stew(edit db, 4)).is_empty()

  eater.claims[3] = eater.claims[4] + eater.claims[3]
  expect ["ann"] == allowed(0, before, db => {
    db.put_dinner("elm", 5, eater)
    move_stew(edit db, 4)
  })
}
