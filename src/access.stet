// Who may see and do what. A household's rows are private, so queries and mutations get them from
// these functions, and don't test the user themselves.
import calls
import unicode
import server/private_rows { Reader }
import ../share/days { Day }
import ../share/dinner { Dinner, freezer_days }
import ../share/plan { Plan, max_days_ahead }
import ../share/pot { max_keeping_days }
import ./state { Household, NewsItem, State }

// A user who lives in a household. Only `housemate` makes one, so a query can't skip the check.
pub check Housemate { pub readonly id: Text, pub readonly is_organizer: Bool, reader: Reader }

pub fn housemate(db: State, user_id: Str) -> Housemate {
  claim succeeds == db.homes.has(user_id)
  claim if succeeds {
    result.id == user_id and db.lives_in(user_id, result.reader.owner)
  }

  claim if succeeds {
    result.is_organizer == db.organizes(user_id, result.reader.owner)
  }

  home = db.homes.get(user_id) else fail calls.forbidden("You aren't in a household.")
  reader = private_rows.read_as(home.household_id)
  Housemate { id: user_id, is_organizer: home.is_organizer, reader }
}

// For a press on the screen of `household_id`, which the user may have left since it was drawn.
pub fn acting_in(db: State, user_id: Str, household_id: Str) -> Housemate {
  claim succeeds == db.lives_in(user_id, household_id)
  claim if succeeds {
    result.id == user_id and result.household_id() == household_id
  }

  if not db.lives_in(user_id, household_id) {
    fail calls.forbidden("You no longer live in that household, so nothing was changed.")
  }

  housemate(db, user_id)
}

pub fn organizer(db: State, user_id: Str, household_id: Str) -> Housemate {
  claim succeeds == db.organizes(user_id, household_id)

  me = acting_in(db, user_id, household_id)
  if not me.is_organizer {
    fail calls.forbidden("Only the household's organizer can do that.")
  }

  me
}

pub fn Housemate.household_id(self) -> Text { @reader.owner }

pub fn check_has_no_household(db: State, user_id: Str) {
  if db.homes.has(user_id) {
    fail calls.invalid("You're already in a household. Leave that one first.")
  }
}

// ## The household

pub fn household(db: State, me: Housemate) -> Household {
  stored = db.households.get(me.household_id()) else panic("a home's household exists")
  stored.read(me.reader) else panic("a household owns its own row")
}

pub fn housemate_ids(db: State, me: Housemate) -> List<Text> {
  db.homes.all_with_key(it => it.household, me.household_id()).keys()
}

pub fn organizer_id(db: State, me: Housemate) -> Text {
  claim db.organizes(result, me.household_id())

  housemate_ids(db, me).first_where(id => db.organizes(id, me.household_id()))
    else panic("a household has an organizer")
}

pub fn check_lives_with(db: State, me: Housemate, other_id: Str) {
  if not db.lives_in(other_id, me.household_id()) {
    fail calls.not_found("They aren't in your household.")
  }
}

// Returns each item with its id, from the oldest to the newest.
pub fn news(db: State, me: Housemate) -> List<(Text, NewsItem)> {
  db.news.all().under(me.household_id()).to_list().map((((_, id), stored)) => {
    (id, stored.read(me.reader) else panic("a household owns its news"))
  })
}

pub fn invitation_code(db: State, me: Housemate) -> Text {
  claim if succeeds { me.is_organizer }

  if not me.is_organizer {
    fail calls.forbidden("Only the household's organizer can invite people.")
  }

  stored = db.invitations.get(me.household_id()) else panic("every household has a link")
  stored.read(me.reader) else panic("a household owns its link")
}

// All that the holder of a link may learn, apart from whether their name is taken there.
pub data Invitation { household_id: Text, household_name: Text }

pub fn invitation(db: State, code: Str) -> Invitation? {
  (household_id, _) = try db.invitations.find(it => it.code, code)
  stored = try db.households.get(household_id)
  household_name = (try stored.read(private_rows.read_as(household_id))).name
  Invitation { household_id, household_name }
}

// Whether anyone else in the household has this user's name.
pub fn is_name_taken(db: State, household_id: Str, user_id: Str) -> Bool {
  wanted = unicode.name_key(db.name_of(user_id))
  ids = db.homes.all_with_key(it => it.household, household_id).keys()
  ids.any(id => id != user_id and unicode.name_key(db.name_of(id)) == wanted)
}

// ## The plan

const margin = 2 * max_keeping_days
const frozen_margin = max_keeping_days + freezer_days

// Returns the dinners from `first` to `last`, with those that they can share portions with, and
// with all that decides how those turn out. Only the freezer reaches beyond `margin`.
pub fn plan_around(db: State, me: Housemate, first: Day, last: Day) -> Plan {
  claim every day: Day {
    identical(result.dinners.get(day), dinner_if_relevant(db, me, first, last, day))
  }

  var nearby = Plan {}
  for next in first - frozen_margin..last + frozen_margin + 1 {
    invariant every day: Day {
      identical(
        nearby.dinners.get(day),
        if day < next { dinner_if_relevant(db, me, first, last, day) } else { none },
      )
    }

    found = dinner_on(db, me, next) else continue
    if first - margin <= next <= last + margin or found.uses_freezer() {
      nearby.dinners[next] = found
    }
  }

  nearby
}

spec fn dinner_if_relevant(db: State, me: Housemate, first: Day, last: Day, day: Day) -> Dinner? {
  saved = dinner_on(db, me, day)
  is_near = first - margin <= day <= last + margin
  is_in_reach = first - frozen_margin <= day <= last + frozen_margin
  if is_near or (is_in_reach and saved?.uses_freezer() == true) { saved } else { none }
}

// Adds each night that a dinner from `first` to `last` has a claim on, since a move may have taken
// it any distance away. That shows what has become of its dish, but not who else claims it.
pub fn with_sources(db: State, me: Housemate, take nearby: Plan, first: Day, last: Day) -> Plan {
  claim every day: Day {
    identical(result.dinners.get(day), (old nearby).dinners.get(day))
      or identical(result.dinners.get(day), dinner_on(db, me, day))
  }

  var sources = List<Day>()
  for to in first..last + 1 {
    eater = nearby.dinners.get(to) else continue
    sources.append(eater.claims.keys() + eater.frozen_claims.keys())
  }

  for from in sources {
    if nearby.dinners.has(from) { continue }
    if dinner_on(db, me, from) is some(source) { nearby.dinners[from] = source }
  }

  nearby
}

pub fn whole_plan(db: State, me: Housemate) -> Plan {
  claim every day: Day { identical(result.dinners.get(day), dinner_on(db, me, day)) }

  var whole = Plan {}
  keys = db.dinners.keys_in(:under(me.household_id()))
  for done, (_, day) in keys {
    invariant every night: Day {
      identical(
        whole.dinners.get(night),
        if keys[..done].has((me.household_id(), night)) { dinner_on(db, me, night) } else { none },
      )
    }

    if dinner_on(db, me, day) is some(found) { whole.dinners[day] = found }
  }

  whole
}

fn dinner_on(db: State, me: Housemate, day: Day) -> Dinner? {
  try db.dinners.read((me.household_id(), day), stored => copy stored.read(me.reader))
}

pub fn dish_id_on(db: State, me: Housemate, day: Day) -> Text? { dinner_on(db, me, day)?.dish?.id }

// `shown_id` is the dish that the user's screen had on that night. If it had none, any will do.
// Call this before `plan_for`, which would only say that the night is no longer theirs.
pub fn check_shown_dish(db: State, me: Housemate, day: Day, shown_id: Text?) {
  claim succeeds
    == (shown_id is none or db.saved_dinner(me.household_id(), day)?.dish?.id == shown_id)

  if shown_id is not none and dish_id_on(db, me, day) != shown_id {
    fail calls.invalid(
      "The dish that you saw on {days.in_full(day)} has been moved or called off, so nothing was saved."
    )
  }
}

// To `cook` is to add a dish, call it off or claim portions. To `correct` is to edit a dish.
pub type NightAction = volunteer | assign | free | cook | correct | move

type Timing = passed | open | too_far
type Holder = nobody | me | housemate | leaver

// Gives the reason why an action is refused. The first row that matches wins.
table night_rules(action: NightAction, timing: Timing, holder: Holder, is_organizer: Bool) -> Str? {
  :correct          | _        | :me     | _     => none
  :correct          | :passed  | :leaver | true  => none
  _                 | :passed  | _       | _     => "That night has passed."
  _                 | :too_far | :nobody | _     => "You can only plan up to a year ahead."
  :volunteer        | _        | :nobody | _     => none
  :volunteer        | _        | _       | _     => "Someone has already taken that night."
  :free             | _        | :nobody | _     => "That night is already free."
  _                 | _        | :me     | _     => none
  :cook or :correct | _        | _       | _     => "Only that night's cook can change its dinner."
  :move             | _        | _       | _     => "Only that night's cook can move its dinner."
  _                 | _        | _       | true  => none
  _                 | _        | _       | false => "That isn't your night, so ask the organizer."
}

fn night_refusal(
  db: State,
  me: Housemate,
  action: NightAction,
  nearby: Plan,
  day: Day,
  today: Day,
) -> Str? {
  timing: Timing = if day < today {
    :passed
  } else if day > today + max_days_ahead {
    :too_far
  } else {
    :open
  }

  holder: Holder = match nearby.dinners.get(day) {
    some(held) if held.cook_id == me.id => :me
    some(held) if db.lives_in(held.cook_id, me.household_id()) => :housemate
    some(_) => :leaver
    none => :nobody
  }

  night_rules(action, timing, holder, me.is_organizer)
}

// Who may do what, as NOTES.md words it. The claims below hold the table to this.
spec fn is_allowed(
  db: State,
  me: Housemate,
  action: NightAction,
  cook_id: Text?,
  days_ahead: Int,
) -> Bool {
  is_mine = cook_id == me.id
  is_free = cook_id is none and 0 <= days_ahead <= 365
  may_hand_over = cook_id is not none and days_ahead >= 0 and (is_mine or me.is_organizer)
  has_cook_left = cook_id is some(id) and not db.lives_in(id, me.household_id())
  match action {
    :volunteer => is_free
    :assign => may_hand_over or (is_free and me.is_organizer)
    :free => may_hand_over
    :cook | :move => is_mine and days_ahead >= 0
    :correct => is_mine or (me.is_organizer and days_ahead < 0 and has_cook_left)
  }
}

// The page is sent this, so it offers only what the server would allow.
pub fn night_actions(
  db: State,
  me: Housemate,
  nearby: Plan,
  day: Day,
  today: Day,
) -> List<NightAction> {
  claim every action: NightAction {
    result.has(action) == is_allowed(db, me, action, nearby.dinners.get(day)?.cook_id, day - today)
  }

  NightAction.all.filter(action => night_refusal(db, me, action, nearby, day, today) is none)
}

// Returns the plan around `day`, if `me` may do `action` to that night.
pub fn plan_for(db: State, me: Housemate, action: NightAction, day: Day, now: Moment) -> Plan {
  spec cook_id = dinner_on(db, me, day)?.cook_id
  claim if succeeds {
    match action {
      :volunteer => cook_id is none
      :assign | :free => cook_id == me.id or me.is_organizer
      :cook | :move => cook_id == me.id
      :correct => cook_id is some(id)
        and (id == me.id or (me.is_organizer and not db.lives_in(id, me.household_id())))
    }
  }

  claim succeeds == is_allowed(db, me, action, cook_id, day - household(db, me).today(now))

  // Once a night has passed, all that anyone can do to it is correct its dish.
  claim if succeeds and day < household(db, me).today(now) { action == :correct }

  nearby = plan_around(db, me, day, day)
  if night_refusal(db, me, action, nearby, day, household(db, me).today(now)) is some(reason) {
    fail calls.forbidden(reason)
  }

  nearby
}
