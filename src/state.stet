// What the server saves. Rows are held in memory, and each change is synced to a log on disk before
// the reply is sent. rules.stet has the rules that every change has to follow.
part claim_rules
part dinner_rules
part freezer_rules
part home_rules
part move_rules
part name_rules
part rules

import tzdata
import unicode
import server/members
import server/private_rows { Private }
import server/saved_state
import server/store
import ../share/days { Day }
import ../share/dinner { Batch, Claim, Claims, Dinner, Dish }

// A form shows the message that follows each `where`.
pub type UserName = Text
  where not it.is_blank() and it.char_count() <= 40, "Enter a name of up to 40 characters."

pub type HouseholdName = Text
  where not it.is_blank() and it.char_count() <= 60, "Enter a name of up to 60 characters."

// `zone` is a time zone's name, and decides when a night has passed.
pub data Household { name: HouseholdName, zone: Text }

pub fn Household.today(self, now: Moment) -> Day {
  local = tzdata.load(@zone) else panic("a zone is checked before it's saved")
  local.to_local(now).date.day_number()
}

// Where one person lives.
pub data Home { household_id: Text, is_organizer: Bool }

pub data HomeIndexes { household: store.Index<Text>, organized: store.Index<Text> }

pub HomeIndexes is store.Indexes<Text, Home> {
  fn add_keys(edit self, _user_id: Text, home: Home) {
    @household.add(home.household_id)
    if home.is_organizer { @organized.add(home.household_id) }
  }
}

pub data DinnerIndexes { cook: store.Index<Text> }

pub DinnerIndexes is store.Indexes<(Text, Day), Private<Dinner>> {
  fn add_keys(edit self, _key: (Text, Day), stored: Private<Dinner>) {
    @cook.add(stored.read_for_index(@cook).cook_id)
  }
}

pub data NewsItem { at: Moment, headline: Text, consequences: List<Text> }

pub data InvitationIndexes { code: store.Index<Text> }

pub InvitationIndexes is store.Indexes<Text, Private<Text>> {
  fn add_keys(edit self, _household_id: Text, stored: Private<Text>) {
    @code.add_unique(copy stored.read_for_index(@code))
  }
}

// A private row's owner is its household.
pub type State {
  pub names: store.Table<Text, UserName> = store.Table(),  // by user id
  pub homes: store.Table<Text, Home, store.InMemory, HomeIndexes> = store.Table(),  // by user id
  pub households: store.Table<Text, Private<Household>> = store.Table(),  // by id
  pub news: store.Table<(Text, Text), Private<NewsItem>> = store.Table(),  // by household and id

  // By household and day.
  pub dinners: store.Table<(Text, Day), Private<Dinner>, store.InMemory, DinnerIndexes> =
    store.Table(),

  // The name that a cook left with, if they've changed it since. It's by household and user id.
  pub former_names: store.Table<(Text, Text), UserName> = store.Table(),

  // The code in each household's link.
  pub invitations: store.Table<Text, Private<Text>, store.InMemory, InvitationIndexes> =
    store.Table(),

  // The code that each person joined with, by user id, since a rule can't see a call's arguments.
  // Here the owner is that person, so no query can read a row, and nobody else can reuse it.
  pub entry_codes: store.Table<Text, Private<Text>> = store.Table(),
}

pub State is store.Tables

pub const database = saved_state.Database<State>.new()

// Users sign in with an email address that they've shown is theirs. Their session is in a cookie.
pub const store_options: saved_state.Options = saved_state.Options {
  members: members.Options { token_transport: :cookie, names: :confirmed_emails },
}

pub fn State.name_of(self, user_id: Str) -> UserName { @names.get(user_id) else "Someone" }

// What a household's plan calls one of its cooks.
pub fn State.cook_name(self, household_id: Str, user_id: Str) -> UserName {
  @former_names.get((household_id, user_id)) else @name_of(user_id)
}

// The id of each household that has a night of theirs, once for every night.
pub fn State.cooked_in(self, user_id: Str) -> List<Text> {
  @dinners.all_with_key(it => it.cook, user_id).keys().map(((household_id, _)) => household_id)
}

pub fn State.lives_in(self, user_id: Str, household_id: Str) -> Bool {
  @homes.get(user_id) is some(home) and home.household_id == household_id
}

pub fn State.organizes(self, user_id: Str, household_id: Str) -> Bool {
  @homes.get(user_id) is some(home) and home.household_id == household_id and home.is_organizer
}

pub fn State.housemate_count(self, household_id: Str) -> Int {
  @homes.count_by(it => it.household, household_id)
}

pub fn State.remove_home(edit self, user_id: Str) {
  @homes.remove(user_id)
  @entry_codes.remove(user_id)
}

pub fn State.put_dinner(edit self, household_id: Str, day: Day, take planned: Dinner) {
  claim identical(@saved_dinner(household_id, day), some(old planned))
  claim @dinners.differs_only_at(old @dinners, (household_id, day))

  @dinners.put((household_id, day), Private(household_id, planned))
}
