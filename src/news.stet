// A household's latest changes, so that a cook who finds their dinner short can see what happened.
// It's shown beside any week, so each day is given in full, and each dish with its night.
import server/backend { Tx, User }
import server/private_rows { Private }
import ../share/days { Day }
import ../share/plan { Effect, Plan }
import ../share/pot { max_keeping_days }
import ./access { Housemate }
import ./state { NewsItem, State }

const max_items = 20

pub data Item { key id: Text, at: Moment, headline: Text, consequences: List<Text> }

// The newest comes first.
export query latest(user: User, db: State) -> List<Item> {
  access.news(db, access.housemate(db, user.id)).reversed().map(((id, saved)) => {
    Item { id, at: saved.at, headline: saved.headline, consequences: saved.consequences }
  })
}

// `deed` follows the person's name, as in "joined".
pub fn report(
  edit db: State,
  edit tx: Tx,
  me: Housemate,
  deed: Str,
  consequences: List<Text> = [],
) {
  claim every key: (Text, Text) {
    key.0 == me.household_id() or identical(db.news.row(key), (old db).news.row(key))
  }

  id = me.household_id()
  item = NewsItem { at: tx.now, headline: "{db.name_of(me.id)} {deed}.", consequences }
  db.news.insert((id, tx.new_id()), Private(id, item))
  keys = db.news.all().under(id).keys()
  if keys.size > max_items { db.news.remove(keys[0]) }
}

// Reports a change that has just been made to `day`, with what that did to the dinners in the
// `reach` days after it.
pub fn report_change(
  edit db: State,
  edit tx: Tx,
  me: Housemate,
  deed: Str,
  before: Plan,
  day: Day,
  reach: Size = max_keeping_days,
) {
  effects = before.effects(day, access.plan_around(db, me, day, day + reach), reach)
  report(edit db, edit tx, me, deed, consequences: effects.map(describe))
}

// Names each dinner that's shorter than it was, from the earliest on.
pub fn left_short(before: Plan, after: Plan) -> List<Text> {
  after.dinners.keys()
    .sorted()
    .filter(day => after.short_by(day) > before.short_by(day))
    .map(day => Text("{days.in_full(day)} is now {after.short_by(day)} short"))
}

// As in "the Roast from Monday 1 March".
pub fn dish_from(name: Str, day: Day) -> Text { "the {name} from {days.in_full(day)}" }

pub fn describe(effect: Effect) -> Text {
  night = days.in_full(effect.day)
  if effect.is_short == 0 { return "{night} is no longer short" }
  "{night} is now {effect.is_short} short"
}
