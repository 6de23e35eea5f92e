// A household's latest changes, so that a cook who finds their dinner short can see what happened.
// It's shown beside any week, so each day is given in full, and each dish with its night.
import server/backend { Tx, User }
import server/private_rows { Private }
import ../share/days { Day }
import ../share/plan { Effect }
import ./access { Housemate }
import ./state { NewsItem, State }

const max_items = 20

pub data Item { key id: Text, at: Moment, headline: Text, consequences: List<Text> }

// The newest comes first.
export query latest(user: User, db: State) -> List<Item> {
  access.news(db, access.housemate(db, user.id)).reversed().map(((id, saved)) => {
    Item { id, at: saved.at, headline: saved.headline, consequences: saved.consequences }
  })
}

// `deed` follows the person's name, as in "joined". Each of the `effects` gets a line below that.
pub fn report(edit db: State, edit tx: Tx, me: Housemate, deed: Str, effects: [Effect] = []) {
  claim every key: (Text, Text) {
    key.0 == me.household_id() or identical(db.news.row(key), (old db).news.row(key))
  }

  id = me.household_id()
  consequences = effects.map(describe)
  item = NewsItem { at: tx.now, headline: "{db.name_of(me.id)} {deed}.", consequences }
  db.news.insert((id, tx.new_id()), Private(id, item))
  keys = db.news.all().under(id).keys()
  if keys.size > max_items { db.news.remove(keys[0]) }
}

// As in "the Roast from Monday 1 March".
pub fn dish_from(name: Str, day: Day) -> Text { "the {name} from {days.in_full(day)}" }

fn describe(effect: Effect) -> Text {
  night = days.in_full(effect.day)
  if effect.is_short == 0 { return "{night} is no longer short" }
  "{night} is now {effect.is_short} short"
}
