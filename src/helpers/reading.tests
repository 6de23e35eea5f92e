// Reading back what the server has, as a page would.
import calls { Seen }
import time
import server/scenarios { TestClient }
import ../../share/dinner { Dish, Kind }
import ../../share/night { Night }
import ../../share/offer { Offer }
import ../../share/pot { SomePortions }
import ../../share/taking_out { TakingOut }
import ../news
import ../weeks { Week }

pub fn week_of(client: TestClient, date: time.Date? = none) -> Week {
  client.send(Server.weeks.around(date)) else panic("they have no household")
}

pub fn dish_on(client: TestClient, date: time.Date) -> Dish {
  week_of(client, date).plan.dish(date.day_number()) else panic("that night has no dish")
}

// What a dinner gets of each claim, as in "2 of 3 Roast" or "1 of 1 frozen Roast".
pub fn gets(client: TestClient, date: time.Date) -> List<Text> {
  (saved, day) = (week_of(client, date).plan, date.day_number())
  saved.all_transfers_to(day)
    .map(it => Text("{it.served} of {it.wanted} {it.kind.label(it.dish_name)}"))
}

// How many portions each of these dinners is short by.
pub fn short_by(client: TestClient, dates: [time.Date]) -> List<Int> {
  dates.map(date => week_of(client, date).plan.short_by(date.day_number()))
}

// The latest headline, and then its consequences.
pub fn latest_news(client: TestClient) -> List<Text> {
  item = client.send(Server.news.latest())[0]
  [item.headline] + item.consequences
}

// ## What a decision is made on

pub fn seen_night(client: TestClient, date: time.Date) -> Seen<Night> {
  Seen.of(Night(week_of(client, date).plan, date.day_number()))
}

pub fn seen_offer(
  client: TestClient,
  from: time.Date,
  to: time.Date,
  kind: Kind = :fresh,
) -> Seen<Offer> {
  Seen.of(Offer(week_of(client, to).plan, kind, from.day_number(), to.day_number()))
}

// What the user would be asked to confirm.
pub fn seen_taking_out(
  client: TestClient,
  date: time.Date,
  portions: SomePortions,
) -> Seen<TakingOut> {
  week = week_of(client, date)
  Seen.of(TakingOut(week.plan, date.day_number(), portions, week.today))
}
