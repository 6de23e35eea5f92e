// Changing the plan. A helper whose name ends in "ing" returns the call that the person's page
// would send now, for a test to send later or in a race. The others send their calls at once.
import calls { Edit, Seen }
import time
import server/scenarios { TestClient }
import ../../share/dinner { Details, DishName, Kind }
import ../../share/move { Move }
import ../../share/offer { Offer }
import ../../share/pot { KeepingDays, Portions, SomePortions }
import ../claims
import ../dishes
import ../freezer
import ../moves
import ../nights
import ./dates { monday }
import ./people { home_of }
import ./reading { dish_on, seen_night, seen_taking_out, week_of }

// ## Nights and dishes

// Takes a free night, and enters its dish.
pub fn cook(
  client: TestClient,
  date: time.Date,
  name: DishName,
  spare: Portions = 0,
  keeps: KeepingDays = 3,
) {
  home = home_of(client)
  client.send(Server.nights.volunteer(home, date))
  client.send(Server.dishes.add(home, date, Details { name, spare, keeps }))
}

pub fn editing(client: TestClient, date: time.Date, details: Details) -> calls.ExportCall<Details> {
  week = week_of(client, date)
  shown = week.plan.dish(date.day_number()) else panic("that night has no dish")
  Server.dishes.change(week.household_id, date, shown.id, Edit.of(shown.details, details))
}

pub fn resize(client: TestClient, date: time.Date, spare: Portions, keeps: KeepingDays = 3) {
  was = dish_on(client, date).details
  _ = client.send(editing(client, date, Details { ..was, spare, keeps }))
}

pub fn rename(client: TestClient, date: time.Date, name: dinner.DishName) {
  was = dish_on(client, date).details
  _ = client.send(editing(client, date, Details { ..was, name }))
}

pub fn calling_off(client: TestClient, date: time.Date) -> calls.ExportCall<()> {
  Server.dishes.call_off(home_of(client), seen_night(client, date))
}

pub fn call_off(client: TestClient, date: time.Date) { client.send(calling_off(client, date)) }

pub fn freeing(client: TestClient, date: time.Date) -> calls.ExportCall<()> {
  Server.nights.free(home_of(client), seen_night(client, date))
}

pub fn free(client: TestClient, date: time.Date) { client.send(freeing(client, date)) }

// A move whose cook was told that it would leave nobody shorter.
pub fn harmless(client: TestClient, from: time.Date, to: time.Date) -> Seen<Move> {
  dish_id = week_of(client, from).plan.dish(from.day_number())?.id
  Seen.of(Move { from, to, dish_id, losses: [] })
}

// Moves a dinner, whomever that leaves short.
pub fn move_dinner(client: TestClient, from: time.Date, to: time.Date) {
  warned = client.send(Server.moves.losses(home_of(client), from, to))
  client.send(
    Server.moves.move(
      home_of(client),
      Seen.of(Move { ..harmless(client, from, to).value, losses: warned }),
    )
  )
}

// ## Claims

pub fn claiming(
  client: TestClient,
  from: time.Date,
  to: time.Date,
  portions: SomePortions,
  kind: Kind = :fresh,
) -> calls.ExportCall<()> {
  (week, day) = (week_of(client, to), to.day_number())
  seen = Seen.of(Offer(week.plan, kind, from.day_number(), day))
  Server.claims.set(week.household_id, week.plan.dish(day)?.id, seen, portions)
}

// Unless a dish is named, it drops that night's newest claim.
pub fn dropping(
  client: TestClient,
  from: time.Date,
  to: time.Date,
  kind: Kind = :fresh,
  dish_id: Text? = none,
) -> calls.ExportCall<()> {
  (week, source, day) = (week_of(client, to), from.day_number(), to.day_number())
  newest = week.plan.transfers_to(kind, day).last_where(it => it.from == source)
  seen = Seen.of(Offer(week.plan, kind, source, day))
  dropped_id = dish_id else (newest?.dish_id else "")
  Server.claims.drop(week.household_id, week.plan.dish(day)?.id, seen, dropped_id)
}

// With 0, it drops the claim.
pub fn use(
  client: TestClient,
  from: time.Date,
  to: time.Date,
  portions: Portions,
  kind: Kind = :fresh,
) {
  count = SomePortions.of(portions) else return client.send(dropping(client, from, to, kind))
  client.send(claiming(client, from, to, count, kind))
}

// Takes a free night, and claims some of Monday's frozen roast for it.
pub fn plan_roast(client: TestClient, date: time.Date, portions: Portions) {
  client.send(Server.nights.volunteer(home_of(client), date))
  use(client, monday, date, portions, :frozen)
}

// ## The freezer

pub fn freeze_some(client: TestClient, date: time.Date, portions: SomePortions) {
  client.send(Server.freezer.freeze(home_of(client), date, dish_on(client, date).id, portions))
}

pub fn put_some_back(client: TestClient, date: time.Date, portions: SomePortions) {
  client.send(Server.freezer.put_back(home_of(client), date, dish_on(client, date).id, portions))
}

pub fn take_some(client: TestClient, date: time.Date, portions: SomePortions) {
  client.send(Server.freezer.take_out(home_of(client), seen_taking_out(client, date, portions)))
}
