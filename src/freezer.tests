import test_tabs { css }
import server/scenarios { TestClient, stored_rows, wait }
import ./claims { roast_week, use }
import ./dishes { cook, dish_on, resize }
import ./households { founder, move_to }
import ./housemates { id_of }
import ./main { play }
import ./nights { seen_night }
import ./weeks { march, monday, thursday, tuesday, wednesday, week_of }

with scenarios

pub fn freeze_some(client: TestClient, date: time.Date, portions: SomePortions) {
  client.send(Server.freezer.freeze(date, dish_on(client, date).id, portions))
}

// As `roast_week`, but the roast leaves 8, so 3 are unclaimed.
pub fn big_roast_week() -> (TestClient, TestClient, TestClient) {
  (ann, bo, cy) = roast_week()
  resize(ann, monday, 8)
  (ann, bo, cy)
}

// As `big_roast_week`, and Bo has frozen those 3.
pub fn frozen_week() -> (TestClient, TestClient, TestClient) {
  (ann, bo, cy) = big_roast_week()
  freeze_some(bo, monday, 3)
  (ann, bo, cy)
}

// How many portions each of these dinners is short by.
pub fn short_by(client: TestClient, dates: [time.Date]) -> List<Int> {
  dates.map(date => week_of(client, date).plan.short_by(date.day_number()))
}

// The latest headline, and then its consequences.
pub fn latest_news(client: TestClient) -> List<Text> {
  item = client.send(Server.news.latest())[0]
  [item.headline] + item.consequences
}

// ## Freezing

test "any housemate can freeze a dish's unclaimed portions, and no others" with test_tabs {
  play(() => {
    (ann, bo, cy) = big_roast_week()
    expect freeze_some(bo, monday, 4) fails e
      and e.message == "You can freeze at most 3 portions of that."
    freeze_some(bo, monday, 3)
    expect latest_news(ann) == ["Bo froze 3 of the Roast from Monday 1 March."]
    expect ann.open_tab("/").texts(css(".totals dd")) == ["5", "0", "0"]
    expect freeze_some(cy, monday, 1) fails e
      and e.message == "There are no spare portions left to freeze."
    expect use(cy, monday, thursday, 4) fails e
      and e.message == "There are no spare portions left to claim."
  })
}

test "portions can be frozen from the day that they're cooked to their last keeping day" {
  play(() => {
    (_, bo, _) = big_roast_week()
    resize(bo, tuesday, 2)
    expect freeze_some(bo, tuesday, 2) fails e
      and e.message == "Portions can't be frozen before the day that they're cooked."
    wait(24h)
    freeze_some(bo, tuesday, 2)
    wait(48h)
    freeze_some(bo, monday, 1)
    wait(24h)
    expect freeze_some(bo, monday, 1) fails e
      and e.message == "Those portions are past their keeping days."
  })
}

test "a screen that's out of date doesn't freeze a dish that has replaced the one it shows" {
  play(() => {
    (ann, bo, _) = big_roast_week()
    freezing = Server.freezer.freeze(monday, dish_on(bo, monday).id, 1)
    ann.send(Server.nights.free(seen_night(ann, monday)))
    cook(ann, monday, "Fish", spare: 4)
    expect bo.send(freezing) fails e and e.message == "That dish has been called off."
  })
}

// ## Making less

const cannot_remove =
  "Some of Roast has been frozen, so it can't be called off, nor its night freed."

test "a dish with frozen portions can't be called off, nor its night freed" with test_tabs {
  play(() => {
    ann = frozen_week().0
    night = seen_night(ann, monday)
    for removal in [Server.dishes.call_off(night), Server.nights.free(night)] {
      expect ann.send(removal) fails e and e.message == cannot_remove
    }

    tab = ann.open_tab("/?night=2027-03-01")
    if each(true, false) {
      tab.click("Call off this dish")
    } else {
      for label in ["Change cook", "Free this night"] { tab.click(label) }
    }

    expect tab.is_visible(cannot_remove)
  })
}

test "making less comes out of the fresh portions, and stops at the frozen ones" with test_tabs {
  play(() => {
    ann = frozen_week().0
    tab = ann.open_tab("/?night=2027-03-01")
    tab.type("Spare portions", "2")
    too_few = "It can't leave fewer than 3, since 3 went in the freezer."
    expect tab.texts(css(".effects p")) == [too_few]
    expect resize(ann, monday, 2) fails e and e.message == too_few

    tab.type("Spare portions", "6")
    expect tab.texts(css(".effects p")) == ["Thursday's Soup will be 2 portions short."]
    tab.click("Save dish")
    expect short_by(ann, [tuesday, thursday]) == [0, 2] and dish_on(ann, monday).batch.frozen == 3
  })
}

// ## Leaving

test "a batch stays when its cook leaves, even if a new time zone has made its night tomorrow" {
  play(() => {
    (ann, bo, _) = frozen_week()
    ann.send(Server.nights.assign(seen_night(ann, monday), id_of(bo)))
    has_moved = each(false, true)
    if has_moved { move_to(ann, "Pacific/Honolulu") }
    bo.send(Server.housemates.leave())
    expect dish_on(ann, monday).batch.frozen == 3
    rest = if has_moved { "other" } else { "later" }
    expect latest_news(ann)
      == ["Bo moved out, which gave Monday 1 March to Ann and freed their {rest} nights."]
  })
}

test "a batch is deleted with its household" {
  play(() => {
    ann = founder("Ann")
    cook(ann, monday, "Roast", spare: 2)
    freeze_some(ann, monday, 2)
    ann.send(Server.housemates.leave(deletes_plan: true))
    expect stored_rows("dinners").is_empty()
  })
}
