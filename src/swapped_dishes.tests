// A night gets another dish, while its cook has a device that still shows the old one.
import calls { Edit }
import test_tabs { BrowserTab, css }
import time
import server/scenarios { TestClient, wait }
import ../share/dinner { Details }
import ./dishes { cook, dish_on }
import ./freezer { freeze_some }
import ./households { home_of }
import ./invitations { three_housemates }
import ./main { play }
import ./moves { move_dinner, soup_week }
import ./weeks { monday, open_night, sunday, thursday, tuesday, wednesday, week_of }

with scenarios, test_tabs

fn told_why(night: Str) -> Text {
  "The dish that you saw on {night} has been moved or called off, so nothing was saved."
}

fn offline_tab(client: TestClient, date: time.Date) -> BrowserTab {
  tab = client.open_tab("/?night={date}")
  tab.set_network(:offline)
  tab
}

fn press_and_reconnect(tab: BrowserTab, label: Str) {
  tab.click(label)
  tab.set_network(:ok)
  wait(10s)
}

fn rename(client: TestClient, date: time.Date, name: dinner.DishName) {
  was = dish_on(client, date).details
  _ = client.send(Server.dishes.change(home_of(client), date, Edit.of(was, Details {
    ..was,
    name,
  })))
}

// How many portions a dinner claims, fresh or frozen.
fn claimed_for(client: TestClient, date: time.Date) -> Int {
  (saved, day) = (week_of(client).plan, date.day_number())
  (saved.transfers_to(day) + saved.frozen_transfers_to(day)).sum(it => it.wanted)
}

test "a note isn't saved on a dish that looks the same, and stays with its own" {
  play(() => {
    bo = three_housemates().1
    for date in [wednesday, sunday] { cook(bo, date, "Pasta", spare: 2) }
    tab = offline_tab(bo, wednesday)
    tab.type("Note for later cooks", "Has nuts")
    move_dinner(bo, wednesday, thursday)
    move_dinner(bo, sunday, wednesday)
    press_and_reconnect(tab, "Save dish")
    expect [wednesday, thursday].map(date => dish_on(bo, date).details.note) == ["", ""]
    expect tab.is_visible(told_why("Wednesday 3 March"))
    expect tab.value("Note for later cooks") == ""

    tab.click("Close")
    open_night(tab, thursday)
    expect tab.value("Note for later cooks") == "Has nuts"
    tab.click("Save dish")
    expect [wednesday, thursday].map(date => dish_on(bo, date).details.note) == ["", "Has nuts"]
  })
}

test "a claim isn't saved on a dinner that has taken its night, but is on a renamed one" {
  play(() => {
    (ann, bo, _) = soup_week()
    cook(bo, tuesday, "Pie")
    cook(bo, thursday, "Curry")
    (is_frozen, is_swapped) = (each(false, true), each(true, false))
    if is_frozen { freeze_some(ann, monday, 1) }
    tab = offline_tab(bo, tuesday)
    if is_swapped {
      move_dinner(bo, tuesday, sunday)
      move_dinner(bo, thursday, tuesday)
    } else {
      rename(bo, tuesday, "Fish pie")
    }

    press_and_reconnect(tab, if is_frozen { "Claim 1 of frozen Roast" } else { "Claim 1 of Roast" })
    expect claimed_for(bo, tuesday) == if is_swapped { 0 } else { 1 }
    expect claimed_for(bo, sunday) == 0
    expect tab.is_visible(told_why("Tuesday 2 March")) == is_swapped
  })
}
