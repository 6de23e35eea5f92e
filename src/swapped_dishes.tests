// A night gets another dish, while its cook has a device that still shows the old one.
import test_tabs { BrowserTab }
import time
import server/scenarios { TestClient }
import ../share/dinner { Details }
import ../share/plan
import ./dishes
import ./helpers/dates { monday, sunday, thursday, tuesday, wednesday }
import ./helpers/people { home_of, three_housemates }
import ./helpers/planning { call_off, cook, freeze_some, move_dinner, rename, use }
import ./helpers/reading { dish_on, gets, week_of }
import ./helpers/set_ups { soup_week }
import ./helpers/tabs { open_night, press_and_reconnect }
import ./main { play }
import ./nights

with scenarios, test_tabs

fn told_why(night: Str) -> Text {
  "The dish that you saw on {night} has been moved or called off, so nothing was saved."
}

fn offline_tab(client: TestClient, date: time.Date) -> BrowserTab {
  tab = client.open_tab("/?night={date}")
  tab.set_network(:offline)
  tab
}

test "a note isn't saved on a dish that looks the same, and stays with its own" {
  play(() => {
    bo = three_housemates().1
    for date in [wednesday, sunday] { cook(bo, date, "Pasta", spare: 2) }
    tab = offline_tab(bo, wednesday)
    tab.type("Note for later cooks", "Has nuts")
    move_dinner(bo, wednesday, thursday)
    move_dinner(bo, sunday, wednesday)
    press_and_reconnect(tab, "Save dish")
    expect [wednesday, thursday].map(date => dish_on(bo, date).details.note) == ["", ""]
    expect tab.is_visible(told_why("Wednesday 3 March"))
    expect tab.value("Note for later cooks") == ""

    tab.click("Close")
    open_night(tab, thursday)
    expect tab.value("Note for later cooks") == "Has nuts"
    tab.click("Save dish")
    expect [wednesday, thursday].map(date => dish_on(bo, date).details.note) == ["", "Has nuts"]
  })
}

test "a claim isn't saved on a dinner that has taken its night, but is on a renamed one" {
  play(() => {
    (ann, bo, _) = soup_week()
    cook(bo, tuesday, "Pie")
    cook(bo, thursday, "Curry")
    (is_frozen, is_swapped) = (each(false, true), each(true, false))
    if is_frozen { freeze_some(ann, monday, 1) }
    tab = offline_tab(bo, tuesday)
    if is_swapped {
      move_dinner(bo, tuesday, sunday)
      move_dinner(bo, thursday, tuesday)
    } else {
      rename(bo, tuesday, "Fish pie")
    }

    name = if is_frozen { "frozen Roast" } else { "Roast" }
    press_and_reconnect(tab, "Claim 1 of {name}")
    expected: List<Text> = if is_swapped { [] } else { ["1 of 1 {name}"] }
    expect gets(bo, tuesday) == expected and gets(bo, sunday).is_empty()
    expect tab.is_visible(told_why("Tuesday 2 March")) == is_swapped
  })
}

// ## Every press, and everything that can become of a dish

table Press  | button: Str {
  note       | "Save dish"
  raise      | "Claim 2 of Roast"
  drop       | "Claim 0 of Roast"
  frozen     | "Claim 1 of frozen Roast"
  do_without | "Do without"
}

table Fate        | keeps_night: Bool {
  untouched       | true
  renamed         | true
  moved_and_back  | true
  moved           | false
  moved_and_taken | false
  swapped         | false
  called_off      | false
  cooked_afresh   | false
}

// Bo's Wednesday and Thursday are alike. Each claims 1 of the Roast, and 1 of a called-off Fish.
fn twin_dinners() -> TestClient {
  (ann, bo, _) = three_housemates()
  cook(ann, monday, "Roast", spare: 8, keeps: 7)
  freeze_some(ann, monday, 2)
  cook(ann, tuesday, "Fish", spare: 2)
  for date in [wednesday, thursday] {
    cook(bo, date, "Pasta")
    for from in [monday, tuesday] { use(bo, from, date, 1) }
  }

  call_off(ann, tuesday)
  bo
}

fn befall_wednesday(bo: TestClient, fate: Fate) {
  if fate is :moved_and_back | :moved | :moved_and_taken | :swapped {
    move_dinner(bo, wednesday, sunday)
  }

  if fate is :called_off | :cooked_afresh { call_off(bo, wednesday) }
  match fate {
    :renamed => rename(bo, wednesday, "Penne")
    :moved_and_back => move_dinner(bo, sunday, wednesday)
    :moved_and_taken => bo.send(Server.nights.volunteer(home_of(bo), wednesday))
    :swapped => move_dinner(bo, thursday, wednesday)
    :cooked_afresh => bo.send(Server.dishes.add(home_of(bo), wednesday, Details { name: "Pasta" }))
    else => {}
  }
}

fn changed_nights(before: plan.Plan, after: plan.Plan) -> List<Int> {
  after.dinners.keys().filter(day => after.dinners.get(day) != before.dinners.get(day))
}

test "a press changes the dinner that was shown, or else none, and says why" {
  set_time_limit(5m)
  play(() => {
    (press, fate) = (Press.all[each(0..Press.all.size)], Fate.all[each(0..Fate.all.size)])
    bo = twin_dinners()
    tab = offline_tab(bo, wednesday)
    if press == :note { tab.type("Note for later cooks", "Has nuts") }
    befall_wednesday(bo, fate)

    before = week_of(bo).plan
    press_and_reconnect(tab, press.button)
    expect tab.is_visible(told_why("Wednesday 3 March")) == not fate.keeps_night

    // The form shows them the other edit first.
    if press == :note and fate == :renamed { tab.click(press.button) }
    expected: List<Int> = if fate.keeps_night { [wednesday.day_number()] } else { [] }
    expect changed_nights(before, week_of(bo).plan) == expected
  })
}

test "a claim from a screen that showed no dish goes by the night" {
  play(() => {
    bo = twin_dinners()
    call_off(bo, wednesday)
    tab = offline_tab(bo, wednesday)
    befall_wednesday(bo, each(:untouched, :cooked_afresh, :swapped))
    press = each(Press.raise, Press.frozen)
    press_and_reconnect(tab, press.button)
    expected: List<Text> = if press == :raise {
      ["2 of 2 Roast", "0 of 1 Fish"]
    } else {
      ["1 of 1 Roast", "0 of 1 Fish", "1 of 1 frozen Roast"]
    }

    expect gets(bo, wednesday) == expected
  })
}
