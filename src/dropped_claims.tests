// Doing without a dish that a dinner has claimed, fresh or frozen.
import test_tabs { BrowserTab, css }
import server/scenarios { TestClient, wait }
import ../share/dinner { DishName, Kind }
import ../share/pot { SomePortions }
import ./helpers/dates { friday, march, may_day, monday, sunday, thursday, wednesday }
import ./helpers/people { three_housemates }
import ./helpers/planning {
  call_off, cook, dropping, free, freeze_some, move_dinner, put_some_back, resize, use,
}
import ./helpers/reading { dish_on, gets, latest_news }
import ./helpers/set_ups { fish_week, soup_week }
import ./main { play }

with scenarios

// The called-off dishes are listed first, from the oldest on. The first is number 0.
fn do_without(tab: BrowserTab, number: Int) {
  tab.click(css(".source:nth-of-type({number + 1}) button", text: "Do without"))
}

fn dropped(name: Str) -> List<Text> {
  ["Cy dropped a claim on the {name} from Thursday 4 March for Friday 5 March."]
}

test "doing without one of two called-off dishes leaves the dinner short of the other"
    with test_tabs {
  play(() => {
    (_, bo, cy) = fish_week()
    call_off(bo, thursday)
    (number, name, left) = each((0, "Fish", "0 of 1 Tacos"), (1, "Tacos", "0 of 2 Fish"))
    do_without(cy.open_tab("/?night={friday}"), number)
    expect gets(cy, friday) == ["3 of 3 Roast", left]
    expect latest_news(cy) == dropped(name)
  })
}

test "doing without a called-off dish isn't reported as a claim on the one that has its night"
    with test_tabs {
  play(() => {
    cy = fish_week().2
    do_without(cy.open_tab("/?night={friday}"), 0)
    expect gets(cy, friday) == ["3 of 3 Roast", "1 of 1 Tacos"]
    expect latest_news(cy) == dropped("Fish")
  })
}

test "claiming the dish that has the night replaces the claims on those that were called off"
    with test_tabs {
  play(() => {
    (_, bo, cy) = fish_week()
    if each(true, false) {
      free(bo, thursday)
      cook(bo, thursday, "Tacos", spare: 2)
    }

    cy.open_tab("/?night={friday}").click("Claim 2 of Tacos")
    expect gets(cy, friday) == ["3 of 3 Roast", "2 of 2 Tacos"]
  })
}

// ## Any claims on one night

// Cy's Friday claims all of a new dish, which then moves to Thursday with none to spare.
fn add_shortage(
  ann: TestClient,
  cy: TestClient,
  name: DishName,
  portions: SomePortions,
  kind: Kind,
) {
  cook(ann, monday, name, spare: portions, keeps: 7)
  if kind == :frozen {
    freeze_some(ann, monday, portions)
    use(cy, monday, friday, portions, :frozen)

    // Claimed portions can only be put back while their dinner is past the use-by date.
    move_dinner(cy, friday, may_day(31))
    put_some_back(ann, monday, portions)
    move_dinner(cy, may_day(31), friday)
  } else {
    use(cy, monday, friday, portions)
  }

  resize(ann, monday, 0)
  move_dinner(ann, monday, thursday)
}

fn none_of(claims: [(Text, SomePortions)]) -> List<Text> {
  claims.map(((name, portions)) => Text("0 of {portions} {name}"))
}

test "doing without any one dish leaves every other claim, and the news names that dish"
    with test_tabs {
  set_time_limit(5m)
  play(() => {
    (ann, _, cy) = three_housemates()
    cook(cy, friday, "Soup")
    (kind, last) = (each(Kind.fresh, Kind.frozen), each("called off", "replaced", "short"))
    dishes: List<(DishName, SomePortions)> = [("Fish", 1), ("Pie", 2), ("Fish", 3)]
    for i, (name, portions) in dishes {
      add_shortage(ann, cy, name, portions, kind)
      if i < 2 or last != "short" { free(ann, thursday) }
    }

    if last == "replaced" { cook(ann, thursday, "Curry", spare: 1) }

    var left = dishes.map(((name, portions)) => (kind.label(name), portions))
    expect gets(cy, friday) == none_of(left)
    tab = cy.open_tab("/?night={friday}")
    for number in [each(0..3), each(0..2), 0] {
      do_without(tab, number)
      (name, _) = left.remove(number)
      expect gets(cy, friday) == none_of(left)
      expect latest_news(cy) == dropped(name)
      wait(1s)
    }
  })
}

test "claiming 0 of a dish is doing without it" with test_tabs {
  play(() => {
    cy = fish_week().2
    cy.open_tab("/?night={friday}").click("Claim 0 of Tacos")
    expect gets(cy, friday) == ["3 of 3 Roast", "0 of 2 Fish"]
    expect latest_news(cy) == dropped("Tacos")
  })
}

test "an older claim isn't served again after the clock has been set back" {
  play(() => {
    (ann, bo, cy) = soup_week()
    move_dinner(bo, wednesday, sunday)

    // The Soup has passed, so its claim stays on Sunday when the Tacos move on.
    wait(112h)
    move_dinner(bo, sunday, march(9))
    scenarios.move_clock(-100h)
    cook(ann, thursday, "Fish", spare: 1)
    use(cy, thursday, friday, 1)
    move_dinner(ann, thursday, sunday)
    free(ann, sunday)
    move_dinner(bo, march(9), sunday)

    expect use(cy, sunday, friday, 0) fails e and e.message == "That night has passed."
    cy.send(dropping(cy, sunday, friday, dish_id: dish_on(cy, sunday).id))
    use(cy, sunday, friday, 0)
    expect gets(cy, friday) == ["3 of 3 Roast"]
  })
}
