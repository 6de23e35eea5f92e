import test_tabs { BrowserTab, css }
import server/scenarios { TestClient }
import ./claims { use }
import ./dishes { cook }
import ./freezer { latest_news }
import ./households { home_of }
import ./main { play }
import ./moves { gets, move_dinner, soup_week }
import ./nights { seen_night }
import ./weeks { friday, thursday, wednesday }

with scenarios, test_tabs

// As `soup_week`, but the Tacos have moved to Thursday, whose Fish the Soup had claimed 2 of.
fn fish_week() -> (TestClient, TestClient, TestClient) {
  (ann, bo, cy) = soup_week()
  cook(ann, thursday, "Fish", spare: 2)
  use(cy, thursday, friday, 2)
  ann.send(Server.nights.free(home_of(ann), seen_night(ann, thursday)))
  move_dinner(bo, wednesday, thursday)
  (ann, bo, cy)
}

// The called-off dishes are listed first, from the oldest on. The first is number 0.
fn do_without(tab: BrowserTab, number: Int) {
  tab.click(css(".source:nth-of-type({number + 1}) button", text: "Do without"))
}

fn dropped(name: Str) -> List<Text> {
  ["Cy dropped a claim on the {name} from Thursday 4 March for Friday 5 March."]
}

test "doing without one of two called-off dishes leaves the dinner short of the other" {
  play(() => {
    (_, bo, cy) = fish_week()
    bo.send(Server.dishes.call_off(home_of(bo), seen_night(bo, thursday)))
    (number, name, left) = each((0, "Fish", "0 of 1 Tacos"), (1, "Tacos", "0 of 2 Fish"))
    do_without(cy.open_tab("/?night={friday}"), number)
    expect gets(cy, friday) == ["3 of 3 Roast", left]
    expect latest_news(cy) == dropped(name)
  })
}

test "doing without a called-off dish isn't reported as a claim on the one that has its night" {
  play(() => {
    cy = fish_week().2
    do_without(cy.open_tab("/?night={friday}"), 0)
    expect gets(cy, friday) == ["3 of 3 Roast", "1 of 1 Tacos"]
    expect latest_news(cy) == dropped("Fish")
  })
}

test "claiming the dish that has the night replaces the claims on those that were called off" {
  play(() => {
    (_, bo, cy) = fish_week()
    if each(true, false) {
      bo.send(Server.nights.free(home_of(bo), seen_night(bo, thursday)))
      cook(bo, thursday, "Tacos", spare: 2)
    }

    cy.open_tab("/?night={friday}").click("Claim 2 of Tacos")
    expect gets(cy, friday) == ["3 of 3 Roast", "2 of 2 Tacos"]
  })
}
