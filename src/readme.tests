// Follows the example in README.md press by press, so change the two together.
import test_tabs { css, open_tab }
import server/scenarios { wait }
import ./helpers/dates { march }
import ./helpers/tabs { join_by_form, open_night }
import ./main { play }

test "the example in README.md runs as shown" with scenarios, test_tabs {
  play(() => {
    ann = open_tab("/")
    join_by_form(ann, "Ann")
    ann.type("Household name", "Elm Street")
    for label in ["Set up our plan", "Household"] { ann.click(label) }
    code = Text(ann.value("Link to join").cut('#').1 else "")

    bo = open_tab("/join#{code}", browser: "private")
    join_by_form(bo, "Bo")
    bo.click("Join Elm Street")

    for label in ["Week", "Later week"] { ann.click(label) }
    open_night(ann, march(8))
    ann.click("I'll cook")
    ann.type("Dish", "Roast")
    ann.type("Spare portions", "4")
    ann.click("Add dish")

    bo.click("Later week")
    open_night(bo, march(11))
    bo.click("I'll cook")
    bo.type("Dish", "Soup")
    for label in ["Add dish", "Claim 3 of Roast", "Close"] { bo.click(label) }
    expect bo.texts(css(".arrowhead")) == ["3"]
    expect bo.is_visible("1 portion of Monday's Roast")

    wait(5s)
    ann.type("Spare portions", "1")
    expect ann.is_visible("Thursday's Soup will be 2 portions short.")
    ann.click("Save dish")

    wait(5s)
    expect bo.texts(css(".arrowhead")) == ["1/3"]
    expect bo.is_visible("2 portions short: there isn't enough of Monday's Roast.")
    open_night(bo, march(11))
    bo.click("Make do with 1")
    expect bo.count(css(".night.short")) == 0
  })
}
