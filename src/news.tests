import test_tabs { css }
import server/scenarios
import ./claims { roast_week }
import ./dishes { resize }
import ./main { play }
import ./weeks { monday }

with scenarios

test "the week says who changed what, and who that left short" with test_tabs {
  play(() => {
    (ann, _, cy) = roast_week()
    resize(ann, monday, 1)
    resize(ann, monday, 4)
    expect cy.open_tab("/").texts(css(".news :is(.headline, .badge)"))[..7] == [
      "Ann changed Monday's Roast to 4 spare, good until Thursday.",
      "Tuesday is no longer short",
      "Thursday is now 1 short",
      "Ann changed Monday's Roast to 1 spare, good until Thursday.",
      "Tuesday is now 1 short",
      "Thursday is now 3 short",
      "Bo claimed 2 of Monday's Roast for Tuesday 2 March.",
    ]
  })
}

test "only the latest 20 changes are kept" {
  play(() => {
    ann = roast_week().0
    for spare in 0..=24 { resize(ann, monday, spare) }
    items = ann.send(Server.news.latest())
    expect items.size == 20 and items[19].headline.contains("to 5 spare")
  })
}
