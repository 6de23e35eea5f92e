// Longer stories from `soup_week`, which pin the words that people are shown.
import test_tabs { css }
import server/scenarios { wait }
import ./helpers/dates { friday, march, monday, saturday, thursday, wednesday }
import ./helpers/people { home_of, id_of }
import ./helpers/planning {
  call_off, cook, free, freeze_some, move_dinner, rename, resize, take_some, use,
}
import ./helpers/reading { gets, latest_news, short_by }
import ./helpers/set_ups { soup_week }
import ./housemates
import ./main { play }

with scenarios, test_tabs

test "making do with a dish replaces the claim on the one that was called off on its night" {
  play(() => {
    (ann, bo, cy) = soup_week()
    use(cy, wednesday, friday, 2)
    cook(ann, thursday, "Fish", spare: 2)
    use(cy, thursday, friday, 2)
    free(ann, thursday)
    move_dinner(bo, wednesday, thursday)
    resize(bo, thursday, 1)
    expect short_by(cy, [friday]) == [3]

    cy.open_tab("/?night={friday}").click("Make do with 1")
    expect gets(cy, friday) == ["3 of 3 Roast", "1 of 1 Tacos"] and short_by(cy, [friday]) == [0]
    expect latest_news(cy)
      == ["Cy claimed 1 of the Tacos from Thursday 4 March for Friday 5 March."]
  })
}

test "dropping a frozen claim leaves the fresh one, and the batch is still on offer" {
  play(() => {
    (ann, _, cy) = soup_week()
    freeze_some(ann, monday, 1)
    use(cy, monday, friday, 1, :frozen)
    tab = cy.open_tab("/?night={friday}")
    tab.click("Claim 0 of frozen Roast")
    expect gets(cy, friday) == ["3 of 3 Roast", "1 of 1 Tacos"]
    expect latest_news(cy)
      == ["Cy dropped a claim on the frozen Roast from Monday 1 March for Friday 5 March."]
    expect tab.texts(css(".source.freezer p"))
      == ["From 1 March, with 1 unclaimed. Use by Sunday 30 May."]
  })
}

test "the news of a freed night says who has recovered, and that of a leaving doesn't" {
  play(() => {
    (ann, bo, cy) = soup_week()
    use(cy, wednesday, friday, 0)
    resize(ann, monday, 3, keeps: 4)
    expect short_by(cy, [friday]) == [2]
    if each(true, false) {
      free(bo, wednesday)
      expect latest_news(cy) == ["Bo freed Wednesday 3 March.", "Friday 5 March is no longer short"]
    } else {
      bo.send(Server.housemates.leave(home_of(bo)))
      expect latest_news(cy) == ["Bo moved out, which freed their nights."]
    }

    expect short_by(cy, [friday]) == [0]
  })
}

test "a dish that's renamed and called off is done without by the name that it was claimed under" {
  play(() => {
    (ann, _, cy) = soup_week()
    rename(ann, monday, "Nut roast")
    expect latest_news(cy) == ["Ann edited the Nut roast from Monday 1 March."]
    call_off(ann, monday)
    expect latest_news(cy) == [
      "Ann called off the Nut roast from Monday 1 March.",
      "Wednesday 3 March is now 2 short",
      "Friday 5 March is now 3 short",
    ]

    tab = cy.open_tab("/?night={friday}")
    expect tab.texts(css(".outcome.short")) == ["3 portions short: Monday's Roast was called off."]
    tab.click("Do without")
    expect latest_news(cy)
      == ["Cy dropped a claim on the Roast from Monday 1 March for Friday 5 March."]
  })
}

test "a dish's night and the Freezer page say where its fresh and frozen portions go" {
  play(() => {
    (ann, bo, cy) = soup_week()
    resize(ann, monday, 9, keeps: 4)
    freeze_some(ann, monday, 4)
    cook(bo, march(10), "Pie")
    use(bo, monday, march(10), 2, :frozen)
    cook(cy, march(20), "Hash")
    use(cy, monday, march(20), 2, :frozen)
    take_some(ann, monday, 1)
    resize(ann, monday, 8, keeps: 4)

    tab = ann.open_tab("/?night={monday}")
    expect tab.texts(css(".destinations :is(h3, p)"))
      == ["Where its portions go", "Wednesday's Tacos 2", "Friday's Soup 2 of 3"]
    eaters: List<Text> = ["Pie on Wednesday 10 March 2", "Hash on Saturday 20 March 1 of 2"]
    expect tab.texts(css(".batch h3")) == ["4 portions frozen"]
    expect tab.texts(css(".batch p:not(.muted)")) == eaters + ["Taken out 1"]

    tab.visit("/freezer")
    expect tab.texts(css("tbody :is(td, th)"))[3..5] == ["3", "0"]
    expect tab.texts(css(".claimants p")) == eaters
  })
}

test "a claim on a night that has no dish is refused in its own words, fresh or frozen" {
  play(() => {
    cy = soup_week().2
    for date in [thursday, saturday] {
      expect use(cy, date, friday, 1) fails e and e.message == "Nothing is being cooked that night."
    }

    expect use(cy, thursday, friday, 1, :frozen) fails e
      and e.message == "Nothing was cooked that night."
    expect use(cy, saturday, friday, 1, :frozen) fails e
      and e.message == "Portions can only be used after the night that they're cooked."
  })
}

test "someone who is removed while they're asked about leaving is told, and makes no news" {
  play(() => {
    (ann, bo, _) = soup_week()
    tab = bo.open_tab("/household")
    tab.click("Leave this household")
    ann.send(Server.housemates.remove(home_of(ann), id_of(bo)))
    wait(5s)
    tab.click("Leave")
    expect tab.is_visible("You no longer live in that household, so nothing was changed.")
    expect tab.texts(css("h1")) == ["You aren't in a household."]
    expect latest_news(ann)[0] == "Ann removed Bo, which freed their nights."
  })
}
