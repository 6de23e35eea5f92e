import test_tabs { css }
import server/scenarios { wait }
import ./helpers/dates { friday, march, monday, sunday, thursday, tuesday, wednesday }
import ./helpers/people { home_of, id_of, set_zone, three_housemates }
import ./helpers/planning { call_off, cook, resize, use }
import ./helpers/reading { latest_news }
import ./helpers/set_ups { roast_week, soup_week, taco_week }
import ./housemates
import ./main { play }

with scenarios

test "the week says who changed what, and who that left short" with test_tabs {
  play(() => {
    (ann, _, cy) = roast_week()
    resize(ann, monday, 1)
    resize(ann, monday, 4)
    expect cy.open_tab("/").texts(css(".news :is(.headline, .badge)"))[..7] == [
      "Ann changed the Roast from Monday 1 March to 4 spare, good until Thursday 4 March.",
      "Tuesday 2 March is no longer short",
      "Thursday 4 March is now 1 short",
      "Ann changed the Roast from Monday 1 March to 1 spare, good until Thursday 4 March.",
      "Tuesday 2 March is now 1 short",
      "Thursday 4 March is now 3 short",
      "Bo claimed 2 of the Roast from Monday 1 March for Tuesday 2 March.",
    ]
  })
}

test "the news of another week's dish can't be taken for this week's" {
  play(() => {
    (ann, _, cy) = soup_week()
    cook(ann, march(15), "Roast", spare: 4)
    cook(cy, march(18), "Hash")
    use(cy, march(15), march(18), 3)
    expect latest_news(ann)
      == ["Cy claimed 3 of the Roast from Monday 15 March for Thursday 18 March."]

    resize(ann, march(15), 1)
    expect latest_news(ann) == [
      "Ann changed the Roast from Monday 15 March to 1 spare, good until Thursday 18 March.",
      "Thursday 18 March is now 2 short",
    ]

    call_off(ann, march(15))
    expect latest_news(ann)
      == ["Ann called off the Roast from Monday 15 March.", "Thursday 18 March is now 3 short"]

    resize(ann, monday, 4, keeps: 4)
    expect latest_news(ann) == [
      "Ann changed the Roast from Monday 1 March to 4 spare, good until Friday 5 March.",
      "Friday 5 March is now 1 short",
    ]
  })
}

test "only the latest 20 changes are kept" {
  play(() => {
    ann = roast_week().0
    for spare in 0..=24 { resize(ann, monday, spare) }
    items = ann.send(Server.news.latest())
    expect items.size == 20 and items[19].headline.contains("to 5 spare")
  })
}

test "the news says whom a leaver left short" with test_tabs {
  play(() => {
    (ann, bo, cy) = taco_week()
    cook(bo, wednesday, "Pie", spare: 2)
    use(cy, wednesday, thursday, 2)
    wait(24h)
    bo.send(Server.housemates.leave(home_of(bo)))

    tab = ann.open_tab("/")
    expect tab.count(css(".night.free[data-date='{wednesday}']")) == 1
    expect tab.texts(css(".news li:first-child :is(.headline, .badge)")) == [
      "Bo moved out, which gave Tuesday 2 March to Ann and freed their later nights.",
      "Thursday 4 March is now 2 short",
    ]
  })
}

test "a leaving lists each shorter dinner once, in order, with all that it's short by" {
  play(() => {
    (ann, bo, cy) = three_housemates()
    (eve, last_night) = (days.date(monday.day_number() + 364), days.date(monday.day_number() + 365))
    for date in [last_night, monday, friday, march(6), sunday] {
      cook(cy, date, "Stew", spare: 6, keeps: 7)
    }

    for date in [eve, tuesday, wednesday] { cook(bo, date, "Pie", spare: 6, keeps: 7) }
    use(cy, eve, last_night, 5)

    // Friday loses two dishes. Wednesday loses one too, but is freed.
    for (from, portions) in [(tuesday, 1), (wednesday, 2)] { use(cy, from, friday, portions) }
    use(bo, tuesday, wednesday, 1)

    // Saturday and Sunday are each 1 short already, and only Sunday loses more.
    for date in [march(6), sunday] { use(cy, friday, date, 1) }
    resize(cy, friday, 0)
    use(cy, tuesday, sunday, 1)

    // This puts the last night over a year away.
    set_zone(ann, "Pacific/Honolulu")
    ann.send(Server.housemates.remove(home_of(ann), id_of(bo)))
    expect ann.send(Server.news.latest())[0].consequences == [
      "Friday 5 March is now 3 short",
      "Sunday 7 March is now 2 short",
      "Tuesday 29 February is now 5 short",
    ]
  })
}
