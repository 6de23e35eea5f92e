import test_tabs { css }
import server/scenarios { TestClient, wait }
import ./helpers/dates { march, may_day, monday, sunday, thursday, tuesday, wednesday }
import ./helpers/people { founder, set_zone }
import ./helpers/planning { cook, freeze_some, plan_roast, resize, take_some, use }
import ./helpers/reading { week_of }
import ./helpers/set_ups { frozen_week, roast_week }
import ./helpers/tabs { open_night }
import ./main { play }

test "today is the household's own" with scenarios {
  play(() => {
    expect week_of(founder("Ann")).today == monday.day_number()
    behind = week_of(founder("Kai", zone: "Pacific/Honolulu"))
    expect behind.today == monday.day_number() - 1 and behind.monday == monday.day_number() - 7
  })
}

test "there's no week at the ends of the calendar" with scenarios {
  play(() => {
    extreme = time.Date.parse(each("0000-01-01", "9999-12-31"))
    expect founder("Ann").send(Server.weeks.around(extreme)) fails e and e.kind is :not_found
  })
}

// ## The drawing

// Monday's roast is cut to 3, which leaves Thursday 2 short. Tuesday's tacos leave 4 until Friday,
// and Thursday has 1. Sunday's pie leaves 5, and the Tuesday after has 3.
fn busy_week() -> TestClient {
  (ann, bo, cy) = roast_week()
  resize(ann, monday, 3)
  resize(bo, tuesday, 4)
  use(cy, tuesday, thursday, 1)
  cook(ann, sunday, "Pie", spare: 5)
  cook(bo, march(9), "Pasties")
  use(bo, sunday, march(9), 3)
  ann
}

test "the week is drawn with an arrow for each claim" with scenarios, test_tabs {
  play(() => {
    tab = busy_week().open_tab("/")
    expect tab.texts(css(".night .date"))
      == ["Today 1", "Tue 2", "Wed 3", "Thu 4", "Fri 5", "Sat 6", "Sun 7", "Tue 9"]
    expect tab.texts(css(".arrowhead")) == ["2", "1/3", "1", "3"]
    expect tab.texts(css(".tail")) == ["3", "2"]

    // It leaves the middle of Monday's row, and is the second of two to arrive in Thursday's.
    short_line = tab.attribute(css("path.short"), "d") else ""
    expect short_line.starts_with("M 0 50") and short_line.contains(" 112 366.6")
    expect tab.attribute(css(".arrowhead.short"), "aria-label")
      == "Monday to Thursday: 1 of 3 claimed"
    expect tab.attribute(css(".arrowhead.short"), "style")?.contains("top: 45.83") == true

    // The tacos run out at the foot of Friday, which is the fifth of eight rows.
    expect tab.attribute(css(".tail", text: "3"), "style")?.contains("top: 62.5%") == true

    tab.click("Later week")
    expect tab.texts(css(".night:not(.free) .dish")) == ["Pie", "Pasties"]
    expect tab.texts(css(".arrowhead, .tail")) == ["3", "2"]
  })
}

// Monday's roast feeds Tuesday and Thursday, and either may be the short one.
test "a solid arrow is drawn over a dashed one that shares its line" with scenarios, test_tabs {
  play(() => {
    ann = roast_week().0
    if each(true, false) {
      resize(ann, monday, 3)
    } else {
      resize(ann, monday, 1)
      wait(48h)
      resize(ann, monday, 4)
    }

    tab = ann.open_tab("/")
    expect tab.count(css("path.short ~ path.backing ~ path.met")) == 1
    expect tab.count(css("path.met ~ path.short")) == 0
    expect tab.attribute(css("path.backing"), "d") == tab.attribute(css("path.met"), "d")
  })
}

test "the week lists the meals left short, and what nobody will eat" with scenarios, test_tabs {
  play(() => {
    tab = busy_week().open_tab("/")
    expect tab.texts(css(".totals dd")) == ["7", "5", "1"]
    expect tab.texts(css(".short-meals p"))
      == ["Thursday's Soup · Cy", "2 portions short: there isn't enough of Monday's Roast."]
    expect tab.texts(css(".uneaten :is(p, button)")) == [
      "3 portions of Tuesday's Tacos", "Good until Friday 5 March", "Use on Wed", "Use on Fri",
      "2 portions of Sunday's Pie", "Good until Wednesday 10 March",
    ]

    open_night(tab, sunday)
    tab.type("Spare portions", "2")
    expect tab.texts(css(".totals dd")) == ["6", "3", "2"]
  })
}

test "last Sunday's shortage is marked but not counted, though its cause is a week older"
    with scenarios, test_tabs {
  play(() => {
    ann = founder("Ann")
    cook(ann, sunday, "Ham", spare: 3, keeps: 7)
    cook(ann, march(14), "Soup", spare: 2)
    cook(ann, march(15), "Risotto")
    use(ann, sunday, march(14), 3)
    use(ann, march(14), march(15), 2)
    resize(ann, sunday, 2, keeps: 7)

    tab = ann.open_tab("/?week=2027-03-15")
    expect tab.texts(css(".night.short :is(.dish, .badge)")) == ["Soup", "1 short"]
    expect tab.texts(css(".arrowhead")) == ["2"]
    expect tab.texts(css(".totals dd")) == ["2", "0", "0"]
  })
}

test "portions have gone off once their last day has passed" with scenarios, test_tabs {
  play(() => {
    ann = roast_week().0
    wait(72h)
    expect ann.open_tab("/").is_visible("Good until Thursday 4 March")
    scenarios.move_clock(24h)
    expect ann.open_tab("/").is_visible("Went off after Thursday 4 March")
  })
}

test "an empty week has seven free nights, and nothing to count" with scenarios, test_tabs {
  play(() => {
    tab = founder("Ann").open_tab("/")
    expect tab.count(css(".night.free")) == 7 and tab.count(css(".arrows")) == 0
    expect tab.texts(css(".totals dd")) == ["0", "0", "0"]
  })
}

test "a cook is alerted to their own short dinner in any week, until it has passed"
    with scenarios, test_tabs {
  play(() => {
    (ann, bo, cy) = roast_week()
    resize(ann, monday, 3)
    bos_tab = bo.open_tab("/")
    expect bos_tab.count(css(".alert")) == 0
    tab = cy.open_tab("/?week=2027-04-01")
    expect tab.is_visible("Your dinner on Thursday 4 March is 2 portions short.")
    tab.click("Sort out Thursday 4 March")
    expect tab.is_visible("Make do with 1")

    // An open tab would follow changes through all four days.
    tab.close()
    bos_tab.close()
    wait(96h)
    expect cy.open_tab("/").count(css(".alert")) == 0
  })
}

test "a cook is still alerted if a new time zone has put their dinner over a year away"
    with scenarios {
  play(() => {
    ann = founder("Ann")
    (eve, last_night) = (days.date(monday.day_number() + 364), days.date(monday.day_number() + 365))
    for date in [eve, last_night] { cook(ann, date, "Stew", spare: 2) }
    use(ann, eve, last_night, 2)
    resize(ann, eve, 0)
    set_zone(ann, "Pacific/Honolulu")
    expect ann.send(Server.weeks.my_short_dinners())
      == [ShortDinner { day: last_night.day_number(), short_by: 2 }]
  })
}

// ## The freezer

test "the week shows how many of a dish's portions were frozen, and doesn't call them waste"
    with scenarios, test_tabs {
  play(() => {
    ann = frozen_week().0
    take_some(ann, monday, 1)
    tab = ann.open_tab("/")
    expect tab.texts(css(".night .spare small")) == ["5 fresh, use by Thu 4", "3 frozen"]
    expect tab.count(css(".night .dot")) == 8 and tab.count(css(".night .dot.frozen")) == 3
    expect tab.texts(css(".totals dd")) == ["5", "0", "0"]
    expect tab.texts(css(".uneaten p"))
      == ["Nothing! Every spare portion has a dinner to go to, or was frozen."]
    expect tab.count(css(".freezer-card, .tail")) == 0
  })
}

test "each dinner that claims from the freezer has one arrow from it" with scenarios, test_tabs {
  play(() => {
    (ann, bo, cy) = frozen_week()
    resize(bo, tuesday, 4)
    wait(24h)
    freeze_some(bo, tuesday, 4)
    plan_roast(ann, wednesday, 1)
    use(cy, monday, thursday, 2, :frozen)
    use(cy, tuesday, thursday, 4, :frozen)
    take_some(ann, monday, 1)

    tab = ann.open_tab("/")
    expect tab.texts(css(".freezer .arrowhead")) == ["1", "5/6"]
    expect tab.attribute(css(".arrowhead.short"), "aria-label")
      == "Freezer to Thursday: 5 of 6 claimed"
    expect tab.texts(css(".freezer-card small")) == ["6 portions for this week's dinners"]
    expect tab.texts(css(".totals dd")) == ["11", "0", "1"]

    // It leaves the middle of the first row, and is the second of two to arrive in the fifth.
    short_line = tab.attribute(css("path.short"), "d") else ""
    expect short_line.starts_with("M 0 50") and short_line.contains(" 112 466.6")
  })
}

test "a batch's unclaimed portions are waste only in the week of its use-by date"
    with scenarios, test_tabs {
  play(() => {
    (ann, bo, _) = frozen_week()
    plan_roast(bo, may_day(30), 1)
    for date in [may_day(23), may_day(31)] {
      expect ann.open_tab("/?week={date}").texts(css(".totals dd")) == ["0", "0", "0"]
    }

    tab = ann.open_tab("/?week=2027-05-24")
    expect tab.attribute(css(".arrowhead"), "aria-label") == "Freezer to Sunday: 1 of 1 claimed"
    expect tab.texts(css(".totals dd")) == ["1", "2", "0"]
    expect tab.texts(css(".uneaten p"))
      == ["2 portions of the frozen Roast from 1 March", "Good until Sunday 30 May"]

    take_some(ann, monday, 1)
    use(bo, monday, may_day(30), 0, :frozen)
    wait(5s)
    expect tab.texts(css(".totals dd")) == ["0", "2", "0"]
    expect tab.texts(css(".freezer-card small")) == ["2 unclaimed, with a use-by date this week"]
  })
}

test "last week's shortage of a frozen portion is marked, though its batch is 90 days older"
    with scenarios, test_tabs {
  play(() => {
    (ann, bo, _) = frozen_week()
    cook(bo, may_day(30), "Hash", spare: 1)
    use(bo, monday, may_day(30), 2, :frozen)
    use(bo, monday, tuesday, 1, :frozen)
    take_some(ann, monday, 1)
    expect ann.open_tab("/?week=2027-05-31").texts(css(".night.short :is(.dish, .badge)"))
      == ["Hash", "1 short"]
  })
}
