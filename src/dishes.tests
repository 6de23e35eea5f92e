import test_tabs { css }
import server/scenarios { becomes_true, wait }
import ../share/pot { KeepingDays }
import ./helpers/dates { monday, tuesday, wednesday }
import ./helpers/people { founder, home_of, three_housemates }
import ./helpers/planning { call_off, cook, editing, resize }
import ./helpers/reading { dish_on }
import ./helpers/set_ups { roast_week, taco_week }
import ./helpers/tabs { open_night }
import ./households
import ./housemates
import ./invitations
import ./main { play }
import ./news
import ./nights

with scenarios

test "nobody but its cook can change a dish, not even the organizer" {
  play(() => {
    (ann, bo, cy) = three_housemates()
    cook(bo, monday, "Roast", spare: 4)
    for other in [ann, cy] {
      expect resize(other, monday, 1) fails e and e.kind is :forbidden
      expect other.send(Server.dishes.add(home_of(other), monday, Details { name: "Fish" })) fails e
        and e.kind is :forbidden
      expect call_off(other, monday) fails e and e.kind is :forbidden
    }

    resize(bo, monday, 2, keeps: 5)
    expect dish_on(bo, monday).details == Details { name: "Roast", spare: 2, keeps: 5 }
  })
}

test "a screen that's out of date can't overwrite a dish" {
  play(() => {
    ann = founder("Ann")
    cook(ann, monday, "Roast", spare: 4)
    stale = editing(ann, monday, Details { name: "Fish" })
    resize(ann, monday, 2)
    expect ann.send(stale) fails e and e.code == "changed_elsewhere"
    expect ann.send(Server.dishes.add(home_of(ann), monday, Details { name: "Fish" })) fails e
      and e.message == "You're already cooking Roast that night."
    call_off(ann, monday)
    expect ann.send(stale) fails e
      and e.message
        == "The dish that you saw on Monday 1 March has been moved or called off, so nothing was saved."
  })
}

test "the morning after, a dish can be corrected but not called off" {
  play(() => {
    ann = founder("Ann")
    cook(ann, monday, "Roast", spare: 4)
    wait(24h)
    resize(ann, monday, 1)
    expect call_off(ann, monday) fails e and e.message == "That night has passed."
    expect dish_on(ann, monday).details.spare == 1
  })
}

// ## Through the page

test "a cook enters a dish, and is told of a mistake" with test_tabs {
  play(() => {
    tab = founder("Ann").open_tab("/?night=2027-03-02")
    tab.click("I'll cook")
    tab.type("Dish", "Dal")
    tab.type("Spare portions", "99")
    tab.click("Add dish")
    expect tab.is_visible("Enter a number from 0 to 24.")
    tab.type("Spare portions", "4")
    tab.click("One more")
    tab.type("They keep for", "2")
    tab.click("Add dish")
    expect tab.texts(css(".night:not(.free) :is(.dish, .spare)"))
      == ["Dal", "5 spare, use by Thu 4"]
  })
}

test "changing Monday shows what happens to Thursday, to others only once it's saved"
    with test_tabs {
  play(() => {
    (ann, _, cy) = roast_week()
    (tab, cys_tab) = (ann.open_tab("/?night=2027-03-01"), cy.open_tab("/"))
    short_meals = css(".night.short :is(.dish, .badge)")
    expect tab.count(css(".night .dot")) == 6 and tab.count(css(".night .dot.unclaimed")) == 1
    tab.type("Spare portions", "1")
    expect tab.texts(css(".effects p"))
      == ["Tuesday's Tacos will be 1 portion short.", "Thursday's Soup will be 3 portions short."]
    tab.type("Spare portions", "3")
    expect tab.texts(short_meals) == ["Soup", "2 short"]
      and tab.is_visible("Preview, not saved yet")
    wait(5s)
    expect cys_tab.count(short_meals) == 0

    tab.click("Save dish")
    expect not tab.is_visible("Preview, not saved yet")
    expect becomes_true(5s, () => cys_tab.texts(short_meals) == ["Soup", "2 short"])
    tab.type("Spare portions", "7")
    expect tab.texts(css(".effects p"))
      == ["Thursday's Soup will have all it needs.", "2 portions will be unclaimed."]
  })
}

test "a preview ends when it's undone, or when its sheet is closed" with test_tabs {
  play(() => {
    tab = roast_week().0.open_tab("/?night=2027-03-01")
    tab.type("They keep for", "2")
    expect tab.texts(css(".night .badge")) == ["3 short"]
    tab.click(each("Undo changes", "Close"))
    expect tab.count(css(".night .badge")) == 0 and not tab.is_visible("Preview, not saved yet")
  })
}

test "what's typed about a dish is still there when its sheet is opened again" with test_tabs {
  play(() => {
    ann = roast_week().0
    ann.send(Server.nights.volunteer(home_of(ann), wednesday))
    (tab, date) = (ann.open_tab("/"), each(monday, wednesday))
    open_night(tab, date)
    tab.type("Dish", "Satay")
    tab.type("Note for later cooks", "Has peanuts.")
    if each(true, false) { tab.press("escape") } else { tab.click("Close") }
    open_night(tab, date)
    expect tab.value("Dish") == "Satay" and tab.value("Note for later cooks") == "Has peanuts."

    // Once it's saved, it doesn't come back in place of the next dish.
    tab.click(if date == monday { "Save dish" } else { "Add dish" })
    expect dish_on(ann, date).details.note == "Has peanuts."
    for label in ["Call off this dish", "Call it off"] { tab.click(label) }
    expect tab.value("Dish") == ""
  })
}

test "a preview doesn't take portions from a dinner that has eaten them" with test_tabs {
  play(() => {
    ann = roast_week().0
    wait(48h)
    tab = ann.open_tab("/?night=2027-03-01")
    tab.type("Spare portions", "1")
    expect tab.texts(css(".effects p")) == ["Tuesday's dinner has already used those portions."]
    expect tab.count(css(".night.short")) == 0
  })
}

type Few = Int where 0 <= it <= 6

test "the week that's previewed is the week that Save leaves" (
  earlier_spare: Few,
  days_later: Few,
  edits: [(Few, KeepingDays); 3],
) with test_tabs {
  set_time_limit(5m)
  play(() => {
    ann = roast_week().0
    resize(ann, monday, earlier_spare)
    wait(24h * days_later)
    tab = ann.open_tab("/?night=2027-03-01")
    drawing = css(".night, .arrowhead, .tail, .totals dd, .short-meals p")
    for (spare, keeps) in edits {
      tab.type("Spare portions", "{spare}")
      tab.type("They keep for", "{keeps}")
      previewed = tab.texts(drawing)
      tab.click("Save dish")
      fresh_tab = ann.open_tab("/")
      expect fresh_tab.texts(drawing) == previewed
      fresh_tab.close()
    }
  })
}

test "a cook is told who would be short before they call off a dish" with test_tabs {
  play(() => {
    tab = roast_week().0.open_tab("/?night=2027-03-01")
    tab.click("Call off this dish")
    expect tab.is_visible("That leaves Tuesday's Tacos and Thursday's Soup short.")
    tab.click("Call it off")
    expect tab.texts(css(".night .badge")) == ["2 short", "3 short"]
  })
}

// ## A leaver's dish

test "the organizer corrects a leaver's dish, and sees first whom that leaves short"
    with test_tabs {
  play(() => {
    (ann, bo, cy) = taco_week()
    wait(48h)
    bo.send(Server.housemates.leave(home_of(bo)))
    tab = ann.open_tab("/?night=2027-03-02")
    tab.type("Spare portions", "1")
    expect tab.texts(css(".effects p")) == ["Thursday's Soup will be 1 portion short."]
    expect tab.is_visible("Preview, not saved yet")
    tab.click("Save dish")

    cys_tab = cy.open_tab("/?night=2027-03-02")
    expect cys_tab.texts(css(".night.short :is(.dish, .badge)")) == ["Soup", "1 short"]
    expect cys_tab.is_visible("Bo cooked") and not cys_tab.is_visible("Save dish")
    expect cy.send(Server.news.latest())[0].headline
      == "Ann changed the Tacos from Tuesday 2 March to 1 spare, good until Friday 5 March."
  })
}

test "a dish is the organizer's to correct only while its cook lives elsewhere" {
  play(() => {
    (ann, bo, cy) = taco_week()
    wait(48h)
    expect resize(ann, tuesday, 1) fails e and e.kind is :forbidden

    bo.send(Server.housemates.leave(home_of(bo)))
    bo.send(Server.households.set_up("Bo's flat"))
    expect resize(cy, tuesday, 1) fails e and e.kind is :forbidden
    expect call_off(ann, tuesday) fails e and e.kind is :forbidden
    resize(ann, tuesday, 3)

    bo.send(Server.housemates.leave(home_of(bo), deletes_plan: true))
    bo.send(Server.invitations.accept(ann.send(Server.invitations.code())))
    expect resize(ann, tuesday, 1) fails e and e.kind is :forbidden
    resize(bo, tuesday, 1)
  })
}

test "the organizer can't take back a leaver's portions that have been eaten" {
  play(() => {
    (ann, bo, _) = taco_week()
    wait(48h)
    bo.send(Server.housemates.leave(home_of(bo)))
    wait(48h)
    expect resize(ann, tuesday, 1) fails e
      and e.message == "Thursday's dinner has already used those portions."
    resize(ann, tuesday, 2)
    expect dish_on(ann, tuesday).details.spare == 2
  })
}
