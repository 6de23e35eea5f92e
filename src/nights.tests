import test_tabs { css }
import server/scenarios { TestClient, wait }
import ./helpers/dates { friday, march, monday, thursday, tuesday, wednesday }
import ./helpers/people { founder, home_of, id_of, set_zone, three_housemates }
import ./helpers/planning { free, freeing }
import ./helpers/reading { seen_night, week_of }
import ./helpers/set_ups { roast_week }
import ./helpers/tabs { open_night }
import ./housemates
import ./main { play }

with scenarios

// The week's cooks from Monday on, with a dash for a free night.
fn cooks(client: TestClient, date: time.Date = monday) -> Text {
  week = week_of(client, date)
  names: List<Text> = List.filled_by(7, i => {
    week.cook_names.get(week.plan.dinners.get(week.monday + i)?.cook_id else "") else "-"
  })

  names.join(" ")
}

test "a night goes to whoever takes it first" {
  play(() => {
    (_, bo, cy) = three_housemates()
    bo.send(Server.nights.volunteer(home_of(bo), tuesday))
    expect cy.send(Server.nights.volunteer(home_of(cy), tuesday)) fails e
      and e.message == "Someone has already taken that night."
    expect cooks(cy) == "- Bo - - - - -"
  })
}

test "only the organizer gives out a free night, and only to a housemate" {
  play(() => {
    (ann, bo, cy) = three_housemates()
    to_cy = Server.nights.assign(home_of(ann), seen_night(ann, monday), id_of(cy))
    to_stranger = Server.nights.assign(home_of(ann), seen_night(ann, monday), id_of(founder("Mal")))
    expect bo.send(to_cy) fails e and e.kind is :forbidden
    expect ann.send(to_stranger) fails e and e.kind is :not_found
    ann.send(to_cy)
    expect cooks(ann) == "Cy - - - - - -"
    expect ann.send(to_cy) fails e and e.code == "changed_elsewhere"
  })
}

test "only its cook or the organizer can hand over a night or free it" {
  play(() => {
    (ann, bo, cy) = three_housemates()
    for date in [monday, tuesday] { bo.send(Server.nights.volunteer(home_of(bo), date)) }
    allowed = if each(true, false) { ann } else { bo }
    for call in [
      Server.nights.assign(home_of(ann), seen_night(cy, monday), id_of(cy)),
      freeing(cy, tuesday),
    ] {
      expect cy.send(call) fails e and e.kind is :forbidden
      allowed.send(call)
    }

    expect cooks(cy) == "Cy - - - - - -"
  })
}

test "a night is open from a year before it until its midnight" {
  play(() => {
    ann = founder("Ann")
    ann.send(Server.nights.volunteer(home_of(ann), days.date(monday.day_number() + 365)))
    for too_far in [
      days.date(monday.day_number() + 366),
      time.Date { year: 9999, month: 12, day: 31 },
    ] {
      expect ann.send(Server.nights.volunteer(home_of(ann), too_far)) fails e
        and e.message.contains("a year ahead")
    }

    wait(14h)
    ann.send(Server.nights.volunteer(home_of(ann), monday))
    wait(1h)
    expect free(ann, monday) fails e and e.message == "That night has passed."
  })
}

test "a leaver's coming nights are freed, and their past ones stay" {
  play(() => {
    (ann, bo, cy) = three_housemates()
    for date in [monday, tuesday, march(30)] { bo.send(Server.nights.volunteer(home_of(bo), date)) }
    cy.send(Server.nights.volunteer(home_of(cy), friday))
    wait(24h)
    bo.send(Server.housemates.leave(home_of(bo)))
    expect cooks(ann) == "Bo - - - Cy - -" and cooks(ann, march(30)) == "- - - - - - -"
  })
}

test "a leaver's night is freed even if a new time zone has put it over a year away" {
  play(() => {
    (ann, bo, _) = three_housemates()
    last_night = days.date(monday.day_number() + 365)
    bo.send(Server.nights.volunteer(home_of(bo), last_night))
    set_zone(ann, "Pacific/Honolulu")
    bo.send(Server.housemates.leave(home_of(bo)))
    expect cooks(ann, last_night) == "- - - - - - -"
  })
}

test "repeating last week's cooks skips taken nights, and people who have left" {
  play(() => {
    (ann, bo, cy) = three_housemates()
    cy.send(Server.nights.volunteer(home_of(cy), monday))
    for date in [wednesday, thursday] { bo.send(Server.nights.volunteer(home_of(bo), date)) }
    ann.send(Server.nights.volunteer(home_of(ann), march(11)))
    wait(24h)
    cy.send(Server.housemates.leave(home_of(cy)))
    expect bo.send(Server.nights.repeat_cooks(home_of(bo), march(8))) fails e
      and e.kind is :forbidden
    expect ann.send(Server.nights.repeat_cooks(home_of(ann), march(8))) == 1
    expect cooks(ann, march(8)) == "- - Bo Ann - - -"
  })
}

// ## Through the page

test "the organizer takes, gives out and frees nights, and repeats them next week" with test_tabs {
  play(() => {
    tab = three_housemates().0.open_tab("/")
    for date in [monday, friday] {
      open_night(tab, date)
      tab.click("I'll cook")
      tab.click("Close")
    }

    open_night(tab, wednesday)
    for label in ["Choose a cook", "Give it to Cy", "Close"] { tab.click(label) }
    open_night(tab, monday)
    for label in ["Change cook", "Free this night", "Free it", "Close"] { tab.click(label) }
    expect tab.texts(css(".night:not(.free) :is(.date, .name)")) == ["Wed 3", "Cy", "Fri 5", "Ann"]

    tab.click("Later week")
    expect tab.is_visible("Next week") and tab.is_visible("8 March to 14 March 2027")
    tab.click("Same cooks as the week before")
    expect tab.texts(css(".night:not(.free) :is(.date, .name)"))
      == ["Wed 10", "Cy", "Fri 12", "Ann"]
    expect not tab.is_visible("Same cooks as the week before")
  })
}

test "a housemate is offered nothing on another's night, or on one that has passed" with test_tabs {
  play(() => {
    (ann, bo, _) = three_housemates()
    ann.send(Server.nights.volunteer(home_of(ann), monday))
    for date in ["2027-03-01", "2027-02-28"] {
      expect bo.open_tab("/?night={date}").count(css("dialog button:not([aria-label=Close])")) == 0
    }
  })
}

test "a cook's own changes don't stop them from then freeing their night" with test_tabs {
  play(() => {
    bo = roast_week().1
    tab = bo.open_tab("/?night=2027-03-02")
    tab.type("Dish", "Nachos")
    for label in ["Save dish", "Claim 3 of Roast", "Change cook", "Free this night", "Free it"] {
      tab.click(label)
    }

    expect cooks(bo) == "Ann - - Cy - - -"
  })
}
