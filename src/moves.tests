import tasks
import test_tabs { BrowserTab, css }
import server/scenarios { TestClient, kill, start, wait }
import ./freezer
import ./helpers/dates {
  friday, march, may_day, monday, saturday, sunday, thursday, tuesday, wednesday,
}
import ./helpers/people { home_of, id_of }
import ./helpers/planning {
  call_off, claiming, cook, free, freeze_some, harmless, move_dinner, plan_roast, put_some_back,
  resize, use,
}
import ./helpers/reading { dish_on, gets, latest_news, seen_night, short_by, week_of }
import ./helpers/set_ups { soup_week }
import ./main { play }
import ./nights

with scenarios

// The week's dishes from Monday on, with a question mark if there's none yet, or a dash if it's
// free.
fn menu(client: TestClient) -> Text {
  saved = week_of(client, monday).plan
  names: List<Text> = days.run(monday.day_number(), 7).map(day => {
    if not saved.dinners.has(day) { return "-" }
    saved.dish(day)?.details.name else "?"
  })

  names.join(" ")
}

test "a dinner moves with its cook, its dish and its claims, and those on it follow" {
  play(() => {
    (ann, bo, _) = soup_week()
    tacos = week_of(bo).plan.dinners[wednesday.day_number()]
    bo.send(Server.moves.move(home_of(bo), harmless(bo, wednesday, thursday)))
    kill()
    start([])
    expect menu(ann) == "Roast - - Tacos Soup - -"
    expect week_of(ann).plan.dinners[thursday.day_number()] == tacos
    expect gets(ann, thursday) == ["2 of 2 Roast"]
    expect gets(ann, friday) == ["3 of 3 Roast", "1 of 1 Tacos"]
    expect latest_news(ann) == ["Bo moved the Tacos from Wednesday 3 March to Thursday 4 March."]
  })
}

test "a dinner that's moved and moved back leaves the week as it began" {
  play(() => {
    (ann, bo, _) = soup_week()
    began = week_of(ann)
    move_dinner(bo, wednesday, tuesday)
    expect short_by(ann, [tuesday, friday]) == [0, 0]
    move_dinner(bo, tuesday, wednesday)
    expect week_of(ann) == began
  })
}

test "a moved dish frees its night, and its latest dinner still loses first" {
  play(() => {
    (ann, _, cy) = soup_week()
    move_dinner(ann, monday, tuesday)
    cy.send(Server.nights.volunteer(home_of(cy), monday))
    expect menu(ann) == "? Roast Tacos - Soup - -" and gets(ann, wednesday) == ["2 of 2 Roast"]
    expect gets(ann, friday) == ["3 of 3 Roast", "1 of 1 Tacos"]
    resize(ann, tuesday, 4, keeps: 4)
    expect short_by(ann, [wednesday, friday]) == [0, 1]
  })
}

test "only its cook can move a dinner, and only to a free night" {
  play(() => {
    (ann, bo, cy) = soup_week()
    not_yours = "Only that night's cook can move its dinner."
    for other in [ann, cy] {
      expect other.send(
        Server.moves.move(home_of(other), harmless(other, wednesday, thursday))
      ) fails e and e.message == not_yours
    }

    ann.send(Server.nights.volunteer(home_of(ann), thursday))
    bo.send(Server.nights.volunteer(home_of(bo), sunday))
    for taken in [thursday, friday, sunday] {
      expect bo.send(Server.moves.move(home_of(bo), harmless(bo, wednesday, taken))) fails e
        and e.message == "Someone has already taken that night."
    }

    expect move_dinner(bo, wednesday, wednesday) fails e
      and e.message == "It's already on that night."

    stale = harmless(bo, wednesday, tuesday)
    ann.send(Server.nights.assign(home_of(ann), seen_night(ann, wednesday), id_of(cy)))
    expect bo.send(Server.moves.move(home_of(bo), stale)) fails e and e.message == not_yours
    expect menu(ann) == "Roast - Tacos ? Soup - ?"
    expect latest_news(ann) == ["Ann gave Wednesday 3 March to Cy."]
  })
}

test "a dinner moves up to 365 days ahead, even with no dish, and until its midnight" {
  play(() => {
    (ann, _, cy) = soup_week()
    cy.send(Server.nights.volunteer(home_of(cy), sunday))
    for (date, reason) in [
      ("2027-02-28", "That night has passed."),
      ("0000-01-01", "That night has passed."),
      ("2028-03-01", "You can only plan up to a year ahead."),
      ("9999-12-31", "You can only plan up to a year ahead."),
    ] {
      to = time.Date.parse(date) else panic("that's a date")
      expect cy.send(Server.moves.move(home_of(cy), harmless(cy, sunday, to))) fails e
        and e.message == reason
    }

    move_dinner(cy, sunday, time.Date { year: 2028, month: 2, day: 29 })
    expect latest_news(ann) == ["Cy moved their dinner from Sunday 7 March to Tuesday 29 February."]

    wait(14h)
    move_dinner(ann, monday, tuesday)
    move_dinner(ann, tuesday, monday)
    wait(1h)
    expect ann.send(Server.moves.move(home_of(ann), harmless(ann, monday, tuesday))) fails e
      and e.message == "That night has passed."
    expect menu(ann) == "Roast - Tacos - Soup - -"
  })
}

test "when two people go for the same night at once, exactly one gets it" {
  is_ann_moving = each(false, true)
  play(() => {
    simulate(only: [], () => {
      (ann, bo, _) = soup_week()
      night = if is_ann_moving { tuesday } else { thursday }
      rivals = [
        bo.new_call(Server.moves.move(home_of(bo), harmless(bo, wednesday, night))),
        if is_ann_moving {
          ann.new_call(Server.moves.move(home_of(ann), harmless(ann, monday, night)))
        } else {
          ann.new_call(Server.nights.volunteer(home_of(ann), night))
        },
      ]

      replies = tasks.map_index(2, i => rivals[i].send())
      expect replies.count(reply => reply.status() == 200) == 1
      expect replies.count(reply => reply.contains("already taken that night")) == 1
      expect menu(ann) == match (is_ann_moving, replies[0].status() == 200) {
        (false, true) => "Roast - - Tacos Soup - -"
        (false, false) => "Roast - Tacos ? Soup - -"
        (true, true) => "Roast Tacos - - Soup - -"
        (true, false) => "- Roast Tacos - Soup - -"
      }

      expect short_by(ann, [tuesday, wednesday, thursday, friday]) == [0, 0, 0, 0]
    })
  })
}

test "a claim that races with its dish's move either follows it or is refused" {
  play(() => {
    simulate(only: [], () => {
      (ann, bo, cy) = soup_week()
      rivals = [
        bo.new_call(Server.moves.move(home_of(bo), harmless(bo, wednesday, thursday))),
        cy.new_call(claiming(cy, wednesday, friday, 2)),
      ]

      replies = tasks.map_index(2, i => rivals[i].send())
      expect replies[0].status() == 200
      expect replies[1].status() == 200 or replies[1].contains("changed_elsewhere")
      tacos = if replies[1].status() == 200 { "2 of 2 Tacos" } else { "1 of 1 Tacos" }
      expect gets(ann, friday) == ["3 of 3 Roast", tacos]
    })
  })
}

test "a dish with frozen portions isn't moved" {
  play(() => {
    (ann, bo, _) = soup_week()
    stale = harmless(ann, monday, tuesday)
    freeze_some(bo, monday, 1)
    expect ann.send(Server.moves.move(home_of(ann), stale)) fails e
      and e.message == "Some of Roast has been frozen, so it can't be moved."
    put_some_back(bo, monday, 1)
    ann.send(Server.moves.move(home_of(ann), stale))
    expect menu(ann) == "- Roast Tacos - Soup - -"
  })
}

test "a move that leaves dinners short has to be confirmed, and the news says who lost" {
  play(() => {
    (ann, bo, _) = soup_week()
    expect bo.send(Server.moves.move(home_of(bo), harmless(bo, wednesday, saturday))) fails e
      and e.message
        == "Nothing was moved, since the plan has changed. If you try again: Friday 5 March will be 1 short. Saturday 6 March will be 2 short."

    move_dinner(bo, wednesday, saturday)
    expect gets(ann, saturday) == ["0 of 2 Roast"]
    expect gets(ann, friday) == ["3 of 3 Roast", "0 of 1 Tacos"]
    expect latest_news(ann)[1..]
      == ["Friday 5 March is now 1 short", "Saturday 6 March is now 2 short"]

    // A dinner that's only as short as it was is no news.
    bo.send(Server.moves.move(home_of(bo), harmless(bo, saturday, march(30))))
    expect latest_news(ann).size == 1

    bo.send(Server.moves.move(home_of(bo), harmless(bo, march(30), thursday)))
    expect latest_news(ann)[1..]
      == ["Thursday 4 March is no longer short", "Friday 5 March is no longer short"]
  })
}

test "a move isn't stopped by a new claim that it serves, but is by another dish" {
  play(() => {
    (ann, bo, _) = soup_week()
    seen = harmless(bo, wednesday, thursday)
    cook(ann, saturday, "Hash")
    use(ann, wednesday, saturday, 1)
    bo.send(Server.moves.move(home_of(bo), seen))
    expect gets(ann, saturday) == ["1 of 1 Tacos"]

    cook(bo, wednesday, "Fish")
    expect bo.send(
      Server.moves.move(home_of(bo), Seen.of(Move { ..seen.value, to: tuesday }))
    ) fails e and e.message == "Nothing was moved, since that night's dish has changed."
  })
}

test "a dish isn't frozen from a screen that was drawn before it moved" {
  play(() => {
    (ann, bo, _) = soup_week()
    freezing = Server.freezer.freeze(home_of(ann), monday, dish_on(bo, monday).id, 1)
    move_dinner(ann, monday, tuesday)
    expect bo.send(freezing) fails e and e.message == "That dish has been moved or called off."
  })
}

// ## Claims that a move puts out of reach

const next_january = time.Date { year: 2028, month: 1, day: 12 }

test "a claim follows its dish any distance, and its cook is told where that is" with test_tabs {
  play(() => {
    (_, bo, cy) = soup_week()
    (date, words) = each((saturday, "Saturday 6 March"), (next_january, "Wednesday 12 January"))
    move_dinner(bo, wednesday, date)
    tab = cy.open_tab("/?night={friday}")
    reason: Text = "1 portion short: the Tacos won't be cooked until {words}."
    expect tab.texts(css(".outcome")) == ["3 portions set aside.", reason]
    expect tab.texts(css(".short-meals p"))[..2] == ["Friday's Soup · Cy", reason]
    expect tab.is_visible("From {words}")

    move_dinner(bo, date, thursday)
    expect gets(cy, friday) == ["3 of 3 Roast", "1 of 1 Tacos"]
  })
}

test "a claim that's out of reach can be lowered or dropped, but not raised" with test_tabs {
  play(() => {
    bo = soup_week().1
    date = each(march(17), next_january)
    move_dinner(bo, wednesday, date)
    expect use(bo, monday, date, 3) fails e and e.message == "Those portions won't keep that long."
    tab = bo.open_tab("/?night={date}")
    expect tab.texts(css(".source :is(p, button)")) == [
      "From Monday 1 March",
      "2 portions short: the Roast from Monday 1 March only keeps until Friday 5 March.",
      "0",
      "1",
      "2",
      "Do without",
    ]

    tab.click("Claim 1 of Roast")
    expect gets(bo, date) == ["0 of 1 Roast"]
    tab.click("Do without")
    expect gets(bo, date).is_empty()
  })
}

test "a frozen claim is short past its use-by date, and can still be lowered" with test_tabs {
  play(() => {
    (ann, bo, _) = soup_week()
    resize(ann, monday, 7, keeps: 4)
    freeze_some(ann, monday, 2)
    plan_roast(bo, march(10), 2)
    move_dinner(bo, march(10), may_day(30))
    expect gets(bo, may_day(30)) == ["2 of 2 frozen Roast"]

    date = each(may_day(31), next_january)
    move_dinner(bo, may_day(30), date)
    expect use(bo, monday, date, 3, :frozen) fails e
      and e.message.contains("past their use-by date")
    tab = bo.open_tab("/?night={date}")
    tab.click("Claim 1 of frozen Roast")
    expect tab.texts(css(".source.freezer p")) == [
      "From 1 March. Use by Sunday 30 May.",
      "1 portion short: the frozen Roast is past its use-by date.",
    ]

    move_dinner(bo, date, march(20))
    expect gets(bo, march(20)) == ["1 of 1 frozen Roast"]
  })
}

test "a frozen claim follows a dish whose portions were put back, until that's called off"
    with test_tabs {
  play(() => {
    (ann, bo, _) = soup_week()
    freeze_some(ann, monday, 1)
    plan_roast(bo, march(10), 1)
    move_dinner(bo, march(10), next_january)
    put_some_back(ann, monday, 1)
    move_dinner(ann, monday, tuesday)
    move_dinner(bo, next_january, march(10))
    wait(24h)
    freeze_some(ann, tuesday, 1)
    expect gets(bo, march(10)) == ["1 of 1 frozen Roast"]

    move_dinner(bo, march(10), next_january)
    put_some_back(ann, tuesday, 1)
    call_off(ann, tuesday)
    tab = bo.open_tab("/?night={next_january}")
    expect tab.texts(css(".outcome")) == ["1 portion short: the frozen Roast was called off."]
    tab.click("Do without")
    expect short_by(bo, [next_january]) == [0]
  })
}

test "a dinner that passed before its dish was cooked stays as it was" with test_tabs {
  play(() => {
    (_, bo, cy) = soup_week()
    move_dinner(bo, wednesday, sunday)
    wait(120h)
    soup = week_of(cy).plan.dinners[friday.day_number()]
    for (from, to) in [(sunday, saturday), (saturday, march(9))] {
      move_dinner(bo, from, to)
      expect week_of(cy).plan.dinners[friday.day_number()] == soup
      expect cy.open_tab("/?night={friday}").texts(css(".outcome"))
        == ["1 portion short: the Tacos wasn't cooked in time.", "3 portions set aside."]
    }
  })
}

test "a dish that moves to a freed night doesn't hide that its last one was called off"
    with test_tabs {
  play(() => {
    (ann, bo, cy) = soup_week()
    cook(ann, thursday, "Fish", spare: 2)
    use(cy, thursday, friday, 2)
    free(ann, thursday)
    bo.send(Server.moves.move(home_of(bo), harmless(bo, wednesday, thursday)))
    expect gets(cy, friday) == ["3 of 3 Roast", "0 of 2 Fish", "1 of 1 Tacos"]

    tab = cy.open_tab("/?night={friday}")
    expect tab.texts(css(".short-meals p"))
      == ["Friday's Soup · Cy", "2 portions short: Thursday's Fish was called off."]
    expect tab.is_visible("Your dinner on Friday 5 March is 2 portions short.")
    tab.click("Do without")
    expect gets(cy, friday) == ["3 of 3 Roast", "1 of 1 Tacos"]
  })
}

test "a dinner can move to the night of a called-off dish that it claimed" with test_tabs {
  play(() => {
    (_, bo, cy) = soup_week()
    free(bo, wednesday)
    cy.send(Server.moves.move(home_of(cy), harmless(cy, friday, wednesday)))
    tab = cy.open_tab("/?night={wednesday}")
    expect tab.texts(css(".outcome"))[0]
      == "1 portion short: the Tacos from Wednesday 3 March was called off."
    tab.click(css(".called-off button"))
    expect gets(cy, wednesday) == ["3 of 3 Roast"]
  })
}

// ## Through the page

fn start_moving(client: TestClient, date: time.Date) -> BrowserTab {
  tab = client.open_tab("/?night={date}")
  tab.click("Move to another night")
  tab
}

fn move_by_date(tab: BrowserTab, date: time.Date) {
  tab.type("Another date", "{date}")
  tab.click("Move")
}

fn uneaten(tab: BrowserTab) -> List<Text> { tab.texts(css(".uneaten p")) }

test "a cook picks a free night nearby, and is shown their dinner there" with test_tabs {
  play(() => {
    tab = start_moving(soup_week().1, wednesday)
    expect tab.texts(css(".nights button")) == [
      "Tue 2 March", "Thu 4 March", "Sat 6 March", "Sun 7 March", "Mon 8 March", "Tue 9 March",
      "Wed 10 March",
    ]

    tab.click("Move to Thursday 4 March")
    expect tab.texts(css("dialog h2")) == ["Thursday 4 March"] and tab.value("Dish") == "Tacos"
    expect tab.texts(css(".totals dd")) == ["6", "2", "0"]
    expect uneaten(tab) == [
      "1 portion of Monday's Roast", "Good until Friday 5 March",
      "1 portion of Thursday's Tacos", "Good until Sunday 7 March",
    ]

    expect tab.is_visible("Bo moved the Tacos from Wednesday 3 March to Thursday 4 March.")
    for label in ["Move to another night", "Move to Tuesday 2 March"] { tab.click(label) }
    expect uneaten(tab)[2..] == ["1 portion of Tuesday's Tacos", "Good until Friday 5 March"]
  })
}

test "tonight's dinner is moved by its date, and tonight is then on offer" with test_tabs {
  play(() => {
    tab = start_moving(soup_week().0, monday)
    move_by_date(tab, wednesday)
    expect tab.is_visible("Someone has already taken that night.")
    move_by_date(tab, tuesday)
    expect uneaten(tab)[..2] == ["1 portion of Tuesday's Roast", "Good until Saturday 6 March"]
    tab.click("Move to another night")
    expect tab.texts(css(".nights button"))[0] == "Today 1 March"
  })
}

test "a cook is asked before a move leaves anyone short, and can say no" with test_tabs {
  play(() => {
    (ann, bo, _) = soup_week()
    tab = start_moving(bo, wednesday)
    tab.click("Move to Saturday 6 March")
    expect tab.is_visible("Move Tacos to Saturday 6 March?")
    expect tab.is_visible("Friday 5 March will be 1 short. Saturday 6 March will be 2 short.")
    tab.click("Cancel")
    expect menu(ann) == "Roast - Tacos - Soup - -"

    tab.click("Move to Saturday 6 March")
    tab.set_network(each(:ok, :lost_reply(1)))
    tab.click("Move it")
    wait(10s)
    expect menu(ann) == "Roast - - - Soup Tacos -" and tab.address() == "/?night={saturday}"
    expect tab.texts(css(".totals dd")) == ["3", "5", "2"]
  })
}

test "a cook is told if the night is taken while they're being asked" with test_tabs {
  play(() => {
    (ann, bo, _) = soup_week()
    tab = start_moving(bo, wednesday)
    tab.click("Move to Saturday 6 March")
    ann.send(Server.nights.volunteer(home_of(ann), saturday))
    wait(10s)
    tab.click("Move it")
    expect tab.is_visible("Someone has already taken that night.")
    expect menu(ann) == "Roast - Tacos - Soup ? -"
  })
}

test "only its cook is offered a move, and they're told if the night is no longer theirs"
    with test_tabs {
  play(() => {
    (ann, bo, cy) = soup_week()
    for other in [ann, cy] {
      expect not other.open_tab("/?night={wednesday}").is_visible("Move to another night")
    }

    tab = start_moving(bo, wednesday)
    ann.send(Server.nights.assign(home_of(ann), seen_night(ann, wednesday), id_of(cy)))
    wait(10s)
    tab.click("Move to Tuesday 2 March")
    expect tab.is_visible("Only that night's cook can move its dinner.")
    expect menu(ann) == "Roast - Tacos - Soup - -"
  })
}

test "a frozen claim moves to another week with its dinner, but its batch stays put"
    with test_tabs {
  play(() => {
    (ann, _, cy) = soup_week()
    freeze_some(ann, monday, 1)
    expect start_moving(ann, monday)
      .is_visible("Some of Roast has been frozen, so it can't be moved.")

    cook(cy, march(10), "Pie")
    use(cy, monday, march(10), 1, :frozen)
    tab = start_moving(cy, march(10))
    move_by_date(tab, march(24))
    expect tab.is_visible("22 March to 28 March 2027") and tab.value("Dish") == "Pie"
    expect tab.count(css(".arrows .freezer path.met")) == 1
    expect tab.texts(css(".totals dd")) == ["1", "0", "0"]
    tab.visit("/?week=2027-03-08")
    expect tab.count(css(".arrows")) == 0
    tab.visit("/freezer")
    expect tab.texts(css(".claimants p")) == ["Pie on Wednesday 24 March 1"]
  })
}

test "an unsaved edit to a dish moves with it" with test_tabs {
  play(() => {
    tab = start_moving(soup_week().1, wednesday)
    tab.type("Dish", "Nachos")
    tab.click("Move to Thursday 4 March")
    expect tab.texts(css("dialog h2")) == ["Thursday 4 March"] and tab.value("Dish") == "Nachos"
  })
}
