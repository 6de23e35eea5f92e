import tasks
import test_tabs { css }
import server/scenarios { becomes_true, kill, start, wait }
import ./helpers/dates { friday, march, monday, sunday, thursday, tuesday, wednesday }
import ./helpers/people { founder, home_of, id_of, new_housemate }
import ./helpers/planning {
  call_off, calling_off, claiming, cook, editing, free, freeing, resize, use,
}
import ./helpers/reading { dish_on, seen_night, seen_offer, short_by, week_of }
import ./helpers/set_ups { roast_week }
import ./main { play }
import ./nights

with scenarios

test "four cooks race for the last portion, and exactly one gets it" {
  play(() => {
    simulate(only: [], () => {
      ann = founder("Ann")
      cook(ann, monday, "Roast", spare: 1, keeps: 4)
      dates = [tuesday, wednesday, thursday, friday]
      cooks = ["Bo", "Cy", "Di", "Ed"].map(name => new_housemate(ann, name))
      for i, date in dates { cook(cooks[i], date, "Hash") }
      claims = dates.map(date => claiming(ann, monday, date, 1))

      replies = tasks.map_index(4, i => cooks[i].post_call(claims[i]))
      expect replies.count(reply => reply.status() == 200) == 1
      expect replies.count(reply => reply.contains("no spare portions left")) == 3
      expect week_of(ann).plan.transfers_from(:fresh, monday.day_number()).size == 1
    })
  })
}

test "a claim races with its dish being cut, and is either refused or marked as short" {
  play(() => {
    simulate(only: [], () => {
      ann = founder("Ann")
      bo = new_housemate(ann, "Bo")
      cook(ann, monday, "Roast", spare: 2)
      bo.send(Server.nights.volunteer(home_of(bo), tuesday))
      was = dish_on(ann, monday).details
      rivals = [
        bo.new_call(claiming(bo, monday, tuesday, 2)),
        ann.new_call(editing(ann, monday, dinner.Details { ..was, spare: 1 })),
      ]

      replies = tasks.map_index(2, i => rivals[i].send())
      expect replies[1].status() == 200
      left = week_of(ann).plan.pot(monday.day_number()).unclaimed()
      if replies[0].status() == 200 {
        expect short_by(ann, [tuesday, thursday]) == [1, 0] and left == 0
      } else {
        expect replies[0].contains("at most 1 portion")
          and short_by(ann, [tuesday, thursday]) == [0, 0]
          and left == 1
      }
    })
  })
}

test "an earlier dinner can't claim what a later one already has, until that's given back" {
  play(() => {
    (_, bo, cy) = roast_week()
    expect use(bo, monday, tuesday, 4) fails e
      and e.message == "You can claim at most 3 portions of that."
    if each(true, false) { use(cy, monday, thursday, 0) } else { free(cy, thursday) }

    use(bo, monday, tuesday, 6)
    expect short_by(bo, [tuesday, thursday]) == [0, 0]
  })
}

test "portions can be claimed only after they're cooked, and while they keep" {
  play(() => {
    ann = founder("Ann")
    for number in [6, 7, 8, 9, 10] { cook(ann, march(number), "Stew", spare: 9, keeps: 2) }
    for too_early in [march(6), sunday] {
      expect use(ann, sunday, too_early, 1) fails e and e.message.contains("after the night")
    }

    use(ann, sunday, march(8), 1)
    use(ann, sunday, march(9), 1)
    expect use(ann, sunday, march(10), 1) fails e
      and e.message == "Those portions won't keep that long."
  })
}

test "only a night's cook can change its claims, and only until it has passed" {
  play(() => {
    (ann, bo, cy) = roast_week()
    for other in [ann, cy] {
      expect use(other, monday, tuesday, 0) fails e and e.kind is :forbidden
    }

    wait(48h)
    expect use(bo, monday, tuesday, 0) fails e and e.message == "That night has passed."
  })
}

test "when a cook makes less the latest dinner is short first, and more makes it whole" {
  play(() => {
    (ann, _, _) = roast_week()
    for (spare, expected) in [(5, [0, 0]), (4, [0, 1]), (1, [1, 3]), (5, [0, 0])] {
      resize(ann, monday, spare)
      expect short_by(ann, [tuesday, thursday]) == expected
    }
  })
}

test "a short claim can be lowered or dropped, but not raised" {
  play(() => {
    (ann, _, cy) = roast_week()
    if each(true, false) { resize(ann, monday, 0) } else { resize(ann, monday, 6, keeps: 2) }
    for portions in reverse 0..=2 {
      use(cy, monday, thursday, portions)
      expect short_by(cy, [thursday]) == [portions]
      expect use(cy, monday, thursday, portions + 1) fails e and e.kind is :invalid
    }
  })
}

test "a claim on a dish that's called off can only be dropped" {
  play(() => {
    (ann, _, cy) = roast_week()
    call_off(ann, monday)
    expect use(cy, monday, thursday, 1) fails e
      and e.message == "Nothing is being cooked that night."
    use(cy, monday, thursday, 0)
    expect short_by(cy, [tuesday, thursday]) == [2, 0]
  })
}

test "a night that's handed over keeps its dish and its claims" {
  play(() => {
    (_, bo, cy) = roast_week()
    was = week_of(bo).plan.dinners[tuesday.day_number()]
    bo.send(Server.nights.assign(home_of(bo), seen_night(bo, tuesday), id_of(cy)))
    expect week_of(bo).plan.dinners[tuesday.day_number()]
      == dinner.Dinner { ..was, cook_id: id_of(cy) }
  })
}

test "a correction can't take back portions that have been eaten" {
  play(() => {
    (ann, _, _) = roast_week()
    wait(72h)
    expect resize(ann, monday, 1) fails e
      and e.message == "Tuesday's dinner has already used those portions."
    resize(ann, monday, 2)
    expect short_by(ann, [tuesday, thursday]) == [0, 3]
  })
}

test "portions that are found later don't go to a dinner that has already done without" {
  play(() => {
    ann = roast_week().0
    resize(ann, monday, 0)
    wait(48h)
    resize(ann, monday, 4)
    expect short_by(ann, [tuesday, thursday]) == [2, 0]
    expect week_of(ann).plan.pot(monday.day_number()).unclaimed() == 1

    // Nobody has eaten them, so the correction can be taken back.
    resize(ann, monday, 0)
    expect short_by(ann, [tuesday, thursday]) == [2, 3]
  })
}

test "setting the clock back doesn't let a dinner that did without claim again" {
  play(() => {
    (ann, bo, _) = roast_week()
    resize(ann, monday, 0)
    wait(40h)
    resize(ann, monday, 9)
    scenarios.move_clock(-2h)
    expect week_of(bo).today == tuesday.day_number()
    expect use(bo, monday, tuesday, 3) fails e and e.message == "That night has passed."
  })
}

test "a correction can't cut the keeping days from under a dinner that has passed" {
  play(() => {
    ann = roast_week().0
    wait(96h)
    expect resize(ann, monday, 24, keeps: 2) fails e
      and e.message == "Thursday's dinner has already used those portions."
  })
}

test "a dish isn't called off, or claimed, from a screen that's out of date" {
  play(() => {
    (ann, bo, cy) = roast_week()
    (before_claim, of_roast) = (calling_off(ann, monday), seen_offer(cy, monday, thursday))
    use(bo, monday, tuesday, 3)
    expect ann.send(before_claim) fails e and e.code == "changed_elsewhere"

    free(ann, monday)
    cook(ann, monday, "Roast", spare: 9)
    expect short_by(ann, [tuesday, thursday]) == [3, 3]
    expect cy.send(Server.claims.set(home_of(cy), none, of_roast, 4)) fails e
      and e.code == "changed_elsewhere"
    use(cy, monday, thursday, 4)
    expect short_by(ann, [tuesday, thursday]) == [3, 0]
  })
}

test "a cook who agreed to leave Tuesday short doesn't leave Thursday short instead"
    with test_tabs {
  play(() => {
    (ann, bo, cy) = roast_week()
    use(cy, monday, thursday, 0)
    tab = ann.open_tab("/?night=2027-03-01")
    tab.click("Call off this dish")
    expect tab.is_visible("That leaves Tuesday's Tacos short.")
    use(bo, monday, tuesday, 0)
    use(cy, monday, thursday, 2)
    wait(5s)
    tab.click("Call it off")
    expect short_by(ann, [tuesday, thursday]) == [0, 0]

    tab.click("Call off this dish")
    expect tab.is_visible("That leaves Thursday's Soup short.")
    tab.click("Call it off")
    expect short_by(ann, [tuesday, thursday]) == [0, 2]
  })
}

test "the organizer doesn't free a night whose cook has just claimed more for it" {
  play(() => {
    (ann, bo, _) = roast_week()
    stale = freeing(ann, tuesday)
    use(bo, monday, tuesday, 3)
    expect ann.send(stale) fails e and e.code == "changed_elsewhere"
  })
}

test "a claim outlasts a restart, and sending it again doesn't undo a later one" {
  play(() => {
    (ann, bo, _) = roast_week()
    (same_call, call) = (bo.with_header("idempotency-key", "k1"), claiming(bo, monday, tuesday, 3))
    same_call.send(call)
    use(bo, monday, tuesday, 2)
    kill()
    start([])
    same_call.send(call)
    expect week_of(ann).plan.pot(monday.day_number()).unclaimed() == 1
  })
}

// ## Through the page

test "a cook is offered what's free and still good, and claims some" with test_tabs {
  play(() => {
    (ann, bo, _) = roast_week()
    resize(bo, tuesday, 2)
    for date in [wednesday, friday] { ann.send(Server.nights.volunteer(home_of(ann), date)) }
    expect ann.open_tab("/?night=2027-03-05").texts(css(".source h4")) == ["Tacos"]

    tab = ann.open_tab("/?night=2027-03-03")
    expect tab.texts(css(".source :is(h4, p, button)")) == [
      "Roast", "From Monday, with 1 of 6 unclaimed", "0", "1",
      "Tacos", "From Tuesday, with 2 of 2 unclaimed", "0", "1", "2",
    ]

    tab.set_network(each(:ok, :lost_reply(1), :lost_request(1)))
    tab.click("Claim 1 of Roast")
    wait(45s)
    expect tab.texts(css(".outcome")) == ["1 portion set aside."]
    tab.visit("/?night=2027-03-01")
    expect tab.texts(css(".destinations p"))
      == ["Tuesday's Tacos 2", "Wednesday's dinner 1", "Thursday's Soup 3"]
    tab.type("They keep for", "2")
    expect tab.texts(css(".destinations p"))[2..] == ["Thursday's Soup 0 of 3", "Nobody will eat 3"]
  })
}

test "of two cooks who both see the last portion, the slower is told that it's gone"
    with test_tabs {
  play(() => {
    (_, bo, cy) = roast_week()
    (bos_tab, cys_tab) = (bo.open_tab("/?night=2027-03-02"), cy.open_tab("/?night=2027-03-04"))
    bos_tab.set_network(:late_request(2s))
    bos_tab.click("Claim 3 of Roast")
    cys_tab.click("Claim 4 of Roast")
    expect becomes_true(10s, () => bos_tab.is_visible("There are no spare portions left to claim."))
    expect bos_tab.is_visible("2 portions set aside.")
      and cys_tab.is_visible("4 portions set aside.")
  })
}

test "a short dinner says why, and only its cook is offered a way to make do" with test_tabs {
  play(() => {
    (ann, _, cy) = roast_week()
    resize(ann, monday, 3)
    expect ann.open_tab("/?night=2027-03-04").count(css(".source button")) == 0
    tab = cy.open_tab("/?night=2027-03-04")
    expect tab.texts(css(".outcome")) == ["2 portions short: there isn't enough of Monday's Roast."]
    tab.click("Make do with 1")
    expect tab.texts(css(".outcome")) == ["1 portion set aside."]

    resize(ann, monday, 3, keeps: 2)
    wait(5s)
    expect tab.texts(css(".outcome"))
      == ["1 portion short: Monday's Roast only keeps until Wednesday."]
    call_off(ann, monday)
    wait(5s)
    expect tab.texts(css(".outcome")) == ["1 portion short: Monday's Roast was called off."]
    tab.click("Do without")
    expect short_by(ann, [tuesday, thursday]) == [2, 0]
  })
}

test "a dinner that did without still says so once more has turned up" with test_tabs {
  play(() => {
    (ann, bo, _) = roast_week()
    resize(ann, monday, 1)
    wait(48h)
    resize(ann, monday, 9)
    expect bo.open_tab("/?night=2027-03-02").texts(css(".outcome"))
      == ["1 portion short: Monday's Roast had no more for it at the time."]
  })
}

test "a free night shows what its cook would be able to claim" with test_tabs {
  play(() => {
    tab = roast_week().1.open_tab("/?night=2027-03-03")
    expect tab.texts(css(".source :is(h4, p, button)"))
      == ["Roast", "From Monday, with 1 of 6 unclaimed"]
  })
}

test "a cook is shown a dish's note, and that it was renamed after they claimed it" with test_tabs {
  play(() => {
    (ann, bo, _) = roast_week()
    tab = ann.open_tab("/?night=2027-03-01")
    tab.type("Dish", "Nut roast")
    tab.type("Note for later cooks", "Has cashews.")
    tab.click("Save dish")
    bos_tab = bo.open_tab("/?night=2027-03-02")
    expect bos_tab.is_visible("This was “Roast” when it was claimed.")
    expect bos_tab.is_visible("Has cashews.")
  })
}
