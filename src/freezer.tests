import tasks
import test_tabs { BrowserTab, css }
import server/scenarios { TestClient, stored_rows, wait }
import ./helpers/dates { march, may_day, monday, thursday, tuesday }
import ./helpers/people { ann_after, founder, home_of, id_of, set_zone }
import ./helpers/planning {
  call_off, calling_off, claiming, cook, editing, free, freeing, freeze_some, plan_roast,
  put_some_back, resize, take_some, use,
}
import ./helpers/reading {
  dish_on, gets, latest_news, seen_night, seen_taking_out, short_by, week_of,
}
import ./helpers/set_ups { big_roast_week, claimed_batch, frozen_week }
import ./housemates
import ./main { play }
import ./nights
import ./weeks

with scenarios

// ## Freezing

test "any housemate can freeze a dish's unclaimed portions, and no others" with test_tabs {
  play(() => {
    (ann, bo, cy) = big_roast_week()
    expect freeze_some(bo, monday, 4) fails e
      and e.message == "You can freeze at most 3 portions of that."
    freeze_some(bo, monday, 3)
    expect latest_news(ann) == ["Bo froze 3 of the Roast from Monday 1 March."]
    expect ann.open_tab("/").texts(css(".totals dd")) == ["5", "0", "0"]
    expect freeze_some(cy, monday, 1) fails e
      and e.message == "There are no spare portions left to freeze."
    expect use(cy, monday, thursday, 4) fails e
      and e.message == "There are no spare portions left to claim."
  })
}

test "portions can be frozen from the day that they're cooked to their last keeping day" {
  play(() => {
    (_, bo, _) = big_roast_week()
    resize(bo, tuesday, 2)
    expect freeze_some(bo, tuesday, 2) fails e
      and e.message == "Portions can't be frozen before the day that they're cooked."
    wait(24h)
    freeze_some(bo, tuesday, 2)
    wait(48h)
    freeze_some(bo, monday, 1)
    wait(24h)
    expect freeze_some(bo, monday, 1) fails e
      and e.message == "Those portions are past their keeping days."
  })
}

test "a screen that's out of date doesn't freeze a dish that has replaced the one it shows" {
  play(() => {
    (ann, bo, _) = big_roast_week()
    freezing = Server.freezer.freeze(home_of(ann), monday, dish_on(bo, monday).id, 1)
    free(ann, monday)
    cook(ann, monday, "Fish", spare: 4)
    expect bo.send(freezing) fails e and e.message == "That dish has been moved or called off."
  })
}

test "freezing is offered under Nobody will eat, and on the dish's night" with test_tabs {
  play(() => {
    (_, bo, _) = big_roast_week()
    resize(bo, tuesday, 2)
    tab = bo.open_tab("/")
    expect tab.texts(css(".uneaten .portions-button button")) == ["Freeze"]
    expect tab.value("Freeze how many of Roast from 1 March") == "3"
    tab.type("Freeze how many of Roast from 1 March", "1")
    tab.click("Freeze Roast from 1 March")
    expect tab.is_visible("2 portions of Monday's Roast")

    tab.visit("/?night=2027-03-01")
    tab.click(css(".batch button", text: "Freeze"))
    expect tab.texts(css(".batch :is(h3, p, button)")) == [
      "3 portions frozen",
      "Frozen, they're good until Sunday 30 May.",
      "Unclaimed in the freezer 3",
      "Put back",
    ]

    tab.click("Put back Roast from 1 March")
    expect tab.texts(css(".destinations p")).last() == "Nobody will eat 1"
  })
}

test "of two people who both see the last portions, the slower is told that they've gone"
    with test_tabs {
  play(() => {
    (_, bo, cy) = big_roast_week()
    tab = bo.open_tab("/")
    tab.set_network(:late_request(5s))
    tab.click("Freeze Roast from 1 March")
    use(cy, monday, thursday, 6)
    expect scenarios.becomes_true(
      20s,
      () => tab.is_visible("There are no spare portions left to freeze."),
    )

    wait(10s)
    expect dish_on(bo, monday).batch.frozen == 0
  })
}

test "a dish's night says where each of its frozen portions goes" with test_tabs {
  play(() => {
    (ann, bo, _) = claimed_batch()
    take_some(ann, monday, 1)
    expect bo.open_tab("/?night=2027-03-01").texts(css(".batch :is(p:not(.muted), button)"))
      == ["Dinner on Wednesday 10 March 1", "Dinner on Saturday 20 March 1 of 2", "Taken out 1"]
  })
}

// ## Making less

const cannot_call_off =
  "Some of Roast has been frozen, so it can't be called off, nor its night freed."

test "a dish with frozen portions can't be called off, nor its night freed" with test_tabs {
  play(() => {
    ann = frozen_week().0
    for call in [calling_off(ann, monday), freeing(ann, monday)] {
      expect ann.send(call) fails e and e.message == cannot_call_off
    }

    tab = ann.open_tab("/?night=2027-03-01")
    if each(true, false) {
      tab.click("Call off this dish")
    } else {
      for label in ["Change cook", "Free this night"] { tab.click(label) }
    }

    expect tab.is_visible(cannot_call_off)
  })
}

test "making less comes out of the fresh portions, and stops at the frozen ones" with test_tabs {
  play(() => {
    ann = frozen_week().0
    tab = ann.open_tab("/?night=2027-03-01")
    tab.type("Spare portions", "2")
    too_few = "It can't leave fewer than 3, since 3 went in the freezer."
    expect tab.texts(css(".effects p")) == [too_few]
    expect resize(ann, monday, 2) fails e and e.message == too_few

    tab.type("Spare portions", "6")
    expect tab.texts(css(".effects p")) == ["Thursday's Soup will be 2 portions short."]
    tab.click("Save dish")
    expect short_by(ann, [tuesday, thursday]) == [0, 2] and dish_on(ann, monday).batch.frozen == 3
  })
}

// ## Putting back

test "what's put back feeds a short dinner, and a correction counts only what's still frozen" {
  play(() => {
    (ann, _, cy) = frozen_week()
    resize(ann, monday, 6)
    put_some_back(cy, monday, 2)
    expect latest_news(ann) == [
      "Cy put 2 of the Roast from Monday 1 March back in the fridge.",
      "Thursday 4 March is no longer short",
    ]

    expect short_by(ann, [tuesday, thursday]) == [0, 0] and dish_on(ann, monday).batch.frozen == 1
    wait(48h)
    expect resize(ann, monday, 2) fails e
      and e.message
        == "It can't leave fewer than 3, since 1 went in the freezer, and dinners that have passed ate 2 fresh."
    resize(ann, monday, 3)
    expect short_by(ann, [tuesday, thursday]) == [0, 3]
  })
}

test "what's put back doesn't go to a passed dinner, and can't be put back too late" {
  play(() => {
    (ann, bo, _) = frozen_week()
    resize(ann, monday, 4)
    expect short_by(ann, [tuesday, thursday]) == [1, 3]
    wait(48h)
    put_some_back(bo, monday, 2)
    expect short_by(ann, [tuesday, thursday]) == [1, 1]
    if each(true, false) {
      wait(24h)
      put_some_back(bo, monday, 1)
      expect short_by(ann, [tuesday, thursday]) == [1, 0]
    } else {
      wait(48h)
      expect put_some_back(bo, monday, 1) fails e and e.message.contains("keeping days are over")
    }
  })
}

test "putting back costs no dinner a portion, even if the clock has been set back" {
  play(() => {
    (ann, bo, _) = frozen_week()
    resize(ann, monday, 3)
    wait(40h)
    resize(ann, monday, 6)
    scenarios.move_clock(-2h)
    put_some_back(bo, monday, 1)
    expect short_by(ann, [tuesday, thursday]) == [2, 0]
  })
}

test "only unclaimed portions can be put back, and then they count as never frozen" {
  play(() => {
    (ann, bo, _) = frozen_week()
    plan_roast(bo, may_day(30), 2)
    expect put_some_back(ann, monday, 2) fails e
      and e.message == "You can put back at most 1 portion of that."
    put_some_back(ann, monday, 1)
    expect put_some_back(ann, monday, 1) fails e
      and e.message == "There are no unclaimed portions to put back."

    use(bo, monday, may_day(30), 0, :frozen)
    put_some_back(ann, monday, 2)
    expect week_of(ann).plan.pot(monday.day_number()).unclaimed() == 3
    call_off(ann, monday)
  })
}

// ## Taking out

// Takes some out of Monday's batch, having been told that no dinner would lose any.
fn take_blindly(client: TestClient, portions: SomePortions) {
  asked = TakingOut { date: monday, dish_id: dish_on(client, monday).id, portions, losses: [] }
  client.send(Server.freezer.take_out(home_of(client), Seen.of(asked)))
}

test "taking out costs the latest dinner first, and can't take what a passed one ate" {
  play(() => {
    (ann, bo, cy) = claimed_batch()
    expect warning_of(seen_taking_out(ann, monday, 1).value.losses)
      == "Saturday 20 March will be 1 short."
    take_some(ann, monday, 1)
    expect latest_news(cy) == [
      "Ann took 1 of the Roast from Monday 1 March out of the freezer.",
      "Saturday 20 March is now 1 short",
    ]

    alerts = bo.send(Server.weeks.my_short_dinners())
    expect alerts.map(it => (it.day, it.short_by)) == [(march(20).day_number(), 1)]
    expect cy.send(Server.weeks.my_short_dinners()).is_empty()

    wait(24h * 10)
    expect take_blindly(ann, 2) fails e
      and e.message == "That batch only has 1 portion left, so nothing was taken out."
    take_some(ann, monday, 1)
    expect short_by(ann, [march(10), march(20)]) == [0, 2]
  })
}

test "unclaimed portions are taken out first, and still count as made" {
  play(() => {
    (ann, bo, _) = frozen_week()
    plan_roast(bo, march(20), 1)
    take_blindly(bo, 2)
    expect short_by(ann, [march(20)]) == [0]
    take_some(bo, monday, 1)
    expect resize(ann, monday, 2) fails e and e.message.contains("fewer than 3")
    expect call_off(ann, monday) fails e and e.message == cannot_call_off
  })
}

test "nothing is taken out if it would now leave other dinners short, or shorter" {
  play(() => {
    (ann, bo, cy) = claimed_batch()
    asked = seen_taking_out(ann, monday, 1)
    warning = match each(0..3) {
      0 => {
        use(bo, monday, march(20), 0, :frozen)
        use(cy, monday, march(10), 3, :frozen)
        "Wednesday 10 March will be 1 short."
      }
      1 => {
        take_some(cy, monday, 1)
        "Saturday 20 March will be 2 short."
      }
      else => {
        use(cy, monday, march(10), 0, :frozen)
        "No dinner will lose a portion."
      }
    }

    was = dish_on(ann, monday)
    expect ann.send(Server.freezer.take_out(home_of(ann), asked)) fails e
      and e.message
        == "Nothing was taken out, since the plan has changed. If you try again: {warning}"
    expect dish_on(ann, monday) == was
  })
}

test "a change that leaves the same dinners short doesn't stop a taking out" {
  play(() => {
    (ann, bo, cy) = claimed_batch()
    asked = seen_taking_out(ann, monday, 1)
    use(cy, monday, march(10), 0, :frozen)
    use(bo, monday, march(20), 3, :frozen)
    ann.send(Server.freezer.take_out(home_of(ann), asked))
    expect gets(bo, march(20)) == ["2 of 3 frozen Roast"]
  })
}

test "a claim races with a taking out for the last portion, and exactly one succeeds" {
  play(() => {
    simulate(only: [], () => {
      (ann, bo, _) = frozen_week()
      take_blindly(ann, 2)
      rivals = [
        ann.new_call(Server.freezer.take_out(home_of(ann), seen_taking_out(ann, monday, 1))),
        bo.new_call(claiming(bo, monday, tuesday, 1, :frozen)),
      ]

      replies = tasks.map_index(2, i => rivals[i].send())
      expect replies.count(reply => reply.status() == 200) == 1
      expect short_by(bo, [tuesday]) == [0]
    })
  })
}

test "when more is frozen, a coming dinner recovers and one that has passed doesn't" {
  play(() => {
    (ann, bo, cy) = frozen_week()
    use(bo, monday, tuesday, 2, :frozen)
    plan_roast(cy, march(20), 1)
    take_some(ann, monday, 2)
    wait(48h)
    resize(ann, monday, 10)
    freeze_some(bo, monday, 2)
    expect latest_news(ann)[1..] == ["Saturday 20 March is no longer short"]
    expect short_by(ann, [tuesday, march(20)]) == [1, 0]
    expect week_of(ann).plan.unclaimed_in_batch(monday.day_number()) == 1

    // Setting the clock back doesn't let it claim again.
    scenarios.move_clock(-12h)
    expect use(bo, monday, tuesday, 3, :frozen) fails e and e.message == "That night has passed."
  })
}

test "a short frozen claim can be lowered but not raised, and recovers when a night is freed" {
  play(() => {
    (ann, bo, cy) = claimed_batch()
    take_some(ann, monday, 2)
    expect use(bo, monday, march(20), 3, :frozen) fails e
      and e.message == "There are no frozen portions left to claim."
    use(bo, monday, march(20), 1, :frozen)
    free(cy, march(10))
    expect latest_news(ann)
      == ["Cy freed Wednesday 10 March.", "Saturday 20 March is no longer short"]
  })
}

test "a batch can't be changed after its use-by date" {
  play(() => {
    _ = frozen_week()
    ann = ann_after(90)
    expect week_of(ann).today == may_day(30).day_number()
    take_blindly(ann, 1)
    scenarios.move_clock(24h)
    expect take_blindly(ann, 1) fails e
      and e.message == "That batch is past its use-by date, and can't be changed."
  })
}

// ## Leaving

test "a batch stays when its cook leaves, even if a new time zone has made its night tomorrow" {
  play(() => {
    (ann, bo, _) = frozen_week()
    ann.send(Server.nights.assign(home_of(ann), seen_night(ann, monday), id_of(bo)))
    is_further_west = each(false, true)
    if is_further_west { set_zone(ann, "Pacific/Honolulu") }
    bo.send(Server.housemates.leave(home_of(bo)))
    expect dish_on(ann, monday).batch.frozen == 3
    rest = if is_further_west { "other" } else { "later" }
    expect latest_news(ann)
      == ["Bo moved out, which gave Monday 1 March to Ann and freed their {rest} nights."]
  })
}

test "someone who has left can't see or change the freezer" {
  play(() => {
    (ann, bo, _) = frozen_week()
    resize(ann, monday, 9)
    was = dish_on(ann, monday)
    call = each(
      bo.new_call(Server.freezer.freeze(home_of(bo), monday, was.id, 1)),
      bo.new_call(Server.freezer.put_back(home_of(bo), monday, was.id, 1)),
      bo.new_call(Server.freezer.take_out(home_of(bo), seen_taking_out(bo, monday, 1))),
      bo.new_call(claiming(bo, monday, tuesday, 1, :frozen)),
    )

    bo.send(Server.housemates.leave(home_of(bo)))
    expect bo.send(Server.freezer.contents()) fails e and e.kind is :forbidden
    expect call.send().status() == 403 and dish_on(ann, monday) == was
  })
}

test "a batch is deleted with its household" {
  play(() => {
    ann = founder("Ann")
    cook(ann, monday, "Roast", spare: 2)
    freeze_some(ann, monday, 2)
    ann.send(Server.housemates.leave(home_of(ann), deletes_plan: true))
    expect stored_rows("dinners").is_empty()
  })
}

// ## The Freezer page

// Each batch's dish, night, use-by date, portions left and unclaimed, and coming dinners.
fn listed(tab: BrowserTab) -> List<Text> { tab.texts(css("tbody :is(td, th):not(:last-child)")) }

const roast_dates: List<Text> = ["Roast", "Monday 1 March", "Sunday 30 May"]

test "the Freezer page lists each batch, with the soonest use-by date first" with test_tabs {
  play(() => {
    (ann, bo, cy) = big_roast_week()
    tab = ann.open_tab("/")
    tab.click("Freezer")
    expect tab.count(css(".empty")) == 1 and listed(tab).is_empty()
    tab.close()

    resize(bo, tuesday, 2)
    wait(24h)
    freeze_some(bo, tuesday, 2)
    freeze_some(bo, monday, 3)
    use(cy, tuesday, thursday, 1, :frozen)
    expect listed(ann.open_tab("/freezer"))
      == roast_dates + [
        "3", "3", "No coming dinner",
        "Tacos", "Tuesday 2 March", "Monday 31 May", "2", "1", "Soup on Thursday 4 March 1",
      ]
  })
}

test "a batch is listed with its dish's note until it's used up" with test_tabs {
  play(() => {
    ann = claimed_batch().0
    was = dish_on(ann, monday).details
    _ = ann.send(editing(ann, monday, dinner.Details { ..was, note: "Red lid." }))
    take_some(ann, monday, 1)
    wait(24h * 10)
    tab = ann.open_tab("/freezer")
    expect tab.is_visible("Red lid.")
    expect listed(tab)[3..] == ["1", "0", "Dinner on Saturday 20 March 1 of 2"]
    tab.close()

    wait(24h * 10)
    expect listed(ann.open_tab("/freezer")).is_empty()
  })
}

test "a batch leaves the page after its use-by date" with test_tabs {
  play(() => {
    _ = frozen_week()
    ann = ann_after(90)
    expect listed(ann.open_tab("/freezer")) == roast_dates + ["3", "3", "No coming dinner"]
    scenarios.move_clock(24h)
    expect listed(ann.open_tab("/freezer")).is_empty()
  })
}

// Returns Ann on 30 May. She has frozen a dish on every night since 1 March.
fn full_freezer() -> TestClient {
  var ann = founder("Ann")
  for number in 0..=90 {
    if number > 0 { ann = ann_after(1) }
    date = days.date(monday.day_number() + number)
    cook(ann, date, "Slow-cooked lamb with apricots, chickpeas and preserved lime", spare: 24)
    freeze_some(ann, date, 24)
  }

  ann
}

test "a full freezer is all on one page, and all on offer" with test_tabs {
  set_time_limit(5m)
  play(() => {
    ann = full_freezer()
    expect ann.open_tab("/freezer").count(css("tbody tr")) == 91
    expect ann.open_tab("/?night=2027-05-30").count(css(".source.freezer")) == 90
  })
}

test "portions are put back from the page, until their keeping days are over" with test_tabs {
  play(() => {
    ann = frozen_week().0
    tab = ann.open_tab("/freezer")
    tab.type("Put back how many of Roast from 1 March", "2")
    tab.set_network(each(:ok, :lost_reply(1)))
    tab.click("Put back Roast from 1 March")
    wait(45s)
    expect listed(tab)[3..5] == ["1", "1"]
    tab.close()

    wait(96h)
    expect ann.open_tab("/freezer").texts(css(".portions-button button")) == ["Take out"]
  })
}

test "someone who takes portions out is told first whom that leaves short" with test_tabs {
  play(() => {
    (ann, bo, _) = claimed_batch()
    tab = ann.open_tab("/freezer")
    tab.type("Take out how many of Roast from 1 March", "3")
    tab.click("Take out Roast from 1 March")
    expect tab.is_visible("Wednesday 10 March will be 1 short. Saturday 20 March will be 2 short.")
    tab.click("Cancel")
    expect dish_on(ann, monday).batch.taken_out == 0

    tab.click("Take out Roast from 1 March")
    expect tab.is_visible("Take out 1 portion of Roast for good?")
    expect tab.is_visible("Saturday 20 March will be 1 short.")
    tab.click(css("dialog button.danger"))
    expect listed(tab)[3..5] == ["2", "0"]
    expect bo.open_tab("/").is_visible("Your dinner on Saturday 20 March is 1 portion short.")
  })
}

test "they're told why if that has changed when they confirm, even if the batch has gone"
    with test_tabs {
  play(() => {
    (ann, bo, _) = frozen_week()
    tab = ann.open_tab("/freezer")
    tab.click("Take out Roast from 1 March")
    expect tab.is_visible("No dinner will lose a portion.")
    is_emptied = each(false, true)
    if is_emptied { take_some(bo, monday, 3) } else { plan_roast(bo, march(20), 3) }
    wait(5s)
    tab.click(css("dialog button.danger"))
    expect tab.is_visible(
      if is_emptied {
        "That batch has no portions left, so nothing was taken out."
      } else {
        "Nothing was taken out, since the plan has changed. If you try again: Saturday 20 March will be 1 short."
      }
    )

    expect dish_on(ann, monday).batch.taken_out == if is_emptied { 3 } else { 0 }
  })
}
