// Claiming portions from the freezer.
import tasks
import test_tabs { css }
import server/scenarios { TestClient, kill, start, wait }
import ./claims
import ./freezer
import ./helpers/dates { march, may_day, monday, thursday, tuesday, wednesday }
import ./helpers/people { home_of }
import ./helpers/planning { claiming, free, freeze_some, plan_roast, resize, take_some, use }
import ./helpers/reading { dish_on, gets, latest_news, seen_offer, short_by, week_of }
import ./helpers/set_ups { claimed_batch, frozen_week }
import ./housemates
import ./main { play }
import ./nights

with scenarios

fn unclaimed_roast(client: TestClient) -> Int {
  week_of(client, monday).plan.unclaimed_in_batch(monday.day_number())
}

test "a dinner claims frozen portions beside fresh ones of the same dish" {
  play(() => {
    (ann, _, cy) = frozen_week()
    expect use(cy, monday, thursday, 4, :frozen) fails e
      and e.message == "You can claim at most 3 portions of that."
    expect use(ann, monday, thursday, 1, :frozen) fails e and e.kind is :forbidden
    use(cy, monday, thursday, 1, :frozen)
    expect latest_news(ann)
      == ["Cy claimed 1 of the frozen Roast from Monday 1 March for Thursday 4 March."]

    kill()
    start([])
    expect gets(cy, thursday) == ["3 of 3 Roast", "1 of 1 frozen Roast"]

    use(cy, monday, thursday, 0)
    expect gets(cy, thursday) == ["1 of 1 frozen Roast"] and unclaimed_roast(cy) == 2
    use(cy, monday, thursday, 0, :frozen)
    expect gets(cy, thursday).is_empty() and unclaimed_roast(cy) == 3
  })
}

test "a batch can be claimed from the night after its dish's, up to its use-by date" {
  play(() => {
    (ann, bo, _) = frozen_week()
    resize(ann, monday, 8, keeps: each(1, 7))
    plan_roast(bo, may_day(30), 1)
    expect plan_roast(bo, may_day(31), 1) fails e
      and e.message == "Those portions will be past their use-by date."
    expect use(ann, monday, monday, 1, :frozen) fails e and e.message.contains("after the night")

    // The next night can't take the portion that the last one has.
    expect use(bo, monday, tuesday, 3, :frozen) fails e
      and e.message == "You can claim at most 2 portions of that."
    use(bo, monday, tuesday, 2, :frozen)
    expect gets(bo, may_day(30)) == ["1 of 1 frozen Roast"]
  })
}

test "a frozen claim isn't changed from a screen that's out of date, or once it has passed" {
  play(() => {
    bo = frozen_week().1
    stale = seen_offer(bo, monday, tuesday, :frozen)
    use(bo, monday, tuesday, 2, :frozen)
    expect bo.send(Server.claims.set(home_of(bo), none, stale, 1)) fails e
      and e.code == "changed_elsewhere"
    wait(48h)
    expect use(bo, monday, tuesday, 0, :frozen) fails e and e.message == "That night has passed."
  })
}

test "the last portion goes to exactly one person, whether they claim it or freeze it" {
  play(() => {
    simulate(only: [], () => {
      (ann, bo, cy) = frozen_week()
      plan_roast(bo, march(20), 2)
      ann.send(Server.nights.volunteer(home_of(ann), march(10)))
      cy.send(Server.nights.volunteer(home_of(cy), may_day(30)))
      claimers = [
        ann.new_call(claiming(ann, monday, march(10), 1, :frozen)),
        cy.new_call(claiming(cy, monday, may_day(30), 1, :frozen)),
      ]

      claimed = tasks.map_index(2, i => claimers[i].send())
      expect claimed.count(reply => reply.status() == 200) == 1
      expect claimed.count(reply => reply.contains("no frozen portions left")) == 1
      expect gets(ann, march(10)) + gets(ann, may_day(30)) == ["1 of 1 frozen Roast"]

      resize(ann, monday, 9)
      rivals = [
        bo.new_call(Server.freezer.freeze(home_of(bo), monday, dish_on(bo, monday).id, 1)),
        cy.new_call(claiming(cy, monday, thursday, 4)),
      ]

      replies = tasks.map_index(2, i => rivals[i].send())
      expect replies.count(reply => reply.status() == 200) == 1
      expect replies.count(reply => reply.contains("no spare portions left")) == 1
      expect dish_on(ann, monday).batch.frozen == if replies[0].status() == 200 { 4 } else { 3 }
      expect short_by(ann, [tuesday, thursday, march(20)]) == [0, 0, 0]
    })
  })
}

test "freeing a night gives back its frozen portions" {
  play(() => {
    bo = frozen_week().1
    plan_roast(bo, march(20), 3)
    free(bo, march(20))
    expect unclaimed_roast(bo) == 3
  })
}

test "a leaver's batch goes on feeding dinners, and their own frozen claims are given back" {
  play(() => {
    (ann, bo, cy) = frozen_week()
    resize(bo, tuesday, 2)
    wait(24h)
    freeze_some(bo, tuesday, 2)
    cy.send(Server.nights.volunteer(home_of(cy), march(10)))
    use(cy, tuesday, march(10), 2, :frozen)
    plan_roast(bo, march(20), 3)
    wait(24h)
    bo.send(Server.housemates.leave(home_of(bo)))
    expect gets(cy, march(10)) == ["2 of 2 frozen Tacos"] and unclaimed_roast(ann) == 3
    expect latest_news(ann) == ["Bo moved out, which freed their nights."]
  })
}

test "a leaver's dinner tonight goes to the organizer if it has only a frozen claim" {
  play(() => {
    (ann, bo, _) = frozen_week()
    plan_roast(bo, wednesday, 2)
    wait(48h)
    bo.send(Server.housemates.leave(home_of(bo)))
    use(ann, monday, wednesday, 3, :frozen)
    expect gets(ann, wednesday) == ["3 of 3 frozen Roast"]
  })
}

test "a week isn't sent far-off dinners that have nothing to do with the freezer" {
  play(() => {
    (ann, bo, _) = frozen_week()
    plan_roast(bo, may_day(29), 1)
    bo.send(Server.nights.volunteer(home_of(bo), may_day(30)))
    expect week_of(ann).plan.dinners.keys()
      == [monday, tuesday, thursday, may_day(29)].map(date => date.day_number())
  })
}

// ## Through the page

test "a cook is offered a dish's frozen portions beside its fresh ones" with test_tabs {
  play(() => {
    tab = frozen_week().2.open_tab("/?night=2027-03-04")
    expect tab.texts(css(".source.freezer :is(h4, p, button)"))
      == ["Roast", "From 1 March, with 3 unclaimed. Use by Sunday 30 May.", "0", "1", "2", "3"]

    expect not tab.is_visible("Claim 4 of Roast")
    tab.click("Claim 1 of frozen Roast")
    expect tab.texts(css(".outcome")) == ["3 portions set aside.", "1 portion set aside."]
  })
}

test "a batch is only offered for the nights that it's good for" with test_tabs {
  play(() => {
    ann = frozen_week().0
    for (date, offers) in [(monday, 0), (wednesday, 1), (may_day(30), 1), (may_day(31), 0)] {
      expect ann.open_tab("/?night={date}").count(css(".source.freezer")) == offers
    }
  })
}

test "a dinner that's short of frozen portions says so, and its cook can make do" with test_tabs {
  play(() => {
    (ann, bo, _) = claimed_batch()
    take_some(ann, monday, 1)
    tab = bo.open_tab("/?week=2027-03-20")
    expect tab.texts(css(".short-meals p"))
      == ["Saturday's dinner · Bo", "1 portion short: there isn't enough of the frozen Roast."]
    tab.click("Sort out Saturday 20 March")
    tab.click("Make do with 1")
    expect tab.texts(css(".outcome")) == ["1 portion set aside."]
      and short_by(bo, [march(20)]) == [0]
  })
}
