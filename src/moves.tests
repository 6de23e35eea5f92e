import tasks
import server/scenarios { TestClient, kill, start, wait }
import ./claims { use }
import ./dishes { cook, resize }
import ./freezer { freeze_some, latest_news, put_some_back, short_by }
import ./housemates { id_of }
import ./invitations { three_housemates }
import ./main { play }
import ./nights { seen_night }
import ./weeks { friday, march, monday, sunday, thursday, tuesday, wednesday, week_of }

with scenarios

const saturday = march(6)

// Ann's roast on Monday leaves 6 for 4 days. Bo's tacos on Wednesday claim 2, and leave 2 for 3
// days. Cy's soup on Friday claims 3 of the roast and 1 of the tacos.
fn soup_week() -> (TestClient, TestClient, TestClient) {
  (ann, bo, cy) = three_housemates()
  cook(ann, monday, "Roast", spare: 6, keeps: 4)
  cook(bo, wednesday, "Tacos", spare: 2, keeps: 3)
  use(bo, monday, wednesday, 2)
  cook(cy, friday, "Soup")
  use(cy, monday, friday, 3)
  use(cy, wednesday, friday, 1)
  (ann, bo, cy)
}

// A move whose cook was told that it would leave nobody shorter.
fn harmless(client: TestClient, from: time.Date, to: time.Date) -> Seen<Move> {
  dish_id = week_of(client, from).plan.dish(from.day_number())?.id
  Seen.of(Move { from, to, dish_id, losses: [] })
}

// Moves a dinner, whomever that leaves short.
pub fn move_dinner(client: TestClient, from: time.Date, to: time.Date) {
  warned = client.send(Server.moves.losses(from, to))
  client.send(Server.moves.move(Seen.of(Move {
    ..harmless(client, from, to).value,
    losses: warned,
  })))
}

// The week's dishes from Monday on, with a question mark if there's none yet, or a dash if it's
// free.
fn menu(client: TestClient) -> Text {
  saved = week_of(client, monday).plan
  names: List<Text> = days.run(monday.day_number(), 7).map(day => {
    if not saved.dinners.has(day) { return "-" }
    saved.dish(day)?.details.name else "?"
  })

  names.join(" ")
}

// What a dinner gets of each fresh claim.
fn gets(client: TestClient, date: time.Date) -> List<Text> {
  week_of(client, date).plan
    .transfers_to(date.day_number())
    .flat_map(it => it.with_displaced())
    .map(it => Text("{it.served} of {it.wanted} {it.dish_name}"))
}

test "a dinner moves with its cook, its dish and its claims, and those on it follow" {
  play(() => {
    (ann, bo, _) = soup_week()
    tacos = week_of(bo).plan.dinners[wednesday.day_number()]
    bo.send(Server.moves.move(harmless(bo, wednesday, thursday)))
    kill()
    start([])
    expect menu(ann) == "Roast - - Tacos Soup - -"
    expect week_of(ann).plan.dinners[thursday.day_number()] == tacos
    expect gets(ann, thursday) == ["2 of 2 Roast"]
    expect gets(ann, friday) == ["3 of 3 Roast", "1 of 1 Tacos"]
    expect latest_news(ann) == ["Bo moved the Tacos from Wednesday 3 March to Thursday 4 March."]
  })
}

test "a dinner that's moved and moved back leaves the week as it began" {
  play(() => {
    (ann, bo, _) = soup_week()
    began = week_of(ann)
    move_dinner(bo, wednesday, tuesday)
    expect short_by(ann, [tuesday, friday]) == [0, 0]
    move_dinner(bo, tuesday, wednesday)
    expect week_of(ann) == began
  })
}

test "a moved dish frees its night, and its latest dinner still loses first" {
  play(() => {
    (ann, _, cy) = soup_week()
    move_dinner(ann, monday, tuesday)
    cy.send(Server.nights.volunteer(monday))
    expect menu(ann) == "? Roast Tacos - Soup - -" and gets(ann, wednesday) == ["2 of 2 Roast"]
    expect gets(ann, friday) == ["3 of 3 Roast", "1 of 1 Tacos"]
    resize(ann, tuesday, 4, keeps: 4)
    expect short_by(ann, [wednesday, friday]) == [0, 1]
  })
}

test "only its cook can move a dinner, and only to a free night" {
  play(() => {
    (ann, bo, cy) = soup_week()
    not_yours = "Only that night's cook can move its dinner."
    for other in [ann, cy] {
      expect other.send(Server.moves.move(harmless(other, wednesday, thursday))) fails e
        and e.message == not_yours
    }

    ann.send(Server.nights.volunteer(thursday))
    bo.send(Server.nights.volunteer(sunday))
    for taken in [thursday, friday, sunday] {
      expect bo.send(Server.moves.move(harmless(bo, wednesday, taken))) fails e
        and e.message == "Someone has already taken that night."
    }

    expect move_dinner(bo, wednesday, wednesday) fails e
      and e.message == "It's already on that night."

    stale = harmless(bo, wednesday, tuesday)
    ann.send(Server.nights.assign(seen_night(ann, wednesday), id_of(cy)))
    expect bo.send(Server.moves.move(stale)) fails e and e.message == not_yours
    expect menu(ann) == "Roast - Tacos ? Soup - ?"
    expect latest_news(ann) == ["Ann gave Wednesday 3 March to Cy."]
  })
}

test "a dinner moves up to 365 days ahead, even with no dish, and until its midnight" {
  play(() => {
    (ann, _, cy) = soup_week()
    cy.send(Server.nights.volunteer(sunday))
    for (date, reason) in [
      ("2027-02-28", "That night has passed."),
      ("0000-01-01", "That night has passed."),
      ("2028-03-01", "You can only plan up to a year ahead."),
      ("9999-12-31", "You can only plan up to a year ahead."),
    ] {
      to = time.Date.parse(date) else panic("that's a date")
      expect cy.send(Server.moves.move(harmless(cy, sunday, to))) fails e and e.message == reason
    }

    move_dinner(cy, sunday, time.Date { year: 2028, month: 2, day: 29 })
    expect latest_news(ann) == ["Cy moved their dinner from Sunday 7 March to Tuesday 29 February."]

    wait(14h)
    move_dinner(ann, monday, tuesday)
    move_dinner(ann, tuesday, monday)
    wait(1h)
    expect ann.send(Server.moves.move(harmless(ann, monday, tuesday))) fails e
      and e.message == "That night has passed."
    expect menu(ann) == "Roast - Tacos - Soup - -"
  })
}

test "when two people go for the same night at once, exactly one gets it" {
  is_ann_moving = each(false, true)
  play(() => {
    simulate(only: [], () => {
      (ann, bo, _) = soup_week()
      night = if is_ann_moving { tuesday } else { thursday }
      rivals = [
        bo.new_call(Server.moves.move(harmless(bo, wednesday, night))),
        if is_ann_moving {
          ann.new_call(Server.moves.move(harmless(ann, monday, night)))
        } else {
          ann.new_call(Server.nights.volunteer(night))
        },
      ]

      replies = tasks.map_index(2, i => rivals[i].send())
      expect replies.count(reply => reply.status() == 200) == 1
      expect replies.count(reply => reply.contains("already taken that night")) == 1
      expect menu(ann) == match (is_ann_moving, replies[0].status() == 200) {
        (false, true) => "Roast - - Tacos Soup - -"
        (false, false) => "Roast - Tacos ? Soup - -"
        (true, true) => "Roast Tacos - - Soup - -"
        (true, false) => "- Roast Tacos - Soup - -"
      }

      expect short_by(ann, [tuesday, wednesday, thursday, friday]) == [0, 0, 0, 0]
    })
  })
}

test "a dish with frozen portions isn't moved" {
  play(() => {
    (ann, bo, _) = soup_week()
    stale = harmless(ann, monday, tuesday)
    freeze_some(bo, monday, 1)
    expect ann.send(Server.moves.move(stale)) fails e
      and e.message == "Some of Roast has been frozen, so it can't be moved."
    put_some_back(bo, monday, 1)
    ann.send(Server.moves.move(stale))
    expect menu(ann) == "- Roast Tacos - Soup - -"
  })
}

test "a move that leaves dinners short has to be confirmed, and the news says who lost" {
  play(() => {
    (ann, bo, _) = soup_week()
    expect bo.send(Server.moves.move(harmless(bo, wednesday, saturday))) fails e
      and e.message
        == "Nothing was moved, since the plan has changed. If you try again: Friday 5 March will be 1 short. Saturday 6 March will be 2 short."

    move_dinner(bo, wednesday, saturday)
    expect gets(ann, saturday) == ["0 of 2 Roast"]
    expect gets(ann, friday) == ["3 of 3 Roast", "0 of 1 Tacos"]
    expect latest_news(ann)[1..]
      == ["Friday 5 March is now 1 short", "Saturday 6 March is now 2 short"]

    // A dinner that's only as short as it was is no news.
    bo.send(Server.moves.move(harmless(bo, saturday, march(30))))
    expect latest_news(ann).size == 1

    bo.send(Server.moves.move(harmless(bo, march(30), thursday)))
    expect latest_news(ann)[1..]
      == ["Thursday 4 March is no longer short", "Friday 5 March is no longer short"]
  })
}

test "a move isn't stopped by a new claim that it serves, but is by another dish" {
  play(() => {
    (ann, bo, _) = soup_week()
    seen = harmless(bo, wednesday, thursday)
    cook(ann, saturday, "Hash")
    use(ann, wednesday, saturday, 1)
    bo.send(Server.moves.move(seen))
    expect gets(ann, saturday) == ["1 of 1 Tacos"]

    cook(bo, wednesday, "Fish")
    expect bo.send(Server.moves.move(Seen.of(Move { ..seen.value, to: tuesday }))) fails e
      and e.message == "Nothing was moved, since that night's dish has changed."
  })
}
