import server/scenarios { TestClient, wait }
import ../share/dinner { DishName }
import ../share/pot { KeepingDays, Portions }
import ./households { founder }
import ./invitations { three_housemates }
import ./main { play }
import ./nights { seen_night }
import ./weeks { monday, week_of }

with scenarios

// Takes a free night, and enters its dish.
pub fn cook(
  client: TestClient,
  date: time.Date,
  name: DishName,
  spare: Portions = 0,
  keeps: KeepingDays = 3,
) {
  client.send(Server.nights.volunteer(date))
  client.send(Server.dishes.add(date, Details { name, spare, keeps }))
}

pub fn dish_on(client: TestClient, date: time.Date) -> Dish {
  week_of(client, date).plan.dish(date.day_number()) else panic("that night has no dish")
}

pub fn resize(client: TestClient, date: time.Date, spare: Portions, keeps: KeepingDays = 3) {
  was = dish_on(client, date).details
  _ = client.send(Server.dishes.change(date, Edit.of(was, Details { ..was, spare, keeps })))
}

test "nobody but its cook can change a dish, not even the organizer" {
  play(() => {
    (ann, bo, cy) = three_housemates()
    cook(bo, monday, "Roast", spare: 4)
    for other in [ann, cy] {
      expect resize(other, monday, 1) fails e and e.kind is :forbidden
      expect other.send(Server.dishes.add(monday, Details { name: "Fish" })) fails e
        and e.kind is :forbidden
      expect other.send(Server.dishes.call_off(seen_night(other, monday))) fails e
        and e.kind is :forbidden
    }

    resize(bo, monday, 2, keeps: 5)
    expect dish_on(bo, monday).details == Details { name: "Roast", spare: 2, keeps: 5 }
  })
}

test "a screen that's out of date can't overwrite a dish" {
  play(() => {
    ann = founder("Ann")
    cook(ann, monday, "Roast", spare: 4)
    stale = Edit.of(dish_on(ann, monday).details, Details { name: "Fish" })
    resize(ann, monday, 2)
    expect ann.send(Server.dishes.change(monday, stale)) fails e and e.code == "changed_elsewhere"
    expect ann.send(Server.dishes.add(monday, Details { name: "Fish" })) fails e
      and e.message == "You're already cooking Roast that night."
    ann.send(Server.dishes.call_off(seen_night(ann, monday)))
    expect ann.send(Server.dishes.change(monday, stale)) fails e
      and e.message == "That dish has been called off."
  })
}

test "the morning after, a dish can be corrected but not called off" {
  play(() => {
    ann = founder("Ann")
    cook(ann, monday, "Roast", spare: 4)
    wait(24h)
    resize(ann, monday, 1)
    expect ann.send(Server.dishes.call_off(seen_night(ann, monday))) fails e
      and e.message == "That night has passed."
    expect dish_on(ann, monday).details.spare == 1
  })
}
