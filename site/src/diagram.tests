import ../../share/dinner { Batch, Claim, Details, Dinner, Dish, Kind }
import ../../share/plan { cook, use }
import ../../share/pot { KeepingDays, Portions }

// These take day 10 as a Monday, since a diagram only counts days.

test "a week has rows for the nights of other weeks that it shares portions with" {
  var planned = Plan {}
  cook(edit planned, 7, "Gone by Sunday", spare: 2, keeps: 2)
  cook(edit planned, 8, "Good on Monday", spare: 2, keeps: 2)
  cook(edit planned, 16, "Sunday roast", spare: 2)
  use(edit planned, 16, 18, 2)
  cook(edit planned, 17, "Next week's own", spare: 2)
  expect Diagram(planned, 10).rows == [8, 10, 11, 12, 13, 14, 15, 16, 18]
}

test "a chain of dinners shares the inner lane, and a longer arrow goes around it" {
  var planned = Plan {}
  for day in [10, 11, 12] { cook(edit planned, day, "Stew", spare: 1, keeps: 4) }
  for (from, to) in [(10, 14), (11, 12), (12, 13)] { use(edit planned, from, to, 1) }
  expect Diagram(planned, 10).streams.map(stream => stream.lane) == [1, 0, 0]
}

type NearbyDay = Int where 3 <= it <= 23

// A dish's day, spare portions and keeping days, and then the age and size of a claim on it.
type ClaimedDish = (NearbyDay, Portions, KeepingDays, KeepingDays, Portions)

fn plan_of(dishes: [ClaimedDish]) -> Plan {
  var planned = Plan {}
  for (day, spare, keeps, age, portions) in dishes {
    cook(edit planned, day, "Stew", spare, keeps)
    if portions > 0 { use(edit planned, day, day + age, portions) }
  }

  planned
}

test "a week draws each claim and each unclaimed portion that touches it, once" (
  dishes: List<ClaimedDish>,
) {
  planned = plan_of(dishes)
  streams = Diagram(planned, 10).streams
  arrows = streams.flat_map(stream => stream.transfers)
  for day, planned_dinner in planned.dinners {
    for transfer in planned.transfers_to(:fresh, day) {
      touches_week = transfer.from <= 16 and day >= 10
      expect arrows.count(arrow => arrow == transfer) == if touches_week { 1 } else { 0 }
    }

    details = planned_dinner.dish?.details else continue
    uneaten = details.spare - planned.transfers_from(:fresh, day).sum(transfer => transfer.served)
    expect streams.filter(stream => stream.from == day).sum(stream => stream.unclaimed)
      == if day <= 16 and day + details.keeps >= 10 { uneaten } else { 0 }
  }
}

test "every arrow points down to its own row, and no two streams share any of a lane" (
  dishes: List<ClaimedDish>,
) {
  drawn = Diagram(plan_of(dishes), 10)
  var lane_ends = Map<Int, F64>()
  for stream in drawn.streams {
    top = drawn.port_y(stream, stream.from)
    expect top > (lane_ends.get(stream.lane) else 0.0)
    var bottom = if stream.unclaimed > 0 { drawn.tail_y(stream) } else { top }
    for transfer in stream.transfers {
      y = drawn.port_y(stream, transfer.to)
      expect y > top and drawn.rows[y.floor().to_int() else -1] == transfer.to
      bottom = max(bottom, y)
    }

    lane_ends[stream.lane] = bottom
  }
}

// Each has a dish's day, and then the day and size of a claim on its batch of 24.
type FrozenDay = Int where -85 <= it <= 23
type ClaimedBatch = (FrozenDay, NearbyDay, Portions)

test "the freezer's arrows reach each of the week's dinners that claims from it, in their own lane" (
  dishes: List<ClaimedDish>,
  batches: List<ClaimedBatch>,
) {
  var planned = plan_of(dishes)
  for (from, to, portions) in batches {
    if portions == 0 or not (from < to <= from + 90) { continue }
    cook(edit planned, from, "Stew", spare: 24)
    planned = planned.with_dish(from, planned.dish(from)
      .map(it => Dish { ..it, batch: Batch { frozen: 24 } }))
    held = Claim { dish_id: "Stew", dish_name: "Stew", portions }
    planned.dinners.get_or_insert(to, Dinner { cook_id: "bo" }).frozen_claims[from] = [held]
  }

  drawn = Diagram(planned, 10)
  fed = days.run(10, 7).filter(day => not planned.transfers_to(:frozen, day).is_empty())
  frozen = drawn.streams.filter(stream => drawn.is_freezer(stream.from))
  expect frozen.flat_map(stream => stream.transfers.map(arrow => arrow.to)) == fed
  for stream in frozen {
    expect drawn.port_y(stream, stream.from) == 0.5
    for arrow in stream.transfers {
      y = drawn.port_y(stream, arrow.to)
      expect drawn.rows[y.floor().to_int() else -1] == arrow.to
      expect arrow.served == planned.transfers_to(:frozen, arrow.to).sum(it => it.served)
      for other in drawn.streams.filter(it => it.lane == stream.lane and it.from != stream.from) {
        expect drawn.port_y(other, other.from) > y
      }
    }
  }
}

test "of a dinner's claims on one night, only the newest is in its arrow" {
  var planned = Plan {}
  dish = Dish {
    id: "Stew",
    details: Details { name: "Stew", spare: 4 },
    batch: Batch { frozen: 2 },
  }

  planned.dinners[10] = Dinner { cook_id: "ann", dish }
  planned.dinners[11] = Dinner { cook_id: "bo" }
  planned.dinners[11].claims_of(each(Kind.fresh, Kind.frozen))[10] = [
    Claim { dish_id: "Fish", dish_name: "Fish", portions: 3 },
    Claim { dish_id: "Stew", dish_name: "Stew", portions: 2 },
  ]

  arrows = Diagram(planned, 10).streams.flat_map(stream => stream.transfers)
  expect arrows.map(it => (it.served, it.wanted)) == [(2, 2)] and arrows[0].shortage is none
}
