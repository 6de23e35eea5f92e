// A stretch of one household's dinners, and what passes between them. The server decides with this,
// and the page draws from it, which lets the page show a change before it's saved.
part batches
part effects
part fair_claims
part fair_shares
part frozen_shares
part moves
part transfers

import ./days { Day }
import ./dinner {
  Batch, Claim, Claims, Details, Dinner, Dish, Kind, Missed, freezer_days, put_claims,
}
import ./pot { Portions, Pot, SomePortions, max_keeping_days }

pub const max_days_ahead = 365

pub data Plan { dinners: Map<Day, Dinner> = Map() }

pub fn Plan.dish(self, day: Day) -> read Dish? {
  claim result == @cooked(day)

  (try @dinners.get(day)).dish
}

// The days that someone cooks on, from `first` on.
pub fn Plan.nights_of(self, cook_id: Str, first: Day) -> List<Day> {
  claim every day: Day {
    result.has(day)
      == (first <= day and @dinners.get(day) is some(held) and held.cook_id == cook_id)
  }

  @dinners.keys().filter(day => day >= first and @dinners.get(day)?.cook_id == cook_id)
}

// A dish's fresh portions. A night with no dish has an empty pot.
pub fn Plan.pot(self, day: Day) -> Pot {
  claim if @dish(day) is some(cooked) {
    result.spare == cooked.details.spare - cooked.batch.frozen
      and result.keeps == cooked.details.keeps
      and every i in 0..max_keeping_days { result.wanted[i] == @owed(day, day + i + 1) }
  } else {
    result.spare == 0
  }

  claim every age in 1..=max_keeping_days { result.served_at(age) == @fair_share(day, day + age) }
  claim result.unclaimed() == max(0, @surplus(day))

  var wanted: [Portions; max_keeping_days] = [0; max_keeping_days]
  dish = @dish(day) else return Pot { spare: 0, keeps: 1, wanted }
  for age in 1..=max_keeping_days {
    if @dinners.get(day + age) is some(later) {
      wanted[age - 1] = max(0, later.wanted_of(:fresh, day, dish.id) - dish.missed_at(age))
    }
  }

  filled = Pot { spare: dish.details.spare - dish.batch.frozen, keeps: dish.details.keeps, wanted }
  proof pot_serves_fair_shares(self, day, filled)
  filled
}

// The plan as it would be if this day's dish were edited on `today`.
pub fn Plan.with_details(self, day: Day, details: Details, today: Day) -> Plan {
  require @batch(day).frozen <= details.spare
  claim every other: Day {
    other == day or identical(result.dinners.get(other), @dinners.get(other))
  }

  claim result.cooked(day)?.id == @cooked(day)?.id
  claim result.cooked(day)?.batch == @cooked(day)?.batch
  claim if result.cooked(day) is some(edited) {
    edited.details == details and every to in day + 1..=day + 7 {
      edited.missed_at(to - day)
        == if to < today { @claimed(:fresh, day, to) - @fair_share(day, to) } else { 0 }
    }
  }

  // No edit gives a portion to a dinner that's over.
  claim every to in day + 1..=day + 7 {
    to >= today or result.fair_share(day, to) <= @fair_share(day, to)
  }

  // Making more, or keeping it for longer, costs no dinner a portion, unless the clock has been set
  // back to a night that did without.
  spec is_past_closed = every to in day + 1..=day + 7 {
    to < today or @missed(:fresh, day, to) == 0
  }

  claim if is_past_closed
      and @cooked(day) is some(was)
      and details.spare >= was.details.spare
      and details.keeps >= was.details.keeps {
    every to in day + 1..=day + 7 { result.fair_share(day, to) >= @fair_share(day, to) }
  }

  dish = @dish(day) else return self
  missed = @missed_so_far(:fresh, day, today, [0; max_keeping_days])
  changed = @with_dish(day, Dish { ..dish, details, missed })
  proof if is_past_closed { more_costs_nothing(self, changed, day) }
  changed
}

// Returns `earlier`, with what each dinner that has passed did without of this day's dish. A change
// that makes more portions saves that with the dish, so that they don't go to those dinners.
fn Plan.missed_so_far(self, kind: Kind, day: Day, today: Day, earlier: Missed) -> Missed {
  claim every to in day + 1..=day + 7 {
    result[to - day - 1]
      == if to < today and @dinners.has(to) {
        @claimed(kind, day, to) - @share(kind, day, to)
      } else {
        earlier[to - day - 1]
      }
  }

  var missed = earlier
  for age in 1..max_keeping_days + 1 {
    invariant every to in day + 1..=day + 7 {
      missed[to - day - 1]
        == if to < min(today, day + age) and @dinners.has(to) {
          @claimed(kind, day, to) - @share(kind, day, to)
        } else {
          earlier[to - day - 1]
        }
    }

    night = day + age
    if night < today and @dinners.has(night) {
      missed[age - 1] = @wanted_of(kind, day, night) - @served_of(kind, day, night)
    }
  }

  missed
}

// The plan as it would be with another dish on this day, or with none.
pub fn Plan.with_dish(self, day: Day, dish: Dish?) -> Plan {
  claim every other: Day {
    other == day or identical(result.dinners.get(other), @dinners.get(other))
  }

  claim result.cooked(day) == if @dinners.has(day) { dish } else { none }

  var changed = self
  if edit changed.dinners.get(day) is some(edited) { edited.dish = dish }
  changed
}

// Says why this day's dish can't be given these details, or gives none if it can.
pub fn Plan.edit_refusal(self, day: Day, details: Details, today: Day) -> Text? {
  // An edit is refused exactly when it would unmake a frozen portion, or cost a dinner that has
  // passed a portion.
  claim (result is none)
    == (@frozen(day) <= details.spare and every later in day + 1..=day + 7 {
      later >= today
        or @with_details(day, details, today).fair_share(day, later) >= @fair_share(day, later)
    })

  (before, frozen) = (@pot(day), @batch(day).frozen)
  eaten = days.run(day + 1, max_keeping_days)
    .sum(later => if later < today { Int(before.served_at(later - day)) } else { 0 })
  if details.spare < frozen { return too_few_for_freezer(frozen, eaten) }

  after = @with_details(day, details, today).pot(day)
  for age in 1..=max_keeping_days {
    if day + age < today and after.served_at(age) < before.served_at(age) {
      if frozen > 0 and after.spare < eaten { return too_few_for_freezer(frozen, eaten) }
      return "{days.weekday(day + age)}'s dinner has already used those portions."
    }
  }

  none
}

fn too_few_for_freezer(frozen: Int, eaten: Int) -> Text {
  also: Text = if eaten > 0 { ", and dinners that have passed ate {eaten} fresh" } else { "" }
  "It can't leave fewer than {frozen + eaten}, since {frozen} went in the freezer{also}."
}
