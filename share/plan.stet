// A stretch of one household's dinners, and what passes between them. The server decides with this,
// and the page draws from it, which lets the page show a change before it's saved.
part batches
part effects
part fair_shares
part frozen_shares
part moves

import ./days { Day }
import ./dinner { Batch, Claim, Details, Dinner, Dish, LostClaim, freezer_days }
import ./pot { Portions, Pot, SomePortions, max_keeping_days }

pub const max_days_ahead = 365

pub data Plan { dinners: Map<Day, Dinner> = Map() }

// A dinner has `missed` its portions if it was already over when more could last have turned up.
// It's only `too_early` for them if it or their dish has been moved.
pub type Shortage = too_few | too_early | too_old | missed | called_off

// One claim, and how it turns out. `shortage` says why it isn't met in full.
pub data Transfer {
  from: Day,
  to: Day,
  dish_id: Text,
  dish_name: Text,
  claimed_as: Text,
  wanted: Int,
  served: Int,
  shortage: Shortage?,
  is_frozen: Bool = false,
  displaced: List<LostClaim> = [],
}

// The portions that its displaced claims are for, which no dish is going to meet.
pub fn Transfer.lost(self) -> Int {
  claim result >= 0 and (result > 0) == @displaced.any(it => it.portions > 0)

  @displaced.sum(it => Int(it.portions))
}

// This transfer, after one for each claim that it displaced.
pub fn Transfer.with_displaced(self) -> List<Transfer> {
  var transfers = @displaced.map(it => Transfer {
    from: @from,
    to: @to,
    dish_id: it.dish_id,
    dish_name: it.dish_name,
    claimed_as: it.dish_name,
    wanted: it.portions,
    served: 0,
    shortage: :called_off,
    is_frozen: @is_frozen,
  })

  transfers.push(self)
  transfers
}

pub fn Plan.dish(self, day: Day) -> Dish? {
  claim result == @cooked(day)

  (try @dinners.get(day)).dish
}

// The days that someone cooks on, from `first` on.
pub fn Plan.nights_of(self, cook_id: Str, first: Day) -> List<Day> {
  claim every day: Day {
    result.has(day)
      == (first <= day and @dinners.get(day) is some(held) and held.cook_id == cook_id)
  }

  @dinners.keys().filter(day => day >= first and @dinners.get(day)?.cook_id == cook_id)
}

// How many fresh portions the dinner on `to` claims of the dish on `from`, even if it's out of
// reach.
pub fn Plan.wanted_of(self, from: Day, to: Day) -> Portions {
  claim result == @claimed(from, to)

  dish = @dish(from) else return 0
  if @dinners.get(to) is some(eater) { eater.wanted_of(from, dish.id) } else { 0 }
}

// A dish's fresh portions. A night with no dish has an empty pot.
pub fn Plan.pot(self, day: Day) -> Pot {
  claim if @dish(day) is some(cooked) {
    result.spare == cooked.details.spare - cooked.batch.frozen
      and result.keeps == cooked.details.keeps
      and every i in 0..max_keeping_days { result.wanted[i] == @owed(day, day + i + 1) }
  } else {
    result.spare == 0
  }

  claim every age in 1..=max_keeping_days { result.served_at(age) == @fair_share(day, day + age) }
  claim result.unclaimed() == max(0, @surplus(day))

  var wanted: [Portions; max_keeping_days] = [0; max_keeping_days]
  dish = @dish(day) else return Pot { spare: 0, keeps: 1, wanted }
  for age in 1..=max_keeping_days {
    if @dinners.get(day + age) is some(later) {
      wanted[age - 1] = max(0, later.wanted_of(day, dish.id) - dish.missed_at(age))
    }
  }

  filled = Pot { spare: dish.details.spare - dish.batch.frozen, keeps: dish.details.keeps, wanted }
  proof pot_serves_fair_shares(self, day, filled)
  filled
}

fn Plan.transfer(self, from: Day, to: Day, held: Claim) -> Transfer {
  proved require @held(from, to) == held
  claim result.from == from and result.to == to and @bears_out(result)

  // A dinner is only fed from the very dish that it claimed, once that's cooked and while it keeps.
  claim if result.served > 0 {
    @dinners.get(from) is some(source)
      and source.dish is some(cooked)
      and cooked.id == held.dish_id
      and from < to <= from + cooked.details.keeps
  }

  // It's marked as short exactly when it gets fewer portions than it claimed.
  claim (result.shortage is not none) == (result.served < held.portions)

  var transfer = Transfer {
    from,
    to,
    dish_id: held.dish_id,
    dish_name: held.dish_name,
    claimed_as: held.dish_name,
    wanted: held.portions,
    served: 0,
    shortage: none,
    displaced: held.displaced,
  }

  var cause = Shortage.called_off
  if @dish(from) is some(dish) and dish.id == held.dish_id {
    source_pot = @pot(from)
    transfer.dish_name = dish.details.name
    transfer.served = source_pot.served_at(to - from)
    cause = if to <= from {
      :too_early
    } else if not source_pot.is_good_at(to - from) {
      :too_old
    } else if dish.missed_at(to - from) > 0 {
      :missed
    } else {
      :too_few
    }
  }

  if transfer.served < transfer.wanted { transfer.shortage = cause }
  transfer
}

// The fresh portions that this day's dinner has claimed, from the oldest dish to the newest.
pub fn Plan.transfers_to(self, day: Day) -> List<Transfer> {
  claim every from: Day {
    if @held(from, day) is not none { result.any(it => it.from == from) }
  }

  claim every transfer in result { transfer.to == day and @bears_out(transfer) }
  claim every i in 1..result.size { result[i - 1].from < result[i].from }

  eater = @dinners.get(day) else return []
  eater.claims.map((from, held) => @transfer(from, day, held)).sorted_by(transfer => transfer.from)
}

// The fresh portions that later dinners have claimed from this day, in the order that they're
// served.
pub fn Plan.transfers_from(self, day: Day) -> List<Transfer> {
  claim every to in day + 1..=day + 7 {
    if @held(day, to) is not none { result.any(it => it.to == to) }
  }

  claim every transfer in result { transfer.from == day and @bears_out(transfer) }
  claim every i in 1..result.size { result[i - 1].to < result[i].to }
  claim result.sum(transfer => transfer.served) == @eaten_before(day, day + 8)

  var transfers = List<Transfer>()
  for to in day + 1..day + max_keeping_days + 1 {
    invariant every transfer in transfers { transfer.to < to }
    invariant every i in 1..transfers.size { transfers[i - 1].to < transfers[i].to }
    invariant transfers.sum(transfer => transfer.served) == @eaten_before(day, to)

    if @dinners.get(to) is some(eater) and eater.claims.get(day) is some(held) {
      transfers.push(@transfer(day, to, held))
    }
  }

  transfers
}

pub fn Plan.short_by(self, day: Day) -> Int {
  claim result
    == @transfers_to(day).sum(it => it.wanted + it.lost())
      - @transfers_to(day).sum(it => it.served)
      + @frozen_transfers_to(day).sum(it => it.wanted + it.lost())
      - @frozen_transfers_to(day).sum(it => it.served)

  // One claim can't make up for another, so any shortage is shown.
  claim result >= 0 and (result > 0) == @is_short(day)

  @fresh_short_by(day) + @frozen_short_by(day)
}

fn Plan.fresh_short_by(self, day: Day) -> Int {
  claim result
    == @transfers_to(day).sum(it => it.wanted + it.lost()) - @transfers_to(day).sum(it => it.served)
  claim result >= 0 and (result > 0) == @lacks_fresh(day)

  @transfers_to(day).sum(transfer => transfer.wanted + transfer.lost() - transfer.served)
}

// The plan as it would be if this day's dish were edited on `today`.
pub fn Plan.with_details(self, day: Day, details: Details, today: Day) -> Plan {
  require @batch(day).frozen <= details.spare
  claim every other: Day {
    other == day or identical(result.dinners.get(other), @dinners.get(other))
  }

  claim result.cooked(day)?.id == @cooked(day)?.id
  claim result.cooked(day)?.batch == @cooked(day)?.batch
  claim if result.cooked(day) is some(edited) {
    edited.details == details and every to in day + 1..=day + 7 {
      edited.missed_at(to - day)
        == if to < today { @claimed(day, to) - @fair_share(day, to) } else { 0 }
    }
  }

  // No edit gives a portion to a dinner that's over.
  claim every to in day + 1..=day + 7 {
    to >= today or result.fair_share(day, to) <= @fair_share(day, to)
  }

  // Making more, or keeping it for longer, costs no dinner a portion, unless the clock has been set
  // back to a night that did without.
  spec is_past_closed = every to in day + 1..=day + 7 { to < today or @missed(day, to) == 0 }
  claim if is_past_closed
      and @cooked(day) is some(was)
      and details.spare >= was.details.spare
      and details.keeps >= was.details.keeps {
    every to in day + 1..=day + 7 { result.fair_share(day, to) >= @fair_share(day, to) }
  }

  dish = @dish(day) else return self
  source = @pot(day)
  var missed: [Portions; max_keeping_days] = [0; max_keeping_days]
  for age in 1..max_keeping_days + 1 {
    invariant every to in day + 1..=day + 7 {
      missed[to - day - 1]
        == if to < min(today, day + age) { @claimed(day, to) - @fair_share(day, to) } else { 0 }
    }

    if day + age < today and @dinners.get(day + age) is some(eater) {
      missed[age - 1] = eater.wanted_of(day, dish.id) - source.served_at(age)
    }
  }

  changed = @with_dish(day, Dish { ..dish, details, missed })
  proof if is_past_closed { more_costs_nothing(self, changed, day) }
  changed
}

// The plan as it would be with another dish on this day, or with none.
pub fn Plan.with_dish(self, day: Day, dish: Dish?) -> Plan {
  claim every other: Day {
    other == day or identical(result.dinners.get(other), @dinners.get(other))
  }

  claim result.cooked(day) == if @dinners.has(day) { dish } else { none }

  var changed = self
  if edit changed.dinners.get(day) is some(edited) { edited.dish = dish }
  changed
}

// Says why this day's dish can't be given these details, or gives none if it can.
pub fn Plan.edit_refusal(self, day: Day, details: Details, today: Day) -> Text? {
  // An edit is refused exactly when it would unmake a frozen portion, or cost a dinner that has
  // passed a portion.
  claim (result is none)
    == (@frozen(day) <= details.spare and every later in day + 1..=day + 7 {
      later >= today
        or @with_details(day, details, today).fair_share(day, later) >= @fair_share(day, later)
    })

  (before, frozen) = (@pot(day), @batch(day).frozen)
  eaten = days.run(day + 1, max_keeping_days)
    .sum(later => if later < today { Int(before.served_at(later - day)) } else { 0 })
  if details.spare < frozen { return too_few_for_freezer(frozen, eaten) }

  after = @with_details(day, details, today).pot(day)
  for age in 1..=max_keeping_days {
    if day + age < today and after.served_at(age) < before.served_at(age) {
      if frozen > 0 and after.spare < eaten { return too_few_for_freezer(frozen, eaten) }
      return "{days.weekday(day + age)}'s dinner has already used those portions."
    }
  }

  none
}

fn too_few_for_freezer(frozen: Int, eaten: Int) -> Text {
  also: Text = if eaten > 0 { ", and dinners that have passed ate {eaten} fresh" } else { "" }
  "It can't leave fewer than {frozen + eaten}, since {frozen} went in the freezer{also}."
}
