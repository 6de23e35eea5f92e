// The freezer, which has a batch for each dish that has had some of its portions frozen.
part of plan

// A night with no dish has an empty batch.
pub fn Plan.batch(self, day: Day) -> Batch {
  claim result == (@cooked(day)?.batch else Batch {})

  source = @dinners.get(day) else return Batch {}
  if source.dish is some(dish) { dish.batch } else { Batch {} }
}

// ## Who gets what

pub fn use_by(day: Day) -> Day { day + freezer_days }

// How many portions the dinner on `to` is owed from the batch of `dish`, which is cooked on `from`.
fn Plan.frozen_due(self, dish: Dish, from: Day, to: Day) -> Portions {
  proved require @cooked(from) == dish
  claim result == @frozen_owed(from, to)

  if to <= from or to > use_by(from) { return 0 }
  eater = @dinners.get(to) else return 0
  max(0, eater.wanted_of(:frozen, from, dish.id) - dish.batch.missed_at(to - from))
}

// What's still in the batch from `from`, once the dinners before `day` have had theirs.
pub fn Plan.left_in_batch(self, from: Day, day: Day) -> Portions {
  claim result == max(0, @stock(from) - @frozen_demand(from, min(day, from + 91)))

  dish = @dish(from) else return 0
  var left = dish.batch.frozen - dish.batch.taken_out
  for to in from + 1..min(day, use_by(from) + 1) {
    invariant left == max(0, @stock(from) - @frozen_demand(from, to))

    left = max(0, left - @frozen_due(dish, from, to))
  }

  left
}

// The portions that it really gets. The nights are served in order.
fn Plan.thawed(self, from: Day, to: Day) -> Portions {
  claim result == @frozen_share(from, to)

  dish = @dish(from) else return 0
  min(@frozen_due(dish, from, to), @left_in_batch(from, to))
}

pub fn Plan.unclaimed_in_batch(self, from: Day) -> Portions {
  claim result == max(0, @frozen_surplus(from))

  @left_in_batch(from, use_by(from) + 1)
}

fn Plan.frozen_claim_limit(self, from: Day, to: Day) -> Int {
  claim result
    == @frozen_owed(from, to) + if is_in_date(from, to) { max(0, @frozen_surplus(from)) } else { 0 }

  dish = @dish(from) else return 0
  if from < to <= use_by(from) {
    @frozen_due(dish, from, to) + @unclaimed_in_batch(from)
  } else {
    0
  }
}

// ## Changes

// Says why this day's dish can't be called off, as it also is when its night is freed, or gives
// none if it can.
pub fn Plan.call_off_refusal(self, day: Day) -> Text? {
  claim (result is none) == (@frozen(day) == 0)

  dish = try @dish(day)
  if dish.batch.frozen == 0 { return none }
  "Some of {dish.details.name} has been frozen, so it can't be called off, nor its night freed."
}

// The most of this day's dish that can be frozen today.
pub fn Plan.freezable(self, day: Day, today: Day) -> Portions {
  claim result
    == if @cooked(day) is some(cooked) and day <= today <= day + cooked.details.keeps {
      max(0, @surplus(day))
    } else {
      0
    }

  source = @pot(day)
  if day <= today <= day + source.keeps { source.unclaimed() } else { 0 }
}

// The plan as it would be if these were frozen today.
pub fn Plan.with_frozen(self, day: Day, portions: SomePortions, today: Day) -> Plan {
  require portions <= @freezable(day, today)
  claim only_changes_batch(self, result, day, today)
  claim result.frozen(day) == @frozen(day) + portions and result.taken_out(day) == @taken_out(day)
  claim costs_no_dinner(self, result, day) and keeps_passed_meals(self, result, day, today)

  dish = @dish(day) else return self
  missed = @missed_so_far(:frozen, day, today, dish.batch.missed)
  batch = Batch { ..dish.batch, frozen: dish.batch.frozen + portions, missed }
  changed = @with_dish(day, Dish { ..dish, batch })
  prove every to in day + 1..=day + 90 {
    changed.frozen_owed(day, to)
      == if to < today { @frozen_share(day, to) } else { @frozen_owed(day, to) }
  }

  proof more_frozen_costs_nothing(self, changed, day)
  prove every to in day + 1..=day + 7 { changed.owed(day, to) == @owed(day, to) }
  proof enough_feeds_everyone(self, day)
  proof enough_feeds_everyone(changed, day)
  changed
}

// The most of this day's batch that can be put back in the fridge today.
pub fn Plan.returnable(self, day: Day, today: Day) -> Portions {
  claim result
    == if @cooked(day) is some(cooked) and today <= day + cooked.details.keeps {
      max(0, @frozen_surplus(day))
    } else {
      0
    }

  dish = @dish(day) else return 0
  if today <= day + dish.details.keeps { @unclaimed_in_batch(day) } else { 0 }
}

// The plan as it would be if these were put back today.
pub fn Plan.with_put_back(self, day: Day, portions: SomePortions, today: Day) -> Plan {
  require portions <= @returnable(day, today)
  claim only_changes_batch(self, result, day, today)
  claim result.frozen(day) == @frozen(day) - portions and result.taken_out(day) == @taken_out(day)
  claim costs_no_dinner(self, result, day) and keeps_passed_meals(self, result, day, today)

  dish = @dish(day) else return self
  missed = @missed_so_far(:fresh, day, today, dish.missed)
  batch = Batch { ..dish.batch, frozen: dish.batch.frozen - portions }
  changed = @with_dish(day, Dish { ..dish, missed, batch })
  prove every to in day + 1..=day + 7 {
    changed.owed(day, to) == if to < today { @fair_share(day, to) } else { @owed(day, to) }
  }

  proof more_costs_nothing(self, changed, day)
  proof unclaimed_stock_feeds_nobody(self, changed, day, day + 91)
  changed
}

// The portions that are in this day's batch today, and so can be taken out. It has none to offer
// after its use-by date.
pub fn Plan.in_freezer(self, day: Day, today: Day) -> Portions {
  claim result
    == if today <= day + 90 { max(0, @stock(day) - @frozen_demand(day, today)) } else { 0 }

  if today <= use_by(day) { @left_in_batch(day, today) } else { 0 }
}

// The nights whose batches have portions left, with the soonest use-by date first.
pub fn Plan.stocked_batches(self, today: Day) -> List<Day> {
  claim every day: Day {
    result.has(day) == (today <= day + 90 and @stock(day) > @frozen_demand(day, today))
  }

  claim every i in 1..result.size { result[i - 1] <= result[i] }

  var stocked = List<Day>()
  for day, _ in @dinners {
    if @in_freezer(day, today) > 0 { stocked.push(day) }
  }

  stocked.sorted()
}

// The plan as it would be if these were taken out today.
pub fn Plan.with_taken_out(self, day: Day, portions: SomePortions, today: Day) -> Plan {
  require portions <= @in_freezer(day, today)
  claim only_changes_batch(self, result, day, today)
  claim result.frozen(day) == @frozen(day) and result.taken_out(day) == @taken_out(day) + portions
  claim keeps_passed_meals(self, result, day, today)
  claim every to in day + 1..=day + 7 { result.fair_share(day, to) == @fair_share(day, to) }

  // The unclaimed ones go first.
  claim if portions <= @frozen_surplus(day) { costs_no_dinner(self, result, day) }

  dish = @dish(day) else return self
  batch = Batch { ..dish.batch, taken_out: dish.batch.taken_out + portions }
  changed = @with_dish(day, Dish { ..dish, batch })
  prove every to in day + 1..=day + 7 { changed.owed(day, to) == @owed(day, to) }
  proof unclaimed_stock_feeds_nobody(self, changed, day, today)
  proof if portions <= @frozen_surplus(day) {
    unclaimed_stock_feeds_nobody(self, changed, day, day + 91)
  }

  changed
}
