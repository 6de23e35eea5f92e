// The freezer, which has a batch for each dish that has had some of its portions frozen.
part of plan

// A night with no dish has an empty batch.
pub fn Plan.batch(self, day: Day) -> Batch {
  claim result == (@cooked(day)?.batch else Batch {})

  source = @dinners.get(day) else return Batch {}
  if source.dish is some(dish) { dish.batch } else { Batch {} }
}

// Says why this day's dish can't be called off, nor its night freed, or gives none if it can.
pub fn Plan.removal_refusal(self, day: Day) -> Text? {
  claim (result is none) == (@frozen(day) == 0)

  dish = try @dish(day)
  if dish.batch.frozen == 0 { return none }
  "Some of {dish.details.name} has been frozen, so it can't be called off, nor its night freed."
}

// The most of this day's dish that can be frozen today.
pub fn Plan.freezable(self, day: Day, today: Day) -> Portions {
  claim result
    == if @cooked(day) is some(cooked) and day <= today <= day + cooked.details.keeps {
      max(0, @surplus(day))
    } else {
      0
    }

  source = @pot(day)
  if day <= today <= day + source.keeps { source.unclaimed() } else { 0 }
}

// The plan as it would be if these were frozen today.
pub fn Plan.with_frozen(self, day: Day, portions: SomePortions, today: Day) -> Plan {
  require portions <= @freezable(day, today)

  was = @batch(day)
  @with_batch(day, Batch { ..was, frozen: was.frozen + portions })
}

fn Plan.with_batch(self, day: Day, batch: Batch) -> Plan {
  dish = @dish(day) else return self
  @with_dish(day, Dish { ..dish, batch })
}
