// Taking portions out of a batch, with what the person was told that it would do. The page sends
// this back as it was confirmed, and the server refuses if it would now do anything else.
import time
import ./days { Day }
import ./dinner { freezer_days }
import ./plan { Plan }
import ./pot { SomePortions }

// A dinner that loses portions, and all that it's then short by.
pub data Loss { day: Day, short_by: Int }

pub data TakingOut { date: time.Date, dish_id: Text, portions: SomePortions, losses: List<Loss> }

pub fn TakingOut.new(plan: Plan, day: Day, portions: SomePortions, today: Day) -> TakingOut {
  require portions <= plan.in_freezer(day, today)

  effects = plan.effects(day, plan.with_taken_out(day, portions, today), freezer_days)
  losses = effects.map(effect => Loss { day: effect.day, short_by: effect.is_short })
  dish = plan.dish(day) else panic("a batch has a dish")
  TakingOut { date: days.date(day), dish_id: dish.id, portions, losses }
}

pub fn TakingOut.warning(self) -> Text { warning(@losses) }

pub fn warning(losses: [Loss]) -> Text {
  if losses.is_empty() { return "No dinner will lose a portion." }
  losses.map(loss => Text("{days.in_full(loss.day)} will be {loss.short_by} short.")).join(" ")
}
