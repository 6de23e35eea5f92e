// Taking portions out of a batch, with what the person was told that it would do. The page sends
// this back as it was confirmed, and the server refuses if it would now do anything else.
import time
import ./days { Day }
import ./plan { Loss, Plan, in_reach, losses_in }
import ./pot { SomePortions }

pub data TakingOut { date: time.Date, dish_id: Text, portions: SomePortions, losses: List<Loss> }

pub fn TakingOut.new(plan: Plan, day: Day, portions: SomePortions, today: Day) -> TakingOut {
  require portions <= plan.in_freezer(day, today)

  losses =
    losses_in(plan.effects(plan.with_taken_out(day, portions, today), in_reach(:frozen, day)))
  dish = plan.dish(day) else panic("a batch has a dish")
  TakingOut { date: days.date(day), dish_id: dish.id, portions, losses }
}
