// One night's dish, as a later cook saw it when they chose how much to claim. The server refuses if
// any of this has changed since. What's unclaimed isn't here, since that only has to be enough.
import time
import ./days { Day }
import ./plan { Plan }

pub data Offer { from: time.Date, to: time.Date, dish_id: Text?, dish_name: Text?, claimed: Int }

pub fn Offer.new(plan: Plan, from: Day, to: Day) -> Offer {
  dish = plan.dish(from)
  Offer {
    from: days.date(from),
    to: days.date(to),
    dish_id: dish?.id,
    dish_name: dish?.details.name,
    claimed: plan.wanted_of(from, to),
  }
}

// The same, for the dish's frozen portions.
pub fn Offer.frozen(plan: Plan, from: Day, to: Day) -> Offer {
  var offer = Offer { ..Offer(plan, from, to), claimed: 0 }
  if offer.dish_id is some(id) and plan.dinners.get(to) is some(eater) {
    offer.claimed = eater.frozen_wanted_of(from, id)
  }

  offer
}
