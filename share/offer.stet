// One night's dish, as a later cook saw it when they chose how much to claim. The server refuses if
// any of this has changed since. What's unclaimed isn't here, since that only has to be enough.
import time
import ./days { Day }
import ./dinner { Kind }
import ./plan { Plan }

pub data Offer {
  kind: Kind,
  from: time.Date,
  to: time.Date,
  dish_id: Text?,
  dish_name: Text?,
  claimed: Int,
}

pub fn Offer.new(plan: Plan, kind: Kind, from: Day, to: Day) -> Offer {
  dish = plan.dish(from)
  Offer {
    kind,
    from: days.date(from),
    to: days.date(to),
    dish_id: dish?.id,
    dish_name: dish?.details.name,
    claimed: plan.wanted_of(kind, from, to),
  }
}
