// What claims.stet is proved to save, and why that passes the store's rules.
part of claims

spec fn sets_one_claim(
  before: State,
  after: State,
  household_id: Text,
  offer: Offer,
  portions: SomePortions,
) -> Bool {
  [held] = saved_claims(after, household_id, offer) else return false
  held.portions == portions
    and held.dish_id == offer.dish_id
    and changes_one_night(before, after, household_id, offer)
}

spec fn drops_one_claim(
  before: State,
  after: State,
  household_id: Text,
  offer: Offer,
  dish_id: Text,
) -> Bool {
  saved_claims(after, household_id, offer)
      == saved_claims(before, household_id, offer).filter(it => it.dish_id != dish_id)
    and changes_one_night(before, after, household_id, offer)
}

spec fn saved_claims(db: State, household_id: Text, offer: Offer) -> [Claim] {
  eater = db.saved_dinner(household_id, offer.to.day_number()) else return []
  match offer.kind {
    :fresh => listed(eater.claims, offer.from.day_number())
    :frozen => listed(eater.frozen_claims, offer.from.day_number())
  }
}

// Whether all that differs is the offer's dinner, in its claims of that kind on that night.
spec fn changes_one_night(before: State, after: State, household_id: Text, offer: Offer) -> Bool {
  (from, to) = (offer.from.day_number(), offer.to.day_number())
  was = before.saved_dinner(household_id, to) else return false
  changed = after.saved_dinner(household_id, to) else return false
  after.dinners.differs_only_at(before.dinners, (household_id, to))
    and changed.cook_id == was.cook_id
    and changed.dish == was.dish
    and match offer.kind {
      :fresh => changed.frozen_claims == was.frozen_claims and every other: Day {
        other == from or changed.claims.get(other) == was.claims.get(other)
      }
      :frozen => changed.claims == was.claims and every other: Day {
        other == from or changed.frozen_claims.get(other) == was.frozen_claims.get(other)
      }
    }
}

spec fn passes_claim_rules(before: State, after: State) -> Bool {
  every id: Text, day: Day {
    if state.new_claims_are_met(before, after, id, day) returns are_met { are_met }
  }
    and every id: Text, day: Day {
      if state.new_frozen_claims_are_met(before, after, id, day) returns are_met { are_met }
    }
}

// The claim that's then the newest either was already, or is on a dish that was called off.
proof fn dropping_raises_no_claim(
  before: State,
  after: State,
  id: Text,
  offer: Offer,
  dish_id: Text,
) {
  spec held = saved_claims(before, id, offer)
  spec rest = saved_claims(after, id, offer)
  spec cooked_id = before.saved_dinner(id, offer.from.day_number())?.dish?.id

  require drops_one_claim(before, after, id, offer, dish_id)
  require if held.last()?.dish_id == dish_id and rest.last() is some(newest) {
    newest.dish_id != cooked_id
  }

  claim state.new_claims_are_met(before, after, id, offer.to.day_number())
  claim state.new_frozen_claims_are_met(before, after, id, offer.to.day_number())

  if rest.last() is some(newest) {
    prove held.has(newest) and newest.dish_id != dish_id
    prove if held.last()?.dish_id == dish_id {
      held[..held.size - 1].has(newest)
    } else {
      held.last() == newest
    }
  }
}

// The plan and the store's rule count claims separately, and this shows that they agree.
proof fn a_raised_fresh_claim_is_met(
  before: State,
  after: State,
  id: Text,
  plan: Plan,
  offer: Offer,
  portions: SomePortions,
) {
  spec from = offer.from.day_number()
  spec to = offer.to.day_number()

  require every day in to - 7..=to + 7 {
    identical(plan.dinners.get(day), before.saved_dinner(id, day))
  }

  require offer.kind == :fresh and sets_one_claim(before, after, id, offer, portions)
  require offer.dish_id == plan.cooked(from)?.id
  require plan.missed(:fresh, from, to) == 0
  require portions <= plan.claimed(:fresh, from, to)
    or (plan.is_good(from, to) and portions - plan.claimed(:fresh, from, to) <= plan.surplus(from))

  claim state.new_claims_are_met(before, after, id, to)

  if plan.cooked(from) is some(dish) {
    prove before.wanted(id, from, to, dish.id) == plan.claimed(:fresh, from, to)
    if portions > plan.claimed(:fresh, from, to) {
      prove every day in from + 1..=from + 7 {
        before.owed(id, from, day, dish.id) == plan.owed(from, day)
      }

      prove every day in from + 1..=from + 7 {
        after.owed(id, from, day, dish.id)
          == if day == to { portions } else { plan.owed(from, day) }
      }

      prove after.demand(id, from, from + dish.details.keeps, dish.id)
          == plan.fresh(from) - plan.surplus(from) + portions - plan.claimed(:fresh, from, to) by {
        cases to - from
      }

      prove after.can_feed(id, from, to, dish.id)
    }
  }
}

// The plan and the store's rule count frozen claims separately, and this shows that they agree.
proof fn a_raised_frozen_claim_is_met(
  before: State,
  after: State,
  id: Text,
  plan: Plan,
  offer: Offer,
  portions: SomePortions,
) {
  spec from = offer.from.day_number()
  spec to = offer.to.day_number()

  require every day in to - 90..=to + 90 {
    identical(plan.dinners.get(day), before.saved_dinner(id, day))
      or (plan.dinners.get(day) is none and before.saved_dinner(id, day)?.uses_freezer() != true)
  }

  require offer.kind == :frozen and sets_one_claim(before, after, id, offer, portions)
  require offer.dish_id == plan.cooked(from)?.id
  require plan.missed(:frozen, from, to) == 0
  require portions <= plan.claimed(:frozen, from, to)
    or (from < to <= from + 90
      and portions - plan.claimed(:frozen, from, to) <= plan.frozen_surplus(from))

  claim state.new_frozen_claims_are_met(before, after, id, to)

  if plan.cooked(from) is some(dish) {
    prove before.frozen_wanted(id, from, to, dish.id) == plan.claimed(:frozen, from, to)
    if portions > plan.claimed(:frozen, from, to) {
      spec extra = portions - plan.claimed(:frozen, from, to)
      prove every day in from + 1..=from + 90 {
        after.frozen_owed(id, from, day, dish)
          == plan.frozen_owed(from, day) + if day == to { extra } else { 0 }
      }

      demands_agree(after, id, plan, dish, from, from + 91, to, extra)
      prove after.batch_can_feed(id, from, to, dish.id)
    }
  }
}

// The store's demand on a batch is the plan's, if the dinner on `to` is owed `extra` more there.
pub proof fn demands_agree(
  db: State,
  id: Text,
  plan: Plan,
  dish: Dish,
  from: Day,
  day: Day,
  to: Day,
  extra: Int,
) {
  decreases day - from
  require every night in from + 1..day {
    db.frozen_owed(id, from, night, dish)
      == plan.frozen_owed(from, night) + if night == to { extra } else { 0 }
  }

  claim db.frozen_demand(id, from, day, dish)
    == plan.frozen_demand(from, day) + if from < to < day { extra } else { 0 }

  if day > from + 1 { demands_agree(db, id, plan, dish, from, day - 1, to, extra) }
}
