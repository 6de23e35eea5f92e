// Claiming an earlier dish's fresh portions.
import calls { Seen }
import server/backend { Tx }
import ../share/days { Day }
import ../share/dinner { Claim }
import ../share/offer { Offer }
import ../share/plan { Plan }
import ../share/pot { SomePortions }
import ./access
import ./news
import ./state { State }

// Sets how many portions a dinner claims from one night. That replaces any claims on dishes that
// were called off there. `for_dish_id` is the dinner's own dish, if the screen showed one.
export mutation set(
  edit db: State,
  edit tx: Tx,
  household_id: Text,
  for_dish_id: Text?,
  seen: Seen<Offer>,
  portions: SomePortions,
) {
  // It saves just what was asked for, on the nights that were named, and changes no other claim.
  claim if succeeds {
    sets_one_claim(old db, db, household_id, seen.value, portions)
  }

  // A claim that's made for one dish is never saved on another.
  claim if succeeds and for_dish_id is not none {
    db.saved_dinner(household_id, seen.value.to.day_number())?.dish?.id == for_dish_id
  }

  // The store's rule needs to know this.
  claim if succeeds {
    every id: Text, day: Day {
      if state.new_claims_are_met(old db, db, id, day) returns are_met { are_met }
    }
  }

  me = access.acting_in(db, tx.user_id, household_id)
  (from, to) = (seen.value.from.day_number(), seen.value.to.day_number())
  access.check_shown_dish(db, me, to, for_dish_id)
  plan = access.with_sources(db, me, access.plan_for(db, me, :cook, to, tx.now), to, to)
  seen.check_unchanged(Offer(plan, :fresh, from, to))

  // A night that has missed its portions is only open again if the clock has been set back.
  if plan.dish(from) is some(dish) and dish.missed_at(to - from) > 0 {
    fail calls.forbidden("That night has passed.")
  }

  made = checked_claim(plan, from, to, portions)
  var mine = plan.dinners.get(to) else panic("a cook's night has a dinner")
  mine.claims[from] = made

  spec saving = mine
  db.put_dinner(me.household_id(), to, mine)

  // These steps prove the claims above.
  prove identical(db.saved_dinner(me.household_id(), to), some(saving))
  prove identical((old db).saved_dinner(me.household_id(), to), plan.dinners.get(to))
  prove seen.value.dish_id == plan.cooked(from)?.id
  prove db.dinners.differs_only_at((old db).dinners, (me.household_id(), to))
  prove sets_one_claim(old db, db, me.household_id(), seen.value, portions)
  proof a_raised_claim_is_met(old db, db, me.household_id(), plan, seen.value, portions)

  source = news.dish_from(made.dish_name, from)
  news.report(edit db, edit tx, me, "claimed {portions} of {source} for {days.in_full(to)}")
}

spec fn sets_one_claim(
  before: State,
  after: State,
  household_id: Text,
  offer: Offer,
  portions: SomePortions,
) -> Bool {
  (from, to) = (offer.from.day_number(), offer.to.day_number())
  was = before.saved_dinner(household_id, to) else return false
  changed = after.saved_dinner(household_id, to) else return false
  held = changed.claims.get(from) else return false
  held.portions == portions
    and held.dish_id == offer.dish_id
    and held.displaced.is_empty()
    and after.dinners.differs_only_at(before.dinners, (household_id, to))
    and changed.cook_id == was.cook_id
    and changed.dish == was.dish
    and changed.frozen_claims == was.frozen_claims
    and every other: Day {
      other == from or changed.claims.get(other) == was.claims.get(other)
    }
}

fn checked_claim(plan: Plan, from: Day, to: Day, portions: SomePortions) -> Claim {
  proved require plan.missed(:fresh, from, to) == 0
  claim succeeds
    == (plan.dish(from) is not none
      and portions <= max(plan.claimed(:fresh, from, to), plan.pot(from).claim_limit(to - from)))
  claim if succeeds {
    plan.cooked(from) is some(cooked)
      and result == Claim { dish_id: cooked.id, dish_name: cooked.details.name, portions }
  }

  // A claim can always be lowered, however short it is, unless its dish was called off.
  claim if plan.is_standing(:fresh, from, to) and portions <= plan.claimed(:fresh, from, to) {
    succeeds
  }

  // It can be raised exactly when the dish is still good, and has that much more than is claimed.
  claim if portions > plan.claimed(:fresh, from, to) {
    succeeds
      == (plan.is_good(from, to)
        and portions - plan.claimed(:fresh, from, to) <= plan.surplus(from))
  }

  dish = plan.dish(from) else fail calls.invalid("Nothing is being cooked that night.")
  if portions > max(plan.wanted_of(:fresh, from, to), plan.pot(from).claim_limit(to - from)) {
    fail calls.invalid(why_not(plan.pot(from), to - from))
  }

  Claim { dish_id: dish.id, dish_name: dish.details.name, portions }
}

fn why_not(source: pot.Pot, age: Int) -> Text {
  if age < 1 {
    return "Portions can only be used after the night that they're cooked."
  }

  if age > source.keeps { return "Those portions won't keep that long." }
  if source.unclaimed() == 0 { return "There are no spare portions left to claim." }
  "You can claim at most {source.claim_limit(age).with_noun("portion", "portions")} of that."
}

// The plan and the store's rule count claims separately, and this shows that they agree.
proof fn a_raised_claim_is_met(
  before: State,
  after: State,
  id: Text,
  plan: Plan,
  offer: Offer,
  portions: SomePortions,
) {
  spec from = offer.from.day_number()
  spec to = offer.to.day_number()

  require every day in to - 7..=to + 7 {
    identical(plan.dinners.get(day), before.saved_dinner(id, day))
  }

  require sets_one_claim(before, after, id, offer, portions)
  require offer.dish_id == plan.cooked(from)?.id
  require plan.missed(:fresh, from, to) == 0
  require portions <= plan.claimed(:fresh, from, to)
    or (plan.is_good(from, to) and portions - plan.claimed(:fresh, from, to) <= plan.surplus(from))

  claim state.new_claims_are_met(before, after, id, to)

  if plan.cooked(from) is some(dish) {
    prove before.wanted(id, from, to, dish.id) == plan.claimed(:fresh, from, to)
    if portions > plan.claimed(:fresh, from, to) {
      prove every day in from + 1..=from + 7 {
        before.owed(id, from, day, dish.id) == plan.owed(from, day)
      }

      prove every day in from + 1..=from + 7 {
        after.owed(id, from, day, dish.id)
          == if day == to { portions } else { plan.owed(from, day) }
      }

      prove after.demand(id, from, from + dish.details.keeps, dish.id)
          == plan.fresh(from) - plan.surplus(from) + portions - plan.claimed(:fresh, from, to) by {
        cases to - from
      }

      prove after.can_feed(id, from, to, dish.id)
    }
  }
}
