// Claiming portions from the freezer.
import calls { Seen }
import server/backend { Tx }
import ../share/days { Day }
import ../share/dinner { Claim, Dish }
import ../share/offer { Offer }
import ../share/plan { Plan, use_by }
import ../share/pot { SomePortions }
import ./access
import ./news
import ./state { State }

// Sets how many portions a dinner claims from one batch. That replaces any claims on dishes that
// were called off there. `for_dish_id` is the dinner's own dish, if the screen showed one.
export mutation set(
  edit db: State,
  edit tx: Tx,
  household_id: Text,
  for_dish_id: Text?,
  seen: Seen<Offer>,
  portions: SomePortions,
) {
  // It saves just what was asked for, on the nights that were named, and changes no other claim.
  claim if succeeds {
    sets_one_claim(old db, db, household_id, seen.value, portions)
  }

  // A claim that's made for one dish is never saved on another.
  claim if succeeds and for_dish_id is not none {
    db.saved_dinner(household_id, seen.value.to.day_number())?.dish?.id == for_dish_id
  }

  // The store's rule needs to know this.
  claim if succeeds {
    every id: Text, day: Day {
      if state.new_frozen_claims_are_met(old db, db, id, day) returns are_met { are_met }
    }
  }

  me = access.acting_in(db, tx.user_id, household_id)
  (from, to) = (seen.value.from.day_number(), seen.value.to.day_number())
  access.check_shown_dish(db, me, to, for_dish_id)
  plan = access.with_sources(db, me, access.plan_for(db, me, :cook, to, tx.now), to, to)
  seen.check_unchanged(Offer(plan, :frozen, from, to))

  // A night that has missed its portions is only open again if the clock has been set back.
  if plan.batch(from).missed_at(to - from) > 0 { fail calls.forbidden("That night has passed.") }

  made = checked_claim(plan, from, to, portions)
  var mine = plan.dinners.get(to) else panic("a cook's night has a dinner")
  mine.frozen_claims[from] = made

  spec saving = mine
  db.put_dinner(me.household_id(), to, mine)

  // These steps prove the claims above.
  prove identical(db.saved_dinner(me.household_id(), to), some(saving))
  prove identical((old db).saved_dinner(me.household_id(), to), plan.dinners.get(to))
  prove seen.value.dish_id == plan.cooked(from)?.id
  prove db.dinners.differs_only_at((old db).dinners, (me.household_id(), to))
  prove sets_one_claim(old db, db, me.household_id(), seen.value, portions)
  proof a_raised_claim_is_met(old db, db, me.household_id(), plan, seen.value, portions)

  source = news.dish_from("frozen {made.dish_name}", from)
  news.report(edit db, edit tx, me, "claimed {portions} of {source} for {days.in_full(to)}")
}

spec fn sets_one_claim(
  before: State,
  after: State,
  household_id: Text,
  offer: Offer,
  portions: SomePortions,
) -> Bool {
  (from, to) = (offer.from.day_number(), offer.to.day_number())
  was = before.saved_dinner(household_id, to) else return false
  changed = after.saved_dinner(household_id, to) else return false
  held = changed.frozen_claims.get(from) else return false
  held.portions == portions
    and held.dish_id == offer.dish_id
    and held.displaced.is_empty()
    and after.dinners.differs_only_at(before.dinners, (household_id, to))
    and changed.cook_id == was.cook_id
    and changed.dish == was.dish
    and changed.claims == was.claims
    and every other: Day {
      other == from or changed.frozen_claims.get(other) == was.frozen_claims.get(other)
    }
}

fn checked_claim(plan: Plan, from: Day, to: Day, portions: SomePortions) -> Claim {
  proved require plan.missed(:frozen, from, to) == 0
  claim if succeeds {
    plan.cooked(from) is some(cooked)
      and result == Claim { dish_id: cooked.id, dish_name: cooked.details.name, portions }
  }

  // A claim can always be lowered, however short it is, unless its dish was called off. It can be
  // raised exactly when the batch is in date, and has that much more than is claimed.
  spec extra = portions - plan.claimed(:frozen, from, to)
  claim succeeds == (extra <= 0 or (from < to <= from + 90 and extra <= plan.frozen_surplus(from)))

  if plan.dish(from) is some(dish)
      and portions <= (plan.dinners.get(to)?.wanted_of(:frozen, from, dish.id) else 0) {
    return Claim { dish_id: dish.id, dish_name: dish.details.name, portions }
  }

  if to <= from {
    fail calls.invalid("Portions can only be used after the night that they're cooked.")
  }

  if to > use_by(from) {
    fail calls.invalid("Those portions will be past their use-by date.")
  }

  dish = plan.dish(from) else fail calls.invalid("Nothing was cooked that night.")
  most = plan.claim_limit(:frozen, from, to)
  if portions > most {
    if plan.unclaimed_in_batch(from) == 0 {
      fail calls.invalid("There are no frozen portions left to claim.")
    }

    fail calls.invalid("You can claim at most {most.with_noun("portion", "portions")} of that.")
  }

  Claim { dish_id: dish.id, dish_name: dish.details.name, portions }
}

// The plan and the store's rule count frozen claims separately, and this shows that they agree.
proof fn a_raised_claim_is_met(
  before: State,
  after: State,
  id: Text,
  plan: Plan,
  offer: Offer,
  portions: SomePortions,
) {
  spec from = offer.from.day_number()
  spec to = offer.to.day_number()

  require every day in to - 90..=to + 90 {
    identical(plan.dinners.get(day), before.saved_dinner(id, day))
      or (plan.dinners.get(day) is none and before.saved_dinner(id, day)?.uses_freezer() != true)
  }

  require sets_one_claim(before, after, id, offer, portions)
  require offer.dish_id == plan.cooked(from)?.id
  require plan.missed(:frozen, from, to) == 0
  require portions <= plan.claimed(:frozen, from, to)
    or (from < to <= from + 90
      and portions - plan.claimed(:frozen, from, to) <= plan.frozen_surplus(from))

  claim state.new_frozen_claims_are_met(before, after, id, to)

  if plan.cooked(from) is some(dish) {
    prove before.frozen_wanted(id, from, to, dish.id) == plan.claimed(:frozen, from, to)
    if portions > plan.claimed(:frozen, from, to) {
      spec extra = portions - plan.claimed(:frozen, from, to)
      prove every day in from + 1..=from + 90 {
        after.frozen_owed(id, from, day, dish)
          == plan.frozen_owed(from, day) + if day == to { extra } else { 0 }
      }

      demands_agree(after, id, plan, dish, from, from + 91, to, extra)
      prove after.batch_can_feed(id, from, to, dish.id)
    }
  }
}

// The store's demand on a batch is the plan's, if the dinner on `to` is owed `extra` more there.
pub proof fn demands_agree(
  db: State,
  id: Text,
  plan: Plan,
  dish: Dish,
  from: Day,
  day: Day,
  to: Day,
  extra: Int,
) {
  decreases day - from
  require every night in from + 1..day {
    db.frozen_owed(id, from, night, dish)
      == plan.frozen_owed(from, night) + if night == to { extra } else { 0 }
  }

  claim db.frozen_demand(id, from, day, dish)
    == plan.frozen_demand(from, day) + if from < to < day { extra } else { 0 }

  if day > from + 1 { demands_agree(db, id, plan, dish, from, day - 1, to, extra) }
}
