// Claiming an earlier dish's portions, fresh or frozen, and doing without them.
part claim_proofs

import calls { Seen }
import server/backend { Tx }
import ../share/days { Day }
import ../share/dinner { Claim, Dish, Kind, put_claims }
import ../share/offer { Offer }
import ../share/plan { Plan, listed, use_by }
import ../share/pot { SomePortions }
import ./access { Housemate }
import ./news
import ./state { State }

// Sets how many portions a dinner claims from one night. That replaces any claims of the same kind
// on dishes that were called off there.
export mutation set(
  edit db: State,
  edit tx: Tx,
  household_id: Text,
  for_dish_id: Text?,
  seen: Seen<Offer>,
  portions: SomePortions,
) {
  // It saves just what was asked for, on the nights that were named, and changes no other claim.
  claim if succeeds {
    sets_one_claim(old db, db, household_id, seen.value, portions)
  }

  // A claim that's made for one dish is never saved on another.
  claim if succeeds and for_dish_id is not none {
    db.saved_dinner(household_id, seen.value.to.day_number())?.dish?.id == for_dish_id
  }

  // The store's rules need to know this.
  claim if succeeds { passes_claim_rules(old db, db) }

  me = access.acting_in(db, tx.user_id, household_id)
  plan = plan_as_shown(db, me, for_dish_id, seen, tx.now)
  (kind, from, to) = (seen.value.kind, seen.value.from.day_number(), seen.value.to.day_number())

  // A night that has missed its portions is only open again if the clock has been set back.
  if plan.dish(from) is some(dish) and dish.missed_of(kind, to - from) > 0 {
    fail calls.forbidden("That night has passed.")
  }

  made = checked_claim(plan, kind, from, to, portions)
  var mine = plan.dinners.get(to) else panic("a cook's night has a dinner")
  put_claims(edit mine.claims_of(kind), from, [made])

  spec saving = mine
  db.put_dinner(me.household_id(), to, mine)

  // These steps prove the claims above.
  prove identical(db.saved_dinner(me.household_id(), to), some(saving))
  prove identical((old db).saved_dinner(me.household_id(), to), plan.dinners.get(to))
  prove seen.value.dish_id == plan.cooked(from)?.id
  prove db.dinners.differs_only_at((old db).dinners, (me.household_id(), to))
  prove sets_one_claim(old db, db, me.household_id(), seen.value, portions)
  proof if kind == :fresh {
    a_raised_fresh_claim_is_met(old db, db, me.household_id(), plan, seen.value, portions)
  } else {
    a_raised_frozen_claim_is_met(old db, db, me.household_id(), plan, seen.value, portions)
  }

  news.report(edit db, edit tx, me, "claimed {portions} of {in_words(made.dish_name, seen.value)}")
}

// A dinner may have claims on several dishes from one night, so `dish_id` says which one goes.
export mutation drop(
  edit db: State,
  edit tx: Tx,
  household_id: Text,
  for_dish_id: Text?,
  seen: Seen<Offer>,
  dish_id: Text,
) {
  // That claim goes, and no claim on any other dish changes.
  claim if succeeds {
    drops_one_claim(old db, db, household_id, seen.value, dish_id)
  }

  // It's never dropped from another dinner than the one that was shown.
  claim if succeeds and for_dish_id is not none {
    db.saved_dinner(household_id, seen.value.to.day_number())?.dish?.id == for_dish_id
  }

  // The store's rules need to know this.
  claim if succeeds { passes_claim_rules(old db, db) }

  me = access.acting_in(db, tx.user_id, household_id)
  plan = plan_as_shown(db, me, for_dish_id, seen, tx.now)
  (kind, from, to) = (seen.value.kind, seen.value.from.day_number(), seen.value.to.day_number())

  var mine = plan.dinners.get(to) else panic("a cook's night has a dinner")
  held = copy mine.claims_of(kind).get(from) else return
  dropped = held.first_where(it => it.dish_id == dish_id) else {
    prove held.filter(it => it.dish_id != dish_id) == held
    return
  }

  // An older claim's dish only comes back if the dinner passed, and the clock was set back.
  rest = held.filter(it => it.dish_id != dish_id)
  if rest.last() is some(newest)
      and held.last()?.dish_id == dish_id
      and newest.dish_id == access.dish_id_on(db, me, from) {
    fail calls.forbidden("That night has passed.")
  }

  put_claims(edit mine.claims_of(kind), from, rest)

  spec saving = mine
  db.put_dinner(me.household_id(), to, mine)

  // These steps prove the claims above.
  prove identical(db.saved_dinner(me.household_id(), to), some(saving))
  prove identical((old db).saved_dinner(me.household_id(), to), plan.dinners.get(to))
  prove db.dinners.differs_only_at((old db).dinners, (me.household_id(), to))
  prove saved_claims(old db, me.household_id(), seen.value) == held
  prove saved_claims(db, me.household_id(), seen.value) == held.filter(it => it.dish_id != dish_id)
  prove changes_one_night(old db, db, me.household_id(), seen.value)
  proof dropping_raises_no_claim(old db, db, me.household_id(), seen.value, dish_id)
  prove passes_claim_rules(old db, db)

  news.report(edit db, edit tx, me, "dropped a claim on {in_words(dropped.dish_name, seen.value)}")
}

// Returns the plan around a dinner, if `me` may change its claims and their screen was up to date.
// `for_dish_id` is the dinner's own dish, if the screen showed one.
fn plan_as_shown(
  db: State,
  me: Housemate,
  for_dish_id: Text?,
  seen: Seen<Offer>,
  now: Moment,
) -> Plan {
  (from, to) = (seen.value.from.day_number(), seen.value.to.day_number())
  access.check_shown_dish(db, me, to, for_dish_id)
  plan = access.with_sources(db, me, access.plan_for(db, me, :cook, to, now), to, to)
  seen.check_unchanged(Offer(plan, seen.value.kind, from, to))
  plan
}

// As in "the frozen Roast from Monday 1 March for Friday 5 March".
fn in_words(dish_name: Str, offer: Offer) -> Text {
  source = news.dish_from(offer.kind.label(dish_name), offer.from.day_number())
  "{source} for {days.in_full(offer.to.day_number())}"
}

fn checked_claim(plan: Plan, kind: Kind, from: Day, to: Day, portions: SomePortions) -> Claim {
  proved require plan.missed(kind, from, to) == 0
  claim if succeeds {
    plan.cooked(from) is some(cooked)
      and result == Claim { dish_id: cooked.id, dish_name: cooked.details.name, portions }
  }

  // A claim can always be lowered, however short it is, unless its dish was called off. It can be
  // raised exactly when its portions are still good, and that many more are unclaimed.
  spec extra = portions - plan.claimed(kind, from, to)
  claim succeeds
    == (extra <= 0 or match kind {
      :fresh => plan.is_good(from, to) and extra <= plan.surplus(from)
      :frozen => from < to <= from + 90 and extra <= plan.frozen_surplus(from)
    })

  // That's the limit which pot.stet proves to be harmless.
  claim if kind == :fresh and extra > 0 {
    succeeds == (plan.dish(from) is not none and portions <= plan.pot(from).claim_limit(to - from))
  }

  if plan.dish(from) is some(dish)
      and (portions <= plan.wanted_of(kind, from, to)
        or portions <= plan.claim_limit(kind, from, to)) {
    return Claim { dish_id: dish.id, dish_name: dish.details.name, portions }
  }

  fail calls.invalid(match kind {
    :fresh => why_not_fresh(plan, from, to)
    :frozen => why_not_frozen(plan, from, to)
  })
}

const not_cooked_yet = "Portions can only be used after the night that they're cooked."

fn why_not_fresh(plan: Plan, from: Day, to: Day) -> Text {
  dish = plan.dish(from) else return "Nothing is being cooked that night."
  if to <= from { return not_cooked_yet }
  if to > from + dish.details.keeps { return "Those portions won't keep that long." }
  if plan.pot(from).unclaimed() == 0 { return "There are no spare portions left to claim." }
  at_most(plan.claim_limit(:fresh, from, to))
}

fn why_not_frozen(plan: Plan, from: Day, to: Day) -> Text {
  if to <= from { return not_cooked_yet }
  if to > use_by(from) { return "Those portions will be past their use-by date." }
  if plan.dish(from) is none { return "Nothing was cooked that night." }
  if plan.unclaimed_in_batch(from) == 0 { return "There are no frozen portions left to claim." }
  at_most(plan.claim_limit(:frozen, from, to))
}

fn at_most(limit: Int) -> Text {
  "You can claim at most {limit.with_noun("portion", "portions")} of that."
}
