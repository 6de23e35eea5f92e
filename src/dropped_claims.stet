// Doing without a dish that a dinner has claimed, fresh or frozen.
import calls { Seen }
import server/backend { Tx }
import ../share/days { Day }
import ../share/dinner { Claim, listed }
import ../share/offer { Offer }
import ./access
import ./news
import ./state { State }

// A dinner may have claims on several dishes from one night, so `dish_id` says which one goes.
// `for_dish_id` is the dinner's own dish, if the screen showed one.
export mutation drop(
  edit db: State,
  edit tx: Tx,
  household_id: Text,
  for_dish_id: Text?,
  seen: Seen<Offer>,
  dish_id: Text,
  is_frozen: Bool,
) {
  // That claim goes, and no claim on any other dish changes.
  claim if succeeds {
    drops_one_claim(old db, db, household_id, seen.value, dish_id, is_frozen)
  }

  // It's never dropped from another dinner than the one that was shown.
  claim if succeeds and for_dish_id is not none {
    db.saved_dinner(household_id, seen.value.to.day_number())?.dish?.id == for_dish_id
  }

  me = access.acting_in(db, tx.user_id, household_id)
  (from, to) = (seen.value.from.day_number(), seen.value.to.day_number())
  access.check_shown_dish(db, me, to, for_dish_id)
  plan = access.with_sources(db, me, access.plan_for(db, me, :cook, to, tx.now), to, to)
  seen.check_unchanged(
    if is_frozen { Offer(plan, :frozen, from, to) } else { Offer(plan, :fresh, from, to) }
  )

  var mine = plan.dinners.get(to) else panic("a cook's night has a dinner")
  edit claims = if is_frozen { mine.frozen_claims } else { mine.claims }
  held = copy claims.get(from) else return
  dropped = held.with_displaced().first_where(it => it.dish_id == dish_id) else {
    prove listed(held).filter(it => it.dish_id != dish_id) == listed(held)
    return
  }

  if held.without(dish_id) is some(rest) {
    // A displaced claim's dish only comes back if the dinner passed, and the clock was set back.
    if rest.dish_id != held.dish_id and rest.dish_id == access.dish_id_on(db, me, from) {
      fail calls.forbidden("That night has passed.")
    }

    claims[from] = rest
  } else {
    _ = claims.swap_remove(from)
  }

  db.put_dinner(me.household_id(), to, mine)
  name: Text = if is_frozen { "frozen {dropped.dish_name}" } else { dropped.dish_name }
  deed: Text = "dropped a claim on {news.dish_from(name, from)} for {days.in_full(to)}"
  news.report(edit db, edit tx, me, deed)
}

spec fn drops_one_claim(
  before: State,
  after: State,
  household_id: Text,
  offer: Offer,
  dish_id: Text,
  is_frozen: Bool,
) -> Bool {
  (from, to) = (offer.from.day_number(), offer.to.day_number())
  was = before.saved_dinner(household_id, to) else return false
  changed = after.saved_dinner(household_id, to) else return false
  after.dinners.differs_only_at(before.dinners, (household_id, to))
    and changed.cook_id == was.cook_id
    and changed.dish == was.dish
    and if is_frozen {
      changed.claims == was.claims
        and lacks_only(was.frozen_claims, changed.frozen_claims, from, dish_id)
    } else {
      changed.frozen_claims == was.frozen_claims
        and lacks_only(was.claims, changed.claims, from, dish_id)
    }
}

spec fn lacks_only(was: Map<Day, Claim>, now: Map<Day, Claim>, from: Day, dish_id: Text) -> Bool {
  listed(now.get(from)) == listed(was.get(from)).filter(it => it.dish_id != dish_id)
    and every other: Day { other == from or now.get(other) == was.get(other) }
}
