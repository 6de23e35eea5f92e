// Claiming an earlier dish's spare portions.
import calls { Seen }
import server/backend { Tx }
import ../share/days { Day }
import ../share/dinner { Claim }
import ../share/offer { Offer }
import ../share/plan { Plan }
import ../share/pot { Portions }
import ./access
import ./news
import ./state { State }

// Sets how many portions a dinner claims from one night. With 0, it drops the claim.
export mutation set(edit db: State, edit tx: Tx, seen: Seen<Offer>, portions: Portions) {
  me = access.housemate(db, tx.user_id)
  (from, to) = (seen.value.from.day_number(), seen.value.to.day_number())
  plan = access.plan_for(db, me, :cook, to, tx.now)
  seen.check_unchanged(Offer(plan, from, to))

  var mine = plan.dinners.get(to) else panic("a cook's night has a dinner")
  deed: Text = if portions == 0 {
    dropped = mine.claims.swap_remove(from) else return
    "dropped a claim on {days.weekday(from)}'s {dropped.dish_name}"
  } else {
    made = checked_claim(plan, from, to, portions)
    mine.claims[from] = made
    "claimed {portions} of {days.weekday(from)}'s {made.dish_name}"
  }

  db.put_dinner(me.household_id(), to, mine)
  news.report(edit db, edit tx, me, "{deed} for {days.in_full(to)}")
}

fn checked_claim(plan: Plan, from: Day, to: Day, portions: Portions) -> Claim {
  claim succeeds
    == (plan.dish(from) is not none and portions <= plan.pot(from).claim_limit(to - from))

  dish = plan.dish(from) else fail calls.invalid("Nothing is being cooked that night.")
  if portions > plan.pot(from).claim_limit(to - from) {
    fail calls.invalid(why_not(plan.pot(from), to - from))
  }

  Claim { dish_id: dish.id, dish_name: dish.details.name, portions }
}

fn why_not(source: pot.Pot, age: Int) -> Text {
  if age < 1 {
    return "Portions can only be used after the night that they're cooked."
  }

  if age > source.keeps { return "Those portions won't keep that long." }
  if source.unclaimed() == 0 { return "There are no spare portions left to claim." }
  "You can claim at most {source.claim_limit(age).with_noun("portion", "portions")} of that."
}
