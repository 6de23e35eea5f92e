// What each dinner should get from the freezer, written from NOTES.md without batches.stet. Like
// fair_shares.stet, it's never run.
part of plan

// A batch is good from the night after its dish's, up to its use-by date.
pub spec fn is_in_date(from: Day, to: Day) -> Bool { from < to <= from + 90 }

// What the dinner claims, less any that it has already had to do without.
pub spec fn Plan.frozen_owed(self, from: Day, to: Day) -> Int {
  claim 0 <= result <= @claimed(:frozen, from, to)

  if not is_in_date(from, to) { return 0 }
  max(0, @claimed(:frozen, from, to) - @missed(:frozen, from, to))
}

// What a batch has for dinners, including the ones that have passed.
pub spec fn Plan.stock(self, from: Day) -> Int { @frozen(from) - @taken_out(from) }

pub spec fn Plan.taken_out(self, from: Day) -> Int { @cooked(from)?.batch.taken_out else 0 }

// What a batch owes to the dinners before `day`.
pub spec fn Plan.frozen_demand(self, from: Day, day: Day) -> Int {
  decreases day - from
  claim result >= 0

  if day <= from + 1 { 0 } else { @frozen_demand(from, day - 1) + @frozen_owed(from, day - 1) }
}

// A dinner gets what it's owed, out of what the dinners before it leave.
pub spec fn Plan.frozen_share(self, from: Day, to: Day) -> Int {
  claim 0 <= result <= @frozen_owed(from, to)

  min(@frozen_owed(from, to), max(0, @stock(from) - @frozen_demand(from, to)))
}

// What a batch has over its claims. It's negative if there isn't enough.
pub spec fn Plan.frozen_surplus(self, from: Day) -> Int {
  @stock(from) - @frozen_demand(from, from + 91)
}

// Whether all that differs is where this day's portions are, and what passed dinners did without.
pub spec fn only_changes_batch(before: Plan, after: Plan, day: Day, today: Day) -> Bool {
  (some(was), some(changed)) = (before.cooked(day), after.cooked(day)) else return false
  changed.id == was.id
    and changed.details == was.details
    and every other: Day {
      other == day or identical(after.dinners.get(other), before.dinners.get(other))
    }
    and every age in 1..=7 {
      day + age < today
        or (changed.missed_at(age) == was.missed_at(age)
          and changed.batch.missed_at(age) == was.batch.missed_at(age))
    }
}

// Whether every dinner gets at least as much of this day's dish, both fresh and frozen.
pub spec fn costs_no_dinner(before: Plan, after: Plan, day: Day) -> Bool {
  every to in day + 1..=day + 7 { after.fair_share(day, to) >= before.fair_share(day, to) }
    and every to in day + 1..=day + 90 {
      after.frozen_share(day, to) >= before.frozen_share(day, to)
    }
}

// Whether every dinner that has passed gets exactly as much of it.
pub spec fn keeps_passed_meals(before: Plan, after: Plan, day: Day, today: Day) -> Bool {
  every to in day + 1..=day + 7 {
    to >= today or after.fair_share(day, to) == before.fair_share(day, to)
  }
    and every to in day + 1..=day + 90 {
      to >= today or after.frozen_share(day, to) == before.frozen_share(day, to)
    }
}

// ## What's proved

// Each spare portion goes to one dinner, fresh or frozen, or is taken out, or is unclaimed in the
// fridge or the freezer.
pub proof fn every_portion_is_in_one_place(planned: Plan, day: Day) {
  claim (planned.cooked(day)?.details.spare else 0)
    == planned.transfers_from(:fresh, day).sum(transfer => transfer.served)
      + planned.transfers_from(:frozen, day).sum(transfer => transfer.served)
      + planned.batch(day).taken_out
      + planned.pot(day).unclaimed()
      + planned.unclaimed_in_batch(day)

  transfers_count_every_portion_once(planned, day)
}

// If a dinner is listed as having too few from a batch, then no later one gets any, and none are
// unclaimed.
pub proof fn latest_frozen_transfer_loses_first(planned: Plan, earlier: Transfer, later: Day) {
  claim if planned.bears_out(earlier)
      and earlier.kind == :frozen
      and earlier.shortage == :too_few
      and earlier.to < later {
    planned.frozen_share(earlier.from, later) == 0 and planned.frozen_surplus(earlier.from) < 0
  }

  demand_grows(planned, earlier.from, earlier.to + 1, later)
  demand_grows(planned, earlier.from, earlier.to + 1, earlier.from + 91)
}

// A batch that has enough for all its claims meets each of them. So a claim that only takes what's
// unclaimed is met in full, and costs no other dinner a portion.
pub proof fn enough_stock_feeds_everyone(planned: Plan, from: Day, day: Day) {
  claim if planned.frozen_demand(from, day) <= planned.stock(from) {
    every to in from + 1..day {
      planned.frozen_share(from, to) == planned.frozen_owed(from, to)
    }
  }

  prove every to in from + 1..day {
    planned.frozen_demand(from, to) + planned.frozen_owed(from, to)
      <= planned.frozen_demand(from, day)
  } by {
    demand_grows(planned, from, to + 1, day)
  }
}

proof fn demand_grows(planned: Plan, from: Day, day: Day, later: Day) {
  decreases later - day
  claim if day <= later {
    planned.frozen_demand(from, day) <= planned.frozen_demand(from, later)
  }

  if day < later { demand_grows(planned, from, day, later - 1) }
}

proof fn demand_follows_claims(more: Plan, less: Plan, from: Day, day: Day) {
  decreases day - from
  require every to in from + 1..day { less.frozen_owed(from, to) <= more.frozen_owed(from, to) }
  claim less.frozen_demand(from, day) <= more.frozen_demand(from, day)

  if day > from + 1 { demand_follows_claims(more, less, from, day - 1) }
}

proof fn same_claims_same_demand(one: Plan, other: Plan, from: Day, day: Day) {
  require every to in from + 1..day { one.frozen_owed(from, to) == other.frozen_owed(from, to) }
  claim one.frozen_demand(from, day) == other.frozen_demand(from, day)

  demand_follows_claims(one, other, from, day)
  demand_follows_claims(other, one, from, day)
}

proof fn more_frozen_costs_nothing(before: Plan, after: Plan, from: Day) {
  require after.stock(from) >= before.stock(from)
  require every to in from + 1..=from + 90 {
    before.frozen_share(from, to) <= after.frozen_owed(from, to) <= before.frozen_owed(from, to)
  }

  claim every to in from + 1..=from + 90 {
    after.frozen_share(from, to) >= before.frozen_share(from, to)
  } by {
    demand_follows_claims(before, after, from, to)
  }
}

// A batch can lose whatever the dinners before `day` don't need, and they get the same.
proof fn unclaimed_stock_feeds_nobody(before: Plan, after: Plan, from: Day, day: Day) {
  require every to in from + 1..day { after.frozen_owed(from, to) == before.frozen_owed(from, to) }
  require before.frozen_demand(from, day) <= after.stock(from) <= before.stock(from)
  claim every to in from + 1..day {
    after.frozen_share(from, to) == before.frozen_share(from, to)
  }

  same_claims_same_demand(before, after, from, day)
  enough_stock_feeds_everyone(before, from, day)
  enough_stock_feeds_everyone(after, from, day)
}

// Only the 90 days before a dinner decide what it gets from the freezer, and only the dinners in
// those that use it. So a stretch of the plan that has those gives the same answer as the whole.
pub proof fn ninety_days_decide(stretch: Plan, whole: Plan, first: Day, last: Day) {
  require every day in first - 90..=last {
    identical(stretch.dinners.get(day), whole.dinners.get(day))
      or (stretch.dinners.get(day) is none and whole.dinners.get(day)?.uses_freezer() != true)
  }

  claim every day in first..=last {
    every from: Day {
      stretch.frozen_share(from, day) == whole.frozen_share(from, day)
    }
  }

  prove every day in first..=last {
    every from: Day {
      stretch.frozen_share(from, day) == whole.frozen_share(from, day)
    }
  } by {
    if is_in_date(from, day) and identical(stretch.dinners.get(from), whole.dinners.get(from)) {
      same_claims_same_demand(stretch, whole, from, day)
    }
  }
}

// What a dinner gets from the freezer doesn't depend on who cooks, or on any later night.
pub proof fn frozen_meals_so_far_decide(before: Plan, after: Plan, from: Day, to: Day) {
  require before.cooked(from) == after.cooked(from)
  require every day in from + 1..=to {
    before.held(:frozen, from, day) == after.held(:frozen, from, day)
  }

  claim before.frozen_share(from, to) == after.frozen_share(from, to)

  same_claims_same_demand(before, after, from, to)
}
