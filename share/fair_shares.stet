// What each dinner should get, written from the spec without pot.stet. It's never run: plan.stet's
// claims say that its lists agree with this, and the proofs below say what follows.
part of plan

pub spec fn Plan.frozen(self, day: Day) -> Int { @cooked(day)?.batch.frozen else 0 }

// The spare portions that stay in the fridge.
pub spec fn Plan.fresh(self, day: Day) -> Int {
  (@cooked(day)?.details.spare else 0) - @frozen(day)
}

// What the dinner claims, less any that it has already had to do without.
pub spec fn Plan.owed(self, from: Day, to: Day) -> Int {
  opaque

  claim 0 <= result <= @claimed(:fresh, from, to)

  max(0, @claimed(:fresh, from, to) - @missed(:fresh, from, to))
}

pub spec fn Plan.is_good(self, from: Day, to: Day) -> Bool {
  @cooked(from) is some(cooked) and from < to <= from + cooked.details.keeps
}

// A dinner gets what it's owed, out of what the dinners before it leave.
pub spec fn Plan.fair_share(self, from: Day, to: Day) -> Int {
  opaque

  claim 0 <= result <= @owed(from, to)

  if not @is_good(from, to) { return 0 }
  taken = [1, 2, 3, 4, 5, 6].sum(age => if from + age < to { @owed(from, from + age) } else { 0 })
  min(@owed(from, to), max(0, @fresh(from) - taken))
}

// How many of a dish's portions go to the dinners before `day`.
pub spec fn Plan.eaten_before(self, from: Day, day: Day) -> Int {
  [1, 2, 3, 4, 5, 6, 7].sum(age => if from + age < day { @fair_share(from, from + age) } else { 0 })
}

// What a dish has over the claims that it's good for. It's negative if there isn't enough.
pub spec fn Plan.surplus(self, from: Day) -> Int {
  @fresh(from) - [1, 2, 3, 4, 5, 6, 7].sum(age => if @is_good(from, from + age) {
    @owed(from, from + age)
  } else {
    0
  })
}

// ## What's proved

proof fn pot_serves_fair_shares(planned: Plan, day: Day, filled: Pot) {
  require planned.cooked(day) is some(cooked)
    and filled.spare == planned.fresh(day)
    and filled.keeps == cooked.details.keeps
  require every i in 0..7 { filled.wanted[i] == planned.owed(day, day + i + 1) }
  claim every age in 1..=7 { filled.served_at(age) == planned.fair_share(day, day + age) }
  claim filled.unclaimed() == max(0, planned.surplus(day))

  prove filled.unclaimed() == max(0, planned.surplus(day)) by { cases filled.keeps }
  prove every age in 1..=7 { filled.served_at(age) == planned.fair_share(day, day + age) } by {
    cases age
  }
}

proof fn more_costs_nothing(before: Plan, after: Plan, day: Day) {
  require every to in day + 1..=day + 7 {
    before.fair_share(day, to) <= after.owed(day, to) <= before.owed(day, to)
  }

  claim if before.cooked(day) is some(was)
      and after.cooked(day) is some(more)
      and after.fresh(day) >= before.fresh(day)
      and more.details.keeps >= was.details.keeps {
    every to in day + 1..=day + 7 { after.fair_share(day, to) >= before.fair_share(day, to) }
  }
}

proof fn enough_feeds_everyone(planned: Plan, day: Day) {
  require planned.surplus(day) >= 0
  claim every to in day + 1..=day + 7 {
    planned.fair_share(day, to) == if planned.is_good(day, to) { planned.owed(day, to) } else { 0 }
  } by {
    cases to - day
  }
}

// If a dinner is listed as having too few of a dish, then no later one is listed as getting any.
pub proof fn latest_transfer_loses_first(planned: Plan, earlier: Transfer, later: Transfer) {
  claim if planned.bears_out(earlier) and planned.bears_out(later) and earlier.from == later.from {
    if earlier.kind == :fresh
        and later.kind == :fresh
        and earlier.shortage == :too_few
        and earlier.to < later.to {
      later.served == 0
    }
  }
}

// A dish's arrows, its unclaimed portions and its frozen ones add up to what's spare, so none is
// eaten twice.
pub proof fn transfers_count_every_portion_once(planned: Plan, day: Day) {
  claim planned.transfers_from(:fresh, day).sum(transfer => transfer.served)
      + planned.pot(day).unclaimed()
      + planned.frozen(day)
    == (planned.cooked(day)?.details.spare else 0)
}

// Only a dinner and the week before it decide what it gets fresh. So a stretch of the plan that has
// those gives the same answer as the whole of it would.
pub proof fn one_week_decides(stretch: Plan, whole: Plan, first: Day, last: Day) {
  claim if every day in first - 7..=last {
    identical(stretch.dinners.get(day), whole.dinners.get(day))
  } {
    every day in first..=last {
      every from: Day { stretch.fair_share(from, day) == whole.fair_share(from, day) }
    }
  }
}

// What a dinner gets doesn't depend on who cooks, or on any later night. That's all that someone's
// leaving may change.
pub proof fn meals_so_far_decide(before: Plan, after: Plan, today: Day) {
  claim if every day: Day {
    day > today
      or (before.cooked(day) == after.cooked(day) and every from: Day {
        before.held(:fresh, from, day) == after.held(:fresh, from, day)
      })
  } {
    every day: Day {
      day > today or every from: Day { before.fair_share(from, day) == after.fair_share(from, day) }
    }
  }
}
