// What each dinner should get from the freezer, written from the ticket without batches.stet. Like
// fair_shares.stet, it's never run.
part of plan

// The claim that the dinner on `to` has on the batch from the night `from`.
pub spec fn Plan.frozen_held(self, from: Day, to: Day) -> Claim? {
  (try @dinners.get(to)).frozen_claims.get(from)
}

pub spec fn Plan.is_frozen_standing(self, from: Day, to: Day) -> Bool {
  @frozen_held(from, to) is some(held)
    and @cooked(from) is some(cooked)
    and held.dish_id == cooked.id
}

pub spec fn Plan.frozen_claimed(self, from: Day, to: Day) -> Int {
  claim result >= 0

  if @is_frozen_standing(from, to) { @frozen_held(from, to)?.portions else 0 } else { 0 }
}

// A batch is good from the night after its dish's, up to its use-by date.
pub spec fn is_in_date(from: Day, to: Day) -> Bool { from < to <= from + 90 }

pub spec fn Plan.frozen_missed(self, from: Day, to: Day) -> Int {
  claim result >= 0

  if @cooked(from) is some(cooked) and from < to <= from + 7 {
    cooked.batch.missed[to - from - 1]
  } else {
    0
  }
}

// What the dinner claims, less any that it has already had to do without.
pub spec fn Plan.frozen_owed(self, from: Day, to: Day) -> Int {
  claim 0 <= result <= @frozen_claimed(from, to)

  if not is_in_date(from, to) { return 0 }
  max(0, @frozen_claimed(from, to) - @frozen_missed(from, to))
}

// What a batch has for dinners, including the ones that have passed.
pub spec fn Plan.stock(self, from: Day) -> Int { @frozen(from) - @taken_out(from) }

pub spec fn Plan.taken_out(self, from: Day) -> Int { @cooked(from)?.batch.taken_out else 0 }

// What a batch owes to the dinners before `day`.
pub spec fn Plan.frozen_demand(self, from: Day, day: Day) -> Int {
  decreases day - from
  claim result >= 0

  if day <= from + 1 { 0 } else { @frozen_demand(from, day - 1) + @frozen_owed(from, day - 1) }
}

// A dinner gets what it's owed, out of what the dinners before it leave.
pub spec fn Plan.frozen_share(self, from: Day, to: Day) -> Int {
  claim 0 <= result <= @frozen_owed(from, to)

  min(@frozen_owed(from, to), max(0, @stock(from) - @frozen_demand(from, to)))
}

// What a batch has over its claims. It's negative if there isn't enough.
pub spec fn Plan.frozen_surplus(self, from: Day) -> Int {
  @stock(from) - @frozen_demand(from, from + 91)
}

// Whether a transfer stands for a saved frozen claim, with its share and the true reason for any
// shortage.
pub spec fn Plan.bears_out_frozen(self, transfer: Transfer) -> Bool {
  Transfer { from, to, wanted, served, shortage, is_frozen, .. } = transfer
  is_frozen
    and @frozen_held(from, to)?.portions == wanted
    and served == @frozen_share(from, to)
    and match shortage {
      none => served == wanted
      some(:too_few) => served < wanted and @frozen_owed(from, to) == wanted
      some(:missed) =>
        served < wanted and @is_frozen_standing(from, to) and @frozen_missed(from, to) > 0
      some(:too_old) =>
        served < wanted and @is_frozen_standing(from, to) and not is_in_date(from, to)
      some(:called_off) => served < wanted and not @is_frozen_standing(from, to)
    }
}
