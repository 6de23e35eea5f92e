// What a claim of either kind should come to. fair_shares.stet and frozen_shares.stet say how much
// each gets. Like those, this is never run, and is written without the code that it checks.
part of plan

pub spec fn Plan.cooked(self, day: Day) -> Dish? {
  if @dinners.get(day) is some(source) { source.dish } else { none }
}

// The claims that the dinner on `to` has on the night `from`, from the oldest on.
pub spec fn Plan.claims_on(self, kind: Kind, from: Day, to: Day) -> [Claim] {
  eater = @dinners.get(to) else return []
  match kind {
    :fresh => listed(eater.claims, from)
    :frozen => listed(eater.frozen_claims, from)
  }
}

pub spec fn listed(by_day: Map<Day, Claims>, day: Day) -> [Claim] {
  if by_day.get(day) is some(claims) { claims } else { [] }
}

// The one that has this many newer ones after it.
pub spec fn Plan.claim_under(self, kind: Kind, from: Day, to: Day, newer: Int) -> Claim? {
  claims = @claims_on(kind, from, to)
  if 0 <= newer < claims.size { claims[claims.size - 1 - newer] } else { none }
}

// The newest, whichever dish it was for.
pub spec fn Plan.held(self, kind: Kind, from: Day, to: Day) -> Claim? {
  @claim_under(kind, from, to, 0)
}

// Whether that claim is for the dish that's being cooked now.
pub spec fn Plan.is_standing(self, kind: Kind, from: Day, to: Day) -> Bool {
  @held(kind, from, to) is some(held)
    and @cooked(from) is some(cooked)
    and held.dish_id == cooked.id
}

pub spec fn Plan.claimed(self, kind: Kind, from: Day, to: Day) -> Int {
  opaque

  claim result >= 0

  if @is_standing(kind, from, to) { @held(kind, from, to)?.portions else 0 } else { 0 }
}

// What the dinner has already had to do without.
pub spec fn Plan.missed(self, kind: Kind, from: Day, to: Day) -> Int {
  claim result >= 0

  cooked = @cooked(from) else return 0
  if not (from < to <= from + 7) { return 0 }
  match kind {
    :fresh => cooked.missed[to - from - 1]
    :frozen => cooked.batch.missed[to - from - 1]
  }
}

pub spec fn Plan.is_in_reach(self, kind: Kind, from: Day, to: Day) -> Bool {
  match kind {
    :fresh => @is_good(from, to)
    :frozen => is_in_date(from, to)
  }
}

pub spec fn Plan.share(self, kind: Kind, from: Day, to: Day) -> Int {
  match kind {
    :fresh => @fair_share(from, to)
    :frozen => @frozen_share(from, to)
  }
}

// How many of a dish's portions go to the dinners before `day`.
pub spec fn Plan.served_before(self, kind: Kind, from: Day, day: Day) -> Int {
  match kind {
    :fresh => @eaten_before(from, day)
    :frozen => min(@stock(from), @frozen_demand(from, day))
  }
}

// Nothing makes up for a dish that was called off, not even one that has been moved to its night.
pub spec fn Plan.share_under(self, kind: Kind, from: Day, to: Day, newer: Int) -> Int {
  if newer == 0 { @share(kind, from, to) } else { 0 }
}

// Whether a transfer stands for a saved claim, with its share and the true reason for any shortage.
pub spec fn Plan.bears_out(self, transfer: Transfer) -> Bool {
  Transfer { kind, from, to, newer_claims, wanted, served, shortage, .. } = transfer
  held = @claim_under(kind, from, to, newer_claims) else return false
  is_standing = newer_claims == 0 and @is_standing(kind, from, to)
  is_in_reach = @is_in_reach(kind, from, to)
  held.dish_id == transfer.dish_id
    and held.portions == wanted
    and served == @share_under(kind, from, to, newer_claims)
    and match shortage {
      none => served == wanted
      some(:too_few) =>
        served < wanted and is_standing and is_in_reach and @missed(kind, from, to) == 0
      some(:missed) => served < wanted and is_standing and @missed(kind, from, to) > 0
      some(:too_early) => served < wanted and is_standing and to <= from
      some(:too_old) => served < wanted and is_standing and from < to and not is_in_reach
      some(:called_off) => served < wanted and not is_standing
    }
}

pub spec fn Plan.stands_for(
  self,
  transfer: Transfer,
  kind: Kind,
  from: Day,
  to: Day,
  newer: Int,
) -> Bool {
  (transfer.kind, transfer.from, transfer.to, transfer.newer_claims) == (kind, from, to, newer)
    and @bears_out(transfer)
}

// Whether these have each of the claims that the dinner on `to` has on the night `from`.
pub spec fn Plan.lists_night(self, transfers: [Transfer], kind: Kind, from: Day, to: Day) -> Bool {
  every newer in 0..@claims_on(kind, from, to).size {
    transfers.any(it => it.from == from and it.newer_claims == newer)
  }
}

pub spec fn is_listed_before(one: Transfer, other: Transfer) -> Bool {
  one.from < other.from or (one.from == other.from and one.newer_claims > other.newer_claims)
}

pub spec fn Plan.is_short(self, day: Day) -> Bool { @lacks(:fresh, day) or @lacks(:frozen, day) }

pub spec fn Plan.lacks(self, kind: Kind, day: Day) -> Bool {
  any from: Day, newer: Int {
    @claim_under(kind, from, day, newer) is some(held)
      and @share_under(kind, from, day, newer) < held.portions
  }
}
