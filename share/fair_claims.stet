// What a claim of either kind should come to. fair_shares.stet and frozen_shares.stet say how much
// each gets. Like those, this is never run, and is written without the code that it checks.
part of plan

pub spec fn Plan.cooked(self, day: Day) -> Dish? {
  if @dinners.get(day) is some(source) { source.dish } else { none }
}

// The claim that the dinner on `to` has on the night `from`, whichever dish it was for.
pub spec fn Plan.held(self, kind: Kind, from: Day, to: Day) -> Claim? {
  eater = try @dinners.get(to)
  match kind {
    :fresh => eater.claims.get(from)
    :frozen => eater.frozen_claims.get(from)
  }
}

// Whether that claim is for the dish that's being cooked now.
pub spec fn Plan.is_standing(self, kind: Kind, from: Day, to: Day) -> Bool {
  @held(kind, from, to) is some(held)
    and @cooked(from) is some(cooked)
    and held.dish_id == cooked.id
}

pub spec fn Plan.claimed(self, kind: Kind, from: Day, to: Day) -> Int {
  opaque

  claim result >= 0

  if @is_standing(kind, from, to) { @held(kind, from, to)?.portions else 0 } else { 0 }
}

// What the dinner has already had to do without.
pub spec fn Plan.missed(self, kind: Kind, from: Day, to: Day) -> Int {
  claim result >= 0

  cooked = @cooked(from) else return 0
  if not (from < to <= from + 7) { return 0 }
  match kind {
    :fresh => cooked.missed[to - from - 1]
    :frozen => cooked.batch.missed[to - from - 1]
  }
}

pub spec fn Plan.is_in_reach(self, kind: Kind, from: Day, to: Day) -> Bool {
  match kind {
    :fresh => @is_good(from, to)
    :frozen => is_in_date(from, to)
  }
}

pub spec fn Plan.share(self, kind: Kind, from: Day, to: Day) -> Int {
  match kind {
    :fresh => @fair_share(from, to)
    :frozen => @frozen_share(from, to)
  }
}

// How many of a dish's portions go to the dinners before `day`.
pub spec fn Plan.served_before(self, kind: Kind, from: Day, day: Day) -> Int {
  match kind {
    :fresh => @eaten_before(from, day)
    :frozen => min(@stock(from), @frozen_demand(from, day))
  }
}

// Whether a transfer stands for a saved claim, with its share and the true reason for any shortage.
pub spec fn Plan.bears_out(self, transfer: Transfer) -> Bool {
  Transfer { kind, from, to, wanted, served, shortage, .. } = transfer
  (is_standing, is_in_reach) = (@is_standing(kind, from, to), @is_in_reach(kind, from, to))
  @held(kind, from, to)?.dish_id == transfer.dish_id
    and @held(kind, from, to)?.portions == wanted
    and @held(kind, from, to)?.displaced == transfer.displaced
    and served == @share(kind, from, to)
    and match shortage {
      none => served == wanted
      some(:too_few) =>
        served < wanted and is_standing and is_in_reach and @missed(kind, from, to) == 0
      some(:missed) => served < wanted and is_standing and @missed(kind, from, to) > 0
      some(:too_early) => served < wanted and is_standing and to <= from
      some(:too_old) => served < wanted and is_standing and from < to and not is_in_reach
      some(:called_off) => served < wanted and not is_standing
    }
}

pub spec fn Plan.is_short(self, day: Day) -> Bool { @lacks(:fresh, day) or @lacks(:frozen, day) }

pub spec fn Plan.lacks(self, kind: Kind, day: Day) -> Bool {
  any from: Day {
    @held(kind, from, day) is some(held) and is_unmet(held, @share(kind, from, day))
  }
}

// Nothing makes up for a dish that was called off, not even one that has been moved to its night.
pub spec fn is_unmet(held: Claim, share: Int) -> Bool {
  share < held.portions or held.displaced.any(lost => lost.portions > 0)
}
