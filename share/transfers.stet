// How each claim turns out, fresh or frozen, and what a dinner is short by.
part of plan

// A dinner has `missed` its portions if it was already over when more could last have turned up.
// It's only `too_early` for them if it or their dish has been moved.
pub type Shortage = too_few | too_early | too_old | missed | called_off

// One claim, and how it turns out. `shortage` says why it isn't met in full. `newer_claims` is how
// many more its dinner has on the same night, so it's 0 for the one that can be met.
pub data Transfer {
  kind: Kind,
  from: Day,
  to: Day,
  newer_claims: Int,
  dish_id: Text,
  dish_name: Text,
  claimed_as: Text,
  wanted: Int,
  served: Int,
  shortage: Shortage?,
}

// How many portions the dinner on `to` claims of the dish on `from`, even if it's out of reach.
pub fn Plan.wanted_of(self, kind: Kind, from: Day, to: Day) -> Portions {
  claim result == @claimed(kind, from, to)

  dish = @dish(from) else return 0
  if @dinners.get(to) is some(eater) { eater.wanted_of(kind, from, dish.id) } else { 0 }
}

// How many of those it really gets.
fn Plan.served_of(self, kind: Kind, from: Day, to: Day) -> Portions {
  claim result == @share(kind, from, to)

  match kind {
    :fresh => @pot(from).served_at(to - from)
    :frozen => @thawed(from, to)
  }
}

// The most that a claim may be raised to. It can always stay as it is, or be lowered.
pub fn Plan.claim_limit(self, kind: Kind, from: Day, to: Day) -> Int {
  match kind {
    :fresh => @pot(from).claim_limit(to - from)
    :frozen => @frozen_claim_limit(from, to)
  }
}

fn Plan.transfer(self, kind: Kind, from: Day, to: Day, held: Claim, newer_claims: Int) -> Transfer {
  proved require @claim_under(kind, from, to, newer_claims) == held
  claim @stands_for(result, kind, from, to, newer_claims)

  // A dinner is only fed from the very dish that it claimed, once that's cooked and while it keeps.
  claim if result.served > 0 {
    @cooked(from) is some(cooked) and cooked.id == held.dish_id and match kind {
      :fresh => from < to <= from + cooked.details.keeps
      :frozen => from < to <= from + 90 and cooked.batch.frozen >= result.served
    }
  }

  // It's marked as short exactly when it gets fewer portions than it claimed.
  claim (result.shortage is not none) == (result.served < held.portions)

  var dish_name: Str = held.dish_name, served = 0, cause = Shortage.called_off
  if newer_claims == 0 and @dish(from) is some(dish) and dish.id == held.dish_id {
    dish_name = dish.details.name
    served = @served_of(kind, from, to)
    cause = if to <= from {
      :too_early
    } else if to > from + dish.keeps_for(kind) {
      :too_old
    } else if dish.missed_of(kind, to - from) > 0 {
      :missed
    } else {
      :too_few
    }
  }

  Transfer {
    kind,
    from,
    to,
    newer_claims,
    dish_id: held.dish_id,
    dish_name,
    claimed_as: held.dish_name,
    wanted: held.portions,
    served,
    shortage: if served < held.portions { cause } else { none },
  }
}

// What this day's dinner has claimed of one kind, by night, and on each night from the oldest on.
pub fn Plan.transfers_to(self, kind: Kind, day: Day) -> List<Transfer> {
  claim every from: Day { @lists_night(result, kind, from, day) }
  claim every transfer in result {
    transfer.kind == kind and transfer.to == day and @bears_out(transfer)
  }

  claim every i in 1..result.size { is_listed_before(result[i - 1], result[i]) }

  eater = @dinners.get(day) else return []
  by_night = eater.claims_of(kind)
  nights = by_night.keys().sorted()
  prove every i in 1..nights.size { nights[i - 1] < nights[i] }

  var transfers = List<Transfer>()
  for done, from in nights {
    invariant every night in nights[..done] { @lists_night(transfers, kind, night, day) }
    invariant every transfer in transfers {
      transfer.kind == kind and transfer.to == day and @bears_out(transfer)
    }

    invariant every i in 1..transfers.size { is_listed_before(transfers[i - 1], transfers[i]) }
    invariant if transfers.last() is some(last) { done > 0 and last.from <= nights[done - 1] }

    @add_transfers(edit transfers, kind, from, day, by_night[from])
  }

  transfers
}

// Adds one for each of the claims that the dinner on `to` has on the night `from`.
fn Plan.add_transfers(
  self,
  edit transfers: List<Transfer>,
  kind: Kind,
  from: Day,
  to: Day,
  claims: [Claim],
) {
  proved require claims == @claims_on(kind, from, to)
  spec first = (old transfers).size
  claim transfers.size == first + claims.size
  claim every i in 0..first { transfers[i] == (old transfers)[i] }
  claim every i in first..transfers.size {
    @stands_for(transfers[i], kind, from, to, transfers.size - 1 - i)
  }

  claim @lists_night(transfers, kind, from, to)
  claim every night: Day {
    if @lists_night(old transfers, kind, night, to) { @lists_night(transfers, kind, night, to) }
  }

  for done, held in claims {
    invariant transfers.size == first + done
    invariant every i in 0..first { transfers[i] == (old transfers)[i] }
    invariant every i in first..transfers.size {
      @stands_for(transfers[i], kind, from, to, first + claims.size - 1 - i)
    }

    transfers.push(@transfer(kind, from, to, held, claims.size - 1 - done))
  }

  prove every newer in 0..claims.size {
    @stands_for(transfers[transfers.size - 1 - newer], kind, from, to, newer)
  }
}

// All that this day's dinner has claimed, fresh and then frozen.
pub fn Plan.all_transfers_to(self, day: Day) -> List<Transfer> {
  @transfers_to(:fresh, day) + @transfers_to(:frozen, day)
}

// Each later dinner's newest claim on this day, in the order that they're served.
pub fn Plan.transfers_from(self, kind: Kind, day: Day) -> List<Transfer> {
  spec last_day = day + if kind == :fresh { 7 } else { 90 }
  claim every to in day + 1..=last_day {
    if @held(kind, day, to) is not none { result.any(it => it.to == to) }
  }

  claim every transfer in result {
    transfer.kind == kind
      and transfer.from == day
      and transfer.newer_claims == 0
      and @bears_out(transfer)
  }

  claim every i in 1..result.size { result[i - 1].to < result[i].to }
  claim result.sum(transfer => transfer.served) == @served_before(kind, day, last_day + 1)

  var transfers = List<Transfer>()
  for to in day + 1..day + kind.reach + 1 {
    invariant every transfer in transfers { transfer.to < to }
    invariant every i in 1..transfers.size { transfers[i - 1].to < transfers[i].to }
    invariant transfers.sum(transfer => transfer.served) == @served_before(kind, day, to)

    if @dinners.get(to) is some(eater) and eater.claims_of(kind).get(day)?.last() is some(held) {
      transfers.push(@transfer(kind, day, to, held, 0))
    }
  }

  transfers
}

pub fn Plan.short_by(self, day: Day) -> Int {
  claim result
    == @all_transfers_to(day).sum(it => it.wanted) - @all_transfers_to(day).sum(it => it.served)

  // One claim can't make up for another, so any shortage is shown.
  claim result >= 0 and (result > 0) == @is_short(day)

  @short_of(:fresh, day) + @short_of(:frozen, day)
}

fn Plan.short_of(self, kind: Kind, day: Day) -> Int {
  claim result
    == @transfers_to(kind, day).sum(it => it.wanted) - @transfers_to(kind, day).sum(it => it.served)
  claim result >= 0 and (result > 0) == @lacks(kind, day)

  @transfers_to(kind, day).sum(transfer => transfer.wanted - transfer.served)
}
