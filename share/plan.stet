// A stretch of one household's dinners, and what passes between them. The server decides with this,
// and the page draws from it, which lets the page show a change before it's saved.
part fair_shares

import ./days { Day }
import ./dinner { Claim, Details, Dinner, Dish }
import ./pot { Portions, Pot, max_keeping_days }

pub data Plan { dinners: Map<Day, Dinner> = Map() }

pub type Shortage = too_few | too_old | called_off

// One claim, and how it turns out. `shortage` says why it isn't met in full.
pub data Transfer {
  from: Day,
  to: Day,
  dish_name: Text,
  claimed_as: Text,
  wanted: Int,
  served: Int,
  shortage: Shortage?,
}

// What a change does to one dinner, in the portions that it's short by.
pub data Effect { key day: Day, was_short: Int, is_short: Int }

pub fn Plan.dish(self, day: Day) -> Dish? {
  claim result == @cooked(day)

  (try @dinners.get(day)).dish
}

// The days that someone cooks on, from `first` on.
pub fn Plan.nights_of(self, cook_id: Str, first: Day) -> List<Day> {
  claim every day: Day {
    result.has(day)
      == (first <= day and @dinners.get(day) is some(held) and held.cook_id == cook_id)
  }

  @dinners.keys().filter(day => day >= first and @dinners.get(day)?.cook_id == cook_id)
}

// A night with no dish has an empty pot.
pub fn Plan.pot(self, day: Day) -> Pot {
  claim if @dish(day) is some(cooked) {
    result.spare == cooked.details.spare
      and result.keeps == cooked.details.keeps
      and every i in 0..max_keeping_days {
        result.wanted[i] == (@dinners.get(day + i + 1)?.wanted_of(day, cooked.id) else 0)
      }
  } else {
    result.spare == 0
  }

  claim every age in 1..=max_keeping_days { result.served_at(age) == @fair_share(day, day + age) }
  claim result.unclaimed() == max(0, @surplus(day))

  var wanted: [Portions; max_keeping_days] = [0; max_keeping_days]
  dish = @dish(day) else return Pot { spare: 0, keeps: 1, wanted }
  for age in 1..=max_keeping_days {
    if @dinners.get(day + age) is some(later) { wanted[age - 1] = later.wanted_of(day, dish.id) }
  }

  filled = Pot { spare: dish.details.spare, keeps: dish.details.keeps, wanted }
  proof pot_serves_fair_shares(self, day, filled)
  filled
}

fn Plan.transfer(self, from: Day, to: Day, held: Claim) -> Transfer {
  proved require @held(from, to) == held
  claim result.from == from and result.to == to and @bears_out(result)

  // A dinner is only fed from the very dish that it claimed, once that's cooked and while it keeps.
  claim if result.served > 0 {
    @dinners.get(from) is some(source)
      and source.dish is some(cooked)
      and cooked.id == held.dish_id
      and from < to <= from + cooked.details.keeps
  }

  // It's marked as short exactly when it gets fewer portions than it claimed.
  claim (result.shortage is not none) == (result.served < held.portions)

  var transfer = Transfer {
    from,
    to,
    dish_name: held.dish_name,
    claimed_as: held.dish_name,
    wanted: held.portions,
    served: 0,
    shortage: none,
  }

  var cause = Shortage.called_off
  if @dish(from) is some(dish) and dish.id == held.dish_id {
    source_pot = @pot(from)
    transfer.dish_name = dish.details.name
    transfer.served = source_pot.served_at(to - from)
    cause = if source_pot.is_good_at(to - from) { :too_few } else { :too_old }
  }

  if transfer.served < transfer.wanted { transfer.shortage = cause }
  transfer
}

// What this day's dinner has claimed, from the oldest dish to the newest.
pub fn Plan.transfers_to(self, day: Day) -> List<Transfer> {
  claim every from: Day {
    if @held(from, day) is not none { result.any(it => it.from == from) }
  }

  claim every transfer in result { transfer.to == day and @bears_out(transfer) }
  claim every i in 1..result.size { result[i - 1].from < result[i].from }

  eater = @dinners.get(day) else return []
  eater.claims.map((from, held) => @transfer(from, day, held)).sorted_by(transfer => transfer.from)
}

// What later dinners have claimed from this day, in the order that they're served.
pub fn Plan.transfers_from(self, day: Day) -> List<Transfer> {
  claim every to in day + 1..=day + 7 {
    if @held(day, to) is not none { result.any(it => it.to == to) }
  }

  claim every transfer in result { transfer.from == day and @bears_out(transfer) }
  claim every i in 1..result.size { result[i - 1].to < result[i].to }
  claim result.sum(transfer => transfer.served) == @eaten_before(day, day + 8)

  var transfers = List<Transfer>()
  for to in day + 1..day + max_keeping_days + 1 {
    invariant every transfer in transfers { transfer.to < to }
    invariant every i in 1..transfers.size { transfers[i - 1].to < transfers[i].to }
    invariant transfers.sum(transfer => transfer.served) == @eaten_before(day, to)

    if @dinners.get(to) is some(eater) and eater.claims.get(day) is some(held) {
      transfers.push(@transfer(day, to, held))
    }
  }

  transfers
}

pub fn Plan.short_by(self, day: Day) -> Int {
  claim result == @transfers_to(day).sum(it => it.wanted) - @transfers_to(day).sum(it => it.served)

  // One claim can't make up for another, so any shortage is shown.
  claim result >= 0 and (result > 0) == @is_short(day)

  @transfers_to(day).sum(transfer => transfer.wanted - transfer.served)
}

// The plan as it would be if this day's dish were edited, or called off if `details` is none.
pub fn Plan.with_dish(self, day: Day, details: Details?) -> Plan {
  claim every other: Day {
    other == day or identical(result.dinners.get(other), @dinners.get(other))
  }

  claim result.cooked(day) == match (@cooked(day), details) {
    (some(cooked), some(typed)) => some(Dish { id: cooked.id, details: typed })
    else => none
  }

  var changed = self
  if @dish(day) is some(dish) and edit changed.dinners.get(day) is some(edited) {
    edited.dish = details.map(typed => Dish { id: dish.id, details: typed })
  }

  changed
}

// The later dinners that gain or lose portions, if a change to `day` turns this plan into `after`.
pub fn Plan.effects(self, day: Day, after: Plan) -> List<Effect> {
  days.run(day + 1, max_keeping_days)
    .map(later => Effect {
      day: later,
      was_short: @short_by(later),
      is_short: after.short_by(later),
    })
    .filter(effect => effect.was_short != effect.is_short)
}
