// One night's dinner. It's saved in this form, and every housemate is sent all of it, so don't add
// anything that they mustn't see.
part dinner_v1

import bytes { Bytes, InStore }
import json { Json }
import ./days { Day }
import ./pot { KeepingDays, Portions, max_keeping_days }

pub type DishName = Text
  where not it.is_blank() and it.char_count() <= 60, "Name the dish, in up to 60 characters."

pub type Note = Text where it.char_count() <= 200, "Keep the note to 200 characters."

// What a cook enters.
pub data Details { name: DishName, spare: Portions = 0, keeps: KeepingDays = 3, note: Note = "" }

// A batch's use-by date is this many days after its dish's night.
pub const freezer_days = 90

// Where a claim's portions are kept. They can be used at most `reach` days after their dish's
// night.
pub table Kind | reach: Size {
  fresh        | max_keeping_days
  frozen       | freezer_days
}

// As in "Roast" or "frozen Roast".
pub fn Kind.label(self, dish_name: Str) -> Text {
  match self {
    :fresh => dish_name
    :frozen => "frozen {dish_name}"
  }
}

// How many portions each later night has done without, beginning with the next night.
pub type Missed = [Portions; max_keeping_days]

// One dish's portions in the freezer. `frozen` includes any since eaten or taken out, but not any
// that were put back.
pub data Batch {
  frozen: Portions = 0,
  taken_out: Portions = 0,

  // As a dish's `missed`, for when more was last frozen. That can only be in its first week.
  missed: Missed = [0; max_keeping_days],
} where taken_out <= frozen

pub fn Batch.missed_at(self, age: Int) -> Portions {
  if 1 <= age <= max_keeping_days { @missed[age - 1] } else { 0 }
}

// A dish keeps its id when it's edited, but one that replaces it has another.
pub data Dish {
  id: Text,
  details: Details,

  // What each later night had already done without when the dish was last edited, or had portions
  // put back, beginning with the next night. Those dinners are over, so portions that turn up
  // afterward can't go to them.
  missed: Missed = [0; max_keeping_days],

  batch: Batch = Batch {},
} where batch.frozen <= details.spare

pub fn Dish.missed_at(self, age: Int) -> Portions {
  if 1 <= age <= max_keeping_days { @missed[age - 1] } else { 0 }
}

pub fn Dish.missed_of(self, kind: Kind, age: Int) -> Portions {
  match kind {
    :fresh => @missed_at(age)
    :frozen => @batch.missed_at(age)
  }
}

// How many days after its night its portions are good for.
pub fn Dish.keeps_for(self, kind: Kind) -> Int {
  match kind {
    :fresh => @details.keeps
    :frozen => freezer_days
  }
}

// A claim on an earlier dish. It has the name that its cook saw, so it still makes sense if that
// dish is renamed or called off.
pub data Claim { dish_id: Text, dish_name: Text, portions: Portions }

// A dinner's claims on one night, from the oldest on. There's usually one, but a dish that it
// claims may move to a night whose dish was called off. Only the newest can be met.
pub type Claims = List<Claim> where not it.is_empty()

// Each claim is under the day that its dish is cooked.
pub data Dinner {
  cook_id: Text,
  dish: Dish? = none,
  claims: Map<Day, Claims> = Map(),
  frozen_claims: Map<Day, Claims> = Map(),
}

pub Dinner is Json

pub Dinner is Bytes<InStore> {
  version = 2
  fn upgrade(take old: DinnerV1) -> Dinner { old.upgraded() }
}

pub fn Dinner.claims_of(self, kind: Kind) -> edit Map<Day, Claims> {
  match kind {
    :fresh => @claims
    :frozen => @frozen_claims
  }
}

// Gives a dinner just these claims on `day`, or none.
pub fn put_claims(edit by_day: Map<Day, Claims>, day: Day, take claims: List<Claim>) {
  claim if by_day.get(day) is some(held) { held == old claims } else { (old claims).is_empty() }
  claim every other: Day { other == day or by_day.get(other) == (old by_day).get(other) }

  if Claims.of(claims) is some(held) { by_day[day] = held } else { _ = by_day.swap_remove(day) }
}

// How many portions this dinner claims of the dish that's cooked on `day`.
pub fn Dinner.wanted_of(self, kind: Kind, day: Day, dish_id: Str) -> Portions {
  held = @claims_of(kind).get(day)?.last() else return 0
  if held.dish_id == dish_id { held.portions } else { 0 }
}

pub fn Dinner.uses_freezer(self) -> Bool {
  not @frozen_claims.is_empty() or (@dish is some(cooked) and cooked.batch.frozen > 0)
}
