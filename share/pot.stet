// How one dish's fresh portions are shared among the dinners after it. What a dinner gets is never
// saved. It's worked out here, so it can't go out of date.

pub const max_portions = 24
pub const max_keeping_days = 7

pub type Portions = Int where 0 <= it <= max_portions, "Enter a number from 0 to 24."
pub type SomePortions = Int where 1 <= it <= max_portions, "Enter a number from 1 to 24."
pub type KeepingDays = Int where 1 <= it <= max_keeping_days, "Choose from 1 to 7 days."

// `wanted` has the portions that each later night is owed, beginning with the next night. The
// methods name a night by `age`, which is how many days old the portions are by then.
pub data Pot { spare: Portions, keeps: KeepingDays, wanted: [Portions; max_keeping_days] }

pub fn Pot.is_good_at(self, age: Int) -> Bool { 1 <= age <= @keeps }

pub fn Pot.wanted_at(self, age: Int) -> Portions {
  if 1 <= age <= max_keeping_days { @wanted[age - 1] } else { 0 }
}

// What's still in the pot after it has fed this many nights.
fn Pot.left_after(self, nights: Int) -> Portions {
  require 0 <= nights <= max_keeping_days

  max(0, @spare - @wanted[..nights].sum(portions => Int(portions)))
}

// The portions that a night really gets. The nights are served in order.
pub fn Pot.served_at(self, age: Int) -> Portions {
  claim result <= @wanted_at(age)

  // Portions are used only after they're cooked, and within their keeping days.
  claim if result > 0 { 1 <= age <= @keeps }

  if @is_good_at(age) { min(@wanted_at(age), @left_after(age - 1)) } else { 0 }
}

// The portions that nobody will eat, as things stand.
pub fn Pot.unclaimed(self) -> Portions { @left_after(@keeps) }

// The most that a night's claim may be set to. It can always stay as it is, or be lowered.
pub fn Pot.claim_limit(self, age: Int) -> Int {
  @wanted_at(age) + if @is_good_at(age) { @unclaimed() } else { 0 }
}

// ## What's proved
// No other proof uses these. They stay since README.md promises them, and no claim on a Plan says
// as much.

// If a dinner is short of portions that are still good, then every later dinner has lost all of its
// own, and none are going to waste.
pub proof fn latest_dinner_loses_first(pot: Pot, age: Int, later_age: Int) {
  claim if 1 <= age <= pot.keeps and age < later_age and pot.served_at(age) < pot.wanted[age - 1] {
    pot.served_at(later_age) == 0 and pot.unclaimed() == 0
  }
}

// A claim may be raised exactly when it would be met in full and cost no other dinner a portion. So
// two cooks can't both claim the last one, and nobody is refused one that's free.
pub proof fn claims_take_only_free_portions(pot: Pot, age: KeepingDays, portions: Portions) {
  spec claimed = with_claim(pot, age, portions)
  spec is_harmless = every other in 1..=max_keeping_days {
    other == age or claimed.served_at(other) == pot.served_at(other)
  }

  claim if portions > pot.wanted[age - 1] {
    (portions <= pot.claim_limit(age)) == (claimed.served_at(age) == portions and is_harmless)
  }
}

fn with_claim(pot: Pot, age: KeepingDays, portions: Portions) -> Pot {
  var changed = pot
  changed.wanted[age - 1] = portions
  changed
}
