// The phrases that several parts of the page use.
import locale
import ../../share/days { Day }
import ../../share/plan { Plan, Transfer }

pub fn portions(count: Int) -> Text { count.with_noun("portion", "portions") }

// As in "Thursday's Soup".
pub fn meal(plan: Plan, day: Day) -> Text {
  "{days.weekday(day)}'s {plan.dish(day)?.details.name else "dinner"}"
}

// As in "Soup on Thursday 4 March", for a dinner that may be months away.
pub fn dated_meal(plan: Plan, day: Day) -> Text {
  "{plan.dish(day)?.details.name else "Dinner"} on {days.in_full(day)}"
}

// Says what would happen without this day's dish.
pub fn loss_of_dish(plan: Plan, day: Day) -> Text {
  meals = plan.effects(day, plan.with_dish(day, none)).map(effect => meal(plan, effect.day))
  if meals.is_empty() { return "No other dinner is getting portions from it." }
  "That leaves {locale.list(meals)} short."
}

// As in "3", or "1 of 3" if it's short.
pub fn share_of(transfer: Transfer) -> Text {
  if transfer.shortage is none {
    "{transfer.served}"
  } else {
    "{transfer.served} of {transfer.wanted}"
  }
}

// Says what a claim comes to, and why if it's short.
pub fn outcome(plan: Plan, transfer: Transfer) -> Text {
  shortage = transfer.shortage else return "{portions(transfer.served)} set aside."
  source: Text = if transfer.is_frozen {
    "the frozen {transfer.dish_name}"
  } else {
    "{days.weekday(transfer.from)}'s {transfer.dish_name}"
  }

  reason: Text = match shortage {
    :too_few => "there isn't enough of {source}"
    :too_early => "{transfer.dish_name} isn't cooked until {days.in_full(transfer.from)}"
    :too_old if transfer.is_frozen => "{source} is past its use-by date"
    :too_old =>
      "{source} only keeps until {days.weekday(transfer.from + plan.pot(transfer.from).keeps)}"
    :missed => "{source} had no more for it at the time"
    :called_off => "{source} was called off"
  }

  "{portions(transfer.wanted - transfer.served)} short: {reason}."
}
