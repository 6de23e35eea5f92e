// The phrases that several parts of the page use.
import locale
import ../../share/days { Day }
import ../../share/plan { Plan, Transfer, in_reach }
import ../../share/pot { max_keeping_days }

pub fn portions(count: Int) -> Text { count.with_noun("portion", "portions") }

// As in "Thursday's Soup".
pub fn meal(plan: Plan, day: Day) -> Text {
  "{days.weekday(day)}'s {plan.dish(day)?.details.name else "dinner"}"
}

// As in "Soup on Thursday 4 March", for a dinner that may be months away.
pub fn dated_meal(plan: Plan, day: Day) -> Text {
  "{plan.dish(day)?.details.name else "Dinner"} on {days.in_full(day)}"
}

// Says what would happen without this day's dish.
pub fn loss_of_dish(plan: Plan, day: Day) -> Text {
  effects = plan.effects(plan.with_dish(day, none), in_reach(:fresh, day))
  meals = effects.map(effect => meal(plan, effect.day))
  if meals.is_empty() { return "No other dinner is getting portions from it." }
  "That leaves {locale.list(meals)} short."
}

// As in "3", or "1 of 3" if it's short.
pub fn share_of(transfer: Transfer) -> Text {
  if transfer.shortage is none {
    "{transfer.served}"
  } else {
    "{transfer.served} of {transfer.wanted}"
  }
}

// Whether `from` is one of the seven nights before `to`, so that its weekday is enough to name it.
fn is_in_week_before(from: Day, to: Day) -> Bool { from < to <= from + max_keeping_days }

// Says what a claim comes to, and why if it's short.
pub fn outcome(plan: Plan, transfer: Transfer, today: Day) -> Text {
  shortage = transfer.shortage else return "{portions(transfer.served)} set aside."
  is_near = is_in_week_before(transfer.from, transfer.to)
  source: Text = if transfer.kind == :frozen {
    "the frozen {transfer.dish_name}"
  } else if is_near {
    "{days.weekday(transfer.from)}'s {transfer.dish_name}"
  } else {
    "the {transfer.dish_name} from {days.in_full(transfer.from)}"
  }

  last_day = transfer.from + plan.pot(transfer.from).keeps
  reason: Text = match shortage {
    // A passed dinner's claims don't follow a dish, so this one may have moved again since.
    _ if transfer.to < today and transfer.to <= transfer.from =>
      "the {transfer.dish_name} wasn't cooked in time"
    :too_few => "there isn't enough of {source}"
    :too_early => "the {transfer.dish_name} won't be cooked until {days.in_full(transfer.from)}"
    :too_old if transfer.kind == :frozen => "{source} is past its use-by date"
    :too_old if is_near => "{source} only keeps until {days.weekday(last_day)}"
    :too_old => "{source} only keeps until {days.in_full(last_day)}"
    :missed => "{source} had no more for it at the time"
    :called_off => "{source} was called off"
  }

  "{portions(transfer.wanted - transfer.served)} short: {reason}."
}
