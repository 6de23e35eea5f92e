// The phrases that several parts of the page use.
import locale
import ../../share/days { Day }
import ../../share/plan { Plan }

pub fn portions(count: Int) -> Text { count.with_noun("portion", "portions") }

// As in "Thursday's Soup".
pub fn meal(plan: Plan, day: Day) -> Text {
  "{days.weekday(day)}'s {plan.dish(day)?.details.name else "dinner"}"
}

// Says what would happen without this day's dish.
pub fn loss_of_dish(plan: Plan, day: Day) -> Text {
  meals = plan.effects(day, plan.with_dish(day, none)).map(effect => meal(plan, effect.day))
  if meals.is_empty() { return "No other dinner is getting portions from it." }
  "That leaves {locale.list(meals)} short."
}
