// The buttons that freeze a dish's portions, put them back and take them out. Each view draws
// nothing unless that can be done to some today.
import ../../share/days { Day }
import ../../share/plan { Plan }
import ../../share/pot { SomePortions }
import ../../share/taking_out { TakingOut }
import ../../src/freezer

pub view Freeze(household_id: Str, plan: Plan, day: Day, today: Day) {
  live most = plan.freezable(day, today)

  dish = plan.dish(day) else return

  <PortionsButton
    verb="Freeze"
    what="{dish.details.name} from {days.day_and_month(day)}"
    most={@most}
    usual={@most}
    on.press={await Server.freezer.freeze(household_id, days.date(day), dish.id, value)}
  />
}

pub view PutBack(household_id: Str, plan: Plan, day: Day, today: Day) {
  dish = plan.dish(day) else return

  <PortionsButton
    verb="Put back"
    what="{dish.details.name} from {days.day_and_month(day)}"
    most={plan.returnable(day, today)}
    on.press={await Server.freezer.put_back(household_id, days.date(day), dish.id, value)}
  />
}

// `on.ask` hears what there is to confirm.
pub view TakeOut(plan: Plan, day: Day, today: Day, on.ask: TakingOut) {
  dish = plan.dish(day) else return

  <PortionsButton
    verb="Take out"
    what="{dish.details.name} from {days.day_and_month(day)}"
    most={plan.in_freezer(day, today)}
    on.press={on.ask(TakingOut(plan, day, value, today))}
  />
}

view PortionsButton(verb: Str, what: Str, most: Int, usual: Int = 1, on.press: SomePortions) {
  var chosen: Int? = none

  // Someone else may have taken some since the number was chosen.
  live count = min(@chosen else usual, most)

  fn press() {
    await on.press(SomePortions.of(@count) else return)
    @chosen = none
  }

  if most == 0 { return }
  <div class="portions-button">
    <select aria-label="{verb} how many of {what}" value={@count} on.change={@chosen = value}>
      for number in 1..=most { <option value="{number}">"{number}"</option> }
    </select>
    <button class="small" aria-label="{verb} {what}" on.click={await press()}>{verb}</button>
  </div>
}
