// Moving a dish's portions into the freezer and out of it. Each view draws nothing unless there are
// some that it could move today.
import ../../share/days { Day }
import ../../share/plan { Plan }
import ../../share/pot { SomePortions }
import ../../share/removal { Removal }
import ../../src/freezer

pub view Freeze(household_id: Str, plan: Plan, day: Day, today: Day) {
  live most = plan.freezable(day, today)

  dish = plan.dish(day) else return

  <Mover
    verb="Freeze"
    what="{dish.details.name} from {days.day_and_month(day)}"
    most={@most}
    usual={@most}
    on.move={await Server.freezer.freeze(household_id, days.date(day), dish.id, value)}
  />
}

pub view PutBack(household_id: Str, plan: Plan, day: Day, today: Day) {
  dish = plan.dish(day) else return

  <Mover
    verb="Put back"
    what="{dish.details.name} from {days.day_and_month(day)}"
    most={plan.returnable(day, today)}
    on.move={await Server.freezer.put_back(household_id, days.date(day), dish.id, value)}
  />
}

// `on.ask` hears what there is to confirm.
pub view TakeOut(plan: Plan, day: Day, today: Day, on.ask: Removal) {
  dish = plan.dish(day) else return

  <Mover
    verb="Take out"
    what="{dish.details.name} from {days.day_and_month(day)}"
    most={plan.in_freezer(day, today)}
    on.move={on.ask(Removal(plan, day, value, today))}
  />
}

view Mover(verb: Str, what: Str, most: Int, usual: Int = 1, on.move: SomePortions) {
  var chosen: Int? = none

  // Someone else may have taken some since the number was chosen.
  live count = min(@chosen else usual, most)

  fn move() {
    await on.move(SomePortions.of(@count) else return)
    @chosen = none
  }

  if most == 0 { return }
  <div class="mover">
    <select aria-label="{verb} how many of {what}" value={@count} on.change={@chosen = value}>
      for number in 1..=most { <option value="{number}">"{number}"</option> }
    </select>
    <button class="small" aria-label="{verb} {what}" on.click={await move()}>{verb}</button>
  </div>
}
