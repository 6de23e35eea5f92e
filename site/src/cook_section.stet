// Who cooks on a night, and the ways to change that.
import avatar { Avatar }
import calls
import icons { Icon }
import widgets/dialog
import widgets/menus
import ../../share/days { Day }
import ../../share/night { Night }
import ../../src/nights
import ../../src/weeks { Week }
import ./night_card { cook_name, may }
import ./wording

pub view CookSection(week: Week, day: Day) {
  live night = Night(week.plan, day)
  live decision = calls.deciding_on(@night)

  fn free() {
    if week.plan.call_off_refusal(day) is some(reason) { fail calls.invalid(reason) }

    // The week may be another household's by the time that they answer.
    household_id = week.household_id
    detail = "Its dish and its claims will be removed. {wording.loss_of_dish(week.plan, day)}"
    if await dialog.confirm(
      "Free {days.weekday(day)} night?",
      detail: detail,
      accept: "Free it",
      is_destructive: true,
    ) {
      await Server.nights.free(household_id, @decision.seen)
    }
  }

  <div class="row">
    if cook_name(week, day) is some(name) {
      <Avatar name={name}/>
      <p>
        <strong>{name}</strong> if day < week.today { " cooked" } else { " is cooking" }
      </p>
    } else if may(week, :volunteer, day) {
      <button
        class="primary"
        on.click={await Server.nights.volunteer(week.household_id, days.date(day))}
      >
        <Icon name={icons.chef_hat}/>"I'll cook"
      </button>
    } else if day < week.today {
      <p class="muted">"This night has passed, and nobody cooked."</p>
    } else {
      <p class="muted">"You can only plan up to a year ahead."</p>
    }
    if may(week, :assign, day) and (week.people.size > 1 or @night.dinner is not none) {
      <menus.Menu class="ghost end">
        view label() {
          if @night.dinner is none { "Choose a cook" } else { "Change cook" }
          <Icon name={icons.chevron_down}/>
        }
        for person in week.people if person.id != @night.dinner?.cook_id {
          <menus.MenuItem
            on.click={await Server.nights.assign(week.household_id, @decision.seen, person.id)}
          >
            "Give it to {person.name}"
          </menus.MenuItem>
        }
        if may(week, :free, day) {
          <menus.MenuItem on.click={await free()}>"Free this night"</menus.MenuItem>
        }
      </menus.Menu>
    }
  </div>
}
