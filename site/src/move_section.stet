// Moving a cook's own dinner to another night.
import calls { Seen }
import icons { Icon }
import time
import widgets/dialog
import widgets/toasts
import ../../share/days { Day }
import ../../share/move { Move }
import ../../share/plan { max_days_ahead, warning_of }
import ../../src/moves
import ../../src/weeks { Week }
import ./night_card { may, open_night }

// The nights this close to the dinner's own have buttons.
const nearby_days = 7

pub view MoveSection(week: Week, day: Day) {
  // This stays open if the night stops being theirs meanwhile, so that the server can say why.
  var is_choosing = false

  fn toggle() {
    if not @is_choosing and week.plan.move_refusal(day) is some(reason) {
      fail calls.invalid(reason)
    }

    @is_choosing = not @is_choosing
  }

  if not (@is_choosing or may(week, :move, day)) { return }
  <div class="move">
    <button aria-expanded={@is_choosing} on.click={toggle()}>
      <Icon name={icons.calendar_arrow_down}/>"Move to another night"
    </button>
    if @is_choosing { <NightPicker week={week} day={day}/> }
  </div>
}

view NightPicker(week: Week, day: Day) {
  live last_day = week.today + max_days_ahead

  // These stay as they were first shown. Otherwise a night that someone else took would shift the
  // buttons under a finger, and take its question away with no reason given.
  var free_nights = days.run(day - nearby_days, 2 * nearby_days + 1)
    .filter(night => week.today <= night <= @last_day and not week.plan.dinners.has(night))

  // So does their household, even if the week behind them becomes another's.
  var household_id = week.household_id

  fn move_to(to: time.Date) {
    (from, dish, night) = (days.date(day), week.plan.dish(day), days.in_full(to.day_number()))
    losses = await Server.moves.losses(@household_id, from, to)
    if not losses.is_empty() {
      question: Text = "Move {dish?.details.name else "your dinner"} to {night}?"
      is_sure = await dialog.confirm(question, detail: warning_of(losses), accept: "Move it")
      if not is_sure { return }
    }

    // allow(unchecked-edit): this is just what they were shown and asked, and no refresh changes it.
    await Server.moves.move(@household_id, Seen.of(Move { from, to, dish_id: dish?.id, losses }))
    toasts.show("Moved to {night}", kind: :success, duration: 2s)
    open_night(to.day_number())
  }

  if @free_nights.is_empty() {
    <p class="muted">"No night within a week of this one is free."</p>
  } else {
    <div class="nights" role="group" aria-label="Free nights nearby">
      for night in @free_nights {
        <button
          aria-label="Move to {days.in_full(night)}"
          on.click={await move_to(days.date(night))}
        >
          <span>
            <strong>
              if night == week.today { "Today" } else { {days.short_weekday(night)} }
            </strong>
            " {days.day_and_month(night)}"
          </span>
        </button>
      }
    </div>
  }
  <form data-never-store="" on.submit={await move_to(form)}>
    <label>
      "Another date"
      <input
        name="to"
        type="date"
        min="{days.date(week.today)}"
        max="{days.date(@last_day)}"
        required
      />
    </label>
    <button>"Move"</button>
  </form>
}
