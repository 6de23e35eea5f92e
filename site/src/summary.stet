// What a week comes to: the meals that are left short, and the portions that nobody will eat. It
// counts just what's drawn, which includes portions that cross into this week or out of it.
import icons { Icon }
import ../../share/days { Day }
import ../../src/weeks { Week }
import ./diagram { Diagram, Stream }
import ./freezer_buttons { Freeze }
import ./night_card { cook_name, may, open_night }
import ./wording

fn short_days(week: Week, diagram: Diagram) -> List<Day> {
  diagram.rows.filter(day => day >= week.monday and week.plan.short_by(day) > 0)
}

pub view Totals(week: Week, diagram: Diagram) {
  live passed_on = diagram.streams.sum(stream => stream.transfers.sum(transfer => transfer.served))
  live unclaimed = diagram.streams.sum(stream => stream.unclaimed)
  live short_count = short_days(week, diagram).size

  <dl class="totals">
    <div><dt>"Portions passed on"</dt><dd>"{@passed_on}"</dd></div>
    <div><dt>"Nobody will eat"</dt><dd class.waste={@unclaimed > 0}>"{@unclaimed}"</dd></div>
    <div><dt>"Meals left short"</dt><dd class.short={@short_count > 0}>"{@short_count}"</dd></div>
  </dl>
}

pub view ShortMeals(week: Week, diagram: Diagram) {
  live short = short_days(week, diagram)

  if @short.is_empty() { return }
  <section class="panel short-meals">
    <h2><Icon name={icons.triangle_alert} class="short"/>"Left short"</h2>
    <ul>
      for day in @short {
        <li>
          <p>
            <button class="link" on.click={open_night(day)}>{wording.meal(week.plan, day)}</button>
            <span class="muted">" · {cook_name(week, day) else ""}"</span>
          </p>
          for transfer in week.plan.transfers_to(day) + week.plan.frozen_transfers_to(day)
              if transfer.shortage is not none
              key (transfer.is_frozen, transfer.from) {
            <p class="muted">{wording.outcome(week.plan, transfer)}</p>
          }
        </li>
      }
    </ul>
  </section>
}

pub view Uneaten(week: Week, diagram: Diagram) {
  live streams = diagram.streams.filter(stream => stream.unclaimed > 0)

  <section class="panel uneaten">
    <h2><Icon name={icons.trash_2} class="waste"/>"Nobody will eat"</h2>
    if diagram.streams.is_empty() {
      <p class="muted">
        "Nothing yet. When a dish leaves spare portions, they're listed here until a later cook claims them."
      </p>
    } else if @streams.is_empty() {
      <p class="muted">"Nothing! Every spare portion has a dinner to go to."</p>
    } else {
      <ul>
        for stream in @streams { <UneatenDish week={week} stream={stream}/> }
      </ul>
    }
  </section>
}

view UneatenDish(week: Week, stream: Stream) {
  // The nights on which this user could still use them.
  live chances = days.run(week.monday, 7).filter(day => {
    stream.from < day <= stream.last_day and (may(week, :cook, day) or may(week, :volunteer, day))
  })

  <li>
    <p>
      <strong>{wording.portions(stream.unclaimed)}</strong>
      " of {wording.meal(week.plan, stream.from)}"
    </p>
    <p class="muted">
      if stream.last_day < week.today { "Went off after " } else { "Good until " }
      {days.in_full(stream.last_day)}
    </p>
    if not @chances.is_empty() or week.plan.freezable(stream.from, week.today) > 0 {
      <div class="row chances">
        for day in @chances {
          <button class="small" on.click={open_night(day)}>
            "Use on {days.short_weekday(day)}"
          </button>
        }
        <Freeze plan={week.plan} day={stream.from} today={week.today}/>
      </div>
    }
  </li>
}
