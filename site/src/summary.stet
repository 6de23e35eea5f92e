// What a week comes to: the meals that are left short, and the portions that nobody will eat. It
// counts just what's drawn, which includes portions that cross into this week or out of it.
import icons { Icon }
import ../../share/days { Day }
import ../../share/dinner { Kind }
import ../../share/plan { use_by }
import ../../src/weeks { Week }
import ./diagram { Diagram }
import ./freezer_buttons { Freeze }
import ./night_card { cook_name, may, open_night }
import ./wording

fn short_days(week: Week, diagram: Diagram) -> List<Day> {
  diagram.rows.filter(day => day >= week.monday and week.plan.short_by(day) > 0)
}

pub view Totals(week: Week, diagram: Diagram) {
  live passed_on = diagram.streams.sum(stream => stream.transfers.sum(transfer => transfer.served))
  live unclaimed =
    diagram.streams.sum(stream => stream.unclaimed) + diagram.expiring.sum(batch => batch.unclaimed)
  live short_count = short_days(week, diagram).size

  <dl class="totals">
    <div><dt>"Portions passed on"</dt><dd>"{@passed_on}"</dd></div>
    <div><dt>"Nobody will eat"</dt><dd class.waste={@unclaimed > 0}>"{@unclaimed}"</dd></div>
    <div><dt>"Meals left short"</dt><dd class.short={@short_count > 0}>"{@short_count}"</dd></div>
  </dl>
}

pub view ShortMeals(week: Week, diagram: Diagram) {
  live short = short_days(week, diagram)

  if @short.is_empty() { return }
  <section class="panel short-meals">
    <h2><Icon name={icons.triangle_alert} class="short"/>"Left short"</h2>
    <ul>
      for day in @short {
        <li>
          <p>
            <button class="link" on.click={open_night(day)}>{wording.meal(week.plan, day)}</button>
            <span class="muted">" · {cook_name(week, day) else ""}"</span>
          </p>
          for i, transfer in week.plan.all_transfers_to(day)
              if transfer.shortage is not none
              key i {
            <p class="muted">{wording.outcome(week.plan, transfer, week.today)}</p>
          }
        </li>
      }
    </ul>
  </section>
}

pub view Uneaten(week: Week, diagram: Diagram) {
  live streams = diagram.streams.filter(stream => stream.unclaimed > 0)
  live has_frozen =
    diagram.rows.any(day => diagram.is_freezer(day) or week.plan.batch(day).frozen > 0)

  <section class="panel uneaten">
    <h2><Icon name={icons.trash_2} class="waste"/>"Nobody will eat"</h2>
    if not (@streams.is_empty() and diagram.expiring.is_empty()) {
      <ul>
        for stream in @streams {
          <UneatenDish
            week={week}
            from={stream.from}
            count={stream.unclaimed}
            last_day={stream.last_day}
          >
            {wording.meal(week.plan, stream.from)}
          </UneatenDish>
        }
        for batch in diagram.expiring {
          <UneatenDish
            week={week}
            from={batch.from}
            count={batch.unclaimed}
            last_day={use_by(batch.from)}
            kind={:frozen}
          >
            "the frozen {week.plan.dish(batch.from)?.details.name else ""} from {days.day_and_month(batch.from)}"
          </UneatenDish>
        }
      </ul>
    } else if @has_frozen {
      <p class="muted">"Nothing! Every spare portion has a dinner to go to, or was frozen."</p>
    } else if diagram.streams.is_empty() {
      <p class="muted">
        "Nothing yet. When a dish leaves spare portions, they're listed here until a later cook claims them."
      </p>
    } else {
      <p class="muted">"Nothing! Every spare portion has a dinner to go to."</p>
    }
  </section>
}

// `children` names the dish.
view UneatenDish(
  week: Week,
  from: Day,
  count: Int,
  last_day: Day,
  children: view(),
  kind: Kind = :fresh,
) {
  // The nights on which this user could still use them.
  live chances = days.run(week.monday, 7).filter(day => {
    from < day <= last_day and (may(week, :cook, day) or may(week, :volunteer, day))
  })

  live may_freeze = kind == :fresh and week.plan.freezable(from, week.today) > 0

  <li>
    <p><strong>{wording.portions(count)}</strong> " of " children()</p>
    <p class="muted">
      if last_day < week.today { "Went off after " } else { "Good until " }
      {days.in_full(last_day)}
    </p>
    if @may_freeze or not @chances.is_empty() {
      <div class="row chances">
        for day in @chances {
          <button class="small" on.click={open_night(day)}>
            "Use on {days.short_weekday(day)}"
          </button>
        }
        if @may_freeze {
          <Freeze household_id={week.household_id} plan={week.plan} day={from} today={week.today}/>
        }
      </div>
    }
  </li>
}
