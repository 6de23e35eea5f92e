// The first screen, which shows one week.
import drafts
import icons { Icon }
import router
import time
import widgets/toasts
import ../../share/days { Day }
import ../../share/dinner { Details }
import ../../src/nights
import ../../src/weeks { Week }
import ./board { Board }
import ./diagram { Diagram }
import ./layout { Shell }
import ./news_panel { NewsPanel }
import ./night_card { may }
import ./night_sheet { NightSheet }
import ./set_up { SetUp }
import ./short_alerts { ShortAlerts }
import ./summary { ShortMeals, Totals, Uneaten }

// `night` is the one that's open. Without one, `week` is any date in the week to show.
view WeekScreen(week: time.Date? = none, night: time.Date? = none) at "/" in Shell {
  live found = await Server.weeks.around(if night is none { week } else { night })

  if @found is some(shown) {
    <WeekPage week={shown} open_day={night?.day_number()}/>
  } else {
    <SetUp/>
  }
}

view WeekPage(week: Week, open_day: Day?) {
  // What's typed in a night's form. The week is drawn as if it were saved, while that form is open.
  var typed: (Day, Details)? = none
  live preview = if @typed is some((day, details)) and open_day == day {
    as_if_saved(week, day, details)
  } else {
    none
  }

  live shown = @preview else week
  live diagram = Diagram(@shown.plan, week.monday)

  <title>{title_of(week)}</title>
  <main class="flow">
    <WeekHeader week={week} is_preview={@preview is not none}/>
    if week.people.size == 1 {
      <p class="alert">
        <span>
          "It's just you so far. "
          <a href="/household">"Invite your housemates"</a>
          ", or pick a night to get started."
        </span>
      </p>
    }
    <ShortAlerts/>
    <div class="week">
      <Totals week={@shown} diagram={@diagram}/>
      <div class="drawing"><Board week={@shown} diagram={@diagram} open_day={open_day}/></div>
      <aside class="stack">
        <ShortMeals week={@shown} diagram={@diagram}/>
        <Uneaten week={@shown} diagram={@diagram}/>
        <drafts.UnsavedDrafts/>
        <NewsPanel/>
      </aside>
    </div>
  </main>
  if open_day is some(day) {
    <NightSheet
      key={day}
      week={week}
      preview={@preview}
      day={day}
      on.preview={@typed = value.map(details => (day, details))}
      on.close={router.step(week_link(week.monday))}
    />
  }
}

// Returns none if the server would refuse that edit.
fn as_if_saved(week: Week, day: Day, details: Details) -> Week? {
  if not may(week, :correct, day) or week.plan.dish(day) is none { return none }
  if week.plan.edit_refusal(day, details, week.today) is not none { return none }
  Week { ..week, plan: week.plan.with_details(day, details, week.today) }
}

view WeekHeader(week: Week, is_preview: Bool) {
  live is_this_week = week.monday == days.monday_of(week.today)

  fn repeat_cooks() {
    filled = await Server.nights.repeat_cooks(week.household_id, days.date(week.monday))
    toasts.show("Filled {filled.with_noun("night", "nights")}")
  }

  <header>
    <hgroup>
      <h1 class="row">
        {title_of(week)}
        if is_preview { <span class="badge warning">"Preview, not saved yet"</span> }
      </h1>
      <p>
        "{days.day_and_month(week.monday)} to {days.day_and_month(week.monday + 6)} {days.date(week.monday + 6).year}"
      </p>
    </hgroup>
    <div class="row">
      if week.may_repeat_cooks {
        <button on.click={await repeat_cooks()}>
          <Icon name={icons.repeat}/>"Same cooks as the week before"
        </button>
      }
      if not @is_this_week { <a class="button" href="/">"Today"</a> }
      <a class="button icon" href={week_link(week.monday - 7)} aria-label="Earlier week">
        <Icon name={icons.chevron_left}/>
      </a>
      <a class="button icon" href={week_link(week.monday + 7)} aria-label="Later week">
        <Icon name={icons.chevron_right}/>
      </a>
    </div>
  </header>
}

fn week_link(monday: Day) -> Href { "/?week={days.date(monday)}" }

fn title_of(week: Week) -> Text {
  match week.monday - days.monday_of(week.today) {
    -7 => "Last week"
    0 => "This week"
    7 => "Next week"
    else => "Week of {days.day_and_month(week.monday)}"
  }
}
