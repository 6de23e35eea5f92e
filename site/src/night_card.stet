// One night's row in the week.
import avatar { Avatar }
import router
import ../../share/days { Day }
import ../../src/access { NightAction }
import ../../src/weeks { Week }
import ./portion_dots { PortionDots }

pub fn open_night(day: Day) { router.step("/?night={days.date(day)}") }

pub fn may(week: Week, action: NightAction, day: Day) -> Bool {
  week.allowed.get(day)?.has(action) else false
}

pub fn cook_name(week: Week, day: Day) -> Text? {
  week.cook_names.get((try week.plan.dinners.get(day)).cook_id)
}

pub view NightCard(week: Week, day: Day, is_open: Bool) {
  live date = days.date(day)
  live pot = week.plan.pot(day)
  live frozen = week.plan.batch(day).frozen
  live short_by = week.plan.short_by(day)

  <button
    class="plain night weekday-{@date.weekday()}"
    class.free={not week.plan.dinners.has(day)}
    class.today={day == week.today}
    class.faded={day < week.today or days.monday_of(day) != week.monday}
    class.short={@short_by > 0}
    data-date="{@date}"
    aria-haspopup="dialog"
    aria-expanded={is_open}
    on.click={open_night(day)}
  >
    <span class="date">
      <small>
        if day == week.today { "Today" } else { {days.short_weekday(day)} }
      </small>
      " {@date.day} "
    </span>
    <span class="meal">
      if day < week.monday { <span class="other-week">"The week before"</span> }
      if day >= week.monday + 7 { <span class="other-week">"The week after"</span> }
      if cook_name(week, day) is some(name) {
        dish = week.plan.dish(day)
        <span class="dish" class.undecided={dish is none}>
          {dish?.details.name else "No dish yet"}
        </span>
        <span class="cook">
          <Avatar name={name} class="face"/>
          <span class="name">{name}</span>
          if @short_by > 0 { <span class="badge danger">"{@short_by} short"</span> }
        </span>
      } else {
        <span class="dish undecided">
          if day < week.today { "Nobody cooked" } else { "Nobody's cooking" }
        </span>
        if may(week, :volunteer, day) { <span class="invite">"Take this night"</span> }
      }
    </span>
    if @pot.spare + @frozen > 0 {
      last_day = day + @pot.keeps
      <span class="spare">
        <PortionDots pot={@pot} frozen={@frozen}/>
        if @pot.spare > 0 {
          kind = if @frozen > 0 { "fresh" } else { "spare" }
          <small>
            "{@pot.spare} {kind}, use by {days.short_weekday(last_day)} {days.date(last_day).day}"
          </small>
        }
        if @frozen > 0 { <small class="frozen">"{@frozen} frozen"</small> }
      </span>
    }
  </button>
}
