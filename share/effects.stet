// Who a change leaves short. Every preview, warning and line of news about that starts here.
part of plan

// What a change does to one dinner, in the portions that it's short by.
pub data Effect { key day: Day, was_short: Int, is_short: Int }

pub fn Effect.is_loss(self) -> Bool { @is_short > @was_short }

// The dinners on these nights that are short by a different amount, if a change turns this plan
// into `after`. If it `moved` a dinner from one night to another, that one is under its new night.
pub fn Plan.effects(self, after: Plan, nights: [Day], moved: (Day, Day)? = none) -> List<Effect> {
  nights
    .map(day => {
      old_day = if moved is some((from, to)) and day == to { from } else { day }
      Effect { day, was_short: @short_by(old_day), is_short: after.short_by(day) }
    })
    .filter(effect => effect.was_short != effect.is_short)
}

// The nights that a change to this day's portions can affect.
pub fn in_reach(kind: Kind, day: Day) -> List<Day> { days.run(day + 1, kind.reach) }

// The nights that have a dinner, from `first` on, for a change that can affect any of them.
pub fn Plan.nights_from(self, first: Day) -> List<Day> {
  @dinners.keys().filter(day => day >= first).sorted()
}

// A dinner that someone is warned will be shorter, and all that it's then short by.
pub data Loss { day: Day, short_by: Int }

pub fn losses_in(effects: [Effect]) -> List<Loss> {
  effects
    .filter(effect => effect.is_loss())
    .map(effect => Loss { day: effect.day, short_by: effect.is_short })
}

pub fn warning_of(losses: [Loss]) -> Text {
  if losses.is_empty() { return "No dinner will lose a portion." }
  losses.map(loss => Text("{days.in_full(loss.day)} will be {loss.short_by} short.")).join(" ")
}
