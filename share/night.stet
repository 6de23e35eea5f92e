// What a decision about a night depends on. The page sends this back as it was shown, and the
// server refuses if any of it has changed since.
import time
import ./days { Day }
import ./plan { Plan }

// `promised` is how many of its portions later dinners are getting.
pub data Night { date: time.Date, cook_id: Text?, dish_id: Text?, promised: Int }

pub fn Night.new(plan: Plan, day: Day) -> Night {
  Night {
    date: days.date(day),
    cook_id: plan.dinners.get(day)?.cook_id,
    dish_id: plan.dish(day)?.id,
    promised: plan.transfers_from(day).sum(transfer => transfer.served),
  }
}

// If a decision is accepted, then what it removes and whom it leaves short are as they were shown.
pub proof fn same_night_has_same_stakes(shown: Plan, saved: Plan, date: time.Date) {
  spec day = date.day_number()

  claim if Night(shown, day) == Night(saved, day) {
    shown.dinners.get(day) == saved.dinners.get(day)
      and every to: Day { shown.fair_share(day, to) == saved.fair_share(day, to) }
  }
}
