// What a decision about a night depends on. The page sends this back as it was shown, and the
// server refuses if any of it has changed since.
import time
import ./days { Day }
import ./dinner { Dinner }
import ./plan { Plan }
import ./pot { Portions, max_keeping_days }

// `promised` is how many of its portions each later night is getting, beginning with the next.
pub data Night { date: time.Date, dinner: Dinner?, promised: [Portions; max_keeping_days] }

pub fn Night.new(plan: Plan, day: Day) -> Night {
  claim identical(result.dinner, plan.dinners.get(day))
  claim every to in day + 1..=day + 7 { result.promised[to - day - 1] == plan.fair_share(day, to) }

  source = plan.pot(day)
  var promised: [Portions; max_keeping_days] = [0; max_keeping_days]
  for age in 1..=max_keeping_days { promised[age - 1] = source.served_at(age) }

  Night { date: days.date(day), dinner: plan.dinners.get(day), promised }
}

// If a decision is accepted, then what it removes and whom it leaves short are as they were shown.
pub proof fn same_night_has_same_stakes(shown: Plan, saved: Plan, day: Day) {
  claim if Night(shown, day) returns seen
      and Night(saved, day) returns current
      and seen == current {
    shown.dinners.get(day) == saved.dinners.get(day)
      and every to: Day { shown.fair_share(day, to) == saved.fair_share(day, to) }
  }
}
