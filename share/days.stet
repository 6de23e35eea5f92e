// Days are counted by number, so that "two days later" is just a sum.
import time

// Days since 1 January 1970.
pub type Day = Int

const weekday_names: [Str; 7] = [
  "Monday", "Tuesday", "Wednesday", "Thursday", "Friday", "Saturday", "Sunday",
]

pub fn date(day: Day) -> time.Date { time.Date.from_day_number(day) }

// Returns `count` days in a row.
pub fn run(first: Day, count: Size) -> List<Day> { List.filled_by(count, i => first + i) }

pub fn monday_of(day: Day) -> Day { day - (date(day).weekday() - 1) }

// As in "Monday".
pub fn weekday(day: Day) -> Text { weekday_names[date(day).weekday() - 1] }

// As in "Mon".
pub fn short_weekday(day: Day) -> Text { weekday(day).first_bytes(3) }

// As in "1 March".
pub fn day_and_month(day: Day) -> Text { "{date(day).day} {time.month_names[date(day).month - 1]}" }

// As in "Monday 1 March".
pub fn in_full(day: Day) -> Text { "{weekday(day)} {day_and_month(day)}" }

expect in_full(0) == "Thursday 1 January"
expect [3, 4, 10, 11].map(monday_of) == [-3, 4, 4, 11]
