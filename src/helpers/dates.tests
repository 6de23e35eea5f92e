// The days that scenes name.
import time

// A scene starts on Monday 1 March 2027, at 09:00 UTC.
pub fn march(number: time.Day) -> time.Date { time.Date { year: 2027, month: 3, day: number } }

pub fn may_day(number: time.Day) -> time.Date { time.Date { year: 2027, month: 5, day: number } }

pub const monday = march(1)
pub const tuesday = march(2)
pub const wednesday = march(3)
pub const thursday = march(4)
pub const friday = march(5)
pub const saturday = march(6)
pub const sunday = march(7)
