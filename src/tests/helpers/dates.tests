// The dates that tests write.
import time { Date }

// A date in March 2026.
pub fn march(day: Int) -> Date {
  Date.read("2026-03-{day.zero_pad(2)}") else panic("the tests' dates are valid")
}

pub fn june_first() -> Date {
  Date.read("2026-06-01") else panic("the tests' dates are valid")
}

pub fn on_day(day: Int) -> Date { Date.from_day_number(day) }
