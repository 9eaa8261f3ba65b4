// The dates that tests write.
import time { Date }

// Reads a date such as "9999-12-31". One with no year, such as "03-02", is in 2026.
pub fn date(text: Str) -> Date {
  year = if text.size == 5 { "2026-" } else { "" }
  Date.read("{year}{text}") else panic("the tests' dates are valid")
}

// The date with this day number. Random disputes start on day 0.
pub fn on_day(day: Int) -> Date { Date.from_day_number(day) }
