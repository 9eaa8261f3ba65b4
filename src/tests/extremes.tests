// Dates that are before the work or at the ends of the calendar, and amounts that are too large.
import charges { Amount, Closure, Delay, Dispute, Milestone, Money, Task, assess }
import time { Date }
import ./helpers/answers { assess_promptly, figures }
import ./helpers/dates { date }
import ./helpers/samples { junction, missed_weekend }

test "a promised date before the first day of work is answered" {
  var facts = missed_weekend()
  facts.milestones[0].due = date("03-01")
  expect figures(facts) == (14, date("03-15"), 2000, 7000)
}

test "a delay and a closure before the first day of work are answered" {
  var facts = missed_weekend()
  (from, to) = (date("2025-03-14"), date("2025-03-15"))
  facts.closures.push(Closure { track: "main", from, to })
  facts.delays.push(Delay { id: "flood", tasks: ["cabling"], from, to, cause: :neutral })
  expect figures(facts) == (14, date("03-29"), 16_000, 7000)
}

test "work can't end after the last date" {
  var facts = junction()
  facts.tasks[4].not_before = date("9999-12-28")
  expect assess(facts) fails :ends_too_late("records")
}

test "a delay can fall on the first date, or push a finish to the last" {
  (start, finish) = each(("0000-01-01", "0000-01-02"), ("9999-12-30", "9999-12-31"))
  day = date(start)
  found = assess(Dispute {
    start: day,
    shared_fault: :no_relief,
    tasks: [Task { id: "wiring", days: 1 }],
    milestones: [
      Milestone { id: "wired", tasks: ["wiring"], due: day, daily_charge: 5, deducted: 5 },
    ],
    delays: [Delay { id: "locked out", tasks: ["wiring"], from: day, to: day, cause: :client }],
  })

  expect (found.milestones[0].after.revised_due, found.total_refund) == (date(finish), 5)
}

// A delay with no end, from this date, to each of a chain of 100 one-day tasks.
fn stopped_for_good(from: Date) -> Dispute {
  start = date("01-01")
  ids = List.filled_by(100, index => "task {index}")
  Dispute {
    start,
    shared_fault: :no_relief,
    tasks: List.filled_by(100, at => Task { id: ids[at], days: 1, after: ids[..at].last_items(1) }),
    milestones: [Milestone { id: "done", tasks: ids, due: start, daily_charge: 5, deducted: 5 }],
    delays: [Delay { id: "ongoing", tasks: ids, from, to: date("9999-12-31"), cause: :client }],
  }
}

test "a delay that stops work and never ends is refused at once, naming the task that it stops" {
  expect assess_promptly(stopped_for_good(date("01-03"))) fails :ends_too_late("task 2")
}

test "a delay that never ends, but comes after the work, is answered at once" {
  expect assess_promptly(stopped_for_good(date("2027-01-01"))).delays[0].effect == :stopped_no_work
}

test "a charge or a total that's too large to hold is refused" {
  huge: Amount = Money.units(Int.max_value())
  var facts = junction()
  for edit milestone in facts.milestones { milestone.deducted = huge }
  expect assess(facts) fails :amount_too_large("handover")
  facts.milestones[0].daily_charge = huge
  expect assess(facts) fails :amount_too_large("signals-live")
}
