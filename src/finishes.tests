// Disputes in which some tasks have real finishes, with answers that were worked out by hand.
import time { Date }
import ../charges { assess }
import ./calendar { last_day }
import ./dispute { Delay, Dispute, Task }
import ./samples {
  assess_promptly, cabling_and_changeover, cabling_and_testing, march, on_day, without_access,
}
import ./settlement { Amount }

// The planned finish and the delayed one.
fn finishes(facts: Dispute) -> (Date, Date) {
  live = assess(facts).milestones[0]
  (live.planned_finish, live.delayed_finish)
}

// The extension, the refund and the site costs.
fn figures(facts: Dispute) -> (Int, Amount, Amount) {
  after = assess(facts).milestones[0].after
  (after.extension_days, after.refund, after.site_costs_owed)
}

test "a task that was finished early brings the planned finish forward" {
  facts = without_access(cabling_and_testing(cabling: march(8)), "testing", march(12), march(16))
  expect finishes(facts) == (march(13), march(18))
  expect figures(facts) == (2, 14_000, 1000)
}

test "a delay from the day that a task was finished stops no work on it" {
  facts =
    without_access(cabling_and_testing(cabling: march(8)), "cabling", march(8), on_day(last_day))
  expect finishes(facts) == (march(13), march(13))
  expect assess_promptly(facts).delays[0].effect == :stopped_no_work
}

test "a delay that never ends costs only the days up to its task's real finish" {
  facts =
    without_access(cabling_and_testing(cabling: march(13)), "cabling", march(4), on_day(last_day))
  expect assess_promptly(facts).milestones[0].delayed_finish == march(18)
  expect figures(facts) == (2, 14_000, 1000)
}

test "a delay earns nothing for a closure that was really caught" {
  var facts = without_access(cabling_and_changeover(), "cabling", march(4), march(6))
  facts.closures.truncate(1)
  expect assess(facts) fails :too_few_closures("changeover", "main")

  dates: List<(Date?, Date?)> = [(march(13), none), (none, march(15)), (march(15), march(15))]
  (cabling, changeover) = each(dates)
  facts.tasks[0].finished = cabling
  facts.tasks[1].finished = changeover
  expect finishes(facts) == (march(15), march(15))
  expect figures(facts) == (0, 14_000, 0)
  expect assess(facts).delays[0].effect == :absorbed
}

test "a task ends on its real finish even if its work could never fit" {
  var facts = cabling_and_changeover(cabling: march(13), changeover: march(15))
  at = each(0, 1)
  facts.tasks[at].days = each(40, Int.max_value())
  facts.tasks[at].unbroken = each(false, true)
  expect finishes(facts) == (march(15), march(15))
}

test "a delay stops work that can't all fit, unless that's waiting for a longer closure" {
  var facts = without_access(
    cabling_and_changeover(changeover: march(15)),
    "changeover",
    march(14),
    march(14),
  )
  facts.tasks[1].days = 9
  expect assess(facts).delays[0].effect == :stopped_no_work
  facts.tasks[1].unbroken = false
  expect assess(facts).delays[0].effect == :absorbed
}

test "a later task's real finish doesn't excuse one that has none from being done" {
  facts =
    without_access(cabling_and_testing(testing: march(16)), "cabling", march(4), on_day(last_day))
  expect assess_promptly(facts) fails :ends_too_late("cabling")
}
