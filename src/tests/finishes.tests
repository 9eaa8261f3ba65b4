// What a task's real finish does, to it and to the tasks before it.
import charges { Delay, Dispute, Milestone, Task, assess }
import time { Date }
import ../calendar { last_day }
import ./helpers/answers { assess_promptly, figures, finishes, outcomes, periods }
import ./helpers/dates { date, on_day }
import ./helpers/drawn { random_dispute, with_real_finishes }
import ./helpers/samples {
  cabling_and_changeover, cabling_and_testing, missed_weekend, unpriced, without_access,
}

fn arose_on(facts: Dispute) -> List<Date> {
  assess(facts).milestones[0].periods.map(period => period.arose_on)
}

test "a task that was finished early brings the planned finish forward" {
  facts = without_access(cabling_and_testing(cabling: date("03-08")), "testing", "03-12", "03-16")
  expect finishes(facts) == (date("03-13"), date("03-18"))
  expect figures(facts) == (2, date("03-18"), 14_000, 1000)
}

test "a delay from the day that a task was finished stops no work on it" {
  facts =
    without_access(cabling_and_testing(cabling: date("03-08")), "cabling", "03-08", "9999-12-31")
  expect finishes(facts) == (date("03-13"), date("03-13"))
  expect assess_promptly(facts).delays[0].effect == :stopped_no_work
}

test "a delay that never ends costs only the days up to its task's real finish" {
  facts =
    without_access(cabling_and_testing(cabling: date("03-13")), "cabling", "03-04", "9999-12-31")
  expect assess_promptly(facts).milestones[0].delayed_finish == date("03-18")
  expect figures(facts) == (2, date("03-18"), 14_000, 1000)
}

test "a delay earns nothing for a closure that was really caught" {
  var facts = missed_weekend(deducted: 14_000)
  facts.closures.truncate(1)
  expect assess(facts) fails :too_few_closures("changeover", "main")

  dates: List<(Date?, Date?)> = [
    (date("03-13"), none),
    (none, date("03-15")),
    (date("03-15"), date("03-15")),
  ]
  (cabling, changeover) = each(dates)
  facts.tasks[0].finished = cabling
  facts.tasks[1].finished = changeover
  expect finishes(facts) == (date("03-15"), date("03-15"))
  expect figures(facts) == (0, date("03-15"), 14_000, 0)
  expect assess(facts).delays[0].effect == :absorbed
}

test "a task ends on its real finish even if its work could never fit" {
  var facts = cabling_and_changeover(cabling: date("03-13"), changeover: date("03-15"))
  at = each(0, 1)
  facts.tasks[at].days = each(40, Int.max_value())
  facts.tasks[at].unbroken = each(false, true)
  expect finishes(facts) == (date("03-15"), date("03-15"))
}

test "a delay stops work that can't all fit, unless that's waiting for a longer closure" {
  var facts = without_access(
    cabling_and_changeover(changeover: date("03-15")),
    "changeover",
    "03-14",
    "03-14",
  )
  facts.tasks[1].days = 9
  expect assess(facts).delays[0].effect == :stopped_no_work
  facts.tasks[1].unbroken = false
  expect assess(facts).delays[0].effect == :absorbed
}

test "a later task's real finish excuses one that's stopped for ever, but an earlier one's doesn't" {
  facts =
    without_access(cabling_and_testing(testing: date("03-16")), "cabling", "03-04", "9999-12-31")
  expect assess_promptly(facts).milestones[0].delayed_finish == date("03-16")

  stuck =
    without_access(cabling_and_testing(cabling: date("03-11")), "testing", "03-04", "9999-12-31")
  expect assess_promptly(stuck) fails :ends_too_late("testing")
}

test "work that ran slow and was then stopped earns the days that it was stopped" {
  facts = without_access(cabling_and_testing(cabling: date("03-25")), "cabling", "03-16", "03-24")
  expect finishes(facts) == (date("03-16"), date("03-30"))
  expect periods(facts) == ["17-21 contractor [] [cabling]", "22-30 client [no-access] []"]
  expect arose_on(facts) == [date("03-11"), date("03-16")]
  expect figures(facts) == (9, date("03-25"), 9000, 4500)
  expect assess(facts).delays.map(delay => delay.id) == ["no-access"]
}

test "time that was made up earns nothing, and the earliest delays keep the rest" {
  var facts =
    without_access(cabling_and_testing(date("03-13"), date("03-21")), "cabling", "03-04", "03-09")
  expect periods(facts) == ["17-18 client [no-access] []", "19-21 contractor [] [testing]"]
  expect figures(facts) == (2, date("03-18"), 11_000, 1000)

  (from, to) = (date("03-03"), date("03-03"))
  facts.delays.push(Delay { id: "staff-short", tasks: ["cabling"], from, to, cause: :contractor })
  expect periods(facts)[..2] == ["17-17 contractor [staff-short] []", "18-18 client [no-access] []"]
  expect figures(facts) == (1, date("03-17"), 10_000, 500)
}

fn with_relay_room(finished: Date?) -> Dispute {
  var facts = cabling_and_testing(cabling: date("03-15"))
  facts.tasks[1].after.push("relay-room")
  facts.tasks.push(Task { id: "relay-room", days: 10, finished })
  facts
}

test "an overrun shares the fault with a client's delay to another task on the same days" {
  together = without_access(with_relay_room(none), "relay-room", "03-11", "03-14")
  expect periods(together) == ["17-20 both [no-access] [cabling]"]
  expect figures(together) == (4, date("03-20"), 14_000, 0)

  sooner = without_access(with_relay_room(none), "relay-room", "03-04", "03-07")
  expect periods(sooner) == ["17-20 client [no-access] []"]
  expect figures(sooner) == (4, date("03-20"), 14_000, 2000)
}

test "overruns are named in the dispute's order" {
  var facts = with_relay_room(date("03-15"))
  expect periods(facts) == ["17-20 contractor [] [cabling, relay-room]"]
  facts.tasks.reverse()
  expect periods(facts) == ["17-20 contractor [] [relay-room, cabling]"]
}

test "a missed closure goes to the delay or the overrun that put it out of reach" {
  var facts = without_access(
    cabling_and_changeover(date("03-20"), date("03-29")),
    "cabling",
    "03-04",
    "03-06",
  )
  expect periods(facts) == ["16-16 client [no-access] []", "17-29 client [no-access] []"]
  expect figures(facts) == (14, date("03-29"), 14_000, 7000)

  facts.delays[0].to = date("03-05")
  expect assess(facts).delays[0].effect == :absorbed
  expect periods(facts) == ["16-16 contractor [] [cabling]", "17-29 contractor [] [cabling]"]
  expect arose_on(facts) == [date("03-13"), date("03-13")]
  expect figures(facts) == (0, date("03-15"), 0, 0)
}

test "an overrun restarts unbroken work, and a listed delay on that day excuses it" {
  facts = cabling_and_changeover(changeover: date("03-29"))
  expect periods(facts) == ["16-16 contractor [] [changeover]", "17-29 contractor [] [changeover]"]
  expect arose_on(facts) == [date("03-15"), date("03-15")]
  expect figures(facts) == (0, date("03-15"), 0, 0)

  excused = without_access(facts, "changeover", "03-15", "03-15")
  expect periods(excused) == ["16-16 client [no-access] []", "17-29 client [no-access] []"]
  expect figures(excused) == (14, date("03-29"), 14_000, 7000)
}

test "the real finish of a task that no milestone needs is ignored" {
  var facts = cabling_and_changeover(changeover: date("03-29"))
  expected = assess(facts)
  finished = date(each("05-10", "03-14", "0000-01-01", "9999-12-31"))
  facts.tasks.push(Task { id: "recovery", days: 2, after: ["changeover"], track: "main", finished })
  expect assess_promptly(facts) == expected
}

test "an overrun can't be reassigned" {
  facts = Dispute { ..cabling_and_testing(cabling: date("03-25")), reassigned: ["cabling"] }
  expect assess(facts) fails :unknown_delay("cabling")
}

test "an overrun can leave a task with no real finish short of closures" {
  facts = cabling_and_changeover(cabling: date("03-28"))
  expect assess(facts) fails :too_few_closures("changeover", "main")
}

test "a task can overrun from the first date, or until the last" {
  start = each(-719_528, last_day - 12)
  end = on_day(start + 12)
  facts = Dispute { ..cabling_and_testing(on_day(start), end), start: on_day(start) }
  expect finishes(facts) == (on_day(start + 5), end)
}

// Only testing has a real finish, and the cabling before it is stopped from 03-04.
fn tested_on(finished: Str, stopped_until: Str) -> Dispute {
  var facts =
    without_access(cabling_and_testing(testing: date(finished)), "cabling", "03-04", stopped_until)
  facts.milestones[0].deducted = 6000
  facts
}

test "naming a task that's already needed changes no figure" {
  var facts = tested_on("03-18", "03-15")
  if each(false, true) { facts.milestones[0].tasks.push("cabling") }
  expect finishes(facts) == (date("03-16"), date("03-18"))
  expect figures(facts) == (2, date("03-18"), 6000, 1000)
  expect assess(Dispute { ..facts, reassigned: [] }).total_refund == 4000
}

test "a delay from the day that a later task was finished stops no work" {
  var facts = tested_on("03-18", "03-15")
  if each(false, true) { facts.milestones[0].tasks.push("cabling") }
  expected = assess(facts).milestones
  (from, to) = (date("03-18"), date("03-20"))
  facts.delays.push(Delay { id: "flood", tasks: ["cabling"], from, to, cause: :client })
  expect assess(facts).milestones == expected
  expect assess(facts).delays[1].effect == :stopped_no_work
}

fn with_signs(take facts: Dispute) -> Dispute {
  facts.tasks.push(Task { id: "signs", days: 3, after: ["cabling"] })
  facts.milestones[0].tasks.push("signs")
  facts
}

test "other work follows a task from the day that a later one shows it was done" {
  facts = with_signs(tested_on("03-18", each("03-15", "9999-12-31")))
  expect assess_promptly(facts).milestones[0].delayed_finish == date("03-21")
  expect figures(facts) == (5, date("03-21"), 6000, 2500)
}

test "a later task's real finish shows nothing if no milestone needs that task" {
  var facts = with_signs(tested_on("03-18", "03-15"))
  facts.milestones[0].tasks = ["signs"]
  expect finishes(facts) == (date("03-14"), date("03-26"))
  expect figures(facts) == (10, date("03-26"), 6000, 5000)
}

test "a task may end before a later one's real finish, and doesn't overrun" {
  var facts = tested_on("03-25", "03-05")
  facts.milestones[0].tasks.push("cabling")
  expect periods(facts) == ["17-18 client [no-access] []", "19-25 contractor [] [testing]"]
  expect figures(facts) == (2, date("03-18"), 0, 1000)
}

test "the earliest later finish limits the plan too, through tasks that have none" {
  var facts = cabling_and_testing()
  for day in ["03-09", "03-06", "03-08"] {
    id = "records {day}"
    facts.tasks.push(Task { id, days: 1, after: ["testing"], finished: date(day) })
    facts.milestones.push(Milestone { ..facts.milestones[0], id, tasks: [id] })
  }

  facts.milestones[0].tasks = ["cabling"]
  expect finishes(facts) == (date("03-06"), date("03-06"))
}

test "track work that a later finish shows was done doesn't run out of closures" {
  var facts = missed_weekend(deducted: 14_000)
  facts.closures.truncate(1)
  facts.tasks.push(Task { id: "records", days: 1, after: ["changeover"], finished: date("03-20") })
  facts.milestones[0].tasks.push("records")
  expect finishes(facts) == (date("03-16"), date("03-20"))
  expect figures(facts) == (4, date("03-19"), 13_000, 2000)
}

test "track work that a later finish limits can end when its track isn't closed" {
  var facts = missed_weekend(deducted: 14_000)
  facts.tasks.push(Task { id: "records", days: 1, after: ["changeover"], finished: date("03-20") })
  facts.milestones.push(unpriced("recorded", "records", "03-31"))
  expect finishes(facts) == (date("03-15"), date("03-20"))
  expect figures(facts) == (5, date("03-20"), 14_000, 2500)
}

test "a day's delay to unbroken work earns as much as the restart after it lost" {
  var facts = cabling_and_testing(cabling: date("03-31"))
  facts.tasks[0].unbroken = true
  facts.milestones[0].deducted = 20_000

  // The overrun on 03-11 has just restarted the work, so a delay on 03-12 loses no earlier days.
  early = without_access(facts, "cabling", "03-12", "03-12")
  expect finishes(early) == (date("03-16"), date("04-05"))
  expect figures(early) == (1, date("03-17"), 1000, 500)

  late = without_access(facts, "cabling", "03-21", "03-21")
  expect finishes(late) == (date("03-16"), date("04-05"))
  expect figures(late) == (10, date("03-26"), 10_000, 5000)
}

// The rest of these tests draw their disputes at random.

test "listing an overrun as a contractor's delay changes no figures" (seed: u64) {
  var facts = with_real_finishes(random_dispute(seed), seed)
  expected = outcomes(facts)
  for period in assess(facts).milestones.flat_map(found => found.periods) {
    if period.overruns.is_empty() { continue }
    (id, from, to) = ("delay {facts.delays.size}", period.arose_on, period.arose_on)
    facts.delays.push(Delay { id, tasks: period.overruns, from, to, cause: :contractor })
  }

  expect outcomes(facts) == expected
}
