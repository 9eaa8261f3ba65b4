// Tasks that no milestone needs.
import charges { Cause, Delay, DelayFinding, Dispute, Problem, Task, WorkDays, assess }
import random
import ./helpers/answers { assess_promptly, figures, message, refusal }
import ./helpers/dates { date, on_day }
import ./helpers/drawn { short_of_closures, undated_or_dated }
import ./helpers/samples { missed_weekend, unpriced }

// The missed weekend, with old equipment to recover from the track afterward.
fn with_recovery(days: WorkDays) -> Dispute {
  var facts = missed_weekend()
  facts.tasks.push(Task { id: "recovery", days, after: ["changeover"], track: "main" })
  facts
}

test "work that no milestone needs may be delayed past the last closure" {
  expect figures(with_recovery(2)) == (14, date("03-29"), 16_000, 7000)
  expect assess(with_recovery(2)) == assess(missed_weekend())
}

test "work that no milestone needs may never fit, and share a delay with needed work" {
  var facts = with_recovery(9)
  facts.tasks.push(Task { id: "records", days: 1, after: ["recovery"] })
  facts.delays[0].tasks = ["recovery", "cabling"]
  expect assess(facts) == assess(missed_weekend())
  expect assess(facts).delays[0].effect == :held_up(["live"])
}

test "work that no milestone needs may be stopped for ever, and the answer comes at once" {
  var facts = missed_weekend()
  (from, to) = (date("03-03"), date("9999-12-31"))
  facts.tasks.push(Task { id: "fencing", days: 5 })
  facts.delays.push(Delay { id: "land", tasks: ["fencing"], from, to, cause: :client })

  var expected = assess(missed_weekend())
  expected.delays.push(DelayFinding { id: "land", effect: :stopped_no_work })
  expect assess_promptly(facts) == expected
}

test "work that no milestone needs may end after the last date" {
  var facts = missed_weekend()
  facts.tasks.push(Task { id: "renewal", days: 5, not_before: date("9999-12-28") })
  expect assess(facts) == assess(missed_weekend())
}

test "with no milestones, no work is needed" {
  found = assess(Dispute { ..with_recovery(9), milestones: [] })
  expect found.delays == [DelayFinding { id: "no-access", effect: :stopped_no_work }]
}

test "a task that one milestone needs through another still refuses the whole dispute" {
  var facts = with_recovery(2)
  facts.tasks.push(Task { id: "records", days: 1, after: ["recovery"] })
  facts.milestones.push(unpriced("handover", "records", "03-30"))
  expect assess(facts) fails :too_few_closures("recovery", "main")
}

fn message_with(extra: Task) -> Text? {
  var facts = missed_weekend()
  facts.tasks.push(extra)
  message(facts)
}

test "a task that no milestone needs is still checked for mistakes" {
  expect message_with(Task { id: "recovery", days: 2, after: ["changeover"], track: "mian" })
    == `task "recovery" needs track "mian", which has no closures`
  expect message_with(Task { id: "recovery", days: 2, after: ["x"] })
    == `task "recovery" names task "x", which isn't listed`
  expect message_with(Task { id: "recovery", days: 2, after: ["recovery"] })
    == "tasks wait for each other in a circle: recovery"

  var facts = with_recovery(2)
  facts.tasks.push(Task { id: "recovery", days: 1 })
  expect message(facts) == `task "recovery" is listed twice`
}

test "a delay to work that no milestone needs is still checked for mistakes" {
  var facts = with_recovery(2)
  facts.delays[0].tasks = ["recovery", "x"]
  expect message(facts) == `delay "no-access" names task "x", which isn't listed`
}

// The rest of these tests draw their disputes at random.

// Adds tasks that no milestone needs, and a delay to each. Many of them can never be done.
fn with_unneeded_work(take facts: Dispute, seed: u64) -> Dispute {
  var rng = random.new(seed)
  for index in 0..rng.between(1, 4) {
    id = "extra {index}"
    facts.tasks.push(Task {
      id,
      days: [1, 3, 200, Int.max_value()][rng.below(4)],
      after: facts.tasks.map(task => task.id).filter(_ => rng.chance(0.3)),
      not_before: if rng.chance(0.2) { date("9999-12-31") } else { none },
      track: if rng.chance(0.5) { "track {rng.below(2)}" } else { none },
      unbroken: rng.chance(0.3),
    })

    from = on_day(rng.between(-5, 20))
    to = [on_day(20), date("9999-12-30"), date("9999-12-31")][rng.below(3)]
    facts.delays.push(Delay { id, tasks: [id], from, to, cause: Cause.all[rng.below(3)] })
  }

  rng.shuffle(edit facts.tasks)
  facts
}

test "adding work that no milestone needs changes no finding, and causes or lifts no refusal" (
  seed: u64,
  work_seed: u64,
) {
  facts = undated_or_dated(short_of_closures(seed), seed)
  extended = with_unneeded_work(facts, work_seed)
  found = assess_promptly(extended) catch Problem(problem) {
    expect refusal(facts) is not none
    expect problem is :too_few_closures(id, _) and facts.tasks.any(task => task.id == id)
    return
  }

  var expected = assess(facts)
  expected.unused_tracks.retain(track => extended.tasks.all(task => task.track != track))
  for delay in extended.delays[facts.delays.size..] {
    expected.delays.push(DelayFinding { id: delay.id, effect: :stopped_no_work })
  }

  // The tasks were shuffled too, and overruns are named in their order.
  for edit milestone in expected.milestones {
    for edit period in milestone.periods {
      period.overruns = extended.tasks.map(task => task.id).filter(id => period.overruns.has(id))
    }
  }

  expect found == expected
}
