// Which mistake is named, when a dispute has several.
import charges { Delay, Dispute, Milestone, Money, Task }
import time { Date }
import ./helpers/answers { message, refusal }
import ./helpers/dates { date }
import ./helpers/samples { cabling_and_testing, missed_weekend, unpriced }

// In the order that they're looked for, each with the words that name it.
table Mistake      | words: Str {
  early_completion | `milestone "early" is completed before the first day of work`
  milestone_twice  | `milestone "live" is listed twice`
  task_twice       | `task "cabling" is listed twice`
  unknown_link     | `task "a" names task "x", which isn't listed`
  circle           | "tasks wait for each other in a circle: b"
  unknown_track    | `task "c" needs track "x", which has no closures`
  unknown_need     | `milestone "vague" names task "x", which isn't listed`
  unknown_stop     | `delay "flood" names task "x", which isn't listed`
  delay_twice      | `delay "no-access" is listed twice`
  unknown_delay    | `delay "x" is reassigned, but isn't listed`
  before_start     | `task "changeover" is finished before it could start`
  out_of_order     | `task "changeover" is finished before task "cabling", which it comes after`
  without_closure  | `task "changeover" is finished on a date when track "main" isn't closed`
  before_task      | `milestone "live" is completed before task "changeover" is finished`
  earlier_start    | `task "changeover" is finished before task "design" could start`
  too_few_closures | `task "d" runs out of closures of track "main"`
  too_large        | `milestone "live" makes an amount too large to hold`
}

fn make(mistake: Mistake, edit facts: Dispute) {
  match mistake {
    :early_completion => {
      early = Milestone { ..unpriced("early", "cabling", "03-11"), completed: date("03-01") }
      facts.milestones.push(early)
    }
    :milestone_twice => facts.milestones.push(unpriced("live", "cabling", "03-11"))
    :task_twice => facts.tasks.push(Task { id: "cabling", days: 1 })
    :unknown_link => facts.tasks.push(Task { id: "a", days: 1, after: ["x"] })
    :circle => facts.tasks.push(Task { id: "b", days: 1, after: ["b"] })
    :unknown_track => facts.tasks.push(Task { id: "c", days: 1, track: "x" })
    :unknown_need => facts.milestones.push(unpriced("vague", "x", "03-11"))
    :unknown_stop => facts.delays.push(Delay { ..facts.delays[0], id: "flood", tasks: ["x"] })
    :delay_twice => facts.delays.push(facts.delays[0])
    :unknown_delay => facts.reassigned.push("x")
    :before_start => facts.tasks[1].not_before = date("04-01")
    :out_of_order => facts.tasks[0].finished = date("03-31")
    :without_closure => facts.tasks[1].finished = date("03-30")
    :before_task => facts.milestones[0].completed = date("03-28")
    :earlier_start => {
      facts.tasks.push(Task { id: "design", days: 1, not_before: date("06-01") })
      facts.tasks[1].after.push("design")
    }
    :too_few_closures => {
      facts.tasks.push(Task { id: "d", days: 9, track: "main" })
      facts.milestones.push(unpriced("d done", "d", "03-31"))
    }
    :too_large => facts.milestones[0].daily_charge = Money.units(Int.max_value())
  }
}

test "of several mistakes, the one that's looked for first is named" {
  var facts = missed_weekend()
  facts.tasks[1].finished = date("03-29")
  expect message(facts) is none
  for mistake in reverse Mistake.all {
    make(mistake, edit facts)
    expect message(facts) == mistake.words
  }
}

// Testing waits for two tasks with the same dates, and lists "signs" first.
fn tied(not_before: Date? = none, finished: Date? = none) -> Dispute {
  var facts = cabling_and_testing(cabling: finished, testing: date("03-20"))
  facts.tasks[0].not_before = not_before
  facts.tasks.push(Task { ..facts.tasks[0], id: "signs" })
  facts.tasks[1].after = ["signs", "cabling"]
  facts
}

test "of two tasks that contradict a finish equally, the first that it waits for is named" {
  expect refusal(tied(finished: date("03-21"))) == :finished_out_of_order("testing", "signs")
  expect refusal(tied(not_before: date("03-21")))
    == :finished_before_earlier_start("testing", "signs")
}

test "of two tasks in a chain that contradict a date equally, the later is named" {
  var facts = tied(finished: date("03-20"))
  facts.milestones[0].completed = date("03-19")
  expect refusal(facts) == :completed_before_task("live", "testing")

  facts = tied(not_before: date("03-21"))
  facts.tasks[0].after = ["signs"]
  facts.tasks[1].after = ["cabling"]
  expect refusal(facts) == :finished_before_earlier_start("testing", "cabling")
}
