// What a milestone's real completion does, to it and to other milestones.
import charges { Delay, Dispute, Milestone, Task, assess }
import random
import time { Date }
import ./helpers/answers { assess_promptly, figures, findings, finishes, message, outcomes }
import ./helpers/dates { date, on_day }
import ./helpers/drawn { awaited_by, random_dispute, short_of_closures, shuffled, undated_or_dated }
import ./helpers/samples { cabling_and_testing, junction, missed_weekend, unpriced, without_access }

test "a completion before the first day of work is refused" {
  var facts = missed_weekend()
  facts.milestones[0].completed = date(each("2025-03-31", "03-01"))
  expect assess(facts) fails :completed_before_start("live")
  expect message(facts) == `milestone "live" is completed before the first day of work`
}

test "a completion on or after the first day of work is answered" {
  var facts = missed_weekend()
  facts.milestones[0].completed = date("03-31")
  expect figures(facts) == (14, date("03-29"), 14_000, 7000)
  facts.milestones[0].completed = date("03-02")
  expect figures(facts) == (0, date("03-15"), 16_000, 0)
}

test "a delay that came after its milestone was really reached isn't called absorbed" {
  var facts = junction()
  facts.milestones[1].completed = date("04-15")  // It's ten days late, with no time to spare.
  expect assess(facts).delays[3].effect == :stopped_no_work
}

test "a delay after every milestone was really reached doesn't get the dispute refused" {
  var facts = junction()
  facts.milestones[0].completed = date("04-12")
  facts.tasks.push(Task { id: "clear up", days: 1, after: ["records"], track: "main" })
  facts.milestones[1].tasks = ["clear up"]
  earlier = assess(facts).milestones
  (from, to) = (date("04-25"), date("04-26"))  // The last closure that's listed.
  facts.delays.push(Delay { id: "no train", tasks: ["clear up"], from, to, cause: :client })
  expect assess(facts).milestones == earlier
}

// Adds a milestone with no money at stake, which lists just this task.
fn with_completion(take facts: Dispute, task: Str, completed: Date) -> Dispute {
  facts.milestones.push(Milestone { ..unpriced("{task} done", task, "03-11"), completed })
  facts
}

// The cabling is stopped from 03-11 to 03-30, and the job goes live on 04-05.
fn cabled_on(completed: Date) -> Dispute {
  var facts = without_access(cabling_and_testing(), "cabling", "03-11", "03-30")
  facts.milestones[0].completed = date("04-05")
  facts.milestones[0].deducted = 20_000
  with_completion(facts, "cabling", completed)
}

test "a delay after a completion stops no work that its milestone needs" {
  facts = cabled_on(date("03-10"))
  expect finishes(facts) == (date("03-16"), date("03-16"))
  expect figures(facts) == (0, date("03-16"), 0, 0)
  expect assess(facts).delays[0].effect == :stopped_no_work
}

test "a delay on the day of a completion still counts" {
  expect figures(cabled_on(date("03-11"))) == (1, date("03-17"), 1000, 500)
}

test "a delay after a completion stops its other tasks as usual" {
  var facts = cabled_on(date("03-10"))
  facts.delays[0].tasks.push("testing")
  expect finishes(facts) == (date("03-16"), date("04-04"))
  expect figures(facts) == (19, date("04-04"), 19_000, 9500)
}

fn stopped_for_ever(task: Str) -> Dispute {
  var facts = without_access(cabling_and_testing(), task, "03-04", "9999-12-31")
  facts.milestones[0].deducted = 6000
  facts
}

test "a delay with no end stops a task until a completion, and the answer comes at once" {
  facts = with_completion(stopped_for_ever("cabling"), "cabling", date("03-10"))
  expect assess_promptly(facts).milestones[0].delayed_finish == date("03-23")
  expect figures(facts) == (7, date("03-23"), 6000, 3500)
}

test "the earliest completion counts, for every task that its milestone needs through others" {
  var facts = with_completion(stopped_for_ever("cabling"), "cabling", date("03-20"))
  facts.tasks.push(Task { id: "records", days: 1, after: ["testing"] })
  facts = with_completion(facts, "records", date("03-10"))
  expect assess_promptly(facts).milestones[0].delayed_finish == date("03-23")
}

test "a delay with no end to a task that no completed milestone needs is still refused at once" {
  facts = with_completion(stopped_for_ever("testing"), "cabling", date("03-11"))
  expect assess_promptly(facts) fails :ends_too_late("testing")
}

test "a completion on the last date doesn't end a delay that has no end" {
  facts = with_completion(stopped_for_ever("cabling"), "cabling", date("9999-12-31"))
  expect assess_promptly(facts) fails :ends_too_late("cabling")
}

test "a completion doesn't end a task, or show that time was made up" {
  delayed = missed_weekend(deducted: 14_000)
  var facts = with_completion(delayed, "cabling", date("03-11"))
  expect finishes(facts) == (date("03-15"), date("03-29"))
  facts.closures.truncate(1)
  expect assess(facts) fails :too_few_closures("changeover", "main")
}

test "a completion alone doesn't show that work ran on, but a real finish does" {
  var facts = without_access(cabling_and_testing(), "testing", "03-17", "03-22")
  facts.milestones[0].completed = date("03-23")
  expect assess(facts).delays[0].effect == :stopped_no_work
  expect figures(facts) == (0, date("03-16"), 7000, 0)

  facts.tasks[1].finished = date("03-23")
  expect figures(facts) == (6, date("03-22"), 13_000, 3000)
}

// The rest of these tests draw their disputes at random.

test "a dispute is refused just for the first listed completion that's too early" (seed: u64) {
  var facts = shuffled(random_dispute(seed), seed), rng = random.new(seed)
  var too_early = List<Text>()
  for edit milestone in facts.milestones {
    if rng.chance(0.2) { continue }
    days_after_start = [-700_000, -365, -1, 0, 1, 365][rng.below(6)]
    milestone.completed = on_day(days_after_start)
    if days_after_start < 0 { too_early.push(milestone.id) }
  }

  expect message(facts)
    == too_early.first().map(id => "milestone \"{id}\" is completed before the first day of work")
}

test "what happens after every milestone was really reached changes nothing" (seed: u64) {
  var facts = short_of_closures(seed), rng = random.new(seed)
  last = rng.below(15)
  for edit milestone in facts.milestones { milestone.completed = on_day(last - rng.below(3)) }
  cut_short = facts.delays
    .filter(delay => delay.from <= on_day(last))
    .map(delay => Delay { ..delay, to: min(delay.to, on_day(last)) })

  facts.reassigned = []
  expect findings(facts) == findings(Dispute { ..facts, delays: cut_short })
}

// Lists each delay task by task, without its days after the completion of a milestone that needs
// that task.
fn without_days_after_completions(facts: Dispute) -> Dispute {
  var parts = List<Delay>()
  for delay in facts.delays {
    for at, id in delay.tasks {
      completions = facts.milestones
        .filter(milestone => awaited_by(milestone.tasks, facts).any(task => task.id == id))
        .filter_map(milestone => milestone.completed)
      to = min(delay.to, completions.min() else delay.to)
      if to < delay.from { continue }
      parts.push(Delay { ..delay, id: "{delay.id} part {at}", tasks: [id], to })
    }
  }

  Dispute { ..facts, delays: parts }
}

test "days of delay after a completion cost nothing through the tasks that its milestone needs" (
  seed: u64,
) {
  var drawn = Dispute { ..random_dispute(seed), reassigned: [] }
  drawn.milestones[0].completed = on_day(each(0, 3, 8))
  facts = undated_or_dated(drawn, seed)
  expect outcomes(facts) == outcomes(without_days_after_completions(facts))
}
