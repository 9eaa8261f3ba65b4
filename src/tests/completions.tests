// Disputes in which one milestone's completion shows that work for another was done, with answers
// that were worked out by hand.
import charges { Dispute, Milestone, Task, assess }
import time { Date }
import ./helpers/answers { assess_promptly, figures, finishes }
import ./helpers/dates { date }
import ./helpers/samples { cabling_and_testing, missed_weekend, without_access }

// Adds a milestone with no money at stake, which lists just this task.
fn with_completion(take facts: Dispute, task: Str, completed: Date) -> Dispute {
  facts.milestones.push(Milestone {
    id: "{task} done",
    tasks: [task],
    due: date("03-11"),
    completed,
    daily_charge: 0,
    deducted: 0,
  })

  facts
}

// The cabling is stopped from 03-11 to 03-30, and the job goes live on 04-05.
fn cabled_on(completed: Date) -> Dispute {
  var facts = without_access(cabling_and_testing(), "cabling", "03-11", "03-30")
  facts.milestones[0].completed = date("04-05")
  facts.milestones[0].deducted = 20_000
  with_completion(facts, "cabling", completed)
}

test "a delay after a completion stops no work that its milestone needs" {
  facts = cabled_on(date("03-10"))
  expect finishes(facts) == (date("03-16"), date("03-16"))
  expect figures(facts) == (0, date("03-16"), 0, 0)
  expect assess(facts).delays[0].effect == :stopped_no_work
}

test "a delay on the day of a completion still counts" {
  expect figures(cabled_on(date("03-11"))) == (1, date("03-17"), 1000, 500)
}

test "a delay after a completion stops its other tasks as usual" {
  var facts = cabled_on(date("03-10"))
  facts.delays[0].tasks.push("testing")
  expect finishes(facts) == (date("03-16"), date("04-04"))
  expect figures(facts) == (19, date("04-04"), 19_000, 9500)
}

fn stopped_for_ever(task: Str) -> Dispute {
  var facts = without_access(cabling_and_testing(), task, "03-04", "9999-12-31")
  facts.milestones[0].deducted = 6000
  facts
}

test "a delay with no end stops a task until a completion, and the answer comes at once" {
  facts = with_completion(stopped_for_ever("cabling"), "cabling", date("03-10"))
  expect assess_promptly(facts).milestones[0].delayed_finish == date("03-23")
  expect figures(facts) == (7, date("03-23"), 6000, 3500)
}

test "the earliest completion counts, for every task that its milestone needs through others" {
  var facts = with_completion(stopped_for_ever("cabling"), "cabling", date("03-20"))
  facts.tasks.push(Task { id: "records", days: 1, after: ["testing"] })
  facts = with_completion(facts, "records", date("03-10"))
  expect assess_promptly(facts).milestones[0].delayed_finish == date("03-23")
}

test "a delay with no end to a task that no completed milestone needs is still refused at once" {
  facts = with_completion(stopped_for_ever("testing"), "cabling", date("03-11"))
  expect assess_promptly(facts) fails :ends_too_late("testing")
}

test "a completion doesn't end a task, or show that time was made up" {
  delayed = missed_weekend(deducted: 14_000)
  var facts = with_completion(delayed, "cabling", date("03-11"))
  expect finishes(facts) == (date("03-15"), date("03-29"))
  facts.closures.truncate(1)
  expect assess(facts) fails :too_few_closures("changeover", "main")
}
