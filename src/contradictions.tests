import random
import ../charges
import ./dispute { Task }
import ./tests/helpers/answers { message, refusal }
import ./tests/helpers/dates { date, on_day }
import ./tests/helpers/drawn { awaited_by, random_dispute }
import ./tests/helpers/samples { cabling_and_changeover, cabling_and_testing, without_access }

test "a task can't be finished before the first day of work, or before its own" {
  var facts = cabling_and_changeover(cabling: date("03-01"))
  expect message(facts) == `task "cabling" is finished before it could start`
  facts.tasks[0].finished = date("03-02")
  expect message(facts) is none
  facts.tasks[0].not_before = date("03-03")
  expect message(facts) == `task "cabling" is finished before it could start`
}

test "a task can be finished on the same day as one that it comes after, but no sooner" {
  expect message(cabling_and_changeover(cabling: date("03-15"), changeover: date("03-15"))) is none
  expect message(cabling_and_changeover(cabling: date("03-16"), changeover: date("03-15")))
    == `task "changeover" is finished before task "cabling", which it comes after`
}

test "a task with no real finish doesn't hide that two others are out of order" {
  var facts = cabling_and_changeover(cabling: date("03-16"), changeover: date("03-15"))
  facts.tasks.push(Task { id: "testing", days: 1, after: ["cabling"] })
  facts.tasks[1].after = ["testing"]
  expect refusal(facts) == :finished_out_of_order("changeover", "cabling")
}

test "a task can be finished on the day that one before it may start, but no sooner" {
  var facts =
    without_access(cabling_and_testing(testing: date("03-20")), "cabling", "03-04", "03-09")
  facts.milestones[0].deducted = 6000
  facts.tasks[0].not_before = each(date("06-01"), date("03-21"))
  expect message(facts) == `task "testing" is finished before task "cabling" could start`

  facts.tasks[0].not_before = date("03-20")
  live = charges.assess(facts).milestones[0]
  expect (live.planned_finish, live.delayed_finish) == (date("03-20"), date("03-20"))
  expect live.after.refund == 2000
}

test "a task in between doesn't hide a finish before an earlier one could start" {
  var facts = cabling_and_testing(testing: date("03-20"))
  facts.tasks.push(Task { id: "design", days: 1, not_before: date("03-21") })
  facts.tasks[0].after = ["design"]
  facts.tasks[0].not_before = date("03-10")
  expect message(facts) == `task "testing" is finished before task "design" could start`
  facts.milestones[0].tasks = ["cabling"]  // Testing is no longer needed.
  expect message(facts) is none
}

test "track work can't be finished while the track is open to trains" {
  expect message(cabling_and_changeover(changeover: date("03-16")))
    == `task "changeover" is finished on a date when track "main" isn't closed`
}

test "a milestone can't be completed before a task that it needs is finished" {
  var facts = cabling_and_changeover(cabling: date("03-16"))
  facts.milestones[0].completed = date("03-15")
  expect message(facts) == `milestone "live" is completed before task "cabling" is finished`
  facts.milestones[0].completed = date("03-16")
  expect message(facts) is none
}

fn all_contradictions(facts: Dispute) -> List<Problem> {
  var found = List<Problem>()
  for milestone in facts.milestones {
    for task in awaited_by(milestone.tasks, facts) {
      finished = task.finished else continue
      if finished < facts.start or (task.not_before is some(first) and finished < first) {
        found.push(:finished_before_start(task.id))
      }

      for earlier in awaited_by(task.after, facts) {
        if earlier.finished is some(end) and finished < end {
          found.push(:finished_out_of_order(task.id, earlier.id))
        }

        if earlier.not_before is some(first) and finished < first {
          found.push(:finished_before_earlier_start(task.id, earlier.id))
        }
      }

      closed = facts.closures.filter(closure => closure.from <= finished <= closure.to)
      if task.track is some(track) and not closed.any(closure => closure.track == track) {
        found.push(:finished_without_closure(task.id, track))
      }

      if milestone.completed is some(completed) and completed < finished {
        found.push(:completed_before_task(milestone.id, task.id))
      }
    }
  }

  found
}

test "random finishes are refused just for a contradiction that they have" (seed: u64) {
  var facts = random_dispute(seed), rng = random.new(~seed)
  for edit task in facts.tasks {
    if rng.chance(0.6) { task.finished = on_day(rng.between(-1, 20)) }
  }

  if refusal(facts) is some(problem) {
    expect all_contradictions(facts).has(problem)
  } else {
    expect all_contradictions(facts) == []
  }
}

// Most random finishes contradict something else first. Here there's one, and none is on a track.
test "a lone finish is refused just if it's before some work for it could start" (seed: u64) {
  var facts = random_dispute(seed), rng = random.new(~seed)
  for edit milestone in facts.milestones { milestone.completed = none }
  for edit task in facts.tasks {
    task.track = none
    if rng.chance(0.5) { task.not_before = on_day(rng.below(6)) }
  }

  facts.tasks[rng.below(facts.tasks.size)].finished = on_day(each(0..6))
  if refusal(facts) is some(problem) {
    expect all_contradictions(facts).has(problem)
  } else {
    expect all_contradictions(facts) == []
  }
}
