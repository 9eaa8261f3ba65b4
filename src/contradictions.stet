// Refuses real finishes that the rest of the dispute contradicts. Those of tasks that no milestone
// needs aren't looked at.
part proofs/contradictions

import time { Date }
import ./calendar { Calendar }
import ./dispute { Dispute, Problem, Task }
import ./network { Network }
import ./schedule { TaskIndex }
import ./spec/progress
import ./spec/rules

// A real finish, and where its task is in the dispute's list.
data Finish { date: Date, source: Size }

pub fn check(facts: Dispute, linked: Network) {
  proved require linked.has_job_of(facts)
  claim if succeeds {
    every milestone in facts.milestones { rules.is_completed_after_its_tasks(milestone, facts) }
  }

  claim if succeeds {
    rules.has_finishes_in_order(facts) and rules.has_finishes_after_starts(facts)
  }

  // For each task, the latest real finish of it and all those that it comes after.
  var latest = List<Finish?>()
  for index, source in linked.task_sources {
    invariant latest.size == index
      and every done in 0..index { is_latest(latest, linked.tasks, done) }

    task = facts.tasks[source]
    awaited = latest_of(linked.tasks[index].after, latest)
    if task.finished is some(date) {
      check_task(task, date, awaited, linked.tasks[index].calendar, facts)
      latest.push(Finish { date, source })
    } else {
      latest.push(awaited)
    }
  }

  spec days = latest.map(finish => day_of(finish))
  proof network.finishes_await_no_later(linked, facts, days)
  prove rules.has_finishes_in_order(facts)
  for index, milestone in facts.milestones {
    // Each milestone so far has passed the check below.
    invariant every earlier in facts.milestones[..index] {
      rules.is_completed_after_its_tasks(earlier, facts)
    }

    completed = milestone.completed else continue
    if latest_of(linked.milestones[index].tasks, latest) is some(last) and completed < last.date {
      fail Problem.completed_before_task(milestone.id, facts.tasks[last.source].id)
    }

    // The linked tasks include every one that the milestone needs, so none is missed.
    proof network.milestone_awaits_no_later(linked, facts, days, index, completed.day_number())
  }

  check_earlier_starts(facts, linked)
}

// No finish is before its own task's first day by now, so any task that's named is an earlier one.
fn check_earlier_starts(facts: Dispute, linked: Network) {
  proved require linked.has_job_of(facts)
  claim if succeeds { rules.has_finishes_after_starts(facts) }

  // For each task, which of it and all those that it comes after has the latest first day.
  var last_to_start = List<TaskIndex>()
  for index, task in linked.tasks {
    invariant last_to_start.size == index
      and every done in 0..index { is_last_to_start(last_to_start, linked.tasks, done) }

    var last: TaskIndex = index
    for at, earlier in task.after {
      invariant last < linked.tasks.size
        and task.not_before <= linked.tasks[last].not_before
        and every seen in task.after[..at] {
          seen < index
            and linked.tasks[last_to_start[seen]].not_before <= linked.tasks[last].not_before
        }

      other = last_to_start[earlier]
      if linked.tasks[other].not_before > linked.tasks[last].not_before { last = other }
    }

    if task.real_finish() is some(end) and end < linked.tasks[last].not_before {
      fail Problem.finished_before_earlier_start(
        facts.tasks[linked.task_sources[index]].id,
        facts.tasks[linked.task_sources[last]].id,
      )
    }

    last_to_start.push(last)
  }

  proof network.finishes_await_no_later(
    linked,
    facts,
    last_to_start.map(last => Int(linked.tasks[last].not_before)),
  )
}

fn latest_of(tasks: [TaskIndex], latest: [Finish?]) -> Finish? {
  claim every task in tasks {
    task < latest.size and day_of(latest[task]) <= day_of(result)
  }

  tasks.filter_map(task => latest[task]).max_by(finish => finish.date.day_number())
}

fn check_task(task: Task, finished: Date, awaited: Finish?, working: Calendar, facts: Dispute) {
  if finished < max(facts.start, task.not_before else facts.start) {
    fail Problem.finished_before_start(task.id)
  }

  if awaited is some(earlier) and finished < earlier.date {
    fail Problem.finished_out_of_order(task.id, facts.tasks[earlier.source].id)
  }

  if task.track is some(track) and not working.has(finished.day_number()) {
    fail Problem.finished_without_closure(task.id, track)
  }
}
