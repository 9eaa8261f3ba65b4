// Refuses real finishes that the rest of the dispute contradicts. Those of tasks that no milestone
// needs aren't looked at.
import time { Date }
import ./calendar { Calendar }
import ./dispute { Dispute, Problem, Task }
import ./network { Network }
import ./rules
import ./schedule { TaskIndex }

// A real finish, and where its task is in the dispute's list.
data Finish { date: Date, source: Size }

pub fn check(facts: Dispute, linked: Network) {
  proved require linked.has_job_of(facts)
  claim if succeeds {
    every milestone in facts.milestones { rules.is_completed_after_its_tasks(milestone, facts) }
  }

  // For each task, the latest real finish of it and all those that it comes after.
  var latest = List<Finish?>()
  for index, source in linked.task_sources {
    invariant latest.size == index and every done in 0..index {
      if facts.tasks.get(linked.task_sources[done])?.finished is some(own) {
        latest[done] is some(last) and last.date == own
      }
    }

    task = facts.tasks[source]
    awaited = latest_of(linked.tasks[index].after, latest)
    if task.finished is some(date) {
      check_task(task, date, awaited, linked.tasks[index].calendar, facts)
      latest.push(Finish { date, source })
    } else {
      latest.push(awaited)
    }
  }

  for index, milestone in facts.milestones {
    // Each milestone so far has passed the check below.
    invariant every earlier in facts.milestones[..index] {
      rules.is_completed_after_its_tasks(earlier, facts)
    }

    // The linked tasks include every one that the milestone lists, so none is missed.
    proof network.listed_tasks_are_linked(linked, facts, index)
    completed = milestone.completed else continue
    if latest_of(linked.milestones[index].tasks, latest) is some(last) and completed < last.date {
      fail Problem.completed_before_task(milestone.id, facts.tasks[last.source].id)
    }
  }

  check_earlier_starts(facts, linked)
}

// No finish is before its own task's first day by now, so any task that's named is an earlier one.
fn check_earlier_starts(facts: Dispute, linked: Network) {
  // For each task, which of it and all those that it comes after has the latest first day.
  var last_to_start = List<TaskIndex>()
  for index, task in linked.tasks {
    var last: TaskIndex = index
    for earlier in task.after {
      other = last_to_start[earlier]
      if linked.tasks[other].not_before > linked.tasks[last].not_before { last = other }
    }

    if task.finished is some(end) and end < linked.tasks[last].not_before {
      fail Problem.finished_before_earlier_start(
        facts.tasks[linked.task_sources[index]].id,
        facts.tasks[linked.task_sources[last]].id,
      )
    }

    last_to_start.push(last)
  }
}

fn latest_of(tasks: [TaskIndex], latest: [Finish?]) -> Finish? {
  claim every task in tasks {
    if task < latest.size and latest[task] is some(finish) {
      result is some(last) and finish.date.day_number() <= last.date.day_number()
    }
  }

  tasks.filter_map(task => latest[task]).max_by(finish => finish.date.day_number())
}

fn check_task(task: Task, finished: Date, awaited: Finish?, working: Calendar, facts: Dispute) {
  if finished < max(facts.start, task.not_before else facts.start) {
    fail Problem.finished_before_start(task.id)
  }

  if awaited is some(earlier) and finished < earlier.date {
    fail Problem.finished_out_of_order(task.id, facts.tasks[earlier.source].id)
  }

  if task.track is some(track) and not working.has(finished.day_number()) {
    fail Problem.finished_without_closure(task.id, track)
  }
}
