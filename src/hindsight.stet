// What real finishes and completions show about the tasks that came before them.
part proofs/hindsight

import ./calendar { Day }
import ./insertion { Milestone }
import ./schedule { Task }

const no_day = Int.max_value()  // Later than any date.

// Fills in each task's `done_by` and `last_stoppable`. The tasks have to be in dependency order.
pub fn apply(tasks: [Task], milestones: [Milestone]) -> List<Task> {
  require every later, task in tasks {
    every earlier in task.after { earlier < later }
  }

  claim differ_only_in_limits(result, tasks) and is_applied(result, milestones)

  finishes = earliest_onward(tasks.map(task => task.finished else no_day), tasks)
  completions = earliest_onward(first_completions(tasks.size, milestones), tasks)
  List.filled_by(tasks.size, index => Task {
    ..tasks[index],
    done_by: Day.of(finishes[index]),
    last_stoppable: Day.of(completions[index]) else calendar.last_day,
  })
}

// For each task, the earliest completion of a milestone that lists it.
fn first_completions(task_count: Size, milestones: [Milestone]) -> List<Int> {
  claim result.size == task_count
    and every task, first in result { is_first_completion(first, task, milestones) }

  var days = List.filled(task_count, no_day)
  for at, milestone in milestones {
    invariant days.size == task_count
      and every task, first in days { is_first_completion(first, task, milestones[..at]) }

    completed = milestone.completed else continue
    for task in milestone.tasks { days[task] = min(days[task], completed) }
  }

  days
}

// Given a day for each task, finds the earliest of its own and those of all that come after it.
fn earliest_onward(take days: List<Int>, tasks: [Task]) -> List<Int> {
  proved require are_in_order(tasks), days.size == tasks.size
  claim are_earliest(result, old days, tasks, 0) and every day in result { (old days).has(day) }

  for later, task in reverse tasks {
    spec was = days
    for at, earlier in task.after {
      invariant days.size == was.size and every other, day in days {
        day == if task.after[..at].has(other) { min(was[other], was[later]) } else { was[other] }
      }

      days[earlier] = min(days[earlier], days[later])
    }
  }

  days
}
