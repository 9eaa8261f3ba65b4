// What real finishes and completions show about the tasks that came before them.
import ./calendar { Day }
import ./insertion { Milestone }
import ./schedule { Task }

const no_day = Int.max_value()  // Later than any date.

// Each task has to be listed later than those that it waits for.
pub fn apply(tasks: [Task], milestones: [Milestone]) -> List<Task> {
  finishes = earliest_onward(tasks.map(task => task.finished else no_day), tasks)
  completions = earliest_onward(first_completions(tasks.size, milestones), tasks)
  List.filled_by(tasks.size, index => Task {
    ..tasks[index],
    done_by: Day.of(finishes[index]),
    last_stoppable: Day.of(completions[index]) else calendar.last_day,
  })
}

// For each task, the earliest completion of a milestone that lists it.
fn first_completions(task_count: Size, milestones: [Milestone]) -> List<Int> {
  var days = List.filled(task_count, no_day)
  for milestone in milestones {
    completed = milestone.completed else continue
    for task in milestone.tasks { days[task] = min(days[task], completed) }
  }

  days
}

// Given a day for each task, finds the earliest of its own and those of all that come after it.
fn earliest_onward(take days: List<Int>, tasks: [Task]) -> List<Int> {
  for later, task in reverse tasks {
    for earlier in task.after { days[earlier] = min(days[earlier], days[later]) }
  }

  days
}
