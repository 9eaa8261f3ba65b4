// What the real finishes of later tasks show about the tasks that they come after.
import ./calendar { Day }
import ./schedule { Task }

const no_day = Int.max_value()  // Later than any date.

// Each task has to be listed later than those that it waits for.
pub fn apply(tasks: [Task]) -> List<Task> {
  finishes = earliest_onward(tasks.map(task => task.finished else no_day), tasks)
  List.filled_by(tasks.size, index => Task { ..tasks[index], done_by: Day.of(finishes[index]) })
}

// Given a day for each task, finds the earliest of its own and those of all that come after it.
fn earliest_onward(take days: List<Int>, tasks: [Task]) -> List<Int> {
  for later, task in reverse tasks {
    for earlier in task.after { days[earlier] = min(days[earlier], days[later]) }
  }

  days
}
