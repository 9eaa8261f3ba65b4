// The two limits that real dates put on a task. Real finishes say when it has to end, and real
// completions say when delays can no longer stop it. Each passes back to the tasks that came
// before. Where there's no limit, it's none.
part proofs/limits

import ./calendar { Day }
import ./insertion { Milestone }
import ./schedule { End, Task, TaskIndex }

// The tasks that one task waits for. They all have to be earlier in the list than it is.
pub type Links = List<TaskIndex>

// For each task, the earliest real finish of it and all the tasks that come after it.
pub fn earliest_finishes(finishes: [Day?], links: [Links]) -> List<Day?> {
  require finishes.size == links.size
  claim are_earliest(result, finishes, links, 0)

  earliest_onward(copy finishes, links)
}

// A task ends on its own real finish. If it has none, it ends by the earliest that comes after it.
pub fn end_of(finished: Day?, earliest_finish: Day?) -> End? {
  if finished is some(day) { return :on(day) }
  :by(try earliest_finish)
}

// For each task, the earliest completion of a milestone that needs it.
pub fn earliest_completions(milestones: [Milestone], links: [Links]) -> List<Day?> {
  claim are_completions(result, milestones, links)

  earliest_onward(first_completions(links.size, milestones), links)
}

// For each task, the earliest completion of a milestone that lists it.
fn first_completions(task_count: Size, milestones: [Milestone]) -> List<Day?> {
  claim result.size == task_count
    and every task, first in result { is_first_completion(first, task, milestones) }

  var days: List<Day?> = List.filled(task_count, none)
  for at, milestone in milestones {
    invariant days.size == task_count
      and every task, first in days { is_first_completion(first, task, milestones[..at]) }

    completed = milestone.completed else continue
    for task in milestone.tasks { days[task] = min(days[task] else completed, completed) }
  }

  days
}

// Given a day for some tasks, finds for each the earliest of its own and those of all that come
// after it.
fn earliest_onward(take days: List<Day?>, links: [Links]) -> List<Day?> {
  require every later, after in links {
    every earlier in after { earlier < later }
  }

  proved require days.size == links.size
  claim are_earliest(result, old days, links, 0)

  for later, after in reverse links {
    spec was = days
    limit = days[later] else continue
    for at, earlier in after {
      invariant days.size == was.size and every other, day in days {
        day == if after[..at].has(other) { min(was[other] else limit, limit) } else { was[other] }
      }

      days[earlier] = min(days[earlier] else limit, limit)
    }
  }

  days
}
