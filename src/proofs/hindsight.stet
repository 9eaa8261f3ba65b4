// How each task's limits follow from its own dates, and the limits of the tasks just after it.
part of hindsight

pub spec fn are_in_order(tasks: [Task]) -> Bool {
  every later, task in tasks {
    every earlier in task.after { earlier < later }
  }
}

pub spec fn is_shown_done(task: Task, day: Int) -> Bool { task.done_by is some(end) and end < day }

pub spec fn has_done_by(tasks: [Task], index: Int, day: Int) -> Bool {
  task = tasks.get(index) else return false
  is_shown_done(task, day)
    == ((task.finished is some(end) and end < day)
      or any later in tasks { later.after.has(index) and is_shown_done(later, day) })
}

pub spec fn has_last_stoppable(
  tasks: [Task],
  milestones: [Milestone],
  index: Int,
  day: Day,
) -> Bool {
  task = tasks.get(index) else return false
  (task.last_stoppable < day)
    == ((any milestone in milestones {
      milestone.tasks.has(index) and milestone.completed is some(completed) and completed < day
    }) or any later in tasks { later.after.has(index) and later.last_stoppable < day })
}

pub spec fn is_applied(tasks: [Task], milestones: [Milestone]) -> Bool {
  are_in_order(tasks) and every index in 0..tasks.size {
    (every day: Int { has_done_by(tasks, index, day) })
      and every day: Day { has_last_stoppable(tasks, milestones, index, day) }
  }
}

spec fn is_first_completion(first: Int, task: Int, milestones: [Milestone]) -> Bool {
  (every milestone in milestones {
    if milestone.tasks.has(task) and milestone.completed is some(completed) { first <= completed }
  })
    and (first == no_day or any milestone in milestones {
      milestone.tasks.has(task) and milestone.completed is some(completed) and first == completed
    })
}

// Each day is the earliest of the task's own, and those of the tasks just after it from `from` on.
spec fn are_earliest(days: [Int], own: [Int], tasks: [Task], from: Int) -> Bool {
  days.size == tasks.size
    and own.size == tasks.size
    and 0 <= from
    and (every later in from..tasks.size {
      every earlier in tasks[later].after { earlier < later and days[earlier] <= days[later] }
    })
    and every index, day in days {
      day <= own[index]
        and (day == own[index]
          or any later in from..tasks.size { tasks[later].after.has(index) and days[later] == day })
    }
}

pub spec fn differ_only_in_limits(limited: [Task], tasks: [Task]) -> Bool {
  limited.size == tasks.size and every index, task in limited {
    identical(task, Task {
      ..tasks[index],
      done_by: task.done_by,
      last_stoppable: task.last_stoppable,
    })
  }
}
