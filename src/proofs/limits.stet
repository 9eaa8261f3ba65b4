// How each task's limits follow from its own dates, and the limits of the tasks just after it.
part of limits

pub spec fn is_before(limit: Day?, day: Int) -> Bool { limit is some(last) and last < day }

// Each day is the earliest of the task's own, and those of the tasks just after it from `from` on.
pub spec fn are_earliest(days: [Day?], own: [Day?], links: [Links], from: Int) -> Bool {
  days.size == links.size
    and own.size == links.size
    and 0 <= from
    and (every later in from..links.size {
      every earlier in links[later] { earlier < later }
    })
    and every index, limit in days {
      every day: Int {
        is_before(limit, day)
          == (is_before(own[index], day) or any later in from..links.size {
            links[later].has(index) and is_before(days[later], day)
          })
      }
    }
}

spec fn is_completed_before(task: Int, milestones: [Milestone], day: Int) -> Bool {
  any milestone in milestones {
    milestone.tasks.has(task) and is_before(milestone.completed, day)
  }
}

spec fn is_first_completion(first: Day?, task: Int, milestones: [Milestone]) -> Bool {
  every day: Int {
    is_before(first, day) == is_completed_before(task, milestones, day)
  }
}

pub spec fn are_completions(days: [Day?], milestones: [Milestone], links: [Links]) -> Bool {
  days.size == links.size and every index, limit in days {
    every day: Int {
      is_before(limit, day)
        == (is_completed_before(index, milestones, day)
          or any later in 0..links.size { links[later].has(index) and is_before(days[later], day) })
    }
  }
}

// The rest say the same of the tasks that are built from those days.

pub spec fn has_finish(tasks: [Task], finishes: [Day?], index: Int, day: Int) -> Bool {
  task = tasks.get(index) else return false
  finishes.size == tasks.size
    and task.end == end_of(task.real_finish(), finishes[index])
    and is_before(finishes[index], day)
      == (is_before(task.real_finish(), day)
        or any later, other in tasks { other.after.has(index) and is_before(finishes[later], day) })
}

pub spec fn has_last_stoppable(
  tasks: [Task],
  milestones: [Milestone],
  index: Int,
  day: Day,
) -> Bool {
  task = tasks.get(index) else return false
  is_before(task.last_stoppable, day)
    == (is_completed_before(index, milestones, day) or any later in tasks {
      later.after.has(index) and is_before(later.last_stoppable, day)
    })
}

pub spec fn are_set(tasks: [Task], finishes: [Day?], milestones: [Milestone]) -> Bool {
  finishes.size == tasks.size and every index, task in tasks {
    (every earlier in task.after { earlier < index })
      and (every day: Int { has_finish(tasks, finishes, index, day) })
      and every day: Day { has_last_stoppable(tasks, milestones, index, day) }
  }
}
