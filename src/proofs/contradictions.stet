// What the checks know of each task, once they've passed it.
part of contradictions

spec fn day_of(finish: Finish?) -> Int { finish?.date.day_number() else progress.first_day }

spec fn is_latest(latest: [Finish?], tasks: [schedule.Task], index: Int) -> Bool {
  task = tasks.get(index) else return false
  index < latest.size
    and (if task.real_finish() is some(own) { day_of(latest[index]) == own } else { true })
    and every earlier in task.after {
      earlier < index and day_of(latest[earlier]) <= day_of(latest[index])
    }
}

spec fn is_last_to_start(last_to_start: [TaskIndex], tasks: [schedule.Task], index: Int) -> Bool {
  task = tasks.get(index) else return false
  position = last_to_start.get(index) else return false
  last = tasks.get(position) else return false
  task.not_before <= last.not_before
    and (if task.real_finish() is some(own) { last.not_before <= own } else { true })
    and every earlier in task.after {
      earlier < index
        and tasks.get(last_to_start[earlier]) is some(other)
        and other.not_before <= last.not_before
    }
}
