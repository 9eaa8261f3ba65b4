// What the checks know of the latest day that's found for each task.
part of contradictions

spec fn day_of(latest: Latest?) -> Int { latest?.day else progress.first_day }

spec fn days_of(latest: [Latest?]) -> [Int] { latest.map(found => day_of(found)) }

// The task's latest day is no sooner than its own, or than those of the tasks that it waits for.
spec fn is_latest(latest: [Latest?], index: Int, own: Day?, after: [TaskIndex]) -> Bool {
  0 <= index < latest.size
    and (own else progress.first_day) <= day_of(latest[index])
    and every earlier in after {
      earlier < index and day_of(latest[earlier]) <= day_of(latest[index])
    }
}

spec fn are_latest_finishes(latest: [Latest?], tasks: [schedule.Task]) -> Bool {
  latest.size == tasks.size
    and every index, task in tasks { is_latest(latest, index, task.real_finish(), task.after) }
}
