// How a schedule's tasks are laid out, and how a stop moves them.
part of schedule

pub spec fn Schedule.works_on(self, task: TaskIndex, day: Int) -> Bool {
  task < @tasks.size
    and task < @remainders.size
    and @remainders[task].dates.first <= day <= @remainders[task].dates.last
    and @tasks[task].calendar.is_open(day)
    and not (@tasks[task].latest_end() is some(end) and end == day)
    and not progress.is_past_completion(@tasks[task], day)
}

pub spec fn Schedule.ends_early_on(self, task: TaskIndex, day: Int) -> Bool {
  task < @tasks.size
    and task < @remainders.size
    and @remainders[task].dates.last == day
    and progress.ends_after(@tasks[task], day)
}

spec fn Schedule.is_ready(self, task: TaskIndex, day: Int) -> Bool {
  task < @tasks.size and @tasks[task].not_before <= day and every earlier in @tasks[task].after {
    earlier < @remainders.size and @remainders[earlier].dates.last < day
  }
}

// What's left of the task has the first dates that it fits, after the tasks that it waits for.
spec fn Schedule.is_placed(self, task: TaskIndex) -> Bool {
  rest = @remainders.get(task) else return false
  whole = @tasks.get(task) else return false
  @is_ready(task, rest.ready)
    and fits(rest, whole)
    and whole.can_overrun_until_finished()
    and every earlier in whole.after { earlier < task }
}

// No completion shows that the task was done before its real finish.
pub spec fn Task.can_overrun_until_finished(self) -> Bool {
  if @real_finish() is some(end) { not progress.is_past_completion(self, end) } else { true }
}

// The work has the first dates that it fits, unless it lasts until the task's latest end.
spec fn Task.has_dates(self, work: Work, ready: Int, dates: Span) -> Bool {
  end = @latest_end() else return @calendar.is_first_fit(work, ready, dates)
  if end == dates.last { return @calendar.lasts_through(work, ready, dates) }
  @calendar.is_first_fit(work, ready, dates) and dates.last < end
}

spec fn fits(rest: Remainder, whole: Task) -> Bool {
  whole.has_dates(rest.work, rest.ready, rest.dates)
    and if whole.work.is_unbroken { rest.work == whole.work } else { not rest.work.is_unbroken }
}

// It's all still to do, and it's only waiting for other tasks or its start date.
spec fn Schedule.is_untouched(self, task: TaskIndex) -> Bool {
  task < @tasks.size
    and task < @remainders.size
    and @remainders[task].work == @tasks[task].work
    and not @is_ready(task, @remainders[task].ready - 1)
}

// Every task is placed, and none has been stopped on or after this day.
pub spec fn Schedule.is_laid_out(self, day: Int) -> Bool {
  @remainders.size == @tasks.size and every task, rest in @remainders {
    @is_placed(task) and (rest.ready <= day or @is_untouched(task))
  }
}

// The task keeps the work that was done before this day, unless it's unbroken, and goes on after
// it.
spec fn is_resumed(rest: Remainder, was: Schedule, task: TaskIndex, day: Int) -> Bool {
  stopped = was.remainders.get(task) else return false
  whole = was.tasks.get(task) else return false
  rest.ready == day + 1
    and fits(rest, whole)
    and (whole.work.is_unbroken
      or rest.work.days == stopped.work.days - whole.calendar.open_days(stopped.dates.first, day))
}

// What a stop does to one task.
spec fn has_moved(
  now: Schedule,
  was: Schedule,
  stopped: [TaskIndex],
  task: TaskIndex,
  day: Int,
) -> Bool {
  rest = now.remainders.get(task) else return false
  earlier = was.remainders.get(task) else return false
  now.is_placed(task)
    and (rest.dates.last == earlier.dates.last or day <= earlier.dates.last < rest.dates.last)
    and if stopped.has(task) and was.works_on(task, day) {
      is_resumed(rest, was, task, day)
    } else if earlier.ready <= day {
      identical(rest, earlier)
    } else {
      rest.ready > day and now.is_untouched(task)
    }
}

pub spec fn is_after_stop(now: Schedule, was: Schedule, stopped: [TaskIndex], day: Int) -> Bool {
  identical(now.tasks, was.tasks)
    and now.remainders.size == was.remainders.size
    and every task in 0..now.remainders.size { has_moved(now, was, stopped, task, day) }
}

// One pass of the loop that moves the tasks after a stop.
proof fn one_more_has_moved(
  now: Schedule,
  unmoved: Schedule,
  was: Schedule,
  stopped: [TaskIndex],
  task: TaskIndex,
  ready: Int,
  day: Day,
) {
  require was.is_laid_out(day), identical(now.tasks, was.tasks), identical(unmoved.tasks, was.tasks)
  require task < now.remainders.size,
    now.remainders.size == was.remainders.size,
    unmoved.remainders.size == was.remainders.size

  spec rest = now.remainders[task]
  spec waiting = unmoved.remainders[task]
  spec earlier = was.remainders[task]
  spec working = was.tasks[task].calendar

  require every done in 0..task {
    has_moved(unmoved, was, stopped, done, day)
      and identical(now.remainders[done], unmoved.remainders[done])
  }

  require if stopped.has(task) and was.works_on(task, day) {
    is_resumed(waiting, was, task, day)
  } else {
    identical(waiting, earlier)
  }

  require unmoved.is_ready(task, ready), not unmoved.is_ready(task, ready - 1)
  require rest.work == waiting.work, rest.ready == max(waiting.ready, ready)
  require if ready > waiting.dates.first {
    was.tasks[task].has_dates(rest.work, ready, rest.dates)
  } else {
    rest.dates == waiting.dates
  }

  claim every done in 0..task + 1 { has_moved(now, was, stopped, done, day) }

  prove every done in 0..task { has_moved(now, was, stopped, done, day) }
  prove was.is_placed(task)
  prove fits(rest, was.tasks[task]) by { calendar.ranks_are_in_order(working) }
  prove earlier.dates.last <= rest.dates.last  // A stop never brings a task forward.
}
