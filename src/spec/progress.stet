// The day-by-day job of scenario.stet, with positions in place of ids. This is what the schedule is
// proved against. It's only for proofs, and is never run.
import ../calendar { Work }
import ../insertion { Delay }
import ../schedule { Task, TaskIndex }

// A job that has had its delays and overruns before `today`, and perhaps a stop to some tasks
// today.
pub spec data Job {
  tasks: List<Task>,
  delays: List<Delay>,
  today: Int,
  stopped_today: List<TaskIndex>?,
}

// The first and last days that a date can have.
pub const first_day = -719_528
pub const last_day = 2_932_896

// A proof's lists can be of any length, but a position is a Size. So a lemma that reaches all of a
// list's items by their positions has to know this, which is true of any list that code can hold.
pub spec fn has_positions<T: Exact>(items: [T]) -> Bool { items.size <= Size.largest() }

pub spec fn whole_job(tasks: [Task], delays: [Delay]) -> Job {
  Job { tasks, delays, today: last_day + 1, stopped_today: none }
}

pub spec fn Job.is_at(self, day: Int) -> Bool { @today == day and @stopped_today is none }

// The same job with only the delays and overruns before this day.
pub spec fn Job.until(self, today: Int) -> Job { Job { ..self, today, stopped_today: none } }

pub spec fn Job.stopping(self, tasks: [TaskIndex]) -> Job { Job { ..self, stopped_today: tasks } }

pub spec fn Job.is_stopped(self, task: TaskIndex, day: Int) -> Bool {
  if task >= @tasks.size or is_past_completion(@tasks[task], day) { return false }
  if day >= @today {
    return day == @today and @stopped_today is some(tasks) and tasks.has(task)
  }

  is_delayed(@delays, task, day)
}

pub spec fn is_past_completion(task: Task, day: Int) -> Bool {
  task.last_stoppable is some(last) and last < day
}

pub spec fn is_delayed(delays: [Delay], task: TaskIndex, day: Int) -> Bool {
  any delay in delays {
    delay.tasks.has(task) and delay.days.first <= day <= delay.days.last
  }
}

// Nothing is stopped on or after this day.
pub spec fn Job.first_clear_day(self) -> Int {
  if @stopped_today is none { @today } else { @today + 1 }
}

// The days of work that have been done on the task before this day.
pub spec fn Job.days_done(self, task: TaskIndex, day: Int) -> Int {
  opaque

  claim result >= 0
  decreases (max(day - first_day, 0), 0)

  if task >= @tasks.size or day <= @tasks[task].not_before { return 0 }
  eve = day - 1
  done = @days_done(task, eve)
  is_too_early =
    eve < @today and done + 1 == @tasks[task].work.days and ends_after(@tasks[task], eve)
  is_worked =
    @is_ready(task, eve) and @tasks[task].calendar.is_open(eve) and not @is_stopped(task, eve)
  after_a_day(@tasks[task].work, done, is_worked and not is_too_early)
}

pub spec fn ends_after(task: Task, day: Int) -> Bool {
  task.real_finish() is some(end) and day < end
}

pub spec fn ends_before(task: Task, day: Int) -> Bool {
  task.latest_end() is some(end) and end < day
}

pub spec fn Job.overruns(self, task: TaskIndex, day: Int) -> Bool {
  task < @tasks.size
    and ends_after(@tasks[task], day)
    and not @until(day + 1).is_stopped(task, day)
    and @until(day).days_done(task, day) != @tasks[task].work.days
    and @until(day).days_done(task, day + 1) == @tasks[task].work.days
}

pub spec fn after_a_day(work: Work, days_done: Int, is_worked: Bool) -> Int {
  if days_done == work.days { return days_done }
  if is_worked { days_done + 1 } else if work.is_unbroken { 0 } else { days_done }
}

pub spec fn Job.is_done(self, task: TaskIndex, day: Int) -> Bool {
  decreases (max(day - first_day, 0), 1)

  task < @tasks.size
    and (@days_done(task, day) == @tasks[task].work.days or ends_before(@tasks[task], day))
}

pub spec fn Job.is_ready(self, task: TaskIndex, day: Int) -> Bool {
  decreases (max(day - first_day, 0), 2)

  task < @tasks.size
    and @tasks[task].not_before <= day
    and every earlier in @tasks[task].after { @is_done(earlier, day) }
}

pub spec fn Job.are_done(self, tasks: [TaskIndex], day: Int) -> Bool {
  every task in tasks { @is_done(task, day) }
}

pub spec fn Job.finishes_on(self, tasks: [TaskIndex], finish: Int) -> Bool {
  every day: Int { @are_done(tasks, day) == (finish < day) }
}
