// The earliest dates of linked tasks, and how they move when work is stopped for a day.
part proofs/schedule, proofs/foretelling

import ./calendar { Calendar, Day, Span, Work }
import ./spec/progress { Job }

// A task's position in its schedule.
pub type TaskIndex = Size

pub data Task {
  work: Work,
  calendar: Frozen<Calendar>,
  not_before: Day,
  after: List<TaskIndex>,

  // The limits that real dates put on it, if any. See limits.stet.
  end: End? = none,
  last_stoppable: Day? = none,  // A completion shows that no later day's work was lost.
}

// Either way, the task never ends later than this day, whatever work is left.
pub type End =
  | on(Day)  // Its own real finish. It overruns rather than end sooner.
  | by(Day)  // A later task's real finish. It may end sooner.

pub fn Task.latest_end(self) -> Day? {
  match try @end {
    :on(day) | :by(day) => day
  }
}

pub fn Task.real_finish(self) -> Day? {
  if @end is some(:on(day)) { day } else { none }
}

pub fn Task.is_stoppable_on(self, day: Day) -> Bool {
  not (@last_stoppable is some(last) and last < day)
}

fn Task.place(self, work: Work, ready: Int) -> Span? {
  claim if result is some(dates) { @has_dates(work, ready, dates) } else { @latest_end() is none }

  end = @latest_end() else return @calendar.place(work, ready)
  @calendar.place_until(work, ready, end)
}

// The task's calendar ends before its work does.
pub data DoesNotFit { task: TaskIndex }

// What was left of a task when it was last stopped, and the dates on which that will be done.
type Remainder {
  work: Work,
  dates: Span,
  ready: ProofOnly<Int>,  // The first day that it could be worked, if its calendar allowed.
}

// Copies share their tasks, so it's cheap to try a delay on one.
pub type Schedule { pub readonly tasks: Frozen<List<Task>>, remainders: List<Remainder> }

// Every task ends on the day that it would if the job were lived through a day at a time.
pub spec fn Schedule.foretells(self, job: Job) -> Bool {
  opaque

  identical(job.tasks, @all_tasks())
    and @is_laid_out(job.first_clear_day())
    and every task, rest in @remainders {
      is_left_of(rest, job, task) and ends_with(rest, job, task)
    }
}

pub spec fn Schedule.all_tasks(self) -> [Task] { @tasks[..] }

// Each task has to be listed later than those that it waits for.
pub fn Schedule.new(tasks: [Task]) -> Schedule {
  proved require every task in tasks { task.can_overrun_until_finished() }
  claim if succeeds {
    identical(result.all_tasks(), tasks) and result.is_laid_out(progress.first_day - 1)
  }

  var schedule = Schedule { tasks: Frozen.of(copy tasks), remainders: [] }
  for index, task in tasks {
    schedule.remainders.push(schedule.place(index, task.work, schedule.ready_day(index)))
  }

  schedule
}

fn Schedule.ready_day(self, task: TaskIndex) -> Int {
  claim @is_ready(task, result) and not @is_ready(task, result - 1)

  var ready: Int = @tasks[task].not_before
  for earlier in @tasks[task].after { ready = max(ready, @remainders[earlier].dates.last + 1) }
  ready
}

fn Schedule.place(self, task: TaskIndex, work: Work, ready: Int) -> Remainder {
  dates = @tasks[task].place(work, ready) else fail DoesNotFit { task }
  Remainder { work, dates, ready: proof_only(ready) }
}

// The last day of work on any of these tasks.
pub fn Schedule.finish(self, tasks: [TaskIndex]) -> Day {
  require not tasks.is_empty()
  claim every job: Job {
    if @foretells(job) { job.finishes_on(tasks, result) }
  }

  var last = @remainders[tasks[0]].dates.last
  for at, task in tasks {
    invariant every seen in tasks[..at] {
      seen < @remainders.size and @remainders[seen].dates.last <= last
    }

    invariant any latest in tasks {
      latest < @remainders.size and last == @remainders[latest].dates.last
    }

    last = max(last, @remainders[task].dates.last)
  }

  last
}

// The last day of work on any task, or the earliest Int if there are no tasks.
pub fn Schedule.end(self) -> Int {
  claim @is_over_after(result)

  @remainders.map(rest => rest.dates.last).max() else Int.min_value()
}

pub spec fn Schedule.is_over_after(self, day: Int) -> Bool {
  every rest in @remainders { rest.dates.last <= day }
}

// The day on which the task is scheduled to end, if that's before its real finish.
pub fn Schedule.early_end(self, task: TaskIndex) -> Day? {
  claim every day: Day { (result == day) == @ends_early_on(task, day) }

  finished = try @tasks[task].real_finish()
  end = @remainders[task].dates.last
  if end < finished { end } else { none }
}

// Whether there's work to stop. There's none on the day of the task's latest end, since it ends
// then regardless, or after a completion has shown that it was done. Only days later than every
// stop so far can be asked about.
pub fn Schedule.is_worked(self, task: TaskIndex, day: Day) -> Bool {
  claim result == @works_on(task, day)

  @remainders[task].dates.has(day)
    and @tasks[task].calendar.has(day)
    and @tasks[task].latest_end() != day
    and @tasks[task].is_stoppable_on(day)
}

// Loses this day's work on the tasks, and moves whatever follows from them. Stops have to come in
// date order, since the work before each is treated as done and forgotten.
pub fn Schedule.stop(edit self, tasks: [TaskIndex], day: Day) {
  proved require @is_laid_out(day)
  claim if succeeds {
    is_after_stop(self, old self, tasks, day) and @is_laid_out(day + 1)
  }

  var first_moved = @tasks.size
  for at, task in tasks {
    invariant every other, rest in @remainders {
      if tasks[..at].has(other) and (old self).works_on(other, day) {
        first_moved <= other and is_resumed(rest, old self, other, day)
      } else {
        identical(rest, (old @remainders)[other])
      }
    }

    if not @is_worked(task, day) { continue }
    @remainders[task] = @place(task, @work_left(task, day), day + 1)
    first_moved = min(first_moved, task)
  }

  prove every task in 0..first_moved { has_moved(self, old self, tasks, task, day) }
  for task in first_moved..@tasks.size {
    // A task waits only for earlier ones, so one pass moves them all.
    invariant every done in 0..task { has_moved(self, old self, tasks, done, day) }

    spec unmoved = self
    ready = @ready_day(task)
    if ready > @remainders[task].dates.first {
      @remainders[task] = @place(task, @remainders[task].work, ready)
    }

    @remainders[task].ready = proof_only(max(unmoved.remainders[task].ready, ready))
    proof one_more_has_moved(self, unmoved, old self, tasks, task, ready, day)
  }
}

// What remains of a task that's stopped on this day. Unbroken work has to start again.
fn Schedule.work_left(self, task: TaskIndex, day: Day) -> Work {
  Remainder { work, dates, .. } = @remainders[task]
  if work.is_unbroken { return work }
  Work { days: work.days - @tasks[task].calendar.count(dates.first, day) }
}
