// The earliest dates of linked tasks, and how they move when work is stopped for a day.
import ./calendar { Calendar, Day, Span, Work }

// A task's position in its schedule.
pub type TaskIndex = Size

pub data Task { work: Work, calendar: Frozen<Calendar>, not_before: Day, after: List<TaskIndex> }

// The task's calendar ends before its work does.
pub data DoesNotFit { task: TaskIndex }

// What was left of a task when it was last stopped, and the dates on which that will be done.
type Remainder { work: Work, dates: Span }

// Copies share their tasks, so it's cheap to try a delay on one.
pub type Schedule { tasks: Frozen<List<Task>>, remainders: List<Remainder> }

// Each task has to be listed later than those that it waits for.
pub fn Schedule.new(tasks: [Task]) -> Schedule {
  var schedule = Schedule { tasks: Frozen.of(copy tasks), remainders: [] }
  for index, task in tasks {
    schedule.remainders.push(schedule.place(index, task.work, schedule.ready_day(index)))
  }

  schedule
}

fn Schedule.ready_day(self, task: TaskIndex) -> Int {
  var ready: Int = @tasks[task].not_before
  for earlier in @tasks[task].after { ready = max(ready, @remainders[earlier].dates.last + 1) }
  ready
}

fn Schedule.place(self, task: TaskIndex, work: Work, ready: Int) -> Remainder {
  dates = @tasks[task].calendar.place(work, ready) else fail DoesNotFit { task }
  Remainder { work, dates }
}

// The last day of work on any of these tasks.
pub fn Schedule.finish(self, tasks: [TaskIndex]) -> Day {
  require not tasks.is_empty()

  var last = @remainders[tasks[0]].dates.last
  for task in tasks { last = max(last, @remainders[task].dates.last) }
  last
}

// Only days later than every stop so far can be asked about.
pub fn Schedule.is_worked(self, task: TaskIndex, day: Day) -> Bool {
  @remainders[task].dates.has(day) and @tasks[task].calendar.has(day)
}

// Loses this day's work on the tasks, and moves whatever follows from them. Stops have to come in
// date order, since the work before each is treated as done and forgotten.
pub fn Schedule.stop(edit self, tasks: [TaskIndex], day: Day) {
  var first_moved = @tasks.size
  for task in tasks {
    if not @is_worked(task, day) { continue }
    @remainders[task] = @place(task, @work_left(task, day), day + 1)
    first_moved = min(first_moved, task)
  }

  for task in first_moved..@tasks.size {
    ready = @ready_day(task)
    if ready > @remainders[task].dates.first {
      @remainders[task] = @place(task, @remainders[task].work, ready)
    }
  }
}

// What remains of a task that's stopped on this day. Unbroken work has to start again.
fn Schedule.work_left(self, task: TaskIndex, day: Day) -> Work {
  Remainder { work, dates } = @remainders[task]
  if work.is_unbroken { return work }
  Work { days: work.days - @tasks[task].calendar.count(dates.first, day) }
}
