// Why a schedule that's laid out, and then stopped in date order, agrees with the day-by-day job.
part of schedule

// The job has just this much left when the remainder is ready, and loses none of its working days.
// If the remainder lasts until its latest end, it only matters that there's no less left.
spec fn is_left_of(rest: Remainder, job: Job, task: TaskIndex) -> Bool {
  if task >= job.tasks.size { return false }
  left = job.tasks[task].work.days - job.days_done(task, rest.ready)
  if is_cut_off(rest, job, task) { return rest.work.days <= left }
  rest.work.days == left
    and (job.tasks[task].real_finish() is none or job.today <= rest.dates.last)
    and every day in rest.dates.first..rest.dates.last + 1 {
      not (job.tasks[task].calendar.is_open(day) and job.is_stopped(task, day))
    }
}

spec fn is_cut_off(rest: Remainder, job: Job, task: TaskIndex) -> Bool {
  task < job.tasks.size and job.tasks[task].latest_end() == rest.dates.last
}

spec fn ends_with(rest: Remainder, job: Job, task: TaskIndex) -> Bool {
  every day: Int { job.is_done(task, day) == (rest.dates.last < day) }
}

proof fn stays_done(job: Job, task: TaskIndex, from: Int, until: Int) {
  require from <= until
  claim if job.is_done(task, from) { job.is_done(task, until) }
  claim if task < job.tasks.size and job.days_done(task, from) == job.tasks[task].work.days {
    job.days_done(task, until) == job.days_done(task, from)
  }

  decreases until - from

  if from < until { stays_done(job, task, from, until - 1) }
}

proof fn stays_ready(job: Job, task: TaskIndex, from: Int, until: Int) {
  require from <= until, task < job.tasks.size
  claim if job.is_ready(task, from) { job.is_ready(task, until) }

  prove every earlier in job.tasks[task].after {
    if job.is_done(earlier, from) { job.is_done(earlier, until) }
  } by {
    stays_done(job, earlier, from, until)
  }
}

proof fn waits_until_ready(job: Job, task: TaskIndex, day: Int) {
  require task < job.tasks.size, not job.is_ready(task, day - 1)
  claim job.days_done(task, day) == 0
  decreases max(day - progress.first_day, 0)

  if day > progress.first_day { waits_until_ready(job, task, day - 1) }
}

spec fn is_under_way(rest: Remainder, job: Job, task: TaskIndex) -> Bool {
  is_left_of(rest, job, task) and fits(rest, job.tasks[task]) and job.is_ready(task, rest.ready)
}

proof fn uses_each_open_day(rest: Remainder, job: Job, task: TaskIndex, day: Int) {
  require is_under_way(rest, job, task), not is_cut_off(rest, job, task), not rest.work.is_unbroken
  require rest.ready <= day <= rest.dates.last + 1

  spec whole = job.tasks[task]

  claim job.days_done(task, day)
    == whole.work.days - whole.calendar.open_days(day, rest.dates.last + 1)

  decreases day - rest.ready

  if day > rest.ready {
    uses_each_open_day(rest, job, task, day - 1)
    stays_ready(job, task, rest.ready, day - 1)
  }
}

// What's done of unbroken work is a run of open days, so it can't end before the first that fits.
proof fn uses_a_run_of_days(rest: Remainder, job: Job, task: TaskIndex, day: Int) {
  require is_under_way(rest, job, task), not is_cut_off(rest, job, task), rest.work.is_unbroken
  require rest.ready <= day <= rest.dates.last + 1

  spec done = job.days_done(task, day)
  spec working = job.tasks[task].calendar

  claim rest.ready <= day - done <= rest.dates.first and 0 <= done <= rest.work.days
  claim working.open_days(day - done, day) == done

  decreases day - rest.ready

  if day > rest.ready {
    uses_a_run_of_days(rest, job, task, day - 1)
    stays_ready(job, task, rest.ready, day - 1)
    if day > rest.dates.first {
      calendar.open_days_are_bounded(working, rest.dates.first, day - 1)
      calendar.open_days_are_bounded(working, day, rest.dates.last + 1)
    }
  }
}

// Work that lasts until its latest end gains at most its open days, so it isn't done any sooner.
proof fn falls_short(rest: Remainder, job: Job, task: TaskIndex, day: Int) {
  require is_under_way(rest, job, task), is_cut_off(rest, job, task)
  require rest.ready <= day <= rest.dates.last

  spec done = job.days_done(task, day)
  spec whole = job.tasks[task]

  claim done < whole.work.days
    and if rest.work.is_unbroken {
      rest.ready <= day - done and whole.calendar.open_days(day - done, day) == done
    } else {
      done <= whole.work.days - rest.work.days + whole.calendar.open_days(rest.ready, day)
    }

  decreases day - rest.ready

  if day > rest.ready { falls_short(rest, job, task, day - 1) }
}

// A task ends as scheduled if those that it waits for do.
proof fn ends_as_scheduled(forecast: Schedule, job: Job, task: TaskIndex) {
  require identical(job.tasks, forecast.all_tasks()), forecast.is_placed(task)

  spec rest = forecast.remainders[task]

  require is_left_of(rest, job, task)
  require every earlier in 0..task { ends_with(forecast.remainders[earlier], job, earlier) }

  claim ends_with(rest, job, task)

  if is_cut_off(rest, job, task) {
    if rest.ready <= rest.dates.last {
      falls_short(rest, job, task, rest.dates.last)
    } else {
      stays_done(job, task, rest.dates.last, rest.ready)
    }
  } else if rest.work.is_unbroken {
    uses_a_run_of_days(rest, job, task, rest.dates.last)
  } else {
    uses_each_open_day(rest, job, task, rest.dates.last)
  }

  prove every day: Int { job.is_done(task, day) == (rest.dates.last < day) } by {
    if day <= rest.dates.last {
      stays_done(job, task, day, rest.dates.last)
    } else {
      stays_done(job, task, rest.dates.last + 1, day)
    }
  }
}

// It's enough to know what's left of the tasks that have been touched.
proof fn all_end_as_scheduled(forecast: Schedule, job: Job, count: Int) {
  require identical(job.tasks, forecast.all_tasks()), 0 <= count <= forecast.remainders.size
  require every task, rest in forecast.remainders {
    forecast.is_placed(task)
      and (is_left_of(rest, job, task)
        or (forecast.is_untouched(task) and rest.ready >= job.first_clear_day()))
  }

  claim every task in 0..count {
    is_left_of(forecast.remainders[task], job, task)
      and ends_with(forecast.remainders[task], job, task)
  }

  decreases count

  if count > 0 {
    spec task = count - 1
    spec rest = forecast.remainders[task]
    all_end_as_scheduled(forecast, job, task)
    if not is_left_of(rest, job, task) { waits_until_ready(job, task, rest.ready) }
    ends_as_scheduled(forecast, job, task)
  }
}

pub proof fn plan_foretells(plan: Schedule, job: Job) {
  require plan.is_laid_out(progress.first_day - 1), identical(job.tasks, plan.all_tasks())
  require job.today == progress.first_day, job.stopped_today is none
  claim plan.foretells(job)

  all_end_as_scheduled(plan, job, plan.remainders.size)
}

pub spec fn share_past(a: Job, b: Job, today: Int) -> Bool {
  identical(a.tasks, b.tasks) and today <= min(a.today, b.today) and every task: TaskIndex {
    every day in progress.first_day..today { a.is_stopped(task, day) == b.is_stopped(task, day) }
  }
}

// Later stops don't change what has been done.
proof fn past_is_fixed(a: Job, b: Job, day: Int) {
  require share_past(a, b, day)
  claim every task: TaskIndex { a.days_done(task, day) == b.days_done(task, day) }
  decreases max(day - progress.first_day, 0)

  if day > progress.first_day { past_is_fixed(a, b, day - 1) }
}

// The task is stopped on this day, or the job has been through it and the task would end too early.
pub spec fn loses_day(job: Job, forecast: Schedule, task: TaskIndex, day: Int) -> Bool {
  job.is_stopped(task, day) or (day < job.today and forecast.ends_early_on(task, day))
}

// `next` is the same job with one more day's stops. Those that fall on no work can be left out.
pub proof fn stop_foretells(
  now: Schedule,
  was: Schedule,
  stopped: [TaskIndex],
  job: Job,
  next: Job,
) {
  spec day = job.today

  require was.foretells(job), job.stopped_today is none, is_after_stop(now, was, stopped, day)
  require share_past(job, next, day), next.first_clear_day() == day + 1
  require every task: TaskIndex {
    if was.works_on(task, day) { loses_day(next, was, task, day) == stopped.has(task) }
  }

  claim now.foretells(next)

  prove every task, rest in now.remainders {
    is_left_of(rest, next, task) or (now.is_untouched(task) and rest.ready > day)
  } by {
    spec earlier = was.remainders[task]
    if stopped.has(task) and was.works_on(task, day) {
      past_is_fixed(job, next, day)
      prove not job.is_done(task, day)
      if is_cut_off(earlier, job, task) {
        falls_short(earlier, job, task, day)
      } else if not earlier.work.is_unbroken {
        uses_each_open_day(earlier, job, task, day)
      }

      if was.ends_early_on(task, day) { prove job.is_done(task, day + 1) }
    } else if earlier.ready <= day {
      past_is_fixed(job, next, earlier.ready)
    }
  }

  all_end_as_scheduled(now, next, now.remainders.size)
}

// Stops that fall on no work change nothing.
pub proof fn idle_day_foretells(forecast: Schedule, job: Job, next: Job) {
  require forecast.foretells(job), job.stopped_today is none
  require share_past(job, next, job.today), next.first_clear_day() == job.today + 1
  require every task: TaskIndex {
    not (forecast.works_on(task, job.today) and loses_day(next, forecast, task, job.today))
  }

  claim forecast.foretells(next)

  stop_foretells(forecast, forecast, [], job, next)
}

pub proof fn foretold_alike(forecast: Schedule, a: Job, b: Job, tasks: [TaskIndex]) {
  require forecast.foretells(a), forecast.foretells(b)
  claim every day: Int { a.are_done(tasks, day) == b.are_done(tasks, day) }
}

// The schedule shows which tasks overrun today.
pub proof fn overruns_are_foretold(forecast: Schedule, job: Job, task: TaskIndex) {
  require forecast.foretells(job), job.stopped_today is none

  spec day = job.today

  claim job.overruns(task, day)
    == (forecast.ends_early_on(task, day) and not progress.is_delayed(job.delays, task, day))
  claim if forecast.ends_early_on(task, day) { forecast.works_on(task, day) }

  if task < job.tasks.size {
    spec end = forecast.remainders[task].dates.last
    if end < day { stays_done(job, task, end + 1, day) }
    prove job.is_done(task, day + 1) == (forecast.remainders[task].dates.last <= day)
  }
}
