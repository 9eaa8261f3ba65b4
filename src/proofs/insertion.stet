// Why inserting one day after another keeps the schedule and the ledgers true to the job.
part of insertion

pub spec fn stopped_by(stoppage: Stoppage, delays: [Delay]) -> [TaskIndex] {
  match stoppage {
    :delay(index) => if index < delays.size { delays[index].tasks } else { [] }
    :overrun(task) => [task]
  }
}

spec fn happens(stoppage: Stoppage, job: Job, day: Int) -> Bool {
  match stoppage {
    :delay(index) =>
      job.delays.get(index) is some(delay) and delay.days.first <= day <= delay.days.last
    :overrun(task) => job.overruns(task, day)
  }
}

// On this one of its days, the stoppage alone would push the finish across the lost day.
pub spec fn costs(
  job: Job,
  milestone: Milestone,
  stoppage: Stoppage,
  today: Int,
  lost: Int,
) -> Bool {
  happens(stoppage, job, today)
    and today <= (milestone.completed else progress.last_day)
    and job.until(today).are_done(milestone.tasks, lost)
    and not job.until(today)
      .stopping(stopped_by(stoppage, job.delays))
      .are_done(milestone.tasks, lost)
}

// The ledger has the milestone's dates without and with the job's stoppages, and puts each day
// between them down to just those that cost it.
pub spec fn is_ledger_of(slipped: Ledger, job: Job, milestone: Milestone) -> Bool {
  opaque

  end = min(job.today, (milestone.completed else progress.last_day) + 1)
  job.until(progress.first_day).finishes_on(milestone.tasks, slipped.planned)
    and job.until(end).finishes_on(milestone.tasks, slipped.finish)
    and every stoppage: Stoppage {
      every lost: Day {
        slipped.blames(stoppage, lost) == has_cost(job, milestone, stoppage, lost)
      }
    }
}

pub spec fn has_cost(job: Job, milestone: Milestone, stoppage: Stoppage, lost: Int) -> Bool {
  any today in progress.first_day..job.today { costs(job, milestone, stoppage, today, lost) }
}

pub spec fn are_ledgers_of(ledgers: [Ledger], job: Job, milestones: [Milestone]) -> Bool {
  ledgers.size == milestones.size
    and every index, milestone in milestones { is_ledger_of(ledgers[index], job, milestone) }
}

spec fn is_traced(
  forecast: Schedule,
  ledgers: [Ledger],
  job: Job,
  milestones: [Milestone],
) -> Bool {
  job.stopped_today is none
    and job.today >= progress.first_day
    and forecast.foretells(job)
    and are_ledgers_of(ledgers, job, milestones)
}

spec fn are_active(active: [DelayIndex], delays: [Delay], day: Int) -> Bool {
  every index: DelayIndex {
    active.has(index)
      == (index < delays.size and delays[index].days.first <= day <= delays[index].days.last)
  }
}

spec fn stops_work(delay: Delay, forecast: Schedule, day: Int) -> Bool {
  delay.days.first <= day <= delay.days.last
    and any task in delay.tasks { forecast.works_on(task, day) }
}

spec fn are_stopping(
  stopping: [DelayIndex],
  forecast: Schedule,
  delays: [Delay],
  day: Int,
) -> Bool {
  every index: DelayIndex {
    stopping.has(index) == (index < delays.size and stops_work(delays[index], forecast, day))
  }
}

spec fn loses_work(stoppage: Stoppage, forecast: Schedule, delays: [Delay], day: Int) -> Bool {
  match stoppage {
    :delay(index) => delays.get(index) is some(delay) and stops_work(delay, forecast, day)
    :overrun(task) =>
      forecast.ends_early_on(task, day) and not progress.is_delayed(delays, task, day)
  }
}

spec fn are_stoppages(
  stoppages: [Stoppage],
  forecast: Schedule,
  delays: [Delay],
  day: Int,
) -> Bool {
  every stoppage: Stoppage {
    stoppages.has(stoppage) == loses_work(stoppage, forecast, delays, day)
  }
}

proof fn whole_day_foretells(
  now: Schedule,
  was: Schedule,
  stopped: [TaskIndex],
  stoppages: [Stoppage],
  job: Job,
) {
  require was.foretells(job),
    job.stopped_today is none,
    are_stoppages(stoppages, was, job.delays, job.today)
  require schedule.is_after_stop(now, was, stopped, job.today), progress.has_positions(job.delays)
  require every task: TaskIndex {
    stopped.has(task) == any stoppage in stoppages { stopped_by(stoppage, job.delays).has(task) }
  }

  claim now.foretells(job.until(job.today + 1))

  spec day = job.today
  prove every task: TaskIndex {
    if was.works_on(task, day) {
      schedule.loses_day(job.until(day + 1), was, task, day) == stopped.has(task)
    }
  } by {
    prove stoppages.has(:overrun(task)) == loses_work(:overrun(task), was, job.delays, day)
    prove every index, delay in job.delays {
      stoppages.has(:delay(index)) == stops_work(delay, was, day)
    }
  }

  schedule.stop_foretells(now, was, stopped, job, job.until(day + 1))
}

proof fn stays_closed(slipped: Ledger, job: Job, milestone: Milestone, until: Int) {
  require is_ledger_of(slipped, job, milestone),
    job.today <= until,
    milestone.completed is some(last) and last < job.today
  claim is_ledger_of(slipped, job.until(until), milestone)
}

proof fn all_stay_closed(ledgers: [Ledger], job: Job, milestones: [Milestone], until: Int) {
  require are_ledgers_of(ledgers, job, milestones), job.today <= until
  require every milestone in milestones { milestone.completed is some(last) and last < job.today }
  claim are_ledgers_of(ledgers, job.until(until), milestones)
}

// The impacts are those of today's stoppages.
spec fn are_impacts(impacts: [Impact], forecast: Schedule, job: Job, milestone: Milestone) -> Bool {
  (every impact in impacts {
    loses_work(impact.stoppage, forecast, job.delays, job.today)
      and job.stopping(stopped_by(impact.stoppage, job.delays))
        .finishes_on(milestone.tasks, impact.finish)
  })
    and every stoppage: Stoppage {
      if loses_work(stoppage, forecast, job.delays, job.today) {
        any impact in impacts { impact.stoppage == stoppage }
      }
    }
}

proof fn records_the_day(
  now: Ledger,
  was: Ledger,
  impacts: [Impact],
  forecast: Schedule,
  job: Job,
  milestone: Milestone,
) {
  spec next = job.until(job.today + 1)

  require forecast.foretells(job), job.stopped_today is none
  require progress.first_day <= job.today <= (milestone.completed else progress.last_day)
  require is_ledger_of(was, job, milestone), are_impacts(impacts, forecast, job, milestone)
  require now.has_recorded(impacts, was),
    now.planned == was.planned,
    next.finishes_on(milestone.tasks, now.finish)

  claim is_ledger_of(now, next, milestone)

  prove every stoppage: Stoppage {
    every lost: Day {
      costs(job, milestone, stoppage, job.today, lost)
        == (was.finish < lost and ledger.reaches(impacts, stoppage, lost))
    }
  } by {
    if stoppage is :overrun(task) {
      schedule.overruns_are_foretold(forecast, job, task)
    } else if happens(stoppage, job, job.today)
        and not loses_work(stoppage, forecast, job.delays, job.today) {
      schedule.idle_day_foretells(forecast, job, job.stopping(stopped_by(stoppage, job.delays)))
    }
  }

  ledger.slips_are_in_order(was)
}

spec fn has_no_early_end(forecast: Schedule, from: Int, until: Int) -> Bool {
  every task: TaskIndex {
    every day in from..until { not forecast.ends_early_on(task, day) }
  }
}

spec fn are_dated(dated: [TaskIndex], tasks: [schedule.Task]) -> Bool {
  every task: TaskIndex {
    dated.has(task) == (task < tasks.size and tasks[task].real_finish() is not none)
  }
}

// A task that would end early either overruns or is stopped by a delay.
proof fn early_ends_lose_work(forecast: Schedule, job: Job, stoppages: [Stoppage]) {
  spec day = job.today

  require forecast.foretells(job), job.stopped_today is none, progress.has_positions(job.delays)
  require are_stoppages(stoppages, forecast, job.delays, day), stoppages.size == 0
  require every delay in job.delays { not stops_work(delay, forecast, day) }

  claim has_no_early_end(forecast, day, day + 1)

  prove every task: TaskIndex { not forecast.ends_early_on(task, day) } by {
    prove stoppages.has(:overrun(task)) == loses_work(:overrun(task), forecast, job.delays, day)
  }
}

proof fn quiet_day(forecast: Schedule, ledgers: [Ledger], job: Job, milestones: [Milestone]) {
  spec next = job.until(job.today + 1)

  require is_traced(forecast, ledgers, job, milestones), job.today <= progress.last_day
  require every delay in job.delays { not stops_work(delay, forecast, job.today) }
  require has_no_early_end(forecast, job.today, job.today + 1)

  claim is_traced(forecast, ledgers, next, milestones)

  schedule.idle_day_foretells(forecast, job, next)
  prove every index, milestone in milestones { is_ledger_of(ledgers[index], next, milestone) } by {
    if job.today <= (milestone.completed else progress.last_day) {
      schedule.foretold_alike(forecast, job, next, milestone.tasks)
      ledger.slips_are_in_order(ledgers[index])
      records_the_day(ledgers[index], ledgers[index], [], forecast, job, milestone)
    }
  }
}

proof fn quiet_days(
  forecast: Schedule,
  ledgers: [Ledger],
  job: Job,
  milestones: [Milestone],
  until: Int,
) {
  require is_traced(forecast, ledgers, job, milestones), job.today <= until <= progress.last_day + 1
  require forecast.is_over_after(job.today - 1)
    or every delay in job.delays { delay.days.last < job.today or until <= delay.days.first }
  require has_no_early_end(forecast, job.today, until)
  claim is_traced(forecast, ledgers, job.until(until), milestones)
  decreases until - job.today

  if job.today < until {
    quiet_days(forecast, ledgers, job, milestones, until - 1)
    quiet_day(forecast, ledgers, job.until(until - 1), milestones)
  }
}
