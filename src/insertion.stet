// Inserts delays into a schedule in date order, to see which of them moved each milestone.
//
// They go in a day at a time, and not a delay at a time. That way no delay gets ahead of one that
// it overlaps, and it makes no difference how a stoppage was split into records. Causes play no
// part here, so reassigning a delay changes who answers for a day, and never which days were lost.
//
// Overruns go in with them, each as a one-day delay to its task, so that no task ends before its
// real finish.
part proofs/insertion

import ./calendar { Day, Span }
import ./ledger { DelayIndex, Impact, Ledger, Stoppage }
import ./schedule { DoesNotFit, Schedule, TaskIndex }
import ./spec/progress { Job }

pub data Delay { tasks: List<TaskIndex>, days: Span }

pub data Milestone { tasks: List<TaskIndex>, completed: Day? = none }

// A completion cuts delays off in two places. A task's `last_stoppable` keeps them out of the
// schedule, which all the milestones share, and so it's what spares the others. This closes the
// milestone's own ledger. Its tasks can't move by then, so closing it changes no figure. But it
// lets `trace` stop once all are closed, and it's what `scenario.as_delayed` says of a delayed
// finish.
fn Milestone.is_open_on(self, day: Day) -> Bool { not (@completed is some(last) and last < day) }

// None if any milestone has no completion.
fn last_completion(milestones: [Milestone]) -> Day? {
  if milestones.any(milestone => milestone.completed is none) { return none }
  milestones.filter_map(milestone => milestone.completed).max()
}

pub data Trace {
  ledgers: List<Ledger>,          // One for each milestone.
  stopped_work: Set<DelayIndex>,  // The delays that stopped work which a milestone still needed.
}

pub fn trace(take forecast: Schedule, milestones: [Milestone], delays: [Delay]) -> Trace {
  proved require forecast.is_laid_out(progress.first_day - 1)
  spec job = progress.whole_job((old forecast).all_tasks(), delays)

  claim if succeeds { are_ledgers_of(result.ledgers, job, milestones) }

  ledgers = milestones.map(milestone => Ledger(forecast.finish(milestone.tasks)))
  spec plan = job.until(progress.first_day)
  prove is_traced(forecast, ledgers, plan, milestones) by {
    schedule.plan_foretells(forecast, plan)
  }

  var traced = Trace { ledgers, stopped_work: Set() }
  dated = dated_tasks(forecast.tasks[..])
  var next_early = next_early_end(forecast, dated)
  to_insert = days_to_insert(delays, forecast.tasks[..], next_early) else {
    proof quiet_days(forecast, traced.ledgers, plan, milestones, job.today)
    return traced
  }

  proof quiet_days(forecast, traced.ledgers, plan, milestones, to_insert.first)
  starting = by_first_day(delays)
  last_open = last_completion(milestones)
  var last_worked = forecast.end()
  var active = List<DelayIndex>()  // The day's delays, in order of their starts.
  for day in to_insert.first..to_insert.last + 1 {
    // Each morning, the schedule and the ledgers hold all the earlier delays and overruns.
    invariant is_traced(forecast, traced.ledgers, job.until(day), milestones)
    invariant has_no_early_end(forecast, progress.first_day, next_early else job.today)

    // Later days count for no milestone.
    if last_open is some(last) and last < day {
      proof all_stay_closed(traced.ledgers, job.until(day), milestones, job.today)
      return traced
    }

    if day > last_worked {
      proof quiet_days(forecast, traced.ledgers, job.until(day), milestones, job.today)
      return traced
    }

    active.retain(delay => delays[delay].days.has(day))
    if starting.get(day) is some(started) { active.extend(started) }
    prove are_active(active, delays, day)

    stopping =
      active.filter(delay => delays[delay].tasks.any(task => forecast.is_worked(task, day)))
    prove are_stopping(stopping, forecast, delays, day)
    var stoppages = stopping.map(delay => Stoppage.delay(delay))
    if next_early is some(end) and end <= day {
      stoppages.extend(overruns_on(day, forecast, dated, stopping, delays))
    }

    prove are_stoppages(stoppages, forecast, delays, day)
    if stoppages.is_empty() {
      proof early_ends_lose_work(forecast, job.until(day), stoppages)
      proof quiet_day(forecast, traced.ledgers, job.until(day), milestones)
      continue
    }

    for delay in stopping { refuse_if_endless(delays[delay], forecast, day) }
    traced.stopped_work.extend(stopping)
    insert_day(edit forecast, edit traced.ledgers, day, stoppages, milestones, delays)
    last_worked = forecast.end()
    next_early = next_early_end(forecast, dated)
  }

  proof quiet_days(forecast, traced.ledgers, job.until(to_insert.last + 1), milestones, job.today)
  traced
}

// The tasks that have real finishes.
fn dated_tasks(tasks: [schedule.Task]) -> List<TaskIndex> {
  claim are_dated(result, tasks)

  var dated = List<TaskIndex>()
  for index, task in tasks {
    if task.real_finish() is not none { dated.push(index) }
  }

  dated
}

// Nothing overruns before this day, so the tasks needn't be looked at until then.
fn next_early_end(forecast: Schedule, dated: [TaskIndex]) -> Day? {
  proved require are_dated(dated, forecast.all_tasks())
  claim has_no_early_end(forecast, progress.first_day, result else (progress.last_day + 1))

  dated.filter_map(task => forecast.early_end(task)).min()
}

// A task that would end today, before its real finish, overruns unless a delay is stopping it.
fn overruns_on(
  day: Day,
  forecast: Schedule,
  dated: [TaskIndex],
  stopping: [DelayIndex],
  delays: [Delay],
) -> List<Stoppage> {
  proved require are_dated(dated, forecast.all_tasks()), forecast.is_laid_out(day)
  proved require are_stopping(stopping, forecast, delays, day)
  claim every stoppage: Stoppage {
    result.has(stoppage)
      == (stoppage is :overrun(_) and loses_work(stoppage, forecast, delays, day))
  }

  excused = Set.of(stopping.flat_map(delay => delays[delay].tasks))
  prove every task: TaskIndex {
    if forecast.ends_early_on(task, day) {
      excused.has(task) == progress.is_delayed(delays, task, day)
    }
  }

  overrunning = dated.filter(task => forecast.early_end(task) == day and not excused.has(task))
  prove every task: TaskIndex {
    overrunning.has(task) == loses_work(:overrun(task), forecast, delays, day)
  }

  overrunning.map(task => Stoppage.overrun(task))
}

// Work that's stopped until the last date can never be done, unless a real finish ends it or a
// completion ends the delay. Inserting each of those days would come to the same refusal, but there
// are millions of them.
fn refuse_if_endless(delay: Delay, forecast: Schedule, day: Day) {
  if delay.days.last < calendar.last_day { return }
  for task in delay.tasks {
    whole = forecast.tasks[task]
    is_never_released = whole.end is none and whole.is_stoppable_on(calendar.last_day)
    if is_never_released and forecast.is_worked(task, day) { fail DoesNotFit { task } }
  }
}

fn insert_day(
  edit forecast: Schedule,
  edit ledgers: List<Ledger>,
  day: Day,
  stoppages: [Stoppage],
  milestones: [Milestone],
  delays: [Delay],
) {
  proved require is_traced(
    forecast,
    ledgers,
    progress.whole_job(forecast.all_tasks(), delays).until(day),
    milestones,
  )
  proved require are_stoppages(stoppages, forecast, delays, day)
  spec job = progress.whole_job((old forecast).all_tasks(), delays).until(day)

  claim if succeeds { is_traced(forecast, ledgers, job.until(day + 1), milestones) }

  trials = stoppages.map(stoppage => {
    (stoppage, finishes_if(forecast, tasks_of(stoppage, delays), day, milestones))
  })

  stopped = stoppages.flat_map(stoppage => tasks_of(stoppage, delays))
  forecast.stop(stopped, day)
  proof whole_day_foretells(forecast, old forecast, stopped, stoppages, job)

  for index, milestone in milestones {
    invariant ledgers.size == milestones.size
    invariant every done in 0..index {
      is_ledger_of(ledgers[done], job.until(day + 1), milestones[done])
    }

    invariant every later in index..ledgers.size {
      is_ledger_of(ledgers[later], job, milestones[later])
    }

    spec earlier = ledgers[index]
    if not milestone.is_open_on(day) {
      proof stays_closed(earlier, job, milestone, day + 1)
      continue
    }

    impacts = trials.map(((stoppage, finishes)) => Impact { stoppage, finish: finishes[index] })
    ledgers[index].record(day, impacts)

    // A chain of tasks has only one in hand on any day, so one day's delays can't add up.
    if ledgers[index].finish != forecast.finish(milestone.tasks) {
      panic("one day's delays move a milestone as far as the worst of them does alone")
    }

    proof records_the_day(ledgers[index], earlier, impacts, old forecast, job, milestone)
  }
}

fn tasks_of(stoppage: Stoppage, delays: [Delay]) -> List<TaskIndex> {
  claim identical(result, stopped_by(stoppage, delays))

  match stoppage {
    :delay(delay) => delays[delay].tasks
    :overrun(task) => [task]
  }
}

// When each milestone would finish if only these tasks were stopped on this day.
fn finishes_if(
  forecast: Schedule,
  stopped: [TaskIndex],
  day: Day,
  milestones: [Milestone],
) -> List<Day> {
  proved require forecast.is_laid_out(day)
  claim if succeeds { result.size == milestones.size }
  claim every job: Job {
    if succeeds and forecast.foretells(job) and job.is_at(day) {
      every index, milestone in milestones {
        job.stopping(stopped).finishes_on(milestone.tasks, result[index])
      }
    }
  }

  var trial = copy forecast
  trial.stop(stopped, day)
  prove every job: Job {
    if forecast.foretells(job) and job.is_at(day) { trial.foretells(job.stopping(stopped)) }
  } by {
    schedule.stop_foretells(trial, forecast, stopped, job, job.stopping(stopped))
  }

  milestones.map(milestone => trial.finish(milestone.tasks))
}

// No delay or overrun falls outside these days.
fn days_to_insert(delays: [Delay], tasks: [schedule.Task], first_early_end: Day?) -> Span? {
  claim every delay in delays {
    result is some(all) and all.first <= delay.days.first and delay.days.last <= all.last
  }

  claim if first_early_end is some(end) {
    every task in tasks {
      if task.real_finish() is not none { result is some(all) and all.first <= end }
    }
  }

  claim every task in tasks {
    if task.real_finish() is some(finished) and result is some(all) { finished <= all.last }
  }

  var firsts = delays.map(delay => delay.days.first)
  if first_early_end is some(end) { firsts.push(end) }
  lasts = delays.map(delay => delay.days.last) + tasks.filter_map(task => task.real_finish())
  Span { first: try firsts.min(), last: try lasts.max() }
}

fn by_first_day(delays: [Delay]) -> Map<Day, List<DelayIndex>> {
  claim every day: Day {
    every index: DelayIndex {
      (result.get(day) is some(started) and started.has(index))
        == (index < delays.size and delays[index].days.first == day)
    }
  }

  var starting = Map<Day, List<DelayIndex>>()
  for index, delay in delays { starting.get_or_insert(delay.days.first, []).push(index) }
  starting
}
