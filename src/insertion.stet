// Inserts delays into a schedule in date order, to see which of them moved each milestone.
//
// They go in a day at a time, and not a delay at a time. That way no delay gets ahead of one that
// it overlaps, and it makes no difference how a stoppage was split into records. Causes play no
// part here, so reassigning a delay changes who answers for a day, and never which days were lost.
import ./calendar { Day, Span }
import ./ledger { DelayIndex, Impact, Ledger }
import ./progress
import ./schedule { Schedule, TaskIndex }

pub data Delay { tasks: List<TaskIndex>, days: Span }

pub data Milestone { tasks: List<TaskIndex>, completed: Day? = none }

// Whatever the schedule says, nothing holds up a milestone after it has really been reached.
fn Milestone.is_open(self, day: Day) -> Bool { not (@completed is some(last) and last < day) }

pub data Trace {
  ledgers: List<Ledger>,          // One for each milestone.
  stopped_work: Set<DelayIndex>,  // The delays that fell on a working day of one of their tasks.
}

pub fn trace(take forecast: Schedule, milestones: [Milestone], delays: [Delay]) -> Trace {
  proved require forecast.is_laid_out(progress.first_day - 1)

  ledgers = milestones.map(milestone => Ledger(forecast.finish(milestone.tasks)))
  var traced = Trace { ledgers, stopped_work: Set() }
  delayed = span_of_all(delays) else return traced
  starting = by_first_day(delays)

  var active = List<DelayIndex>()  // The day's delays, in order of their starts.
  for day in delayed.first..delayed.last + 1 {
    invariant forecast.is_laid_out(day)

    active.retain(delay => delays[delay].days.has(day))
    if starting.get(day) is some(started) { active.extend(started) }
    stopping =
      active.filter(delay => delays[delay].tasks.any(task => forecast.is_worked(task, day)))
    if stopping.is_empty() { continue }

    traced.stopped_work.extend(stopping)
    insert_day(edit forecast, edit traced.ledgers, day, stopping, milestones, delays)
  }

  traced
}

fn insert_day(
  edit forecast: Schedule,
  edit ledgers: List<Ledger>,
  day: Day,
  stopping: [DelayIndex],
  milestones: [Milestone],
  delays: [Delay],
) {
  proved require forecast.is_laid_out(day)
  claim if succeeds { forecast.is_laid_out(day + 1) }

  trials = stopping.map(delay => (delay, finishes_if(forecast, delays[delay], day, milestones)))
  forecast.stop(stopping.flat_map(delay => delays[delay].tasks), day)

  for index, milestone in milestones {
    if not milestone.is_open(day) { continue }
    impacts = trials.map(((delay, finishes)) => Impact { delay, finish: finishes[index] })
    ledgers[index].record(day, impacts)

    // A chain of tasks has only one in hand on any day, so one day's delays can't add up.
    if ledgers[index].finish != forecast.finish(milestone.tasks) {
      panic("one day's delays move a milestone as far as the worst of them does alone")
    }
  }
}

// When each milestone would finish if this were the day's only delay.
fn finishes_if(forecast: Schedule, delay: Delay, day: Day, milestones: [Milestone]) -> List<Day> {
  proved require forecast.is_laid_out(day)

  var trial = copy forecast
  trial.stop(delay.tasks, day)
  milestones.map(milestone => trial.finish(milestone.tasks))
}

fn span_of_all(delays: [Delay]) -> Span? {
  Span {
    first: try delays.map(delay => delay.days.first).min(),
    last: try delays.map(delay => delay.days.last).max(),
  }
}

fn by_first_day(delays: [Delay]) -> Map<Day, List<DelayIndex>> {
  var starting = Map<Day, List<DelayIndex>>()
  for index, delay in delays { starting.get_or_insert(delay.days.first, []).push(index) }
  starting
}
