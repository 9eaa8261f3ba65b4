// Compares the library with a slow model, which lives through the whole job a day at a time for
// each question that it asks. It shares no code with the library.
import charges {
  Assessment, Delay, DelayFinding, Dispute, Effect, Fault, Milestone, MilestoneFinding, Outcome,
  Period, Problem, SharedFaultRule, Tally, Task,
}
import time { Date }
import ../calendar { last_day }
import ./helpers/answers { assess_promptly }
import ./helpers/dates { on_day }
import ./helpers/drawn {
  awaited_by, horizon, random_dispute, short_of_closures, undated_or_dated, with_real_finishes,
}

fn is_track_free(facts: Dispute, task: Task, day: Int) -> Bool {
  track = task.track else return true
  facts.closures.any(
    closure => closure.track == track
      and closure.from.day_number() <= day <= closure.to.day_number()
  )
}

// The days on which each task was worked, apart from any that had to be redone. A task that was
// never done is left out, and one that was cut short has its latest end as its last day.
type Diary = Map<Text, List<Int>>

// Does the job, with only those days of each delay that `is_inserted` accepts.
fn diary_with(facts: Dispute, is_inserted: fn(Delay, Int) -> Bool) -> Diary {
  var worked = Diary(), done = Diary()
  latest_ends = facts.tasks.map(task => latest_end(facts, task)?.day_number())
  for day in facts.start.day_number()..horizon {
    if done.size == facts.tasks.size { break }
    for task in tasks_in_hand(facts, done) {
      is_stopped = facts.delays.any(delay => {
        delay.tasks.has(task.id)
          and delay.from.day_number() <= day <= delay.to.day_number()
          and is_inserted(delay, day)
      }) and not is_past_completion(facts, task.id, day)

      is_too_soon = task.not_before is some(date) and day < date.day_number()
      edit days = worked.get_or_insert(task.id, [])
      if not is_stopped and not is_too_soon and is_track_free(facts, task, day) {
        days.push(day)
      } else if task.unbroken {
        days.clear()
      }

      if days.size == task.days { done[task.id] = days }
    }

    for at, task in facts.tasks {
      if latest_ends[at] != day or done.has(task.id) { continue }
      done[task.id] = scheduled_part(facts, task, worked.get(task.id) else []) + [day]
    }
  }

  done
}

// Unbroken work isn't scheduled in a closure that's too short for it.
fn scheduled_part(facts: Dispute, task: Task, days: [Int]) -> List<Int> {
  first = days.first() else return []
  for day in first..first + task.days {
    if task.unbroken and not is_track_free(facts, task, day) { return [] }
  }

  days
}

// The task's real finish, or else the earliest of any needed task that comes after it.
fn latest_end(facts: Dispute, task: Task) -> Date? {
  task.finished
    else facts.tasks
      .filter(later => later.finished is not none and is_needed(facts, later.id))
      .filter(later => awaited_by(later.after, facts).has(task))
      .filter_map(later => later.finished)
      .min()
}

fn is_finished_by(facts: Dispute, id: Str, day: Int) -> Bool {
  facts.tasks.any(
    task => task.id == id and latest_end(facts, task) is some(date) and date <= on_day(day)
  )
}

fn tasks_in_hand(facts: Dispute, done: Diary) -> List<Task> {
  facts.tasks.filter(task => not done.has(task.id) and task.after.all(id => done.has(id)))
}

fn diary_before(facts: Dispute, today: Int) -> Diary { diary_with(facts, (_, day) => day < today) }

// As if this were today's only delay.
fn diary_with_only(facts: Dispute, only: Delay, today: Int) -> Diary {
  diary_with(facts, (delay, day) => day < today or (day == today and delay.id == only.id))
}

fn finish_in(diary: Diary, milestone: Milestone) -> Int {
  milestone.tasks.flat_map(id => diary[id]).max() else panic("a milestone has some work")
}

fn days_of(delay: Delay) -> List<Int> {
  delay.from.through(delay.to).map(date => date.day_number())
}

fn delayed_days(facts: Dispute) -> List<Int> {
  Set.of(facts.delays.flat_map(days_of)).keys().sorted()
}

fn is_open(milestone: Milestone, today: Int) -> Bool {
  not (milestone.completed is some(date) and date.day_number() < today)
}

// A milestone that needs the task was completed before today, so no delay stops it any more.
fn is_past_completion(facts: Dispute, id: Str, today: Int) -> Bool {
  facts.milestones.any(milestone => {
    not is_open(milestone, today) and awaited_by(milestone.tasks, facts).any(task => task.id == id)
  })
}

const overrun_prefix = "overrun of "

// Lists each overrun as a one-day contractor's delay, after the dispute's own delays.
fn with_overruns(listed: Dispute) -> Dispute {
  var facts = listed
  last_finish = listed.tasks.filter_map(task => task.finished).max() else return facts
  for today in listed.start.day_number()..last_finish.day_number() {
    diary = diary_before(facts, today)
    (from, to) = (on_day(today), on_day(today))
    for task in listed.tasks {
      is_early = task.finished is some(date) and to < date and diary[task.id].last() == today
      is_excused =
        listed.delays.any(delay => delay.tasks.has(task.id) and delay.from <= to <= delay.to)
      if is_early and not is_excused {
        id = overrun_prefix + task.id
        facts.delays.push(Delay { id, tasks: [task.id], from, to, cause: :contractor })
      }
    }
  }

  facts
}

// A day that a milestone's finish was pushed across.
data LostDay { day: Int, delays: List<Delay>, arose_on: Int, is_knock_on: Bool }

fn lost_days(facts: Dispute, milestone: Milestone) -> List<LostDay> {
  var lost = List<LostDay>()
  for today in delayed_days(facts) {
    if not is_open(milestone, today) { break }
    finish = finish_in(diary_before(facts, today), milestone)
    moved = finish_in(diary_before(facts, today + 1), milestone)
    if moved == finish { continue }
    alone = facts.delays
      .filter(delay => delay.from <= on_day(today) <= delay.to)
      .sorted_by(delay => delay.from)
      .map(delay => (delay, finish_in(diary_with_only(facts, delay, today), milestone)))

    for day in finish + 1..=moved {
      delays = alone.filter(((_, reached)) => reached >= day).map(((delay, _)) => delay)
      lost.push(LostDay { day, delays, arose_on: today, is_knock_on: day > finish + 1 })
    }
  }

  lost
}

fn is_clients(facts: Dispute, delay: Delay) -> Bool {
  delay.cause == :client or facts.reassigned.has(delay.id)
}

fn is_out_of_time(facts: Dispute, delay: Delay) -> Bool {
  is_clients(facts, delay)
    and facts.notice_days is some(days)
    and delay.notified is some(date)
    and date > on_day(delay.from.day_number() + days)
}

// A delay that was recorded as neutral never is, or accepting it could cost the contractor.
fn is_contractors(facts: Dispute, delay: Delay) -> Bool {
  delay.cause != :neutral and (not is_clients(facts, delay) or is_out_of_time(facts, delay))
}

fn LostDay.fault(self, facts: Dispute) -> Fault {
  by_client = @delays.any(delay => is_clients(facts, delay) and not is_out_of_time(facts, delay))
  by_contractor = @delays.any(delay => is_contractors(facts, delay))
  match (by_client, by_contractor) {
    (true, true) => :both
    (true, false) => :client
    (false, true) => :contractor
    (false, false) => :neither
  }
}

fn LostDay.ids(self) -> List<Text> { @delays.map(delay => delay.id) }

fn periods_of(lost: [LostDay], due: Int, facts: Dispute) -> List<Period> {
  runs = lost.chunks_by(day => (day.ids(), if day.is_knock_on { some(day.arose_on) } else { none }))
  runs.map(run => Period {
    from: on_day(run[0].day),
    to: on_day(run[run.size - 1].day),
    days_past_due: run.count(late => late.day > due),
    delays: run[0].ids().filter(id => not id.starts_with(overrun_prefix)),
    overruns: run[0].ids()
      .filter(id => id.starts_with(overrun_prefix))
      .map(id => id.replace(overrun_prefix, "")),
    fault: run[0].fault(facts),
    arose_on: on_day(run[0].arose_on),
    is_knock_on: run[0].is_knock_on,
  })
}

fn tally_of(lost: [LostDay], due: Int, facts: Dispute) -> Tally {
  faults = lost.filter(late => late.day > due).map(late => late.fault(facts))
  Tally {
    contractor: faults.count(fault => fault == :contractor),
    client: faults.count(fault => fault == :client),
    both: faults.count(fault => fault == :both),
    neither: faults.count(fault => fault == :neither),
  }
}

fn outcome_of(milestone: Milestone, days_late: Int, days: Tally, rule: SharedFaultRule) -> Outcome {
  (time_percent, cost_percent): (Int, Int) = match rule {
    :no_relief => (0, 0)
    :time_only => (100, 0)
    :time_and_costs => (100, 100)
    :client_percent(percent) => (percent, percent)
  }

  extension_days = days.client + days.neither + days.both * time_percent / 100
  chargeable_days = max(days_late - extension_days, 0)
  charge = milestone.daily_charge * chargeable_days
  site_cost_days = min(days.client + days.both * cost_percent / 100, days_late)
  Outcome {
    days_by_fault: days,
    extension_days,
    revised_due: on_day(milestone.due.day_number() + extension_days),
    chargeable_days,
    charge,
    refund: max(milestone.deducted - charge, 0),
    site_cost_days,
    site_costs_owed: max(milestone.daily_site_cost * site_cost_days - milestone.site_costs_paid, 0),
  }
}

fn finding_for(facts: Dispute, milestone: Milestone) -> MilestoneFinding {
  due = milestone.due.day_number()
  planned = finish_in(diary_with(facts, (_, _) => false), milestone)
  lost = lost_days(facts, milestone)
  delayed_finish = on_day(lost.last()?.day else planned)
  completed = milestone.completed else delayed_finish
  days_late = max(completed.day_number() - due, 0)
  recorded = Dispute { ..facts, reassigned: [] }
  MilestoneFinding {
    id: milestone.id,
    due: milestone.due,
    planned_finish: on_day(planned),
    delayed_finish,
    completed,
    deducted: milestone.deducted,
    periods: periods_of(lost, due, facts),
    before: outcome_of(milestone, days_late, tally_of(lost, due, recorded), facts.shared_fault),
    after: outcome_of(milestone, days_late, tally_of(lost, due, facts), facts.shared_fault),
  }
}

fn effect_of(facts: Dispute, delay: Delay, milestones: [MilestoneFinding]) -> Effect {
  held_up = milestones.filter(
    found => found.periods.any(period => period.to > found.due and period.delays.has(delay.id))
  )

  if not held_up.is_empty() { return :held_up(held_up.map(found => found.id)) }
  for today in days_of(delay) {
    diary = diary_before(facts, today)
    unfinished = delay.tasks.filter(id => {
      not is_finished_by(facts, id, today) and not is_past_completion(facts, id, today)
    })

    if unfinished.any(id => is_needed(facts, id) and diary[id].has(today)) { return :absorbed }
  }

  :stopped_no_work
}

fn unused_tracks(facts: Dispute) -> List<Text> {
  var unused = List<Text>()
  for closure in facts.closures {
    if facts.tasks.all(task => task.track != closure.track) { unused.push_unique(closure.track) }
  }

  unused
}

fn assessment_of(listed: Dispute) -> Assessment {
  facts = with_overruns(listed)
  milestones = facts.milestones.map(milestone => finding_for(facts, milestone))
  Assessment {
    delays: listed.delays.map(delay => DelayFinding {
      id: delay.id,
      effect: effect_of(facts, delay, milestones),
      out_of_time: is_out_of_time(facts, delay),
    }),
    unused_tracks: unused_tracks(listed),
    total_refund: milestones.sum(found => found.after.refund),
    total_site_costs: milestones.sum(found => found.after.site_costs_owed),
    milestones,
  }
}

fn is_needed(facts: Dispute, id: Str) -> Bool {
  facts.milestones.any(milestone => milestone.tasks.has(id))
    or facts.tasks.any(later => later.after.has(id) and is_needed(facts, later.id))
}

// The needed tasks that were never done, though those that they wait for were.
fn stuck_tasks(facts: Dispute, diary: Diary) -> List<Task> {
  tasks_in_hand(facts, diary).filter(task => is_needed(facts, task.id))
}

// The needed tasks that are the first to run out of closures, as the delays go in by date.
fn stranded_tasks(listed: Dispute) -> List<Task> {
  facts = with_overruns(listed)
  var stranded = stuck_tasks(facts, diary_with(facts, (_, _) => false))
  for today in delayed_days(facts) {
    if not stranded.is_empty() { break }
    if not facts.milestones.any(milestone => is_open(milestone, today)) { break }
    if stuck_tasks(facts, diary_before(facts, today + 1)).is_empty() { continue }
    stranded =
      facts.delays.flat_map(delay => stuck_tasks(facts, diary_with_only(facts, delay, today)))
  }

  stranded
}

test "the whole assessment matches a day-by-day model" (seed: u64) {
  set_time_limit(120s)
  facts = undated_or_dated(random_dispute(seed), seed)
  expect charges.assess(facts) == assessment_of(facts)
}

test "the random disputes reach every kind of fault, with and without a wait" {
  var seen = Map<(Str, Bool), Int>()
  for seed in 0..300 {
    for found in charges.assess(random_dispute(u64(seed))).milestones {
      for period in found.periods {
        if period.days_past_due > 0 { seen.increment((period.fault.name, period.is_knock_on)) }
      }
    }
  }

  expect seen.count((_, times) => times >= 5) == 8
}

// Every milestone needs every task, and none waits for another, so several are often critical.
fn side_by_side(take facts: Dispute) -> Dispute {
  for edit task in facts.tasks { task.after = [] }
  for edit milestone in facts.milestones { milestone.tasks = facts.tasks.map(task => task.id) }
  facts
}

test "overruns match the model, alone and with shared fault, with and without a wait" {
  set_time_limit(120s)
  var seen = Map<(Str, Bool), Int>()
  for seed in 0..1000 {
    facts = with_real_finishes(side_by_side(random_dispute(u64(seed))), u64(seed))
    assessed = charges.assess(facts)
    expect assessed == assessment_of(facts)
    for period in assessed.milestones.flat_map(found => found.periods) {
      if not period.overruns.is_empty() { seen.increment((period.fault.name, period.is_knock_on)) }
    }
  }

  expect seen.count((_, times) => times >= 5) == 4
}

test "a dispute is refused just when the model runs out of closures" (seed: u64) {
  set_time_limit(120s)
  facts = undated_or_dated(short_of_closures(seed), seed)
  refusals = stranded_tasks(facts).map(
    task => Problem.too_few_closures(task.id, task.track else panic("other work is always done"))
  )

  assessed = charges.assess(facts) catch problem {
    expect refusals.has(problem)
    return
  }

  expect refusals == []
  expect assessed == assessment_of(facts)
}

test "delays that never end are quickly refused just if they leave needed work undone" (seed: u64) {
  var facts = undated_or_dated(random_dispute(seed), seed), bounded = copy facts
  for index, delay in copy facts.delays {
    if index % 3 != 0 { continue }
    facts.delays[index] = Delay { ..delay, to: on_day(last_day) }
    bounded.delays[index] = Delay { ..delay, to: on_day(horizon) }
  }

  diary =
    diary_with(with_overruns(bounded), (_, day) => facts.milestones.any(open => is_open(open, day)))
  assessed = assess_promptly(facts) catch Problem(problem) {
    expect problem is :ends_too_late(task) | :too_few_closures(task, _)
      and not diary.has(task)
      and is_needed(facts, task)
    return
  }

  expect facts.tasks.all(task => diary.has(task.id) or not is_needed(facts, task.id))
  expect assessed == charges.assess(bounded)
}

test "scarce closures run out in the plan, or after a delay, or not at all" {
  var seen = Map<(Bool, Bool), Int>()
  for seed in 0..100 {
    facts = short_of_closures(u64(seed))
    plan = Dispute { ..facts, delays: [] }
    seen.increment((stranded_tasks(plan).is_empty(), stranded_tasks(facts).is_empty()))
  }

  expect seen.count((_, times) => times >= 10) == 3
}
