// Disputes that are drawn at random.
import charges { Cause, Closure, Delay, Dispute, Milestone, Money, SharedFaultRule, Task }
import random
import time { Date }
import ./dates { on_day }

pub const horizon = 150

// A small, crowded dispute, in which delays often overlap, tie and miss closures. It starts on day
// number 0, and all its work is done within `horizon` days.
pub fn random_dispute(seed: u64) -> Dispute {
  var rng = random.new(seed)
  task_count = rng.between(1, 5)
  rules: List<SharedFaultRule> = [
    :no_relief,
    :time_only,
    :time_and_costs,
    :client_percent(rng.below(101)),
  ]
  delays = List.filled_by(rng.below(8), index => random_delay(edit rng, index, task_count))
  var facts = Dispute {
    start: on_day(0),
    shared_fault: rules[rng.below(rules.size)],
    tasks: List.filled_by(task_count, index => random_task(edit rng, index)),
    closures: random_closures(edit rng, "track 0") + random_closures(edit rng, "track 1"),
    milestones: List.filled_by(2, index => random_milestone(edit rng, index, task_count)),
    reassigned: delays.map(delay => delay.id).filter(_ => rng.chance(0.2)),
    delays,
  }

  rng.shuffle(edit facts.tasks)  // A task may be listed before those that it waits for.
  if rng.chance(0.5) { facts.notice_days = rng.below(4) }
  for edit delay in facts.delays {
    if rng.chance(0.8) {
      delay.notified = on_day(delay.from.day_number() + rng.between(-1, 6))
    }
  }

  facts
}

// The same, with only the first few closures of each track, so that its work may never be done.
pub fn short_of_closures(seed: u64) -> Dispute {
  var facts = random_dispute(seed), rng = random.new(~seed)
  last_start = on_day(rng.between(3, 20))
  facts.closures.retain(closure => closure.from <= last_start)
  facts
}

// Gives some of a random dispute's tasks real finishes, early or late, that contradict nothing.
pub fn with_real_finishes(take facts: Dispute, seed: u64) -> Dispute {
  var rng = random.new(seed +% 1)
  var latest = Map<Text, Date>()  // The latest finish of each task and those that it comes after.
  order = List.filled_by(facts.tasks.size, at => at).sorted_by(at => facts.tasks[at].id)
  for at in order {
    task = facts.tasks[at]
    awaited = task.after.map(id => latest[id]).max() else facts.start
    last_start = awaited_by([task.id], facts).filter_map(needed => needed.not_before).max()
    soonest = max(awaited, last_start else awaited).day_number() + rng.below(10)
    finished = if rng.chance(0.6) { next_working_date(task, facts, on_day(soonest)) } else { none }
    latest[task.id] = finished else awaited
    facts.tasks[at].finished = finished
  }

  for edit milestone in facts.milestones {
    for id in copy milestone.tasks {
      milestone.completed = milestone.completed.map(date => max(date, latest[id]))
    }
  }

  facts
}

// The same dispute, with its lists in another order.
pub fn shuffled(take facts: Dispute, seed: u64) -> Dispute {
  var rng = random.new(seed)
  rng.shuffle(edit facts.tasks)
  rng.shuffle(edit facts.closures)
  rng.shuffle(edit facts.milestones)
  rng.shuffle(edit facts.delays)
  rng.shuffle(edit facts.reassigned)
  facts
}

// Runs the test on this dispute as it is, and again with some real finishes.
pub fn undated_or_dated(take facts: Dispute, seed: u64) -> Dispute {
  if each(false, true) { with_real_finishes(facts, seed) } else { facts }
}

fn next_working_date(task: Task, facts: Dispute, from: Date) -> Date? {
  track = task.track else return from
  facts.closures
    .filter(closure => closure.track == track and from <= closure.to)
    .map(closure => max(closure.from, from))
    .min()
}

// These tasks, and all those that they come after.
pub fn awaited_by(ids: [Text], facts: Dispute) -> List<Task> {
  named = facts.tasks.filter(task => ids.has(task.id))
  named + named.flat_map(task => awaited_by(task.after, facts))
}

fn random_tasks(edit rng: random.Rng, task_count: Int) -> List<Text> {
  List.filled_by(rng.between(1, 3), _ => "task {rng.below(task_count)}")
}

fn random_task(edit rng: random.Rng, index: Int) -> Task {
  Task {
    id: "task {index}",
    days: rng.between(1, 4),
    after: if index > 0 and rng.chance(0.6) { random_tasks(edit rng, index) } else { [] },
    not_before: if rng.chance(0.2) { on_day(rng.between(-2, 6)) } else { none },
    track: if rng.chance(0.4) { "track {rng.below(2)}" } else { none },
    unbroken: rng.chance(0.3),
  }
}

// Every third closure is long enough for any task.
fn random_closures(edit rng: random.Rng, track: Str) -> List<Closure> {
  List.filled_by(horizon / 5, index => {
    first = index * 5 + rng.below(4)
    last = first + (if index % 3 == 2 { 3 } else { rng.below(3) })
    Closure { track, from: on_day(first), to: on_day(last) }
  })
}

fn random_milestone(edit rng: random.Rng, index: Int, task_count: Int) -> Milestone {
  Milestone {
    id: "milestone {index}",
    tasks: random_tasks(edit rng, task_count),
    due: on_day(rng.between(-1, 16)),
    completed: if rng.chance(0.3) { on_day(rng.below(30)) } else { none },
    daily_charge: Money.units(rng.below(200)),
    deducted: Money.units(rng.below(2000)),
    daily_site_cost: Money.units(rng.below(200)),
    site_costs_paid: Money.units(rng.below(100)),
  }
}

fn random_delay(edit rng: random.Rng, index: Int, task_count: Int) -> Delay {
  first = rng.between(-2, 10)
  Delay {
    id: "delay {index}",
    tasks: random_tasks(edit rng, task_count),
    from: on_day(first),
    to: on_day(first + rng.below(8)),
    cause: Cause.all[rng.below(Cause.all.size)],
  }
}
