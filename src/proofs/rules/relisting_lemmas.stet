// What it is to name tasks that are already waited for, and why that changes no milestone's
// finding.
import ../../calendar { Day }
import ../../dispute { Dispute, Milestone, Task }
import ../../relief { Cause, Tally }
import ../../spec/changes { Relisting }
import ../../spec/progress { first_day }
import ../../spec/rules
import ../../spec/scenario { Scenario, awaits, is_needed }
import ./case { Case }
import ./link_lemmas
import ./wait_lemmas { are_needed, is_sound }

proof fn same_links(change: Relisting, ids: [Text], longer: [Text], id: Text) {
  require change.adds_no_wait(), change.is_implied(ids, longer)

  spec (tasks, others) = (change.facts.tasks, change.relisted.tasks)

  claim awaits(tasks, ids, id) == awaits(others, longer, id)

  link_lemmas.follows_links(others, longer)

  link_lemmas.carries_over(tasks, ids, others, longer)
  link_lemmas.follows_links(tasks, ids)
  prove every at, later in others {
    every earlier in later.after {
      if awaits(tasks, ids, later.id) { awaits(tasks, ids, earlier) }
    }
  } by {
    link_lemmas.carries_over(tasks, tasks[at].after, tasks, ids)
  }

  link_lemmas.carries_over(others, longer, tasks, ids)
}

proof fn same_needs(change: Relisting, id: Text, day: Int) {
  require change.adds_no_wait()
  claim is_needed(change.facts, id) == is_needed(change.relisted, id)
  claim scenario.is_past_completion(change.facts, id, day)
    == scenario.is_past_completion(change.relisted, id, day)

  prove every at, milestone in change.facts.milestones {
    awaits(change.facts.tasks, milestone.tasks, id)
      == awaits(change.relisted.tasks, change.relisted.milestones[at].tasks, id)
  } by {
    same_links(change, milestone.tasks, change.relisted.milestones[at].tasks, id)
  }
}

proof fn same_later_finish(change: Relisting, id: Text, day: Int) {
  require change.adds_no_wait()
  claim scenario.is_past_later_finish(change.facts, id, day)
    == scenario.is_past_later_finish(change.relisted, id, day)

  prove every at, later in change.facts.tasks {
    is_needed(change.facts, later.id) == is_needed(change.relisted, later.id)
      and awaits(change.facts.tasks, later.after, id)
        == awaits(change.relisted.tasks, change.relisted.tasks[at].after, id)
  } by {
    same_links(change, later.after, change.relisted.tasks[at].after, id)
  }
}

// The scenarios are of the two disputes, and stop the same needed work.
spec fn is_between(change: Relisting, a: Scenario, b: Scenario) -> Bool {
  change.adds_no_wait()
    and is_sound(change.facts)
    and a.facts == change.facts
    and b.facts == change.relisted
    and a.today == b.today
    and (every id in a.stopped_today { b.stopped_today.has(id) or not is_needed(change.facts, id) })
    and every id in b.stopped_today { a.stopped_today.has(id) or not is_needed(change.facts, id) }
}

proof fn same_stops(change: Relisting, a: Scenario, b: Scenario, id: Text, day: Int) {
  require is_between(change, a, b), is_needed(a.facts, id)
  claim a.is_stopped(id, day) == b.is_stopped(id, day)

  same_needs(change, id, day)
}

proof fn same_progress(
  change: Relisting,
  a: Scenario,
  b: Scenario,
  task: Task,
  other: Task,
  day: Int,
) {
  require is_between(change, a, b), change.is_same_task(task, other)
  require a.facts.tasks.has(task), is_needed(a.facts, task.id)
  claim a.days_done(task, day) == b.days_done(other, day)
  decreases (max(day - first_day, 0), 0)

  if day > first_day {
    same_progress(change, a, b, task, other, day - 1)
    prove are_needed(a.facts, task.after) by { link_lemmas.needs_follow_links(a.facts) }
    same_completion(change, a, b, task.after, other.after, day - 1)
    same_stops(change, a, b, task.id, day - 1)
  }
}

proof fn same_state(change: Relisting, a: Scenario, b: Scenario, id: Text, day: Int) {
  require is_between(change, a, b), is_needed(a.facts, id)
  claim a.is_done(id, day) == b.is_done(id, day)
  decreases (max(day - first_day, 0), 1)

  same_later_finish(change, id, day)
  prove every at, task in a.facts.tasks {
    if task.id == id {
      a.days_done(task, day) == b.days_done(b.facts.tasks[at], day)
        and scenario.ends_before(task, a.facts, day)
          == scenario.ends_before(b.facts.tasks[at], b.facts, day)
    }
  } by {
    same_progress(change, a, b, task, b.facts.tasks[at], day)
  }
}

proof fn same_completion(
  change: Relisting,
  a: Scenario,
  b: Scenario,
  ids: [Text],
  longer: [Text],
  day: Int,
) {
  require is_between(change, a, b), change.is_implied(ids, longer), are_needed(a.facts, ids)
  claim a.are_done(ids, day) == b.are_done(longer, day)
  decreases (max(day - first_day, 0), 2)

  if a.are_done(ids, day) { wait_lemmas.covered_are_done(a, ids, longer, day) }
  prove every id in longer {
    if is_needed(a.facts, id) { a.is_done(id, day) == b.is_done(id, day) }
  } by {
    same_state(change, a, b, id, day)
  }
}

// These are one milestone, in the two disputes.
spec fn is_about(change: Relisting, milestones: (Milestone, Milestone)) -> Bool {
  change.adds_no_wait()
    and is_sound(change.facts)
    and change.is_same_milestone(milestones.0, milestones.1)
    and are_needed(change.facts, milestones.0.tasks)
}

proof fn same_finish(
  change: Relisting,
  milestones: (Milestone, Milestone),
  today: Int,
  finish: Day,
) {
  require is_about(change, milestones)

  spec (a, b) =
    (Scenario { facts: change.facts, today }, Scenario { facts: change.relisted, today })

  claim a.finishes_on(milestones.0, finish) == b.finishes_on(milestones.1, finish)

  prove every day: Day {
    a.are_done(milestones.0.tasks, day + 1) == b.are_done(milestones.1.tasks, day + 1)
  } by {
    same_completion(change, a, b, milestones.0.tasks, milestones.1.tasks, day + 1)
  }
}

// A stop costs the same in both, and nothing if it stops no needed task.
proof fn same_cost_on(
  change: Relisting,
  milestones: (Milestone, Milestone),
  stopped: [Text],
  today: Int,
  lost: Day,
) {
  require is_about(change, milestones)

  spec costs = scenario.costs(change.facts, milestones.0, stopped, today, lost)

  claim costs == scenario.costs(change.relisted, milestones.1, stopped, today, lost)
  claim if costs {
    any id in stopped { is_needed(change.facts, id) }
  }

  spec (a, b) =
    (Scenario { facts: change.facts, today }, Scenario { facts: change.relisted, today })
  spec (ids, longer) = (milestones.0.tasks, milestones.1.tasks)
  spec tried = Scenario { ..a, stopped_today: stopped }
  same_completion(change, a, b, ids, longer, lost)
  same_completion(change, tried, Scenario { ..b, stopped_today: stopped }, ids, longer, lost)
  if (every id in stopped { not is_needed(change.facts, id) }) {
    same_completion(change, tried, b, ids, longer, lost)
  }
}

proof fn same_overrun_cost(
  change: Relisting,
  milestones: (Milestone, Milestone),
  task: Task,
  other: Task,
  lost: Day,
) {
  require is_about(change, milestones),
    change.is_same_task(task, other),
    change.facts.tasks.has(task)
  claim scenario.overrun_has_cost(change.facts, milestones.0, task, lost)
    == scenario.overrun_has_cost(change.relisted, milestones.1, other, lost)

  prove every today: Int {
    costs = scenario.costs(change.facts, milestones.0, [task.id], today, lost)
    costs == scenario.costs(change.relisted, milestones.1, [task.id], today, lost)
      and (is_needed(change.facts, task.id) or not costs)
  } by {
    same_cost_on(change, milestones, [task.id], today, lost)
  }

  if is_needed(change.facts, task.id) {
    prove every today: Int {
      scenario.overruns(change.facts, task, today)
        == scenario.overruns(change.relisted, other, today)
    } by {
      spec (a, b) =
        (Scenario { facts: change.facts, today }, Scenario { facts: change.relisted, today })
      same_progress(change, a, b, task, other, today)
      same_progress(change, a, b, task, other, today + 1)
      same_needs(change, task.id, today)
    }
  }
}

proof fn same_trace(change: Relisting, milestone: Milestone, now: Case) {
  spec milestones = (milestone, now.milestone)

  require is_about(change, milestones), rules.is_traced(now.found, now.milestone, change.relisted)

  claim rules.is_traced(now.found, milestone, change.facts)

  spec end = scenario.as_delayed(change.facts, milestone).today
  same_finish(change, milestones, first_day, now.found.planned_finish.day_number())
  same_finish(change, milestones, end, now.found.delayed_finish.day_number())
  prove every delay in change.facts.delays {
    every lost: Day {
      scenario.has_cost(change.facts, milestone, delay, lost)
        == scenario.has_cost(change.relisted, now.milestone, delay, lost)
    }
  } by {
    prove every today: Int {
      scenario.costs(change.facts, milestone, delay.tasks, today, lost)
        == scenario.costs(change.relisted, now.milestone, delay.tasks, today, lost)
    } by {
      same_cost_on(change, milestones, delay.tasks, today, lost)
    }
  }

  prove every at, task in change.facts.tasks {
    every lost: Day {
      rules.blames_overrun(now.found, task, lost)
        == scenario.overrun_has_cost(change.facts, milestone, task, lost)
    }
  } by {
    spec other = change.relisted.tasks[at]
    same_overrun_cost(change, milestones, task, other, lost)
  }
}

proof fn same_tally(facts: Dispute, now: Case, days: Tally) {
  require now.facts == Dispute { ..facts, tasks: now.facts.tasks, milestones: now.facts.milestones }
  require facts.tasks.size == now.facts.tasks.size,
    every at, task in facts.tasks { task.id == now.facts.tasks[at].id }
  require rules.is_tally_of(days, now.found, now.facts)
  claim rules.is_tally_of(days, now.found, facts)

  spec late = rules.late_days(now.found)

  prove every lost in late {
    every side: Cause {
      rules.is_caused_by(side, now.found, facts, lost)
        == rules.is_caused_by(side, now.found, now.facts, lost)
    }
  }

  prove every by_client: Bool {
    every by_contractor: Bool {
      rules.days_caused(late, now.found, facts, by_client, by_contractor)
        == rules.days_caused(late, now.found, now.facts, by_client, by_contractor)
    }
  }
}

// A finding that's right with the longer lists is right without them.
pub proof fn finding_stands(change: Relisting, index: Size, now: Case) {
  require change.adds_no_wait(), is_sound(change.facts), index < change.facts.milestones.size
  require now.facts == change.relisted,
    now.milestone == change.relisted.milestones[index],
    now.keeps_rules()

  spec milestone = change.facts.milestones[index]

  claim Case { ..now, facts: change.facts, milestone }.keeps_rules()

  prove are_needed(change.facts, milestone.tasks) by {
    link_lemmas.needs_follow_links(change.facts)
  }

  same_trace(change, milestone, now)
  same_tally(change.facts, now, now.found.after.days_by_fault)
  same_tally(
    rules.as_first_recorded(change.facts),
    now.as_first_recorded(),
    now.found.before.days_by_fault,
  )
}
