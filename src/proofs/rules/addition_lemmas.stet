// What it is to add work that no milestone needs to a dispute, and why that changes no milestone's
// finding.
import ../../calendar { Day }
import ../../dispute { Delay, Dispute, Milestone, Task }
import ../../relief { Cause, Tally }
import ../../spec/changes { Addition }
import ../../spec/progress { first_day }
import ../../spec/rules
import ../../spec/scenario { Scenario }
import ./case { Case }
import ./link_lemmas

// The scenarios are of the two disputes, and differ only in the added work.
spec fn is_between(added: Addition, a: Scenario, b: Scenario) -> Bool {
  added.is_unneeded()
    and a.facts == added.facts
    and b.facts == added.extended
    and a.today == b.today
    and (every id in a.stopped_today { b.stopped_today.has(id) })
    and every id in b.stopped_today { a.stopped_today.has(id) or added.ids.has(id) }
}

// No link leads from the tasks that were there to those that are added.
proof fn same_links(added: Addition, ids: [Text], id: Text) {
  require added.is_unneeded(), added.has_none_of(ids)

  spec (few, more) = (added.facts.tasks, added.extended.tasks)

  claim scenario.awaits(few, ids, id) == scenario.awaits(more, ids, id)
  claim if scenario.awaits(few, ids, id) { not added.ids.has(id) }

  link_lemmas.follows_links(more, ids)
  link_lemmas.carries_over(few, ids, more, ids)
  link_lemmas.follows_links(few, ids)
  link_lemmas.carries_over(more, ids, few, ids)
}

proof fn same_needs(added: Addition, id: Text, day: Int) {
  require added.is_unneeded()
  claim scenario.is_needed(added.facts, id) == scenario.is_needed(added.extended, id)
  claim if added.ids.has(id) { not scenario.is_needed(added.facts, id) }
  claim scenario.is_past_completion(added.facts, id, day)
    == scenario.is_past_completion(added.extended, id, day)

  prove every milestone in added.facts.milestones {
    is_awaited = scenario.awaits(added.extended.tasks, milestone.tasks, id)
    is_awaited == scenario.awaits(added.facts.tasks, milestone.tasks, id)
      and not (is_awaited and added.ids.has(id))
  } by {
    same_links(added, milestone.tasks, id)
  }
}

proof fn same_end(added: Addition, task: Task, day: Int) {
  require added.is_unneeded()
  claim scenario.ends_before(task, added.facts, day)
    == scenario.ends_before(task, added.extended, day)

  prove every later in added.extended.tasks {
    scenario.is_needed(added.extended, later.id)
      == (added.facts.tasks.has(later) and scenario.is_needed(added.facts, later.id))
  } by {
    same_needs(added, later.id, day)
  }

  prove every later in added.facts.tasks {
    scenario.awaits(added.facts.tasks, later.after, task.id)
      == scenario.awaits(added.extended.tasks, later.after, task.id)
  } by {
    same_links(added, later.after, task.id)
  }
}

proof fn same_stops(added: Addition, a: Scenario, b: Scenario, id: Text, day: Int) {
  require is_between(added, a, b), not added.ids.has(id)
  claim a.is_stopped(id, day) == b.is_stopped(id, day)

  same_needs(added, id, day)
}

proof fn same_progress(added: Addition, a: Scenario, b: Scenario, task: Task, day: Int) {
  require is_between(added, a, b), not added.ids.has(task.id), added.has_none_of(task.after)
  claim a.days_done(task, day) == b.days_done(task, day)
  decreases (max(day - first_day, 0), 0)

  if day > first_day {
    same_progress(added, a, b, task, day - 1)
    same_completion(added, a, b, task.after, day - 1)
    same_stops(added, a, b, task.id, day - 1)
  }
}

proof fn same_completion(added: Addition, a: Scenario, b: Scenario, ids: [Text], day: Int) {
  require is_between(added, a, b), added.has_none_of(ids)
  claim a.are_done(ids, day) == b.are_done(ids, day)
  decreases (max(day - first_day, 0), 1)

  prove every task in a.facts.tasks {
    if not added.ids.has(task.id) {
      a.days_done(task, day) == b.days_done(task, day)
        and scenario.ends_before(task, a.facts, day) == scenario.ends_before(task, b.facts, day)
    }
  } by {
    same_end(added, task, day)
    same_progress(added, a, b, task, day)
  }
}

proof fn same_finish(added: Addition, milestone: Milestone, today: Int, finish: Day) {
  require added.is_unneeded(), added.has_none_of(milestone.tasks)

  spec (a, b) = (Scenario { facts: added.facts, today }, Scenario { facts: added.extended, today })

  claim a.finishes_on(milestone, finish) == b.finishes_on(milestone, finish)

  prove every day: Day {
    a.are_done(milestone.tasks, day + 1) == b.are_done(milestone.tasks, day + 1)
  } by {
    same_completion(added, a, b, milestone.tasks, day + 1)
  }
}

// A stop costs what it would without the added tasks, and nothing if it stops only those.
proof fn same_cost_on(
  added: Addition,
  milestone: Milestone,
  stopped: [Text],
  today: Int,
  lost: Day,
) {
  require added.is_unneeded(), added.has_none_of(milestone.tasks)

  spec costs = scenario.costs(added.extended, milestone, stopped, today, lost)

  claim costs == scenario.costs(added.facts, milestone, stopped, today, lost)
  claim if added.has_all_of(stopped) { not costs }

  spec (a, b) = (Scenario { facts: added.facts, today }, Scenario { facts: added.extended, today })
  same_completion(added, a, b, milestone.tasks, lost)
}

proof fn same_cost(added: Addition, milestone: Milestone, delay: Delay, lost: Day) {
  require added.is_unneeded(), added.has_none_of(milestone.tasks), added.extended.delays.has(delay)
  claim scenario.has_cost(added.extended, milestone, delay, lost)
    == (added.facts.delays.has(delay) and scenario.has_cost(added.facts, milestone, delay, lost))

  prove every today: Int {
    scenario.costs(added.extended, milestone, delay.tasks, today, lost)
      == (added.facts.delays.has(delay)
        and scenario.costs(added.facts, milestone, delay.tasks, today, lost))
  } by {
    same_cost_on(added, milestone, delay.tasks, today, lost)
  }
}

proof fn same_overrun_cost(added: Addition, milestone: Milestone, task: Task, lost: Day) {
  require added.is_unneeded(), added.has_none_of(milestone.tasks), added.extended.tasks.has(task)
  claim scenario.overrun_has_cost(added.extended, milestone, task, lost)
    == (added.facts.tasks.has(task)
      and scenario.overrun_has_cost(added.facts, milestone, task, lost))

  prove every today: Int {
    scenario.costs(added.extended, milestone, [task.id], today, lost)
      == (not added.ids.has(task.id)
        and scenario.costs(added.facts, milestone, [task.id], today, lost))
  } by {
    same_cost_on(added, milestone, [task.id], today, lost)  // An overrun is a stop to one task.
  }

  if not added.ids.has(task.id) {
    prove every today: Int {
      scenario.overruns(added.extended, task, today) == scenario.overruns(added.facts, task, today)
    } by {
      spec (a, b) =
        (Scenario { facts: added.facts, today }, Scenario { facts: added.extended, today })
      same_progress(added, a, b, task, today)
      same_needs(added, task.id, today)
    }
  }
}

// The finding puts no day down to an added delay, or to an added task's overrun.
spec fn is_blameless(added: Addition, now: Case) -> Bool {
  (every task in added.extended.tasks {
    every lost: Day {
      if rules.blames_overrun(now.found, task, lost) { added.facts.tasks.has(task) }
    }
  })
    and every delay in added.extended.delays {
      every lost: Day {
        if rules.blames(now.found, delay, lost) { added.facts.delays.has(delay) }
      }
    }
}

proof fn same_trace(added: Addition, now: Case) {
  require added.is_unneeded(), added.has_none_of(now.milestone.tasks)
  require rules.is_traced(now.found, now.milestone, added.extended)
  claim rules.is_traced(now.found, now.milestone, added.facts) and is_blameless(added, now)

  spec end = scenario.as_delayed(added.facts, now.milestone).today
  same_finish(added, now.milestone, first_day, now.found.planned_finish.day_number())
  same_finish(added, now.milestone, end, now.found.delayed_finish.day_number())
  prove every delay in added.extended.delays {
    every lost: Day {
      rules.blames(now.found, delay, lost)
        == (added.facts.delays.has(delay)
          and scenario.has_cost(added.facts, now.milestone, delay, lost))
    }
  } by {
    same_cost(added, now.milestone, delay, lost)
  }

  prove every task in added.extended.tasks {
    every lost: Day {
      rules.blames_overrun(now.found, task, lost)
        == (added.facts.tasks.has(task)
          and scenario.overrun_has_cost(added.facts, now.milestone, task, lost))
    }
  } by {
    same_overrun_cost(added, now.milestone, task, lost)
  }
}

proof fn same_tally(added: Addition, now: Case, days: Tally) {
  require added.is_unneeded(), is_blameless(added, now)
  require rules.is_tally_of(days, now.found, added.extended)
  claim rules.is_tally_of(days, now.found, added.facts)

  spec late = rules.late_days(now.found)
  prove every lost: Day {
    (any task in added.facts.tasks { rules.blames_overrun(now.found, task, lost) })
      == any task in added.extended.tasks { rules.blames_overrun(now.found, task, lost) }
  }

  prove every delay in added.facts.delays {
    rules.cause_of(delay, added.facts) == rules.cause_of(delay, added.extended)
  }

  prove every lost in late {
    every side: Cause {
      rules.is_caused_by(side, now.found, added.facts, lost)
        == rules.is_caused_by(side, now.found, added.extended, lost)
    }
  }

  prove every by_client: Bool {
    every by_contractor: Bool {
      rules.days_caused(late, now.found, added.facts, by_client, by_contractor)
        == rules.days_caused(late, now.found, added.extended, by_client, by_contractor)
    }
  }
}

// A finding that's right with the added work is right without it.
pub proof fn finding_stands(added: Addition, now: Case) {
  require added.is_unneeded(), added.facts.milestones.has(now.milestone)
  require now.facts == added.extended, now.keeps_rules()
  claim Case { ..now, facts: added.facts }.keeps_rules()

  spec as_first_recorded = Addition {
    ..added,
    facts: rules.as_first_recorded(added.facts),
    extended: rules.as_first_recorded(added.extended),
  }

  same_trace(added, now)

  // No added delay cost a day, so each day counts for the same sides, reassigned or not.
  same_tally(added, now, now.found.after.days_by_fault)
  same_tally(as_first_recorded, now, now.found.before.days_by_fault)
}
