// Why disputes that differ only in order lose the same days to the same delays and overruns.
import ../../calendar { Day }
import ../../dispute { Delay, Dispute, Milestone, Task }
import ../../relief { Cause, Tally }
import ../../spec/changes {
  has_needs_of, same_delay, same_items, same_job, same_milestone, same_task,
}
import ../../spec/progress { first_day }
import ../../spec/rules
import ../../spec/scenario { Scenario }
import ./case { Case }
import ./link_lemmas

// A dispute has the same job as itself, whatever is reassigned.
pub proof fn job_is_its_own(a: Dispute, b: Dispute) {
  require a == Dispute { ..b, reassigned: a.reassigned }
  claim same_job(a, b)
}

// The same work is stopped on the same days, whoever answers for that and whenever notice was
// given.
pub spec fn same_work(a: Dispute, b: Dispute) -> Bool {
  a.start == b.start
    and same_items(a.closures, b.closures)
    and has_work_of(a, b)
    and has_work_of(b, a)
    and has_needs_of(a, b)
    and has_needs_of(b, a)
}

spec fn has_work_of(a: Dispute, b: Dispute) -> Bool {
  (every task in b.tasks {
    any other in a.tasks { same_task(task, other) }
  })
    and every delay in b.delays {
      any other in a.delays {
        delay.from == other.from and delay.to == other.to and same_items(delay.tasks, other.tasks)
      }
    }
}

spec fn same_scenario(a: Scenario, b: Scenario) -> Bool {
  same_work(a.facts, b.facts)
    and a.today == b.today
    and same_items(a.stopped_today, b.stopped_today)
}

proof fn same_links(a: Dispute, b: Dispute, ids: [Text], other_ids: [Text], id: Text) {
  require has_work_of(b, a), same_items(ids, other_ids), scenario.awaits(a.tasks, ids, id)
  claim scenario.awaits(b.tasks, other_ids, id)

  link_lemmas.follows_links(b.tasks, other_ids)
  link_lemmas.carries_over(a.tasks, ids, b.tasks, other_ids)
}

proof fn needs_carry_over(a: Dispute, b: Dispute, id: Text, day: Int) {
  require has_work_of(b, a), has_needs_of(b, a)
  claim if scenario.is_needed(a, id) { scenario.is_needed(b, id) }
  claim if scenario.is_past_completion(a, id, day) { scenario.is_past_completion(b, id, day) }

  prove every milestone in a.milestones {
    every other in b.milestones {
      if same_items(milestone.tasks, other.tasks)
          and scenario.awaits(a.tasks, milestone.tasks, id) {
        scenario.awaits(b.tasks, other.tasks, id)
      }
    }
  } by {
    same_links(a, b, milestone.tasks, other.tasks, id)
  }
}

proof fn later_finish_carries_over(a: Dispute, b: Dispute, id: Text, day: Int) {
  require has_work_of(b, a), has_needs_of(b, a)
  claim if scenario.is_past_later_finish(a, id, day) { scenario.is_past_later_finish(b, id, day) }

  prove every later in a.tasks {
    every other in b.tasks {
      if same_task(later, other)
          and scenario.is_needed(a, later.id)
          and scenario.awaits(a.tasks, later.after, id) {
        scenario.is_needed(b, other.id) and scenario.awaits(b.tasks, other.after, id)
      }
    }
  } by {
    same_links(a, b, later.after, other.after, id)
  }
}

proof fn same_end(a: Dispute, b: Dispute, task: Task, other: Task, day: Int) {
  require same_work(a, b), same_task(task, other)
  claim scenario.ends_before(task, a, day) == scenario.ends_before(other, b, day)

  later_finish_carries_over(a, b, task.id, day)
  later_finish_carries_over(b, a, task.id, day)  // And the other way.
}

proof fn same_stops(a: Scenario, b: Scenario, id: Text, day: Int) {
  require same_scenario(a, b)
  claim a.is_stopped(id, day) == b.is_stopped(id, day)

  needs_carry_over(a.facts, b.facts, id, day)
  needs_carry_over(b.facts, a.facts, id, day)  // And the other way.
}

proof fn same_progress(a: Scenario, b: Scenario, task: Task, other: Task, day: Int) {
  require same_scenario(a, b), same_task(task, other)
  claim a.days_done(task, day) == b.days_done(other, day)
  decreases (max(day - first_day, 0), 0)

  if day > first_day {
    same_progress(a, b, task, other, day - 1)
    same_completion(a, b, task.after, other.after, day - 1)
    same_stops(a, b, task.id, day - 1)
  }
}

proof fn same_completion(a: Scenario, b: Scenario, ids: [Text], other_ids: [Text], day: Int) {
  require same_scenario(a, b), same_items(ids, other_ids)
  claim a.are_done(ids, day) == b.are_done(other_ids, day)
  decreases (max(day - first_day, 0), 1)

  prove every task in a.facts.tasks {
    every other in b.facts.tasks {
      if same_task(task, other) {
        a.days_done(task, day) == b.days_done(other, day)
          and scenario.ends_before(task, a.facts, day) == scenario.ends_before(other, b.facts, day)
      }
    }
  } by {
    same_end(a.facts, b.facts, task, other, day)
    same_progress(a, b, task, other, day)
  }
}

proof fn same_cost_of_stops(
  a: Dispute,
  b: Dispute,
  milestones: (Milestone, Milestone),
  stopped: [Text],
  other_stopped: [Text],
  lost: Day,
) {
  require same_job(a, b),
    same_milestone(milestones.0, milestones.1),
    same_items(stopped, other_stopped)
  claim every today: Int {
    scenario.costs(a, milestones.0, stopped, today, lost)
      == scenario.costs(b, milestones.1, other_stopped, today, lost)
  } by {
    spec (ids, other_ids) = (milestones.0.tasks, milestones.1.tasks)
    same_completion(
      Scenario { facts: a, today },
      Scenario { facts: b, today },
      ids,
      other_ids,
      lost,
    )

    // The same is true once the tasks have been stopped today.
    same_completion(
      Scenario { facts: a, today, stopped_today: stopped },
      Scenario { facts: b, today, stopped_today: other_stopped },
      ids,
      other_ids,
      lost,
    )
  }
}

proof fn same_cost(
  a: Dispute,
  b: Dispute,
  milestones: (Milestone, Milestone),
  delays: (Delay, Delay),
  lost: Day,
) {
  require same_job(a, b), same_milestone(milestones.0, milestones.1), same_delay(delays.0, delays.1)
  claim scenario.has_cost(a, milestones.0, delays.0, lost)
    == scenario.has_cost(b, milestones.1, delays.1, lost)

  same_cost_of_stops(a, b, milestones, delays.0.tasks, delays.1.tasks, lost)
}

proof fn same_overrun_cost(
  a: Dispute,
  b: Dispute,
  milestones: (Milestone, Milestone),
  tasks: (Task, Task),
  lost: Day,
) {
  require same_job(a, b), same_milestone(milestones.0, milestones.1), same_task(tasks.0, tasks.1)
  claim scenario.overrun_has_cost(a, milestones.0, tasks.0, lost)
    == scenario.overrun_has_cost(b, milestones.1, tasks.1, lost)

  same_cost_of_stops(a, b, milestones, [tasks.0.id], [tasks.1.id], lost)
  prove every today: Int {
    scenario.overruns(a, tasks.0, today) == scenario.overruns(b, tasks.1, today)
  } by {
    spec (first, second) = (Scenario { facts: a, today }, Scenario { facts: b, today })
    same_progress(first, second, tasks.0, tasks.1, today)
    same_stops(
      Scenario { facts: a, today: today + 1 },
      Scenario { facts: b, today: today + 1 },
      tasks.0.id,
      today,
    )
  }
}

pub spec fn are_comparable(a: Case, b: Case) -> Bool {
  a.keeps_rules()
    and b.keeps_rules()
    and same_job(a.facts, b.facts)
    and same_milestone(a.milestone, b.milestone)
}

proof fn same_finish(
  a: Scenario,
  b: Scenario,
  milestones: (Milestone, Milestone),
  finish: Day,
  other: Day,
) {
  require same_scenario(a, b), same_milestone(milestones.0, milestones.1)
  require a.finishes_on(milestones.0, finish), b.finishes_on(milestones.1, other)
  claim finish == other

  same_completion(a, b, milestones.0.tasks, milestones.1.tasks, min(finish, other) + 1)
}

pub proof fn same_days_are_lost(a: Case, b: Case) {
  require a.keeps_rules(), b.keeps_rules()
  require same_work(a.facts, b.facts), same_milestone(a.milestone, b.milestone)
  claim rules.same_dates(a.found, b.found)

  same_finish(
    scenario.as_planned(a.facts),
    scenario.as_planned(b.facts),
    (a.milestone, b.milestone),
    a.found.planned_finish.day_number(),
    b.found.planned_finish.day_number(),
  )
  same_finish(
    scenario.as_delayed(a.facts, a.milestone),
    scenario.as_delayed(b.facts, b.milestone),
    (a.milestone, b.milestone),
    a.found.delayed_finish.day_number(),
    b.found.delayed_finish.day_number(),
  )
}

pub spec fn have_same_blame(a: Case, b: Case) -> Bool {
  every delay in a.facts.delays {
    every other in b.facts.delays {
      every lost: Day {
        if same_delay(delay, other) {
          rules.blames(a.found, delay, lost) == rules.blames(b.found, other, lost)
        }
      }
    }
  }
}

pub spec fn overrun_on_same_days(a: Case, b: Case) -> Bool {
  every lost: Day {
    (any task in a.facts.tasks { rules.blames_overrun(a.found, task, lost) })
      == any other in b.facts.tasks { rules.blames_overrun(b.found, other, lost) }
  }
}

pub proof fn same_overruns(a: Case, b: Case) {
  require are_comparable(a, b)
  claim overrun_on_same_days(a, b)

  prove every task in a.facts.tasks {
    every other in b.facts.tasks {
      every lost: Day {
        if same_task(task, other) {
          rules.blames_overrun(a.found, task, lost) == rules.blames_overrun(b.found, other, lost)
        }
      }
    }
  } by {
    same_overrun_cost(a.facts, b.facts, (a.milestone, b.milestone), (task, other), lost)
  }
}

pub proof fn same_blame(a: Case, b: Case) {
  require are_comparable(a, b)
  claim have_same_blame(a, b)

  prove every delay in a.facts.delays {
    every other in b.facts.delays {
      every lost: Day {
        if same_delay(delay, other) {
          rules.blames(a.found, delay, lost) == rules.blames(b.found, other, lost)
        }
      }
    }
  } by {
    same_cost(a.facts, b.facts, (a.milestone, b.milestone), (delay, other), lost)
  }
}

proof fn cause_carries_over(a: Case, b: Case, side: Cause, lost: Day) {
  require have_same_blame(a, b), overrun_on_same_days(a, b)
  require same_job(a.facts, b.facts), same_items(a.facts.reassigned, b.facts.reassigned)
  claim if rules.is_caused_by(side, a.found, a.facts, lost) {
    rules.is_caused_by(side, b.found, b.facts, lost)
  }
}

proof fn same_tally(a: Case, b: Case, days: Tally, other: Tally) {
  require have_same_blame(a, b), overrun_on_same_days(a, b), rules.same_dates(a.found, b.found)
  require same_job(a.facts, b.facts), same_items(a.facts.reassigned, b.facts.reassigned)
  require rules.is_tally_of(days, a.found, a.facts), rules.is_tally_of(other, b.found, b.facts)
  claim days == other

  prove every lost in rules.late_days(a.found) {
    every side: Cause {
      rules.is_caused_by(side, a.found, a.facts, lost)
        == rules.is_caused_by(side, b.found, b.facts, lost)
    }
  } by {
    cause_carries_over(a, b, side, lost)
    cause_carries_over(b, a, side, lost)
  }

  same_causes_same_tally(a, b, days, other)
}

pub proof fn same_causes_same_tally(a: Case, b: Case, days: Tally, other: Tally) {
  require rules.is_tally_of(days, a.found, a.facts), rules.is_tally_of(other, b.found, b.facts)

  spec late = rules.late_days(a.found)

  require identical(late, rules.late_days(b.found))
  require every lost in late {
    every side: Cause {
      rules.is_caused_by(side, a.found, a.facts, lost)
        == rules.is_caused_by(side, b.found, b.facts, lost)
    }
  }

  claim days == other

  prove every by_client: Bool {
    every by_contractor: Bool {
      rules.days_caused(late, a.found, a.facts, by_client, by_contractor)
        == rules.days_caused(late, b.found, b.facts, by_client, by_contractor)
    }
  }
}

pub proof fn same_outcomes(a: Case, b: Case) {
  require are_comparable(a, b), same_items(a.facts.reassigned, b.facts.reassigned)
  claim rules.same_dates_and_money(a.found, b.found)

  same_days_are_lost(a, b)
  same_blame(a, b)
  same_overruns(a, b)
  same_tally(a, b, a.found.after.days_by_fault, b.found.after.days_by_fault)
  same_tally(
    a.as_first_recorded(),
    b.as_first_recorded(),
    a.found.before.days_by_fault,
    b.found.before.days_by_fault,
  )
}
