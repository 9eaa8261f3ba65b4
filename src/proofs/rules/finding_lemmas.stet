// Why a milestone's findings agree in two disputes that have the same work.
import ../../calendar { Day }
import ../../dispute { Dispute, Milestone }
import ../../relief { Cause, Tally }
import ../../spec/progress { first_day }
import ../../spec/rules
import ../../spec/scenario
import ./case { Case }
import ./link_lemmas
import ./work_lemmas { Pair, same_stop, same_wait, same_work, stops_needed_work }

// These are one milestone, with the same terms, in two disputes that have the same work.
pub spec fn are_comparable(a: Case, b: Case) -> Bool {
  a.keeps_rules()
    and b.keeps_rules()
    and same_work(a.facts, b.facts)
    and Milestone { ..a.milestone, tasks: b.milestone.tasks } == b.milestone
    and same_wait(a.facts, b.facts, a.milestone.tasks, b.milestone.tasks)
    and a.facts.milestones.has(a.milestone)
    and b.facts.milestones.has(b.milestone)
}

spec fn pair_of(a: Case, b: Case) -> Pair {
  Pair { a: a.facts, b: b.facts, milestone: a.milestone, other: b.milestone }
}

proof fn are_matched(a: Case, b: Case) {
  require are_comparable(a, b)
  claim pair_of(a, b).is_matched()

  link_lemmas.needs_follow_links(a.facts)
  link_lemmas.needs_follow_links(b.facts)
}

pub proof fn same_days_are_lost(a: Case, b: Case) {
  require are_comparable(a, b)
  claim rules.same_dates(a.found, b.found)

  are_matched(a, b)
  work_lemmas.same_finish(
    pair_of(a, b),
    first_day,
    a.found.planned_finish.day_number(),
    b.found.planned_finish.day_number(),
  )
  work_lemmas.same_finish(
    pair_of(a, b),
    scenario.as_delayed(a.facts, a.milestone).today,
    a.found.delayed_finish.day_number(),
    b.found.delayed_finish.day_number(),
  )
}

// Whatever `a` blames for this day, `b` blames too. No delay is blamed unless it stops needed work.
pub spec fn has_blame_of(b: Case, a: Case, lost: Int) -> Bool {
  (every delay in a.facts.delays {
    if rules.blames(a.found, delay, lost) {
      stops_needed_work(a.facts, delay.tasks) and every other in b.facts.delays {
        if same_stop(delay, other) { rules.blames(b.found, other, lost) }
      }
    }
  })
    and every task in a.facts.tasks {
      if rules.blames_overrun(a.found, task, lost) {
        any other in b.facts.tasks { rules.blames_overrun(b.found, other, lost) }
      }
    }
}

pub proof fn blame_carries_over(a: Case, b: Case, lost: Day) {
  require are_comparable(a, b)
  claim has_blame_of(b, a, lost)

  are_matched(a, b)
  prove every delay in a.facts.delays {
    if rules.blames(a.found, delay, lost) { stops_needed_work(a.facts, delay.tasks) }
  } by {
    work_lemmas.same_cost(pair_of(a, b), delay, delay, lost)
  }

  prove every delay in a.facts.delays {
    every other in b.facts.delays {
      if same_stop(delay, other) {
        rules.blames(a.found, delay, lost) == rules.blames(b.found, other, lost)
      }
    }
  } by {
    work_lemmas.same_cost(pair_of(a, b), delay, other, lost)
  }

  prove every task in a.facts.tasks {
    if rules.blames_overrun(a.found, task, lost) {
      any other in b.facts.tasks { rules.blames_overrun(b.found, other, lost) }
    }
  } by {
    work_lemmas.overrun_cost_carries_over(pair_of(a, b), task, lost)
  }
}

// The same sides answer for the stops to needed work, before and after reassignment, and shared
// days earn the same.
pub spec fn same_fault(a: Dispute, b: Dispute) -> Bool {
  (a_before, b_before) = (rules.as_first_recorded(a), rules.as_first_recorded(b))
  a.shared_fault == b.shared_fault
    and has_causes_of(a, b)
    and has_causes_of(b, a)
    and has_causes_of(a_before, b_before)
    and has_causes_of(b_before, a_before)
}

spec fn has_causes_of(b: Dispute, a: Dispute) -> Bool {
  every delay in a.delays {
    if stops_needed_work(a, delay.tasks) {
      any other in b.delays {
        same_stop(delay, other) and rules.cause_of(delay, a) == rules.cause_of(other, b)
      }
    }
  }
}

proof fn cause_carries_over(a: Case, b: Case, side: Cause, lost: Day) {
  require has_blame_of(b, a, lost), has_causes_of(b.facts, a.facts)
  claim if rules.is_caused_by(side, a.found, a.facts, lost) {
    rules.is_caused_by(side, b.found, b.facts, lost)
  }
}

proof fn same_tally(a: Case, b: Case, days: Tally, other: Tally) {
  require every lost: Day { has_blame_of(a, b, lost) and has_blame_of(b, a, lost) }
  require has_causes_of(a.facts, b.facts), has_causes_of(b.facts, a.facts)
  require rules.same_dates(a.found, b.found)
  require rules.is_tally_of(days, a.found, a.facts), rules.is_tally_of(other, b.found, b.facts)
  claim days == other

  prove every lost in rules.late_days(a.found) {
    every side: Cause {
      rules.is_caused_by(side, a.found, a.facts, lost)
        == rules.is_caused_by(side, b.found, b.facts, lost)
    }
  } by {
    cause_carries_over(a, b, side, lost)
    cause_carries_over(b, a, side, lost)  // And the other way.
  }

  same_causes_same_tally(a, b, days, other)
}

pub proof fn same_causes_same_tally(a: Case, b: Case, days: Tally, other: Tally) {
  require rules.is_tally_of(days, a.found, a.facts), rules.is_tally_of(other, b.found, b.facts)

  spec late = rules.late_days(a.found)

  require identical(late, rules.late_days(b.found))
  require every lost in late {
    every side: Cause {
      rules.is_caused_by(side, a.found, a.facts, lost)
        == rules.is_caused_by(side, b.found, b.facts, lost)
    }
  }

  claim days == other

  prove every by_client: Bool {
    every by_contractor: Bool {
      rules.days_caused(late, a.found, a.facts, by_client, by_contractor)
        == rules.days_caused(late, b.found, b.facts, by_client, by_contractor)
    }
  }
}

pub proof fn same_outcomes(a: Case, b: Case) {
  require are_comparable(a, b), same_fault(a.facts, b.facts)
  claim rules.same_dates_and_money(a.found, b.found)

  same_days_are_lost(a, b)
  prove every lost: Day { has_blame_of(a, b, lost) and has_blame_of(b, a, lost) } by {
    blame_carries_over(b, a, lost)
    blame_carries_over(a, b, lost)  // And the other way.
  }

  same_tally(a, b, a.found.after.days_by_fault, b.found.after.days_by_fault)
  same_tally(
    a.as_first_recorded(),
    b.as_first_recorded(),
    a.found.before.days_by_fault,
    b.found.before.days_by_fault,
  )
}
