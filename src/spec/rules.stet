// What has to be true of an assessment, in terms of the dispute and the findings alone. These are
// the terms of the claims on `charges.assess`, and they call none of the code that they judge.
import ../assessment { DelayFinding, MilestoneFinding, Outcome }
import ../calendar { Day }
import ../dispute { Delay, Dispute, Milestone, Task }
import ../relief { Cause, SharedFaultRule, Tally }
import ./scenario

pub spec fn has_possible_completion(milestone: Milestone, facts: Dispute) -> Bool {
  completed = milestone.completed else return true
  facts.start.day_number() <= completed.day_number()
}

pub spec fn is_completed_after_its_tasks(milestone: Milestone, facts: Dispute) -> Bool {
  completed = milestone.completed else return true
  every task in facts.tasks {
    if scenario.awaits(facts.tasks, milestone.tasks, task.id) and task.finished is some(finished) {
      finished.day_number() <= completed.day_number()
    }
  }
}

// No needed task is finished before one that it comes after is.
pub spec fn has_finishes_in_order(facts: Dispute) -> Bool {
  every later in facts.tasks {
    every task in facts.tasks {
      if finishes_after(later, task, facts) is some(end) and task.finished is some(date) {
        date.day_number() <= end
      }
    }
  }
}

// No needed task is finished before one that it comes after may start.
pub spec fn has_finishes_after_starts(facts: Dispute) -> Bool {
  every later in facts.tasks {
    every task in facts.tasks {
      if finishes_after(later, task, facts) is some(end) and task.not_before is some(date) {
        date.day_number() <= end
      }
    }
  }
}

// The real finish of the later task, if it's needed and comes after the other.
spec fn finishes_after(later: Task, task: Task, facts: Dispute) -> Day? {
  if not scenario.is_needed(facts, later.id)
      or not scenario.awaits(facts.tasks, later.after, task.id) {
    return none
  }

  later.finished?.day_number()
}

// If every task that the milestone lists has a real finish, the delayed finish is the latest.
pub spec fn ends_on_real_finish(
  found: MilestoneFinding,
  milestone: Milestone,
  facts: Dispute,
) -> Bool {
  opaque

  if any task in facts.tasks { milestone.tasks.has(task.id) and task.finished is none } {
    return true
  }

  end = found.delayed_finish.day_number()
  (every task in facts.tasks {
    if milestone.tasks.has(task.id) { task.finished is some(date) and date.day_number() <= end }
  })
    and any task in facts.tasks {
      milestone.tasks.has(task.id) and task.finished is some(date) and date.day_number() == end
    }
}

// The refund is within what was deducted, and the deadline has moved no further than the delays
// pushed the finish past it.
pub spec fn is_within_bounds(found: MilestoneFinding, milestone: Milestone) -> Bool {
  due = milestone.due.day_number()
  lost_days = found.delayed_finish.day_number() - max(found.planned_finish.day_number(), due)
  every outcome in [found.before, found.after] {
    outcome.refund <= milestone.deducted
      and 0 <= outcome.extension_days <= max(lost_days, 0)
      and outcome.revised_due.day_number() == due + outcome.extension_days
  }
}

// The periods run end to end from the planned finish to the delayed one, so no day is in two.
pub spec fn has_each_day_once(found: MilestoneFinding) -> Bool {
  found.delayed_finish.day_number() == finish_after(found, found.periods.size)
    and every at, period in found.periods {
      finish_after(found, at) + 1 == period.from.day_number()
        and period.from.day_number() <= period.to.day_number()
    }
}

pub spec fn explains_each_period(found: MilestoneFinding) -> Bool {
  every period in found.periods { period.delays.size + period.overruns.size > 0 }
}

spec fn finish_after(found: MilestoneFinding, periods: Int) -> Int {
  (found.periods.get(periods - 1)?.to else found.planned_finish).day_number()
}

// Whether a period puts this lost day down to this delay.
pub spec fn blames(found: MilestoneFinding, delay: Delay, lost: Int) -> Bool {
  any period in found.periods {
    period.from.day_number() <= lost <= period.to.day_number() and period.delays.has(delay.id)
  }
}

pub spec fn blames_overrun(found: MilestoneFinding, task: Task, lost: Int) -> Bool {
  any period in found.periods {
    period.from.day_number() <= lost <= period.to.day_number() and period.overruns.has(task.id)
  }
}

// The finishes are those of the job lived a day at a time, and the periods put each day down to
// just the delays and overruns that cost it.
pub spec fn is_traced(found: MilestoneFinding, milestone: Milestone, facts: Dispute) -> Bool {
  opaque

  scenario.as_planned(facts).finishes_on(milestone, found.planned_finish.day_number())
    and scenario.as_delayed(facts, milestone)
      .finishes_on(milestone, found.delayed_finish.day_number())
    and (every delay in facts.delays {
      every lost: Day {
        blames(found, delay, lost) == scenario.has_cost(facts, milestone, delay, lost)
      }
    })
    and every task in facts.tasks {
      every lost: Day {
        blames_overrun(found, task, lost) == scenario.overrun_has_cost(facts, milestone, task, lost)
      }
    }
}

spec fn is_clients(delay: Delay, facts: Dispute) -> Bool {
  delay.cause == :client or facts.reassigned.has(delay.id)
}

pub spec fn is_out_of_time(delay: Delay, facts: Dispute) -> Bool {
  is_clients(delay, facts)
    and facts.notice_days is some(days)
    and delay.notified is some(notified)
    and notified.day_number() > delay.from.day_number() + days
}

pub spec fn flags_late_notices(found: [DelayFinding], facts: Dispute) -> Bool {
  found.size == facts.delays.size and every index, delay in facts.delays {
    found[index].id == delay.id and found[index].out_of_time == is_out_of_time(delay, facts)
  }
}

// Whose the delay counts as. Being out of time doesn't cost a neutral one the time that it had.
pub spec fn cause_of(delay: Delay, facts: Dispute) -> Cause {
  if is_out_of_time(delay, facts) and delay.cause != :neutral { return :contractor }
  if is_clients(delay, facts) and not is_out_of_time(delay, facts) { :client } else { delay.cause }
}

pub spec fn is_caused_by(side: Cause, found: MilestoneFinding, facts: Dispute, lost: Int) -> Bool {
  if side == :contractor and (any task in facts.tasks { blames_overrun(found, task, lost) }) {
    return true
  }

  any delay in facts.delays {
    cause_of(delay, facts) == side and blames(found, delay, lost)
  }
}

pub spec fn late_days(found: MilestoneFinding) -> [Int] {
  relief.late_days(
    found.planned_finish.day_number(),
    found.delayed_finish.day_number(),
    found.due.day_number(),
  )
}

// How many of these days were caused by just these sides.
pub spec fn days_caused(
  days: [Int],
  found: MilestoneFinding,
  facts: Dispute,
  by_client: Bool,
  by_contractor: Bool,
) -> Int {
  days.count(lost => {
    is_caused_by(:client, found, facts, lost) == by_client
      and is_caused_by(:contractor, found, facts, lost) == by_contractor
  })
}

pub spec fn is_tally_of(days: Tally, found: MilestoneFinding, facts: Dispute) -> Bool {
  opaque

  days.client == days_caused(late_days(found), found, facts, true, false)
    and days.contractor == days_caused(late_days(found), found, facts, false, true)
    and days.both == days_caused(late_days(found), found, facts, true, true)
    and days.neither == days_caused(late_days(found), found, facts, false, false)
}

// The days of time, and of site costs, that the contract gives for days caused by both sides.
spec fn shared_relief(days: Int, rule: SharedFaultRule) -> (Int, Int) {
  match rule {
    :no_relief => (0, 0)
    :time_only => (days, 0)
    :time_and_costs => (days, days)
    :client_percent(percent) => (days * percent / 100, days * percent / 100)
  }
}

// The deadline and the money are just what the contract gives for the outcome's days by fault.
pub spec fn follows_contract(
  outcome: Outcome,
  completed: Int,
  milestone: Milestone,
  rule: SharedFaultRule,
) -> Bool {
  opaque

  days = outcome.days_by_fault
  due = milestone.due.day_number()
  (shared_time, shared_costs) = shared_relief(days.both, rule)
  site_costs = milestone.daily_site_cost.units * outcome.site_cost_days
  outcome.extension_days == days.client + days.neither + shared_time
    and outcome.revised_due.day_number() == due + outcome.extension_days
    and outcome.chargeable_days == max(completed - due - outcome.extension_days, 0)
    and outcome.charge.units == milestone.daily_charge.units * outcome.chargeable_days
    and outcome.refund.units == max(milestone.deducted.units - outcome.charge.units, 0)
    and outcome.site_cost_days == min(days.client + shared_costs, max(completed - due, 0))
    and outcome.site_costs_owed.units == max(site_costs - milestone.site_costs_paid.units, 0)
}

pub spec fn as_first_recorded(facts: Dispute) -> Dispute { Dispute { ..facts, reassigned: [] } }

// The figures before and after reassignment both follow from the periods.
pub spec fn is_settled(found: MilestoneFinding, milestone: Milestone, facts: Dispute) -> Bool {
  completed = found.completed.day_number()
  (found.id, found.due, found.deducted) == (milestone.id, milestone.due, milestone.deducted)
    and found.completed == (milestone.completed else found.delayed_finish)
    and is_tally_of(found.before.days_by_fault, found, as_first_recorded(facts))
    and is_tally_of(found.after.days_by_fault, found, facts)
    and follows_contract(found.before, completed, milestone, facts.shared_fault)
    and follows_contract(found.after, completed, milestone, facts.shared_fault)
}

// Site costs are paid for no more days than were cost by a client's delay that isn't out of time.
pub spec fn has_notice_for_costs(
  outcome: Outcome,
  found: MilestoneFinding,
  facts: Dispute,
) -> Bool {
  opaque

  outcome.site_cost_days <= late_days(found).count(lost => is_claimable(found, facts, lost))
}

pub spec fn is_claimable(found: MilestoneFinding, facts: Dispute, lost: Int) -> Bool {
  any delay in facts.delays {
    is_clients(delay, facts) and not is_out_of_time(delay, facts) and blames(found, delay, lost)
  }
}

// Each track that has a closure, but that no task names, is listed once, and no other is.
pub spec fn lists_unused_tracks(listed: [Text], facts: Dispute) -> Bool {
  listed.all_distinct(track => track) and every track: Text {
    listed.has(track)
      == ((any closure in facts.closures { closure.track == track })
        and every task in facts.tasks { task.track != track })
  }
}

// The contractor has at least as much time and money.
pub spec fn is_no_worse(outcome: Outcome, other: Outcome) -> Bool {
  outcome.revised_due.day_number() >= other.revised_due.day_number()
    and outcome.charge <= other.charge
    and outcome.refund >= other.refund
    and outcome.site_costs_owed >= other.site_costs_owed
}

// No reassigned delay cost the milestone a day past its promised date.
pub spec fn reassigned_are_absorbed(found: MilestoneFinding, facts: Dispute) -> Bool {
  every delay in facts.delays {
    every lost in late_days(found) {
      not (facts.reassigned.has(delay.id) and blames(found, delay, lost))
    }
  }
}

pub spec fn same_dates(a: MilestoneFinding, b: MilestoneFinding) -> Bool {
  (a.due, a.planned_finish, a.delayed_finish, a.completed)
    == (b.due, b.planned_finish, b.delayed_finish, b.completed)
}

pub spec fn same_dates_and_money(a: MilestoneFinding, b: MilestoneFinding) -> Bool {
  same_dates(a, b) and a.before == b.before and a.after == b.after
}
