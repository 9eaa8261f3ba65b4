// The library's entry point: recalculates the lateness charges in a dispute.
pub module

part src/proofs/charges

import time { Date }
import ./src/assessment
import ./src/calendar
import ./src/contradictions
import ./src/dispute
import ./src/insertion { Trace }
import ./src/ledger { Ledger, Slip }
import ./src/liability { Liability }
import ./src/network { Network }
import ./src/relief
import ./src/schedule { Schedule }
import ./src/settlement { Terms }
import ./src/spec/changes { Addition, Relisting }
import ./src/spec/progress
import ./src/spec/rules
import ./src/proofs/rules/case { Case }
import ./src/proofs/rules/change_lemmas
import ./src/proofs/rules/finding_lemmas
import ./src/proofs/rules/finish_lemmas
import ./src/proofs/rules/notice_lemmas
import ./src/proofs/rules/reassignment_lemmas

// What a caller gives.
pub type Dispute = dispute.Dispute
pub type Task = dispute.Task
pub type Closure = dispute.Closure
pub type Milestone = dispute.Milestone
pub type Delay = dispute.Delay
pub type TaskIds = dispute.TaskIds
pub type NoticeDays = dispute.NoticeDays
pub type WorkDays = calendar.WorkDays
pub type Cause = relief.Cause
pub type SharedFaultRule = relief.SharedFaultRule
pub type Percent = relief.Percent
pub type Money = settlement.Money
pub type Amount = settlement.Amount

// What it gets back.
pub type Assessment = assessment.Assessment
pub type MilestoneFinding = assessment.MilestoneFinding
pub type Period = assessment.Period
pub type Outcome = assessment.Outcome
pub type DelayFinding = assessment.DelayFinding
pub type Effect = assessment.Effect
pub type Fault = relief.Fault
pub type Tally = relief.Tally

// Why a dispute is refused.
pub type Problem = dispute.Problem
pub type Entry = dispute.Entry
pub type Kind = dispute.Kind

pub fn assess(facts: Dispute) -> Assessment fails Problem uses nothing {
  // No figure rests on a milestone having been reached before any work was done.
  claim if succeeds {
    every milestone in facts.milestones { rules.has_possible_completion(milestone, facts) }
  }

  // Nor does any rest on a finish that the work before it rules out.
  claim if succeeds {
    rules.has_finishes_in_order(facts) and rules.has_finishes_after_starts(facts)
  }

  // Each id names one task.
  claim if succeeds { facts.tasks.all_distinct(task => task.id) }

  // Every milestone is assessed, and none is given more money or time than it lost.
  claim if succeeds { result.milestones.size == facts.milestones.size }
  claim if succeeds {
    every index, found in result.milestones {
      rules.is_within_bounds(found, facts.milestones[index])
    }
  }

  // The dates, and what cost each day, are those of the job lived a day at a time.
  claim if succeeds {
    every index, found in result.milestones {
      rules.is_traced(found, facts.milestones[index], facts)
    }
  }

  // Each lost day is in one period. Before and after reassignment, it counts for the sides whose
  // delays or overruns that period names, and earns just what the contract says.
  claim if succeeds {
    every index, found in result.milestones {
      rules.has_each_day_once(found) and rules.is_settled(found, facts.milestones[index], facts)
    }
  }

  // Where it's known when a milestone's tasks really ended, no day is invented or left unexplained.
  claim if succeeds {
    every index, found in result.milestones {
      rules.ends_on_real_finish(found, facts.milestones[index], facts)
        and rules.explains_each_period(found)
    }
  }

  // Reassignment takes nothing from the contractor, and gives nothing for delays that spare time
  // absorbed.
  claim if succeeds {
    every found in result.milestones {
      rules.is_no_worse(found.after, found.before)
        and if rules.reassigned_are_absorbed(found, facts) { found.after == found.before }
    }
  }

  // Just the client's delays that were notified too late are out of time, and no site costs rest on
  // them.
  claim if succeeds { rules.flags_late_notices(result.delays, facts) }
  claim if succeeds {
    every found in result.milestones {
      rules.has_notice_for_costs(found.before, found, rules.as_first_recorded(facts))
        and rules.has_notice_for_costs(found.after, found, facts)
    }
  }

  // A track that's mistyped in a closure, so that no task names it, is pointed out.
  claim if succeeds { rules.lists_unused_tracks(result.unused_tracks, facts) }

  claim if succeeds {
    result.total_refund.units == result.milestones.sum(found => found.after.refund.units)
      and result.total_site_costs.units
        == result.milestones.sum(found => found.after.site_costs_owed.units)
  }

  linked = contradictions.checked_network(facts)
  proof network.completions_stop_no_overrun(linked, facts)
  traced = trace_delays(facts, linked)
  liable = Liability(facts)

  var milestones = List<MilestoneFinding>(), total_refund: Amount = 0, total_site_costs: Amount = 0
  for index, milestone in facts.milestones {
    found = assess_milestone(milestone, traced.ledgers[index], facts, linked, liable)
    proof {
      network.ledger_matches(linked, facts, index, traced.ledgers[index])
      finish_lemmas.real_finishes_stand(Case { facts, milestone, found })
      reassignment_lemmas.after_is_no_worse(Case { facts, milestone, found })
      reassignment_lemmas.absorbed_delays_earn_nothing(Case { facts, milestone, found })
      notice_lemmas.costs_need_notice(Case { facts, milestone, found })
    }

    total_refund = add(total_refund, found.after.refund, milestone)
    total_site_costs = add(total_site_costs, found.after.site_costs_owed, milestone)
    milestones.push(found)
  }

  Assessment {
    milestones,
    delays: assess_delays(facts, traced, liable),
    unused_tracks: unused_tracks(facts),
    total_refund,
    total_site_costs,
  }
}

// Accepting more delays as the client's leaves the contractor no worse off on any milestone.
pub proof fn accepting_never_costs_the_contractor(
  facts: Dispute,
  accepted: List<Text>,
  index: Size,
) {
  require index < facts.milestones.size, every id in facts.reassigned { accepted.has(id) }

  spec reopened = Dispute { ..facts, reassigned: accepted }

  claim if assess(facts) returns first and assess(reopened) returns second {
    rules.is_no_worse(second.milestones[index].after, first.milestones[index].after)
  }

  if assess(facts) returns first and assess(reopened) returns second {
    change_lemmas.reassignment_keeps_work(reopened, facts)
    reassignment_lemmas.never_costs(case_of(reopened, second, index), case_of(facts, first, index))
  }
}

// A milestone's dates and money don't depend on the order of any list in the dispute.
pub proof fn order_makes_no_difference(
  facts: Dispute,
  reordered: Dispute,
  index: Size,
  moved_to: Size,
) {
  require changes.differ_only_in_order(facts, reordered)
  require index < facts.milestones.size, moved_to < reordered.milestones.size
  require changes.same_milestone(facts.milestones[index], reordered.milestones[moved_to])
  claim if assess(facts) returns first and assess(reordered) returns second {
    rules.same_dates_and_money(first.milestones[index], second.milestones[moved_to])
  }

  if assess(facts) returns first and assess(reordered) returns second {
    change_lemmas.reordering_keeps_work(facts, reordered)
    finding_lemmas.same_outcomes(case_of(facts, first, index), case_of(reordered, second, moved_to))
  }
}

// Adding tasks that no milestone needs, with any delays to them alone, changes no milestone's dates
// or money.
pub proof fn unneeded_work_makes_no_difference(
  facts: Dispute,
  extended: Dispute,
  added_tasks: List<Text>,
  index: Size,
) {
  spec added = Addition { facts, extended, ids: added_tasks }

  require added.is_unneeded(), index < facts.milestones.size

  claim if assess(facts) returns first and assess(extended) returns second {
    rules.same_dates_and_money(first.milestones[index], second.milestones[index])
  }

  if assess(facts) returns first and assess(extended) returns second {
    change_lemmas.addition_keeps_work(added)
    finding_lemmas.same_outcomes(case_of(facts, first, index), case_of(extended, second, index))
  }
}

// Listing a task in a milestone that already needs it, or in the `after` of a task that already
// comes after it, changes no milestone's dates or money.
pub proof fn naming_awaited_work_makes_no_difference(
  facts: Dispute,
  relisted: Dispute,
  index: Size,
) {
  spec change = Relisting { facts, relisted }

  require change.adds_no_wait(), index < facts.milestones.size

  claim if assess(facts) returns first and assess(relisted) returns second {
    rules.same_dates_and_money(first.milestones[index], second.milestones[index])
  }

  if assess(facts) returns first and assess(relisted) returns second {
    change_lemmas.relisting_keeps_work(change)
    finding_lemmas.same_outcomes(case_of(facts, first, index), case_of(relisted, second, index))
  }
}

// Neither the days allowed for notice nor the dates of the notices move a milestone's finish.
pub proof fn notices_move_no_finish(facts: Dispute, renotified: Dispute, index: Size) {
  require changes.differ_only_in_notices(facts, renotified), index < facts.milestones.size
  claim if assess(facts) returns first and assess(renotified) returns second {
    rules.same_dates(first.milestones[index], second.milestones[index])
  }

  if assess(facts) returns first and assess(renotified) returns second {
    change_lemmas.notices_keep_work(facts, renotified)
    finding_lemmas.same_days_are_lost(
      case_of(facts, first, index),
      case_of(renotified, second, index),
    )
  }
}

fn add(total: Amount, amount: Amount, milestone: Milestone) -> Amount {
  Money.units(
    total.units.checked_add(amount.units) else fail Problem.amount_too_large(milestone.id)
  )
}

fn trace_delays(facts: Dispute, linked: Network) -> Trace {
  proved require every task in linked.tasks { task.can_overrun_until_finished() }
  claim if succeeds {
    insertion.are_ledgers_of(
      result.ledgers,
      progress.whole_job(linked.tasks, linked.delays),
      linked.milestones,
    )
  }

  insertion.trace(Schedule(linked.tasks), linked.milestones, linked.delays) catch misfit {
    task = facts.tasks[linked.task_sources[misfit.task]]
    if task.track is some(track) { fail Problem.too_few_closures(task.id, track) }
    fail Problem.ends_too_late(task.id)
  }
}

fn assess_milestone(
  milestone: Milestone,
  slipped: Ledger,
  facts: Dispute,
  linked: Network,
  liable: Liability,
) -> MilestoneFinding {
  proved require liable.is_for(facts), facts.delays.all_distinct(delay => delay.id)
  claim if succeeds {
    shows(result, slipped, facts)
      and has_same_overruns(result, slipped, facts, linked)
      and rules.has_each_day_once(result)
  }

  claim if succeeds {
    rules.is_within_bounds(result, milestone) and rules.is_settled(result, milestone, facts)
  }

  claim if succeeds { rules.explains_each_period(result) }

  found = MilestoneFinding {
    id: milestone.id,
    due: milestone.due,
    planned_finish: Date.from_day_number(slipped.planned),
    delayed_finish: Date.from_day_number(slipped.finish),
    completed: completion(milestone, slipped),
    deducted: milestone.deducted,
    periods: slipped.slips.map(slip => period_of(slip, milestone.due, facts, linked, liable)),
    before: outcome_of(milestone, slipped, liable.before, facts.shared_fault),
    after: outcome_of(milestone, slipped, liable.after, facts.shared_fault),
  }

  // The periods blame the same stoppages as the slips, so both give the same tallies.
  proof {
    periods_show_slips(found, slipped, facts, linked)
    same_tally(
      found.before.days_by_fault,
      found,
      slipped,
      rules.as_first_recorded(facts),
      liable.before,
    )
    same_tally(found.after.days_by_fault, found, slipped, facts, liable.after)
  }

  found
}

fn completion(milestone: Milestone, slipped: Ledger) -> Date {
  milestone.completed else Date.from_day_number(slipped.finish)
}

fn period_of(slip: Slip, due: Date, facts: Dispute, linked: Network, liable: Liability) -> Period {
  claim is_period_of(result, slip, facts, linked)
  claim if slip.stoppages.size > 0 { result.delays.size + result.overruns.size > 0 } by {
    if slip.stoppages[0] is :delay(delay) { prove slip.stoppages.has(:delay(delay)) }
    if slip.stoppages[0] is :overrun(task) { prove slip.stoppages.has(:overrun(task)) }
  }

  overran = slip.overruns().map(task => linked.task_sources[task]).sorted()
  Period {
    from: Date.from_day_number(slip.days.first),
    to: Date.from_day_number(slip.days.last),
    days_past_due: relief.days_past_due(slip, due.day_number()),
    delays: slip.delays().map(delay => facts.delays[delay].id),
    overruns: overran.map(source => facts.tasks[source].id),
    fault: relief.fault_for(slip, liable.after),
    arose_on: Date.from_day_number(slip.arose_on),
    is_knock_on: slip.is_knock_on,
  }
}

fn outcome_of(
  milestone: Milestone,
  slipped: Ledger,
  causes: [Cause],
  shared_fault: SharedFaultRule,
) -> Outcome {
  spec late = relief.late_days(slipped.planned, slipped.finish, milestone.due.day_number())
  spec completed = completion(milestone, slipped).day_number()

  claim if succeeds {
    relief.counts(result.days_by_fault, late, slipped, causes)
      and 0 <= result.extension_days <= late.size
  }

  claim if succeeds {
    rules.follows_contract(result, completed, milestone, shared_fault)
  }

  terms = Terms {
    due: milestone.due.day_number(),
    completed: completion(milestone, slipped).day_number(),
    shared_fault,
    daily_charge: milestone.daily_charge,
    deducted: milestone.deducted,
    daily_site_cost: milestone.daily_site_cost,
    site_costs_paid: milestone.site_costs_paid,
  }

  settled = settlement.settle(slipped, causes, terms) catch settlement.AmountTooLarge {} {
    fail Problem.amount_too_large(milestone.id)
  }

  Outcome {
    days_by_fault: settled.days,
    extension_days: settled.revised_due - terms.due,
    revised_due: Date.from_day_number(settled.revised_due),
    chargeable_days: settled.chargeable_days,
    charge: settled.charge,
    refund: settled.refund,
    site_cost_days: settled.site_cost_days,
    site_costs_owed: settled.site_costs_owed,
  }
}

fn assess_delays(facts: Dispute, traced: Trace, liable: Liability) -> List<DelayFinding> {
  proved require liable.is_for(facts)
  claim rules.flags_late_notices(result, facts)

  var held_up = List.filled(facts.delays.size, Set<Text>())
  for index, milestone in facts.milestones {
    for slip in traced.ledgers[index].slips {
      if relief.days_past_due(slip, milestone.due.day_number()) == 0 { continue }
      for delay in slip.delays() { held_up[delay].add(milestone.id) }
    }
  }

  List.filled_by(facts.delays.size, index => DelayFinding {
    id: facts.delays[index].id,
    effect: effect_of(traced.stopped_work.has(index), held_up[index].keys()),
    out_of_time: liable.out_of_time[index],
  })
}

fn effect_of(stopped_work: Bool, take held_up: List<Text>) -> Effect {
  if not stopped_work { return :stopped_no_work }
  if held_up.is_empty() { :absorbed } else { :held_up(held_up) }
}

fn unused_tracks(facts: Dispute) -> List<Text> {
  claim rules.lists_unused_tracks(result, facts)

  used = Set.of(facts.tasks.filter_map(task => task.track))
  unused = facts.closures.map(closure => closure.track).filter(track => not used.has(track))
  Set.of(unused).keys()
}
