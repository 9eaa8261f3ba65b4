// Why accepting more delays as the client's never costs the contractor.
import ../../assessment { Outcome }
import ../../calendar { Day }
import ../../dispute { Dispute, Milestone }
import ../../relief { Cause, SharedFaultRule, Tally }
import ../../spec/rules
import ./case { Case }
import ./finding_lemmas

// Days have only gone from the contractor to both sides, or from anywhere to the client.
spec fn leans_to_client(days: Tally, was: Tally) -> Bool {
  days.client >= was.client
    and days.client + days.both >= was.client + was.both
    and days.client + days.neither >= was.client + was.neither
    and days.client + days.both + days.neither >= was.client + was.both + was.neither
}

spec fn fault_moves_to_client(now: Case, was: Case, lost: Int) -> Bool {
  by_client = rules.is_caused_by(:client, now.found, now.facts, lost)
  by_contractor = rules.is_caused_by(:contractor, now.found, now.facts, lost)
  was_client = rules.is_caused_by(:client, was.found, was.facts, lost)
  was_contractor = rules.is_caused_by(:contractor, was.found, was.facts, lost)
  if by_client {
    was_contractor or not by_contractor
  } else {
    not was_client and by_contractor == was_contractor
  }
}

// The disputes differ only in that the first accepts more delays.
spec fn accepts_more(now: Dispute, was: Dispute) -> Bool {
  now == Dispute { ..was, reassigned: now.reassigned }
    and every id in was.reassigned { now.reassigned.has(id) }
}

// Accepting a delay makes it the client's, or if it's out of time, leaves it as it was.
proof fn accepting_moves_fault(now: Case, was: Case, lost: Day) {
  require accepts_more(now.facts, was.facts)
  require finding_lemmas.has_blame_of(now, was, lost), finding_lemmas.has_blame_of(was, now, lost)
  claim fault_moves_to_client(now, was, lost)

  prove every delay in now.facts.delays {
    cause = rules.cause_of(delay, now.facts)
    (cause == :client or cause == rules.cause_of(delay, was.facts))
      and rules.blames(now.found, delay, lost) == rules.blames(was.found, delay, lost)
  }
}

proof fn days_move_to_client(now: Case, was: Case, days: [Int]) {
  require every lost in days { fault_moves_to_client(now, was, lost) }

  spec client = rules.days_caused(days, now.found, now.facts, true, false)
    - rules.days_caused(days, was.found, was.facts, true, false)
  spec both = rules.days_caused(days, now.found, now.facts, true, true)
    - rules.days_caused(days, was.found, was.facts, true, true)
  spec neither = rules.days_caused(days, now.found, now.facts, false, false)
    - rules.days_caused(days, was.found, was.facts, false, false)

  claim client + min(both, 0) + min(neither, 0) >= 0

  if days.size > 0 { days_move_to_client(now, was, days[..days.size - 1]) }
}

proof fn more_days_earn_more(
  now: Outcome,
  was: Outcome,
  completed: Int,
  milestone: Milestone,
  rule: SharedFaultRule,
) {
  require rules.follows_contract(now, completed, milestone, rule),
    rules.follows_contract(was, completed, milestone, rule)
  require leans_to_client(now.days_by_fault, was.days_by_fault)
  claim rules.is_no_worse(now, was)
}

pub proof fn never_costs(now: Case, was: Case) {
  require finding_lemmas.are_comparable(now, was),
    now.milestone == was.milestone,
    accepts_more(now.facts, was.facts)
  claim rules.is_no_worse(now.found.after, was.found.after)

  finding_lemmas.same_days_are_lost(now, was)
  prove every lost in rules.late_days(now.found) { fault_moves_to_client(now, was, lost) } by {
    finding_lemmas.blame_carries_over(was, now, lost)
    finding_lemmas.blame_carries_over(now, was, lost)  // And the other way.
    accepting_moves_fault(now, was, lost)
  }

  days_move_to_client(now, was, rules.late_days(now.found))
  more_days_earn_more(
    now.found.after,
    was.found.after,
    now.found.completed.day_number(),
    now.milestone,
    now.facts.shared_fault,
  )
}

pub proof fn after_is_no_worse(now: Case) {
  require rules.is_settled(now.found, now.milestone, now.facts)
  claim rules.is_no_worse(now.found.after, now.found.before)

  days_move_to_client(now, now.as_first_recorded(), rules.late_days(now.found))
  more_days_earn_more(
    now.found.after,
    now.found.before,
    now.found.completed.day_number(),
    now.milestone,
    now.facts.shared_fault,
  )
}

pub proof fn absorbed_delays_earn_nothing(now: Case) {
  require rules.is_settled(now.found, now.milestone, now.facts)
  claim if rules.reassigned_are_absorbed(now.found, now.facts) {
    now.found.after == now.found.before
  }

  if rules.reassigned_are_absorbed(now.found, now.facts) {
    finding_lemmas.same_causes_same_tally(
      now,
      now.as_first_recorded(),
      now.found.after.days_by_fault,
      now.found.before.days_by_fault,
    )
  }
}
