// Why site costs need a notice that's in time.
import ../../assessment { Outcome }
import ../../spec/rules
import ./case { Case }

proof fn client_days_are_claimable(now: Case, days: [Int]) {
  claim rules.days_caused(days, now.found, now.facts, true, false)
      + rules.days_caused(days, now.found, now.facts, true, true)
    == days.count(lost => rules.is_claimable(now.found, now.facts, lost))

  if days.size > 0 { client_days_are_claimable(now, days[..days.size - 1]) }
}

proof fn outcome_has_notice(now: Case, outcome: Outcome) {
  require rules.is_tally_of(outcome.days_by_fault, now.found, now.facts)
  require rules.follows_contract(
    outcome,
    now.found.completed.day_number(),
    now.milestone,
    now.facts.shared_fault,
  )
  claim rules.has_notice_for_costs(outcome, now.found, now.facts)

  client_days_are_claimable(now, rules.late_days(now.found))
}

pub proof fn costs_need_notice(now: Case) {
  require rules.is_settled(now.found, now.milestone, now.facts)
  claim rules.has_notice_for_costs(now.found.before, now.found, rules.as_first_recorded(now.facts))
    and rules.has_notice_for_costs(now.found.after, now.found, now.facts)

  outcome_has_notice(now.as_first_recorded(), now.found.before)
  outcome_has_notice(now, now.found.after)  // The same reasoning holds after reassignment.
}
