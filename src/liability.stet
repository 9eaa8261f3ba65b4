// Whose each delay counts as, given what's reassigned and when notice of it was given.
import ./dispute { Delay, Dispute, NoticeDays }
import ./relief { Cause }
import ./spec/rules

// Each list has an item for each of the dispute's delays.
pub data Liability {
  before: List<Cause>,      // Before reassignment. A late notice has already had its effect.
  after: List<Cause>,       // After reassignment.
  out_of_time: List<Bool>,  // It's the client's after reassignment, but was notified too late.
}

pub fn Liability.new(facts: Dispute) -> Liability {
  claim result.is_for(facts)

  reassigned = Set.of(facts.reassigned)
  var liable = Liability { before: [], after: [], out_of_time: [] }
  for delay in facts.delays {
    accepted: Cause = if reassigned.has(delay.id) { :client } else { delay.cause }
    liable.before.push(counted_cause(delay, delay.cause, facts.notice_days))
    liable.after.push(counted_cause(delay, accepted, facts.notice_days))
    liable.out_of_time.push(is_out_of_time(delay, accepted, facts.notice_days))
  }

  liable
}

// In both functions, `cause` is the delay's as first recorded, or the client if it's reassigned.
fn is_out_of_time(delay: Delay, cause: Cause, notice_days: NoticeDays?) -> Bool {
  allowed = notice_days else return false
  notified = delay.notified else return false
  cause == :client and notified.day_number() - delay.from.day_number() > allowed
}

// Whose the delay counts as, for time and money.
fn counted_cause(delay: Delay, cause: Cause, notice_days: NoticeDays?) -> Cause {
  if not is_out_of_time(delay, cause, notice_days) { return cause }

  // A neutral delay earned time with no notice, and accepting it mustn't take that away.
  if delay.cause == :neutral { :neutral } else { :contractor }
}

pub spec fn Liability.is_for(self, facts: Dispute) -> Bool {
  are_causes_of(@before, rules.as_first_recorded(facts))
    and are_causes_of(@after, facts)
    and @out_of_time.size == facts.delays.size
    and every at, delay in facts.delays { @out_of_time[at] == rules.is_out_of_time(delay, facts) }
}

pub spec fn are_causes_of(causes: [Cause], facts: Dispute) -> Bool {
  causes.size == facts.delays.size
    and every index, delay in facts.delays { causes[index] == rules.cause_of(delay, facts) }
}
