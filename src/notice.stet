// What it does to a client's delay if the contractor gave notice of it too late.
import ./dispute { Delay, NoticeDays }
import ./relief { Cause }

// In both functions, `cause` is the delay's as first recorded, or the client if it's reassigned.
pub fn is_out_of_time(delay: Delay, cause: Cause, notice_days: NoticeDays?) -> Bool {
  allowed = notice_days else return false
  notified = delay.notified else return false
  cause == :client and notified.day_number() - delay.from.day_number() > allowed
}

// Whose the delay counts as, for time and money.
pub fn counted_cause(delay: Delay, cause: Cause, notice_days: NoticeDays?) -> Cause {
  if not is_out_of_time(delay, cause, notice_days) { return cause }

  // A neutral delay earned time with no notice, and accepting it mustn't take that away.
  if delay.cause == :neutral { :neutral } else { :contractor }
}
