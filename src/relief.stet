// Whose fault each late day was, and the time and the days of site costs that it earns.
part proofs/relief

import json { Json }
import ./calendar { Day }
import ./ledger { Ledger, Slip, Stoppage }

// Who answers for a delay. A neutral one, such as a flood, is nobody's fault.
pub type Cause = contractor | client | neutral

pub Cause is Json

// Who answers for a day, which several delays may have caused.
pub type Fault = contractor | client | both | neither

// An overrun can't be reassigned.
fn cause_of(stoppage: Stoppage, causes: [Cause]) -> Cause {
  match stoppage {
    :delay(delay) => causes[delay]
    :overrun(_) => :contractor
  }
}

pub fn fault_for(slip: Slip, causes: [Cause]) -> Fault {
  fault_of(
    slip.stoppages.any(stoppage => cause_of(stoppage, causes) == :client),
    slip.stoppages.any(stoppage => cause_of(stoppage, causes) == :contractor),
  )
}

table fault_of(by_client: Bool, by_contractor: Bool) -> Fault {
  true  | true  => :both
  true  | false => :client
  false | true  => :contractor
  false | false => :neither
}

// The part of a slip that spare time didn't absorb.
pub fn days_past_due(slip: Slip, due: Day) -> Int {
  max(slip.days.last, due) - max(slip.days.first - 1, due)
}

// The days that delays and overruns added after a milestone's promised date, by who was at fault.
pub data Tally { contractor: Size = 0, client: Size = 0, both: Size = 0, neither: Size = 0 }

pub spec fn Tally.total(self) -> Int { @contractor + @client + @both + @neither }

pub spec fn answers_for(side: Cause, stoppage: Stoppage, causes: [Cause]) -> Bool {
  match stoppage {
    :delay(delay) => causes.get(delay) == side
    :overrun(_) => side == :contractor
  }
}

pub spec fn is_caused_by(side: Cause, slipped: Ledger, causes: [Cause], lost: Int) -> Bool {
  any stoppage: Stoppage {
    answers_for(side, stoppage, causes) and slipped.blames(stoppage, lost)
  }
}

// How many of these days were caused by just these sides.
pub spec fn days_caused(
  days: [Int],
  slipped: Ledger,
  causes: [Cause],
  by_client: Bool,
  by_contractor: Bool,
) -> Int {
  days.count(lost => {
    is_caused_by(:client, slipped, causes, lost) == by_client
      and is_caused_by(:contractor, slipped, causes, lost) == by_contractor
  })
}

pub spec fn counts(counted: Tally, days: [Int], slipped: Ledger, causes: [Cause]) -> Bool {
  counted.client == days_caused(days, slipped, causes, true, false)
    and counted.contractor == days_caused(days, slipped, causes, false, true)
    and counted.both == days_caused(days, slipped, causes, true, true)
    and counted.neither == days_caused(days, slipped, causes, false, false)
}

// The days past its promised date that a finish was pushed across.
pub spec fn late_days(planned: Int, finish: Int, due: Int) -> [Int] {
  range_list(max(planned, due) + 1, max(finish, due) + 1)
}

pub fn tally(slipped: Ledger, causes: [Cause], due: Day) -> Tally {
  // Each day that the finish moved past the promised date is counted once, and no other day is.
  claim result.total() == max(slipped.finish, due) - max(slipped.planned, due)

  // Each of them is put down to the sides whose stoppages caused it.
  claim counts(result, late_days(slipped.planned, slipped.finish, due), slipped, causes)

  var counted = Tally {}
  for at, slip in slipped.slips {
    invariant counted.total()
      == max(ledger.end_of(slipped.planned, slipped.slips[..at]), due) - max(slipped.planned, due)
    invariant counts(
      counted,
      late_days(slipped.planned, ledger.end_of(slipped.planned, slipped.slips[..at]), due),
      slipped,
      causes,
    )

    proof {
      one_more_slip(slipped, causes, due, at, true, true)
      one_more_slip(slipped, causes, due, at, true, false)
      one_more_slip(slipped, causes, due, at, false, true)
      one_more_slip(slipped, causes, due, at, false, false)
    }

    days = days_past_due(slip, due)
    match fault_for(slip, causes) {
      :contractor => counted.contractor += days
      :client => counted.client += days
      :both => counted.both += days
      :neither => counted.neither += days
    }
  }

  counted
}

pub type Percent = Int where 0 <= it <= 100

// What the contract gives for days when both sides were at fault.
pub type SharedFaultRule =
  | no_relief
  | time_only
  | time_and_costs
  | client_percent(Percent)  // This share of them, rounded down, counts as the client's.

pub SharedFaultRule is Json

pub data Relief { extension_days: Size, site_cost_days: Size }

pub fn relief_for(days: Tally, rule: SharedFaultRule) -> Relief {
  spec shared_time = result.extension_days - days.client - days.neither
  spec shared_costs = result.site_cost_days - days.client

  // Shared days follow the contract's rule.
  claim match rule {
    :no_relief => shared_time == 0 and shared_costs == 0
    :time_only => shared_time == days.both and shared_costs == 0
    :time_and_costs => shared_time == days.both and shared_costs == days.both
    :client_percent(percent) =>
      shared_costs == shared_time and 0 <= days.both * percent - shared_time * 100 < 100
  }

  // Whatever the rule, the contractor's own days earn nothing, the client's own days earn both time
  // and costs, and no day earns costs without time.
  claim days.client <= result.site_cost_days <= result.extension_days
  claim result.extension_days <= days.total() - days.contractor

  (time, costs): (Int, Int) = match rule {
    :no_relief => (0, 0)
    :time_only => (days.both, 0)
    :time_and_costs => (days.both, days.both)
    :client_percent(percent) => {
      share = days.both * percent / 100
      (share, share)
    }
  }

  Relief { extension_days: days.client + days.neither + time, site_cost_days: days.client + costs }
}
