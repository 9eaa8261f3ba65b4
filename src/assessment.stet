// What the library finds. Milestones and delays are in the order that the dispute listed them.
import json { Json }
import time { Date }
import ./relief { Fault, Tally }
import ./settlement { Amount }

pub data Assessment {
  milestones: List<MilestoneFinding>,
  delays: List<DelayFinding>,
  unused_tracks: List<Text> = [],  // Those with a closure that no task names, in case of a typo.
  total_refund: Amount,
  total_site_costs: Amount,
}

pub data MilestoneFinding {
  id: Text,
  due: Date,
  planned_finish: Date,  // With no delays or overruns.
  delayed_finish: Date,  // With those inserted.
  completed: Date,       // The date that the charge runs to.
  deducted: Amount,
  periods: List<Period>,  // These run end to end, from the planned finish to the delayed one.
  before: Outcome,        // With each delay's cause as first recorded.
  after: Outcome,         // With the reassigned delays as the client's.
}

// Dates that the finish was pushed across, and why.
pub data Period {
  from: Date,
  to: Date,
  days_past_due: Int,
  delays: List<Text>,
  overruns: List<Text> = [],  // The tasks whose overruns cost these days, in the dispute's order.
  fault: Fault,               // After reassignment, and given the delays' notices.
  arose_on: Date,             // The first of the stopped days that caused it.
  is_knock_on: Bool,          // Spent waiting for a closure, or redoing unbroken work.
}

pub data Outcome {
  days_by_fault: Tally,
  extension_days: Int,
  revised_due: Date,
  chargeable_days: Int,
  charge: Amount,
  refund: Amount,
  site_cost_days: Int,
  site_costs_owed: Amount,
}

pub data DelayFinding {
  id: Text,
  effect: Effect,
  out_of_time: Bool = false,  // It's the client's after reassignment, but was notified too late.
}

pub type Effect =
  | stopped_no_work      // It stopped no scheduled work that a milestone still needed.
  | absorbed             // It only used up spare time, or its time was made up.
  | held_up(List<Text>)  // It cost these milestones days past their promised dates.

pub Assessment is Json
