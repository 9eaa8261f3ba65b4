// Small disputes that hand-worked tests start from.
import charges { Amount, Cause, Closure, Delay, Dispute, Milestone, Task }
import json
import time { Date }
import ./dates { date }

pub const junction_json: [u8] = embed "../../../examples/junction.json"

pub fn junction() -> Dispute { json.decode_strict<Dispute>(junction_json) }

// A job with no delays, whose one milestone needs the last of these tasks.
fn going_live(take work: List<Task>, due: Date) -> Dispute {
  live = Milestone {
    id: "live",
    tasks: [work[work.size - 1].id],
    due,
    daily_charge: 1000,
    deducted: 14_000,
    daily_site_cost: 500,
  }

  Dispute { start: date("03-02"), shared_fault: :time_only, tasks: work, milestones: [live] }
}

// Two tasks with these real finishes. The plan has no time to spare.
pub fn cabling_and_testing(cabling: Date? = none, testing: Date? = none) -> Dispute {
  work: List<Task> = [
    Task { id: "cabling", days: 10, finished: cabling },
    Task { id: "testing", days: 5, after: ["cabling"], finished: testing },
  ]

  going_live(work, date("03-16"))
}

// Two tasks with these real finishes. The plan catches the first closure with two days to spare.
pub fn cabling_and_changeover(cabling: Date? = none, changeover: Date? = none) -> Dispute {
  work: List<Task> = [
    Task { id: "cabling", days: 10, finished: cabling },
    Task {
      id: "changeover",
      days: 2,
      after: ["cabling"],
      track: "main",
      unbroken: true,
      finished: changeover,
    },
  ]

  closures: List<Closure> = [
    Closure { track: "main", from: date("03-14"), to: date("03-15") },
    Closure { track: "main", from: date("03-28"), to: date("03-29") },
  ]

  Dispute { ..going_live(work, date("03-15")), closures }
}

// Adds the delay "no-access", which was recorded as the contractor's and is reassigned.
pub fn without_access(take facts: Dispute, task: Str, first: Str, last: Str) -> Dispute {
  (from, to) = (date(first), date(last))
  facts.delays.push(Delay { id: "no-access", tasks: [task], from, to, cause: :contractor })
  facts.reassigned.push("no-access")
  facts
}

// Adds a delay to the cabling, which isn't reassigned.
pub fn with_delay(take facts: Dispute, id: Str, cause: Cause, first: Str, last: Str) -> Dispute {
  facts.delays.push(Delay { id, tasks: ["cabling"], from: date(first), to: date(last), cause })
  facts
}

// A milestone with no money at stake, which lists just this task.
pub fn unpriced(id: Str, task: Str, due: Str) -> Milestone {
  Milestone { id, tasks: [task], due: date(due), daily_charge: 0, deducted: 0 }
}

// Three days without access make the changeover miss the first of its two closures.
pub fn missed_weekend(deducted: Amount = 16_000) -> Dispute {
  var facts = without_access(cabling_and_changeover(), "cabling", "03-04", "03-06")
  facts.milestones[0].deducted = deducted
  facts
}

// Six days without access from 03-04, with 14 days allowed for notice.
pub fn notified_on(notified: Date?) -> Dispute {
  var facts = without_access(cabling_and_testing(), "cabling", "03-04", "03-09")
  facts.notice_days = 14
  facts.milestones[0].deducted = 6000
  facts.delays[0].notified = notified
  facts
}
