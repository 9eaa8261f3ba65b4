// The facts that the library is given, and the ways in which they can be unusable.
// Every range of dates includes both of its ends.
import json { Json }
import time { Date }
import ./calendar { WorkDays }
import ./relief { Cause, SharedFaultRule }
import ./settlement { Amount }

pub data Dispute {
  start: Date,  // The first day of work.
  shared_fault: SharedFaultRule,
  tasks: List<Task>,
  closures: List<Closure> = [],
  milestones: List<Milestone>,
  delays: List<Delay> = [],
  reassigned: List<Text> = [],      // The delays that are now accepted as the client's.
  notice_days: NoticeDays? = none,  // If it's not given, no notice is too late.
}

// How many calendar days after a client's delay begins the contractor may still give notice of it.
pub type NoticeDays = Int where it >= 0

pub data Task {
  id: Text,
  days: WorkDays,
  after: List<Text> = [],  // The tasks that have to finish first.
  not_before: Date? = none,
  track: Text? = none,     // If given, the task is only worked while this track is closed.
  unbroken: Bool = false,  // It needs consecutive dates, and starts again if it's stopped.
  finished: Date? = none,  // When its work really ended. The schedule's date is used otherwise.
}

pub data Closure { track: Text, from: Date, to: Date }
  where from.day_number() <= to.day_number(), "ends before it begins"

pub type TaskIds = List<Text> where it.size > 0, "needs at least one task"

pub data Milestone {
  id: Text,
  tasks: TaskIds,  // It's reached on the day that the last of these finishes.
  due: Date,
  completed: Date? = none,  // When it was really reached. The schedule's date is used otherwise.
  daily_charge: Amount,
  deducted: Amount,
  daily_site_cost: Amount = 0,
  site_costs_paid: Amount = 0,
}

// Dates on which no work could be done on some tasks.
pub data Delay {
  id: Text,
  tasks: TaskIds,
  from: Date,
  to: Date,
  cause: Cause,            // As first recorded, before any reassignment.
  notified: Date? = none,  // When the contractor gave notice. It's taken to be in time otherwise.
} where from.day_number() <= to.day_number(), "ends before it begins"

pub Dispute is Json

pub type Kind = task | milestone | delay

// Something that the dispute lists.
pub data Entry { kind: Kind, id: Text }

Entry is Shown {
  fn text(self) -> Text { "{@kind.name} \"{@id}\"" }
}

pub type Problem =
  | listed_twice(Entry)
  | unknown_task(named_by: Entry, task: Text)
  | unknown_track(task: Text, track: Text)
  | unknown_delay(Text)
  | circular_tasks(List<Text>)
  | completed_before_start(milestone: Text)
  | finished_before_start(task: Text)
  | finished_out_of_order(task: Text, after: Text)
  | finished_before_earlier_start(task: Text, after: Text)
  | finished_without_closure(task: Text, track: Text)
  | completed_before_task(milestone: Text, task: Text)
  | too_few_closures(task: Text, track: Text)
  | ends_too_late(task: Text)
  | amount_too_large(milestone: Text)

Problem is Shown {
  fn text(self) -> Text {
    match self {
      :listed_twice(entry) => "{entry} is listed twice"
      :unknown_task(entry, task) => "{entry} names task \"{task}\", which isn't listed"
      :unknown_track(task, track) =>
        "task \"{task}\" needs track \"{track}\", which has no closures"
      :unknown_delay(delay) => "delay \"{delay}\" is reassigned, but isn't listed"
      :circular_tasks(tasks) => "tasks wait for each other in a circle: {tasks.join(", ")}"
      :completed_before_start(milestone) =>
        "milestone \"{milestone}\" is completed before the first day of work"
      :finished_before_start(task) => "task \"{task}\" is finished before it could start"
      :finished_out_of_order(task, after) =>
        "task \"{task}\" is finished before task \"{after}\", which it comes after"
      :finished_before_earlier_start(task, after) =>
        "task \"{task}\" is finished before task \"{after}\" could start"
      :finished_without_closure(task, track) =>
        "task \"{task}\" is finished on a date when track \"{track}\" isn't closed"
      :completed_before_task(milestone, task) =>
        "milestone \"{milestone}\" is completed before task \"{task}\" is finished"
      :too_few_closures(task, track) => "task \"{task}\" runs out of closures of track \"{track}\""
      :ends_too_late(task) => "task \"{task}\" would end after the year 9999"
      :amount_too_large(milestone) => "milestone \"{milestone}\" makes an amount too large to hold"
    }
  }
}
