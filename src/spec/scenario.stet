// What a dispute means: how far each task has got on each morning, if the job is lived through a
// day at a time with some of its delays. The dates and the blame are proved against this. It's
// never run.
import ../calendar { Day }
import ../dispute { Delay, Dispute, Milestone, Task }
import ./progress { first_day, last_day }

// The job with its delays and overruns before `today`, and then a stop to these tasks today.
pub spec data Scenario { facts: Dispute, today: Int, stopped_today: List<Text> = [] }

pub spec data Links { count: Int }

// The task is one of these, or one of them comes after it by at most this many links.
pub spec fn awaits_within(tasks: [Task], ids: [Text], id: Text, links: Int) -> Bool {
  decreases max(links, 0)

  ids.has(id)
    or (links > 0 and any later in tasks {
      later.after.has(id) and awaits_within(tasks, ids, later.id, links - 1)
    })
}

// The task is one of these, or one of them comes after it, directly or through others.
pub spec fn awaits(tasks: [Task], ids: [Text], id: Text) -> Bool {
  opaque

  any links: Links { awaits_within(tasks, ids, id, links.count) }
}

pub spec fn is_needed(facts: Dispute, id: Text) -> Bool {
  any milestone in facts.milestones { awaits(facts.tasks, milestone.tasks, id) }
}

// A milestone that needs the task was completed before this day.
pub spec fn is_past_completion(facts: Dispute, id: Text, day: Int) -> Bool {
  opaque

  any milestone in facts.milestones {
    milestone.completed is some(date)
      and date.day_number() < day
      and awaits(facts.tasks, milestone.tasks, id)
  }
}

// A needed task that comes after this one was really finished before this day.
pub spec fn is_past_later_finish(facts: Dispute, id: Text, day: Int) -> Bool {
  opaque

  any later in facts.tasks {
    later.finished is some(date)
      and date.day_number() < day
      and is_needed(facts, later.id)
      and awaits(facts.tasks, later.after, id)
  }
}

pub spec fn Scenario.is_stopped(self, id: Text, day: Int) -> Bool {
  if is_past_completion(@facts, id, day) { return false }
  if day >= @today { return day == @today and @stopped_today.has(id) }
  any delay in @facts.delays {
    delay.tasks.has(id) and delay.from.day_number() <= day <= delay.to.day_number()
  }
}

pub spec fn is_closed(track: Text, closures: [dispute.Closure], day: Int) -> Bool {
  any closure in closures {
    closure.track == track and closure.from.day_number() <= day <= closure.to.day_number()
  }
}

// Track work happens only on closure dates.
pub spec fn has_access(task: Task, facts: Dispute, day: Int) -> Bool {
  track = task.track else return true
  is_closed(track, facts.closures, day)
}

pub spec fn earliest_day(task: Task, facts: Dispute) -> Day {
  max(facts.start.day_number(), (task.not_before else facts.start).day_number())
}

spec fn ends_after(task: Task, day: Int) -> Bool {
  task.finished is some(date) and day < date.day_number()
}

pub spec fn ends_before(task: Task, facts: Dispute, day: Int) -> Bool {
  date = task.finished else return is_past_later_finish(facts, task.id, day)
  date.day_number() < day
}

// The days of work that have been done on the task before this day. A day that would have completed
// it before its real finish is lost.
pub spec fn Scenario.days_done(self, task: Task, day: Int) -> Int {
  opaque

  decreases (max(day - first_day, 0), 0)

  if day <= earliest_day(task, @facts) { return 0 }
  eve = day - 1
  done = @days_done(task, eve)
  if done == task.days { return done }
  is_worked =
    @are_done(task.after, eve) and has_access(task, @facts, eve) and not @is_stopped(task.id, eve)
  is_too_early = eve < @today and done + 1 == task.days and ends_after(task, eve)
  if is_worked and not is_too_early { done + 1 } else if task.unbroken { 0 } else { done }
}

// A task is done once its real finish has passed, or if it has none, that of a needed task after
// it, whatever work was left.
pub spec fn Scenario.is_done(self, id: Text, day: Int) -> Bool {
  decreases (max(day - first_day, 0), 1)

  any task in @facts.tasks {
    task.id == id and (@days_done(task, day) == task.days or ends_before(task, @facts, day))
  }
}

pub spec fn Scenario.are_done(self, ids: [Text], day: Int) -> Bool {
  decreases (max(day - first_day, 0), 2)

  every id in ids { @is_done(id, day) }
}

pub spec fn Scenario.finishes_on(self, milestone: Milestone, finish: Day) -> Bool {
  every day: Day { @are_done(milestone.tasks, day + 1) == (finish <= day) }
}

pub spec fn as_planned(facts: Dispute) -> Scenario { Scenario { facts, today: first_day } }

// A delay's days after the milestone was really reached don't count.
pub spec fn as_delayed(facts: Dispute, milestone: Milestone) -> Scenario {
  Scenario { facts, today: (milestone.completed?.day_number() else last_day) + 1 }
}

// On one of its days, the delay alone would have pushed the finish across the lost day, given all
// the earlier delays and overruns. Whatever follows from it counts, such as a wait for a closure.
pub spec fn has_cost(facts: Dispute, milestone: Milestone, delay: Delay, lost: Day) -> Bool {
  any today in delay.from.day_number()..delay.to.day_number() + 1 {
    today < as_delayed(facts, milestone).today and costs(facts, milestone, delay.tasks, today, lost)
  }
}

// The task would be completed today, before its real finish, and no listed delay stops it.
pub spec fn overruns(facts: Dispute, task: Task, today: Int) -> Bool {
  ends_after(task, today)
    and not Scenario { facts, today: today + 1 }.is_stopped(task.id, today)
    and Scenario { facts, today }.days_done(task, today) != task.days
    and Scenario { facts, today }.days_done(task, today + 1) == task.days
}

// An overrun costs what a one-day delay to its task would.
pub spec fn overrun_has_cost(facts: Dispute, milestone: Milestone, task: Task, lost: Day) -> Bool {
  any today in first_day..as_delayed(facts, milestone).today {
    overruns(facts, task, today) and costs(facts, milestone, [task.id], today, lost)
  }
}

pub spec fn costs(
  facts: Dispute,
  milestone: Milestone,
  stopped: [Text],
  today: Int,
  lost: Day,
) -> Bool {
  Scenario { facts, today }.are_done(milestone.tasks, lost)
    and not Scenario { facts, today, stopped_today: stopped }.are_done(milestone.tasks, lost)
}
