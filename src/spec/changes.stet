// Ways to change a dispute. These are the terms of the claims in charges.stet that compare two.
import ../dispute { Delay, Dispute, Milestone, Task }
import ./scenario { awaits }

pub spec fn same_items<T: Exact>(a: [T], b: [T]) -> Bool {
  (every item in a { b.has(item) }) and every item in b { a.has(item) }
}

spec fn same_task(a: Task, b: Task) -> Bool {
  Task { ..a, after: b.after } == b and same_items(a.after, b.after)
}

spec fn same_delay(a: Delay, b: Delay) -> Bool {
  Delay { ..a, tasks: b.tasks } == b and same_items(a.tasks, b.tasks)
}

pub spec fn same_milestone(a: Milestone, b: Milestone) -> Bool {
  Milestone { ..a, tasks: b.tasks } == b and same_items(a.tasks, b.tasks)
}

// The lists have the same items, in any order. The milestones' terms are left out, since they don't
// affect each other.
pub spec fn differ_only_in_order(a: Dispute, b: Dispute) -> Bool {
  a.start == b.start
    and a.shared_fault == b.shared_fault
    and a.notice_days == b.notice_days
    and same_items(a.closures, b.closures)
    and same_items(a.reassigned, b.reassigned)
    and lists_all_of(a, b)
    and lists_all_of(b, a)
}

// What one milestone needs, and when it was completed, can change another's figures.
spec fn lists_all_of(a: Dispute, b: Dispute) -> Bool {
  (every task in b.tasks {
    any other in a.tasks { same_task(task, other) }
  })
    and (every delay in b.delays {
      any other in a.delays { same_delay(delay, other) }
    })
    and every milestone in b.milestones {
      any other in a.milestones {
        milestone.completed == other.completed and same_items(milestone.tasks, other.tasks)
      }
    }
}

// A dispute without and with some more tasks, which have these ids.
pub spec data Addition { facts: Dispute, extended: Dispute, ids: List<Text> }

// Only tasks that no milestone needs are added, and delays to them alone, which may be reassigned.
pub spec fn Addition.is_unneeded(self) -> Bool {
  Dispute { tasks, delays, reassigned, .. } = @extended
  @extended == Dispute { ..@facts, tasks, delays, reassigned }
    and (every milestone in @facts.milestones { @has_none_of(milestone.tasks) })
    and (every task in @facts.tasks { tasks.has(task) and @has_none_of(task.after) })
    and (every task in tasks { @facts.tasks.has(task) or @ids.has(task.id) })
    and (every delay in @facts.delays {
      delays.has(delay) and reassigned.has(delay.id) == @facts.reassigned.has(delay.id)
    })
    and every delay in delays { @facts.delays.has(delay) or @has_all_of(delay.tasks) }
}

pub spec fn Addition.has_none_of(self, ids: [Text]) -> Bool {
  every id in ids { not @ids.has(id) }
}

spec fn Addition.has_all_of(self, ids: [Text]) -> Bool {
  every id in ids { @ids.has(id) }
}

// A dispute, and the same one with longer lists of tasks.
pub spec data Relisting { facts: Dispute, relisted: Dispute }

// Each milestone and each task names what it did, and perhaps more of what it already waited for.
pub spec fn Relisting.adds_no_wait(self) -> Bool {
  Dispute { tasks, milestones, .. } = @relisted
  @relisted == Dispute { ..@facts, tasks, milestones }
    and tasks.size == @facts.tasks.size
    and milestones.size == @facts.milestones.size
    and (every at, task in @facts.tasks { @is_same_task(task, tasks[at]) })
    and every at, milestone in @facts.milestones { @is_same_milestone(milestone, milestones[at]) }
}

spec fn Relisting.is_same_task(self, task: Task, other: Task) -> Bool {
  Task { ..task, after: other.after } == other and @is_implied(task.after, other.after)
}

spec fn Relisting.is_same_milestone(self, milestone: Milestone, other: Milestone) -> Bool {
  Milestone { ..milestone, tasks: other.tasks } == other
    and @is_implied(milestone.tasks, other.tasks)
}

spec fn Relisting.is_implied(self, ids: [Text], longer: [Text]) -> Bool {
  (every id in ids { longer.has(id) }) and every id in longer {
    ids.has(id) or any task in @facts.tasks { task.id == id and awaits(@facts.tasks, ids, id) }
  }
}

// Only the days allowed for notice, and the dates of the notices, may differ.
pub spec fn differ_only_in_notices(a: Dispute, b: Dispute) -> Bool {
  Dispute { ..a, notice_days: b.notice_days, delays: b.delays } == b
    and a.delays.size == b.delays.size
    and every index, delay in a.delays {
      Delay { ..delay, notified: b.delays[index].notified } == b.delays[index]
    }
}
