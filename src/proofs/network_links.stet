// Why what's passed along the linked tasks, one link at a time, reaches just the tasks that the
// dispute says it should.
part of network

// No task's day is later than that of a task which comes after it.
pub spec fn never_fall(days: [Int], tasks: [schedule.Task]) -> Bool {
  days.size == tasks.size and every later, task in tasks {
    every earlier in task.after { earlier < days.size and days[earlier] <= days[later] }
  }
}

spec fn is_linked_by(id: Text, ordered: [dispute.Task], days: [Int], last: Int) -> Bool {
  any index, task in ordered { task.id == id and index < days.size and days[index] <= last }
}

proof fn awaited_within_are_no_later(
  tasks: [schedule.Task],
  facts: Dispute,
  ordered: [dispute.Task],
  days: [Int],
  ids: [Text],
  last: Int,
  links: Int,
) {
  require are_tasks_of(tasks, facts, ordered), never_fall(days, tasks)
  require every id in ids { is_linked_by(id, ordered, days, last) }
  claim every id: Text {
    if scenario.awaits_within(facts.tasks, ids, id, links) { is_linked_by(id, ordered, days, last) }
  }

  decreases max(links, 0)

  if links > 0 {
    awaited_within_are_no_later(tasks, facts, ordered, days, ids, last, links - 1)
  }
}

// All that these tasks await is linked too, and has no later a day.
proof fn awaited_are_no_later(
  tasks: [schedule.Task],
  facts: Dispute,
  ordered: [dispute.Task],
  days: [Int],
  indexes: [TaskIndex],
  ids: [Text],
  last: Int,
) {
  require are_tasks_of(tasks, facts, ordered), never_fall(days, tasks)
  require are_named(indexes, ids, ordered), every index in indexes { days[index] <= last }
  claim every id: Text {
    if scenario.awaits(facts.tasks, ids, id) { is_linked_by(id, ordered, days, last) }
  } by {
    prove every links: scenario.Links {
      if scenario.awaits_within(facts.tasks, ids, id, links.count) {
        is_linked_by(id, ordered, days, last)
      }
    } by {
      awaited_within_are_no_later(tasks, facts, ordered, days, ids, last, links.count)
    }
  }
}

proof fn needed_are_linked(
  tasks: [schedule.Task],
  milestones: [insertion.Milestone],
  facts: Dispute,
  ordered: [dispute.Task],
) {
  require are_tasks_of(tasks, facts, ordered), are_milestones_of(milestones, facts, ordered)
  claim every task in facts.tasks {
    if scenario.is_needed(facts, task.id) { ordered.has(task) }
  } by {
    prove every at, milestone in facts.milestones {
      if scenario.awaits(facts.tasks, milestone.tasks, task.id) { ordered.has(task) }
    } by {
      awaited_are_no_later(
        tasks,
        facts,
        ordered,
        tasks.map(_ => 0),
        milestones[at].tasks,
        milestone.tasks,
        0,
      )
    }
  }
}

spec fn is_linked(
  tasks: [schedule.Task],
  finishes: [Day?],
  milestones: [insertion.Milestone],
  facts: Dispute,
  ordered: [dispute.Task],
) -> Bool {
  are_tasks_of(tasks, facts, ordered)
    and are_milestones_of(milestones, facts, ordered)
    and limits.are_set(tasks, finishes, milestones)
    and every task in ordered { scenario.is_needed(facts, task.id) }
}

proof fn last_stoppable_has_completion(
  tasks: [schedule.Task],
  finishes: [Day?],
  milestones: [insertion.Milestone],
  facts: Dispute,
  ordered: [dispute.Task],
  index: Int,
  day: Day,
) {
  require is_linked(tasks, finishes, milestones, facts, ordered), 0 <= index < ordered.size
  require progress.is_past_completion(tasks[index], day)
  claim scenario.is_past_completion(facts, ordered[index].id, day)
  decreases ordered.size - index

  spec id = ordered[index].id
  prove limits.has_last_stoppable(tasks, milestones, index, day)

  prove every later, task in tasks {
    if task.after.has(index) and progress.is_past_completion(task, day) {
      scenario.is_past_completion(facts, id, day)
    }
  } by {
    last_stoppable_has_completion(tasks, finishes, milestones, facts, ordered, later, day)
    link_lemmas.completion_passes_back(facts, ordered[later], id, day)
  }
}

proof fn completion_sets_last_stoppable(
  tasks: [schedule.Task],
  finishes: [Day?],
  milestones: [insertion.Milestone],
  facts: Dispute,
  ordered: [dispute.Task],
  index: Int,
  day: Day,
) {
  require is_linked(tasks, finishes, milestones, facts, ordered), 0 <= index < ordered.size
  require scenario.is_past_completion(facts, ordered[index].id, day)
  claim progress.is_past_completion(tasks[index], day)

  spec days = tasks.map(task => if progress.is_past_completion(task, day) { 0 } else { 1 })
  prove every later, task in tasks {
    every earlier in task.after { earlier < days.size and days[earlier] <= days[later] }
  }

  prove every at, milestone in facts.milestones {
    if milestone.completed is some(date)
        and date.day_number() < day
        and scenario.awaits(facts.tasks, milestone.tasks, ordered[index].id) {
      days[index] <= 0
    }
  } by {
    prove every listed in milestones[at].tasks { days[listed] <= 0 } by {
      prove limits.has_last_stoppable(tasks, milestones, listed, day)
    }

    awaited_are_no_later(tasks, facts, ordered, days, milestones[at].tasks, milestone.tasks, 0)
  }
}

proof fn end_has_finish(
  tasks: [schedule.Task],
  finishes: [Day?],
  milestones: [insertion.Milestone],
  facts: Dispute,
  ordered: [dispute.Task],
  index: Int,
  day: Int,
) {
  require is_linked(tasks, finishes, milestones, facts, ordered), 0 <= index < ordered.size
  require limits.is_before(finishes[index], day), Int.min_value() <= day <= Int.max_value()
  claim link_lemmas.is_past_a_finish(facts, ordered[index], day)
  decreases ordered.size - index

  prove every later, task in tasks {
    if task.after.has(index) and limits.is_before(finishes[later], day) {
      scenario.is_past_later_finish(facts, ordered[index].id, day)
    }
  } by {
    end_has_finish(tasks, finishes, milestones, facts, ordered, later, day)
    link_lemmas.finish_passes_back(facts, ordered[later], ordered[index].id, day)
  }
}

proof fn finish_sets_end(
  tasks: [schedule.Task],
  finishes: [Day?],
  milestones: [insertion.Milestone],
  facts: Dispute,
  ordered: [dispute.Task],
  index: Int,
  day: Int,
) {
  require is_linked(tasks, finishes, milestones, facts, ordered), 0 <= index < ordered.size
  require scenario.is_past_later_finish(facts, ordered[index].id, day),
    Int.min_value() <= day <= Int.max_value()
  claim limits.is_before(finishes[index], day)

  spec days = finishes.map(finish => if limits.is_before(finish, day) { 0 } else { 1 })
  prove every later, task in tasks {
    every earlier in task.after { earlier < days.size and days[earlier] <= days[later] }
  }

  needed_are_linked(tasks, milestones, facts, ordered)
  prove every at, later in ordered {
    if later.finished is some(date)
        and date.day_number() < day
        and scenario.awaits(facts.tasks, later.after, ordered[index].id) {
      days[index] <= 0
    }
  } by {
    awaited_are_no_later(tasks, facts, ordered, days, tasks[at].after, later.after, 0)
  }
}

proof fn limits_match(
  tasks: [schedule.Task],
  finishes: [Day?],
  milestones: [insertion.Milestone],
  facts: Dispute,
  ordered: [dispute.Task],
) {
  require is_linked(tasks, finishes, milestones, facts, ordered)
  claim has_limits_of(tasks, facts, ordered)

  prove every index, task in ordered {
    every day: Day {
      progress.is_past_completion(tasks[index], day)
        == scenario.is_past_completion(facts, task.id, day)
    }
  } by {
    if progress.is_past_completion(tasks[index], day) {
      last_stoppable_has_completion(tasks, finishes, milestones, facts, ordered, index, day)
    }

    if scenario.is_past_completion(facts, task.id, day) {
      completion_sets_last_stoppable(tasks, finishes, milestones, facts, ordered, index, day)
    }
  }

  prove every index, task in ordered {
    every day: Int {
      progress.ends_before(tasks[index], day) == scenario.ends_before(task, facts, day)
    }
  } by {
    if limits.is_before(finishes[index], day) {
      end_has_finish(tasks, finishes, milestones, facts, ordered, index, day)
    }

    if scenario.is_past_later_finish(facts, task.id, day) {
      finish_sets_end(tasks, finishes, milestones, facts, ordered, index, day)
    }
  }
}

// The dispute's task is linked, and its day is no later than this.
pub spec fn Network.is_no_later(
  self,
  task: dispute.Task,
  facts: Dispute,
  days: [Int],
  last: Int,
) -> Bool {
  any index, source in @task_sources {
    facts.tasks.get(source) == task and index < days.size and days[index] <= last
  }
}

pub proof fn milestone_awaits_no_later(
  linked: Network,
  facts: Dispute,
  days: [Int],
  at: Int,
  last: Int,
) {
  require linked.has_job_of(facts), never_fall(days, linked.tasks), 0 <= at < facts.milestones.size
  require every index in linked.milestones[at].tasks { days[index] <= last }
  claim every task in facts.tasks {
    if scenario.awaits(facts.tasks, facts.milestones[at].tasks, task.id) {
      linked.is_no_later(task, facts, days, last)
    }
  }

  spec ordered = linked.task_sources.map(source => facts.tasks[source])
  spec tasks = linked.tasks
  awaited_are_no_later(
    tasks,
    facts,
    ordered,
    days,
    linked.milestones[at].tasks,
    facts.milestones[at].tasks,
    last,
  )
}

// If each real finish is no sooner than its task's day, it's no sooner than any earlier task's.
pub proof fn finishes_await_no_later(linked: Network, facts: Dispute, days: [Int]) {
  require linked.has_job_of(facts), never_fall(days, linked.tasks)
  require every index, task in linked.tasks {
    if task.real_finish() is some(end) { days[index] <= end }
  }

  claim every later in facts.tasks {
    every task in facts.tasks {
      if later.finished is some(date)
          and scenario.is_needed(facts, later.id)
          and scenario.awaits(facts.tasks, later.after, task.id) {
        linked.is_no_later(task, facts, days, date.day_number())
      }
    }
  }

  spec ordered = linked.task_sources.map(source => facts.tasks[source])
  spec tasks = linked.tasks
  needed_are_linked(tasks, linked.milestones, facts, ordered)
  prove every at, later in ordered {
    every task in facts.tasks {
      if later.finished is some(date) and scenario.awaits(facts.tasks, later.after, task.id) {
        linked.is_no_later(task, facts, days, date.day_number())
      }
    }
  } by {
    awaited_are_no_later(tasks, facts, ordered, days, tasks[at].after, later.after, days[at])
  }
}

pub proof fn completions_stop_no_overrun(linked: Network, facts: Dispute) {
  require linked.has_job_of(facts)
  require every milestone in facts.milestones {
    rules.is_completed_after_its_tasks(milestone, facts)
  }

  claim every index, task in linked.tasks { task.can_overrun_until_finished() } by {
    spec ordered = linked.task_sources.map(source => facts.tasks[source])
    if task.real_finish() is some(end) {
      prove not scenario.is_past_completion(facts, ordered[index].id, end)
    }
  }
}
