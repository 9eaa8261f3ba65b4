// What follows from one task coming after another, directly or through others.
import ../../dispute { Dispute, Task }
import ../../spec/scenario { Links, awaits, awaits_within }

proof fn has_links(tasks: [Task], ids: [Text], id: Text, links: Links) {
  require awaits_within(tasks, ids, id, links.count)
  claim awaits(tasks, ids, id)
}

// These tasks, and all that they come after, are awaited.
pub proof fn follows_links(tasks: [Task], ids: [Text]) {
  claim every id in ids { awaits(tasks, ids, id) } by {
    has_links(tasks, ids, id, Links { count: 0 })
  }

  claim every later in tasks {
    every id in later.after {
      if awaits(tasks, ids, later.id) { awaits(tasks, ids, id) }
    }
  } by {
    prove every links: Links {
      if awaits_within(tasks, ids, later.id, links.count) { awaits(tasks, ids, id) }
    } by {
      prove awaits_within(tasks, ids, later.id, max(links.count, 0))
      has_links(tasks, ids, id, Links { count: max(links.count, 0) + 1 })
    }
  }
}

// The second list of tasks awaits the first's ids, and follows each link that those lead along.
pub spec fn keeps_up(tasks: [Task], ids: [Text], others: [Task], other_ids: [Text]) -> Bool {
  (every id in ids { awaits(others, other_ids, id) }) and every later in tasks {
    every id in later.after {
      if awaits(others, other_ids, later.id) { awaits(others, other_ids, id) }
    }
  }
}

proof fn carries_over_within(
  tasks: [Task],
  ids: [Text],
  others: [Task],
  other_ids: [Text],
  links: Int,
) {
  require keeps_up(tasks, ids, others, other_ids)
  claim every id: Text {
    if awaits_within(tasks, ids, id, links) { awaits(others, other_ids, id) }
  }

  decreases max(links, 0)

  if links > 0 {
    carries_over_within(tasks, ids, others, other_ids, links - 1)
  }
}

pub proof fn carries_over(tasks: [Task], ids: [Text], others: [Task], other_ids: [Text]) {
  require keeps_up(tasks, ids, others, other_ids)
  claim every id: Text {
    if awaits(tasks, ids, id) { awaits(others, other_ids, id) }
  } by {
    prove every links: Links {
      if awaits_within(tasks, ids, id, links.count) { awaits(others, other_ids, id) }
    } by {
      carries_over_within(tasks, ids, others, other_ids, links.count)
    }
  }
}

pub proof fn needs_follow_links(facts: Dispute) {
  claim every milestone in facts.milestones {
    every id in milestone.tasks { scenario.is_needed(facts, id) }
  }

  claim every later in facts.tasks {
    every id in later.after {
      if scenario.is_needed(facts, later.id) { scenario.is_needed(facts, id) }
    }
  } by {
    prove every milestone in facts.milestones {
      if awaits(facts.tasks, milestone.tasks, later.id) { awaits(facts.tasks, milestone.tasks, id) }
    } by {
      follows_links(facts.tasks, milestone.tasks)
    }
  }
}

pub proof fn completion_passes_back(facts: Dispute, later: Task, id: Text, day: Int) {
  require facts.tasks.has(later),
    later.after.has(id),
    scenario.is_past_completion(facts, later.id, day)
  claim scenario.is_past_completion(facts, id, day)

  prove every milestone in facts.milestones {
    if awaits(facts.tasks, milestone.tasks, later.id) { awaits(facts.tasks, milestone.tasks, id) }
  } by {
    follows_links(facts.tasks, milestone.tasks)
  }
}

pub spec fn is_past_a_finish(facts: Dispute, task: Task, day: Int) -> Bool {
  (task.finished is some(date) and date.day_number() < day)
    or scenario.is_past_later_finish(facts, task.id, day)
}

pub proof fn finish_passes_back(facts: Dispute, later: Task, id: Text, day: Int) {
  require facts.tasks.has(later), later.after.has(id), scenario.is_needed(facts, later.id)
  require is_past_a_finish(facts, later, day)
  claim scenario.is_past_later_finish(facts, id, day)

  prove every last in facts.tasks {
    if awaits(facts.tasks, last.after, later.id) { awaits(facts.tasks, last.after, id) }
  } by {
    follows_links(facts.tasks, last.after)
  }
}
