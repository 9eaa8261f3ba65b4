// What follows from one task coming after another, directly or through others.
import ../../dispute { Dispute, Task }
import ../../spec/scenario { Links, awaits, awaits_within }

proof fn has_links(tasks: [Task], ids: [Text], id: Text, links: Links) {
  require awaits_within(tasks, ids, id, links.count)
  claim awaits(tasks, ids, id)
}

// These tasks, and all that they come after, are awaited.
pub proof fn follows_links(tasks: [Task], ids: [Text]) {
  claim every id in ids { awaits(tasks, ids, id) } by {
    has_links(tasks, ids, id, Links { count: 0 })
  }

  claim every later in tasks {
    every id in later.after {
      if awaits(tasks, ids, later.id) { awaits(tasks, ids, id) }
    }
  } by {
    prove every links: Links {
      if awaits_within(tasks, ids, later.id, links.count) { awaits(tasks, ids, id) }
    } by {
      prove awaits_within(tasks, ids, later.id, max(links.count, 0))
      has_links(tasks, ids, id, Links { count: max(links.count, 0) + 1 })
    }
  }
}

proof fn is_transitive_within(tasks: [Task], ids: [Text], between: [Text], links: Int) {
  require every id in between { awaits(tasks, ids, id) }
  claim every id: Text {
    if awaits_within(tasks, between, id, links) { awaits(tasks, ids, id) }
  }

  decreases max(links, 0)

  follows_links(tasks, ids)
  if links > 0 { is_transitive_within(tasks, ids, between, links - 1) }
}

// Whatever awaited tasks come after is awaited too.
pub proof fn is_transitive(tasks: [Task], ids: [Text], between: [Text]) {
  require every id in between { awaits(tasks, ids, id) }
  claim every id: Text {
    if awaits(tasks, between, id) { awaits(tasks, ids, id) }
  } by {
    prove every links: Links {
      if awaits_within(tasks, between, id, links.count) { awaits(tasks, ids, id) }
    } by {
      is_transitive_within(tasks, ids, between, links.count)
    }
  }
}

pub proof fn needs_follow_links(facts: Dispute) {
  claim every milestone in facts.milestones {
    every id in milestone.tasks { scenario.is_needed(facts, id) }
  }

  claim every later in facts.tasks {
    every id in later.after {
      if scenario.is_needed(facts, later.id) { scenario.is_needed(facts, id) }
    }
  } by {
    prove every milestone in facts.milestones {
      if awaits(facts.tasks, milestone.tasks, later.id) { awaits(facts.tasks, milestone.tasks, id) }
    } by {
      follows_links(facts.tasks, milestone.tasks)
    }
  }
}

pub proof fn completion_passes_back(facts: Dispute, later: Task, id: Text, day: Int) {
  require facts.tasks.has(later),
    later.after.has(id),
    scenario.is_past_completion(facts, later.id, day)
  claim scenario.is_past_completion(facts, id, day)

  prove every milestone in facts.milestones {
    if awaits(facts.tasks, milestone.tasks, later.id) { awaits(facts.tasks, milestone.tasks, id) }
  } by {
    follows_links(facts.tasks, milestone.tasks)
  }
}

pub spec fn is_past_a_finish(facts: Dispute, task: Task, day: Int) -> Bool {
  (task.finished is some(date) and date.day_number() < day)
    or scenario.is_past_later_finish(facts, task.id, day)
}

pub proof fn finish_passes_back(facts: Dispute, later: Task, id: Text, day: Int) {
  require facts.tasks.has(later), later.after.has(id), scenario.is_needed(facts, later.id)
  require is_past_a_finish(facts, later, day)
  claim scenario.is_past_later_finish(facts, id, day)

  prove every last in facts.tasks {
    if awaits(facts.tasks, last.after, later.id) { awaits(facts.tasks, last.after, id) }
  } by {
    follows_links(facts.tasks, last.after)
  }
}
