// Why waiting for some tasks is waiting for all that they come after, even with real finishes.
import ../../dispute { Dispute, Task }
import ../../spec/progress { first_day }
import ../../spec/rules
import ../../spec/scenario { Scenario, awaits, is_needed }
import ./link_lemmas

// The checks that every assessed dispute has passed.
pub spec fn is_sound(facts: Dispute) -> Bool {
  facts.tasks.all_distinct(task => task.id) and rules.has_finishes_in_order(facts)
}

pub spec fn are_needed(facts: Dispute, ids: [Text]) -> Bool {
  every id in ids { is_needed(facts, id) }
}

proof fn stays_done(lived: Scenario, id: Text, day: Int) {
  require lived.is_done(id, day - 1)
  claim lived.is_done(id, day)
}

proof fn waits_to_start(lived: Scenario, later: Task, id: Text, day: Int) {
  require later.after.has(id), lived.days_done(later, day) != 0
  claim lived.is_done(id, day)
  decreases max(day - first_day, 0)

  if lived.days_done(later, day - 1) != 0 { waits_to_start(lived, later, id, day - 1) }
  stays_done(lived, id, day)
}

// A needed task is never done before one that it comes after.
proof fn is_done_in_order(lived: Scenario, later: Task, task: Task, day: Int) {
  require is_sound(lived.facts), lived.facts.tasks.has(later), lived.facts.tasks.has(task)
  require later.after.has(task.id), is_needed(lived.facts, later.id), lived.is_done(later.id, day)
  claim lived.is_done(task.id, day)

  if lived.days_done(later, day) == later.days {
    waits_to_start(lived, later, task.id, day)
  } else {
    link_lemmas.finish_passes_back(lived.facts, later, task.id, day)
  }
}

proof fn awaited_within_are_done(lived: Scenario, ids: [Text], day: Int, links: Int) {
  require is_sound(lived.facts), are_needed(lived.facts, ids), lived.are_done(ids, day)
  claim every task in lived.facts.tasks {
    if scenario.awaits_within(lived.facts.tasks, ids, task.id, links) {
      is_needed(lived.facts, task.id) and lived.is_done(task.id, day)
    }
  }

  decreases max(links, 0)

  if links > 0 {
    awaited_within_are_done(lived, ids, day, links - 1)
    link_lemmas.needs_follow_links(lived.facts)
    prove every later in lived.facts.tasks {
      every task in lived.facts.tasks {
        if later.after.has(task.id)
            and is_needed(lived.facts, later.id)
            and lived.is_done(later.id, day) {
          lived.is_done(task.id, day)
        }
      }
    } by {
      is_done_in_order(lived, later, task, day)
    }
  }
}

// Each of the others is one of these tasks, or is a listed task that they come after.
pub spec fn covers(tasks: [Task], ids: [Text], others: [Text]) -> Bool {
  every id in others {
    ids.has(id) or any task in tasks { task.id == id and awaits(tasks, ids, id) }
  }
}

pub proof fn covered_are_done(lived: Scenario, ids: [Text], others: [Text], day: Int) {
  require is_sound(lived.facts), are_needed(lived.facts, ids)
  require covers(lived.facts.tasks, ids, others), lived.are_done(ids, day)
  claim are_needed(lived.facts, others) and lived.are_done(others, day)

  prove every task in lived.facts.tasks {
    every links: scenario.Links {
      if scenario.awaits_within(lived.facts.tasks, ids, task.id, links.count) {
        is_needed(lived.facts, task.id) and lived.is_done(task.id, day)
      }
    }
  } by {
    awaited_within_are_done(lived, ids, day, links.count)
  }
}
