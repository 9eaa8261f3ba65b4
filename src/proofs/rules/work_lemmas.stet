// Why two disputes that have the same needed work lose the same days to the same stops. Every claim
// that compares two disputes rests on this, so a new rule in scenario.stet is dealt with here,
// once.
import ../../calendar { Day }
import ../../dispute { Delay, Dispute, Milestone, Task }
import ../../spec/changes { same_items }
import ../../spec/progress { first_day }
import ../../spec/scenario { Scenario, awaits, is_needed }
import ./link_lemmas
import ./wait_lemmas { are_needed, covers, is_sound }

// The milestones need the same work, which is stopped on the same days. The disputes may differ in
// how that's listed, in any other work, and in causes, notices and money.
pub spec fn same_work(a: Dispute, b: Dispute) -> Bool {
  is_sound(a)
    and is_sound(b)
    and a.start == b.start
    and same_items(a.closures, b.closures)
    and has_work_of(a, b)
    and has_work_of(b, a)
}

spec fn has_work_of(b: Dispute, a: Dispute) -> Bool {
  (every milestone in a.milestones {
    any other in b.milestones { same_need(a, b, milestone, other) }
  })
    and (every task in a.tasks {
      if is_needed(a, task.id) {
        any other in b.tasks { are_twins(a, b, task, other) }
      }
    })
    and every delay in a.delays {
      if stops_needed_work(a, delay.tasks) {
        any other in b.delays { same_stop(delay, other) }
      }
    }
}

// Waiting for the first list in the first dispute is like waiting for the second in the second.
pub spec fn same_wait(a: Dispute, b: Dispute, ids: [Text], other_ids: [Text]) -> Bool {
  covers(a.tasks, ids, other_ids) and covers(b.tasks, other_ids, ids)
}

spec fn same_need(a: Dispute, b: Dispute, milestone: Milestone, other: Milestone) -> Bool {
  milestone.completed == other.completed and same_wait(a, b, milestone.tasks, other.tasks)
}

// These are one task, in the two disputes.
spec fn are_twins(a: Dispute, b: Dispute, task: Task, other: Task) -> Bool {
  Task { ..task, after: other.after } == other and same_wait(a, b, task.after, other.after)
}

pub spec fn same_stop(delay: Delay, other: Delay) -> Bool {
  delay.from == other.from and delay.to == other.to and same_items(delay.tasks, other.tasks)
}

pub spec fn stops_needed_work(facts: Dispute, stopped: [Text]) -> Bool {
  any id in stopped { is_needed(facts, id) }
}

proof fn links_carry_over(a: Dispute, b: Dispute, ids: [Text], other_ids: [Text], links: Int) {
  require has_work_of(b, a), are_needed(a, ids), covers(b.tasks, other_ids, ids)
  claim every id: Text {
    if scenario.awaits_within(a.tasks, ids, id, links) {
      is_needed(a, id) and awaits(b.tasks, other_ids, id)
    }
  }

  decreases max(links, 0)

  link_lemmas.follows_links(b.tasks, other_ids)
  if links > 0 {
    links_carry_over(a, b, ids, other_ids, links - 1)
    link_lemmas.needs_follow_links(a)
    prove every later in b.tasks {
      every id: Text {
        if awaits(b.tasks, other_ids, later.id) and awaits(b.tasks, later.after, id) {
          awaits(b.tasks, other_ids, id)
        }
      }
    } by {
      link_lemmas.is_transitive(b.tasks, other_ids, later.after)
    }
  }
}

proof fn same_links(a: Dispute, b: Dispute, ids: [Text], other_ids: [Text], id: Text) {
  require has_work_of(b, a), are_needed(a, ids), covers(b.tasks, other_ids, ids)
  require awaits(a.tasks, ids, id)
  claim awaits(b.tasks, other_ids, id)

  prove every links: scenario.Links {
    if scenario.awaits_within(a.tasks, ids, id, links.count) { awaits(b.tasks, other_ids, id) }
  } by {
    links_carry_over(a, b, ids, other_ids, links.count)
  }
}

proof fn needs_carry_over(a: Dispute, b: Dispute, id: Text, day: Int) {
  require has_work_of(b, a)
  claim if is_needed(a, id) { is_needed(b, id) }
  claim if scenario.is_past_completion(a, id, day) { scenario.is_past_completion(b, id, day) }

  prove every milestone in a.milestones {
    every other in b.milestones {
      if same_need(a, b, milestone, other) and awaits(a.tasks, milestone.tasks, id) {
        awaits(b.tasks, other.tasks, id)
      }
    }
  } by {
    same_links(a, b, milestone.tasks, other.tasks, id)
  }
}

proof fn same_needs(a: Dispute, b: Dispute) {
  require same_work(a, b)
  claim every id: Text { is_needed(a, id) == is_needed(b, id) } by {
    needs_carry_over(a, b, id, first_day)
    needs_carry_over(b, a, id, first_day)
  }
}

proof fn later_finish_carries_over(a: Dispute, b: Dispute, id: Text, day: Int) {
  require has_work_of(b, a)
  claim if scenario.is_past_later_finish(a, id, day) { scenario.is_past_later_finish(b, id, day) }

  link_lemmas.needs_follow_links(a)
  prove every later in a.tasks {
    every other in b.tasks {
      if are_twins(a, b, later, other)
          and is_needed(a, later.id)
          and awaits(a.tasks, later.after, id) {
        is_needed(b, other.id) and awaits(b.tasks, other.after, id)
      }
    }
  } by {
    same_links(a, b, later.after, other.after, id)
  }
}

spec fn same_scenario(a: Scenario, b: Scenario) -> Bool {
  same_work(a.facts, b.facts) and a.today == b.today and every id: Text {
    if is_needed(a.facts, id) { a.stopped_today.has(id) == b.stopped_today.has(id) }
  }
}

proof fn same_stops(a: Scenario, b: Scenario, id: Text, day: Int) {
  require same_scenario(a, b), is_needed(a.facts, id)
  claim a.is_stopped(id, day) == b.is_stopped(id, day)

  needs_carry_over(a.facts, b.facts, id, day)
  needs_carry_over(b.facts, a.facts, id, day)  // And the other way.
}

spec fn are_needed_twins(a: Dispute, b: Dispute, task: Task, other: Task) -> Bool {
  a.tasks.has(task)
    and b.tasks.has(other)
    and is_needed(a, task.id)
    and are_twins(a, b, task, other)
}

proof fn same_progress(a: Scenario, b: Scenario, task: Task, other: Task, day: Int) {
  require same_scenario(a, b), are_needed_twins(a.facts, b.facts, task, other)
  claim a.days_done(task, day) == b.days_done(other, day)
  decreases (max(day - first_day, 0), 0)

  if day > first_day {
    same_progress(a, b, task, other, day - 1)
    prove are_needed(a.facts, task.after) by { link_lemmas.needs_follow_links(a.facts) }
    prove are_needed(b.facts, other.after) by {
      same_needs(a.facts, b.facts)
      link_lemmas.needs_follow_links(b.facts)
    }

    same_completion(a, b, task.after, other.after, day - 1)
    same_stops(a, b, task.id, day - 1)
  }
}

proof fn same_state(a: Scenario, b: Scenario, id: Text, day: Int) {
  require same_scenario(a, b), is_needed(a.facts, id), is_needed(b.facts, id)
  claim a.is_done(id, day) == b.is_done(id, day)
  decreases (max(day - first_day, 0), 1)

  later_finish_carries_over(a.facts, b.facts, id, day)
  later_finish_carries_over(b.facts, a.facts, id, day)  // And the other way.
  prove every task in a.facts.tasks {
    every other in b.facts.tasks {
      if task.id == id and are_twins(a.facts, b.facts, task, other) {
        a.days_done(task, day) == b.days_done(other, day)
          and scenario.ends_before(task, a.facts, day) == scenario.ends_before(other, b.facts, day)
      }
    }
  } by {
    same_progress(a, b, task, other, day)
  }
}

proof fn same_completion(a: Scenario, b: Scenario, ids: [Text], other_ids: [Text], day: Int) {
  require same_scenario(a, b), same_wait(a.facts, b.facts, ids, other_ids)
  require are_needed(a.facts, ids), are_needed(b.facts, other_ids)
  claim a.are_done(ids, day) == b.are_done(other_ids, day)
  decreases (max(day - first_day, 0), 2)

  if a.are_done(ids, day) {
    wait_lemmas.covered_are_done(a, ids, other_ids, day)
    prove every id in other_ids { b.is_done(id, day) } by { same_state(a, b, id, day) }
  } else if b.are_done(other_ids, day) {
    // The same holds the other way, so this can't happen.
    wait_lemmas.covered_are_done(b, other_ids, ids, day)
    prove every id in ids { a.is_done(id, day) } by { same_state(a, b, id, day) }
  }
}

// One milestone, in two disputes that have the same work.
pub spec data Pair { a: Dispute, b: Dispute, milestone: Milestone, other: Milestone }

pub spec fn Pair.is_matched(self) -> Bool {
  same_work(@a, @b)
    and same_need(@a, @b, @milestone, @other)
    and are_needed(@a, @milestone.tasks)
    and are_needed(@b, @other.tasks)
}

pub proof fn same_finish(pair: Pair, today: Int, finish: Day, other_finish: Day) {
  spec (a, b) = (Scenario { facts: pair.a, today }, Scenario { facts: pair.b, today })

  require pair.is_matched(),
    a.finishes_on(pair.milestone, finish),
    b.finishes_on(pair.other, other_finish)

  claim finish == other_finish

  same_completion(a, b, pair.milestone.tasks, pair.other.tasks, min(finish, other_finish) + 1)
}

// A stop costs the same in both, and nothing if it stops no needed work.
proof fn same_cost_on(pair: Pair, stopped: [Text], other_stopped: [Text], today: Int, lost: Day) {
  require pair.is_matched(), same_items(stopped, other_stopped)

  spec costs = scenario.costs(pair.a, pair.milestone, stopped, today, lost)

  claim costs == scenario.costs(pair.b, pair.other, other_stopped, today, lost)
  claim if costs { stops_needed_work(pair.a, stopped) }

  spec (a, b) = (Scenario { facts: pair.a, today }, Scenario { facts: pair.b, today })
  spec (ids, other_ids) = (pair.milestone.tasks, pair.other.tasks)
  same_completion(a, b, ids, other_ids, lost)

  // The same is true once the tasks have been stopped today.
  spec tried = Scenario { ..a, stopped_today: stopped }
  same_completion(tried, Scenario { ..b, stopped_today: other_stopped }, ids, other_ids, lost)

  // Stopping no needed work is like stopping nothing.
  if not stops_needed_work(pair.a, stopped) { same_completion(tried, b, ids, other_ids, lost) }
}

pub proof fn same_cost(pair: Pair, delay: Delay, other: Delay, lost: Day) {
  require pair.is_matched(), same_stop(delay, other)

  spec has_cost = scenario.has_cost(pair.a, pair.milestone, delay, lost)

  claim has_cost == scenario.has_cost(pair.b, pair.other, other, lost)
  claim if has_cost { stops_needed_work(pair.a, delay.tasks) }

  prove every today: Int {
    costs = scenario.costs(pair.a, pair.milestone, delay.tasks, today, lost)
    costs == scenario.costs(pair.b, pair.other, other.tasks, today, lost)
      and (stops_needed_work(pair.a, delay.tasks) or not costs)
  } by {
    same_cost_on(pair, delay.tasks, other.tasks, today, lost)
  }
}

proof fn same_overruns(a: Dispute, b: Dispute, task: Task, other: Task, today: Int) {
  require same_work(a, b), are_needed_twins(a, b, task, other)
  claim scenario.overruns(a, task, today) == scenario.overruns(b, other, today)

  spec (lived, other_lived) = (Scenario { facts: a, today }, Scenario { facts: b, today })
  spec next = today + 1
  same_progress(lived, other_lived, task, other, today)
  same_progress(lived, other_lived, task, other, next)
  same_stops(Scenario { facts: a, today: next }, Scenario { facts: b, today: next }, task.id, today)
}

pub proof fn overrun_cost_carries_over(pair: Pair, task: Task, lost: Day) {
  require pair.is_matched(), pair.a.tasks.has(task)
  require scenario.overrun_has_cost(pair.a, pair.milestone, task, lost)
  claim any other in pair.b.tasks { scenario.overrun_has_cost(pair.b, pair.other, other, lost) }

  prove every today: Int {
    costs = scenario.costs(pair.a, pair.milestone, [task.id], today, lost)
    costs == scenario.costs(pair.b, pair.other, [task.id], today, lost)
      and (is_needed(pair.a, task.id) or not costs)
  } by {
    same_cost_on(pair, [task.id], [task.id], today, lost)  // An overrun is a stop to one task.
  }

  prove every other in pair.b.tasks {
    if are_twins(pair.a, pair.b, task, other) {
      scenario.overrun_has_cost(pair.b, pair.other, other, lost)
    }
  } by {
    prove every today: Int {
      scenario.overruns(pair.a, task, today) == scenario.overruns(pair.b, other, today)
    } by {
      same_overruns(pair.a, pair.b, task, other, today)
    }
  }
}
