// Refuses real finishes and completions that the rest of the dispute contradicts. The finishes of
// tasks that no milestone needs aren't looked at.
part proofs/contradictions

import ./calendar { Day }
import ./dispute { Dispute, Problem }
import ./network { Network }
import ./schedule { TaskIndex }
import ./spec/progress
import ./spec/rules

// Links the dispute, if its dates could all be true. Of several mistakes, the first that's found is
// named, so the order of these steps matters.
pub fn checked_network(facts: Dispute) -> Network {
  claim if succeeds {
    result.has_job_of(facts)
      and facts.tasks.all_distinct(task => task.id)
      and facts.delays.all_distinct(delay => delay.id)
  }

  claim if succeeds {
    every milestone in facts.milestones {
      rules.has_possible_completion(milestone, facts)
        and rules.is_completed_after_its_tasks(milestone, facts)
    }
  }

  claim if succeeds {
    rules.has_finishes_in_order(facts) and rules.has_finishes_after_starts(facts)
  }

  check_completions_after_start(facts)
  linked = Network(facts)
  finishes = latest_so_far(linked.tasks.map(task => task.real_finish()), linked.tasks)
  check_finishes(facts, linked, finishes)
  check_completions_after_finishes(facts, linked, finishes)
  check_finishes_after_earlier_starts(facts, linked)
  linked
}

// A completion before any work was done is a mistake, which could return the whole deduction.
fn check_completions_after_start(facts: Dispute) {
  for milestone in facts.milestones {
    if milestone.completed is some(completed) and completed < facts.start {
      fail Problem.completed_before_start(milestone.id)
    }
  }
}

// Each finish has to be on a day when its task could be worked, and no sooner than any before it.
fn check_finishes(facts: Dispute, linked: Network, finishes: [Latest?]) {
  proved require linked.has_job_of(facts), are_latest_finishes(finishes, linked.tasks)
  claim if succeeds { rules.has_finishes_in_order(facts) }

  for index, task in linked.tasks {
    finished = task.real_finish() else continue
    listed = facts.tasks[linked.task_sources[index]]
    if finished < task.not_before { fail Problem.finished_before_start(listed.id) }
    if finishes[index] is some(latest) and finished < latest.day {
      fail Problem.finished_out_of_order(listed.id, id_of(latest.task, facts, linked))
    }

    if listed.track is some(track) and not task.calendar.has(finished) {
      fail Problem.finished_without_closure(listed.id, track)
    }
  }

  proof network.finishes_await_no_later(linked, facts, days_of(finishes))
}

fn check_completions_after_finishes(facts: Dispute, linked: Network, finishes: [Latest?]) {
  proved require linked.has_job_of(facts), are_latest_finishes(finishes, linked.tasks)
  claim if succeeds {
    every milestone in facts.milestones { rules.is_completed_after_its_tasks(milestone, facts) }
  }

  for index, milestone in linked.milestones {
    // Each milestone so far has passed the check below.
    invariant every earlier in facts.milestones[..index] {
      rules.is_completed_after_its_tasks(earlier, facts)
    }

    completed = milestone.completed else continue
    if latest_of(milestone.tasks, finishes) is some(latest) and completed < latest.day {
      fail Problem.completed_before_task(
        facts.milestones[index].id,
        id_of(latest.task, facts, linked),
      )
    }

    // The linked tasks include every one that the milestone needs, so none is missed.
    proof network.milestone_awaits_no_later(linked, facts, days_of(finishes), index, completed)
  }
}

// No finish is before its own task's first day by now, so any task that's named is an earlier one.
fn check_finishes_after_earlier_starts(facts: Dispute, linked: Network) {
  proved require linked.has_job_of(facts)
  claim if succeeds { rules.has_finishes_after_starts(facts) }

  starts = latest_so_far(linked.tasks.map(task => some(task.not_before)), linked.tasks)
  for index, task in linked.tasks {
    finished = task.real_finish() else continue
    if starts[index] is some(latest) and finished < latest.day {
      fail Problem.finished_before_earlier_start(
        id_of(index, facts, linked),
        id_of(latest.task, facts, linked),
      )
    }
  }

  proof network.finishes_await_no_later(linked, facts, days_of(starts))
}

fn id_of(task: TaskIndex, facts: Dispute, linked: Network) -> Text {
  facts.tasks[linked.task_sources[task]].id
}

// The latest of several tasks' days, and whose it is.
data Latest { day: Day, task: TaskIndex }

// Given a day for some tasks, finds for each the latest of its own and those of all that it comes
// after. In a tie, that's its own, or else the one that it lists first.
fn latest_so_far(days: [Day?], tasks: [schedule.Task]) -> List<Latest?> {
  claim result.size == tasks.size
    and every index, task in tasks { is_latest(result, index, days[index], task.after) }

  var latest = List<Latest?>()
  for index, task in tasks {
    invariant latest.size == index
      and every done in 0..index { is_latest(latest, done, days[done], tasks[done].after) }

    awaited = latest_of(task.after, latest)
    if days[index] is some(day) and day >= (awaited?.day else day) {
      latest.push(Latest { day, task: index })
    } else {
      latest.push(awaited)
    }
  }

  latest
}

fn latest_of(tasks: [TaskIndex], latest: [Latest?]) -> Latest? {
  claim every task in tasks {
    task < latest.size and day_of(latest[task]) <= day_of(result)
  }

  tasks.filter_map(task => latest[task]).max_by(found => found.day)
}
