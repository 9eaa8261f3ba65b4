// Checks a dispute's cross-references, and replaces its ids with positions and its dates with days.
part proofs/network, proofs/limits

import graph
import time { Date }
import ./calendar { Calendar, Closures, Day, Span, Work }
import ./dispute { Dispute, Entry, Kind, Problem }
import ./hindsight
import ./insertion
import ./ledger { Ledger }
import ./schedule { TaskIndex }
import ./spec/progress { Job }
import ./spec/rules
import ./spec/scenario { Scenario }
import ./proofs/rules/link_lemmas

// The tasks are just those that a milestone needs, in dependency order. The milestones and delays
// keep the dispute's order, and a delay may be left with no tasks.
pub data Network {
  task_sources: List<Size>,  // Where each task is in the dispute's list.
  tasks: List<schedule.Task>,
  milestones: List<insertion.Milestone>,
  delays: List<insertion.Delay>,
}

type Positions = Map<Text, Size>

pub fn Network.new(facts: Dispute) -> Network {
  claim if succeeds { facts.delays.all_distinct(delay => delay.id) }
  claim if succeeds {
    result.has_job_of(facts) and facts.tasks.all_distinct(task => task.id)
  }

  check_distinct(:milestone, facts.milestones.map(milestone => milestone.id))
  order = dependency_order(facts.tasks)
  tracks = track_calendars(facts.closures)
  for source in order { _ = calendar_of(facts.tasks[source], tracks) }

  // Every task has now been checked. No figure depends on those that no milestone needs, so they
  // aren't scheduled, and it doesn't matter if they can never be done.
  unneeded = unneeded_tasks(facts, order)
  task_sources = order.filter(source => not unneeded.has(facts.tasks[source].id))
  positions = positions_of(:task, task_sources.map(source => facts.tasks[source].id))
  spec ordered = task_sources.map(source => facts.tasks[source])
  prove every task in ordered { facts.tasks.has(task) and not unneeded.has(task.id) }
  prove ordered.all_distinct(task => task.id)

  tasks = task_sources.map(source => link_task(facts.tasks[source], facts, positions, tracks))
  milestones = facts.milestones.map(milestone => insertion.Milestone {
    tasks: find_tasks(milestone.tasks, positions, Entry { kind: :milestone, id: milestone.id }),
    completed: milestone.completed?.day_number(),
  })

  prove are_milestones_of(milestones, facts, ordered)
  prove every index, task in ordered {
    has_work_of(tasks[index], task, facts) and are_named(tasks[index].after, task.after, ordered)
  }

  linked = Network {
    tasks: hindsight.apply(tasks, milestones),
    task_sources,
    milestones,
    delays: facts.delays.map(delay => link_delay(delay, positions, unneeded)),
  }

  check_distinct(:delay, facts.delays.map(delay => delay.id))
  check_reassigned(facts)

  prove every index, delay in facts.delays {
    pick_same_tasks(linked.delays[index].tasks, delay.tasks, ordered)
  } by {
    needed_tasks_are_picked(linked.delays[index], delay, positions, unneeded, ordered)
  }

  spec job = progress.whole_job(linked.tasks, linked.delays)
  prove is_plan_of(job, facts, ordered)
  proof limits_match(job, linked.milestones, facts, ordered)
  linked
}

fn span_of(from: Date, to: Date) -> Span {
  Span { first: from.day_number(), last: to.day_number() }
}

fn check_distinct(kind: Kind, ids: [Text]) {
  claim if succeeds { ids.all_distinct(id => id) }

  var seen = Set<Text>()
  for id in ids {
    if not seen.add(id) { fail Problem.listed_twice(Entry { kind, id }) }
  }
}

fn positions_of(kind: Kind, ids: [Text]) -> Positions {
  claim if succeeds {
    every position, id in ids { result.get(id) == position }
  }

  claim if succeeds {
    every id, position in result { ids.get(position) == id }
  }

  var positions = Positions()
  for position, id in ids {
    if positions.has(id) { fail Problem.listed_twice(Entry { kind, id }) }
    positions[id] = position
  }

  positions
}

fn find_tasks(ids: [Text], positions: Positions, named_by: Entry) -> List<TaskIndex> {
  claim if succeeds { are_found(result, ids, positions) }

  ids.map(id => positions.get(id) else fail Problem.unknown_task(named_by, id))
}

fn dependency_order(tasks: [dispute.Task]) -> List<Size> {
  claim if succeeds {
    tasks.all_distinct(task => task.id) and every source in 0..tasks.size { result.has(source) }
  }

  positions = positions_of(:task, tasks.map(task => task.id))
  links = tasks.map(task => find_tasks(task.after, positions, Entry { kind: :task, id: task.id }))
  waits_for = graph.Graph.of(links, (edges, earlier) => edges.add_all(earlier))
  order = waits_for.reverse_toposort() catch cycle {
    fail Problem.circular_tasks(cycle.nodes.map(node => tasks[node].id))
  }

  order.map(node => Size(node))
}

// The listed tasks that no milestone waits for, directly or through other tasks.
fn unneeded_tasks(facts: Dispute, order: [Size]) -> Set<Text> {
  claim every task in facts.tasks { result.has(task.id) or scenario.is_needed(facts, task.id) }

  proof link_lemmas.needs_follow_links(facts)
  var needed = Set.of(facts.milestones.flat_map(milestone => milestone.tasks))

  // A task waits only for those earlier in the order, so one pass finds them all.
  for source in reverse order {
    invariant every id in needed { scenario.is_needed(facts, id) }

    task = facts.tasks[source]
    if needed.has(task.id) { needed.extend(task.after) }
  }

  Set.of(facts.tasks.map(task => task.id)).difference(needed)
}

fn track_calendars(closures: [dispute.Closure]) -> Map<Text, Frozen<Calendar>> {
  claim are_calendars_of(result, closures)

  var spans = Map<Text, List<Span>>()
  for at, closure in closures {
    invariant every track: Text {
      every day: Day {
        (spans.get(track) is some(closed) and calendar.covers(closed, day))
          == scenario.is_closed(track, closures[..at], day)
      }
    }

    spans.get_or_insert(closure.track, []).push(span_of(closure.from, closure.to))
  }

  Map.of_pairs(spans.map((track, closed) => (track, Frozen.of(Calendar.only(Closures(closed))))))
}

fn calendar_of(task: dispute.Task, tracks: Map<Text, Frozen<Calendar>>) -> Frozen<Calendar> {
  track = task.track else return Frozen.of(Calendar.every_day)
  tracks.get(track) else fail Problem.unknown_track(task.id, track)
}

fn link_task(
  task: dispute.Task,
  facts: Dispute,
  positions: Positions,
  tracks: Map<Text, Frozen<Calendar>>,
) -> schedule.Task {
  proved require are_calendars_of(tracks, facts.closures)
  claim if succeeds {
    has_work_of(result, task, facts) and are_found(result.after, task.after, positions)
  }

  schedule.Task {
    work: Work { days: task.days, is_unbroken: task.unbroken },
    calendar: calendar_of(task, tracks),
    not_before: max(facts.start, task.not_before else facts.start).day_number(),
    after: find_tasks(task.after, positions, Entry { kind: :task, id: task.id }),
    finished: task.finished?.day_number(),
  }
}

fn link_delay(delay: dispute.Delay, positions: Positions, unneeded: Set<Text>) -> insertion.Delay {
  claim if succeeds { is_delay_of(result, delay, positions, unneeded) }

  ids = delay.tasks.filter(id => not unneeded.has(id))
  insertion.Delay {
    tasks: find_tasks(ids, positions, Entry { kind: :delay, id: delay.id }),
    days: span_of(delay.from, delay.to),
  }
}

fn check_reassigned(facts: Dispute) {
  listed = Set.of(facts.delays.map(delay => delay.id))
  for id in facts.reassigned {
    if not listed.has(id) { fail Problem.unknown_delay(id) }
  }
}
