// Checks a dispute's cross-references, and replaces its ids with positions and its dates with days.
part proofs/network

import graph
import time { Date }
import ./calendar { Calendar, Closures, Day, Span, Work }
import ./dispute { Dispute, Entry, Kind, Problem }
import ./insertion
import ./ledger { Ledger }
import ./progress { Job }
import ./relief { Cause }
import ./rules
import ./scenario { Scenario }
import ./schedule { TaskIndex }

// The tasks are in dependency order. The milestones and delays keep the dispute's order.
pub data Network {
  task_sources: List<Size>,  // Where each task is in the dispute's list.
  tasks: List<schedule.Task>,
  milestones: List<insertion.Milestone>,
  delays: List<insertion.Delay>,
  recorded_causes: List<Cause>,
  accepted_causes: List<Cause>,
}

pub spec fn Network.has_causes_of(self, facts: Dispute) -> Bool {
  facts.delays.all_distinct(delay => delay.id)
    and are_causes_of(@recorded_causes, rules.as_first_recorded(facts))
    and are_causes_of(@accepted_causes, facts)
}

pub spec fn are_causes_of(causes: [Cause], facts: Dispute) -> Bool {
  causes.size == facts.delays.size and every index, delay in facts.delays {
    causes[index] == rules.cause_of(delay, facts.reassigned)
  }
}

type Positions = Map<Text, Size>

pub fn Network.new(facts: Dispute) -> Network {
  claim if succeeds { result.has_causes_of(facts) }
  claim if succeeds { result.has_job_of(facts) }

  _ = positions_of(:milestone, facts.milestones.map(milestone => milestone.id))
  task_sources = dependency_order(facts.tasks)
  positions = positions_of(:task, task_sources.map(source => facts.tasks[source].id))
  tracks = track_calendars(facts.closures)

  Network {
    tasks: task_sources.map(source => link_task(facts.tasks[source], facts, positions, tracks)),
    task_sources,
    milestones: facts.milestones.map(milestone => insertion.Milestone {
      tasks: find_tasks(milestone.tasks, positions, Entry { kind: :milestone, id: milestone.id }),
      completed: milestone.completed?.day_number(),
    }),
    delays: facts.delays.map(delay => insertion.Delay {
      tasks: find_tasks(delay.tasks, positions, Entry { kind: :delay, id: delay.id }),
      days: span_of(delay.from, delay.to),
    }),
    recorded_causes: facts.delays.map(delay => delay.cause),
    accepted_causes: causes_after_reassignment(facts),
  }
}

fn span_of(from: Date, to: Date) -> Span {
  Span { first: from.day_number(), last: to.day_number() }
}

fn positions_of(kind: Kind, ids: [Text]) -> Positions {
  claim if succeeds {
    every position, id in ids { result.get(id) == position }
  }

  claim if succeeds {
    every id, position in result { ids.get(position) == id }
  }

  var positions = Positions()
  for position, id in ids {
    if positions.has(id) { fail Problem.listed_twice(Entry { kind, id }) }
    positions[id] = position
  }

  positions
}

fn find_tasks(ids: [Text], positions: Positions, named_by: Entry) -> List<TaskIndex> {
  claim if succeeds { are_found(result, ids, positions) }

  ids.map(id => positions.get(id) else fail Problem.unknown_task(named_by, id))
}

fn dependency_order(tasks: [dispute.Task]) -> List<Size> {
  claim if succeeds {
    every source in 0..tasks.size { result.has(source) }
  }

  positions = positions_of(:task, tasks.map(task => task.id))
  links = tasks.map(task => find_tasks(task.after, positions, Entry { kind: :task, id: task.id }))
  waits_for = graph.Graph.of(links, (edges, earlier) => edges.add_all(earlier))
  order = waits_for.reverse_toposort() catch cycle {
    fail Problem.circular_tasks(cycle.nodes.map(node => tasks[node].id))
  }

  order.map(node => Size(node))
}

fn track_calendars(closures: [dispute.Closure]) -> Map<Text, Frozen<Calendar>> {
  claim are_calendars_of(result, closures)

  var spans = Map<Text, List<Span>>()
  for at, closure in closures {
    invariant every track: Text {
      every day: Day {
        (spans.get(track) is some(closed) and calendar.covers(closed, day))
          == scenario.is_closed(track, closures[..at], day)
      }
    }

    spans.get_or_insert(closure.track, []).push(span_of(closure.from, closure.to))
  }

  Map.of_pairs(spans.map((track, closed) => (track, Frozen.of(Calendar.only(Closures(closed))))))
}

fn link_task(
  task: dispute.Task,
  facts: Dispute,
  positions: Positions,
  tracks: Map<Text, Frozen<Calendar>>,
) -> schedule.Task {
  proved require are_calendars_of(tracks, facts.closures)
  claim if succeeds {
    has_work_of(result, task, facts) and are_found(result.after, task.after, positions)
  }

  schedule.Task {
    work: Work { days: task.days, is_unbroken: task.unbroken },
    calendar: match task.track {
      some(track) => tracks.get(track) else fail Problem.unknown_track(task.id, track)
      none => Frozen.of(Calendar.every_day)
    },
    not_before: max(facts.start, task.not_before else facts.start).day_number(),
    after: find_tasks(task.after, positions, Entry { kind: :task, id: task.id }),
  }
}

fn causes_after_reassignment(facts: Dispute) -> List<Cause> {
  claim if succeeds {
    facts.delays.all_distinct(delay => delay.id) and are_causes_of(result, facts)
  }

  positions = positions_of(:delay, facts.delays.map(delay => delay.id))
  var causes = facts.delays.map(delay => delay.cause)
  for id in facts.reassigned {
    position = positions.get(id) else fail Problem.unknown_delay(id)
    causes[position] = :client
  }

  causes
}
