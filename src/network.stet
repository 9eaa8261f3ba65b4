// Checks a dispute's cross-references, and replaces its ids with positions and its dates with days.
part proofs/network, proofs/network_links

import graph
import time { Date }
import ./calendar { Calendar, Closures, Day, Span, Work }
import ./dispute { Dispute, Entry, Kind, Problem }
import ./insertion
import ./ledger { Ledger }
import ./limits { Links }
import ./schedule { TaskIndex }
import ./spec/progress { Job }
import ./spec/rules
import ./spec/scenario { Scenario }
import ./proofs/rules/link_lemmas

// The tasks are just those that a milestone needs, in dependency order. The milestones and delays
// keep the dispute's order, and a delay may be left with no tasks.
pub data Network {
  task_sources: List<Size>,  // Where each task is in the dispute's list.
  tasks: List<schedule.Task>,
  milestones: List<insertion.Milestone>,
  delays: List<insertion.Delay>,
}

type Positions = Map<Text, Size>

// The tasks that a milestone needs. No figure depends on the others, so those aren't scheduled, and
// it doesn't matter if they can never be done.
data Needed {
  sources: List<Size>,   // Where each is in the dispute's list. They're in dependency order.
  positions: Positions,  // Where each id is in that order.
  left_out: Set<Text>,   // The ids of the other tasks.
}

// Of several mistakes, the first that's found is named, so the order of these steps matters.
pub fn Network.new(facts: Dispute) -> Network {
  claim if succeeds { facts.delays.all_distinct(delay => delay.id) }
  claim if succeeds {
    result.has_job_of(facts) and facts.tasks.all_distinct(task => task.id)
  }

  check_distinct(:milestone, facts.milestones.map(milestone => milestone.id))
  order = dependency_order(facts.tasks)
  tracks = track_calendars(facts.closures)
  check_tracks(facts.tasks, order, tracks)

  needed = Needed(facts, order)
  milestones = link_milestones(facts, needed)
  delays = link_delays(facts, needed)
  delay_ids = check_distinct(:delay, facts.delays.map(delay => delay.id))
  check_reassigned(facts.reassigned, delay_ids)

  tasks = link_tasks(facts, needed, tracks, milestones)
  Network { task_sources: needed.sources, tasks, milestones, delays }
}

// Returns the ids as a set, so that a long list needn't be gone through twice.
fn check_distinct(kind: Kind, ids: [Text]) -> ignorable Set<Text> {
  claim if succeeds { ids.all_distinct(id => id) }

  var seen = Set<Text>()
  for id in ids {
    if not seen.add(id) { fail Problem.listed_twice(Entry { kind, id }) }
  }

  seen
}

fn check_tracks(tasks: [dispute.Task], order: [Size], tracks: Map<Text, Frozen<Calendar>>) {
  for source in order {
    if tasks[source].track is some(track) and not tracks.has(track) {
      fail Problem.unknown_track(tasks[source].id, track)
    }
  }
}

fn check_reassigned(reassigned: [Text], delay_ids: Set<Text>) {
  for id in reassigned {
    if not delay_ids.has(id) { fail Problem.unknown_delay(id) }
  }
}

fn positions_of(task_ids: [Text]) -> Positions {
  claim if succeeds {
    every position, id in task_ids { result.get(id) == position }
  }

  claim if succeeds {
    every id, position in result { task_ids.get(position) == id }
  }

  var positions = Positions()
  for position, id in task_ids {
    if positions.has(id) { fail Problem.listed_twice(Entry { kind: :task, id }) }
    positions[id] = position
  }

  positions
}

fn find_tasks(ids: [Text], positions: Positions, named_by: Entry) -> List<TaskIndex> {
  claim if succeeds { are_found(result, ids, positions) }

  ids.map(id => positions.get(id) else fail Problem.unknown_task(named_by, id))
}

fn links_of(task: dispute.Task, positions: Positions) -> Links {
  find_tasks(task.after, positions, Entry { kind: :task, id: task.id })
}

// Each task comes after those that it waits for. This refuses a repeated id, then an unknown one,
// and then a circle.
fn dependency_order(tasks: [dispute.Task]) -> List<Size> {
  claim if succeeds {
    tasks.all_distinct(task => task.id) and every source in 0..tasks.size { result.has(source) }
  }

  positions = positions_of(tasks.map(task => task.id))
  links = tasks.map(task => links_of(task, positions))
  waits_for = graph.Graph.of(links, (edges, earlier) => edges.add_all(earlier))
  order = waits_for.reverse_toposort() catch cycle {
    fail Problem.circular_tasks(cycle.nodes.map(node => tasks[node].id))
  }

  order.map(node => Size(node))
}

fn Needed.new(facts: Dispute, order: [Size]) -> Needed {
  proved require facts.tasks.all_distinct(task => task.id)
  claim if succeeds { result.is_for(facts) }

  left_out = unneeded_tasks(facts, order)
  sources = order.filter(source => not left_out.has(facts.tasks[source].id))
  Needed {
    positions: positions_of(sources.map(source => facts.tasks[source].id)),
    sources,
    left_out,
  }
}

// The listed tasks that no milestone waits for, directly or through other tasks.
fn unneeded_tasks(facts: Dispute, order: [Size]) -> Set<Text> {
  claim every task in facts.tasks { result.has(task.id) or scenario.is_needed(facts, task.id) }

  proof link_lemmas.needs_follow_links(facts)
  var needed = Set.of(facts.milestones.flat_map(milestone => milestone.tasks))

  // A task waits only for those earlier in the order, so one pass finds them all.
  for source in reverse order {
    invariant every id in needed { scenario.is_needed(facts, id) }

    task = facts.tasks[source]
    if needed.has(task.id) { needed.extend(task.after) }
  }

  Set.of(facts.tasks.map(task => task.id).filter(id => not needed.has(id)))
}

fn track_calendars(closures: [dispute.Closure]) -> Map<Text, Frozen<Calendar>> {
  claim are_calendars_of(result, closures)

  var spans = Map<Text, List<Span>>()
  for at, closure in closures {
    invariant every track: Text {
      every day: Day {
        (spans.get(track) is some(closed) and calendar.covers(closed, day))
          == scenario.is_closed(track, closures[..at], day)
      }
    }

    spans.get_or_insert(closure.track, []).push(span_of(closure.from, closure.to))
  }

  Map.of_pairs(spans.map((track, closed) => (track, Frozen.of(Calendar.only(Closures(closed))))))
}

fn calendar_of(task: dispute.Task, tracks: Map<Text, Frozen<Calendar>>) -> Frozen<Calendar> {
  track = task.track else return Frozen.of(Calendar.every_day)
  tracks.get(track) else panic("every task's track has been checked")
}

fn link_tasks(
  facts: Dispute,
  needed: Needed,
  tracks: Map<Text, Frozen<Calendar>>,
  milestones: [insertion.Milestone],
) -> List<schedule.Task> {
  proved require needed.is_for(facts), are_calendars_of(tracks, facts.closures)

  spec ordered = needed.tasks_in(facts)

  proved require are_milestones_of(milestones, facts, ordered)
  claim if succeeds {
    are_tasks_of(result, facts, ordered) and has_limits_of(result, facts, ordered)
  }

  links = needed.sources.map(source => links_of(facts.tasks[source], needed.positions))
  finishes = needed.sources.map(source => facts.tasks[source].finished?.day_number())
  earliest_finishes = limits.earliest_finishes(finishes, links)
  completions = limits.earliest_completions(milestones, links)
  tasks = List.filled_by(links.size, index => {
    task = facts.tasks[needed.sources[index]]
    schedule.Task {
      work: Work { days: task.days, is_unbroken: task.unbroken },
      calendar: calendar_of(task, tracks),
      not_before: max(facts.start, task.not_before else facts.start).day_number(),
      after: links[index],
      end: limits.end_of(finishes[index], earliest_finishes[index]),
      last_stoppable: completions[index],
    }
  })

  prove every index, task in ordered {
    has_work_of(tasks[index], task, facts) and are_named(tasks[index].after, task.after, ordered)
  }

  prove limits.are_set(tasks, earliest_finishes, milestones)
  proof limits_match(tasks, earliest_finishes, milestones, facts, ordered)
  tasks
}

fn link_milestones(facts: Dispute, needed: Needed) -> List<insertion.Milestone> {
  proved require needed.is_for(facts)
  claim if succeeds { are_milestones_of(result, facts, needed.tasks_in(facts)) }

  facts.milestones.map(milestone => insertion.Milestone {
    tasks: find_tasks(milestone.tasks, needed.positions, Entry {
      kind: :milestone,
      id: milestone.id,
    }),
    completed: milestone.completed?.day_number(),
  })
}

fn link_delays(facts: Dispute, needed: Needed) -> List<insertion.Delay> {
  proved require needed.is_for(facts)
  claim if succeeds { are_delays_of(result, facts, needed.tasks_in(facts)) }

  delays = facts.delays.map(delay => link_delay(delay, needed))
  prove every index, delay in facts.delays {
    pick_same_tasks(delays[index].tasks, delay.tasks, needed.tasks_in(facts))
  }

  delays
}

fn span_of(from: Date, to: Date) -> Span {
  Span { first: from.day_number(), last: to.day_number() }
}

fn link_delay(delay: dispute.Delay, needed: Needed) -> insertion.Delay {
  claim if succeeds { is_delay_of(result, delay, needed) }

  ids = delay.tasks.filter(id => not needed.left_out.has(id))
  insertion.Delay {
    tasks: find_tasks(ids, needed.positions, Entry { kind: :delay, id: delay.id }),
    days: span_of(delay.from, delay.to),
  }
}
