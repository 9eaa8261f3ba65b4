// Why the linked job, which goes by positions, makes the same progress as the dispute, which goes
// by ids.
part of network

spec fn are_calendars_of(tracks: Map<Text, Frozen<Calendar>>, closures: [dispute.Closure]) -> Bool {
  every track, working in tracks {
    every day: Day {
      working.is_open(day) == scenario.is_closed(track, closures, day)
    }
  }
}

spec fn are_found(indexes: [TaskIndex], ids: [Text], positions: Positions) -> Bool {
  indexes.size == ids.size and every at, id in ids { positions.get(id) == indexes[at] }
}

spec fn are_named(indexes: [TaskIndex], ids: [Text], ordered: [dispute.Task]) -> Bool {
  indexes.size == ids.size
    and every at, index in indexes { index < ordered.size and ordered[index].id == ids[at] }
}

// Both pick out the same tasks of the job, though the ids may also name some that it leaves out.
spec fn pick_same_tasks(indexes: [TaskIndex], ids: [Text], ordered: [dispute.Task]) -> Bool {
  every index: TaskIndex {
    if index < ordered.size { indexes.has(index) == ids.has(ordered[index].id) }
  }
}

spec fn has_work_of(linked: schedule.Task, task: dispute.Task, facts: Dispute) -> Bool {
  linked.work == Work { days: task.days, is_unbroken: task.unbroken }
    and linked.not_before == scenario.earliest_day(task, facts)
    and linked.real_finish() == task.finished?.day_number()
    and every day: Day {
      linked.calendar.is_open(day) == scenario.has_access(task, facts, day)
    }
}

spec fn Needed.tasks_in(self, facts: Dispute) -> [dispute.Task] {
  require every source in @sources { source < facts.tasks.size }

  @sources.map(source => facts.tasks[source])
}

spec fn Needed.is_for(self, facts: Dispute) -> Bool {
  if any source in @sources { source >= facts.tasks.size } { return false }
  ordered = @tasks_in(facts)
  facts.tasks.all_distinct(task => task.id)
    and ordered.all_distinct(task => task.id)
    and (every index, task in ordered {
      facts.tasks.has(task)
        and scenario.is_needed(facts, task.id)
        and not @left_out.has(task.id)
        and @positions.get(task.id) == index
    })
    and every id, index in @positions { index < ordered.size and ordered[index].id == id }
}

// The linked delay has the same dates, and the positions of just its needed tasks.
spec fn is_delay_of(linked: insertion.Delay, delay: dispute.Delay, needed: Needed) -> Bool {
  linked.days.first == delay.from.day_number()
    and linked.days.last == delay.to.day_number()
    and every index: TaskIndex {
      linked.tasks.has(index) == any id in delay.tasks {
        not needed.left_out.has(id) and needed.positions.get(id) == index
      }
    }
}

// The job is the dispute's, with just these tasks, in this order. None waits for one that's left
// out.
spec fn is_job_of(job: Job, facts: Dispute, ordered: [dispute.Task]) -> Bool {
  are_tasks_of(job.tasks, facts, ordered)
    and has_limits_of(job.tasks, facts, ordered)
    and are_delays_of(job.delays, facts, ordered)
}

// Each task ends, and can no longer be stopped, when the dispute's finishes and completions say.
spec fn has_limits_of(tasks: [schedule.Task], facts: Dispute, ordered: [dispute.Task]) -> Bool {
  tasks.size == ordered.size and every index, task in ordered {
    (every day: Int {
      progress.ends_before(tasks[index], day) == scenario.ends_before(task, facts, day)
    })
      and every day: Day {
        progress.is_past_completion(tasks[index], day)
          == scenario.is_past_completion(facts, task.id, day)
      }
  }
}

spec fn are_tasks_of(tasks: [schedule.Task], facts: Dispute, ordered: [dispute.Task]) -> Bool {
  tasks.size == ordered.size
    and progress.has_positions(ordered)
    and ordered.all_distinct(task => task.id)
    and facts.tasks.all_distinct(task => task.id)
    and every index, task in ordered {
      facts.tasks.has(task)
        and has_work_of(tasks[index], task, facts)
        and are_named(tasks[index].after, task.after, ordered)
    }
}

spec fn are_delays_of(delays: [insertion.Delay], facts: Dispute, ordered: [dispute.Task]) -> Bool {
  delays.size == facts.delays.size and every index, delay in facts.delays {
    delays[index].days.first == delay.from.day_number()
      and delays[index].days.last == delay.to.day_number()
      and pick_same_tasks(delays[index].tasks, delay.tasks, ordered)
  }
}

pub spec fn Network.has_job_of(self, facts: Dispute) -> Bool {
  opaque

  if any source in @task_sources { source >= facts.tasks.size } { return false }
  ordered = @task_sources.map(source => facts.tasks[source])
  is_job_of(progress.whole_job(@tasks, @delays), facts, ordered)
    and are_milestones_of(@milestones, facts, ordered)
}

spec fn are_milestones_of(
  linked: [insertion.Milestone],
  facts: Dispute,
  ordered: [dispute.Task],
) -> Bool {
  linked.size == facts.milestones.size and every index, milestone in facts.milestones {
    linked[index].completed == milestone.completed?.day_number()
      and are_named(linked[index].tasks, milestone.tasks, ordered)
  }
}

spec fn stands_for(job: Job, lived: Scenario, ordered: [dispute.Task]) -> Bool {
  is_job_of(job, lived.facts, ordered)
    and job.today == lived.today
    and pick_same_tasks(job.stopped_today else [], lived.stopped_today, ordered)
}

proof fn progress_matches(
  job: Job,
  lived: Scenario,
  ordered: [dispute.Task],
  task: TaskIndex,
  day: Int,
) {
  require stands_for(job, lived, ordered), task < ordered.size, day <= progress.last_day + 1
  claim job.days_done(task, day) == lived.days_done(ordered[task], day)
  decreases (max(day - progress.first_day, 0), 0)

  if day > progress.first_day {
    progress_matches(job, lived, ordered, task, day - 1)
    completion_matches(job, lived, ordered, job.tasks[task].after, ordered[task].after, day - 1)
  }
}

proof fn completion_matches(
  job: Job,
  lived: Scenario,
  ordered: [dispute.Task],
  indexes: [TaskIndex],
  ids: [Text],
  day: Int,
) {
  require stands_for(job, lived, ordered),
    are_named(indexes, ids, ordered),
    day <= progress.last_day + 1
  claim job.are_done(indexes, day) == lived.are_done(ids, day)
  decreases (max(day - progress.first_day, 0), 1)

  prove every index, task in ordered { job.is_done(index, day) == lived.is_done(task.id, day) } by {
    progress_matches(job, lived, ordered, index, day)
  }
}

// Stopping the same tasks for a day costs the same days.
proof fn cost_matches(
  job: Job,
  facts: Dispute,
  ordered: [dispute.Task],
  milestones: (insertion.Milestone, dispute.Milestone),
  indexes: [TaskIndex],
  ids: [Text],
  lost: Day,
) {
  spec (tasks, milestone) = (milestones.0.tasks, milestones.1)

  require is_job_of(job, facts, ordered), are_named(tasks, milestone.tasks, ordered)
  require pick_same_tasks(indexes, ids, ordered)

  claim every today: Int {
    scenario.costs(facts, milestone, ids, today, lost)
      == (job.until(today).are_done(tasks, lost)
        and not job.until(today).stopping(indexes).are_done(tasks, lost))
  } by {
    spec (lived, tried) = (Scenario { facts, today }, Scenario { facts, today, stopped_today: ids })
    completion_matches(job.until(today), lived, ordered, tasks, milestone.tasks, lost)
    completion_matches(
      job.until(today).stopping(indexes),
      tried,
      ordered,
      tasks,
      milestone.tasks,
      lost,
    )
  }
}

proof fn overruns_match(job: Job, facts: Dispute, ordered: [dispute.Task], task: TaskIndex) {
  require is_job_of(job, facts, ordered), task < ordered.size
  claim every today in progress.first_day..progress.last_day + 1 {
    job.overruns(task, today) == scenario.overruns(facts, ordered[task], today)
  } by {
    progress_matches(job.until(today), Scenario { facts, today }, ordered, task, today)
  }
}

// Whether the ledger puts this lost day down to an overrun of this task.
pub spec fn Network.blames_overrun(
  self,
  slipped: Ledger,
  facts: Dispute,
  task: dispute.Task,
  lost: Int,
) -> Bool {
  any index: TaskIndex {
    @is_named(index, task.id, facts) and slipped.blames(:overrun(index), lost)
  }
}

pub spec fn Network.is_named(self, task: TaskIndex, id: Text, facts: Dispute) -> Bool {
  task < @task_sources.size
    and @task_sources[task] < facts.tasks.size
    and facts.tasks[@task_sources[task]].id == id
}

proof fn overrun_cost_matches(
  linked: Network,
  facts: Dispute,
  at: Int,
  slipped: Ledger,
  task: dispute.Task,
  lost: Day,
) {
  require linked.has_job_of(facts), 0 <= at < facts.milestones.size, facts.tasks.has(task)

  spec job = progress.whole_job(linked.tasks, linked.delays)
  spec milestones = (linked.milestones[at], facts.milestones[at])
  spec has_cost = scenario.overrun_has_cost(facts, milestones.1, task, lost)

  require insertion.is_ledger_of(slipped, job, milestones.0)

  claim linked.blames_overrun(slipped, facts, task, lost) == has_cost

  spec ordered = linked.task_sources.map(source => facts.tasks[source])

  prove every index, needed in ordered {
    if needed.id == task.id { slipped.blames(:overrun(index), lost) == has_cost }
  } by {
    overruns_match(job, facts, ordered, index)
    cost_matches(job, facts, ordered, milestones, [index], [task.id], lost)
    prove insertion.has_cost(job, milestones.0, :overrun(index), lost) == has_cost
  }

  // Stopping a task that no milestone needs is like stopping nothing.
  if (every needed in ordered { needed.id != task.id }) {
    prove every today: Int {
      not scenario.costs(facts, milestones.1, [task.id], today, lost)
    } by {
      spec (lived, tried) =
        (Scenario { facts, today }, Scenario { facts, today, stopped_today: [task.id] })
      completion_matches(
        job.until(today),
        lived,
        ordered,
        milestones.0.tasks,
        milestones.1.tasks,
        lost,
      )
      completion_matches(
        job.until(today),
        tried,
        ordered,
        milestones.0.tasks,
        milestones.1.tasks,
        lost,
      )
    }
  }
}

// What a ledger says of the linked job is true of the dispute.
pub proof fn ledger_matches(linked: Network, facts: Dispute, at: Int, slipped: Ledger) {
  require linked.has_job_of(facts), 0 <= at < facts.milestones.size

  spec job = progress.whole_job(linked.tasks, linked.delays)
  spec milestone = facts.milestones[at]

  require insertion.is_ledger_of(slipped, job, linked.milestones[at])

  claim scenario.as_planned(facts).finishes_on(milestone, slipped.planned)
  claim scenario.as_delayed(facts, milestone).finishes_on(milestone, slipped.finish)
  claim every index, delay in facts.delays {
    every lost: Day {
      slipped.blames(:delay(index), lost) == scenario.has_cost(facts, milestone, delay, lost)
    }
  }

  claim every task in facts.tasks {
    every lost: Day {
      linked.blames_overrun(slipped, facts, task, lost)
        == scenario.overrun_has_cost(facts, milestone, task, lost)
    }
  } by {
    overrun_cost_matches(linked, facts, at, slipped, task, lost)
  }

  spec ordered = linked.task_sources.map(source => facts.tasks[source])
  spec tasks = linked.milestones[at].tasks
  prove every today: Int {
    every day: Day {
      job.until(today).are_done(tasks, day + 1)
        == Scenario { facts, today }.are_done(milestone.tasks, day + 1)
    }
  } by {
    completion_matches(
      job.until(today),
      Scenario { facts, today },
      ordered,
      tasks,
      milestone.tasks,
      day + 1,
    )
  }

  prove every index, delay in facts.delays {
    every lost: Day {
      insertion.has_cost(job, linked.milestones[at], :delay(index), lost)
        == scenario.has_cost(facts, milestone, delay, lost)
    }
  } by {
    spec milestones = (linked.milestones[at], milestone)
    cost_matches(job, facts, ordered, milestones, job.delays[index].tasks, delay.tasks, lost)
    prove every today in delay.from.day_number()..delay.to.day_number() + 1 {
      insertion.costs(job, linked.milestones[at], :delay(index), today, lost)
        == (today < scenario.as_delayed(facts, milestone).today
          and scenario.costs(facts, milestone, delay.tasks, today, lost))
    }
  }
}
