// Why the linked job, which goes by positions, makes the same progress as the dispute, which goes
// by ids.
part of network

spec fn are_calendars_of(tracks: Map<Text, Frozen<Calendar>>, closures: [dispute.Closure]) -> Bool {
  every track, working in tracks {
    every day: Day {
      working.is_open(day) == scenario.is_closed(track, closures, day)
    }
  }
}

spec fn are_found(indexes: [TaskIndex], ids: [Text], positions: Positions) -> Bool {
  indexes.size == ids.size and every at, id in ids { positions.get(id) == indexes[at] }
}

spec fn are_named(indexes: [TaskIndex], ids: [Text], ordered: [dispute.Task]) -> Bool {
  indexes.size == ids.size
    and every at, index in indexes { index < ordered.size and ordered[index].id == ids[at] }
}

// Both pick out the same tasks of the job, though the ids may also name some that it leaves out.
spec fn pick_same_tasks(indexes: [TaskIndex], ids: [Text], ordered: [dispute.Task]) -> Bool {
  every index: TaskIndex {
    if index < ordered.size { indexes.has(index) == ids.has(ordered[index].id) }
  }
}

spec fn has_work_of(linked: schedule.Task, task: dispute.Task, facts: Dispute) -> Bool {
  linked.work == Work { days: task.days, is_unbroken: task.unbroken }
    and linked.not_before == scenario.earliest_day(task, facts)
    and every day: Day {
      linked.calendar.is_open(day) == scenario.has_access(task, facts, day)
    }
}

// The linked delay has the same dates, and the positions of just its needed tasks.
spec fn is_delay_of(
  linked: insertion.Delay,
  delay: dispute.Delay,
  positions: Positions,
  unneeded: Set<Text>,
) -> Bool {
  linked.days.first == delay.from.day_number()
    and linked.days.last == delay.to.day_number()
    and every index: TaskIndex {
      linked.tasks.has(index)
        == any id in delay.tasks { not unneeded.has(id) and positions.get(id) == index }
    }
}

proof fn needed_tasks_are_picked(
  linked: insertion.Delay,
  delay: dispute.Delay,
  positions: Positions,
  unneeded: Set<Text>,
  ordered: [dispute.Task],
) {
  require is_delay_of(linked, delay, positions, unneeded)
  require every index, task in ordered {
    positions.get(task.id) == index and not unneeded.has(task.id)
  }

  require every id, index in positions { index < ordered.size and ordered[index].id == id }
  claim pick_same_tasks(linked.tasks, delay.tasks, ordered)
}

// The job is the dispute's, with just these tasks, in this order. None waits for one that's left
// out.
spec fn is_job_of(job: Job, facts: Dispute, ordered: [dispute.Task]) -> Bool {
  job.tasks.size == ordered.size
    and ordered.size <= 1 << 56
    and job.delays.size == facts.delays.size
    and ordered.all_distinct(task => task.id)
    and facts.tasks.all_distinct(task => task.id)
    and (every index, task in ordered {
      facts.tasks.has(task)
        and has_work_of(job.tasks[index], task, facts)
        and are_named(job.tasks[index].after, task.after, ordered)
    })
    and every index, delay in facts.delays {
      job.delays[index].days.first == delay.from.day_number()
        and job.delays[index].days.last == delay.to.day_number()
        and pick_same_tasks(job.delays[index].tasks, delay.tasks, ordered)
    }
}

pub spec fn Network.has_job_of(self, facts: Dispute) -> Bool {
  opaque

  if any source in @task_sources { source >= facts.tasks.size } { return false }
  ordered = @task_sources.map(source => facts.tasks[source])
  is_job_of(progress.whole_job(@tasks, @delays), facts, ordered)
    and @milestones.size == facts.milestones.size
    and every index, milestone in facts.milestones {
      @milestones[index].completed == milestone.completed?.day_number()
        and are_named(@milestones[index].tasks, milestone.tasks, ordered)
    }
}

spec fn stands_for(job: Job, lived: Scenario, ordered: [dispute.Task]) -> Bool {
  is_job_of(job, lived.facts, ordered)
    and job.today == lived.today
    and pick_same_tasks(job.stopped_today else [], lived.stopped_today, ordered)
}

proof fn progress_matches(
  job: Job,
  lived: Scenario,
  ordered: [dispute.Task],
  task: TaskIndex,
  day: Int,
) {
  require stands_for(job, lived, ordered), task < ordered.size, day <= progress.last_day + 1
  claim job.days_done(task, day) == lived.days_done(ordered[task], day)
  decreases (max(day - progress.first_day, 0), 0)

  if day > progress.first_day {
    progress_matches(job, lived, ordered, task, day - 1)
    completion_matches(job, lived, ordered, job.tasks[task].after, ordered[task].after, day - 1)
  }
}

proof fn completion_matches(
  job: Job,
  lived: Scenario,
  ordered: [dispute.Task],
  indexes: [TaskIndex],
  ids: [Text],
  day: Int,
) {
  require stands_for(job, lived, ordered),
    are_named(indexes, ids, ordered),
    day <= progress.last_day + 1
  claim job.are_done(indexes, day) == lived.are_done(ids, day)
  decreases (max(day - progress.first_day, 0), 1)

  prove every index, task in ordered { job.is_done(index, day) == lived.is_done(task.id, day) } by {
    progress_matches(job, lived, ordered, index, day)
  }
}

// What a ledger says of the linked job is true of the dispute.
pub proof fn ledger_matches(linked: Network, facts: Dispute, at: Int, slipped: Ledger) {
  require linked.has_job_of(facts), 0 <= at < facts.milestones.size

  spec job = progress.whole_job(linked.tasks, linked.delays)
  spec milestone = facts.milestones[at]

  require insertion.is_ledger_of(slipped, job, linked.milestones[at])

  claim scenario.as_planned(facts).finishes_on(milestone, slipped.planned)
  claim scenario.as_delayed(facts, milestone).finishes_on(milestone, slipped.finish)
  claim every index, delay in facts.delays {
    every lost: Day {
      slipped.blames(:delay(index), lost) == scenario.has_cost(facts, milestone, delay, lost)
    }
  }

  spec ordered = linked.task_sources.map(source => facts.tasks[source])
  spec tasks = linked.milestones[at].tasks
  prove every today: Int {
    every day: Day {
      job.until(today).are_done(tasks, day + 1)
        == Scenario { facts, today }.are_done(milestone.tasks, day + 1)
    }
  } by {
    completion_matches(
      job.until(today),
      Scenario { facts, today },
      ordered,
      tasks,
      milestone.tasks,
      day + 1,
    )
  }

  prove every index, delay in facts.delays {
    every lost: Day {
      insertion.has_cost(job, linked.milestones[at], job.delays[index], lost)
        == scenario.has_cost(facts, milestone, delay, lost)
    }
  } by {
    prove every today in delay.from.day_number()..delay.to.day_number() + 1 {
      insertion.costs(job, linked.milestones[at], job.delays[index], today, lost)
        == (today < scenario.as_delayed(facts, milestone).today
          and scenario.costs(facts, milestone, delay, today, lost))
    } by {
      spec trial = job.until(today).stopping(job.delays[index].tasks)
      completion_matches(
        job.until(today),
        Scenario { facts, today },
        ordered,
        tasks,
        milestone.tasks,
        lost,
      )
      completion_matches(
        trial,
        Scenario { facts, today, stopped_today: delay.tasks },
        ordered,
        tasks,
        milestone.tasks,
        lost,
      )
    }
  }
}
