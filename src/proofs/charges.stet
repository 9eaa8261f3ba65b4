// Why a finding's periods blame the same stoppages, and so the same sides, as its ledger.
part of charges

// The finding says what the ledger does.
spec fn shows(found: MilestoneFinding, slipped: Ledger, facts: Dispute) -> Bool {
  found.planned_finish.day_number() == slipped.planned
    and found.delayed_finish.day_number() == slipped.finish
    and has_same_blame(found, slipped, facts.delays)
    and overruns_on_same_days(found, slipped, facts.tasks)
}

spec fn has_same_blame(found: MilestoneFinding, slipped: Ledger, delays: [Delay]) -> Bool {
  every index: ledger.DelayIndex {
    every lost: time.DayNumber {
      if index < delays.size {
        rules.blames(found, delays[index], lost) == slipped.blames(:delay(index), lost)
      }
    }
  }
}

spec fn overruns_on_same_days(found: MilestoneFinding, slipped: Ledger, tasks: [Task]) -> Bool {
  every lost: time.DayNumber {
    (any task in tasks { rules.blames_overrun(found, task, lost) })
      == any index: schedule.TaskIndex { slipped.blames(:overrun(index), lost) }
  }
}

spec fn has_same_overruns(
  found: MilestoneFinding,
  slipped: Ledger,
  facts: Dispute,
  linked: Network,
) -> Bool {
  every task in facts.tasks {
    every lost: time.DayNumber {
      rules.blames_overrun(found, task, lost) == linked.blames_overrun(slipped, facts, task, lost)
    }
  }
}

proof fn periods_show_slips(
  found: MilestoneFinding,
  slipped: Ledger,
  facts: Dispute,
  linked: Network,
) {
  require facts.delays.all_distinct(delay => delay.id)
  require found.periods.size == slipped.slips.size
  require every at, slip in slipped.slips { is_period_of(found.periods[at], slip, facts, linked) }
  claim has_same_blame(found, slipped, facts.delays)
  claim has_same_overruns(found, slipped, facts, linked)
  claim overruns_on_same_days(found, slipped, facts.tasks)
}

spec fn is_period_of(period: Period, slip: Slip, facts: Dispute, linked: Network) -> Bool {
  period.from.day_number() == slip.days.first
    and period.to.day_number() == slip.days.last
    and names_delays_of(period, slip, facts.delays)
    and names_overruns_of(period, slip, facts, linked)
}

spec fn names_delays_of(period: Period, slip: Slip, delays: [Delay]) -> Bool {
  every id: Text {
    period.delays.has(id) == any index: ledger.DelayIndex {
      slip.stoppages.has(:delay(index)) and index < delays.size and delays[index].id == id
    }
  }
}

spec fn names_overruns_of(period: Period, slip: Slip, facts: Dispute, linked: Network) -> Bool {
  (every id in period.overruns {
    any index: schedule.TaskIndex {
      slip.stoppages.has(:overrun(index)) and linked.is_named(index, id, facts)
    }
  })
    and every index: schedule.TaskIndex {
      if slip.stoppages.has(:overrun(index)) {
        any task in facts.tasks {
          linked.is_named(index, task.id, facts) and period.overruns.has(task.id)
        }
      }
    }
}

proof fn same_causes(
  side: Cause,
  found: MilestoneFinding,
  slipped: Ledger,
  facts: Dispute,
  causes: [Cause],
  lost: time.DayNumber,
) {
  require shows(found, slipped, facts), liability.are_causes_of(causes, facts)

  spec is_caused = rules.is_caused_by(side, found, facts, lost)

  claim is_caused == relief.is_caused_by(side, slipped, causes, lost)

  prove every stoppage: ledger.Stoppage {
    if relief.answers_for(side, stoppage, causes) and slipped.blames(stoppage, lost) { is_caused }
  }
}

proof fn same_tally(
  days: Tally,
  found: MilestoneFinding,
  slipped: Ledger,
  facts: Dispute,
  causes: [Cause],
) {
  require shows(found, slipped, facts), liability.are_causes_of(causes, facts)
  require relief.counts(days, rules.late_days(found), slipped, causes)
  claim rules.is_tally_of(days, found, facts)

  prove every lost in rules.late_days(found) {
    every side: Cause {
      rules.is_caused_by(side, found, facts, lost)
        == relief.is_caused_by(side, slipped, causes, lost)
    }
  } by {
    same_causes(side, found, slipped, facts, causes, lost)
  }
}

spec fn case_of(facts: Dispute, assessed: Assessment, index: Size) -> Case {
  require index < facts.milestones.size, index < assessed.milestones.size

  Case { facts, milestone: facts.milestones[index], found: assessed.milestones[index] }
}
