// Why a finding's periods blame the same delays, and so the same sides, as its ledger.
part of charges

// The finding says what the ledger does.
spec fn shows(found: MilestoneFinding, slipped: Ledger, facts: Dispute) -> Bool {
  found.planned_finish.day_number() == slipped.planned
    and found.delayed_finish.day_number() == slipped.finish
    and has_same_blame(found, slipped, facts.delays)
}

spec fn has_same_blame(found: MilestoneFinding, slipped: Ledger, delays: [Delay]) -> Bool {
  every index, delay in delays {
    every lost: time.DayNumber {
      rules.blames(found, delay, lost) == slipped.blames(:delay(index), lost)
    }
  }
}

proof fn periods_show_slips(found: MilestoneFinding, slipped: Ledger, facts: Dispute) {
  require facts.delays.all_distinct(delay => delay.id)
  require found.periods.size == slipped.slips.size
  require every at, slip in slipped.slips { is_period_of(found.periods[at], slip, facts.delays) }
  claim has_same_blame(found, slipped, facts.delays)
}

spec fn is_period_of(period: Period, slip: Slip, delays: [Delay]) -> Bool {
  period.from.day_number() == slip.days.first
    and period.to.day_number() == slip.days.last
    and period.delays.size == slip.delays().size
    and every at, delay in slip.delays() {
      delay < delays.size and period.delays[at] == delays[delay].id
    }
}

proof fn same_tally(
  days: Tally,
  found: MilestoneFinding,
  slipped: Ledger,
  facts: Dispute,
  causes: [Cause],
) {
  require shows(found, slipped, facts), network.are_causes_of(causes, facts)
  require relief.counts(days, rules.late_days(found), slipped, causes)
  claim rules.is_tally_of(days, found, facts)

  prove every lost in rules.late_days(found) {
    every side: Cause {
      rules.is_caused_by(side, found, facts, lost)
        == relief.is_caused_by(side, slipped, causes, lost)
    }
  }
}

spec fn case_of(facts: Dispute, assessed: Assessment, index: Size) -> Case {
  require index < facts.milestones.size, index < assessed.milestones.size

  Case { facts, milestone: facts.milestones[index], found: assessed.milestones[index] }
}
