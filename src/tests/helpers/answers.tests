// Ways to ask for an assessment, and the parts of one that tests compare.
import charges { Amount, Assessment, Dispute, MilestoneFinding, Outcome, Period, Problem, assess }
import tasks
import time { Date }

// Fails the test if this takes more work than a small dispute should. A test counts it in steps.
pub fn assess_promptly(facts: Dispute) -> Assessment {
  tasks.isolated(limits: tasks.Limits { cpu: :total(100ms) }, () => assess(facts))
}

// The first milestone's planned finish, and its delayed one.
pub fn finishes(facts: Dispute) -> (Date, Date) {
  found = assess(facts).milestones[0]
  (found.planned_finish, found.delayed_finish)
}

// The first milestone's outcome after reassignment.
pub fn outcome(facts: Dispute) -> Outcome { assess(facts).milestones[0].after }

// Its extension, revised deadline, refund and site costs.
pub fn figures(facts: Dispute) -> (Int, Date, Amount, Amount) {
  after = outcome(facts)
  (after.extension_days, after.revised_due, after.refund, after.site_costs_owed)
}

// Each milestone's outcome after reassignment, by its id.
pub fn outcomes(facts: Dispute) -> Map<Text, Outcome> {
  Map.of(assess(facts).milestones, found => (found.id, found.after))
}

// The milestones' findings, or none if the dispute is refused.
pub fn findings(facts: Dispute) -> List<MilestoneFinding>? {
  assessed = assess(facts) catch _ { return none }
  assessed.milestones
}

// The first milestone's periods, such as "17-21 client [no-access] []". That has the days of the
// month, the fault, the delays and the overruns.
pub fn periods(facts: Dispute) -> List<Text> {
  assess(facts).milestones[0].periods.map(period => {
    Period { from, to, fault, delays, overruns, .. } = period
    "{from.day}-{to.day} {fault.name} [{delays.join(", ")}] [{overruns.join(", ")}]"
  })
}

// Why the dispute is refused, if it is.
pub fn refusal(facts: Dispute) -> Problem? {
  _ = assess(facts) catch problem { return problem }
  none
}

// The same, in the words that a user sees.
pub fn message(facts: Dispute) -> Text? { refusal(facts).map(problem => "{problem}") }
