// Ways to ask for an assessment, and the parts of one that tests compare.
import charges { Amount, Assessment, Dispute, assess }
import tasks
import time { Date }

// Fails the test if this takes more work than a small dispute should. A test counts it in steps.
pub fn assess_promptly(facts: Dispute) -> Assessment {
  tasks.isolated(limits: tasks.Limits { cpu: :total(100ms) }, () => assess(facts))
}

// The planned finish and the delayed one.
pub fn finishes(facts: Dispute) -> (Date, Date) {
  live = assess(facts).milestones[0]
  (live.planned_finish, live.delayed_finish)
}

// The extension, the refund and the site costs.
pub fn figures(facts: Dispute) -> (Int, Amount, Amount) {
  after = assess(facts).milestones[0].after
  (after.extension_days, after.refund, after.site_costs_owed)
}
