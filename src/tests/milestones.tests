// How the figures of several milestones bear on each other.
import charges { Amount, Dispute, Milestone, Task, assess }
import ./helpers/answers { figures, finishes }
import ./helpers/dates { date }
import ./helpers/samples { cabling_and_testing, unpriced, without_access }

fn site_costs(facts: Dispute) -> List<Amount> {
  assess(facts).milestones.map(found => found.after.site_costs_owed)
}

test "site costs add up, and aren't set off between milestones" {
  var facts = without_access(cabling_and_testing(), "cabling", "03-04", "03-09")
  cabled = Milestone { ..unpriced("cabled", "cabling", "03-11"), daily_site_cost: 500 }
  facts.milestones.push(cabled)
  expect site_costs(facts) == [3000, 3000]
  expect assess(facts).total_site_costs == 6000

  facts.milestones[1].site_costs_paid = 6000
  expect site_costs(facts) == [3000, 0]
  expect assess(facts).total_site_costs == 3000
}

test "a milestone with no money changes another's, since it makes a finished task needed" {
  var facts =
    without_access(cabling_and_testing(testing: date("03-18")), "cabling", "03-04", "03-15")
  facts.tasks.push(Task { id: "signs", days: 3, after: ["cabling"] })
  facts.milestones[0].tasks = ["signs"]
  expect finishes(facts) == (date("03-14"), date("03-26"))
  expect figures(facts) == (10, date("03-26"), 14_000, 5000)

  facts.milestones.push(unpriced("tested", "testing", "03-31"))
  expect finishes(facts) == (date("03-14"), date("03-21"))
  expect figures(facts) == (5, date("03-21"), 14_000, 2500)
}
