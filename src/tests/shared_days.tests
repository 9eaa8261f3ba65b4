// What the days that both sides caused earn, under each rule that a contract can have.
import charges { Dispute, SharedFaultRule, Tally }
import ./helpers/answers { figures, finishes, outcome }
import ./helpers/dates { date }
import ./helpers/samples { cabling_and_testing, with_delay, without_access }

// The client stops the cabling from 03-04 to 03-10, and the contractor from 03-06 to 03-12.
fn overlapping(shared_fault: SharedFaultRule) -> Dispute {
  facts = without_access(cabling_and_testing(), "cabling", "03-04", "03-10")
  Dispute { ..with_delay(facts, "staff-short", :contractor, "03-06", "03-12"), shared_fault }
}

test "the rule changes neither the finish nor who caused each day" {
  rules: List<SharedFaultRule> = [:no_relief, :time_only, :time_and_costs, :client_percent(50)]
  facts = overlapping(each(rules))
  expect finishes(facts) == (date("03-16"), date("03-25"))
  expect outcome(facts).days_by_fault == Tally { client: 2, both: 5, contractor: 2 }
}

test "each rule gives its own time and money" {
  expect figures(overlapping(:no_relief)) == (2, date("03-18"), 7000, 1000)
  expect figures(overlapping(:time_only)) == (7, date("03-23"), 12_000, 1000)
  expect figures(overlapping(:time_and_costs)) == (7, date("03-23"), 12_000, 3500)
  expect figures(overlapping(:client_percent(50))) == (4, date("03-20"), 9000, 2000)
}

test "site costs that were already paid come off the client's share" {
  var facts = overlapping(:client_percent(50))
  facts.milestones[0].site_costs_paid = 300
  expect figures(facts) == (4, date("03-20"), 9000, 1700)
}
