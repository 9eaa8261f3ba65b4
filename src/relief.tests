import ./ledger { Impact }

const one_of_each: List<Cause> = [:contractor, :client, :neutral]

// A milestone planned for day 10, which slips by a day for each of these groups of delays.
fn slipped_by(groups: [List<ledger.DelayIndex>]) -> Ledger {
  var slipped = Ledger(10)
  for day, delays in groups {
    slipped.record(day, delays.map(delay => Impact { stoppage: :delay(delay), finish: 11 + day }))
  }

  slipped
}

test "days up to the promised date are spare time" {
  slipped = slipped_by([[1], [1], [1], [0]])
  expect tally(slipped, one_of_each, 14) == Tally {}
  expect tally(slipped, one_of_each, 12) == Tally { client: 1, contractor: 1 }
}

test "a plan that was late from the start earns nothing for that" {
  expect tally(slipped_by([[1]]), one_of_each, 3) == Tally { client: 1 }
}

test "a neutral delay counts only on a day that neither side caused" {
  slipped = slipped_by([[2], [0, 2], [1, 2], [0, 1, 2], [0, 1]])
  expect tally(slipped, one_of_each, 10) == Tally { neither: 1, contractor: 1, client: 1, both: 2 }
}

test "an overrun is the contractor's, whatever the delays' causes are" {
  var slipped = Ledger(10)
  slipped.record(1, [
    Impact { stoppage: :delay(0), finish: 11 },
    Impact { stoppage: :delay(1), finish: 12 },
    Impact { stoppage: :overrun(0), finish: 13 },
  ])
  expect tally(slipped, [:client, :neutral], 10) == Tally { both: 1, contractor: 2 }
}

test "each rule for shared days" {
  days = Tally { contractor: 1000, client: 100, neither: 20, both: 5 }
  expect relief_for(days, :no_relief) == Relief { extension_days: 120, site_cost_days: 100 }
  expect relief_for(days, :time_only) == Relief { extension_days: 125, site_cost_days: 100 }
  expect relief_for(days, :time_and_costs) == Relief { extension_days: 125, site_cost_days: 105 }
  expect relief_for(days, :client_percent(50))
    == Relief { extension_days: 122, site_cost_days: 102 }
}
