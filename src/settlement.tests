import ./ledger { Impact }

// Due on day 10 and completed on day 20, with all ten days deducted.
const ten_days_late = Terms {
  due: 10,
  completed: 20,
  shared_fault: :time_only,
  daily_charge: 100,
  deducted: 1000,
  daily_site_cost: 7.50,
  site_costs_paid: 0,
}

// The contractor cost four days, and then the client cost six.
fn settled(terms: Terms) -> Settlement {
  var slipped = Ledger(10)
  slipped.record(1, [Impact { stoppage: :delay(0), finish: 14 }])
  slipped.record(2, [Impact { stoppage: :delay(1), finish: 20 }])
  settle(slipped, [:contractor, :client], terms)
}

test "the client's days are refunded and paid for" {
  expect settled(ten_days_late) == Settlement {
    days: Tally { contractor: 4, client: 6 },
    revised_due: 16,
    chargeable_days: 4,
    charge: 400,
    refund: 600,
    site_cost_days: 6,
    site_costs_owed: 45,
  }
}

test "a partial deduction first covers the charge that still stands" {
  expect settled(Terms { ..ten_days_late, deducted: 450 }).refund == 50
  expect settled(Terms { ..ten_days_late, deducted: 300 }).refund == 0
}

test "lateness that no delay explains is still charged" {
  expect settled(Terms { ..ten_days_late, completed: 23 }).chargeable_days == 7
}

test "time that was made up lowers the charge first, and then the site costs" {
  expect settled(Terms { ..ten_days_late, completed: 17 })
    is Settlement { chargeable_days: 1, site_cost_days: 6, .. }
  expect settled(Terms { ..ten_days_late, completed: 12 })
    is Settlement { chargeable_days: 0, site_cost_days: 2, .. }
}

test "site costs aren't paid twice, or taken back" {
  expect settled(Terms { ..ten_days_late, site_costs_paid: 40 }).site_costs_owed == 5
  expect settled(Terms { ..ten_days_late, site_costs_paid: 50 }).site_costs_owed == 0
}

test "an amount too large to hold is refused" {
  huge: Amount = Money.units(Int.max_value())
  expect settled(Terms { ..ten_days_late, daily_charge: huge }) fails AmountTooLarge {}
  expect settled(Terms { ..ten_days_late, daily_site_cost: huge }) fails AmountTooLarge {}
}
