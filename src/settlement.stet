// One milestone's revised deadline, and the money that follows from it.
import ./calendar { Day }
import ./ledger { Ledger }
import ./relief { Cause, SharedFaultRule, Tally }

pub type Money = Decimal(2)
pub type Amount = Money where it >= 0, "can't be negative"

pub data Terms {
  due: Day,
  completed: Day,
  shared_fault: SharedFaultRule,
  daily_charge: Amount,
  deducted: Amount,
  daily_site_cost: Amount,
  site_costs_paid: Amount,
}

pub data Settlement {
  days: Tally,
  revised_due: Day,
  chargeable_days: Size,
  charge: Amount,
  refund: Amount,
  site_cost_days: Size,
  site_costs_owed: Amount,
}

pub data AmountTooLarge {}

pub fn settle(slipped: Ledger, causes: [Cause], terms: Terms) -> Settlement {
  spec days_late = max(terms.completed - terms.due, 0)
  spec earned = relief.relief_for(relief.tally(slipped, causes, terms.due), terms.shared_fault)

  claim if max(terms.daily_charge.units, terms.daily_site_cost.units) * days_late
      <= Int.max_value() {
    succeeds
  }

  claim if succeeds {
    result.revised_due == terms.due + earned.extension_days
      and result.chargeable_days == max(terms.completed - result.revised_due, 0)
      and result.charge.units == terms.daily_charge.units * result.chargeable_days
      and result.refund.units == max(terms.deducted.units - result.charge.units, 0)
  }

  claim if succeeds {
    result.site_cost_days == min(earned.site_cost_days, days_late)
      and result.site_costs_owed.units
        == max(terms.daily_site_cost.units * result.site_cost_days - terms.site_costs_paid.units, 0)
  }

  claim if succeeds { result.days == relief.tally(slipped, causes, terms.due) }

  // A refund never exceeds what was deducted.
  claim if succeeds { result.refund <= terms.deducted }

  // The deadline never moves further than the finish was pushed past it. So spare time earns
  // nothing, and neither does a second delay on the same day.
  claim if succeeds {
    0 <= result.revised_due - terms.due <= max(slipped.finish - max(slipped.planned, terms.due), 0)
  }

  days = relief.tally(slipped, causes, terms.due)
  granted = relief.relief_for(days, terms.shared_fault)
  revised_due = terms.due + granted.extension_days
  chargeable_days = days_after(revised_due, terms.completed)
  charge = for_days(terms.daily_charge, chargeable_days)

  // A contractor who made up lost time had no costs for the days that were saved.
  site_cost_days = min(granted.site_cost_days, days_after(terms.due, terms.completed))
  site_costs = for_days(terms.daily_site_cost, site_cost_days)

  Settlement {
    days,
    revised_due,
    chargeable_days,
    charge,
    refund: excess(terms.deducted, charge),
    site_cost_days,
    site_costs_owed: excess(site_costs, terms.site_costs_paid),
  }
}

fn days_after(deadline: Day, completed: Day) -> Size { max(completed - deadline, 0) }

fn excess(amount: Amount, over: Amount) -> Amount {
  if amount > over { amount - over } else { 0 }
}

fn for_days(daily: Amount, days: Size) -> Amount {
  Money.units(daily.units.checked_mul(days) else fail AmountTooLarge {})
}
