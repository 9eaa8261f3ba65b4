// Why adding up whole slips gives the same tally as counting their days one by one.
part of relief

spec fn names(slip: Slip, side: Cause, causes: [Cause]) -> Bool {
  any stoppage in slip.stoppages { answers_for(side, stoppage, causes) }
}

// All of a slip's days have the same causes, since no other slip has any of them.
proof fn one_more_slip(
  slipped: Ledger,
  causes: [Cause],
  due: Day,
  at: Int,
  by_client: Bool,
  by_contractor: Bool,
) {
  require 0 <= at < slipped.slips.size

  spec slip = slipped.slips[at]
  spec earlier = late_days(slipped.planned, slip.days.first - 1, due)
  spec added = late_days(slip.days.first - 1, slip.days.last, due)
  spec all = late_days(slipped.planned, slip.days.last, due)
  spec is_counted =
    names(slip, :client, causes) == by_client and names(slip, :contractor, causes) == by_contractor

  claim days_caused(all, slipped, causes, by_client, by_contractor)
    == days_caused(earlier, slipped, causes, by_client, by_contractor)
      + (if is_counted { added.size } else { 0 })

  ledger.slips_are_in_order(slipped)
  prove all == earlier + added
  prove every lost in added {
    every side: Cause {
      is_caused_by(side, slipped, causes, lost) == names(slip, side, causes)
    }
  }
}
