// A first look at what `assess` returns, worked out by hand for examples/junction.json. Each
// subject has its own tests in src/tests/.
import ./src/tests/helpers/dates { date }
import ./src/tests/helpers/samples { junction }

test "four days without access cost a fortnight, since the closure is missed" {
  live = assess(junction()).milestones[0]
  expect (live.planned_finish, live.delayed_finish) == (date("03-29"), date("04-12"))
  expect live.periods.map(period => (period.days_past_due, period.is_knock_on))
    == [(1, false), (13, true)]
  expect live.periods.all(period => period.arose_on == date("03-19"))
  expect (live.before.refund, live.after.refund) == (0, 28_000)
}

test "the handover has spare days, and days of each side and of both" {
  expect assess(junction()).milestones[1].after == Outcome {
    days_by_fault: Tally { client: 12, contractor: 2, both: 2 },
    extension_days: 14,
    revised_due: date("04-19"),
    chargeable_days: 2,
    charge: 1000,
    refund: 7000,
    site_cost_days: 12,
    site_costs_owed: 10_206,
  }
}

test "unbroken work that has to be redone is a knock-on, even away from the track" {
  var facts = junction()
  facts.tasks[4].unbroken = true
  redone = assess(facts).milestones[1].periods[3]
  expect redone is Period { days_past_due: 1, fault: :contractor, is_knock_on: true, .. }
}

test "each delay's effect is reported" {
  var facts = junction()
  facts.delays[3].tasks = ["design"]
  expect assess(facts).delays.map(delay => delay.effect)
    == [:absorbed, :held_up(["signals-live", "handover"]), :held_up(["handover"]), :stopped_no_work]
}

test "a delay that moves a finish only up to its promised date is absorbed" {
  var facts = junction()
  for edit milestone in facts.milestones { milestone.due = date("04-17") }
  expect assess(facts).delays[1].effect == :absorbed
}

test "an empty dispute owes nothing" {
  facts = Dispute { start: date("01-01"), shared_fault: :time_only, tasks: [], milestones: [] }
  expect assess(facts)
    == Assessment { milestones: [], delays: [], total_refund: 0, total_site_costs: 0 }
}
