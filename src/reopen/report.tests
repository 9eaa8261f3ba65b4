import ../dispute { Closure, Dispute }
import ../tests/helpers/dates { date }
import ../tests/helpers/samples { junction, missed_weekend, notified_on }

const junction_report: [u8] = embed "../../examples/junction.txt"

test "the example's report" {
  expect junction_report.utf8() == render(charges.assess(junction()))
}

test "an id can't forge a line of the report" {
  var facts = junction()
  facts.milestones[1].id = "x\nTotals"
  facts.delays[2].id = "y\nTotals"
  facts.closures.push(Closure { ..facts.closures[0], track: "z\nTotals" })
  expect render(charges.assess(facts)).lines().count(line => line.trim().starts_with("Totals")) == 1
}

test "a period's overruns are named after its delays" {
  var assessed = charges.assess(junction())
  edit periods = assessed.milestones[0].periods
  periods[0].overruns = ["cabling"]
  periods[1].delays = []
  periods[1].overruns = ["design", "cabling"]
  text = render(assessed)
  expect text.contains("  no-access, overrun of cabling\n")
  expect text.contains("  overrun of design, overrun of cabling (closure wait or restart)\n")
}

test "a late notice is remarked on after the delay's effect" {
  expect render(charges.assess(notified_on(date("03-18")))).contains("  no-access  held up live\n")

  var facts = notified_on(date("03-19"))
  expect render(charges.assess(facts)).contains("  no-access  held up live (notice too late)\n")
  facts.milestones[0].due = date("03-25")
  expect render(charges.assess(facts))
    .contains("  no-access  absorbed by spare time, or made up (notice too late)\n")
}

test "a mistyped track in a closure is listed just before the totals" {
  var facts = missed_weekend(deducted: 14_000)
  expect not render(charges.assess(facts)).contains("Tracks")

  facts.closures[0].track = "mian"
  expect render(charges.assess(facts))
    .contains("\n\nTracks with closures that no task uses\n  mian\n\nTotals\n")

  facts.closures.push(Closure { ..facts.closures[0], track: "up" })
  expect render(charges.assess(facts)).contains(" uses\n  mian\n  up\n\nTotals\n")
}

test "an absorbed delay isn't said to have had spare time, since it may have been made up" {
  var facts = Dispute { ..notified_on(date("03-19")), notice_days: none }
  facts.tasks[0].finished = date("03-11")
  assessed = charges.assess(facts)
  expect assessed.milestones[0].delayed_finish == date("03-16")
  expect assessed.delays[0].effect == :absorbed
  expect render(assessed).contains("  no-access  absorbed by spare time, or made up\n")

  facts.notice_days = 14
  expect render(charges.assess(facts))
    .contains("  no-access  absorbed by spare time, or made up (notice too late)\n")
}
