// Writes an assessment for people to read.
import charges { Amount, Assessment, DelayFinding, Effect, MilestoneFinding, Outcome, Period }
import printf
import unicode

pub fn render(assessed: Assessment) -> Text {
  var sections = assessed.milestones.flat_map(milestone_sections)
  if not assessed.delays.is_empty() { sections.push("Delays\n" + delay_table(assessed.delays)) }
  if not assessed.unused_tracks.is_empty() {
    sections.push("Tracks with closures that no task uses\n" + track_table(assessed.unused_tracks))
  }

  sections.push("Totals\n" + total_table(assessed))
  sections.join("\n")
}

fn milestone_sections(found: MilestoneFinding) -> List<Text> {
  var sections: List<Text> = [
    "Milestone {printf.replace_control_chars(found.id)}\n" + fact_table(found),
  ]
  if not found.periods.is_empty() { sections.push(period_table(found.periods)) }
  sections.push(outcome_table(found))
  sections
}

fn fact_table(found: MilestoneFinding) -> Text {
  rows: List<Row> = [
    ["Promised", "{found.due}"],
    ["Planned finish", "{found.planned_finish}"],
    ["With delays", "{found.delayed_finish}"],
    ["Completed", "{found.completed}"],
    ["Deducted", money(found.deducted)],
  ]

  indented_table(rows, [:left, :right])
}

fn period_table(periods: [Period]) -> Text {
  var rows: List<Row> = [["Arose on", "Finish moved to", "Days past due", "Fault", "Delays"]]
  for period in periods {
    remark = if period.is_knock_on { " (closure wait or restart)" } else { "" }
    overruns = period.overruns.map(task => "overrun of {task}")
    delays = (period.delays + overruns).join(", ") + remark
    rows.push([
      "{period.arose_on}",
      "{period.to}",
      "{period.days_past_due}",
      period.fault.name,
      delays,
    ])
  }

  indented_table(rows, [:left, :left, :right])
}

fn outcome_table(found: MilestoneFinding) -> Text {
  rows: List<Row> = [
    ["Reassignment", "Before", "After"],
    compare("Extension, days", found, outcome => "{outcome.extension_days}"),
    compare("Revised deadline", found, outcome => "{outcome.revised_due}"),
    compare("Days late", found, outcome => "{outcome.chargeable_days}"),
    compare("Charge", found, outcome => money(outcome.charge)),
    compare("Refund", found, outcome => money(outcome.refund)),
    compare("Site cost days", found, outcome => "{outcome.site_cost_days}"),
    compare("Site costs owed", found, outcome => money(outcome.site_costs_owed)),
  ]

  indented_table(rows, [:left, :right, :right])
}

fn compare(label: Str, found: MilestoneFinding, cell: fn(Outcome) -> Text) -> Row {
  [label, cell(found.before), cell(found.after)]
}

fn delay_table(delays: [DelayFinding]) -> Text {
  rows: List<Row> = delays.map(delay => {
    remark = if delay.out_of_time { " (notice too late)" } else { "" }
    [delay.id, describe(delay.effect) + remark]
  })

  indented_table(rows, [])
}

fn describe(effect: Effect) -> Text {
  match effect {
    :stopped_no_work => "stopped no scheduled work that a milestone still needed"
    :absorbed => "absorbed by spare time, or made up"
    :held_up(milestones) => "held up {milestones.join(", ")}"
  }
}

fn track_table(tracks: [Text]) -> Text {
  rows: List<Row> = tracks.map(track => [track])
  indented_table(rows, [])
}

fn total_table(assessed: Assessment) -> Text {
  rows: List<Row> = [
    ["Deductions to return", money(assessed.total_refund)],
    ["Site costs owed", money(assessed.total_site_costs)],
  ]

  indented_table(rows, [:left, :right])
}

type Row = List<Text>

fn indented_table(rows: [Row], alignments: [unicode.Align]) -> Text {
  unicode.format_table(rows, alignments).lines().map(line => "  {line}\n").join("")
}

fn money(amount: Amount) -> Text { amount.text().with_commas() }
