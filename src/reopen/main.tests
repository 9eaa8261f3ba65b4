// These tests run the real main on a simulated machine.
import charges { Assessment }
import tasks
import server/scenarios { CommandResult, run_command, start_command }
import ../tests/helpers/samples { junction, junction_json }

fn junction_text() -> Str { junction_json.utf8() else panic("the example is UTF-8") }

fn with_tool(scene: fn()) {
  scenarios.run(main, autostart: false, files: [("in", junction_text())], scene)
}

test "a dispute is read from a file or from standard input" with scenarios {
  expected = CommandResult { stdout: report.render(charges.assess(junction())) }
  with_tool(() => {
    expect run_command("in") == expected
    expect run_command("", input: junction_text()) == expected
  })
}

test "the JSON holds the whole assessment" with scenarios {
  with_tool(() => {
    expect json.decode_strict<Assessment>(run_command("in --json").stdout)
      == charges.assess(junction())
  })
}

test "--reassign adds to the delays that the file reassigns" with scenarios {
  with_tool(() => {
    found = json.decode<Assessment>(run_command("in --json --reassign staff-short").stdout)
    expect (found.total_refund, found.total_site_costs) == (36_000, 13_608)
  })
}

// Runs the example with one mistake put in it, and expects this message and no output.
fn expect_refusal(original: Str, mistake: Str, message: Str) {
  expect run_command("", input: junction_text().replace(original, mistake))
    == CommandResult { exit_code: 1, stderr: "reopen: {message}\n" }
}

test "the contract's rule for shared days has to be stated" with scenarios {
  with_tool(() => {
    expect_refusal(`"shared_fault": "time_only",`, "", `"shared_fault": is needed`)
    expect_refusal(
      `"time_only"`,
      `{"client_percent": 101}`,
      `"shared_fault.client_percent": must be 0 to 100`,
    )
  })
}

test "a mistake in the dispute is named" with scenarios {
  with_tool(() => {
    expect_refusal(
      "unbroken",
      "unbrokn",
      `"tasks[3]": line 9: unbrokn isn't allowed here. Did you mean unbroken?`,
    )
    expect_refusal(`"days": 10`, `"days": 0`, `"tasks[0].days": must be at least 1`)
    expect_refusal("28000", "-1", `"milestones[0].deducted": can't be negative`)
    expect_refusal(
      "850.50",
      "850.505",
      `"milestones[1].daily_site_cost": must have at most 2 digits after the point`,
    )
    expect_refusal("2026-03-02", "2026-02-30", `"start": must be a date, such as 2026-01-02`)
    expect_refusal("2026-04-26", "2026-04-24", `"closures[2]": ends before it begins`)
    expect_refusal("2026-03-16", "2026-03-12", `"delays[0]": ends before it begins`)
    expect_refusal(`["relay-room"]`, "[]", `"delays[0].tasks": needs at least one task`)
    expect_refusal(
      `"days": 2,`,
      `"days": 3,`,
      `task "changeover" runs out of closures of track "main"`,
    )
  })
}

test "a completion date with a mistyped year gets no assessment" with scenarios {
  with_tool(() => {
    expect_refusal(
      "2026-04-21",
      "2025-04-21",
      `milestone "handover" is completed before the first day of work`,
    )
  })
}

test "a real finish has to be a date, and one that could be true" with scenarios {
  with_tool(() => {
    expect_refusal(
      `{ "id": "design",`,
      `{ "id": "unneeded", "days": 1, "finished": "2026-02-30" }, { "id": "design",`,
      `"tasks[0].finished": must be a date, such as 2026-01-02`,
    )
    expect_refusal(
      `"days": 15,`,
      `"days": 15, "finished": "2026-03-01",`,
      `task "cabling" is finished before it could start`,
    )
  })
}

test "a finish before an earlier task could start gets no assessment" with scenarios {
  input = junction_text()
    .replace(`"days": 10`, `"days": 10, "not_before": "2026-06-01"`)
    .replace(`"days": 15,`, `"days": 15, "finished": "2026-03-20",`)
  stderr = `reopen: task "cabling" is finished before task "design" could start` + "\n"
  with_tool(() => {
    expect run_command("", input: input) == CommandResult { exit_code: 1, stderr }
  })
}

test "the days for notice have to be a whole number from 0 up" with scenarios {
  with_tool(() => {
    expect_refusal(`"start"`, `"notice_days": -1, "start"`, `"notice_days": must be at least 0`)
    expect_refusal(
      `"start"`,
      `"notice_days": 1.5, "start"`,
      `"notice_days": must be a whole number`,
    )
  })
}

test "a notice has to be a date, with or without days for notice" with scenarios {
  notice_days = each("", `"notice_days": 14,`)
  input = junction_text()
    .replace(`"start"`, notice_days + `"start"`)
    .replace(`"id": "no-access",`, `"id": "no-access", "notified": "2026-02-30",`)
  stderr = `reopen: "delays[1].notified": must be a date, such as 2026-01-02` + "\n"
  with_tool(() => {
    expect run_command("", input: input) == CommandResult { exit_code: 1, stderr }
  })
}

test "a missing file or a wrong option ends the tool with 2" with scenarios {
  with_tool(() => {
    expect run_command("x")
      == CommandResult { exit_code: 2, stderr: "reopen: \"x\": no such file or folder\n" }
    expect run_command("in --what").exit_code == 2
  })
}

test "a reader that goes away ends the tool with 141" with scenarios {
  with_tool(() => {
    process = start_command("in")
    process.close_output()
    expect process.wait_for_exit(1m) == 141
  })
}

test "damaged input doesn't hang the program, or make it panic" (position: u16, new_byte: u8?) {
  var input = copy junction_json
  index = Int(position) % input.size
  if new_byte is some(byte) { input[index] = byte } else { input.truncate(index) }
  tasks.isolated(limits: tasks.Limits { cpu: :total(10s), memory: 1 << 28 }, () => {
    _ = recalculate(input, Options { file: none, reassign: [], as_json: false }) catch _ {}
  })
}
