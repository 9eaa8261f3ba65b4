// Such as "11-12 [0], 13-19 [0] wait".
fn Ledger.outline(self) -> Text {
  @slips
    .map(slip => {
      kind = if slip.is_knock_on { " wait" } else { "" }
      "{slip.days.first}-{slip.days.last} {slip.delays()}{kind}"
    })
    .join(", ")
}

test "a delay that doesn't move the finish leaves no slip" {
  var ledger = Ledger(10)
  ledger.record(1, [Impact { stoppage: :delay(0), finish: 10 }])
  expect ledger == Ledger(10)
}

test "days lost to the same delays join up, and a day lost to two is recorded once" {
  var ledger = Ledger(10)
  ledger.record(1, [Impact { stoppage: :delay(0), finish: 11 }])
  ledger.record(2, [Impact { stoppage: :delay(0), finish: 12 }])
  ledger.record(3, [
    Impact { stoppage: :delay(0), finish: 13 },
    Impact { stoppage: :delay(1), finish: 13 },
  ])
  expect ledger.outline() == "11-12 [0], 13-13 [0, 1]"
  expect ledger.slips.map(slip => slip.arose_on) == [1, 3]
}

test "a wait is shared only as far as each delay would have caused it" {
  var ledger = Ledger(10)
  ledger.record(1, [
    Impact { stoppage: :delay(0), finish: 24 },
    Impact { stoppage: :delay(1), finish: 11 },
    Impact { stoppage: :delay(2), finish: 17 },
  ])
  expect ledger.outline() == "11-11 [0, 1, 2], 12-17 [0, 2] wait, 18-24 [0] wait"
}
