import ./calendar { Calendar, Work }
import ./schedule { Task }

// Unlinked tasks that start on day 1.
fn side_by_side(lengths: [calendar.WorkDays]) -> Schedule {
  every_day = Frozen.of(Calendar.every_day)
  Schedule(lengths.map(days => Task {
    work: Work { days },
    calendar: every_day,
    not_before: 1,
    after: [],
  }))
}

fn stop(task: TaskIndex, first: Day, last: Day) -> Delay {
  Delay { tasks: [task], days: Span { first, last } }
}

// How many days each group of delays cost a milestone that needs both of two tasks.
fn costs(lengths: [calendar.WorkDays], delays: [Delay]) -> List<(Int, List<DelayIndex>)> {
  traced = trace(side_by_side(lengths), [Milestone { tasks: [0, 1] }], delays)
  traced.ledgers[0].slips.map(slip => (slip.days.size(), slip.delays().sorted()))
}

test "the earlier delay gets the spare time, wherever it's listed" {
  expect costs([7, 10], [stop(0, 6, 7), stop(0, 1, 3)]) == [(2, [0])]
}

test "overlapping delays to one task share the days that they overlap" {
  expect costs([10, 1], [stop(0, 1, 4), stop(0, 3, 7)]) == [(2, [0]), (2, [0, 1]), (3, [1])]
}

test "delays to two critical tasks share the days on which both are critical" {
  expect costs([10, 10], [stop(0, 2, 4), stop(1, 2, 6)]) == [(3, [0, 1]), (2, [1])]
}

test "a delay that only uses the slack left by another moves nothing" {
  expect costs([10, 10], [stop(0, 1, 5), stop(1, 3, 6)]) == [(5, [0])]
}

test "a delay doesn't hold up a milestone that was already reached" {
  traced = trace(side_by_side([10]), [Milestone { tasks: [0], completed: 8 }], [stop(0, 7, 12)])
  expect traced.ledgers[0].finish == 12
}

test "a delay that misses its task's dates stops no work" {
  traced = trace(side_by_side([5]), [Milestone { tasks: [0] }], [stop(0, 2, 2), stop(0, 7, 9)])
  expect traced.stopped_work.keys() == [0]
}
