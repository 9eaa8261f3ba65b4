import ./calendar { Closures }

fn ordinary(days: calendar.WorkDays, take after: List<TaskIndex> = []) -> Task {
  Task { work: Work { days }, calendar: Frozen.of(Calendar.every_day), not_before: 1, after }
}

// The track is closed on days 6 and 7 of each of three weeks.
fn on_track(work: Work, take after: List<TaskIndex> = []) -> Task {
  weekends = [6, 13, 20].map(first => Span { first, last: first + 1 })
  Task { work, calendar: Frozen.of(Calendar.only(Closures(weekends))), not_before: 1, after }
}

test "a task starts the day after the last of those that it waits for" {
  schedule = Schedule([ordinary(3), ordinary(5), ordinary(2, [0, 1])])
  expect schedule.finish([0, 1]) == 5
  expect schedule.finish([2]) == 7
}

test "a stop uses up spare time before it moves anything else" {
  var schedule = Schedule([ordinary(4), ordinary(5), ordinary(2, [0, 1])])
  schedule.stop([0], 2)
  expect (schedule.finish([0]), schedule.finish([2])) == (5, 7)
  schedule.stop([0], 4)
  expect (schedule.finish([0]), schedule.finish([2])) == (6, 8)
}

test "a task loses a day once, however often it's stopped on that day" {
  var schedule = Schedule([ordinary(4)])
  schedule.stop([0, 0], 2)
  expect schedule.finish([0]) == 5
}

test "a stop before, between or after a task's working days changes nothing" {
  var schedule = Schedule([on_track(Work { days: 3 })])
  schedule.stop([0], each(5, 8, 14))
  expect schedule.finish([0]) == 13
}

test "one lost day can cost a whole wait for the next closure" {
  var schedule = Schedule([ordinary(5), on_track(Work { days: 2 }, [0])])
  expect schedule.finish([1]) == 7
  schedule.stop([0], 1)
  expect schedule.finish([1]) == 13
}

test "stopped track work carries on, unless it has to be unbroken" {
  var schedule =
    Schedule([on_track(Work { days: 2 }), on_track(Work { days: 2, is_unbroken: true })])
  schedule.stop([0, 1], 7)
  expect (schedule.finish([0]), schedule.finish([1])) == (13, 14)
}

test "a task that runs out of closures is named" {
  expect Schedule([ordinary(20), on_track(Work { days: 2 }, [0])]) fails DoesNotFit { task: 1 }
}

test "no stop moves a task past its real finish, and the next task starts on the day after" {
  var schedule = Schedule([Task { ..ordinary(4), end: :on(5) }, ordinary(2, [0])])
  schedule.stop([0], 1)
  expect (schedule.finish([0]), schedule.finish([1])) == (5, 7)
  schedule.stop([0], 2)
  expect (schedule.finish([0]), schedule.finish([1])) == (5, 7)
}

test "a task ends on its real finish while one that it waits for goes on" {
  schedule = Schedule([ordinary(9), Task { ..ordinary(4, [0]), end: :on(3) }, ordinary(2, [1])])
  expect [0, 1, 2].map(task => schedule.finish([task])) == [9, 3, 5]
}
