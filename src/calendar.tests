fn span(first: Day, last: Day) -> Span { Span { first, last } }

fn closed_on(spans: [Span]) -> Calendar { :only(Closures(spans)) }

test "ordinary work starts on the day that it's ready" {
  expect Calendar.every_day.place(Work { days: 3 }, 10) == span(10, 12)
}

test "track work waits for a closure, and carries over to the next" {
  track = closed_on([span(5, 6), span(12, 14)])
  expect track.place(Work { days: 2 }, 0) == span(5, 6)
  expect track.place(Work { days: 2 }, 6) == span(6, 12)
  expect track.place(Work { days: 2 }, 14) is none
}

test "unbroken work waits for a closure that's long enough" {
  track = closed_on([span(5, 6), span(12, 13), span(14, 14)])
  expect track.place(Work { days: 3, is_unbroken: true }, 0) == span(12, 14)
  expect track.place(Work { days: 4, is_unbroken: true }, 0) is none
}

test "closures may overlap, repeat and come in any order" {
  expect Closures([span(9, 9), span(2, 5), span(3, 4), span(5, 6), span(9, 9)]).days
    == [2, 3, 4, 5, 6, 9]
}

test "only closure days count as working days" {
  track = closed_on([span(5, 6), span(12, 14)])
  expect track.count(6, 14) == 3
  expect track.has(6) and not track.has(7)
}

test "work that would outlast the year 9999 has no place" {
  endless = Work { days: each(3_000_000, Int.max_value()) }
  expect Calendar.every_day.place(endless, 10) is none
  expect closed_on([span(5, 6)]).place(endless, 0) is none
}
