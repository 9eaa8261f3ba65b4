// The days on which a task may be worked, and where its work falls among them.
part proofs/calendar

import time

pub type Day = time.DayNumber
pub type WorkDays = Int where it >= 1

pub const last_day: Day = 2_932_896  // 9999-12-31

// A run of days that includes both of its ends.
pub data Span { first: Day, last: Day } where first <= last

pub fn Span.size(self) -> Int { @last - @first + 1 }

pub fn Span.has(self, day: Day) -> Bool { @first <= day <= @last }

// The dates on which one track is closed to trains, and so open for work.
pub type Closures { pub readonly days: List<Day> }
  claim every i in 0..@days.size {
    every j in 0..i { @days[j] < @days[i] }
  }

// The spans may overlap, and come in any order.
pub fn Closures.new(spans: [Span]) -> Closures {
  // No closure is invented, and none is left out.
  claim every day: Day { result.days.has(day) == covers(spans, day) }

  var days = List<Day>()
  sorted = spans.sorted_by(span => span.first)
  for at, span in sorted {
    for day in span.first..span.last + 1 {
      invariant every listed: Day {
        days.has(listed) == (covers(sorted[..at], listed) or span.first <= listed < day)
      }

      if days.is_empty() or days[days.size - 1] < day { days.push(day) }
    }
  }

  Closures { days }
}

pub spec fn covers(spans: [Span], day: Day) -> Bool {
  any span in spans { span.first <= day <= span.last }
}

fn Closures.count_before(self, day: Int) -> Int {
  claim 0 <= result <= @days.size
  claim every i in 0..@days.size { (i < result) == (@days[i] < day) }

  @days.partition_point(closed => closed < day)
}

// Work that is still to be done. If it's unbroken, its days have to be consecutive dates.
pub data Work { days: WorkDays, is_unbroken: Bool = false }

// Whether the work could be done on the closure days from position `at` on.
spec fn Closures.fits(self, work: Work, ready: Int, at: Int) -> Bool {
  0 <= at
    and at + work.days <= @days.size
    and @days[at] >= ready
    and (not work.is_unbroken or @days[at + work.days - 1] == @days[at] + work.days - 1)
}

fn Closures.place(self, work: Work, ready: Int) -> Span? {
  // Work is refused only if it fits nowhere, and otherwise takes the first closures that it fits.
  claim if result is none {
    every at in 0..@days.size { not @fits(work, ready, at) }
  }

  claim if result is some(span) {
    any at in 0..@days.size {
      @fits(work, ready, at)
        and span.first == @days[at]
        and span.last == @days[at + work.days - 1]
        and every earlier in 0..at { not @fits(work, ready, earlier) }
    }
  }

  for at in @count_before(ready)..@days.size - work.days + 1 {
    span = Span { first: @days[at], last: @days[at + work.days - 1] }
    if not work.is_unbroken or span.size() == work.days { return span }
  }

  none
}

pub type Calendar = every_day | only(Closures)

pub spec fn Calendar.is_open(self, day: Int) -> Bool {
  match self {
    :every_day => true
    :only(closures) => any closed in closures.days { closed == day }
  }
}

// Numbers the working days in order, from an arbitrary start.
pub spec fn Calendar.rank(self, day: Int) -> Int {
  opaque

  match self {
    :every_day => day
    :only(closures) => closures.days.count(closed => closed < day)
  }
}

pub spec fn Calendar.open_days(self, from: Int, until: Int) -> Int { @rank(until) - @rank(from) }

// The work just fills the working days of these dates, and would fit on no earlier ones.
pub spec fn Calendar.is_first_fit(self, work: Work, ready: Int, dates: Span) -> Bool {
  ready <= dates.first
    and @is_open(dates.first)
    and @is_open(dates.last)
    and @open_days(dates.first, dates.last + 1) == work.days
    and if work.is_unbroken {
      dates.size() == work.days
        and every start in ready..dates.first { @open_days(start, start + work.days) < work.days }
    } else {
      @open_days(ready, dates.first) == 0
    }
}

// Returns the first and last days of work that starts as soon as it can, on or after `ready`.
// Returns none if the calendar ends before the work would.
pub fn Calendar.place(self, work: Work, ready: Int) -> Span? {
  claim if result is some(span) { @is_first_fit(work, ready, span) }

  proof if self is :only(closures) { first_position_is_first_fit(closures, work, ready) }
  match self {
    :every_day => Span {
      first: try Day.of(ready),
      last: try Day.of(try ready.checked_add(work.days - 1)),
    }
    :only(closures) => closures.place(work, ready)
  }
}

// The work is begun as soon as it can be, but couldn't be done before the last of these dates.
pub spec fn Calendar.lasts_through(self, work: Work, ready: Int, dates: Span) -> Bool {
  min(ready, dates.last) <= dates.first
    and if work.is_unbroken {
      every start in ready..dates.last - work.days + 1 {
        @open_days(start, start + work.days) < work.days
      }
    } else {
      @open_days(ready, dates.first) <= 0 and @open_days(ready, dates.last) < work.days
    }
}

// Places work that ends on `end` at the latest, however much of it is left then.
pub fn Calendar.place_until(self, work: Work, ready: Int, end: Day) -> Span {
  claim result.last <= end
  claim if result.last < end {
    @is_first_fit(work, ready, result)
  } else {
    @lasts_through(work, ready, result)
  }

  proof if self is :only(closures) { no_position_is_no_room(closures, work, ready, end) }
  if ready >= end { return Span { first: end, last: end } }
  if @place(work, ready) is some(dates) {
    return Span { first: min(dates.first, end), last: min(dates.last, end) }
  }

  // Work that can't all fit is still begun, unless it's waiting for a closure that's long enough.
  Span { first: if work.is_unbroken and self is :only(_) { end } else { ready }, last: end }
}

// Counts the working days from `from` up to, but not including, `until`.
pub fn Calendar.count(self, from: Int, until: Int) -> Int {
  require from <= until
  claim result == @open_days(from, until)

  proof if self is :only(closures) {
    rank_is_position(closures, from)
    rank_is_position(closures, until)
  }

  match self {
    :every_day => until - from
    :only(closures) => closures.count_before(until) - closures.count_before(from)
  }
}

pub fn Calendar.has(self, day: Day) -> Bool {
  claim result == @is_open(day)

  @count(day, day + 1) == 1
}
