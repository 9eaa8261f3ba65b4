// Why positions in a list of closure days count the open days between two dates.
part of calendar

pub proof fn rank_counts_each_day(working: Calendar, day: Int) {
  claim working.open_days(day, day + 1) == Int(working.is_open(day))
}

pub proof fn open_days_are_bounded(working: Calendar, from: Int, until: Int) {
  require from <= until
  claim 0 <= working.open_days(from, until) <= until - from
  decreases until - from

  if from < until {
    open_days_are_bounded(working, from, until - 1)
    rank_counts_each_day(working, until - 1)
  }
}

proof fn rank_is_position(closures: Closures, day: Int) {
  spec rank = Calendar.only(closures).rank(day)

  claim 0 <= rank <= closures.days.size
  claim every at, closed in closures.days { (at < rank) == (closed < day) }

  prove every size in 0..=closures.days.size {
    count = closures.days[..size].count(closed => closed < day)
    count <= size and every at in 0..size { (at < count) == (closures.days[at] < day) }
  }
}

proof fn first_position_is_first_fit(closures: Closures, work: Work, ready: Int) {
  claim every at in 0..closures.days.size {
    if closures.fits(work, ready, at)
        and (every earlier in 0..at { not closures.fits(work, ready, earlier) }) {
      Calendar.only(closures).is_first_fit(work, ready, Span {
        first: closures.days[at],
        last: closures.days[at + work.days - 1],
      })
    }
  } by {
    fit_at(closures, work, ready, at)
  }
}

proof fn fit_at(closures: Closures, work: Work, ready: Int, at: Int) {
  require closures.fits(work, ready, at),
    every earlier in 0..at { not closures.fits(work, ready, earlier) }

  spec track = Calendar.only(closures)
  spec dates = Span { first: closures.days[at], last: closures.days[at + work.days - 1] }

  claim track.is_first_fit(work, ready, dates)

  rank_is_position(closures, dates.first)
  rank_is_position(closures, dates.last + 1)
  prove track.rank(dates.last + 1) == at + work.days
  if work.is_unbroken {
    prove every start in ready..dates.first {
      track.open_days(start, start + work.days) < work.days
    } by {
      full_run_fits(closures, work, start)
    }
  }
}

proof fn no_position_is_no_room(closures: Closures, work: Work, ready: Int, end: Int) {
  spec track = Calendar.only(closures)

  claim if (every at in 0..closures.days.size { not closures.fits(work, ready, at) }) {
    if work.is_unbroken {
      every start in ready..end { track.open_days(start, start + work.days) < work.days }
    } else {
      track.open_days(ready, end) < work.days
    }
  }

  if work.is_unbroken {
    prove every start in ready..end {
      track.open_days(start, start + work.days) < work.days
        or closures.fits(work, ready, track.rank(start))
    } by {
      full_run_fits(closures, work, start)
    }
  } else {
    rank_is_position(closures, ready)
  }
}

proof fn full_run_fits(closures: Closures, work: Work, start: Int) {
  spec track = Calendar.only(closures)
  spec first = track.rank(start)

  claim if track.open_days(start, start + work.days) >= work.days {
    closures.fits(work, start, first)
  }

  rank_is_position(closures, start)
  rank_is_position(closures, start + work.days)
  if track.open_days(start, start + work.days) >= work.days {
    prove every step in 0..work.days {
      closures.days[first + step] >= start + step
        and closures.days[first + step] >= closures.days[first] + step
    }
  }
}

pub proof fn ranks_are_in_order(working: Calendar) {
  claim every day: Int {
    working.rank(day + 1) == working.rank(day) + Int(working.is_open(day))
  }

  claim every from: Int {
    every until: Int {
      if from <= until { working.rank(from) <= working.rank(until) }
    }
  }
}
