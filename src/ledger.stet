// The days by which one milestone has slipped, and the stoppages that caused each of them.
import ./calendar { Day, Span }
import ./schedule { TaskIndex }

// A delay's position in the list of delays.
pub type DelayIndex = Size

// Why work was lost. A task overruns on a date before its real finish if the schedule would
// complete it then, and no listed delay stops it.
pub type Stoppage = delay(DelayIndex) | overrun(TaskIndex)

// A run of days that the milestone's finish was pushed across.
pub data Slip {
  days: Span,
  stoppages: List<Stoppage>,  // Each would have cost these days without the others.
  arose_on: Day,              // The first of the stopped days that caused it.
  is_knock_on: Bool,          // Spent waiting for a closure, or redoing unbroken work.
}

pub fn Slip.delays(self) -> List<DelayIndex> {
  claim every delay: DelayIndex { result.has(delay) == @stoppages.has(:delay(delay)) }

  @stoppages.filter_map(stoppage => if stoppage is :delay(delay) { some(delay) } else { none })
}

pub fn Slip.overruns(self) -> List<TaskIndex> {
  claim every task: TaskIndex { result.has(task) == @stoppages.has(:overrun(task)) }

  @stoppages.filter_map(stoppage => if stoppage is :overrun(task) { some(task) } else { none })
}

// When the milestone would finish if only this one of a day's stoppages had stopped work that day.
pub data Impact { stoppage: Stoppage, finish: Day }

pub type Ledger {
  pub readonly planned: Day,
  pub readonly finish: Day,
  pub readonly slips: List<Slip>,
}
  // The slips run end to end from the planned finish to the present one, so each day between the
  // two is in exactly one of them.
  claim @planned <= @finish and @finish == end_of(@planned, @slips)
  claim every i in 0..@slips.size { @slips[i].days.first == end_of(@planned, @slips[..i]) + 1 }
  claim every slip in @slips { slip.stoppages.size > 0 }

pub spec fn end_of(planned: Day, slips: [Slip]) -> Int {
  if slips.size == 0 { planned } else { slips[slips.size - 1].days.last }
}

// Whether the finish was pushed across this day by this stoppage, alone or with others.
pub spec fn Ledger.blames(self, stoppage: Stoppage, lost: Int) -> Bool {
  any slip in @slips { slip.blames(stoppage, lost) }
}

pub spec fn Slip.blames(self, stoppage: Stoppage, lost: Int) -> Bool {
  @days.first <= lost <= @days.last and any named in @stoppages { named == stoppage }
}

pub fn Ledger.new(planned: Day) -> Ledger { Ledger { planned, finish: planned, slips: [] } }

// Records what one day's stoppages did. Each day that they add is put down to all of those that
// would have reached it alone.
pub fn Ledger.record(edit self, day: Day, impacts: [Impact]) {
  claim @planned == old @planned
  claim every impact in impacts { impact.finish <= @finish }
  claim @finish == old @finish or any impact in impacts { impact.finish == @finish }

  // That includes any wait for a closure, and the days that were already lost keep their causes.
  claim @has_recorded(impacts, old self)

  // A stopped day costs one day of itself. Any more are its knock-on effect.
  var is_knock_on = false
  proof slips_are_in_order(self)
  loop {
    invariant @finish == old @finish or any impact in impacts { impact.finish >= @finish }
    invariant @finish >= old @finish
    invariant every stoppage: Stoppage {
      every lost: Day {
        @blames(stoppage, lost)
          == if lost <= old @finish {
            (old self).blames(stoppage, lost)
          } else {
            lost <= @finish and reaches(impacts, stoppage, lost)
          }
      }
    }

    driving = impacts.filter(impact => impact.finish > @finish)
    nearest = driving.min_by(impact => impact.finish) else break
    first = @finish + 1
    @append(Slip {
      days: Span { first, last: if is_knock_on { nearest.finish } else { first } },
      stoppages: driving.map(impact => impact.stoppage),
      arose_on: day,
      is_knock_on,
    })

    is_knock_on = true
  }
}

pub spec fn Ledger.has_recorded(self, impacts: [Impact], was: Ledger) -> Bool {
  every stoppage: Stoppage {
    every lost: Day {
      @blames(stoppage, lost)
        == if lost <= was.finish {
          was.blames(stoppage, lost)
        } else {
          reaches(impacts, stoppage, lost)
        }
    }
  }
}

pub spec fn reaches(impacts: [Impact], stoppage: Stoppage, lost: Int) -> Bool {
  any impact in impacts { impact.stoppage == stoppage and lost <= impact.finish }
}

fn Ledger.append(edit self, take slip: Slip) {
  require slip.days.first == @finish + 1, not slip.stoppages.is_empty()
  claim @planned == old @planned and @finish == old slip.days.last
  claim every stoppage: Stoppage {
    every lost: Day {
      @blames(stoppage, lost)
        == ((old self).blames(stoppage, lost) or (old slip).blames(stoppage, lost))
    }
  }

  @finish = slip.days.last
  latest = @slips.size - 1
  if latest >= 0 and slip.continues(@slips[latest]) {
    @slips[latest].days = Span { first: @slips[latest].days.first, last: slip.days.last }
  } else {
    @slips.push(slip)
  }
}

// Days lost to the same stoppages read best as one slip, but each knock-on keeps its own date.
fn Slip.continues(self, previous: Slip) -> Bool {
  not @is_knock_on and not previous.is_knock_on and @stoppages == previous.stoppages
}

// No day is in two slips.
pub proof fn slips_are_in_order(slipped: Ledger) {
  spec slips = slipped.slips

  claim every j in 0..slips.size {
    every i in 0..j { slips[i].days.last < slips[j].days.first }
  }

  claim every slip in slips {
    slipped.planned < slip.days.first and slip.days.last <= slipped.finish
  }
}
