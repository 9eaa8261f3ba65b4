// The days by which one milestone has slipped, and the delays that caused each of them.
import ./calendar { Day, Span }

// A delay's position in the list of delays.
pub type DelayIndex = Size

// A run of days that the milestone's finish was pushed across.
pub data Slip {
  days: Span,
  delays: List<DelayIndex>,  // Each would have cost these days without the others.
  arose_on: Day,             // The first of the stopped days that caused it.
  is_knock_on: Bool,         // Spent waiting for a closure, or redoing unbroken work.
}

// When the milestone would finish if only this one of a day's delays had stopped work that day.
pub data Impact { delay: DelayIndex, finish: Day }

pub type Ledger {
  pub readonly planned: Day,
  pub readonly finish: Day,
  pub readonly slips: List<Slip>,
}
  // The slips run end to end from the planned finish to the present one, so each day between the
  // two is in exactly one of them.
  claim @planned <= @finish and @finish == end_of(@planned, @slips)
  claim every i in 0..@slips.size { @slips[i].days.first == end_of(@planned, @slips[..i]) + 1 }

pub spec fn end_of(planned: Day, slips: [Slip]) -> Int {
  if slips.size == 0 { planned } else { slips[slips.size - 1].days.last }
}

// Whether the finish was pushed across this day by this delay, alone or with others.
pub spec fn Ledger.blames(self, delay: Int, lost: Int) -> Bool {
  any slip in @slips { slip.blames(delay, lost) }
}

pub spec fn Slip.blames(self, delay: Int, lost: Int) -> Bool {
  @days.first <= lost <= @days.last and any named in @delays { named == delay }
}

pub fn Ledger.new(planned: Day) -> Ledger { Ledger { planned, finish: planned, slips: [] } }

// Records what one day's delays did. Each day that they add is put down to all of those that would
// have reached it alone.
pub fn Ledger.record(edit self, day: Day, impacts: [Impact]) {
  claim @planned == old @planned
  claim every impact in impacts { impact.finish <= @finish }
  claim @finish == old @finish or any impact in impacts { impact.finish == @finish }

  // That includes any wait for a closure, and the days that were already lost keep their causes.
  claim @has_recorded(impacts, old self)

  // A stopped day costs one day of itself. Any more are its knock-on effect.
  var is_knock_on = false
  proof slips_are_in_order(self)
  loop {
    invariant @finish == old @finish or any impact in impacts { impact.finish >= @finish }
    invariant @finish >= old @finish
    invariant every delay: DelayIndex {
      every lost: Day {
        @blames(delay, lost)
          == if lost <= old @finish {
            (old self).blames(delay, lost)
          } else {
            lost <= @finish and reaches(impacts, delay, lost)
          }
      }
    }

    driving = impacts.filter(impact => impact.finish > @finish)
    nearest = driving.min_by(impact => impact.finish) else break
    first = @finish + 1
    @append(Slip {
      days: Span { first, last: if is_knock_on { nearest.finish } else { first } },
      delays: driving.map(impact => impact.delay),
      arose_on: day,
      is_knock_on,
    })

    is_knock_on = true
  }
}

pub spec fn Ledger.has_recorded(self, impacts: [Impact], was: Ledger) -> Bool {
  every delay: DelayIndex {
    every lost: Day {
      @blames(delay, lost)
        == if lost <= was.finish { was.blames(delay, lost) } else { reaches(impacts, delay, lost) }
    }
  }
}

pub spec fn reaches(impacts: [Impact], delay: Int, lost: Int) -> Bool {
  any impact in impacts { impact.delay == delay and lost <= impact.finish }
}

fn Ledger.append(edit self, take slip: Slip) {
  require slip.days.first == @finish + 1
  claim @planned == old @planned and @finish == old slip.days.last
  claim every delay: DelayIndex {
    every lost: Day {
      @blames(delay, lost) == ((old self).blames(delay, lost) or (old slip).blames(delay, lost))
    }
  }

  @finish = slip.days.last
  latest = @slips.size - 1
  if latest >= 0 and slip.continues(@slips[latest]) {
    @slips[latest].days = Span { first: @slips[latest].days.first, last: slip.days.last }
  } else {
    @slips.push(slip)
  }
}

// Days lost to the same delays read best as one slip, but each knock-on keeps its own date.
fn Slip.continues(self, previous: Slip) -> Bool {
  not @is_knock_on and not previous.is_knock_on and @delays == previous.delays
}

// No day is in two slips.
pub proof fn slips_are_in_order(slipped: Ledger) {
  spec slips = slipped.slips

  claim every j in 0..slips.size {
    every i in 0..j { slips[i].days.last < slips[j].days.first }
  }

  claim every slip in slips {
    slipped.planned < slip.days.first and slip.days.last <= slipped.finish
  }
}
