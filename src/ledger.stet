// The days by which one milestone has slipped, and the delays that caused each of them.
import ./calendar { Day, Span }

// A delay's position in the list of delays.
pub type DelayIndex = Size

// A run of days that the milestone's finish was pushed across.
pub data Slip {
  days: Span,
  delays: List<DelayIndex>,  // Each would have cost these days without the others.
  arose_on: Day,             // The first of the stopped days that caused it.
  is_knock_on: Bool,         // Spent waiting for a closure, or redoing unbroken work.
}

// When the milestone would finish if only this one of a day's delays had stopped work that day.
pub data Impact { delay: DelayIndex, finish: Day }

pub type Ledger {
  pub readonly planned: Day,
  pub readonly finish: Day,
  pub readonly slips: List<Slip>,
}
  // The slips run end to end from the planned finish to the present one, so each day between the
  // two is in exactly one of them.
  claim @planned <= @finish and @finish == end_of(@planned, @slips)
  claim every i in 0..@slips.size { @slips[i].days.first == end_of(@planned, @slips[..i]) + 1 }

pub spec fn end_of(planned: Day, slips: [Slip]) -> Int {
  if slips.size == 0 { planned } else { slips[slips.size - 1].days.last }
}

pub fn Ledger.new(planned: Day) -> Ledger { Ledger { planned, finish: planned, slips: [] } }

// Records what one day's delays did. Each day that they add is put down to all of those that would
// have reached it alone.
pub fn Ledger.record(edit self, day: Day, impacts: [Impact]) {
  claim @planned == old @planned
  claim every impact in impacts { impact.finish <= @finish }
  claim @finish == old @finish or any impact in impacts { impact.finish == @finish }

  // A stopped day costs one day of itself. Any more are its knock-on effect.
  var is_knock_on = false
  loop {
    invariant @finish == old @finish or any impact in impacts { impact.finish >= @finish }

    driving = impacts.filter(impact => impact.finish > @finish)
    nearest = driving.min_by(impact => impact.finish) else break
    first = @finish + 1
    @append(Slip {
      days: Span { first, last: if is_knock_on { nearest.finish } else { first } },
      delays: driving.map(impact => impact.delay),
      arose_on: day,
      is_knock_on,
    })

    is_knock_on = true
  }
}

fn Ledger.append(edit self, take slip: Slip) {
  require slip.days.first == @finish + 1

  @finish = slip.days.last
  latest = @slips.size - 1
  if latest >= 0 and slip.continues(@slips[latest]) {
    @slips[latest].days = Span { first: @slips[latest].days.first, last: slip.days.last }
  } else {
    @slips.push(slip)
  }
}

// Days lost to the same delays read best as one slip, but each knock-on keeps its own date.
fn Slip.continues(self, previous: Slip) -> Bool {
  not @is_knock_on and not previous.is_knock_on and @delays == previous.delays
}
