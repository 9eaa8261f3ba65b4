// What it does to a delay if notice of it was given too late.
import charges { Cause, Delay, Dispute, Tally, assess }
import ./helpers/answers { figures, finishes, outcome, periods, refusal }
import ./helpers/dates { date }
import ./helpers/drawn { random_dispute, short_of_closures, undated_or_dated }
import ./helpers/samples { cabling_and_testing, notified_on, with_delay }

fn out_of_time(facts: Dispute) -> List<Text> {
  assess(facts).delays.filter(delay => delay.out_of_time).map(delay => delay.id)
}

fn in_time() -> Dispute { notified_on(date("03-18")) }

fn a_day_late() -> Dispute { notified_on(date("03-19")) }

test "notice on the last day allowed is in time" {
  expect figures(in_time()) == (6, date("03-22"), 6000, 3000)
  expect out_of_time(in_time()) == []
}

test "so is an early notice, a missing one, and any at all if there's no limit" {
  expect assess(notified_on(date("03-01"))) == assess(in_time())
  expect assess(notified_on(none)) == assess(in_time())
  expect assess(Dispute { ..notified_on(date("06-01")), notice_days: none }) == assess(in_time())
}

test "a delay that's notified a day late costs the same days, but they're the contractor's" {
  expect finishes(a_day_late()) == (date("03-16"), date("03-22"))
  expect periods(a_day_late()) == ["17-22 contractor [no-access] []"]
  expect figures(a_day_late()) == (0, date("03-16"), 0, 0)
  expect out_of_time(a_day_late()) == ["no-access"]
}

test "a delay that was the client's from the first is out of time before reassignment too" {
  var facts = Dispute { ..a_day_late(), reassigned: [] }
  facts.delays[0].cause = :client
  expect assess(facts) == assess(a_day_late())
  expect assess(facts).milestones[0].before == outcome(a_day_late())
}

test "the contractor's delays and neutral ones need no notice" {
  var facts = Dispute { ..a_day_late(), reassigned: [] }
  staff_short = Delay {
    id: "staff-short",
    tasks: ["testing"],
    from: date("03-18"),
    to: date("03-18"),
    cause: :contractor,
    notified: date("06-01"),
  }

  flood = Delay {
    ..staff_short,
    id: "flood",
    from: date("03-19"),
    to: date("03-20"),
    cause: :neutral,
  }

  facts.delays.extend([staff_short, flood])
  expect finishes(facts) == (date("03-16"), date("03-25"))
  expect figures(facts) == (2, date("03-18"), 0, 0)
  expect outcome(facts).charge == 7000
  expect out_of_time(facts) == []
}

// Adds a delay that overlaps "no-access" by two days, and is notified in time.
fn with_late_drawings(take facts: Dispute, cause: Cause) -> Dispute {
  facts.delays.push(Delay {
    id: "late-drawings",
    tasks: ["cabling"],
    from: date("03-08"),
    to: date("03-11"),
    cause,
    notified: date("03-19"),
  })

  facts
}

test "days that a late delay shares with one that's in time are both sides'" {
  facts = with_late_drawings(a_day_late(), :client)
  expect finishes(facts) == (date("03-16"), date("03-24"))
  expect outcome(facts).days_by_fault == Tally { contractor: 4, both: 2, client: 2 }
  expect figures(facts) == (4, date("03-20"), 2000, 1000)
  expect out_of_time(facts) == ["no-access"]
}

test "days that a late delay shares with a neutral one are the contractor's" {
  expect outcome(with_late_drawings(a_day_late(), :neutral)).days_by_fault
    == Tally { contractor: 6, neither: 2 }
}

test "spare time absorbs a late delay as it does any other" {
  var facts = a_day_late()
  facts.milestones[0].due = date("03-25")
  expect figures(facts) == (0, date("03-25"), 6000, 0)
}

test "a delay that stopped no work can be out of time" {
  var facts = a_day_late()
  facts.delays[0].tasks = ["testing"]
  expect assess(facts).delays[0].effect == :stopped_no_work
  expect out_of_time(facts) == ["no-access"]
}

test "with no days allowed, notice is due on the delay's first day" {
  expect assess(Dispute { ..notified_on(date("03-04")), notice_days: 0 }) == assess(in_time())
  expect assess(Dispute { ..notified_on(date("03-05")), notice_days: 0 }) == assess(a_day_late())
}

test "the time for notice runs from the delay's start, even before the first day of work" {
  var facts = notified_on(date("03-16"))
  facts.delays[0] = Delay { ..facts.delays[0], from: date("03-01") }
  expect periods(facts) == ["17-24 contractor [no-access] []"]
}

test "the latest notice is in time if enough days are allowed" {
  facts = notified_on(date("9999-12-31"))
  expect assess(facts) == assess(a_day_late())
  expect assess(Dispute { ..facts, notice_days: Int.max_value() }) == assess(in_time())
}

test "a neutral delay that's reassigned out of time keeps its time, and earns no site costs" {
  var facts = a_day_late()
  facts.delays[0].cause = :neutral
  expect periods(facts) == ["17-22 neither [no-access] []"]
  expect figures(facts) == (6, date("03-22"), 6000, 0)
  expect out_of_time(facts) == ["no-access"]
  expect outcome(facts) == assess(facts).milestones[0].before
}

test "a neutral delay that's reassigned in time earns site costs" {
  var facts = in_time()
  facts.delays[0].cause = :neutral
  expect outcome(facts) == outcome(in_time())
}

test "if one stoppage is in two records, the second can be in time when the first isn't" {
  var facts = Dispute { ..cabling_and_testing(), notice_days: 14 }
  facts = with_delay(facts, "first day", :client, "03-04", "03-04")
  facts = with_delay(facts, "later days", :client, "03-05", "03-09")
  for edit delay in facts.delays { delay.notified = date("03-19") }
  expect out_of_time(facts) == ["first day"]
  expect finishes(facts) == (date("03-16"), date("03-22"))
  expect figures(facts) == (5, date("03-21"), 13_000, 2500)
}

// The rest of these tests draw their disputes at random.

test "in the random disputes, delays of each recorded cause are out of time and hold up work" {
  var seen = Map<Cause, Int>()
  for seed in 0..1000 {
    facts = random_dispute(u64(seed))
    for index, found in assess(facts).delays {
      if found.out_of_time and found.effect is :held_up(_) {
        seen.increment(facts.delays[index].cause)
      }
    }
  }

  expect seen.count((_, times) => times >= 5) == 3
}

fn without_notices(take facts: Dispute) -> Dispute {
  facts.notice_days = none
  for edit delay in facts.delays { delay.notified = none }
  facts
}

test "with no days for notice, the notices change nothing" (seed: u64) {
  facts = Dispute { ..undated_or_dated(random_dispute(seed), seed), notice_days: none }
  expect assess(facts) == assess(without_notices(facts))
  expect assess(facts).delays.all(delay => not delay.out_of_time)
}

test "notices change no finish or effect, earn nothing and get no dispute refused" (seed: u64) {
  facts = undated_or_dated(short_of_closures(seed), seed)
  expect refusal(facts) == refusal(without_notices(facts))
  if refusal(facts) is not none { return }

  (assessed, unbarred) = (assess(facts), assess(without_notices(facts)))
  expect assessed.delays.map(delay => delay.effect) == unbarred.delays.map(delay => delay.effect)
  for index, found in assessed.milestones {
    other = unbarred.milestones[index]
    expect (found.planned_finish, found.delayed_finish)
      == (other.planned_finish, other.delayed_finish)
    expect found.after.revised_due <= other.after.revised_due
    expect found.after.site_costs_owed <= other.after.site_costs_owed
  }
}
