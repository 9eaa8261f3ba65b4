import random
import ./src/tests/helpers/answers { assess_promptly, figures, message, refusal }
import ./src/tests/helpers/dates { date, on_day }
import ./src/tests/helpers/drawn {
  awaited_by, random_dispute, short_of_closures, undated_or_dated, with_real_finishes,
}
import ./src/tests/helpers/samples { junction, missed_weekend }

test "four days without access cost a fortnight, since the closure is missed" {
  live = assess(junction()).milestones[0]
  expect (live.planned_finish, live.delayed_finish) == (date("03-29"), date("04-12"))
  expect live.periods.map(period => (period.days_past_due, period.is_knock_on))
    == [(1, false), (13, true)]
  expect live.periods.all(period => period.arose_on == date("03-19"))
  expect (live.before.refund, live.after.refund) == (0, 28_000)
}

test "the handover has spare days, and days of each side and of both" {
  expect assess(junction()).milestones[1].after == Outcome {
    days_by_fault: Tally { client: 12, contractor: 2, both: 2 },
    extension_days: 14,
    revised_due: date("04-19"),
    chargeable_days: 2,
    charge: 1000,
    refund: 7000,
    site_cost_days: 12,
    site_costs_owed: 10_206,
  }
}

test "unbroken work that has to be redone is a knock-on, even away from the track" {
  var facts = junction()
  facts.tasks[4].unbroken = true
  redone = assess(facts).milestones[1].periods[3]
  expect redone is Period { days_past_due: 1, fault: :contractor, is_knock_on: true, .. }
}

test "reassigning a delay that spare time absorbed earns nothing" {
  found = assess(Dispute { ..junction(), reassigned: ["room-locked"] })
  expect found.milestones.all(milestone => milestone.after.revised_due == milestone.due)
  expect (found.total_refund, found.total_site_costs) == (0, 0)
}

test "each delay's effect is reported" {
  var facts = junction()
  facts.delays[3].tasks = ["design"]
  expect assess(facts).delays.map(delay => delay.effect)
    == [:absorbed, :held_up(["signals-live", "handover"]), :held_up(["handover"]), :stopped_no_work]
}

test "a delay that moves a finish only up to its promised date is absorbed" {
  var facts = junction()
  for edit milestone in facts.milestones { milestone.due = date("04-17") }
  expect assess(facts).delays[1].effect == :absorbed
}

test "a delay that came after its milestone was really reached isn't called absorbed" {
  var facts = junction()
  facts.milestones[1].completed = date("04-15")  // It's ten days late, with no time to spare.
  expect assess(facts).delays[3].effect == :stopped_no_work
}

test "an empty dispute owes nothing" {
  facts = Dispute { start: date("01-01"), shared_fault: :time_only, tasks: [], milestones: [] }
  expect assess(facts)
    == Assessment { milestones: [], delays: [], total_refund: 0, total_site_costs: 0 }
}

test "no closure is invented for work that's delayed past the last one" {
  var facts = junction()
  facts.closures.truncate(1)
  expect assess(facts) fails :too_few_closures("changeover", "main")
}

test "a delay after every milestone was really reached doesn't get the dispute refused" {
  var facts = junction()
  facts.milestones[0].completed = date("04-12")
  facts.tasks.push(Task { id: "clear up", days: 1, after: ["records"], track: "main" })
  facts.milestones[1].tasks = ["clear up"]
  earlier = assess(facts).milestones
  (from, to) = (date("04-25"), date("04-26"))  // The last closure that's listed.
  facts.delays.push(Delay { id: "no train", tasks: ["clear up"], from, to, cause: :client })
  expect assess(facts).milestones == earlier
}

test "work can't end after the last date" {
  var facts = junction()
  facts.tasks[4].not_before = date("9999-12-28")
  expect assess(facts) fails :ends_too_late("records")
}

// A delay with no end, from this date, to each of a chain of 100 one-day tasks.
fn stopped_for_good(from: Date) -> Dispute {
  start = date("01-01")
  ids = List.filled_by(100, index => "task {index}")
  Dispute {
    start,
    shared_fault: :no_relief,
    tasks: List.filled_by(100, at => Task { id: ids[at], days: 1, after: ids[..at].last_items(1) }),
    milestones: [Milestone { id: "done", tasks: ids, due: start, daily_charge: 5, deducted: 5 }],
    delays: [Delay { id: "ongoing", tasks: ids, from, to: date("9999-12-31"), cause: :client }],
  }
}

test "a delay that stops work and never ends is refused at once, naming the task that it stops" {
  expect assess_promptly(stopped_for_good(date("01-03"))) fails :ends_too_late("task 2")
}

test "a delay that never ends, but comes after the work, is answered at once" {
  expect assess_promptly(stopped_for_good(date("2027-01-01"))).delays[0].effect == :stopped_no_work
}

test "a completion before the first day of work is refused" {
  var facts = missed_weekend()
  facts.milestones[0].completed = date(each("2025-03-31", "03-01"))
  expect assess(facts) fails :completed_before_start("live")
  expect message(facts) == `milestone "live" is completed before the first day of work`
}

test "a completion on or after the first day of work is answered" {
  var facts = missed_weekend()
  facts.milestones[0].completed = date("03-31")
  expect figures(facts) == (14, date("03-29"), 14_000, 7000)
  facts.milestones[0].completed = date("03-02")
  expect figures(facts) == (0, date("03-15"), 16_000, 0)
}

test "a promised date before the first day of work is answered" {
  var facts = missed_weekend()
  facts.milestones[0].due = date("03-01")
  expect figures(facts) == (14, date("03-15"), 2000, 7000)
}

test "a delay and a closure before the first day of work are answered" {
  var facts = missed_weekend()
  (from, to) = (date("2025-03-14"), date("2025-03-15"))
  facts.closures.push(Closure { track: "main", from, to })
  facts.delays.push(Delay { id: "flood", tasks: ["cabling"], from, to, cause: :neutral })
  expect figures(facts) == (14, date("03-29"), 16_000, 7000)
}

test "a mistyped track in a closure is pointed out, and earns what it did" {
  var facts = missed_weekend(deducted: 14_000)
  expect figures(facts) == (14, date("03-29"), 14_000, 7000)
  expect assess(facts).unused_tracks == []
  facts.closures[0].track = "mian"
  expect figures(facts) == (0, date("03-15"), 0, 0)
  expect assess(facts).unused_tracks == ["mian"]
}

test "unused tracks are listed once each in the closures' order, and unneeded work uses a track" {
  var facts = missed_weekend()
  for track in ["up", "down", "up", "depot"] {
    facts.closures.push(Closure { track, from: date("04-04"), to: date("04-05") })
  }

  facts.tasks.push(Task { id: "stores", days: 1, track: "depot" })
  expect assess(facts) == Assessment { ..assess(missed_weekend()), unused_tracks: ["up", "down"] }
}

// The missed weekend, with old equipment to recover from the track afterward.
fn with_recovery(days: WorkDays) -> Dispute {
  var facts = missed_weekend()
  facts.tasks.push(Task { id: "recovery", days, after: ["changeover"], track: "main" })
  facts
}

test "work that no milestone needs may be delayed past the last closure" {
  expect figures(with_recovery(2)) == (14, date("03-29"), 16_000, 7000)
  expect assess(with_recovery(2)) == assess(missed_weekend())
}

test "work that no milestone needs may never fit, and share a delay with needed work" {
  var facts = with_recovery(9)
  facts.tasks.push(Task { id: "records", days: 1, after: ["recovery"] })
  facts.delays[0].tasks = ["recovery", "cabling"]
  expect assess(facts) == assess(missed_weekend())
  expect assess(facts).delays[0].effect == :held_up(["live"])
}

test "work that no milestone needs may be stopped for ever, and the answer comes at once" {
  var facts = missed_weekend()
  (from, to) = (date("03-03"), date("9999-12-31"))
  facts.tasks.push(Task { id: "fencing", days: 5 })
  facts.delays.push(Delay { id: "land", tasks: ["fencing"], from, to, cause: :client })

  var expected = assess(missed_weekend())
  expected.delays.push(DelayFinding { id: "land", effect: :stopped_no_work })
  expect assess_promptly(facts) == expected
}

test "work that no milestone needs may end after the last date" {
  var facts = missed_weekend()
  facts.tasks.push(Task { id: "renewal", days: 5, not_before: date("9999-12-28") })
  expect assess(facts) == assess(missed_weekend())
}

test "with no milestones, no work is needed" {
  found = assess(Dispute { ..with_recovery(9), milestones: [] })
  expect found.delays == [DelayFinding { id: "no-access", effect: :stopped_no_work }]
}

test "a task that one milestone needs through another still refuses the whole dispute" {
  var facts = with_recovery(2)
  facts.tasks.push(Task { id: "records", days: 1, after: ["recovery"] })
  due = date("03-30")
  facts.milestones.push(Milestone {
    id: "handover",
    tasks: ["records"],
    due,
    daily_charge: 0,
    deducted: 0,
  })

  expect assess(facts) fails :too_few_closures("recovery", "main")
}

fn message_with(extra: Task) -> Text? {
  var facts = missed_weekend()
  facts.tasks.push(extra)
  message(facts)
}

test "a task that no milestone needs is still checked for mistakes" {
  expect message_with(Task { id: "recovery", days: 2, after: ["changeover"], track: "mian" })
    == `task "recovery" needs track "mian", which has no closures`
  expect message_with(Task { id: "recovery", days: 2, after: ["x"] })
    == `task "recovery" names task "x", which isn't listed`
  expect message_with(Task { id: "recovery", days: 2, after: ["recovery"] })
    == "tasks wait for each other in a circle: recovery"

  var facts = with_recovery(2)
  facts.tasks.push(Task { id: "recovery", days: 1 })
  expect message(facts) == `task "recovery" is listed twice`
}

test "a delay to work that no milestone needs is still checked for mistakes" {
  var facts = with_recovery(2)
  facts.delays[0].tasks = ["recovery", "x"]
  expect message(facts) == `delay "no-access" names task "x", which isn't listed`
}

test "a delay can fall on the first date, or push a finish to the last" {
  (start, finish) = each(("0000-01-01", "0000-01-02"), ("9999-12-30", "9999-12-31"))
  day = date(start)
  found = assess(Dispute {
    start: day,
    shared_fault: :no_relief,
    tasks: [Task { id: "wiring", days: 1 }],
    milestones: [
      Milestone { id: "wired", tasks: ["wiring"], due: day, daily_charge: 5, deducted: 5 },
    ],
    delays: [Delay { id: "locked out", tasks: ["wiring"], from: day, to: day, cause: :client }],
  })

  expect (found.milestones[0].after.revised_due, found.total_refund) == (date(finish), 5)
}

test "a charge or a total that's too large to hold is refused" {
  huge: Amount = Money.units(Int.max_value())
  var facts = junction()
  for edit milestone in facts.milestones { milestone.deducted = huge }
  expect assess(facts) fails :amount_too_large("handover")
  facts.milestones[0].daily_charge = huge
  expect assess(facts) fails :amount_too_large("signals-live")
}

fn outcomes(facts: Dispute) -> Map<Text, Outcome> {
  Map.of(assess(facts).milestones, found => (found.id, found.after))
}

test "the random disputes reach every kind of fault, with and without a wait" {
  var seen = Map<(Str, Bool), Int>()
  for seed in 0..300 {
    for found in assess(random_dispute(u64(seed))).milestones {
      for period in found.periods {
        if period.days_past_due > 0 { seen.increment((period.fault.name, period.is_knock_on)) }
      }
    }
  }

  expect seen.count((_, times) => times >= 5) == 8
}

fn shuffled(take facts: Dispute, seed: u64) -> Dispute {
  var rng = random.new(seed)
  rng.shuffle(edit facts.tasks)
  rng.shuffle(edit facts.closures)
  rng.shuffle(edit facts.milestones)
  rng.shuffle(edit facts.delays)
  rng.shuffle(edit facts.reassigned)
  facts
}

test "the order of the lists makes no difference" (seed: u64, shuffle_seed: u64) {
  facts = undated_or_dated(random_dispute(seed), seed)
  expect outcomes(shuffled(facts, shuffle_seed)) == outcomes(facts)
}

// The proofs about order and reassignment only compare disputes that aren't refused.
test "neither order nor reassignment decides whether closures run out" (
  seed: u64,
  shuffle_seed: u64,
) {
  facts = undated_or_dated(short_of_closures(seed), seed)
  is_answered = refusal(facts) is none
  all_accepted = Dispute { ..facts, reassigned: facts.delays.map(delay => delay.id) }
  expect (refusal(shuffled(facts, shuffle_seed)) is none) == is_answered
  expect (refusal(all_accepted) is none) == is_answered
}

test "a dispute is refused just for the first listed completion that's too early" (seed: u64) {
  var facts = shuffled(random_dispute(seed), seed), rng = random.new(seed)
  var too_early = List<Text>()
  for edit milestone in facts.milestones {
    if rng.chance(0.2) { continue }
    days_after_start = [-700_000, -365, -1, 0, 1, 365][rng.below(6)]
    milestone.completed = on_day(days_after_start)
    if days_after_start < 0 { too_early.push(milestone.id) }
  }

  expect message(facts)
    == too_early.first().map(id => "milestone \"{id}\" is completed before the first day of work")
}

// The milestones' findings, or none if the dispute is refused.
fn findings(facts: Dispute) -> List<MilestoneFinding>? {
  assessed = assess(facts) catch _ { return none }
  assessed.milestones
}

test "what happens after every milestone was really reached changes nothing" (seed: u64) {
  var facts = short_of_closures(seed), rng = random.new(seed)
  last = rng.below(15)
  for edit milestone in facts.milestones { milestone.completed = on_day(last - rng.below(3)) }
  cut_short = facts.delays
    .filter(delay => delay.from <= on_day(last))
    .map(delay => Delay { ..delay, to: min(delay.to, on_day(last)) })

  facts.reassigned = []
  expect findings(facts) == findings(Dispute { ..facts, delays: cut_short })
}

// Lists each delay task by task, without its days after the completion of a milestone that needs
// that task.
fn without_days_after_completions(facts: Dispute) -> Dispute {
  var parts = List<Delay>()
  for delay in facts.delays {
    for at, id in delay.tasks {
      completions = facts.milestones
        .filter(milestone => awaited_by(milestone.tasks, facts).any(task => task.id == id))
        .filter_map(milestone => milestone.completed)
      to = min(delay.to, completions.min() else delay.to)
      if to < delay.from { continue }
      parts.push(Delay { ..delay, id: "{delay.id} part {at}", tasks: [id], to })
    }
  }

  Dispute { ..facts, delays: parts }
}

test "days of delay after a completion cost nothing through the tasks that its milestone needs" (
  seed: u64,
) {
  var drawn = Dispute { ..random_dispute(seed), reassigned: [] }
  drawn.milestones[0].completed = on_day(each(0, 3, 8))
  facts = undated_or_dated(drawn, seed)
  expect outcomes(facts) == outcomes(without_days_after_completions(facts))
}

// Adds tasks that no milestone needs, and a delay to each. Many of them can never be done.
fn with_unneeded_work(take facts: Dispute, seed: u64) -> Dispute {
  var rng = random.new(seed)
  for index in 0..rng.between(1, 4) {
    id = "extra {index}"
    facts.tasks.push(Task {
      id,
      days: [1, 3, 200, Int.max_value()][rng.below(4)],
      after: facts.tasks.map(task => task.id).filter(_ => rng.chance(0.3)),
      not_before: if rng.chance(0.2) { date("9999-12-31") } else { none },
      track: if rng.chance(0.5) { "track {rng.below(2)}" } else { none },
      unbroken: rng.chance(0.3),
    })

    from = on_day(rng.between(-5, 20))
    to = [on_day(20), date("9999-12-30"), date("9999-12-31")][rng.below(3)]
    facts.delays.push(Delay { id, tasks: [id], from, to, cause: Cause.all[rng.below(3)] })
  }

  rng.shuffle(edit facts.tasks)
  facts
}

test "adding work that no milestone needs changes no finding, and causes or lifts no refusal" (
  seed: u64,
  work_seed: u64,
) {
  facts = undated_or_dated(short_of_closures(seed), seed)
  extended = with_unneeded_work(facts, work_seed)
  found = assess_promptly(extended) catch Problem(problem) {
    expect refusal(facts) is not none
    expect problem is :too_few_closures(id, _) and facts.tasks.any(task => task.id == id)
    return
  }

  var expected = assess(facts)
  expected.unused_tracks.retain(track => extended.tasks.all(task => task.track != track))
  for delay in extended.delays[facts.delays.size..] {
    expected.delays.push(DelayFinding { id: delay.id, effect: :stopped_no_work })
  }

  // The tasks were shuffled too, and overruns are named in their order.
  for edit milestone in expected.milestones {
    for edit period in milestone.periods {
      period.overruns = extended.tasks.map(task => task.id).filter(id => period.overruns.has(id))
    }
  }

  expect found == expected
}

// Has the milestones and tasks name some of the tasks that they already wait for through others.
fn relisted(facts: Dispute, seed: u64) -> Dispute {
  var longer = facts, rng = random.new(seed)
  for edit milestone in longer.milestones {
    for task in awaited_by(milestone.tasks, facts) {
      if rng.chance(0.5) { milestone.tasks.push(task.id) }
    }
  }

  for edit later in longer.tasks {
    for task in awaited_by(later.after, facts) {
      if rng.chance(0.5) { later.after.push(task.id) }
    }
  }

  longer
}

test "naming tasks that are already waited for changes no finding, and causes or lifts no refusal" (
  seed: u64,
  list_seed: u64,
) {
  drawn = if each(false, true) { short_of_closures(seed) } else { random_dispute(seed) }
  facts = undated_or_dated(drawn, seed)
  expect findings(relisted(facts, list_seed)) == findings(facts)
}

test "recording each delay twice earns nothing more" (seed: u64) {
  facts = Dispute { ..undated_or_dated(random_dispute(seed), seed), reassigned: [] }
  repeats = facts.delays.map(delay => Delay { ..delay, id: "{delay.id} again" })
  expect outcomes(Dispute { ..facts, delays: facts.delays + repeats }) == outcomes(facts)
}

test "recording each day of a delay by itself makes no difference" (seed: u64) {
  facts = Dispute { ..undated_or_dated(random_dispute(seed), seed), reassigned: [] }
  daily = facts.delays.flat_map(delay => {
    // Each day is notified as promptly as the whole delay was.
    wait = delay.notified.map(notified => notified.day_number() - delay.from.day_number())
    delay.from.through(delay.to).map(day => {
      notified = wait.map(days => on_day(day.day_number() + days))
      Delay { ..delay, id: "{delay.id} {day}", from: day, to: day, notified }
    })
  })

  expect outcomes(Dispute { ..facts, delays: daily }) == outcomes(facts)
}

test "listing an overrun as a contractor's delay changes no figures" (seed: u64) {
  var facts = with_real_finishes(random_dispute(seed), seed)
  expected = outcomes(facts)
  for period in assess(facts).milestones.flat_map(found => found.periods) {
    if period.overruns.is_empty() { continue }
    (id, from, to) = ("delay {facts.delays.size}", period.arose_on, period.arose_on)
    facts.delays.push(Delay { id, tasks: period.overruns, from, to, cause: :contractor })
  }

  expect outcomes(facts) == expected
}

test "reassigning one more delay never leaves the contractor worse off" (seed: u64) {
  facts = undated_or_dated(random_dispute(seed), seed)
  earlier = outcomes(facts).values()
  for delay in facts.delays {
    for index, later in outcomes(Dispute { ..facts, reassigned: facts.reassigned + [delay.id] })
        .values() {
      expect later.revised_due >= earlier[index].revised_due
      expect later.refund >= earlier[index].refund
      expect later.site_costs_owed >= earlier[index].site_costs_owed
    }
  }
}

test "the outcome before is the outcome with nothing reassigned" (seed: u64) {
  facts = undated_or_dated(random_dispute(seed), seed)
  expect assess(facts).milestones.map(found => found.before)
    == outcomes(Dispute { ..facts, reassigned: [] }).values()
}

test "in the random disputes, delays of each recorded cause are out of time and hold up work" {
  var seen = Map<Cause, Int>()
  for seed in 0..1000 {
    facts = random_dispute(u64(seed))
    for index, found in assess(facts).delays {
      if found.out_of_time and found.effect is :held_up(_) {
        seen.increment(facts.delays[index].cause)
      }
    }
  }

  expect seen.count((_, times) => times >= 5) == 3
}

fn without_notices(take facts: Dispute) -> Dispute {
  facts.notice_days = none
  for edit delay in facts.delays { delay.notified = none }
  facts
}

test "with no days for notice, the notices change nothing" (seed: u64) {
  facts = Dispute { ..undated_or_dated(random_dispute(seed), seed), notice_days: none }
  expect assess(facts) == assess(without_notices(facts))
  expect assess(facts).delays.all(delay => not delay.out_of_time)
}

test "notices change no finish or effect, earn nothing and get no dispute refused" (seed: u64) {
  facts = undated_or_dated(short_of_closures(seed), seed)
  expect refusal(facts) == refusal(without_notices(facts))
  if refusal(facts) is not none { return }

  (assessed, unbarred) = (assess(facts), assess(without_notices(facts)))
  expect assessed.delays.map(delay => delay.effect) == unbarred.delays.map(delay => delay.effect)
  for index, found in assessed.milestones {
    other = unbarred.milestones[index]
    expect (found.planned_finish, found.delayed_finish)
      == (other.planned_finish, other.delayed_finish)
    expect found.after.revised_due <= other.after.revised_due
    expect found.after.site_costs_owed <= other.after.site_costs_owed
  }
}
