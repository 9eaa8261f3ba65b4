// Writing the same job down in another way changes no figure. These disputes are drawn at random.
import charges { Delay, Dispute }
import random
import ./helpers/answers { findings, outcomes }
import ./helpers/dates { on_day }
import ./helpers/drawn { awaited_by, random_dispute, short_of_closures, shuffled, undated_or_dated }

test "the order of the lists makes no difference" (seed: u64, shuffle_seed: u64) {
  facts = undated_or_dated(random_dispute(seed), seed)
  expect outcomes(shuffled(facts, shuffle_seed)) == outcomes(facts)
}

// Has the milestones and tasks name some of the tasks that they already wait for through others.
fn relisted(facts: Dispute, seed: u64) -> Dispute {
  var longer = facts, rng = random.new(seed)
  for edit milestone in longer.milestones {
    for task in awaited_by(milestone.tasks, facts) {
      if rng.chance(0.5) { milestone.tasks.push(task.id) }
    }
  }

  for edit later in longer.tasks {
    for task in awaited_by(later.after, facts) {
      if rng.chance(0.5) { later.after.push(task.id) }
    }
  }

  longer
}

test "naming tasks that are already waited for changes no finding, and causes or lifts no refusal" (
  seed: u64,
  list_seed: u64,
) {
  drawn = if each(false, true) { short_of_closures(seed) } else { random_dispute(seed) }
  facts = undated_or_dated(drawn, seed)
  expect findings(relisted(facts, list_seed)) == findings(facts)
}

test "recording each delay twice earns nothing more" (seed: u64) {
  facts = Dispute { ..undated_or_dated(random_dispute(seed), seed), reassigned: [] }
  repeats = facts.delays.map(delay => Delay { ..delay, id: "{delay.id} again" })
  expect outcomes(Dispute { ..facts, delays: facts.delays + repeats }) == outcomes(facts)
}

test "recording each day of a delay by itself makes no difference" (seed: u64) {
  facts = Dispute { ..undated_or_dated(random_dispute(seed), seed), reassigned: [] }
  daily = facts.delays.flat_map(delay => {
    // Each day is notified as promptly as the whole delay was.
    wait = delay.notified.map(notified => notified.day_number() - delay.from.day_number())
    delay.from.through(delay.to).map(day => {
      notified = wait.map(days => on_day(day.day_number() + days))
      Delay { ..delay, id: "{delay.id} {day}", from: day, to: day, notified }
    })
  })

  expect outcomes(Dispute { ..facts, delays: daily }) == outcomes(facts)
}
