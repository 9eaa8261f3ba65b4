// Closures that are missed, run out or go unused.
import charges { Assessment, Closure, Dispute, Task, assess }
import ./helpers/answers { figures, finishes, refusal }
import ./helpers/dates { date }
import ./helpers/drawn { short_of_closures, shuffled, undated_or_dated }
import ./helpers/samples {
  cabling_and_changeover, junction, missed_weekend, with_delay, without_access,
}

test "no closure is invented for work that's delayed past the last one" {
  var facts = junction()
  facts.closures.truncate(1)
  expect assess(facts) fails :too_few_closures("changeover", "main")
}

test "a mistyped track in a closure is pointed out, and earns what it did" {
  var facts = missed_weekend(deducted: 14_000)
  expect figures(facts) == (14, date("03-29"), 14_000, 7000)
  expect assess(facts).unused_tracks == []
  facts.closures[0].track = "mian"
  expect figures(facts) == (0, date("03-15"), 0, 0)
  expect assess(facts).unused_tracks == ["mian"]
}

test "unused tracks are listed once each in the closures' order, and unneeded work uses a track" {
  var facts = missed_weekend()
  for track in ["up", "down", "up", "depot"] {
    facts.closures.push(Closure { track, from: date("04-04"), to: date("04-05") })
  }

  facts.tasks.push(Task { id: "stores", days: 1, track: "depot" })
  expect assess(facts) == Assessment { ..assess(missed_weekend()), unused_tracks: ["up", "down"] }
}

test "one day carries the whole wait, though the contractor's delays would have missed it too" {
  var facts = without_access(cabling_and_changeover(), "cabling", "03-06", "03-06")
  facts = with_delay(facts, "staff-short", :contractor, "03-04", "03-05")
  facts = with_delay(facts, "no-cable", :contractor, "03-07", "03-15")
  expect finishes(facts) == (date("03-15"), date("03-29"))
  expect figures(facts) == (14, date("03-29"), 14_000, 7000)
  expect assess(facts).delays.map(delay => delay.effect)
    == [:held_up(["live"]), :absorbed, :absorbed]
}

// The rest of these tests draw their disputes at random.

// The proofs about order and reassignment only compare disputes that aren't refused.
test "neither order nor reassignment decides whether closures run out" (
  seed: u64,
  shuffle_seed: u64,
) {
  facts = undated_or_dated(short_of_closures(seed), seed)
  is_answered = refusal(facts) is none
  all_accepted = Dispute { ..facts, reassigned: facts.delays.map(delay => delay.id) }
  expect (refusal(shuffled(facts, shuffle_seed)) is none) == is_answered
  expect (refusal(all_accepted) is none) == is_answered
}
