// What it does to accept delays as the client's.
import charges { Dispute, assess }
import ./helpers/answers { outcomes }
import ./helpers/drawn { random_dispute, undated_or_dated }
import ./helpers/samples { junction }

test "reassigning a delay that spare time absorbed earns nothing" {
  found = assess(Dispute { ..junction(), reassigned: ["room-locked"] })
  expect found.milestones.all(milestone => milestone.after.revised_due == milestone.due)
  expect (found.total_refund, found.total_site_costs) == (0, 0)
}

// The rest of these tests draw their disputes at random.

test "reassigning one more delay never leaves the contractor worse off" (seed: u64) {
  facts = undated_or_dated(random_dispute(seed), seed)
  earlier = outcomes(facts).values()
  for delay in facts.delays {
    for index, later in outcomes(Dispute { ..facts, reassigned: facts.reassigned + [delay.id] })
        .values() {
      expect later.revised_due >= earlier[index].revised_due
      expect later.refund >= earlier[index].refund
      expect later.site_costs_owed >= earlier[index].site_costs_owed
    }
  }
}

test "the outcome before is the outcome with nothing reassigned" (seed: u64) {
  facts = undated_or_dated(random_dispute(seed), seed)
  expect assess(facts).milestones.map(found => found.before)
    == outcomes(Dispute { ..facts, reassigned: [] }).values()
}
