// What the lemmas about findings are given.
import ../../assessment { MilestoneFinding }
import ../../dispute { Dispute, Milestone }
import ../../spec/rules

// One milestone of a dispute, and what was found for it.
pub spec data Case { facts: Dispute, milestone: Milestone, found: MilestoneFinding }

pub spec fn Case.keeps_rules(self) -> Bool {
  rules.is_traced(@found, @milestone, @facts) and rules.is_settled(@found, @milestone, @facts)
}

pub spec fn Case.as_first_recorded(self) -> Case {
  Case { ..self, facts: rules.as_first_recorded(@facts) }
}
