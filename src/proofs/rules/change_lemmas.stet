// Why each change in changes.stet leaves a dispute with the same work. That's all that the claims
// about them differ in, since work_lemmas.stet and finding_lemmas.stet do the rest for each.
import ../../dispute { Dispute }
import ../../spec/changes { Addition, Relisting }
import ../../spec/scenario { awaits_within, is_needed }
import ./finding_lemmas { same_fault }
import ./wait_lemmas { is_sound }
import ./work_lemmas { same_work }

// Each task, delay and milestone is still there, somewhere else in its list.
pub proof fn reordering_keeps_work(a: Dispute, b: Dispute) {
  require is_sound(a), is_sound(b)
  require changes.differ_only_in_order(a, b)
  claim same_work(a, b) and same_fault(a, b)
}

// Each is in the same place, and its longer list waits for nothing more.
pub proof fn relisting_keeps_work(change: Relisting) {
  require is_sound(change.facts), is_sound(change.relisted), change.adds_no_wait()
  claim same_work(change.facts, change.relisted) and same_fault(change.facts, change.relisted)
}

// Here there's more in one dispute than in the other, so it has to be shown that none of it is
// needed.
pub proof fn addition_keeps_work(added: Addition) {
  require is_sound(added.facts), is_sound(added.extended), added.is_unneeded()
  claim same_work(added.facts, added.extended) and same_fault(added.facts, added.extended)

  prove every id in added.ids { not is_needed(added.extended, id) } by {
    prove every milestone in added.extended.milestones {
      every links: scenario.Links {
        not awaits_within(added.extended.tasks, milestone.tasks, id, links.count)
      }
    } by {
      no_link_leads_to_added(added, milestone.tasks, links.count)
    }
  }
}

proof fn no_link_leads_to_added(added: Addition, ids: [Text], links: Int) {
  require added.is_unneeded(), added.has_none_of(ids)
  claim every id in added.ids { not awaits_within(added.extended.tasks, ids, id, links) }
  decreases max(links, 0)

  if links > 0 { no_link_leads_to_added(added, ids, links - 1) }
}

// This and reassignment keep the work, but not who answers for it.
pub proof fn notices_keep_work(a: Dispute, b: Dispute) {
  require is_sound(a), is_sound(b), changes.differ_only_in_notices(a, b)
  claim same_work(a, b)
}

pub proof fn reassignment_keeps_work(a: Dispute, b: Dispute) {
  require is_sound(a), is_sound(b), a == Dispute { ..b, reassigned: a.reassigned }
  claim same_work(a, b)
}
