// Compares the library with a slow model, which lives through the whole job a day at a time for
// each question that it asks. It shares no code with the library.
import ./charges
import ./dispute { Delay, Dispute, Milestone, Task }
import ./relief { Cause, Tally }
import ./samples { horizon, random_dispute }

fn is_track_free(facts: Dispute, task: Task, day: Int) -> Bool {
  track = task.track else return true
  facts.closures.any(
    closure => closure.track == track
      and closure.from.day_number() <= day <= closure.to.day_number()
  )
}

// The milestone's finish, with only those days of each delay that `is_inserted` accepts.
fn finish_with(facts: Dispute, milestone: Milestone, is_inserted: fn(Delay, Int) -> Bool) -> Int {
  var worked = Map<Text, Int>(), done = Set<Text>()
  for day in 0..horizon {
    ready = facts.tasks.filter(task => not done.has(task.id) and task.after.all(id => done.has(id)))
    for task in ready {
      is_stopped = facts.delays.any(delay => {
        delay.tasks.has(task.id)
          and delay.from.day_number() <= day <= delay.to.day_number()
          and is_inserted(delay, day)
      })

      is_too_soon = task.not_before is some(date) and day < date.day_number()
      edit days = worked.get_or_insert(task.id, 0)
      if not is_stopped and not is_too_soon and is_track_free(facts, task, day) {
        days += 1
      } else if task.unbroken {
        days = 0
      }

      if days == task.days { done.add(task.id) }
    }

    if milestone.tasks.all(id => done.has(id)) { return day }
  }

  panic("a random dispute ends within the horizon")
}

fn accepted_cause(facts: Dispute, delay: Delay) -> Cause {
  if facts.reassigned.has(delay.id) { :client } else { delay.cause }
}

// Returns the delayed finish, and who is to blame for each day that it moved past the due date.
fn blame(facts: Dispute, milestone: Milestone) -> (Int, Tally) {
  var finish = finish_with(facts, milestone, (_, _) => false), days = Tally {}
  for today in 0..=(milestone.completed?.day_number() else horizon) {
    if facts.delays.all(delay => delay.to.day_number() < today) { break }
    moved = finish_with(facts, milestone, (_, day) => day <= today)
    if moved == finish { continue }
    [by_client, by_contractor] = [Cause.client, Cause.contractor].map(side => {
      finish_with(facts, milestone, (delay, day) => {
        day < today or (day == today and accepted_cause(facts, delay) == side)
      })
    }) else panic("there are two sides")

    for lost in max(finish, milestone.due.day_number()) + 1..=moved {
      match (by_client >= lost, by_contractor >= lost) {
        (true, true) => days.both += 1
        (true, false) => days.client += 1
        (false, true) => days.contractor += 1
        (false, false) => days.neither += 1
      }
    }

    finish = moved
  }

  (finish, days)
}

test "the dates and the money match a day-by-day model" (seed: u64) {
  facts = random_dispute(seed)
  assessed = charges.assess(facts)
  for index, milestone in facts.milestones {
    found = assessed.milestones[index]
    (finish, days) = blame(facts, milestone)
    expect found.planned_finish.day_number() == finish_with(facts, milestone, (_, _) => false)
    expect found.delayed_finish.day_number() == finish
    expect found.after.days_by_fault == days

    (time_percent, cost_percent): (Int, Int) = match facts.shared_fault {
      :no_relief => (0, 0)
      :time_only => (100, 0)
      :time_and_costs => (100, 100)
      :client_percent(percent) => (percent, percent)
    }

    overrun = max((milestone.completed?.day_number() else finish) - milestone.due.day_number(), 0)
    extension = days.client + days.neither + days.both * time_percent / 100
    charge = milestone.daily_charge * max(overrun - extension, 0)
    costs = milestone.daily_site_cost * min(days.client + days.both * cost_percent / 100, overrun)
    expect found.after.revised_due == milestone.due.plus_days(extension)
    expect found.after.refund == max(milestone.deducted - charge, 0)
    expect found.after.site_costs_owed == max(costs - milestone.site_costs_paid, 0)
  }
}
