// Why a milestone whose tasks all have real finishes ends on the latest.
import ../../dispute { Task }
import ../../spec/progress { first_day }
import ../../spec/rules
import ../../spec/scenario { Scenario }
import ./case { Case }
import ./link_lemmas

proof fn never_ends_early(lived: Scenario, task: Task, day: Int) {
  require task.finished is some(date) and day <= min(date.day_number(), lived.today)
  claim lived.days_done(task, day) < task.days
  decreases max(day - first_day, 0)

  if day > first_day { never_ends_early(lived, task, day - 1) }
}

proof fn ends_on_its_finish(lived: Scenario, task: Task, finished: Int, day: Int) {
  require lived.facts.tasks.all_distinct(other => other.id), lived.facts.tasks.has(task)
  require task.finished is some(date) and date.day_number() == finished, finished <= lived.today
  claim lived.is_done(task.id, day) == (finished < day)

  if day <= finished { never_ends_early(lived, task, day) }
}

pub proof fn real_finishes_stand(now: Case) {
  require now.facts.tasks.all_distinct(task => task.id)
  require rules.is_traced(now.found, now.milestone, now.facts)
  require rules.is_completed_after_its_tasks(now.milestone, now.facts)
  claim rules.ends_on_real_finish(now.found, now.milestone, now.facts)

  link_lemmas.follows_links(now.facts.tasks, now.milestone.tasks)
  spec lived = scenario.as_delayed(now.facts, now.milestone)
  spec end = now.found.delayed_finish.day_number()
  prove lived.are_done(now.milestone.tasks, end + 1)
  if end > first_day {
    spec eve = end - 1
    prove not lived.are_done(now.milestone.tasks, eve + 1)
  }

  prove every task in now.facts.tasks {
    if now.milestone.tasks.has(task.id) and task.finished is some(date) {
      date.day_number() <= end and lived.is_done(task.id, end) == (date.day_number() < end)
    }
  } by {
    if task.finished is some(finished) {
      // All the tasks are done the morning after the delayed finish, and one isn't a day sooner.
      ends_on_its_finish(lived, task, finished.day_number(), end)
      ends_on_its_finish(lived, task, finished.day_number(), end + 1)
    }
  }
}
