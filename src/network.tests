import ./tests/helpers/answers { message }
import ./tests/helpers/samples { junction }

fn junction_with(mistake: fn(edit Dispute)) -> Dispute {
  var facts = junction()
  mistake(edit facts)
  facts
}

test "a task may be listed before those that it waits for" {
  var facts = junction()
  facts.tasks.reverse()
  for index, task in Network(facts).tasks { expect task.after.all(earlier => earlier < index) }
}

test "an id can't be used twice" {
  expect message(junction_with(facts => facts.tasks[1].id = "design"))
    == `task "design" is listed twice`
  expect message(junction_with(facts => facts.milestones[0].id = "handover"))
    == `milestone "handover" is listed twice`
  expect message(junction_with(facts => facts.delays[0].id = "no-access"))
    == `delay "no-access" is listed twice`
}

test "whatever is named has to be listed" {
  expect message(junction_with(facts => facts.tasks[0].after = ["x"]))
    == `task "design" names task "x", which isn't listed`
  expect message(junction_with(facts => facts.milestones[1].tasks = ["x"]))
    == `milestone "handover" names task "x", which isn't listed`
  expect message(junction_with(facts => facts.delays[1].tasks = ["x"]))
    == `delay "no-access" names task "x", which isn't listed`
  expect message(junction_with(facts => facts.tasks[0].track = "x"))
    == `task "design" needs track "x", which has no closures`
  expect message(junction_with(facts => facts.reassigned.push("x")))
    == `delay "x" is reassigned, but isn't listed`
}

test "tasks can't wait for each other" {
  expect message(junction_with(facts => facts.tasks[0].after = ["cabling"]))
    == "tasks wait for each other in a circle: design, cabling"
  expect message(junction_with(facts => facts.tasks[0].after = ["design"]))
    == "tasks wait for each other in a circle: design"
}
