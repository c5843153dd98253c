// Changes that are made while a call is unanswered, on generated queues.
import ./model { Pick, Step }

test "changes that are made while a call is unanswered land after it" (
  before: List<Step>,
  answered: Pick,
  meanwhile: List<Step>,
) {
  var (box, server) = model.synced(model.five_tasks)
  var list = copy server
  _ = model.take_steps(edit box, edit list, before)

  calls = plan.make(box).calls
  if calls.is_empty() { return }
  cut = answered % calls.size
  for call in calls[..cut] { model.deliver(edit box, edit server, call) }

  unanswered = box.with_real_ids(calls[cut])

  // Siblings are shown by their real ids, which the calls so far gave out from the top down. So
  // once they're moved together, their order may differ from the model's.
  for step in meanwhile {
    change = list.aim(step) else continue
    expect model.queue(edit box, change) == list.apply(change)
    expect model.facts(box.shown()) == model.facts(list.fetch())
  }

  model.deliver(edit box, edit server, unanswered)
  expect box.is_sound() and model.facts(box.shown()) == model.facts(list.fetch())

  box.refresh(server.fetch())
  model.drain(edit box, edit server, is_strict: false)
  expect box.is_empty() and model.facts(server.fetch()) == model.facts(list.fetch())
}
