// Merging a new task with the server's copy, on generated queues.
import ./model { Step }
import ./rounds { check_dropping, check_retrying, meddle, queue_steps }

// The user and others change the list while a parked task and the server's copy are both in it.
fn check_merge(ours: [Step], theirs: [Step], later: [Step]) {
  var (box, server) = model.synced(model.five_tasks[..2])
  parked = box.add("parked:a", :under(:real(1)))
  attempt = Attempt { call: :create(parked, box.added[parked]), key: "key" }
  expect server.create("copy:a", 1)
  made = Id.real(server.last_id)
  box.set_unanswered(attempt)
  box.reject_unanswered("no")
  box.refresh(server.fetch())
  box.retry(parked)

  queue_steps(edit box, ours, author: "0")
  shown = box.shown()
  var agreed = Set.of(box.known.keys().filter(id => not shown.has(id)))
  meddle(edit server, theirs)
  fetched = server.fetch()
  box.refresh(fetched)
  was_shown = box.shown()
  if not was_shown.has(parked) { return }

  // These come while the repeated call is unanswered.
  queue_steps(edit box, later, author: "1")
  wanted = box.shown()
  agreed.extend(was_shown.keys())
  agreed.retain(id => not wanted.has(id) and not (id == made and wanted.has(parked)))

  box.adopt(attempt, made, title: none, fetched)
  expect box.is_sound()
  draft = box.draft()
  expect wanted.all((id, _) => draft.has(box.current_id(id)))
  expect not (draft.has(parked) and draft.has(made))

  model.drain(edit box, edit server, is_strict: false)
  left = server.fetch()
  expect box.known == left and fetched.all((id, _) => left.has(id) or agreed.has(id))
  check_retrying(box, server)
  check_dropping(box, server)
}

test "a task and its copy become one, and no other task is lost" (
  ours: List<Step>,
  theirs: List<Step>,
  later: List<Step>,
) {
  check_merge(ours.first_items(6), theirs.first_items(4), later.first_items(2))
}

test "a task and its copy become one after any two steps of ours, around someone's addition" {
  set_time_limit(120s)
  theirs = Step.add(:a, each(0, 1, 2))
  steps = model.reshaping_steps(4)
  for first in steps {
    for second in steps {
      check_merge([first, second], [theirs], [])
      check_merge([first], [theirs], [second])
    }
  }
}
