// What a restore brings back, on generated queues.
import ./model { Model, Pick, Step }
import ./rounds { Round, play, queue_steps, with_each_call_unanswered }

test "a restore gives the list and the calls that leaving out the delete would" (
  before: List<Step>,
  deleted: Pick,
  after: List<Step>,
) {
  var (box, server) = model.synced(model.five_tasks)
  var list = copy server
  _ = model.take_steps(edit box, edit list, before.first_items(8))
  some(:delete(name)) = list.aim(:delete(deleted)) else return
  id = model.id_in(box.shown(), name)

  var undeleted = copy list
  _ = model.take_steps(edit box, edit list, [:delete(deleted)])
  if id is :temporary(_) {
    expect box.restore(id) fails :nothing_to_restore(_)
    return
  }

  for change in model.take_steps(edit box, edit list, after.first_items(8)) {
    expect undeleted.apply(change)
  }

  if undeleted.item_named(name) is none { return }  // A later delete would have taken it.

  expect box.restore(id) == id and model.lines(box.shown()) == undeleted.lines()
  expect plan.make(box).calls.size == model.fewest_calls(server, undeleted)
  model.drain(edit box, edit server, is_strict: false)
  expect box.is_empty() and server.lines() == undeleted.lines()
}

// ## Among rejections and conflicts

// Returns the calls that a sync makes, and what it leaves parked.
fn sync_of(take box: Outbox, take server: Model) -> (List<Call>, List<holdups.Parked>) {
  var calls = List<Call>()
  box.refresh(server.fetch())
  model.drain_watched(edit box, edit server, is_strict: true, (_, _, call) => calls.push(call))
  (calls, holdups.parked(plan.make(box)))
}

// Tries a restore of each task. One that's shown is deleted first.
fn check_each_restore(box: Outbox, server: Model) {
  shown = box.shown()
  expected = sync_of(box, server)
  for id in box.draft().keys() {
    var tried = copy box
    if shown.has(id) and box.known.has(id) {
      tried.delete(id)
      expect tried.restore(id) == id and tried.shown() == shown
      expect holdups.parked(plan.make(tried)) == holdups.parked(plan.make(box))
        and sync_of(tried, server) == expected
      continue
    }

    _ = tried.restore(id) catch _ {
      expect tried == box
      continue
    }

    restored = tried.shown()
    expect tried.is_sound() and restored.has(id)
    expect shown.all((other, item) => restored.get(other) == item)

    var later = copy server
    tried.refresh(later.fetch())
    model.drain(edit tried, edit later)
    expect restored.all((other, _) => later.fetch().has(other) or not server.fetch().has(other))
  }
}

fn check_restores(take box: Outbox, take server: Model, rounds: [Round]) {
  play(edit box, edit server, rounds, (stage, current, list) => {
    if stage is :changed | :finished { check_each_restore(current, list) }
  })
}

test "a restore takes nothing out of the list, and leaves no trace of a delete just made" (
  rounds: [Round; 4],
) {
  set_time_limit(120s)
  (box, server) = model.synced(model.five_tasks)
  check_restores(box, server, rounds.map(round => Round {
    ..round,
    ours: round.ours.first_items(4),
    theirs: round.theirs.first_items(2),
  }))
}

test "a restore loses nothing after any step and a delete of ours, and any step of theirs" {
  set_time_limit(120s)
  (box, server) = model.synced([:add(:a, none), :add(:a, 0), :add(:a, none), :add(:a, none)])
  deleted: Pick = each(0, 1, 2)
  retried = each<Pick?>(none, 0)
  steps = model.reshaping_steps(4) + [Step.rename(1, :b)]
  for ours in steps {
    for theirs in steps {
      round = Round { ours: [ours, :delete(deleted)], theirs: [theirs], is_pull: true, retried }
      check_restores(box, server, [round])
    }
  }
}

// ## While a call is unanswered

// Returns the outbox after a pull that finds the server to have accepted the unanswered call.
fn settled(take box: Outbox, take server: Model) -> Outbox {
  attempt = copy box.unanswered else panic("no call is unanswered")
  model.deliver(edit box, edit server, attempt.call)
  box.refresh(server.fetch())
  box
}

// While each call is unanswered, deletes each task that the server may have, pulls and restores it,
// and compares that with only pulling.
fn check_restores_around_calls(take box: Outbox, server: Model, steps: [Step], meanwhile: [Step]) {
  queue_steps(edit box, steps, author: "0")
  with_each_call_unanswered(box, server, (take interrupted, server_then, call) => {
    queue_steps(edit interrupted, meanwhile, author: "1")
    expected = settled(interrupted, server_then)
    for id in interrupted.shown()
        .keys()
        .filter(shown => shown is :real(_) or shown == call.task()) {
      var tried = copy interrupted
      tried.delete(id)
      expect tried.is_sound()

      var restored = settled(tried, server_then)
      _ = restored.restore(id)
      expect restored.shown() == expected.shown()
        and plan.make(restored).calls == plan.make(expected).calls
    }
  })
}

test "a restored task has all that was queued for it, whichever call was unanswered" (
  steps: [Step; 6],
  meanwhile: [Step; 4],
) {
  (box, server) = model.synced(model.five_tasks[..3])
  check_restores_around_calls(box, server, steps, meanwhile)
}

test "a restored task loses nothing with a new task and any step on either side of the call" {
  set_time_limit(120s)
  (box, server) = model.synced(model.five_tasks[..2])
  steps = model.reshaping_steps(4) + [Step.rename(2, :b), :mark(2, true)]
  for before in steps {
    for after in steps {
      check_restores_around_calls(box, server, [:add(:a, none), before], [after])
    }
  }
}
