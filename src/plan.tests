import ./holdups { Parked }
import ./model { Model, Pick, Step }
import ./rounds {
  Clearout, Round, after_two_moves_and_a_delete, check_dropping, check_retrying, each_obstacle,
  meddle, play, queue_steps, seven_tasks, with_each_call_unanswered,
}

// Queues the steps, sends the plan, and compares the server with one that got every change.
fn check_plan(take box: Outbox, take server: Model, steps: [Step]) {
  before = copy server
  var list = copy server
  _ = model.take_steps(edit box, edit list, steps)

  calls = make(box).calls
  for call in calls {
    model.deliver(edit box, edit server, call)
    expect box.is_sound() and model.lines(box.shown()) == list.lines()
  }

  box.discard_needless_edits()
  expect server.lines() == list.lines() and box.is_empty()
  expect calls.size == model.fewest_calls(before, list)
}

test "the plan gives the same list as every change, in the fewest calls" (
  earlier: List<Step>,
  steps: List<Step>,
) {
  (box, server) = model.synced(model.five_tasks + earlier)
  check_plan(box, server, steps)
}

test "the plan gives the same list in the fewest calls after any three steps that reshape it" {
  (box, server) = model.synced(model.five_tasks[..3])
  steps = model.reshaping_steps(4)
  for first in steps {
    for second in steps {
      for third in steps { check_plan(box, server, [first, second, third]) }
    }
  }
}

fn calls_for(steps: [Step]) -> List<Call> {
  var (box, list) = model.synced(model.five_tasks)
  _ = model.take_steps(edit box, edit list, steps)
  make(box).calls
}

test "changes that cancel out need no calls" {
  expect calls_for([:add(:a, 0), :add(:a, 5), :rename(5, :b), :delete(5)]).is_empty()
  expect calls_for([:mark(0, true), :mark(0, false), :move(1, 3), :move(1, 0)]).is_empty()
}

test "one delete stands for all that was done under it" {
  expect calls_for([:rename(1, :b), :add(:a, 1), :delete(2), :delete(0)]) == [Call.delete(:real(1))]
}

test "a task is moved out before its old parent is deleted" {
  expect calls_for([:move(4, none), :delete(3)]) is [:update(:real(5), _), :delete(:real(4))]
}

test "a parent and its child can change places" {
  expect calls_for([:move(4, none), :move(3, 4)]) is [:update(:real(5), _), :update(:real(4), _)]
}

test "changes that are made while a call is unanswered land after it" (
  before: List<Step>,
  answered: Pick,
  meanwhile: List<Step>,
) {
  var (box, server) = model.synced(model.five_tasks)
  var list = copy server
  _ = model.take_steps(edit box, edit list, before)

  calls = make(box).calls
  if calls.is_empty() { return }
  cut = answered % calls.size
  for call in calls[..cut] { model.deliver(edit box, edit server, call) }

  unanswered = box.with_real_ids(calls[cut])

  // Siblings are shown by their real ids, which the calls so far gave out from the top down. So
  // once they're moved together, their order may differ from the model's.
  for step in meanwhile {
    change = list.aim(step) else continue
    expect model.queue(edit box, change) == list.apply(change)
    expect model.facts(box.shown()) == model.facts(list.fetch())
  }

  model.deliver(edit box, edit server, unanswered)
  expect box.is_sound() and model.facts(box.shown()) == model.facts(list.fetch())

  box.refresh(server.fetch())
  model.drain(edit box, edit server, is_strict: false)
  expect box.is_empty() and model.facts(server.fetch()) == model.facts(list.fetch())
}

// Drops each call of a plan in turn, as if it had got no answer.
fn check_giving_up(take box: Outbox, server: Model, steps: [Step], meanwhile: [Step]) {
  var list = copy server
  _ = model.take_steps(edit box, edit list, steps)
  with_each_call_unanswered(box, server, (take interrupted, _, call) => {
    var later = copy list
    for step in meanwhile {
      change = later.aim(step) else continue
      expect model.queue(edit interrupted, change) == later.apply(change)
    }

    // A new task that the user has deleted goes unreported, with the new tasks that it took.
    var before = copy interrupted
    before.clear_unanswered()

    dropped = interrupted.drop(call.task())
    expect interrupted.is_sound() and not make(interrupted).calls.has(call)
    for id, new in before.added {
      expect interrupted.added.has(id) or dropped.has(:create(id, new))
    }
  })
}

test "an unanswered call that's dropped isn't made again, and each task that goes is reported" (
  steps: List<Step>,
  meanwhile: List<Step>,
) {
  (box, server) = model.synced(model.five_tasks)
  check_giving_up(box, server, steps, meanwhile)
}

test "a dropped unanswered call isn't made again after any three steps that reshape a list" {
  set_time_limit(120s)
  (box, server) = model.synced(model.five_tasks[..3])
  steps = model.reshaping_steps(4)
  for first in steps {
    for second in steps {
      for third in steps { check_giving_up(box, server, [first, second, third], []) }
    }
  }
}

// ## Other people's changes

// Which tasks were only deleted along with others.
data Followers {
  shown: Tree = Map(),
  // for each task that a delete took, those above it that went too
  along: Map<Id, Set<Id>> = Map(),
  bereft: Set<Id> = Set(),  // the tasks that have lost such a subtask in this sync
}

fn Followers.note_step(edit self, box: Outbox) {
  was_shown = replace(edit @shown, box.shown())
  taken = Set.of(was_shown.keys().filter(id => not @shown.has(id)))
  for id in taken {
    @along[id] = tree.ancestors(was_shown, [id]).intersection(taken)
  }
}

fn Followers.note_delete(edit self, box: Outbox, id: Id) {
  holders = @along.get(id) else return
  shown = box.shown()
  for holder in tree.ancestors(box.draft(), [id]).intersection(holders) {
    // If the server has it inside another that's to go, that one's delete stands for its own.
    has_own_call =
      box.known.has(holder) and tree.ancestors(box.known, [holder]).all(other => shown.has(other))
    if has_own_call or box.is_rejected(holder, :deletion) { @bereft.add(holder) }
  }
}

// A retry agrees to lose a task and its subtasks, whatever becomes of those above it.
fn Followers.note_retry(edit self, box: Outbox, id: Id) {
  above = tree.ancestors(box.draft(), [id])
  for other in tree.families(box.draft(), Set.of([id]))[id] {
    if edit @along.get(other) is some(holders) { holders.remove_all(above) }
  }
}

// No sync leaves a task's delete parked, having deleted a subtask that was only going with it.
fn check_subtasks(take box: Outbox, take server: Model, rounds: [Round]) {
  var followers = Followers {}
  last_sync = Round { pinned: rounds.last()?.pinned }
  play(edit box, edit server, rounds + [last_sync], (stage, current, _) => match stage {
    :starting => followers.shown = current.shown()
    :stepped => followers.note_step(current)
    :sending(:delete(id)) => followers.note_delete(current, id)
    :synced => {
      bereft = replace(edit followers.bereft, Set())
      parked = holdups.parked(make(current))
      expect not parked.any(held => held.change is :delete(id) and bereft.has(id))
    }
    :retrying(id) if current.is_rejected(id, :deletion) => followers.note_retry(current, id)
    else => {}
  })

  check_retrying(box, server)
}

test "no subtask gets a delete of its own while the one that it goes with is parked" (
  locked: Pick,
  clearouts: [Clearout; 2],
) {
  var (box, server) = model.synced(seven_tasks)
  server.locked = ["n{locked}"]
  check_subtasks(box, server, clearouts.map(clearout => clearout.round()))
}

test "no subtask goes ahead of a parked delete after any two moves, whatever parks it" {
  set_time_limit(120s)
  after_two_moves_and_a_delete(each_obstacle(), (box, server, round) => {
    check_subtasks(box, server, [round])
  })
}

// Whether two calls set the same field of one task, or both add it or delete it.
fn overlap(one: Call, other: Call) -> Bool {
  one.task() == other.task()
    and outbox.parts_of(one).any(piece => outbox.parts_of(other).has(piece))
}

// Tries a drop of each task that has a parked change.
fn check_each_drop(box: Outbox) {
  for id in Set.of(holdups.parked(make(box)).map(held => held.change.task())) {
    var after = copy box
    dropped = after.drop(id)
    planned = make(after)
    left = planned.calls + holdups.parked(planned).map(held => held.change)
    expect after.is_sound() and not dropped.is_empty()
    expect not left.any(call => dropped.any(change => overlap(call, change)))

    // Nothing else is parked or released, except for a delete that holds other tasks than it did.
    held = tree.families(box.draft(), box.deleted)
    holds = tree.families(after.draft(), after.deleted)
    for other in after.draft().keys() {
      for piece in outbox.Part.all {
        if dropped.any(change => change.task() == other and outbox.parts_of(change).has(piece)) {
          continue
        }

        if piece is :deletion and holds.get(other) != held.get(other) { continue }

        expect after.rejections.get((other, piece)) == box.rejections.get((other, piece))
        if piece is :deletion {
          expect after.disputes().get(other) == box.disputes().get(other)
        }
      }
    }
  }
}

fn check_drops(take box: Outbox, take server: Model, rounds: [Round]) {
  play(edit box, edit server, rounds, (stage, current, _) => {
    if stage is :fetched | :finished { check_each_drop(current) }
  })
}

test "what a drop names is neither sent nor parked afterwards, and the rest is as it was" (
  locked: Pick,
  clearouts: [Clearout; 3],
) {
  var (box, server) = model.synced(seven_tasks)
  server.locked = ["n{locked}"]
  check_drops(box, server, clearouts.map(clearout => clearout.round()))
}

test "a drop takes just what it names after any two moves and a delete, whatever parks them" {
  set_time_limit(120s)
  after_two_moves_and_a_delete(each_obstacle(), (box, server, round) => {
    check_drops(box, server, [round])
  })
}

test "a drop takes just what it names after two deletes, any step of theirs and any retry" {
  set_time_limit(120s)
  (box, server) = model.synced(model.five_tasks)
  ours: List<Step> = [:rename(4, :bad), :delete(each(0, 1, 2)), :delete(each(0, 1))]
  retried: Pick = each(0, 1, 2)
  for theirs in model.reshaping_steps(5) + [Step.rename(1, :b), :rename(2, :b)] {
    check_drops(box, server, [Round { ours, theirs: [theirs], retried }])
  }
}

// The user and others change the list while a parked task and the server's copy are both in it.
fn check_merge(ours: [Step], theirs: [Step], later: [Step]) {
  var (box, server) = model.synced(model.five_tasks[..2])
  parked = box.add("parked:a", :under(:real(1)))
  attempt = task.Attempt { call: :create(parked, box.added[parked]), key: "key" }
  expect server.create("copy:a", 1)
  made = Id.real(server.last_id)
  box.set_unanswered(attempt)
  box.reject_unanswered("no")
  box.refresh(server.fetch())
  box.retry(parked)

  queue_steps(edit box, ours, author: "0")
  shown = box.shown()
  var agreed = Set.of(box.known.keys().filter(id => not shown.has(id)))
  meddle(edit server, theirs)
  fetched = server.fetch()
  box.refresh(fetched)
  was_shown = box.shown()
  if not was_shown.has(parked) { return }

  // These come while the repeated call is unanswered.
  queue_steps(edit box, later, author: "1")
  wanted = box.shown()
  agreed.extend(was_shown.keys())
  agreed.retain(id => not wanted.has(id) and not (id == made and wanted.has(parked)))

  box.adopt(attempt, made, title: none, fetched)
  expect box.is_sound()
  draft = box.draft()
  expect wanted.all((id, _) => draft.has(box.current_id(id)))
  expect not (draft.has(parked) and draft.has(made))

  model.drain(edit box, edit server, is_strict: false)
  left = server.fetch()
  expect box.known == left and fetched.all((id, _) => left.has(id) or agreed.has(id))
  check_retrying(box, server)
  check_dropping(box, server)
}

test "a task and its copy become one, and no other task is lost" (
  ours: List<Step>,
  theirs: List<Step>,
  later: List<Step>,
) {
  check_merge(ours.first_items(6), theirs.first_items(4), later.first_items(2))
}

test "a task and its copy become one after any two steps of ours, around someone's addition" {
  set_time_limit(120s)
  theirs = Step.add(:a, each(0, 1, 2))
  steps = model.reshaping_steps(4)
  for first in steps {
    for second in steps {
      check_merge([first, second], [theirs], [])
      check_merge([first], [theirs], [second])
    }
  }
}

// ## Restoring

test "a restore gives the list and the calls that leaving out the delete would" (
  before: List<Step>,
  deleted: Pick,
  after: List<Step>,
) {
  var (box, server) = model.synced(model.five_tasks)
  var list = copy server
  _ = model.take_steps(edit box, edit list, before.first_items(8))
  some(:delete(name)) = list.aim(:delete(deleted)) else return
  id = model.id_in(box.shown(), name)

  var undeleted = copy list
  _ = model.take_steps(edit box, edit list, [:delete(deleted)])
  if id is :temporary(_) {
    expect box.restore(id) fails :nothing_to_restore(_)
    return
  }

  for change in model.take_steps(edit box, edit list, after.first_items(8)) {
    expect undeleted.apply(change)
  }

  if undeleted.item_named(name) is none { return }  // A later delete would have taken it.

  expect box.restore(id) == id and model.lines(box.shown()) == undeleted.lines()
  expect make(box).calls.size == model.fewest_calls(server, undeleted)
  model.drain(edit box, edit server, is_strict: false)
  expect box.is_empty() and server.lines() == undeleted.lines()
}

// Returns the calls that a sync makes, and what it leaves parked.
fn sync_of(take box: Outbox, take server: Model) -> (List<Call>, List<Parked>) {
  var calls = List<Call>()
  box.refresh(server.fetch())
  model.drain_watched(edit box, edit server, is_strict: true, (_, _, call) => calls.push(call))
  (calls, holdups.parked(make(box)))
}

// Tries a restore of each task. One that's shown is deleted first.
fn check_each_restore(box: Outbox, server: Model) {
  shown = box.shown()
  expected = sync_of(box, server)
  for id in box.draft().keys() {
    var tried = copy box
    if shown.has(id) and box.known.has(id) {
      tried.delete(id)
      expect tried.restore(id) == id and tried.shown() == shown
      expect holdups.parked(make(tried)) == holdups.parked(make(box))
        and sync_of(tried, server) == expected
      continue
    }

    _ = tried.restore(id) catch _ {
      expect tried == box
      continue
    }

    restored = tried.shown()
    expect tried.is_sound() and restored.has(id)
    expect shown.all((other, item) => restored.get(other) == item)

    var later = copy server
    tried.refresh(later.fetch())
    model.drain(edit tried, edit later)
    expect restored.all((other, _) => later.fetch().has(other) or not server.fetch().has(other))
  }
}

fn check_restores(take box: Outbox, take server: Model, rounds: [Round]) {
  play(edit box, edit server, rounds, (stage, current, list) => {
    if stage is :changed | :finished { check_each_restore(current, list) }
  })
}

test "a restore takes nothing out of the list, and leaves no trace of a delete just made" (
  rounds: [Round; 4],
) {
  set_time_limit(120s)
  (box, server) = model.synced(model.five_tasks)
  check_restores(box, server, rounds.map(round => Round {
    ..round,
    ours: round.ours.first_items(4),
    theirs: round.theirs.first_items(2),
  }))
}

test "a restore loses nothing after any step and a delete of ours, and any step of theirs" {
  set_time_limit(120s)
  (box, server) = model.synced([:add(:a, none), :add(:a, 0), :add(:a, none), :add(:a, none)])
  deleted: Pick = each(0, 1, 2)
  retried = each<Pick?>(none, 0)
  steps = model.reshaping_steps(4) + [Step.rename(1, :b)]
  for ours in steps {
    for theirs in steps {
      round = Round { ours: [ours, :delete(deleted)], theirs: [theirs], is_pull: true, retried }
      check_restores(box, server, [round])
    }
  }
}

// Returns the outbox after a pull that finds the server to have accepted the unanswered call.
fn settled(take box: Outbox, take server: Model) -> Outbox {
  attempt = copy box.unanswered else panic("no call is unanswered")
  model.deliver(edit box, edit server, attempt.call)
  box.refresh(server.fetch())
  box
}

// While each call is unanswered, deletes each task that the server may have, pulls and restores it,
// and compares that with only pulling.
fn check_restores_around_calls(take box: Outbox, server: Model, steps: [Step], meanwhile: [Step]) {
  queue_steps(edit box, steps, author: "0")
  with_each_call_unanswered(box, server, (take interrupted, server_then, call) => {
    queue_steps(edit interrupted, meanwhile, author: "1")
    expected = settled(interrupted, server_then)
    for id in interrupted.shown()
        .keys()
        .filter(shown => shown is :real(_) or shown == call.task()) {
      var tried = copy interrupted
      tried.delete(id)
      expect tried.is_sound()

      var restored = settled(tried, server_then)
      _ = restored.restore(id)
      expect restored.shown() == expected.shown() and make(restored).calls == make(expected).calls
    }
  })
}

test "a restored task has all that was queued for it, whichever call was unanswered" (
  steps: [Step; 6],
  meanwhile: [Step; 4],
) {
  (box, server) = model.synced(model.five_tasks[..3])
  check_restores_around_calls(box, server, steps, meanwhile)
}

test "a restored task loses nothing with a new task and any step on either side of the call" {
  set_time_limit(120s)
  (box, server) = model.synced(model.five_tasks[..2])
  steps = model.reshaping_steps(4) + [Step.rename(2, :b), :mark(2, true)]
  for before in steps {
    for after in steps {
      check_restores_around_calls(box, server, [:add(:a, none), before], [after])
    }
  }
}
