// Which calls a plan makes, on generated queues.
import ./holdups
import ./model { Model, Pick, Step }
import ./rounds {
  Clearout, Round, after_two_moves_and_a_delete, check_retrying, each_obstacle, play, seven_tasks,
}

// Queues the steps, sends the plan, and compares the server with one that got every change.
fn check_plan(take box: Outbox, take server: Model, steps: [Step]) {
  before = copy server
  var list = copy server
  _ = model.take_steps(edit box, edit list, steps)

  calls = make(box).calls
  for call in calls {
    model.deliver(edit box, edit server, call)
    expect box.is_sound() and model.lines(box.shown()) == list.lines()
  }

  box.discard_needless_edits()
  expect server.lines() == list.lines() and box.is_empty()
  expect calls.size == model.fewest_calls(before, list)
}

test "the plan gives the same list as every change, in the fewest calls" (
  earlier: List<Step>,
  steps: List<Step>,
) {
  (box, server) = model.synced(model.five_tasks + earlier)
  check_plan(box, server, steps)
}

test "the plan gives the same list in the fewest calls after any three steps that reshape it" {
  (box, server) = model.synced(model.five_tasks[..3])
  steps = model.reshaping_steps(4)
  for first in steps {
    for second in steps {
      for third in steps { check_plan(box, server, [first, second, third]) }
    }
  }
}

fn calls_for(steps: [Step]) -> List<Call> {
  var (box, list) = model.synced(model.five_tasks)
  _ = model.take_steps(edit box, edit list, steps)
  make(box).calls
}

test "changes that cancel out need no calls" {
  expect calls_for([:add(:a, 0), :add(:a, 5), :rename(5, :b), :delete(5)]).is_empty()
  expect calls_for([:mark(0, true), :mark(0, false), :move(1, 3), :move(1, 0)]).is_empty()
}

test "one delete stands for all that was done under it" {
  expect calls_for([:rename(1, :b), :add(:a, 1), :delete(2), :delete(0)]) == [Call.delete(:real(1))]
}

test "a task is moved out before its old parent is deleted" {
  expect calls_for([:move(4, none), :delete(3)]) is [:update(:real(5), _), :delete(:real(4))]
}

test "a parent and its child can change places" {
  expect calls_for([:move(4, none), :move(3, 4)]) is [:update(:real(5), _), :update(:real(4), _)]
}

// ## The subtasks of a parked delete

// Which tasks were only deleted along with others.
data Followers {
  shown: Tree = Map(),
  // for each task that a delete took, those above it that went too
  along: Map<Id, Set<Id>> = Map(),
  bereft: Set<Id> = Set(),  // the tasks that have lost such a subtask in this sync
}

fn Followers.note_step(edit self, box: Outbox) {
  was_shown = replace(edit @shown, box.shown())
  taken = Set.of(was_shown.keys().filter(id => not @shown.has(id)))
  for id in taken {
    @along[id] = tree.ancestors(was_shown, [id]).intersection(taken)
  }
}

fn Followers.note_delete(edit self, box: Outbox, id: Id) {
  holders = @along.get(id) else return
  shown = box.shown()
  for holder in tree.ancestors(box.draft(), [id]).intersection(holders) {
    // If the server has it inside another that's to go, that one's delete stands for its own.
    has_own_call =
      box.known.has(holder) and tree.ancestors(box.known, [holder]).all(other => shown.has(other))
    if has_own_call or box.is_rejected(holder, :deletion) { @bereft.add(holder) }
  }
}

// A retry agrees to lose a task and its subtasks, whatever becomes of those above it.
fn Followers.note_retry(edit self, box: Outbox, id: Id) {
  above = tree.ancestors(box.draft(), [id])
  for other in tree.families(box.draft(), Set.of([id]))[id] {
    if edit @along.get(other) is some(holders) { holders.remove_all(above) }
  }
}

// No sync leaves a task's delete parked, having deleted a subtask that was only going with it.
fn check_subtasks(take box: Outbox, take server: Model, rounds: [Round]) {
  var followers = Followers {}
  last_sync = Round { pinned: rounds.last()?.pinned }
  play(edit box, edit server, rounds + [last_sync], (stage, current, _) => match stage {
    :starting => followers.shown = current.shown()
    :stepped => followers.note_step(current)
    :sending(:delete(id)) => followers.note_delete(current, id)
    :synced => {
      bereft = replace(edit followers.bereft, Set())
      parked = holdups.parked(make(current))
      expect not parked.any(held => held.change is :delete(id) and bereft.has(id))
    }
    :retrying(id) if current.is_rejected(id, :deletion) => followers.note_retry(current, id)
    else => {}
  })

  check_retrying(box, server)
}

test "no subtask gets a delete of its own while the one that it goes with is parked" (
  locked: Pick,
  clearouts: [Clearout; 2],
) {
  var (box, server) = model.synced(seven_tasks)
  server.locked = ["n{locked}"]
  check_subtasks(box, server, clearouts.map(clearout => clearout.round()))
}

test "no subtask goes ahead of a parked delete after any two moves, whatever parks it" {
  set_time_limit(120s)
  after_two_moves_and_a_delete(each_obstacle(), (box, server, round) => {
    check_subtasks(box, server, [round])
  })
}
