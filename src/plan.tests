import ./model { Model, Step }

// Queues the steps, sends the plan, and compares the server with one that got every change.
fn check_plan(take box: Outbox, take server: Model, steps: [Step]) {
  before = copy server
  var list = copy server
  _ = model.take_steps(edit box, edit list, steps)

  calls = make(box).calls
  for call in calls {
    model.deliver(edit box, edit server, call)
    expect box.is_sound() and model.lines(box.shown()) == list.lines()
  }

  box.discard_needless_edits()
  expect server.lines() == list.lines() and box.is_empty()
  expect calls.size == fewest_calls(before, list)
}

// No plan can do without a call for each task that's new or different, or for each that's gone
// from a place that remains.
fn fewest_calls(before: Model, after: Model) -> Int {
  after.items.count(item => not before.items.has(item)) + before.items.count(item => {
    not after.has(item.id) and (item.parent.map(parent => after.has(parent)) else true)
  })
}

test "the plan gives the same list as every change, in the fewest calls" (
  earlier: List<Step>,
  steps: List<Step>,
) {
  (box, server) = model.synced(model.five_tasks + earlier)
  check_plan(box, server, steps)
}

test "so it does for every three steps that reshape a small list" {
  (box, server) = model.synced(model.five_tasks[..3])
  steps = model.reshaping_steps(4)
  for first in steps {
    for second in steps {
      for third in steps { check_plan(box, server, [first, second, third]) }
    }
  }
}

fn calls_for(steps: [Step]) -> List<Call> {
  var (box, list) = model.synced(model.five_tasks)
  _ = model.take_steps(edit box, edit list, steps)
  make(box).calls
}

test "changes that cancel out need no calls" {
  expect calls_for([:add(:a, 0), :add(:a, 5), :rename(5, :b), :delete(5)]).is_empty()
  expect calls_for([:mark(0, true), :mark(0, false), :move(1, 3), :move(1, 0)]).is_empty()
}

test "one delete stands for all that was done under it" {
  expect calls_for([:rename(1, :b), :add(:a, 1), :delete(2), :delete(0)]) == [Call.delete(:real(1))]
}

test "a task is moved out before its old parent is deleted" {
  expect calls_for([:move(4, none), :delete(3)]) is [:update(:real(5), _), :delete(:real(4))]
}

test "a parent and its child can change places" {
  expect calls_for([:move(4, none), :move(3, 4)]) is [:update(:real(5), _), :update(:real(4), _)]
}
