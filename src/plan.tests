import ./holdups { Parked }
import ./model { Item, Model, Pick, Step }
import ./rounds {
  Clearout, Round, after_two_moves_and_a_delete, check_dropping, check_retrying, each_obstacle,
  meddle, play, queue_steps, seven_tasks, with_each_call_unanswered,
}

// Queues the steps, sends the plan, and compares the server with one that got every change.
fn check_plan(take box: Outbox, take server: Model, steps: [Step]) {
  before = copy server
  var list = copy server
  _ = model.take_steps(edit box, edit list, steps)

  calls = make(box).calls
  for call in calls {
    model.deliver(edit box, edit server, call)
    expect box.is_sound() and model.lines(box.shown()) == list.lines()
  }

  box.discard_needless_edits()
  expect server.lines() == list.lines() and box.is_empty()
  expect calls.size == model.fewest_calls(before, list)
}

test "the plan gives the same list as every change, in the fewest calls" (
  earlier: List<Step>,
  steps: List<Step>,
) {
  (box, server) = model.synced(model.five_tasks + earlier)
  check_plan(box, server, steps)
}

test "the plan gives the same list in the fewest calls after any three steps that reshape it" {
  (box, server) = model.synced(model.five_tasks[..3])
  steps = model.reshaping_steps(4)
  for first in steps {
    for second in steps {
      for third in steps { check_plan(box, server, [first, second, third]) }
    }
  }
}

fn calls_for(steps: [Step]) -> List<Call> {
  var (box, list) = model.synced(model.five_tasks)
  _ = model.take_steps(edit box, edit list, steps)
  make(box).calls
}

test "changes that cancel out need no calls" {
  expect calls_for([:add(:a, 0), :add(:a, 5), :rename(5, :b), :delete(5)]).is_empty()
  expect calls_for([:mark(0, true), :mark(0, false), :move(1, 3), :move(1, 0)]).is_empty()
}

test "one delete stands for all that was done under it" {
  expect calls_for([:rename(1, :b), :add(:a, 1), :delete(2), :delete(0)]) == [Call.delete(:real(1))]
}

test "a task is moved out before its old parent is deleted" {
  expect calls_for([:move(4, none), :delete(3)]) is [:update(:real(5), _), :delete(:real(4))]
}

test "a parent and its child can change places" {
  expect calls_for([:move(4, none), :move(3, 4)]) is [:update(:real(5), _), :update(:real(4), _)]
}

test "changes that are made while a call is unanswered land after it" (
  before: List<Step>,
  answered: Pick,
  meanwhile: List<Step>,
) {
  var (box, server) = model.synced(model.five_tasks)
  var list = copy server
  _ = model.take_steps(edit box, edit list, before)

  calls = make(box).calls
  if calls.is_empty() { return }
  cut = answered % calls.size
  for call in calls[..cut] { model.deliver(edit box, edit server, call) }

  unanswered = box.with_real_ids(calls[cut])

  // Siblings are shown by their real ids, which the calls so far gave out from the top down. So
  // once they're moved together, their order may differ from the model's.
  for step in meanwhile {
    change = list.aim(step) else continue
    expect model.queue(edit box, change) == list.apply(change)
    expect model.facts(box.shown()) == model.facts(list.fetch())
  }

  model.deliver(edit box, edit server, unanswered)
  expect box.is_sound() and model.facts(box.shown()) == model.facts(list.fetch())

  box.refresh(server.fetch())
  model.drain(edit box, edit server, is_strict: false)
  expect box.is_empty() and model.facts(server.fetch()) == model.facts(list.fetch())
}

// Drops each call of a plan in turn, as if it had got no answer.
fn check_giving_up(take box: Outbox, server: Model, steps: [Step], meanwhile: [Step]) {
  var list = copy server
  _ = model.take_steps(edit box, edit list, steps)
  with_each_call_unanswered(box, server, (take interrupted, _, call) => {
    var later = copy list
    for step in meanwhile {
      change = later.aim(step) else continue
      expect model.queue(edit interrupted, change) == later.apply(change)
    }

    // A new task that the user has deleted goes unreported, with the new tasks that it took.
    var before = copy interrupted
    before.clear_unanswered()

    dropped = interrupted.drop(call.task())
    expect interrupted.is_sound() and not make(interrupted).calls.has(call)
    for id, new in before.added {
      expect interrupted.added.has(id) or dropped.has(:create(id, new))
    }
  })
}

test "an unanswered call that's dropped isn't made again, and each task that goes is reported" (
  steps: List<Step>,
  meanwhile: List<Step>,
) {
  (box, server) = model.synced(model.five_tasks)
  check_giving_up(box, server, steps, meanwhile)
}

test "a dropped unanswered call isn't made again after any three steps that reshape a list" {
  set_time_limit(120s)
  (box, server) = model.synced(model.five_tasks[..3])
  steps = model.reshaping_steps(4)
  for first in steps {
    for second in steps {
      for third in steps { check_giving_up(box, server, [first, second, third], []) }
    }
  }
}

// ## Rejections

fn name_of(list: Model, id: Int) -> Text {
  model.name_in(list.items.first_where(item => item.id == id)?.title else panic("no such id"))
}

// Expects the server to have a task as it's wanted, except where there's a plain reason not to.
fn expect_landed(wanted: Item, list: Model, server: Model) {
  parent = wanted.parent.map(id => server.id_of(name_of(list, id)))
  has_parent = parent.map(id => server.has(id)) else true
  held = server.item_named(model.name_in(wanted.title)) else {
    expect model.is_bad(wanted.title) or not has_parent
    return
  }

  is_pinned = server.is_pinned(held.id)
  makes_loop = parent.map(id => server.family(held.id).has(id)) else false
  expect held.title == wanted.title or model.is_bad(wanted.title)
  expect held.is_done == wanted.is_done or is_pinned
  expect held.parent == parent or is_pinned or not has_parent or makes_loop
}

fn check_rejections(take box: Outbox, take server: Model, steps: [Step]) {
  before = copy server
  var list = copy server, deleted_families = List<List<Text>>()
  for step in steps {
    if list.aim(step) is some(:delete(name)) {
      deleted_families.push(list.family(list.id_of(name)).map(id => name_of(list, id)))
    }

    _ = model.take_steps(edit box, edit list, [step])
  }

  model.drain(edit box, edit server)
  for wanted in list.items { expect_landed(wanted, list, server) }

  // A task that was added and deleted was never sent, and no task in the list was deleted.
  created = server.items.count(
    item => item.id > before.last_id and list.has(list.id_of(model.name_in(item.title)))
  )
  expect created == server.last_id - before.last_id
  expect before.items.all(item => server.has(item.id) or not list.has(item.id))

  // A delete is only held up by a task that's pinned, or that should have left.
  for family in deleted_families {
    stuck = family
      .flat_map(name => server.family(server.id_of(name)))
      .filter(
        id => server.has(id) and (server.is_pinned(id) or not family.has(name_of(server, id)))
      )
    expect not server.has(server.id_of(family[0])) or not stuck.is_empty()
  }

  parked = holdups.parked(make(box))
  expect parked.is_empty() == box.is_empty()
  expect parked.is_empty() or parked.any(held => held.holdup is :rejected(_))

  check_retrying(box, server)
  check_dropping(box, server)
}

test "a rejection holds up only what depends on it" (pinned: List<Pick>, steps: List<Step>) {
  var (box, server) = model.synced(model.five_tasks)
  server.pinned = pinned.first_items(2).map(pick => "n{pick}")
  check_rejections(box, server, steps)
}

test "a rejection holds up only its dependents after any three steps that reshape a list" {
  set_time_limit(120s)
  var (box, server) = model.synced(model.five_tasks[..3])
  server.pinned = [each("n1", "n2", "n3")]
  steps = model.reshaping_steps(4) + [Step.add(:bad, none)]
  for first in steps {
    for second in steps {
      for third in steps { check_rejections(box, server, [first, second, third]) }
    }
  }
}

test "a delete isn't blamed for a task that had been moved out of it" {
  var (box, server) = model.synced(model.five_tasks[..3])
  server.pinned = ["n3"]
  check_rejections(box, server, [:move(1, none), :delete(0), :delete(0)])
}

test "a delete doesn't wait for a task that's only under it in the list" {
  var (box, server) = model.synced(model.five_tasks[..3])
  server.pinned = ["n2"]
  check_rejections(box, server, [:move(1, none), :move(0, 2), :delete(0), :delete(1)])
}

// ## Other people's changes

test "on a server that has moved on, the plan still does what every change would" (
  theirs: List<Step>,
  ours: List<Step>,
) {
  var (box, server) = model.synced(model.five_tasks)
  var list = copy server
  changes = model.take_steps(edit box, edit list, ours)

  // Where a move meets a delete or another move, the outcome depends on their order.
  meddle(edit server, theirs.filter(step => step is :add(_, _) | :rename(_, _) | :mark(_, _)))
  var expected = copy server
  for change in changes { expect expected.apply(change) }

  // A delete needs a retry if it would take a task that they added, renamed or reopened, and an
  // edit if they gave its field a third value. Nothing else does.
  before = copy box.known
  fetched = server.fetch()
  box.refresh(fetched)
  draft = box.draft()
  changed = fetched.keys().filter(id => {
    was = before.get(id) else return true
    was.title != fetched[id].title or (was.is_done and not fetched[id].is_done)
  })

  var retried = box.deleted.intersection(tree.ancestors(draft, changed).union(Set.of(changed)))
  for id, was in before {
    now = fetched[id]
    if not [was.title, draft[id].title].has(now.title) { retried.add(id) }
    if not [was.is_done, draft[id].is_done].has(now.is_done) { retried.add(id) }
  }

  expect Set.of(box.rejections.keys().map(key => key.0)) == retried
  for id in retried { box.retry(id) }

  model.drain(edit box, edit server, is_strict: false)
  expect box.is_empty() and server.lines() == expected.lines()
}

fn parent_name(tasks: Tree, id: Id) -> Text? {
  if tasks[id].place is :under(parent) { model.name_in(tasks[parent].title) } else { none }
}

// Each task that the user added or edited is still there afterward, with the values that they gave
// it, and only a parked delete hides it. One that the server has lost keeps all of its values.
fn check_refresh(take box: Outbox, take server: Model, theirs: [Step], ours: [Step]) {
  var list = copy server
  _ = model.take_steps(edit box, edit list, ours)
  meddle(edit server, theirs)

  before = copy box
  shown = box.shown()
  fetched = server.fetch()
  box.refresh(fetched)
  remaining =
    tree.without(box.draft(), box.deleted.filter(id => not box.is_rejected(id, :deletion)))
  for id, wanted in shown {
    if not before.added.has(id) and not before.edits.has(id) { continue }

    found = model.id_in(remaining, model.name_in(wanted.title))
    expect remaining.has(found)

    change = before.queued_edit(id)
    is_lost = not fetched.has(id)
    if is_lost or change.title is not none { expect remaining[found].title == wanted.title }
    if is_lost or change.is_done is not none { expect remaining[found].is_done == wanted.is_done }

    parent = parent_name(shown, id)
    has_parent = parent.map(name => remaining.has(model.id_in(remaining, name))) else true
    if before.queued_place(id) is not none or (is_lost and has_parent) {
      expect parent_name(remaining, found) == parent or box.is_rejected(found, :place)
    }
  }
}

test "other people's changes lose none of the user's work" (theirs: List<Step>, ours: List<Step>) {
  (box, server) = model.synced(model.five_tasks)
  check_refresh(box, server, theirs, ours)
}

test "no work is lost for any step of other people's against two of ours" {
  set_time_limit(120s)
  (box, server) = model.synced(model.five_tasks[..3] + [Step.mark(1, true)])
  steps = model.reshaping_steps(4) + [Step.rename(1, :b), :mark(2, true)]
  for theirs in model.reshaping_steps(3) {
    for first in steps {
      for second in steps { check_refresh(box, server, [theirs], [first, second]) }
    }
  }
}

// The same holds of the tasks that were added or edited if the list is pulled after each of their
// steps, and none of those tasks is deleted by the sync that follows.
fn check_pulls(take box: Outbox, take server: Model, theirs: [Step], ours: [Step]) {
  var list = copy server
  _ = model.take_steps(edit box, edit list, ours)
  before = copy box
  for step in theirs {
    meddle(edit server, [step])
    box.refresh(server.fetch())
  }

  model.drain(edit box, edit server, is_strict: false)
  draft = box.draft()
  for id, wanted in before.shown() {
    if not before.added.has(id) and not before.edits.has(id) { continue }

    found = draft.get(model.id_in(draft, model.name_in(wanted.title)))
    expect found is not none

    change = before.queued_edit(id)
    if before.added.has(id) or change.title is not none { expect found?.title == wanted.title }
    if before.added.has(id) or change.is_done is not none {
      expect found?.is_done == wanted.is_done
    }
  }
}

test "no work is lost however often the list is pulled" (theirs: List<Step>, ours: List<Step>) {
  (box, server) = model.synced(model.five_tasks)
  check_pulls(box, server, theirs, ours)
}

test "no work is lost to pulls after any two steps of other people's, beside two deletes" {
  set_time_limit(120s)
  (box, server) = model.synced([:add(:a, none), :add(:a, 0), :add(:a, none), :add(:a, none)])
  work = each(Step.add(:a, each(0, 1)), :rename(1, :b), :move(1, none))
  steps = model.reshaping_steps(4)
  for first in steps {
    for second in steps {
      check_pulls(box, server, [first, second], [work, :delete(3), :delete(2)])
    }
  }
}

// A task is only deleted by us if the user saw it go, or retried a delete that held it.
fn check_deletes(take box: Outbox, take server: Model, rounds: [Round]) {
  var agreed = Set<Id>(), fetched: Tree = Map()
  play(edit box, edit server, rounds, (stage, current, list) => match stage {
    :starting => agreed.extend(current.shown().keys())
    :changed => {
      shown = current.shown()
      agreed.retain(id => not shown.has(id))
    }
    :fetched => fetched = list.fetch()
    :synced => {
      left = list.fetch()
      expect fetched.all((id, _) => left.has(id) or agreed.has(id))
    }
    :retrying(id) if current.is_rejected(id, :deletion) => {
      draft = current.draft()
      agreed.extend(draft.keys().filter(other => tree.is_inside(draft, :under(other), id)))
    }
    else => {}
  })
}

test "no sync deletes a task that the user didn't" (rounds: [Round; 4]) {
  (box, server) = model.synced(model.five_tasks)
  check_deletes(box, server, rounds)
}

test "no sync deletes a hidden task that someone moves between two later deletes" {
  (box, server) = model.synced(model.five_tasks)
  first = Round { ours: [:delete(4)], theirs: [:move(1, 4)] }
  second = Round { ours: [:delete(0), :delete(0)], theirs: [:move(1, 0)] }
  check_deletes(box, server, [first, second])
}

test "no sync deletes a disputed delete's task that a drop puts under another delete" {
  (box, server) = model.synced([:add(:a, none), :add(:a, 0), :add(:a, none)])
  first = Round { ours: [:move(1, none), :delete(0)], pinned: 2 }
  second = Round { ours: [:delete(0)], theirs: [:move(2, 1)], dropped: 0 }
  check_deletes(box, server, [first, second, Round {}])
}

test "no sync deletes unasked for any step of theirs, after a delete and before two steps" {
  set_time_limit(120s)
  (box, server) = model.synced([:add(:a, none), :add(:a, 0), :add(:a, none), :add(:a, none)])
  deleted: Pick = each(0, 1, 2)
  steps = model.reshaping_steps(3)
  for theirs in model.reshaping_steps(4) {
    first = Round { ours: [:delete(deleted)], theirs: [theirs] }
    for second in steps {
      for third in steps {
        check_deletes(box, server, [first, Round { ours: [second, third] }])
      }
    }
  }
}

test "no sync deletes a task that's added after a step and two deletes, whatever is dropped" {
  set_time_limit(120s)
  (box, server) = model.synced([:add(:a, none), :add(:a, 0), :add(:a, none)])
  theirs: List<Step> = [:add(:a, each(0, 1, 2))]
  deletes: List<Step> = [:delete(each(0, 1, 2)), :delete(each(0, 1))]
  dropped: Pick = each(0, 1, 2)
  for first in model.reshaping_steps(3) {
    round = Round { ours: [first] + deletes, theirs, pinned: 2, dropped }
    check_deletes(box, server, [round, Round {}])
  }
}

// Which tasks were only deleted along with others.
data Followers {
  shown: Tree = Map(),
  // for each task that a delete took, those above it that went too
  along: Map<Id, Set<Id>> = Map(),
  bereft: Set<Id> = Set(),  // the tasks that have lost such a subtask in this sync
}

fn Followers.note_step(edit self, box: Outbox) {
  was_shown = replace(edit @shown, box.shown())
  taken = Set.of(was_shown.keys().filter(id => not @shown.has(id)))
  for id in taken {
    @along[id] = tree.ancestors(was_shown, [id]).intersection(taken)
  }
}

fn Followers.note_delete(edit self, box: Outbox, id: Id) {
  holders = @along.get(id) else return
  shown = box.shown()
  for holder in tree.ancestors(box.draft(), [id]).intersection(holders) {
    // If the server has it inside another that's to go, that one's delete stands for its own.
    has_own_call =
      box.known.has(holder) and tree.ancestors(box.known, [holder]).all(other => shown.has(other))
    if has_own_call or box.is_rejected(holder, :deletion) { @bereft.add(holder) }
  }
}

// A retry agrees to lose a task and its subtasks, whatever becomes of those above it.
fn Followers.note_retry(edit self, box: Outbox, id: Id) {
  above = tree.ancestors(box.draft(), [id])
  for other in tree.families(box.draft(), Set.of([id]))[id] {
    if edit @along.get(other) is some(holders) { holders.remove_all(above) }
  }
}

// No sync leaves a task's delete parked, having deleted a subtask that was only going with it.
fn check_subtasks(take box: Outbox, take server: Model, rounds: [Round]) {
  var followers = Followers {}
  last_sync = Round { pinned: rounds.last()?.pinned }
  play(edit box, edit server, rounds + [last_sync], (stage, current, _) => match stage {
    :starting => followers.shown = current.shown()
    :stepped => followers.note_step(current)
    :sending(:delete(id)) => followers.note_delete(current, id)
    :synced => {
      bereft = replace(edit followers.bereft, Set())
      parked = holdups.parked(make(current))
      expect not parked.any(held => held.change is :delete(id) and bereft.has(id))
    }
    :retrying(id) if current.is_rejected(id, :deletion) => followers.note_retry(current, id)
    else => {}
  })

  check_retrying(box, server)
}

test "no subtask gets a delete of its own while the one that it goes with is parked" (
  locked: Pick,
  clearouts: [Clearout; 2],
) {
  var (box, server) = model.synced(seven_tasks)
  server.locked = ["n{locked}"]
  check_subtasks(box, server, clearouts.map(clearout => clearout.round()))
}

test "no subtask goes ahead of a parked delete after any two moves, whatever parks it" {
  set_time_limit(120s)
  after_two_moves_and_a_delete(each_obstacle(), (box, server, round) => {
    check_subtasks(box, server, [round])
  })
}

// Whether two calls set the same field of one task, or both add it or delete it.
fn overlap(one: Call, other: Call) -> Bool {
  one.task() == other.task()
    and outbox.parts_of(one).any(piece => outbox.parts_of(other).has(piece))
}

// Tries a drop of each task that has a parked change.
fn check_each_drop(box: Outbox) {
  for id in Set.of(holdups.parked(make(box)).map(held => held.change.task())) {
    var after = copy box
    dropped = after.drop(id)
    planned = make(after)
    left = planned.calls + holdups.parked(planned).map(held => held.change)
    expect after.is_sound() and not dropped.is_empty()
    expect not left.any(call => dropped.any(change => overlap(call, change)))

    // Nothing else is parked or released, except for a delete that holds other tasks than it did.
    held = tree.families(box.draft(), box.deleted)
    holds = tree.families(after.draft(), after.deleted)
    for other in after.draft().keys() {
      for piece in outbox.Part.all {
        if dropped.any(change => change.task() == other and outbox.parts_of(change).has(piece)) {
          continue
        }

        if piece is :deletion and holds.get(other) != held.get(other) { continue }

        expect after.rejections.get((other, piece)) == box.rejections.get((other, piece))
        if piece is :deletion {
          expect after.disputes().get(other) == box.disputes().get(other)
        }
      }
    }
  }
}

fn check_drops(take box: Outbox, take server: Model, rounds: [Round]) {
  play(edit box, edit server, rounds, (stage, current, _) => {
    if stage is :fetched | :finished { check_each_drop(current) }
  })
}

test "what a drop names is neither sent nor parked afterwards, and the rest is as it was" (
  locked: Pick,
  clearouts: [Clearout; 3],
) {
  var (box, server) = model.synced(seven_tasks)
  server.locked = ["n{locked}"]
  check_drops(box, server, clearouts.map(clearout => clearout.round()))
}

test "a drop takes just what it names after any two moves and a delete, whatever parks them" {
  set_time_limit(120s)
  after_two_moves_and_a_delete(each_obstacle(), (box, server, round) => {
    check_drops(box, server, [round])
  })
}

test "a drop takes just what it names after two deletes, any step of theirs and any retry" {
  set_time_limit(120s)
  (box, server) = model.synced(model.five_tasks)
  ours: List<Step> = [:rename(4, :bad), :delete(each(0, 1, 2)), :delete(each(0, 1))]
  retried: Pick = each(0, 1, 2)
  for theirs in model.reshaping_steps(5) + [Step.rename(1, :b), :rename(2, :b)] {
    check_drops(box, server, [Round { ours, theirs: [theirs], retried }])
  }
}

// The user and others change the list while a parked task and the server's copy are both in it.
fn check_merge(ours: [Step], theirs: [Step], later: [Step]) {
  var (box, server) = model.synced(model.five_tasks[..2])
  parked = box.add("parked:a", :under(:real(1)))
  attempt = task.Attempt { call: :create(parked, box.added[parked]), key: "key" }
  expect server.create("copy:a", 1)
  made = Id.real(server.last_id)
  box.set_unanswered(attempt)
  box.reject_unanswered("no")
  box.refresh(server.fetch())
  box.retry(parked)

  queue_steps(edit box, ours, author: "0")
  shown = box.shown()
  var agreed = Set.of(box.known.keys().filter(id => not shown.has(id)))
  meddle(edit server, theirs)
  fetched = server.fetch()
  box.refresh(fetched)
  was_shown = box.shown()
  if not was_shown.has(parked) { return }

  // These come while the repeated call is unanswered.
  queue_steps(edit box, later, author: "1")
  wanted = box.shown()
  agreed.extend(was_shown.keys())
  agreed.retain(id => not wanted.has(id) and not (id == made and wanted.has(parked)))

  box.adopt(attempt, made, title: none, fetched)
  expect box.is_sound()
  draft = box.draft()
  expect wanted.all((id, _) => draft.has(box.current_id(id)))
  expect not (draft.has(parked) and draft.has(made))

  model.drain(edit box, edit server, is_strict: false)
  left = server.fetch()
  expect box.known == left and fetched.all((id, _) => left.has(id) or agreed.has(id))
  check_retrying(box, server)
  check_dropping(box, server)
}

test "a task and its copy become one, and no other task is lost" (
  ours: List<Step>,
  theirs: List<Step>,
  later: List<Step>,
) {
  check_merge(ours.first_items(6), theirs.first_items(4), later.first_items(2))
}

test "a task and its copy become one after any two steps of ours, around someone's addition" {
  set_time_limit(120s)
  theirs = Step.add(:a, each(0, 1, 2))
  steps = model.reshaping_steps(4)
  for first in steps {
    for second in steps {
      check_merge([first, second], [theirs], [])
      check_merge([first], [theirs], [second])
    }
  }
}

// Whatever others do, no task that's shown is deleted by us, and everything parked can be cleared.
fn check_conflicts(
  edit box: Outbox,
  edit server: Model,
  theirs: [Step],
  ours: [Step],
  round: Int = 0,
) {
  queue_steps(edit box, ours, author: "{round}")
  meddle(edit server, theirs)
  shown = box.shown().keys().filter(id => server.fetch().has(id))
  box.refresh(server.fetch())
  expect box.is_sound()

  model.drain(edit box, edit server)
  expect box.known == server.fetch() and shown.all(id => box.known.has(id))
  check_retrying(box, server)
  check_dropping(box, server)
}

test "conflicts are parked, over several syncs" (
  pinned: Pick,
  rounds: [(List<Step>, List<Step>); 3],
) {
  var (box, server) = model.synced(model.five_tasks)
  server.pinned = ["n{pinned}"]
  for round, (theirs, ours) in rounds {
    check_conflicts(edit box, edit server, theirs, ours, round)
  }
}

test "conflicts are parked for any step of other people's against two of ours" {
  set_time_limit(120s)
  (synced_box, synced_server) = model.synced([:add(:a, none), :add(:a, 0), :add(:a, none)])
  steps = model.reshaping_steps(4)
  for theirs in model.reshaping_steps(3) {
    for first in steps {
      for second in steps {
        var box = copy synced_box, server = copy synced_server
        check_conflicts(edit box, edit server, [theirs], [first, second])
      }
    }
  }
}

test "a delete that's parked for one task isn't released when another leaves" {
  var (box, server) = model.synced([:add(:a, none), :add(:a, 0), :add(:a, none)])
  check_conflicts(edit box, edit server, [:move(0, 2)], [:move(1, none), :delete(2)])
}

// ## Restoring

test "a restore gives the list and the calls that leaving out the delete would" (
  before: List<Step>,
  deleted: Pick,
  after: List<Step>,
) {
  var (box, server) = model.synced(model.five_tasks)
  var list = copy server
  _ = model.take_steps(edit box, edit list, before.first_items(8))
  some(:delete(name)) = list.aim(:delete(deleted)) else return
  id = model.id_in(box.shown(), name)

  var undeleted = copy list
  _ = model.take_steps(edit box, edit list, [:delete(deleted)])
  if id is :temporary(_) {
    expect box.restore(id) fails :nothing_to_restore(_)
    return
  }

  for change in model.take_steps(edit box, edit list, after.first_items(8)) {
    expect undeleted.apply(change)
  }

  if undeleted.item_named(name) is none { return }  // A later delete would have taken it.

  expect box.restore(id) == id and model.lines(box.shown()) == undeleted.lines()
  expect make(box).calls.size == model.fewest_calls(server, undeleted)
  model.drain(edit box, edit server, is_strict: false)
  expect box.is_empty() and server.lines() == undeleted.lines()
}

// Returns the calls that a sync makes, and what it leaves parked.
fn sync_of(take box: Outbox, take server: Model) -> (List<Call>, List<Parked>) {
  var calls = List<Call>()
  box.refresh(server.fetch())
  model.drain_watched(edit box, edit server, is_strict: true, (_, _, call) => calls.push(call))
  (calls, holdups.parked(make(box)))
}

// Tries a restore of each task. One that's shown is deleted first.
fn check_each_restore(box: Outbox, server: Model) {
  shown = box.shown()
  expected = sync_of(box, server)
  for id in box.draft().keys() {
    var tried = copy box
    if shown.has(id) and box.known.has(id) {
      tried.delete(id)
      expect tried.restore(id) == id and tried.shown() == shown
      expect holdups.parked(make(tried)) == holdups.parked(make(box))
        and sync_of(tried, server) == expected
      continue
    }

    _ = tried.restore(id) catch _ {
      expect tried == box
      continue
    }

    restored = tried.shown()
    expect tried.is_sound() and restored.has(id)
    expect shown.all((other, item) => restored.get(other) == item)

    var later = copy server
    tried.refresh(later.fetch())
    model.drain(edit tried, edit later)
    expect restored.all((other, _) => later.fetch().has(other) or not server.fetch().has(other))
  }
}

fn check_restores(take box: Outbox, take server: Model, rounds: [Round]) {
  play(edit box, edit server, rounds, (stage, current, list) => {
    if stage is :changed | :finished { check_each_restore(current, list) }
  })
}

test "a restore takes nothing out of the list, and leaves no trace of a delete just made" (
  rounds: [Round; 4],
) {
  set_time_limit(120s)
  (box, server) = model.synced(model.five_tasks)
  check_restores(box, server, rounds.map(round => Round {
    ..round,
    ours: round.ours.first_items(4),
    theirs: round.theirs.first_items(2),
  }))
}

test "a restore loses nothing after any step and a delete of ours, and any step of theirs" {
  set_time_limit(120s)
  (box, server) = model.synced([:add(:a, none), :add(:a, 0), :add(:a, none), :add(:a, none)])
  deleted: Pick = each(0, 1, 2)
  retried = each<Pick?>(none, 0)
  steps = model.reshaping_steps(4) + [Step.rename(1, :b)]
  for ours in steps {
    for theirs in steps {
      round = Round { ours: [ours, :delete(deleted)], theirs: [theirs], is_pull: true, retried }
      check_restores(box, server, [round])
    }
  }
}

// Returns the outbox after a pull that finds the server to have accepted the unanswered call.
fn settled(take box: Outbox, take server: Model) -> Outbox {
  attempt = copy box.unanswered else panic("no call is unanswered")
  model.deliver(edit box, edit server, attempt.call)
  box.refresh(server.fetch())
  box
}

// While each call is unanswered, deletes each task that the server may have, pulls and restores it,
// and compares that with only pulling.
fn check_restores_around_calls(take box: Outbox, server: Model, steps: [Step], meanwhile: [Step]) {
  queue_steps(edit box, steps, author: "0")
  with_each_call_unanswered(box, server, (take interrupted, server_then, call) => {
    queue_steps(edit interrupted, meanwhile, author: "1")
    expected = settled(interrupted, server_then)
    for id in interrupted.shown()
        .keys()
        .filter(shown => shown is :real(_) or shown == call.task()) {
      var tried = copy interrupted
      tried.delete(id)
      expect tried.is_sound()

      var restored = settled(tried, server_then)
      _ = restored.restore(id)
      expect restored.shown() == expected.shown() and make(restored).calls == make(expected).calls
    }
  })
}

test "a restored task has all that was queued for it, whichever call was unanswered" (
  steps: [Step; 6],
  meanwhile: [Step; 4],
) {
  (box, server) = model.synced(model.five_tasks[..3])
  check_restores_around_calls(box, server, steps, meanwhile)
}

test "a restored task loses nothing with a new task and any step on either side of the call" {
  set_time_limit(120s)
  (box, server) = model.synced(model.five_tasks[..2])
  steps = model.reshaping_steps(4) + [Step.rename(2, :b), :mark(2, true)]
  for before in steps {
    for after in steps {
      check_restores_around_calls(box, server, [:add(:a, none), before], [after])
    }
  }
}
