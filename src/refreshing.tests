// Other people's changes, against generated queues.
import ./model { Model, Pick, Step }
import ./rounds { check_dropping, check_retrying, meddle, queue_steps }

test "on a server that has moved on, the plan still does what every change would" (
  theirs: List<Step>,
  ours: List<Step>,
) {
  var (box, server) = model.synced(model.five_tasks)
  var list = copy server
  changes = model.take_steps(edit box, edit list, ours)

  // Where a move meets a delete or another move, the outcome depends on their order.
  meddle(edit server, theirs.filter(step => step is :add(_, _) | :rename(_, _) | :mark(_, _)))
  var expected = copy server
  for change in changes { expect expected.apply(change) }

  // A delete needs a retry if it would take a task that they added, renamed or reopened, and an
  // edit if they gave its field a third value. Nothing else does.
  before = copy box.known
  fetched = server.fetch()
  box.refresh(fetched)
  draft = box.draft()
  changed = fetched.keys().filter(id => {
    was = before.get(id) else return true
    was.title != fetched[id].title or (was.is_done and not fetched[id].is_done)
  })

  var retried = box.deleted.intersection(tree.ancestors(draft, changed).union(Set.of(changed)))
  for id, was in before {
    now = fetched[id]
    if not [was.title, draft[id].title].has(now.title) { retried.add(id) }
    if not [was.is_done, draft[id].is_done].has(now.is_done) { retried.add(id) }
  }

  expect Set.of(box.rejections.keys().map(key => key.0)) == retried
  for id in retried { box.retry(id) }

  model.drain(edit box, edit server, is_strict: false)
  expect box.is_empty() and server.lines() == expected.lines()
}

// ## None of my work is lost

fn parent_name(tasks: Tree, id: Id) -> Text? {
  if tasks[id].place is :under(parent) { model.name_in(tasks[parent].title) } else { none }
}

// Each task that the user added or edited is still there afterward, with the values that they gave
// it, and only a parked delete hides it. One that the server has lost keeps all of its values.
fn check_refresh(take box: Outbox, take server: Model, theirs: [Step], ours: [Step]) {
  var list = copy server
  _ = model.take_steps(edit box, edit list, ours)
  meddle(edit server, theirs)

  before = copy box
  shown = box.shown()
  fetched = server.fetch()
  box.refresh(fetched)
  remaining =
    tree.without(box.draft(), box.deleted.filter(id => not box.is_rejected(id, :deletion)))
  for id, wanted in shown {
    if not before.added.has(id) and not before.edits.has(id) { continue }

    found = model.id_in(remaining, model.name_in(wanted.title))
    expect remaining.has(found)

    change = before.queued_edit(id)
    is_lost = not fetched.has(id)
    if is_lost or change.title is not none { expect remaining[found].title == wanted.title }
    if is_lost or change.is_done is not none { expect remaining[found].is_done == wanted.is_done }

    parent = parent_name(shown, id)
    has_parent = parent.map(name => remaining.has(model.id_in(remaining, name))) else true
    if before.queued_place(id) is not none or (is_lost and has_parent) {
      expect parent_name(remaining, found) == parent or box.is_rejected(found, :place)
    }
  }
}

test "other people's changes lose none of the user's work" (theirs: List<Step>, ours: List<Step>) {
  (box, server) = model.synced(model.five_tasks)
  check_refresh(box, server, theirs, ours)
}

test "no work is lost for any step of other people's against two of ours" {
  set_time_limit(120s)
  (box, server) = model.synced(model.five_tasks[..3] + [Step.mark(1, true)])
  steps = model.reshaping_steps(4) + [Step.rename(1, :b), :mark(2, true)]
  for theirs in model.reshaping_steps(3) {
    for first in steps {
      for second in steps { check_refresh(box, server, [theirs], [first, second]) }
    }
  }
}

// The same holds of the tasks that were added or edited if the list is pulled after each of their
// steps, and none of those tasks is deleted by the sync that follows.
fn check_pulls(take box: Outbox, take server: Model, theirs: [Step], ours: [Step]) {
  var list = copy server
  _ = model.take_steps(edit box, edit list, ours)
  before = copy box
  for step in theirs {
    meddle(edit server, [step])
    box.refresh(server.fetch())
  }

  model.drain(edit box, edit server, is_strict: false)
  draft = box.draft()
  for id, wanted in before.shown() {
    if not before.added.has(id) and not before.edits.has(id) { continue }

    found = draft.get(model.id_in(draft, model.name_in(wanted.title)))
    expect found is not none

    change = before.queued_edit(id)
    if before.added.has(id) or change.title is not none { expect found?.title == wanted.title }
    if before.added.has(id) or change.is_done is not none {
      expect found?.is_done == wanted.is_done
    }
  }
}

test "no work is lost however often the list is pulled" (theirs: List<Step>, ours: List<Step>) {
  (box, server) = model.synced(model.five_tasks)
  check_pulls(box, server, theirs, ours)
}

test "no work is lost to pulls after any two steps of other people's, beside two deletes" {
  set_time_limit(120s)
  (box, server) = model.synced([:add(:a, none), :add(:a, 0), :add(:a, none), :add(:a, none)])
  work = each(Step.add(:a, each(0, 1)), :rename(1, :b), :move(1, none))
  steps = model.reshaping_steps(4)
  for first in steps {
    for second in steps {
      check_pulls(box, server, [first, second], [work, :delete(3), :delete(2)])
    }
  }
}

// ## Conflicts can be cleared

// Whatever others do, no task that's shown is deleted by us, and everything parked can be cleared.
fn check_conflicts(
  edit box: Outbox,
  edit server: Model,
  theirs: [Step],
  ours: [Step],
  round: Int = 0,
) {
  queue_steps(edit box, ours, author: "{round}")
  meddle(edit server, theirs)
  shown = box.shown().keys().filter(id => server.fetch().has(id))
  box.refresh(server.fetch())
  expect box.is_sound()

  model.drain(edit box, edit server)
  expect box.known == server.fetch() and shown.all(id => box.known.has(id))
  check_retrying(box, server)
  check_dropping(box, server)
}

test "conflicts are parked, over several syncs" (
  pinned: Pick,
  rounds: [(List<Step>, List<Step>); 3],
) {
  var (box, server) = model.synced(model.five_tasks)
  server.pinned = ["n{pinned}"]
  for round, (theirs, ours) in rounds {
    check_conflicts(edit box, edit server, theirs, ours, round)
  }
}

test "conflicts are parked for any step of other people's against two of ours" {
  set_time_limit(120s)
  (synced_box, synced_server) = model.synced([:add(:a, none), :add(:a, 0), :add(:a, none)])
  steps = model.reshaping_steps(4)
  for theirs in model.reshaping_steps(3) {
    for first in steps {
      for second in steps {
        var box = copy synced_box, server = copy synced_server
        check_conflicts(edit box, edit server, [theirs], [first, second])
      }
    }
  }
}

test "a delete that's parked for one task isn't released when another leaves" {
  var (box, server) = model.synced([:add(:a, none), :add(:a, 0), :add(:a, none)])
  check_conflicts(edit box, edit server, [:move(0, 2)], [:move(1, none), :delete(2)])
}
