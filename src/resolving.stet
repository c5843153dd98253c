// How the user gets rid of a parked change, other than by fixing it.
part of outbox

// Lets the next sync send a task's rejected changes again, as they are. They may overwrite what was
// last fetched.
pub fn Outbox.retry(edit self, named: Id) {
  // It releases that task's rejected changes, and touches nothing else.
  spec target = (old @current_id(named))
  claim succeeds == any piece: Part { (old self).is_rejected(target, piece) }
  claim identical(self, Outbox {
    ..old self,
    rejections: @rejections,
    starts: @starts,
    news: @news,
  })

  claim every other: Id, piece: Part {
    @is_rejected(other, piece) == ((old self).is_rejected(other, piece) and other != target)
  }

  // It agrees to nothing that others have done to any other task.
  claim every other: Id {
    other == target
      or (@starts.get(other) == (old @starts).get(other)
        and @news.get(other) == (old @news).get(other))
  }

  id = @current_id(named)
  if not Part.all.any(piece => @is_rejected(id, piece)) { fail Refusal.nothing_rejected(id) }
  for piece in Part.all { @rejections.swap_remove((id, piece)) }
  @starts.swap_remove(id)
  @news.swap_remove(id)
}

// Takes changes out of the queue, with those that can't stand without them. Returns them all.
pub fn Outbox.drop(edit self, changes: [Call]) -> List<Call> {
  claim every change in changes { @lacks(change) and result.has(change) }
  claim @reports_losses(old self, result)
  claim if (old self).has_each_task_once() { @loses_only_dependents(old self, changes) }

  // No task that remains is hidden. A save checks that the tasks still form a proper tree.
  claim every list: Tree {
    if (old self).shows(list) and not changes.is_empty() { @hides_none_of(list.keys()) }
  }

  shown = @shown()
  was_shown = shown.keys()
  stakes = @stakes(shown)
  var dropped = List<Call>(), next = copy changes
  while not next.is_empty() {
    invariant every change in changes {
      next.has(change) or (@lacks(change) and dropped.has(change))
    }

    invariant @reports_losses(old self, dropped)
    invariant if (old self).has_each_task_once() {
      @loses_only_dependents(old self, changes)
        and every change in next { changes.has(change) or @may_depend(change) }
    }

    invariant if next.is_empty() and not changes.is_empty() { @hides_none_of(was_shown) }

    spec before = self
    for at, change in next {
      invariant @reports_losses(before, next)
      invariant every done in next[..at] { @lacks(done) }

      @withdraw(change)
    }

    proof losses_add_up(old self, before, self, dropped, next, changes)
    dropped += next
    next = @unsupported_changes(was_shown)
  }

  @dispute_after_drop(stakes)

  prove every list: Tree {
    if (old self).shows(list) and not changes.is_empty() { @hides_none_of(list.keys()) }
  } by {
    shown_is_unique(old self, list, shown)
  }

  dropped
}

// Returns the queued changes that a call was made for, as they are now.
pub fn Outbox.changes_behind(self, call: Call) -> List<Call> {
  claim every change in result { change.task() == call.task() }

  match call {
    :create(id, sent) => [:create(id, @added.get(id) else sent)]
    :update(_, _) => [call]

    // A move under a deleted task is enough to get a task deleted.
    :delete(id) => if @queued_place(id) is some(place) and not tree.has_place(@shown(), place) {
      [call, @placing(id)]
    } else {
      [call]
    }
  }
}

// Given the changes that are parked for a task once it has taken a deleted one's place, returns
// those that are queued now. Both its move and its delete come from the move under that one.
pub fn Outbox.with_queued_move(self, parked: [Call]) -> List<Call> {
  claim every change in result { parked.any(held => held.task() == change.task()) }

  var changes = List<Call>()
  for held in parked {
    is_move = held is :update(_, Edit { place: some(_), .. })
    if not is_move { changes.push(held) }
    if is_move or held is :delete(_) { changes.push_unique(@placing(held.task())) }
  }

  changes
}

// The queue no longer has this change.
spec fn Outbox.lacks(self, change: Call) -> Bool {
  match change {
    :create(id, _) => not @added.has(id)
    :update(id, fields) => fields.without(@queued_edit(id)) == fields
    :delete(id) => not @deleted.has(id)
  }
}

// Each change is queued as it was, or else has gone and is listed in `dropped`.
pub spec fn Outbox.reports_losses(self, was: Outbox, dropped: [Call]) -> Bool {
  identical(@known, was.known) and every id: Id, piece: Part {
    @has_same(was, id, piece) or (not @is_queued(id, piece) and lists(dropped, id, piece))
  }
}

// Apart from those in `named`, no rename or completion is lost, and a new task only goes if its
// parent has.
spec fn Outbox.loses_only_dependents(self, was: Outbox, named: [Call]) -> Bool {
  every id: Id, piece: Part {
    lists(named, id, piece) or @keeps_unless_dependent(was, id, piece)
  }
}

pub spec fn Outbox.keeps_unless_dependent(self, was: Outbox, id: Id, piece: Part) -> Bool {
  @has_same(was, id, piece) or match piece {
    :title | :status => false
    :addition => was.added.get(id) is some(new) and @lacks_place(new.place)
    :place | :deletion => true
  }
}

spec fn Outbox.lacks_place(self, place: Place) -> Bool {
  place is :under(parent) and not @added.has(parent) and not @known.has(parent)
}

spec fn Outbox.hides_none_of(self, ids: [Id]) -> Bool {
  every draft: Tree, shown: Tree {
    if @has_draft(draft) and tree.is_proper(draft) and @shows(shown) {
      every id in ids { shown.has(id) or not draft.has(id) }
    }
  }
}

fn Outbox.withdraw(edit self, change: Call) {
  claim @lacks(change) and @reports_losses(old self, [change])

  // The task's other rejected changes stay parked.
  claim every other: Id, piece: Part {
    is_withdrawn = other == change.task() and carries(change, piece)
    @is_rejected(other, piece) == ((old self).is_rejected(other, piece) and not is_withdrawn)
  }

  match change {
    :create(id, _) => @added.swap_remove(id)
    :update(id, fields) => @set_edit(id, @queued_edit(id).without(fields))
    :delete(id) => {
      @deleted.swap_remove(id)
      @news.swap_remove(id)
    }
  }

  @unpark(change)
}

// Returns the first kind of change that no longer makes sense: those whose parent won't exist, a
// move that makes a loop, or the deletes that would now take a task which was to be kept.
fn Outbox.unsupported_changes(self, was_shown: [Id]) -> List<Call> {
  claim if @has_each_task_once() {
    every change in result { @may_depend(change) }
  }

  claim if result.is_empty() and (every id in was_shown { not @deleted.has(id) }) {
    @hides_none_of(was_shown)
  }

  draft = @draft()
  orphans = draft.keys().filter(id => not tree.has_place(draft, draft[id].place))
  if not orphans.is_empty() { return orphans.map(id => @placing(id)) }
  if @looping_move(draft) is some(id) { return [@placing(id)] }
  @deletes_above(draft, was_shown).map(id => Call.delete(id))
}

// Returns the queued change that gives a task its place.
fn Outbox.placing(self, id: Id) -> Call {
  if @added.get(id) is some(new) { return :create(id, new) }
  :update(id, Edit { place: @queued_place(id) })
}

// Returns a task whose queued move would put it inside itself.
fn Outbox.looping_move(self, draft: Tree) -> Id? {
  claim if result is some(id) { @known.has(id) }

  if tree.is_sound(draft) { return none }
  @edits.keys().last_where(id => {
    draft[id].place != @known[id].place and tree.is_inside(draft, draft[id].place, id)
  })
}

fn Outbox.deletes_above(self, draft: Tree, ids: [Id]) -> List<Id> {
  spec are_undeleted = every id in ids { not @deleted.has(id) }
  claim if result.is_empty() and are_undeleted and (every id: Id { draft.get(id) == @wanted(id) }) {
    @hides_none_of(ids)
  }

  // Each of them is queued, and would take one of those tasks.
  claim every id in result { @deleted.has(id) }
  claim if tree.is_proper(draft) {
    every id in result { tree.is_above_any(draft, id, ids) }
  }

  ancestors = tree.ancestors(draft, ids.filter(id => draft.has(id)))
  deletes = @deleted.intersection(ancestors).keys()
  proof if deletes.is_empty()
      and are_undeleted
      and (every id: Id { draft.get(id) == @wanted(id) }) {
    undeleted_are_shown(self, draft, ancestors, ids)
  }

  deletes
}
