// How the user gets rid of a parked change, other than by fixing it.
part of outbox

// Takes changes out of the queue, with those that can't stand without them. Returns them all.
pub fn Outbox.drop(edit self, changes: [Call]) -> List<Call> {
  claim every change in changes { @lacks(change) and result.has(change) }
  claim @reports_losses(old self, result)
  claim if (old self).has_each_task_once() { @loses_only_dependents(old self, changes) }

  // No task that remains is hidden. A save checks that the tasks still form a proper tree.
  claim every list: Tree {
    if (old self).shows(list) and not changes.is_empty() { @hides_none_of(list.keys()) }
  }

  shown = @shown()
  was_shown = shown.keys()
  stakes = @stakes(shown)
  var dropped = List<Call>(), next = copy changes
  while not next.is_empty() {
    invariant every change in changes {
      next.has(change) or (@lacks(change) and dropped.has(change))
    }

    invariant @reports_losses(old self, dropped)
    invariant if (old self).has_each_task_once() {
      @loses_only_dependents(old self, changes)
        and every change in next { changes.has(change) or @may_depend(change) }
    }

    invariant if next.is_empty() and not changes.is_empty() { @hides_none_of(was_shown) }

    spec before = self
    for at, change in next {
      invariant @reports_losses(before, next)
      invariant every done in next[..at] { @lacks(done) }

      @withdraw(change)
    }

    proof losses_add_up(old self, before, self, dropped, next, changes)
    dropped += next
    next = @unsupported_changes(was_shown)
  }

  @dispute_after_drop(stakes)

  prove every list: Tree {
    if (old self).shows(list) and not changes.is_empty() { @hides_none_of(list.keys()) }
  } by {
    shown_is_unique(old self, list, shown)
  }

  dropped
}

// Returns the queued changes that a call was made for, as they are now.
pub fn Outbox.changes_behind(self, call: Call) -> List<Call> {
  claim every change in result { change.task() == call.task() }

  match call {
    :create(id, sent) => [:create(id, @added.get(id) else sent)]
    :update(_, _) => [call]

    // A move under a deleted task is enough to get a task deleted.
    :delete(id) => if @queued_place(id) is some(place) and not tree.has_place(@shown(), place) {
      [call, @placing(id)]
    } else {
      [call]
    }
  }
}

// Given the changes that are parked for a task once it has taken a deleted one's place, returns
// those that are queued now. Both its move and its delete come from the move under that one.
pub fn Outbox.with_queued_move(self, parked: [Call]) -> List<Call> {
  claim every change in result { parked.any(held => held.task() == change.task()) }

  var changes = List<Call>()
  for held in parked {
    is_move = held is :update(_, Edit { place: some(_), .. })
    if not is_move { changes.push(held) }
    if is_move or held is :delete(_) { changes.push_unique(@placing(held.task())) }
  }

  changes
}

// Apart from those in `named`, no rename or completion is lost, and a new task only goes if its
// parent has.
spec fn Outbox.loses_only_dependents(self, was: Outbox, named: [Call]) -> Bool {
  every id: Id, piece: Part {
    lists(named, id, piece) or @keeps_unless_dependent(was, id, piece)
  }
}

pub spec fn Outbox.keeps_unless_dependent(self, was: Outbox, id: Id, piece: Part) -> Bool {
  @has_same(was, id, piece) or match piece {
    :title | :status => false
    :addition => was.added.get(id) is some(new) and @lacks_place(new.place)
    :place | :deletion => true
  }
}

spec fn Outbox.lacks_place(self, place: Place) -> Bool {
  place is :under(parent) and not @added.has(parent) and not @known.has(parent)
}

spec fn Outbox.hides_none_of(self, ids: [Id]) -> Bool {
  every draft: Tree, shown: Tree {
    if @has_draft(draft) and tree.is_proper(draft) and @shows(shown) {
      every id in ids { shown.has(id) or not draft.has(id) }
    }
  }
}

// Returns the first kind of change that no longer makes sense: those whose parent won't exist, a
// move that makes a loop, or the deletes that would now take a task which was to be kept.
fn Outbox.unsupported_changes(self, was_shown: [Id]) -> List<Call> {
  claim if @has_each_task_once() {
    every change in result { @may_depend(change) }
  }

  claim if result.is_empty() and (every id in was_shown { not @deleted.has(id) }) {
    @hides_none_of(was_shown)
  }

  draft = @draft()
  orphans = draft.keys().filter(id => not tree.has_place(draft, draft[id].place))
  if not orphans.is_empty() { return orphans.map(id => @placing(id)) }
  if @looping_move(draft) is some(id) { return [@placing(id)] }
  @deletes_above(draft, was_shown).map(id => Call.delete(id))
}

// Returns the queued change that gives a task its place.
fn Outbox.placing(self, id: Id) -> Call {
  if @added.get(id) is some(new) { return :create(id, new) }
  :update(id, Edit { place: @queued_place(id) })
}
