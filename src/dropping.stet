// How the user gives up a parked change or an unanswered call, with all that depends on it. This is
// the only part of the outbox that asks the plan, since only that can tell which changes wait.
part of outbox

// Drops a task's unanswered call, or else its parked changes. Returns all that was dropped.
pub fn Outbox.drop(edit self, named: Id) -> List<Call> {
  // All that's dropped is reported. No other task loses a rename or a completion, and no other new
  // task goes unless its parent does. A deleted new task takes its changes with it unreported.
  spec target = (old self).current_id(named)
  spec forgets_none = not (old self).has_deleted_addition()
  claim if succeeds and forgets_none { @reports_losses(old self, result) }
  claim if (old self).has_each_task_once() and forgets_none {
    every other: Id, piece: Part {
      other == target or @keeps_unless_dependent(old self, other, piece)
    }
  }

  claim if fails { identical(self, old self) }

  id = @current_id(named)
  call = copy @unanswered?.call else return @withdraw_with_dependents(@parked_changes(id))

  // The unanswered call may be among the dependents, so nothing else is dropped meanwhile. The call
  // itself can be, or a server that always fails on it would stop the queue for good.
  if call.task() != id { fail Refusal.call_unanswered(call.task()) }
  @clear_unanswered()
  @withdraw_with_dependents(@changes_behind(call))
}

// ## Which changes the user means

// Returns a task's rejected changes, or if it has none, those that are waiting.
fn Outbox.parked_changes(self, id: Id) -> List<Call> {
  claim if succeeds {
    every change in result { change.task() == id }
  }

  planned = plan.make(self)
  parked = holdups.parked(planned).filter(held => held.change.task() == id)
  if parked.is_empty() { fail Refusal.nothing_parked(id) }

  rejected = parked.filter(held => held.holdup is :rejected(_))
  changes = (if rejected.is_empty() { parked } else { rejected }).map(held => held.change)

  // Those are as the plan leaves them, and it may delete the task that this one was moved under.
  loses_parent = planned.outcome.wanted(id)?.place != @wanted(id)?.place
  if loses_parent { @traced_to_move(changes) } else { changes }
}

// Returns the queued changes that a call was made for, as they are now.
fn Outbox.changes_behind(self, call: Call) -> List<Call> {
  claim every change in result { change.task() == call.task() }

  match call {
    :create(id, sent) => [:create(id, @added.get(id) else sent)]
    :update(_, _) => [call]
    :delete(id) => {
      loses_parent = @queued_place(id) is some(place) and not tree.has_place(@shown(), place)
      if loses_parent { @traced_to_move([call]) } else { [call] }
    }
  }
}

// Moving a task under a deleted one is enough to get it deleted, and gives it that one's place once
// that has gone. So the queued move goes with such a task's delete, and stands in for its move.
fn Outbox.traced_to_move(self, changes: [Call]) -> List<Call> {
  claim every change in result { changes.any(given => given.task() == change.task()) }

  var traced = List<Call>()
  for change in changes {
    is_move = change is :update(_, Edit { place: some(_), .. })
    if not is_move { traced.push(change) }
    if is_move or change is :delete(_) { traced.push_unique(@placing(change.task())) }
  }

  traced
}

// ## What goes with them

// Takes changes out of the queue, with those that can't stand without them. Returns them all.
fn Outbox.withdraw_with_dependents(edit self, changes: [Call]) -> List<Call> {
  claim every change in changes { @lacks(change) and result.has(change) }
  claim @reports_losses(old self, result)
  claim if (old self).has_each_task_once() { @loses_only_dependents(old self, changes) }

  // No task that remains is hidden. A save checks that the tasks still form a proper tree.
  claim every list: Tree {
    if (old self).shows(list) and not changes.is_empty() { @hides_none_of(list.keys()) }
  }

  shown = @shown()
  was_shown = shown.keys()
  stakes = @stakes(shown)
  var dropped = List<Call>(), next = copy changes
  while not next.is_empty() {
    invariant every change in changes {
      next.has(change) or (@lacks(change) and dropped.has(change))
    }

    // All that has left the queue so far is in `dropped`.
    invariant @reports_losses(old self, dropped)
    invariant if (old self).has_each_task_once() {
      @loses_only_dependents(old self, changes)
        and every change in next { changes.has(change) or @may_depend(change) }
    }

    invariant if next.is_empty() and not changes.is_empty() { @hides_none_of(was_shown) }

    spec before = self
    for at, change in next {
      invariant every done in next[..at] { @lacks(done) }

      @withdraw(change)
    }

    proof losses_add_up(old self, before, self, dropped, next, changes)
    dropped += next
    next = @unsupported_changes(was_shown)
  }

  @dispute_after_drop(stakes)

  prove every list: Tree {
    if (old self).shows(list) and not changes.is_empty() { @hides_none_of(list.keys()) }
  } by {
    shown_is_unique(old self, list, shown)
  }

  dropped
}

// Apart from those in `named`, no rename or completion is lost, and a new task only goes if its
// parent has.
spec fn Outbox.loses_only_dependents(self, was: Outbox, named: [Call]) -> Bool {
  every id: Id, piece: Part {
    lists(named, id, piece) or @keeps_unless_dependent(was, id, piece)
  }
}

spec fn Outbox.keeps_unless_dependent(self, was: Outbox, id: Id, piece: Part) -> Bool {
  @has_same(was, id, piece) or match piece {
    :title | :status => false
    :addition => was.added.get(id) is some(new) and @lacks_place(new.place)
    :place | :deletion => true
  }
}

spec fn Outbox.lacks_place(self, place: Place) -> Bool {
  place is :under(parent) and not @added.has(parent) and not @known.has(parent)
}

// Returns the first kind of change that no longer makes sense: those whose parent won't exist, a
// move that makes a loop, or the deletes that would now take a task which was shown.
fn Outbox.unsupported_changes(self, was_shown: [Id]) -> List<Call> {
  claim if @has_each_task_once() {
    every change in result { @may_depend(change) }
  }

  claim if result.is_empty() and (every id in was_shown { not @deleted.has(id) }) {
    @hides_none_of(was_shown)
  }

  draft = @draft()
  orphans = draft.keys().filter(id => not tree.has_place(draft, draft[id].place))
  if not orphans.is_empty() { return orphans.map(id => @placing(id)) }
  if @looping_move(draft) is some(id) { return [@placing(id)] }
  @deletes_above(draft, was_shown).map(id => Call.delete(id))
}

// Returns the queued change that gives a task its place.
fn Outbox.placing(self, id: Id) -> Call {
  if @added.get(id) is some(new) { return :create(id, new) }
  :update(id, Edit { place: @queued_place(id) })
}
