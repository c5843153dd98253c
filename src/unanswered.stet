// What happens to the *unanswered* call, which is the one that may have reached the server though
// no answer has come. In the end it's either accepted or *given up*, and the changes of a call that
// has been given up are *overdue* for as long as they're still to be sent.
//
// A new task that's deleted is forgotten at once, unless the unanswered call is the one that adds
// it. That's a *deleted addition*, and it keeps its changes and subtasks until the call ends:
// - If the call is accepted, `land_sent` makes it one of the server's tasks, with a queued delete.
// - If the call is given up, `clear_unanswered` forgets it.
// So there's never one without an unanswered call.
part of outbox

pub fn Outbox.set_unanswered(edit self, attempt: Attempt) { @unanswered = attempt }

// Ends the wait for an answer without landing the call.
pub fn Outbox.clear_unanswered(edit self) {
  claim if not (old self).has_deleted_addition() {
    identical(self, Outbox { ..old self, unanswered: none })
  }

  attempt = @unanswered.take() else return
  id = attempt.call.task()
  if not @added.has(id) or not @deleted.has(id) { return }

  was_disputed = @is_disputed(id)
  earlier = copy @deleted
  @prune(@draft(), gone: Set())

  // The tasks that took over its delete take over the dispute too.
  if was_disputed { @dispute_after_delete(earlier) }
}

// Ends the wait by landing a call, which may have been sent so long ago that it no longer fits.
pub fn Outbox.land_sent(edit self, call: Call) {
  // Nothing that's queued is lost or altered.
  claim if call is :update(id, sent) and (old self).queued_edit(id).sets_fields_of(sent) {
    every other: Id { @wanted(other) == (old self).wanted(other) }
  }

  claim if call is :create(id, _) and (old @added).has(id) {
    every other: Id { @wanted(other) == (old self).wanted(other) }
  }

  // Every delete stays. A new task that an earlier version forgot gets one, and no other task does.
  claim if call is not :delete(_) {
    every other: Id {
      @deleted.has(other)
        == ((old @deleted).has(other)
          or (call is :create(id, _) and other == id and not (old @added).has(id)))
    }
  }

  @unanswered = none
  :create(id, sent) = call else {
    @land(call)
    return
  }

  // A doubted call's parent may have gone since.
  new = if tree.has_place(@known, sent.place) { sent } else { Task { ..sent, place: :top } }
  @recall_forgotten_addition(id, new)
  @land(:create(id, new))
}

// ## Giving a call up

// Gives up the unanswered call, so that its changes are planned again.
pub fn Outbox.requeue_unanswered(edit self) {
  attempt = copy @unanswered else return
  @clear_unanswered()
  for change in attempt.call.split() { @overdue.push_unique(change) }
}

// Parks the change behind the unanswered call, and remembers the call if it was for a new task.
pub fn Outbox.reject_unanswered(edit self, reason: Str) {
  attempt = copy @unanswered else return
  @requeue_unanswered()

  // This call has parked its task once, and the user has since released it to be sent afresh.
  if @is_doubted(attempt) { return }

  @reject(attempt.call, reason)
  if attempt.call is :create(_, _) { @doubts.push(Doubt { attempt }) }
}

// Whether a call carries a change that an earlier run left unanswered. A new task is one change,
// whatever has been done to it since.
pub fn Outbox.is_overdue(self, call: Call) -> Bool {
  if call is :create(id, _) { return @overdue.any(change => change.task() == id) }
  call.split().any(change => @overdue.has(change))
}

// Whether a single change has yet to be sent, replaced, parked or dropped.
fn Outbox.is_pending(self, change: Call) -> Bool {
  is_queued = match change {
    :create(id, _) => @added.has(id)
    :update(id, field) => field.without(@queued_edit(id)).is_empty()
    :delete(id) => @known.has(id) and not @shown().has(id)
  }

  is_queued and not parts_of(change).all(piece => @is_rejected(change.task(), piece))
}

// ## A deleted addition

// Whether the unanswered call is the one that adds this task.
fn Outbox.may_be_landing(self, id: Id) -> Bool {
  @unanswered?.call is some(:create(sent, _)) and sent == id
}

spec fn Outbox.has_deleted_addition(self) -> Bool {
  any id in @deleted { @added.has(id) }
}

// Returns the unanswered call, if it's for a deleted addition.
pub fn Outbox.deleted_addition(self) -> Call? {
  call = try @unanswered?.call
  if call is :create(id, _) and (@deleted.has(id) or @has_forgotten_addition(id)) {
    call
  } else {
    none
  }
}

// An earlier version forgot such a task when it was deleted, and saved only its call.
fn Outbox.has_forgotten_addition(self, id: Id) -> Bool { not @added.has(id) }

// Gives what that version saved today's shape. All that's known of the task is what its call sent.
fn Outbox.recall_forgotten_addition(edit self, id: Id, sent: Task) {
  if not @has_forgotten_addition(id) { return }
  @added[id] = sent
  @deleted.add(id)
}
