// What happens to a new task whose call got no answer, and was then refused. The refusal may have
// come from something that never looked at the key, so the server may have the task already.
part of outbox

// `arrivals` has the tasks that have turned up in a fetch since the call. No other task in the list
// can be the one that it made.
data Doubt { attempt: Attempt, arrivals: Set<Id> = Set() }

// Returns the calls that may have created a task, oldest first.
pub fn Outbox.doubted_attempts(self, id: Id) -> List<Attempt> {
  @doubts.filter_map(doubt => if doubt.attempt.call.task() == id { doubt.attempt } else { none })
}

// Returns the older calls for the same new task whose copy may be in the list. Repeating this call
// ahead of them could make a second one.
pub fn Outbox.attempts_ahead_of(self, attempt: Attempt) -> List<Attempt> {
  id = attempt.call.task()
  if not @added.has(id) { return [] }

  older = @doubts[..@doubts.find_where(doubt => doubt.attempt == attempt) else @doubts.size]
  older
    .filter(doubt => doubt.attempt.call.task() == id and not doubt.arrivals.is_empty())
    .map(doubt => doubt.attempt)
}

pub fn Outbox.is_doubted(self, attempt: Attempt) -> Bool {
  @doubts.any(doubt => doubt.attempt == attempt)
}

// Whether a task with this id could be the one that the attempt created.
pub fn Outbox.may_have_made(self, attempt: Attempt, id: Id) -> Bool {
  not @known.has(id) or @doubts.any(doubt => doubt.attempt == attempt and doubt.arrivals.has(id))
}

// Records that a doubted call made the task `id`. The list was fetched after the server said so.
pub fn Outbox.adopt(edit self, attempt: Attempt, id: Id, take fetched: Tree) {
  :create(temporary, sent) = attempt.call else panic("only a new task's call is doubted")
  @doubts.retain(doubt => doubt.attempt != attempt)
  for edit doubt in @doubts { doubt.arrivals.swap_remove(id) }

  if not fetched.has(id) {
    if @added.has(temporary) { @rejections[(temporary, :addition)] = :deleted_elsewhere(id) }
  } else if @known.has(id) {
    @merge(temporary, sent, id)
  } else {
    @land_late(attempt.call)
    @swap_id(temporary, id)
  }

  @refresh(fetched)
}

// Lands a call that may be so old that its new task's parent has gone.
pub fn Outbox.land_late(edit self, call: Call) {
  if call is :create(id, sent) and not tree.has_place(@known, sent.place) {
    @land(:create(id, Task { ..sent, place: :top }))
  } else {
    @land(call)
  }
}

// Makes one task of a new one and the server's copy of it, which the user has had as two. It takes
// the changes and the subtasks of both, and where they clash the new task wins.
fn Outbox.merge(edit self, temporary: Id, sent: Task, id: Id) {
  wanted = copy @added.get(temporary) else return  // Deleting one of the two leaves the other.
  var change = sent.edit_toward(wanted)
  old_draft = @draft()
  kept = @kept()
  shown = @shown()
  if shown.has(temporary) and not shown.has(id) {
    @undelete_alone(id, kept)
    change.place = wanted.place
  }

  @forget(temporary)
  @fold_in(id, change)
  @unpark(:update(id, change))
  @swap_id(temporary, id)
  @park_conflicts(kept.keys().map(other => @current_id(other)), old_draft, revived: Set())
}

// Takes back a task's delete, but not for the subtasks that the user deleted with it.
fn Outbox.undelete_alone(edit self, id: Id, kept: Tree) {
  draft = @draft()
  @withdraw(:delete(id))
  for child, item in draft {
    if item.place == Place.under(id) and not kept.has(child) { @deleted.add(child) }
  }

  @prune(draft, gone: Set())
}

// Forgets the doubts about tasks that are no longer new, and tells the rest what has turned up.
fn Outbox.update_doubts(edit self, arrivals: [Id]) {
  @doubts.retain(doubt => @added.has(doubt.attempt.call.task()))
  for edit doubt in @doubts { doubt.arrivals.extend(arrivals) }
}
