// What happens to a new task whose call got no answer, and was then refused. The refusal may have
// come from something that never looked at the key, so the server may have the task already. Such a
// call is *doubted*, and the task that it may have made is the new task's *copy*.
part of outbox

// `arrivals` has the tasks that have turned up in a fetch since the call. No other task in the list
// can be the one that it made. If one of them is, `theirs` has what other people have done to it.
data Doubt { attempt: Attempt, arrivals: Set<Id> = Set(), theirs: Map<Id, Edit> = Map() }

// Returns the calls that may have created a task, oldest first.
pub fn Outbox.doubted_attempts(self, id: Id) -> List<Attempt> {
  @doubts.filter_map(doubt => if doubt.attempt.call.task() == id { doubt.attempt } else { none })
}

// Returns the older calls for the same new task whose copy may be in the list. Repeating this call
// ahead of them could make a second one.
pub fn Outbox.attempts_ahead_of(self, attempt: Attempt) -> List<Attempt> {
  id = attempt.call.task()
  if not @added.has(id) or @deleted.has(id) { return [] }

  older = @doubts[..@doubts.find_where(doubt => doubt.attempt == attempt) else @doubts.size]
  older
    .filter(doubt => doubt.attempt.call.task() == id and not doubt.arrivals.is_empty())
    .map(doubt => doubt.attempt)
}

pub fn Outbox.is_doubted(self, attempt: Attempt) -> Bool {
  @doubts.any(doubt => doubt.attempt == attempt)
}

// Whether a task with this id could be the one that the attempt created.
pub fn Outbox.may_have_made(self, attempt: Attempt, id: Id) -> Bool {
  not @known.has(id) or @doubts.any(doubt => doubt.attempt == attempt and doubt.arrivals.has(id))
}

// Records that a doubted call made the task `id`. The list was fetched after the server said so.
pub fn Outbox.adopt(edit self, attempt: Attempt, id: Id, title: Text?, take fetched: Tree) {
  call = @take_title(attempt.call, title)
  :create(temporary, sent) = call else panic("only a new task's call is doubted")
  theirs = @doubts.first_where(doubt => doubt.attempt == attempt)?.theirs.get(id) else Edit {}
  @doubts.retain(doubt => doubt.attempt != attempt)
  for edit doubt in @doubts { doubt.arrivals.swap_remove(id) }

  if not fetched.has(id) {
    if @added.has(temporary) { @rejections[(temporary, :addition)] = :deleted_elsewhere(id) }
  } else if @known.has(id) {
    @merge(temporary, sent, id, theirs)
  } else {
    @land_sent(call)
    @swap_id(temporary, id)
  }

  @clear_unanswered()  // A deleted addition that hasn't landed by now never will.
  @refresh(fetched)
}

// Makes one task of a new one and the server's copy of it, which the user has had as two. It takes
// the changes and the subtasks of both, and where the user changed both the new task wins. Its
// changes start from what was sent wherever the copy has one of `theirs`, other people's values.
fn Outbox.merge(edit self, temporary: Id, sent: Task, id: Id, theirs: Edit) {
  if @deleted.has(temporary) { return }  // Deleting one of the two leaves the other.
  wanted = copy @added.get(temporary) else return
  var change = sent.edit_toward(wanted)
  old_draft = @draft()
  protected = @protected()
  shown = @shown()
  if shown.has(temporary) and not shown.has(id) {
    @undelete_alone(id, protected)
    change.place = wanted.place
  }

  @forget(temporary)
  @fold_in(id, change)
  @restart(id, change)
  held = @known[id]
  replaced = held.edit_toward(sent).within(theirs.found_in(held)).within(change)
  @starts[id] = (@starts.get(id) else Edit {}).then(replaced)
  @unpark(:update(id, change))
  @swap_id(temporary, id)
  @park_loops()
  @dispute_after_fetch(Findings {
    old_draft,
    protected: protected.keys().map(other => @current_id(other)),
  })
}

// Takes back a task's delete, but not for the subtasks that the user deleted with it.
fn Outbox.undelete_alone(edit self, id: Id, protected: Tree) {
  draft = @draft()
  @withdraw(:delete(id))
  for child, item in draft {
    if item.place == Place.under(id) and not protected.has(child) { @deleted.add(child) }
  }

  @prune(draft, gone: Set())
}

// Forgets the doubts about tasks that are no longer new, and tells the rest what has turned up and
// what other people have changed.
fn Outbox.update_doubts(edit self, arrivals: [Id], theirs: Map<Id, Edit>) {
  @doubts.retain(doubt => @added.has(doubt.attempt.call.task()))
  for edit doubt in @doubts {
    :create(_, sent) = doubt.attempt.call else panic("only a new task's call is doubted")
    doubt.arrivals.extend(arrivals)
    for id in arrivals { doubt.theirs[id] = sent.edit_toward(@known[id]) }
    for id, change in theirs {
      if doubt.arrivals.has(id) {
        doubt.theirs[id] = (doubt.theirs.get(id) else Edit {}).then(change)
      }
    }
  }
}
