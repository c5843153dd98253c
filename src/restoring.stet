// How the user takes back a delete.
//
// A subtask that a delete took may later get a delete of its own, if the server has it elsewhere.
// That looks just like one that the user asked for, so each delete records which tasks it took.
part of outbox

// Returns the task that the user named in the delete which took this one out of the list.
fn Outbox.cause_of(self, id: Id) -> Id { @causes.get(id) else id }

// Records what a delete is about to take from the list shown, which has parents first.
fn Outbox.record_cause(edit self, id: Id, shown: Tree) {
  @causes.retain((other, cause) => cause != id and not shown.has(other))
  for other, item in shown {
    if item.place is :under(parent) and @cause_of(parent) == id { @causes[other] = id }
  }
}

fn Outbox.redirect_causes(edit self, from: Id, to: Id) {
  if @causes.swap_remove(from) is some(cause) { @causes[to] = cause }
  for _, edit cause in @causes {
    if cause == from { cause = to }
  }
}

// Takes back a task's delete, whether it's queued or parked. Returns the id that the task has now.
pub fn Outbox.restore(edit self, named: Id) -> Id {
  id = @current_id(named)
  draft = @draft()
  if not draft.has(id) {
    // A new task whose call is unanswered has been forgotten, but that call will bring it back.
    if @unanswered?.call is some(:create(sent, _)) and sent == id {
      fail Refusal.outcome_unknown(id)
    }

    fail Refusal.nothing_to_restore(id)
  }

  if @outermost_delete_above(draft, id) is some(holder) { fail Refusal.under_deleted(id, holder) }
  if not @deleted.has(id) { fail Refusal.not_deleted(id) }

  // If this delete only followed from another, it stands for just the part that's under the task.
  cause = @cause_of(id)
  undone = @deleted.filter(other => {
    @cause_of(other) == cause and (cause == id or tree.is_inside(draft, :under(other), id))
  })

  @check_none_may_have_gone(draft, undone)
  for other in undone { @withdraw(:delete(other)) }
  @dispute_deletes_given(draft, Set.of(@causes.keys().filter(other => @causes[other] == cause)))
  @causes.retain((_, named_task) => named_task != id)
  @overdue = @overdue.filter(change => change is not :delete(_) or @is_pending(change))
  id
}

// Disputes each delete that someone has moved one of these tasks into. That parked nothing at the
// time, since the user had deleted them too.
fn Outbox.dispute_deletes_given(edit self, draft: Tree, wanted_back: Set<Id>) {
  for holder in @deletes_above(draft, wanted_back.keys()) {
    if @news.get(holder) is some(news) and news.has_any(wanted_back) { @dispute(holder, Set()) }
  }
}

// An unanswered delete may have landed, so what it would take isn't shown until a fetch has it.
fn Outbox.check_none_may_have_gone(self, draft: Tree, undone: Set<Id>) {
  some(:delete(sent)) = @unanswered?.call else return
  restored = tree.without(draft, @deleted.difference(undone))
  left = tree.without(@known, Set.of([sent]))
  if @known.any((id, _) => restored.has(id) and not left.has(id)) {
    fail Refusal.outcome_unknown(sent)
  }
}

fn Outbox.outermost_delete_above(self, draft: Tree, id: Id) -> Id? {
  var outermost: Id? = none, place = draft[id].place
  while place is :under(parent) {
    if @deleted.has(parent) { outermost = parent }
    place = draft[parent].place
  }

  outermost
}
