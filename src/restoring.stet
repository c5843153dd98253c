// How the user takes back a delete.
part of outbox

// Takes back a task's delete, whether it's queued or parked. Returns the id that the task has now.
pub fn Outbox.restore(edit self, named: Id) -> Id {
  id = @current_id(named)
  draft = @draft()
  if not draft.has(id) {
    // A new task whose call is unanswered has been forgotten, but that call will bring it back.
    if @unanswered?.call is some(:create(sent, _)) and sent == id {
      fail Refusal.outcome_unknown(id)
    }

    fail Refusal.nothing_to_restore(id)
  }

  if @outermost_delete_above(draft, id) is some(holder) { fail Refusal.under_deleted(id, holder) }
  if not @deleted.has(id) { fail Refusal.not_deleted(id) }

  @check_none_may_have_gone(draft, undone: Set.of([id]))
  @withdraw(:delete(id))
  @overdue = @overdue.filter(change => change is not :delete(_) or @is_pending(change))
  id
}

// An unanswered delete may have landed, so what it would take isn't shown until a fetch has it.
fn Outbox.check_none_may_have_gone(self, draft: Tree, undone: Set<Id>) {
  some(:delete(sent)) = @unanswered?.call else return
  restored = tree.without(draft, @deleted.difference(undone))
  left = tree.without(@known, Set.of([sent]))
  if @known.any((id, _) => restored.has(id) and not left.has(id)) {
    fail Refusal.outcome_unknown(sent)
  }
}

fn Outbox.outermost_delete_above(self, draft: Tree, id: Id) -> Id? {
  var outermost: Id? = none, place = draft[id].place
  while place is :under(parent) {
    if @deleted.has(parent) { outermost = parent }
    place = draft[parent].place
  }

  outermost
}
