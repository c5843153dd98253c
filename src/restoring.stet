// How the user takes back a delete.
part of outbox

// Takes back a task's delete, whether it's queued or parked. Returns the id that the task has now.
pub fn Outbox.restore(edit self, named: Id) -> Id {
  id = @current_id(named)
  draft = @draft()
  if not draft.has(id) { fail Refusal.nothing_to_restore(id) }
  if @outermost_delete_above(draft, id) is some(holder) { fail Refusal.under_deleted(id, holder) }
  if not @deleted.has(id) { fail Refusal.not_deleted(id) }

  @withdraw(:delete(id))
  id
}

fn Outbox.outermost_delete_above(self, draft: Tree, id: Id) -> Id? {
  var outermost: Id? = none, place = draft[id].place
  while place is :under(parent) {
    if @deleted.has(parent) { outermost = parent }
    place = draft[parent].place
  }

  outermost
}
