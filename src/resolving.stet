// How the user gets rid of a parked change, other than by fixing it.
part of outbox

// Lets the next sync send a task's rejected changes again, as they are.
pub fn Outbox.retry(edit self, named: Id) {
  id = @current_id(named)
  if not Part.all.any(piece => @is_rejected(id, piece)) { fail Refusal.nothing_rejected(id) }
  for piece in Part.all { @rejections.swap_remove((id, piece)) }
}

// Takes changes out of the queue, with those that can't stand without them. Returns them all.
pub fn Outbox.drop(edit self, changes: [Call]) -> List<Call> {
  was_shown = @shown().keys()
  var dropped = List<Call>(), next = copy changes
  while not next.is_empty() {
    for change in next { @withdraw(change) }
    dropped += next
    next = @unsupported_changes(was_shown)
  }

  dropped
}

fn Outbox.withdraw(edit self, change: Call) {
  match change {
    :create(id, _) => @added.swap_remove(id)
    :update(id, fields) => @set_edit(id, @queued_edit(id).without(fields))
    :delete(id) => @deleted.swap_remove(id)
  }

  for piece in parts_of(change) { @rejections.swap_remove((change.task(), piece)) }
}

// Returns the first kind of change that no longer makes sense: those whose parent won't exist, a
// move that makes a loop, or the deletes that would now take a task which was to be kept.
fn Outbox.unsupported_changes(self, was_shown: [Id]) -> List<Call> {
  draft = @draft()
  orphans = draft.keys().filter(id => not tree.has_place(draft, draft[id].place))
  if not orphans.is_empty() { return orphans.map(id => @placing(id)) }
  if @looping_move(draft) is some(id) { return [@placing(id)] }
  @deletes_above(draft, was_shown).map(id => Call.delete(id))
}

// Returns the queued change that gives a task its place.
fn Outbox.placing(self, id: Id) -> Call {
  if @added.get(id) is some(new) { return :create(id, new) }
  :update(id, Edit { place: @queued_place(id) })
}

// Returns a task whose queued move would put it inside itself.
fn Outbox.looping_move(self, draft: Tree) -> Id? {
  if tree.is_sound(draft) { return none }
  @edits.keys().last_where(id => {
    draft[id].place != @known[id].place and tree.is_inside(draft, draft[id].place, id)
  })
}

fn Outbox.deletes_above(self, draft: Tree, ids: [Id]) -> List<Id> {
  @deleted.intersection(tree.ancestors(draft, ids.filter(id => draft.has(id)))).keys()
}
