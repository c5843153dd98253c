// What happens to the queue as the server accepts calls.
part of outbox

// Takes out of the queue what the server has accepted. The user may have changed the task again
// since the call was sent, and those changes stay.
pub fn Outbox.land(edit self, call: Call) {
  // Nothing that's queued is lost or altered when an edit or a new task lands.
  claim if call is :update(id, sent) and sent.without((old self).queued_edit(id)).is_empty() {
    every other: Id { @wanted(other) == (old self).wanted(other) }
  }

  claim if call is :create(id, _) and (old @added).has(id) {
    every other: Id { @wanted(other) == (old self).wanted(other) }
  }

  match call {
    :create(id, sent) => {
      @known[id] = sent
      if @added.swap_remove(id) is some(wanted) {
        @set_edit(id, sent.edit_toward(wanted))
      } else {
        @deleted.add(id)
      }
    }
    :update(id, sent) => {
      if sent.place is not none { @unpark_deletes_above(id) }
      @known[id] = @known[id].edited(sent)
      @set_edit(id, @queued_edit(id).without(sent))
    }
    :delete(id) => @land_deletes(Set.of([id]))
  }
}

pub fn Outbox.land_deletes(edit self, ids: Set<Id>) { @replace_known(tree.without(@known, ids)) }

fn Outbox.replace_known(edit self, take tasks: Tree) {
  draft = @draft()
  gone = Set.of(@known.keys().filter(id => not tasks.has(id)))
  @known = tasks
  @prune(draft, gone)
}

// Takes out of the queue the edits that ask for what the server has already. A rejected one
// stays until the user has dealt with it.
pub fn Outbox.discard_needless_edits(edit self) {
  claim every other: Id { @wanted(other) == (old self).wanted(other) }

  for id in @edits.keys() {
    invariant every other: Id { @wanted(other) == (old self).wanted(other) }

    change = @unrejected_edit(id)
    needed = @known[id].edit_toward(@known[id].edited(change))
    @set_edit(id, @queued_edit(id).without(change.without(needed)))
  }
}

// Gives a task another id, wherever it's mentioned.
pub fn Outbox.swap_id(edit self, from: Id, to: Id) {
  if @known.swap_remove(from) is some(held) { @known[to] = held }
  if @edits.swap_remove(from) is some(change) { @edits[to] = change }
  if @deleted.swap_remove(from) { @deleted.add(to) }
  @redirect_places(from, to)
  @real_ids[from] = to
}

fn Outbox.redirect_places(edit self, from: Id, to: Id) {
  for id in @added.keys() + @edits.keys() {
    if @queued_place(id) == Place.under(from) { @fold_in(id, Edit { place: :under(to) }) }
  }
}

// Returns the id that a task has now, given one that it has had.
pub fn Outbox.current_id(self, id: Id) -> Id { @real_ids.get(id) else id }

fn Outbox.current_edit(self, change: Edit) -> Edit {
  Edit { ..change, place: change.place.map(place => @current_place(place)) }
}

fn Outbox.current_place(self, place: Place) -> Place {
  if place is :under(parent) { :under(@current_id(parent)) } else { :top }
}

// Brings up to date a call that was planned before its parent had a real id.
pub fn Outbox.with_real_ids(self, call: Call) -> Call {
  match call {
    :create(id, new) => :create(id, Task { ..new, place: @current_place(new.place) })
    :update(id, change) => :update(id, @current_edit(change))
    :delete(_) => call
  }
}
