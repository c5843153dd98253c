// What happens to the queue as the server accepts calls.
part of outbox

// Takes out of the queue what the server has accepted. The user may have changed the task again
// since the call was sent, and those changes stay.
pub fn Outbox.land(edit self, call: Call) {
  require if call is :create(id, _) { @added.has(id) }

  // Nothing that's queued is lost or altered when an edit or a new task lands, even if the user has
  // since given its fields other values.
  claim if call is :update(id, sent) and (old self).queued_edit(id).sets_fields_of(sent) {
    every other: Id { @wanted(other) == (old self).wanted(other) }
  }

  claim if call is :create(_, _) {
    every other: Id { @wanted(other) == (old self).wanted(other) }
  }

  // Every delete stays, and there's no new one.
  claim if call is not :delete(_) {
    every other: Id { @deleted.has(other) == (old @deleted).has(other) }
  }

  // The copy of the server's list changes as that list did.
  claim if call is not :delete(_) { serving.turns(old @known, call, @known) }
  claim if call is :create(id, _) { not @added.has(id) }
  claim @has_nothing_new(old self)

  // It releases no rejected change, except a delete of a task that this one has now left.
  claim if call is not :delete(_) and tree.is_proper(old @known) {
    every id: Id, piece: Part {
      if (old self).is_rejected(id, piece) and not @is_rejected(id, piece) {
        piece is :deletion
          and carries(call, :place)
          and tree.is_above_any(old @known, id, [call.task()])
      }
    }
  }

  proof if tree.is_proper(@known) { tree.parents_exist(@known) }
  match call {
    :create(id, sent) => {
      @known[id] = sent
      @set_edit(id, sent.edit_toward(@added[id]))
      @added.swap_remove(id)
    }
    :update(id, sent) => {
      if sent.place is not none { @unpark_deletes_above(id) }
      @known[id] = @known[id].edited(sent)
      @set_edit(id, @queued_edit(id).without(sent))
    }
    :delete(id) => @land_deletes(Set.of([id]))
  }
}

// A server may tidy a title that it accepts, and `replied` is the one in its reply. That takes the
// place of the one that was sent, unless the user has renamed the task since. Returns the call as
// the server carried it out.
pub fn Outbox.take_title(edit self, call: Call, replied: Text?) -> Call {
  title = replied else return call
  (sent, stored) = match call {
    :create(id, new) => (new.title, Call.create(id, Task { ..new, title }))
    :update(id, change) =>
      (change.title else return call, Call.update(id, Edit { ..change, title }))
    :delete(_) => return call
  }

  if @wanted(call.task())?.title == sent { @fold_in(call.task(), Edit { title }) }
  stored
}

pub fn Outbox.land_deletes(edit self, ids: Set<Id>) {
  // If the server has lost no task that's shown, the list shown stays as it was.
  claim every list: Tree {
    if (old self).shows(list)
        and (old self).has_each_task_once()
        and @has_lost_none_of(old self, list) {
      @shows(list)
    }
  }

  claim tree.is_proper(@known) and tree.is_rest(@known, old @known, ids)
  claim @has_nothing_new(old self)

  @replace_known(tree.without(@known, ids))
}

fn Outbox.replace_known(edit self, take tasks: Tree) {
  spec are_unchanged = every id, item in old tasks { (old @known).get(id) == item }
  claim every list: Tree {
    if (old self).shows(list)
        and (old self).has_each_task_once()
        and @has_lost_none_of(old self, list) {
      if are_unchanged { @shows(list) }
    }
  }

  claim identical(@known, old tasks) and @has_nothing_new(old self)

  draft = @draft()
  gone = Set.of(@known.keys().filter(id => not tasks.has(id)))
  prove every id: Id { gone.has(id) == (@known.has(id) and not tasks.has(id)) }
  @known = tasks
  prove every list: Tree {
    if (old self).shows(list)
        and (old self).has_each_task_once()
        and @has_lost_none_of(old self, list)
        and are_unchanged {
      @only_hidden_are_gone(list, draft, gone)
    }
  }

  @prune(draft, gone)
}

// Takes out of the queue the edits that ask for what the server has already. A rejected one
// stays until the user has dealt with it.
pub fn Outbox.discard_needless_edits(edit self) {
  claim every other: Id { @wanted(other) == (old self).wanted(other) }
  claim identical(self, Outbox { ..old self, edits: @edits })

  for id in @edits.keys() {
    invariant every other: Id { @wanted(other) == (old self).wanted(other) }

    change = @unrejected_edit(id)
    needed = @known[id].edit_toward(@known[id].edited(change))
    @set_edit(id, @queued_edit(id).without(change.without(needed)))
  }
}

// Gives a task another id, wherever it's mentioned.
pub fn Outbox.swap_id(edit self, from: Id, to: Id) {
  // For a task that has just landed, nothing changes but its id. No task, edit or delete is lost,
  // and what was to go under it still does.
  claim if (old self).can_swap(from, to) {
    @wanted(from) is none
      and not @deleted.has(from)
      and every id: Id { id == to or is_renamed(old self, self, id, from, to) }
  }

  // Nothing is parked or released, and its delete may have been parked while it was landing.
  claim every id: Id, piece: Part {
    (piece is :deletion and (id == from or id == to))
      or @rejections.get((id, piece)) == (old @rejections).get((id, piece))
  }

  claim @rejections.get((to, :deletion))
    == ((old @rejections).get((from, :deletion)) else (old @rejections).get((to, :deletion)))

  // The old id still finds it.
  claim every id: Id {
    @current_id(id) == if id == from { to } else { (old self).current_id(id) }
  }

  if @known.swap_remove(from) is some(held) { @known[to] = held }
  if @edits.swap_remove(from) is some(change) { @edits[to] = change }
  if @deleted.swap_remove(from) { @deleted.add(to) }
  if @rejections.swap_remove((from, :deletion)) is some(why) { @rejections[(to, :deletion)] = why }
  if @news.swap_remove(from) is some(news) { @news[to] = news }
  @redirect_causes(from, to)
  @redirect_places(from, to)
  @real_ids[from] = to
}

// The server has `from` but nothing under it, and `to` is an id that's never been used.
spec fn Outbox.can_swap(self, from: Id, to: Id) -> Bool {
  @known.has(from)
    and not @added.has(from)
    and (every _, held in @known { held.place != Place.under(from) })
    and not (@known.has(to) or @added.has(to) or @edits.has(to) or @deleted.has(to))
}

spec fn is_renamed(was: Outbox, now: Outbox, id: Id, from: Id, to: Id) -> Bool {
  new_id = if id == from { to } else { id }
  now.deleted.has(new_id) == was.deleted.has(id)
    and if was.wanted(id) is some(item) {
      now.wanted(new_id) == Task { ..item, place: redirected(item.place, from, to) }
    } else {
      now.wanted(new_id) is none
    }
}

spec fn redirected(place: Place, from: Id, to: Id) -> Place {
  if place == Place.under(from) { :under(to) } else { place }
}

fn Outbox.redirect_places(edit self, from: Id, to: Id) {
  claim identical(self, Outbox { ..old self, added: @added, edits: @edits })
  claim every id: Id { is_redirected(old self, self, id, from, to) }

  ids = @added.keys() + @edits.keys()
  for at, id in ids {
    invariant identical(self, Outbox { ..old self, added: @added, edits: @edits })
    invariant every other: Id {
      if ids[..at].has(other) {
        is_redirected(old self, self, other, from, to)
      } else {
        @added.get(other) == (old @added).get(other)
          and @edits.get(other) == (old @edits).get(other)
      }
    }

    if @queued_place(id) == Place.under(from) { @fold_in(id, Edit { place: :under(to) }) }
  }
}

// Returns the id that a task has now, given one that it has had.
pub fn Outbox.current_id(self, id: Id) -> Id { @real_ids.get(id) else id }

fn Outbox.current_edit(self, change: Edit) -> Edit {
  claim result.title == change.title and result.is_done == change.is_done
  claim if change.place is some(:under(parent)) {
    result.place == Place.under(@current_id(parent))
  } else {
    result.place == change.place
  }

  Edit { ..change, place: change.place.map(place => @current_place(place)) }
}

fn Outbox.current_place(self, place: Place) -> Place {
  if place is :under(parent) { :under(@current_id(parent)) } else { :top }
}

// Brings up to date a call that was planned before its parent had a real id.
pub fn Outbox.with_real_ids(self, call: Call) -> Call {
  // Only the parent's id changes, to the one that the parent has now.
  claim match call {
    :create(id, new) =>
      result == Call.create(id, new.edited(@current_edit(Edit { place: new.place })))
    :update(id, change) => result == Call.update(id, @current_edit(change))
    :delete(_) => result == call
  }

  match call {
    :create(id, new) => :create(id, Task { ..new, place: @current_place(new.place) })
    :update(id, change) => :update(id, @current_edit(change))
    :delete(_) => call
  }
}
