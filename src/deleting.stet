// How a delete is queued, what it would take, and how a task that has gone is forgotten.
//
// A subtask that a delete took may later get a delete of its own, if the server has it elsewhere.
// That looks just like one that the user asked for, so each task that's taken has a *cause*.
part of outbox

// Deletes a task and all that's under it.
pub fn Outbox.delete(edit self, named: Id) {
  // It's refused only if the task isn't shown.
  spec target = (old @current_id(named))
  claim succeeds == (old self).shown().has(target)
  spec was_consistent = (old self).is_consistent()
  claim if succeeds and was_consistent { shows_effect(old self, :delete(target), self) }
  claim if fails { identical(self, old self) }

  // The server may reject the delete, so the tasks that it has keep their renames and completions.
  claim identical(@known, old @known)
  claim if was_consistent {
    every other, _ in @known { keeps_title_and_status(old self, self, other) }
  }

  // For one of the server's tasks it adds just that delete, which is the cause of no other.
  claim if succeeds and was_consistent and @known.has(target) { @adds_delete(old self, target) }

  id = @current_id(named)
  shown = @shown()
  check_exists(shown, id)
  earlier = copy @deleted
  @record_cause(id, shown)
  @deleted.add(id)
  spec marked = self
  @prune(@draft(), gone: Set())
  @dispute_after_delete(earlier)
  proof if was_consistent { delete_is_shown(old self, marked, self, id, shown) }
}

spec fn keeps_title_and_status(was: Outbox, now: Outbox, id: Id) -> Bool {
  now.queued_edit(id).title == was.queued_edit(id).title
    and now.queued_edit(id).is_done == was.queued_edit(id).is_done
}

// ## What the deletes would take

// Returns the tasks that each of these deletes would take, including the one that it names.
fn Outbox.taken_by(self, deletes: Set<Id>) -> Map<Id, Set<Id>> {
  if deletes.is_empty() { Map() } else { tree.families(@draft(), deletes) }
}

// Returns the deletes that have one of these tasks under them.
fn Outbox.deletes_above(self, draft: Tree, ids: [Id]) -> List<Id> {
  spec are_undeleted = every id in ids { not @deleted.has(id) }
  claim if result.is_empty() and are_undeleted and (every id: Id { draft.get(id) == @wanted(id) }) {
    @hides_none_of(ids)
  }

  // Each of them is queued, and would take one of those tasks.
  claim every id in result { @deleted.has(id) }
  claim if tree.is_proper(draft) {
    every id in result { tree.is_above_any(draft, id, ids) }
  }

  ancestors = tree.ancestors(draft, ids.filter(id => draft.has(id)))
  deletes = @deleted.intersection(ancestors).keys()
  proof if deletes.is_empty()
      and are_undeleted
      and (every id: Id { draft.get(id) == @wanted(id) }) {
    undeleted_are_shown(self, draft, ancestors, ids)
  }

  deletes
}

spec fn Outbox.hides_none_of(self, ids: [Id]) -> Bool {
  every draft: Tree, shown: Tree {
    if @has_draft(draft) and tree.is_proper(draft) and @shows(shown) {
      every id in ids { shown.has(id) or not draft.has(id) }
    }
  }
}

// ## Causes

// Returns the task that the user named in the delete which took this one out of the list.
fn Outbox.cause_of(self, id: Id) -> Id { @causes.get(id) else id }

// Whether this task is only being deleted along with one above it, whose delete has yet to land.
fn Outbox.follows_another_delete(self, id: Id) -> Bool {
  @deletes_above(@draft(), [id]).any(holder => @cause_of(holder) == @cause_of(id))
}

// Records what a delete is about to take from the list shown, which has parents first.
fn Outbox.record_cause(edit self, id: Id, shown: Tree) {
  claim identical(self, Outbox { ..old self, causes: @causes })
  claim every other, cause in @causes { cause != id or shown.has(other) }
  claim if shown.has(id) { @cause_of(id) == id }

  @causes.retain((other, cause) => cause != id and not shown.has(other))
  for other, item in shown {
    if item.place is :under(parent) and @cause_of(parent) == id { @causes[other] = id }
  }
}

fn Outbox.redirect_causes(edit self, from: Id, to: Id) {
  if @causes.swap_remove(from) is some(cause) { @causes[to] = cause }
  for _, edit cause in @causes {
    if cause == from { cause = to }
  }
}

// ## Forgetting tasks

// What a task that's been forgotten leaves to the tasks that were under it.
data Legacy { place: Place, is_deleted: Bool }

// Forgets the tasks in `gone`, which the server no longer has, and the deleted new tasks that it
// never needs to see. A task that was to go under one of them takes over its place, and its delete.
// `draft` is from before they went.
fn Outbox.prune(edit self, draft: Tree, gone: Set<Id>) {
  // If only hidden tasks have gone, the list shown stays as it was.
  claim every list: Tree {
    if (old self).only_hidden_are_gone(list, draft, gone) { @shows(list) }
  }

  spec none_are_gone = gone.is_empty() and (old self).has_draft(draft)
  claim if none_are_gone {
    every list: Tree {
      if @shows(list) { (old self).shows(list) }
    }
  }

  spec is_idle = gone.is_empty()
    and every id in old @deleted { not (old @added).has(id) or (old self).may_be_landing(id) }
  claim if is_idle { identical(self, old self) }

  claim identical(@known, old @known) and @has_nothing_new(old self)
  claim every id: Id {
    gone.has(id) or (old @added).has(id) or keeps_title_and_status(old self, self, id)
  }

  var forgotten = Map<Place, Legacy>()
  rows = tree.outline(draft)
  for at, row in rows {
    invariant identical(@known, old @known) and @has_nothing_new(old self)
    invariant every id: Id {
      gone.has(id) or (old @added).has(id) or keeps_title_and_status(old self, self, id)
    }

    invariant if none_are_gone {
      every list: Tree {
        if @shows(list) { (old self).shows(list) }
      }
    }

    invariant if is_idle { identical(self, old self) and forgotten.is_empty() }
    invariant if none_are_gone { @has_forgotten(forgotten) }
    invariant every later in rows[at..] {
      @wanted(later.id) == (old self).wanted(later.id)
        and @queued_place(later.id) == (old self).queued_place(later.id)
        and @deleted.has(later.id) == (old @deleted).has(later.id)
    }

    invariant every list: Tree {
      if (old self).only_hidden_are_gone(list, draft, gone) {
        @shows(list) and are_hidden(forgotten, list)
      }
    }

    id = row.id
    place = draft[id].place
    prove every later in rows[at + 1..] { later.id != id }
    spec before = self
    if forgotten.get(place) is some(legacy) and (gone.has(id) or @queued_place(id) is not none) {
      @fold_in(id, Edit { place: legacy.place })
      if legacy.is_deleted { @deleted.add(id) }
    }

    prove every other: Id {
      other == id
        or (@wanted(other) == before.wanted(other)
          and @deleted.has(other) == before.deleted.has(other))
    }

    prove every list: Tree {
      if (old self).only_hidden_are_gone(list, draft, gone) { @shows(list) }
    }

    prove every list: Tree {
      if (old self).only_hidden_are_gone(list, draft, gone) and gone.has(id) {
        @deleted.has(id) or not tree.has_place(list, @queued_place(id) else place)
      }
    }

    prove if none_are_gone {
      every list: Tree {
        if @shows(list) { before.shows(list) }
      }
    }

    if gone.has(id) or (@added.has(id) and @deleted.has(id) and not @may_be_landing(id)) {
      legacy = Legacy { place: @queued_place(id) else place, is_deleted: @deleted.has(id) }
      forgotten[:under(id)] = legacy
      @forget(id)
    }
  }
}

fn Outbox.forget(edit self, id: Id) {
  claim identical(@known, old @known) and @has_nothing_new(old self)
  claim not @added.has(id) and not @edits.has(id) and not @deleted.has(id)
  claim every other: Id {
    other == id
      or (@added.get(other) == (old @added).get(other)
        and @edits.get(other) == (old @edits).get(other)
        and @deleted.has(other) == (old @deleted).has(other))
  }

  @added.swap_remove(id)
  @edits.swap_remove(id)
  @deleted.swap_remove(id)
  @causes.swap_remove(id)
  for piece in Part.all { @rejections.swap_remove((id, piece)) }
}
