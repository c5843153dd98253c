// Lemmas about the list that an outbox shows.
part of outbox

// An outbox shows only one list.
pub proof fn shown_is_unique(box: Outbox, one: Tree, other: Tree) {
  require box.shows(one), box.shows(other)
  claim every id: Id { one.get(id) == other.get(id) }

  tree.has_every_task(one, other)
  tree.has_every_task(other, one)
}

// These two have the same changes, apart from what's wanted for one task.
spec fn differs_only_at(was: Outbox, now: Outbox, id: Id) -> Bool {
  identical(was.deleted, now.deleted)
    and every other: Id { other == id or now.wanted(other) == was.wanted(other) }
}

proof fn edit_is_shown(was: Outbox, now: Outbox, id: Id, change: Edit, list: Tree) {
  require was.shows(list), serving.fits(list, :update(id, change))
  require differs_only_at(was, now, id), now.wanted(id) == list[id].edited(change)
  claim shows_effect(was, :update(id, change), now)

  prove every was_shown: Tree, shown: Tree {
    if was.shows(was_shown) and now.shows(shown) {
      serving.fits(was_shown, :update(id, change))
        and serving.turns(was_shown, :update(id, change), shown)
    }
  } by {
    shown_is_unique(was, list, was_shown)
    if change.place is some(place) { tree.same_way_up(list, was_shown, place) }
    edit_turns(was, now, id, change, was_shown, shown)
  }
}

proof fn edit_turns(was: Outbox, now: Outbox, id: Id, change: Edit, was_shown: Tree, shown: Tree) {
  require was.shows(was_shown), now.shows(shown), serving.fits(was_shown, :update(id, change))
  require differs_only_at(was, now, id), now.wanted(id) == was_shown[id].edited(change)
  claim serving.turns(was_shown, :update(id, change), shown)

  tree.has_every_task(shown, was_shown)
  if change.place is some(place) { tree.has_way_down(was_shown, shown, place) }
  tree.has_every_task(was_shown, shown)
}

proof fn addition_is_shown(was: Outbox, now: Outbox, id: Id, new: Task, list: Tree) {
  require was.shows(list), serving.fits(list, :create(id, new))
  require differs_only_at(was, now, id), now.wanted(id) == new, not now.deleted.has(id)
  require every other: Id { was.wanted(other)?.place != Place.under(id) }
  claim shows_effect(was, :create(id, new), now)

  prove every was_shown: Tree, shown: Tree {
    if was.shows(was_shown) and now.shows(shown) {
      serving.fits(was_shown, :create(id, new))
        and serving.turns(was_shown, :create(id, new), shown)
    }
  } by {
    shown_is_unique(was, list, was_shown)
    tree.has_every_task(was_shown, shown)
    prove every other, _ in shown { other == id or was_shown.has(other) } by {
      was_shown_too(was, now, id, was_shown, shown, other)
    }
  }
}

proof fn was_shown_too(was: Outbox, now: Outbox, new: Id, was_shown: Tree, shown: Tree, id: Id) {
  require was.shows(was_shown), now.shows(shown), differs_only_at(was, now, new), shown.has(id)
  require every other: Id { was.wanted(other)?.place != Place.under(new) }
  claim id == new or was_shown.has(id)
  decreases tree.above(shown, :under(id)).size

  if shown[id].place is :under(parent) { was_shown_too(was, now, new, was_shown, shown, parent) }
}

// `marked` is the outbox with the delete added, before anything has been forgotten.
proof fn delete_is_shown(was: Outbox, marked: Outbox, now: Outbox, id: Id, list: Tree) {
  require was.shows(list), list.has(id)
  require every shown: Tree {
    if now.shows(shown) { marked.shows(shown) }
  }

  require every other: Id {
    marked.wanted(other) == was.wanted(other)
      and marked.deleted.has(other) == (other == id or was.deleted.has(other))
  }

  claim shows_effect(was, :delete(id), now)

  prove every was_shown: Tree, shown: Tree {
    if was.shows(was_shown) and now.shows(shown) {
      serving.fits(was_shown, :delete(id)) and serving.turns(was_shown, :delete(id), shown)
    }
  } by {
    shown_is_unique(was, list, was_shown)
    prove marked.shows(shown)
    tree.has_every_task(shown, was_shown)

    prove every other, _ in was_shown {
      shown.has(other) == not tree.above(was_shown, :under(other)).has(id)
    } by {
      tree.rest_lacks_family(shown, was_shown, id, :under(other))
    }
  }
}

// ## Forgetting tasks

// No task has been added, and nothing has been rejected.
pub spec fn Outbox.has_nothing_new(self, was: Outbox) -> Bool {
  (every id, _ in @added { was.added.has(id) })
    and every key, _ in @rejections { was.rejections.has(key) }
}

spec fn Outbox.only_hidden_are_gone(self, list: Tree, draft: Tree, gone: Set<Id>) -> Bool {
  @shows(list)
    and tree.is_rest(list, draft, @deleted)
    and @has_each_task_once()
    and every id in gone {
      not list.has(id)
        and not @known.has(id)
        and (@queued_place(id) is none or @queued_place(id) == draft.get(id)?.place)
    }
}

// Each forgotten task is hidden, and so is any task that takes what it left.
spec fn are_hidden(forgotten: Map<Place, Legacy>, list: Tree) -> Bool {
  every place, legacy in forgotten {
    not tree.has_place(list, place)
      and (legacy.is_deleted or not tree.has_place(list, legacy.place))
  }
}

pub spec fn Outbox.has_draft(self, draft: Tree) -> Bool {
  (every id: Id { draft.get(id) == @wanted(id) }) and @has_each_task_once()
}

spec fn Outbox.has_forgotten(self, forgotten: Map<Place, Legacy>) -> Bool {
  every place, legacy in forgotten {
    legacy.is_deleted and place is :under(id) and not @added.has(id) and not @known.has(id)
  }
}

// ## Landing

pub spec fn Outbox.has_each_task_once(self) -> Bool {
  every id, _ in @added { not @known.has(id) }
}

// The server still has each task in the list that it had.
pub spec fn Outbox.has_lost_none_of(self, was: Outbox, list: Tree) -> Bool {
  every id, _ in list { @known.has(id) or not was.known.has(id) }
}

spec fn is_redirected(was: Outbox, now: Outbox, id: Id, from: Id, to: Id) -> Bool {
  if was.added.get(id) is some(new) {
    now.added.get(id) == Task { ..new, place: redirected(new.place, from, to) }
  } else {
    change = was.queued_edit(id)
    not now.added.has(id)
      and now.queued_edit(id)
        == Edit { ..change, place: change.place.map(place => redirected(place, from, to)) }
  }
}

// ## Dropping

spec fn Outbox.is_queued(self, id: Id, piece: Part) -> Bool {
  match piece {
    :addition => @added.has(id)
    :title => @queued_edit(id).title is not none
    :place => @queued_edit(id).place is not none
    :status => @queued_edit(id).is_done is not none
    :deletion => @deleted.has(id)
  }
}

spec fn Outbox.has_same(self, was: Outbox, id: Id, piece: Part) -> Bool {
  match piece {
    :addition => @added.get(id) == was.added.get(id)
    :title => @queued_edit(id).title == was.queued_edit(id).title
    :place => @queued_edit(id).place == was.queued_edit(id).place
    :status => @queued_edit(id).is_done == was.queued_edit(id).is_done
    :deletion => @deleted.has(id) == was.deleted.has(id)
  }
}

spec fn lists(calls: [Call], id: Id, piece: Part) -> Bool {
  any call in calls { call.task() == id and carries(call, piece) }
}

spec fn carries(call: Call, piece: Part) -> Bool {
  match piece {
    :addition => call is :create(_, _)
    :title => call is :update(_, Edit { title: some(_), .. })
    :place => call is :update(_, Edit { place: some(_), .. })
    :status => call is :update(_, Edit { is_done: some(_), .. })
    :deletion => call is :delete(_)
  }
}

spec fn Outbox.may_depend(self, change: Call) -> Bool {
  match change {
    :create(id, _) => @added.get(id) is some(new) and @lacks_place(new.place)
    :update(_, fields) => fields.title is none and fields.is_done is none
    :delete(_) => true
  }
}

proof fn losses_add_up(
  first: Outbox,
  was: Outbox,
  now: Outbox,
  dropped: [Call],
  next: [Call],
  named: [Call],
) {
  require was.reports_losses(first, dropped), now.reports_losses(was, next)
  claim now.reports_losses(first, dropped + next)
  claim every change in named {
    if was.lacks(change) { now.lacks(change) }
  }

  claim every id in now.deleted { first.deleted.has(id) }
  claim if first.has_each_task_once() { now.has_each_task_once() }
  claim if was.loses_only_dependents(first, named)
      and every change in next { named.has(change) or was.may_depend(change) } {
    now.loses_only_dependents(first, named)
  }

  only_loses(first, was, dropped)
  only_loses(was, now, next)
}

// The same, a kind of change at a time.
proof fn only_loses(was: Outbox, now: Outbox, dropped: [Call]) {
  require now.reports_losses(was, dropped)
  claim every id: Id {
    now.has_same(was, id, :addition) or not now.is_queued(id, :addition)
  }

  claim every id: Id {
    now.has_same(was, id, :title) or not now.is_queued(id, :title)
  }

  claim every id: Id {
    now.has_same(was, id, :place) or not now.is_queued(id, :place)
  }

  claim every id: Id {
    now.has_same(was, id, :status) or not now.is_queued(id, :status)
  }

  claim every id: Id {
    now.has_same(was, id, :deletion) or not now.is_queued(id, :deletion)
  }
}

proof fn undeleted_are_shown(box: Outbox, draft: Tree, ancestors: Set<Id>, ids: [Id]) {
  require every id: Id { draft.get(id) == box.wanted(id) }
  require every id in ids { not draft.has(id) or is_undeleted(box, draft, ancestors, id) }
  require every id in ancestors { is_undeleted(box, draft, ancestors, id) }
  claim box.hides_none_of(ids)

  prove every proper: Tree, shown: Tree {
    if box.has_draft(proper) and tree.is_proper(proper) and box.shows(shown) {
      every id in ids { shown.has(id) or not proper.has(id) }
    }
  } by {
    prove every id in ids {
      if proper.has(id) { shown.has(id) }
    } by {
      undeleted_is_shown(box, proper, ancestors, shown, id)
    }
  }
}

spec fn is_undeleted(box: Outbox, draft: Tree, ancestors: Set<Id>, id: Id) -> Bool {
  tree.has_parent_in(draft, ancestors, id) and not box.deleted.has(id)
}

proof fn undeleted_is_shown(box: Outbox, draft: Tree, ancestors: Set<Id>, shown: Tree, id: Id) {
  require box.has_draft(draft), tree.is_proper(draft), box.shows(shown)
  require is_undeleted(box, draft, ancestors, id)
  require every other in ancestors { is_undeleted(box, draft, ancestors, other) }
  claim shown.has(id)
  decreases tree.above(draft, :under(id)).size

  if draft[id].place is :under(parent) { undeleted_is_shown(box, draft, ancestors, shown, parent) }
}

// ## Restoring

proof fn fewer_deletes_hide_less(was: Outbox, now: Outbox, was_shown: Tree, shown: Tree) {
  require was.shows(was_shown), now.shows(shown), now.differs_only_in_deletes(was)
  claim every id, item in was_shown { shown.get(id) == item }

  tree.has_every_task(was_shown, shown)
}

proof fn uncovered_is_shown(box: Outbox, draft: Tree, shown: Tree, id: Id) {
  require every other: Id { draft.get(other) == box.wanted(other) }
  require tree.is_proper(draft), box.shows(shown), draft.has(id), not box.deleted.has(id)
  require every other in tree.above(draft, draft[id].place) { not box.deleted.has(other) }
  claim shown.has(id)

  tree.rest_has_place(shown, draft, box.deleted, draft[id].place)
}

spec fn Outbox.adds_delete(self, was: Outbox, id: Id) -> Bool {
  identical(self, Outbox {
    ..was,
    deleted: @deleted,
    rejections: @rejections,
    news: @news,
    causes: @causes,
  })
    and (every other: Id {
      @deleted.has(other) == (other == id or was.deleted.has(other))
    })
    and (every other: Id, piece: Part {
      (other == id and piece is :deletion)
        or @rejections.get((other, piece)) == was.rejections.get((other, piece))
    })
    and @cause_of(id) == id
    and every other in was.deleted { @cause_of(other) != id }
}

// Deleting one of the server's tasks and restoring it straight away leaves the same changes queued,
// and so the same list.
//
// Nothing calls this, and it's here only to be proved. The rule is about two commands in a row, so
// it can't be a claim on either, and they edit the outbox, so it can't be a lemma.
pub fn restore_undoes_delete(take box: Outbox, id: Id) -> ProofOnly<Bool> {
  require box.is_sound(), box.current_id(id) == id, box.known.has(id), box.shown().has(id)
  claim if succeeds { result }
  claim succeeds or (old box).unanswered?.call is some(:delete(_))

  spec was = box
  shown = box.shown()
  draft = box.draft()
  prove tree.is_proper(draft)
  proof tree.rest_has_way_up(shown, draft, box.deleted, draft[id].place)
  proof tree.is_not_above_itself(draft, id)
  box.delete(id)
  prove box.adds_delete(was, id)
  prove identical(box.draft(), draft)
  _ = box.restore(id)
  prove box.differs_only_in_deletes(was)
  prove every other: Id { box.deleted.has(other) == was.deleted.has(other) }
  proof_only(box.differs_only_in_deletes(was) and box.deleted == was.deleted and box.shows(shown))
}
