// Lemmas about the list that an outbox shows.
part of outbox

// An outbox shows only one list.
pub proof fn shown_is_unique(box: Outbox, one: Tree, other: Tree) {
  require box.shows(one), box.shows(other)
  claim every id: Id { one.get(id) == other.get(id) }

  tree.has_every_task(one, other)
  tree.has_every_task(other, one)
}

// These two have the same changes, apart from what's wanted for one task.
spec fn differs_only_at(was: Outbox, now: Outbox, id: Id) -> Bool {
  identical(was.deleted, now.deleted)
    and every other: Id { other == id or now.wanted(other) == was.wanted(other) }
}

proof fn edit_is_shown(was: Outbox, now: Outbox, id: Id, change: Edit, list: Tree) {
  require was.shows(list), serving.fits(list, :update(id, change))
  require differs_only_at(was, now, id), now.wanted(id) == list[id].edited(change)
  claim shows_effect(was, :update(id, change), now)

  prove every was_shown: Tree, shown: Tree {
    if was.shows(was_shown) and now.shows(shown) {
      serving.fits(was_shown, :update(id, change))
        and serving.turns(was_shown, :update(id, change), shown)
    }
  } by {
    shown_is_unique(was, list, was_shown)
    if change.place is some(place) { tree.same_way_up(list, was_shown, place) }
    edit_turns(was, now, id, change, was_shown, shown)
  }
}

proof fn edit_turns(was: Outbox, now: Outbox, id: Id, change: Edit, was_shown: Tree, shown: Tree) {
  require was.shows(was_shown), now.shows(shown), serving.fits(was_shown, :update(id, change))
  require differs_only_at(was, now, id), now.wanted(id) == was_shown[id].edited(change)
  claim serving.turns(was_shown, :update(id, change), shown)

  tree.has_every_task(shown, was_shown)
  if change.place is some(place) { tree.has_way_down(was_shown, shown, place) }
  tree.has_every_task(was_shown, shown)
}

proof fn addition_is_shown(was: Outbox, now: Outbox, id: Id, new: Task, list: Tree) {
  require was.shows(list), serving.fits(list, :create(id, new))
  require differs_only_at(was, now, id), now.wanted(id) == new, not now.deleted.has(id)
  require every other: Id { was.wanted(other)?.place != Place.under(id) }
  claim shows_effect(was, :create(id, new), now)

  prove every was_shown: Tree, shown: Tree {
    if was.shows(was_shown) and now.shows(shown) {
      serving.fits(was_shown, :create(id, new))
        and serving.turns(was_shown, :create(id, new), shown)
    }
  } by {
    shown_is_unique(was, list, was_shown)
    tree.has_every_task(was_shown, shown)
    prove every other, _ in shown { other == id or was_shown.has(other) } by {
      was_shown_too(was, now, id, was_shown, shown, other)
    }
  }
}

proof fn was_shown_too(was: Outbox, now: Outbox, new: Id, was_shown: Tree, shown: Tree, id: Id) {
  require was.shows(was_shown), now.shows(shown), differs_only_at(was, now, new), shown.has(id)
  require every other: Id { was.wanted(other)?.place != Place.under(new) }
  claim id == new or was_shown.has(id)
  decreases tree.above(shown, :under(id)).size

  tree.step_up(shown, :under(id))
  if shown[id].place is :under(parent) { was_shown_too(was, now, new, was_shown, shown, parent) }
}
