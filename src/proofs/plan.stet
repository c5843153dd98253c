// Lemmas about a plan.
part of plan

// What holds after every call that's added to the plan for `start`.
spec fn Plan.is_on_course(self, start: Outbox, shown: Tree) -> Bool {
  tree.is_proper(@outcome.known)
    and @outcome.has_each_task_once()
    and @outcome.shows(shown)
    and @outcome.has_nothing_new(start)
    and serving.leads_to(start.known, @calls, @outcome.known)
    and (every id, _ in @outcome.known { start.known.has(id) or shown.has(id) })
    and every call in @calls { names_only_tasks_in(call, start.known, shown) }
}

spec fn wants_the_same(was: Outbox, now: Outbox) -> Bool {
  every id: Id {
    now.wanted(id) == was.wanted(id) and now.deleted.has(id) == was.deleted.has(id)
  }
}

proof fn write_stays_on_course(was: Plan, call: Call, now: Plan, start: Outbox, shown: Tree) {
  require was.is_on_course(start, shown), now.calls == was.calls + [call], call is not :delete(_)
  require serving.fits(was.outcome.known, call)
  require serving.turns(was.outcome.known, call, now.outcome.known)
  require wants_the_same(was.outcome, now.outcome), now.outcome.has_nothing_new(was.outcome)
  require if call is :create(id, _) {
    shown.has(id) and not now.outcome.added.has(id)
  } else {
    true
  }

  claim now.is_on_course(start, shown)

  write_keeps_proper(was.outcome.known, call, now.outcome.known)
  serving.one_more_step(start.known, was.calls, was.outcome.known, [call], now.outcome.known)
  prove names_only_tasks_in(call, start.known, shown)
  prove now.outcome.shows(shown)
}

proof fn write_keeps_proper(was: Tree, call: Call, now: Tree) {
  require tree.is_proper(was), call is not :delete(_)
  require serving.fits(was, call), serving.turns(was, call, now)
  claim tree.is_proper(now)

  if call is :create(_, new) { tree.higher_tasks_exist(was, new.place) }
  if call is :update(id, _) { tree.is_not_above_itself(was, id) }
  tree.placing_keeps_proper(was, call.task(), now)
}

// ## Deletes

spec fn is_target(box: Outbox, spared: Set<Id>, id: Id) -> Bool {
  box.known.has(id)
    and not spared.has(id)
    and not box.is_rejected(id, :deletion)
    and (box.deleted.has(id) or box.queued_place(id) is not none)
}

// `calls` deletes just those targets whose parents survive.
spec fn are_topmost(calls: [Call], known: Tree, targets: Set<Id>, survivors: Tree) -> Bool {
  (every call in calls { call is :delete(id) and targets.has(id) }) and every id in targets {
    known.get(id) is some(item) and calls.has(:delete(id)) == tree.has_place(survivors, item.place)
  }
}

proof fn topmost_deletes_suffice(
  known: Tree,
  targets: Set<Id>,
  survivors: Tree,
  calls: [Call],
  now: Tree,
) {
  require tree.is_proper(known),
    are_topmost(calls, known, targets, survivors),
    not targets.is_empty()
  require tree.is_rest(survivors, known, targets), tree.is_rest(now, known, targets)
  claim serving.are_deletes(known, calls, now) and not calls.is_empty()

  prove every id, _ in known {
    now.has(id) == not serving.is_swept(known, calls, :under(id))
  } by {
    sweep_takes_targets(known, targets, survivors, calls, :under(id))
    tree.rest_has_place(survivors, known, targets, :under(id))
    tree.rest_has_place(now, known, targets, :under(id))
  }

  prove serving.is_swept(known, calls, :under(targets.key_at(0)))
}

proof fn sweep_takes_targets(
  known: Tree,
  targets: Set<Id>,
  survivors: Tree,
  calls: [Call],
  place: Place,
) {
  require tree.is_proper(known), are_topmost(calls, known, targets, survivors)
  require tree.is_rest(survivors, known, targets), tree.has_place(known, place)
  claim tree.has_place(survivors, place) == not serving.is_swept(known, calls, place)
  decreases tree.above(known, place).size

  tree.step_up(known, place)
  if place is :under(id) {
    sweep_takes_targets(known, targets, survivors, calls, known[id].place)
  }
}

proof fn spared_tasks_survive(known: Tree, targets: Set<Id>, spared: Set<Id>, now: Tree) {
  require tree.is_proper(known), tree.is_rest(now, known, targets)
  require every id in spared {
    tree.has_parent_in(known, spared, id) and not targets.has(id)
  }

  claim every id in spared { now.has(id) }

  prove every id in spared { now.has(id) } by {
    spared_task_survives(known, targets, spared, now, id)
  }
}

proof fn spared_task_survives(known: Tree, targets: Set<Id>, spared: Set<Id>, now: Tree, id: Id) {
  require tree.is_proper(known), tree.is_rest(now, known, targets), spared.has(id)
  require every other in spared {
    tree.has_parent_in(known, spared, other) and not targets.has(other)
  }

  claim now.has(id)
  decreases tree.above(known, :under(id)).size

  tree.step_up(known, :under(id))
  if known[id].place is :under(parent) { spared_task_survives(known, targets, spared, now, parent) }
}
