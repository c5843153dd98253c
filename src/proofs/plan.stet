// Lemmas about a plan.
part of plan

// What holds after every call that's added to the plan for `start`.
spec fn Plan.is_on_course(self, start: Outbox, shown: Tree) -> Bool {
  tree.is_proper(@outcome.known)
    and @outcome.has_each_task_once()
    and @outcome.shows(shown)
    and @outcome.has_nothing_new(start)
    and serving.leads_to(start.known, @calls, @outcome.known)
    and (every id, _ in @outcome.known { start.known.has(id) or shown.has(id) })
    and every call in @calls { names_only_tasks_in(call, start.known, shown) }
}

spec fn wants_the_same(was: Outbox, now: Outbox) -> Bool {
  every id: Id {
    now.wanted(id) == was.wanted(id) and now.deleted.has(id) == was.deleted.has(id)
  }
}

proof fn write_stays_on_course(was: Plan, call: Call, now: Plan, start: Outbox, shown: Tree) {
  require was.is_on_course(start, shown), now.calls == was.calls + [call], call is not :delete(_)
  require serving.fits(was.outcome.known, call)
  require serving.turns(was.outcome.known, call, now.outcome.known)
  require wants_the_same(was.outcome, now.outcome), now.outcome.has_nothing_new(was.outcome)
  require if call is :create(id, _) {
    shown.has(id) and not now.outcome.added.has(id)
  } else {
    true
  }

  claim now.is_on_course(start, shown)

  write_keeps_proper(was.outcome.known, call, now.outcome.known)
  serving.one_more_step(start.known, was.calls, was.outcome.known, [call], now.outcome.known)
  prove now.outcome.shows(shown)
}

proof fn write_keeps_proper(was: Tree, call: Call, now: Tree) {
  require tree.is_proper(was), call is not :delete(_)
  require serving.fits(was, call), serving.turns(was, call, now)
  claim tree.is_proper(now)

  if call is :create(_, new) { tree.higher_tasks_exist(was, new.place) }
  tree.placing_keeps_proper(was, call.task(), now)
}

// ## Deletes

spec fn is_target(box: Outbox, spared: Set<Id>, id: Id) -> Bool {
  box.known.has(id)
    and not spared.has(id)
    and not box.is_rejected(id, :deletion)
    and (box.deleted.has(id) or box.queued_place(id) is not none)
}

// `calls` deletes just those targets whose parents survive.
spec fn are_topmost(calls: [Call], known: Tree, targets: Set<Id>, survivors: Tree) -> Bool {
  (every call in calls { call is :delete(id) and targets.has(id) }) and every id in targets {
    known.get(id) is some(item) and calls.has(:delete(id)) == tree.has_place(survivors, item.place)
  }
}

proof fn topmost_deletes_suffice(
  known: Tree,
  targets: Set<Id>,
  survivors: Tree,
  calls: [Call],
  now: Tree,
) {
  require tree.is_proper(known),
    are_topmost(calls, known, targets, survivors),
    not targets.is_empty()
  require tree.is_rest(survivors, known, targets), tree.is_rest(now, known, targets)
  claim serving.are_deletes(known, calls, now) and not calls.is_empty()

  prove every id, _ in known {
    now.has(id) == not serving.is_swept(known, calls, :under(id))
  } by {
    sweep_takes_targets(known, targets, survivors, calls, :under(id))
    tree.rest_has_place(survivors, known, targets, :under(id))
  }
}

proof fn sweep_takes_targets(
  known: Tree,
  targets: Set<Id>,
  survivors: Tree,
  calls: [Call],
  place: Place,
) {
  require tree.is_proper(known), are_topmost(calls, known, targets, survivors)
  require tree.is_rest(survivors, known, targets), tree.has_place(known, place)
  claim tree.has_place(survivors, place) == not serving.is_swept(known, calls, place)
  decreases tree.above(known, place).size

  if place is :under(id) {
    sweep_takes_targets(known, targets, survivors, calls, known[id].place)
  }
}

proof fn spared_tasks_survive(known: Tree, targets: Set<Id>, spared: Set<Id>, now: Tree) {
  require tree.is_proper(known), tree.is_rest(now, known, targets)
  require every id in spared {
    tree.has_parent_in(known, spared, id) and not targets.has(id)
  }

  claim every id in spared { now.has(id) }

  prove every id in spared { now.has(id) } by {
    spared_task_survives(known, targets, spared, now, id)
  }
}

proof fn spared_task_survives(known: Tree, targets: Set<Id>, spared: Set<Id>, now: Tree, id: Id) {
  require tree.is_proper(known), tree.is_rest(now, known, targets), spared.has(id)
  require every other in spared {
    tree.has_parent_in(known, spared, other) and not targets.has(other)
  }

  claim now.has(id)
  decreases tree.above(known, :under(id)).size

  if known[id].place is :under(parent) { spared_task_survives(known, targets, spared, now, parent) }
}

// ## What's left when a round finds nothing to send

spec fn is_final(start: Outbox, outcome: Outbox, shown: Tree) -> Bool {
  all_are_settled(start, outcome.known, shown)
    and (every id in outcome.deleted { delete_has_to_wait(start, outcome, id) })
    and if start.rejections.is_empty() {
      every id, _ in outcome.known { shown.has(id) }
    } else {
      true
    }
}

spec fn all_are_settled(start: Outbox, known: Tree, shown: Tree) -> Bool {
  every id, _ in shown { is_settled(start, known, shown, id) }
}

// Each delete that has been left out of `deletes` has to wait, and with no rejections none has.
spec fn holds_rest_for_cause(start: Outbox, outcome: Outbox, deletes: Set<Id>) -> Bool {
  every id in outcome.deleted {
    deletes.has(id) or (not start.rejections.is_empty() and delete_has_to_wait(start, outcome, id))
  }
}

proof fn settled_tasks_are_in_place(start: Outbox, known: Tree, shown: Tree) {
  require tree.is_proper(known), tree.is_proper(shown), all_are_settled(start, known, shown)
  claim every id, item in shown {
    is_below_rejection(start, shown, :under(id)) or known.get(id)?.place == item.place
  }

  claim if start.rejections.is_empty() {
    every id, item in shown { known.get(id) == item }
  }

  prove every id, item in shown {
    if not is_below_rejection(start, shown, :under(id)) { known.get(id)?.place == item.place }
  } by {
    way_up_is_in_place(start, known, shown, :under(id))
  }
}

// From the top down, each task's parent is in place, so it exists and isn't inside the task.
proof fn way_up_is_in_place(start: Outbox, known: Tree, shown: Tree, place: Place) {
  require tree.is_proper(known), tree.is_proper(shown), all_are_settled(start, known, shown)
  require tree.has_place(shown, place), not is_below_rejection(start, shown, place)
  claim every id in tree.above(shown, place) { known.get(id)?.place == shown.get(id)?.place }
  claim tree.has_place(known, place)
  decreases tree.above(shown, place).size

  tree.step_up(shown, place)
  if place is :under(id) {
    way_up_is_in_place(start, known, shown, shown[id].place)
    tree.same_way_up(shown, known, shown[id].place)
    tree.is_not_above_itself(shown, id)
  }
}

spec fn holds_one_of(known: Tree, id: Id, staying: Tree) -> Bool {
  any other, held in known { staying.has(other) and tree.above(known, held.place).has(id) }
}

proof fn rejected_deletes_have_to_wait(start: Outbox, outcome: Outbox, deletes: Set<Id>) {
  require every id in outcome.deleted { deletes.has(id) or start.is_rejected(id, :deletion) }
  claim holds_rest_for_cause(start, outcome, deletes)
}

proof fn spared_deletes_are_held(
  start: Outbox,
  outcome: Outbox,
  shown: Tree,
  tried: Set<Id>,
  spared: Set<Id>,
  rest: Set<Id>,
) {
  require outcome.shows(shown), holds_rest_for_cause(start, outcome, tried)
  require every id in tried { rest.has(id) or spared.has(id) }
  require every id in tried {
    if spared.has(id) { delete_has_to_wait(start, outcome, id) }
  }

  require if start.rejections.is_empty() {
    every id in spared { shown.has(id) }
  }

  claim holds_rest_for_cause(start, outcome, rest)
}

proof fn other_deletes_have_to_wait(
  start: Outbox,
  outcome: Outbox,
  deletes: Set<Id>,
  spared: Set<Id>,
) {
  require holds_rest_for_cause(start, outcome, deletes), outcome.has_nothing_new(start)
  require every id: Id { not is_target(outcome, spared, id) },
    every id in deletes { not spared.has(id) }
  claim every id in outcome.deleted { delete_has_to_wait(start, outcome, id) }
}

proof fn spared_deletes_have_to_wait(
  start: Outbox,
  outcome: Outbox,
  shown: Tree,
  draft: Tree,
  deletes: Set<Id>,
  staying: Tree,
  spared: Set<Id>,
) {
  require tree.is_proper(outcome.known), outcome.shows(shown), outcome.has_draft(draft)
  require outcome.has_nothing_new(start), all_are_settled(start, outcome.known, shown)
  require tree.is_proper(staying), tree.is_rest(staying, draft, deletes)
  require holds_rest_for_cause(start, outcome, deletes)
  require every id in spared { staying.has(id) or holds_one_of(outcome.known, id, staying) }
  claim every id in deletes {
    if spared.has(id) { delete_has_to_wait(start, outcome, id) }
  }

  claim if start.rejections.is_empty() {
    every id in spared { shown.has(id) }
  }

  claim if start.rejections.is_empty() and every id: Id { not is_target(outcome, spared, id) } {
    every id, _ in outcome.known { shown.has(id) }
  }

  spec known = outcome.known
  prove every id in deletes {
    if spared.has(id) { delete_has_to_wait(start, outcome, id) }
  } by {
    prove not staying.has(id) and holds_one_of(known, id, staying)
    prove every same: Tree, leaver: Id {
      if outcome.has_draft(same) and staying.has(leaver) {
        not tree.above(same, :under(leaver)).has(id)
      }
    } by {
      tree.rest_has_way_up(staying, same, deletes, :under(leaver))
    }
  }

  if start.rejections.is_empty() {
    tree.has_every_task(staying, shown)
    settled_tasks_are_in_place(start, known, shown)
    prove every id, _ in shown {
      every higher in tree.above(known, known[id].place) { shown.has(higher) }
    } by {
      tree.higher_tasks_exist(shown, shown[id].place)
      tree.same_way_up(shown, known, shown[id].place)
    }

    prove every id in spared { shown.has(id) }
    if every id: Id { not is_target(outcome, spared, id) } {
      prove every id, _ in known { tree.follows_parent(known, shown, id) } by {
        prove not is_target(outcome, spared, id)
      }

      tree.has_every_task(known, shown)
    }
  }
}
