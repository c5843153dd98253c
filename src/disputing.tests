// What a sync may delete, on generated queues.
import ./model { Model, Pick, Step }
import ./rounds { Round, play }

// A task is only deleted by us if the user saw it go, or retried a delete that held it.
fn check_deletes(take box: Outbox, take server: Model, rounds: [Round]) {
  var agreed = Set<Id>(), fetched: Tree = Map()
  play(edit box, edit server, rounds, (stage, current, list) => match stage {
    :starting => agreed.extend(current.shown().keys())
    :changed => {
      shown = current.shown()
      agreed.retain(id => not shown.has(id))
    }
    :fetched => fetched = list.fetch()
    :synced => {
      left = list.fetch()
      expect fetched.all((id, _) => left.has(id) or agreed.has(id))
    }
    :retrying(id) if current.is_rejected(id, :deletion) => {
      draft = current.draft()
      agreed.extend(draft.keys().filter(other => tree.is_inside(draft, :under(other), id)))
    }
    else => {}
  })
}

test "no sync deletes a task that the user didn't" (rounds: [Round; 4]) {
  (box, server) = model.synced(model.five_tasks)
  check_deletes(box, server, rounds)
}

test "no sync deletes a hidden task that someone moves between two later deletes" {
  (box, server) = model.synced(model.five_tasks)
  first = Round { ours: [:delete(4)], theirs: [:move(1, 4)] }
  second = Round { ours: [:delete(0), :delete(0)], theirs: [:move(1, 0)] }
  check_deletes(box, server, [first, second])
}

test "no sync deletes a disputed delete's task that a drop puts under another delete" {
  (box, server) = model.synced([:add(:a, none), :add(:a, 0), :add(:a, none)])
  first = Round { ours: [:move(1, none), :delete(0)], pinned: 2 }
  second = Round { ours: [:delete(0)], theirs: [:move(2, 1)], dropped: 0 }
  check_deletes(box, server, [first, second, Round {}])
}

test "no sync deletes unasked for any step of theirs, after a delete and before two steps" {
  set_time_limit(120s)
  (box, server) = model.synced([:add(:a, none), :add(:a, 0), :add(:a, none), :add(:a, none)])
  deleted: Pick = each(0, 1, 2)
  steps = model.reshaping_steps(3)
  for theirs in model.reshaping_steps(4) {
    first = Round { ours: [:delete(deleted)], theirs: [theirs] }
    for second in steps {
      for third in steps {
        check_deletes(box, server, [first, Round { ours: [second, third] }])
      }
    }
  }
}

test "no sync deletes a task that's added after a step and two deletes, whatever is dropped" {
  set_time_limit(120s)
  (box, server) = model.synced([:add(:a, none), :add(:a, 0), :add(:a, none)])
  theirs: List<Step> = [:add(:a, each(0, 1, 2))]
  deletes: List<Step> = [:delete(each(0, 1, 2)), :delete(each(0, 1))]
  dropped: Pick = each(0, 1, 2)
  for first in model.reshaping_steps(3) {
    round = Round { ours: [first] + deletes, theirs, pinned: 2, dropped }
    check_deletes(box, server, [round, Round {}])
  }
}
