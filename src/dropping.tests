// What a drop takes, on generated queues.
import ./model { Model, Pick, Step }
import ./rounds {
  Clearout, Round, after_two_moves_and_a_delete, each_obstacle, play, seven_tasks,
  with_each_call_unanswered,
}

// ## Parked changes

// Whether two calls set the same field of one task, or both add it or delete it.
fn overlap(one: Call, other: Call) -> Bool {
  one.task() == other.task() and parts_of(one).any(piece => parts_of(other).has(piece))
}

// Tries a drop of each task that has a parked change.
fn check_each_drop(box: Outbox) {
  for id in Set.of(holdups.parked(plan.make(box)).map(held => held.change.task())) {
    var after = copy box
    dropped = after.drop(id)
    planned = plan.make(after)
    left = planned.calls + holdups.parked(planned).map(held => held.change)
    expect after.is_sound() and not dropped.is_empty()
    expect not left.any(call => dropped.any(change => overlap(call, change)))

    // Nothing else is parked or released, except for a delete that holds other tasks than it did.
    held = tree.families(box.draft(), box.deleted)
    holds = tree.families(after.draft(), after.deleted)
    for other in after.draft().keys() {
      for piece in Part.all {
        if dropped.any(change => change.task() == other and parts_of(change).has(piece)) {
          continue
        }

        if piece is :deletion and holds.get(other) != held.get(other) { continue }

        expect after.rejections.get((other, piece)) == box.rejections.get((other, piece))
        if piece is :deletion {
          expect after.disputes().get(other) == box.disputes().get(other)
        }
      }
    }
  }
}

fn check_drops(take box: Outbox, take server: Model, rounds: [Round]) {
  play(edit box, edit server, rounds, (stage, current, _) => {
    if stage is :fetched | :finished { check_each_drop(current) }
  })
}

test "what a drop names is neither sent nor parked afterwards, and the rest is as it was" (
  locked: Pick,
  clearouts: [Clearout; 3],
) {
  var (box, server) = model.synced(seven_tasks)
  server.locked = ["n{locked}"]
  check_drops(box, server, clearouts.map(clearout => clearout.round()))
}

test "a drop takes just what it names after any two moves and a delete, whatever parks them" {
  set_time_limit(120s)
  after_two_moves_and_a_delete(each_obstacle(), (box, server, round) => {
    check_drops(box, server, [round])
  })
}

test "a drop takes just what it names after two deletes, any step of theirs and any retry" {
  set_time_limit(120s)
  (box, server) = model.synced(model.five_tasks)
  ours: List<Step> = [:rename(4, :bad), :delete(each(0, 1, 2)), :delete(each(0, 1))]
  retried: Pick = each(0, 1, 2)
  for theirs in model.reshaping_steps(5) + [Step.rename(1, :b), :rename(2, :b)] {
    check_drops(box, server, [Round { ours, theirs: [theirs], retried }])
  }
}

// ## Unanswered calls

// Drops each call of a plan in turn, as if it had got no answer.
fn check_giving_up(take box: Outbox, server: Model, steps: [Step], meanwhile: [Step]) {
  var list = copy server
  _ = model.take_steps(edit box, edit list, steps)
  with_each_call_unanswered(box, server, (take interrupted, _, call) => {
    var later = copy list
    for step in meanwhile {
      change = later.aim(step) else continue
      expect model.queue(edit interrupted, change) == later.apply(change)
    }

    // A new task that the user has deleted goes unreported, with the new tasks that it took.
    var before = copy interrupted
    before.clear_unanswered()

    dropped = interrupted.drop(call.task())
    expect interrupted.is_sound() and not plan.make(interrupted).calls.has(call)
    for id, new in before.added {
      expect interrupted.added.has(id) or dropped.has(:create(id, new))
    }
  })
}

test "an unanswered call that's dropped isn't made again, and each task that goes is reported" (
  steps: List<Step>,
  meanwhile: List<Step>,
) {
  (box, server) = model.synced(model.five_tasks)
  check_giving_up(box, server, steps, meanwhile)
}

test "a dropped unanswered call isn't made again after any three steps that reshape a list" {
  set_time_limit(120s)
  (box, server) = model.synced(model.five_tasks[..3])
  steps = model.reshaping_steps(4)
  for first in steps {
    for second in steps {
      for third in steps { check_giving_up(box, server, [first, second, third], []) }
    }
  }
}
