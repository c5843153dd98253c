// How the user takes back a delete.
part of outbox

// Takes back a task's delete, whether it's queued or parked. Returns the id that the task has now.
pub fn Outbox.restore(edit self, named: Id) -> Id {
  // It works exactly if the task is deleted and none above it is, unless its own addition is
  // unanswered, or a delete that may have taken something. The task is then shown.
  spec target = (old @current_id(named))
  spec tasks = (old self).draft()
  spec can_come_back = (old @deleted).has(target)
    and tasks.get(target) is some(item)
    and every other in tree.above(tasks, item.place) { not (old @deleted).has(other) }
  claim if tree.is_proper(tasks) and (old @unanswered)?.call is not some(:delete(_)) {
    succeeds == (can_come_back and not (old self).may_be_landing(target))
  }

  claim if tree.is_proper(tasks) and succeeds {
    can_come_back and result == target and not @deleted.has(target) and @shown().has(target)
  } by {
    uncovered_is_shown(self, tasks, @shown(), target)
  }

  claim if fails { identical(self, old self) }

  // No task leaves the list or is altered.
  claim every id, item in (old self).shown() { @shown().get(id) == item } by {
    fewer_deletes_hide_less(old self, self, (old self).shown(), @shown())
  }

  // No other kind of change is lost, parked or released, and nor is a delete with another cause.
  claim @differs_only_in_deletes(old self)
  claim every id in old @deleted {
    @deleted.has(id) or (old self).cause_of(id) == (old self).cause_of(target)
  }

  id = @current_id(named)
  draft = @draft()
  if @deleted_addition() is some(call) and call.task() == id { fail Refusal.outcome_unknown(id) }
  if not draft.has(id) { fail Refusal.nothing_to_restore(id) }
  if @outermost_delete_above(draft, id) is some(holder) { fail Refusal.under_deleted(id, holder) }
  if not @deleted.has(id) { fail Refusal.not_deleted(id) }

  // If this delete only followed from another, it stands for just the part that's under the task.
  cause = @cause_of(id)
  undone = @deleted.filter(other => {
    @cause_of(other) == cause and (cause == id or tree.is_inside(draft, :under(other), id))
  })

  @check_none_may_have_gone(draft, undone)
  @withdraw_deletes(undone.keys())
  @dispute_after_restore(draft, Set.of(@causes.keys().filter(other => @causes[other] == cause)))
  @causes.retain((_, named_task) => named_task != id)
  @overdue = @overdue.filter(change => change is not :delete(_) or @is_pending(change))
  id
}

// The same additions and edits are queued and parked, and there's no new delete.
spec fn Outbox.differs_only_in_deletes(self, was: Outbox) -> Bool {
  identical(@known, was.known)
    and identical(@added, was.added)
    and identical(@edits, was.edits)
    and identical(@starts, was.starts)
    and (every id in @deleted { was.deleted.has(id) })
    and every id: Id, piece: Part {
      piece is :deletion or @is_rejected(id, piece) == was.is_rejected(id, piece)
    }
}

fn Outbox.withdraw_deletes(edit self, ids: [Id]) {
  claim @differs_only_in_deletes(old self) and identical(@causes, old @causes)
  claim every id in old @deleted { @deleted.has(id) == not ids.has(id) }

  for at, id in ids {
    invariant @differs_only_in_deletes(old self) and identical(@causes, old @causes)
    invariant every other in old @deleted { @deleted.has(other) == not ids[..at].has(other) }

    @withdraw(:delete(id))
  }
}

// An unanswered delete may have landed, so what it would take isn't shown until a fetch has it.
fn Outbox.check_none_may_have_gone(self, draft: Tree, undone: Set<Id>) {
  some(:delete(sent)) = @unanswered?.call else return
  restored = tree.without(draft, @deleted.difference(undone))
  left = tree.without(@known, Set.of([sent]))
  if @known.any((id, _) => restored.has(id) and not left.has(id)) {
    fail Refusal.outcome_unknown(sent)
  }
}

fn Outbox.outermost_delete_above(self, draft: Tree, id: Id) -> Id? {
  claim if tree.is_proper(draft) {
    (result is none)
      == every other in tree.above(draft, draft[id].place) { not @deleted.has(other) }
  }

  var outermost: Id? = none, place = draft[id].place
  while place is :under(parent) {
    invariant if tree.is_proper(draft) {
      tree.has_place(draft, place)
        and (every other in tree.above(draft, place) {
          tree.above(draft, draft[id].place).has(other)
        })
        and if outermost is some(found) {
          @deleted.has(found) and tree.above(draft, draft[id].place).has(found)
        } else {
          every other in tree.above(draft, draft[id].place) {
            tree.above(draft, place).has(other) or not @deleted.has(other)
          }
        }
    }

    if @deleted.has(parent) { outermost = parent }
    place = draft[parent].place
  }

  outermost
}
