// What happens to the queue when other people have changed the server's list. A change that no
// longer fits is parked, as if the server had rejected it.
part of outbox

// `in_doubt` is a call that has just been given up. Any of its values in the list are the user's.
pub fn Outbox.refresh(edit self, take fetched: Tree, in_doubt: Call? = none) {
  require @unanswered is none

  @forget_deleted_addition()
  @judge_edits(fetched, in_doubt)
  theirs = @edits_by_others(fetched, in_doubt)
  revived = Set.of(theirs.keys().filter(id => is_sign_of_life(theirs[id])))
  contested = theirs.keys().filter(id => {
    theirs[id].place is not none and @has_clashing_move(id) and not @deleted.has(id)
  })

  // Once its task has gone, a disputed delete mustn't pass to the work that's rescued from it.
  for id in @disputed_deletes() {
    if not fetched.has(id) { @withdraw(:delete(id)) }
  }

  @rescue_tasks_missing_from(fetched)
  was_kept = @kept().keys()
  old_draft = @draft()
  unseen = fetched.keys().filter(id => not @known.has(id))
  @replace_known(fetched)
  @real_ids.retain((_, id) => @known.has(id))
  @update_doubts(unseen, theirs)
  @park_conflicts(was_kept + unseen, old_draft, revived)
  @dispute_implied_deletes(contested)
  @overdue = @overdue.filter(change => @is_pending(change))
}

// Parks each move that makes a loop, and each delete that would take a task which is spared or
// revived. `old_draft` is from before the list changed.
fn Outbox.park_conflicts(edit self, spared: [Id], old_draft: Tree, revived: Set<Id>) {
  // A task at the top level can't be in a loop, and no delete can hide it.
  while @looping_move(@draft()) is some(id) {
    @fold_in(id, Edit { place: :top })
    @rejections[(id, :place)] = :would_loop
  }

  @record_news(old_draft, revived)
  for id in @deletes_above(@draft(), spared) { @dispute(id, news: Set()) }
}

// Returns the tasks that the user may still want: those that are shown, and those that only a
// disputed delete hides.
fn Outbox.kept(self) -> Tree {
  tree.without(@draft(), @deleted.difference(@disputed_deletes()))
}

// If someone has deleted a task that the user edited or put others under, it comes back as a parked
// new task. Retrying it adds it again, and dropping it agrees with the delete.
fn Outbox.rescue_tasks_missing_from(edit self, fetched: Tree) {
  kept = @kept()
  places_in_use = Set.of(kept.keys().filter_map(id => @queued_place(id)))
  var stand_ins = List<(Id, Id)>()
  for id, wanted in kept {
    is_missing = @known.has(id) and not fetched.has(id)
    if is_missing and (@edits.has(id) or places_in_use.has(:under(id))) {
      stand_in = @next_temporary_id()
      @added[stand_in] = wanted
      @rejections[(stand_in, :addition)] = :deleted_elsewhere(id)
      stand_ins.push((id, stand_in))
    }
  }

  for (id, stand_in) in stand_ins { @redirect_places(id, stand_in) }
}
