// What happens to the queue when other people have changed the server's list. A change that no
// longer fits is parked, as if the server had rejected it.
part of outbox

// If a call has just been given up, any of its values in the list are the user's.
pub fn Outbox.refresh(edit self, take fetched: Tree, given_up: Call? = none) {
  require @unanswered is none

  @judge_edits(fetched, given_up)
  theirs = @edits_by_others(fetched, given_up)

  // Once its task has gone, a disputed delete mustn't pass to the work that's rescued from it.
  for id in @disputed_deletes() {
    if not fetched.has(id) { @withdraw(:delete(id)) }
  }

  @rescue_tasks_missing_from(fetched)
  found = @findings(fetched, theirs)
  @replace_known(fetched)
  @real_ids.retain((_, id) => @known.has(id))
  @update_doubts(found.unseen, theirs)
  @park_loops()
  @dispute_after_fetch(found)
  @overdue = @overdue.filter(change => @is_pending(change))
}

// Parks each move that makes a loop.
fn Outbox.park_loops(edit self) {
  // A task at the top level can't be in a loop, and no delete can hide it.
  while @looping_move(@draft()) is some(id) {
    @fold_in(id, Edit { place: :top })
    @rejections[(id, :place)] = :would_loop
  }
}

// If someone has deleted a task that the user edited or put others under, it comes back as a parked
// new task. Retrying it adds it again, and dropping it agrees with the delete.
fn Outbox.rescue_tasks_missing_from(edit self, fetched: Tree) {
  protected = @protected()
  places_in_use = Set.of(protected.keys().filter_map(id => @queued_place(id)))
  var stand_ins = List<(Id, Id)>()
  for id, wanted in protected {
    is_missing = @known.has(id) and not fetched.has(id)
    if is_missing and (@edits.has(id) or places_in_use.has(:under(id))) {
      stand_in = @next_temporary_id()
      @added[stand_in] = wanted
      @rejections[(stand_in, :addition)] = :deleted_elsewhere(id)
      stand_ins.push((id, stand_in))
    }
  }

  for (id, stand_in) in stand_ins { @redirect_places(id, stand_in) }
}
