// How a change is set aside, and released again. A *rejection* is any reason for that: the server's
// refusal of a call, or a conflict with someone else's change, which refreshing.stet, clashing.stet
// and disputing.stet find. Only the rejection is saved. What waits for it is whatever the plan
// can't send.
part of outbox

// The pieces of a task's queued changes that can be rejected separately.
pub type Part = addition | title | place | status | deletion

// All but the first are conflicts with other people's changes, which are found without a call.
pub type Rejection =
  | by_server(reason: Text)
  | deleted_elsewhere(was: Id)
  | would_loop
  | holds_kept_task  // a disputed delete, for any cause, under the name that saved files have
  | clash(theirs: Edit, rejected: Text?)  // with the server's reason, if it had rejected mine too

// Returns the parts that a call carries.
pub fn parts_of(call: Call) -> List<Part> {
  claim result.has(:addition) == (call is :create(_, _))
  claim result.has(:title) == (call is :update(_, Edit { title: some(_), .. }))
  claim result.has(:place) == (call is :update(_, Edit { place: some(_), .. }))
  claim result.has(:status) == (call is :update(_, Edit { is_done: some(_), .. }))
  claim result.has(:deletion) == (call is :delete(_))

  match call {
    :create(_, _) => [:addition]
    :update(_, change) => {
      var parts = List<Part>()
      if change.title is not none { parts.push(:title) }
      if change.place is not none { parts.push(:place) }
      if change.is_done is not none { parts.push(:status) }
      parts
    }
    :delete(_) => [:deletion]
  }
}

pub fn Outbox.is_rejected(self, id: Id, piece: Part) -> Bool { @rejections.has((id, piece)) }

// Returns a task's queued edit, without the fields that were rejected.
pub fn Outbox.unrejected_edit(self, id: Id) -> Edit {
  change = @queued_edit(id)
  Edit {
    title: if @is_rejected(id, :title) { none } else { change.title },
    place: if @is_rejected(id, :place) { none } else { change.place },
    is_done: if @is_rejected(id, :status) { none } else { change.is_done },
  }
}

// Parks the change that a call carried, unless the user has replaced it since the call was sent.
// If the call had several fields there's no telling which was at fault, so none is parked.
pub fn Outbox.reject(edit self, call: Call, reason: Str) {
  // A rejection loses no change, and marks only the one that the call carried.
  claim every other: Id { @wanted(other) == (old self).wanted(other) }
  claim @deleted.has_all(old @deleted)
  claim every other: Id, piece: Part {
    if @is_rejected(other, piece) != (old self).is_rejected(other, piece) {
      other == call.task() and parts_of(call) == [piece]
    }
  }

  // It does mark a change that's still queued as it was sent, so that isn't sent again and again.
  claim if call is :create(id, sent) and (old @added).get(id) == sent {
    @is_rejected(id, :addition)
  }

  claim if call is :delete(id) { @is_rejected(id, :deletion) and @deleted.has(id) }
  claim if call is :update(id, sent) and sent.without((old self).queued_edit(id)).is_empty() {
    if parts_of(call) is [piece] { @is_rejected(id, piece) }
  }

  [carried] = parts_of(call) else return
  is_still_wanted = match call {
    :create(id, sent) => @added.get(id) == sent
    :update(id, sent) => sent.without(@queued_edit(id)).is_empty()
    :delete(_) => true
  }

  if not is_still_wanted { return }
  if call is :delete(id) { @deleted.add(id) }  // It may only have followed from another delete.
  @rejections[(call.task(), carried)] = :by_server(reason)
}

// ## Releasing

// Lets the next sync send a task's rejected changes again, as they are. They may overwrite what was
// last fetched.
pub fn Outbox.retry(edit self, named: Id) {
  // It releases that task's rejected changes, and touches nothing else.
  spec target = (old @current_id(named))
  claim succeeds == any piece: Part { (old self).is_rejected(target, piece) }
  claim identical(self, Outbox {
    ..old self,
    rejections: @rejections,
    starts: @starts,
    news: @news,
  })

  claim every other: Id, piece: Part {
    @is_rejected(other, piece) == ((old self).is_rejected(other, piece) and other != target)
  }

  // It agrees to nothing that others have done to any other task.
  claim every other: Id {
    other == target
      or (@starts.get(other) == (old @starts).get(other)
        and @news.get(other) == (old @news).get(other))
  }

  id = @current_id(named)
  if not Part.all.any(piece => @is_rejected(id, piece)) { fail Refusal.nothing_rejected(id) }
  for piece in Part.all { @rejections.swap_remove((id, piece)) }
  @starts.swap_remove(id)
  @news.swap_remove(id)
}

// A change to what was rejected is taken as its fix.
fn Outbox.unpark_fixed(edit self, id: Id, fix: Edit) {
  @rejections.swap_remove((id, :addition))
  @unpark(:update(id, fix))
}

// Forgets the rejections of the parts that a call carries.
fn Outbox.unpark(edit self, call: Call) {
  claim identical(self, Outbox { ..old self, rejections: @rejections })
  claim every id: Id, piece: Part {
    is_carried = id == call.task() and carries(call, piece)
    @is_rejected(id, piece) == ((old self).is_rejected(id, piece) and not is_carried)
  }

  parts = parts_of(call)
  for at, carried in parts {
    invariant every id: Id, piece: Part {
      is_done = id == call.task() and parts[..at].has(piece)
      @is_rejected(id, piece) == ((old self).is_rejected(id, piece) and not is_done)
    }

    @rejections.swap_remove((call.task(), carried))
  }
}

// The server may have rejected a delete for the sake of a task inside it, which is now leaving.
// One that only follows from a delete that's still here stays parked, since that one may be too.
fn Outbox.unpark_deletes_above(edit self, leaving: Id) {
  claim identical(self, Outbox { ..old self, rejections: @rejections })
  claim every key, _ in @rejections { (old @rejections).has(key) }
  claim every id: Id, piece: Part {
    if (old self).is_rejected(id, piece) and not @is_rejected(id, piece) {
      piece is :deletion and tree.is_inside(@known, @known[leaving].place, id)
    }
  }

  place = @known[leaving].place
  for id in @deleted.keys() {
    if @rejections.get((id, :deletion)) is some(:by_server(_))
        and tree.is_inside(@known, place, id)
        and not @follows_another_delete(id) {
      @rejections.swap_remove((id, :deletion))
    }
  }
}
