// What happens to a queued edit when someone else has changed the same field. It's parked for as
// long as the server has neither the value that it started from nor the one that it sets.
part of outbox

// Returns a task that the server has, with the values that its queued edit started from.
fn Outbox.start_of(self, id: Id) -> Task { @known[id].edited(@starts.get(id) else Edit {}) }

// Starts these fields from the list that was last fetched.
fn Outbox.restart(edit self, id: Id, fields: Edit) {
  edit start = @starts.get(id) else return
  start = start.without(start.within(fields))
}

// Parks each field that clashes with a list that's about to replace `known`, and releases each that
// no longer does.
fn Outbox.judge_edits(edit self, fetched: Tree, given_up: Call?) {
  // A field is parked exactly if it clashes, or was parked for some other reason.
  claim every id: Id, piece: Part {
    if (old self).judges(id, piece, fetched) {
      @is_rejected(id, piece)
        == ((old self).meets_third_value(id, piece, fetched[id], sent_to(id, given_up))
          or (old self).is_held_anyway(id, piece))
    } else {
      @rejections.get((id, piece)) == (old @rejections).get((id, piece))
    }
  }

  // No change is lost or altered.
  claim identical(self, Outbox { ..old self, rejections: @rejections, starts: @starts })

  var starts = Map<Id, Edit>()
  ids = @edits.keys()
  for at, id in ids {
    invariant identical(self, Outbox { ..old self, rejections: @rejections })
    invariant every other: Id, piece: Part {
      if ids[..at].has(other) and (old self).judges(other, piece, fetched) {
        @is_rejected(other, piece)
          == ((old self).meets_third_value(other, piece, fetched[other], sent_to(other, given_up))
            or (old self).is_held_anyway(other, piece))
      } else {
        @rejections.get((other, piece)) == (old @rejections).get((other, piece))
      }
    }

    mine = @edits[id]
    now = fetched.get(id) else continue
    start = @start_of(id).edited(sent_to(id, given_up).found_in(now))
    theirs = mine.clashes(start, now)
    @record_clash(id, :title, Edit { title: theirs.title })
    @record_clash(id, :place, Edit { place: theirs.place })
    @record_clash(id, :status, Edit { is_done: theirs.is_done })

    replaced = now.edit_toward(start).within(mine)
    if not replaced.is_empty() { starts[id] = replaced }
  }

  @starts = starts
}

spec fn Outbox.judges(self, id: Id, piece: Part, fetched: Tree) -> Bool {
  piece is :title | :place | :status and @edits.has(id) and fetched.has(id)
}

// The user has changed this field, and the server's task has a value there that's neither theirs,
// nor the one that they started from, nor the one that they sent.
spec fn Outbox.meets_third_value(self, id: Id, piece: Part, now: Task, sent: Edit) -> Bool {
  mine = @queued_edit(id)
  start = @start_of(id)
  @is_queued(id, piece) and match piece {
    :title => now.title != start.title and mine.title != now.title and sent.title != now.title
    :place => now.place != start.place and mine.place != now.place and sent.place != now.place
    :status =>
      now.is_done != start.is_done and mine.is_done != now.is_done and sent.is_done != now.is_done
    :addition | :deletion => false
  }
}

spec fn Outbox.is_held_anyway(self, id: Id, piece: Part) -> Bool {
  @rejections.get((id, piece)) is some(rejection) and rejection is not :clash(_, none)
}

// Returns the values that other people have given to tasks since the last fetch.
fn Outbox.edits_by_others(self, fetched: Tree, given_up: Call?) -> Map<Id, Edit> {
  var theirs = Map<Id, Edit>()
  for id, was in @known {
    change = was.edit_toward(fetched.get(id) else continue).without(sent_to(id, given_up))
    if not change.is_empty() { theirs[id] = change }
  }

  theirs
}

fn sent_to(id: Id, call: Call?) -> Edit {
  if call is some(:update(target, sent)) and target == id { sent } else { Edit {} }
}

// `theirs` is empty if the field doesn't clash. The server's rejection outlasts a clash.
fn Outbox.record_clash(edit self, id: Id, piece: Part, theirs: Edit) {
  claim @is_rejected(id, piece) == (not theirs.is_empty() or (old self).is_held_anyway(id, piece))
  claim every key: (Id, Part) {
    key == (id, piece) or @rejections.get(key) == (old @rejections).get(key)
  }

  rejected: Text? = match @rejections.get((id, piece)) {
    none => none
    some(:by_server(reason)) => reason
    some(:clash(_, reason)) => reason
    some(:would_loop | :deleted_elsewhere(_) | :holds_kept_task) => return
  }

  if not theirs.is_empty() {
    @rejections[(id, piece)] = :clash(theirs, rejected)
  } else if rejected is some(reason) {
    @rejections[(id, piece)] = :by_server(reason)
  } else {
    @rejections.swap_remove((id, piece))
  }
}

fn Outbox.has_clashing_move(self, id: Id) -> Bool {
  @rejections.get((id, :place)) is some(:clash(_, _))
}

// Whether repeating an unanswered edit could overwrite someone else's value in this list.
pub fn Outbox.would_overwrite(self, id: Id, sent: Edit, fetched: Tree) -> Bool {
  fetched.get(id) is some(now) and not sent.clashes(@start_of(id), now).is_empty()
}

// Records that the unanswered edit was accepted, given a list that was fetched afterwards. It may
// have landed long before, so a field that someone has changed since stays queued, and clashes.
pub fn Outbox.land_repeated(edit self, id: Id, change: Edit, title: Text?, take fetched: Tree) {
  :update(_, sent) = @take_title(:update(id, change), title) else panic("only its title changes")
  undone = fetched.get(id).map(now => sent.missing_from(now)) else Edit {}
  still_wanted = @queued_edit(id).within(undone)
  @land_sent(:update(id, sent))
  @fold_in(id, still_wanted)
  @refresh(fetched)
}
