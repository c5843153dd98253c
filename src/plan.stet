// Works out the fewest calls that bring the server's list to the one that's shown, or as near to it
// as the rejections allow.
import ./outbox { Outbox, Refusal, Rejection }
import ./serving
import ./task { Call, Edit, Id, Place }
import ./tree { Tree }

// `outcome` is the outbox once the server has accepted every call, with no ids swapped. So what's
// still queued in it is what's parked.
pub data Plan { calls: List<Call> = [], outcome: Outbox }

pub fn make(box: Outbox) -> Plan {
  shown = box.shown()
  var plan = Plan { outcome: box }

  // One round is enough, unless a rejection has left a task in the way of one that's above it.
  loop {
    planned = plan.calls.size
    plan.add_round(shown)
    if plan.calls.size == planned { break }
  }

  if not is_faithful(box, shown, plan.outcome) { panic("the plan doesn't give the list shown") }
  plan
}

// A plan never deletes a task that's shown, and with no rejections it gives exactly the list shown.
fn is_faithful(box: Outbox, shown: Tree, outcome: Outbox) -> Bool {
  shown.all((id, _) => outcome.known.has(id) or not box.known.has(id))
    and (outcome.known == shown or not box.rejections.is_empty())
}

// Deletes come last, so that a task which is leaving a deleted one is out of it by then. If it
// can't leave, the delete is held, and the changes that it would have made needless are sent.
fn Plan.add_round(edit self, shown: Tree) {
  @outcome.discard_needless_edits()
  draft = @outcome.draft()
  var deletes = @outcome.deleted.filter(id => not @outcome.is_rejected(id, :deletion))
  loop {
    kept = tree.without(draft, deletes)
    @add_writes(kept, shown)

    known = @outcome.known
    staying = known.keys().filter(id => kept.has(id))
    spared = tree.ancestors(known, staying).union(Set.of(staying))
    if not deletes.has_any(spared) { return @add_deletes(spared) }
    deletes.remove_all(spared)
  }
}

// Goes from the top down. So a task's parent exists and is in its final place before the task is
// put under it, and no move can make a loop on the way.
fn Plan.add_writes(edit self, kept: Tree, shown: Tree) {
  for row in tree.outline(kept) {
    if @outcome.added.has(row.id) and not shown.has(row.id) { continue }  // added and then deleted
    call = write_for(@outcome, row.id) else continue
    @outcome.land(call)
    @calls.push(call)
  }
}

// Returns the call that carries all that can be sent now for one task.
fn write_for(box: Outbox, id: Id) -> Call? {
  // A new task is sent exactly when its parent is on the server and it wasn't itself rejected.
  claim if box.added.get(id) is some(new) {
    if box.rejections.has((id, :addition)) or not parent_is_known(box, new) {
      result is none
    } else {
      result == Call.create(id, new)
    }
  }

  // Only its own rejection holds up a rename, a completion or a reopening.
  claim if not box.added.has(id) and box.edits.get(id) is some(queued) {
    (box.rejections.has((id, :title)) or edit_in(result).title == queued.title)
      and (box.rejections.has((id, :status)) or edit_in(result).is_done == queued.is_done)
  }

  // A move is sent exactly when it wasn't rejected and the server could make it now: the new parent
  // is there, and isn't inside the task.
  claim if tree.is_proper(box.known) and not box.added.has(id) {
    if box.queued_edit(id).place is some(place)
        and not box.is_rejected(id, :place)
        and serving.can_go(box.known, id, place) {
      edit_in(result).place == place
    } else {
      edit_in(result).place is none
    }
  }

  // Nothing else is sent, and nor is anything that was rejected.
  claim if not box.added.has(id) and result is some(call) {
    call is :update(_, change)
      and not change.is_empty()
      and change.without(box.unrejected_edit(id)).is_empty()
  }

  claim if result is some(call) { call.task() == id }

  if box.added.get(id) is some(new) {
    is_ready = not box.is_rejected(id, :addition) and tree.has_place(box.known, new.place)
    return if is_ready { :create(id, new) } else { none }
  }

  var change = box.unrejected_edit(id)
  if change.place is some(place) and not can_move(box.known, id, place) { change.place = none }
  if change.is_empty() { none } else { :update(id, change) }
}

spec fn parent_is_known(box: Outbox, new: task.Task) -> Bool {
  if new.place is :under(parent) { box.known.has(parent) } else { true }
}

spec fn edit_in(call: Call?) -> Edit {
  if call is some(:update(_, change)) { change } else { Edit {} }
}

fn can_move(known: Tree, id: Id, place: Place) -> Bool {
  tree.has_place(known, place) and not tree.is_inside(known, place, id)
}

// A delete takes all that's under the task on the server, so only the topmost ones need calls. A
// task that was moved under a deleted one is still elsewhere there, and needs its own.
fn Plan.add_deletes(edit self, spared: Set<Id>) {
  box = @outcome
  targets = Set.of(box.known.keys().filter(id => {
    not spared.has(id)
      and not box.is_rejected(id, :deletion)
      and (box.deleted.has(id) or box.queued_place(id) is not none)
  }))

  survivors = tree.without(box.known, targets)
  topmost = tree.outline(box.known).map(row => row.id).filter(id => {
    targets.has(id) and tree.has_place(survivors, box.known[id].place)
  })

  // The deletes that the user asked for go before those that only follow from them.
  for id in topmost.sorted_by(target => not box.deleted.has(target)) { @calls.push(:delete(id)) }
  @outcome.land_deletes(targets)
}

// Sends calls until only parked changes are left. `send` records the server's answer in the outbox,
// and returns whether the call was accepted.
pub fn drain<E>(edit box: Outbox, send: fn(edit Outbox, Call) -> Bool fails E) {
  loop {
    box.discard_needless_edits()
    calls = make(box).calls
    if calls.is_empty() { return }

    for planned in calls {
      call = box.with_real_ids(planned)
      if send(edit box, call) { continue }

      // One bad field mustn't hold up the others that were folded in with it.
      if call is :update(id, change) and change.split().size > 1 {
        for field in change.split() { _ = send(edit box, :update(id, field)) }
      }

      break  // The rest of the plan may depend on this call.
    }
  }
}

pub type Holdup = rejected(Rejection) | needs_parent(Id) | contains(Id) | has_subtasks
pub data Parked { change: Call, holdup: Holdup }

// Returns the changes that the plan leaves behind, and why, with the rejected ones first.
pub fn Plan.parked(self) -> List<Parked> {
  box = @outcome
  shown = box.shown()
  var changes = List<Call>()
  for row in tree.outline(box.draft()) {
    id = row.id
    if box.added.has(id) and shown.has(id) { changes.push(:create(id, box.added[id])) }
    for field in box.queued_edit(id).split() { changes.push(:update(id, field)) }
    if box.deleted.has(id) { changes.push(:delete(id)) }
  }

  changes
    .map(change => Parked { change, holdup: holdup_of(box, change) })
    .sorted_by(held => held.holdup is not :rejected(_))
}

fn holdup_of(box: Outbox, change: Call) -> Holdup {
  id = change.task()
  if box.rejections.get((id, outbox.parts_of(change)[0])) is some(reason) {
    return :rejected(reason)
  }

  if change is :delete(_) { return :has_subtasks }

  some(:under(parent)) = box.queued_place(id) else panic("nothing else makes a change wait")
  if box.added.has(parent) { :needs_parent(parent) } else { :contains(parent) }
}

// Drops a task's rejected changes, or if it has none, those that are waiting. Returns them, and
// what was dropped with them.
pub fn drop_parked(edit box: Outbox, named: Id) -> List<Call> {
  // All that's dropped is reported. No other task loses a rename or a completion, and no other new
  // task goes unless its parent does.
  spec target = (old box).current_id(named)
  claim if succeeds { box.reports_losses(old box, result) }
  claim if (old box).has_each_task_once() {
    every other: Id, piece: outbox.Part {
      other == target or box.keeps_unless_dependent(old box, other, piece)
    }
  }

  claim if fails { identical(box, old box) }

  id = box.current_id(named)

  // A call in doubt may be among the dependents, so nothing else is dropped meanwhile. The call
  // itself can be, or a server that always fails on it would stop the queue for good.
  if copy box.unanswered?.call is some(call) {
    if call.task() != id { fail Refusal.call_unanswered(call.task()) }
    box.unanswered = none
    return box.drop([call])
  }

  parked = make(box).parked().filter(held => held.change.task() == id)
  if parked.is_empty() { fail Refusal.nothing_parked(id) }

  rejected = parked.filter(held => held.holdup is :rejected(_))
  box.drop((if rejected.is_empty() { parked } else { rejected }).map(held => held.change))
}
