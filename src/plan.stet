// Works out the fewest calls that bring the server's list to the one that's shown, or as near to it
// as the rejections allow.
//
// A task is *staying* if none of the deletes that can go ahead would take it from the draft. A task
// on the server is *spared* if it's staying, or if it holds one there that is.
part proofs/plan

import ./outbox { Outbox }
import ./serving
import ./task { Call, Edit, Id, Place }
import ./tree { Row, Tree }

// `outcome` is the outbox once the server has accepted every call, with no ids swapped. So what's
// still queued in it is what's parked.
pub data Plan { calls: List<Call> = [], outcome: Outbox }

// Returns the plan for any outbox that can be saved. A deleted addition can't be deleted until the
// server has it, so this takes its unanswered call to have been accepted.
pub fn preview(box: Outbox) -> Plan {
  call = box.deleted_addition() else return make(box)
  var landed = copy box
  landed.land_sent(call)
  make(landed)
}

// The outbox mustn't have a deleted addition, so use `preview` if a call may be unanswered.
pub fn make(box: Outbox) -> Plan {
  require tree.is_sound(box.known) and box.added.all((id, _) => not box.known.has(id))
  require box.deleted.all(id => box.known.has(id))

  // Each call fits the server's list when its turn comes, so parents go first and no move makes a
  // loop. Together they turn that list into the outcome's.
  claim serving.leads_to(box.known, result.calls, result.outcome.known)

  // What isn't sent stays queued, so the list shown is the same afterward.
  claim result.outcome.shows(box.shown())

  // No task that's shown is deleted.
  claim every id, _ in box.shown() { result.outcome.known.has(id) or not box.known.has(id) }

  // With no rejections, the server ends with exactly the list shown.
  claim if box.rejections.is_empty() { result.outcome.known == box.shown() }

  // With any, it has each task as it's shown, except for what depends on them.
  claim every id, _ in box.shown() { is_settled(box, result.outcome.known, box.shown(), id) }
  claim every id in result.outcome.deleted { delete_has_to_wait(box, result.outcome, id) }

  // Tasks never wait for each other in a circle. One is only missing or out of place if it, or a
  // task above it in the list, has had its addition or its move rejected.
  claim every id, item in box.shown() {
    is_below_rejection(box, box.shown(), :under(id))
      or result.outcome.known.get(id)?.place == item.place
  }

  // A task that was added and deleted is neither on the server nor shown, so no call names it.
  claim every call in result.calls { names_only_tasks_in(call, box.known, box.shown()) }

  shown = box.shown()
  var plan = Plan { outcome: box }

  // One round is enough, unless a rejection has left a task in the way of one that's above it.
  loop {
    invariant plan.is_on_course(box, shown)

    planned = plan.calls.size
    plan.add_round(shown, proof_only(box))
    if plan.calls.size == planned { break }
  }

  proof settled_tasks_are_in_place(box, plan.outcome.known, shown)
  plan
}

// The server has all of a task that's shown, apart from what was rejected, and a place that doesn't
// exist there yet or is still inside the task.
pub spec fn is_settled(box: Outbox, known: Tree, shown: Tree, id: Id) -> Bool {
  wanted = shown.get(id) else return true
  held = known.get(id)
    else return box.is_rejected(id, :addition) or not serving.exists_in(known, wanted.place)

  (held.title == wanted.title or box.is_rejected(id, :title))
    and (held.is_done == wanted.is_done or box.is_rejected(id, :status))
    and (held.place == wanted.place
      or box.is_rejected(id, :place)
      or not serving.can_go(known, id, wanted.place))
}

spec fn is_below_rejection(box: Outbox, shown: Tree, place: Place) -> Bool {
  any id in tree.above(shown, place) {
    box.is_rejected(id, :addition) or box.is_rejected(id, :place)
  }
}

// The delete was rejected, or on the server it would take a task that the user has put elsewhere.
spec fn delete_has_to_wait(box: Outbox, outcome: Outbox, id: Id) -> Bool {
  opaque
  not outcome.known.has(id) or box.is_rejected(id, :deletion) or every draft: Tree {
    if outcome.has_draft(draft) {
      any other, held in outcome.known {
        tree.above(outcome.known, held.place).has(id)
          and not tree.above(draft, :under(other)).has(id)
      }
    }
  }
}

spec fn names_only_tasks_in(call: Call, known: Tree, shown: Tree) -> Bool {
  place: Place = match call {
    :create(_, new) => new.place
    :update(_, change) => change.place else :top
    :delete(_) => :top
  }

  (known.has(call.task()) or shown.has(call.task()))
    and (serving.exists_in(known, place) or serving.exists_in(shown, place))
}

// Deletes come last, so that a task which is leaving a deleted one is out of it by then. If it
// can't leave, the delete waits, and the changes that it would have made needless are sent.
fn Plan.add_round(edit self, shown: Tree, start: ProofOnly<Outbox>) {
  proved require @is_on_course(start, shown)
  claim @is_on_course(start, shown)
  claim if @calls.size == old @calls.size { is_final(start, @outcome, shown) }

  @outcome.discard_needless_edits()
  draft = @outcome.draft()
  var deletes = @outcome.deleted.filter(id => not @outcome.is_rejected(id, :deletion))
  prove every id in @outcome.deleted { deletes.has(id) or start.is_rejected(id, :deletion) }
  proof rejected_deletes_have_to_wait(start, @outcome, deletes)
  loop {
    invariant @is_on_course(start, shown) and @outcome.has_draft(draft)
    invariant every id in deletes { @outcome.deleted.has(id) }
    invariant @calls.size >= old @calls.size
    invariant if @calls.size == old @calls.size { holds_rest_for_cause(start, @outcome, deletes) }

    staying = tree.without(draft, deletes)
    proof tree.has_every_task(shown, staying)
    @add_writes(staying, shown, start)

    spared = spared_by(staying, @outcome.known)
    proof if @calls.size == old @calls.size {
      spared_deletes_have_to_wait(start, @outcome, shown, draft, deletes, staying, spared)
    }

    if not deletes.has_any(spared) {
      @add_deletes(draft, spared, proof_only(shown), start)
      proof if @calls.size == old @calls.size {
        other_deletes_have_to_wait(start, @outcome, deletes, spared)
      }

      return
    }

    spec tried = deletes
    deletes.remove_all(spared)
    proof if @calls.size == old @calls.size {
      spared_deletes_are_held(start, @outcome, shown, tried, spared, deletes)
    }
  }
}

fn spared_by(staying: Tree, known: Tree) -> Set<Id> {
  proved require tree.is_proper(known)
  claim every id, _ in staying { result.has(id) or not known.has(id) }
  claim every id in result { tree.has_parent_in(known, result, id) }
  claim every id in result { staying.has(id) or holds_one_of(known, id, staying) }

  on_server = known.keys().filter(id => staying.has(id))
  prove every id: Id { on_server.has(id) == (known.has(id) and staying.has(id)) }
  tree.ancestors(known, on_server).union(Set.of(on_server))
}

// Goes from the top down. So a task's parent exists and is in its final place before the task is
// put under it, and no move can make a loop on the way.
fn Plan.add_writes(edit self, staying: Tree, shown: Tree, start: ProofOnly<Outbox>) {
  proved require @is_on_course(start, shown)
  proved require every id, _ in staying { @outcome.wanted(id) is not none }
  proved require tree.is_proper(staying) and every id, _ in shown { staying.has(id) }
  claim @is_on_course(start, shown) and wants_the_same(old @outcome, @outcome)
  claim @calls.size >= old @calls.size
  claim if @calls.size == old @calls.size {
    identical(@outcome, old @outcome) and all_are_settled(start, @outcome.known, shown)
  }

  rows = tree.outline(staying)
  prove every id, _ in shown { tree.has_row(rows, id) } by {
    tree.proper_task_is_listed(staying, rows, id)
  }

  for at, row in rows {
    invariant @is_on_course(start, shown) and wants_the_same(old @outcome, @outcome)
    invariant if @calls.size == old @calls.size {
      identical(@outcome, old @outcome)
        and every done in rows[..at] { is_settled(start, @outcome.known, shown, done.id) }
    }

    if @outcome.added.has(row.id) and not shown.has(row.id) { continue }  // added and then deleted
    call = write_for(@outcome, row.id) else continue
    spec before = self
    spec sent = call
    prove serving.fits(@outcome.known, call)
    @outcome.land(call)
    @calls.push(call)
    prove wants_the_same(before.outcome, @outcome)
    proof write_stays_on_course(before, sent, self, start, shown)
  }
}

// Returns the call that carries all that can be sent now for one task.
pub fn write_for(box: Outbox, id: Id) -> Call? {
  // A new task is sent exactly when its parent is on the server and it wasn't itself rejected.
  claim if box.added.get(id) is some(new) {
    if box.rejections.has((id, :addition)) or not parent_is_known(box, new) {
      result is none
    } else {
      result == Call.create(id, new)
    }
  }

  // Only its own rejection holds up a rename, a completion or a reopening.
  claim if not box.added.has(id) and box.edits.get(id) is some(queued) {
    (box.rejections.has((id, :title)) or edit_in(result).title == queued.title)
      and (box.rejections.has((id, :status)) or edit_in(result).is_done == queued.is_done)
  }

  // A move is sent exactly when it wasn't rejected and the server could make it now: the new parent
  // is there, and isn't inside the task.
  claim if tree.is_proper(box.known) and not box.added.has(id) {
    if box.queued_edit(id).place is some(place)
        and not box.is_rejected(id, :place)
        and serving.can_go(box.known, id, place) {
      edit_in(result).place == place
    } else {
      edit_in(result).place is none
    }
  }

  // Nothing else is sent, and nor is anything that was rejected.
  claim if not box.added.has(id) and result is some(call) {
    call is :update(_, change)
      and not change.is_empty()
      and change.without(box.unrejected_edit(id)).is_empty()
  }

  claim if result is some(call) { call.task() == id }

  if box.added.get(id) is some(new) {
    is_ready = not box.is_rejected(id, :addition) and tree.has_place(box.known, new.place)
    return if is_ready { :create(id, new) } else { none }
  }

  var change = box.unrejected_edit(id)
  if change.place is some(place) and not tree.can_move(box.known, id, place) { change.place = none }
  if change.is_empty() { none } else { :update(id, change) }
}

spec fn parent_is_known(box: Outbox, new: task.Task) -> Bool {
  if new.place is :under(parent) { box.known.has(parent) } else { true }
}

spec fn edit_in(call: Call?) -> Edit {
  if call is some(:update(_, change)) { change } else { Edit {} }
}

// A delete takes all that's under the task on the server, so only the topmost ones need calls. A
// task that was moved under a deleted one is still elsewhere there, and needs its own.
fn Plan.add_deletes(
  edit self,
  draft: Tree,
  spared: Set<Id>,
  shown: ProofOnly<Tree>,
  start: ProofOnly<Outbox>,
) {
  proved require @is_on_course(start, shown)
  proved require every id, _ in shown { spared.has(id) or not @outcome.known.has(id) }
  proved require every id in spared { tree.has_parent_in(@outcome.known, spared, id) }
  claim @is_on_course(start, shown) and @calls.size >= old @calls.size
  claim if @calls.size == old @calls.size {
    identical(@outcome, old @outcome) and every id: Id { not is_target(@outcome, spared, id) }
  }

  box = @outcome
  candidates = Set.of(box.known.keys().filter(id => {
    not spared.has(id)
      and not box.is_rejected(id, :deletion)
      and (box.deleted.has(id) or box.queued_place(id) is not none)
  }))

  prove every id: Id { candidates.has(id) == is_target(box, spared, id) }
  if candidates.is_empty() { return }

  rows = tree.outline(draft)
  targets = candidates.difference(put_off(candidates, rows, box, spared))
  prove not targets.is_empty()

  // The deletes that the user asked for go first. Each of the rest follows those of the tasks above
  // it, so it isn't sent if one of them is rejected.
  survivors = tree.without(box.known, targets)
  topmost = topmost_of(targets, box.known, survivors)
  nesting = nesting_of(targets, rows)
  spec unsorted = topmost
  ordered = topmost.sorted_by(id => if box.deleted.has(id) { 0 } else { nesting[id] })
  prove every id: Id { ordered.has(id) == unsorted.has(id) }
  calls = ordered.map(id => Call.delete(id))
  prove every id: Id { calls.has(:delete(id)) == ordered.has(id) }
  prove are_topmost(calls, box.known, targets, survivors)
  spec was = box
  @calls.extend(calls)
  @outcome.land_deletes(targets)
  proof topmost_deletes_suffice(was.known, targets, survivors, calls, @outcome.known)
  proof spared_tasks_survive(was.known, targets, spared, @outcome.known)
  prove @outcome.has_lost_none_of(was, shown)
  proof serving.one_more_step(start.known, old @calls, was.known, calls, @outcome.known)
}

// Returns the candidates under a parked delete that's itself under a candidate, in the draft that
// `rows` outlines. Once the outer delete has landed, the next round finds them staying or gone.
fn put_off(candidates: Set<Id>, rows: [Row], box: Outbox, spared: Set<Id>) -> Set<Id> {
  // Some delete always goes ahead.
  claim if rows.all_distinct(row => row.id) and not candidates.is_empty() {
    any id in candidates { not result.has(id) }
  }

  var later = Set<Id>()
  var outer: Row? = none, parked: Row? = none  // the outermost of each that this row is under
  for at, row in rows {
    invariant if rows.all_distinct(listed => listed.id) {
      (outer is none and later.is_empty())
        or any done in rows[..at] { candidates.has(done.id) and not later.has(done.id) }
    }

    if outer is some(last) and row.depth <= last.depth { outer = none }
    if parked is some(last) and row.depth <= last.depth { parked = none }

    if outer is none {
      if candidates.has(row.id) { outer = row }
    } else if parked is none {
      if spared.has(row.id) or box.is_rejected(row.id, :deletion) { parked = row }
    } else if candidates.has(row.id) {
      later.add(row.id)
    }
  }

  later
}

// Returns how many of the other targets each one is under, in the draft that `rows` outlines.
fn nesting_of(targets: Set<Id>, rows: [Row]) -> Map<Id, Int> {
  var nesting = Map<Id, Int>(), holders = List<Row>()
  for row in rows {
    while holders.last() is some(last) and row.depth <= last.depth { _ = holders.pop() }
    if targets.has(row.id) {
      nesting[row.id] = holders.size
      holders.push(row)
    }
  }

  nesting
}

fn topmost_of(targets: Set<Id>, known: Tree, survivors: Tree) -> List<Id> {
  proved require tree.is_proper(known)
  claim every id in result { targets.has(id) }
  claim every id, item in known {
    result.has(id) == (targets.has(id) and tree.has_place(survivors, item.place))
  }

  rows = tree.outline(known)
  ids = rows.map(row => row.id)
  prove every id, _ in known { ids.has(id) } by { tree.proper_task_is_listed(known, rows, id) }
  ids.filter(id => targets.has(id) and tree.has_place(survivors, known[id].place))
}
