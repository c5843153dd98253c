// Works out the fewest calls that bring the server's list to the one that's shown.
import ./outbox { Outbox }
import ./task { Call, Id }
import ./tree { Tree }

// `outcome` is the outbox once the server has accepted every call, with no ids swapped.
pub data Plan { calls: List<Call> = [], outcome: Outbox }

// Deletes come last, so that a task which is leaving a deleted one is out of it by then.
pub fn make(box: Outbox) -> Plan {
  shown = box.shown()
  var plan = Plan { outcome: box }
  plan.outcome.discard_needless_edits()
  plan.add_writes(shown)
  plan.add_deletes(shown)
  plan
}

// Goes from the top down. So a task's parent exists and is in its final place before the task is
// put under it, and no move can make a loop on the way.
fn Plan.add_writes(edit self, kept: Tree) {
  for row in tree.outline(kept) {
    call = write_for(@outcome, row.id) else continue
    @outcome.land(call)
    @calls.push(call)
  }
}

fn write_for(box: Outbox, id: Id) -> Call? {
  if box.added.get(id) is some(new) { return :create(id, new) }
  :update(id, try box.edits.get(id))
}

// A delete takes all that's under the task on the server, so only the topmost ones need calls. A
// task that was moved under a deleted one is still elsewhere there, and needs its own.
fn Plan.add_deletes(edit self, kept: Tree) {
  known = @outcome.known
  unwanted = Set.of(known.keys().filter(id => not kept.has(id)))
  survivors = tree.without(known, unwanted)
  topmost = tree.outline(known).map(row => row.id).filter(id => {
    unwanted.has(id) and tree.has_place(survivors, known[id].place)
  })

  // The deletes that the user asked for go before those that only follow from them.
  for id in topmost.sorted_by(each_id => not @outcome.deleted.has(each_id)) {
    @calls.push(:delete(id))
  }

  @outcome.land_deletes(unwanted)
}
