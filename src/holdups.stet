// Explains why a plan leaves changes unsent. Each of those is *parked*: either it has a rejection,
// or it waits for a change that has.
import ./outbox { Outbox, Rejection }
import ./plan { Plan }
import ./task { Call, Id }
import ./tree

pub type Holdup = rejected(Rejection) | needs_parent(Id) | contains(Id) | has_subtasks

// `news` has the tasks that a disputed delete would take, and that someone else has changed.
pub data Parked { change: Call, holdup: Holdup, may_have_landed: Bool, news: List<Id> }

// Returns the changes that the plan leaves behind, and why, with the rejected ones first.
pub fn parked(planned: Plan) -> List<Parked> {
  box = planned.outcome
  shown = box.shown()
  var changes = List<Call>()
  for row in tree.outline(box.draft()) {
    id = row.id
    if box.added.has(id) and shown.has(id) { changes.push(:create(id, box.added[id])) }
    for field in box.queued_edit(id).split() { changes.push(:update(id, field)) }
    if box.deleted.has(id) { changes.push(:delete(id)) }
  }

  disputes = box.disputes()
  changes
    .map(change => {
      may_have_landed = not box.doubted_attempts(change.task()).is_empty()
      news: List<Id> = if change is :delete(id) { disputes.get(id) else [] } else { [] }
      Parked { change, holdup: holdup_of(box, change), may_have_landed, news }
    })
    .sorted_by(held => held.holdup is not :rejected(_))
}

fn holdup_of(box: Outbox, change: Call) -> Holdup {
  id = change.task()
  if box.rejections.get((id, outbox.parts_of(change)[0])) is some(reason) {
    return :rejected(reason)
  }

  if change is :delete(_) { return :has_subtasks }

  some(:under(parent)) = box.queued_place(id) else panic("nothing else makes a change wait")
  if box.added.has(parent) { :needs_parent(parent) } else { :contains(parent) }
}
