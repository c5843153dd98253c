// The loop of a sync, which sends a plan's calls and plans again whenever one doesn't go through.
// It's apart from the network and the disk, so that tests can give it a model of the server.
import ./outbox { Outbox }
import ./plan
import ./task { Call }

// Sends calls until only parked changes are left. `send` records the server's answer in the outbox,
// and returns whether the call went as planned.
pub fn drain<E>(edit box: Outbox, send: fn(edit Outbox, Call) -> Bool fails E) {
  // Whatever the server answers, this only finishes once all that's left has to wait.
  claim if succeeds and box.rejections.is_empty() { box.known == box.shown() }
  claim if succeeds {
    every id, _ in box.shown() { plan.is_settled(box, box.known, box.shown(), id) }
  }

  loop {
    box.discard_needless_edits()
    calls = plan.make(box).calls
    if calls.is_empty() { return }

    for planned in calls {
      call = box.with_real_ids(planned)
      if send(edit box, call) { continue }

      // One bad field mustn't hold up the others that were folded in with it.
      if call is :update(id, change) and change.split().size > 1 {
        for field in change.split() {
          // `send` may have fetched a list that the field no longer fits.
          if plan.write_for(box, id) is some(:update(_, due)) and field.without(due).is_empty() {
            _ = send(edit box, :update(id, field))
          }
        }
      }

      break  // The rest of the plan may depend on this call.
    }
  }
}
