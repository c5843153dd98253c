import ./model { Model, Step }

test "the list shown is the one that every change gives" (steps: List<Step>) {
  var box = Outbox(), list = Model {}
  _ = model.take_steps(edit box, edit list, steps)
}

test "a task that's added and deleted leaves nothing in the queue" {
  var box = Outbox()
  trip = box.add("Trip", :top)
  box.change(box.add("Pack", :under(trip)), Edit { is_done: true })
  box.delete(trip)
  expect box.added.is_empty() and box.edits.is_empty() and box.deleted.is_empty()
}

test "a task that's moved under a new one is deleted with it" {
  var box = Outbox { known: Map.of_pairs([(Id.real(1), Task { title: "Pack" })]) }
  trip = box.add("Trip", :top)
  box.change(:real(1), Edit { place: :under(trip) })
  box.delete(trip)
  expect box.added.is_empty() and box.deleted.keys() == [Id.real(1)]
}

test "a change to a missing task, or a move inside itself, is refused" {
  var box = Outbox()
  trip = box.add("Trip", :top)
  pack = box.add("Pack", :under(trip))
  expect box.change(trip, Edit { place: :under(each(trip, pack)) }) fails :inside_itself(_)

  box.delete(trip)
  expect box.add("Socks", :under(pack)) fails :no_such_task(_)
  expect box.change(pack, Edit { is_done: true }) fails :no_such_task(_)
  expect box.delete(pack) fails :no_such_task(_)
}
