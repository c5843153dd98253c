test "an id reads back as it's written" (id: Id) { expect Id.read("{id}") == id }

test "text that isn't a number, with or without a t, isn't an id" {
  expect Id.read(each("", "t", "tt1", "-1", "t-1", "1t", " 1", "99999999999999999999")) is none
}

test "a later edit wins, and keeps what it doesn't mention" {
  first = Edit { title: "Milk", is_done: true }
  expect first.then(Edit { title: "Oat milk" }) == Edit { title: "Oat milk", is_done: true }
}

test "the smallest edit has only the fields that differ" {
  task = Task { title: "Milk", place: :under(:real(1)) }
  expect task.edit_toward(task).is_empty()
  expect task.edit_toward(Task { title: "Milk" }) == Edit { place: :top }
}
