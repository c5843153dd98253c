// What a rejection holds up, on generated queues.
import ./model { Item, Model, Pick, Step }
import ./rounds { check_dropping, check_retrying }

fn name_of(list: Model, id: Int) -> Text {
  model.name_in(list.items.first_where(item => item.id == id)?.title else panic("no such id"))
}

// Expects the server to have a task as it's wanted, except where there's a plain reason not to.
fn expect_landed(wanted: Item, list: Model, server: Model) {
  parent = wanted.parent.map(id => server.id_of(name_of(list, id)))
  has_parent = parent.map(id => server.has(id)) else true
  held = server.item_named(model.name_in(wanted.title)) else {
    expect model.is_bad(wanted.title) or not has_parent
    return
  }

  is_pinned = server.is_pinned(held.id)
  makes_loop = parent.map(id => server.family(held.id).has(id)) else false
  expect held.title == wanted.title or model.is_bad(wanted.title)
  expect held.is_done == wanted.is_done or is_pinned
  expect held.parent == parent or is_pinned or not has_parent or makes_loop
}

fn check_rejections(take box: Outbox, take server: Model, steps: [Step]) {
  before = copy server
  var list = copy server, deleted_families = List<List<Text>>()
  for step in steps {
    if list.aim(step) is some(:delete(name)) {
      deleted_families.push(list.family(list.id_of(name)).map(id => name_of(list, id)))
    }

    _ = model.take_steps(edit box, edit list, [step])
  }

  model.drain(edit box, edit server)
  for wanted in list.items { expect_landed(wanted, list, server) }

  // A task that was added and deleted was never sent, and no task in the list was deleted.
  created = server.items.count(
    item => item.id > before.last_id and list.has(list.id_of(model.name_in(item.title)))
  )
  expect created == server.last_id - before.last_id
  expect before.items.all(item => server.has(item.id) or not list.has(item.id))

  // A delete is only held up by a task that's pinned, or that should have left.
  for family in deleted_families {
    stuck = family
      .flat_map(name => server.family(server.id_of(name)))
      .filter(
        id => server.has(id) and (server.is_pinned(id) or not family.has(name_of(server, id)))
      )
    expect not server.has(server.id_of(family[0])) or not stuck.is_empty()
  }

  parked = holdups.parked(plan.make(box))
  expect parked.is_empty() == box.is_empty()
  expect parked.is_empty() or parked.any(held => held.holdup is :rejected(_))

  check_retrying(box, server)
  check_dropping(box, server)
}

test "a rejection holds up only what depends on it" (pinned: List<Pick>, steps: List<Step>) {
  var (box, server) = model.synced(model.five_tasks)
  server.pinned = pinned.first_items(2).map(pick => "n{pick}")
  check_rejections(box, server, steps)
}

test "a rejection holds up only its dependents after any three steps that reshape a list" {
  set_time_limit(120s)
  var (box, server) = model.synced(model.five_tasks[..3])
  server.pinned = [each("n1", "n2", "n3")]
  steps = model.reshaping_steps(4) + [Step.add(:bad, none)]
  for first in steps {
    for second in steps {
      for third in steps { check_rejections(box, server, [first, second, third]) }
    }
  }
}

test "a delete isn't blamed for a task that had been moved out of it" {
  var (box, server) = model.synced(model.five_tasks[..3])
  server.pinned = ["n3"]
  check_rejections(box, server, [:move(1, none), :delete(0), :delete(0)])
}

test "a delete doesn't wait for a task that's only under it in the list" {
  var (box, server) = model.synced(model.five_tasks[..3])
  server.pinned = ["n2"]
  check_rejections(box, server, [:move(1, none), :move(0, 2), :delete(0), :delete(1)])
}
