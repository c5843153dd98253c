// Lemmas about trees.
part of tree

spec fn ids_at(children: Map<Place, List<Id>>, place: Place) -> [Id] {
  if children.get(place) is some(ids) { ids } else { [] }
}

// One step of the way up, in a proper tree.
pub proof fn step_up(tree: Tree, place: Place) {
  claim above(tree, place).size <= tree.size
  claim if place is :top { above(tree, place).is_empty() }
  claim if is_proper(tree) and place is :under(id) and tree.get(id) is some(item) {
    has_place(tree, item.place) and above(tree, place) == [id] + above(tree, item.place)
  }

  way_up_is_short(tree, place, tree.size)
}

proof fn way_up_is_short(tree: Tree, place: Place, steps: Int) {
  require steps >= 0
  claim way_up(tree, place, steps).size <= steps
  decreases steps

  if steps > 0 and place is :under(id) and tree.has(id) {
    way_up_is_short(tree, tree[id].place, steps - 1)
  }
}

// ## Showing that a tree is proper

spec fn reaches_top(tree: Tree, place: Place, steps: Int) -> Bool {
  decreases steps

  :under(parent) = place else return steps >= 0
  steps > 0 and tree.has(parent) and reaches_top(tree, tree[parent].place, steps - 1)
}

// Once the way up has reached the top, it's the same for any limit that leaves room for it.
proof fn way_up_is_whole(tree: Tree, place: Place, steps: Int, limit: Int) {
  require reaches_top(tree, place, steps), way_up(tree, place, steps).size <= limit
  claim reaches_top(tree, place, limit) and way_up(tree, place, limit) == way_up(tree, place, steps)
  decreases steps

  if place is :under(id) { way_up_is_whole(tree, tree[id].place, steps - 1, limit - 1) }
}

proof fn more_steps_reach_top(tree: Tree, place: Place, steps: Int, more: Int) {
  require reaches_top(tree, place, steps), steps <= more
  claim reaches_top(tree, place, more) and way_up(tree, place, more) == way_up(tree, place, steps)
}

proof fn higher_is_shorter(tree: Tree, place: Place, steps: Int, higher: Id) {
  require reaches_top(tree, place, steps), way_up(tree, place, steps).has(higher)
  claim tree.has(higher)
  claim way_up(tree, :under(higher), steps).size <= way_up(tree, place, steps).size
  claim reaches_top(tree, :under(higher), steps)
  decreases steps

  if place is :under(id) and id != higher {
    higher_is_shorter(tree, tree[id].place, steps - 1, higher)
    more_steps_reach_top(tree, :under(higher), steps - 1, steps)
  }
}

proof fn way_up_has_no_repeat(tree: Tree, place: Place, steps: Int) {
  require reaches_top(tree, place, steps)
  claim way_up(tree, place, steps).all_distinct(id => id)
  claim every id in way_up(tree, place, steps) { tree.has(id) }
  decreases steps

  if place is :under(id) {
    way_up_has_no_repeat(tree, tree[id].place, steps - 1)
    if way_up(tree, tree[id].place, steps - 1).has(id) {
      higher_is_shorter(tree, tree[id].place, steps - 1, id)
      more_steps_reach_top(tree, place, steps - 1, steps)
    }
  }
}

// A way up that ends passes no task twice, so it takes no more steps than there are tasks.
proof fn size_is_enough(tree: Tree, id: Id, steps: Int) {
  require reaches_top(tree, :under(id), steps)
  claim tree.get(id) is some(item)
    and has_place(tree, item.place)
    and above(tree, :under(id)) == [id] + above(tree, item.place)

  way_up_has_no_repeat(tree, :under(id), steps)
  pigeonhole(way_up(tree, :under(id), steps), higher => higher, tree.keys())
  way_up_is_whole(tree, :under(id), steps, tree.size)
}

proof fn row_reaches_top(tree: Tree, rows: [Row], at: Int) {
  require 0 <= at < rows.size, are_top_down(tree, rows)
  claim reaches_top(tree, :under(rows[at].id), at + 1)
  decreases at

  if tree[rows[at].id].place is :under(parent) {
    if rows[..at].find_where(row => row.id == parent) is some(earlier) {
      row_reaches_top(tree, rows, earlier)
      more_steps_reach_top(tree, :under(parent), earlier + 1, at)
    }
  }
}

spec fn are_top_down(tree: Tree, rows: [Row]) -> Bool {
  every at, row in rows {
    tree.has(row.id) and has_parent_row(rows[..at], tree[row.id].place)
  }
}

proof fn listed_tree_is_proper(tree: Tree, rows: [Row]) {
  require are_top_down(tree, rows), every id, _ in tree { has_row(rows, id) }
  claim is_proper(tree)

  prove every at, row in rows {
    has_place(tree, tree[row.id].place)
      and above(tree, :under(row.id)) == [row.id] + above(tree, tree[row.id].place)
  } by {
    row_reaches_top(tree, rows, at)
    size_is_enough(tree, row.id, at + 1)
  }
}

pub spec fn has_all_children(tree: Tree, rows: [Row]) -> Bool {
  every id, item in tree {
    if has_parent_row(rows, item.place) { has_row(rows, id) }
  }
}

pub proof fn proper_task_is_listed(tree: Tree, rows: [Row], id: Id) {
  require is_proper(tree), has_all_children(tree, rows), tree.has(id)
  claim has_row(rows, id)
  decreases above(tree, :under(id)).size

  if tree[id].place is :under(parent) { proper_task_is_listed(tree, rows, parent) }
}

proof fn full_outline_is_proper(tree: Tree, rows: [Row]) {
  require rows.all_distinct(row => row.id), are_top_down(tree, rows), has_all_children(tree, rows)
  claim (rows.size == tree.size) == is_proper(tree)

  pigeonhole(rows, row => row.id, tree.keys())
  if rows.size == tree.size { listed_tree_is_proper(tree, rows) }
  if is_proper(tree) {
    prove every id in tree.keys() { has_row(rows, id) } by { proper_task_is_listed(tree, rows, id) }
    pigeonhole(tree.keys(), id => id, rows.map(row => row.id))
  }
}

// ## Comparing two trees

// `other` has the task, unless it lacks the task's parent.
pub spec fn follows_parent(tree: Tree, other: Tree, id: Id) -> Bool {
  if tree.get(id) is some(item) and has_place(other, item.place) { other.has(id) } else { true }
}

pub proof fn has_way_down(tree: Tree, other: Tree, place: Place) {
  require is_proper(tree), has_place(tree, place)
  require every id in above(tree, place) { follows_parent(tree, other, id) }
  claim has_place(other, place)
  decreases above(tree, place).size

  if place is :under(id) { has_way_down(tree, other, tree[id].place) }
}

pub proof fn has_every_task(tree: Tree, other: Tree) {
  require is_proper(tree), every id, _ in tree { follows_parent(tree, other, id) }
  claim every id, _ in tree { other.has(id) }

  prove every id, _ in tree { other.has(id) } by { has_way_down(tree, other, :under(id)) }
}

pub proof fn parents_exist(tree: Tree) {
  require is_proper(tree)
  claim every _, item in tree { has_place(tree, item.place) }
}

// What's left of a proper tree is the tasks that have no removed one at or above them.
pub proof fn rest_has_place(rest: Tree, tree: Tree, removed: Set<Id>, place: Place) {
  require is_proper(tree), is_rest(rest, tree, removed), has_place(tree, place)
  claim has_place(rest, place) == every id in above(tree, place) { not removed.has(id) }
  decreases above(tree, place).size

  if place is :under(id) { rest_has_place(rest, tree, removed, tree[id].place) }
}

// The way up is the same in any proper tree that has its tasks in the same places.
pub proof fn same_way_up(tree: Tree, other: Tree, place: Place) {
  require is_proper(tree), is_proper(other), has_place(tree, place)
  require every id in above(tree, place) { other.get(id)?.place == tree.get(id)?.place }
  claim above(other, place) == above(tree, place)
  decreases above(tree, place).size

  step_up(tree, place)
  if place is :under(id) { same_way_up(tree, other, tree[id].place) }
}

// The same, where just one task is removed.
pub proof fn rest_lacks_family(rest: Tree, tree: Tree, removed: Id, place: Place) {
  require is_proper(tree), has_place(tree, place)
  require every id, item in tree {
    rest.has(id) == (id != removed and has_place(rest, item.place))
  }

  claim has_place(rest, place) == not above(tree, place).has(removed)
  decreases above(tree, place).size

  if place is :under(id) { rest_lacks_family(rest, tree, removed, tree[id].place) }
}

// ## Adding or moving a task

pub proof fn higher_tasks_exist(tree: Tree, place: Place) {
  require is_proper(tree), has_place(tree, place)
  claim every id in above(tree, place) {
    tree.has(id) and above(tree, :under(id)).size <= above(tree, place).size
  }

  decreases above(tree, place).size

  if place is :under(id) { higher_tasks_exist(tree, tree[id].place) }
}

pub proof fn is_not_above_itself(tree: Tree, id: Id) {
  require is_proper(tree), tree.has(id)
  claim has_place(tree, tree[id].place) and not above(tree, tree[id].place).has(id)

  higher_tasks_exist(tree, tree[id].place)
}

// One task has been put in a place that exists and isn't inside it, and no other has moved.
pub spec fn is_placed(was: Tree, id: Id, now: Tree) -> Bool {
  now.get(id) is some(item)
    and has_place(was, item.place)
    and not above(was, item.place).has(id)
    and every other: Id { other == id or now.get(other) == was.get(other) }
}

pub proof fn placing_keeps_proper(was: Tree, id: Id, now: Tree) {
  require is_proper(was), is_placed(was, id, now)
  claim is_proper(now)

  spec steps = above(was, now[id].place).size + 1
  unmoved_place_reaches_top(was, id, now, now[id].place)
  prove every other, item in now {
    has_place(now, item.place) and above(now, :under(other)) == [other] + above(now, item.place)
  } by {
    if other == id {
      size_is_enough(now, id, steps)
    } else {
      // Its way up is the old one, or else follows that to the placed task and goes on from there.
      any_place_reaches_top(was, id, now, :under(other), steps)
    }
  }
}

proof fn unmoved_place_reaches_top(was: Tree, id: Id, now: Tree, place: Place) {
  require is_proper(was), is_placed(was, id, now)
  require has_place(was, place), not above(was, place).has(id)
  claim reaches_top(now, place, above(was, place).size)
  decreases above(was, place).size

  if place is :under(parent) { unmoved_place_reaches_top(was, id, now, was[parent].place) }
}

proof fn any_place_reaches_top(was: Tree, id: Id, now: Tree, place: Place, steps: Int) {
  require is_proper(was), is_placed(was, id, now)
  require has_place(was, place), reaches_top(now, :under(id), steps)
  claim reaches_top(now, place, above(was, place).size + steps)
  decreases above(was, place).size

  if place is :under(parent) {
    if parent == id {
      more_steps_reach_top(now, place, steps, above(was, place).size + steps)
    } else {
      any_place_reaches_top(was, id, now, was[parent].place, steps)
    }
  }
}

// What's left of any tree has all that's above its tasks.
pub proof fn rest_has_way_up(rest: Tree, tree: Tree, removed: Set<Id>, place: Place) {
  require is_rest(rest, tree, removed), has_place(rest, place)
  claim every id in above(tree, place) { rest.has(id) }

  rest_has_steps_up(rest, tree, removed, place, tree.size)
}

proof fn rest_has_steps_up(rest: Tree, tree: Tree, removed: Set<Id>, place: Place, steps: Int) {
  require is_rest(rest, tree, removed), has_place(rest, place)
  claim every id in way_up(tree, place, steps) { rest.has(id) }
  decreases steps

  if steps > 0 and place is :under(id) {
    rest_has_steps_up(rest, tree, removed, tree[id].place, steps - 1)
  }
}
