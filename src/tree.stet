// A list of tasks, nested by their places.
part proofs/tree

import ./task { Id, Place, Task }

pub type Tree = Map<Id, Task>
pub data Row { id: Id, depth: Size }

// The tasks that a place is under, from the nearest to the one at the top level.
pub spec fn above(tree: Tree, place: Place) -> [Id] { way_up(tree, place, tree.size) }

spec fn way_up(tree: Tree, place: Place, steps: Int) -> [Id] {
  decreases steps

  :under(parent) = place else return []
  if steps <= 0 or not tree.has(parent) { return [] }
  [parent] + way_up(tree, tree[parent].place, steps - 1)
}

// Every task's parent exists, and the way up from it ends, so no task is inside itself.
pub spec fn is_proper(tree: Tree) -> Bool {
  opaque
  every id, item in tree {
    has_place(tree, item.place) and above(tree, :under(id)) == [id] + above(tree, item.place)
  }
}

// `rest` has just the tasks that aren't removed and whose parents it has.
pub spec fn is_rest(rest: Tree, tree: Tree, removed: Set<Id>) -> Bool {
  every id: Id {
    if tree.get(id) is some(item) and not removed.has(id) and has_place(rest, item.place) {
      rest.get(id) == item
    } else {
      not rest.has(id)
    }
  }
}

pub spec fn has_row(rows: [Row], id: Id) -> Bool {
  any row in rows { row.id == id }
}

pub spec fn has_parent_row(rows: [Row], place: Place) -> Bool {
  if place is :under(parent) { has_row(rows, parent) } else { true }
}

// Lists each task just ahead of all that's under it, and siblings from oldest to newest. It leaves
// out the tasks in `except` and all that's under them.
pub fn outline(tree: Tree, except: Set<Id> = Set()) -> List<Row> {
  claim never panics
  claim terminates
  claim result.size <= tree.size
  claim result.all_distinct(row => row.id)
  claim every at, row in result {
    tree.has(row.id) and not except.has(row.id) and has_parent_row(result[..at], tree[row.id].place)
  }

  claim every id, item in tree {
    if not except.has(id) and has_parent_row(result, item.place) { has_row(result, id) }
  }

  children = children_in(tree, except)
  var rows = List<Row>(), stack = List<Row>()
  proof pigeonhole(ids_at(children, :top), id => id, tree.keys())
  push_children(edit stack, children, :top, 0)
  while stack.pop() is some(row) {
    decreases tree.size - rows.size
    invariant rows.size <= tree.size and every waiting in stack { waiting.depth <= rows.size }
    invariant rows.all_distinct(listed => listed.id) and stack.all_distinct(waiting => waiting.id)
    invariant every at, listed in rows {
      tree.has(listed.id)
        and not except.has(listed.id)
        and has_parent_row(rows[..at], tree[listed.id].place)
    }

    invariant every waiting in stack {
      tree.has(waiting.id)
        and not except.has(waiting.id)
        and has_parent_row(rows, tree[waiting.id].place)
        and not has_row(rows, waiting.id)
    }

    invariant every id, item in tree {
      if not except.has(id) and has_parent_row(rows, item.place) {
        has_row(rows, id) or has_row(stack, id)
      }
    }

    prove every listed in rows { tree[listed.id].place != Place.under(row.id) }
    prove every waiting in stack { tree[waiting.id].place != Place.under(row.id) }
    proof pigeonhole(rows + [row], listed => listed.id, tree.keys())
    proof pigeonhole(stack, waiting => waiting.id, tree.keys())
    proof pigeonhole(ids_at(children, :under(row.id)), id => id, tree.keys())
    rows.push(row)
    push_children(edit stack, children, :under(row.id), row.depth + 1)
  }

  rows
}

fn children_in(tree: Tree, except: Set<Id>) -> Map<Place, List<Id>> {
  claim every place: Place { ids_at(result, place).all_distinct(id => id) }
  claim every place: Place, id: Id {
    ids_at(result, place).has(id) == (tree.get(id)?.place == place and not except.has(id))
  }

  ids = tree.keys().sorted_by(creation_order)
  prove ids.all_distinct(id => id)
  prove every id: Id { ids.has(id) == tree.has(id) }
  var children = Map<Place, List<Id>>()
  for at, id in ids {
    invariant every place: Place { ids_at(children, place).all_distinct(child => child) }
    invariant every place: Place, child: Id {
      ids_at(children, place).has(child)
        == (ids[..at].has(child) and tree.get(child)?.place == place and not except.has(child))
    }

    if not except.has(id) { children.get_or_insert(tree[id].place, []).push(id) }
  }

  children
}

fn push_children(edit stack: List<Row>, children: Map<Place, List<Id>>, place: Place, depth: Size) {
  claim every id: Id {
    has_row(stack, id) == (has_row(old stack, id) or ids_at(children, place).has(id))
  }

  spec are_new = (old stack).all_distinct(row => row.id)
    and ids_at(children, place).all_distinct(id => id)
    and every row in old stack { not ids_at(children, place).has(row.id) }
  claim every row in stack { row.depth == depth or (old stack).has(row) }
  claim if are_new { stack.all_distinct(row => row.id) }

  ids = children.get(place) else return
  for at, id in reverse ids {
    invariant every other: Id {
      has_row(stack, other) == (has_row(old stack, other) or ids[at..].has(other))
    }

    stack.push(Row { id, depth })
  }
}

pub table creation_order(id: Id) -> (Int, Int) {
  :real(number)      => (0, number)
  :temporary(number) => (1, number)
}

// Whether every task's parent exists, and no task is inside itself.
pub fn is_sound(tree: Tree) -> Bool {
  claim result == is_proper(tree)

  rows = outline(tree)
  proof full_outline_is_proper(tree, rows)
  rows.size == tree.size
}

// Returns the tree without these tasks and all that's under them.
pub fn without(tree: Tree, removed: Set<Id>) -> Tree {
  claim never panics
  claim terminates
  claim is_proper(result) and is_rest(result, tree, removed)

  rows = outline(tree, except: removed)
  rest = Map.of(rows, row => (row.id, tree[row.id]))
  prove every id: Id { rest.has(id) == has_row(rows, id) }
  prove every id, item in rest { tree.get(id) == item }
  proof listed_tree_is_proper(rest, rows)
  rest
}

// Returns each of these tasks that's in the tree, with a set of it and all that's under it.
pub fn families(tree: Tree, roots: Set<Id>) -> Map<Id, Set<Id>> {
  if roots.is_empty() { return Map() }

  children = children_in(tree, Set())
  Map.of(roots.keys().filter(root => tree.has(root)), root => {
    var family = Set<Id>(), waiting: List<Id> = [root]
    while waiting.pop() is some(id) {
      if family.add(id) and children.get(:under(id)) is some(below) { waiting.extend(below) }
    }

    (root, family)
  })
}

// Whether `place` is under `ancestor`, at any depth. It's safe to ask of a tree that isn't sound.
pub fn is_inside(tree: Tree, place: Place, ancestor: Id) -> Bool {
  claim if is_proper(tree) and has_place(tree, place) { result == above(tree, place).has(ancestor) }

  var at = place
  for steps in 0..tree.size + 1 {
    invariant if is_proper(tree) and has_place(tree, place) {
      has_place(tree, at)
        and above(tree, place).has(ancestor) == above(tree, at).has(ancestor)
        and above(tree, at).size + steps <= tree.size
    }

    proof step_up(tree, at)
    :under(parent) = at else return false
    if parent == ancestor { return true }
    at = tree.get(parent)?.place else return false
  }

  false
}

pub fn has_place(tree: Tree, place: Place) -> Bool {
  claim result == (place is :top or (place is :under(parent) and tree.has(parent)))

  if place is :under(parent) { tree.has(parent) } else { true }
}

pub fn can_move(tree: Tree, id: Id, place: Place) -> Bool {
  has_place(tree, place) and not is_inside(tree, place, id)
}

// Returns every task that has one of `ids` under it, at any depth.
pub fn ancestors(tree: Tree, ids: [Id]) -> Set<Id> {
  claim every id in ids { has_parent_in(tree, result, id) }
  claim every id in result { has_parent_in(tree, result, id) }
  claim if is_proper(tree) {
    every ancestor in result { is_above_any(tree, ancestor, ids) }
  }

  var found = Set<Id>()
  for at, id in ids {
    invariant every done in ids[..at] { has_parent_in(tree, found, done) }
    invariant every done in found { has_parent_in(tree, found, done) }
    invariant if is_proper(tree) {
      every ancestor in found { is_above_any(tree, ancestor, ids) }
    }

    var place = tree[id].place
    while place is :under(parent) and found.add(parent) {
      invariant every done in ids[..at + 1] {
        has_parent_in(tree, found, done) or tree.get(done)?.place == place
      }

      invariant every done in found {
        has_parent_in(tree, found, done) or tree.get(done)?.place == place
      }

      invariant if is_proper(tree) {
        has_place(tree, place)
          and (every ancestor in found { is_above_any(tree, ancestor, ids) })
          and every ancestor in above(tree, place) { above(tree, tree[id].place).has(ancestor) }
      }

      place = tree[parent].place
    }
  }

  found
}

// The task is at the top level, or its parent is one of `ids`.
pub spec fn has_parent_in(tree: Tree, ids: Set<Id>, id: Id) -> Bool {
  tree.get(id) is some(item) and if item.place is :under(parent) { ids.has(parent) } else { true }
}

pub spec fn is_above_any(tree: Tree, ancestor: Id, ids: [Id]) -> Bool {
  any id in ids {
    tree.get(id) is some(item) and above(tree, item.place).has(ancestor)
  }
}
