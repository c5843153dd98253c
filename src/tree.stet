// A list of tasks, nested by their places.
import ./task { Id, Place, Task }

pub type Tree = Map<Id, Task>
pub data Row { id: Id, depth: Size }

// Lists parents before their children, and siblings in the order in which they were created. It
// leaves out the tasks in `except` and all that's under them.
pub fn outline(tree: Tree, except: Set<Id> = Set()) -> List<Row> {
  var children = Map<Place, List<Id>>()
  for id in tree.keys().sorted_by(creation_order) {
    if not except.has(id) { children.get_or_insert(tree[id].place, []).push(id) }
  }

  var rows = List<Row>(), stack = List<Row>()
  push_children(edit stack, children, :top, 0)
  while stack.pop() is some(row) {
    rows.push(row)
    push_children(edit stack, children, :under(row.id), row.depth + 1)
  }

  rows
}

fn push_children(edit stack: List<Row>, children: Map<Place, List<Id>>, place: Place, depth: Size) {
  ids = children.get(place) else return
  for id in reverse ids { stack.push(Row { id, depth }) }
}

table creation_order(id: Id) -> (Int, Int) {
  :real(number)      => (0, number)
  :temporary(number) => (1, number)
}

// Whether every task's parent exists, and no task is inside itself.
pub fn is_sound(tree: Tree) -> Bool { outline(tree).size == tree.size }

// Returns the tree without these tasks and all that's under them.
pub fn without(tree: Tree, removed: Set<Id>) -> Tree {
  Map.of(outline(tree, except: removed), row => (row.id, tree[row.id]))
}

// Whether `place` is under `ancestor`, at any depth. It's safe to ask of a tree that isn't sound.
pub fn is_inside(tree: Tree, place: Place, ancestor: Id) -> Bool {
  var at = place
  for _ in 0..=tree.size {
    :under(parent) = at else return false
    if parent == ancestor { return true }
    at = tree.get(parent)?.place else return false
  }

  false
}

pub fn has_place(tree: Tree, place: Place) -> Bool {
  if place is :under(parent) { tree.has(parent) } else { true }
}

// Returns every task that has one of `ids` under it, at any depth.
pub fn ancestors(tree: Tree, ids: [Id]) -> Set<Id> {
  var found = Set<Id>()
  for id in ids {
    var place = tree[id].place
    while place is :under(parent) and found.add(parent) { place = tree[parent].place }
  }

  found
}
