// Each pair is a task's id and its parent's, or 0 for the top level.
fn tree_of(pairs: [(task.Number, task.Number)]) -> Tree {
  Map.of(pairs, ((id, parent)) => {
    place: Place = if parent == 0 { :top } else { :under(:real(parent)) }
    (Id.real(id), Task { title: "", place })
  })
}

fn drawn(tree: Tree) -> Text {
  outline(tree).map(row => "{">".repeat(row.depth)}{row.id}").join(" ")
}

test "an outline has parents first, and siblings from oldest to newest" {
  var tree = tree_of([(10, 0), (1, 9), (9, 0), (3, 1), (2, 9)])
  tree[:temporary(1)] = Task { title: "" }
  expect drawn(tree) == "9 >1 >>3 >2 10 t1"
}

test "removing a task removes all that's under it" {
  tree = tree_of([(1, 0), (2, 1), (3, 2), (4, 1)])
  expect drawn(without(tree, Set.of([Id.real(2)]))) == "1 >4"
}

test "a missing parent or a loop isn't sound" {
  expect is_sound(tree_of([])) and is_sound(tree_of([(1, 2), (2, 0)]))
  expect not is_sound(tree_of([(1, 2)]))
  expect not is_sound(tree_of([(1, 1)]))
  expect not is_sound(tree_of([(1, 2), (2, 1), (3, 0)]))
}

test "a place is inside each task above it, even in a loop" {
  tree = tree_of([(1, 0), (2, 1), (3, 4), (4, 3)])
  expect is_inside(tree, :under(:real(2)), :real(each(1, 2)))
  expect not is_inside(tree, :under(:real(1)), :real(2))
  expect is_inside(tree, :under(:real(3)), :real(4))
  expect not is_inside(tree, :under(:real(3)), :real(1))
}
