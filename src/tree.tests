fn sample() -> Tree {
  var tree = Tree.new()
  tree.add("a", root)
  tree.add("b", root)
  tree.add("a1", "a")
  tree.add("a2", "a")
  tree
}

test "a new tree is just its root" {
  expect Tree.new().leaves(root) == ["all"]
  expect not Tree.new().has("a")
}

test "a path runs from the root to the node" { expect sample().path("a2") == ["all", "a", "a2"] }

test "a branch is listed as an outline would show it" {
  expect sample().branch(root) == ["all", "a", "a1", "a2", "b"]
  expect sample().leaves(root) == ["a1", "a2", "b"]
  expect sample().leaves("a") == ["a1", "a2"]
  expect sample().leaves("b") == ["b"]
}

test "a leaf can be added before a sibling, and removed" {
  var tree = sample()
  tree.add_before("x", "a2")
  tree.remove("a1")
  expect tree.branch(root) == ["all", "a", "x", "a2", "b"]
  expect tree.path("x") == ["all", "a", "x"] and not tree.has("a1")
}

test "a node that's moved takes its branch along" {
  var tree = sample()
  tree.move("a", "b")
  expect tree.branch(root) == ["all", "b", "a", "a1", "a2"]
  expect tree.path("a2") == ["all", "b", "a", "a2"] and tree.parent("a") == "b"
}
