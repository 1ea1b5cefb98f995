// Says what makes some nodes a tree, and shows that a walk finds a whole branch and that each
// change leaves a tree.

part of tree

spec fn is_tree(nodes: Nodes) -> Bool {
  opaque
  has_sound_paths(nodes) and has_sound_children(nodes) and lists_every_child(nodes)
}

// Each path runs from the root to its node, by way of the paths of those above it.
spec fn has_sound_paths(nodes: Nodes) -> Bool {
  opaque
  nodes.has(root) and every name, node in nodes {
    node.path.first() == root and node.path.last() == name and every at, top in node.path {
      nodes.get(top) is some(above) and above.path == node.path[..at + 1]
    }
  }
}

spec fn has_sound_children(nodes: Nodes) -> Bool {
  opaque
  every name, node in nodes {
    is_distinct(node.children) and every child in node.children { is_child(nodes, child, name) }
  }
}

spec fn lists_every_child(nodes: Nodes) -> Bool {
  opaque
  every name, node in nodes {
    every child: Text {
      if is_child(nodes, child, name) { node.children.has(child) }
    }
  }
}

spec fn is_child(nodes: Nodes, name: Str, parent: Str) -> Bool {
  nodes.get(name) is some(node) and node.path.get(node.path.size - 2) == parent
}

spec fn is_within(nodes: Nodes, name: Str, top: Str) -> Bool {
  opaque
  nodes.get(name) is some(node) and node.path.has(top)
}

pub spec fn is_distinct(names: [Text]) -> Bool {
  every j in 0..names.size {
    every i in 0..j { names[i] != names[j] }
  }
}

// Whatever is beneath a node is within just one of its children.
proof fn children_cover(nodes: Nodes, top: Str) {
  require is_tree(nodes) and nodes.has(top)

  claim is_within(nodes, top, top)
  claim every child in nodes[top].children {
    is_within(nodes, child, child) and not is_within(nodes, top, child)
  }

  claim every name: Text {
    if is_within(nodes, name, top) and name != top {
      any child in nodes[top].children { is_within(nodes, name, child) }
    }
  } by {
    spec next = nodes[name].path[nodes[top].path.size]
    prove is_child(nodes, next, top) and is_within(nodes, name, next)
  }

  claim every name: Text {
    every child in nodes[top].children {
      if is_within(nodes, name, child) {
        is_within(nodes, name, top) and nodes[name].path.get(nodes[top].path.size) == child
      }
    }
  }
}

// Whether each name in a branch has either been found, or is within just one that's waiting.
spec fn is_walk(nodes: Nodes, top: Str, found: [Text], waiting: [Text]) -> Bool {
  opaque
  is_distinct(found)
    and (every next in waiting { nodes.has(next) })
    and every name: Text { is_accounted_for(nodes, top, found, waiting, name) }
}

spec fn is_accounted_for(
  nodes: Nodes,
  top: Str,
  found: [Text],
  waiting: [Text],
  name: Str,
) -> Bool {
  found.count_of(name) + waiting.count(next => is_within(nodes, name, next))
    == if is_within(nodes, name, top) { 1 } else { 0 }
}

proof fn walk_step(nodes: Nodes, top: Str, found: [Text], waiting: [Text]) {
  require is_tree(nodes) and is_walk(nodes, top, found, waiting)

  claim if waiting.last() is some(next) {
    nodes.has(next)
      and is_walk(
        nodes,
        top,
        found + [next],
        waiting[..waiting.size - 1] + nodes[next].children.reversed(),
      )
  }

  if waiting.last() is some(next) {
    children_cover(nodes, next)
    children = nodes[next].children.reversed()
    prove is_distinct(children)
    prove is_accounted_for(nodes, top, found, waiting, next)
    prove every name: Text {
      is_accounted_for(nodes, top, found + [next], waiting[..waiting.size - 1] + children, name)
    } by {
      prove children.count(child => is_within(nodes, name, child))
        == if is_within(nodes, name, next) and name != next { 1 } else { 0 }
    }
  }
}

// A walk that has found as many names as the tree has can't have missed one.
proof fn walk_ends(nodes: Nodes, top: Str, found: [Text], waiting: [Text]) {
  require is_tree(nodes) and is_walk(nodes, top, found, waiting)
  require waiting.is_empty() or found.size == nodes.size

  claim is_distinct(found) and waiting.is_empty()
  claim every name: Text { found.has(name) == is_within(nodes, name, top) }

  // A name outside the branch is counted no times, so it can't have been found.
  prove every name in found { is_within(nodes, name, top) } by {
    prove is_accounted_for(nodes, top, found, waiting, name)
  }

  pigeonhole(found, name => name, nodes.keys())
  if waiting.last() is some(next) {
    prove is_within(nodes, next, next) and is_accounted_for(nodes, top, found, waiting, next)
  }
}

spec fn has_moved_paths(before: Nodes, after: Nodes, moved: Str, parent: Str) -> Bool {
  opaque
  before.has(moved)
    and before.has(parent)
    and not is_within(before, parent, moved)
    and every name: Text {
      after.has(name) == before.has(name)
        and if before.get(name) is some(node) {
          depth = before[moved].path.size - 1
          if is_within(before, name, moved) {
            0 <= depth < node.path.size
              and after[name].path == before[parent].path + node.path[depth..]
          } else {
            after[name].path == node.path
          }
        }
    }
}

spec fn has_moved_child(before: Nodes, after: Nodes, moved: Str, parent: Str) -> Bool {
  opaque
  every name, node in after {
    before.has(name) and is_distinct(node.children) and every child: Text {
      node.children.has(child)
        == if child == moved { name == parent } else { before[name].children.has(child) }
    }
  }
}

proof fn moving_keeps_tree(before: Nodes, after: Nodes, moved: Str, parent: Str) {
  require is_tree(before)
  require has_moved_paths(before, after, moved, parent)
    and has_moved_child(before, after, moved, parent)

  claim is_tree(after)

  prove every name, node in after {
    every at, top in node.path {
      after.get(top) is some(above) and above.path == node.path[..at + 1]
    }
  } by {
    moved_prefix(before, after, moved, parent, name, at)
  }

  prove has_sound_paths(after)
  prove every name: Text {
    every top: Text {
      is_child(after, name, top)
        == if name == moved { top == parent } else { is_child(before, name, top) }
    }
  }

  prove has_sound_children(after)
}

proof fn moved_prefix(before: Nodes, after: Nodes, moved: Str, parent: Str, name: Str, at: Int) {
  require has_sound_paths(before) and has_moved_paths(before, after, moved, parent)
  require after.has(name) and 0 <= at < after[name].path.size

  claim after.get(after[name].path[at]) is some(above) and above.path == after[name].path[..at + 1]

  top = after[name].path[at]
  if is_within(before, name, moved) and at < before[parent].path.size {
    prove not is_within(before, top, moved)
  }
}

proof fn moved_ancestors(before: Nodes, after: Nodes, moved: Str, parent: Str) {
  require has_sound_paths(before) and has_moved_paths(before, after, moved, parent)

  claim every name: Text {
    after.has(name) == before.has(name) and every top: Text {
      is_within(after, name, top)
        == if is_within(before, name, moved) and not is_within(before, top, moved) {
          is_within(before, parent, top)
        } else {
          is_within(before, name, top)
        }
    }
  }
}

// Whether the only change is that no node lists a name among its children.
spec fn is_detached(before: Nodes, after: Nodes, name: Str) -> Bool {
  opaque
  every each: Text {
    after.has(each) == before.has(each)
      and if before.get(each) is some(node) {
        after[each].path == node.path and is_distinct(after[each].children) and every child: Text {
          after[each].children.has(child) == (child != name and node.children.has(child))
        }
      }
  }
}

proof fn removing_keeps_tree(before: Nodes, detached: Nodes, after: Nodes, leaf: Str) {
  require is_tree(before) and is_detached(before, detached, leaf) and leaf != root
  require every name: Text { name == leaf or not is_within(before, name, leaf) }
  require not after.has(leaf)
    and every name: Text { name == leaf or after.get(name) == detached.get(name) }

  claim is_tree(after)
  claim every name: Text {
    after.has(name) == (name != leaf and before.has(name)) and every top: Text {
      is_within(after, name, top) == (name != leaf and is_within(before, name, top))
    }
  }

  prove every name: Text { after.has(name) == (name != leaf and before.has(name)) }
  prove every name, node in after { node.path == before[name].path and not node.path.has(leaf) }
  prove has_sound_paths(after)
  prove has_sound_children(after)
}

// What other modules need to know of `is_within`.
pub proof fn Tree.is_ordered(self) {
  claim @has(root)
  claim every name: Text {
    @has(name) == @is_within(name, name) and @has(name) == @is_within(name, root)
  }

  claim every name: Text {
    every top: Text {
      if @is_within(name, top) {
        @has(name) and @has(top) and (name == top or not @is_within(top, name))
      }
    }
  }

  claim every name: Text {
    every middle: Text {
      every top: Text {
        if @is_within(name, middle) and @is_within(middle, top) { @is_within(name, top) }
      }
    }
  }
}

pub proof fn Tree.leaves_are_their_own(self) {
  claim every leaf: Text {
    every top: Text {
      @is_leaf_of(leaf, top) == (@is_leaf_of(leaf, root) and @is_within(leaf, top))
    }
  }

  claim every leaf: Text {
    every top: Text {
      if @is_leaf_of(leaf, top) {
        @is_leaf_of(leaf, leaf)
          and every other: Text { other == leaf or not @is_leaf_of(other, leaf) }
      }
    }
  }
}

// Once two paths have parted, they don't meet again.
pub proof fn Tree.paths_fork(self, one: Str, other: Str, shared: Int) {
  require @has(one) and @has(other) and shared == @path(one).common_prefix(@path(other)).size

  claim shared > 0
  claim every top: Text {
    @path(one)[shared..].has(top) == (@is_within(one, top) and not @is_within(other, top))
  }

  claim every top: Text {
    @path(other)[shared..].has(top) == (@is_within(other, top) and not @is_within(one, top))
  }

  claim every top: Text {
    @is_within(@path(one)[shared - 1], top) == (@is_within(one, top) and @is_within(other, top))
  }

  first = @nodes[one].path
  second = @nodes[other].path
  prove every i, name in first {
    every j, same in second {
      if name == same { i == j and i < shared }
    }
  } by {
    prove first[..i + 1] == second[..j + 1]
  }
}

// A path has each name once, and from the broadest to the narrowest.
pub proof fn Tree.is_linear(self, name: Str) {
  require @has(name)

  claim every i, one in @path(name) {
    every j, other in @path(name) { @is_within(one, other) == (i >= j) }
  }

  claim every one: Text {
    every other: Text {
      if @is_within(name, one) and @is_within(name, other) {
        @is_within(one, other) or @is_within(other, one)
      }
    }
  }
}
