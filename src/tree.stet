// A tree of names. A catalog has one for its topics and one for its channels.

part tree_proof

// The name of every tree's root.
pub const root = "all"

// The path runs from the root down to the node, and includes both.
type Node { path: List<Text>, children: List<Text> = [] }
type Nodes = Map<Text, Node>

pub type Tree { nodes: Nodes }
  // The paths and the lists of children describe one and the same tree.
  claim is_tree(@nodes)

// Whether a name is `top`, or is beneath it.
pub spec fn Tree.is_within(self, name: Str, top: Str) -> Bool { is_within(@nodes, name, top) }

pub spec fn Tree.is_beneath(self, name: Str, top: Str) -> Bool {
  name != top and @is_within(name, top)
}

pub spec fn Tree.is_child_of(self, name: Str, parent: Str) -> Bool {
  @has(parent) and every top: Text { @is_beneath(name, top) == @is_within(parent, top) }
}

// Whether a name is within `top`, and has nothing beneath it.
pub spec fn Tree.is_leaf_of(self, name: Str, top: Str) -> Bool {
  opaque
  @is_within(name, top) and every other: Text { other == name or not @is_within(other, name) }
}

pub fn Tree.new() -> Tree {
  claim every name: Text { result.has(name) == (name == root) }

  Tree { nodes: Map.of_pairs([(root, Node { path: [root] })]) }
}

pub fn Tree.has(self, name: Str) -> Bool { @nodes.has(name) }

// Returns the names from the root down to this one.
pub fn Tree.path(self, name: Str) -> [Text] {
  require @has(name)
  claim every top: Text { result.has(top) == @is_within(name, top) }

  @nodes[name].path
}

pub fn Tree.parent(self, name: Str) -> Str {
  require @has(name) and name != root
  claim @is_child_of(name, result)

  path = @path(name)
  path[path.size - 2]
}

pub fn Tree.children(self, name: Str) -> [Text] {
  require @has(name)
  claim is_distinct(result)
  claim every child in result { @is_child_of(child, name) }

  @nodes[name].children
}

pub fn Tree.is_leaf(self, name: Str) -> Bool {
  require @has(name)
  claim result == @is_leaf_of(name, name) by { children_cover(@nodes, name) }

  @children(name).is_empty()
}

// Returns a node and all that's beneath it, with each branch just before its own contents.
pub fn Tree.branch(self, top: Str) -> List<Text> {
  require @has(top)
  claim every name: Text { result.has(name) == @is_within(name, top) }
  claim is_distinct(result)
  claim result.last() is some(last) and @is_leaf(last)

  var found = List<Text>(), waiting: List<Text> = [top]
  for count in 0..@nodes.size {
    invariant found.size == count and is_walk(@nodes, top, found, waiting)
    invariant if waiting.is_empty() {
      found.last() is some(last) and @has(last) and @children(last).is_empty()
    }

    proof walk_step(@nodes, top, found, waiting)
    name = waiting.pop() else break
    waiting.append(@children(name).reversed())
    found.push(name)
  }

  proof walk_ends(@nodes, top, found, waiting)
  found
}

// Returns the leaves beneath a node, or the node itself if it's a leaf.
pub fn Tree.leaves(self, top: Str) -> List<Text> {
  require @has(top)
  claim every name: Text { result.has(name) == @is_leaf_of(name, top) }
  claim not result.is_empty()

  @branch(top).filter(name => @is_leaf(name))
}

// Adds a leaf after its parent's other children.
pub fn Tree.add(edit self, name: Str, parent: Str) {
  require not @has(name) and @has(parent)
  claim @is_with_leaf(old self, name, parent)

  add_leaf(edit @nodes, name, parent, @children(parent).size)
}

// Adds a leaf just before one of its siblings.
pub fn Tree.add_before(edit self, name: Str, sibling: Str) {
  require not @has(name) and @has(sibling) and sibling != root
  claim @is_with_leaf(old self, name, (old self).parent(sibling))

  parent: Text = @parent(sibling)
  at = @children(parent).find(sibling) else panic("a node is among its parent's children")
  add_leaf(edit @nodes, name, parent, at)
}

pub spec fn Tree.is_with_leaf(self, before: Tree, leaf: Str, parent: Str) -> Bool {
  every name: Text {
    @has(name) == (name == leaf or before.has(name)) and every top: Text {
      @is_within(name, top)
        == if name == leaf {
          top == leaf or before.is_within(parent, top)
        } else {
          before.is_within(name, top)
        }
    }
  }
}

fn add_leaf(edit nodes: Nodes, name: Str, parent: Str, at: Int) {
  proved require is_tree(nodes) and not nodes.has(name) and nodes.has(parent)
  claim has_sound_paths(nodes) and has_sound_children(nodes) and lists_every_child(nodes)
  claim every other: Text {
    other == name or nodes.get(other)?.path == (old nodes).get(other)?.path
  }

  claim nodes.has(name) and nodes[name].path == (old nodes)[parent].path + [name]

  nodes[parent].children.insert(at, name)
  nodes[name] = Node { path: nodes[parent].path + [name] }
}

// Makes a node the last child of another, and takes its branch along.
pub fn Tree.move(edit self, name: Str, parent: Str) {
  require @has(name) and @has(parent) and not @path(parent).has(name)
  claim @is_after_move(old self, name, parent)

  depth = @path(name).size - 1
  above = copy @path(parent)
  branch = @branch(name)
  detach(edit @nodes, name, copy @parent(name))
  @nodes[parent].children.push(name)
  spec relinked = @nodes
  for done, moved in branch {
    invariant every each: Text {
      @nodes.has(each) == relinked.has(each)
        and if relinked.get(each) is some(node) {
          @nodes[each].children == node.children
            and @nodes[each].path
              == if branch[..done].has(each) {
                above + node.path[min(depth, node.path.size)..]
              } else {
                node.path
              }
        }
    }

    @nodes[moved].path = above + @nodes[moved].path[depth..]
  }

  prove has_moved_paths(old @nodes, @nodes, name, parent)
  prove has_moved_child(old @nodes, @nodes, name, parent)
  proof moving_keeps_tree(old @nodes, @nodes, name, parent)
  proof moved_ancestors(old @nodes, @nodes, name, parent)
}

pub spec fn Tree.is_after_move(self, before: Tree, moved: Str, parent: Str) -> Bool {
  before.has(moved)
    and before.has(parent)
    and not before.is_within(parent, moved)
    and every name: Text {
      @has(name) == before.has(name) and every top: Text {
        @is_within(name, top)
          == if before.is_within(name, moved) and not before.is_within(top, moved) {
            before.is_within(parent, top)
          } else {
            before.is_within(name, top)
          }
      }
    }
}

pub fn Tree.remove(edit self, name: Str) {
  require @has(name) and @is_leaf(name) and name != root
  claim @is_without(old self, name)

  detach(edit @nodes, name, copy @parent(name))
  spec detached = @nodes
  @nodes.swap_remove(name)
  proof removing_keeps_tree(old @nodes, detached, @nodes, name)
}

pub spec fn Tree.is_without(self, before: Tree, leaf: Str) -> Bool {
  every name: Text {
    @has(name) == (name != leaf and before.has(name)) and every top: Text {
      @is_within(name, top) == (name != leaf and before.is_within(name, top))
    }
  }
}

// Whether this has some of another tree's names, in the same places.
pub spec fn Tree.is_part_of(self, whole: Tree) -> Bool {
  every name: Text {
    every top: Text {
      @is_within(name, top) == (@has(name) and whole.is_within(name, top))
    }
  }
}

fn detach(edit nodes: Nodes, name: Str, parent: Str) {
  proved require is_tree(nodes) and is_child(nodes, name, parent)
  claim is_detached(old nodes, nodes, name)

  prove is_distinct(nodes[parent].children)
  nodes[parent].children.retain(child => child != name)
  prove is_distinct(nodes[parent].children)
}
