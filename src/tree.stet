// A tree of names. A catalog has one for its topics and one for its channels.

// The name of every tree's root.
pub const root = "all"

// The path runs from the root down to the node, and includes both.
type Node { path: List<Text>, children: List<Text> = [] }

pub type Tree { nodes: Map<Text, Node> }

pub fn Tree.new() -> Tree {
  Tree { nodes: Map.of_pairs([(root, Node { path: [root] })]) }
}

pub fn Tree.has(self, name: Str) -> Bool { @nodes.has(name) }

// Returns the names from the root down to this one.
pub fn Tree.path(self, name: Str) -> [Text] {
  require @has(name)

  @nodes[name].path
}

pub fn Tree.parent(self, name: Str) -> Str {
  require @has(name) and name != root

  path = @path(name)
  path[path.size - 2]
}

pub fn Tree.children(self, name: Str) -> [Text] {
  require @has(name)

  @nodes[name].children
}

pub fn Tree.is_leaf(self, name: Str) -> Bool {
  require @has(name)

  @children(name).is_empty()
}

// Returns a node and all that's beneath it, with each branch just before its own contents.
pub fn Tree.branch(self, top: Str) -> List<Text> {
  require @has(top)

  var found = List<Text>(), waiting: List<Text> = [top]
  for _ in 0..@nodes.size {
    name = waiting.pop() else break
    waiting.append(@children(name).reversed())
    found.push(name)
  }

  found
}

// Returns the leaves beneath a node, or the node itself if it's a leaf.
pub fn Tree.leaves(self, top: Str) -> List<Text> {
  require @has(top)

  @branch(top).filter(name => @is_leaf(name))
}

// Adds a leaf after its parent's other children.
pub fn Tree.add(edit self, name: Str, parent: Str) {
  require not @has(name) and @has(parent)

  @nodes[parent].children.push(name)
  @nodes[name] = Node { path: @path(parent) + [name] }
}

// Adds a leaf just before one of its siblings.
pub fn Tree.add_before(edit self, name: Str, sibling: Str) {
  require not @has(name) and @has(sibling) and sibling != root

  parent: Text = @parent(sibling)
  at = @children(parent).find(sibling) else panic("a node is among its parent's children")
  @nodes[parent].children.insert(at, name)
  @nodes[name] = Node { path: @path(parent) + [name] }
}

// Makes a node the last child of another, and takes its branch along.
pub fn Tree.move(edit self, name: Str, parent: Str) {
  require @has(name) and @has(parent) and not @path(parent).has(name)

  depth = @path(name).size - 1
  @detach(name)
  @nodes[parent].children.push(name)
  for moved in @branch(name) { @nodes[moved].path = @path(parent) + @path(moved)[depth..] }
}

pub fn Tree.remove(edit self, name: Str) {
  require @has(name) and @is_leaf(name) and name != root

  @detach(name)
  @nodes.swap_remove(name)
}

fn Tree.detach(edit self, name: Str) {
  parent: Text = @parent(name)
  @nodes[parent].children.retain(child => child != name)
}
