// What the random tests share: rounds of changes, names for new topics, and a plain tree to walk.

import consent { Catalog }
import ../samples { day }

// A generated number picks one of the names that there are at the time.
pub fn pick(names: [Text], number: u8) -> Text { names[Int(number) % names.size] }

pub data Move { topic: u8, under: u8 }

// Random changes alone seldom empty a branch or bring a topic back, so each round has a move too.
pub data Round<Change> { change: Change, move: Move }

pub data Namer { count: Int = 0 }

pub fn Namer.next(edit self) -> Text {
  @count += 1
  "topic {@count}"
}

data Node { name: Text, parent: Text }

// A tree of topics that shares no code with the package's. The root comes first, and siblings are
// in the order that they're shown in.
pub type PlainTree { nodes: List<Node> }

pub fn PlainTree.new() -> PlainTree { PlainTree { nodes: [Node { name: "all", parent: "" }] } }

// Reads a catalog's tree from its overview.
pub fn PlainTree.of(catalog: Catalog) -> PlainTree {
  var nodes = List<Node>(), path = List<Text>()
  for row in catalog.topic_overview([], "all", day(0)) {
    path.truncate(row.depth)
    nodes.push(Node { name: row.name, parent: path.last() else "" })
    path.push(row.name)
  }

  PlainTree { nodes }
}

pub fn PlainTree.names(self) -> List<Text> { @nodes.map(node => node.name) }

pub fn PlainTree.parent(self, name: Str) -> Text {
  (@nodes.first_where(node => node.name == name) else panic("no such topic")).parent
}

pub fn PlainTree.children(self, name: Str) -> List<Text> {
  @nodes.filter_map(node => if node.parent == name { node.name } else { none })
}

pub fn PlainTree.is_leaf(self, name: Str) -> Bool { not @nodes.any(node => node.parent == name) }

pub fn PlainTree.leaves(self) -> List<Text> { @names().filter(name => @is_leaf(name)) }

// Returns the names from the root down to a topic, and includes both.
pub fn PlainTree.path(self, name: Str) -> List<Text> {
  if name == "all" { [name] } else { @path(@parent(name)) + [name] }
}

// Returns a topic and all that's beneath it, with each branch just before its contents.
pub fn PlainTree.within(self, top: Str) -> List<Text> {
  var names: List<Text> = [top]
  for child in @children(top) { names.append(@within(child)) }
  names
}

// Picks any topic but the root.
pub fn PlainTree.pick_topic(self, number: u8) -> Text { pick(@names()[1..], number) }

pub fn PlainTree.pick_branch(self, number: u8) -> Text {
  pick(@names().filter(name => not @is_leaf(name)), number)
}

// Shares out a topic's subtopics among the parts of a split, in turn.
pub fn PlainTree.homes(self, source: Str, parts: [Text]) -> Map<Text, Text> {
  var homes = Map<Text, Text>()
  for at, child in @children(source) { homes[child] = parts[at % parts.size] }
  homes
}

// Returns a topic, after the first sibling that it can be merged with if there is one.
pub fn PlainTree.with_partner(self, name: Str) -> List<Text> {
  siblings = @children(@parent(name)).filter(each => each != name)
  siblings.filter(each => @is_leaf(each) == @is_leaf(name)).first_items(1) + [name]
}

// Adds a topic before a sibling, or else last.
pub fn PlainTree.insert(edit self, name: Str, parent: Str, sibling: Str = "") {
  @nodes.insert(@nodes.find_where(node => node.name == sibling) else @nodes.size, Node {
    name,
    parent,
  })
}

pub fn PlainTree.remove(edit self, name: Str) { @nodes.retain(node => node.name != name) }
