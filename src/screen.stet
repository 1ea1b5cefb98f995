// What a settings screen shows a person.

import ./decision { Decision }
import ./tree { Tree, root }

// A topic and a channel. If both are leaves, it's a box.
pub data Scope { topic: Text, channel: Text }

pub data Checkbox { scope: Scope, decision: Decision }

// A tick stands for the person's wish, so what's paused or waiting for a confirmation has one.
pub fn is_ticked(decision: Decision) -> Bool { decision is not :refused(_) | :off_by_default }

pub fn Checkbox.is_ticked(self) -> Bool { is_ticked(@decision) }

// One name in the outline of a tree. The root's depth is 0.
pub data Heading { name: Text, depth: Int, is_leaf: Bool }

// Each tree is an outline, with a branch just before its contents. The boxes are in that order, by
// topic and then by channel.
pub type Screen {
  pub readonly at: Moment,
  pub readonly topics: List<Heading>,
  pub readonly channels: List<Heading>,
  pub readonly boxes: List<Checkbox>,
}

pub Screen is Equal

internal fn Screen.new(
  at: Moment,
  topics: Tree,
  channels: Tree,
  take boxes: List<Checkbox>,
) -> Screen {
  Screen { at, topics: outline(topics), channels: outline(channels), boxes }
}

internal fn outline(tree: Tree) -> List<Heading> {
  tree.branch(root)
    .map(name => Heading { name, depth: tree.path(name).size - 1, is_leaf: tree.is_leaf(name) })
}

// Returns the ticked boxes, which are what a form lists if the person changes nothing.
pub fn Screen.ticked(self) -> List<Scope> {
  @boxes.filter_map(box => if box.is_ticked() { box.scope } else { none })
}
