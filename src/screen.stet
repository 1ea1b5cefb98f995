// What a settings screen shows a person.

import json { Json }
import ./decision { Decision }
import ./history { Act, Entry }
import ./problem { Problem }
import ./tree { Tree, root }

// A topic and a channel. If both are leaves, it's a box.
pub data Scope { topic: Text, channel: Text }

internal fn Scope.entry(self, act: Act, at: Moment) -> Entry {
  Entry { act, topic: @topic, channel: @channel, at }
}

pub data Checkbox { scope: Scope, decision: Decision }

// A tick stands for the person's wish, so what's paused or waiting for a confirmation has one.
pub fn is_ticked(decision: Decision) -> Bool { decision is not :refused(_) | :off_by_default }

pub fn Checkbox.is_ticked(self) -> Bool { is_ticked(@decision) }

// One name in the outline of a tree. The root's depth is 0.
pub data Heading { name: Text, depth: Int, is_leaf: Bool }

// Each tree is an outline, with a branch just before its contents. The boxes are in that order, by
// topic and then by channel.
pub type Screen {
  pub readonly at: Moment,
  pub readonly topics: List<Heading>,
  pub readonly channels: List<Heading>,
  pub readonly boxes: List<Checkbox>,
} where are_boxes_of(boxes, topics, channels), "must have a box for each pair of leaves, in order"

pub Screen is Equal
pub Screen is Json

internal fn Screen.new(
  at: Moment,
  topics: Tree,
  channels: Tree,
  take boxes: List<Checkbox>,
) -> Screen {
  Screen { at, topics: outline(topics), channels: outline(channels), boxes }
}

internal fn outline(tree: Tree) -> List<Heading> {
  tree.branch(root)
    .map(name => Heading { name, depth: tree.path(name).size - 1, is_leaf: tree.is_leaf(name) })
}

fn are_boxes_of(boxes: [Checkbox], topics: [Heading], channels: [Heading]) -> Bool {
  rows = topics.filter(heading => heading.is_leaf)
  columns = channels.filter(heading => heading.is_leaf)
  if rows.size.checked_mul(columns.size) != boxes.size { return false }
  for at, box in boxes {
    topic = rows[at / columns.size].name
    channel = columns[at % columns.size].name
    if box.scope.topic != topic or box.scope.channel != channel { return false }
  }

  true
}

// Returns the ticked boxes, which are what a form lists if the person changes nothing.
pub fn Screen.ticked(self) -> List<Scope> {
  @boxes.filter_map(box => if box.is_ticked() { box.scope } else { none })
}

pub type Ticks = ticked | unticked | mixed

// Says whether the boxes beneath a topic and a channel are all ticked, or none is, or some are.
pub fn Screen.ticks(self, topic: Str, channel: Str) -> Ticks fails Problem {
  (top, bottom) = leaves_within(@topics, topic) else fail :unknown_topic(topic)
  (left, right) = leaves_within(@channels, channel) else fail :unknown_channel(channel)
  width = count_leaves(@channels)
  var count = 0
  for row in top..bottom {
    count += @boxes[row * width + left..row * width + right].count(box => box.is_ticked())
  }

  if count == 0 { return :unticked }
  if count == (bottom - top) * (right - left) { :ticked } else { :mixed }
}

// Returns where a name's leaves start and end, among all the leaves of an outline.
fn leaves_within(headings: [Heading], name: Str) -> (Int, Int)? {
  at = try headings.find_where(heading => heading.name == name)
  rest = headings[at + 1..]
  beneath = rest.find_where(heading => heading.depth <= headings[at].depth) else rest.size
  (count_leaves(headings[..at]), count_leaves(headings[..at + 1 + beneath]))
}

fn count_leaves(headings: [Heading]) -> Int { headings.count(heading => heading.is_leaf) }

pub proof fn screens_read_back(screen: Screen) {
  claim json.try_decode<Screen>(json.encode(screen)) == screen
}
