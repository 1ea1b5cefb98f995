// Showing a person their settings.

part of catalog

// Returns both trees and every box, with its decision at a given time.
pub fn Catalog.show(self, history: [Entry], now: Moment) -> Screen fails Problem {
  @check_question(history, root, root)
  boxes = @boxes().map(scope => Checkbox {
    scope,
    decision: @decide_leaf(history, scope.topic, scope.channel, now),
  })

  Screen.new(now, @topics, @channels, boxes)
}

// Returns each pair of leaves, in a screen's order.
fn Catalog.boxes(self) -> List<Scope> {
  channels = @channels.leaves(root)
  @topics.leaves(root).flat_map(topic => channels.map(channel => Scope { topic, channel }))
}
