// Showing a person their settings, and saving what they change.

part of catalog

// Returns both trees and every box, with its decision at a given time.
pub fn Catalog.show(self, history: [Entry], now: Moment) -> Screen fails Problem {
  @check_question(history, root, root)
  boxes = @boxes().map(scope => Checkbox {
    scope,
    decision: @decide_leaf(history, scope.topic, scope.channel, now),
  })

  Screen.new(now, @topics, @channels, boxes)
}

// Returns the entries for what a person changed on a screen, dated `now`, and stores nothing. The
// history is as it now is, and the screen is the one that they were shown.
pub fn Catalog.save(self, history: [Entry], screen: Screen, form: Form, now: Moment) -> Save
    fails Problem {
  @check_save(history, screen, form, now)
  shown = Set.of(screen.ticked())
  ticked = Set.of(form.ticked)
  var save = Save {}
  for box in @boxes() {
    if shown.has(box) and not ticked.has(box) { save.entries.push(box.entry(:refuse, now)) }
    if ticked.has(box) and not shown.has(box) { save.entries.push(box.entry(:accept, now)) }
  }

  save
}

fn Catalog.check_save(self, history: [Entry], screen: Screen, form: Form, now: Moment)
    fails Problem {
  if now <= screen.at { fail :not_after_screen(screen.at) }
  if screen.topics != outline(@topics) or screen.channels != outline(@channels) {
    fail :trees_changed
  }

  for box in form.ticked {
    if not @is_box(box) { fail :not_a_box(box.topic, box.channel) }
  }

  @check_question(history, root, root)
}

fn Catalog.has_scope(self, scope: Scope) -> Bool {
  @topics.has(scope.topic) and @channels.has(scope.channel)
}

fn Catalog.is_box(self, scope: Scope) -> Bool {
  @has_scope(scope) and @topics.is_leaf(scope.topic) and @channels.is_leaf(scope.channel)
}

// Returns each pair of leaves, in a screen's order.
fn Catalog.boxes(self) -> List<Scope> {
  channels = @channels.leaves(root)
  @topics.leaves(root).flat_map(topic => channels.map(channel => Scope { topic, channel }))
}
