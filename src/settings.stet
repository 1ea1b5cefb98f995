// Showing a person their settings, and saving what they change.

part of catalog

// Returns both trees and every box, with its decision at a given time.
pub fn Catalog.show(self, history: [Entry], now: Moment) -> Screen fails Problem {
  @check_question(history, root, root)
  boxes = @boxes().map(scope => Checkbox { scope, decision: @decide_box(history, scope, now) })

  Screen.new(now, @topics, @channels, boxes)
}

// Returns the entries for what a person changed on a screen, dated `now`, and stores nothing. The
// history is as it now is, and the screen is the one that they were shown.
pub fn Catalog.save(self, history: [Entry], screen: Screen, form: Form, now: Moment) -> Save
    fails Problem {
  @check_save(history, screen, form, now)
  stopped = Set.of(form.stops)
  stops = stopped.map(stop => stop.entry(:refuse, now))
  shown = Set.of(screen.ticked())
  ticked = Set.of(form.ticked).difference(stopped)

  // A stop turns off all that it reaches, except what's accepted more narrowly at the same instant.
  this_instant = history.filter(entry => entry.act is :accept and entry.at == now) + stops
  recent = history.filter(entry => entry.act is :refuse and screen.at < entry.at <= now)
  var with_stops = history + stops

  var save = Save { entries: stops }
  for box in @boxes() {
    if not ticked.has(box) {
      if shown.has(box) and @decide_box(this_instant, box, now) is not :refused(_) {
        save.entries.push(box.entry(:refuse, now))
      }
    } else if not shown.has(box) or @reaches(stops, box) {
      is_turned_off =
        (shown.has(box) or @reaches(recent, box)) and not is_ticked(@decide_box(history, box, now))
      if is_turned_off {
        save.held_back.push(box)
      } else {
        acceptance = box.entry(:accept, now)
        save.entries.push(acceptance)

        // Other boxes' entries don't reach this one, and would make a large form take quadratic
        // time.
        with_stops.push(acceptance)
        if @decide_box(with_stops, box, now) is :unconfirmed(_) | :expired(_) {
          save.to_confirm.push(box)
        }

        _ = with_stops.pop()
      }
    }
  }

  save
}

fn Catalog.check_save(self, history: [Entry], screen: Screen, form: Form, now: Moment)
    fails Problem {
  if now <= screen.at { fail :not_after_screen(screen.at) }
  if screen.topics != outline(@topics) or screen.channels != outline(@channels) {
    fail :trees_changed
  }

  for box in form.ticked {
    if not @is_box(box) { fail :not_a_box(box.topic, box.channel) }
  }

  for stop in form.stops {
    if not @has_scope(stop) { fail :unknown_stop(stop.topic, stop.channel) }
  }

  @check_question(history, root, root)
}

fn Catalog.has_scope(self, scope: Scope) -> Bool {
  @topics.has(scope.topic) and @channels.has(scope.channel)
}

fn Catalog.is_box(self, scope: Scope) -> Bool {
  @has_scope(scope) and @topics.is_leaf(scope.topic) and @channels.is_leaf(scope.channel)
}

// Returns each pair of leaves, in a screen's order.
fn Catalog.boxes(self) -> List<Scope> {
  channels = @channels.leaves(root)
  @topics.leaves(root).flat_map(topic => channels.map(channel => Scope { topic, channel }))
}

fn Catalog.decide_box(self, history: [Entry], box: Scope, now: Moment) -> Decision {
  @decide_leaf(history, box.topic, box.channel, now)
}

// Whether any of some entries reaches a box, which it may do by a name that's no longer above it.
fn Catalog.reaches(self, entries: [Entry], box: Scope) -> Bool {
  path = @channels.path(box.channel)
  @lineages[box.topic].any(
    lineage => entries.any(entry => path.has(entry.channel) and lineage.depth(entry) is not none)
  )
}
