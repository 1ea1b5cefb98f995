// Showing a person their settings, and saving what they change.

part of catalog

// Returns both trees and every box, with its decision at a given time.
pub fn Catalog.show(self, history: [Entry], now: Moment) -> Screen fails Problem {
  claim succeeds == @knows_names(history, root, root)
  claim if succeeds {
    result.at == now and every box in result.boxes {
      @has_box(box.scope)
        and @is_answer(box.decision, history, box.scope.topic, box.scope.channel, now)
    }
  }

  claim every scope: Scope {
    if succeeds and @has_box(scope) {
      any box in result.boxes { box.scope == scope }
    }
  }

  @check_question(history, root, root)
  boxes = @boxes().map(scope => Checkbox { scope, decision: @decide_box(history, scope, now) })

  Screen.new(now, @topics, @channels, boxes)
}

// Returns the entries for what a person changed on a screen, dated `now`, and stores nothing. The
// history is as it now is, and the screen is the one that they were shown.
pub fn Catalog.save(self, history: [Entry], screen: Screen, form: Form, now: Moment) -> Save
    fails Problem {
  spec visit = Visit { history, screen, form, now }

  claim if succeeds { now > screen.at }
  claim if succeeds {
    every entry in result.entries { @may_save(visit, entry) }
  }

  claim if succeeds {
    every box in result.held_back { @may_hold_back(visit, box) }
  }

  claim if succeeds {
    every stop in form.stops { result.entries.has(stop.entry(:refuse, now)) }
  }

  claim every box: Scope {
    if succeeds and @has_box(box) and visit.was_ticked(box) and not visit.is_ticked(box) {
      result.entries.has(box.entry(:refuse, now)) or @is_turned_off_by_stop(visit, box)
    }
  }

  claim every box: Scope {
    if succeeds and @is_asked_for(visit, box) {
      result.entries.has(box.entry(:accept, now)) or result.held_back.has(box)
    }
  }

  @check_save(history, screen, form, now)
  saving = Saving.new(history, screen, form, now)
  outcomes = @boxes().map(box => (box, @outcome(saving, box)))
  changes = outcomes.filter_map(((box, outcome)) => match outcome {
    :refused => box.entry(:refuse, now)
    :accepted => box.entry(:accept, now)
    :held_back | :no_entry => none
  })

  Save {
    entries: saving.stops + changes,
    held_back: boxes_with(:held_back, outcomes),
    to_confirm: @unconfirmed_among(boxes_with(:accepted, outcomes), history + saving.stops, now),
  }
}

// What a save goes by, for all of its boxes. `shown` and `ticked` are the ticks on the screen and
// on the form, and `recent` has the refusals since the screen. `this_instant` has the stops and the
// only acceptances that can be exceptions to them.
type Saving {
  history: [Entry],
  now: Moment,
  shown: Set<Scope>,
  ticked: Set<Scope>,
  stops: List<Entry>,
  this_instant: List<Entry>,
  recent: List<Entry>,
}

fn Saving.new(history: [Entry], screen: Screen, form: Form, now: Moment) -> Saving {
  claim result.is_of(Visit { history, screen, form, now })

  stopped = Set.of(form.stops)
  stops = stopped.map(stop => stop.entry(:refuse, now))
  Saving {
    history,
    now,
    shown: Set.of(screen.ticked()),
    ticked: Set.of(form.ticked).difference(stopped),
    stops,
    this_instant: history.filter(entry => entry.act is :accept and entry.at == now) + stops,
    recent: history.filter(entry => entry.act is :refuse and screen.at < entry.at <= now),
  }
}

type Outcome = refused | accepted | held_back | no_entry

fn Catalog.outcome(self, saving: Saving, box: Scope) -> Outcome {
  claim every visit: Visit {
    if saving.is_of(visit) and @has_box(box) { @is_outcome(result, visit, box) }
  } by {
    @this_instant_decides(saving, visit, box)
  }

  was_ticked = saving.shown.has(box)
  if not saving.ticked.has(box) {
    needs_refusal =
      was_ticked and @decide_box(saving.this_instant, box, saving.now) is not :refused(_)
    return if needs_refusal { :refused } else { :no_entry }
  }

  if was_ticked and not @reaches(saving.stops, box) { return :no_entry }
  is_turned_off = (was_ticked or @reaches(saving.recent, box))
    and not is_ticked(@decide_box(saving.history, box, saving.now))
  if is_turned_off { :held_back } else { :accepted }
}

fn boxes_with(wanted: Outcome, outcomes: [(Scope, Outcome)]) -> List<Scope> {
  outcomes.filter_map(((box, outcome)) => if outcome == wanted { box } else { none })
}

// Returns the boxes that are unconfirmed or expired once they're accepted. One box's acceptance
// doesn't reach another, and adding them all at once would make a large form take quadratic time.
fn Catalog.unconfirmed_among(
  self,
  boxes: [Scope],
  take history: List<Entry>,
  now: Moment,
) -> List<Scope> {
  var unconfirmed = List<Scope>()
  for box in boxes {
    history.push(box.entry(:accept, now))
    if @decide_box(history, box, now) is :unconfirmed(_) | :expired(_) { unconfirmed.push(box) }
    _ = history.pop()
  }

  unconfirmed
}

fn Catalog.check_save(self, history: [Entry], screen: Screen, form: Form, now: Moment)
    fails Problem {
  claim if succeeds { now > screen.at }

  if now <= screen.at { fail :not_after_screen(screen.at) }
  if screen.topics != outline(@topics) or screen.channels != outline(@channels) {
    fail :trees_changed
  }

  for box in form.ticked {
    if not @is_box(box) { fail :not_a_box(box.topic, box.channel) }
  }

  for stop in form.stops {
    if not @has_scope(stop) { fail :unknown_stop(stop.topic, stop.channel) }
  }

  @check_question(history, root, root)
}

fn Catalog.has_scope(self, scope: Scope) -> Bool {
  @topics.has(scope.topic) and @channels.has(scope.channel)
}

fn Catalog.is_box(self, scope: Scope) -> Bool {
  @has_scope(scope) and @topics.is_leaf(scope.topic) and @channels.is_leaf(scope.channel)
}

// Returns each pair of leaves, in a screen's order.
fn Catalog.boxes(self) -> List<Scope> {
  claim every box: Scope { result.has(box) == @has_box(box) }

  channels = @channels.leaves(root)
  @topics.leaves(root).flat_map(topic => channels.map(channel => Scope { topic, channel }))
}

fn Catalog.decide_box(self, history: [Entry], box: Scope, now: Moment) -> Decision {
  @decide_leaf(history, box.topic, box.channel, now)
}

// Whether any of some entries reaches a box, which it may do by a name that's no longer above it.
fn Catalog.reaches(self, entries: [Entry], box: Scope) -> Bool {
  claim result == any entry in entries { @reaches_box(entry, box) }

  path = @channels.path(box.channel)
  @lineages[box.topic].any(
    lineage => entries.any(entry => path.has(entry.channel) and lineage.depth(entry) is not none)
  )
}
