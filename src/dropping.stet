// Dropping a topic that's no longer sent. Like a move, a drop has a date, because it can empty
// branches, whose names reach further from then on.

part of catalog

// Drops a topic, with all that's beneath it. Entries may still name what's dropped, and anything
// else that does fails. A branch that's left empty is retired, as after a move. Refusals and pauses
// that name a dropped or emptied branch after `at` reach every topic that was ever moved out of it.
pub fn Catalog.drop(edit self, topic: Str, at: Moment) fails Problem {
  @check_drop(topic, at)
  above = copy @topics.path(@topics.parent(topic))
  @last_change = at
  for name in reverse @topics.branch(topic) {
    @retire_emptied(name, at)
    @dropped[name] = at
  }

  for name in reverse above {
    if @topics.is_leaf(name) { @retire_emptied(name, at) }
  }
}

fn Catalog.check_drop(self, topic: Str, at: Moment) fails Problem {
  @check_replaceable(topic)

  // The root can't be retired, and as a leaf it could get a yes from someone who had refused every
  // topic by name.
  above = @topics.path(@topics.parent(topic))
  if above.all(name => @topics.children(name).size == 1) { fail :last_topic(topic) }
  if @last_change is some(last) and at < last { fail :out_of_order(last) }
}
