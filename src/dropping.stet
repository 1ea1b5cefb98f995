// Dropping a topic that's no longer sent. Like a move, a drop has a date, because it can empty
// branches, whose names reach further from then on.

part of catalog

// Drops a topic, with all that's beneath it. Entries may still name what's dropped, and anything
// else that does fails. A branch that's left empty is retired, as after a move. Refusals and pauses
// that name a dropped or emptied branch after `at` reach every topic that was ever moved out of it.
pub fn Catalog.drop(edit self, topic: Str, at: Moment) fails Problem {
  claim if fails { identical(self, old self) }
  claim every name: Text {
    if succeeds and (old @topics).is_within(name, topic) {
      @was_dropped(name, at)
    } else {
      @dropped_at(name) == (old self).dropped_at(name)
    }
  }

  // The other leaves remain, and no branch becomes one.
  claim every name: Text {
    if succeeds {
      @topics.is_leaf_of(name, root)
        == ((old @topics).is_leaf_of(name, root) and not (old @topics).is_within(name, topic))
    }
  }

  // Rule 14.
  claim @keeps_answers(old self, at)
  claim every person: Person { @keeps_refusals(old self, person) }
  claim if (old self).is_sound() { @has_emptied(old self, at) }

  @check_drop(topic, at)
  prove every name: Text {
    if @is_sound() and @topics.has(name) { not @retired.has(name) }
  }

  above = copy @topics.path(@topics.parent(topic))
  proof @topics.is_ordered()
  proof @topics.is_linear(@topics.parent(topic))
  @note_drop_date(at)
  proof same_lineages_answer_alike(old self, self, at)
  branch = @topics.branch(topic)
  for done, name in reverse branch {
    invariant @topics.is_part_of(old @topics)
    invariant @keeps_answers(old self, at)
    invariant every each: Text {
      @topics.has(each) == ((old @topics).has(each) and not branch[done..].has(each))
    }

    invariant every each: Text {
      if branch[done..].has(each) {
        @was_dropped(each, at)
      } else {
        @dropped_at(each) == (old self).dropped_at(each)
      }
    }

    invariant if (old self).is_sound() { @is_sound() and @has_emptied(old self, at) }

    @retire_emptied(name, :dropped(at), at)
  }

  for done, name in reverse above {
    invariant @topics.is_part_of(old @topics)
    invariant @keeps_answers(old self, at)
    invariant every each: Text {
      if above[done..].has(each) {
        not @topics.is_leaf_of(each, root)
      } else {
        @topics.has(each) == ((old @topics).has(each) and not branch.has(each))
      }
    }

    invariant if (old self).is_sound() { @is_sound() and @has_emptied(old self, at) }

    if @topics.is_leaf(name) { @retire_emptied(name, :emptied(at), at) }
  }

  proof pruned_leaves(old @topics, @topics, topic)
}

fn Catalog.note_drop_date(edit self, at: Moment) {
  proved require is_by(@last_change, at)
  claim identical(self, Catalog { ..old self, last_change: at, last_drop: at })
  claim if (old self).is_sound() { @is_sound() }
  claim @keeps_records(old self)

  @last_change = at
  @last_drop = at
  prove every topic, lineages in @lineages {
    if (old self).is_sound() {
      every lineage in lineages { @frame(root).fits(lineage, topic) }
    }
  } by {
    prove every lineage in lineages { (old self).frame(root).fits(lineage, topic) }
  }
}

fn Catalog.check_drop(self, topic: Str, at: Moment) fails Problem {
  @check_replaceable(topic)

  // The root can't be retired, and as a leaf it could get a yes from someone who had refused every
  // topic by name.
  above = @topics.path(@topics.parent(topic))
  if above.all(name => @topics.children(name).size == 1) { fail :last_topic(topic) }
  @check_date(:drop, at)
}

spec fn Catalog.dropped_at(self, topic: Str) -> Moment? {
  if @retired.get(topic) is some(:dropped(at)) { at } else { none }
}

spec fn Catalog.was_dropped(self, topic: Str, at: Moment) -> Bool { @dropped_at(topic) == at }

// Whether each topic that has just been retired is on record as emptied, and so is each former name
// that no topic has any longer.
spec fn Catalog.has_emptied(self, before: Catalog, at: Moment) -> Bool {
  @records_former_names(before, at) and @keeps_former_names(before) and every branch: Text {
    if before.retired.has(branch) {
      @retired.has(branch)
    } else {
      not @retired.has(branch) or @records(Emptying { branch, at })
    }
  }
}

// Taking away a branch, and the empty ones above it, leaves just the other leaves.
proof fn pruned_leaves(before: Tree, after: Tree, topic: Str) {
  require before.has(topic) and after.is_part_of(before)
  require every name: Text {
    if before.is_beneath(topic, name) {
      not after.is_leaf_of(name, root)
    } else {
      after.has(name) == (before.has(name) and not before.is_within(name, topic))
    }
  }

  claim every name: Text {
    after.is_leaf_of(name, root)
      == (before.is_leaf_of(name, root) and not before.is_within(name, topic))
  }

  prove every name: Text {
    every other: Text {
      if before.is_within(other, name) and after.has(name) and not before.is_within(topic, name) {
        after.has(other)
      }
    }
  } by {
    before.is_linear(other)
  }
}
