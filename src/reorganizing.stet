// Splitting, merging and grouping topics. No history is rewritten. A new topic inherits the
// lineages of those that it replaces, so the entries that name them go on reaching it.

part of catalog

// Replaces a topic with several, each of which starts with all of its choices and settings. If it's
// a branch, `homes` has to give each of its direct subtopics the name of the part that gets it, and
// each part has to get at least one.
pub fn Catalog.split(edit self, source: Str, into: [Topic], homes: Map<Text, Text> = Map())
    fails Problem {
  claim every person: Person {
    if succeeds and into.all(part => not person.has_named(part.name)) {
      @keeps_refusals(old self, person)
        and if (old self).is_refused(source, person) {
          every part in into { @is_refused(part.name, person) }
        }
    }
  }

  claim every part in into {
    if succeeds and (old self).is_sound() {
      @inherits(part.name, old self, source) and @has_own_requirement(part)
    }
  }

  @check_split(source, into, homes)
  proof @may_replace(source)
  for done, part in into {
    invariant identical(@retired, old @retired) and @has_all_ancestors(old self)
    invariant every each in into[..done] {
      @inherits(each.name, old self, source)
        and if (old self).is_sound() { @has_own_requirement(each) }
    }

    invariant @keeps_records(old self)
    invariant if (old self).is_sound() { @is_sound_but(source) }
    invariant every person: Person {
      if into.all(each => not person.has_named(each.name)) {
        @has_all_refusals(old self, person)
          and if (old self).is_refused(source, person) {
            every each in into[..done] { @is_refused(each.name, person) }
          }
      }
    }

    subtopics = @topics.children(source).filter(subtopic => homes[subtopic] == part.name)
    @add_before(part.name, source)
    @hand_over(source, part, subtopics, displaced: source)
    @former_names.add(part.name, [source])
    if @confirmed_as_one.has(source) { @confirmed_as_one.add(part.name) }
  }

  @retire(source, :replaced)
  @former_names.forget(source)
}

fn Catalog.check_split(self, source: Str, into: [Topic], homes: Map<Text, Text>) fails Problem {
  claim if succeeds {
    every part in into { part.name != source and not @retired.has(part.name) }
  }

  @check_replaceable(source)
  if into.is_empty() { fail :no_topics }
  var names = Set<Text>()
  for done, part in into {
    invariant every each in into[..done] { each.name != source and not @retired.has(each.name) }

    @check_new(part)
    if names.has(part.name) { fail :name_taken(part.name) }
    names.add(part.name)
  }

  for subtopic in @topics.children(source) {
    if not (homes.get(subtopic) is some(home) and names.has(home)) { fail :no_home(subtopic) }
  }

  for subtopic, _ in homes {
    if not @topics.children(source).has(subtopic) { fail :not_a_subtopic(subtopic) }
  }

  // Such a part would be a new leaf, which none of the subtopics' refusals reach.
  if @topics.is_leaf(source) { return }
  filled = Set.of(homes.values())
  for part in into {
    if not filled.has(part.name) { fail :empty_part(part.name) }
  }
}

// Replaces sibling topics with one. Merged leaves get a yes only where every source would have,
// unless the new topic has a default of its own or the person chooses again. Merged branches pool
// their subtopics, whose choices stay their own.
pub fn Catalog.merge(edit self, sources: [Str], into: Topic) fails Problem {
  claim every person: Person {
    if succeeds and not person.has_named(into.name) {
      @keeps_refusals(old self, person) and every source in sources {
        if (old self).is_refused(source, person) { @is_refused(into.name, person) }
      }
    }
  }

  claim every source in sources {
    if succeeds and (old self).is_sound() {
      @inherits(into.name, old self, source) and @has_own_requirement(into)
    }
  }

  claim every source in sources {
    every name: Text {
      if succeeds and (name == source or (old @merged_from).has(source, name)) {
        @merged_from.has(into.name, name)
      }
    }
  }

  @check_merge(sources, into)
  @add_before(into.name, sources[0])
  @former_names.add(into.name, sources)
  @confirmed_as_one.add(into.name)
  spec before = self
  @merged_from.add(into.name, sources)
  proof new_merge_changes_nothing(before, self, into.name)
  spec parent = (old @topics).parent(sources[0])
  for done, source in sources {
    invariant if (old self).is_sound() { @is_sound() }
    invariant every topic: Text {
      if sources[..done].has(topic) {
        @inherits(into.name, old self, topic) and @retired.has(topic)
      } else {
        @inherits(topic, old self, topic)
      }
    }

    invariant every each: Text {
      if (old @retired).has(each) or sources[..done].has(each) { @retired.has(each) }
    }

    invariant @topics.is_child_of(into.name, parent)
    invariant every each in sources {
      if @topics.has(each) { @topics.is_child_of(each, parent) }
    }

    invariant every person: Person {
      if not person.has_named(into.name) {
        every topic: Text {
          if (old self).is_refused(topic, person) {
            if sources[..done].has(topic) {
              @is_refused(into.name, person) and @retired.has(topic)
            } else {
              @is_refused(topic, person)
            }
          }
        }
      }
    }

    proof @may_replace(source)
    proof @topics.is_ordered()
    prove @frame(source).is_heir(into.name, source) or not @topics.has(source)
    @hand_over(source, into, copy @topics.children(source), displaced: source)
    @retire(source, :replaced)
    @former_names.forget(source)
  }
}

fn Catalog.check_merge(self, sources: [Str], into: Topic) fails Problem {
  claim if succeeds {
    not @retired.has(into.name)
      and not sources.is_empty()
      and @topics.has(sources[0])
      and sources[0] != root
      and every source in sources {
        source != into.name and @topics.is_child_of(source, @topics.parent(sources[0]))
      }
  }

  first = sources.first() else fail :no_topics
  for at, source in sources {
    @check_replaceable(source)
    if sources[..at].has(source) { fail :listed_twice(source) }
    if @topics.parent(source) != @topics.parent(first) { fail :not_siblings(first, source) }

    // Only leaves get answers of their own, so the leaf's refusals would be lost in the branch.
    if @topics.is_leaf(source) != @topics.is_leaf(first) { fail :leaf_and_branch(first, source) }
  }

  @check_new(into)
}

// Adds a branch in the place of a topic, which becomes its first subtopic. Others can then be moved
// into it.
pub fn Catalog.add_branch(edit self, branch: Topic, above: Str) fails Problem {
  claim every person: Person {
    if succeeds and not person.has_named(branch.name) { @keeps_refusals(old self, person) }
  }

  @check_replaceable(above)
  @check_new(branch)
  @add_before(branch.name, above)
  parent: Text = @topics.parent(above)
  prove @frame(root).is_heir(branch.name, parent)
  @hand_over(parent, branch, [above], displaced: above)
  if @is_within_confirmed_as_one(parent) { @confirmed_as_one.add(branch.name) }
}

fn Catalog.check_replaceable(self, name: Str) fails Problem {
  @check_topic(name)
  if name == root { fail :is_root }
}

// Adds a topic to the tree, just before a sibling. It has no lineages yet.
fn Catalog.add_before(edit self, name: Str, sibling: Str) {
  proved require not @retired.has(name)
  claim identical(self, Catalog { ..old self, topics: @topics })
  claim (old @topics).has(sibling)
    and sibling != root
    and not (old @topics).has(name)
    and @topics.is_with_leaf(old @topics, name, (old @topics).parent(sibling))
  claim @frame(sibling).is_heir(name, sibling) by { (old @topics).is_ordered() }
  claim if (old self).is_sound() { @is_sound() }
  claim if (old self).is_sound_but(sibling) { @is_sound_but(sibling) }

  @topics.add_before(name, sibling)
  proof new_leaf_fits(old self, self, name, (old @topics).parent(sibling))
}

// Passes a topic's lineages on to a successor, along with some of its subtopics. The successor
// takes the place in the tree of the one that's `displaced`.
fn Catalog.hand_over(edit self, source: Str, successor: Topic, subtopics: [Text], displaced: Str) {
  proved require is_distinct(subtopics)
    and every subtopic in subtopics { @topics.is_child_of(subtopic, source) }
  claim identical(@retired, old @retired)
  claim @stays_sound(old self, source, successor.name)
  claim @has_all_ancestors(old self)
  claim @retired.has(successor.name) or @keeps_records(old self)
  claim @inherits(successor.name, old self, source)
  claim if (old self).is_sound_but(source) { @has_own_requirement(successor) }
  claim every person: Person {
    if not person.has_named(successor.name) {
      @has_all_refusals(old self, person)
        and if (old self).is_refused(source, person) { @is_refused(successor.name, person) }
    }
  }

  @inherit(source, successor)
  for done, subtopic in subtopics {
    invariant every next in subtopics[done..] { @topics.is_child_of(next, source) }

    @adopt(subtopic, source, successor, displaced)
  }
}

fn Catalog.inherit(edit self, source: Str, successor: Topic) {
  claim identical(self, Catalog { ..old self, lineages: @lineages })
  claim @stays_sound(old self, source, successor.name)
  claim @has_all_ancestors(old self)
  claim @retired.has(successor.name) or @keeps_records(old self)
  claim @inherits(successor.name, old self, source)
  claim if (old self).is_sound_but(source) { @has_own_requirement(successor) }
  claim every person: Person {
    if not person.has_named(successor.name) {
      @has_all_refusals(old self, person)
        and if (old self).is_refused(source, person) { @is_refused(successor.name, person) }
    }
  }

  first = @lineages.get(successor.name)?.size else 0
  inherited =
    @lineages[source].map(lineage => lineage.with_subtopic(successor).numbered_from(first))
  prove every replaced: Text {
    if @is_handing_over(replaced, source, successor.name) {
      @frame(replaced).fits_all(inherited, successor.name)
    }
  } by {
    heir_fits(@frame(replaced), @lineages[source], inherited, source, successor.name)
  }

  @lineages.get_or_insert(successor.name, []).append(inherited)
}

// Puts one of a topic's subtopics beneath its successor.
fn Catalog.adopt(edit self, subtopic: Str, source: Str, successor: Topic, displaced: Str) {
  proved require @topics.is_child_of(subtopic, source)
  claim identical(@retired, old @retired)
  claim @topics.is_after_move(old @topics, subtopic, successor.name)
  claim @has_all_ancestors(old self)
  claim @retired.has(successor.name) or @keeps_records(old self)
  claim @stays_sound(old self, source, successor.name) by { (old @topics).is_ordered() }
  claim every person: Person {
    person.has_named(successor.name) or @has_all_refusals(old self, person)
  }

  branch = @topics.branch(subtopic)
  for done, name in branch {
    invariant @has_all_ancestors(old self)
    invariant @retired.has(successor.name) or @keeps_records(old self)
    invariant every person: Person {
      person.has_named(successor.name) or @has_all_refusals(old self, person)
    }

    invariant every each: Text {
      branch[..done].has(each) or @lineages.get(each) == (old @lineages).get(each)
    }

    invariant every each, lineages in @lineages {
      if branch[..done].has(each) {
        (old @lineages).get(each) is some(before)
          and are_adopted(before, lineages, source, successor.name)
      }
    }

    @lineages[name] = @lineages[name].map(
      lineage => lineage.with_successor(source, successor, displaced, @merged_from)
    )
  }

  @topics.move(subtopic, successor.name)
  prove every replaced: Text {
    every name, lineages in @lineages {
      if (old self).is_handing_over(replaced, source, successor.name) {
        @frame(replaced).fits_all(lineages, name)
      }
    }
  } by {
    was = (old self).frame(replaced)
    if branch.has(name) {
      adopted_fits(
        was,
        @frame(replaced),
        (old @lineages)[name],
        lineages,
        name,
        subtopic,
        source,
        successor.name,
      )
    } else {
      was.topics.is_ordered()
      bystander_fits(was, @frame(replaced), lineages, name, subtopic, successor.name)
    }
  }
}

fn Catalog.retire(edit self, name: Str, fate: Fate) {
  require not @retired.has(name)
  claim @topics.is_without(old @topics, name) and @last_change == old @last_change
  claim identical(@former_names, old @former_names)
  claim @has_retired(old self, name, fate)

  claim not @lineages.has(name) and every each: Text {
    each == name or @lineages.get(each) == (old @lineages).get(each)
  }

  claim (old @topics).is_leaf_of(name, name) and name != root
  claim @keeps_records(old self)
  claim if (old self).is_sound() or (old self).is_sound_but(name) { @is_sound() }

  @topics.remove(name)
  @lineages.swap_remove(name)
  @retired[name] = fate
  proof retiring_fits(old self, self, name)
}

// Whether one more name is retired than in an earlier catalog, and the others have the same fates.
spec fn Catalog.has_retired(self, before: Catalog, name: Str, fate: Fate) -> Bool {
  not before.retired.has(name) and every each: Text {
    @retired.has(each) == (each == name or before.retired.has(each))
      and @retired.get(each) == if each == name { some(fate) } else { before.retired.get(each) }
  }
}

// What a topic was merged from only matters to someone who has named it.
proof fn new_merge_changes_nothing(before: Catalog, after: Catalog, heir: Str) {
  require identical(after, Catalog { ..before, merged_from: after.merged_from })
  require every topic: Text {
    every name: Text {
      topic == heir or after.merged_from.has(topic, name) == before.merged_from.has(topic, name)
    }
  }

  claim every person: Person {
    person.has_named(heir) or after.has_all_refusals(before, person)
  } by {
    prove every lineage: Lineage {
      person.has_named(heir)
        or after.hears(person).refuses(lineage) == before.hears(person).refuses(lineage)
    }
  }
}

spec fn Catalog.has_all_refusals(self, before: Catalog, person: Person) -> Bool {
  every topic: Text {
    if before.is_refused(topic, person) { @is_refused(topic, person) }
  }
}
