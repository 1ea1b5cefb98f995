// Splitting, merging and grouping topics. No history is rewritten. A new topic inherits the
// lineages of those that it replaces, so the entries that name them go on reaching it.

part of catalog

// Replaces a topic with several, each of which starts with all of its choices and settings. If it's
// a branch, `homes` has to give each of its direct subtopics the name of the part that gets it.
pub fn Catalog.split(edit self, source: Str, into: [Topic], homes: Map<Text, Text> = Map())
    fails Problem {
  claim every person: Person {
    if succeeds and into.all(part => not person.has_named(part.name)) {
      @keeps_refusals(old self, person)
        and if (old self).is_refused(source, person) {
          every part in into { @is_refused(part.name, person) }
        }
    }
  }

  @check_split(source, into, homes)
  for done, part in into {
    invariant every person: Person {
      if into.all(each => not person.has_named(each.name)) {
        @has_all_refusals(old self, person)
          and if (old self).is_refused(source, person) {
            every each in into[..done] { @is_refused(each.name, person) }
          }
      }
    }

    subtopics = @topics.children(source).filter(subtopic => homes[subtopic] == part.name)
    @topics.add_before(part.name, source)
    @hand_over(source, part, subtopics)
  }

  @retire(source)
}

fn Catalog.check_split(self, source: Str, into: [Topic], homes: Map<Text, Text>) fails Problem {
  claim if succeeds {
    every part in into { part.name != source }
  }

  @check_replaceable(source)
  if into.is_empty() { fail :no_topics }
  var names = Set<Text>()
  for part in into {
    @check_new(part)
    if names.has(part.name) { fail :name_taken(part.name) }
    names.add(part.name)
  }

  for subtopic in @topics.children(source) {
    if not (homes.get(subtopic) is some(home) and names.has(home)) { fail :no_home(subtopic) }
  }

  for subtopic, _ in homes {
    if not @topics.children(source).has(subtopic) { fail :not_a_subtopic(subtopic) }
  }
}

// Replaces sibling topics with one. Merged leaves get a yes only where every source would have,
// unless the new topic has a default of its own or the person chooses again. Merged branches pool
// their subtopics, whose choices stay their own.
pub fn Catalog.merge(edit self, sources: [Str], into: Topic) fails Problem {
  claim every person: Person {
    if succeeds and not person.has_named(into.name) {
      @keeps_refusals(old self, person) and every source in sources {
        if (old self).is_refused(source, person) { @is_refused(into.name, person) }
      }
    }
  }

  @check_merge(sources, into)
  @topics.add_before(into.name, sources[0])
  for done, source in sources {
    invariant every person: Person {
      if not person.has_named(into.name) {
        every topic: Text {
          if (old self).is_refused(topic, person) {
            if sources[..done].has(topic) {
              @is_refused(into.name, person) and @retired.has(topic)
            } else {
              @is_refused(topic, person)
            }
          }
        }
      }
    }

    @hand_over(source, into, copy @topics.children(source))
    @retire(source)
  }
}

fn Catalog.check_merge(self, sources: [Str], into: Topic) fails Problem {
  claim if succeeds {
    every source in sources { source != into.name }
  }

  first = sources.first() else fail :no_topics
  for at, source in sources {
    @check_replaceable(source)
    if sources[..at].has(source) { fail :listed_twice(source) }
    if @topics.parent(source) != @topics.parent(first) { fail :not_siblings(first, source) }

    // Only leaves get answers of their own, so the leaf's refusals would be lost in the branch.
    if @topics.is_leaf(source) != @topics.is_leaf(first) { fail :leaf_and_branch(first, source) }
  }

  @check_new(into)
}

// Adds a branch in the place of a topic, which becomes its first subtopic. Others can then be moved
// into it.
pub fn Catalog.add_branch(edit self, branch: Topic, above: Str) fails Problem {
  claim every person: Person {
    if succeeds and not person.has_named(branch.name) { @keeps_refusals(old self, person) }
  }

  @check_replaceable(above)
  @check_new(branch)
  @topics.add_before(branch.name, above)
  parent: Text = @topics.parent(above)
  @hand_over(parent, branch, [above])
}

fn Catalog.check_replaceable(self, name: Str) fails Problem {
  @check_topic(name)
  if name == root { fail :is_root }
}

// Passes a topic's lineages on to a successor, along with some of its subtopics.
fn Catalog.hand_over(edit self, source: Str, successor: Topic, subtopics: [Text]) {
  claim identical(@retired, old @retired)
  claim every person: Person {
    if not person.has_named(successor.name) {
      @has_all_refusals(old self, person)
        and if (old self).is_refused(source, person) { @is_refused(successor.name, person) }
    }
  }

  inherited = @lineages[source].map(lineage => lineage.with_subtopic(successor))
  @lineages.get_or_insert(successor.name, []).append(inherited)
  spec start = self
  for subtopic in subtopics {
    invariant every person: Person {
      person.has_named(successor.name) or @has_all_refusals(start, person)
    }

    for name in @topics.branch(subtopic) {
      invariant every person: Person {
        person.has_named(successor.name) or @has_all_refusals(start, person)
      }

      @lineages[name] = @lineages[name].map(lineage => lineage.with_successor(source, successor))
    }

    @topics.move(subtopic, successor.name)
  }
}

fn Catalog.retire(edit self, name: Str) {
  @topics.remove(name)
  @lineages.swap_remove(name)
  @retired.add(name)
}

spec fn Catalog.has_all_refusals(self, before: Catalog, person: Person) -> Bool {
  every topic: Text {
    if before.is_refused(topic, person) { @is_refused(topic, person) }
  }
}
