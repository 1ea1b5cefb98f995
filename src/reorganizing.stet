// Splitting and merging topics. No history is rewritten. A new topic inherits the lineages of those
// that it replaces, so the entries that name them go on reaching it.

part of catalog

// Replaces a topic with several, each of which starts with all of its choices and settings. If it's
// a branch, `homes` has to give each of its direct subtopics the name of the part that gets it.
pub fn Catalog.split(edit self, source: Str, into: [Topic], homes: Map<Text, Text> = Map())
    fails Problem {
  @check_split(source, into, homes)
  for part in into {
    subtopics = @topics.children(source).filter(subtopic => homes[subtopic] == part.name)
    @topics.add_before(part.name, source)
    @hand_over(source, part, subtopics)
  }

  @retire(source)
}

fn Catalog.check_split(self, source: Str, into: [Topic], homes: Map<Text, Text>) fails Problem {
  @check_replaceable(source)
  if into.is_empty() { fail :no_topics }
  var names = Set<Text>()
  for part in into {
    @check_new(part)
    if names.has(part.name) { fail :name_taken(part.name) }
    names.add(part.name)
  }

  for subtopic in @topics.children(source) {
    if not (homes.get(subtopic) is some(home) and names.has(home)) { fail :no_home(subtopic) }
  }

  for subtopic, _ in homes {
    if not @topics.children(source).has(subtopic) { fail :not_a_subtopic(subtopic) }
  }
}

// Replaces sibling topics with one. Merged leaves get a yes only where every source would have,
// until the person chooses again. Merged branches pool their subtopics, whose choices stay their
// own.
pub fn Catalog.merge(edit self, sources: [Str], into: Topic) fails Problem {
  @check_merge(sources, into)
  @topics.add_before(into.name, sources[0])
  for source in sources {
    @hand_over(source, into, copy @topics.children(source))
    @retire(source)
  }
}

fn Catalog.check_merge(self, sources: [Str], into: Topic) fails Problem {
  first = sources.first() else fail :no_topics
  for at, source in sources {
    @check_replaceable(source)
    if sources[..at].has(source) { fail :listed_twice(source) }
    if @topics.parent(source) != @topics.parent(first) { fail :not_siblings(first, source) }

    // Only leaves get answers of their own, so the leaf's refusals would be lost in the branch.
    if @topics.is_leaf(source) != @topics.is_leaf(first) { fail :leaf_and_branch(first, source) }
  }

  @check_new(into)
}

// Adds a branch in the place of a topic, which becomes its first subtopic. Others can then be moved
// into it.
pub fn Catalog.add_branch(edit self, branch: Topic, above: Str) fails Problem {
  @check_replaceable(above)
  @check_new(branch)
  @topics.add_before(branch.name, above)
  parent: Text = @topics.parent(above)
  @hand_over(parent, branch, [above])
}

fn Catalog.check_replaceable(self, name: Str) fails Problem {
  @check_topic(name)
  if name == root { fail :is_root }
}

// Passes a topic's lineages on to a successor, along with some of its subtopics.
fn Catalog.hand_over(edit self, source: Str, successor: Topic, subtopics: [Text]) {
  inherited = @lineages[source].map(lineage => lineage.with_subtopic(successor))
  @lineages.get_or_insert(successor.name, []).append(inherited)
  for subtopic in subtopics {
    for name in @topics.branch(subtopic) {
      @lineages[name] = @lineages[name].map(lineage => lineage.with_successor(source, successor))
    }

    @topics.move(subtopic, successor.name)
  }
}

fn Catalog.retire(edit self, name: Str) {
  @topics.remove(name)
  @lineages.swap_remove(name)
  @retired.add(name)
}
