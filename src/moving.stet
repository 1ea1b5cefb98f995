// Moving a topic to another branch. Unlike a split or a merge, a move has a date, because it
// changes what the names of the two branches cover from then on.

part of catalog

// Moves a topic, with all that's beneath it. The choices made up to `at` about the branches that it
// leaves go with it, and the refusals and pauses of those that it joins apply to it too. A branch
// that's left empty is retired, since as a leaf it would know nothing of its subtopics' refusals.
pub fn Catalog.move(edit self, topic: Str, under: Str, at: Moment) fails Problem {
  claim every person: Person {
    person.has_spoken_after(at) or @keeps_refusals(old self, person)
  }

  claim every branch: Text {
    if @retired.has(branch) and not (old @retired).has(branch) { @heeds_opt_outs(branch, at) }
  }

  @check_move(topic, under, at)
  if @topics.parent(topic) == under { return }
  old_path = @topics.path(@topics.parent(topic)).list()
  new_path = @topics.path(under).list()
  shared = old_path.common_prefix(new_path).size
  route = Route {
    at,
    fork: old_path[shared - 1],
    left: old_path[shared..].list(),
    joined: new_path[shared..].map(name => @lineages[under][0].topic_named(name)),
  }

  // The parent's lineages from its own moves are left out, or their number would snowball.
  hosts = @lineages[under].filter(lineage => not lineage.is_from_move)
  for name in @topics.branch(topic) {
    invariant every person: Person {
      person.has_spoken_after(at) or @has_all_refusals(old self, person)
    }

    moved = @lineages[name].map(lineage => lineage.moved(route))
    @lineages[name] = moved + hosts.map(host => moved[0].as_if_always_beneath(host))
  }

  @topics.move(topic, under)
  @last_move = at
  for name in reverse route.left {
    invariant every person: Person {
      person.has_spoken_after(at) or @keeps_refusals(old self, person)
    }

    if @topics.is_leaf(name) { @retire(name) }
  }
}

fn Catalog.check_move(self, topic: Str, under: Str, at: Moment) fails Problem {
  @check_replaceable(topic)
  @check_topic(under)
  if @topics.path(under).has(topic) { fail :beneath_itself(topic) }

  // The leaf would become a branch, and answer for the newcomer in place of its own refusals.
  if @topics.is_leaf(under) { fail :beneath_a_leaf(under) }
  if @last_move is some(last) and at < last { fail :before_last_move(last) }
}

// Whether the refusals and pauses that name a branch after a given time reach every topic that has
// been in it.
spec fn Catalog.heeds_opt_outs(self, branch: Str, after: Moment) -> Bool {
  every _, lineages in @lineages {
    every lineage in lineages { promises.heeds_opt_outs(lineage, branch, after) }
  }
}
