// Moving a topic to another branch. Unlike a split or a merge, a move has a date, because it
// changes what the names of the two branches cover from then on.

part of catalog

// Moves a topic, with all that's beneath it. The choices made up to `at` about the branches that it
// leaves go with it, and the refusals and pauses of those that it joins apply to it too. A branch
// that's left empty is retired, since as a leaf it would know nothing of its subtopics' refusals.
// Refusals and pauses that name it after `at` reach every topic that was ever moved out of it.
// So do those that name a branch that it replaced, if all that replaced that one is now empty.
pub fn Catalog.move(edit self, topic: Str, under: Str, at: Moment) fails Problem {
  claim every person: Person {
    @keeps_refusals(old self, person) or (old self).has_chosen_since(person, topic, under, at)
  }

  // What isn't moved keeps its refusals whatever the person has said since.
  claim every person: Person {
    every name: Text {
      if (old self).is_refused(name, person) and not (old @topics).is_within(name, topic) {
        @is_refused(name, person) or @retired.has(name)
      }
    }
  }

  claim every branch: Text {
    if @retired.has(branch) and not (old @retired).has(branch) { @heeds_opt_outs(branch, at) }
  }

  claim if succeeds and (old @topics).parent(topic) != under {
    @takes_on_requirements(old self, topic, under)
  }

  claim if succeeds and (old @topics).parent(topic) != under {
    @takes_on_opt_outs(old self, topic, under)
  }

  claim every branch: Text {
    if (old self).is_sound() and @retired.has(branch) and not (old @retired).has(branch) {
      @records(Emptying { branch, at })
    }
  }

  // A replaced branch is emptied along with the last of the topics that have had its name.
  claim if (old self).is_sound() {
    @records_former_names(old self, at) and @keeps_former_names(old self)
  }

  @check_move(topic, under, at)
  if @topics.parent(topic) == under { return }
  route = @route(topic, under, at)
  @carry(topic, under, route)
  for name in reverse route.left {
    invariant if (old self).is_sound() {
      @is_sound() and @records_former_names(old self, at) and @keeps_former_names(old self)
    }

    invariant every each: Text {
      if (old @retired).has(each) { @retired.has(each) }
    }

    if @topics.is_leaf(name) { @retire_emptied(name, :emptied(at), at) }
  }
}

fn Catalog.route(self, topic: Str, under: Str, at: Moment) -> Route {
  claim result.at == at and is_route(result, @topics, topic, under)

  old_path = @topics.path(@topics.parent(topic))
  new_path = @topics.path(under)
  shared = old_path.common_prefix(new_path).size
  proof @topics.paths_fork(@topics.parent(topic), under, shared)
  proof @topics.is_linear(under)
  Route {
    at,
    left: old_path[shared..].list(),
    fork: old_path[shared - 1],
    joined: new_path[shared..].map(name => @lineages[under][0].topic_named(name)),
    under,
  }
}

// Takes a topic and all beneath it along a route.
fn Catalog.carry(edit self, topic: Str, under: Str, route: Route) {
  proved require is_route(route, @topics, topic, under) and is_by(@last_change, route.at)
  claim if (old self).is_sound() { @is_sound() }
  claim identical(@retired, old @retired) and @last_change == route.at
  claim identical(@former_names, old @former_names)
  claim @has_all_ancestors(old self)
  claim if (old self).is_sound() { @keeps_records(old self) }
  claim @takes_on_requirements(old self, topic, under)
  claim @takes_on_opt_outs(old self, topic, under)
  claim every person: Person {
    person.has_chosen_along(route) or @has_all_refusals(old self, person)
  }

  claim every name: Text {
    (old @topics).is_within(name, topic) or @lineages.get(name) == (old @lineages).get(name)
  }

  hosts = hosts_among(@lineages[under])
  branch = @topics.branch(topic)
  prove every name: Text {
    if @is_sound() and route.passes(name) { not @retired.has(name) }
  } by {
    @topics.is_ordered()
  }

  for done, name in branch {
    invariant every person: Person {
      person.has_chosen_along(route) or @has_all_refusals(old self, person)
    }

    invariant @has_carried(old self, branch[..done], route, hosts)
    invariant @has_all_ancestors(old self)
    invariant if (old self).is_sound() { @keeps_records(old self) }
    invariant every each in branch[..done] {
      every ancestor: Ancestor {
        if have_ancestor(hosts, ancestor) { @has_ancestor(each, ancestor) }
      }
    }

    invariant every each in branch[..done] {
      every entry: Entry {
        if pass_on(hosts, entry) { @is_reached(each, entry) }
      }
    }

    @lineages[name] = carried(@lineages[name], route, hosts, @former_names, @merged_from)
  }

  @topics.move(topic, under)
  @last_change = route.at
  proof if (old self).is_sound() {
    carrying_fits(old self, self, branch, topic, under, route, hosts)
  }
}

// Returns a topic's lineages after a move: its own, and one or two more for each source and host.
fn carried(
  lineages: [Lineage],
  route: Route,
  hosts: [Lineage],
  former_names: Predecessors,
  merged_from: Predecessors,
) -> List<Lineage> {
  require lineages.any(lineage => not lineage.is_from_move())
  claim are_carried(lineages, result, route, hosts)
  claim every emptying: Emptying {
    if all_record(lineages, emptying) and all_record(hosts, emptying) {
      route.passes(emptying.branch) or all_record(result, emptying)
    }
  }

  claim every ancestor: Ancestor {
    if have_ancestor(lineages, ancestor) or have_ancestor(hosts, ancestor) {
      have_ancestor(result, ancestor)
    }
  }

  claim every entry: Entry {
    if pass_on(hosts, entry) { are_reached(result, entry) }
  }

  claim every person: Person {
    if lineages.any(lineage => person.refuses(lineage)) {
      result.any(lineage => person.refuses(lineage)) or person.has_chosen_along(route)
    }
  }

  required = requirements_in(lineages)
  returns = returns_along(route, lineages, former_names)
  moved = lineages.map(lineage => lineage.moved(route, required, returns))
  sources = moved.filter(lineage => not lineage.is_from_move())
  prove not sources.is_empty()
  grafts = grafts_of(sources, route, hosts, former_names, merged_from)
  joinings = joinings_of(sources, moved, route, hosts)
  proof ancestors_add_up(moved + grafts, joinings)
  moved + grafts + joinings
}

// Finds the names, old and new, of the branches on a route that a topic has been in before.
fn returns_along(route: Route, lineages: [Lineage], former_names: Predecessors) -> Returns {
  Map.of(route.joined, branch => {
    names = former_names.of(branch.name) + [branch.name]
    (branch.name, names.filter_map(name => return_to(name, lineages, route.at)))
  })
}

// Returns the lineages that ask for a new confirmation, where a parent has inherited a requirement.
fn joinings_of(
  sources: [Lineage],
  moved: [Lineage],
  route: Route,
  hosts: [Lineage],
) -> List<Lineage> {
  claim every graft in result {
    any source in sources {
      any host in hosts { graft.grafts(source, host, route) }
    }
  }

  claim every emptying: Emptying {
    if all_record(sources, emptying) and all_record(hosts, emptying) {
      all_record(result, emptying)
    }
  }

  sources.flat_map(
    source => hosts
      .filter(host => host.requires_more_of(source, moved))
      .map(host => source.as_if_joining(host, route))
  )
}

// Returns the lineages by which a new parent's past reaches each source of a moved topic.
fn grafts_of(
  sources: [Lineage],
  route: Route,
  hosts: [Lineage],
  former_names: Predecessors,
  merged_from: Predecessors,
) -> List<Lineage> {
  claim every graft in result {
    any source in sources {
      any host in hosts { graft.grafts(source, host, route) }
    }
  }

  claim every source in sources { has_grafts(result, source, hosts, route) }
  claim every ancestor: Ancestor {
    if have_ancestor(hosts, ancestor) and not sources.is_empty() { have_ancestor(result, ancestor) }
  }

  claim every emptying: Emptying {
    if all_record(sources, emptying) and all_record(hosts, emptying) {
      all_record(result, emptying)
    }
  }

  claim every entry: Entry {
    if pass_on(hosts, entry) and not sources.is_empty() { are_reached(result, entry) }
  }

  sources.flat_map(
    source => hosts.map(host => source.as_if_always_beneath(host, route, former_names, merged_from))
  )
}

// Returns the lineages of a branch that a newcomer takes on. Those from the branch's own moves are
// left out where the others cover them, or their number would snowball.
fn hosts_among(lineages: [Lineage]) -> List<Lineage> {
  claim every host in result { lineages.has(host) }
  claim every lineage in lineages { lineage.is_from_move() or result.has(lineage) }
  claim every ancestor: Ancestor {
    if have_ancestor(lineages, ancestor) { have_ancestor(result, ancestor) }
  }

  claim every entry: Entry {
    if pass_on(lineages, entry) { pass_on(result, entry) }
  }

  var hosts = lineages.filter(lineage => not lineage.is_from_move())

  // The latest come first, as they tend to cover the earlier ones.
  for lineage in reverse lineages {
    if lineage.is_from_move() and not lineage.is_covered_by(hosts) { hosts.push(lineage) }
  }

  hosts
}

fn Catalog.check_move(self, topic: Str, under: Str, at: Moment) fails Problem {
  @check_replaceable(topic)
  @check_topic(under)
  if @topics.path(under).has(topic) { fail :beneath_itself(topic) }

  // The leaf would become a branch, and answer for the newcomer in place of its own refusals.
  if @topics.is_leaf(under) { fail :beneath_a_leaf(under) }
  @check_date(:move, at)
}

// Whether, since a move, the person has accepted a branch that it joins or refused one that it
// leaves. The move is meant to change what those reach.
spec fn Catalog.has_chosen_since(self, person: Person, topic: Str, under: Str, at: Moment) -> Bool {
  any entry in person.history {
    person.counts(entry) and entry.at > at and match entry.act {
      :accept => is_joined(entry.topic, @topics, topic, under)
      :refuse => is_left(entry.topic, @topics, topic, under)
      else => false
    }
  }
}

// Whether a topic and all beneath it have each requirement of confirmation that its new branch had.
spec fn Catalog.takes_on_requirements(self, before: Catalog, topic: Str, under: Str) -> Bool {
  every name: Text {
    every ancestor: Ancestor {
      if before.topics.is_within(name, topic)
          and before.has_ancestor(under, ancestor)
          and ancestor.confirmation is not :not_needed {
        @has_ancestor(name, ancestor) or @retired.has(name)
      }
    }
  }
}

// Whether each refusal or pause that reached a branch, by any name and at any date, reaches a topic
// that has moved there and all beneath it.
spec fn Catalog.takes_on_opt_outs(self, before: Catalog, topic: Str, under: Str) -> Bool {
  every name: Text {
    every entry: Entry {
      if before.topics.is_within(name, topic)
          and before.is_reached(under, entry)
          and entry.act is :refuse | :pause(_) {
        @is_reached(name, entry) or @retired.has(name)
      }
    }
  }
}

spec fn Catalog.is_reached(self, topic: Str, entry: Entry) -> Bool {
  @lineages.get(topic) is some(lineages) and are_reached(lineages, entry)
}

spec fn are_reached(lineages: [Lineage], entry: Entry) -> Bool {
  opaque
  any lineage in lineages { lineage.is_reached_by(entry) }
}

spec fn pass_on(lineages: [Lineage], entry: Entry) -> Bool {
  opaque
  any lineage in lineages { lineage.passes_on(entry) }
}

spec fn is_joined(branch: Str, topics: Tree, topic: Str, under: Str) -> Bool {
  topics.is_within(under, branch) and not topics.is_beneath(topic, branch)
}

spec fn is_left(branch: Str, topics: Tree, topic: Str, under: Str) -> Bool {
  topics.is_beneath(topic, branch) and not topics.is_within(under, branch)
}

spec fn is_route(route: Route, topics: Tree, topic: Str, under: Str) -> Bool {
  opaque
  route.under == under
    and (every broad: Text {
      every narrow: Text {
        not (route.ranks(broad, narrow) and topics.is_within(broad, narrow))
      }
    })
    and every branch: Text {
      route.left.has(branch) == is_left(branch, topics, topic, under)
        and route.joins(branch) == is_joined(branch, topics, topic, under)
        and topics.is_within(route.fork, branch)
          == (topics.is_beneath(topic, branch) and topics.is_within(under, branch))
    }
}
