// Says when a catalog's lineages agree with its tree of topics, and shows that each change keeps
// them so.

part of catalog

// Whether each topic's lineages are in just the branches that the tree has it in, and in the same
// order, apart from retired names.
spec fn Catalog.is_sound(self) -> Bool { @is_sound_but(root) }

// While a topic is being replaced, its heirs answer to its name though they aren't beneath it.
spec fn Catalog.is_sound_but(self, replaced: Str) -> Bool {
  opaque
  @frame(replaced).has_distinct_names()
    and every topic, lineages in @lineages { @frame(replaced).fits_all(lineages, topic) }
}

// All that a lineage has to agree with.
spec data Frame { topics: Tree, past: Past, replaced: Text }

spec fn Catalog.frame(self, replaced: Str) -> Frame {
  Frame { topics: @topics, past: Past { retired: @retired, last_change: @last_change }, replaced }
}

spec fn Frame.has_distinct_names(self) -> Bool {
  every name: Text { not (@past.retired.has(name) and @topics.has(name)) }
}

// One lineage has to have always been in each branch, so that its earlier refusals reach the topic.
spec fn Frame.fits_all(self, lineages: [Lineage], topic: Str) -> Bool {
  opaque
  @topics.has(topic)
    and @has_distinct_names()
    and (any lineage in lineages { not lineage.is_from_move() })
    and (every lineage in lineages { @fits(lineage, topic) })
    and every top: Text {
      if @topics.is_within(topic, top) {
        any lineage in lineages { lineage.was_always_in(top) }
      }
    }
}

spec fn Frame.fits(self, lineage: Lineage, topic: Str) -> Bool {
  opaque
  lineage.has_past(@past)
    and (every top: Text {
      if @topics.is_within(topic, top) {
        lineage.is_in(top)
      } else {
        not lineage.is_in(top) or @past.retired.has(top) or top == @replaced
      }
    })
    and every broad: Text {
      every narrow: Text {
        if lineage.ranks(broad, narrow) { not @topics.is_within(broad, narrow) }
      }
    }
}

proof fn new_leaf_fits(before: Catalog, after: Catalog, leaf: Str, parent: Str) {
  require identical(after, Catalog { ..before, topics: after.topics })
  require after.topics.is_with_leaf(before.topics, leaf, parent)
  require not before.topics.has(leaf) and not before.retired.has(leaf)

  claim every replaced: Text {
    if before.is_sound_but(replaced) and replaced != leaf { after.is_sound_but(replaced) }
  } by {
    before.topics.is_ordered()
    prove every topic, lineages in before.lineages {
      every lineage in lineages { after.frame(replaced).fits(lineage, topic) }
    } by {
      prove before.frame(replaced).fits(lineage, topic) and topic != leaf
    }
  }
}

// Whether a successor is directly beneath its source, or beside a source that's being replaced.
spec fn Frame.is_heir(self, successor: Str, source: Str) -> Bool {
  opaque
  @topics.has(source)
    and @topics.has(successor)
    and not @topics.is_within(source, successor)
    and (@replaced == source or (@replaced == root and @topics.is_within(successor, source)))
    and every top: Text {
      top == source
        or top == successor
        or @topics.is_within(successor, top) == @topics.is_within(source, top)
    }
}

spec fn Catalog.is_handing_over(self, replaced: Str, source: Str, successor: Str) -> Bool {
  @is_sound_but(replaced) and @frame(replaced).is_heir(successor, source)
}

// Whether a step of handing over keeps a catalog sound, and moves only what was beneath the source.
spec fn Catalog.stays_sound(self, before: Catalog, source: Str, successor: Str) -> Bool {
  (every replaced: Text {
    if before.is_handing_over(replaced, source, successor) {
      @is_handing_over(replaced, source, successor)
    }
  })
    and every name: Text {
      @topics.has(name) == before.topics.has(name) and every top: Text {
        before.topics.is_beneath(name, source)
          or @topics.is_within(name, top) == before.topics.is_within(name, top)
      }
    }
}

proof fn heir_fits(frame: Frame, before: [Lineage], after: [Lineage], source: Str, successor: Str) {
  require frame.fits_all(before, source) and frame.is_heir(successor, source)
  require after.size == before.size
    and every at, lineage in before { after[at].adds_last(lineage, successor) }

  claim frame.fits_all(after, successor)

  frame.topics.is_ordered()
  prove every at, lineage in after { frame.fits(lineage, successor) } by {
    prove frame.fits(before[at], source) and lineage.adds_last(before[at], successor)
  }
}

spec fn are_adopted(before: [Lineage], after: [Lineage], source: Str, successor: Str) -> Bool {
  opaque
  after.size == before.size
    and every at, lineage in before { after[at].adds_after(lineage, successor, source) }
}

proof fn adopted_fits(
  was: Frame,
  now: Frame,
  before: [Lineage],
  after: [Lineage],
  name: Str,
  subtopic: Str,
  source: Str,
  successor: Str,
) {
  require identical(now, Frame { ..was, topics: now.topics })
    and now.topics.is_after_move(was.topics, subtopic, successor)
  require was.is_heir(successor, source) and was.topics.is_child_of(subtopic, source)
  require was.fits_all(before, name) and was.topics.is_within(name, subtopic)
  require are_adopted(before, after, source, successor)

  claim now.fits_all(after, name)

  was.topics.is_ordered()
  was.topics.is_linear(name)
  prove not was.topics.is_within(name, successor) and was.topics.is_within(name, source)
  prove every top: Text {
    now.topics.is_within(name, top)
      == if top == source {
        was.topics.is_within(successor, source)
      } else {
        top == successor or was.topics.is_within(name, top)
      }
  }

  prove after.size == before.size
    and every at, lineage in before { after[at].adds(lineage, successor) }
  prove every at, lineage in after { now.fits(lineage, name) } by {
    prove was.fits(before[at], name) and lineage.adds_after(before[at], successor, source)
    prove every top: Text {
      if before[at].is_in(top) { not was.topics.is_within(top, successor) }
    }

    prove every broad: Text {
      every narrow: Text {
        not (lineage.ranks(broad, narrow) and now.topics.is_within(broad, narrow))
      }
    }
  }
}

// A move doesn't disturb the lineages of what it leaves in place.
proof fn bystander_fits(
  was: Frame,
  now: Frame,
  lineages: [Lineage],
  name: Str,
  moved: Str,
  under: Str,
) {
  require now.topics.is_after_move(was.topics, moved, under) and now.is_later_than(was)
  require was.fits_all(lineages, name) and not was.topics.is_within(name, moved)
  require not was.topics.is_within(was.replaced, moved)

  claim now.fits_all(lineages, name)

  was.topics.is_ordered()
  prove every lineage in lineages { now.fits(lineage, name) } by { prove was.fits(lineage, name) }
}

spec fn Frame.is_later_than(self, was: Frame) -> Bool {
  @replaced == was.replaced
    and identical(@past.retired, was.past.retired)
    and is_by(was.past.last_change, @past.last_change)
}

proof fn moved_fits(
  was: Frame,
  now: Frame,
  before: Lineage,
  after: Lineage,
  name: Str,
  route: Route,
  topic: Str,
  under: Str,
) {
  require now.topics.is_after_move(was.topics, topic, under)
    and now.is_later_than(was)
    and was.replaced == root
  require was.has_distinct_names()
    and is_route(route, was.topics, topic, under)
    and now.past.last_change == route.at
  require was.fits(before, name)
    and was.topics.is_within(name, topic)
    and after.follows(before, route)

  claim now.fits(after, name)

  was.topics.is_ordered()
  was.topics.is_linear(name)
  prove every top: Text {
    if before.leaves_behind(top, route) { was.past.retired.has(top) }
  }

  prove after.has_past(now.past)
  prove every top: Text {
    if now.topics.is_within(name, top) { after.is_in(top) }
  }

  prove every top: Text {
    if after.is_in(top) { now.topics.is_within(name, top) or now.past.retired.has(top) }
  }
}

proof fn graft_fits(
  frame: Frame,
  newcomer: Lineage,
  host: Lineage,
  graft: Lineage,
  name: Str,
  route: Route,
) {
  require frame.replaced == root
    and frame.has_distinct_names()
    and frame.topics.is_within(name, route.under)
    and frame.past.last_change == route.at
  require frame.fits(newcomer, name) and frame.fits(host, route.under)
  require graft.grafts(newcomer, host, route)

  claim frame.fits(graft, name)

  frame.topics.is_ordered()
  frame.topics.is_linear(name)
}

spec fn are_carried(before: [Lineage], after: [Lineage], route: Route, hosts: [Lineage]) -> Bool {
  opaque
  after.size >= before.size
    and (every at, lineage in before { after[at].follows(lineage, route) })
    and (every graft in after[before.size..] {
      any source in after[..before.size] {
        any host in hosts { graft.grafts(source, host, route) }
      }
    })
    and every source in after[..before.size] {
      source.is_from_move() or has_grafts(after, source, hosts, route)
    }
}

spec fn has_grafts(lineages: [Lineage], source: Lineage, hosts: [Lineage], route: Route) -> Bool {
  every host in hosts {
    any graft in lineages {
      graft.grafts(source, host, route) and graft.was_always_beneath(host)
    }
  }
}

spec fn Catalog.has_carried(
  self,
  before: Catalog,
  names: [Text],
  route: Route,
  hosts: [Lineage],
) -> Bool {
  every name: Text {
    if names.has(name) {
      before.lineages.get(name) is some(was)
        and @lineages.get(name) is some(now)
        and are_carried(was, now, route, hosts)
    } else {
      @lineages.get(name) == before.lineages.get(name)
    }
  }
}

proof fn carrying_fits(
  before: Catalog,
  after: Catalog,
  branch: [Text],
  topic: Str,
  under: Str,
  route: Route,
  hosts: [Lineage],
) {
  spec was = before.frame(root)
  spec now = after.frame(root)

  require before.is_sound() and after.has_carried(before, branch, route, hosts)
  require every name: Text { branch.has(name) == before.topics.is_within(name, topic) }
  require after.topics.is_after_move(before.topics, topic, under) and now.is_later_than(was)
  require is_route(route, before.topics, topic, under) and after.last_change == route.at
  require before.lineages.get(under) is some(parents)
    and (every host in hosts { parents.has(host) })
    and every parent in parents { parent.is_from_move() or hosts.has(parent) }

  claim after.is_sound()

  prove not was.topics.is_within(root, topic) by { was.topics.is_ordered() }
  prove every name, lineages in before.lineages {
    if not branch.has(name) { now.fits_all(lineages, name) }
  } by {
    bystander_fits(was, now, lineages, name, topic, under)
  }

  prove now.fits_all(before.lineages[under], under)
  prove every name, lineages in after.lineages {
    if branch.has(name) { now.fits_all(lineages, name) }
  } by {
    own = before.lineages[name]
    prove was.fits_all(own, name) and are_carried(own, lineages, route, hosts)
    prove lineages.size >= own.size
    prove every at, lineage in own {
      now.fits(lineages[at], name) and lineages[at].role == lineage.role
    } by {
      moved_fits(was, now, lineage, lineages[at], name, route, topic, under)
    }

    prove now.topics.is_within(name, under)
    prove every graft in lineages[own.size..] {
      every source in lineages[..own.size] {
        every host in hosts {
          if graft.grafts(source, host, route) { now.fits(graft, name) }
        }
      }
    } by {
      graft_fits(now, source, host, graft, name, route)
    }

    prove every lineage in lineages { now.fits(lineage, name) }
    prove every top: Text {
      if now.topics.is_within(name, top) {
        any lineage in lineages { lineage.was_always_in(top) }
      }
    } by {
      if was.topics.is_within(top, topic) {
        prove not route.left.has(top)
        prove every lineage in own { not lineage.leaves_behind(top, route) } by {
          prove was.fits(lineage, name) and was.topics.is_within(name, top)
          if route.left.last() is some(parent) {
            prove route.left.has(parent) and was.topics.is_within(topic, parent)
          }
        }

        prove every at, lineage in own {
          if lineage.was_always_in(top) { lineages[at].was_always_in(top) }
        }
      }
    }
  }
}

proof fn same_places_fit(frame: Frame, before: [Lineage], after: [Lineage], left: Str) {
  require frame.past.retired.has(left)
  require after.size == before.size and every at, lineage in before {
    after[at].is_placed_as(lineage, left)
      and after[at].role == lineage.role
      and if lineage.has_past(frame.past) { after[at].has_past(frame.past) }
  }

  claim every topic: Text {
    if frame.fits_all(before, topic) { frame.fits_all(after, topic) }
  }
}

proof fn retiring_fits(before: Catalog, after: Catalog, name: Str) {
  require after.topics.is_without(before.topics, name) and after.last_change == before.last_change
  require every each: Text {
    after.retired.has(each) == (each == name or before.retired.has(each))
  }

  require every topic, lineages in after.lineages {
    topic != name and before.lineages.get(topic) == lineages
  }

  claim every replaced: Text {
    if before.is_sound_but(replaced) and (replaced == name or replaced == root) { after.is_sound() }
  } by {
    prove every topic, lineages in after.lineages {
      every lineage in lineages { after.frame(root).fits(lineage, topic) }
    } by {
      prove before.frame(replaced).fits(lineage, topic)
    }
  }
}

proof fn Catalog.may_replace(self, name: Str) {
  claim if @is_sound() { @is_sound_but(name) }
}
