// What each change does to the branches that a lineage is in, and to their order. The catalog's
// proofs use these terms, and needn't look at links.

part of lineage

pub spec fn Lineage.is_in(self, name: Str) -> Bool {
  opaque
  any link in @links { link.is_open_to(name) }
}

// Whether entries of any date reach the lineage by this name.
pub spec fn Lineage.was_always_in(self, name: Str) -> Bool {
  opaque
  any link in @links { link.is_open_to(name) and link.joined_at is none }
}

// Whether the lineage has a name as that of an emptied branch, or as an old name of one that it
// left.
pub spec fn Lineage.knows_as_retired(self, name: Str) -> Bool {
  opaque
  any link in @links {
    link.topic.name == name and (link.emptied_at is not none or link.is_old_name)
  }
}

pub spec fn Lineage.is_reached_by(self, entry: Entry) -> Bool {
  opaque
  any link in @links { reaches(entry, link) }
}

// Whether an entry is a refusal or a pause that would reach a newcomer by this lineage.
pub spec fn Lineage.passes_on(self, entry: Entry) -> Bool {
  opaque

  claim if entry.act is :refuse | :pause(_) and @is_reached_by(entry) { result }

  entry.act is :refuse | :pause(_)
    and any link in @links { reaches(entry, Link { ..link, joined_at: none }) }
}

// Whether the lineage is in two branches, and ranks the first as broader.
pub spec fn Lineage.ranks(self, broad: Str, narrow: Str) -> Bool {
  opaque

  claim if result { @is_in(broad) and @is_in(narrow) }

  any j in 0..@links.size {
    @links[j].is_open_to(narrow) and any i in 0..j { @links[i].is_open_to(broad) }
  }
}

// Whether no branch was joined or left after the last move or drop.
pub spec fn Lineage.is_settled_by(self, last_change: Moment?) -> Bool {
  opaque
  every link in @links {
    is_by(link.joined_at, last_change) and is_by(link.left_at, last_change)
  }
}

pub spec fn is_by(time: Moment?, limit: Moment?) -> Bool {
  if time is some(at) { limit is some(last) and at <= last } else { true }
}

// Whether the only difference from an earlier lineage is that this one has always been in a branch.
pub spec fn Lineage.adds(self, before: Lineage, added: Str) -> Bool {
  @role == before.role
    and (every name: Text { @is_in(name) == (name == added or before.is_in(name)) })
    and (every name: Text {
      @was_always_in(name) == (name == added or before.was_always_in(name))
    })
    and (every name: Text { @knows_as_retired(name) == before.knows_as_retired(name) })
    and every time: Moment? { @is_settled_by(time) == before.is_settled_by(time) }
}

pub spec fn Lineage.adds_last(self, before: Lineage, added: Str) -> Bool {
  opaque
  @adds(before, added) and every a: Text {
    every b: Text {
      if @ranks(a, b) { before.ranks(a, b) or (before.is_in(a) and b == added) }
    }
  }
}

pub spec fn Lineage.adds_after(self, before: Lineage, added: Str, source: Str) -> Bool {
  opaque
  @adds(before, added) and every a: Text {
    every b: Text {
      if @ranks(a, b) {
        before.ranks(a, b)
          or (b == added and (a == source or before.ranks(a, source)))
          or (a == added and before.ranks(source, b))
      }
    }
  }
}

pub spec fn Route.ranks(self, broad: Str, narrow: Str) -> Bool {
  opaque

  claim if result { @joins(broad) and @joins(narrow) }

  any j in 0..@joined.size {
    @joined[j].name == narrow and any i in 0..j { @joined[i].name == broad }
  }
}

// Whether a name is ranked among the branches that a move leaves, and isn't one of them.
pub spec fn Lineage.leaves_behind(self, name: Str, route: Route) -> Bool {
  not route.left.has(name)
    and @ranks(route.fork, name)
    and route.left.last() is some(parent)
    and @ranks(name, parent)
}

pub spec fn Lineage.follows(self, before: Lineage, route: Route) -> Bool {
  opaque
  @role == before.role
    and (every name: Text {
      before.leaves_behind(name, route)
        or @is_in(name) == (route.joins(name) or (before.is_in(name) and not route.left.has(name)))
    })
    and (every name: Text {
      if before.was_always_in(name) {
        @was_always_in(name) or route.left.has(name) or before.leaves_behind(name, route)
      }
    })
    and (every name: Text {
      if @knows_as_retired(name) {
        before.knows_as_retired(name) or before.leaves_behind(name, route)
      }
    })
    and (if before.is_settled_by(route.at) { @is_settled_by(route.at) })
    and every a: Text {
      every b: Text {
        if @ranks(a, b) {
          (before.ranks(a, b) and not route.left.has(a) and not route.left.has(b))
            or route.ranks(a, b)
            or (route.joins(b) and (a == route.fork or before.ranks(a, route.fork)))
            or (route.joins(a) and before.ranks(route.fork, b) and not route.left.has(b))
        }
      }
    }
}

// Whether this is in all of a host's branches and all of a newcomer's, in the right order.
pub spec fn Lineage.grafts(self, newcomer: Lineage, host: Lineage, route: Route) -> Bool {
  opaque
  (every name: Text { @is_in(name) == (host.is_in(name) or newcomer.is_in(name)) })
    and (every name: Text {
      if @knows_as_retired(name) {
        host.knows_as_retired(name) or newcomer.knows_as_retired(name)
      }
    })
    and (if newcomer.is_settled_by(route.at) and host.is_settled_by(route.at) {
      @is_settled_by(route.at)
    })
    and @is_ranked_by(newcomer, host, route.under)
}

// Whether a host's names come before the others, apart from any that a newcomer has above it.
pub spec fn Lineage.is_ranked_by(self, newcomer: Lineage, host: Lineage, under: Str) -> Bool {
  opaque
  every a: Text {
    every b: Text {
      if @ranks(a, b) {
        host.ranks(a, b)
          or newcomer.ranks(a, b)
          or (host.is_in(a) and not host.is_in(b))
          or (newcomer.ranks(a, under) and not host.is_in(a))
          or (newcomer.ranks(b, under) and not host.is_in(b))
      }
    }
  }
}

// Whether this has just some given links, and those of a newcomer's that a host lacks.
spec fn Lineage.is_made_of(self, above: [Link], newcomer: Lineage, host: Lineage) -> Bool {
  (every link in @links {
    above.has(link) or (newcomer.has_copy_of(link) and not host.shares(link))
  })
    and (every link in above { @links.has(link) })
    and every link in newcomer.links { host.shares(link) or @has_copy_of(link) }
}

spec fn Lineage.has_copy_of(self, link: Link) -> Bool {
  any each in @links { each.is_same_stay(link) and each.joined_at == link.joined_at }
}

spec fn are_copies(copies: [Link], links: [Link]) -> Bool {
  copies.size == links.size and every at, link in links { copies[at].is_same_stay(link) }
}

// Whether two links are to the same name, and end alike.
spec fn Link.is_same_stay(self, other: Link) -> Bool {
  @topic.name == other.topic.name
    and @left_at == other.left_at
    and @emptied_at == other.emptied_at
    and @is_old_name == other.is_old_name
}

pub spec fn Lineage.was_always_beneath(self, host: Lineage) -> Bool {
  opaque
  every name: Text {
    if host.is_in(name) { @was_always_in(name) }
  }
}

// Whether two lineages are in the same branches, in the same order, except that this may have left
// one.
pub spec fn Lineage.is_placed_as(self, other: Lineage, left: Str) -> Bool {
  opaque
  (every name: Text { @is_in(name) == (name != left and other.is_in(name)) })
    and (every name: Text {
      @was_always_in(name) == (name != left and other.was_always_in(name))
    })
    and every a: Text {
      every b: Text {
        if @ranks(a, b) { other.ranks(a, b) }
      }
    }
}

// A topic that a lineage has run through, and what it requires.
pub data Ancestor { name: Text, confirmation: Confirmation }

pub spec fn Lineage.has_ancestor(self, ancestor: Ancestor) -> Bool {
  opaque
  any link in @links {
    link.topic.name == ancestor.name and link.topic.confirmation == ancestor.confirmation
  }
}

pub spec fn Lineage.keeps_ancestors(self, before: Lineage) -> Bool {
  every ancestor: Ancestor {
    if before.has_ancestor(ancestor) { @has_ancestor(ancestor) }
  }
}

// A branch, and the date of the move or drop that left it empty.
pub data Emptying { branch: Text, at: Moment }

// Whether, if the lineage ever ran through a branch, that now carries later refusals and pauses,
// and no other later entry.
pub spec fn Lineage.records(self, emptying: Emptying) -> Bool {
  opaque
  (every link in @links {
    link.topic.name != emptying.branch
      or if link.left_at is some(left) { left <= emptying.at } else { link.emptied_at is not none }
  })
    and ((every link in @links { link.topic.name != emptying.branch })
      or any link in @links { link.stands_for(emptying) })
}

spec fn Link.stands_for(self, emptying: Emptying) -> Bool {
  @topic.name == emptying.branch
    and @emptied_at == emptying.at
    and @joined_at is none
    and @left_at is none
}

// Whether each emptying is still on record, unless it's of a name that has just been used.
pub spec fn Lineage.keeps_records(self, before: Lineage, used: Str) -> Bool {
  every emptying: Emptying {
    if before.records(emptying) and emptying.branch != used { @records(emptying) }
  }
}

// What a catalog remembers of its changes.
pub spec data Past { retired: Map<Text, Fate>, last_change: Moment? }

pub spec fn Lineage.has_past(self, past: Past) -> Bool {
  opaque
  @is_settled_by(past.last_change) and every name: Text {
    if @knows_as_retired(name) { past.retired.has(name) }
  }
}

proof fn route_is_followed(
  before: Lineage,
  departed: Lineage,
  after: Lineage,
  route: Route,
  at: Int,
  end: Int,
  joined: [Link],
) {
  require 0 < at <= before.links.size and before.links[at - 1].is_open_to(route.fork)
  require 0 < end <= before.links.size
    and if route.left.last() is some(parent) {
      before.links[end - 1].is_open_to(parent)
    } else {
      end == at
    }

  require departed.links.size == before.links.size and every i, link in before.links {
    closed = departed.links[i]
    is_left = link.left_at is none and route.left.has(link.topic.name)
    is_old_name = not is_left and at <= i < end and link.is_open()
    closed.topic == link.topic
      and closed.is_old_name == (is_old_name or link.is_old_name)
      and closed.joined_at == link.joined_at
      and closed.emptied_at == link.emptied_at
      and if is_left or is_old_name {
        closed.left_at == route.at
      } else {
        closed.left_at == link.left_at
      }
  }

  require joined.size == route.joined.size and every i, link in joined {
    link.is_open_to(route.joined[i].name) and link.joined_at == route.at and not link.is_old_name
  }

  require after.links == departed.links[..at] + joined + departed.links[at..]
  require after.role == before.role

  claim after.follows(before, route)

  prove every name: Text {
    before.leaves_behind(name, route)
      or departed.is_in(name) == (before.is_in(name) and not route.left.has(name))
  }

  prove every name: Text {
    after.is_in(name) == (departed.is_in(name) or route.joins(name))
  }

  prove every name: Text {
    if before.was_always_in(name) {
      departed.was_always_in(name) or route.left.has(name) or before.leaves_behind(name, route)
    }
  }

  prove every name: Text {
    if departed.was_always_in(name) { after.was_always_in(name) }
  }

  prove every name: Text {
    if departed.knows_as_retired(name) {
      before.knows_as_retired(name) or before.leaves_behind(name, route)
    }
  }

  prove every name: Text {
    after.knows_as_retired(name) == departed.knows_as_retired(name)
  }

  prove if before.is_settled_by(route.at) { after.is_settled_by(route.at) }
}

// After the last move or drop, an entry about a name that isn't retired can only use an open link.
pub proof fn Lineage.is_reached_by_open_links(self, past: Past, other: Entry) {
  require @has_past(past)

  claim if @was_always_in(other.topic) { @depth(other) is not none }
  claim every entry: Entry {
    if not past.retired.has(entry.topic) and not is_by(entry.at, past.last_change) {
      (@depth(entry) is not none) == @is_in(entry.topic)
        and if @was_always_in(other.topic) and (@depth(entry) else 0) > (@depth(other) else 0) {
          @ranks(other.topic, entry.topic)
        }
    }
  }
}
