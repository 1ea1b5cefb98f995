// The further lineages that a moved topic gets, each from one of its sources and one host.

part of lineage

// Returns a further lineage for a topic that has just moved, by which earlier refusals, pauses and
// requirements of its new parent reach it.
pub fn Lineage.as_if_always_beneath(
  self,
  parent: Lineage,
  route: Route,
  former_names: Predecessors,
  merged_from: Predecessors,
) -> Lineage {
  claim result.grafts(self, parent, route) and result.was_always_beneath(parent)
  claim result.keeps_ancestors(parent)
  claim every entry: Entry {
    if parent.passes_on(entry) { result.is_reached_by(entry) }
  }

  claim every emptying: Emptying {
    if @records(emptying) and parent.records(emptying) { result.records(emptying) }
  }

  above = parent.links.map(link => Link { ..@with_own_returns(link), joined_at: none })
  graft = @grafted(parent, above, route.under, :objection)
  lasting = parent.bars.filter(bar => bar.until is none)
  graft.with_bars(
    lasting + graft.bars_on_past_stays(parent.breadths(former_names), route, merged_from)
  )
}

// Returns a further lineage for a topic that has just moved, which has its new parent's
// requirements but none of the earlier entries about that parent. So only a later confirmation of
// it counts. A branch that the parent has left only meets the requirements that were above it while
// this topic was in it.
pub fn Lineage.as_if_joining(self, parent: Lineage, route: Route) -> Lineage {
  claim result.grafts(self, parent, route)
  claim every emptying: Emptying {
    if @records(emptying) and parent.records(emptying) { result.records(emptying) }
  }

  above = parent.links.map(link => {
    if link.emptied_at is not none { return Link { ..link, joined_at: none } }
    stays = @links.filter(each => each.ends_as(link))
    seen = stays.flat_map(each => each.was_beneath else [])
    was_beneath: List<Text>? = if link.is_open() { none } else { seen }
    own = stays.last() else return Link { ..link, joined_at: route.at, was_beneath }
    Link { ..@with_own_returns(link), joined_at: own.joined_at, was_beneath }
  })

  @grafted(parent, above, route.under, :requirement)
}

// Whether this has a requirement of confirmation that one source of a topic doesn't have yet. The
// topic's lineages for that source are those that have all of its names.
pub fn Lineage.requires_more_of(self, source: Lineage, lineages: [Lineage]) -> Bool {
  @links.any(
    link => link.is_strict()
      and not lineages.any(
        each => each.has_link_to(link.topic.name)
          and source.links.all(own => each.has_link_to(own.topic.name))
      )
  )
}

// Returns a copy of a new parent's links, with those of this topic's that the parent doesn't have.
// It's on by default, since the topic's own lineages decide that.
fn Lineage.grafted(self, parent: Lineage, above: [Link], under: Str, role: Role) -> Lineage {
  proved require are_copies(above, parent.links)
  claim result.is_made_of(above, self, parent) and result.is_ranked_by(self, parent, under)

  place = @position(under)
  var below = @links[place..].filter(link => not parent.shares(link))
  edit own = below.last() else panic("a topic isn't in its parent's lineage")
  own.topic.on_by_default = [root]
  var graft = Lineage { links: above + below, role, source: @source }

  // Old names and former branches from higher up stay as broad as they were. Beneath the parent,
  // accepting them would lift its refusals, and accepting their successors wouldn't lift theirs.
  // The parent may rank the names that they share differently, so each also stays above all those
  // that it was above.
  var lowest = graft.position(under)
  for at, link in reverse @links[..place] {
    invariant graft.is_ranked_by(self, parent, under)

    if not parent.shares(link) {
      broader = @links[..at].last_where(each => each.is_open() and parent.shares(each))
        else panic("both begin at the root")
      lowest = min(lowest, graft.position(broader.topic.name) + 1)
      graft.links.insert(lowest, link)
    } else if link.is_open() {
      lowest = min(lowest, graft.position(link.topic.name))
    }
  }

  graft
}

fn Lineage.shares(self, link: Link) -> Bool { @links.any(own => own.ends_as(link)) }

// Whether a newcomer would miss nothing of this lineage if it took on only some others. One that's
// in a further branch doesn't count, since accepting that could lift a refusal that stands here.
pub fn Lineage.is_covered_by(self, others: [Lineage]) -> Bool {
  claim every ancestor: Ancestor {
    if result and @has_ancestor(ancestor) {
      any other in others { other.has_ancestor(ancestor) }
    }
  }

  claim every entry: Entry {
    if result and @passes_on(entry) {
      any other in others { other.passes_on(entry) }
    }
  }

  peers = others.filter(other => other.links.all(link => not link.is_open() or @shares(link)))
  @links.all(link => peers.any(peer => peer.links.any(each => each.covers(link))))
}

// Whether a link passes on all the refusals, pauses and requirements that another does.
fn Link.covers(self, other: Link) -> Bool {
  lasts_as_long = @left_at is none or @is_old_name or not (other.is_old_name or @ends_before(other))
  @topic.name == other.topic.name
    and @topic.confirmation == other.topic.confirmation
    and @emptied_at == other.emptied_at
    and lasts_as_long
}
