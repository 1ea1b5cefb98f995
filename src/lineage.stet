// The names by which a person's choices reach a topic: the branches that it is or was in, the
// topics that it replaced, and its own. A topic may have several lineages, as a merged one has one
// for each source, and it gets a yes only if all of them do.

part lineage_proof, lineage_shape, emptying_proof

import ./bars { Bar }
import ./fate { Fate }
import ./history { Entry }
import ./predecessors { Predecessors }
import ./promises {
  Kin, Person, Question, follows_return, heeds_opt_outs, is_barred, is_refused_after, lies_beneath,
  reaches,
}
import ./reasons
import ./tree { root }

// Whether an acceptance has to be confirmed, and if so, for how long a confirmation is good.
pub type Confirmation = not_needed | once | good_for(Duration)

// A topic is on by default for the channels that it lists, and all those beneath them. With none in
// place of a list, it has the default of the topic above it. If it requires confirmation, so does
// everything beneath it, and no default applies.
pub data Topic {
  name: Text,
  on_by_default: List<Text>? = none,
  confirmation: Confirmation = :not_needed,
}

// The links run from the broadest name to the narrowest. A change to the catalog may add links, but
// never removes or reorders them, which is why it can't lift a refusal. A topic's lineages for the
// same source have the same number.
pub data Lineage { links: List<Link>, role: Role = :source, source: Int = 0, bars: List<Bar> = [] }

// A topic has a lineage for each of its sources. A move adds some that bring the new parent's
// requirements, and some that only object to what was refused or paused there.
pub type Role = source | requirement | objection

pub fn Lineage.is_from_move(self) -> Bool { @role is not :source }

// A link to a branch that the topic joined or left only carries the entries made while it was
// there. A branch that has been emptied gets a further link, which only carries the refusals and
// pauses made since. An old name of a branch that the topic left goes on carrying those too.
//
// A branch that's no longer above the topic may come after links that it was never beneath. So from
// then on, `was_beneath` names the topics above it that required confirmation.
//
// A branch is a new home if a move put the topic in it, or if it has since taken the place of one
// or been added directly above one, or above what was moved. A new home gives the topic no default.
pub data Link {
  topic: Topic,
  joined_at: Moment? = none,
  left_at: Moment? = none,
  emptied_at: Moment? = none,
  is_old_name: Bool = false,
  is_new_home: Bool = false,
  was_beneath: List<Text>? = none,
  returns: List<Return> = [],
}

// By joining a branch, a topic came back to one that it had been in. That's the same branch, or one
// that it replaced.
pub data Return { name: Text, at: Moment, is_strict: Bool }

// The way that a moved topic takes: up out of some branches as far as the fork, and down into
// others, ending under its new parent.
pub data Route { at: Moment, left: List<Text>, fork: Text, joined: List<Topic>, under: Text }

// For each name that a topic is still in, the topics above that which require confirmation.
pub type Requirements = Map<Text, Set<Text>>

// For each branch that a topic joins, what it comes back to there.
pub type Returns = Map<Text, List<Return>>

pub spec fn Route.joins(self, name: Str) -> Bool {
  opaque
  any topic in @joined { topic.name == name }
}

pub spec fn Route.passes(self, name: Str) -> Bool { @joins(name) or @left.has(name) }

pub fn Link.carries(self, entry: Entry) -> Bool {
  is_opt_out = entry.act is :refuse | :pause(_)
  @topic.name == entry.topic
    and not (@joined_at is some(joined) and entry.at <= joined)
    and not (@left_at is some(left) and entry.at > left and not (@is_old_name and is_opt_out))
    and not (@emptied_at is some(emptied) and entry.at <= emptied)
    and (@emptied_at is none or is_opt_out)
}

fn Link.new_home(topic: Topic) -> Link {
  Link { topic: Topic { ..topic, on_by_default: none }, is_new_home: true }
}

// Returns a link to a retired name once the topic has left the branch that went by it.
fn Link.left_behind(self, at: Moment) -> Link {
  if @is_open() { Link { ..self, left_at: at, is_old_name: true } } else { self }
}

fn Link.is_strict(self) -> Bool { @topic.confirmation is not :not_needed }

fn Link.is_open(self) -> Bool { @left_at is none and @emptied_at is none }

fn Link.is_open_to(self, name: Str) -> Bool { @topic.name == name and @is_open() }

// Returns the position of the link by which an entry reaches this topic, if it does.
pub fn Lineage.depth(self, entry: Entry) -> Int? {
  claim if result is some(at) { 0 <= at < @links.size and reaches(entry, @links[at]) }
  claim every at, link in @links {
    if reaches(entry, link) { result is some(depth) and depth >= at }
  }

  @links.find_last_where(link => link.carries(entry))
}

// Whether a name is beneath the link at a given position, which requires confirmation, or was while
// this topic was in it.
pub fn Lineage.is_beneath(self, name: Str, depth: Int) -> Bool {
  claim result == lies_beneath(self, name, depth)

  above = @links[depth].topic.name
  @links[depth + 1..].any(
    link => link.topic.name == name and (link.was_beneath?.has(above) else true)
  )
}

// Whether an entry came after this topic's return to the link at a given position, which requires
// confirmation, and names the branch that it came back to or something beneath that.
pub fn Lineage.follows_return(self, entry: Entry, depth: Int) -> Bool {
  claim result == follows_return(self, entry, depth)

  above = @links[depth].topic.name
  top = @links.find_where(
    link => link.returns.any(each => each.name == above and each.at < entry.at)
  ) else return false
  @links[top..].any(link => link.carries(entry) and (link.was_beneath?.has(above) else true))
}

// Returns the lineage of a new topic beneath this one.
pub fn Lineage.with_subtopic(self, topic: Topic) -> Lineage {
  claim result.adds_last(self, topic.name) and result.keeps_ancestors(self)
  claim result.has_ancestor(Ancestor { name: topic.name, confirmation: topic.confirmation })
  claim result.keeps_records(self, topic.name)
  claim every person: Person {
    person.has_named(topic.name) or person.refuses(result) == person.refuses(self)
  }

  @with_links_at(@links.size, [Link { topic }])
}

// Returns this lineage as one of a merged topic's, whose earlier sources have taken some numbers.
pub fn Lineage.numbered_from(take self, first: Int) -> Lineage {
  claim result == Lineage { ..old self, source: result.source }
  claim every person: Person { person.refuses(result) == person.refuses(old self) }

  @source += first
  self
}

// Returns this lineage once a new branch has taken over from a source. Its link comes after the
// source's, so accepting it lifts a refusal of the source. It goes where `displaced` was in the
// tree, which is the source itself, or else the subtopic that it's added above.
pub fn Lineage.with_successor(
  self,
  source: Str,
  successor: Topic,
  displaced: Str,
  merged_from: Predecessors,
) -> Lineage {
  claim result.adds_after(self, successor.name, source) and result.keeps_ancestors(self)
  claim result.keeps_records(self, successor.name)
  claim every person: Person {
    person.has_named(successor.name) or person.refuses(result) == person.refuses(self)
  }

  at = @position(source)
  has_moved = @links[at..=@position(displaced)].any(link => link.is_new_home or not link.is_open())
  link = if has_moved { Link.new_home(successor) } else { Link { topic: successor } }
  @with_links_at(at + 1, [link]).with_bars(@bars_for(successor.name, displaced, merged_from))
}

// Returns the bars on a new name. It has those of the one whose place it takes. If it's a merged
// one, it doesn't speak for a source that the topic has left, until that comes back.
fn Lineage.bars_for(self, heir: Str, displaced: Str, merged_from: Predecessors) -> List<Bar> {
  claim every bar in result { bar.is_only_about(heir) }

  var bars = @bars
    .filter(bar => bar.refused.has(displaced))
    .map(bar => Bar { ..bar, refused: Frozen.of([heir]) })
  if not merged_from.has(heir, displaced) { return bars }
  for bar in @bars {
    if bar.accepted.has(displaced) { bars.push(Bar { ..bar, accepted: Frozen.of([heir]) }) }
  }

  at = @position(displaced)
  var own = Set<Text>(), others = Set<Text>()
  for link in @links[at + 1..] {
    name = link.topic.name
    if name == displaced or merged_from.has(displaced, name) {
      own.add(name)
    } else if merged_from.has(heir, name) {
      others.add(name)
    }
  }

  if not others.is_empty() { bars.push(Bar([heir], others.keys(), until: none)) }
  if @links[at].joined_at is some(returned) and not own.is_empty() {
    bars.push(Bar([heir], own.keys(), until: returned))
  }

  bars
}

// Returns this lineage after a move. The branches that are joined count as broader than those that
// are left, so accepting the new branch doesn't lift a refusal of the old. They bring no defaults.
pub fn Lineage.moved(self, route: Route, required: Requirements, returns: Returns) -> Lineage {
  claim result.follows(self, route)
  claim result.keeps_ancestors(self)
  claim every emptying: Emptying {
    if @records(emptying) and not route.passes(emptying.branch) { result.records(emptying) }
  }

  claim every person: Person {
    person.has_spoken_after(route.at) or person.refuses(result) == person.refuses(self)
  }

  claim every person: Person {
    if person.refuses(self) { person.refuses(result) or person.has_chosen_along(route) }
  }

  below_fork = @position(route.fork) + 1
  below_parent = @position(route.left.last() else route.fork) + 1
  links = List.filled_by(@links.size, at => {
    link = @links[at]
    if link.left_at is none and route.left.has(link.topic.name) {
      Link { ..link, left_at: route.at }
    } else if below_fork <= at < below_parent {
      link.left_behind(route.at)
    } else {
      link
    }
  })

  joined = route.joined.map(topic => Link {
    ..Link.new_home(topic),
    joined_at: route.at,
    returns: returns[topic.name],
  })

  closed = Lineage { ..self, links }
  proof closed_links(self, closed, route)
  departed = closed.set_apart(below_fork, below_parent, required)
  spec between = departed
  arrived = departed.with_links_at(below_fork, joined)
  proof route_is_followed(self, between, arrived, route, below_fork, below_parent, joined)
  arrived.with_bars_ended(route)
}

// Ends the bars that last until the topic joins a branch, for those that it has just joined.
fn Lineage.with_bars_ended(take self, route: Route) -> Lineage {
  claim result == Lineage { ..old self, bars: result.bars }
  claim every person: Person {
    person.has_chosen_along(route) or person.refuses(result) == person.refuses(old self)
  } by {
    barred_alike(old self, result, person)
  }

  @bars = @bars.map(bar => {
    has_ended =
      bar.until is none and bar.accepted.all(name => route.joined.any(topic => topic.name == name))
    if has_ended { Bar { ..bar, until: route.at } } else { bar }
  })

  self
}

// Records what some of the links are beneath, so that confirming them meets no other requirement.
fn Lineage.set_apart(take self, from: Int, to: Int, required: Requirements) -> Lineage {
  claim differs_only_in_place(old self, result)
  claim every person: Person { person.refuses(result) == person.refuses(old self) } by {
    refused_alike(old self, result, person)
  }

  for at, edit link in @links {
    if from <= at < to and link.was_beneath is none {
      link.was_beneath = required.get(link.topic.name)?.keys() else []
    }
  }

  self
}

// A branch may have a requirement in only one of a topic's lineages, so this looks at them all.
pub fn requirements_in(lineages: [Lineage]) -> Requirements {
  var required: Requirements = Map()
  for lineage in lineages {
    var strict = List<Text>()
    for link in lineage.links {
      for each in link.returns {
        if each.is_strict { strict.push_unique(each.name) }
      }

      if link.was_beneath is none and not strict.is_empty() {
        required.get_or_insert(link.topic.name, Set()).extend(strict)
      }

      if link.is_strict() { strict.push_unique(link.topic.name) }
    }
  }

  required
}

// Returns this lineage once a branch has been left empty. If the topic has been in that branch,
// later refusals of it are as narrow as those made just before the topic last left. A link that's
// still open is closed, since a move may have ranked an old name above the branches that were left.
pub fn Lineage.with_emptied(self, branch: Str, at: Moment) -> Lineage {
  claim result.is_placed_as(self, branch) and result.role == @role
  claim result.is_alike_until(self, at)
  claim result.keeps_ancestors(self)
  claim every entry: Entry {
    if @is_reached_by(entry) and (entry.act is :refuse | :pause(_) or entry.at <= at) {
      result.is_reached_by(entry)
    }
  }

  claim every past: Past {
    if @has_past(past) and past.retired.has(branch) and past.last_change == at {
      result.has_past(past)
    }
  }

  claim if @is_settled_by(at) { result.records(Emptying { branch, at }) }
  claim every emptying: Emptying {
    if @records(emptying) { result.records(emptying) }
  }

  claim heeds_opt_outs(result, branch, at)
  claim every other: Text {
    if heeds_opt_outs(self, other, at) { heeds_opt_outs(result, other, at) }
  }

  claim every person: Person {
    person.has_spoken_after(at) or person.refuses(result) == person.refuses(self)
  }

  claim every person: Person {
    if person.refuses(self) { person.refuses(result) }
  }

  claim every entry: Entry {
    if result.depth(entry) is not none and @depth(entry) is none {
      entry.act is :refuse | :pause(_) and entry.topic == branch and entry.at > at
    }
  }

  stay = @last_stay(branch) else return self
  links = @links.map(link => if link.topic.name == branch { link.left_behind(at) } else { link })
  emptied = Link { topic: Topic { name: branch }, emptied_at: at, was_beneath: [] }
  closed = Lineage { ..self, links }
  proof closed_links(self, closed, Route { at, left: [], fork: root, joined: [], under: root })
  closed.with_links_at(stay, [emptied])
}

pub fn Lineage.has_link_to(self, name: Str) -> Bool { @links.any(link => link.topic.name == name) }

// Returns the position of the stay in a branch that ends last, and of several, the narrowest. A
// return to the branch under a later name is a stay too.
fn Lineage.last_stay(self, branch: Str) -> Int? {
  claim (result is not none) == @has_link_to(branch)
  claim if result is some(at) { 0 <= at < @links.size }
  claim every link in @links {
    if link.topic.name == branch and link.left_at is none {
      result is some(at) and @links[at].left_at is none
    }
  }

  if not @has_link_to(branch) { return none }
  var last: Int? = none
  for at, link in @links {
    is_stay = link.topic.name == branch or link.returns.any(each => each.name == branch)
    if is_stay and not (last is some(other) and link.ends_before(@links[other])) { last = at }
  }

  last
}

fn Link.ends_before(self, other: Link) -> Bool {
  @left_at is some(left) and not (other.left_at is some(other_left) and other_left <= left)
}

// Returns a further lineage for a topic that has just moved, by which earlier refusals, pauses and
// requirements of its new parent reach it.
pub fn Lineage.as_if_always_beneath(
  self,
  parent: Lineage,
  route: Route,
  former_names: Predecessors,
  merged_from: Predecessors,
) -> Lineage {
  claim result.grafts(self, parent, route) and result.was_always_beneath(parent)
  claim result.keeps_ancestors(parent)
  claim every entry: Entry {
    if parent.passes_on(entry) { result.is_reached_by(entry) }
  }

  claim every emptying: Emptying {
    if @records(emptying) and parent.records(emptying) { result.records(emptying) }
  }

  above = parent.links.map(link => Link { ..@with_own_returns(link), joined_at: none })
  graft = @grafted(parent, above, route.under, :objection)
  lasting = parent.bars.filter(bar => bar.until is none)
  graft.with_bars(
    lasting + graft.bars_on_past_stays(parent.breadths(former_names), route, merged_from)
  )
}

// Numbers the names, old and new, of the branches that this is in, from the broadest. An old name
// that has no link here comes just before its branch.
fn Lineage.breadths(self, former_names: Predecessors) -> Map<Text, Int> {
  var breadths = Map<Text, Int>()
  for at, link in @links {
    if not link.is_open() { continue }
    for name in former_names.of(link.topic.name) { _ = breadths.get_or_insert(name, 2 * at) }
    _ = breadths.get_or_insert(link.topic.name, 2 * at + 1)
  }

  breadths
}

// Keeps each past stay in a branch that's above the topic from making exceptions to refusals of the
// narrower ones that it joins. A merged topic and its sources have a rule of their own.
fn Lineage.bars_on_past_stays(
  self,
  breadths: Map<Text, Int>,
  route: Route,
  merged_from: Predecessors,
) -> List<Bar> {
  var stays = Set<Text>(), joined = Set<Text>()
  for link in @links {
    breadth = breadths.get(link.topic.name) else continue
    if not link.is_open() { stays.add(link.topic.name) }
    if breadth > breadths[route.fork] { joined.add(link.topic.name) }
  }

  var by_broader = Map<List<Text>, List<Text>>()
  for narrow in joined {
    broader = stays.filter(
      name => breadths[name] < breadths[narrow]
        and not merged_from.has(narrow, name)
        and not merged_from.has(name, narrow)
    )
    if not broader.is_empty() { by_broader.get_or_insert(broader.keys(), []).push(narrow) }
  }

  by_broader.map((broader, narrower) => Bar(broader, narrower, until: route.at))
}

fn Lineage.with_bars(take self, take added: List<Bar>) -> Lineage {
  claim result == Lineage { ..old self, bars: old @bars + old added }
  claim every person: Person {
    (any yes in person.history {
      any no in person.history { is_barred(old added, yes, no) }
    }) or person.refuses(result) == person.refuses(old self)
  } by {
    barred_alike(old self, result, person)
  }

  @bars.append(added)
  self
}

// Returns a further lineage for a topic that has just moved, which has its new parent's
// requirements but none of the earlier entries about that parent. So only a later confirmation of
// it counts. A branch that the parent has left only meets the requirements that were above it while
// this topic was in it.
pub fn Lineage.as_if_joining(self, parent: Lineage, route: Route) -> Lineage {
  claim result.grafts(self, parent, route)
  claim every emptying: Emptying {
    if @records(emptying) and parent.records(emptying) { result.records(emptying) }
  }

  above = parent.links.map(link => {
    if link.emptied_at is not none { return Link { ..link, joined_at: none } }
    stays = @links.filter(each => each.ends_as(link))
    seen = stays.flat_map(each => each.was_beneath else [])
    was_beneath: List<Text>? = if link.is_open() { none } else { seen }
    own = stays.last() else return Link { ..link, joined_at: route.at, was_beneath }
    Link { ..@with_own_returns(link), joined_at: own.joined_at, was_beneath }
  })

  graft = @grafted(parent, above, route.under, :requirement)
  graft
}

// Returns a new parent's link, along with what this topic came back to by its own to that branch.
fn Lineage.with_own_returns(self, link: Link) -> Link {
  claim result == Link { ..link, returns: result.returns }

  var shared = copy link
  for own in @links {
    if own.returns.is_empty() or not own.ends_as(link) { continue }
    for each in own.returns {
      if not link.returns.any(other => other.name == each.name and other.at <= each.at) {
        shared.returns.push(each)
      }
    }
  }

  shared
}

// Whether this has a requirement of confirmation that one source of a topic doesn't have yet. The
// topic's lineages for that source are those that have all of its names.
pub fn Lineage.requires_more_of(self, source: Lineage, lineages: [Lineage]) -> Bool {
  @links.any(
    link => link.is_strict()
      and not lineages.any(
        each => each.has_link_to(link.topic.name)
          and source.links.all(own => each.has_link_to(own.topic.name))
      )
  )
}

// Returns a copy of a new parent's links, with those of this topic's that the parent doesn't have.
// It's on by default, since the topic's own lineages decide that.
fn Lineage.grafted(self, parent: Lineage, above: [Link], under: Str, role: Role) -> Lineage {
  proved require are_copies(above, parent.links)
  claim result.is_made_of(above, self, parent) and result.is_ranked_by(self, parent, under)

  place = @position(under)
  var below = @links[place..].filter(link => not parent.shares(link))
  edit own = below.last() else panic("a topic isn't in its parent's lineage")
  own.topic.on_by_default = [root]
  var graft = Lineage { links: above + below, role, source: @source }

  // Old names and former branches from higher up stay as broad as they were. Beneath the parent,
  // accepting them would lift its refusals, and accepting their successors wouldn't lift theirs.
  // The parent may rank the names that they share differently, so each also stays above all those
  // that it was above.
  var lowest = graft.position(under)
  for at, link in reverse @links[..place] {
    invariant graft.is_ranked_by(self, parent, under)

    if not parent.shares(link) {
      broader = @links[..at].last_where(each => each.is_open() and parent.shares(each))
        else panic("both begin at the root")
      lowest = min(lowest, graft.position(broader.topic.name) + 1)
      graft.links.insert(lowest, link)
    } else if link.is_open() {
      lowest = min(lowest, graft.position(link.topic.name))
    }
  }

  graft
}

fn Lineage.shares(self, link: Link) -> Bool { @links.any(own => own.ends_as(link)) }

fn Link.ends_as(self, other: Link) -> Bool {
  @topic.name == other.topic.name and @left_at == other.left_at and @is_open() == other.is_open()
}

// Returns the settings of this topic or one above it.
pub fn Lineage.topic_named(self, name: Str) -> Topic {
  claim result.name == name

  @links[@position(name)].topic
}

fn Lineage.position(self, name: Str) -> Int {
  @links.find_where(link => link.is_open_to(name))
    else panic("a lineage has an open link for its topic and each one above")
}

fn Lineage.with_links_at(take self, at: Int, added: [Link]) -> Lineage {
  require 0 <= at <= @links.size

  claim result == Lineage { ..old self, links: (old @links)[..at] + added + (old @links)[at..] }
  claim every person: Person {
    if is_unused(added, person.history) { person.refuses(result) == person.refuses(old self) }
  } by {
    unused_links(old self, result, at, added, person)
  }

  claim every person: Person {
    if carries_no_acceptance(added, person) and person.refuses(old self) { person.refuses(result) }
  } by {
    links_without_acceptances(old self, result, at, added, person)
  }

  below = @links.split_off(at)
  @links.extend(added)
  @links.append(below)
  self
}

pub fn Lineage.requires_confirmation(self) -> Bool { @links.any(link => link.is_strict()) }

// Returns what a topic comes back to by joining a branch that has had a given name, if that
// matters. It does if the name has a requirement, or has stopped carrying refusals.
pub fn return_to(name: Str, lineages: [Lineage], at: Moment) -> Return? {
  for lineage in lineages {
    for link in lineage.links {
      is_cut_off = link.left_at is not none and not link.is_old_name
      if link.topic.name == name and (link.is_strict() or is_cut_off) {
        return Return { name, at, is_strict: link.is_strict() }
      }
    }
  }

  none
}

// Whether a newcomer would miss nothing of this lineage if it took on only some others. One that's
// in a further branch doesn't count, since accepting that could lift a refusal that stands here.
pub fn Lineage.is_covered_by(self, others: [Lineage]) -> Bool {
  claim every ancestor: Ancestor {
    if result and @has_ancestor(ancestor) {
      any other in others { other.has_ancestor(ancestor) }
    }
  }

  claim every entry: Entry {
    if result and @passes_on(entry) {
      any other in others { other.passes_on(entry) }
    }
  }

  peers = others.filter(other => other.links.all(link => not link.is_open() or @shares(link)))
  @links.all(link => peers.any(peer => peer.links.any(each => each.covers(link))))
}

// Whether a link passes on all the refusals, pauses and requirements that another does.
fn Link.covers(self, other: Link) -> Bool {
  lasts_as_long = @left_at is none or @is_old_name or not (other.is_old_name or @ends_before(other))
  @topic.name == other.topic.name
    and @topic.confirmation == other.topic.confirmation
    and @emptied_at == other.emptied_at
    and lasts_as_long
}

// The narrowest topic that has a default decides, and if none has one the topic is off.
pub fn Lineage.is_on_by_default(self, channel_path: [Text]) -> Bool {
  claim result == reasons.is_on_by_default(self, channel_path)
  claim if result {
    every link in @links { link.topic.confirmation is :not_needed }
  }

  if @requires_confirmation() { return false }
  for link in reverse @links {
    if link.topic.on_by_default is some(channels) {
      return channels.any(channel => channel_path.has(channel))
    }
  }

  false
}
