// The names by which a person's choices reach a topic: the branches that it is or was in, the
// topics that it replaced, and its own. A topic may have several lineages, as a merged one has one
// for each source, and it gets a yes only if all of them do.
//
// Each name is a link. A link to a branch is a stay, which has the dates of any moves by which the
// topic joined or left it, and is open while the topic is there. If tips is moved from account into
// marketing on day 3, its links become all, marketing since day 3, account until day 3, and tips.
//
// That lineage knows nothing of a refusal of marketing on day 1. So a move also takes each lineage
// of the new parent that matters as a host, and gives the topic a graft: a further lineage with the
// host's links above the topic's own. Here that's all, marketing, account until day 3, and tips.
//
// The order of the links says which names are narrower, and so which acceptances lift a refusal.
// Where no order would be right, a bar keeps acceptances by some names from lifting refusals by
// some others. A move that brings a topic back to a branch is noted on the new stay as a return.

part lineage/links
part lineage/moves
part lineage/returns
part lineage/grafts
part lineage/bars
part lineage/emptied
part lineage/shape
part lineage/refusals_proof
part lineage/emptying_proof

import ./fate { Fate }
import ./history { Entry }
import ./predecessors { Predecessors }
import ./promises {
  Kin, Person, Question, follows_return, heeds_opt_outs, is_refused_after, lies_beneath, reaches,
}
import ./reasons
import ./topic { Confirmation, Topic }
import ./tree { root }

// The links run from the broadest name to the narrowest. A change to the catalog may add links, but
// never removes or reorders them, which is why it can't lift a refusal. A topic's lineages for the
// same source have the same number. The bars are the exceptions to the order of the links.
pub data Lineage { links: List<Link>, role: Role = :source, source: Int = 0, bars: List<Bar> = [] }

// A topic has a lineage for each of its sources. A move adds grafts: some that bring the new
// parent's requirements, and some that only object to what was refused or paused there.
pub type Role = source | requirement | objection

pub fn Lineage.is_from_move(self) -> Bool { @role is not :source }

// Returns the position of the link by which an entry reaches this topic, if it does.
pub fn Lineage.depth(self, entry: Entry) -> Int? {
  claim if result is some(at) { 0 <= at < @links.size and reaches(entry, @links[at]) }
  claim every at, link in @links {
    if reaches(entry, link) { result is some(depth) and depth >= at }
  }

  @links.find_last_where(link => link.carries(entry))
}

// Whether a name is beneath the link at a given position, which requires confirmation, or was while
// this topic was in it.
pub fn Lineage.is_beneath(self, name: Str, depth: Int) -> Bool {
  claim result == lies_beneath(self, name, depth)

  above = @links[depth].topic.name
  @links[depth + 1..].any(
    link => link.topic.name == name and (link.was_beneath?.has(above) else true)
  )
}

// Returns the lineage of a new topic beneath this one.
pub fn Lineage.with_subtopic(self, topic: Topic) -> Lineage {
  claim result.adds_last(self, topic.name) and result.keeps_ancestors(self)
  claim result.has_ancestor(Ancestor { name: topic.name, confirmation: topic.confirmation })
  claim result.keeps_records(self, topic.name)
  claim every person: Person {
    person.has_named(topic.name) or person.refuses(result) == person.refuses(self)
  }

  @with_links_at(@links.size, [Link { topic }])
}

// Returns this lineage as one of a merged topic's, whose earlier sources have taken some numbers.
pub fn Lineage.numbered_from(take self, first: Int) -> Lineage {
  claim result == Lineage { ..old self, source: result.source }
  claim every person: Person { person.refuses(result) == person.refuses(old self) }

  @source += first
  self
}

// Returns this lineage once a new branch has taken over from a source. Its link comes after the
// source's, so accepting it lifts a refusal of the source. It goes where `displaced` was in the
// tree, which is the source itself, or else the subtopic that it's added above.
pub fn Lineage.with_successor(
  self,
  source: Str,
  successor: Topic,
  displaced: Str,
  merged_from: Predecessors,
) -> Lineage {
  claim result.adds_after(self, successor.name, source) and result.keeps_ancestors(self)
  claim result.keeps_records(self, successor.name)
  claim every person: Person {
    person.has_named(successor.name) or person.refuses(result) == person.refuses(self)
  }

  at = @position(source)
  has_moved = @links[at..=@position(displaced)].any(link => link.is_new_home or not link.is_open())
  link = if has_moved { Link.new_home(successor) } else { Link { topic: successor } }
  @with_links_at(at + 1, [link]).with_bars(@bars_for(successor.name, displaced, merged_from))
}

pub fn Lineage.has_link_to(self, name: Str) -> Bool { @links.any(link => link.topic.name == name) }

// Returns the settings of this topic or one above it.
pub fn Lineage.topic_named(self, name: Str) -> Topic {
  claim result.name == name

  @links[@position(name)].topic
}

fn Lineage.position(self, name: Str) -> Int {
  @links.find_where(link => link.is_open_to(name))
    else panic("a lineage has an open link for its topic and each one above")
}

fn Lineage.with_links_at(take self, at: Int, added: [Link]) -> Lineage {
  require 0 <= at <= @links.size

  claim result == Lineage { ..old self, links: (old @links)[..at] + added + (old @links)[at..] }
  claim every person: Person {
    if is_unused(added, person.history) { person.refuses(result) == person.refuses(old self) }
  } by {
    unused_links(old self, result, at, added, person)
  }

  claim every person: Person {
    if carries_no_acceptance(added, person) and person.refuses(old self) { person.refuses(result) }
  } by {
    links_without_acceptances(old self, result, at, added, person)
  }

  below = @links.split_off(at)
  @links.extend(added)
  @links.append(below)
  self
}

pub fn Lineage.requires_confirmation(self) -> Bool { @links.any(link => link.is_strict()) }

// The narrowest topic that has a default decides, and if none has one the topic is off.
pub fn Lineage.is_on_by_default(self, channel_path: [Text]) -> Bool {
  claim result == reasons.is_on_by_default(self, channel_path)
  claim if result {
    every link in @links { link.topic.confirmation is :not_needed }
  }

  if @requires_confirmation() { return false }
  for link in reverse @links {
    if link.topic.on_by_default is some(channels) {
      return channels.any(channel => channel_path.has(channel))
    }
  }

  false
}
