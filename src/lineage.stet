// The names by which a person's choices reach a topic: the branches that it is or was in, the
// topics that it replaced, and its own. A topic may have several lineages, as a merged one has one
// for each source, and it gets a yes only if all of them do.

part lineage_proof

import ./history { Entry }
import ./promises { Person }
import ./tree { root }

// Whether an acceptance has to be confirmed, and if so, for how long a confirmation is good.
pub type Confirmation = not_needed | once | good_for(Duration)

// A topic is on by default for the channels that it lists, and all those beneath them. With none in
// place of a list, it has the default of the topic above it. If it requires confirmation, so does
// everything beneath it, and no default applies.
pub data Topic {
  name: Text,
  on_by_default: List<Text>? = none,
  confirmation: Confirmation = :not_needed,
}

// The links run from the broadest name to the narrowest. A change to the catalog may add links, but
// never removes or reorders them, which is why it can't lift a refusal.
pub data Lineage { links: List<Link>, is_from_move: Bool = false }

// A link to a branch that the topic joined or left only carries the entries made while it was
// there.
pub data Link { topic: Topic, joined_at: Moment? = none, left_at: Moment? = none }

// The way that a moved topic takes: up out of some branches as far as the fork, and down into
// others.
pub data Route { at: Moment, fork: Text, left: List<Text>, joined: List<Topic> }

pub fn Link.carries(self, entry: Entry) -> Bool {
  @topic.name == entry.topic
    and not (@joined_at is some(joined) and entry.at <= joined)
    and not (@left_at is some(left) and entry.at > left)
}

fn Link.is_open_to(self, name: Str) -> Bool { @topic.name == name and @left_at is none }

// Returns the position of the link by which an entry reaches this topic, if it does.
pub fn Lineage.depth(self, entry: Entry) -> Int? {
  claim if result is some(at) {
    0 <= at < @links.size and @links[at].topic.name == entry.topic
  }

  claim every at, link in @links {
    if link.topic.name == entry.topic
        and entry.at > (link.joined_at else entry.at - 1us)
        and entry.at <= (link.left_at else entry.at) {
      result is some(depth) and depth >= at
    }
  }

  @links.find_last_where(link => link.carries(entry))
}

// Returns the lineage of a new topic beneath this one.
pub fn Lineage.with_subtopic(self, topic: Topic) -> Lineage {
  claim every person: Person {
    person.has_named(topic.name) or person.refuses(result) == person.refuses(self)
  }

  @with_links_at(@links.size, [Link { topic }])
}

// Returns this lineage once a branch above the topic has been replaced. The successor counts as
// narrower than its source, so accepting it lifts a refusal of the source.
pub fn Lineage.with_successor(self, source: Str, successor: Topic) -> Lineage {
  claim every person: Person {
    person.has_named(successor.name) or person.refuses(result) == person.refuses(self)
  }

  @with_links_at(@position(source) + 1, [Link { topic: successor }])
}

// Returns this lineage after a move. The branches that are joined count as broader than those that
// are left, so accepting the new branch doesn't lift a refusal of the old. They bring no defaults.
pub fn Lineage.moved(self, route: Route) -> Lineage {
  claim every person: Person {
    person.has_spoken_after(route.at) or person.refuses(result) == person.refuses(self)
  }

  links = @links.map(link => {
    is_left = link.left_at is none and route.left.has(link.topic.name)
    if is_left { Link { ..link, left_at: route.at } } else { link }
  })

  joined = route.joined.map(topic => Link {
    topic: Topic { ..topic, on_by_default: none },
    joined_at: route.at,
  })

  closed = Lineage { ..self, links }
  proof closed_links(self, closed, route.at)
  closed.with_links_at(@position(route.fork) + 1, joined)
}

// Returns a further lineage for a topic that has just moved, by which earlier refusals, pauses and
// requirements of its new parent reach it. It's on by default, so that it only objects to those.
pub fn Lineage.as_if_always_beneath(self, parent: Lineage) -> Lineage {
  above = parent.links.map(link => Link { ..link, joined_at: none })
  var links = above + @links.filter(link => not parent.shares(link))
  edit own = links.last() else panic("a lineage isn't empty")
  own.topic.on_by_default = [root]
  Lineage { links, is_from_move: true }
}

fn Lineage.shares(self, link: Link) -> Bool {
  @links.any(own => own.topic.name == link.topic.name and own.left_at == link.left_at)
}

// Returns the settings of this topic or one above it.
pub fn Lineage.topic_named(self, name: Str) -> Topic { @links[@position(name)].topic }

fn Lineage.position(self, name: Str) -> Int {
  @links.find_where(link => link.is_open_to(name))
    else panic("a lineage has an open link for its topic and each one above")
}

fn Lineage.with_links_at(self, at: Int, added: [Link]) -> Lineage {
  require 0 <= at <= @links.size

  claim every person: Person {
    if is_unused(added, person.history) { person.refuses(result) == person.refuses(self) }
  } by {
    unused_links(self, result, at, added, person)
  }

  Lineage { ..self, links: @links[..at] + added + @links[at..] }
}

pub fn Lineage.requires_confirmation(self) -> Bool {
  @links.any(link => link.topic.confirmation is not :not_needed)
}

// The narrowest topic that has a default decides, and if none has one the topic is off.
pub fn Lineage.is_on_by_default(self, channel_path: [Text]) -> Bool {
  claim if result {
    every link in @links { link.topic.confirmation is :not_needed }
  }

  if @requires_confirmation() { return false }
  for link in reverse @links {
    if link.topic.on_by_default is some(channels) {
      return channels.any(channel => channel_path.has(channel))
    }
  }

  false
}
