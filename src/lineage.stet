// The names by which a person's choices reach a topic.

import ./history { Entry }

// Whether an acceptance has to be confirmed, and if so, for how long a confirmation is good.
pub type Confirmation = not_needed | once | good_for(Duration)

// A topic is on by default for the channels that it lists, and all those beneath them. With none in
// place of a list, it has the default of the topic above it. If it requires confirmation, so does
// everything beneath it, and no default applies.
pub data Topic {
  name: Text,
  on_by_default: List<Text>? = none,
  confirmation: Confirmation = :not_needed,
}

// The links run from the broadest name to the narrowest.
pub data Lineage { links: List<Link> }

pub data Link { topic: Topic }

// Returns the position of the link by which an entry reaches this topic, if it does.
pub fn Lineage.depth(self, entry: Entry) -> Int? {
  @links.find_last_where(link => link.topic.name == entry.topic)
}

// Returns the lineage of a new topic beneath this one.
pub fn Lineage.with_subtopic(self, topic: Topic) -> Lineage {
  Lineage { links: @links + [Link { topic }] }
}

// Returns this lineage once a branch above the topic has been replaced. The successor counts as
// narrower than its source, so accepting it lifts a refusal of the source.
pub fn Lineage.with_successor(self, source: Str, successor: Topic) -> Lineage {
  @with_links_after(source, [Link { topic: successor }])
}

fn Lineage.with_links_after(self, ancestor: Str, added: [Link]) -> Lineage {
  at = @links.find_where(link => link.topic.name == ancestor)
    else panic("a lineage has a link for each topic above it")

  Lineage { links: @links[..at + 1] + added + @links[at + 1..] }
}

pub fn Lineage.requires_confirmation(self) -> Bool {
  @links.any(link => link.topic.confirmation is not :not_needed)
}

// The narrowest topic that has a default decides, and if none has one the topic is off.
pub fn Lineage.is_on_by_default(self, channel_path: [Text]) -> Bool {
  if @requires_confirmation() { return false }
  for link in reverse @links {
    if link.topic.on_by_default is some(channels) {
      return channels.any(channel => channel_path.has(channel))
    }
  }

  false
}
