// The names by which a person's choices reach a topic.

import ./history { Entry }

// A topic is on by default for the channels that it lists, and all those beneath them. With none in
// place of a list, it has the default of the topic above it.
pub data Topic { name: Text, on_by_default: List<Text>? = none }

// The links run from the broadest name to the narrowest.
pub data Lineage { links: List<Link> }

pub data Link { topic: Topic }

// Returns the position of the link by which an entry reaches this topic, if it does.
pub fn Lineage.depth(self, entry: Entry) -> Int? {
  @links.find_last_where(link => link.topic.name == entry.topic)
}

// Returns the lineage of a new topic beneath this one.
pub fn Lineage.with_subtopic(self, topic: Topic) -> Lineage {
  Lineage { links: @links + [Link { topic }] }
}

// The narrowest topic that has a default decides, and if none has one the topic is off.
pub fn Lineage.is_on_by_default(self, channel_path: [Text]) -> Bool {
  for link in reverse @links {
    if link.topic.on_by_default is some(channels) {
      return channels.any(channel => channel_path.has(channel))
    }
  }

  false
}
