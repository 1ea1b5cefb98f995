// The names of the topics that each current one has replaced, through any number of splits and
// merges.

pub type FormerNames { by_topic: Map<Text, Set<Text>> }

pub fn FormerNames.new() -> FormerNames { FormerNames { by_topic: Map() } }

pub fn FormerNames.of(self, topic: Str) -> List<Text> { @by_topic.get(topic)?.keys() else [] }

pub spec fn FormerNames.has(self, topic: Str, name: Str) -> Bool {
  @by_topic.get(topic) is some(names) and names.has(name)
}

// Gives a topic's names, old and new, to those that replace it.
pub fn FormerNames.replace(edit self, source: Str, heirs: [Str]) {
  var names = @by_topic.swap_remove(source) else Set()
  names.add(source)
  for heir in heirs { @by_topic.get_or_insert(heir, Set()).add_all(names) }
}

// Forgets a topic that has no heir, and returns those of its former names that no other has had.
pub fn FormerNames.remove(edit self, topic: Str) -> List<Text> {
  claim every other: Text {
    every name: Text {
      @has(other, name) == (other != topic and (old self).has(other, name))
    }
  }

  claim every name: Text {
    result.has(name)
      == ((old self).has(topic, name) and every other: Text { not @has(other, name) })
  }

  names = @by_topic.swap_remove(topic) else return []
  names.filter(name => not @by_topic.any((_, others) => others.has(name))).keys()
}
