// The topics that each merged or renamed one was made from, through any number of merges. It's no
// narrower than those. A part of a split is narrower than its source, so it starts with none.

pub data Merges { sources: Map<Text, Set<Text>> = Map() }

pub fn Merges.has(self, heir: Str, source: Str) -> Bool {
  @sources.get(heir) is some(names) and names.has(source)
}

pub fn Merges.add(edit self, heir: Str, sources: [Str]) {
  claim every topic: Text {
    every name: Text {
      @has(topic, name)
        == if topic == heir {
          any source in sources { name == source or (old self).has(source, name) }
        } else {
          (old self).has(topic, name)
        }
    }
  }

  var names = Set<Text>()
  for source in sources {
    names.add(source)
    if @sources.get(source) is some(earlier) { names.add_all(earlier) }
  }

  @sources[heir] = names
}
