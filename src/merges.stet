// The topics that each merged or renamed one was made from, through any number of merges. It's no
// narrower than those. A part of a split is narrower than its source, so it starts with none.

pub data Merges { sources: Map<Text, Set<Text>> = Map() }

pub fn Merges.has(self, heir: Str, source: Str) -> Bool {
  @sources.get(heir) is some(names) and names.has(source)
}

pub fn Merges.add(edit self, heir: Str, sources: [Str]) {
  claim every topic: Text {
    every name: Text {
      @has(topic, name)
        == ((old self).has(topic, name)
          or (topic == heir
            and any source in sources { name == source or (old self).has(source, name) }))
    }
  }

  var names = Set<Text>()
  for done, source in sources {
    invariant every name: Text {
      names.has(name) == any each in sources[..done] { name == each or @has(each, name) }
    }

    names.add(source)
    if @sources.get(source) is some(earlier) { names.add_all(earlier) }
  }

  @sources.get_or_insert(heir, Set()).add_all(names)
}
