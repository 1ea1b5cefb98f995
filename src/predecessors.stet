// For each topic, the names of some that it has replaced, through any number of replacements.

pub data Predecessors { by_heir: Map<Text, Set<Text>> = Map() }

pub fn Predecessors.has(self, heir: Str, name: Str) -> Bool {
  @by_heir.get(heir) is some(names) and names.has(name)
}

pub fn Predecessors.of(self, heir: Str) -> List<Text> { @by_heir.get(heir)?.keys() else [] }

// Gives a topic the names of its sources, and of their own predecessors.
pub fn Predecessors.add(edit self, heir: Str, sources: [Str]) {
  claim every topic: Text {
    every name: Text {
      @has(topic, name)
        == ((old self).has(topic, name)
          or (topic == heir
            and any source in sources { name == source or (old self).has(source, name) }))
    }
  }

  var names = copy @by_heir.get(heir) else Set()
  for done, source in sources {
    invariant every name: Text {
      names.has(name)
        == (@has(heir, name) or any each in sources[..done] { name == each or @has(each, name) })
    }

    if @by_heir.get(source) is some(earlier) { names.add_all(earlier) }
    names.add(source)
  }

  @by_heir[heir] = names
}

// Forgets a topic whose heirs have been given its names.
pub fn Predecessors.forget(edit self, topic: Str) { @by_heir.swap_remove(topic) }

// Forgets a topic that has no heir, and returns those of its predecessors that no other topic has.
pub fn Predecessors.remove(edit self, topic: Str) -> List<Text> {
  claim every other: Text {
    every name: Text {
      @has(other, name) == (other != topic and (old self).has(other, name))
    }
  }

  claim every name: Text {
    result.has(name)
      == ((old self).has(topic, name) and every other: Text { not @has(other, name) })
  }

  names = @by_heir.swap_remove(topic) else return []
  names.filter(name => not @is_in_use(name)).keys()
}

fn Predecessors.is_in_use(self, name: Str) -> Bool {
  claim result == any heir: Text { @has(heir, name) }

  @by_heir.any((_, names) => names.has(name))
}
