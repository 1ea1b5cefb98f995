// A catalog and a person's history, with a record of where each topic and name has been. It checks
// nothing, and a change that the catalog refuses fails here too.

import consent { Catalog, Decision, Entry, Topic }
import ../samples { day }
import ./plumbing { Namer, PlainTree }

// A topic's old branches are those that it was moved out of, those that were replaced while it was
// within them, and those of the topics that it replaced or was put beneath. Its old names are those
// of the topics that it replaced, and its sources are those that it replaced by merges alone.
// `fates` says what became of each topic that's gone.
pub type World {
  pub readonly catalog: Catalog,
  pub readonly tree: PlainTree,
  pub readonly used_names: List<Text>,
  pub readonly old_branches: Map<Text, Set<Text>>,
  pub readonly old_names: Map<Text, Set<Text>> = Map(),
  pub readonly sources: Map<Text, List<Text>> = Map(),
  pub readonly emptied: List<Text> = [],
  pub readonly fates: Map<Text, Text> = Map(),
  pub namer: Namer = Namer {},
  pub history: List<Entry> = [],
  pub today: Int = 0,
}

pub fn World.new(take catalog: Catalog) -> World {
  tree = PlainTree.of(catalog)
  used_names = tree.names()
  old_branches = Map.of(used_names, name => (name, Set<Text>()))
  World { catalog, tree, used_names, old_branches }
}

// Returns the names, old and new, of some topics.
pub fn World.names_of(self, topics: [Text]) -> Set<Text> {
  var names = Set.of(topics)
  for topic in topics { names.add_all(@old_names.get(topic) else Set()) }
  names
}

// Asks about today, with some further entries at the end of the history.
pub fn World.ask(self, topic: Str, channel: Str, more: [Entry] = []) -> Decision {
  @catalog.decide(@history + more, topic, channel, day(@today))
}

pub fn World.add_topic(edit self, topic: Topic, under: Str) {
  @catalog.add_topic(topic, under)
  @note_added(topic.name, under)
}

pub fn World.add_branch(edit self, name: Str, above: Str) {
  @catalog.add_branch(Topic { name }, above)
  @note_added(name, @tree.parent(above))
}

fn World.note_added(edit self, name: Str, parent: Str) {
  @used_names.push(name)
  @old_branches[name] = @old_branches[parent]
  @tree = PlainTree.of(@catalog)
}

pub fn World.split(edit self, source: Str, parts: [Text]) {
  @catalog.split(source, parts.map(name => Topic { name }), @tree.homes(source, parts))
  for part in parts { @note_heir(part, [source]) }
  @tree = PlainTree.of(@catalog)
}

pub fn World.merge(edit self, sources: [Text], into: Str) {
  @catalog.merge(sources.map(source => source[..]), Topic { name: into })
  @note_heir(into, sources)
  @sources[into] = sources + sources.flat_map(source => @sources.get(source) else [])
  @tree = PlainTree.of(@catalog)
}

// The tree has to be as it was before the sources were replaced.
fn World.note_heir(edit self, heir: Str, sources: [Text]) {
  @used_names.push(heir)
  @old_names[heir] = @names_of(sources)
  var branches = Set.of(sources)
  for source in sources {
    @fates[source] = "has been replaced by others"
    branches.add_all(@old_branches[source])
    for name in @tree.within(source)[1..] { @old_branches[name].add(source) }
  }

  @old_branches[heir] = branches
}

pub fn World.move(edit self, topic: Str, under: Str) {
  @catalog.move(topic, under, day(@today))
  if @tree.parent(topic) == under { return }
  left = Set.of(@tree.path(@tree.parent(topic))).difference(Set.of(@tree.path(under)))
  gained = left.union(@old_branches[under])
  for name in @tree.within(topic) { @old_branches[name].add_all(gained) }
  @note_emptied()
}

pub fn World.drop(edit self, topic: Str) {
  @catalog.drop(topic, day(@today))
  dropped = @tree.within(topic)
  @note_emptied()
  for name in dropped { @fates[name] = "was dropped at {day(@today)}" }
}

// A name is emptied once no topic that's left has ever had it.
fn World.note_emptied(edit self) {
  before = replace(edit @tree, PlainTree.of(@catalog))
  in_use = @names_of(@tree.names())
  for name in before.names() {
    if not in_use.has(name) { @fates[name] = "was emptied at {day(@today)}" }
  }

  @emptied = @used_names.filter(name => not in_use.has(name))
}
