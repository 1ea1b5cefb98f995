// Compares each topic's default, after random reorganizations, with a plain model of the rule.

import consent { Catalog, Decision, Topic }
import ../samples { day }
import ./plumbing { Namer, PlainTree, Round }

// The past of one source of a topic. `names` are those whose defaults count for it, broadest first.
// `unmoved` are those that no move has separated from the branch above them.
data Past { names: List<Text>, all_along: Set<Text>, unmoved: Set<Text> }

fn Past.insert(edit self, name: Str, after: Str, is_unmoved: Bool = true) {
  @names.insert((@names.find(after) else panic("it has been there all along")) + 1, name)
  @all_along.add(name)
  if is_unmoved { @unmoved.add(name) }
}

type Model {
  catalog: Catalog = Catalog.new(),
  pasts: Map<Text, List<Past>>,
  written: Map<Text, Bool> = Map(),
  namer: Namer = Namer {},
}

fn Model.new() -> Model {
  past = Past { names: ["all"], all_along: Set.of(["all"]), unmoved: Set() }
  var model = Model { pasts: Map.of_pairs([("all", [past])]) }
  for is_on in [none, some(true), none] {
    branch = model.add("all", is_on)
    for _ in 0..2 { _ = model.add(model.add(branch, none), none) }
  }

  model
}

fn Model.tree(self) -> PlainTree { PlainTree.of(@catalog) }

fn Model.new_topic(edit self, is_on: Bool?) -> Topic {
  name = @namer.next()
  written = is_on else return Topic { name }
  @written[name] = written
  Topic { name, on_by_default: if written { ["all"] } else { [] } }
}

fn Model.inherit(edit self, heir: Str, source: Str, is_subtopic: Bool) {
  for past in copy @pasts[source] {
    var own = past
    own.insert(heir, source, is_subtopic or past.unmoved.has(source))
    @pasts.get_or_insert(heir, []).push(own)
  }
}

fn Model.add(edit self, under: Str, is_on: Bool?) -> Text {
  topic = @new_topic(is_on)
  @catalog.add_topic(topic, under)
  @inherit(topic.name, under, is_subtopic: true)
  topic.name
}

fn Model.add_branch(edit self, above: Str, is_on: Bool?) {
  branch = @new_topic(is_on)
  parent = @tree().parent(above)
  @catalog.add_branch(branch, above)
  @inherit(branch.name, parent, is_subtopic: true)
  for name in @tree().within(above) {
    for edit past in @pasts[name] {
      if past.unmoved.has(above) { past.insert(branch.name, parent) }
    }
  }
}

fn Model.hand_over(edit self, source: Str, heir: Str, subtopics: [Text]) {
  @inherit(heir, source, is_subtopic: false)
  for name in subtopics.flat_map(subtopic => @tree().within(subtopic)) {
    for edit past in @pasts[name] {
      if past.all_along.has(source) { past.insert(heir, source, past.unmoved.has(source)) }
    }
  }
}

fn Model.split(edit self, source: Str, is_on: Bool?) {
  children = @tree().children(source)
  var parts: List<Topic> = [@new_topic(is_on)]
  if children.size != 1 { parts.push(@new_topic(none)) }
  homes = @tree().homes(source, parts.map(part => part.name))
  for part in parts {
    @hand_over(source, part.name, children.filter(child => homes[child] == part.name))
  }

  @catalog.split(source, parts, homes)
}

fn Model.merge(edit self, sources: [Text], is_on: Bool?) {
  into = @new_topic(is_on)
  for source in sources { @hand_over(source, into.name, @tree().children(source)) }
  @catalog.merge(sources.map(source => source[..]), into)
}

fn Model.move(edit self, topic: Str, under: Str) {
  tree = @tree()
  if tree.within(topic).has(under) or tree.parent(topic) == under { return }
  left = Set.of(tree.path(tree.parent(topic))).difference(Set.of(tree.path(under)))
  for name in tree.within(topic) {
    for edit past in @pasts[name] {
      past.all_along.remove_all(left)
      past.unmoved.remove_all(left)
      past.unmoved.swap_remove(topic)
    }
  }

  @catalog.move(topic, under, day(@namer.count))
}

fn Model.expect_agreement(self) {
  for leaf in @tree().leaves() {
    is_on =
      @pasts[leaf].all(past => past.names.filter_map(name => @written.get(name)).last() == true)
    expect @catalog.decide([], leaf, "all", day(7))
      == if is_on { Decision.on_by_default } else { :off_by_default }
  }
}

type Kind = add | add_branch | split | rename | merge
data Change { kind: Kind, subject: u8, is_on: Bool? }

fn Model.change(edit self, change: Change) {
  name = @tree().pick_topic(change.subject)
  match change.kind {
    :add => _ = @add(name, change.is_on)
    :add_branch => @add_branch(name, change.is_on)
    :split => @split(name, change.is_on)
    :rename => @merge([name], change.is_on)
    :merge => @merge(@tree().with_partner(name), change.is_on)
  }
}

type Rounds = List<Round<Change>> where it.size <= 8

test "any reorganization gives each topic the model's default" (rounds: Rounds) {
  var model = Model.new()
  for round in rounds {
    tree = model.tree()
    model.move(tree.pick_topic(round.move.topic), tree.pick_branch(round.move.under))
    model.change(round.change)
    model.expect_agreement()
  }
}
