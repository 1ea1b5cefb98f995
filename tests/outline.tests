// Reorganizes a catalog and a plain outline alike, at random. They have to agree on the tree, on
// which topics require confirmation, and on the names by which those can be confirmed.

import consent { Act, Catalog, Confirmation, Entry, Topic }
import ./samples { day, said }

// `needs` has the topics whose requirement of confirmation this one has or inherits. `stays` has
// the requirements that each name was beneath while this topic, or what it came from, was in it.
data Node {
  name: Text,
  parent: Text,
  needs: Set<Text> = Set(),
  former_names: List<Text> = [],
  stays: Map<Text, Set<Text>> = Map(),
}

// Siblings are in the order that they're shown in. `may_confirm` has the requirements that each
// name, or one that it replaced, has ever been beneath. `merged` has the merged topics, those that
// have replaced them and those that were added beneath them. `rejoined` has the requirements that a
// topic came back to by a merge of branches, and not by a move.
type Outline {
  catalog: Catalog = Catalog.new(),
  nodes: List<Node> = [Node { name: "all", parent: "" }],
  may_confirm: Map<Text, Set<Text>> = Map(),
  merged: Set<Text> = Set(),
  rejoined: Set<Text> = Set(),
  names_used: Int = 0,
  today: Int = 0,
}

fn Outline.node(self, name: Str) -> edit Node {
  @nodes.first_where(node => node.name == name) else panic("no such topic")
}

fn Outline.children(self, name: Str) -> List<Text> {
  @nodes.filter_map(node => if node.parent == name { node.name } else { none })
}

// Returns a topic and the branches that it's in.
fn Outline.path(self, name: Str) -> List<Text> {
  if name == "all" { [name] } else { @path(@node(name).parent) + [name] }
}

// Returns the names, old and new, of some topics.
fn Outline.names_of(self, topics: [Text]) -> Set<Text> {
  Set.of(topics + topics.flat_map(topic => @node(topic).former_names))
}

// Returns a topic and all that's beneath it, each with its depth.
fn Outline.rows(self, top: Str, depth: Int = 0) -> List<(Text, Int)> {
  var rows: List<(Text, Int)> = [(top, depth)]
  for child in @children(top) { rows.append(@rows(child, depth + 1)) }
  rows
}

fn Outline.new_topic(edit self, confirmation: Confirmation) -> Topic {
  @names_used += 1
  on_by_default: List<Text>? = if @names_used % 3 == 0 { ["all"] } else { none }
  Topic { name: "topic {@names_used}", on_by_default, confirmation }
}

// Adds a topic that has the needs of its parent, before a sibling or else last.
fn Outline.insert(edit self, topic: Topic, parent: Str, sibling: Str = "") {
  var node = Node {
    name: topic.name,
    parent,
    needs: @node(parent).needs,
    stays: @node(parent).stays,
  }

  if topic.confirmation is not :not_needed { node.needs.add(topic.name) }
  @nodes.insert(@nodes.find_where(each => each.name == sibling) else @nodes.size, node)
}

fn Outline.rehome(edit self, name: Str, parent: Str, needs: Set<Text>) {
  node = Node { ..@node(name), parent }
  @remove(name)
  @nodes.push(node)
  for (each, _) in @rows(name) { @node(each).needs.add_all(needs) }
}

fn Outline.remove(edit self, name: Str) { @nodes.retain(node => node.name != name) }

fn own_needs(topic: Topic) -> Set<Text> {
  if topic.confirmation is :not_needed { Set() } else { Set.of([topic.name]) }
}

// Adds a topic that has the needs of the siblings that it replaces.
fn Outline.insert_heir(edit self, topic: Topic, sources: [Text]) {
  @insert(topic, @node(sources[0]).parent, sources[0])
  @node(topic.name).needs = own_needs(topic)
  for name in sources {
    source = copy @node(name)
    @node(topic.name).needs.add_all(source.needs)
    @node(topic.name).former_names.append(source.former_names + [name])
    for each, needs in source.stays {
      @node(topic.name).stays.get_or_insert(each, Set()).add_all(needs)
    }

    met = copy @may_confirm[name]
    @may_confirm.get_or_insert(topic.name, Set()).add_all(met)
  }
}

type Change = add | add_branch | split | merge | drop

fn Outline.change(edit self, change: Change, name: Str, confirmation: Confirmation) {
  topic = @new_topic(confirmation)
  parent: Text = @node(name).parent
  match change {
    :add => {
      if @merged.has_any(Set.of(@path(name))) { @merged.add(topic.name) }
      @catalog.add_topic(topic, under: name)
      @insert(topic, name)
    }
    :add_branch => {
      if @merged.has_any(Set.of(@path(parent))) { @merged.add(topic.name) }
      @catalog.add_branch(topic, above: name)
      @insert(topic, parent, name)
      @rehome(name, topic.name, own_needs(topic))
    }
    :split => {
      var parts: List<Topic> = [topic]
      if @children(name).size != 1 { parts.push(@new_topic(:not_needed)) }
      var homes = Map<Text, Text>()
      for part in parts {
        @insert_heir(part, [name])
        if @merged.has(name) { @merged.add(part.name) }
      }

      for at, child in @children(name) {
        homes[child] = parts[at % 2].name
        @rehome(child, homes[child], own_needs(parts[at % 2]))
      }

      @remove(name)
      @catalog.split(name, parts, homes)
    }
    :merge => {
      is_leaf = @children(name).is_empty()
      alike =
        @children(parent).filter(each => each != name and @children(each).is_empty() == is_leaf)
      sources: List<Text> = alike.first_items(1) + [name]
      before = copy self
      @catalog.merge(sources.map(source => source[..]), topic)
      @merged.add(topic.name)
      if is_leaf and topic.confirmation is :not_needed {
        @expect_confirmations_to_survive(before, sources, topic.name)
      }

      @insert_heir(topic, sources)
      for source in sources {
        for (each, _) in @rows(source) {
          kept = @node(each).needs.difference(@names_of([source]))
          @rejoined.add_all(kept.intersection(@names_of(sources)))
        }
      }

      for source in sources {
        for child in @children(source) { @rehome(child, topic.name, own_needs(topic)) }
        @remove(source)
      }
    }
    :drop => @drop(name)
  }

  @note_requirements()
}

// A merge costs nobody a confirmation, and restores none, even if they once refused a source. The
// exception is a confirmation of a merged topic that isn't just one of these sources.
fn Outline.expect_confirmations_to_survive(self, before: Outline, sources: [Text], into: Str) {
  now = day(@today + 9)
  for name in @may_confirm.keys().filter(name => sources.has(name) or not @merged.has(name)) {
    for source in sources {
      var history: List<Entry> = [said(:accept, "all", 0), said(:confirm, name, @today + 1)]
      for on, act in [Act.refuse, :accept, :confirm] {
        history.push(said(act, source, @today + 2 + on))
        expect @catalog.decide(history, into, "all", now).is_yes()
          == sources.all(each => before.catalog.decide(history, each, "all", now).is_yes())
      }
    }
  }
}

fn Outline.drop(edit self, name: Str) {
  dropped = @rows(name).map(((each, _)) => each)
  if @leaves().all(leaf => dropped.has(leaf.name)) { return }
  var left = copy @node(name).parent
  @today += 1
  @catalog.drop(name, day(@today))
  for each in dropped { @remove(each) }
  while @children(left).is_empty() { @remove(replace(edit left, copy @node(left).parent)) }
}

fn Outline.move(edit self, name: Str, under: Str) {
  var left = copy @node(name).parent
  if left == under or @rows(name).any(((each, _)) => each == under) { return }
  @today += 1
  before = copy self
  @catalog.move(name, under, day(@today))
  @rehome(name, under, copy @node(under).needs)
  while @children(left).is_empty() { @remove(replace(edit left, copy @node(left).parent)) }
  @note_requirements()

  // Confirming a parent that's left covers all that it did, unless there's a further requirement.
  has_left = not before.rows(before.node(name).parent).any(((each, _)) => each == under)
  history = [said(:accept, "all", 0), said(:confirm, before.node(name).parent, @today)]
  for leaf in @leaves().filter(leaf => leaf.needs == before.node(leaf.name).needs) {
    if has_left and before.catalog.decide(history, leaf.name, "all", day(@today)).is_yes() {
      expect @catalog.decide(history, leaf.name, "all", day(@today)).is_yes()
    }
  }

  // A confirmation that didn't reach a topic before the move doesn't cover it afterward.
  for (each, _) in @rows(name) {
    if not @children(each).is_empty() or @node(each).needs.is_empty() { continue }
    strangers = @may_confirm.keys().filter(
      other => before.catalog.decide([said(:refuse, other, @today)], each, "all", day(@today))
        is not :refused(_)
    )
    yes = said(:accept, "all", 0)
    confirmations = strangers.map(other => said(:confirm, other, @today))
    expect @catalog.decide(confirmations + [yes], each, "all", day(@today)) == :unconfirmed(yes)
  }

  // A topic keeps its default, unless it has come to need confirmation.
  for leaf in @leaves().filter(leaf => leaf.needs.is_empty()) {
    expect @catalog.decide([], leaf.name, "all", day(0))
      == before.catalog.decide([], leaf.name, "all", day(0))
  }
}

fn Outline.leaves(self) -> List<Node> { @nodes.filter(node => @children(node.name).is_empty()) }

fn Outline.note_requirements(edit self) {
  for (name, _) in @rows("all") {
    node = copy @node(name)
    above = node.needs.union(@may_confirm.get(node.parent) else Set())
    for each in node.former_names + [name] {
      @may_confirm.get_or_insert(each, Set()).add_all(above)
    }

    var needs = Set<Text>()
    for branch in @path(name) {
      needs.add_all(@node(branch).needs)
      names = @names_of([branch])
      for each in names { needs.add_all(node.stays.get(each) else Set()) }
      for each in names { @node(name).stays.get_or_insert(each, Set()).add_all(needs) }
    }
  }
}

fn Outline.expect_agreement(self) {
  now = day(@today + 1)
  expect @catalog.topic_overview([], "all", now).map(row => (row.name, row.depth)) == @rows("all")
  yes = said(:accept, "all", 0)
  for leaf in @leaves() {
    if leaf.needs.is_empty() {
      expect @catalog.decide([yes], leaf.name, "all", now) == :accepted(yes)
      continue
    }

    own = said(:confirm, leaf.name, 0)
    expect @catalog.decide([], leaf.name, "all", now) == :off_by_default
    expect @catalog.decide([yes], leaf.name, "all", now) == :unconfirmed(yes)
    expect @catalog.decide([yes, own], leaf.name, "all", now) == :confirmed(yes, own)
    for name, met in @may_confirm {
      if met.has_all(leaf.needs) and (leaf.stays.get(name)?.has_all(leaf.needs) else false) {
        continue
      }

      daily = List.filled_by(@today + 2, on => said(:confirm, name, on))
      expect @catalog.decide(daily + [yes], leaf.name, "all", now) == :unconfirmed(yes)
    }
  }
}

// Wherever a topic has been, it's confirmed today by each branch above it that's within all those
// whose requirements it has, whatever they're called now.
fn Outline.expect_branches_to_confirm(self) {
  yes = said(:accept, "all", 0)
  for leaf in @leaves().filter(leaf => not leaf.needs.is_empty()) {
    if leaf.needs.has_any(@rejoined) { continue }
    path = @path(leaf.name)
    for depth, branch in path {
      if not @names_of(path[..=depth]).has_all(leaf.needs) { continue }
      confirmation = said(:confirm, branch, @today + 1)
      expect @catalog.decide([yes, confirmation], leaf.name, "all", day(@today + 1))
        == :confirmed(yes, confirmation)
    }
  }
}

// A confirmation of a topic, or of a merged one above it, is canceled by just the later refusals
// that reach that topic, whatever they name and whenever they were made.
fn Outline.expect_refusals_to_cancel(self) {
  now = day(@today + 2)
  for leaf in @leaves().filter(leaf => not leaf.needs.is_empty()) {
    names = @path(leaf.name).filter(name => name == leaf.name or @merged.has(name))
    again = said(:accept, leaf.name, @today + 2)
    for on in 0..=@today + 1 {
      confirmed = names.map(name => said(:confirm, name, on - 1)) + [said(:accept, "all", -1)]
      for name in @may_confirm.keys() {
        no = said(:refuse, name, on)
        answer = @catalog.decide(confirmed + [no, again], leaf.name, "all", now)
        if @catalog.decide([no], leaf.name, "all", now) is :refused(_) {
          expect answer == :unconfirmed(again)
        } else {
          expect answer is :confirmed(_, _)
        }
      }
    }
  }
}

// A number picks one of the topics that there are at the time.
data Round { change: Change, subject: u8, is_strict: Bool, moved: u8, under: u8 }
type Rounds = List<Round> where it.size <= 10

fn Outline.after(rounds: [Round]) -> Outline {
  var outline = Outline {}
  for confirmation in [Confirmation.once, :not_needed, :not_needed, :not_needed] {
    outline.change(:add, "all", confirmation)
    branch = "topic {outline.names_used}"
    for _ in 0..2 { outline.change(:add, branch, :not_needed) }
  }

  for round in rounds {
    confirmation: Confirmation = if round.is_strict { :once } else { :not_needed }
    outline.change(round.change, pick(outline.nodes[1..], round.subject), confirmation)
    branches = outline.nodes.filter(node => not outline.children(node.name).is_empty())
    outline.move(pick(outline.nodes[1..], round.moved), pick(branches, round.under))
  }

  outline
}

test "any reorganization gives the outline's tree and requirements" (rounds: Rounds) {
  Outline.after(rounds).expect_agreement()
}

test "a refusal by any name cancels a topic's confirmation, after any reorganization" (
  rounds: Rounds,
) {
  Outline.after(rounds).expect_refusals_to_cancel()
}

test "a topic is confirmed with its branch, however it came to be there" (
  rounds: Rounds,
  last: u8,
) {
  var outline = Outline.after(rounds)
  outline.expect_branches_to_confirm()

  // Random moves seldom bring a topic back, so one is taken out and put back.
  topic = pick(outline.nodes[1..], last)
  parent: Text = outline.node(topic).parent
  outline.change(:add, parent, :not_needed)
  for under in ["all", parent] { outline.move(topic, under) }
  outline.expect_branches_to_confirm()
  outline.expect_agreement()
}

// Random moves seldom bring a topic a requirement from a branch that it has left, so these do.
test "a confirmation only meets what was above its branch while the topic was in it" (
  rounds: Rounds,
  picked: u8,
  depth: u8,
  change: Change,
  is_same_day: Bool,
) {
  var outline = Outline.after(rounds)
  topic = pick(outline.leaves(), picked)
  outline.change(:add_branch, topic, :not_needed)
  parent: Text = outline.node(topic).parent
  sibling = outline.add(parent)
  _ = outline.add(sibling)
  branches = outline.path(parent)[1..].list()
  outline.move(topic, "all")
  outline.change(
    if change is :drop { :add_branch } else { change },
    branches[Int(depth) % branches.size],
    :once,
  )
  if is_same_day { outline.today -= 1 }
  outline.move(sibling, "all")
  outline.move(topic, sibling)
  outline.expect_agreement()
}

fn Outline.add(edit self, under: Str) -> Text {
  @change(:add, under, :not_needed)
  "topic {@names_used}"
}

fn pick(nodes: [Node], number: u8) -> Text { nodes[Int(number) % nodes.size].name }
