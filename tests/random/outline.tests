// Reorganizes a catalog and a plain outline alike, at random. They have to agree on the tree, on
// which topics require confirmation, and on the names by which those can be confirmed.

import consent { Act, Catalog, Confirmation, Entry, Topic }
import ../samples { day, said }
import ./plumbing { Namer, PlainTree, Round, pick }

// `needs` has the topics whose requirement of confirmation this one has or inherits. `stays` has
// the requirements that each name was beneath while this topic, or what it came from, was in it.
data Past {
  needs: Set<Text> = Set(),
  former_names: List<Text> = [],
  stays: Map<Text, Set<Text>> = Map(),
}

// `tree` is changed here, and never read from the catalog. `may_confirm` has the requirements that
// each name, or one that it replaced, has ever been beneath. `merged` has the merged topics, those
// that have replaced them and those that were added beneath them. `rejoined` has the requirements
// that a topic came back to by a merge of branches, and not by a move.
type Outline {
  catalog: Catalog = Catalog.new(),
  tree: PlainTree = PlainTree.new(),
  pasts: Map<Text, Past> = Map.of_pairs([("all", Past {})]),
  may_confirm: Map<Text, Set<Text>> = Map(),
  merged: Set<Text> = Set(),
  rejoined: Set<Text> = Set(),
  namer: Namer = Namer {},
  today: Int = 0,
}

// Returns the names, old and new, of some topics.
fn Outline.names_of(self, topics: [Text]) -> Set<Text> {
  Set.of(topics + topics.flat_map(topic => @pasts[topic].former_names))
}

fn Outline.new_topic(edit self, confirmation: Confirmation) -> Topic {
  name = @namer.next()
  on_by_default: List<Text>? = if @namer.count % 3 == 0 { ["all"] } else { none }
  Topic { name, on_by_default, confirmation }
}

// Adds a topic that has the needs of its parent, before a sibling or else last.
fn Outline.insert(edit self, topic: Topic, parent: Str, sibling: Str = "") {
  needs = @pasts[parent].needs.union(own_needs(topic))
  @pasts[topic.name] = Past { needs, stays: @pasts[parent].stays }
  @tree.insert(topic.name, parent, sibling)
}

fn Outline.rehome(edit self, name: Str, parent: Str, needs: Set<Text>) {
  @tree.remove(name)
  @tree.insert(name, parent)
  for each in @tree.within(name) { @pasts[each].needs.add_all(needs) }
}

// Removes a branch if it's empty, and each one above that this leaves empty.
fn Outline.prune(edit self, branch: Str) {
  for name in reverse @tree.path(branch) {
    if @tree.is_leaf(name) { @tree.remove(name) }
  }
}

fn own_needs(topic: Topic) -> Set<Text> {
  if topic.confirmation is :not_needed { Set() } else { Set.of([topic.name]) }
}

// Adds a topic that has the needs of the siblings that it replaces.
fn Outline.insert_heir(edit self, topic: Topic, sources: [Text]) {
  @insert(topic, @tree.parent(sources[0]), sources[0])
  @pasts[topic.name].needs = own_needs(topic)
  for name in sources {
    source = copy @pasts[name]
    @pasts[topic.name].needs.add_all(source.needs)
    @pasts[topic.name].former_names.append(source.former_names + [name])
    for each, needs in source.stays {
      @pasts[topic.name].stays.get_or_insert(each, Set()).add_all(needs)
    }

    met = copy @may_confirm[name]
    @may_confirm.get_or_insert(topic.name, Set()).add_all(met)
  }
}

type Kind = add | add_branch | split | merge | drop

fn Outline.change(edit self, kind: Kind, name: Str, confirmation: Confirmation) {
  match kind {
    :add => _ = @add(name, confirmation)
    :add_branch => @add_branch(name, confirmation)
    :split => @split(name, confirmation)
    :merge => @merge(@tree.with_partner(name), confirmation)
    :drop => @drop(name)
  }
}

fn Outline.add(edit self, under: Str, confirmation: Confirmation = :not_needed) -> Text {
  topic = @new_topic(confirmation)
  if @merged.has_any(Set.of(@tree.path(under))) { @merged.add(topic.name) }
  @catalog.add_topic(topic, under)
  @insert(topic, under)
  @note_requirements()
  topic.name
}

fn Outline.add_branch(edit self, above: Str, confirmation: Confirmation) {
  topic = @new_topic(confirmation)
  parent = @tree.parent(above)
  if @merged.has_any(Set.of(@tree.path(parent))) { @merged.add(topic.name) }
  @catalog.add_branch(topic, above)
  @insert(topic, parent, above)
  @rehome(above, topic.name, own_needs(topic))
  @note_requirements()
}

fn Outline.split(edit self, source: Str, confirmation: Confirmation) {
  children = @tree.children(source)
  var parts: List<Topic> = [@new_topic(confirmation)]
  if children.size != 1 { parts.push(@new_topic(:not_needed)) }
  homes = @tree.homes(source, parts.map(part => part.name))
  @catalog.split(source, parts, homes)
  for part in parts {
    @insert_heir(part, [source])
    if @merged.has(source) { @merged.add(part.name) }
    for child in children {
      if homes[child] == part.name { @rehome(child, part.name, own_needs(part)) }
    }
  }

  @tree.remove(source)
  @note_requirements()
}

fn Outline.merge(edit self, sources: [Text], confirmation: Confirmation) {
  topic = @new_topic(confirmation)
  before = copy self
  @catalog.merge(sources.map(source => source[..]), topic)
  @merged.add(topic.name)
  if @tree.is_leaf(sources[0]) and confirmation is :not_needed {
    @expect_confirmations_to_survive(before, sources, topic.name)
  }

  @insert_heir(topic, sources)
  for source in sources {
    for each in @tree.within(source) {
      kept = @pasts[each].needs.difference(@names_of([source]))
      @rejoined.add_all(kept.intersection(@names_of(sources)))
    }
  }

  for source in sources {
    for child in @tree.children(source) { @rehome(child, topic.name, own_needs(topic)) }
    @tree.remove(source)
  }

  @note_requirements()
}

// A merge costs nobody a confirmation, and restores none, even if they once refused a source. The
// exception is a confirmation of a merged topic that isn't just one of these sources.
fn Outline.expect_confirmations_to_survive(self, before: Outline, sources: [Text], into: Str) {
  now = day(@today + 9)
  for name in @may_confirm.keys().filter(name => sources.has(name) or not @merged.has(name)) {
    for source in sources {
      var history: List<Entry> = [said(:accept, "all", 0), said(:confirm, name, @today + 1)]
      for on, act in [Act.refuse, :accept, :confirm] {
        history.push(said(act, source, @today + 2 + on))
        expect @catalog.decide(history, into, "all", now).is_yes()
          == sources.all(each => before.catalog.decide(history, each, "all", now).is_yes())
      }
    }
  }
}

fn Outline.drop(edit self, name: Str) {
  dropped = @tree.within(name)
  if @tree.leaves().all(leaf => dropped.has(leaf)) { return }
  parent = @tree.parent(name)
  @today += 1
  @catalog.drop(name, day(@today))
  for each in dropped { @tree.remove(each) }
  @prune(parent)
  @note_requirements()
}

fn Outline.move(edit self, name: Str, under: Str) {
  parent = @tree.parent(name)
  if parent == under or @tree.within(name).has(under) { return }
  @today += 1
  before = copy self
  @catalog.move(name, under, day(@today))
  @rehome(name, under, copy @pasts[under].needs)
  @prune(parent)
  @note_requirements()

  if not before.tree.within(parent).has(under) { @expect_old_parent_to_confirm(before, parent) }
  @expect_strangers_not_to_confirm(before, name)
  @expect_same_defaults(before)
}

// Confirming a parent that's left covers all that it did, unless there's a further requirement.
fn Outline.expect_old_parent_to_confirm(self, before: Outline, parent: Str) {
  history = [said(:accept, "all", 0), said(:confirm, parent, @today)]
  for leaf in @tree.leaves().filter(leaf => @pasts[leaf].needs == before.pasts[leaf].needs) {
    if before.catalog.decide(history, leaf, "all", day(@today)).is_yes() {
      expect @catalog.decide(history, leaf, "all", day(@today)).is_yes()
    }
  }
}

// A confirmation that didn't reach a topic before a move doesn't cover it afterward.
fn Outline.expect_strangers_not_to_confirm(self, before: Outline, moved: Str) {
  for leaf in @strict_leaves().filter(leaf => @tree.path(leaf).has(moved)) {
    strangers = @may_confirm.keys().filter(
      other => before.catalog.decide([said(:refuse, other, @today)], leaf, "all", day(@today))
        is not :refused(_)
    )
    yes = said(:accept, "all", 0)
    confirmations = strangers.map(other => said(:confirm, other, @today))
    expect @catalog.decide(confirmations + [yes], leaf, "all", day(@today)) == :unconfirmed(yes)
  }
}

// A move leaves each topic its default, unless it has come to need confirmation.
fn Outline.expect_same_defaults(self, before: Outline) {
  for leaf in @tree.leaves().filter(leaf => @pasts[leaf].needs.is_empty()) {
    expect @catalog.decide([], leaf, "all", day(0))
      == before.catalog.decide([], leaf, "all", day(0))
  }
}

fn Outline.strict_leaves(self) -> List<Text> {
  @tree.leaves().filter(leaf => not @pasts[leaf].needs.is_empty())
}

fn Outline.note_requirements(edit self) {
  for name in @tree.within("all") {
    past = copy @pasts[name]
    above = past.needs.union(@may_confirm.get(@tree.parent(name)) else Set())
    for each in past.former_names + [name] {
      @may_confirm.get_or_insert(each, Set()).add_all(above)
    }

    var needs = Set<Text>()
    for branch in @tree.path(name) {
      needs.add_all(@pasts[branch].needs)
      names = @names_of([branch])
      for each in names { needs.add_all(past.stays.get(each) else Set()) }
      for each in names { @pasts[name].stays.get_or_insert(each, Set()).add_all(needs) }
    }
  }
}

fn Outline.expect_agreement(self) {
  now = day(@today + 1)
  expect @catalog.topic_overview([], "all", now).map(row => (row.name, row.depth))
    == @tree.within("all").map(name => (name, @tree.path(name).size - 1))
  yes = said(:accept, "all", 0)
  for leaf in @tree.leaves() {
    past = @pasts[leaf]
    if past.needs.is_empty() {
      expect @catalog.decide([yes], leaf, "all", now) == :accepted(yes)
      continue
    }

    own = said(:confirm, leaf, 0)
    expect @catalog.decide([], leaf, "all", now) == :off_by_default
    expect @catalog.decide([yes], leaf, "all", now) == :unconfirmed(yes)
    expect @catalog.decide([yes, own], leaf, "all", now) == :confirmed(yes, own)
    for name, met in @may_confirm {
      if met.has_all(past.needs) and (past.stays.get(name)?.has_all(past.needs) else false) {
        continue
      }

      daily = List.filled_by(@today + 2, on => said(:confirm, name, on))
      expect @catalog.decide(daily + [yes], leaf, "all", now) == :unconfirmed(yes)
    }
  }
}

// Wherever a topic has been, it's confirmed today by each branch above it that's within all those
// whose requirements it has, whatever they're called now.
fn Outline.expect_branches_to_confirm(self) {
  yes = said(:accept, "all", 0)
  for leaf in @strict_leaves() {
    past = @pasts[leaf]
    if past.needs.has_any(@rejoined) { continue }
    path = @tree.path(leaf)
    for depth, branch in path {
      if not @names_of(path[..=depth]).has_all(past.needs) { continue }
      confirmation = said(:confirm, branch, @today + 1)
      expect @catalog.decide([yes, confirmation], leaf, "all", day(@today + 1))
        == :confirmed(yes, confirmation)
    }
  }
}

// A confirmation of a topic, or of a merged one above it, is canceled by just the later refusals
// that reach that topic, whatever they name and whenever they were made.
fn Outline.expect_refusals_to_cancel(self) {
  now = day(@today + 2)
  for leaf in @strict_leaves() {
    names = @tree.path(leaf).filter(name => name == leaf or @merged.has(name))
    again = said(:accept, leaf, @today + 2)
    for on in 0..=@today + 1 {
      confirmed = names.map(name => said(:confirm, name, on - 1)) + [said(:accept, "all", -1)]
      for name in @may_confirm.keys() {
        no = said(:refuse, name, on)
        answer = @catalog.decide(confirmed + [no, again], leaf, "all", now)
        if @catalog.decide([no], leaf, "all", now) is :refused(_) {
          expect answer == :unconfirmed(again)
        } else {
          expect answer is :confirmed(_, _)
        }
      }
    }
  }
}

data Change { kind: Kind, subject: u8, is_strict: Bool }
type Rounds = List<Round<Change>> where it.size <= 10

fn Outline.after(rounds: [Round<Change>]) -> Outline {
  var outline = Outline {}
  for confirmation in [Confirmation.once, :not_needed, :not_needed, :not_needed] {
    branch = outline.add("all", confirmation)
    for _ in 0..2 { _ = outline.add(branch) }
  }

  for round in rounds {
    confirmation: Confirmation = if round.change.is_strict { :once } else { :not_needed }
    outline.change(round.change.kind, outline.tree.pick_topic(round.change.subject), confirmation)
    outline.move(
      outline.tree.pick_topic(round.move.topic),
      outline.tree.pick_branch(round.move.under),
    )
  }

  outline
}

test "any reorganization gives the outline's tree and requirements" (rounds: Rounds) {
  Outline.after(rounds).expect_agreement()
}

test "a refusal by any name cancels a topic's confirmation, after any reorganization" (
  rounds: Rounds,
) {
  Outline.after(rounds).expect_refusals_to_cancel()
}

test "a topic is confirmed with its branch, however it came to be there" (
  rounds: Rounds,
  last: u8,
) {
  var outline = Outline.after(rounds)
  outline.expect_branches_to_confirm()

  // Random moves seldom bring a topic back, so one is taken out and put back.
  topic = outline.tree.pick_topic(last)
  parent = outline.tree.parent(topic)
  _ = outline.add(parent)
  for under in ["all", parent] { outline.move(topic, under) }
  outline.expect_branches_to_confirm()
  outline.expect_agreement()
}

// Random moves seldom bring a topic a requirement from a branch that it has left, so these do.
test "a confirmation only meets what was above its branch while the topic was in it" (
  rounds: Rounds,
  picked: u8,
  depth: u8,
  kind: Kind,
  is_same_day: Bool,
) {
  var outline = Outline.after(rounds)
  topic = pick(outline.tree.leaves(), picked)
  outline.add_branch(topic, :not_needed)
  parent = outline.tree.parent(topic)
  sibling = outline.add(parent)
  _ = outline.add(sibling)
  branches = outline.tree.path(parent)[1..].list()
  outline.move(topic, "all")
  outline.change(if kind is :drop { :add_branch } else { kind }, pick(branches, depth), :once)
  if is_same_day { outline.today -= 1 }
  outline.move(sibling, "all")
  outline.move(topic, sibling)
  outline.expect_agreement()
}
