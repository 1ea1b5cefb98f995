// Which default a topic has once it has been moved, and the branches above it have changed.

import consent { Catalog, Topic }
import ./lifetimes { pick }
import ./samples { clinic, day }

fn on_by_email(name: Str) -> Topic { Topic { name, on_by_default: ["email"] } }

fn is_on(catalog: Catalog, topic: Str, channel: Str = "email") -> Bool {
  answer = catalog.decide([], topic, channel, day(7))
  expect answer is :on_by_default | :off_by_default
  answer.is_yes()
}

fn with_offers_in_account() -> Catalog {
  var catalog = clinic()
  catalog.move("offers", under: "account", at: day(3))
  catalog
}

test "renaming a branch doesn't turn on what was moved into it, and renaming that topic can" {
  var catalog = with_offers_in_account()
  catalog.merge(["account"], on_by_email("service"))
  catalog.add_topic(Topic { name: "alerts" }, under: "service")
  expect not is_on(catalog, "offers")
  expect is_on(catalog, "tips") and is_on(catalog, "alerts")
  catalog.merge(["offers"], on_by_email("coupons"))
  expect is_on(catalog, "coupons")
}

test "splitting a branch doesn't turn on what was moved into it" {
  var catalog = with_offers_in_account()
  parts = ["billing", "help"].map(name => Topic { name, on_by_default: ["all"] })
  homes = Map<Text, Text>.of_pairs([("receipts", "billing"), ("tips", "help"), ("offers", "help")])
  catalog.split("account", parts, homes)
  channel = each("email", "sms")
  expect not is_on(catalog, "offers", channel) and is_on(catalog, "tips", channel)
}

test "a branch that a topic has been in all along can give it a new default" {
  var catalog = clinic()
  catalog.add_branch(on_by_email("deals"), above: "offers")
  catalog.move("news", under: "deals", at: day(3))
  catalog.merge(["deals"], on_by_email("bargains"))
  expect is_on(catalog, "offers") and not is_on(catalog, "news")
  catalog.merge(["marketing"], on_by_email("promotions"))
  expect is_on(catalog, "news")
}

test "a branch that's added above a moved topic or its new branch gives it no default" {
  var catalog = clinic()
  under = each("account", "all")
  catalog.move("offers", under, at: day(3))
  catalog.add_branch(on_by_email("extras"), above: each("offers", "account"))
  expect not is_on(catalog, "offers")
  catalog.merge(["extras"], on_by_email("more"))
  expect not is_on(catalog, "offers")
}

test "a replacement that requires confirmation still turns off what was moved into it" {
  var catalog = clinic()
  catalog.move("tips", under: "marketing", at: day(3))
  catalog.merge(["marketing"], Topic { name: "partners", confirmation: :once })
  expect not is_on(catalog, "tips")
}

// The rest is a plain model of the rule, which is compared with random reorganizations.

// The past of one source of a topic. `names` are those whose defaults count for it, broadest first.
// `unmoved` are those that no move has separated from the branch above them.
data Past { names: List<Text>, all_along: Set<Text>, unmoved: Set<Text> }

fn Past.insert(edit self, name: Str, after: Str, is_unmoved: Bool = true) {
  @names.insert((@names.find(after) else panic("it has been there all along")) + 1, name)
  @all_along.add(name)
  if is_unmoved { @unmoved.add(name) }
}

type Model {
  catalog: Catalog = Catalog.new(),
  pasts: Map<Text, List<Past>>,
  written: Map<Text, Bool> = Map(),
  names_used: Int = 0,
}

fn Model.new() -> Model {
  past = Past { names: ["all"], all_along: Set.of(["all"]), unmoved: Set() }
  var model = Model { pasts: Map.of_pairs([("all", [past])]) }
  for is_on in [none, some(true), none] {
    branch = model.add("all", is_on)
    for _ in 0..2 { _ = model.add(model.add(branch, none), none) }
  }

  model
}

// Returns each topic's path from the root.
fn Model.paths(self) -> Map<Text, List<Text>> {
  var paths = Map<Text, List<Text>>(), path = List<Text>()
  for row in @catalog.topic_overview([], "all", day(0)) {
    path.truncate(row.depth)
    path.push(row.name)
    paths[row.name] = path
  }

  paths
}

fn Model.within(self, top: Str) -> List<Text> { @paths().filter((_, path) => path.has(top)).keys() }

fn Model.is_leaf(self, name: Str) -> Bool { @within(name).size == 1 }

fn Model.parent(self, name: Str) -> Text { @paths()[name].last_items(2)[0] }

fn Model.children(self, parent: Str) -> List<Text> {
  @within(parent).filter(name => name != parent and @parent(name) == parent)
}

fn Model.new_topic(edit self, is_on: Bool?) -> Topic {
  @names_used += 1
  name = "topic {@names_used}"
  written = is_on else return Topic { name }
  @written[name] = written
  Topic { name, on_by_default: if written { ["all"] } else { [] } }
}

fn Model.inherit(edit self, heir: Str, source: Str, is_subtopic: Bool) {
  for past in copy @pasts[source] {
    var own = past
    own.insert(heir, source, is_subtopic or past.unmoved.has(source))
    @pasts.get_or_insert(heir, []).push(own)
  }
}

fn Model.add(edit self, under: Str, is_on: Bool?) -> Text {
  topic = @new_topic(is_on)
  @catalog.add_topic(topic, under)
  @inherit(topic.name, under, is_subtopic: true)
  topic.name
}

fn Model.add_branch(edit self, above: Str, is_on: Bool?) {
  branch = @new_topic(is_on)
  parent = @parent(above)
  @catalog.add_branch(branch, above)
  @inherit(branch.name, parent, is_subtopic: true)
  for name in @within(above) {
    for edit past in @pasts[name] {
      if past.unmoved.has(above) { past.insert(branch.name, parent) }
    }
  }
}

fn Model.hand_over(edit self, source: Str, heir: Str, subtopics: [Text]) {
  @inherit(heir, source, is_subtopic: false)
  for name in subtopics.flat_map(subtopic => @within(subtopic)) {
    for edit past in @pasts[name] {
      if past.all_along.has(source) { past.insert(heir, source, past.unmoved.has(source)) }
    }
  }
}

fn Model.split(edit self, source: Str, is_on: Bool?) {
  children = @children(source)
  var parts: List<Topic> = [@new_topic(is_on)], homes = Map<Text, Text>()
  if children.size != 1 { parts.push(@new_topic(none)) }
  for at, child in children { homes[child] = parts[at % 2].name }
  for part in parts {
    @hand_over(source, part.name, children.filter(child => homes[child] == part.name))
  }

  @catalog.split(source, parts, homes)
}

fn Model.merge(edit self, sources: [Text], is_on: Bool?) {
  into = @new_topic(is_on)
  for source in sources { @hand_over(source, into.name, @children(source)) }
  @catalog.merge(sources.map(source => source[..]), into)
}

fn Model.move(edit self, topic: Str, under: Str) {
  if @within(topic).has(under) or @parent(topic) == under { return }
  paths = @paths()
  left = Set.of(paths[@parent(topic)]).difference(Set.of(paths[under]))
  for name in @within(topic) {
    for edit past in @pasts[name] {
      past.all_along.remove_all(left)
      past.unmoved.remove_all(left)
      past.unmoved.swap_remove(topic)
    }
  }

  @catalog.move(topic, under, day(@names_used))
}

fn Model.expect_agreement(self) {
  for leaf in @within("all").filter(name => @is_leaf(name)) {
    expect is_on(@catalog, leaf, "all")
      == @pasts[leaf].all(past => past.names.filter_map(name => @written.get(name)).last() == true)
  }
}

// A number picks one of the topics that there are at the time.
type Change = add | add_branch | split | rename | merge
data Round { moved: u8, under: u8, change: Change, subject: u8, is_on: Bool? }
type Rounds = List<Round> where it.size <= 8

test "any reorganization gives each topic the model's default" (rounds: Rounds) {
  var model = Model.new()
  for round in rounds {
    topics = model.within("all")
    branches = topics.filter(name => not model.is_leaf(name))
    model.move(pick(topics[1..], round.moved), pick(branches, round.under))
    name = pick(model.within("all")[1..], round.subject)
    match round.change {
      :add => _ = model.add(name, round.is_on)
      :add_branch => model.add_branch(name, round.is_on)
      :split => model.split(name, round.is_on)
      :rename => model.merge([name], round.is_on)
      :merge => {
        siblings = model.children(model.parent(name))
        alike = siblings.filter(each => each != name and model.is_leaf(each) == model.is_leaf(name))
        model.merge(alike.first_items(1) + [name], round.is_on)
      }
    }

    model.expect_agreement()
  }
}
