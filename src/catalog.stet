// The topics and channels that people choose among. A call that fails changes nothing.

part questions
part questions_proof
part settings
part settings_proof
part reorganizing
part moving
part dropping
part emptying
part ancestry
part guarantees

import ./cutoffs { Cutoffs }
import ./decision { Decision }
import ./fate { Fate }
import ./form { Form, Save }
import ./history { Entry }
import ./lineage {
  Ancestor, Emptying, Lineage, Link, Past, Returns, Route, are_alike_to_themselves, are_alike_until,
  emptying_keeps_answers, is_by, requirements_in, return_to,
}
import ./overview { Leaf, Row, State }
import ./predecessors { Predecessors }
import ./problem { Problem }
import ./promises { Kin, Person, Question }
import ./reasons
import ./rules
import ./screen { Checkbox, Scope, Screen, is_ticked, outline }
import ./topic { Topic }
import ./tree { Tree, is_distinct, root }

// The two trees, and all that the catalog remembers of how its topics have changed.
pub type Catalog {
  topics: Tree,
  channels: Tree,

  // How entries reach each topic that's in the tree. lineage.stet explains it.
  lineages: Map<Text, List<Lineage>>,

  // What became of each topic that has left the tree. Entries may still name it, so its name is
  // never reused.
  retired: Map<Text, Fate> = Map(),

  // The names that each topic in the tree has had, through splits and merges. Such a name is
  // emptied along with the last topic that has had it, though its fate stays :replaced.
  former_names: Predecessors = Predecessors {},

  // What each topic, retired or not, was made from by merges alone. It's no narrower than those. A
  // part of a split is narrower than its source, so it starts with none.
  merged_from: Predecessors = Predecessors {},

  // The names whose confirmation stands or falls for all of a topic's sources together. They're the
  // merged topics, those that have replaced them and those that were added beneath them.
  confirmed_as_one: Set<Text> = Set(),

  // The dates of the last move or drop, and of the last drop.
  last_change: Moment? = none,
  last_drop: Moment? = none,
}
  // The lineages always agree with the tree.
  claim every pub method {
    if (old self).is_sound() { @is_sound() }
  }
  // A topic never loses a requirement of confirmation, or the record of a branch that it was in.
  claim every pub method {
    if (old self).is_sound() { @keeps_ancestors(old self) }
  }
  // The name of an emptied branch goes on working as it did.
  claim every pub method {
    if (old self).is_sound() { @keeps_records(old self) }
  }
  // What became of a topic never changes, so what's dropped stays dropped, with the same date.
  claim every pub method {
    if (old self).is_sound() { @keeps_fates(old self) }
  }
  // Only retired names are sources, and a merged topic never loses one.
  claim every pub method {
    if (old self).is_sound() and (old self).has_retired_sources() {
      @has_retired_sources() and @keeps_sources(old self)
    }
  }

// Returns a catalog with one topic and one channel, both named "all", and off by default.
pub fn Catalog.new() -> Catalog {
  claim result.is_sound() by { result.topics.is_ordered() }
  claim result.has_retired_sources()

  lineage = Lineage { links: [Link { topic: Topic { name: root } }] }
  Catalog { topics: Tree.new(), channels: Tree.new(), lineages: Map.of_pairs([(root, [lineage])]) }
}

// Adds a channel. The choices and defaults for the channels above it apply to it.
pub fn Catalog.add_channel(edit self, name: Str, under: Str = root) fails Problem {
  @check_channel(under)
  if @channels.has(name) { fail :name_taken(name) }
  @channels.add(name, under)
}

// Adds a topic. The choices that were made about the topics above it apply to it.
pub fn Catalog.add_topic(edit self, topic: Topic, under: Str = root) fails Problem {
  claim every person: Person {
    if succeeds and not person.has_named(topic.name) {
      @is_refused(topic.name, person) == (old self).is_refused(under, person)
    }
  }

  claim if succeeds and (old self).is_sound() {
    @inherits(topic.name, old self, under) and @has_own_requirement(topic)
  }

  @check_topic(under)
  @check_new(topic)
  @topics.add(topic.name, under)
  proof new_leaf_fits(old self, self, topic.name, under)
  proof { (old @topics).is_ordered() }
  inherited = @lineages[under].map(lineage => lineage.with_subtopic(topic))
  prove if @is_sound() { @frame(root).fits_all(inherited, topic.name) } by {
    heir_fits(@frame(root), @lineages[under], inherited, under, topic.name)
  }

  @lineages[topic.name] = inherited
  if @is_within_confirmed_as_one(under) { @confirmed_as_one.add(topic.name) }
}

fn Catalog.is_within_confirmed_as_one(self, topic: Str) -> Bool {
  @topics.path(topic).any(name => @confirmed_as_one.has(name))
}

fn Catalog.check_topic(self, name: Str) fails Problem {
  match @retired.get(name) {
    some(:replaced) => fail :retired_topic(name)
    some(:emptied(at)) => fail :emptied_topic(name, at)
    some(:dropped(at)) => fail :dropped_topic(name, at)
    none => if not @topics.has(name) { fail :unknown_topic(name) }
  }
}

fn Catalog.check_channel(self, name: Str) fails Problem {
  if not @channels.has(name) { fail :unknown_channel(name) }
}

fn Catalog.check_new(self, topic: Topic) fails Problem {
  claim if succeeds { not @topics.has(topic.name) and not @retired.has(topic.name) }

  if @topics.has(topic.name) or @retired.has(topic.name) { fail :name_taken(topic.name) }
  if topic.confirmation is :good_for(span) and span <= 0s { fail :expires_at_once(topic.name) }
  if topic.on_by_default is some(channels) {
    for channel in channels { @check_channel(channel) }
  }
}

spec fn Catalog.has_retired_sources(self) -> Bool {
  every heir: Text {
    every source: Text {
      if @merged_from.has(heir, source) { @retired.has(source) }
    }
  }
}

spec fn Catalog.keeps_sources(self, before: Catalog) -> Bool {
  every heir: Text {
    every source: Text {
      if before.merged_from.has(heir, source) { @merged_from.has(heir, source) }
    }
  }
}

// Returns a person whose entries are ranked by this catalog's merges.
spec fn Catalog.hears(self, person: Person) -> Person {
  Person { ..person, merged_from: @merged_from }
}

// Whether a refusal of the person's stands against a topic.
spec fn Catalog.is_refused(self, topic: Str, person: Person) -> Bool {
  @lineages.get(topic) is some(lineages)
    and any lineage in lineages { @hears(person).refuses(lineage) }
}

// Whether each topic that the person had refused in an earlier catalog is still refused, or
// retired.
spec fn Catalog.keeps_refusals(self, before: Catalog, person: Person) -> Bool {
  every topic: Text {
    if before.is_refused(topic, person) { @is_refused(topic, person) or @retired.has(topic) }
  }
}

spec fn Catalog.has_ancestor(self, topic: Str, ancestor: Ancestor) -> Bool {
  @lineages.get(topic) is some(lineages) and have_ancestor(lineages, ancestor)
}

spec fn have_ancestor(lineages: [Lineage], ancestor: Ancestor) -> Bool {
  opaque
  any lineage in lineages { lineage.has_ancestor(ancestor) }
}

proof fn ancestors_add_up(first: [Lineage], more: [Lineage]) {
  claim every ancestor: Ancestor {
    have_ancestor(first + more, ancestor)
      == (have_ancestor(first, ancestor) or have_ancestor(more, ancestor))
  }
}

spec fn Catalog.has_own_requirement(self, topic: Topic) -> Bool {
  @has_ancestor(topic.name, Ancestor { name: topic.name, confirmation: topic.confirmation })
}

// Whether a topic has each ancestor and requirement that a source had in an earlier catalog.
spec fn Catalog.inherits(self, heir: Str, before: Catalog, source: Str) -> Bool {
  every ancestor: Ancestor {
    if before.has_ancestor(source, ancestor) { @has_ancestor(heir, ancestor) }
  }
}

spec fn Catalog.has_all_ancestors(self, before: Catalog) -> Bool {
  every topic: Text { @inherits(topic, before, topic) }
}

spec fn Catalog.keeps_ancestors(self, before: Catalog) -> Bool {
  every topic: Text { @inherits(topic, before, topic) or @retired.has(topic) }
}

spec fn Catalog.keeps_fates(self, before: Catalog) -> Bool {
  every topic, fate in before.retired { @retired.get(topic) == fate }
}
