// What a catalog can say about a person's history.

part of catalog

// Says whether the person wants a topic on a channel at a given time, and why. Entries dated after
// that time don't count. For a branch of either tree, the answer is yes only if it's yes for
// everything beneath.
pub fn Catalog.decide(self, history: [Entry], topic: Str, channel: Str, now: Moment) -> Decision
    fails Problem {
  claim if succeeds and result.is_yes() { @allows_yes(history, topic, channel, now) }
  claim if succeeds and @demands_yes(history, topic, channel, now) { result.is_yes() }
  claim if succeeds {
    (result is :refused(_)) == @has_refusal(history, topic, channel, now)
  }

  claim if succeeds { cites_truly(result, history, now) }

  @check_question(history, topic, channel)
  decision.combined(@decide_leaves(history, topic, channel, now))
}

// Says whether everything beneath a topic and a channel gets a yes, or nothing does, or some of it.
pub fn Catalog.state(self, history: [Entry], topic: Str, channel: Str, now: Moment) -> State
    fails Problem {
  @check_question(history, topic, channel)
  overview.state_of(@decide_leaves(history, topic, channel, now))
}

// Returns the state of every topic on a channel, with each branch just before its contents.
pub fn Catalog.topic_overview(self, history: [Entry], channel: Str, now: Moment) -> List<Row>
    fails Problem {
  @check_question(history, root, channel)
  overview.rows(@topics, topic => overview.state_of(@decide_leaves(history, topic, channel, now)))
}

// Returns the state of every channel for a topic, with each branch just before its contents.
pub fn Catalog.channel_overview(self, history: [Entry], topic: Str, now: Moment) -> List<Row>
    fails Problem {
  @check_question(history, topic, root)
  overview.rows(
    @channels,
    channel => overview.state_of(@decide_leaves(history, topic, channel, now)),
  )
}

// Fails unless the catalog knows an entry's topic and channel. Call it before you store an entry.
// Every question fails on a history that has such an entry, since it may be a misspelled refusal.
pub fn Catalog.check_entry(self, entry: Entry) fails Problem {
  if not @retired.has(entry.topic) { @check_topic(entry.topic) }
  @check_channel(entry.channel)
}

fn Catalog.check_question(self, history: [Entry], topic: Str, channel: Str) fails Problem {
  @check_topic(topic)
  @check_channel(channel)
  for entry in history { @check_entry(entry) }
}

// Returns a decision for each pair of leaves beneath a topic and a channel.
fn Catalog.decide_leaves(
  self,
  history: [Entry],
  topic: Str,
  channel: Str,
  now: Moment,
) -> List<Decision> {
  claim if result.all(each => each.is_yes()) { @allows_yes(history, topic, channel, now) }
  claim if @demands_yes(history, topic, channel, now) { result.all(each => each.is_yes()) }
  claim result.any(each => each is :refused(_)) == @has_refusal(history, topic, channel, now)
  claim every each in result { cites_truly(each, history, now) }

  channels = @channels.leaves(channel)
  @topics.leaves(topic).flat_map(leaf => @decide_channels(history, leaf, channels, now))
}

fn Catalog.decide_channels(
  self,
  history: [Entry],
  topic: Str,
  channels: [Text],
  now: Moment,
) -> List<Decision> {
  claim result.any(each => each is :refused(_))
    == any way in channels { @is_refused_on(history, topic, way, now) }
  claim every each in result { cites_truly(each, history, now) }
  claim if result.all(each => each.is_yes()) {
    every way in channels { @leaf_allows_yes(history, topic, way, now) }
  }

  claim if channels.all(way => @leaf_demands_yes(history, topic, way, now)) {
    result.all(each => each.is_yes())
  }

  channels.map(channel => @decide_leaf(history, topic, channel, now))
}

fn Catalog.decide_leaf(self, history: [Entry], topic: Str, channel: Str, now: Moment) -> Decision {
  claim (result is :refused(_)) == @is_refused_on(history, topic, channel, now)
  claim if @leaf_demands_yes(history, topic, channel, now) { result.is_yes() }
  claim if result.is_yes() { @leaf_allows_yes(history, topic, channel, now) }
  claim cites_truly(result, history, now)

  path = @channels.path(channel)
  decision.combined(@lineages[topic].map(lineage => rules.decide(lineage, path, history, now)))
}

// Whether the rules allow a yes for every pair of leaves beneath a topic and a channel.
spec fn Catalog.allows_yes(self, history: [Entry], topic: Str, channel: Str, now: Moment) -> Bool {
  @topics.has(topic) and @channels.has(channel) and every leaf in @topics.leaves(topic) {
    every way in @channels.leaves(channel) { @leaf_allows_yes(history, leaf, way, now) }
  }
}

spec fn Catalog.leaf_allows_yes(
  self,
  history: [Entry],
  topic: Str,
  channel: Str,
  now: Moment,
) -> Bool {
  opaque
  @lineages.has(topic) and @channels.has(channel) and every lineage in @lineages[topic] {
    Question { lineage, channel_path: @channels.path(channel), now }.allows_yes(history)
  }
}

// Whether the rules call for a yes for every pair of leaves beneath a topic and a channel.
spec fn Catalog.demands_yes(self, history: [Entry], topic: Str, channel: Str, now: Moment) -> Bool {
  @topics.has(topic) and @channels.has(channel) and every leaf in @topics.leaves(topic) {
    every way in @channels.leaves(channel) { @leaf_demands_yes(history, leaf, way, now) }
  }
}

spec fn Catalog.leaf_demands_yes(
  self,
  history: [Entry],
  topic: Str,
  channel: Str,
  now: Moment,
) -> Bool {
  opaque
  @lineages.has(topic) and @channels.has(channel) and every lineage in @lineages[topic] {
    Question { lineage, channel_path: @channels.path(channel), now }.demands_yes(history)
  }
}

// Whether a refusal stands against some pair of leaves beneath a topic and a channel.
spec fn Catalog.has_refusal(self, history: [Entry], topic: Str, channel: Str, now: Moment) -> Bool {
  @topics.has(topic) and @channels.has(channel) and any leaf in @topics.leaves(topic) {
    any way in @channels.leaves(channel) { @is_refused_on(history, leaf, way, now) }
  }
}

spec fn Catalog.is_refused_on(
  self,
  history: [Entry],
  topic: Str,
  channel: Str,
  now: Moment,
) -> Bool {
  opaque
  @channels.has(channel)
    and @is_refused(topic, Person { history, channel_path: @channels.path(channel), now })
}

// Whether the entry that a decision cites, if any, is the person's own and had been made by then.
spec fn cites_truly(decision: Decision, history: [Entry], now: Moment) -> Bool {
  opaque
  if decision.cited() is some(entry) { history.has(entry) and entry.at <= now } else { true }
}
