// What a catalog can say about a person's history.

part of catalog

// Says whether the person wants a topic on a channel at a given time, and why. Entries dated after
// that time don't count. For a branch of either tree, the answer is yes only if it's yes for
// everything beneath.
pub fn Catalog.decide(self, history: [Entry], topic: Str, channel: Str, now: Moment) -> Decision
    fails Problem {
  claim if succeeds and result.is_yes() { @allows_yes(history, topic, channel, now) }
  claim if succeeds and @demands_yes(history, topic, channel, now) { result.is_yes() }
  claim if succeeds {
    (result is :refused(_)) == @has_refusal(history, topic, channel, now)
  }

  claim if succeeds { cites_truly(result, history, now) }
  claim if succeeds {
    result.is_yes() == @all_get(true, history, topic, channel, now)
  }

  claim if succeeds { @explains(result, history, topic, channel, now) }
  claim if succeeds { @outlasts_pauses(result, history, topic, channel, now) }
  claim succeeds == @knows_names(history, topic, channel)

  @check_question(history, topic, channel)
  decisions = @decide_leaves(history, topic, channel, now)
  proof @answers_add_up(decisions, history, topic, channel, now)
  proof @keeps_promises(history, topic, channel, now)
  decision.combined(decisions)
}

// Says whether everything beneath a topic and a channel gets a yes, or nothing does, or some of it.
pub fn Catalog.state(self, history: [Entry], topic: Str, channel: Str, now: Moment) -> State
    fails Problem {
  claim if succeeds { @has_state(result, history, topic, channel, now) }
  claim succeeds == @knows_names(history, topic, channel)

  @check_question(history, topic, channel)
  @state_of(history, topic, channel, now)
}

// Returns the state of every topic on a channel, with each branch just before its contents.
pub fn Catalog.topic_overview(self, history: [Entry], channel: Str, now: Moment) -> List<Row>
    fails Problem {
  claim if succeeds {
    overview.lists(result, @topics)
      and every row in result { @has_state(row.state, history, row.name, channel, now) }
  }

  claim succeeds == @knows_names(history, root, channel)

  @check_question(history, root, channel)
  leaves =
    @topics.leaves(root).map(name => Leaf { name, state: @state_of(history, name, channel, now) })
  proof @topics_add_up(leaves, history, channel, now)
  overview.rows(@topics, leaves)
}

// Returns the state of every channel for a topic, with each branch just before its contents.
pub fn Catalog.channel_overview(self, history: [Entry], topic: Str, now: Moment) -> List<Row>
    fails Problem {
  claim if succeeds {
    overview.lists(result, @channels)
      and every row in result { @has_state(row.state, history, topic, row.name, now) }
  }

  claim succeeds == @knows_names(history, topic, root)

  @check_question(history, topic, root)
  leaves =
    @channels.leaves(root).map(name => Leaf { name, state: @state_of(history, topic, name, now) })
  proof @channels_add_up(leaves, history, topic, now)
  overview.rows(@channels, leaves)
}

// Fails unless the catalog knows an entry's topic and channel. Call it before you store an entry.
// Every question fails on a history that has such an entry, since it may be a misspelled refusal.
pub fn Catalog.check_entry(self, entry: Entry) fails Problem {
  if not @retired.has(entry.topic) { @check_topic(entry.topic) }
  @check_channel(entry.channel)
}

fn Catalog.check_question(self, history: [Entry], topic: Str, channel: Str) fails Problem {
  claim succeeds == @knows_names(history, topic, channel)

  @check_topic(topic)
  @check_channel(channel)
  for entry in history { @check_entry(entry) }
}

fn Catalog.state_of(self, history: [Entry], topic: Str, channel: Str, now: Moment) -> State {
  claim @has_state(result, history, topic, channel, now)

  decisions = @decide_leaves(history, topic, channel, now)
  proof @answers_add_up(decisions, history, topic, channel, now)
  overview.state_of(decisions)
}

// Returns a decision for each pair of leaves beneath a topic and a channel.
fn Catalog.decide_leaves(
  self,
  history: [Entry],
  topic: Str,
  channel: Str,
  now: Moment,
) -> List<Decision> {
  claim @are_answers(result, history, @topics.leaves(topic), @channels.leaves(channel), now)

  channels = @channels.leaves(channel)
  @topics.leaves(topic).flat_map(leaf => @decide_channels(history, leaf, channels, now))
}

fn Catalog.decide_channels(
  self,
  history: [Entry],
  topic: Str,
  channels: [Text],
  now: Moment,
) -> List<Decision> {
  claim every each in result {
    any way in channels { @is_answer(each, history, topic, way, now) }
  }

  claim every way in channels {
    any each in result { @is_answer(each, history, topic, way, now) }
  }

  channels.map(channel => @decide_leaf(history, topic, channel, now))
}

fn Catalog.decide_leaf(self, history: [Entry], topic: Str, channel: Str, now: Moment) -> Decision {
  claim @is_answer(result, history, topic, channel, now)

  path = @channels.path(channel)
  cutoffs = Cutoffs.new(topic, @lineages[topic], @confirmed_as_one, path, history, now)
  prove identical(cutoffs.kin(), @kin(topic))
  spec person = Person { history, channel_path: path, now, merged_from: @merged_from }
  decisions = @lineages[topic].filter_map(lineage => {
    answer = rules.decide(lineage, path, history, now, @merged_from, cutoffs)
    prove (answer is :refused(_)) == person.refuses(lineage)

    // That a lineage has no objection isn't the reason for a yes.
    if lineage.role is :objection and answer.is_yes() { none } else { answer }
  })

  prove decisions.any(each => each is :refused(_))
    == any lineage in @lineages[topic] { person.refuses(lineage) }
  prove every each in decisions { cites_truly(each, history, now) }
  prove every each in decisions { @leaf_explains(each, history, topic, channel, now) }
  prove decisions.all(each => each.is_yes()) == @gets_yes(history, topic, channel, now)
  prove every pause in history {
    if @is_paused_by(pause, history, topic, channel, now) {
      any each in decisions { reasons.outlasts(each, pause) }
    }
  }

  decision.combined(decisions)
}
