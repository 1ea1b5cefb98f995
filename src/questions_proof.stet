// Extends the promises and reasons from one lineage to all the leaves of a topic and a channel.

part of catalog

// Whether a question is about a current topic and channel, and the history has no unknown name.
spec fn Catalog.knows_names(self, history: [Entry], topic: Str, channel: Str) -> Bool {
  opaque
  @topics.has(topic)
    and not @retired.has(topic)
    and @channels.has(channel)
    and every entry in history {
      (@topics.has(entry.topic) or @retired.has(entry.topic)) and @channels.has(entry.channel)
    }
}

spec fn Catalog.has_state(
  self,
  state: State,
  history: [Entry],
  topic: Str,
  channel: Str,
  now: Moment,
) -> Bool {
  (state is :on) == @all_get(true, history, topic, channel, now)
    and (state is :off) == @all_get(false, history, topic, channel, now)
}

// Whether every pair of leaves beneath a topic and a channel gets a yes, or else every pair a no.
spec fn Catalog.all_get(
  self,
  is_yes: Bool,
  history: [Entry],
  topic: Str,
  channel: Str,
  now: Moment,
) -> Bool {
  opaque
  every leaf: Text {
    every way: Text {
      if @topics.is_leaf_of(leaf, topic) and @channels.is_leaf_of(way, channel) {
        @gets_yes(history, leaf, way, now) == is_yes
      }
    }
  }
}

// Returns a question about a pair of leaves, as it's put to one of the topic's lineages.
spec fn Catalog.leaf_question(
  self,
  lineage: Lineage,
  topic: Str,
  channel: Str,
  now: Moment,
) -> Question {
  require @channels.has(channel)

  Question {
    lineage,
    channel_path: @channels.path(channel),
    now,
    merged_from: @merged_from,
    kin: @kin(topic),
  }
}

spec fn Catalog.kin(self, topic: Str) -> Kin {
  opaque
  Kin { topic, lineages: @lineages.get(topic) else [], confirmed_as_one: @confirmed_as_one }
}

spec fn Catalog.gets_yes(self, history: [Entry], topic: Str, channel: Str, now: Moment) -> Bool {
  opaque
  @lineages.has(topic) and @channels.has(channel) and every lineage in @lineages[topic] {
    reasons.is_yes(@leaf_question(lineage, topic, channel, now), history)
  }
}

// Whether a decision's reason is true of some pair of leaves beneath a topic and a channel.
spec fn Catalog.explains(
  self,
  answer: Decision,
  history: [Entry],
  topic: Str,
  channel: Str,
  now: Moment,
) -> Bool {
  any leaf: Text {
    @topics.is_leaf_of(leaf, topic) and any way: Text {
      @channels.is_leaf_of(way, channel) and @leaf_explains(answer, history, leaf, way, now)
    }
  }
}

spec fn Catalog.leaf_explains(
  self,
  answer: Decision,
  history: [Entry],
  topic: Str,
  channel: Str,
  now: Moment,
) -> Bool {
  opaque
  @lineages.has(topic) and @channels.has(channel) and any lineage in @lineages[topic] {
    reasons.explains(answer, @leaf_question(lineage, topic, channel, now), history)
  }
}

// Whether a decision outlasts each pause that's in force beneath a topic and a channel.
spec fn Catalog.outlasts_pauses(
  self,
  answer: Decision,
  history: [Entry],
  topic: Str,
  channel: Str,
  now: Moment,
) -> Bool {
  @topics.has(topic) and @channels.has(channel) and every leaf in @topics.leaves(topic) {
    every way in @channels.leaves(channel) {
      every pause in history {
        if @is_paused_by(pause, history, leaf, way, now) { reasons.outlasts(answer, pause) }
      }
    }
  }
}

spec fn Catalog.is_paused_by(
  self,
  pause: Entry,
  history: [Entry],
  topic: Str,
  channel: Str,
  now: Moment,
) -> Bool {
  opaque
  @lineages.has(topic) and @channels.has(channel) and any lineage in @lineages[topic] {
    reasons.is_pausing(@leaf_question(lineage, topic, channel, now), history, pause)
  }
}

// Whether the rules allow a yes for every pair of leaves beneath a topic and a channel.
spec fn Catalog.allows_yes(self, history: [Entry], topic: Str, channel: Str, now: Moment) -> Bool {
  @topics.has(topic) and @channels.has(channel) and every leaf: Text {
    every way: Text {
      if @topics.is_leaf_of(leaf, topic) and @channels.is_leaf_of(way, channel) {
        @leaf_allows_yes(history, leaf, way, now)
      }
    }
  }
}

spec fn Catalog.leaf_allows_yes(
  self,
  history: [Entry],
  topic: Str,
  channel: Str,
  now: Moment,
) -> Bool {
  opaque
  @lineages.has(topic) and @channels.has(channel) and every lineage in @lineages[topic] {
    @leaf_question(lineage, topic, channel, now).allows_yes(history)
  }
}

// Whether the rules call for a yes for every pair of leaves beneath a topic and a channel.
spec fn Catalog.demands_yes(self, history: [Entry], topic: Str, channel: Str, now: Moment) -> Bool {
  @topics.has(topic) and @channels.has(channel) and every leaf: Text {
    every way: Text {
      if @topics.is_leaf_of(leaf, topic) and @channels.is_leaf_of(way, channel) {
        @leaf_demands_yes(history, leaf, way, now)
      }
    }
  }
}

spec fn Catalog.leaf_demands_yes(
  self,
  history: [Entry],
  topic: Str,
  channel: Str,
  now: Moment,
) -> Bool {
  opaque
  @lineages.has(topic) and @channels.has(channel) and every lineage in @lineages[topic] {
    @leaf_question(lineage, topic, channel, now).demands_yes(history)
  }
}

// The exact answer keeps the promises, so the code beneath `decide` only has to give that answer.
proof fn Catalog.keeps_promises(self, history: [Entry], topic: Str, channel: Str, now: Moment) {
  require @topics.has(topic) and @channels.has(channel)

  spec is_yes = @all_get(true, history, topic, channel, now)
  claim if is_yes { @allows_yes(history, topic, channel, now) }
  claim if @demands_yes(history, topic, channel, now) { is_yes }

  prove every question: Question {
    (if reasons.is_yes(question, history) { question.allows_yes(history) })
      and if question.demands_yes(history) { reasons.is_yes(question, history) }
  } by {
    reasons.keeps_promises(question, history)
  }
}

// Whether a refusal stands against some pair of leaves beneath a topic and a channel.
spec fn Catalog.has_refusal(self, history: [Entry], topic: Str, channel: Str, now: Moment) -> Bool {
  @topics.has(topic) and @channels.has(channel) and any leaf in @topics.leaves(topic) {
    any way in @channels.leaves(channel) { @is_refused_on(history, leaf, way, now) }
  }
}

spec fn Catalog.is_refused_on(
  self,
  history: [Entry],
  topic: Str,
  channel: Str,
  now: Moment,
) -> Bool {
  opaque
  @channels.has(channel)
    and @is_refused(topic, Person { history, channel_path: @channels.path(channel), now })
}

// Whether the entry that a decision cites, if any, is the person's own and had been made by then.
spec fn cites_truly(decision: Decision, history: [Entry], now: Moment) -> Bool {
  opaque
  if decision.cited() is some(entry) { history.has(entry) and entry.at <= now } else { true }
}

// Whether some decisions are the answers for each pair of some leaves.
spec fn Catalog.are_answers(
  self,
  answers: [Decision],
  history: [Entry],
  topics: [Text],
  channels: [Text],
  now: Moment,
) -> Bool {
  opaque
  (every each in answers {
    any leaf in topics {
      any way in channels { @is_answer(each, history, leaf, way, now) }
    }
  })
    and every leaf in topics {
      every way in channels {
        any each in answers { @is_answer(each, history, leaf, way, now) }
      }
    }
}

// Whether a decision is the right one for a pair of leaves: its yes or no is exact, it's a refusal
// just when one stands, its reason and the entry that it cites are true, and it outlasts each
// pause.
spec fn Catalog.is_answer(
  self,
  answer: Decision,
  history: [Entry],
  topic: Str,
  channel: Str,
  now: Moment,
) -> Bool {
  opaque
  answer.is_yes() == @gets_yes(history, topic, channel, now)
    and (answer is :refused(_)) == @is_refused_on(history, topic, channel, now)
    and @leaf_explains(answer, history, topic, channel, now)
    and cites_truly(answer, history, now)
    and every pause in history {
      if @is_paused_by(pause, history, topic, channel, now) { reasons.outlasts(answer, pause) }
    }
}

proof fn Catalog.answers_add_up(
  self,
  answers: [Decision],
  history: [Entry],
  topic: Str,
  channel: Str,
  now: Moment,
) {
  require @topics.has(topic) and @channels.has(channel)
  require @topics.leaves(topic) returns _ and @channels.leaves(channel) returns _
  require @are_answers(answers, history, @topics.leaves(topic), @channels.leaves(channel), now)

  spec is_yes = answers.all(each => each.is_yes())
  claim not answers.is_empty()
  claim is_yes == @all_get(true, history, topic, channel, now)
  claim answers.any(each => each.is_yes()) != @all_get(false, history, topic, channel, now)
  claim answers.any(each => each is :refused(_)) == @has_refusal(history, topic, channel, now)
  claim every leaf in @topics.leaves(topic) {
    every way in @channels.leaves(channel) {
      every pause in history {
        if @is_paused_by(pause, history, leaf, way, now) {
          any each in answers { reasons.outlasts(each, pause) }
        }
      }
    }
  }

  claim every each in answers { cites_truly(each, history, now) }
  claim every each in answers { @explains(each, history, topic, channel, now) }
}

proof fn Catalog.topics_add_up(self, leaves: [Leaf], history: [Entry], channel: Str, now: Moment) {
  require leaves.map(leaf => leaf.name) == @topics.leaves(root)
  require every leaf in leaves { @has_state(leaf.state, history, leaf.name, channel, now) }

  claim every row: Row {
    if overview.sums_up(row.state, row.name, @topics, leaves) {
      @has_state(row.state, history, row.name, channel, now)
    }
  } by {
    prove overview.are_all(:on, row.name, @topics, leaves)
      == @all_get(true, history, row.name, channel, now)
    prove overview.are_all(:off, row.name, @topics, leaves)
      == @all_get(false, history, row.name, channel, now)
  }

  @topics.leaves_are_their_own()
  prove every name: Text {
    if @topics.is_leaf_of(name, root) {
      any leaf in leaves { leaf.name == name }
    }
  }
}

proof fn Catalog.channels_add_up(self, leaves: [Leaf], history: [Entry], topic: Str, now: Moment) {
  require leaves.map(leaf => leaf.name) == @channels.leaves(root)
  require every leaf in leaves { @has_state(leaf.state, history, topic, leaf.name, now) }

  claim every row: Row {
    if overview.sums_up(row.state, row.name, @channels, leaves) {
      @has_state(row.state, history, topic, row.name, now)
    }
  } by {
    prove overview.are_all(:on, row.name, @channels, leaves)
      == @all_get(true, history, topic, row.name, now)
    prove overview.are_all(:off, row.name, @channels, leaves)
      == @all_get(false, history, topic, row.name, now)
  }

  @channels.leaves_are_their_own()
  prove every name: Text {
    if @channels.is_leaf_of(name, root) {
      any leaf in leaves { leaf.name == name }
    }
  }
}
