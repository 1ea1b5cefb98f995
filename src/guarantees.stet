// The rules in NOTES.md, as claims about `decide` and the two trees. They say nothing of how
// lineages work. Every catalog is sound, as the claims on Catalog and Catalog.new show.

part of catalog

// A question about one leaf of each tree.
pub data Inquiry { history: List<Entry>, topic: Text, channel: Text, now: Moment }

// Rules 1 and 2. A refusal turns off all beneath it, whenever that was put there. No earlier
// acceptance changes that, and nor does a later one of something broader, or of something else.
pub proof fn refusals_hold(catalog: Catalog, asked: Inquiry, refusal: Entry) {
  require catalog.has_leaves(asked) and asked.includes(refusal) and refusal.act is :refuse
  require catalog.covers(refusal, asked.topic, asked.channel)
  require every entry in asked.history {
    if entry.act is :accept and refusal.at <= entry.at <= asked.now {
      catalog.is_current(entry)
        and not (catalog.covers(refusal, entry.topic, entry.channel)
          and catalog.covers(entry, asked.topic, asked.channel))
    }
  }

  claim if catalog.decide(asked.history, asked.topic, asked.channel, asked.now) returns answer {
    answer is :refused(_)
  }

  if catalog.lineages.get(asked.topic) is some(lineages) {
    prove catalog.frame(root).fits_all(lineages, asked.topic)
    prove every lineage in lineages {
      if lineage.was_always_in(refusal.topic) {
        catalog.question(asked, lineage).stands(asked.history, refusal)
      }
    } by {
      follows_the_tree(catalog, lineage, asked.topic, refusal)
    }

    prove catalog.is_refused_on(asked.history, asked.topic, asked.channel, asked.now)
  }
}

// Rule 3. A topic that has or inherits a requirement gets no yes without an acceptance, and a
// confirmation within the time limit.
pub proof fn requirements_hold(catalog: Catalog, asked: Inquiry, strict: Ancestor) {
  require catalog.has_leaves(asked) and catalog.has_ancestor(asked.topic, strict)
  require strict.confirmation is not :not_needed

  claim if catalog.decide(asked.history, asked.topic, asked.channel, asked.now) returns answer {
    if answer.is_yes() {
      (any entry in asked.history { entry.act is :accept and catalog.bears_on(entry, asked) })
        and any entry in asked.history {
          entry.act is :confirm
            and catalog.bears_on(entry, asked)
            and if strict.confirmation is :good_for(span) { asked.now - entry.at < span }
        }
    }
  }

  lineage = catalog.lineages[asked.topic].first_where(each => each.has_ancestor(strict)) else return
  prove if catalog.all_get(true, asked.history, asked.topic, asked.channel, asked.now) {
    reasons.is_yes(catalog.question(asked, lineage), asked.history)
  }

  depth =
    lineage.links.find_where(link => link.topic.confirmation == strict.confirmation) else return
  prove if reasons.is_yes(catalog.question(asked, lineage), asked.history) {
    reasons.is_accepted(catalog.question(asked, lineage), asked.history)
      and reasons.is_met(catalog.question(asked, lineage), asked.history, depth)
  }
}

// Rule 5. A pause silences all beneath it, whenever that was put there, until it ends or is
// resumed.
pub proof fn pauses_hold(catalog: Catalog, asked: Inquiry, pause: Entry) {
  require catalog.has_leaves(asked) and asked.includes(pause)
  require pause.act is :pause(until) and asked.now < until
  require catalog.covers(pause, asked.topic, asked.channel)
  require every entry in asked.history {
    if entry.act is :resume and pause.at < entry.at <= asked.now {
      catalog.is_current(entry) and not catalog.covers(entry, asked.topic, asked.channel)
    }
  }

  claim if catalog.decide(asked.history, asked.topic, asked.channel, asked.now) returns answer {
    not answer.is_yes()
  }

  if catalog.lineages.get(asked.topic) is some(lineages) {
    prove catalog.frame(root).fits_all(lineages, asked.topic)
    prove every lineage in lineages {
      if lineage.was_always_in(pause.topic) {
        not catalog.question(asked, lineage).honors_pauses(asked.history)
      }
    } by {
      follows_the_tree(catalog, lineage, asked.topic, pause)
    }
  }

  prove not catalog.gets_yes(asked.history, asked.topic, asked.channel, asked.now)
}

// A current entry reaches every lineage of just the topics beneath it, and only outranks an entry
// about something that's really above it.
proof fn follows_the_tree(catalog: Catalog, lineage: Lineage, topic: Str, other: Entry) {
  require catalog.is_sound() and catalog.lineages.get(topic) is some(all) and all.has(lineage)

  claim every entry: Entry {
    if catalog.is_current(entry) {
      (lineage.depth(entry) is not none) == catalog.topics.is_within(topic, entry.topic)
    }
  }

  claim if lineage.was_always_in(other.topic) and catalog.topics.is_within(topic, other.topic) {
    lineage.depth(other) is some(depth) and every entry: Entry {
      if catalog.is_current(entry) and (lineage.depth(entry) else 0) > depth {
        catalog.topics.is_within(entry.topic, other.topic)
      }
    }
  }

  frame = catalog.frame(root)
  prove frame.fits(lineage, topic) and frame.has_distinct_names() and catalog.topics.has(topic)
  catalog.topics.is_ordered()
  catalog.topics.is_linear(topic)
  lineage.is_reached_by_open_links(frame.past, other)
}

spec fn Catalog.has_leaves(self, asked: Inquiry) -> Bool {
  @is_sound()
    and @topics.is_leaf_of(asked.topic, asked.topic)
    and @channels.has(asked.channel)
    and @channels.is_leaf_of(asked.channel, asked.channel)
}

spec fn Inquiry.includes(self, entry: Entry) -> Bool { @history.has(entry) and entry.at <= @now }

// Whether an entry names a topic and a channel, or something above them.
spec fn Catalog.covers(self, entry: Entry, topic: Str, channel: Str) -> Bool {
  @topics.is_within(topic, entry.topic) and @channels.is_within(channel, entry.channel)
}

// Whether an entry has been made, and reaches what's asked about by one of its names.
spec fn Catalog.bears_on(self, entry: Entry, asked: Inquiry) -> Bool {
  @channels.has(asked.channel)
    and @lineages.get(asked.topic) is some(lineages)
    and any lineage in lineages { @question(asked, lineage).is_about(entry) }
}

// Whether an entry is about today's tree: its topic isn't retired, and nothing has moved since.
spec fn Catalog.is_current(self, entry: Entry) -> Bool {
  @topics.has(entry.topic) and not is_by(entry.at, @last_move)
}

spec fn Catalog.question(self, asked: Inquiry, lineage: Lineage) -> Question {
  require @channels.has(asked.channel)

  Question { lineage, channel_path: @channels.path(asked.channel), now: asked.now }
}
