// The rules in NOTES.md, as claims about `decide` and the two trees. They say nothing of how
// lineages work. Every catalog is sound, and has only retired sources, as the claims on Catalog and
// Catalog.new show.

part of catalog

// A question about one leaf of each tree.
pub data Inquiry { history: List<Entry>, topic: Text, channel: Text, now: Moment }

// Rules 1 and 2. A refusal turns off all beneath it, whenever that was put there. No earlier
// acceptance changes that, and nor does a later one of something broader, or of something else.
pub proof fn refusals_hold(catalog: Catalog, asked: Inquiry, refusal: Entry) {
  require catalog.has_leaves(asked) and asked.includes(refusal) and refusal.act is :refuse
  require catalog.covers(refusal, asked.topic, asked.channel)
  require every entry in asked.history {
    if entry.act is :accept and refusal.at <= entry.at <= asked.now {
      catalog.is_current(entry)
        and not (catalog.covers(refusal, entry.topic, entry.channel)
          and catalog.covers(entry, asked.topic, asked.channel))
    }
  }

  claim if catalog.decide(asked.history, asked.topic, asked.channel, asked.now) returns answer {
    answer is :refused(_)
  }

  if catalog.lineages.get(asked.topic) is some(lineages) {
    prove catalog.frame(root).fits_all(lineages, asked.topic)
    prove every lineage in lineages {
      if lineage.was_always_in(refusal.topic) {
        catalog.question(asked, lineage).stands(asked.history, refusal)
      }
    } by {
      follows_the_tree(catalog, lineage, asked.topic, refusal)
    }

    catalog.standing_refuses(asked, refusal)
    prove catalog.is_refused_on(asked.history, asked.topic, asked.channel, asked.now)
  }
}

// Rule 3. A topic that has or inherits a requirement gets no yes without an acceptance, and a
// confirmation within the time limit.
pub proof fn requirements_hold(catalog: Catalog, asked: Inquiry, strict: Ancestor) {
  require catalog.has_leaves(asked) and catalog.has_ancestor(asked.topic, strict)
  require strict.confirmation is not :not_needed

  claim if catalog.decide(asked.history, asked.topic, asked.channel, asked.now) returns answer {
    if answer.is_yes() {
      (any entry in asked.history { entry.act is :accept and catalog.bears_on(entry, asked) })
        and any entry in asked.history {
          entry.act is :confirm
            and catalog.bears_on(entry, asked)
            and if strict.confirmation is :good_for(span) { asked.now - entry.at < span }
        }
    }
  }

  lineage = catalog.lineages[asked.topic].first_where(each => each.has_ancestor(strict)) else return
  prove if catalog.all_get(true, asked.history, asked.topic, asked.channel, asked.now) {
    reasons.is_yes(catalog.question(asked, lineage), asked.history)
  }

  depth =
    lineage.links.find_where(link => link.topic.confirmation == strict.confirmation) else return
  prove if reasons.is_yes(catalog.question(asked, lineage), asked.history) {
    reasons.is_accepted(catalog.question(asked, lineage), asked.history)
      and reasons.is_met(catalog.question(asked, lineage), asked.history, depth)
  }
}

// Rule 5. A pause silences all beneath it, whenever that was put there, until it ends or is
// resumed.
pub proof fn pauses_hold(catalog: Catalog, asked: Inquiry, pause: Entry) {
  require catalog.has_leaves(asked) and asked.includes(pause)
  require pause.act is :pause(until) and asked.now < until
  require catalog.covers(pause, asked.topic, asked.channel)
  require every entry in asked.history {
    if entry.act is :resume and pause.at < entry.at <= asked.now {
      catalog.is_current(entry) and not catalog.covers(entry, asked.topic, asked.channel)
    }
  }

  claim if catalog.decide(asked.history, asked.topic, asked.channel, asked.now) returns answer {
    not answer.is_yes()
  }

  if catalog.lineages.get(asked.topic) is some(lineages) {
    prove catalog.frame(root).fits_all(lineages, asked.topic)
    prove every lineage in lineages {
      if lineage.was_always_in(pause.topic) {
        not catalog.question(asked, lineage).honors_pauses(asked.history)
      }
    } by {
      follows_the_tree(catalog, lineage, asked.topic, pause)
    }
  }

  prove not catalog.gets_yes(asked.history, asked.topic, asked.channel, asked.now)
}

// Rule 7. A later refusal or pause of an emptied branch holds for each topic that has been in it.
pub proof fn old_links_work(
  catalog: Catalog,
  asked: Inquiry,
  emptying: Emptying,
  former: Ancestor,
  opt_out: Entry,
) {
  require catalog.has_leaves(asked) and catalog.records(emptying)
  require catalog.has_ancestor(asked.topic, former) and former.name == emptying.branch
  require asked.includes(opt_out) and comes_after(opt_out, emptying)
  require catalog.channels.is_within(asked.channel, opt_out.channel)
  require opt_out.act is :refuse or (opt_out.act is :pause(until) and asked.now < until)
  require every entry in asked.history {
    if entry.at >= opt_out.at and catalog.bears_on(entry, asked) {
      if opt_out.act is :refuse { entry.act is not :accept } else { entry.act is not :resume }
    }
  }

  claim if catalog.decide(asked.history, asked.topic, asked.channel, asked.now) returns answer {
    not answer.is_yes()
  }

  lineage = catalog.lineages[asked.topic].first_where(each => each.has_ancestor(former)) else return
  prove lineage.records(emptying) and catalog.question(asked, lineage).is_about(opt_out)
  prove not reasons.is_yes(catalog.question(asked, lineage), asked.history)
  prove not catalog.gets_yes(asked.history, asked.topic, asked.channel, asked.now)
}

// Each branch that a topic is in is on record as its ancestor, and so stays one.
pub proof fn branches_are_ancestors(catalog: Catalog, topic: Str, branch: Str) {
  require catalog.is_sound()
    and catalog.lineages.has(topic)
    and catalog.topics.is_within(topic, branch)

  claim any former: Ancestor {
    former.name == branch and catalog.has_ancestor(topic, former)
  }

  lineage = catalog.lineages[topic].first_where(each => each.was_always_in(branch)) else return
  link = lineage.links.first_where(each => each.topic.name == branch) else return
  prove catalog.has_ancestor(topic, Ancestor {
    name: branch,
    confirmation: link.topic.confirmation,
  })
}

// Rule 8. Entries that name a branch after it was emptied never turn a no into a yes, for a leaf or
// a branch. Those that aren't refusals or pauses reach nothing.
pub proof fn old_links_turn_nothing_on(
  catalog: Catalog,
  asked: Inquiry,
  longer: [Entry],
  emptying: Emptying,
) {
  require catalog.records(emptying)
  require every entry in asked.history { longer.has(entry) }
  require every entry in longer { asked.history.has(entry) or comes_after(entry, emptying) }

  claim if catalog.decide(asked.history, asked.topic, asked.channel, asked.now) returns before {
    if catalog.decide(longer, asked.topic, asked.channel, asked.now) returns after {
      before.is_yes() or not after.is_yes()
    }
  }

  claim every entry: Entry {
    if comes_after(entry, emptying) and entry.act is :accept | :confirm | :resume {
      not catalog.bears_on(entry, asked)
    }
  }

  prove every question: Question {
    if question.lineage.records(emptying) and reasons.is_yes(question, longer) {
      reasons.is_yes(question, asked.history)
    }
  } by {
    reasons.opting_out_turns_nothing_on(question, asked.history, longer)
  }

  prove every leaf: Text {
    every way: Text {
      if catalog.gets_yes(longer, leaf, way, asked.now) {
        catalog.gets_yes(asked.history, leaf, way, asked.now)
      }
    }
  }
}

// Rule 9. A refusal that reaches a topic, by any name, cancels the earlier confirmations of that
// topic and of the merged ones above it, whatever is accepted afterward.
pub proof fn refusals_cancel_confirmations(
  catalog: Catalog,
  asked: Inquiry,
  strict: Ancestor,
  refusal: Entry,
) {
  require catalog.has_leaves(asked) and catalog.has_ancestor(asked.topic, strict)
  require strict.confirmation is not :not_needed
  require asked.includes(refusal) and refusal.act is :refuse and catalog.bears_on(refusal, asked)
  require every entry in asked.history {
    if entry.act is :confirm and catalog.bears_on(entry, asked) {
      entry.at < refusal.at
        and (entry.topic == asked.topic
          or (catalog.confirmed_as_one.has(entry.topic)
            and catalog.topics.is_within(asked.topic, entry.topic)))
    }
  }

  claim if catalog.decide(asked.history, asked.topic, asked.channel, asked.now) returns answer {
    not answer.is_yes()
  }

  lineages = catalog.lineages[asked.topic]
  refused =
    lineages.first_where(each => catalog.question(asked, each).is_about(refusal)) else return
  lineage = lineages.first_where(each => each.has_ancestor(strict)) else return
  question = catalog.question(asked, lineage)
  prove catalog.frame(root).fits(refused, asked.topic)
  prove every entry in asked.history {
    if entry.act is :confirm and question.is_about(entry) {
      question.is_canceled(asked.history, entry)
    }
  }

  depth =
    lineage.links.find_where(link => link.topic.confirmation == strict.confirmation) else return
  prove not reasons.is_met(question, asked.history, depth)
  prove not reasons.is_yes(question, asked.history)
  prove not catalog.gets_yes(asked.history, asked.topic, asked.channel, asked.now)
}

// Rule 13. A dropped topic gets no answer, and is in no overview and on no screen.
pub proof fn dropped_topics_are_gone(catalog: Catalog, asked: Inquiry, at: Moment) {
  require catalog.is_sound() and catalog.was_dropped(asked.topic, at)

  claim catalog.decide(asked.history, asked.topic, asked.channel, asked.now) fails
  claim catalog.state(asked.history, asked.topic, asked.channel, asked.now) fails
  claim catalog.channel_overview(asked.history, asked.topic, asked.now) fails
  claim if catalog.topic_overview(asked.history, asked.channel, asked.now) returns rows {
    every row in rows { row.name != asked.topic }
  }

  claim if catalog.show(asked.history, asked.now) returns screen {
    (every heading in screen.topics { heading.name != asked.topic })
      and every box in screen.boxes { box.scope.topic != asked.topic }
  }
}

// Rule 16. A refusal stands against acceptances of what its topic was merged into, at the same
// instant and on the same channel, wherever it reaches.
pub proof fn new_names_lose_ties(catalog: Catalog, asked: Inquiry, refusal: Entry) {
  require catalog.has_leaves(asked) and asked.includes(refusal) and refusal.act is :refuse
  require catalog.bears_on(refusal, asked)
  require every entry in asked.history {
    if entry.act is :accept and entry.at >= refusal.at {
      entry.at == refusal.at
        and entry.channel == refusal.channel
        and catalog.merged_from.has(entry.topic, refusal.topic)
    }
  }

  claim if catalog.decide(asked.history, asked.topic, asked.channel, asked.now) returns answer {
    answer is :refused(_)
  }

  lineage = catalog.lineages[asked.topic].first_where(
    each => catalog.question(asked, each).is_about(refusal)
  ) else return
  prove catalog.question(asked, lineage).stands(asked.history, refusal)
  catalog.standing_refuses(asked, refusal)
}

spec fn comes_after(entry: Entry, emptying: Emptying) -> Bool {
  entry.topic == emptying.branch and entry.at > emptying.at
}

proof fn Catalog.standing_refuses(self, asked: Inquiry, refusal: Entry) {
  require @channels.has(asked.channel) and asked.history.has(refusal)

  claim if @lineages.get(asked.topic) is some(lineages)
      and any lineage in lineages { @question(asked, lineage).stands(asked.history, refusal) } {
    @is_refused_on(asked.history, asked.topic, asked.channel, asked.now)
  }

  lineages = @lineages.get(asked.topic) else return
  lineage =
    lineages.first_where(each => @question(asked, each).stands(asked.history, refusal)) else return
  promises.kin_is_ignored(@question(asked, lineage), asked.history)
}

// A current entry reaches every lineage of just the topics beneath it, and only outranks an entry
// about something that's really above it.
proof fn follows_the_tree(catalog: Catalog, lineage: Lineage, topic: Str, other: Entry) {
  require catalog.is_sound() and catalog.lineages.get(topic) is some(all) and all.has(lineage)

  claim every entry: Entry {
    if catalog.is_current(entry) {
      (lineage.depth(entry) is not none) == catalog.topics.is_within(topic, entry.topic)
    }
  }

  claim if lineage.was_always_in(other.topic) and catalog.topics.is_within(topic, other.topic) {
    lineage.depth(other) is some(depth) and every entry: Entry {
      if catalog.is_current(entry) and (lineage.depth(entry) else 0) > depth {
        catalog.topics.is_within(entry.topic, other.topic)
      }
    }
  }

  frame = catalog.frame(root)
  prove frame.fits(lineage, topic) and frame.has_distinct_names() and catalog.topics.has(topic)
  catalog.topics.is_linear(topic)
  lineage.is_reached_by_open_links(frame.past, other)
}

spec fn Catalog.has_leaves(self, asked: Inquiry) -> Bool {
  @is_sound()
    and @has_retired_sources()
    and @topics.is_leaf_of(asked.topic, asked.topic)
    and @channels.has(asked.channel)
    and @channels.is_leaf_of(asked.channel, asked.channel)
}

spec fn Inquiry.includes(self, entry: Entry) -> Bool { @history.has(entry) and entry.at <= @now }

// Whether an entry names a topic and a channel, or something above them.
spec fn Catalog.covers(self, entry: Entry, topic: Str, channel: Str) -> Bool {
  @topics.is_within(topic, entry.topic) and @channels.is_within(channel, entry.channel)
}

// Whether an entry has been made, and reaches what's asked about by one of its names.
spec fn Catalog.bears_on(self, entry: Entry, asked: Inquiry) -> Bool {
  @channels.has(asked.channel)
    and @lineages.get(asked.topic) is some(lineages)
    and any lineage in lineages { @question(asked, lineage).is_about(entry) }
}

// Whether an entry is about today's tree: its topic isn't retired, and nothing has been moved or
// dropped since.
spec fn Catalog.is_current(self, entry: Entry) -> Bool {
  @topics.has(entry.topic) and not is_by(entry.at, @last_change)
}

spec fn Catalog.question(self, asked: Inquiry, lineage: Lineage) -> Question {
  require @channels.has(asked.channel)

  @leaf_question(lineage, asked.topic, asked.channel, asked.now)
}
