// The rules as a person would rely on them, for the claims in other modules. Nothing here is
// compiled. The only code that it calls is Lineage.depth, whose claims fix its result by `reaches`.

import ./history { Entry }
import ./lineage { Bar, Lineage, Link, Route }
import ./predecessors { Predecessors }
import ./rules { Rank }
import ./topic { Topic }

// Whether an entry reaches a topic by a link.
pub spec fn reaches(entry: Entry, link: Link) -> Bool {
  link.topic.name == entry.topic
    and (if link.joined_at is some(joined) { entry.at > joined })
    and (if link.left_at is some(left) {
      entry.at <= left or (link.is_old_name and entry.act is :refuse | :pause(_))
    })
    and if link.emptied_at is some(emptied) {
      entry.at > emptied and entry.act is :refuse | :pause(_)
    }
}

// A question about one lineage of a leaf topic, on one leaf channel.
pub spec data Question {
  lineage: Lineage,
  channel_path: List<Text>,
  now: Moment,
  merged_from: Predecessors = Predecessors {},
  kin: Kin = Kin {},
}

// A topic's name and all of its lineages, and the names that are confirmed as one. Only a
// confirmation depends on them.
pub spec data Kin {
  topic: Text = "",
  lineages: List<Lineage> = [],
  confirmed_as_one: Set<Text> = Set(),
}

// What has to be true before the answer is yes.
pub spec fn Question.allows_yes(self, history: [Entry]) -> Bool {
  not @is_refused(history)
    and @honors_refusals(history)
    and @honors_pauses(history)
    and @honors_confirmations(history)
}

// When the answer has to be yes, for a topic that needs no confirmation.
pub spec fn Question.demands_yes(self, history: [Entry]) -> Bool {
  (every link in @lineage.links { link.topic.confirmation is :not_needed })
    and (any entry in history { @is_acceptance(entry) })
    and not @is_refused(history)
    and @honors_pauses(history)
}

// Whether an entry has been made by now, and names this topic and channel or something above them.
pub spec fn Question.is_about(self, entry: Entry) -> Bool {
  entry.at <= @now and @lineage.depth(entry) is not none and @channel_path.has(entry.channel)
}

pub spec fn Question.is_refusal(self, entry: Entry) -> Bool {
  entry.act is :refuse and @is_about(entry)
}

pub spec fn Question.is_acceptance(self, entry: Entry) -> Bool {
  entry.act is :accept and @is_about(entry)
}

// Whether one entry names the same topic as another or a narrower one, and likewise a channel.
pub spec fn Question.is_within(self, inner: Entry, outer: Entry) -> Bool {
  @rank(inner, outer) is not :neither
    and (@channel_path.find(inner.channel) else 0) >= (@channel_path.find(outer.channel) else 0)
}

pub spec fn Question.rank(self, acceptance: Entry, refusal: Entry) -> Rank {
  rank(acceptance, refusal, @is_deeper(acceptance, refusal), @lineage.bars, @merged_from)
}

pub spec fn Question.is_deeper(self, inner: Entry, outer: Entry) -> Bool {
  (@lineage.depth(inner) else 0) > (@lineage.depth(outer) else 0)
}

// How an acceptance's topic compares with a refusal's. A merged topic's name is as good as its
// sources', and theirs aren't as good as its.
pub spec fn rank(
  acceptance: Entry,
  refusal: Entry,
  is_deeper: Bool,
  bars: [Bar],
  merged_from: Predecessors,
) -> Rank {
  opaque
  is_open = not is_barred(bars, acceptance, refusal)
  if acceptance.topic == refusal.topic
      or (merged_from.has(acceptance.topic, refusal.topic) and (is_deeper or is_open)) {
    :same
  } else if is_deeper and is_open and not merged_from.has(refusal.topic, acceptance.topic) {
    :narrower
  } else {
    :neither
  }
}

pub spec fn is_barred(bars: [Bar], acceptance: Entry, refusal: Entry) -> Bool {
  opaque
  any bar in bars {
    bar.accepted.has(acceptance.topic)
      and bar.refused.has(refusal.topic)
      and if bar.until is some(last) { acceptance.at <= last }
  }
}

// Whether an acceptance withdraws a refusal, or is an exception to it that hasn't been canceled.
pub spec fn Question.overrides(self, history: [Entry], acceptance: Entry, refusal: Entry) -> Bool {
  if @rank(acceptance, refusal) is :same and acceptance.channel == refusal.channel {
    acceptance.at > refusal.at
  } else {
    @is_within(acceptance, refusal) and every other in history {
      if @is_refusal(other) { other.at <= acceptance.at }
    }
  }
}

pub spec fn Question.stands(self, history: [Entry], refusal: Entry) -> Bool {
  @is_refusal(refusal) and every entry in history {
    not (@is_acceptance(entry) and @overrides(history, entry, refusal))
  }
}

pub spec fn Question.is_refused(self, history: [Entry]) -> Bool {
  any refusal in history { @stands(history, refusal) }
}

// Whether each refusal was followed by an acceptance that's at least as specific.
pub spec fn Question.honors_refusals(self, history: [Entry]) -> Bool {
  every refusal in history {
    if @is_refusal(refusal) {
      any entry in history {
        @is_acceptance(entry) and entry.at >= refusal.at and @is_within(entry, refusal)
      }
    }
  }
}

// Whether each pause has ended, or been followed by a resume.
pub spec fn Question.honors_pauses(self, history: [Entry]) -> Bool {
  every pause in history {
    if pause.act is :pause(until) and @is_about(pause) and @now < until {
      any entry in history {
        entry.act is :resume and @is_about(entry) and entry.at > pause.at
      }
    }
  }
}

// Whether each topic that requires confirmation has been accepted, and has a confirmation that
// hasn't expired or been followed by a refusal.
pub spec fn Question.honors_confirmations(self, history: [Entry]) -> Bool {
  every depth, link in @lineage.links {
    if link.topic.confirmation is not :not_needed {
      (any entry in history { @is_acceptance(entry) })
        and any entry in history { @confirms(history, entry, link.topic, depth) }
    }
  }
}

pub spec fn Question.confirms(
  self,
  history: [Entry],
  entry: Entry,
  topic: Topic,
  depth: Int,
) -> Bool {
  entry.act is :confirm
    and @is_about(entry)
    and (entry.topic == topic.name
      or ((@lineage.depth(entry) else 0) > depth and lies_beneath(@lineage, entry.topic, depth))
      or follows_return(@lineage, entry, depth))
    and (if topic.confirmation is :good_for(span) { @now - entry.at < span })
    and every other in history {
      if @is_refusal(other) { other.at <= entry.at }
    }
}

// Whether a later refusal has reached some lineage that runs through a confirmed name. It has to be
// for the same source, unless that name is the topic's own or is confirmed as one.
pub spec fn Question.is_canceled(self, history: [Entry], confirmation: Entry) -> Bool {
  opaque
  is_whole = confirmation.topic == @kin.topic or @kin.confirmed_as_one.has(confirmation.topic)
  any other in @kin.lineages {
    (is_whole or other.source == @lineage.source)
      and (any link in other.links { link.topic.name == confirmation.topic })
      and is_refused_after(other, @channel_path, @now, history, confirmation.at)
  }
}

pub spec fn is_refused_after(
  lineage: Lineage,
  channel_path: [Text],
  now: Moment,
  history: [Entry],
  time: Moment,
) -> Bool {
  opaque
  any entry in history {
    Question { lineage, channel_path, now }.is_refusal(entry) and entry.at > time
  }
}

// Whether a name is beneath the link at a given position. A branch that the topic has left is only
// beneath what was above it at the time.
pub spec fn lies_beneath(lineage: Lineage, name: Str, depth: Int) -> Bool {
  opaque
  lineage.links.get(depth) is some(above) and any at, link in lineage.links {
    at > depth
      and link.topic.name == name
      and if link.was_beneath is some(names) { names.has(above.topic.name) }
  }
}

// Whether a topic had come back to the link at a given position, or to a branch that replaced it,
// and an entry reaches it by that branch or by something that was beneath it.
pub spec fn follows_return(lineage: Lineage, entry: Entry, depth: Int) -> Bool {
  opaque
  lineage.links.get(depth) is some(above) and any top, branch in lineage.links {
    (any each in branch.returns { each.name == above.topic.name and each.at < entry.at })
      and any at, link in lineage.links {
        at >= top
          and reaches(entry, link)
          and if link.was_beneath is some(names) { names.has(above.topic.name) }
      }
  }
}

// Whether every refusal or pause that names a branch after a given time reaches a lineage, if that
// has ever run through the branch.
pub spec fn heeds_opt_outs(lineage: Lineage, branch: Str, after: Moment) -> Bool {
  (every link in lineage.links { link.topic.name != branch }) or every entry: Entry {
    if entry.act is :refuse | :pause(_) and entry.topic == branch and entry.at > after {
      lineage.depth(entry) is not none
    }
  }
}

// Someone's history, as it bears on one leaf channel at one time. A claim about every Person covers
// every history, channel and time.
pub spec data Person {
  history: List<Entry>,
  channel_path: List<Text>,
  now: Moment,
  merged_from: Predecessors = Predecessors {},
}

pub spec fn Person.question(self, lineage: Lineage) -> Question {
  Question { lineage, channel_path: @channel_path, now: @now, merged_from: @merged_from }
}

pub spec fn Person.refuses(self, lineage: Lineage) -> Bool {
  opaque
  @question(lineage).is_refused(@history)
}

pub proof fn kin_is_ignored(question: Question, history: [Entry]) {
  spec person = Person {
    history,
    channel_path: question.channel_path,
    now: question.now,
    merged_from: question.merged_from,
  }

  claim person.refuses(question.lineage) == question.is_refused(history)
}

pub spec fn Person.has_named(self, topic: Str) -> Bool {
  any entry in @history { entry.topic == topic }
}

pub spec fn Person.has_spoken_after(self, time: Moment) -> Bool {
  any entry in @history { entry.at > time }
}

// Whether an entry has been made by now, and covers this channel.
pub spec fn Person.counts(self, entry: Entry) -> Bool {
  entry.at <= @now and @channel_path.has(entry.channel)
}

// Whether, since a move, they've accepted a branch that it joins or refused one that it leaves.
pub spec fn Person.has_chosen_along(self, route: Route) -> Bool {
  any entry in @history {
    @counts(entry) and entry.at > route.at and match entry.act {
      :accept => route.joins(entry.topic)
      :refuse => route.left.has(entry.topic)
      else => false
    }
  }
}
