// Shows that emptying a branch changes no yes or no for someone who has said nothing since.

part of lineage

pub spec fn are_alike_until(before: [Lineage], after: [Lineage], at: Moment) -> Bool {
  opaque
  after.size == before.size and every i, lineage in before { after[i].is_alike_until(lineage, at) }
}

// Whether this only differs from an earlier lineage for entries that are dated after a given time.
pub spec fn Lineage.is_alike_until(self, before: Lineage, at: Moment) -> Bool {
  opaque
  self == before or any stay in 0..before.links.size { @is_emptied_from(before, stay, at) }
}

// Whether this has an earlier lineage's links, and one more for a branch that has been emptied.
spec fn Lineage.is_emptied_from(self, before: Lineage, stay: Int, at: Moment) -> Bool {
  opaque
  @source == before.source
    and @bars == before.bars
    and 0 <= stay < before.links.size
    and @links.size == before.links.size + 1
    and before.has_link_to(@links[stay].topic.name)
    and @links[stay]
      == Link { topic: Topic { name: @links[stay].topic.name }, emptied_at: at, was_beneath: [] }
    and (every i in 0..stay { @links[i].is_alike_until(before.links[i], at) })
    and every i in stay..before.links.size { @links[i + 1].is_alike_until(before.links[i], at) }
}

spec fn Link.is_alike_until(self, before: Link, at: Moment) -> Bool {
  self == before
    or (before.left_at is none and self == Link { ..before, left_at: at, is_old_name: true })
}

// Where a link ends up once another has been put in at `stay`.
spec fn shifted(depth: Int, stay: Int) -> Int {
  if depth < stay { depth } else { depth + 1 }
}

proof fn same_depth(before: Lineage, after: Lineage, stay: Int, at: Moment, entry: Entry) {
  require after.is_emptied_from(before, stay, at) and entry.at <= at

  claim if before.depth(entry) is some(depth) {
    after.depth(entry) == shifted(depth, stay)
  } else {
    after.depth(entry) is none
  }
}

proof fn same_default(before: Lineage, after: Lineage, stay: Int, at: Moment, path: [Text]) {
  require after.is_emptied_from(before, stay, at)

  claim reasons.is_on_by_default(after, path) == reasons.is_on_by_default(before, path)
}

proof fn same_place(
  before: Lineage,
  after: Lineage,
  stay: Int,
  at: Moment,
  entry: Entry,
  depth: Int,
) {
  require after.is_emptied_from(before, stay, at) and entry.at <= at
  require 0 <= depth < before.links.size

  claim lies_beneath(after, entry.topic, shifted(depth, stay))
    == lies_beneath(before, entry.topic, depth)
  claim follows_return(after, entry, shifted(depth, stay)) == follows_return(before, entry, depth)
}

proof fn same_answer(before: Question, after: Question, history: [Entry], stay: Int, at: Moment) {
  require after.lineage.is_emptied_from(before.lineage, stay, at)
  require after.channel_path == before.channel_path and after.now == before.now
  require identical(after.merged_from, before.merged_from)
  require every entry in history {
    entry.at <= at and after.is_canceled(history, entry) == before.is_canceled(history, entry)
  }

  claim reasons.is_yes(after, history) == reasons.is_yes(before, history)

  prove every entry in history {
    if before.lineage.depth(entry) is some(depth) {
      after.lineage.depth(entry) == shifted(depth, stay)
    } else {
      after.lineage.depth(entry) is none
    }
  } by {
    same_depth(before.lineage, after.lineage, stay, at, entry)
  }

  prove ranks_alike(before.lineage, after.lineage, history)
  prove every now: Moment {
    reasons.is_accepted(reasons.as_of(after, now), history)
      == reasons.is_accepted(reasons.as_of(before, now), history)
  } by {
    refused_alike(before.lineage, after.lineage, Person {
      history,
      channel_path: before.channel_path,
      now,
      merged_from: before.merged_from,
    })
  }

  prove reasons.is_accepted(after, history) == reasons.is_accepted(before, history) by {
    prove identical(reasons.as_of(after, after.now), after)
      and identical(reasons.as_of(before, after.now), before)
  }

  prove every depth, link in before.lineage.links {
    after.lineage.links.get(shifted(depth, stay)) is some(same) and same.topic == link.topic
  }

  prove every depth in 0..before.lineage.links.size {
    every entry in history {
      reasons.backs_up(after, history, entry, shifted(depth, stay))
        == reasons.backs_up(before, history, entry, depth)
    }
  } by {
    same_place(before.lineage, after.lineage, stay, at, entry, depth)
    prove reasons.is_confirmation(after, entry, shifted(depth, stay))
      == reasons.is_confirmation(before, entry, depth)
  }

  prove every depth in 0..before.lineage.links.size {
    reasons.is_met(after, history, shifted(depth, stay)) == reasons.is_met(before, history, depth)
  }

  prove every depth in 0..after.lineage.links.size {
    reasons.is_met(after, history, depth)
      == (depth == stay
        or reasons.is_met(before, history, if depth < stay { depth } else { depth - 1 }))
  }

  prove reasons.is_confirmed(after, history) == reasons.is_confirmed(before, history)

  same_default(before.lineage, after.lineage, stay, at, before.channel_path)
}

// A topic's other lineages only bear on this one by the confirmations that they cancel.
proof fn same_cancellations(before: Question, after: Question, history: [Entry]) {
  require after.lineage == before.lineage
  require after.channel_path == before.channel_path and after.now == before.now
  require identical(after.merged_from, before.merged_from)
  require every entry in history {
    after.is_canceled(history, entry) == before.is_canceled(history, entry)
  }

  claim reasons.is_yes(after, history) == reasons.is_yes(before, history)

  prove every now: Moment {
    reasons.is_accepted(reasons.as_of(after, now), history)
      == reasons.is_accepted(reasons.as_of(before, now), history)
  }

  prove reasons.is_accepted(after, history) == reasons.is_accepted(before, history)
  prove every entry in history {
    every depth: Int {
      reasons.backs_up(after, history, entry, depth)
        == reasons.backs_up(before, history, entry, depth)
    }
  }
}

pub proof fn are_alike_to_themselves(lineages: [Lineage], at: Moment) {
  claim are_alike_until(lineages, lineages, at)
}

// Whether each lineage is for the same source and names as another, and is refused just as late.
spec fn cancel_alike(before: [Lineage], after: [Lineage], person: Person) -> Bool {
  after.size == before.size and every i, lineage in before {
    after[i].source == lineage.source
      and (every name: Text { after[i].has_link_to(name) == lineage.has_link_to(name) })
      and every time: Moment {
        is_refused_after(after[i], person.channel_path, person.now, person.history, time)
          == is_refused_after(lineage, person.channel_path, person.now, person.history, time)
      }
  }
}

proof fn same_kin(before: Question, after: Question, person: Person, entry: Entry) {
  require cancel_alike(before.kin.lineages, after.kin.lineages, person)
  require before.kin.topic == after.kin.topic
    and identical(before.kin.confirmed_as_one, after.kin.confirmed_as_one)
  require before.channel_path == person.channel_path and before.now == person.now
  require after.channel_path == person.channel_path and after.now == person.now
  require before.lineage.source == after.lineage.source

  claim before.is_canceled(person.history, entry) == after.is_canceled(person.history, entry)

  prove every i, lineage in before.kin.lineages {
    (any link in lineage.links { link.topic.name == entry.topic })
      == any link in after.kin.lineages[i].links { link.topic.name == entry.topic }
  } by {
    prove after.kin.lineages[i].has_link_to(entry.topic) == lineage.has_link_to(entry.topic)
  }
}

proof fn alike_answer(before: Question, after: Question, history: [Entry], at: Moment) {
  require after.lineage.is_alike_until(before.lineage, at)
  require after.channel_path == before.channel_path and after.now == before.now
  require identical(after.merged_from, before.merged_from)
  require every entry in history {
    entry.at <= at and after.is_canceled(history, entry) == before.is_canceled(history, entry)
  }

  claim reasons.is_yes(after, history) == reasons.is_yes(before, history)

  if after.lineage == before.lineage {
    same_cancellations(before, after, history)
    return
  }

  prove every stay: Int {
    if after.lineage.is_emptied_from(before.lineage, stay, at) {
      reasons.is_yes(after, history) == reasons.is_yes(before, history)
    }
  } by {
    same_answer(before, after, history, stay, at)
  }
}

pub spec fn is_yes_for(lineage: Lineage, kin: Kin, person: Person) -> Bool {
  opaque
  reasons.is_yes(Question { ..person.question(lineage), kin }, person.history)
}

pub proof fn emptying_keeps_answers(was: Kin, now: Kin, person: Person, at: Moment) {
  require are_alike_until(was.lineages, now.lineages, at) and not person.has_spoken_after(at)
  require was.topic == now.topic and identical(was.confirmed_as_one, now.confirmed_as_one)

  claim (every lineage in was.lineages { is_yes_for(lineage, was, person) })
    == every lineage in now.lineages { is_yes_for(lineage, now, person) }

  prove every i, before in was.lineages {
    now.lineages[i].source == before.source
      and (every name: Text {
        now.lineages[i].has_link_to(name) == before.has_link_to(name)
      })
      and every time: Moment {
        is_refused_after(now.lineages[i], person.channel_path, person.now, person.history, time)
          == is_refused_after(before, person.channel_path, person.now, person.history, time)
      }
  }

  prove every i, before in was.lineages {
    is_yes_for(before, was, person) == is_yes_for(now.lineages[i], now, person)
  } by {
    one = Question { ..person.question(before), kin: was }
    other = Question { ..person.question(now.lineages[i]), kin: now }
    prove every entry: Entry {
      one.is_canceled(person.history, entry) == other.is_canceled(person.history, entry)
    } by {
      same_kin(one, other, person, entry)
    }

    alike_answer(one, other, person.history, at)
  }
}
