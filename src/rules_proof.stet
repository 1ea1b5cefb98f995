// Restates the promises in terms of marks, for the claims of the helpers in rules.stet, and shows
// that the two agree.

part of rules

spec fn is_outdone(mark: Mark, kept: [Mark]) -> Bool {
  any other in kept {
    other.has_same_place(mark) and other.entry.at >= mark.entry.at
  }
}

spec fn overrides(marks: [Mark], acceptance: Mark, refusal: Mark, now: Moment) -> Bool {
  same_topic = acceptance.entry.topic == refusal.entry.topic
  if same_topic and acceptance.channel_depth == refusal.channel_depth {
    acceptance.entry.at > refusal.entry.at
  } else {
    (same_topic or acceptance.topic_depth > refusal.topic_depth)
      and acceptance.channel_depth >= refusal.channel_depth
      and every other in marks {
        if other.is_a(:refuse, now) { other.entry.at <= acceptance.entry.at }
      }
  }
}

spec fn stands(marks: [Mark], refusal: Mark, now: Moment) -> Bool {
  refusal.is_a(:refuse, now) and every mark in marks {
    not (mark.is_a(:accept, now) and overrides(marks, mark, refusal, now))
  }
}

spec fn is_pausing(marks: [Mark], mark: Mark, now: Moment) -> Bool {
  mark.entry.act is :pause(until) and mark.entry.at <= now < until and every other in marks {
    if other.is_a(:resume, now) { other.entry.at <= mark.entry.at }
  }
}

spec fn confirms(
  lineage: Lineage,
  marks: [Mark],
  mark: Mark,
  topic: Topic,
  depth: Int,
  now: Moment,
) -> Bool {
  mark.is_a(:confirm, now)
    and (mark.entry.topic == topic.name
      or (mark.topic_depth > depth and lies_beneath(lineage, mark.entry.topic, depth)))
    and every other in marks {
      if other.is_a(:refuse, now) { other.entry.at <= mark.entry.at }
    }
}

spec fn is_satisfied(
  lineage: Lineage,
  marks: [Mark],
  topic: Topic,
  depth: Int,
  now: Moment,
) -> Bool {
  topic.confirmation is :not_needed or any mark in marks {
    confirms(lineage, marks, mark, topic, depth, now)
      and if topic.confirmation is :good_for(span) { now - mark.entry.at < span }
  }
}

spec fn is_placed(question: Question, mark: Mark) -> Bool {
  question.lineage.depth(mark.entry) == mark.topic_depth
    and question.channel_path.find(mark.entry.channel) == mark.channel_depth
}

spec fn mirrors(question: Question, history: [Entry], marks: [Mark]) -> Bool {
  (every mark in marks { history.has(mark.entry) and is_placed(question, mark) })
    and every entry in history {
      if question.is_about(entry) {
        any mark in marks { mark.entry == entry }
      }
    }
}

proof fn same_refusals(question: Question, history: [Entry], marks: [Mark]) {
  require mirrors(question, history, marks)

  claim question.is_refused(history) == any mark in marks { stands(marks, mark, question.now) }

  prove every refusal in marks {
    every mark in marks {
      overrides(marks, mark, refusal, question.now)
        == question.overrides(history, mark.entry, refusal.entry)
    }
  }
}
