// Restates the promises in terms of marks, for the claims of the helpers in rules.stet, and shows
// that the two agree.

part of rules

// What a list of marks stands for.
spec data Case { question: Question, history: List<Entry> }

spec fn Case.fits(self, marks: [Mark], now: Moment) -> Bool {
  opaque
  @question.now == now and mirrors(@question, @history, marks)
}

spec fn Case.is_of(
  self,
  lineage: Lineage,
  marks: [Mark],
  now: Moment,
  ranking: Ranking,
  cutoffs: Cutoffs,
) -> Bool {
  @question.lineage == lineage
    and ranking.is_of(@question)
    and @fits(marks, now)
    and cutoffs.fit(@question, @history)
}

spec fn Ranking.is_of(self, question: Question) -> Bool {
  @bars == question.lineage.bars and identical(@merged_from, question.merged_from)
}

spec fn is_outdone(mark: Mark, kept: [Mark]) -> Bool {
  any other in kept {
    other.has_same_place(mark) and other.entry.at >= mark.entry.at
  }
}

// An acceptance lifts all that an earlier one in the same place would.
proof fn later_ranks_as_well(marks: [Mark], ranking: Ranking) {
  claim every early in marks {
    every late in marks {
      every refusal in marks {
        was = rank_of(early, refusal, ranking)
        if late.has_same_place(early) and late.entry.at >= early.entry.at and was is not :neither {
          rank_of(late, refusal, ranking) == was
        }
      }
    }
  }
}

spec fn rank_of(acceptance: Mark, refusal: Mark, ranking: Ranking) -> Rank {
  is_deeper = acceptance.topic_depth > refusal.topic_depth
  promises.rank(acceptance.entry, refusal.entry, is_deeper, ranking.bars, ranking.merged_from)
}

spec fn overrides(
  marks: [Mark],
  ranking: Ranking,
  acceptance: Mark,
  refusal: Mark,
  now: Moment,
) -> Bool {
  topic = rank_of(acceptance, refusal, ranking)
  if topic is :same and acceptance.channel_depth == refusal.channel_depth {
    acceptance.entry.at > refusal.entry.at
  } else {
    topic is not :neither
      and acceptance.channel_depth >= refusal.channel_depth
      and every other in marks {
        if other.is_a(:refuse, now) { other.entry.at <= acceptance.entry.at }
      }
  }
}

spec fn stands(marks: [Mark], ranking: Ranking, refusal: Mark, now: Moment) -> Bool {
  refusal.is_a(:refuse, now) and every mark in marks {
    not (mark.is_a(:accept, now) and overrides(marks, ranking, mark, refusal, now))
  }
}

spec fn is_pausing(marks: [Mark], mark: Mark, now: Moment) -> Bool {
  mark.entry.act is :pause(until) and mark.entry.at <= now < until and every other in marks {
    if other.is_a(:resume, now) { other.entry.at <= mark.entry.at }
  }
}

spec fn has_effect(marks: [Mark], ranking: Ranking, mark: Mark, now: Moment) -> Bool {
  mark.is_a(:accept, now)
    and ((every other in marks { not other.is_a(:refuse, now) }) or any other in marks {
      other.is_a(:refuse, now) and overrides(marks, ranking, mark, other, now)
    })
}

spec fn is_placed(question: Question, mark: Mark) -> Bool {
  question.lineage.depth(mark.entry) == mark.topic_depth
    and question.channel_path.find(mark.entry.channel) == mark.channel_depth
}

spec fn mirrors(question: Question, history: [Entry], marks: [Mark]) -> Bool {
  opaque
  (every mark in marks { history.has(mark.entry) and is_placed(question, mark) })
    and every entry in history {
      if question.is_about(entry) {
        any mark in marks { mark.entry == entry }
      }
    }
}

proof fn same_refusals(question: Question, history: [Entry], marks: [Mark], ranking: Ranking) {
  require mirrors(question, history, marks) and ranking.is_of(question)

  claim every mark in marks {
    question.stands(history, mark.entry) == stands(marks, ranking, mark, question.now)
  }

  claim every mark in marks {
    reasons.has_effect(question, history, mark.entry)
      == has_effect(marks, ranking, mark, question.now)
  }

  claim question.is_refused(history)
    == any mark in marks { stands(marks, ranking, mark, question.now) }

  prove every refusal in marks {
    every mark in marks {
      overrides(marks, ranking, mark, refusal, question.now)
        == question.overrides(history, mark.entry, refusal.entry)
    }
  }
}

spec fn is_stance_of_marks(found: Stance, marks: [Mark], ranking: Ranking, now: Moment) -> Bool {
  match found {
    :refused(entry) => (any mark in marks {
      mark.entry == entry and stands(marks, ranking, mark, now)
    })
      and every mark in marks {
        if stands(marks, ranking, mark, now) { mark.entry.at <= entry.at }
      }
    :accepted(entry) => (every mark in marks { not stands(marks, ranking, mark, now) })
      and (any mark in marks {
        mark.entry == entry and has_effect(marks, ranking, mark, now)
      })
      and every mark in marks {
        if has_effect(marks, ranking, mark, now) { mark.entry.at <= entry.at }
      }
    :silent => every mark in marks { not mark.is_a(:accept, now) and not mark.is_a(:refuse, now) }
  }
}

spec fn is_stance(found: Stance, question: Question, history: [Entry]) -> Bool {
  (found is :refused(_)) == question.is_refused(history)
    and (found is :accepted(_)) == reasons.is_accepted(question, history)
    and (found is :silent) == reasons.is_silent(question, history)
    and (if found is :refused(entry) { reasons.is_last_standing(question, history, entry) })
    and if found is :accepted(entry) { reasons.is_decisive(question, history, entry) }
}

proof fn same_stance(
  found: Stance,
  question: Question,
  history: [Entry],
  marks: [Mark],
  ranking: Ranking,
) {
  require mirrors(question, history, marks) and ranking.is_of(question)
  require is_stance_of_marks(found, marks, ranking, question.now)

  claim is_stance(found, question, history)

  same_refusals(question, history, marks, ranking)
}

spec fn is_longest_of_marks(found: Entry?, marks: [Mark], now: Moment) -> Bool {
  match found {
    none => every mark in marks { not is_pausing(marks, mark, now) }
    some(entry) => (any mark in marks { mark.entry == entry and is_pausing(marks, mark, now) })
      and every mark in marks {
        if is_pausing(marks, mark, now) and mark.entry.act is :pause(end) {
          entry.act is :pause(until) and end <= until
        }
      }
  }
}

spec fn is_longest(found: Entry?, question: Question, history: [Entry]) -> Bool {
  (found is none) == question.honors_pauses(history)
    and if found is some(pause) { reasons.is_longest_pause(question, history, pause) }
}

proof fn same_pause(found: Entry?, question: Question, history: [Entry], marks: [Mark]) {
  require mirrors(question, history, marks) and is_longest_of_marks(found, marks, question.now)

  claim is_longest(found, question, history)

  prove every mark in marks {
    is_pausing(marks, mark, question.now) == reasons.is_pausing(question, history, mark.entry)
  }
}

// Whether a decision is right for the links above a given position.
spec fn is_verdict_above(
  end: Int,
  decision: Decision,
  acceptance: Entry,
  question: Question,
  history: [Entry],
) -> Bool {
  (every depth in 0..end { not reasons.is_missing(question, history, depth) }) and match decision {
    :accepted(cited) => cited == acceptance
      and every depth in 0..end { not reasons.is_required(question, depth) }
    :confirmed(cited, entry) => cited == acceptance
      and (every depth in 0..end { reasons.is_met(question, history, depth) })
      and any depth in 0..end {
        reasons.is_last_backing(question, history, entry, depth)
          and reasons.is_fresh(question, entry, depth)
      }
    :expired(entry) => any depth in 0..end {
      reasons.is_last_backing(question, history, entry, depth)
        and not reasons.is_fresh(question, entry, depth)
    }
    else => false
  }
}

// If any confirmation counts, the latest that isn't canceled does, so the code needn't look at the
// others.
proof fn latest_decides(question: Question, history: [Entry], latest: Entry, depth: Int) {
  require reasons.is_confirmation(question, latest, depth)

  claim every entry in history {
    if reasons.backs_up(question, history, entry, depth) and entry.at <= latest.at {
      reasons.backs_up(question, history, latest, depth) or question.is_canceled(history, latest)
    }
  }
}
