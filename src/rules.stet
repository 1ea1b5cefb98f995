// Decides one leaf topic, by one of its lineages, on one leaf channel.

part rules_proof

import ./cutoffs { Cutoffs }
import ./decision { Decision }
import ./history { Act, Entry }
import ./lineage { Bar, Lineage, is_barred }
import ./predecessors { Predecessors }
import ./promises { Person, Question }
import ./reasons

// An entry that bears on the question. A greater depth means a narrower name.
type Mark { entry: read Entry, topic_depth: Int, channel_depth: Int }

// How the topic that an acceptance names compares with a refusal's.
pub type Rank = same | narrower | neither

// What a rank depends on, besides the depths of the two names.
type Ranking { bars: [Bar], merged_from: read Predecessors }

type Stance = accepted(Entry) | refused(Entry) | silent

pub fn decide(
  lineage: Lineage,
  channel_path: [Text],
  history: [Entry],
  now: Moment,
  merged_from: Predecessors,
  cutoffs: Cutoffs,
) -> Decision {
  spec question = Question { lineage, channel_path, now, merged_from, kin: cutoffs.kin() }

  proved require cutoffs.fit(question, history)
  claim result.is_yes() == reasons.is_yes(question, history)
  claim reasons.explains(result, question, history)
  claim (result is :refused(_)) == question.is_refused(history)
  claim (result is :refused(_))
    == Person { history, channel_path, now, merged_from }.refuses(lineage)
  claim every pause in history {
    if reasons.is_pausing(question, history, pause) { reasons.outlasts(result, pause) }
  }

  claim if result.cited() is some(entry) { history.has(entry) and question.is_about(entry) }

  ranking = Ranking { bars: lineage.bars, merged_from }
  marks = history.filter_map(entry => mark(lineage, channel_path, entry))
  prove Case { question, history }.fits(marks, now)
  wish: Decision = match stance(marks, ranking, now) {
    :refused(refusal) => :refused(refusal)
    :accepted(acceptance) => confirmed(lineage, marks, acceptance, now, ranking, cutoffs)
    :silent => if lineage.is_on_by_default(channel_path) { :on_by_default } else { :off_by_default }
  }

  proof promises.kin_is_ignored(question, history)

  // A pause is only cited if the answer would be yes without it.
  if wish.is_yes() and longest_pause(marks, now) is some(pause) { :paused(pause) } else { wish }
}

fn mark(lineage: Lineage, channel_path: [Text], entry: Entry) -> Mark? {
  topic_depth = try lineage.depth(entry)
  channel_depth = try channel_path.find(entry.channel)
  Mark { entry, topic_depth, channel_depth }
}

// Whether the entry is of this kind, and has been made by now.
fn Mark.is_a(self, act: Act, now: Moment) -> Bool { @entry.act == act and @entry.at <= now }

// Says where the person's acceptances and refusals left things at a given time.
fn stance(marks: [Mark], ranking: Ranking, now: Moment) -> Stance {
  claim is_stance_of_marks(result, marks, ranking, now)
  claim every case: Case {
    if case.fits(marks, now) and ranking.is_of(case.question) {
      is_stance(result, case.question, case.history)
    }
  } by {
    same_stance(result, case.question, case.history, marks, ranking)
  }

  refusals = marks.filter(mark => mark.is_a(:refuse, now))
  acceptances = latest_acceptances(marks, now)
  proof later_ranks_as_well(marks, ranking)
  last_refusal = refusals.map(refusal => refusal.entry.at).max() else {
    return if acceptances.max_by(recency) is some(latest) {
      :accepted(latest.entry)
    } else {
      :silent
    }
  }

  standing = refusals.filter(
    refusal => not acceptances.any(acceptance => lifts(acceptance, refusal, ranking, last_refusal))
  )

  prove every refusal in refusals {
    every acceptance in marks {
      lifts(acceptance, refusal, ranking, last_refusal)
        == overrides(marks, ranking, acceptance, refusal, now)
    }
  }

  prove every refusal in marks {
    standing.has(refusal) == stands(marks, ranking, refusal, now)
  }

  if standing.max_by(recency) is some(refusal) { return :refused(refusal.entry) }

  // A later, broader acceptance isn't cited, since it wouldn't have turned this on.
  lifting = acceptances.filter(
    acceptance => refusals.any(refusal => lifts(acceptance, refusal, ranking, last_refusal))
  )

  latest = lifting.max_by(recency) else panic("a refusal that doesn't stand has been lifted")
  :accepted(latest.entry)
}

// Returns the latest acceptance of each pair of names. It lifts all that an earlier one would, and
// leaving those out keeps a long history from taking quadratic time.
fn latest_acceptances(marks: [Mark], now: Moment) -> List<Mark> {
  claim every kept in result { marks.has(kept) and kept.is_a(:accept, now) }
  claim every mark in marks {
    if mark.is_a(:accept, now) { is_outdone(mark, result) }
  }

  var latest = List<Mark>()
  for mark in marks {
    if not mark.is_a(:accept, now) { continue }
    match latest.find_where(other => other.has_same_place(mark)) {
      some(at) => if recency(mark) > recency(latest[at]) { latest[at] = mark }
      none => latest.push(mark)
    }
  }

  latest
}

fn Mark.has_same_place(self, other: Mark) -> Bool {
  @topic_depth == other.topic_depth
    and @channel_depth == other.channel_depth
    and @entry.topic == other.entry.topic
}

// Accepting just what was refused withdraws that refusal for good. Accepting something narrower
// makes an exception, which any later refusal cancels. Nothing broader has any effect on it.
fn lifts(acceptance: Mark, refusal: Mark, ranking: Ranking, last_refusal: Moment) -> Bool {
  topic = ranking.rank(acceptance, refusal)
  if topic is :same and acceptance.channel_depth == refusal.channel_depth {
    return acceptance.entry.at > refusal.entry.at
  }

  topic is not :neither
    and acceptance.channel_depth >= refusal.channel_depth
    and acceptance.entry.at >= last_refusal
}

// A merged topic's name counts as the same as its sources', though its link comes after theirs.
fn Ranking.rank(self, acceptance: Mark, refusal: Mark) -> Rank {
  claim result == rank_of(acceptance, refusal, self)

  yes = acceptance.entry
  no = refusal.entry
  is_deeper = acceptance.topic_depth > refusal.topic_depth
  if yes.topic == no.topic { return :same }
  if @merged_from.has(yes.topic, no.topic) {
    return if is_deeper or not is_barred(@bars, yes, no) { :same } else { :neither }
  }

  is_narrower =
    is_deeper and not @merged_from.has(no.topic, yes.topic) and not is_barred(@bars, yes, no)
  if is_narrower { :narrower } else { :neither }
}

// Says what an acceptance that's in force amounts to. Each link that requires confirmation has to
// be satisfied, by its own time limit. A missing confirmation is reported before an expired one.
fn confirmed(
  lineage: Lineage,
  marks: [Mark],
  acceptance: Entry,
  now: Moment,
  ranking: Ranking,
  cutoffs: Cutoffs,
) -> Decision {
  claim result is :accepted(_) | :confirmed(_, _) | :unconfirmed(_) | :expired(_)
  claim every case: Case {
    if case.is_of(lineage, marks, now, ranking, cutoffs)
        and is_stance(:accepted(acceptance), case.question, case.history) {
      result.is_yes() == reasons.is_confirmed(case.question, case.history)
        and reasons.explains(result, case.question, case.history)
    }
  }

  var decision = Decision.accepted(acceptance)
  for depth, link in lineage.links {
    invariant every case: Case {
      if case.is_of(lineage, marks, now, ranking, cutoffs) {
        is_verdict_above(depth, decision, acceptance, case.question, case.history)
      }
    }

    if link.topic.confirmation is :not_needed { continue }
    confirmation = last_confirmation(lineage, marks, depth, now, ranking, cutoffs)
      else return :unconfirmed(acceptance)
    if decision is :expired(_) { continue }
    has_expired = link.topic.confirmation is :good_for(span) and now - confirmation.at >= span
    decision = if has_expired {
      :expired(confirmation)
    } else {
      :confirmed(acceptance, confirmation)
    }
  }

  decision
}

// Returns the latest confirmation of a topic that requires one, unless there was no acceptance for
// it to back up or a refusal has come since. One that names a broader topic doesn't count, or it
// would confirm topics that didn't exist yet.
fn last_confirmation(
  lineage: Lineage,
  marks: [Mark],
  depth: Int,
  now: Moment,
  ranking: Ranking,
  cutoffs: Cutoffs,
) -> Entry? {
  claim every case: Case {
    if case.is_of(lineage, marks, now, ranking, cutoffs)
        and reasons.is_required(case.question, depth) {
      match result {
        some(entry) => reasons.is_last_backing(case.question, case.history, entry, depth)
        none => reasons.is_missing(case.question, case.history, depth)
      }
    }
  }

  topic = lineage.links[depth].topic
  confirmations = marks.filter(
    mark => mark.entry.act is :confirm
      and mark.entry.at <= now
      and (mark.entry.topic == topic.name
        or (mark.topic_depth > depth and lineage.is_beneath(mark.entry.topic, depth))
        or lineage.follows_return(mark.entry, depth))
      and not cutoffs.cancels(mark.entry, lineage)
  )

  latest = (try confirmations.max_by(recency)).entry
  is_canceled = marks.any(mark => mark.entry.act is :refuse and latest.at < mark.entry.at <= now)
  prove every case: Case {
    if case.is_of(lineage, marks, now, ranking, cutoffs) {
      case.history.has(latest)
        and reasons.is_confirmation(case.question, latest, depth)
        and every entry in case.history {
          if reasons.is_confirmation(case.question, entry, depth) {
            entry.at <= latest.at or cutoffs.cancels(entry, lineage)
          }
        }
    }
  }

  counts = not is_canceled and stance(marks, ranking, latest.at) is :accepted(_)
  prove every case: Case {
    if case.is_of(lineage, marks, now, ranking, cutoffs)
        and reasons.is_required(case.question, depth) {
      counts == reasons.backs_up(case.question, case.history, latest, depth)
        and counts == any entry in case.history {
          reasons.backs_up(case.question, case.history, entry, depth)
        }
    }
  } by {
    prove Case { ..case, question: reasons.as_of(case.question, latest.at) }.fits(marks, latest.at)
    prove is_canceled
      == any entry in case.history { case.question.is_refusal(entry) and entry.at > latest.at }
    latest_decides(case.question, case.history, latest, depth)
  }

  if counts { latest } else { none }
}

// Of the pauses that are in force, returns the one that ends last.
fn longest_pause(marks: [Mark], now: Moment) -> Entry? {
  claim is_longest_of_marks(result, marks, now)
  claim every case: Case {
    if case.fits(marks, now) { is_longest(result, case.question, case.history) }
  } by {
    same_pause(result, case.question, case.history, marks)
  }

  last_resume = marks.filter(mark => mark.is_a(:resume, now)).map(resume => resume.entry.at).max()

  in_force = marks.filter_map(mark => {
    :pause(until) = mark.entry.act else return none
    is_resumed = last_resume is some(resumed) and resumed > mark.entry.at
    if mark.entry.at <= now < until and not is_resumed { (until, mark) } else { none }
  })

  (_, longest) = try in_force.max_by(((until, mark)) => (until, recency(mark)))
  longest.entry
}

// Ties are broken fully, so that the order of a history doesn't change what's cited.
fn recency(mark: Mark) -> (Moment, Int, Int, Str) {
  (mark.entry.at, mark.topic_depth, mark.channel_depth, mark.entry.id)
}
