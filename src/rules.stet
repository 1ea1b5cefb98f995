// Decides one leaf topic, by one of its lineages, on one leaf channel.

part rules_proof

import ./decision { Decision }
import ./history { Act, Entry }
import ./lineage { Lineage, Topic }
import ./promises { Question, lies_beneath }

// An entry that bears on the question. A greater depth means a narrower name.
type Mark { entry: read Entry, topic_depth: Int, channel_depth: Int }

type Stance = accepted(Entry) | refused(Entry) | silent

pub fn decide(lineage: Lineage, channel_path: [Text], history: [Entry], now: Moment) -> Decision {
  spec question = Question { lineage, channel_path, now }

  claim (result is :refused(_)) == question.is_refused(history)
  claim if result.is_yes() { question.allows_yes(history) }
  claim if question.demands_yes(history) { result.is_yes() }
  claim if result.cited() is some(entry) { history.has(entry) and question.is_about(entry) }

  marks = history.filter_map(entry => mark(lineage, channel_path, entry))
  proof same_refusals(question, history, marks)
  wish: Decision = match stance(marks, now) {
    :refused(refusal) => :refused(refusal)
    :accepted(acceptance) => confirmed(lineage, marks, acceptance, now)
    :silent => if lineage.is_on_by_default(channel_path) { :on_by_default } else { :off_by_default }
  }

  // A pause is only cited if the answer would be yes without it.
  if wish.is_yes() and longest_pause(marks, now) is some(pause) { :paused(pause) } else { wish }
}

fn mark(lineage: Lineage, channel_path: [Text], entry: Entry) -> Mark? {
  topic_depth = try lineage.depth(entry)
  channel_depth = try channel_path.find(entry.channel)
  Mark { entry, topic_depth, channel_depth }
}

// Whether the entry is of this kind, and has been made by now.
fn Mark.is_a(self, act: Act, now: Moment) -> Bool { @entry.act == act and @entry.at <= now }

// Says where the person's acceptances and refusals left things at a given time.
fn stance(marks: [Mark], now: Moment) -> Stance {
  claim (result is :refused(_)) == any refusal in marks { stands(marks, refusal, now) }
  claim if result is :refused(entry) {
    any mark in marks { mark.entry == entry and stands(marks, mark, now) }
  }

  claim if result is :accepted(entry) {
    any mark in marks { mark.entry == entry and mark.is_a(:accept, now) }
  }

  claim if result is :silent {
    every mark in marks { not mark.is_a(:accept, now) }
  }

  refusals = marks.filter(mark => mark.is_a(:refuse, now))
  acceptances = latest_acceptances(marks, now)
  last_refusal = refusals.map(refusal => refusal.entry.at).max() else {
    return if acceptances.max_by(recency) is some(latest) {
      :accepted(latest.entry)
    } else {
      :silent
    }
  }

  standing = refusals.filter(
    refusal => not acceptances.any(acceptance => lifts(acceptance, refusal, last_refusal))
  )

  if standing.max_by(recency) is some(refusal) { return :refused(refusal.entry) }

  // A later, broader acceptance isn't cited, since it wouldn't have turned this on.
  lifting = acceptances.filter(
    acceptance => refusals.any(refusal => lifts(acceptance, refusal, last_refusal))
  )

  latest = lifting.max_by(recency) else panic("a refusal that doesn't stand has been lifted")
  :accepted(latest.entry)
}

// Returns the latest acceptance of each pair of names. It lifts all that an earlier one would, and
// leaving those out keeps a long history from taking quadratic time.
fn latest_acceptances(marks: [Mark], now: Moment) -> List<Mark> {
  claim every kept in result { marks.has(kept) and kept.is_a(:accept, now) }
  claim every mark in marks {
    if mark.is_a(:accept, now) { is_outdone(mark, result) }
  }

  var latest = List<Mark>()
  for mark in marks {
    if not mark.is_a(:accept, now) { continue }
    match latest.find_where(other => other.has_same_place(mark)) {
      some(at) => if recency(mark) > recency(latest[at]) { latest[at] = mark }
      none => latest.push(mark)
    }
  }

  latest
}

fn Mark.has_same_place(self, other: Mark) -> Bool {
  @topic_depth == other.topic_depth
    and @channel_depth == other.channel_depth
    and @entry.topic == other.entry.topic
}

// Accepting just what was refused withdraws that refusal for good. Accepting something narrower
// makes an exception, which any later refusal cancels. Nothing broader has any effect on it.
fn lifts(acceptance: Mark, refusal: Mark, last_refusal: Moment) -> Bool {
  same_topic = acceptance.entry.topic == refusal.entry.topic
  if same_topic and acceptance.channel_depth == refusal.channel_depth {
    return acceptance.entry.at > refusal.entry.at
  }

  (same_topic or acceptance.topic_depth > refusal.topic_depth)
    and acceptance.channel_depth >= refusal.channel_depth
    and acceptance.entry.at >= last_refusal
}

// Says what an acceptance that's in force amounts to. Each link that requires confirmation has to
// be satisfied, by its own time limit. A missing confirmation is reported before an expired one.
fn confirmed(lineage: Lineage, marks: [Mark], acceptance: Entry, now: Moment) -> Decision {
  claim result is :accepted(_) | :confirmed(_, _) | :unconfirmed(_) | :expired(_)
  claim result.cited() is some(entry)
    and (entry == acceptance or any mark in marks { mark.entry == entry and entry.at <= now })
  claim if result.is_yes() {
    every depth, link in lineage.links { is_satisfied(lineage, marks, link.topic, depth, now) }
  }

  claim if not lineage.requires_confirmation() { result.is_yes() }

  var decision = Decision.accepted(acceptance)
  for depth, link in lineage.links {
    invariant decision is :expired(_) or every at in 0..depth {
      is_satisfied(lineage, marks, lineage.links[at].topic, at, now)
    }

    if link.topic.confirmation is :not_needed { continue }
    confirmation =
      last_confirmation(lineage, marks, link.topic, depth, now) else return :unconfirmed(acceptance)
    if decision is :expired(_) { continue }
    has_expired = link.topic.confirmation is :good_for(span) and now - confirmation.at >= span
    decision = if has_expired {
      :expired(confirmation)
    } else {
      :confirmed(acceptance, confirmation)
    }
  }

  decision
}

// Returns the latest confirmation of a topic that requires one, unless there was no acceptance for
// it to back up or a refusal has come since. One that names a broader topic doesn't count, or it
// would confirm topics that didn't exist yet.
fn last_confirmation(
  lineage: Lineage,
  marks: [Mark],
  topic: Topic,
  depth: Int,
  now: Moment,
) -> Entry? {
  claim if result is some(entry) {
    any mark in marks {
      mark.entry == entry and confirms(lineage, marks, mark, topic, depth, now)
    }
  }

  confirmations = marks.filter(
    mark => mark.entry.act is :confirm
      and mark.entry.at <= now
      and (mark.entry.topic == topic.name
        or (mark.topic_depth > depth and lineage.is_beneath(mark.entry.topic, depth)))
  )

  latest = (try confirmations.max_by(recency)).entry
  is_canceled = marks.any(mark => mark.entry.act is :refuse and latest.at < mark.entry.at <= now)
  if not is_canceled and stance(marks, latest.at) is :accepted(_) { latest } else { none }
}

// Of the pauses that are in force, returns the one that ends last.
fn longest_pause(marks: [Mark], now: Moment) -> Entry? {
  claim if result is some(entry) {
    any mark in marks { mark.entry == entry and is_pausing(marks, mark, now) }
  }

  claim if result is none {
    every mark in marks { not is_pausing(marks, mark, now) }
  }

  last_resume = marks.filter(mark => mark.is_a(:resume, now)).map(resume => resume.entry.at).max()

  in_force = marks.filter_map(mark => {
    :pause(until) = mark.entry.act else return none
    is_resumed = last_resume is some(resumed) and resumed > mark.entry.at
    if mark.entry.at <= now < until and not is_resumed { (until, mark) } else { none }
  })

  (_, longest) = try in_force.max_by(((until, mark)) => (until, recency(mark)))
  longest.entry
}

// Ties are broken fully, so that the order of a history doesn't change what's cited.
fn recency(mark: Mark) -> (Moment, Int, Int, Str) {
  (mark.entry.at, mark.topic_depth, mark.channel_depth, mark.entry.id)
}
