// The exact answer to a question, and what its reason and the entry that it cites have to mean.
// Like promises.stet, this is only for claims.

import ./decision { Decision }
import ./history { Entry }
import ./lineage { Lineage }
import ./promises { Question, follows_return, lies_beneath }

pub spec fn is_yes(question: Question, history: [Entry]) -> Bool {
  is_wanted(question, history) and question.honors_pauses(history)
}

// Whether the answer would be yes if nothing were paused.
pub spec fn is_wanted(question: Question, history: [Entry]) -> Bool {
  (is_accepted(question, history) and is_confirmed(question, history))
    or (is_silent(question, history) and is_on_by_default(question.lineage, question.channel_path))
}

// The exact answer keeps the promises, which are worded without it.
pub proof fn keeps_promises(question: Question, history: [Entry]) {
  claim if is_yes(question, history) { question.allows_yes(history) }
  claim if question.demands_yes(history) { is_yes(question, history) }
}

// Whether a decision's reason is true, and it cites the entries that are responsible.
pub spec fn explains(decision: Decision, question: Question, history: [Entry]) -> Bool {
  opaque
  match decision {
    :on_by_default | :off_by_default => is_silent(question, history)
      and (decision is :on_by_default) == is_on_by_default(question.lineage, question.channel_path)
    :refused(refusal) => is_last_standing(question, history, refusal)
    :accepted(acceptance) =>
      is_decisive(question, history, acceptance) and not is_strict(question.lineage)
    :confirmed(acceptance, confirmation) => is_decisive(question, history, acceptance)
      and any depth in 0..question.lineage.links.size {
        is_last_backing(question, history, confirmation, depth)
          and is_fresh(question, confirmation, depth)
      }
    :unconfirmed(acceptance) =>
      is_decisive(question, history, acceptance) and lacks_confirmation(question, history)
    :expired(confirmation) => is_accepted(question, history)
      and not lacks_confirmation(question, history)
      and any depth in 0..question.lineage.links.size {
        is_last_backing(question, history, confirmation, depth)
          and not is_fresh(question, confirmation, depth)
      }
    :paused(pause) => is_wanted(question, history) and is_longest_pause(question, history, pause)
  }
}

pub spec fn is_silent(question: Question, history: [Entry]) -> Bool {
  every entry in history {
    not question.is_acceptance(entry) and not question.is_refusal(entry)
  }
}

pub spec fn is_strict(lineage: Lineage) -> Bool {
  any link in lineage.links { link.topic.confirmation is not :not_needed }
}

// Whether no confirmation is needed, and the narrowest default covers the channel.
pub spec fn is_on_by_default(lineage: Lineage, channel_path: [Text]) -> Bool {
  opaque
  not is_strict(lineage) and any at, link in lineage.links {
    link.topic.on_by_default is some(channels)
      and (any channel in channels { channel_path.has(channel) })
      and every below in at + 1..lineage.links.size {
        lineage.links[below].topic.on_by_default is none
      }
  }
}

pub spec fn is_last_standing(question: Question, history: [Entry], refusal: Entry) -> Bool {
  opaque
  history.has(refusal) and question.stands(history, refusal) and every other in history {
    if question.stands(history, other) { other.at <= refusal.at }
  }
}

pub spec fn is_accepted(question: Question, history: [Entry]) -> Bool {
  opaque
  not question.is_refused(history) and any entry in history { question.is_acceptance(entry) }
}

// Whether this is the latest acceptance that lifts a refusal, or if there's none to lift, the
// latest.
pub spec fn is_decisive(question: Question, history: [Entry], acceptance: Entry) -> Bool {
  opaque
  history.has(acceptance) and has_effect(question, history, acceptance) and every other in history {
    if has_effect(question, history, other) { other.at <= acceptance.at }
  }
}

pub spec fn has_effect(question: Question, history: [Entry], acceptance: Entry) -> Bool {
  question.is_acceptance(acceptance)
    and ((every entry in history { not question.is_refusal(entry) }) or any entry in history {
      question.is_refusal(entry) and question.overrides(history, acceptance, entry)
    })
}

pub spec fn is_confirmed(question: Question, history: [Entry]) -> Bool {
  every depth in 0..question.lineage.links.size { is_met(question, history, depth) }
}

// Whether the link at a given position needs no confirmation, or has a good one.
pub spec fn is_met(question: Question, history: [Entry], depth: Int) -> Bool {
  not is_required(question, depth) or any entry in history {
    backs_up(question, history, entry, depth) and is_fresh(question, entry, depth)
  }
}

pub spec fn lacks_confirmation(question: Question, history: [Entry]) -> Bool {
  any depth in 0..question.lineage.links.size { is_missing(question, history, depth) }
}

pub spec fn is_missing(question: Question, history: [Entry], depth: Int) -> Bool {
  is_required(question, depth)
    and every entry in history { not backs_up(question, history, entry, depth) }
}

pub spec fn is_required(question: Question, depth: Int) -> Bool {
  question.lineage.links.get(depth) is some(link) and link.topic.confirmation is not :not_needed
}

pub spec fn is_fresh(question: Question, confirmation: Entry, depth: Int) -> Bool {
  if question.lineage.links.get(depth) is some(link)
      and link.topic.confirmation is :good_for(span) {
    question.now - confirmation.at < span
  } else {
    true
  }
}

// Whether an entry confirms the link at a given position, or something beneath it.
pub spec fn is_confirmation(question: Question, entry: Entry, depth: Int) -> Bool {
  entry.act is :confirm
    and question.is_about(entry)
    and question.lineage.links.get(depth) is some(link)
    and (entry.topic == link.topic.name
      or ((question.lineage.depth(entry) else 0) > depth
        and lies_beneath(question.lineage, entry.topic, depth))
      or follows_return(question.lineage, entry, depth))
}

// Whether a confirmation was made while an acceptance was in force, with no refusal since.
pub spec fn backs_up(question: Question, history: [Entry], entry: Entry, depth: Int) -> Bool {
  opaque
  is_confirmation(question, entry, depth)
    and is_accepted(as_of(question, entry.at), history)
    and not question.is_canceled(history, entry)
    and every other in history {
      if question.is_refusal(other) { other.at <= entry.at }
    }
}

pub spec fn as_of(question: Question, now: Moment) -> Question { Question { ..question, now } }

pub spec fn is_last_backing(
  question: Question,
  history: [Entry],
  entry: Entry,
  depth: Int,
) -> Bool {
  is_required(question, depth)
    and history.has(entry)
    and backs_up(question, history, entry, depth)
    and every other in history {
      if backs_up(question, history, other, depth) { other.at <= entry.at }
    }
}

pub spec fn is_pausing(question: Question, history: [Entry], pause: Entry) -> Bool {
  pause.act is :pause(until)
    and question.is_about(pause)
    and question.now < until
    and every entry in history {
      if entry.act is :resume and question.is_about(entry) { entry.at <= pause.at }
    }
}

pub spec fn is_longest_pause(question: Question, history: [Entry], pause: Entry) -> Bool {
  opaque
  history.has(pause) and is_pausing(question, history, pause) and every other in history {
    if is_pausing(question, history, other) and other.act is :pause(end) {
      pause.act is :pause(until) and end <= until
    }
  }
}

// Whether a decision is a no, and if a pause is its reason, that ends no sooner than a given one.
pub spec fn outlasts(decision: Decision, pause: Entry) -> Bool {
  opaque
  not decision.is_yes()
    and if decision is :paused(cited) {
      cited.act is :pause(until) and pause.act is :pause(end) and end <= until
    }
}

// Whether all that a longer history adds for a lineage is refusals and pauses.
pub spec fn only_adds_opt_outs(lineage: Lineage, history: [Entry], longer: [Entry]) -> Bool {
  (every entry in history { longer.has(entry) }) and every entry in longer {
    history.has(entry) or lineage.depth(entry) is none or entry.act is :refuse | :pause(_)
  }
}

pub proof fn opting_out_turns_nothing_on(question: Question, history: [Entry], longer: [Entry]) {
  require only_adds_opt_outs(question.lineage, history, longer) and is_yes(question, longer)

  claim is_yes(question, history)

  opting_out_accepts_nothing(question, history, longer)
  prove every entry in longer {
    every depth: Int {
      if backs_up(question, longer, entry, depth) {
        history.has(entry) and backs_up(question, history, entry, depth)
      }
    }
  }
}

proof fn opting_out_accepts_nothing(question: Question, history: [Entry], longer: [Entry]) {
  require only_adds_opt_outs(question.lineage, history, longer)

  claim if is_accepted(question, longer) { is_accepted(question, history) }
}

// Entries that reach none of a topic's lineages on a channel don't change its answer there.
pub proof fn strangers_change_nothing(question: Question, history: [Entry], longer: [Entry]) {
  require question.kin.lineages.has(question.lineage)
    and every entry in history { longer.has(entry) }
  require every entry in longer {
    history.has(entry)
      or not question.channel_path.has(entry.channel)
      or every lineage in question.kin.lineages { lineage.depth(entry) is none }
  }

  claim is_yes(question, longer) == is_yes(question, history)

  prove every now: Moment {
    is_accepted(as_of(question, now), longer) == is_accepted(as_of(question, now), history)
  }

  prove is_accepted(question, longer) == is_accepted(question, history)

  prove every entry: Entry {
    every depth: Int {
      backs_up(question, longer, entry, depth) == backs_up(question, history, entry, depth)
    }
  }
}
