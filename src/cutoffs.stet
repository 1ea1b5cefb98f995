// Finds the confirmations that a refusal cancels in those of a topic's lineages that it doesn't
// reach. A confirmation of the topic itself, or of a merged one, stands or falls for all of its
// sources. Any other is canceled for one source at a time, so that a later merge can't cost it.

import ./history { Entry }
import ./lineage { Lineage }
import ./promises { Kin, Question, is_refused_after }
import ./reasons

// A name, and the source that it's confirmed for, or none if it's confirmed for them all.
type Scope = (Text, Int?)

// For each scope that has a canceled confirmation, the latest refusal that reached a lineage in it.
pub type Cutoffs {
  topic: Str,
  lineages: [Lineage],
  confirmed_as_one: read Set<Text>,
  last_refusals: Map<Scope, Moment> = Map(),
}

pub fn Cutoffs.new(
  topic: Str,
  lineages: [Lineage],
  confirmed_as_one: Set<Text>,
  channel_path: [Text],
  history: [Entry],
  now: Moment,
) -> Cutoffs {
  spec kin = Kin { topic, lineages, confirmed_as_one }

  claim identical(result.kin(), kin)
  claim every lineage in lineages {
    result.fit(Question { lineage, channel_path, now, kin }, history)
  }

  var cutoffs = Cutoffs { topic, lineages, confirmed_as_one }
  if lineages.size == 1 or not lineages.any(lineage => lineage.requires_confirmation()) {
    return cutoffs
  }

  for done, lineage in lineages {
    invariant every entry in history {
      every own in lineages {
        if entry.act is :confirm {
          cutoffs.cancels(entry, own) == any other in lineages[..done] {
            cutoffs.scope(entry.topic, other) == cutoffs.scope(entry.topic, own)
              and other.has_link_to(entry.topic)
              and is_refused_after(other, channel_path, now, history, entry.at)
          }
        }
      }
    }

    if last_refusal(lineage, channel_path, history, now) is some(last) {
      cutoffs.add(lineage, last, history)
    }
  }

  cutoffs
}

pub fn Cutoffs.cancels(self, confirmation: Entry, lineage: Lineage) -> Bool {
  @last_refusals.get(@scope(confirmation.topic, lineage)) is some(last) and last > confirmation.at
}

// Cancels the confirmations that came before a lineage's last refusal.
fn Cutoffs.add(edit self, refused: Lineage, last: Moment, history: [Entry]) {
  claim identical(self, Cutoffs { ..old self, last_refusals: @last_refusals })
  claim every entry in history {
    every own: Lineage {
      if entry.act is :confirm {
        @cancels(entry, own)
          == ((old self).cancels(entry, own)
            or (@scope(entry.topic, own) == @scope(entry.topic, refused)
              and refused.has_link_to(entry.topic)
              and entry.at < last))
      }
    }
  }

  for done, entry in history {
    invariant every each: Entry {
      every own: Lineage {
        is_added = @scope(each.topic, own) == @scope(each.topic, refused)
          and refused.has_link_to(each.topic)
          and each.at < last
        (if @cancels(each, own) { (old self).cancels(each, own) or is_added })
          and if (old self).cancels(each, own)
              or (is_added and each.act is :confirm and history[..done].has(each)) {
                @cancels(each, own)
              }
      }
    }

    if entry.act is :confirm and entry.at < last and refused.has_link_to(entry.topic) {
      scope = @scope(entry.topic, refused)
      @last_refusals[scope] = max(last, @last_refusals.get(scope) else last)
    }
  }
}

fn Cutoffs.scope(self, name: Str, lineage: Lineage) -> Scope {
  (name, if name == @topic or @confirmed_as_one.has(name) { none } else { lineage.source })
}

fn last_refusal(lineage: Lineage, channel_path: [Text], history: [Entry], now: Moment) -> Moment? {
  claim every time: Moment {
    is_refused_after(lineage, channel_path, now, history, time)
      == (result is some(last) and last > time)
  }

  refusals = history.filter_map(entry => {
    is_refusal = entry.act is :refuse
      and entry.at <= now
      and lineage.depth(entry) is not none
      and channel_path.has(entry.channel)
    if is_refusal { entry.at } else { none }
  })

  refusals.max()
}

pub spec fn Cutoffs.kin(self) -> Kin {
  opaque
  Kin { topic: @topic, lineages: @lineages, confirmed_as_one: @confirmed_as_one }
}

// Whether these cancel just the right confirmations. They may leave out those that don't matter,
// and those that a refusal in the question's own lineage cancels.
pub spec fn Cutoffs.fit(self, question: Question, history: [Entry]) -> Bool {
  opaque
  not reasons.is_strict(question.lineage) or every entry in history {
    if entry.act is :confirm and question.is_canceled(history, entry) {
      @cancels(entry, question.lineage)
        or any other in history { question.is_refusal(other) and other.at > entry.at }
    } else {
      entry.act is not :confirm or not @cancels(entry, question.lineage)
    }
  }
}
