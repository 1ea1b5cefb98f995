// Finds the confirmations that a refusal cancels in those of a topic's lineages that it doesn't
// reach. A confirmation of a merged topic stands or falls for all of its sources. Any other is
// canceled for one source at a time, so that a later merge can't cost it.

import ./history { Entry }
import ./lineage { Lineage }

// A name, and the source that it's confirmed for, or none if it's confirmed for them all.
type Scope = (Text, Int?)

// For each scope that has a canceled confirmation, the latest refusal that reached a lineage in it.
pub type Cutoffs {
  pub readonly lineages: [Lineage],
  pub readonly merged: read Set<Text>,
  last_refusals: Map<Scope, Moment> = Map(),
}

pub fn Cutoffs.new(
  lineages: [Lineage],
  merged: Set<Text>,
  channel_path: [Text],
  history: [Entry],
  now: Moment,
) -> Cutoffs {
  var cutoffs = Cutoffs { lineages, merged }
  if lineages.size == 1 or not lineages.any(lineage => lineage.requires_confirmation()) {
    return cutoffs
  }

  for lineage in lineages {
    last = last_refusal(lineage, channel_path, history, now) else continue
    for entry in history {
      if entry.act is :confirm and entry.at < last and lineage.has_link_to(entry.topic) {
        scope = cutoffs.scope(entry.topic, lineage)
        cutoffs.last_refusals[scope] = max(last, cutoffs.last_refusals.get(scope) else last)
      }
    }
  }

  cutoffs
}

pub fn Cutoffs.cancels(self, confirmation: Entry, lineage: Lineage) -> Bool {
  @last_refusals.get(@scope(confirmation.topic, lineage)) is some(last) and last > confirmation.at
}

fn Cutoffs.scope(self, name: Str, lineage: Lineage) -> Scope {
  (name, if @merged.has(name) { none } else { lineage.source })
}

fn last_refusal(lineage: Lineage, channel_path: [Text], history: [Entry], now: Moment) -> Moment? {
  history
    .filter_map(entry => {
      is_refusal = entry.act is :refuse
        and entry.at <= now
        and lineage.depth(entry) is not none
        and channel_path.has(entry.channel)
      if is_refusal { entry.at } else { none }
    })
    .max()
}
