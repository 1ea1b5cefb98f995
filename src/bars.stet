// Exceptions to the order of a lineage's links. A topic's past stay in a branch ranks as narrower
// than the branches that it joins later, which is wrong if those are within that very branch. No
// other order would do, since the stay may have to outrank some that in turn outrank them.

import ./history { Entry }
import ./promises

// An acceptance by one name, dated up to a given time, doesn't lift a refusal by another.
pub data Bar { accepted: Text, refused: Text, until: Moment }

pub fn is_barred(bars: [Bar], acceptance: Entry, refusal: Entry) -> Bool {
  claim result == promises.is_barred(bars, acceptance, refusal)

  bars.any(
    bar => bar.accepted == acceptance.topic
      and bar.refused == refusal.topic
      and acceptance.at <= bar.until
  )
}
