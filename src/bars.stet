// The acceptances that don't lift a refusal for one lineage, because of where its topic has been.
//
// A past stay in a branch ranks as narrower than the branches that the topic joins later, which is
// wrong if those are within that very branch. No other order of the links would do, since the stay
// may have to outrank some that in turn outrank them. And a merged branch's name doesn't withdraw
// a refusal of one of its sources while the topic is away from that source.

import ./history { Entry }
import ./promises

// An acceptance by one name doesn't lift a refusal by another, if it's dated up to `until` or
// that's none.
pub data Bar { accepted: Text, refused: Text, until: Moment? }

pub fn is_barred(bars: [Bar], acceptance: Entry, refusal: Entry) -> Bool {
  claim result == promises.is_barred(bars, acceptance, refusal)

  bars.any(
    bar => bar.accepted == acceptance.topic
      and bar.refused == refusal.topic
      and not (bar.until is some(last) and acceptance.at > last)
  )
}
