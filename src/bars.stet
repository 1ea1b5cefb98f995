// The acceptances that don't lift a refusal for one lineage, because of where its topic has been.
//
// A past stay in a branch ranks as narrower than the branches that the topic joins later, which is
// wrong if those are within that very branch. No other order of the links would do, since the stay
// may have to outrank some that in turn outrank them. And a merged branch's name doesn't withdraw
// a refusal of one of its sources while the topic is away from that source.

import ./history { Entry }
import ./promises

// An acceptance by one of some names doesn't lift a refusal by one of some others, if it's dated up
// to `until` or that's none. The lists are shared, since lineages are often copied.
pub data Bar { accepted: Frozen<List<Text>>, refused: Frozen<List<Text>>, until: Moment? }

pub fn Bar.new(take accepted: List<Text>, take refused: List<Text>, until: Moment?) -> Bar {
  Bar { accepted: Frozen.of(accepted), refused: Frozen.of(refused), until }
}

pub fn is_barred(bars: [Bar], acceptance: Entry, refusal: Entry) -> Bool {
  claim result == promises.is_barred(bars, acceptance, refusal)

  bars.any(
    bar => bar.accepted.has(acceptance.topic)
      and bar.refused.has(refusal.topic)
      and not (bar.until is some(last) and acceptance.at > last)
  )
}

pub spec fn Bar.is_only_about(self, name: Str) -> Bool {
  (every each in @accepted.value { each == name }) or every each in @refused.value { each == name }
}
