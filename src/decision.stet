// An answer, with the reason for it.

import ./history { Entry }

pub type Decision =
  | accepted(Entry)
  | on_by_default
  | refused(Entry)
  | off_by_default
  | paused(Entry)

pub fn Decision.is_yes(self) -> Bool {
  match self {
    :accepted(_) | :on_by_default => true
    :refused(_) | :off_by_default | :paused(_) => false
  }
}

// Returns the entry that's responsible, or none if a default is.
pub fn Decision.cited(self) -> Entry? {
  match self {
    :accepted(entry) | :refused(entry) | :paused(entry) => entry
    :on_by_default | :off_by_default => none
  }
}

// Returns the decision that speaks for several things at once, which is a no if any of them is.
// Among those of one kind, it's the one that cites the latest entry.
internal fn combined(decisions: [Decision]) -> Decision {
  require not decisions.is_empty()

  decisions.max_by(each => (weight(each), each.cited()?.at else Moment.epoch()))
    else panic("the list isn't empty")
}

// Every no outweighs every yes. The more that it would take to undo a no, the more it weighs.
table weight(decision: Decision) -> Int {
  :on_by_default  => 0
  :accepted(_)    => 1
  :paused(_)      => 2
  :off_by_default => 3
  :refused(_)     => 4
}
