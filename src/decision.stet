// An answer, with the reason for it.

import ./history { Entry }

pub type Decision = accepted(Entry) | on_by_default | refused(Entry) | off_by_default

pub fn Decision.is_yes(self) -> Bool {
  match self {
    :accepted(_) | :on_by_default => true
    :refused(_) | :off_by_default => false
  }
}

// Returns the entry that's responsible, or none if a default is.
pub fn Decision.cited(self) -> Entry? {
  match self {
    :accepted(entry) | :refused(entry) => entry
    :on_by_default | :off_by_default => none
  }
}
