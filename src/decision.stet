// An answer, with the reason for it.

import json { Json }
import ./history { Entry }
import ./reasons { outlasts }
import ./tree { root }

pub type Decision =
  | accepted(Entry)
  | confirmed(acceptance: Entry, confirmation: Entry)
  | on_by_default
  | refused(Entry)
  | off_by_default
  | unconfirmed(acceptance: Entry)
  | expired(confirmation: Entry)
  | paused(Entry)

pub Decision is Json

pub fn Decision.is_yes(self) -> Bool {
  match self {
    :accepted(_) | :confirmed(_, _) | :on_by_default => true
    :refused(_) | :off_by_default | :unconfirmed(_) | :expired(_) | :paused(_) => false
  }
}

// Returns the entry that's responsible, or none if a default is.
pub fn Decision.cited(self) -> Entry? {
  match self {
    :accepted(entry) | :confirmed(entry, _) => entry
    :refused(entry) | :unconfirmed(entry) | :expired(entry) | :paused(entry) => entry
    :on_by_default | :off_by_default => none
  }
}

pub Decision is Shown {
  fn text(self) -> Text {
    match self {
      :accepted(entry) => "yes: accepted {about(entry)}"
      :confirmed(entry, confirmation) =>
        "yes: accepted {about(entry)}, confirmed at {confirmation.at}"
      :on_by_default => "yes: on by default"
      :refused(entry) => "no: refused {about(entry)}"
      :off_by_default => "no: off by default"
      :unconfirmed(entry) => "no: accepted {about(entry)}, but hasn't confirmed"
      :expired(entry) => "no: confirmed {about(entry)}, but that has expired"
      :paused(entry) => "no: paused {about(entry)}"
    }
  }
}

fn about(entry: Entry) -> Text {
  topic: Str = if entry.topic == root { "everything" } else { entry.topic }
  channel = if entry.channel == root { "" } else { " by {entry.channel}" }
  "{topic}{channel} at {entry.at}"
}

// Returns the decision that speaks for several things at once, which is a no if any of them is.
// Among those of one kind, it's the pause that ends last, or else the one that cites the latest
// entry.
internal fn combined(decisions: [Decision]) -> Decision {
  require not decisions.is_empty()

  claim decisions.has(result)
  claim result.is_yes() == every each in decisions { each.is_yes() }
  claim (result is :refused(_)) == any each in decisions { each is :refused(_) }

  // After a refusal come the default, a missing confirmation, an expired one and a pause. A yes
  // cites a confirmation if any was needed.
  claim every each in decisions {
    match each {
      :off_by_default => result is :refused(_) | :off_by_default
      :unconfirmed(_) => result is :refused(_) | :off_by_default | :unconfirmed(_)
      :expired(_) => result is not :paused(_)
      :confirmed(_, _) => result is not :accepted(_) | :on_by_default
      else => true
    }
  }

  claim every each in decisions {
    every pause: Entry {
      if outlasts(each, pause) { outlasts(result, pause) }
    }
  }

  decisions.max_by(each => (weight(each), paused_until(each), each.cited()?.at else Moment.epoch()))
    else panic("the list isn't empty")
}

fn paused_until(decision: Decision) -> Moment {
  :paused(entry) = decision else return Moment.epoch()
  :pause(until) = entry.act else panic("what's paused cites a pause")
  until
}

// Every no outweighs every yes. The more that it would take to undo a no, the more it weighs.
table weight(decision: Decision) -> Int {
  :on_by_default   => 0
  :accepted(_)     => 1
  :confirmed(_, _) => 2
  :paused(_)       => 3
  :expired(_)      => 4
  :unconfirmed(_)  => 5
  :off_by_default  => 6
  :refused(_)      => 7
}
