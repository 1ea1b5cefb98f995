// What a person sends back from a settings screen, and what saving it comes to.

import ./history { Entry }
import ./screen { Scope }

// `ticked` has every box that the person has left ticked or newly ticked. Any other is unticked.
// A stop refuses a topic and a channel, each a leaf or a branch, with all that's added to them
// later.
pub data Form { ticked: List<Scope>, stops: List<Scope> = [] }

// The caller stores the entries. The boxes that are held back would have been accepted, but have
// been turned off since the screen was shown. Those to confirm are accepted, and are then
// unconfirmed or expired. Both lists are in the screen's order.
pub data Save {
  entries: List<Entry> = [],
  held_back: List<Scope> = [],
  to_confirm: List<Scope> = [],
}
