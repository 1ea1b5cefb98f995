// What a person sends back from a settings screen, and what saving it comes to.

import ./history { Entry }
import ./screen { Scope }

// `ticked` has every box that the person has left ticked or newly ticked. Any other is unticked.
pub data Form { ticked: List<Scope> }

// The caller stores the entries.
pub data Save { entries: List<Entry> = [] }
