// What a person has said. Their history is a list of entries, in any order.

import json { Json }

pub type Act = accept | refuse

// The topic and the channel may each be a leaf or a branch. The id is the caller's own, such as a
// row's key, and comes back when the entry is cited.
pub data Entry is Json { act: Act, topic: Text, channel: Text, at: Moment, id: Text = "" }
