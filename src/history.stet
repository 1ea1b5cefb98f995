// What a person has said. Their history is a list of entries, in any order.

import json { Json }

// A pause silences what it names up to a given time, and leaves the person's choices as they are.
// A resume ends every earlier pause, for just what it names. A confirmation backs up an acceptance
// that's in force, and isn't one itself.
pub type Act = accept | refuse | confirm | pause(until: Moment) | resume

// The topic and the channel may each be a leaf or a branch. The id is the caller's own, such as a
// row's key, and comes back when the entry is cited.
pub data Entry is Json { act: Act, topic: Text, channel: Text, at: Moment, id: Text = "" }
