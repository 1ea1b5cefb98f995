// What became of a topic that's no longer in the tree.

// A topic is replaced by a split or a merge. A branch is emptied when a move or a drop takes its
// last subtopic. A topic keeps the fate that it was retired with, whatever becomes of its heirs.
pub type Fate = replaced | emptied(at: Moment) | dropped(at: Moment)
