// What a settings screen shows for a tree.

import ./decision { Decision }
import ./tree { Tree, root }

pub type State = on | off | mixed

// The root's depth is 0.
pub data Row { name: Text, depth: Int, state: State }

pub fn state_of(decisions: [Decision]) -> State {
  if decisions.all(decision => decision.is_yes()) { return :on }
  if decisions.any(decision => decision.is_yes()) { :mixed } else { :off }
}

// Returns a row for each node, in the order of an outline. Each leaf is asked for its state once.
pub fn rows(tree: Tree, state_of_leaf: fn(Str) -> State) -> List<Row> {
  var states = Map<Text, State>()
  for leaf in tree.leaves(root) {
    state = state_of_leaf(leaf)
    for name in tree.path(leaf) {
      edit so_far = states.get_or_insert(name, state)
      if so_far != state { so_far = :mixed }
    }
  }

  tree.branch(root).map(name => Row { name, depth: tree.path(name).size - 1, state: states[name] })
}
