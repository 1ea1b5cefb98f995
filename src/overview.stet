// Which branches of a tree are on, off or mixed.

import ./decision { Decision }
import ./tree { Tree, root }

pub type State = on | off | mixed

// The root's depth is 0.
pub data Row { name: Text, depth: Int, state: State }

pub fn state_of(decisions: [Decision]) -> State {
  if decisions.all(decision => decision.is_yes()) { return :on }
  if decisions.any(decision => decision.is_yes()) { :mixed } else { :off }
}

pub data Leaf { name: Text, state: State }

// Returns a row for each node, in the order of an outline, given the state of every leaf.
pub fn rows(tree: Tree, leaves: [Leaf]) -> List<Row> {
  claim lists(result, tree)
  claim every row in result { sums_up(row.state, row.name, tree, leaves) }

  var states = Map<Text, State>()
  for done, leaf in leaves {
    invariant every name: Text { sums_up(states.get(name), name, tree, leaves[..done]) }

    add_state(edit states, tree.path(leaf.name), leaf.state)
  }

  tree.branch(root).map(name => Row { name, depth: tree.path(name).size - 1, state: states[name] })
}

fn add_state(edit states: Map<Text, State>, names: [Text], state: State) {
  claim every name: Text {
    was = (old states).get(name)
    if not names.has(name) {
      states.get(name) == was
    } else {
      states.get(name) == if was is none or was == state { state } else { State.mixed }
    }
  }

  for name in names {
    edit so_far = states.get_or_insert(name, state)
    if so_far != state { so_far = :mixed }
  }
}

// Whether there's a row for each node, at its depth, and for nothing else.
pub spec fn lists(listed: [Row], tree: Tree) -> Bool {
  opaque
  (every row in listed {
    tree.has(row.name) and row.depth == tree.path(row.name).size - 1
  })
    and every name: Text {
      if tree.has(name) {
        any row in listed { row.name == name }
      }
    }
}

// Whether a branch's state is right for some leaves. It has none if none of them is beneath it.
pub spec fn sums_up(so_far: State?, top: Str, tree: Tree, leaves: [Leaf]) -> Bool {
  opaque
  (so_far is none or so_far == State.on) == are_all(:on, top, tree, leaves)
    and (so_far is none or so_far == State.off) == are_all(:off, top, tree, leaves)
}

pub spec fn are_all(state: State, top: Str, tree: Tree, leaves: [Leaf]) -> Bool {
  every leaf in leaves {
    if tree.is_within(leaf.name, top) { leaf.state == state }
  }
}
