// How a renaming or a merge bears on the answers, in a catalog that has been reorganized at random.

import consent { Act, Topic }
import ../samples { day, said }
import ./plumbing { Move, pick }
import ./steps { Rounds, Step, empty, move_picked, rename, take_step, world_after }
import ./world { World }

type Moves = List<Move> where it.size <= 8

// Makes some moves, and ends by emptying a branch that may have been renamed partway through them.
fn after_emptying(moves: Moves, renamed_at: Int?) -> World {
  var world = world_after([]), branch: Text = "account"
  for at, move in moves {
    if at == renamed_at { branch = rename(edit world, branch) }

    // A renamed branch keeps its place, so the same numbers pick the same topics.
    move_picked(edit world, move)
    if not world.tree.names().has(branch) { return world }
  }

  empty(edit world, branch)
  world
}

test "refusing an emptied branch works the same whether or not it was renamed" (moves: Moves) {
  plain = after_emptying(moves, none)
  no = said(:refuse, "account", plain.today + 1)
  then = day(plain.today + 2)
  for at in 0..moves.size {
    renamed = after_emptying(moves, at)
    for name in plain.tree.names() {
      yes = said(:accept, name, plain.today + 2)
      for leaf in plain.tree.leaves() {
        // An old name already reaches what left after the renaming, and its refusals stay as
        // strong.
        earlier = said(:refuse, "account", plain.today)
        if renamed.catalog.decide([earlier, yes], leaf, "sms", then) is :refused(_) {
          expect renamed.catalog.decide([no, yes], leaf, "sms", then) == :refused(no)
        } else {
          expect renamed.catalog.decide([no, yes], leaf, "sms", then)
            == plain.catalog.decide([no, yes], leaf, "sms", then)
        }
      }
    }
  }
}

test "at one instant a source and its new name never lift each other's refusal" (
  rounds: Rounds,
  last: Step,
) {
  var world = world_after(rounds)
  take_step(edit world, last)
  leaves = world.tree.leaves()
  then = day(world.today + 1)
  for heir, sources in world.sources {
    for source in sources {
      for on in 0..=world.today + 1 {
        for (refused, accepted) in [(source, heir), (heir, source)] {
          no = said(:refuse, refused, on)
          history = [no, said(:accept, accepted, on)]
          for leaf in leaves {
            if world.catalog.decide([no], leaf, "email", then) == :refused(no) {
              expect world.catalog.decide(history, leaf, "email", then) == :refused(no)
            }
          }
        }
      }
    }
  }
}

test "accepting a renamed topic does what accepting it would have without the renaming" (
  rounds: Rounds,
  picked: u8,
  moves: Moves,
) {
  var plain = world_after(rounds), renamed = copy plain
  old_name = plain.tree.pick_topic(picked)
  new_name = rename(edit renamed, old_name)
  for move in moves {
    move_picked(edit plain, move)
    move_picked(edit renamed, move)
  }

  on = plain.today + 1
  afterward = [said(:refuse, "all", on + 1), said(:accept, "all", on + 2)]
  for at, leaf in plain.tree.leaves() {
    for refused in plain.names_of([old_name]) {
      no = said(:refuse, refused, 0)
      for now in [day(on), day(on + 2)] {
        expect renamed.catalog.state(
          [no, said(:accept, new_name, on)] + afterward,
          renamed.tree.leaves()[at],
          "email",
          now,
        ) == plain.catalog.state([no, said(:accept, old_name, on)] + afterward, leaf, "email", now)
      }
    }
  }
}

test "merging two topics and moving them gives the same answers in either order" (
  rounds: Rounds,
  leaf: u8,
  branch: u8,
) {
  world = world_after(rounds)
  under = world.tree.pick_branch(branch)
  one = pick(world.tree.leaves(), leaf)
  var catalog = copy world.catalog
  catalog.add_topic(Topic { name: "other", on_by_default: ["all"] }, under: world.tree.parent(one))
  today = world.today + 1

  var merged_first = copy catalog, moved_first = copy catalog
  merged_first.merge([one, "other"], Topic { name: "both" })
  merged_first.move("both", under, day(today))
  for source in [one, "other"] { moved_first.move(source, under, day(today)) }
  moved_first.merge([one, "other"], Topic { name: "both" })

  for name in world.used_names {
    for source in [one, "other"] {
      for (first, second) in [
        (Act.refuse, Act.accept),
        (:pause(day(99)), :resume),
        (:accept, :confirm),
      ] {
        history = world.history + [said(first, name, today - 1), said(second, source, today)]
        expect merged_first.state(history, "both", "email", day(today))
          == moved_first.state(history, "both", "email", day(today))
      }
    }
  }
}
