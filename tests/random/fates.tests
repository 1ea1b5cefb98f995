// What a call says of a topic that random reorganizations have retired.

import consent { Topic }
import ../samples { day }
import ./steps { Rounds, world_after }

test "each call that needs a topic says what became of it" (rounds: Rounds) {
  world = world_after(rounds)
  var catalog = copy world.catalog
  now = day(world.today)
  new = Topic { name: "new" }
  for name, fate in world.fates {
    words = "the topic {name} {fate}"
    expect catalog.decide([], name, "all", now) fails e and "{e}" == words
    expect catalog.state([], name, "all", now) fails e and "{e}" == words
    expect catalog.channel_overview([], name, now) fails e and "{e}" == words
    expect catalog.add_topic(new, under: name) fails e and "{e}" == words
    expect catalog.add_branch(new, above: name) fails e and "{e}" == words
    expect catalog.split(name, [new]) fails e and "{e}" == words
    expect catalog.merge([name], new) fails e and "{e}" == words
    expect catalog.move(name, under: "all", at: now) fails e and "{e}" == words
    expect catalog.move(world.tree.leaves()[0], under: name, at: now) fails e and "{e}" == words
    expect catalog.drop(name, now) fails e and "{e}" == words
  }
}
