// The acceptances that don't lift a refusal for one lineage, because of where its topic has been.
//
// A past stay in a branch ranks as narrower than the branches that the topic joins later, which is
// wrong if those are within that very branch. No other order of the links would do, since the stay
// may have to outrank some that in turn outrank them. And a merged branch's name doesn't withdraw
// a refusal of one of its sources while the topic is away from that source.

part of lineage

// An acceptance by one of some names doesn't lift a refusal by one of some others, if it's dated up
// to `until` or that's none. The lists are shared, since lineages are often copied.
pub data Bar { accepted: Frozen<List<Text>>, refused: Frozen<List<Text>>, until: Moment? }

pub fn Bar.new(take accepted: List<Text>, take refused: List<Text>, until: Moment?) -> Bar {
  Bar { accepted: Frozen.of(accepted), refused: Frozen.of(refused), until }
}

pub fn is_barred(bars: [Bar], acceptance: Entry, refusal: Entry) -> Bool {
  claim result == promises.is_barred(bars, acceptance, refusal)

  bars.any(
    bar => bar.accepted.has(acceptance.topic)
      and bar.refused.has(refusal.topic)
      and not (bar.until is some(last) and acceptance.at > last)
  )
}

fn Lineage.with_bars(take self, take added: List<Bar>) -> Lineage {
  claim result == Lineage { ..old self, bars: old @bars + old added }
  claim every person: Person {
    (any yes in person.history {
      any no in person.history { promises.is_barred(old added, yes, no) }
    }) or person.refuses(result) == person.refuses(old self)
  } by {
    barred_alike(old self, result, person)
  }

  @bars.append(added)
  self
}

// Returns the bars on a new name. It has those of the one whose place it takes. If it's a merged
// one, it doesn't speak for a source that the topic has left, until that comes back.
fn Lineage.bars_for(self, heir: Str, displaced: Str, merged_from: Predecessors) -> List<Bar> {
  claim every bar in result { bar.is_only_about(heir) }

  var bars = @bars
    .filter(bar => bar.refused.has(displaced))
    .map(bar => Bar { ..bar, refused: Frozen.of([heir]) })
  if not merged_from.has(heir, displaced) { return bars }
  for bar in @bars {
    if bar.accepted.has(displaced) { bars.push(Bar { ..bar, accepted: Frozen.of([heir]) }) }
  }

  at = @position(displaced)
  var own = Set<Text>(), others = Set<Text>()
  for link in @links[at + 1..] {
    name = link.topic.name
    if name == displaced or merged_from.has(displaced, name) {
      own.add(name)
    } else if merged_from.has(heir, name) {
      others.add(name)
    }
  }

  if not others.is_empty() { bars.push(Bar([heir], others.keys(), until: none)) }
  if @links[at].joined_at is some(returned) and not own.is_empty() {
    bars.push(Bar([heir], own.keys(), until: returned))
  }

  bars
}

// Keeps each past stay in a branch that's above the topic from making exceptions to refusals of the
// narrower ones that it joins. A merged topic and its sources have a rule of their own.
fn Lineage.bars_on_past_stays(
  self,
  breadths: Map<Text, Int>,
  route: Route,
  merged_from: Predecessors,
) -> List<Bar> {
  var stays = Set<Text>(), joined = Set<Text>()
  for link in @links {
    breadth = breadths.get(link.topic.name) else continue
    if not link.is_open() { stays.add(link.topic.name) }
    if breadth > breadths[route.fork] { joined.add(link.topic.name) }
  }

  var by_broader = Map<List<Text>, List<Text>>()
  for narrow in joined {
    broader = stays.filter(
      name => breadths[name] < breadths[narrow]
        and not merged_from.has(narrow, name)
        and not merged_from.has(name, narrow)
    )
    if not broader.is_empty() { by_broader.get_or_insert(broader.keys(), []).push(narrow) }
  }

  by_broader.map((broader, narrower) => Bar(broader, narrower, until: route.at))
}

// Numbers the names, old and new, of the branches that this is in, from the broadest. An old name
// that has no link here comes just before its branch.
fn Lineage.breadths(self, former_names: Predecessors) -> Map<Text, Int> {
  var breadths = Map<Text, Int>()
  for at, link in @links {
    if not link.is_open() { continue }
    for name in former_names.of(link.topic.name) { _ = breadths.get_or_insert(name, 2 * at) }
    _ = breadths.get_or_insert(link.topic.name, 2 * at + 1)
  }

  breadths
}

// Ends the bars that last until the topic joins a branch, for those that it has just joined.
fn Lineage.with_bars_ended(take self, route: Route) -> Lineage {
  claim result == Lineage { ..old self, bars: result.bars }
  claim every person: Person {
    person.has_chosen_along(route) or person.refuses(result) == person.refuses(old self)
  } by {
    barred_alike(old self, result, person)
  }

  @bars = @bars.map(bar => {
    has_ended =
      bar.until is none and bar.accepted.all(name => route.joined.any(topic => topic.name == name))
    if has_ended { Bar { ..bar, until: route.at } } else { bar }
  })

  self
}

pub spec fn Bar.is_only_about(self, name: Str) -> Bool {
  (every each in @accepted.value { each == name }) or every each in @refused.value { each == name }
}
