// What a move does to a lineage that the topic already has.

part of lineage

// The way that a moved topic takes: up out of some branches as far as the fork, and down into
// others, ending under its new parent.
pub data Route { at: Moment, left: List<Text>, fork: Text, joined: List<Topic>, under: Text }

pub spec fn Route.joins(self, name: Str) -> Bool {
  opaque
  any topic in @joined { topic.name == name }
}

pub spec fn Route.passes(self, name: Str) -> Bool { @joins(name) or @left.has(name) }

// Returns this lineage after a move. The branches that are joined count as broader than those that
// are left, so accepting the new branch doesn't lift a refusal of the old. They bring no defaults.
pub fn Lineage.moved(self, route: Route, required: Requirements, returns: Returns) -> Lineage {
  claim result.follows(self, route)
  claim result.keeps_ancestors(self)
  claim every emptying: Emptying {
    if @records(emptying) and not route.passes(emptying.branch) { result.records(emptying) }
  }

  claim every person: Person {
    person.has_spoken_after(route.at) or person.refuses(result) == person.refuses(self)
  }

  claim every person: Person {
    if person.refuses(self) { person.refuses(result) or person.has_chosen_along(route) }
  }

  below_fork = @position(route.fork) + 1
  below_parent = @position(route.left.last() else route.fork) + 1
  links = List.filled_by(@links.size, at => {
    link = @links[at]
    if link.left_at is none and route.left.has(link.topic.name) {
      Link { ..link, left_at: route.at }
    } else if below_fork <= at < below_parent {
      link.left_behind(route.at)
    } else {
      link
    }
  })

  joined = route.joined.map(topic => Link {
    ..Link.new_home(topic),
    joined_at: route.at,
    returns: returns[topic.name],
  })

  closed = Lineage { ..self, links }
  proof closed_links(self, closed, route.at, route.left)
  departed = closed.set_apart(below_fork, below_parent, required)
  spec between = departed
  arrived = departed.with_links_at(below_fork, joined)
  proof route_is_followed(self, between, arrived, route, below_fork, below_parent, joined)
  arrived.with_bars_ended(route)
}

// For each name that a topic is still in, the topics above that which require confirmation.
pub type Requirements = Map<Text, Set<Text>>

// A branch may have a requirement in only one of a topic's lineages, so this looks at them all.
pub fn requirements_in(lineages: [Lineage]) -> Requirements {
  var required: Requirements = Map()
  for lineage in lineages {
    var strict = List<Text>()
    for link in lineage.links {
      for each in link.returns {
        if each.is_strict { strict.push_unique(each.name) }
      }

      if link.was_beneath is none and not strict.is_empty() {
        required.get_or_insert(link.topic.name, Set()).extend(strict)
      }

      if link.is_strict() { strict.push_unique(link.topic.name) }
    }
  }

  required
}

// Records what some of the links are beneath, so that confirming them meets no other requirement.
fn Lineage.set_apart(take self, from: Int, to: Int, required: Requirements) -> Lineage {
  claim differs_only_in_place(old self, result)
  claim every person: Person { person.refuses(result) == person.refuses(old self) } by {
    refused_alike(old self, result, person)
  }

  for at, edit link in @links {
    if from <= at < to and link.was_beneath is none {
      link.was_beneath = required.get(link.topic.name)?.keys() else []
    }
  }

  self
}
