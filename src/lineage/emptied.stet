// What emptying a branch does to a lineage that has run through it.

part of lineage

// Returns this lineage once a branch has been left empty. If the topic has been in that branch,
// later refusals of it are as narrow as those made just before the topic last left. A link that's
// still open is closed, since a move may have ranked an old name above the branches that were left.
pub fn Lineage.with_emptied(self, branch: Str, at: Moment) -> Lineage {
  claim result.is_placed_as(self, branch) and result.role == @role
  claim result.is_alike_until(self, at)
  claim result.keeps_ancestors(self)
  claim every entry: Entry {
    if @is_reached_by(entry) and (entry.act is :refuse | :pause(_) or entry.at <= at) {
      result.is_reached_by(entry)
    }
  }

  claim every past: Past {
    if @has_past(past) and past.retired.has(branch) and past.last_change == at {
      result.has_past(past)
    }
  }

  claim if @is_settled_by(at) { result.records(Emptying { branch, at }) }
  claim every emptying: Emptying {
    if @records(emptying) { result.records(emptying) }
  }

  claim heeds_opt_outs(result, branch, at)
  claim every other: Text {
    if heeds_opt_outs(self, other, at) { heeds_opt_outs(result, other, at) }
  }

  claim every person: Person {
    person.has_spoken_after(at) or person.refuses(result) == person.refuses(self)
  }

  claim every person: Person {
    if person.refuses(self) { person.refuses(result) }
  }

  claim every entry: Entry {
    if result.depth(entry) is not none and @depth(entry) is none {
      entry.act is :refuse | :pause(_) and entry.topic == branch and entry.at > at
    }
  }

  stay = @last_stay(branch) else return self
  links = @links.map(link => if link.topic.name == branch { link.left_behind(at) } else { link })
  emptied = Link { topic: Topic { name: branch }, emptied_at: at, was_beneath: [] }
  closed = Lineage { ..self, links }
  proof closed_links(self, closed, at, left: [])
  closed.with_links_at(stay, [emptied])
}

// Returns the position of the stay in a branch that ends last, and of several, the narrowest. A
// return to the branch under a later name is a stay too.
fn Lineage.last_stay(self, branch: Str) -> Int? {
  claim (result is not none) == @has_link_to(branch)
  claim if result is some(at) { 0 <= at < @links.size }
  claim every link in @links {
    if link.topic.name == branch and link.left_at is none {
      result is some(at) and @links[at].left_at is none
    }
  }

  if not @has_link_to(branch) { return none }
  var last: Int? = none
  for at, link in @links {
    is_stay = link.topic.name == branch or link.returns.any(each => each.name == branch)
    if is_stay and not (last is some(other) and link.ends_before(@links[other])) { last = at }
  }

  last
}
