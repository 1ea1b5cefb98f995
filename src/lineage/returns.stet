// A topic's return to a branch that it has been in, which lets that branch confirm it again.

part of lineage

// By joining a branch, a topic came back to one that it had been in. That's the same branch, or one
// that it replaced.
pub data Return { name: Text, at: Moment, is_strict: Bool }

// For each branch that a topic joins, what it comes back to there.
pub type Returns = Map<Text, List<Return>>

// Returns what a topic comes back to by joining a branch that has had a given name, if that
// matters. It does if the name has a requirement, or has stopped carrying refusals.
pub fn return_to(name: Str, lineages: [Lineage], at: Moment) -> Return? {
  for lineage in lineages {
    for link in lineage.links {
      is_cut_off = link.left_at is not none and not link.is_old_name
      if link.topic.name == name and (link.is_strict() or is_cut_off) {
        return Return { name, at, is_strict: link.is_strict() }
      }
    }
  }

  none
}

// Whether an entry came after this topic's return to the link at a given position, which requires
// confirmation, and names the branch that it came back to or something beneath that.
pub fn Lineage.follows_return(self, entry: Entry, depth: Int) -> Bool {
  claim result == follows_return(self, entry, depth)

  above = @links[depth].topic.name
  top = @links.find_where(
    link => link.returns.any(each => each.name == above and each.at < entry.at)
  ) else return false
  @links[top..].any(link => link.carries(entry) and (link.was_beneath?.has(above) else true))
}

// Returns a new parent's link, along with what this topic came back to by its own to that branch.
fn Lineage.with_own_returns(self, link: Link) -> Link {
  claim result == Link { ..link, returns: result.returns }

  var shared = copy link
  for own in @links {
    if own.returns.is_empty() or not own.ends_as(link) { continue }
    for each in own.returns {
      if not link.returns.any(other => other.name == each.name and other.at <= each.at) {
        shared.returns.push(each)
      }
    }
  }

  shared
}
