// Shows that adding links to a lineage changes no refusal, if no entry uses them.

part of lineage

// Whether the same entries reach two lineages, in the same order of narrowness.
spec fn ranks_alike(before: Lineage, after: Lineage, history: [Entry]) -> Bool {
  (every entry in history {
    (before.depth(entry) is none) == (after.depth(entry) is none)
  })
    and every one in history {
      every other in history {
        if before.depth(one) is some(a) and before.depth(other) is some(b) {
          (a > b) == ((after.depth(one) else 0) > (after.depth(other) else 0))
        }
      }
    }
}

proof fn refused_alike(before: Lineage, after: Lineage, person: Person) {
  require ranks_alike(before, after, person.history)

  claim person.refuses(before) == person.refuses(after)
}

proof fn closed_links(before: Lineage, after: Lineage, time: Moment) {
  require after.links.size == before.links.size
  require every at, link in before.links {
    after.links[at] == link
      or (link.left_at is none and after.links[at] == Link { ..link, left_at: time })
  }

  claim every person: Person {
    if not person.has_spoken_after(time) { person.refuses(before) == person.refuses(after) }
  } by {
    refused_alike(before, after, person)
  }
}

spec fn is_unused(links: [Link], history: [Entry]) -> Bool {
  every link in links {
    every entry in history { not link.carries(entry) }
  }
}

proof fn unused_links(before: Lineage, after: Lineage, at: Int, added: [Link], person: Person) {
  require 0 <= at <= before.links.size
  require after.links == before.links[..at] + added + before.links[at..]
  require is_unused(added, person.history)

  claim person.refuses(before) == person.refuses(after)

  refused_alike(before, after, person)
}

spec fn differs_only_in_place(before: Lineage, after: Lineage) -> Bool {
  after.links.size == before.links.size and every at, link in before.links {
    after.links[at] == Link { ..link, was_beneath: after.links[at].was_beneath }
  }
}
