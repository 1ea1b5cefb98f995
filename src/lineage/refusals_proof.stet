// Shows that adding links to a lineage changes no refusal, if no entry uses them, and lifts none if
// no acceptance does.

part of lineage

// Whether the same entries reach two lineages, in the same order of narrowness.
spec fn ranks_alike(before: Lineage, after: Lineage, history: [Entry]) -> Bool {
  after.bars == before.bars
    and (every entry in history {
      (before.depth(entry) is none) == (after.depth(entry) is none)
    })
    and every one in history {
      every other in history {
        if before.depth(one) is some(a) and before.depth(other) is some(b) {
          (a > b) == ((after.depth(one) else 0) > (after.depth(other) else 0))
        }
      }
    }
}

proof fn refused_alike(before: Lineage, after: Lineage, person: Person) {
  require ranks_alike(before, after, person.history)

  claim person.refuses(before) == person.refuses(after)
}

// Whether no refusal stops reaching a lineage, no acceptance starts to, and no acceptance becomes
// narrower than a refusal.
spec fn favors_refusals(before: Lineage, after: Lineage, person: Person) -> Bool {
  was = person.question(before)
  now = person.question(after)
  after.bars == before.bars
    and (every entry in person.history {
      (if was.is_refusal(entry) { now.is_refusal(entry) })
        and if now.is_acceptance(entry) { was.is_acceptance(entry) }
    })
    and every yes in person.history {
      every no in person.history {
        if now.is_acceptance(yes) and was.is_refusal(no) and now.is_deeper(yes, no) {
          was.is_deeper(yes, no)
        }
      }
    }
}

proof fn still_refused(before: Lineage, after: Lineage, person: Person) {
  require favors_refusals(before, after, person) and person.refuses(before)

  claim person.refuses(after)
}

// Bars only matter for the acceptances and refusals that they name.
proof fn barred_alike(before: Lineage, after: Lineage, person: Person) {
  require after.links == before.links
  require every yes in person.history {
    every no in person.history {
      if yes.act is :accept and person.counts(yes) {
        promises.is_barred(after.bars, yes, no) == promises.is_barred(before.bars, yes, no)
      }
    }
  }

  claim person.refuses(before) == person.refuses(after)
}

// Closing links at a given time only loses a refusal that's dated after it, and that names one of
// the branches that were left. The other links that are closed are old names, and go on carrying
// it.
proof fn closed_links(before: Lineage, after: Lineage, at: Moment, left: [Text]) {
  require after.links.size == before.links.size and after.bars == before.bars
  require every i, link in before.links {
    after.links[i] == link
      or (link.left_at is none
        and left.has(link.topic.name)
        and after.links[i] == Link { ..link, left_at: at })
      or after.links[i] == link.left_behind(at)
  }

  claim every person: Person {
    if not person.has_spoken_after(at) { person.refuses(before) == person.refuses(after) }
  } by {
    refused_alike(before, after, person)
  }

  claim every person: Person {
    if person.refuses(before) and not has_refused_after(person, left, at) { person.refuses(after) }
  } by {
    still_refused(before, after, person)
  }
}

spec fn has_refused_after(person: Person, names: [Text], time: Moment) -> Bool {
  any entry in person.history {
    entry.act is :refuse and person.counts(entry) and entry.at > time and names.has(entry.topic)
  }
}

spec fn is_unused(links: [Link], history: [Entry]) -> Bool {
  every link in links {
    every entry in history { not link.carries(entry) }
  }
}

proof fn unused_links(before: Lineage, after: Lineage, at: Int, added: [Link], person: Person) {
  require 0 <= at <= before.links.size
  require after.links == before.links[..at] + added + before.links[at..]
    and after.bars == before.bars
  require is_unused(added, person.history)

  claim person.refuses(before) == person.refuses(after)

  refused_alike(before, after, person)
}

spec fn carries_no_acceptance(links: [Link], person: Person) -> Bool {
  every link in links {
    every entry in person.history {
      not (entry.act is :accept and person.counts(entry) and link.carries(entry))
    }
  }
}

proof fn links_without_acceptances(
  before: Lineage,
  after: Lineage,
  at: Int,
  added: [Link],
  person: Person,
) {
  require 0 <= at <= before.links.size
  require after.links == before.links[..at] + added + before.links[at..]
    and after.bars == before.bars
  require carries_no_acceptance(added, person) and person.refuses(before)

  claim person.refuses(after)
}

spec fn differs_only_in_place(before: Lineage, after: Lineage) -> Bool {
  after.bars == before.bars
    and after.links.size == before.links.size
    and every at, link in before.links {
      after.links[at] == Link { ..link, was_beneath: after.links[at].was_beneath }
    }
}
