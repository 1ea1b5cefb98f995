# consent
A Stet package that decides whether a person wants a message, from their dated choices about trees of topics and channels. It cites the choice that's responsible, shows each branch as on, off or mixed, shows and saves a settings screen, and carries choices across when topics are split, merged, moved or dropped. It stores nothing and reads no clock.

Add it with `stet add DIR my/consent`, where DIR is this folder.

```stet
import my/consent { Catalog, Entry, Topic }

fn main() {
  var catalog = Catalog.new()
  catalog.add_channel("email")
  catalog.add_topic(Topic { name: "updates", on_by_default: ["email"] })
  catalog.add_topic(Topic { name: "releases" }, under: "updates")

  now = Clock.now()
  history = [
    Entry { act: :refuse, topic: "updates", channel: consent.all, at: now - 48h },
    Entry { act: :accept, topic: "releases", channel: "email", at: now - 24h },
  ]

  catalog.add_topic(Topic { name: "events" }, under: "updates")
  for topic in ["releases", "events"] {
    decision = catalog.decide(history, topic, "email", now)
    Console.print("{topic}: {decision.is_yes()}, because of {decision.cited()?.topic else "a default"}")
  }
}
```
This prints `releases: true, because of releases` and `events: false, because of updates`. examples/newsletter.stet is a longer demo, and examples/newsletter.txt is what it prints.

## Histories
A history is a list of entries in any order, which you keep. An `Entry` can be written as JSON. It names a topic and a channel, each a leaf or a branch, and both trees have the root `"all"`.

| Act | What it does |
|-|-|
| `:refuse` | Turns off everything beneath, and cancels the earlier acceptances and confirmations there. |
| `:accept` | Turns on everything beneath, except what was refused more specifically. |
| `:confirm` | Backs up an acceptance of a topic whose `confirmation` is `:once` or `:good_for(duration)`. Such a topic, and all beneath it, is never on by default. |
| `:pause(until)` | Silences everything beneath for a time, and changes no choice. |
| `:resume` | Ends earlier pauses for what it names. |

With no choice to go by, a topic is on for the channels in its `on_by_default`, or else in that of the nearest topic above it that has one. NOTES.md settles ties and other fine points.

## Questions
| Call | What it returns |
|-|-|
| `decide(history, topic, channel, now)` | A `Decision`, which has `is_yes()` and `cited()`, and prints as a sentence. A branch gets a yes only if all beneath it does. |
| `state(history, topic, channel, now)` | `:on`, `:off` or `:mixed`. |
| `topic_overview(history, channel, now)` | The name, depth and state of every topic, in the order of an outline. `channel_overview` does the same for a topic's channels. |
| `check_entry(entry)` | Nothing. Call it before you store an entry, since every question fails on a history with an unknown name, which may be a misspelled refusal. |

## Settings screens
Build a settings page on `show` and `save`. The overviews say what would be sent, so they show a paused or unconfirmed topic as off.

```stet
import json
import my/consent { Catalog, Entry, Form, Scope, Screen, Topic }

fn main() {
  var catalog = Catalog.new()
  catalog.add_channel("email")
  catalog.add_topic(Topic { name: "marketing", on_by_default: ["email"] })
  for name in ["offers", "news"] { catalog.add_topic(Topic { name }, under: "marketing") }
  catalog.add_topic(Topic { name: "health", confirmation: :once })
  var history = List<Entry>()

  // Show the page, and keep the screen until the form comes back.
  shown_at = Clock.now()
  screen = catalog.show(history, shown_at)
  for topic in screen.topics { Console.print("{topic.name}: {screen.ticks(topic.name, "email")}") }
  kept = json.encode(screen)

  // The person stops marketing, leaves offers ticked and ticks health.
  form = Form {
    ticked: ["offers", "health"].map(topic => Scope { topic, channel: "email" }),
    stops: [Scope { topic: "marketing", channel: consent.all }],
  }

  // Load the history again here, since they may have unsubscribed while the page was open.
  save = catalog.save(history, json.decode<Screen>(kept), form, shown_at + 1m)
  history.extend(save.entries)
  for entry in save.entries { Console.print("{entry.act} {entry.topic}") }
  for box in save.held_back { Console.print("{box.topic} was turned off in the meantime") }
  for box in save.to_confirm { Console.print("please confirm {box.topic}") }
}
```
This shows `all` as mixed, marketing and its topics as ticked, and health as unticked. It then prints `refuse marketing`, `accept offers`, `accept health` and `please confirm health`.

A box is one leaf topic on one leaf channel. It's ticked unless it's refused or off by default.

| Call | What it returns |
|-|-|
| `catalog.show(history, now)` | A `Screen`, with its time `at`, the outlines `topics` and `channels`, and `boxes`, each with its `scope`, its `decision` and `is_ticked()`. It fails only on a history with an unknown name. |
| `screen.ticks(topic, channel)` | `:ticked`, `:unticked` or `:mixed`, for the boxes beneath. It fails on a name that isn't on the screen. |
| `screen.ticked()` | The ticked boxes, which are what an unchanged form lists. |
| `catalog.save(history, screen, form, now)` | A `Save`, with the `entries` for you to store, and the boxes that were `held_back` or are `to_confirm`. |

A form lists every box that's ticked, and any stops. The entries are dated `now`, with the stops first, in the form's order, and then the boxes, in the screen's. Anything that's listed twice counts once.
- A stop is a refusal by its own names, so it covers topics that are added later. A box that it names exactly counts as unticked.
- A box that was shown ticked and is now unticked is refused, unless a stop turns it off.
- A ticked box is accepted if it was shown unticked, or if a stop reaches it. No other box gets an entry.
- An acceptance is held back if the history has the box unticked at `now`, and it either was shown ticked or is reached by a refusal that's dated after the screen, and not after `now`.
- An accepted box is listed to confirm if it's then unconfirmed or expired. A stop cancels confirmations, as any refusal does.

A save fails on the first of these: `:not_after_screen`, `:trees_changed`, `:not_a_box`, `:unknown_stop`, and an `:unknown_topic` or `:unknown_channel` in the history. After `:trees_changed`, show a new screen.

**A screen's time and decisions are trusted,** so keep its JSON where the browser can't change it. Store a save's entries in the transaction that read the history, or an unsubscribe that arrives in between isn't seen.

**For a box that was shown unticked, a refusal's date decides whether it holds the box back,** whenever it was stored. So if one is stored after the screen was shown but isn't dated after it, as with a coarse clock or a late import, ticking the box lifts it.

Showing or saving 100,000 boxes takes 0.1 to 0.4 s on a history of 100 entries. As with an overview, the time grows with the boxes times the entries, and each stop counts as an entry.

## Reorganizing
Histories are never rewritten. The catalog remembers where each topic came from, so build it by making the same calls in the same order each time, and add each change at the end. A replaced name is retired and can't be used again, but entries may still name it, so old unsubscribe links keep working. Once a topic has left a branch, that branch's old names can only turn it off. A call that fails gives a `Problem`, and changes nothing.

| Call | What it does |
|-|-|
| `split(source, parts, homes)` | Each part starts with all of the source's choices. For a branch, `homes` says which part gets each subtopic, and a split that leaves a part without one fails with `:empty_part`. A wholly new topic is added with `add_topic`, and not split off. |
| `merge(sources, into)` | Merges siblings. Leaves become one that's on only where all of them were, and branches pool their subtopics. To merge topics from different branches, move them together first. Merging one topic alone renames it. The new name is no narrower than the old ones. |
| `move(topic, under, at)` | Moves a topic into another branch. `at` is when people begin to see the new tree, since later choices about the old branch don't reach the topic while that branch exists. |
| `add_branch(branch, above)` | Starts a new branch above a topic. |
| `drop(topic, at)` | Drops a topic that's no longer sent, with all that's beneath it. `at` is when it closes. |

What's dropped is gone at once from every overview and screen, whatever time they're for, and a branch goes by the topics that remain. A screen that had it can't be saved. A question about it, or a change to it, fails with `:dropped_topic(name, at)`, which helps you find a sender that still uses it. Its name can't be used again, ticked or stopped, but entries of any date may still name it. A drop fails on the root, on a name that's unknown, retired or dropped, and with `:last_topic` if it would leave nothing but the root.

Moves and drops go in one order of dates, and may share a date. One that's dated before the last of either fails with `:out_of_order`, or with `:before_last_move` if both are moves and no drop has the last one's date.

A branch that a move leaves empty is retired too. A refusal or a pause that names it, dated after that move, reaches every topic that was ever moved out of it, all beneath those, and whatever replaces them. Accepting such a topic later lifts the refusal, and accepting its new branch doesn't. An acceptance, a confirmation or a resume that names the emptied branch after that move reaches nothing. A branch that a drop leaves empty is retired in the same way, at the drop's date, and a dropped branch counts as emptied too. A question about an emptied branch, or a change to it, fails with `:emptied_topic(name, at)`, which has the date of that move or drop. A name that was split or merged fails with `:retired_topic`, even once its successors are emptied.

A branch that was split or merged counts as emptied once every branch that replaced it has been emptied, through any number of replacements, at the date of the move or drop that empties the last. Its name gains no reach over topics that were only in another source of a merge, and its successors' names gain none at all. **Until then, its name doesn't reach the topics that left it before it was replaced,** so an old unsubscribe link misses those for as long as any successor is in use.

**A move's date is trusted.** If it's earlier than people really saw the new tree, refusals of the old branch that were made in between can miss the moved topic. So is a drop's: a branch that it empties doesn't reach the topics that had left until that date has passed.

A new topic inherits its sources' defaults unless it has its own, and always inherits their need for confirmation. A moved topic keeps its default, whatever default is given to a branch that replaces its new one, or that's added directly above either.

A decision takes about 4 µs on a history of 100 entries, and 10 ms on one of 100,000. Splitting a topic and merging the parts again doubles the time and memory for that topic. Ten such rounds made a decision take 2 ms, and sixteen and a move took over 1 GB. Moves add up too: among 20 branches, 100 random moves and renamings of whole branches take under 0.1 s, and 400 take 15 to 20 s. A move that empties a branch looks at every topic, which takes about 0.3 ms for 10,000, and does so again for each former name that it empties. Emptying a branch that had been renamed 300 times, with 100 topics, took 3 s. A drop takes such a look for each topic that it drops, so one of 10,000 takes 0.2 ms, and a branch of 9,900 takes 3 s.

## What's proved
These hold for every history and time, and every catalog that the calls above can build, on calls that return. src/guarantees.stet, src/promises.stet, src/reasons.stet, src/dropping.stet and src/settings_proof.stet have the exact terms.

**What an entry reaches**
- Both trees stay trees, and a question about a branch covers all of its leaves and no others.
- A refusal of a topic that isn't retired turns off everything beneath it, even what was added or moved there later. No earlier acceptance changes that. Such a pause likewise silences everything beneath it until it ends or is resumed.
- Every refusal or pause that reaches a branch, even by a retired name, reaches whatever is moved into it.
- An entry that's dated after the last move or drop, and whose topic isn't retired, reaches just what's beneath it. If it's an acceptance, it doesn't lift a refusal of a narrower topic or channel in today's trees.

**The answer**

These rules start from the entries, defaults and requirements that reach a topic. Working out which ones do, and which names count as the same or narrower, is proved only as far as this section says. A merged or moved topic is judged once for each topic that it replaced and each place that it has been in, and has to pass every time. Each time, only what reaches it there counts.
- `decide` gives a yes exactly when no refusal or pause stands against any leaf, and each is either accepted, with any confirmation that it needs, or on by its nearest default.
- After a refusal, there's no yes beneath it without an acceptance that's as specific or more, and isn't earlier. `decide` answers `:refused` exactly when some refusal hasn't been withdrawn, and has no exception that's still good.
- A topic that requires confirmation gets no yes without an acceptance, and a confirmation that hasn't expired or been followed by a refusal.
- Once a refusal has reached a leaf, by any name and in any of its sources or places, earlier confirmations of that leaf or of a merged topic above it can't get it a yes.
- The reason that's given is true of one of the leaves. A cited entry is in the history, and isn't dated after the question. It's that leaf's latest standing refusal, its latest acceptance that had an effect, or the confirmation that expired. For a merged or moved topic, that's by one of its sources or places.
- A cited pause is in force, and no other that's in force on any of the leaves ends later.
- `state` and the overviews show on exactly when every leaf gets a yes, and off exactly when none does. An overview lists every name, at its depth.
- A question fails only on an unknown name, or if it's about a retired or dropped topic.

**Reorganizing**
- A refusal that stood before a split, a merge or a new branch still stands afterward, against each leaf that remains and each that replaces one, until the person makes an entry that names a new topic. Likewise, a refusal that stands against a topic stands against a subtopic that's added to it.
- A refusal stands against an acceptance of what its topic was merged into or renamed to, at the same instant and on the same channel. That holds through any number of merges, wherever the refusal reaches.
- A refusal also outlasts a move. The one exception is for what was moved, if after the move's date the person has accepted a branch that it joined, or refused one that it left.
- No topic loses a requirement of confirmation. An added topic, a part or a merged topic has its own and those of its parent or sources, and what's moved gets all those of its new branch.
- Once a move or a drop empties a branch, or it's dropped, a later refusal or pause that names it turns off each topic that was ever in it, and whatever replaces those, until an acceptance or a resume reaches them. Its later acceptances, confirmations and resumes reach nothing, and no later entry that names it turns a no into a yes. All of that outlasts further changes.
- The same holds for each former name of that branch, once the last topic that has had it is emptied or dropped.
- A drop that succeeds drops the topic and all beneath it, and nothing else. Every other leaf remains, and no branch becomes a leaf. One that fails changes nothing.
- What's dropped stays dropped. Every question about it fails, and it's in no overview of topics and on no new screen.
- A drop lifts no refusal of a topic that remains. For a person with no entry after the drop's date, every other leaf also keeps its yes or no, at every time.

**Settings screens**
- A screen has a box for each pair of leaves and for nothing else. Each box's yes or no is that of `decide`, with a true reason. Showing fails only on an unknown name, and a screen reads back from JSON as it was.
- A save that succeeds returns only refusals and acceptances, dated at its time. It refuses every stop, and otherwise only boxes that were shown ticked and then unticked. It accepts only boxes that are ticked on the form and were shown unticked or are reached by a stop. Each of those is accepted or held back, and it's held back only if it has been turned off since the screen.

**A save that's dated after the last move or drop**

While a move's or a drop's date is still ahead, these are only tested.
- It lifts no refusal that's dated after the screen and stands at the save's time, or that's dated after the save.
- A box that was left alone, and that no stop reaches, keeps its yes or no at every time. None of the save's entries reaches it.
- A box that was shown ticked and then unticked is refused once the entries are stored, provided that no acceptance by a retired name is dated at the very instant of the save.

## What's only tested
- That a change rearranges the tree as it was asked to, retires just the branches that it empties, and is refused just when it should be, changing nothing. That includes a split that leaves a part empty.
- Which problem a dropped, emptied or replaced name gives, and its date. That a dropped name can't be used again, reorganized, ticked or stopped, that a screen which had it can't be saved, and that the other leaves keep their reasons as well as their answers.
- Which former names a topic has had, and that such a name gains no reach before it's emptied, or over what was never in it.
- Which topics count as merged, and that a confirmation of one source outlasts a refusal of another.
- For an entry that's dated up to the last move or drop, or names a retired or dropped topic: what else it reaches, and which others it counts as narrower than. That includes which acceptances lift a refusal of an old or emptied branch, and that a retired name can't turn on a topic that has left, or lift a narrower refusal. It also includes that accepting a branch which a topic has come back to is no exception to a refusal of a narrower one that it joins.
- That accepting a merged topic withdraws a refusal of a source for good, and for which moved topics. That a part of a split is narrower than its source.
- Which requirements a confirmation of an old branch can meet, that one of a new branch has to come after the move, that a topic which comes back is confirmed with its branch, and that the subtopics of a new or replaced branch get its requirement.
- That a topic has the default that it was given, and which default it has after a reorganization, as when the branch that it was moved into is replaced.
- That acceptances, confirmations and the pauses of a former branch or source survive a reorganization.
- Which leaf's reason and entry speak for a branch, which place's for a moved topic, which entry is cited in a tie or among nested requirements, and the order of an overview's rows.
- That what was newly ticked is ticked once its acceptance is stored, and that a box that was left alone keeps its reason too. The rules about new refusals, boxes left alone and unticked boxes, for the saves that their proofs leave out, such as one dated up to the last move or drop.
- A screen's outlines, its order and `ticks`. The order of a save's lists, that nothing is in one twice, which boxes are to be confirmed, and when a save fails. That a box gets no refusal if a stop turns it off, and that one which has become off by default is held back.
- That calls return. Lookups of the catalog's own names are checked at run time, and would panic.

The tests compare whole answers with a plain model, compare random reorganizations with a plain outline and a plain model of defaults, and mix random choices with random reorganizations. They compare random saves with a plain model, and check that merging and moving give the same answers in either order, and that accepting a renamed topic does what it would have without the renaming. REVIEWS.md has wrong answers that they missed, of which 3 and 6 are still open.
