# consent
This Stet package tells you whether a person wants a message. You describe your topics and channels as two trees, and keep a list of the dated choices that each person has made. The package answers yes or no for a topic, a channel and a time, and cites the choice that's responsible. It can also show and save a settings screen, and it keeps people's choices working when you reorganize your topics. It stores nothing and reads no clock.

Read [Limits](#limits) before you build a settings page or reorganize topics that people already get.

## Asking whether to send
Make a project with `stet new myapp tool empty`. In it, run `stet add DIR my/consent`, where DIR is this package's folder. Then put this in src/main.stet, and run it with `stet run`.

```stet
import my/consent { Catalog, Entry, Topic }

fn main() {
  var catalog = Catalog.new()
  catalog.add_channel("email")
  catalog.add_topic(Topic { name: "updates", on_by_default: ["email"] })
  catalog.add_topic(Topic { name: "releases" }, under: "updates")

  now = Clock.now()
  history = [
    Entry { act: :refuse, topic: "updates", channel: consent.all, at: now - 48h },
    Entry { act: :accept, topic: "releases", channel: "email", at: now - 24h },
  ]

  catalog.add_topic(Topic { name: "events" }, under: "updates")
  for topic in ["releases", "events"] {
    decision = catalog.decide(history, topic, "email", now)
    Console.print("{topic}: {decision.is_yes()}, because of {decision.cited()?.topic else "a default"}")
  }
}
```
This person turned off all updates, and then turned releases back on. Events were added afterward, and the refusal covers them too. So the program prints:
```
releases: true, because of releases
events: false, because of updates
```
For a longer demo, run `stet run examples/newsletter.stet` in this folder.

### Histories
A history is a list of entries in any order. You store it, and an `Entry` can be written as JSON. Each entry names a topic and a channel, which may be leaves or branches. Both trees have the root `"all"`.

| Act | What it does |
|-|-|
| `:refuse` | It turns off everything beneath, and cancels the earlier acceptances and confirmations there. |
| `:accept` | It turns on everything beneath, except what was refused more specifically. |
| `:confirm` | It backs up an acceptance of a topic whose `confirmation` is `:once` or `:good_for(duration)`. Such a topic, and all beneath it, is never on by default. |
| `:pause(until)` | It silences everything beneath for a time, and changes no choice. |
| `:resume` | It ends earlier pauses for what it names. |

With no choice to go by, a topic is on for the channels in its `on_by_default`, or else in that of the nearest topic above it that has one. NOTES.md settles ties and other fine points.

### Questions
| Call | What it does |
|-|-|
| `decide(history, topic, channel, now)` | It returns a `Decision`, which has `is_yes()` and `cited()`, and prints as a sentence. A branch gets a yes only if all beneath it does. |
| `state(history, topic, channel, now)` | It returns `:on`, `:off` or `:mixed`. |
| `topic_overview(history, channel, now)` | It lists the name, depth and state of every topic, in the order of an outline. `channel_overview` does the same for a topic's channels. |
| `check_entry(entry)` | It fails if an entry has an unknown name. Call it before you store one. Every question fails on a history with such a name, since it may be a misspelled refusal. |

A call that fails gives a `Problem`, and changes nothing.

## Settings screens
Build a settings page on `show` and `save`. A box is one leaf topic on one leaf channel, and it's ticked unless it's refused or off by default. The overviews don't suit such a page, because they say what would be sent, and so show a paused or unconfirmed topic as off.

```stet
import json
import my/consent { Catalog, Entry, Form, Scope, Screen, Topic }

fn main() {
  var catalog = Catalog.new()
  catalog.add_channel("email")
  catalog.add_topic(Topic { name: "marketing", on_by_default: ["email"] })
  for name in ["offers", "news"] { catalog.add_topic(Topic { name }, under: "marketing") }
  catalog.add_topic(Topic { name: "health", confirmation: :once })
  var history = List<Entry>()

  // Show the page, and keep the screen until the form comes back.
  shown_at = Clock.now()
  screen = catalog.show(history, shown_at)
  for topic in screen.topics { Console.print("{topic.name}: {screen.ticks(topic.name, "email")}") }
  kept = json.encode(screen)

  // The person stops marketing, leaves offers ticked and ticks health.
  form = Form {
    ticked: ["offers", "health"].map(topic => Scope { topic, channel: "email" }),
    stops: [Scope { topic: "marketing", channel: consent.all }],
  }

  // Load the history again here, since they may have unsubscribed while the page was open.
  save = catalog.save(history, json.decode<Screen>(kept), form, shown_at + 1m)
  history.extend(save.entries)
  for entry in save.entries { Console.print("{entry.act} {entry.topic}") }
  for box in save.held_back { Console.print("{box.topic} was turned off in the meantime") }
  for box in save.to_confirm { Console.print("please confirm {box.topic}") }
}
```
This shows `all` as mixed, marketing and its topics as ticked, and health as unticked. It then prints `refuse marketing`, `accept offers`, `accept health` and `please confirm health`.

| Call | What it does |
|-|-|
| `catalog.show(history, now)` | It returns a `Screen`, with its time `at`, the outlines `topics` and `channels`, and `boxes`. Each box has its `scope`, its `decision` and `is_ticked()`. |
| `screen.ticks(topic, channel)` | It returns `:ticked`, `:unticked` or `:mixed`, for the boxes beneath. It fails on a name that isn't on the screen. |
| `screen.ticked()` | It returns the ticked boxes, which are what an unchanged form lists. |
| `catalog.save(history, screen, form, now)` | It returns a `Save`, with the `entries` for you to store, and the boxes that were `held_back` or are `to_confirm`. |

A form lists every box that's ticked, and any stops. A stop is a refusal of a topic and a channel, so it also covers topics that are added beneath them later. A save refuses what was unticked, and accepts what was newly ticked or is ticked beneath a stop. It holds back an acceptance if the box has been turned off since the screen was shown. If it fails with `:trees_changed`, show a new screen.

## Reorganizing
Histories are never rewritten. The catalog remembers where each topic came from, so build it by making the same calls in the same order each time, and add each change at the end.

| Call | What it does |
|-|-|
| `split(source, parts, homes)` | It replaces a topic with parts that each start with all of its choices. For a branch, `homes` says which part gets each subtopic, and each part has to get one. Add a wholly new topic with `add_topic` instead. |
| `merge(sources, into)` | It replaces siblings with one topic, or renames a single one. Leaves become one that's on only where all of them were, and branches pool their subtopics. To merge topics from different branches, move them together first. |
| `move(topic, under, at)` | It moves a topic into another branch. `at` is when people begin to see the new tree. The topic keeps its default, and the choices that were made about its old branch up to then. |
| `add_branch(branch, above)` | It starts a new branch above a topic. |
| `drop(topic, at)` | It drops a topic that's no longer sent, with all that's beneath it. `at` is when it closes. |

A new topic inherits its sources' defaults unless it has its own, and always inherits their need for confirmation.

A topic that's split, merged or dropped is retired, and so is a branch that a move or a drop leaves empty. Entries may still name a retired topic, so old unsubscribe links keep working, but its name can't be used again. A question about it, or a change to it, fails with `:retired_topic(name)`, `:dropped_topic(name, at)` or `:emptied_topic(name, at)`, which helps you find a sender that still uses it.

## Limits
### On a settings page
- **The page has to untick the boxes beneath a stop.** A box that's still ticked is saved as an exception to the stop, so "stop everything" would accept each of them again.
- **A screen's time and decisions are trusted,** so keep its JSON where the browser can't change it.
- **A save only sees the history that you give it.** Store its entries in the transaction that read the history, or an unsubscribe that arrives in between is missed.
- **A refusal counts by its date, and not by when it was stored.** With a coarse clock or a late import, one may be stored after a screen was shown and not be dated after it. Ticking a box that was shown unticked then lifts it.

### When you reorganize
- **A requirement that you give to a replacement is a new one.** If you rename or split a topic and repeat its `confirmation`, everyone is unconfirmed until they confirm the new topic. Leave the setting out to keep both the requirement and the confirmations.
- **Dropping a topic's only subtopic retires that topic,** even if it used to be a leaf that you still send. It leaves the overviews, questions about it fail, and its name stays taken. So add a trial topic beside a leaf and not beneath it, or add another subtopic before the drop.
- **A resume goes by where a topic was at its date.** A resume of the old branch before a move ends even an earlier pause of the new branch. One after the move doesn't reach the topic, which stays paused until the pause ends or the topic is resumed by its own name or its new branch's.
- **A move can cancel a confirmation.** If the person refused the new branch after they confirmed the topic, it becomes unconfirmed, even if they had withdrawn that refusal. Ask them to confirm it again.
- **An old unsubscribe link can miss a topic that has left its branch.** A later refusal by the name that the branch had at the move doesn't reach that topic, unless the branch has been emptied or dropped by then. If the branch was split or merged after the topic left, that takes emptying or dropping every successor.
- **A question about the past uses today's trees.** A topic is gone from every overview and screen as soon as you drop it, even if the drop's date is still ahead.

### The dates of moves and drops
- **Moves and drops go in one order of dates.** So after a drop that's dated ahead, each move or drop with an earlier date fails with `:out_of_order`. To avoid that, make the call on the day that the topic closes.
- **A drop's date has effects of its own.** A branch that it drops or empties reaches the topics that had left it from that date on. So a backdated drop lets a refusal that's already stored turn off a topic that was on. With a drop that's dated ahead, the refusals up to its date never reach those topics.
- **A move's date is trusted.** If it's earlier than people really saw the new tree, refusals of the old branch that were made in between can miss the moved topic.

### Two known wrong answers
In both, someone who should get a yes gets a no.
- **Two moves at the same instant can lose an acceptance.** Say that a person refused deals and later accepted marketing, which holds both deals and news. If you move deals out of marketing and then news into deals, with one date, news is `:refused`, citing deals. To avoid it, date the second move at least 1 ms later. To mend it, rebuild the catalog with those dates, or have the person accept the topic by name.
- **Moving one part of a split beneath the other can lose a confirmation or an acceptance** that names the branch which was split. A moved topic that was on is then `:unconfirmed`, or is `:refused` by a refusal that had been lifted. To avoid it, merge the parts or put them side by side in a new branch. Moving the part back doesn't mend it, so have the person confirm or accept the topic by name.

### Speed and memory
- A decision takes about 5 µs on a history of 100 entries, and 10 ms on one of 100,000.
- An overview, a screen or a save takes time in proportion to the boxes times the entries, and each stop counts as an entry. For 100,000 boxes that's 0.1 to 0.4 s with 100 entries, and over a minute with an entry for every box.
- Splitting a topic and merging the parts again doubles the time and memory for that topic. Ten such rounds made a decision take 3 ms, and sixteen and a move took over 1 GB. Moving a sub-branch up beside its parent and merging the two costs at least as much.
- Moves add up. Among 20 branches, 100 random moves and renamings of whole branches take under 0.1 s, and 400 take 15 to 20 s.
- Emptying a branch looks at every topic, which takes about 0.3 ms for 10,000, and does so again for each former name that it empties. Emptying a branch of 100 topics that had been renamed 300 times took 3 s.
- A drop takes such a look for each topic that it drops, so dropping a branch of 9,900 topics takes 3 s. You pay for every change each time that you build the catalog.

## What's proved
In short, it's proved that a refusal or a pause turns off all that's beneath it, that nothing which needs a confirmation is sent without one, and that reorganizing lifts no refusal. The statements below give the conditions. They hold for every history and time, and every catalog that the calls above can build, on calls that return. The exact terms are the claims on those calls, and in src/guarantees.stet and src/settings_proof.stet.

**What an entry reaches**
- Both trees stay trees, and a question about a branch covers all of its leaves and no others.
- A refusal of a topic that isn't retired turns off everything beneath it, even what was added or moved there later. No earlier acceptance changes that. Such a pause likewise silences everything beneath it until it ends or is resumed.
- Every refusal or pause that reaches a branch, even by a retired name, reaches whatever is moved into it.
- An entry that's dated after the last move or drop, and whose topic isn't retired, reaches just what's beneath it. If it's an acceptance, it doesn't lift a refusal of a narrower topic or channel in today's trees.

**The answer**

These rules start from the entries, defaults and requirements that reach a topic. Working out which ones do, and which names count as the same or narrower, is proved only as far as this section says. A merged or moved topic is judged once for each topic that it replaced and each place that it has been in, and has to pass every time. Each time, only what reaches it there counts.
- `decide` gives a yes exactly when no refusal or pause stands against any leaf, and each is either accepted, with any confirmation that it needs, or on by its nearest default.
- After a refusal, there's no yes beneath it without an acceptance that's as specific or more, and isn't earlier. `decide` answers `:refused` exactly when some refusal hasn't been withdrawn, and has no exception that's still good.
- A topic that requires confirmation gets no yes without an acceptance, and a confirmation that hasn't expired or been followed by a refusal.
- Once a refusal has reached a leaf, by any name and in any of its sources or places, earlier confirmations of that leaf or of a merged topic above it can't get it a yes.
- The reason that's given is true of one of the leaves. A cited entry is in the history, and isn't dated after the question. It's that leaf's latest standing refusal, its latest acceptance that had an effect, or the confirmation that expired. For a merged or moved topic, that's by one of its sources or places.
- A cited pause is in force, and no other that's in force on any of the leaves ends later.
- `state` and the overviews show on exactly when every leaf gets a yes, and off exactly when none does. An overview lists every name, at its depth.
- A question fails only on an unknown name, or if it's about a retired or dropped topic.

**Reorganizing**
- A refusal that stood before a split, a merge or a new branch still stands afterward, against each leaf that remains and each that replaces one, until the person makes an entry that names a new topic. Likewise, a refusal that stands against a topic stands against a subtopic that's added to it.
- A refusal stands against an acceptance of what its topic was merged into or renamed to, at the same instant and on the same channel. That holds through any number of merges, wherever the refusal reaches.
- A refusal also outlasts a move. The one exception is for what was moved, if after the move's date the person has accepted a branch that it joined, or refused one that it left.
- No topic loses a requirement of confirmation. An added topic, a part or a merged topic has its own and those of its parent or sources, and what's moved gets all those of its new branch.
- Once a move or a drop empties a branch, or it's dropped, a later refusal or pause that names it turns off each topic that was ever in it, and whatever replaces those, until an acceptance or a resume reaches them. Its later acceptances, confirmations and resumes reach nothing, and no later entry that names it turns a no into a yes. All of that outlasts further changes.
- The same holds for each former name of that branch, once the last topic that has had it is emptied or dropped.
- A drop that succeeds drops the topic and all beneath it, and nothing else. Every other leaf remains, and no branch becomes a leaf. One that fails changes nothing.
- What's dropped stays dropped, with the same date. Every question about it fails, and it's in no overview of topics and on no new screen.
- A drop lifts no refusal of a topic that remains. For a person with no entry after the drop's date, every other leaf also keeps its yes or no, at every time.

**Settings screens**
- A screen has a box for each pair of leaves and for nothing else. Each box's yes or no is that of `decide`, with a true reason. Showing fails only on an unknown name, and a screen reads back from JSON as it was.
- A save that succeeds returns only refusals and acceptances, dated at its time. It refuses every stop, and otherwise only boxes that were shown ticked and then unticked. It accepts only boxes that are ticked on the form and were shown unticked or are reached by a stop. Each of those is accepted or held back, and it's held back only if it has been turned off since the screen.

**A save that's dated after the last move or drop**

While a move's or a drop's date is still ahead, these are only tested.
- It lifts no refusal that's dated after the screen and stands at the save's time, or that's dated after the save.
- A box that was left alone, and that no stop reaches, keeps its yes or no at every time. None of the save's entries reaches it.
- A box that was shown ticked and then unticked is refused once the entries are stored, provided that no acceptance by a retired name is dated at the very instant of the save.

## What's only tested
The tests compare whole answers and random saves with plain models, and random reorganizations with a plain outline and a model of defaults. They also mix random choices with random reorganizations. Nothing but tests checks the following.

- **Changes to the tree.** A change rearranges the tree as it was asked to, and retires just the branches that it empties. It's refused just when it should be, with the right problem and date, and then changes nothing.
- **Retired names.** Each gives the right problem, and a dropped one can't be used again, reorganized, ticked or stopped. The catalog knows which former names a topic has had. Such a name gains no reach before it's emptied, or over what was never in it.
- **Older entries.** An entry that's dated up to the last move or drop, or names a retired topic, reaches the right topics and counts as narrower than the right names, beyond what's proved above. That decides which acceptances lift a refusal of an old, emptied or rejoined branch. It also keeps a retired name from turning on a topic that has left, or lifting a narrower refusal.
- **Merges and splits.** Accepting a merged topic withdraws a refusal of a source for good, and a part of a split is narrower than its source. Merging and moving give the same answers in either order.
- **Confirmations after a reorganization.** A confirmation of an old, new or rejoined branch meets just the right requirements, and the subtopics of a new or replaced branch get its requirement. The right topics count as merged, and a confirmation of one source outlasts a refusal of another.
- **Defaults.** A topic has the default that it was given, and has the right one after a reorganization.
- **What survives.** Acceptances, confirmations and the pauses of a former branch or source survive a reorganization, apart from the cases under Limits and in NOTES.md. After a drop or a save, the other leaves keep their reasons as well as their answers.
- **What's cited.** The right leaf speaks for a branch, and the right place for a moved topic. The right entry is cited in a tie, and among nested requirements.
- **Screens and overviews.** Their rows are in the right order, and `ticks` is right. A screen that had a dropped topic can't be saved.
- **Saves.** A save fails when it should, its lists are in order with nothing twice, and the right boxes are to be confirmed. What was newly ticked is ticked once it's stored. A box gets no refusal if a stop turns it off, and one that has become off by default is held back. The three proved rules about saves also hold for those that their proofs leave out.
- **Panics.** Calls return. Lookups of the catalog's own names are checked at run time, and would panic.

## Changing the package
Run `stet test` as you work, and `stet prove --thorough` and `stet test --thorough --scripts` before a change lands. Start reading at src/catalog.stet. The comment at the top of src/lineage.stet explains how choices follow a topic through a reorganization, and src/rules.stet decides each answer. The tests in tests/ are filed by subject, and those in tests/random/ use generated inputs.
