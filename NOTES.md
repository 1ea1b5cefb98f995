# Notes

## Rules that must always hold
1. When I turn a branch off, everything beneath it is off, whatever I accepted before and whatever is added to it later.
2. When I turn a branch on, the narrower things that I turned off stay off.
3. I never get a topic that requires confirmation unless I accepted it and my confirmation is still good.
4. Reorganizing topics never turns my refusal into an acceptance.
5. I get nothing that I've paused until the pause ends.
6. The choice that an answer cites is one that I really made, and had made by then.
7. When I unsubscribe by any name that an emptied branch has had, I stop getting what was in it under that name.
8. An entry that names a branch after it was emptied never turns a no into a yes.
9. Once I refuse a topic, by whatever name, my earlier confirmation of that very topic no longer counts.
10. Saving a screen never lifts a standing refusal that I made after it was shown.
11. A box that I left alone, and that no stop reaches, keeps its answer at every time.
12. Once a save's entries are stored, what I unticked is off, and what I newly ticked is ticked unless it was held back.
13. A dropped topic never gets a yes, and is never on a new screen.
14. Dropping a topic doesn't change what my earlier choices say about any other leaf.
15. Replacing a branch that a move put a topic in never changes that topic's default. Rule 3 comes first, if the replacement requires confirmation.
16. Accepting a renamed topic never lifts my refusal of its old name at the same instant and channel.

## Other rules
### Choices and pauses
- An acceptance only lifts a refusal if it's no broader in either tree. So of two crossing choices, such as "no SMS at all" and a later "offers on every channel", the refusal wins.
- At the same instant the refusal wins, unless the acceptance is strictly narrower. So one form can save "nothing but offers".
- Turning everything back on doesn't restore the exceptions that turning it off canceled. After "no marketing", "yes offers", "no to all" and "yes to all", offers are off with the rest of marketing.
- A pause stands against a resume at the same instant, and an acceptance doesn't end it.
- Where several reasons apply, a refusal is given first, then the default, a missing confirmation, an expired one and last a pause, which is only cited if the answer would be yes without it. A branch's yes cites a confirmation before a plain acceptance, and that before a default. Among leaves with the same reason, other than a pause, it cites the latest entry.

### Splits and merges
- A leaf can't be merged with a branch. A split that gives one of a branch's parts no subtopic fails with `:empty_part`.
- A renamed or merged topic, leaf or branch, is no narrower than any of its sources, through any number of merges. So an acceptance of it only wins a tie with a refusal of a source on a strictly narrower channel, and a later one withdraws that refusal for good. An acceptance by an old name doesn't lift a refusal by the new one.
- Accepting a merged branch doesn't withdraw a refusal of one source for a topic that had been moved from there into another source, since accepting the old name wouldn't have. It does once the topic has been moved out and back in.
- A part of a split is narrower than its source, even if it's the only part, and so is whatever it's merged into.

### Moves
- Nothing can be moved into a leaf.
- Moves and drops may share a date, and an entry at that very instant counts as made before them. A move that's dated too early fails with `:before_last_move`, unless a drop has the last date. That case, and a drop that's dated too early, fail with `:out_of_order`.
- A moved topic answers to both places. Accepting its new branch doesn't lift a refusal of the old one, and an earlier refusal of the new branch turns it off unless a later acceptance of something narrower covered it.
- An acceptance of the old branch from before the move counts as narrower than the new branch, even if the new one is later moved into the old. An acceptance of a branch that the topic is in after the move doesn't count so, even by an old name, and even if the topic had left that branch meanwhile.
- Once a topic has left a branch, the names that the branch had before a split or a merge can only turn it off. Later refusals and pauses by those names reach it, and acceptances, confirmations and resumes don't.
- A moved topic's default is kept whether it was written or left out, and so are those of all beneath it. Adding a branch directly above the topic or its new branch doesn't change them. For rule 15, such a branch counts as one that the move put the topic in, and so does a replacement of one, or a branch that the topic left and came back to. Replacing the topic itself, or a branch that it has been in all along, can give it a new default.

### Emptied and dropped topics
- An emptied branch is retired because, as a leaf, it could get a yes from someone who had refused all that was in it. The root can't be retired, so dropping the last topic fails with `:last_topic`, and the next topic has to be added first. A drop of the root, or of a name that's unknown or retired, fails too.
- A dropped branch counts as emptied at the drop's date. A split or merged one counts as emptied when the last branch that replaced it is emptied or dropped, through any number of replacements. Their problems stay `:dropped_topic` and `:retired_topic`.
- A refusal or a pause that names a branch after it was emptied reaches every topic that was ever moved out of it, and whatever replaces those. It also reaches whatever has been put beneath them, wherever that goes next. Accepting such a topic later lifts the refusal, and accepting its new branch doesn't.
- An emptied name doesn't reach what was only in the other source of a merge, whether it was the branch that was merged or a topic that had left it. The names that replaced it don't reach what had already left.

### Confirmations
- A confirmation has to name the topic that requires it, or one beneath that. The acceptance that it backs up may be broad, and has to be in force at the confirmation's date. One that's good for 30 days has expired at exactly 30 days.
- A moved topic needs confirmation if its old branch or its new one does, and a confirmation of the new one has to come after the move. When branches are merged, one's subtopics don't take on the other's need for confirmation.
- A confirmation of a branch that a topic has left only meets the requirements that were above that branch while the topic was in it, whatever it joins later. Coming back counts as time in it, so a confirmation from before the topic left then meets a requirement that came above the branch meanwhile.
- When a move returns a topic beneath the branch whose requirement it kept, or beneath one that replaced it, a later confirmation meets that requirement if it names that branch as it's called today, or any topic between the two. A merge of branches is no such return, since it has no date. If tips left health for marketing, and those two are merged into personal, confirming personal doesn't cover tips until it's moved out and back in.
- A confirmation that names a merged or renamed topic, or one that later replaces it or is added beneath it, is canceled by any later refusal that reaches the topic and channel in question, by whatever name. So if two subtopics of such a branch are merged, and one has been refused since the branch was confirmed, both lose that confirmation.
- A confirmation that names just one source of a merge, or a plain branch above the sources, isn't canceled by a refusal that only reaches another source. A merged branch's name counts as just one source where it doesn't cover all of a topic's past. That happens if one source of a merged topic came from the branch, or if the name was retired before the topic moved in and the refusal names a branch that it passed through elsewhere.
- A merged topic's confirmation counts for its other sources even if one stood refused at its date. Accept advice, refuse its source tips, confirm advice and accept it again, and it's on. After refusing advice by name, it would be unconfirmed.

### Screens and saves
- A save's entries are dated at its time. The stops come first, in the form's order, and then the boxes, in the screen's. Anything that's listed twice counts once.
- A stop reaches and cancels what any refusal of its date would. Until a move's date has passed, a stop of the old branch reaches the moved topic. A box that a stop names exactly counts as unticked.
- A box that was shown ticked and is now unticked gets a refusal of its own, unless a stop turns it off. A stop doesn't turn off a box that the history accepts more narrowly at the very instant of the save.
- An acceptance is held back if the history has the box unticked at the save's time, and the box either was shown ticked or is reached by a refusal that's dated after the screen and not after the save.
- An accepted box is listed to confirm if it's then unconfirmed or expired.
- A save fails on the first of these: `:not_after_screen`, `:trees_changed`, `:not_a_box`, `:unknown_stop`, and an `:unknown_topic` or `:unknown_channel` in the history. A tree has changed just when a name, a parent or the order of siblings differs from the screen's.
- A replaced, emptied or dropped name isn't on the screen, so ticking it fails with `:not_a_box` and stopping it with `:unknown_stop`. Giving it to a new topic fails with `:name_taken`.
- A screen whose boxes aren't those of its trees can't be read from JSON.
