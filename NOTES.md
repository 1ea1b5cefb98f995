# Notes

## Rules that must always hold
1. When I turn a branch off, everything beneath it is off, whatever I accepted before and whatever is added to it later.
2. When I turn a branch on, the narrower things that I turned off stay off.
3. I never get a topic that requires confirmation unless I accepted it and my confirmation is still good.
4. Reorganizing topics never turns my refusal into an acceptance.
5. I get nothing that I've paused until the pause ends.
6. The choice that an answer cites is one that I really made, and had made by then.
7. When I unsubscribe by any name that an emptied branch has had, I stop getting what was in it under that name.
8. An entry that names a branch after it was emptied never turns a no into a yes.
9. Once I refuse a topic, by whatever name, my earlier confirmation of that very topic no longer counts.
10. Saving a screen never lifts a standing refusal that I made after it was shown.
11. A box that I left alone, and that no stop reaches, keeps its answer at every time.
12. Once a save's entries are stored, what I unticked is off, and what I newly ticked is ticked unless it was held back.
13. A dropped topic never gets a yes, and is never on a new screen.
14. Dropping a topic doesn't change what my earlier choices say about any other leaf.
15. Replacing a branch that a move put a topic in never changes that topic's default. Rule 3 comes first, if the replacement requires confirmation.
16. Accepting a renamed topic never lifts my refusal of its old name at the same instant and channel.

## Other rules
- Of two crossing choices, such as "no SMS at all" and a later "offers on every channel", the refusal wins. An acceptance only lifts a refusal if it's no broader in either tree.
- At the same instant the refusal wins, unless the acceptance is strictly narrower. So one form can save "nothing but offers".
- A renamed or merged topic, leaf or branch, is no narrower than any of its sources, through any number of merges. So a refusal of a source wins a tie unless the acceptance's channel is strictly narrower, and a later acceptance of the new name withdraws it for good. An acceptance by an old name doesn't lift a refusal by the new one.
- A part of a split is narrower than its source, even if it's the only part, and so is whatever it's merged into.
- Accepting a merged branch doesn't withdraw a refusal of one source for a topic that had been moved from there into another source, since accepting the old name wouldn't have. It does once the topic has been moved out and back in.
- Turning everything back on doesn't restore the exceptions that turning it off canceled. After "no marketing", "yes offers", "no to all" and "yes to all", offers are off with the rest of marketing.
- A confirmation has to name the topic that requires it, or one beneath that. The acceptance that it backs up may be broad.
- A confirmation of a branch that a topic has left only meets the requirements that were above that branch while that topic was in it, whatever it joins later. If it comes back to that branch, that's time in it too, so a confirmation from before it left meets a requirement that came above the branch meanwhile. One of its new branch has to be made after the move.
- When a topic returns beneath the branch whose requirement it kept, or beneath one that replaced it, a confirmation dated after the return meets that requirement if it names that branch as it's called today, or any topic between the two.
- A merge of branches isn't a return, since it has no date to count confirmations from. If tips left health for marketing, and those two are merged into personal, confirming personal doesn't cover tips until it's moved out and back in.
- A merged topic whose sources disagree is off, until the person accepts it. When branches are merged, one's subtopics don't take on the other's need for confirmation.
- A moved topic answers to both places. It keeps the choices made about its old branch before the move, and an earlier refusal of its new branch turns it off, unless a later acceptance of something narrower covered it. An acceptance of the old branch, made before the move, counts as "something narrower", but not one of a branch that it's in after the move, even by an old name, and even if it had left that branch meanwhile. Accepting the new branch doesn't lift a refusal of the old one.
- That exception lasts even if the refused branch is later moved into the accepted one.
- Once a topic has left a branch, the names that the branch had before a split or a merge can only turn it off. Later refusals and pauses by those names reach it, and acceptances, confirmations and resumes don't turn it on.
- A pause is cited only if the answer would be yes without it. Of several, the one that ends last is cited, for a branch too.
- A pause stands against a resume at the same instant. An acceptance doesn't end a pause.
- A confirmation counts only if an acceptance was in force at its date, and no refusal has canceled it since. One that's good for 30 days has expired at exactly 30 days.
- A confirmation that names a merged topic, or one that later replaces it or is added beneath it, is canceled by any later refusal that reaches the topic and channel in question, by whatever name. A renamed topic counts as merged. The next rule has an exception.
- Where a merged branch's name doesn't cover all of a topic's past, it counts as just one source, so a refusal that only reaches the rest doesn't cancel a confirmation by that name. That happens if one source of a merged topic came from the branch, or if the name was retired before the topic moved in and the refusal names a branch that it passed through elsewhere.
- If two subtopics of a merged or renamed branch are merged, and one has been refused since the branch was confirmed, that confirmation is canceled for both. So here a merge alone can cost a confirmation. That of a plain branch survives.
- A merged topic's confirmation counts for its other sources even if one stood refused at its date, since only a later refusal cancels it. Accept advice, refuse tips, confirm advice and accept it again, and it's on. After refusing advice by name, it would be unconfirmed.
- A confirmation that names just one source of a merge, or a plain branch above the sources, isn't canceled by a refusal that only reaches another source.
- Where several reasons apply, a refusal is given first, then the default, a missing confirmation, an expired one and a pause. A branch's yes cites a confirmation before a plain acceptance, and that before a default. Among leaves with the same reason, other than a pause, it cites the latest entry.
- A branch's state follows the answers at that time, so a paused or unconfirmed topic shows as off in an overview. On a screen it's ticked.
- A moved topic keeps its default, written out or left out, and so does all that's beneath it. Splitting or merging a branch that a move put it in doesn't change that, and nor does adding a branch directly above either. Such a replacement or added branch counts as one that the move put it in, and so does a branch that it left and came back to. Replacing the topic itself, or a branch that it has been in all along, can give it a new default.
- A moved topic needs confirmation if its old branch or its new one does. An entry dated at the very instant of a move counts as made before it.
- A branch that a move leaves empty is retired. Nothing can be moved into a leaf, a leaf can't be merged with a branch, and neither a move nor a drop can be dated before the last of either.
- A branch whose last subtopic is dropped is retired as emptied, as after a move, since as a leaf it could get a yes from someone who had refused all that was in it.
- The last topic can't be dropped. The root can't be retired, and as a leaf it could get that same yes. Add the next topic first.
- A dropped branch counts as emptied at the drop's date, so rule 7 holds for it. A call that names it still says that it was dropped.
- A topic that's put beneath one that an emptied branch reaches stays in that branch's reach, wherever it goes next.
- If a topic that left an emptied branch is merged with another branch, the emptied one doesn't reach the subtopics that the other brought.
- A question about the past uses today's trees. A topic is gone as soon as it's dropped, even if the drop's date is still ahead.
- An entry dated at the very instant of a drop counts as made before it.
- A name that a dropped topic had before a split or a merge stays retired, and goes on reaching its other successors. It counts as emptied once each of those has been emptied or dropped.
- For a box that was shown unticked, a refusal's date decides whether it holds the box back, whenever it was stored.
- A stop reaches what any refusal of its date would. Until a move's date has passed, that includes the moved topic for a stop of its old branch, so that topic is accepted if it's ticked on the form.
- A stop doesn't turn off a box that the history accepts more narrowly at the very instant of the save. If that box was shown ticked and is unticked on the form, it gets a refusal of its own.
- A tree differs from the screen's if a name, a parent or the order of siblings does. A reorganization that leaves all of those as they were doesn't fail a save.
- A replaced, emptied or dropped name isn't on the screen, so a form that ticks it fails with `:not_a_box`, and one that stops it with `:unknown_stop`. Using it for a new topic fails with `:name_taken`.
- A screen whose boxes aren't those of its trees can't be read from JSON.
