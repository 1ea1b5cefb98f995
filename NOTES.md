# Notes

## Open questions
SPEC.md leaves these open. Each has the answer that the package gives today.

- **Which of two crossing choices wins,** such as "no SMS at all" and a later "offers on every channel"? The refusal. An acceptance only lifts a refusal if it's no broader in either tree.
- **Which wins at the same instant?** The refusal, unless the acceptance is strictly narrower. So one form can save "nothing but offers".
- **Does turning everything back on restore the exceptions that turning it off canceled?** No. After "no marketing", "yes offers", "no to all" and "yes to all", offers are off with the rest of marketing.
- **What does a confirmation have to name?** The topic that requires it, or one beneath that. Confirming "all" would otherwise confirm topics that are added later. The acceptance that it backs up may be broad.
- **What is a merged topic when its sources disagree?** Off, until the person accepts it.
- **What does a moved topic answer to?** Both places. It keeps the choices made about its old branch before the move, and an earlier refusal of its new branch turns it off, unless a later acceptance of something narrower covered it. Accepting the new branch doesn't lift a refusal of the old one.

## Rules that must always hold
1. When I turn a branch off, everything beneath it is off, whatever I accepted before and whatever is added to it later.
2. When I turn a branch on, the narrower things that I turned off stay off.
3. I never get a topic that requires confirmation unless I accepted it and my confirmation is still good.
4. Reorganizing topics never turns my refusal into an acceptance.
5. I get nothing that I've paused until the pause ends.
6. The choice that an answer cites is one that I really made, and had made by then.

## Other rules
- A pause is cited only if the answer would be yes without it. Of several, the one that ends last is cited.
- A pause stands against a resume at the same instant. An acceptance doesn't end a pause.
- A confirmation counts only if an acceptance was in force at its date, and no refusal that covers the question has come since. One that's good for 30 days has expired at exactly 30 days.
- Where several reasons apply, a refusal is given first, then the default, a missing confirmation, an expired one and a pause.
- A branch's state follows the answers at that time, so a paused or unconfirmed topic shows as off.
- A moved topic keeps its default. It needs confirmation if its old branch or its new one does. An entry dated at the very instant of a move counts as made before it.
- A branch that a move leaves empty is retired. Nothing can be moved into a leaf, a leaf can't be merged with a branch, and a move can't be dated before the last one.
- A question about the past uses today's trees.
