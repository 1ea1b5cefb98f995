# Reviews

## 2027-01-08, at a917da5
I read the code and the claims, and tried the package from callers that aren't committed. That was about 78,000 random catalogs of up to 40 changes, with drops, shared dates, shuffled histories and saves dated before the last move. I also tried drops that are backdated or dated ahead, defaults and requirements after several changes, far dates and odd names in JSON, and large or much-changed catalogs. Nothing panicked, no refusal was lost, and I found no bug in dropping or saving.

Unless it says otherwise, each case starts from the catalog in tests/clinic.tests. Entries name all channels, and questions are about email.

### Bugs
**1. A confirmation of an old branch meets a requirement that came after the topic left.**
- Input: add diet, sleep and labs under health, and blood under labs. Add research under all, with `confirmation: :once`, and a subtopic under it. Move diet to all on day 3, health into research on day 4, labs to all on day 5, and diet into labs on day 6. The person accepted health on day 1, and confirmed it on day 2. Ask about diet on day 7.
- Right answer: no, `:unconfirmed`. Labs brings research's requirement, and diet was never in health while research was above it. NOTES.md says that a confirmation of a branch that a topic has left "only meets the requirements that were above that branch while the topic was in it". That's the answer if diet goes into research on day 6, or into a branch that came out of research and was never in health.
- What it did: yes, `:confirmed`, citing day 2. So the message is sent without the confirmation that it needs. It does the same if research is put above health by `add_branch`.

**2. Renaming a branch, with the same default as before, turns on a topic that was moved into it.**
- Input: move offers into account on day 3. On an empty history it's `:off_by_default`. Then `merge(["account"], Topic { name: "service", on_by_default: ["email"] })`, and ask again.
- Right answer: still `:off_by_default`. NOTES.md says that a moved topic keeps its default, and service has just the default that account had.
- What it did: `:on_by_default`, so everyone who has made no choice begins to get offers.
- It isn't that a replacement's own default always wins. Offers stays off if marketing's default was written as `[]` and not left out. And tips, moved into marketing, stays on after marketing is replaced by a branch with `on_by_default: []`.

**3. Two moves that share a date lose an acceptance.**
- Input: `add_branch` deals above offers, and add events under marketing. Move deals to all, and then news into deals, both on day 5. The person refused deals on day 1, and accepted marketing on day 2. Ask about news on day 7.
- Right answer: yes, `:accepted`, citing marketing, as before the moves. By NOTES.md, an acceptance of the old branch that was made before the move is an exception to an earlier refusal of the new one, and news is no longer in marketing. README.md lets moves share a date.
- What it did: no, `:refused`, citing deals. If the second move is dated 1 ms later it says yes, though no entry is within days of either.

### For the owner to decide
Each of these follows from README.md or NOTES.md, and could still hurt someone.
- **Should a drop that's dated ahead block other changes?** After dropping news with its closing date of day 30, no move or drop can be dated day 6. A move has to be dated day 30 and yet shows at once. So with tips moved into marketing, accepting account on day 7 still turns tips on.
- **Should a dropped branch's link work before the drop's date?** Move tips out of account on day 3, and drop account with the date of day 30. Account is gone at once, but a refusal of it on day 10 never reaches tips, even on day 40.
- **Should a backdated drop change what's already been said?** Move tips into marketing on day 3. The person accepts tips on day 4 and refuses account on day 7, and tips is on. Later, drop receipts with the date of day 5, when it closed. Tips is now refused. Rule 14 is only kept for choices up to the drop's date.
- **Should a renamed branch's old link reach what left before the renaming?** Move tips into marketing on day 3, and rename account. After a refusal of account on day 7, tips is still on by default.
- **Should ticking a box lift an unsubscribe that the person couldn't see?** Show a screen on day 4, and then store a refusal of all with that same date. A save that ticks news turns it on, and holds nothing back.
- **Should a question say that a branch was emptied by a drop?** It fails with "the topic account has been replaced by others", which isn't so, and gives no date.
- **Are these costs acceptable?**
  - Dropping a branch of 30,000 topics took 14 s, and one of 100,000 took 222 s, though building it took 0.1 s. That's paid whenever the catalog is rebuilt.
  - After one save that unticks 10,000 boxes, showing the screen took 0.6 s. For 100,000 it took 86 s.
  - Adding a sub-branch, moving it up beside its parent and merging the two at least doubles the memory, as README.md says of a split and a merge. Fifteen rounds took 5 GB.
  - Moving a topic into a new branch, merging it with that branch's topic and renaming the branch took 23 s and 1 GB for 100 rounds.

## 2027-01-08, at c91f498
The code is as it was for the review above, so this one looked elsewhere: at pauses and resumes, nested and added channels, expiring confirmations, splits and merges that have settings of their own, topics that return to a branch, and forms that are sent twice. I imported the package into a caller that isn't committed, and ran about 160,000 random catalogs of up to 22 changes. I compared answers before and after each change, with and without a renaming, and with a record of which branches each topic was in at an entry's date. I also ran README.md's two examples, read broken JSON entries, and timed long histories on much-merged and much-moved topics. Nothing panicked, and I found no bug in pauses, channels, expiry, saving or JSON.

Each case starts from the catalog in tests/clinic.tests. Entries name all channels unless it says otherwise, and questions are about email on day 7.

### Bugs
**4. Once a topic has left a branch and come back, a broad acceptance lifts a narrower refusal.**
- Input: `add_branch` deals above offers, so it's within marketing. The person refused deals on day 1, and accepted marketing on day 2. Move news into account on day 3, back into marketing on day 4, and into deals on day 5. Ask about news.
- Right answer: no, `:refused`, citing deals. SPEC.md says that "a broad acceptance leaves specific refusals standing". By NOTES.md, an earlier refusal of the new branch turns a moved topic off, and an acceptance "of a branch that it's still in" is no exception. News is in marketing both before and after its last move. Without the moves of days 3 and 4 the answer is right, and offers is refused either way.
- What it did: yes, `:accepted`, citing marketing. So someone who turned deals off gets a message from it. It does the same if news goes straight from account into deals, or if it leaves and returns on the same date.

**5. An unsubscribe by an old name loses a tie to an acceptance that's no narrower.**
- Input: merge receipts and tips into advice. The person refuses tips and accepts advice, both at the same instant of day 2, as can happen with a coarse clock or an import that has only dates. Ask about advice.
- Right answer: no, `:refused`, citing tips. NOTES.md says, "At the same instant the refusal wins, unless the acceptance is strictly narrower", and advice is broader than tips.
- What it did: yes, `:accepted`, citing advice. It does the same if tips is only renamed to advice, though without the renaming a refusal and an acceptance of tips at one instant give a no.

**6. Moving one part of a split beneath the other loses a confirmation or an acceptance.**
- Input: split marketing into deals, with offers, and letters, with news. `add_branch` research above letters, with `confirmation: :once`. The person accepted marketing on day 1, and confirmed it on day 2, so news is `:confirmed`. Move research into deals on day 5, and ask about news.
- Right answer: still yes, `:confirmed`. Deals requires nothing, the person has refused nothing, and news is still in letters, which was marketing. README.md has confirmations and acceptances surviving a reorganization, and they do if research goes into account instead.
- What it did: no, `:unconfirmed`.
- Likewise, let research need no confirmation, and let the person refuse it on day 1 and accept marketing on day 2. News is `:accepted` before the move. After it, it's `:refused`, citing the refusal of research that had been lifted.

### For the owner to decide
Each of these follows from README.md or NOTES.md, and could still hurt someone.
- **Should renaming a topic with the same requirement as before undo every confirmation?** Accept and confirm health, and then merge it alone into wellness, with `confirmation: :once`. Everyone is now unconfirmed, with no warning. Leaving the setting out keeps both the requirement and the confirmations. A split's parts do the same.
- **Should accepting a renamed topic withdraw a refusal of its old name for good?** Refuse offers on day 1, rename it to deals, and accept deals on day 2. Refuse all by email on day 3, and accept that again on day 4. Deals is off, citing the refusal of day 1. Without the renaming it's on.
- **Should a refusal that was withdrawn before a topic arrived cancel its confirmation?** Accept health on day 1, and confirm it on day 2. Refuse marketing on day 3, and accept it on day 4. Moving health into marketing on day 5 makes it unconfirmed.
- **Should a resume of the old branch end a pause of the new one?** Pause marketing from day 1 to day 30, and resume account, which was never paused, on day 2. Move tips into marketing on day 3. Tips is sent during the pause. Without the resume it's paused.
- **Should a paused branch's resume reach what has left it?** Pause account from day 1 to day 30, move tips into marketing on day 3, and resume account on day 4. Tips stays paused until day 30.
- **Should dropping a trial subtopic retire the topic above it?** Add beta under tips, and drop beta. Tips, which may still be sent, is gone from every screen, and its name can't be used again.
