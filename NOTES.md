# Notes
A *piece* is a ring or a shim.

## Rules that must always hold
Stacks:
- A stack that's proposed, picked or fitted has one to four rings and up to three shims, and uses no piece twice.
- Its threads match at every joint, including those with the telescope and the camera. Each joint has only shims of its own thread size, and at most 1 mm of them.
- Its length, with its shims, is within the stated tolerance of the distance.
- It has only the customer's own pieces and the ranch's loaners, just as they're listed.
- The finder settles only on stacks that meet those rules, so no search fails over one of its own stacks.
- No piece, whether a loaner or her own, is fitted to or reserved for two telescopes.
- No telescope takes more than 20 picks in any 24 hours.

Jobs:
- A job has at most one holder, and only he records its fitting. From when it's started until it's recorded, declined or handed back, its stack doesn't change and no other telescope can have its pieces.
- Whenever a piece that stays on the telescope has to move, the job says so.
- A double click never gets past the warning of a changed stack.

People:
- A customer sees her own pieces and telescopes, and the loaners. She never sees another customer's. Of a loaner that someone else has, she learns only that it's in use.
- Only a telescope's owner picks a stack for it, and nothing is fitted but the stack that she picked.
- Technicians see every drawer and telescope. Only they list, correct and remove pieces and telescopes, and only they record that a stack was fitted or taken off.
- Admins can do all that technicians can, and give out roles.
- A visitor who hasn't signed in sees nothing.

Records:
- A piece that's fitted or reserved can't be corrected or removed, and a telescope that has a stack can't be removed.
- Rings and shims share a drawer's numbers, and no number is used again in its drawer.
- A correction never turns a ring into a shim, or back.
- Each pick, withdrawal, start, handing back, takeover, decline, fitting and taking off leaves one line in its telescope's history, which says who did it, when, and to which stack. No other line is added.
- A telescope's history is never rewritten. It's its owner's, and is erased only with the telescope.
- A piece's history has only lines that name that very piece, just as they were written. Looking at it changes nothing.
- Each telescope, and each piece but a loaner, belongs to someone who is listed. So an invitation can't be removed while its customer has equipment.
- A telescope never changes its owner.

## Other rules
Pieces and lengths:
- Two threads match when they have the same diameter and pitch, and one is male and the other female. Sizes come from a fixed list, in share/threads.stet, so that two spellings can't hide a match.
- Lengths are in millimeters, to a hundredth, and leave out the male thread. A ring is from 0 to 500 mm long, and can be used either way round.
- A shim has a description, one thread size and a thickness from 0.05 to 1 mm. The lists mark it as a shim, and a borrowed one counts as a loaner. Wherever a stack is drawn, each shim is visible, and is listed at its joint with its tag and thickness. History lines and questions give its tag among the rings'.
- Each drawer numbers its own pieces: R1, R2 and so on for a customer, and L1, L2 for the loaners.

The finder:
- The distance is the gap that the stack has to fill, from the telescope's shoulder to the camera's. She subtracts the camera's own depth from the back focus herself.
- A tolerance is at most 10 mm, and a stack that's off by exactly the tolerance is within it.
- It shows the best eight stacks. It goes by fewest pieces, then fewest loaners, then closeness, and she can put any of those first. Of two stacks with as many pieces, the one with fewer shims counts as having fewer.
- Each choice of rings is shown once, with the shims that rank it best, whatever its order or which of two identical rings it uses. Two pieces are identical only if they're from one drawer, and a fitted one is never swapped for its twin.
- If nothing fits, it says how far off the closest stack is, shims and all, if that's within 10 mm.
- A proposal that's marked as fitted or waiting shows its pieces as they sit in that stack.
- "Keep the fitted rings" is offered while a stack is fitted, and is off at first. With it on, the threads are the fitted stack's, and each proposal and the nearest miss have just the fitted rings, in their order and the same way round. She sees the best eight choices of shims, including none, and those that differ only in joints or identical shims are shown once. A fitted shim stays on its joint where it can.
- If the stack is taken off while that's on, the finder says so, and proposes nothing until she switches it off, even if another is fitted later. That holds if the tab was hidden or offline meanwhile, and after a reload or Back. If a fitting replaces the stack directly, the finder keeps the new one's rings.
- A technician may search for a customer's telescope.

Picks:
- A telescope has at most one stack fitted and one waiting. A pick reserves its pieces until it's fitted, declined, withdrawn or replaced by a new pick, with no time limit. It may reuse the pieces that are on that telescope.
- The stack that's already fitted can't be picked, even in another order or with a shim on another joint. The same rings with other shims are a different stack.
- A pick stops counting toward the limit exactly 24 hours after it was made, whatever became of it. A refused pick doesn't count, changes nothing, and says when she can pick again, which her page gives in her own time zone, rounded up to a second.
- Nobody is mailed about picks or fittings.

Jobs:
- Any technician can start a job that nobody holds, or decline it with a reason. Whoever starts it holds it, and the queue and the telescope's screens say who that is, and since when. It never lapses, even if he's disabled or demoted, but a colleague can take it over, after a question that names him. That's refused if he no longer holds it. The screens then count from the takeover.
- While a job is held, the owner can search, but her withdrawals and picks are refused with the holder's name, even if she holds it herself. Her page disables Withdraw and Pick, with the reason beside them. Any technician can still take off the fitted stack.
- Only its holder can decline a held job or hand it back. He's first asked whether the pieces that he added are off the telescope, and whether any fitted stack, which is named in order, is back on. A job that's handed back keeps its pieces and its place in the queue.
- A job that replaces a fitted stack says which tags come off and which go on, and names any shim that changes joints. A shim that stays does so whenever the ring, telescope or camera on either side of it differs. If rings that stay change their order, or one's threads face the other way, it adds "Rebuild it in the listed order."
- Fitting a stack takes the old one off, and frees the pieces that aren't reused.

The warning of a changed stack:
- It stops a tab's next try to start, take over, fit, hand back, decline, withdraw or take off a stack, once, if someone else has changed that stack since the tab showed it, even by taking it away before another comes. A tab has shown a stack once any of its screens has drawn it as waiting or fitted, which a drawer's row or a line of history doesn't, or once its fitting has been recorded there. It remembers across screens, reloads and outages, until it's closed or signed out. The warning stays for its two seconds, which further presses don't lengthen, a reload ends, and other stacks don't wait for. The warning that stops a pick, when the stack that it would replace has changed, has those two seconds too.

History:
- A telescope's screen shows its last 50 lines.
- A piece's history can be opened whether or not it's in use, and shows its tag, its description and its lines, or else "Nothing to show yet." A line names the pieces of its own stack, so a fitting doesn't name those that it took off. Each reads as it does on its telescope's screen, and links there by the telescope's present name and pier. The newest come first, by their times, and one telescope's lines with the same time keep the order of its screen. "Fittings" counts all the recorded fittings that name the piece, however old, apart from a removed telescope's. An open history follows new lines, and says so if its piece is removed.

Accounts and releases:
- Until a technician adds a telescope for someone who has joined, they can only read the list of loaners.
- A technician may invite and disable customers. A disabled customer's stacks stay until a technician declines them or takes them off.
- Picks and lines of history that an earlier release saved count like any others.
- A new release won't start on saved rows that break a rule about the rows themselves. Its log names the rule and a row.
