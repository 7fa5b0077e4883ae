# Notes

## Open questions
None.

## Rules that must always hold
Stacks:
- A stack that's proposed, picked or fitted has one to four rings, and up to three shims besides.
- Its threads match at every joint, including those with the telescope and the camera.
- Each joint, including those two, has only shims of its own thread size, and at most 1 mm of them.
- It uses no ring or shim twice.
- Its length, with its shims, is within the stated tolerance of the distance.
- It has only the customer's own rings and shims and the ranch's loaners, just as they're listed.
- The finder settles only on stacks that meet the need, with their shims counted, so no search fails over one of its own stacks.
- No ring or shim, whether a loaner or her own, is fitted to or reserved for two telescopes.
- No telescope takes more than 20 picks in any 24 hours.

What's said of rings under Jobs, People and Records holds for shims too.

Jobs:
- From when a job is started until it's recorded, declined or handed back, its stack doesn't change and no other telescope can have its rings.
- A job has at most one holder, and only he records its fitting.
- Whenever a piece that stays on the telescope has to move, the job says so.
- A double click never gets past the warning of a changed stack.

People:
- A customer sees her own rings and telescopes, and the loaners. She never sees another customer's rings or telescopes. Of a loaner that someone else has, she learns only that it's in use.
- Only a telescope's owner picks a stack for it, and nothing is fitted but the stack that she picked.
- Technicians see every drawer and telescope. Only they list, correct and remove rings and telescopes, and only they record that a stack was fitted or taken off.
- Admins can do all that technicians can, and give out roles.
- A visitor who hasn't signed in sees nothing.

Records:
- A ring that's fitted or reserved can't be corrected or removed, and a telescope that has a stack can't be removed.
- A ring's number is never used again in its drawer. Rings and shims share a drawer's numbers.
- A correction never turns a ring into a shim, or back.
- Each pick, withdrawal, start, handing back, takeover, decline, fitting and taking off leaves one line in its telescope's history, which says who did it, when, and to which stack. No other line is added.
- A telescope's history is never rewritten. It's its owner's, and is erased only with the telescope.
- A ring's history has only lines that name that very ring, just as they were written. Looking at it changes nothing.
- Each telescope, and each ring but a loaner, belongs to someone who is listed. So an invitation can't be removed while its customer has equipment.
- A telescope never changes its owner.

## Other rules
- Anyone with an email address may join. Until a technician adds their telescope, they can only read the list of loaners.
- The distance is the gap that the rings have to fill, from the telescope's shoulder to the camera's. She subtracts the camera's own depth from the back focus herself.
- Two threads match when they have the same diameter and pitch, and one is male and the other female. Sizes come from a fixed list, in share/threads.stet, so that two spellings can't hide a match.
- A ring can be used either way round.
- Lengths are in millimeters, to a hundredth, and leave out the male thread. A ring can be 0 mm long, as a flush step-down ring is.
- A stack that's off by exactly the tolerance is within it.
- A ring is at most 500 mm long, and a tolerance is at most 10 mm.
- A shim has a description, one thread size and a thickness from 0.05 to 1 mm. The lists mark it as a shim, and a borrowed one counts as a loaner.
- Each drawer numbers its own rings and shims: R1, R2 and so on for a customer, and L1, L2 for the loaners.
- The finder shows the best eight stacks. It goes by fewest pieces, then fewest loaners, then closeness, and she can put any of those first. "Fewest pieces" means fewest rings and shims together, and then fewest shims.
- The finder adds shims by itself. Each choice of rings is shown once, with the shims that rank it best, whatever its order or which of two identical rings it uses.
- Two rings, or two shims, count as identical if they're from one drawer and differ only in their descriptions.
- If nothing fits, the finder says how far off the closest stack is, shims and all, if that's within 10 mm.
- While a stack is fitted, the finder offers "Keep the fitted rings", which is off at first. With it on, the threads are the fitted stack's, and each proposal and the nearest miss have just the fitted rings, in their order and the same way round. She sees the best eight choices of shims, including none, and those that differ only in joints or identical shims are shown once. A fitted shim stays on its joint where it can.
- If the stack is taken off while that's on, the finder says so, and proposes nothing until she switches it off, even if another is fitted later. That holds if the tab was hidden or offline meanwhile, and after a reload or Back. If a fitting replaces the stack directly, the finder keeps the new one's rings.
- A search among 500 loaner rings and 100 shims takes under two seconds.
- Wherever a stack is drawn, each shim is visible, and is listed at its joint with its tag and thickness. History lines and questions give its tag among the rings'.
- Picking a stack reserves its rings until it's fitted, declined, withdrawn or replaced, with no time limit.
- A telescope has at most one stack fitted and one waiting. A new pick replaces the one that's waiting, and may reuse the rings that are on that telescope. The stack that's already fitted can't be picked, even in another order or with a shim on another joint, and the finder never swaps a fitted ring or shim for its twin. The same rings with other shims are a different stack.
- A waiting stack that replaces a fitted one says which tags come off and which go on, and names any shim that changes joints. A shim that stays does so whenever the ring, telescope or camera on either side of it differs. If rings that stay change their order, or one's threads face the other way, it adds "Rebuild it in the listed order."
- A proposal that's marked as fitted or waiting shows its pieces as they sit in that stack, even with "Keep the fitted rings" on.
- A pick stops counting toward the limit exactly 24 hours after it was made, whatever became of it, and even if an earlier release saved it. A refused pick doesn't count, changes nothing, and says when she can pick again, which her page gives in her own time zone, rounded up to a second. Nothing but picking is limited.
- Any technician or admin can start a waiting stack's job, and then holds it. Starting never takes a job from its holder. The queue and the telescope's screens say who is fitting it, and since when.
- While a job is held, the owner can search, but her withdrawals and picks are refused with the holder's name. Her page disables Withdraw and Pick, with the reason beside them. That's so even if she holds it herself.
- Only its holder can decline a held job or hand it back, and he's first asked whether the rings that he added are off the telescope. While a stack is fitted, that question also names the whole of it, in order, and asks whether it's back on. A job that's handed back keeps its rings and its place in the queue.
- A job never lapses, even if its holder is disabled or demoted. Another technician can take it over, after a question that names its holder. That's refused if the one who was named no longer holds it. The screens then count from the takeover.
- Any technician can decline a job that nobody holds, and can take off a fitted stack whoever holds the next one's job.
- Fitting a stack takes the old one off, and frees the rings that aren't reused.
- If someone else changes a stack after a tab has shown it, even by taking it away before another comes, that tab's next try to start, take over, fit, hand back, decline, withdraw or take it off is refused once, and says why. That holds however long it takes, and across other screens, reloads and outages, until the tab is closed or signed out.
- A stack counts as shown once any screen of that tab has drawn it as waiting or fitted, or he has recorded its fitting there. A ring's row in a drawer, or a line of a ring's history, doesn't draw a stack.
- For two seconds after that warning appears, further presses in that tab do nothing to that stack, and the warning stays. Those presses don't lengthen the wait, a reload ends it, and other stacks aren't held up. The same goes for the warning that stops a pick when the stack that it would replace has changed.
- A technician may search for a customer's telescope, and may decline her pick with a reason. Nobody is mailed about picks or fittings.
- A telescope's screen shows its last 50 events.
- Each ring and shim has a "History" button in every list of a drawer or of the loaners, whether or not it's in use. That shows its tag and description, and the latest 20 lines that name it, or else "Nothing to show yet." They go by their times, newest first, and one telescope's lines with the same time keep the order of its screen.
- Each of those lines reads as it does on its telescope's screen, and links there by the telescope's present name and pier. A line names the pieces of its own stack, so a fitting doesn't name those that it took off.
- "Fittings" counts all the recorded fittings that name the piece, however old. Lines that an earlier release saved count, and a removed telescope's don't.
- For a customer, a loaner's 20 lines and its count come from her own telescopes alone. Technicians get every telescope's.
- An open history follows new lines, and says so if its piece is removed.
- A technician may invite and disable customers.
- Disabling a customer leaves her stacks as they are, until a technician declines them or takes them off.
- A new release won't start on saved rows that break a rule about the rows themselves. Its log names the rule and a row.
