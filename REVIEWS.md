# Reviews
The four bugs below have since been fixed. Of the owner's questions, the one about handing back a job led to a change, and the rest are settled with none.

## 2027-01-08, at 13a0abb
A second review of the same code, which looked where the one below didn't. It found two more bugs, both in the warning that a stack has changed. Neither loses data or saves a stack that breaks a rule. The earlier review's two bugs are still open.

In these cases Tom and Uma are technicians, and Ann owns the telescope Esprit. Her R1 is a 21 mm ring, and the loaner L1 is a 10 mm ring. Both are M42 female to M42 male, and every search is from M42 male to M42 female. Both bugs were seen in Chromium, with the built server.

### Bugs
**1. A double click or a double tap goes straight through the warning that a stack has changed.**

Input:
1. Ann picks L1, for 10, and Tom's "To fit" shows it.
2. She replaces it with R1, for 21.
3. A few seconds later he double-clicks "Start the job", or double-taps it on a phone. The presses were 0.12 to 0.25 s apart.

Right answer: nothing is started, and he can read "The stack has changed since you were shown L1", as he can after a single click. NOTES.md says that his next try "is refused once, and says why". A double click is one try elsewhere on the page: on "Add ring" it lists one ring.

What it did: it started the job for R1, and left no warning on the screen. So he may go to the pier with L1, which is no longer reserved and can be given to someone else. Recording the fitting wasn't refused either, although its question does name R1.

Declining has the same fault. Before step 2, Tom opens "Decline" and types "L1 is cross-threaded". After it, he presses Enter twice on "Decline it". R1 is declined with no warning, and Ann reads "Tom couldn't fit R1: L1 is cross-threaded". A double click there was stopped in Chromium, but went through in a scene's tab.

**2. Some stacks that a tab has shown don't count as shown, so there's no warning when they change.**

Input, with a stack that he recorded in the queue:
1. Ann picks L1. In "To fit", Tom starts the job and records the fitting. He then opens "Customers".
2. Ann picks R1, and Uma fits it.
3. In the same tab, Tom follows the links to Esprit, and presses "Take off" and "It's off".

Input, with a stack that the finder showed:
1. Esprit has no stack. Tom opens its finder and searches for 10.
2. Ann picks L1. His finder draws L1, marked "Waiting to be fitted".
3. She replaces it with R1. He opens "To fit" and presses "Start the job".

Right answer: each is refused once, with "The stack has changed since you were shown L1". NOTES.md promises that if "someone else changes a stack after a tab has shown it", and "across other screens". He is refused if he recorded the first fitting on the telescope's own screen instead.

What it did: R1 was taken off in the first case, and its job was started in the second, each at the first try and with no warning. The question about taking off does name R1.

### For the owner to decide
- **Should a mistyped address be correctable?** Tom invites Cy as cy@exmaple.com, and lists her rings. Nothing changes that address or moves the rings, and the invitation can't be deleted while they're listed. Inviting the right address makes a second Cy with an empty drawer, so every ring has to be removed and listed again.
- **Should a tab from an earlier release say so sooner?** A queue that was opened before there were shims went on updating after the upgrade, and showed a new shim as a ring with two threads. It only asked for a reload when Tom pressed "Start the job", which it refused.
- **Should a drawer's search take what people type?** "m42x0.75" and "10 mm" find nothing, in a list that shows "M42×0.75" and "10.00 mm".

### What was tried, and held
- Data from each of four earlier releases (f46eb55, a51eb93, 326cc96 and cfb0818) was opened by this one, after a kill. Stacks, jobs, histories, sessions and an unused invitation all survived. Old lines counted in rings' histories, old picks counted toward the limit, and a removed ring's number wasn't reused. Once a shim was listed, the three releases from before shims refused to start, and this one then started again.
- Nine odd texts, with a NUL, a byte-order mark, line breaks, `</script>` and a right-to-left override among them, were used as names and notes. Each stack could still be started, fitted and taken off in Chromium, and correcting another field left the name as it was.
- A technician couldn't invite an invited admin or an existing member again. Joining with an invited address was refused, and disabling an invitation ended its link. Two admins who demoted each other at once left one admin, in each of 20 rounds. `ADMIN_EMAIL` never revived a disabled admin or promoted a customer.
- A second server on the same data refused to start, and so did one with `DATA_THERE` and no data.
- Two technicians' corrections of one ring were both kept, after a warning. Removing a ring was refused when it was corrected meanwhile. A session that ended under an open question hid it until he signed in again.
- 6,900 searches among 500 loaner rings and 100 shims were steered toward the slowest sets, with rings of up to 470 mm. None failed, and the slowest took 0.27 s. A queue of 600 jobs opened in about two seconds, and starting one took 0.2 s.

Backups weren't tried, since `stet deploy docker` needs a tool that this machine doesn't have. Nor was a real mail relay.

## 2027-01-08, at 455f551
Two bugs, both in what the page tells people. Neither loses data or saves a stack that breaks a rule.

In these cases Tom is a technician, and Ann owns the telescope Esprit. Every ring is M42 female to M42 male, every shim is M42, and every search is from M42 male to M42 female, with a tolerance of 0.

### Bugs
**1. A job doesn't say that a shim has to change joints, if two rings trade places.**

Input: L1 is a 10 mm ring, and L2, L3 and L4 are shims of 0.6, 0.7 and 0.8 mm. Ann's R1 is a 100 mm ring, which plays no part. She takes the first proposal each time, with "Keep the fitted rings" off.
1. She has L1 fitted, for 10. Tom then lists her R2, a 10 mm ring.
2. She has `L2 + L1 + L3 + R2` fitted, for 21.3. L3 is "between L1 and R2".
3. She picks `L2 + R2 + L4 + L1 + L3`, for 22.1. There L4 is "between R2 and L1", and L3 is "between L1 and the camera".

Right answer: the job says that L3 changes joints, or else the finder leaves L3 and the rings where they are. NOTES.md says that a waiting stack "names any shim that changes joints".

What it did: the job says only "Nothing comes off. L4 goes on." If Tom just adds L4 between R2 and L1, where L3 still sits, that joint has 1.5 mm of shims. With over 1 mm, too little thread holds the camera. The job's drawing and list are right, so he's safe if he rebuilds the whole stack from those.

Also, after step 2, a search for 21.3 shows `L2 + R2 + L1 + L3` as "Fitted now", with L3 at the camera, where it isn't.

**2. "Keep the fitted rings" can move on to another stack's rings without a word.**

Input: Ann's R1 is a 21 mm ring, L1 is a 10 mm ring, and L2 and L3 are shims of 0.2 and 0.5 mm.
1. She has `L2 + R1 + L1` fitted, for 31.2. She opens the finder, enters 31.5 with a tolerance of 10, and switches on "Keep the fitted rings".
2. She leaves that tab in the background.
3. Tom takes the stack off. Five minutes later she has R1 alone fitted, for 21, without using that tab.
4. She goes back to the tab.

Right answer: "The fitted stack has been taken off", and no proposals. NOTES.md says that it "proposes nothing until she switches it off, even if another is fitted later", and the ticket for shims asked for that. A tab that stays in view does so.

What it did: the switch is still on, there's no warning, and it proposes stacks of R1 without L1, at 21.50 and 21.70 mm. It does the same if the tab is offline during step 3. And if the tab did show the warning, then a reload after step 3 clears it, and so does "My rings" followed by Back.

### For the owner to decide
Each of these was seen, and each is known or looks deliberate.
- **Should she be able to choose between twins?** Ann has a 21 mm spacer, R1, and a 21 mm filter drawer, R2. A search for 21 offers only the spacer. With both fitted, a search for 31 offers only the spacer and a 10 mm loaner, so that pick takes her filter drawer off.
- **Should handing back a job ask about the pieces that came off?** With `L2 + R1 + L1` fitted, Tom starts a job that says "L2 + L1 come off. L3 goes on." On handing it back he's only asked to put L3 in its drawer. Nothing tells him to refit L2 and L1, which the app still lists as on the telescope.
- **Should a new tab warn of a changed stack?** Tom looks at `L2 + R1 + L1` and closes the tab, and a colleague then fits R1 alone. In a new tab Tom can take that off with no warning, although the question does name R1.
- **Is a customer's view of a loaner's history enough?** For a loaner that has only been fitted to others' telescopes, she gets "Fittings: 0". The dialog says that it covers only her own. This is the open question in NOTES.md.
- **Does a telescope with a huge history have to be removable?** With 100,000 lines that each name seven loaners, removing it is refused after 3 s, with "this needs more than a request's memory limit". Nothing is lost. That's over four years of 20 fitted picks a day.

### What was tried, and held
- 44,000 searches of the built server, among small drawn sets with twins, flush rings, adapters and shims, were compared with a separate search of every arrangement. The ranks of the best eight and the size of the nearest miss always agreed.
- Of 3,700 searches among 500 loaner rings and 100 shims, in up to 21 thread sizes, the slowest took 0.19 s.
- A visitor and another customer were refused Ann's telescope, rings and histories, also with odd ids and huge numbers. Of 16 picks at once for the same loaners, just one was taken, in each of eight rounds. A loaner's history was the same after the server was killed.
- An open history lost other people's lines when its technician was demoted, and was hidden when its customer was disabled. It fitted a 360-pixel phone with the longest description, and a look among 100,000 lines took under 1 ms.
- Lengths such as `16,50`, `1,250` and `1.250` were read rightly or refused, in English and German. An offline finder showed no stale proposals. A correction was refused when its ring was picked meanwhile.
- 100,000 refused calls from someone who had just joined cost the server about 14 MB of memory.

Data from earlier releases wasn't tried.
