# Spacers for the Telescope

At a remote observatory, customers keep their telescopes at a ranch where technicians do all the handling. A camera has to sit at an exact distance from its telescope, and the gap is filled with a stack of threaded adapter rings. This web app keeps the list of those rings, finds a stack that joins the two threads at the right distance, and passes it to a technician to fit.

Technicians list each customer's telescopes and rings, and the ranch's own rings, which are called loaners. They also list shims, which are thin washers that make up the last few tenths of a millimeter. A customer searches among her own pieces and the loaners, and picks a stack. That reserves its pieces, and gives the technicians a job.

The app is a page and its server, written in Stet.

## A first stack
You need Stet, and Node 22.15 or later. In a new checkout, this starts an empty ranch with one admin, and saves it in data/:

    ADMIN_EMAIL=admin@example.com ADMIN_PASSWORD=a-long-password stet run

An admin can do all that a technician can, so you'll play the technician, and then a customer called Ann.

1. **Sign in.** Open http://127.0.0.1:8080, and sign in with that address and password.
2. **Invite Ann.** Under "People", enter `Ann` and `ann@example.com`, and press "Invite". Her invitation is printed in your terminal, with its link in quotes, in place of being mailed.
3. **List her telescope.** Under "Customers", open Ann and press "Add a telescope". Enter `Esprit` and the pier `B-12`, and press "Add".
4. **List her ring.** On the same screen, press "Add rings". Enter `Spacer` and `21` mm, with one end M42×0.75 female and the other M42×0.75 male. Press "Add ring", which lists it as R1, and then "Done".
5. **List two loaners.** Under "Loaners", add a `10` mm spacer with the same threads, which becomes L1. Then press "Add shims", enter `Brass`, `0.2` mm and M42×0.75, and press "Add shim" and "Done". That is L2.
6. **Sign in as Ann.** Open the invitation's link in a private window, and set a password. Press "Sign in with it", and sign in as `ann@example.com`.
7. **Search.** Open Esprit, and press "Find a stack". Change the telescope's thread to M42×0.75 male, and leave the camera's as M42×0.75 female. Enter a distance of `31.2` and a tolerance of `0`. The answer is one stack, drawn to scale: L2, R1 and L1, which come to 31.20 mm exactly.
8. **Pick it.** Press "Pick this stack", and then "Reserve and send". Her screen now says "Waiting to be fitted".
9. **Record the fitting.** As the admin, open "To fit" and press "Start the job". Once the stack is on the telescope, press "Record fitting", and then "It's fitted". Ann's screen shows it under "On the telescope", and the newest line of its history is "Admin fitted L2 + R1 + L1 (31.20 mm)".

## Good to know
NOTES.md has the rest of the rules.

- Customers can also join by themselves. Admins give out roles under "People", and any admin can demote or disable another.
- A technician starts a job before he goes to the pier, and from then on its owner can't change it. In place of fitting it, he can decline it with a reason or hand it back, or a colleague can take it over.
- The finder adds shims by itself, and draws them thicker than they are. To change only the shims after a test photograph, switch on "Keep the fitted rings".
- The finder treats pieces that differ only in their descriptions as identical, and she can't choose between them. If she has a 21 mm spacer and a 21 mm filter drawer with the same threads, a stack that needs one of them is offered with just one.
- If a stack has changed since someone's tab showed it, their next try to act on it is refused with a warning. For two seconds after that appears, further presses in that tab do nothing to that stack, so a double click can't get past it. A later try goes ahead.
- Each ring and shim has a "History" button in its list, which shows the latest 20 lines that name it, and counts its fittings. For a loaner, a customer sees and counts only what happened on her own telescopes, and a technician gets every telescope's.
- A search among 500 loaner rings and 100 shims takes under two seconds.
- A telescope with about 100,000 lines of history may be too large to remove. The server then refuses, and nothing is lost.

## What's proved, and what's only tested
These two commands check the program. The tests need Chromium.

    stet prove --thorough
    stet test --thorough --scripts

The proofs are about the server's answers and records. They trust Stet's store and its sign-in, and take each person's role as given. Below, a piece is a ring or a shim.

**Stacks.** Every stack that's proposed or picked is checked on every call. It's proved that a stack passes exactly when it has one to four rings and up to three shims, uses nothing twice, has matching threads and at most 1 mm of shims at each joint, and is within the tolerance. These are proved too:
- A shim never stands in for an adapter.
- The finder settles only on stacks that pass that check, so no search fails over one of its own stacks.
- A proposal has only the pieces of the telescope's owner and the loaners, as they're listed, and none that another telescope has. An ordinary search is given all such pieces.
- With "Keep the fitted rings", each proposal has the threads and the rings of the stack that's fitted at that moment, in their order and the same way round.

**Changes.** It's proved that every change that this release saves keeps these rules:
- No piece comes to be fitted to or reserved for two telescopes.
- Only a telescope's owner picks or withdraws its stack, and nothing is fitted but the stack that she picked.
- Only technicians and admins list, correct or remove pieces and telescopes, handle jobs, or take stacks off.
- A technician comes to hold a job only by starting one that nobody holds, or by taking one over. While it's held, its stack doesn't change, and nobody else's change takes its pieces from its telescope. Only he can record its fitting, end it or hand it back.
- No pick is saved while 20 of its telescope's picks are less than 24 hours old, going by the times in its history.
- A piece that's in use isn't changed or removed, a telescope that has a stack isn't removed, and no telescope changes its owner. A drawer never uses a number again, and no ring becomes a shim, or a shim a ring.
- Each change to a stack, or to who holds its job, adds one line of history that rightly says what was done, by whom and when. No other line is added, and none is edited or removed while its telescope is listed.

**Saved rows.** It's proved that no change breaks the next three rules. If another release may have saved the data, the server checks them as it starts, and it's proved that this check misses nothing.
- Each piece that a telescope has is its owner's or a loaner, just as it's listed.
- Each piece is in its owner's drawer, under a number that won't be given out again.
- Each telescope, and each piece but a loaner, belongs to someone who is listed, and each line of history belongs to a listed telescope and its owner.

**Screens that are behind.** It's proved that the server's check for a changed stack passes exactly when the stack is the one that the page says it showed, and that its check before a takeover passes exactly when the colleague who was named still holds the job.

**Privacy and history.** It's proved that a piece, a telescope or a line of history can only be read through one check, which refuses a customer anything that's saved as another customer's. That doesn't cover the store's own rules, what comes from an index, such as a count of fittings, or people's names and addresses. It's also proved that a piece's history has only lines that are saved in a telescope's, and that looking changes nothing. That each line names that very piece is checked on every call.

The rules about changes and rows are also checked as the server runs, and a change that breaks one saves nothing. That only staff set someone else's name is checked in that way, and isn't proved.

**Only tested.** Nothing else is proved. In particular, these are only tested:
- The search finds the best stacks and shims, misses none, reports the right nearest miss, is fast enough and fails in no other way. It's compared with trying every arrangement of small sets.
- The fitted stack can't be picked again, a fitted piece isn't swapped for its twin, and a fitted shim stays on its joint where it can.
- Allowed actions succeed, each makes its check for a changed stack, and a pick saves the stack that was sent. Generated actions are compared with a plain model of the ranch.
- A line of history has its tags, its length and its reason written out rightly, and its tags are read back rightly. A piece's history misses no line, has them in order, and counts the fittings.
- Each route refuses whom it should, and only admins give out roles. No count, refusal, name or address gives away what's another customer's, although how long a reply takes isn't compared.
- Accounts work, and so does all that the page shows and asks, including a job's wording, the warning of a changed stack and its two seconds. Whether the rings really are off a telescope rests on the technician's word.
- The records stay right through races, lost replies, crashes and restarts. Some races are tried in only ten orders or fewer.

No test covers an upgrade from an earlier release, so try one on a copy of your data first.

## Where things are
- share/ has the types that both sides use. Start at stacks.stet.
- src/ is the server. state.stet has the saved data, rules.stet the rules about it, promises.stet what's proved of its rows, access.stet who may see what, search.stet the search for rings, and shimming.stet the one for their shims. The files that end in _proofs.stet have the definitions and lemmas for the finder's proof, and never run.
- site/src/ is the page, which starts in app.stet. shown_stacks.stet has the warning of a changed stack, job_wording.stet what a job says, and kept_rings.stet "Keep the fitted rings".
- The .tests files in src/ test the server and the page together. Each is named for its module or its rule, as picks.tests and changed_stack.tests are. Their shared helpers are in samples.tests, sample_people.tests, sample_ranch.tests and page_steps.tests, and the slow models are in slow_finder.tests, search.tests and ranch_model.tests.
- test/ has the scripts that run the built server, with the largest drawers and in Chromium.

The page uses Stet's look, data table, dialogs, tabs, toasts and icons. It doesn't use the combobox, since the 21 thread sizes fit in a plain select, which is easier on a phone.

## Putting it online
Stet's pages are experimental. Once a shim has been listed, a release from before shims won't start on the data, so going back takes a backup.

For a hosting service, run `stet release --verify --target x86_64-linux-gnu` and then `stet deploy docker`, which adds a Dockerfile and out/backup. Ship everything in out/, and give it these settings. `stet doc DEPLOY BACKUPS` has the rest.
- HOST=0.0.0.0 serves other machines, and PORT is 8080 by default. HOSTS lists the names that people call it by, separated by commas, such as notes.example.com or a router's nas.lan or nas.fritz.box. The server refuses any other, apart from an address or a local name such as localhost.
- STET_BEHIND_PROXY=https says that a proxy in front of it handles TLS. With no proxy, as on a local network, set it to `none`. Passwords and cookies then travel unencrypted.
- DATA is the folder that it saves in, which has to be on a disk that lasts. After the first start, set DATA_THERE=1, so that it won't start empty if that disk is missing. Back it up with `out/backup --from FOLDER --to NEW_FOLDER`, and never with cp.
- ADMIN_EMAIL and ADMIN_PASSWORD add an admin. Use an address that's yours, since its mail can reset the password. If no admin can sign in, a new address adds another.
- SMTP is the mail relay's HOST:PORT, and SMTP_LOGIN is user:password@HOST if it needs a login. MAIL_FROM is the sender's address, and SITE_URL is where a mail's links lead.
