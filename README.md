# Spacers for the Telescope

A remote observatory's list of adapter rings and shims, which finds a short stack that joins a camera to a telescope at the right distance. It's a web page and its server, written in Stet.

Technicians list each customer's telescopes, rings and shims, and the ranch's loaners. A customer enters two threads and a distance, sees the stacks that fit drawn to scale, and picks one. That reserves its pieces and puts it in the technicians' queue. One of them starts the job before he goes to the pier, and from then on she can't change it. He records fitting it, declines it with a reason or hands it back, or a colleague takes it over. A telescope takes at most 20 picks in any 24 hours. NOTES.md has the rules.

If a stack has changed since someone's tab showed it, their next try to act on it is refused with a warning. For two seconds after that appears, further presses in that tab do nothing to that stack, so a double click can't get past it. A later try goes ahead.

Shims are thin washers that make up the last few tenths. The finder adds up to three by itself, with at most 1 mm on a joint, and the drawings show them thicker than they are. To change only the shims after a test photograph, switch on "Keep the fitted rings".

Each ring and shim has a "History" button in its list. That shows the latest 20 lines that name it, with a link to each line's telescope, and counts its fittings. For a loaner, a customer sees and counts only what happened on her own telescopes.

The finder treats rings, or shims, that differ only in their descriptions as the same. If you have a 21 mm spacer and a 21 mm filter drawer with the same threads, a stack that needs one of them is offered with just one, and you can't choose which.

A telescope with about 100,000 lines of history may be too large to remove. The server then refuses, and nothing is lost.

## Running it

    ADMIN_EMAIL=you@example.com ADMIN_PASSWORD=… stet run --watch    # http://127.0.0.1:8081
    stet prove --thorough
    stet test --thorough --scripts

These need Node 22.15 or later, and the tests need Chromium. Sign in as the admin, invite technicians and customers under People, and list their equipment under Customers. Customers can also join by themselves. `stet run` prints the mail that it would send. Any admin can demote or disable another.

## What's proved
The proofs are about the server's answers and records. What the page shows is only tested, and so is that an allowed action succeeds. They trust Stet's store and its sign-in, and take each person's role as given. Who may give out a role is only tested.

Stacks:
- Every stack that's proposed or picked is checked on every call. It's proved that a stack passes exactly when it:
  - has one to four rings and up to three shims, and uses nothing twice;
  - has matching threads at each joint, including the telescope's and the camera's;
  - has at most 1 mm of shims on each joint;
  - is within the tolerance, with its shims counted.
- A shim never stands in for an adapter. It's of its joint's size, and that joint would screw together without it.
- The finder settles only on stacks that pass that check, so no search fails over one of its own stacks. That includes "Keep the fitted rings", and the search for the nearest miss, which uses a wider tolerance. That a search can't fail in some other way, and that it finds a stack whenever there is one, are only tested.
- A proposed stack has only the rings and shims of the telescope's owner and the loaners, just as they're listed, and none that another telescope has. That holds when a technician searches too. An ordinary search is given all such pieces.
- With "Keep the fitted rings", each proposal has the threads and the rings of the stack that's fitted at that moment, in their order and the same way round. That the nearest miss keeps them too is only tested.
- The check for a changed stack passes exactly when the stack is still the one that the page says it showed. The check before a takeover passes exactly when the job is still held by the colleague who was named. That each action on a waiting or fitted stack makes its checks is only tested.

From here on, what's said of a ring holds for a shim too.

Every change to the saved data that this release makes:
- No change leaves a ring fitted to or reserved for two telescopes.
- Only a telescope's owner picks or withdraws its stack, and nothing is fitted but the stack that she picked.
- Only technicians and admins list, correct or remove rings and telescopes. Only they start, take over or hand back jobs, and fit, decline or take off stacks.
- While a job is held, its stack doesn't change. Only its holder can end it or hand it back, and nobody else's change takes any of its rings from its telescope.
- Only a job's holder records its fitting, so nothing is fitted before its job is started. A technician comes to hold a job only by starting one that nobody holds, or by taking over a colleague's.
- No pick is saved while 20 of its telescope's picks are less than 24 hours old, going by the times in its history. The time that a refusal gives is only tested.
- A ring that's in use isn't changed or removed. A telescope that has a stack isn't removed, and no telescope changes its owner.
- A new ring never gets a number that its drawer has had. No ring becomes a shim, and no shim a ring.
- Each change to a telescope's stacks, or to who holds its job, adds one line to its history, which rightly says what was done, by whom and when. No other line is added, and none is edited or removed while the telescope is listed. A line's tags and length are taken from the right stack, but writing them out is only tested, and so is a decline's reason. A line that another release wrote may be untrue.

All the saved data, whichever release saved it:
- Each ring that's on a telescope, or reserved for it, is its owner's or a loaner, just as it's listed.
- Each ring is in its owner's drawer, under a number that the drawer won't give out again.
- Each telescope, and each ring but a loaner, belongs to someone who is listed. Each line of history belongs to a listed telescope, and to that telescope's owner.

No change breaks those three. If another release may have saved the data, the server checks them as it starts, and it's proved that this check misses nothing.

A ring's history:
- Each line is one from a telescope's history, just as it's saved. The name and pier beside it are only tested.
- That each line names that very ring, and not another customer's with the same tag, is checked on every call. It's proved that no two tags read alike. Reading the tags out of a line is only tested.
- Looking changes nothing.
- That no line is missed, their order and the count of fittings are only tested.

Privacy:
- A ring, a telescope or a line of history can only be read through one check, which refuses a customer anything that's saved as another customer's. The store's own rules and indexes are exempt.
- So that proof doesn't cover what comes from an index, such as a count of fittings or whether a loaner is in use. Nor does it cover people's names and email addresses. That those give nothing away is only tested.

## What's checked as it runs
- The rules about changes and rows are also checked on every change, and one that breaks a rule saves nothing.
- A unique index refuses to give a ring to two telescopes, in a change or at a start.
- A shim that's listed, sent or read from the disk has one thread size, and is from 0.05 to 1 mm thick.
- That only staff set someone else's name is checked on every change, and isn't proved.

## What's only tested
- That the stack that's fitted can't be picked again in any order, and that the finder doesn't swap a fitted ring for its twin.
- That the search finds the best stacks and the best shims and misses none, and how far off its nearest miss is. It's compared with trying every arrangement of small sets of rings and shims.
- That a search among 500 loaner rings and 100 shims takes under two seconds. The slowest in the tests takes about a tenth of a second, and the slowest that was contrived by hand took 0.75 s.
- That a fitted shim stays on its joint where it can.
- What a job says comes off, goes on or has to move, which is tried on drawn pairs of stacks. Also that a proposal that's marked as fitted or waiting shows that stack's own order.
- That allowed actions succeed, that a pick saves the stack that was sent, and what each list and each ring's history then shows. Generated actions are compared with a plain model of the ranch.
- That no count or refusal tells a customer what rings another has, who has or had a loaner, or whether a telescope exists. How long a reply takes isn't compared.
- That each route refuses visitors, other customers and lower roles where it should.
- That the page stops someone whose stack has changed since that tab showed it. That's tried on each screen that draws a stack, and for a fitting that he recorded. A tab that never showed the first stack doesn't stop him.
- That the warning of a changed stack holds for two seconds, for every action that has it.
- That once the stack has been taken off, "Keep the fitted rings" says so and proposes nothing, even if the tab never saw the telescope bare.
- That before a holder declines or hands back, he's asked whether his rings are off and any fitted stack is back on. Whether they really are rests on his word.
- That a takeover's question names the holder.
- What happens with races, lost replies, crashes and restarts. The gate tries some of the races in only ten orders or fewer.
- That a refused pick changes none of the app's data, and that the built server takes just 20 of 3,000. Stet does remember the key of each refused call for a day, up to 100,000 for one account. That took about 25 MB when it was tried by hand.
- Accounts, and all that the page shows, including its lengths, drawings and links.

That a start really refuses another release's bad rows was tried by hand, with two builds. So was a start on data from before there were jobs or a limit: its waiting stack was held by nobody, and its picks counted. So was a start on data from before there were shims, and 2,000 searches without shims gave just the stacks that the last release did, in the same order. So was a start on 100,000 lines from before rings had histories: a look took 4 ms, and the last release still started on the data afterward. With the finder's proof, 2,700 searches gave just the answers that the last release did. So did 3,000 once take-offs were counted, on 56,000 lines that the last release had saved and could still open afterward. No test repeats those, since a scene has only one build.

## Where things are
- share/ has the types that both sides use. Start at stacks.stet.
- src/ is the server. state.stet has the saved data, rules.stet the rules about it, promises.stet what's proved of its rows, access.stet who may see what, search.stet the search for rings, and shimming.stet the one for their shims. The files that end in _proofs.stet have the definitions and lemmas for the finder's proof, and never run.
- site/src/ is the page, which starts in app.stet.

The page uses Stet's look, data table, dialogs, tabs, toasts and icons. It doesn't use the combobox, since the 21 thread sizes fit in a plain select, which is easier on a phone.

## Putting it online
Stet's pages are experimental. Once a shim has been listed, a release from before shims won't start on the data, so going back takes a backup.

For a hosting service, run `stet release --verify --target x86_64-linux-gnu` and then `stet deploy docker`, which adds a Dockerfile and out/backup. Ship everything in out/, and give it these settings. `stet doc DEPLOY BACKUPS` has the rest.
- HOST=0.0.0.0 serves other machines, and PORT is 8080 by default. HOSTS lists the names that people call it by, separated by commas, such as notes.example.com or a router's nas.lan or nas.fritz.box. The server refuses any other, apart from an address or a local name such as localhost.
- STET_BEHIND_PROXY=https says that a proxy in front of it handles TLS. With no proxy, as on a local network, set it to `none`. Passwords and cookies then travel unencrypted.
- DATA is the folder that it saves in, which has to be on a disk that lasts. After the first start, set DATA_THERE=1, so that it won't start empty if that disk is missing. Back it up with `out/backup --from FOLDER --to NEW_FOLDER`, and never with cp.
- ADMIN_EMAIL and ADMIN_PASSWORD add an admin. Use an address that's yours, since its mail can reset the password. If no admin can sign in, a new address adds another.
- SMTP is the mail relay's HOST:PORT, and SMTP_LOGIN is user:password@HOST if it needs a login. MAIL_FROM is the sender's address, and SITE_URL is where a mail's links lead.
