# Spacers for the Telescope

A remote observatory's list of adapter rings, which finds a short stack that joins a camera to a telescope at the right distance. It's a web page and its server, written in Stet.

Technicians list each customer's telescopes and rings, and the ranch's loaners. A customer enters two threads and a distance, sees the stacks that fit drawn to scale, and picks one. That reserves its rings and puts it in the technicians' queue, where one of them records fitting it, or declines it with a reason. NOTES.md has the rules and the open questions.

## Running it

    ADMIN_EMAIL=you@example.com ADMIN_PASSWORD=… stet run --watch    # http://127.0.0.1:8081
    stet prove --thorough
    stet test --thorough --scripts

These need Node 22.15 or later. Sign in as the admin, invite technicians and customers under People, and list their equipment under Customers. Customers can also join by themselves. `stet run` prints the mail that it would send. Any admin can demote or disable another.

## What's proved
- Every stack that the search returns has one to four rings, matches threads at each joint and at both ends, uses no ring twice, and is within the tolerance. It's made only of the rings that the search was given. Choosing which rings to give it is only tested.
- The check on a stack that a browser sends accepts exactly the stacks that fit in that way. It runs on every such call.
- No change leaves a ring fitted to or reserved for two telescopes.
- A stack that's picked has only the customer's own rings and loaners, just as they're listed. A ring that's in use isn't changed or removed.
- Only a telescope's owner picks its stack, and nothing is fitted but the stack that she picked. Only technicians and admins change rings, list or edit telescopes, and fit or take off stacks.
- A telescope's history isn't edited or shortened while the telescope is listed.
- Apart from the store's own rules and indexes, one function can open a saved ring, telescope or line of history, and it refuses a customer anything that's saved as another customer's.

The proofs about changes trust Stet's store, and don't cover rows that another release saved.

## What's only tested
- That the search finds the best stacks and misses none. It's compared with trying every arrangement of small sets of rings. With 500 loaners in two thread sizes, its hardest searches take a second or two.
- That no count or refusal tells a customer what rings another has, or who has a loaner.
- That allowed actions succeed, and what happens with stale screens, races, lost replies, crashes and restarts.
- Accounts, and all that the page shows, including its lengths and drawings.

## Where things are
- share/ has the types that both sides use. Start at stacks.stet.
- src/ is the server. state.stet has the saved data, rules.stet the rules about it, access.stet who may see what, and search.stet the search.
- site/src/ is the page, which starts in app.stet.

The page uses Stet's look, data table, dialogs, tabs, toasts and icons. It doesn't use the combobox, since the 21 thread sizes fit in a plain select, which is easier on a phone.

## Putting it online
Stet's pages are experimental.

For a hosting service, run `stet release --verify --target x86_64-linux-gnu` and then `stet deploy docker`, which adds a Dockerfile and out/backup. Ship everything in out/, and give it these settings. `stet doc DEPLOY BACKUPS` has the rest.
- HOST=0.0.0.0 serves other machines, and PORT is 8080 by default. HOSTS lists the names that people call it by, separated by commas, such as notes.example.com or a router's nas.lan or nas.fritz.box. The server refuses any other, apart from an address or a local name such as localhost.
- STET_BEHIND_PROXY=https says that a proxy in front of it handles TLS. With no proxy, as on a local network, set it to `none`. Passwords and cookies then travel unencrypted.
- DATA is the folder that it saves in, which has to be on a disk that lasts. After the first start, set DATA_THERE=1, so that it won't start empty if that disk is missing. Back it up with `out/backup --from FOLDER --to NEW_FOLDER`, and never with cp.
- ADMIN_EMAIL and ADMIN_PASSWORD add an admin. Use an address that's yours, since its mail can reset the password. If no admin can sign in, a new address adds another.
- SMTP is the mail relay's HOST:PORT, and SMTP_LOGIN is user:password@HOST if it needs a login. MAIL_FROM is the sender's address, and SITE_URL is where a mail's links lead.
