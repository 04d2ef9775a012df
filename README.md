# Can Someone Else Follow It

A web app for a village's water crew. A senior operator teaches a routine and assigns an apprentice to write it as numbered steps. Another apprentice, who hasn't seen those steps, carries them out while the senior watches, and marks each as clear or needing help. The author revises with those notes beside the steps. When a senior confirms a trial in which every step was clear, that version goes in the crew's handbook, to search, work from and print.

    ADMIN_NAME="Your name" ADMIN_EMAIL=you@example.com ADMIN_PASSWORD=… stet run --watch

Open http://127.0.0.1:8081 and sign in. Invite at least two apprentices under People, and then assign a routine. People join only by invitation, and `stet run` prints the links that it would mail. An admin can do all that a senior can, and can demote or disable any other admin. `stet run --watch` and `stet test` need Node 22.15 or later.

## What's proved, and what's tested
NOTES.md has the rules. `stet prove` shows that no call to the server breaks these, taking Stet's store and sign-in on trust:
- A version enters the handbook only by a confirmed trial of it whose marks are all clear, and confirming such a trial enters it. A trial has as many marks as its version's count of steps. That the count matches the steps is checked on every change.
- No trial is arranged for the routine's author, or for anyone who has been its author since it had a version.
- A version never changes. A trial that has begun is never removed or moved to another version, so its tester can't be given another of that routine. A closed trial never changes.
- Only the author hands in a version, and only the tester marks steps. Only a senior assigns a routine, or arranges or confirms a trial, and nobody confirms their own trial or one of their own words.
- A saved draft can be read only for its writer. A version's steps can be read only for a senior, the routine's author or a tester who has begun it, unless it's the version that passed.

The rest is only tested: that testers are apprentices, that a routine has one trial at a time, who sees notes and marks, that retired routines are hidden, that the queries return the right rows, and all that the page shows. The tests open the real page for several people, and include races, lost replies, crashes and moves in random order. The app can't know whether a senior really watched, and takes their word for it.

## Reading the code
- src/ is the server. Start with state.stet (the data), rules.stet (what every change has to keep) and access.stet (who may see and do what). The other files export what the page calls.
- site/src/ is the page, with a file for each screen. share/ has the types that both sides use.
- The .tests files are the tests, and src/crew.tests has the people in them. `stet test --scripts` also opens the built app in Chromium.
- After changing a saved type, run `stet accept`. package.stet limits what the app can access.

The page uses Stet's look, data tables, sortable list, diff view, dialogs, menus, tabs, toasts, avatars and icons. It leaves out the combobox, since a crew has few enough apprentices for a plain select, and tooltips, since it's mostly used by touch.

## Putting it online
Stet's pages are experimental.

For a hosting service, run `stet release --verify --target x86_64-linux-gnu` and then `stet deploy docker`, which adds a Dockerfile and out/backup. Ship everything in out/, and give it these settings. `stet doc DEPLOY BACKUPS` has the rest.
- HOST=0.0.0.0 serves other machines, and PORT is 8080 by default. HOSTS lists the names that people call it by, separated by commas, such as notes.example.com or a router's nas.lan or nas.fritz.box. The server refuses any other, apart from an address or a local name such as localhost.
- STET_BEHIND_PROXY=https says that a proxy in front of it handles TLS. With no proxy, as on a local network, set it to `none`. Passwords and cookies then travel unencrypted.
- DATA is the folder that it saves in, which has to be on a disk that lasts. After the first start, set DATA_THERE=1, so that it won't start empty if that disk is missing. Back it up with `out/backup --from FOLDER --to NEW_FOLDER`, and never with cp.
- ADMIN_EMAIL and ADMIN_PASSWORD add an admin, and ADMIN_NAME is the name that the crew sees for them. Use an address that's yours, since its mail can reset the password. If no admin can sign in, a new address adds another.
- SMTP is the mail relay's HOST:PORT, and SMTP_LOGIN is user:password@HOST if it needs a login. MAIL_FROM is the sender's address, and SITE_URL is where a mail's links lead.
