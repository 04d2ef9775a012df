# Can Someone Else Follow It

A web app for a village's water crew. A senior operator teaches a routine and assigns an apprentice to write it as numbered steps. Another apprentice, who hasn't seen those steps, carries them out while the senior watches, and marks each as clear or needing help. The author revises with those notes beside the steps. When a senior confirms a trial in which every step was clear, that version goes in the crew's handbook, to search, work from and print.

Anyone who finds a step wrong can flag it on its page. A senior dismisses the flag, or upholds it with a warning that stands beside the step while the author revises.

Pages to pull, on the handbook's contents, lists every page that has been replaced, taken out or retired, for whoever keeps the printed binder up to date.

A routine can have up to 50 versions. After that, a senior can retire it and assign it anew.

    ADMIN_NAME="Your name" ADMIN_EMAIL=you@example.com ADMIN_PASSWORD=… stet run --watch

Open http://127.0.0.1:8081 and sign in. Invite at least two apprentices under People, and then assign a routine. People join only by invitation, and `stet run` prints the links that it would mail. An admin can do all that a senior can, and can demote or disable any other admin. `stet run --watch` and `stet test` need Node 22.15 or later.

## What's proved, and what's tested
NOTES.md has the rules. The proofs take Stet's store and sign-in on trust, and are about calls that end without a panic. The app can't know whether a senior really watched, and takes their word for it.

**Proved of every change,** including one that's added later:
- A version enters the handbook only as a senior confirms a trial of it that marks every step clear, and confirming such a trial enters it. So an earlier trial can't put back what was taken out, and a pass never replaces a newer one.
- No trial is arranged for a version that has passed, so none is for one that was taken out. Unless a later pass replaces it, a version only leaves the handbook with a take-out, or while its routine is retired. A take-out has a reason, names the senior and the time of that call, and never changes.
- Whenever marks are sent back, they're saved as they were handed in, with the reason, and the senior and the time of that call. A send-back is saved at no other time, and never changes.
- A version has at least one step, takes the next number, which is at most 50, and never changes. A trial has one mark for each of its steps, and the marks aren't handed in with one missing.
- No trial is arranged for the routine's author, or for anyone who has been its author since it had a version. A trial that has begun is never removed or moved to another version, so its tester can't be given another of that routine. A closed trial never changes.
- Someone is an apprentice, and not disabled, when they're given a routine, picked as a tester or begin a trial.
- A routine has at most one open trial, which is of its latest version. A retired routine has none, and nobody writes or tests it.
- Only the author saves a draft or hands in a version, and only the tester marks steps. Only a senior assigns a routine. Only a senior arranges or decides its trials, and never one who is its author or has been its author since it had a version. Nobody confirms their own trial.
- The senior and the time that are recorded for first assigning, arranging or closing are those of the call that did it. A senior's note changes only as a senior sends the trial back or sets it aside, and is then never blank.
- A flag is saved on a step of the version that's then in the handbook. Only a senior who isn't one of the routine's authors decides it, once, while that version is still there, or lifts its warning, once, before a later version has passed. None of that happens while the routine is retired.
- A flag, a decision or a lifting names the person and the time of that call, and never changes or disappears. A change that saves one leaves every version, trial and routine, and the handbook, as they were.

**Proved of particular calls:**
- Arranging, beginning, marking, handing in marks, confirming, taking out, flagging, deciding a flag and lifting a warning are each accepted just when the rules allow, and so is a repeated Begin. That a senior or an apprentice is recognized as one there is only tested.
- A mark is saved as the tester gave it, a flag on the version and step that its flagger gave, with their note, and a take-out's reason, a decision or a lifting as the senior gave it. The words that are handed in, and the marks that are handed in or confirmed, are those that the caller saw, with no send-back since. A version doesn't pass if the routine's count of flags and decisions isn't the one that the senior saw. That the question shows its warnings and waiting flags is only tested. Confirming a trial that needed help leaves that routine's page of the handbook as it was.
- The handbook lists just the routines that have a pass and aren't retired. Each shows the very words that passed, with their author, their tester and the senior who confirmed it. It has all of that version's standing warnings and no others, each with its step, its senior and its time. Looking up a person's name is only tested.
- Every version that has passed is in the handbook or among the pages to pull, once, and never both. No other version is among them. Each line has that version's title and the time of its last pass, what became of it, and the routine's present page if there is one. A take-out's note is there just for the author and the seniors. The order of the lines is only tested.
- A trial's sheet opens just for its tester, the routine's author and the seniors. It has that trial's marks, and never another version's words. The steps to name before confirming are just those that needed help in one of the sheet's send-backs and are now clear. That the sheet has every send-back, and that the question names those steps, is only tested.
- A draft can be opened only for its writer. A version's steps can be opened only for a senior, the routine's author or a tester who has begun it, unless it's in the handbook, which a retired routine isn't.
- For anyone else, changing those words makes no difference to the reply or the refusal of the eleven queries in src/privacy.stet. Nor does changing a take-out, except for the author and the seniors, or what a send-back says, except for them and its tester. The pages to pull do tell everyone that there was a take-out. Two of the eleven, Today's tasks and the record, are proved of the function that they pass the saved data to. For the other queries and for mutations that's only tested, and nothing covers how long a reply takes.
- Changing who flagged a step, their note, or why it was dismissed or lifted makes no difference to the handbook or to a trial's sheet, except for that flagger, the routine's author and the seniors. The list of someone's own flags has nobody else's. That no other call gives those away is only tested.

**Checked as the server runs:** on every change, that only an admin makes a senior or an admin, that only a senior gives a role or sets someone else's name, and that a name is only corrected by a senior, if it's their own or they may change its owner's role. At a start, it checks that rows which another release saved agree with one another, as src/invariants.stet says, and doesn't start if they don't.

**Only tested:** that the other mutations accept a fair request, where a take-out is shown, that the seniors hear when an author has left, which steps show as flagged, the cards that count flags, that a warning makes a routine need revising, where the author sees it, that a corrected name shows everywhere, that the data of the releases before take-outs had reasons, before flags and before the pages to pull still opens, the rules on names and due dates, that a revision has to differ and each step has to say something, who sees a trial's present notes and marks outside its sheet, what the other queries return, and all that the page shows. The tests open the real page for several people, and include races, lost replies and crashes. They also compare the server with a plain model of one routine, while eight people make moves in random order, retire it, take it out of the handbook, raise and decide flags, lift warnings, change roles, leave and come back. That includes what's waiting for each of them, and their pages to pull. The gate tries each race in only a few orders, and `stet test --for 5m src/races.tests` tries more.

## Reading the code
- src/ is the server. Start with state.stet (the data), rules.stet (what every change has to keep), invariants.stet (how the rows agree) and access.stet (who may see and do what). progress.stet and flags.stet work out how far a routine or a flag has got, privacy.stet is only a proof, and most other files export what the page calls.
- site/src/ is the page, with a file for each screen. share/ has the types that both sides use.
- The .tests files are the tests, src/crew.tests has the people in them, and src/model.tests is the plain model. src/earlier_data.tests starts on journals that earlier builds saved. `stet test --scripts` also opens the built app in Chromium.
- After changing a saved type, run `stet accept`. package.stet limits what the app can access.

The page uses Stet's look, data tables, sortable list, diff view, dialogs, menus, tabs, toasts, avatars and icons. It leaves out the combobox, since a crew has few enough apprentices for a plain select, and tooltips, since it's mostly used by touch. The pages to pull are a plain list and not a data table, since they have one order and are printed whole, with no sorting, filters or paging.

## Putting it online
Stet's pages are experimental.

For a hosting service, run `stet release --verify --target x86_64-linux-gnu` and then `stet deploy docker`, which adds a Dockerfile and out/backup. Ship everything in out/, and give it these settings. `stet doc DEPLOY BACKUPS` has the rest.
- HOST=0.0.0.0 serves other machines, and PORT is 8080 by default. HOSTS lists the names that people call it by, separated by commas, such as notes.example.com or a router's nas.lan or nas.fritz.box. The server refuses any other, apart from an address or a local name such as localhost.
- STET_BEHIND_PROXY=https says that a proxy in front of it handles TLS. With no proxy, as on a local network, set it to `none`. Passwords and cookies then travel unencrypted.
- DATA is the folder that it saves in, which has to be on a disk that lasts. After the first start, set DATA_THERE=1, so that it won't start empty if that disk is missing. Back it up with `out/backup --from FOLDER --to NEW_FOLDER`, and never with cp.
- ADMIN_EMAIL and ADMIN_PASSWORD add an admin, and ADMIN_NAME is the name that the crew sees for them. Use an address that's yours, since its mail can reset the password. If no admin can sign in, a new address adds another.
- SMTP is the mail relay's HOST:PORT, and SMTP_LOGIN is user:password@HOST if it needs a login. MAIL_FROM is the sender's address, and SITE_URL is where a mail's links lead.
