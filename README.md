# Can Someone Else Follow It

A web app for a village's water crew. A senior operator teaches a routine and assigns an apprentice to write it as numbered steps. Another apprentice, who hasn't seen those steps, carries them out while the senior watches, and marks each as clear or needing help. The author revises with those notes beside the steps. When a senior confirms a trial in which every step was clear, that version goes in the crew's handbook, to search, work from and print.

Anyone who finds a step wrong can flag it on its page. A senior dismisses the flag, or upholds it with a warning that stands beside the step while the author revises. The warning is on every trial's sheet too, and follows its step into a revision, even if that's moved, so long as the step's words and caution read the same. A step that was reworded, or removed and typed afresh, has none there, and the senior only meets the warning in the question before confirming.

Pages to pull, on the handbook's contents, lists every page that has been replaced, taken out or retired, for whoever keeps the printed binder up to date.

Every date and time that the app shows is Alaska's, whatever the device is set to. A sheet that was printed before that was so, on a device in another time zone, may be a day off from its line on Pages to pull.

A routine can have up to 50 versions. After that, a senior can retire it and assign it anew.

    ADMIN_NAME="Your name" ADMIN_EMAIL=you@example.com ADMIN_PASSWORD=… stet run --watch

Open http://127.0.0.1:8081 and sign in. Invite at least two apprentices under People, and then assign a routine. People join only by invitation, and `stet run` prints the links that it would mail. An admin can do all that a senior can, and can demote or disable any other admin. `stet run --watch` and `stet test` need Node 22.15 or later.

## What's proved, and what's tested
NOTES.md has the rules. These limits apply to all of the proofs:
- They're about the server. All that the page shows and sends is only tested, including its dates. What someone "saw" is what their page sent back.
- They go by routine. One that's retired and assigned anew is another routine, which its old authors and testers may test. Here, "its authors" are its present author and anyone who has been its author since it had a version.
- They take Stet's store and sign-in on trust, and are about calls that end without a panic. The app can't know whether a senior really watched, and takes their word for it.

**Proved of every change,** including one that's added later:
- A version passes, and goes in the handbook, just when a senior confirms a trial of it that marks every step clear. An earlier trial can't put back what was taken out, and a pass never replaces a newer one.
- A version leaves the handbook only when a later one passes, when a senior takes it out, or for as long as its routine is retired. No trial is arranged for a version that has passed, even if it was taken out.
- A version has at least one step, takes the next number, which is at most 50, and never changes. A trial has one mark for each step, and the marks aren't handed in with one missing.
- No trial of a routine is arranged for one of its authors, or for someone who has begun another trial of it. A trial that has begun is never removed or moved to another version, and a closed one never changes.
- Someone is an apprentice, and not disabled, when they're given a routine, picked as a tester or begin a trial.
- A routine has at most one open trial, which is of its latest version. A retired routine has none, and nobody writes or tests it.
- Only the author saves a draft or hands in a version, and only the tester marks steps. Only a senior assigns a routine. Only a senior who isn't one of its authors arranges or decides its trials. Nobody confirms their own trial.
- Marks that a senior sends back are kept as they were handed in, with a reason. A send-back is saved at no other time. A senior's note on a trial changes only as it's sent back or set aside, and is then never blank. A take-out has a reason too.
- A flag is on a step of the version that was in the handbook when it was raised. Only a senior who isn't one of the routine's authors decides it or lifts its warning, and each happens at most once. It's decided while that version is still there, and lifted before a later one has passed. None of that happens while the routine is retired, or changes any version, trial or routine, or which version is in the handbook.
- Each of these is saved with who really did it, and when: first assigning a routine, arranging or closing a trial, a send-back, a take-out, a flag, a decision and a lifting. The last five never change or disappear.

**Proved of what people do:**
- Arranging, beginning, marking, handing in marks, confirming, taking out, flagging, deciding a flag and lifting a warning are each accepted just when the rules allow. So is a repeated Begin. That a senior or an apprentice is recognized as one there is only tested.
- A mark, a flag, a decision, a lifting and a take-out's reason are each saved as they were given. A flag goes on the version and step that its flagger chose.
- The words that are handed in are those that the author saw when reading them through. That a draft is saved as it was typed, and that the read-through has all of its steps, is only tested.
- The marks that are handed in or confirmed are those that the person saw, with no send-back since. A version doesn't pass if a flag has been raised or decided since the senior was asked to confirm it.
- If the last version that passed was taken out, the next passes only if its senior saw that take-out. The sheet of a senior who could pass it has that take-out, with who, when and why where those were saved.
- Confirming a trial that needed help leaves that routine's page of the handbook as it was.

**Proved of what people are sent:**
- The handbook lists just the routines that have a pass and aren't retired. Each has the very words that passed, with their author, their tester and the senior who confirmed it. It has all of that version's standing warnings and no others, each with its step, its senior and its time. Looking up a person's name is only tested.
- Every version that has passed is in the handbook or among the pages to pull, once, and never both. No other version is among them. Each line has that version's title and the time of its last pass, what became of it, and the routine's present page if there is one. Everyone learns that a page was taken out, but only the author and the seniors get the note. The order of the lines is only tested.
- A trial's sheet opens just for its tester, the routine's author and the seniors. It has that trial's marks, and never another version's words.
- Whoever gets a sheet's steps gets every standing warning of the routine whose step is among them and reads the same, at that step, with its version, its senior and its time. They get no other, and someone without the steps gets none. Which spaces and characters are ignored is only tested.
- Given a trial's send-backs, the app finds just those steps that once needed help and are now clear. That it's given every send-back is only tested.

**Proved to stay private:**
- A draft can be opened only for its writer. A version's steps can be opened only for a senior, the routine's author or a tester who has begun it, unless it's in the handbook.
- Nobody else can work those words out from the eleven queries in src/privacy.stet, even from a refusal, with one exception: a warning on a sheet shows that the version that it was raised on had that same step. Those queries also keep a take-out's note to the author and the seniors, and the saved send-backs to them and the tester.
- The handbook and a trial's sheet don't tell anyone but the flagger, the author and the seniors who flagged a step, their note, or why it was dismissed or lifted. The list of someone's own flags has nobody else's.

That no other call gives those away is only tested. So is who sees a trial's present marks and notes outside its sheet, which may repeat its last send-back. For Today's tasks and the record, the proof is of the function that the query passes the saved data to. Nothing covers how long a reply takes. No proof or test is aimed at the page's promise that testers never see the note to the author or "What did you change?".

**Checked as the server runs:**
- On every change: only an admin makes a senior or an admin, and only a senior gives a role or sets someone else's name. A senior corrects only their own name, or that of someone whose role they may change.
- At a start: rows that another release saved agree with one another, as src/invariants.stet says. If they don't, it doesn't start.

**Only tested,** besides what's named above:
- That the record and the writing screen put each tester's note, flag, warning and take-out beside the right version and step.
- That the question before confirming has the routine's warnings and waiting flags, the take-out, and the steps that turned clear.
- That Undo puts a step back once, in its place, or isn't shown, and that a page prints the same for everyone.
- That dates and times are Alaska's. The compiler also lets only site/src/village_time.stet call the functions that go by a device's zone.
- Which steps show as flagged, that a warning makes a routine need revising, and what's on Today, including an author who has left.
- The rules on names and due dates, that a corrected name shows everywhere, that a revision has to differ, and that each step has to say something.
- That the other actions accept a fair request and save what was typed, and what the other queries return.
- That data still opens from the releases before take-outs had reasons, before flags and before the pages to pull.

The tests open the real page for several people, and include races, lost replies and crashes. They also compare the server with a plain model of one routine, while eight people make moves in random order, retire it, take it out of the handbook, raise and decide flags, lift warnings, change roles, leave and come back. That includes what's waiting for each of them, and their pages to pull. The gate tries each race in only a few orders, and `stet test --for 5m src/races.tests` tries more.

## Reading the code
- src/ is the server. Start with state.stet (the data), rules.stet (what every change has to keep), invariants.stet (how the rows agree) and access.stet (who may see and do what). progress.stet and flags.stet work out how far a routine or a flag has got, privacy.stet is only a proof, and most other files export what the page calls.
- site/src/ is the page, with a file for each screen. share/ has the types that both sides use.
- The .tests files are the tests, src/crew.tests has the people in them, and src/model.tests is the plain model. src/earlier_data.tests starts on journals that earlier builds saved. `stet test --scripts` also opens the built app in Chromium.
- After changing a saved type, run `stet accept`. package.stet limits what the app can access.

The page uses Stet's look, data tables, sortable list, diff view, dialogs, menus, tabs, toasts, avatars and icons. It leaves out the combobox, since a crew has few enough apprentices for a plain select, and tooltips, since it's mostly used by touch. The pages to pull are a plain list and not a data table, since they have one order and are printed whole, with no sorting, filters or paging.

## Putting it online
Stet's pages are experimental.

For a hosting service, run `stet release --verify --target x86_64-linux-gnu` and then `stet deploy docker`, which adds a Dockerfile and out/backup. Ship everything in out/, and give it these settings. `stet doc DEPLOY BACKUPS` has the rest.
- HOST=0.0.0.0 serves other machines, and PORT is 8080 by default. HOSTS lists the names that people call it by, separated by commas, such as notes.example.com or a router's nas.lan or nas.fritz.box. The server refuses any other, apart from an address or a local name such as localhost.
- STET_BEHIND_PROXY=https says that a proxy in front of it handles TLS. With no proxy, as on a local network, set it to `none`. Passwords and cookies then travel unencrypted.
- DATA is the folder that it saves in, which has to be on a disk that lasts. After the first start, set DATA_THERE=1, so that it won't start empty if that disk is missing. Back it up with `out/backup --from FOLDER --to NEW_FOLDER`, and never with cp.
- ADMIN_EMAIL and ADMIN_PASSWORD add an admin, and ADMIN_NAME is the name that the crew sees for them. Use an address that's yours, since its mail can reset the password. If no admin can sign in, a new address adds another.
- SMTP is the mail relay's HOST:PORT, and SMTP_LOGIN is user:password@HOST if it needs a login. MAIL_FROM is the sender's address, and SITE_URL is where a mail's links lead.
