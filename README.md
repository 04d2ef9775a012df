# Can Someone Else Follow It

This is a web app for the water crew of an Alaskan village, where heated lines depend on routines that few people know. It turns those routines into a handbook that someone else is known to be able to follow.

A senior operator teaches a routine, and assigns an apprentice to write it as numbered steps. Another apprentice, who hasn't seen those steps, carries them out while the senior watches, and marks each as clear or needing help. That's called a trial. The author revises with the tester's notes beside the steps. When a senior confirms a trial in which every step was clear, that version goes in the handbook, for the whole crew to search, work from and print.

People join only by invitation, and each has one role:
- **Crew** read and print the handbook, and flag a step that's wrong.
- **Apprentices** also write and test. They see their own trials, and their own routines with every version, trial and flag.
- **Senior operators** see everything but other people's drafts. They assign and retire routines, run trials and decide flags. They also invite, rename and disable crew and apprentices, and move them between those two roles.
- **Admins** do all that a senior does, and make seniors and admins. An admin can demote or disable any other admin.

## Try it
You need Stet, and Node 22.15 or later. Start the server from this folder, and wait until it prints "ready 8080". It saves in data/, and adds Sam as its admin.

    ADMIN_NAME=Sam ADMIN_EMAIL=sam@example.com ADMIN_PASSWORD=thaw-the-north-loop stet run

You'll play three people. To change from one to another, choose "Sign out" in the menu at the top right, and sign in again.
1. Open http://127.0.0.1:8080, and sign in as sam@example.com with the password above.
2. Under People, invite Ann at ann@example.com and Bo at bo@example.com, both as apprentices.
3. No mail is set up, so the server prints each invitation. Open Ann's link, which begins with http://127.0.0.1:8080/reset#, without its quotes. Type a password, such as Sam's, and press "Set password" and then "Sign in with it". Do the same with Bo's link.
4. As Sam, go to Routines and press "Assign a routine". Name it "Bleed the loop", choose Ann to write it, and press "Assign".
5. As Ann, press "Write". Type "Open the vent", press "Add a step", and type "Shut the valve". Press "Save and read it through", and then "Hand in version 1".
6. As Sam, press "Pick a tester", choose Bo, and press "Arrange the trial".
7. As Bo, press "Go to your trial", and then "Show the steps and begin". Press "Clear" on both steps, and then "Hand in my marks".
8. As Sam, press "Check the marks", "Confirm the trial" and "Yes, confirm". "Bleed the loop" is now under Handbook.

## Keeping the handbook right
Anyone who finds a step wrong can flag it on its page. A senior dismisses the flag, or upholds it with a warning that stands beside the step while the author revises. A senior can also take a version out of the handbook, or retire its routine.

"Pages to pull", on the handbook's contents, lists every page that has been replaced, taken out or retired, for whoever keeps the printed binder up to date.

Every date and time that the app shows is Alaska's, whatever the device is set to. A sheet that was printed before that was so, on a device in another time zone, may be a day off from its line on Pages to pull.

NOTES.md has the rest of the rules.

## What's proved
Everything in this section is proved for every input, within these limits:
- The proofs are about the server, and not the page. What someone "saw" is what their page sent back.
- They go by routine. One that's retired and assigned anew is another routine, which its old authors and testers may test. Here, "its authors" are its present author and anyone who has been its author since it had a version.
- They take Stet's store and sign-in on trust, and are about calls that end without a panic. Nothing covers how long a reply takes.
- The app can't know whether a senior really watched, and takes their word for it.

**Every change keeps these rules,** including one that's added later:
- A version passes, and goes in the handbook, just when a senior confirms a trial of it that marks every step clear. An earlier trial can't put back what was taken out, and a pass never replaces a newer one.
- A version leaves the handbook only when a later one passes, when a senior takes it out, or for as long as its routine is retired. No trial is arranged for a version that has passed, even if it was taken out.
- A version has at least one step, takes the next number, which is at most 50, and never changes. A trial has one mark for each step, and the marks aren't handed in with one missing.
- No trial of a routine is arranged for one of its authors, or for someone who has begun another trial of it. A trial that has begun is never removed or moved to another version, and a closed one never changes.
- Someone is an apprentice, and not disabled, when they're given a routine, picked as a tester or begin a trial.
- A routine has at most one open trial, which is of its latest version. A retired routine has none, and nobody writes or tests it.
- Only the author saves a draft or hands in a version, and only the tester marks steps. Only a senior assigns a routine. Only a senior who isn't one of its authors arranges or decides its trials. Nobody confirms their own trial.
- Marks that a senior sends back are kept as they were handed in, with a reason. A send-back is saved at no other time. A senior's note on a trial changes only as it's sent back or set aside, and is then never blank. A take-out has a reason too.
- A flag is on a step of the version that was in the handbook when it was raised. Only a senior who isn't one of the routine's authors decides it or lifts its warning, and each happens at most once. It's decided while that version is still there, and lifted before a later one has passed. None of that happens while the routine is retired, or changes any version, trial or routine, or which version is in the handbook.
- The server saves who really did it, and when, as a routine is first assigned or a trial is arranged or closed. So it does for a send-back, a take-out, a flag, a decision and a lifting, and those five never change or disappear.

**What people do has the right effect:**
- Given who is a senior and who is an apprentice, these are each accepted just when the rules allow: arranging, beginning (even twice), marking, handing in marks, confirming, taking out, flagging, deciding a flag and lifting a warning.
- A mark, a flag, a decision, a lifting and a take-out's reason are each saved as they were given. A flag goes on the version and step that its flagger chose.
- The words that are handed in are those that the author saw when reading them through.
- The marks that are handed in or confirmed are those that the person saw, with no send-back since. A version doesn't pass if a flag has been raised or decided since the senior was asked to confirm it.
- If the last version that passed was taken out, the next passes only if its senior saw that take-out. The sheet of a senior who could pass it has that take-out, with who, when and why where those were saved.
- Confirming a trial that needed help leaves that routine's page of the handbook as it was.

**What people are sent is true:**
- The handbook lists just the routines that have a pass and aren't retired. Each has the very words that passed, with their author, their tester and the senior who confirmed it. It has all of that version's standing warnings and no others, each with its step, its senior and its time.
- Every version that has passed is in the handbook or among the pages to pull, once, and never both. No other version is among them. Each line has that version's title and the time of its last pass, what became of it, and the routine's present page if there is one. Everyone learns that a page was taken out, but only the author and the seniors get the note.
- A trial's sheet opens just for its tester, the routine's author and the seniors. It has that trial's marks, and never another version's words.
- Whoever gets a sheet's steps gets every standing warning of the routine whose step is among them and reads the same, at that step, with its version, its senior and its time. They get no other, and someone without the steps gets none.
- Given a trial's send-backs, the app finds just those steps that once needed help and are now clear.

**What's private stays so:**
- A draft can be opened only for its writer. A version's steps can be opened only for a senior, the routine's author or a tester who has begun it, unless it's in the handbook.
- Nobody else can work those words out from the eleven queries in src/privacy.stet, even from a refusal, with one exception: a warning on a sheet shows that the version that it was raised on had that same step. Those queries also keep a take-out's note to the author and the seniors, and the saved send-backs to them and the tester. For Today's tasks and the record, the proof is of the function that the query passes the saved data to.
- The handbook and a trial's sheet don't tell anyone but the flagger, the author and the seniors who flagged a step, their note, or why it was dismissed or lifted. The list of someone's own flags has nobody else's.

## What's only checked or tested
Nothing in this section is proved.

**The server checks these as it runs:**
- On every change, it checks that only an admin makes a senior or an admin, and that only a senior gives a role or sets someone else's name. A senior corrects only their own name, or that of someone whose role they may change.
- At a start, it checks that the rows that another release saved agree with one another, as src/invariants.stet says. If they don't, it doesn't start.

**The proofs leave these gaps, which are only tested:**
- A senior or an apprentice is recognized as one when a call is accepted or refused, and a person's name is looked up rightly.
- A draft is saved as it was typed, and the read-through has all of its steps.
- The pages to pull are in order.
- The right spaces and characters are ignored in deciding that a step reads the same.
- The search for steps that turned clear is given every send-back.
- No other call gives away what's private. Outside its sheet, only the right people see a trial's present marks and notes, which may repeat its last send-back.
- A tester is never sent the note to the author, or the answer to "What did you change?".

**The rest is only tested too,** including all that the page shows and sends:
- The record and the writing screen put each tester's note, flag, warning and take-out beside the right version and step.
- The question before confirming has the take-out, the steps that turned clear, and the routine's warnings and waiting flags.
- Undo puts a step back once, in its place, or isn't shown. A page prints the same for everyone.
- Dates and times are Alaska's. The compiler also lets only site/src/village_time.stet call the functions that go by a device's zone.
- The right steps show as flagged, and a warning makes a routine need revising. Today has the right things, including an author who has left.
- Names and due dates follow their rules, and a corrected name shows everywhere. A revision has to differ, and each step has to say something.
- The other actions accept a fair request and save what was typed, and the other queries return what they should.
- Data still opens from the releases before take-outs had reasons, before flags and before the pages to pull.

The tests open the real page for several people, and include races, lost replies and crashes. They also compare the server with a plain model of one routine, while eight people make moves in random order, retire it, take it out of the handbook, raise and decide flags, lift warnings, change roles, leave and come back. That includes what's waiting for each of them, and their pages to pull. The gate tries each race in only a few orders, and `stet test --for 5m src/races.tests` tries more.

## Reading the code
- src/ is the server. Start with state.stet (the data), rules.stet (what every change has to keep), invariants.stet (how the rows agree) and access.stet (who may see and do what). Most other files export what the page calls, and privacy.stet is only a proof.
- progress.stet and flags.stet work out how far a routine or a flag has got. warnings.stet has what every reader sees of a warning, and flag_reports.stet has what's private about a flag.
- site/src/ is the page, with a file for each screen. share/ has the types that both sides use.
- The .tests files are the tests. In src/, crew.tests has the people and what they often do, screens.tests has what scenes read on the page, and rows.tests has rows that are built by hand. model.tests is the plain model, and earlier_data.tests starts on journals that earlier builds saved. `stet test --scripts` also opens the built app in Chromium.
- To see your edits as you make them, put `SMTP=log SITE_URL=http://127.0.0.1:8081` before the command above and `--watch` after it, and open that address.
- After changing a saved type, run `stet accept`. package.stet limits what the app can access.

The page uses Stet's look, data tables, sortable list, diff view, dialogs, menus, tabs, toasts, avatars and icons. It leaves out the combobox, since a crew has few enough apprentices for a plain select, and tooltips, since it's mostly used by touch. The pages to pull are a plain list and not a data table, since they have one order and are printed whole, with no sorting, filters or paging.

## Putting it online
Stet's pages are experimental.

For a hosting service, run `stet release --verify --target x86_64-linux-gnu` and then `stet deploy docker`, which adds a Dockerfile and out/backup. Ship everything in out/, and give it these settings. `stet doc DEPLOY BACKUPS` has the rest.
- HOST=0.0.0.0 serves other machines, and PORT is 8080 by default. HOSTS lists the names that people call it by, separated by commas, such as notes.example.com or a router's nas.lan or nas.fritz.box. The server refuses any other, apart from an address or a local name such as localhost.
- STET_BEHIND_PROXY=https says that a proxy in front of it handles TLS. With no proxy, as on a local network, set it to `none`. Passwords and cookies then travel unencrypted.
- DATA is the folder that it saves in, which has to be on a disk that lasts. After the first start, set DATA_THERE=1, so that it won't start empty if that disk is missing. Back it up with `out/backup --from FOLDER --to NEW_FOLDER`, and never with cp.
- ADMIN_EMAIL and ADMIN_PASSWORD add an admin, and ADMIN_NAME is the name that the crew sees for them. Use an address that's yours, since its mail can reset the password. If no admin can sign in, a new address adds another.
- SMTP is the mail relay's HOST:PORT, and SMTP_LOGIN is user:password@HOST if it needs a login. MAIL_FROM is the sender's address, and SITE_URL is where a mail's links lead.
