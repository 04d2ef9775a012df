# Notes

## Open questions
None.

## Rules that always hold
1. A version passes only when a confirmed trial marks every one of its steps clear. It goes in the handbook as that trial is confirmed, and nothing else ever does. The handbook never goes back to an older version.
2. Nobody tests a routine that they're an author of, or one that they've begun a trial of before, whether in the same version or a later one.
3. Only someone who is an apprentice at the time can be assigned a routine, be picked as a tester or begin a trial.
4. Only a routine's author hands in a version. It has at least one step, and its wording never changes. A routine gets no more than 50 versions.
5. A routine has one open trial at a time, of its latest version. A trial stays attached to the version that it was arranged for, and never changes once it's confirmed or set aside.
6. Only the tester marks the steps, and only while their trial is under way. Every step is marked before the marks are handed in.
7. Only a senior assigns a routine or writes a senior's note. Only a senior who isn't one of its authors, present or past, arranges or decides its trials, decides its flags or lifts its warnings. Nobody confirms their own trial.
8. A record names the senior who really assigned, arranged or closed it. Each send-back, take-out, flag, decision and lifting names who really made it, and when, and never changes or disappears.
9. Every send-back is kept, however many there are, with its reason and with the marks and notes as they were handed in.
10. Only its writer can read or edit a draft. Unless a version is in the handbook, its steps are shown only to the seniors, the routine's author, and a tester who has begun a trial of that version.
11. A senior has to say why they take a version out, and only the routine's author and the seniors see who did it, when and why. That version never gets a new trial, and no version passes next unless its senior was shown that take-out.
12. A retired routine rests until a senior brings it back. It's out of the handbook, and nobody writes or tests it. None of its flags is raised, decided or lifted, or is on a senior's card.
13. A flag and its warning stay on the exact step and version that the flagger read, which was in the handbook when it was flagged. A flag is decided once, while it waits, and a warning is lifted once, while it stands.
14. No flag, decision or lifting changes a version's words, or which version is in the handbook. Nor does it use up a tester, or cost anyone their pass.
15. Only the flagger, the routine's author and the seniors see who flagged a step, the note, or why it was dismissed or lifted.
16. No trial's sheet shows an unchanged step without its standing warning, which names the version that it was raised on. That gives nobody a flagger, a note, a reason or another version's steps.
17. Every version that has ever passed is either in the handbook or on Pages to pull, once, and never both. A version that never passed isn't listed.
18. Undo never loses or doubles a step.

## Other rules

### People and routines
- A visitor sees only the sign-in form.
- A senior can correct their own name, and that of anyone whose role they may change, within an invitation's limits. It then shows everywhere, on old records too.
- A routine stays with its author until a senior reassigns it, even if their role changes or they leave. A tester who has begun may likewise finish in another role.
- Reassigning a routine discards the draft. The old author may test it only if no version had been handed in by then. Who reassigned or retired a routine isn't recorded, so its record names the senior who first assigned it.
- Credit goes to whoever handed in the version that passed. It stays theirs, even if the routine is later reassigned, retired or taken out of the handbook.
- A routine that waits to be written or revised by an author who is disabled, or whose invitation was withdrawn, is on every senior's Today, once, even if it's overdue. Its card and its record say that the author has left.
- The title is part of what's tested, so renaming a routine doesn't change its title in the handbook until a new version passes. No two routines that are in use share a name, counting their latest versions' titles and those in the handbook, and ignoring case, extra spaces and invisible characters.
- A due date is for the first version, ends at midnight in Alaska, and can't be set in the past. Being late blocks nothing.

### Writing
- A version has up to 60 steps, and has to differ from the one before it, if only in its title or by a doubled space. Its text is trimmed, and steps that show nothing are dropped.
- While a trial is open, the author can keep drafting, but can't hand in.
- In place of handing in a 51st version, the author is told that a senior can retire the routine and assign it anew, and keeps the draft.
- For ten seconds after a step that isn't blank is removed, Undo puts it back in its place, even after "Save draft". It goes sooner if the author leaves the writing screen or presses "Save and read it through", if the step is back already, as after a discard, or if there are 60 steps again.

### Trials
- When every apprentice has written or tried a routine, it waits for a new one, and nobody can override that. The author and the seniors see how many testers are left.
- Former seniors and those who have read the handbook's page may test, and a revision may repeat steps that were taken out. The senior who arranges the trial judges that.
- Someone else may try, unchanged, a version that needed help, and a clear trial then passes it. The first trial stays on the record.
- A trial that's called off before it begins doesn't use up its tester. One that's set aside does.
- A note on a step that needed help is optional.
- A senior can't change a mark. They send the trial back or set it aside, and have to say why. A trial needn't be decided by the senior who arranged it.
- A trial's sheet shows its send-backs, oldest first, to all who may open it, even once it's closed. They don't count against a pass, since a tester can tap wrongly.
- The question before confirming shows these, in order. A senior is stopped once if there's been a send-back since they were asked, or, for a pass, a take-out, a flag or a decision.
  1. For a pass, it has the take-out of the last version that passed, with who, when and why, whenever the revision was handed in.
  2. It names each step that was handed in as needing help in that trial, and is now clear.
  3. It says whether the version will pass.
  4. For a pass, it has the routine's standing warnings, even if their version was taken out, and then its waiting flags.

### The handbook, take-outs and retiring
- The handbook keeps the last version that passed while a revision is written and tested.
- Ticks on a page only keep the reader's place, and aren't saved. Neither they nor the notice that a newer version has passed are printed, so a page is the same on paper for everyone.
- The record shows a take-out with its version. The author also sees it while writing, until a version is handed in after it. One that was handed in before it doesn't count, since it may have the same mistake.
- A routine can't be retired during a trial. A retired one keeps its draft and its pass. The seniors and its author can still read its record, and a tester their own trial.
- A retired routine can't come back while another has its name. A senior is asked before its pass goes back in the handbook, and can take that out first.

### Flags and warnings
- A reader who flags a step keeps their ticks. It's refused if their own earlier flag on that step is waiting or has a standing warning. There's no other limit on how many flags there are.
- A flag's note, a warning, and the reason for a dismissal or a lifting are each required, and limited like a send-back's reason.
- While a flag waits, every reader sees that its step has been flagged, on paper too, but not how many times.
- People see all their own flags on Today, newest first, with what became of each. That has the step's number and the senior's words, and never the step's words.
- A senior decides a flag on the routine's record, and it may be their own. The record shows every flag under its version and step, with each decision and lifting, who and when.
- A senior who may decide a routine's waiting flags has one card for it on Today, which counts them. If the routine needs something else of them too, the same card says both.
- A warning stands at the top of its step for everyone, on paper too, with the senior and the date, and is set apart as not tested. The handbook's contents mark the procedures that have one.
- On a trial's sheet, open or closed, a warning follows its step into any version, earlier or later, even if it has moved. Its words and caution have to read as they did when it was flagged, ignoring extra spaces and invisible characters. A step that was reworded, or removed and typed afresh, has none there, and the senior only meets the warning in the question before confirming.
- Beside each step that has a warning, a tester who is marking is told to mark it as needing help if the warning changes what they do.
- While writing, the author sees each standing warning and its flag's note beside that step, even if it's moved, or above the steps if it's gone.
- While a warning stands on the latest version, the routine needs revising. Lifting the last one makes it passed again, unless it was taken out.
- A waiting flag lapses undecided when its version is taken out or replaced. A warning outlasts a take-out, and stands until it's lifted or a later version passes, which ends it for good. Neither moves to the new version's page.

### Pages to pull
- Anyone who is signed in can open the list, even when the handbook is empty, and print it.
- A line has the title, the version's number and the date of its pass, as they were printed. Lines go by title, ignoring case, and then newest pass first.
- A line says the first of these that fits: taken out, replaced by the next version that passed, or retired. Bringing a routine back removes its retired line. Nobody ticks lines off, and they don't expire.
- Those who may see a take-out's note have it on its line, and on their printout too.
- If the routine has a page in the handbook now, each of its lines links to that page, and gives its version and title, so that it can be found from paper.

### Data from earlier releases
- A routine that was left with more than 50 versions keeps them all, and a trial shows no send-back from before those were kept.
- A take-out that was saved without a note shows no who, when or why. On Pages to pull it counts as replaced if a later version has passed, and otherwise as taken out, even if the routine is retired.
- A trial of such a version that was already open may finish, and may pass it. A version that passed twice has one line on Pages to pull, with the later date.
