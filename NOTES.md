# Notes

## Open questions
None.

## Rules that always hold
1. A version passes only when a confirmed trial marks every one of its steps clear. It then goes in the handbook, and nothing else does.
2. Nobody tests a routine that they're an author of.
3. Nobody who has begun a trial of a routine tests it again, whether in the same version or a later one.
4. A version's wording never changes once it's handed in, and a trial stays attached to the version that it was arranged for.
5. Only a routine's author hands in a version of it.
6. Only the tester marks the steps, and only while their trial is under way.
7. Only a senior assigns a routine, or arranges or confirms a trial. Nobody confirms their own trial. No author of a routine, present or past, arranges or decides its trials, even once they're a senior.
8. A trial that has been confirmed or set aside never changes.
9. Only its writer can read or edit a draft.
10. Until a version passes, its steps are shown only to the seniors, the routine's author, and a tester who has begun a trial of that version. That's so again once it has left the handbook.
11. A version enters the handbook only as its trial is confirmed. The handbook never goes back to an older version.
12. A version has at least one step, and every step is marked before the marks are handed in.
13. A record names the senior who really assigned, arranged or closed it. Only a senior writes a senior's note.
14. Only someone who is an apprentice at the time can be assigned a routine, be picked as a tester or begin a trial.
15. A routine has one open trial at a time, of its latest version.
16. A retired routine is out of the handbook, and nobody writes or tests it, until a senior brings it back.
17. A version that was taken out of the handbook never gets a new trial. A later one can be tested as usual, even if it repeats those steps, which the senior who arranges its trial judges.
18. A senior has to say why they take a version out. That reason, the senior and the time never change, and only the routine's author and the seniors see them.
19. Every send-back is kept, with the marks and notes as they were handed in, the reason, the senior and the time. It never changes, and there's no limit on how many there are.
20. A routine gets no more than 50 versions. One that an earlier release left with more keeps them all.
21. A flag and its warning stay on the exact step and version that the flagger read, which was in the handbook when it was flagged. A sheet that repeats the warning names that version.
22. Once saved, no flag, decision or lifting changes or disappears, and each names who really made it, and when.
23. No flag, decision or lifting changes a version's words, or which version is in the handbook. Nor does it use up a tester, or cost anyone their pass.
24. Only a senior who isn't one of a routine's authors, present or past, decides its flags or lifts its warnings. A flag is decided once, while it waits, and a warning is lifted once, while it stands.
25. Only the flagger, the routine's author and the seniors see who flagged a step, the note, or why it was dismissed or lifted.
26. A retired routine's flags rest. None is raised, decided or lifted, or is on a senior's card, until it's brought back.
27. Every version that has ever passed is either in the handbook or on Pages to pull, once, and never both. A version that never passed isn't listed.
28. No trial's sheet shows an unchanged step without its standing warning. That gives nobody a flagger, a note, a reason or another version's steps.
29. No version passes next after a take-out unless its senior was shown that take-out.
30. Undo never loses or doubles a step.

| Who | Sees | Does |
|-|-|-|
| A visitor | The sign-in form | Nothing. People join by invitation |
| Crew | The handbook with its pages to pull, and their own flags | Reads and prints those, and flags a step that's wrong |
| An apprentice | The handbook, their own routines with every version, trial and flag, and their own trials and flags | Writes, revises, tests and flags |
| A senior operator | Everything but other people's drafts | Assigns and retires routines, runs trials, raises and decides flags, and invites, renames, disables and switches crew and apprentices |
| An admin | The same as a senior | The same, and makes seniors and admins |

## Other rules
- When every apprentice has written or tried a routine, it waits for a new one, and nobody can override that. The author and the seniors see how many testers are left. A routine that's retired and assigned anew is a new routine, which everyone may test again.
- Someone else may try, unchanged, a version that needed help, and a clear trial then passes it. The first trial stays on the record.
- Former seniors and those who have read the handbook's page may test. The senior who picks the tester judges that.
- Credit goes to whoever handed in the version that passed. Who reassigned or retired a routine isn't recorded, so its record names the senior who first assigned it.
- While a trial is open, the author can keep drafting, but can't hand in, and the routine can't be retired.
- A trial that's called off before it begins doesn't use up its tester. One that's set aside does.
- A note on a step that needed help is optional.
- A senior can't change a mark. They send the trial back or set it aside, and have to say why. Any senior may decide a trial, and not just the one who arranged it, unless they're its tester or one of the routine's authors.
- A trial's sheet shows its send-backs, oldest first, to all who may open it, even once it's closed. An earlier release kept none.
- Only the confirmed marks decide a pass, since a tester can tap wrongly. The question before confirming names each step that was handed in as needing help in that trial, and is now clear. A senior is stopped once if there's been a send-back since they looked.
- A version has up to 60 steps, and has to differ from the one before it, if only in its title. Its text is trimmed, and steps that show nothing are dropped.
- For ten seconds after a step is removed, Undo puts it back in its place, even after "Save draft". It goes sooner if the author leaves the writing screen or presses "Save and read it through", if the step is back already, as after a discard, or if there are 60 steps again.
- In place of handing in a 51st version, the author is told of the limit, and keeps the draft. A senior can retire the routine and assign it anew.
- The title is part of what's tested, so renaming a routine doesn't change its title in the handbook until a new version passes. No two routines that are in use share a name, counting their latest versions' titles and those in the handbook, and ignoring case, extra spaces and invisible characters. So a retired one can't come back while another has its name.
- The handbook keeps the last version that passed while a revision is written and tested. A senior can take it out.
- The record shows a take-out with its version. The author also sees it while writing, until a version is handed in after it. One that was handed in before it doesn't count, since it may have the same mistake.
- If the last version that passed was taken out, the question before confirming a pass begins by saying so, with who, when and why, where those were saved. That's so whenever the revision was handed in. A senior is stopped once if the take-out came after they were asked.
- A version that an earlier release took out shows no reason. It gets no new trial either, but one that was already open may finish, and may pass it.
- A retired routine keeps its draft and its pass for when it's brought back. A senior is asked before that pass goes back in the handbook, and can take it out first. Meanwhile the seniors and its author can still read its record, and a tester their own trial.
- Giving a routine to another author discards the draft. The old author may test it only if no version had been handed in by then.
- An apprentice's pass stays theirs, even if the routine is later reassigned, retired or taken out of the handbook.
- A routine stays with its author until a senior reassigns it, even if their role changes or they leave. A tester who has begun may likewise finish in another role.
- A routine that waits to be written or revised by an author who is disabled, or whose invitation was withdrawn, is on every senior's Today, once, even if it's overdue. Its card and its record say that the author has left.
- A senior can correct their own name, and that of anyone whose role they may change, within an invitation's limits. It then shows everywhere, on old records too.
- A due date is for the first version, ends at midnight in Alaska, and can't be set in the past. Being late blocks nothing.
- Ticks on a page of the handbook only keep the reader's place, and aren't saved. Neither they nor the notice that a newer version has passed are printed, so a page is the same on paper for everyone.

### Flags
- Anyone who is signed in can flag a step on its page of the handbook, and keeps their ticks. It's refused if the version that they were reading has left, or if their own earlier flag on that step is waiting or has a standing warning.
- A flag's note, a warning, and the reason for a dismissal or a lifting are each required, and limited like a send-back's reason. There's no limit on how many flags there are.
- While a flag waits, every reader sees that its step has been flagged, on paper too, but not how many times.
- People see all their own flags on Today, newest first, with what became of each. That has the step's number and the senior's words, and never the step's words.
- A senior dismisses a flag with a reason, or upholds it with a warning, on the routine's record. It may be their own flag. The record shows every flag under its version and step, with each decision and lifting, who and when.
- A senior who may decide a routine's waiting flags has one card for it on Today, which counts them. If the routine needs something else of them too, the same card says both.
- A warning stands at the top of its step for everyone, on paper too, with the senior and the date, and is set apart as not tested. The handbook's contents mark the procedures that have one.
- It's also above its step on every trial's sheet, open or closed, for all who see the steps, and names the version that it was raised on. In any other version, earlier or later, that's the same step, wherever it is, if its words and caution read as they did when it was flagged, ignoring extra spaces and invisible characters. So a tester may get the warning of a version that they can't read.
- Beside each step that has a warning, a tester who is marking is told to mark it as needing help if the warning changes what they do. Only the marks decide a pass.
- While a warning stands on the latest version, the routine needs revising, and stays in the handbook. Lifting the last one makes it passed again, unless it was taken out. A later version that has been handed in carries on as usual.
- While writing, the author sees each standing warning and its flag's note beside that step, even if it's moved, or above the steps if it's gone.
- The question before confirming a trial that would pass shows the routine's standing warnings and waiting flags, even if their version was taken out. A senior is stopped once if a flag has been raised or decided since they were asked.
- When a later version passes, the old one's warnings end for good, and its waiting flags lapse undecided. Neither moves to the new version.
- A take-out lapses waiting flags too. Its warnings still stand for the author, until they're lifted or a later version passes.

### Pages to pull
- Anyone who is signed in can open the list from the handbook's contents, even when that's empty, and print it.
- A line has the title, the version's number and the date of its pass, as they were printed. Lines go by title, ignoring case, and then newest pass first. A version that passed twice, as an earlier release allowed, has one line, with the later date.
- A line says the first of these that fits: taken out, replaced by the next version that passed, or retired. Bringing a routine back removes its retired line. Nobody ticks lines off, and they don't expire.
- A take-out's note is on the line only for the routine's author and the seniors, and is on their printout too.
- A take-out that an earlier release saved without a note counts as replaced if a later version has passed, and otherwise as taken out, even if the routine is retired.
- If the routine has a page in the handbook now, each of its lines links to that page, and gives its version and title, so that it can be found from paper.
