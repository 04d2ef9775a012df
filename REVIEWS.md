# Reviews

## 2027-01-09, of commit 6b4d916
I read the server and the page, and then tried scenes, and the built server in Chromium:
- **Trials:** late and offline marks, a hand-in that races a mark, and a take-out during a trial.
- **Writing:** two tabs, reloads, slow saves, Undo, a retirement while typing, and random presses.
- **Strangers and repeats:** private calls by a visitor, the crew and another apprentice, repeated invitations, eight take-outs at once, and kills and restarts.
- **Paper and size:** a PDF from a dark-mode browser, a 320-pixel phone, two time zones, 50 versions of 60 full steps, and 100 full pages. The slowest screen was the paper copy of those, at 2 seconds.

I found no way to pass a version unfairly within one routine, to read what's private, or to miss a page to pull.

### Bugs, worst first
1. **Undo silently loses a step after "Save and read it through".** Ann's first draft is "Open the vent", "Shut the red valve" and "Read the gauge". She removes step 2, and presses "Save and read it through". "Step 2 was removed. Undo" is still showing, as it does for ten seconds, and she presses Undo.
   - Right: the step comes back, or Undo isn't offered once it can't work. It's her only way back to those words.
   - Seen: the offer closes as if it had worked, with no message. The step is missing from the read-through, the editor and the saved draft. The same happens if she presses "Keep writing" before Undo.
2. **A line on Pages to pull can have a different date from its sheet.** Sam confirms version 1 at 6 PM on March 1 in Alaska, and later retires the routine. The paper copy was opened on a device that's set to Alaska's time, and the list on one that's set to UTC.
   - Right: the same date on both. NOTES.md gives it "as they were printed", and the list says to match each page by its date.
   - Seen: the sheet says "Mar 1, 2027", and the line says "Version 1, confirmed on Mar 2, 2027".
3. **Undo after a discard doubles a step, and the draft then won't save.** With those three steps saved, Ann edits step 1 and reloads. She removes step 2, and presses "Discard", "Discard them all" and then Undo, within ten seconds.
   - Right: the three saved steps, since the discard has already put step 2 back.
   - Seen: four steps, with "Shut the red valve" twice. "Save draft" is refused with "Two of those steps have the same id."

### For the owner to decide
I saw each of these. Most follow NOTES.md, but could hurt someone.
- **A step that was taken out as wrong can go back in with no reminder.** Version 2 is in its trial when Pat takes version 1 out, saying "The red valve now drains the tank". Version 2 has the same step. Sam's sheet and the question before confirming don't mention the take-out, and the step is back in the handbook. A flag in its place would have been shown. A revision that only adds a space also counts as new words.
- **A warning ends even if its step hasn't changed.** "Do NOT shut the red valve" stands on step 2, and version 2 changes only step 1. Its tester is given step 2 to carry out with no warning on the sheet. The senior is shown it only afterward, when confirming, and the new page has none.
- **Assigning a routine anew lets its author test their own words.** Ann's version needs help in Bo's trial. Sam retires it, and assigns the same name to Cy, who hands in the same steps. Ann and Bo are offered as testers, with no hint, and Ann's trial passes it. A former senior who has read the steps is offered too, and a tester can read the previous version in the handbook.
- **Nothing says that a sheet in the binder lacks a new warning.** The ticket keeps warnings off Pages to pull, so the paper stays in use without one.
- **Crew don't see why a page was taken out,** though the ticket puts the note on a list that they can open. This is the open question in NOTES.md.
- **Some sheets are hard to match.** A procedure of 25 two-line steps prints on three sheets, and the page puts its version and date only on the first. And if a routine is retired, assigned anew and passed again on the day of its first pass, its line also fits the new page.
- **Two smaller ones.** When a tester is disabled, Today still says "Bo is testing Ann's steps". Searching for a word that's only in a warning says "No procedure mentions that."

## 2027-01-09, a second review, of commit 8959130
The program is the same as above, so I looked elsewhere, in scenes and on the built server in Chromium:
- **A shared device:** signing out with a second tab open, Back after someone else signs in, an invitation that's opened there, and a session that ends during typing.
- **Seniors' screens:** lists that change under a choice, dialogs that are offline or left by Back, two admins who remove each other at once, and "Show changes" on reordered steps and on 60 full ones.
- **Readers:** a tab that sleeps for hours, a page that leaves and comes back, search with accents and curly quotes, and printing with the server down.
- **Running it:** plain HTTP under a local name, two servers on one folder, and a journal that's cut short. Those last two are refused at the start.
- **"Testers never see this",** which README.md names as a gap. Nothing that was sent to a revision's tester had the note to the author, the change note or the last tester's note.

I found one small bug, and no unfair pass or lost data. I didn't try `out/backup`, or any browser but Chromium.

### Bug
1. **The current version's printed sheet can say that a newer one has passed.** Kit has version 1 open when version 2 passes, and prints the new page for the binder.
   - Right: version 2's sheet, as anyone else would print it. The notice is about her screen, and on paper it tells every later reader that this sheet is out of date.
   - Seen, in Chromium's print layout: above "Version 2" is a box that says "A newer version passed while you had this open, and your ticks were cleared. Read it again from the top." The screen has no button to dismiss it.

### For the owner to decide
I saw each of these. None plainly breaks a rule, but each could hurt someone.
- **A tester's old sheet shows wrong steps as passed.** Sam upholds "Do NOT shut it" on step 2, and then takes version 1 out. Bo, who tested it, still has "Bleed the loop" on Today. It opens all the steps under "Every step was clear, so this version passed", with no warning and no word of the take-out. With the page gone from the handbook, that's the copy that he can find.
- **A reader who is halfway through isn't told what happened.** Kit has ticked step 1 when Sam takes the page out. Her screen changes to just "That procedure isn't in the handbook." It doesn't say that the page was withdrawn, or to stop and ask a senior.
- **Reassigning can use up the last tester, with no hint.** Ann has left, Bo has tested the routine, and only Cy could test its revision. The dialog doesn't say so. Sam picks Cy, and is only then told "There's no apprentice left who can test this." Picking Bo would have worked, and the choice can't be undone.
- **"Before you start" can't be marked or flagged.** A tester who needed help with the tools has nowhere to say so but on some step, and the page says "followed it without help". Also, a senior's card for a flag quotes the step without its caution, even if the flag is about that.
- **Unsaved steps stay on a shared device.** Ann edits a step and signs out, and Bo, her next tester, signs in. The page doesn't show him her words, but the browser's storage has that step as it was and as she changed it, in plain text.
- **The read-through doesn't mention unsaved edits.** Ann presses "Keep writing", corrects a step, and returns by the browser's Back. She's shown the old words, and can hand them in for good. Her correction only turns up when she next revises.
- **Testers' notes can leave the writing screen before they're dealt with.** One goes when its step is removed to be written afresh, though a warning would stay. All of them go once any revision is handed in, even one that only mends a typo elsewhere. The record keeps them.
- **Three smaller ones.** An invitation that has expired still says "Invited", and that person's routine is on no senior's Today unless it's overdue. Two apprentices with one name look the same in the list of testers. A routine's name or a warning that's only an invisible character, such as U+200E or a soft hyphen, is accepted.
