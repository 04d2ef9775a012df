# Notes

## Open questions
- **What should happen when every apprentice has written or tried a routine?** A small crew can run out of testers. For now the routine waits for a new apprentice, and nobody can override that. The author and the seniors see how many testers are left.
- **May someone try the same version twice?** The brief only bars those who tried an earlier one. For now they may not, since on a second go they'd be working from memory.
- **May a version that needed help be tried by someone else, unchanged?** For now a senior may arrange that, and a clear trial then passes it. The first trial stays on the record.

## Rules that always hold
1. A version passes only when a confirmed trial marks every one of its steps clear. It then goes in the handbook, and nothing else does.
2. Nobody tests a routine that they're an author of.
3. Nobody who has begun a trial of a routine tests it again.
4. A version's wording never changes once it's handed in, and a trial stays attached to the version that it was arranged for.
5. Only a routine's author hands in a version of it.
6. Only the tester marks the steps, and only while their trial is under way.
7. Only a senior assigns a routine, or arranges or confirms a trial. Nobody confirms their own trial, or a trial of their own words.
8. A trial that has been confirmed or set aside never changes.
9. Only its writer can read or change a draft.
10. Until a version passes, its steps are shown only to the seniors, the routine's author, and a tester who has begun a trial of that version.

| Who | Sees | Does |
|-|-|-|
| A visitor | The sign-in form | Nothing. People join by invitation |
| Crew | The handbook | Reads and prints it |
| An apprentice | The handbook, their own routines with every version and trial, and their own trials | Writes, revises and tests |
| A senior operator | Everything but other people's drafts | Assigns and retires routines, runs trials, and invites and disables crew and apprentices |
| An admin | The same as a senior | The same, and gives roles |

## Other rules
