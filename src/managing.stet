// What a senior may do to a routine after assigning it.
import calls { Edit, Seen }
import server/backend { Staff, Tx }
import ../share/assignment { Details }
import ../share/wording { Reason }
import ./access
import ./progress
import ./routines { Summary, check_author, check_due, check_title, summarize }
import ./state { Routine, State, TakeOut }

export mutation change_details(
  senior: Staff,
  edit db: State,
  edit tx: Tx,
  id: Text,
  change: Edit<Details>,
) -> Details {
  routine = access.routine_to_manage(db, senior, id)
  details = change.over(routine.details)
  if details.title != routine.details.title { check_title(db, id, details.title) }
  if details.due != routine.details.due { check_due(details.due, tx.now) }
  db.routines.put(id, Routine { ..routine, details })
  details
}

// The new author starts from the latest version, and the old one's draft is discarded.
export mutation reassign(
  senior: Staff,
  edit db: State,
  edit tx: Tx,
  seen: Seen<Summary>,
  author_id: Text,
) {
  id = seen.value.id
  var routine = seen_routine(db, senior, tx.now, seen)
  if author_id == routine.author_id {
    fail calls.invalid("They're already its author.", field: "author_id")
  }

  check_author(db, tx, id, author_id)

  // Until there's a version, the old author has seen nothing that a tester will be given.
  if progress.latest_version(db, id) > 0 { routine.past_authors.push(routine.author_id) }
  routine.author_id = author_id
  db.routines.put(id, routine)
  if db.drafts.get(id)?.owner != author_id { db.drafts.remove(id) }
}

// A retired routine keeps its record, but nobody writes, tests or follows it.
export mutation set_retired(
  senior: Staff,
  edit db: State,
  edit tx: Tx,
  seen: Seen<Summary>,
  is_retired: Bool,
) {
  id = seen.value.id
  routine = seen_routine(db, senior, tx.now, seen)
  if progress.open_trial(db, id) is not none {
    fail calls.invalid("This routine is in a trial. Finish that or call it off first.")
  }

  db.routines.put(id, Routine { ..routine, is_retired })

  // Another routine may have taken its name while it was retired.
  for title in routines.titles_in_use(db, id) { check_title(db, id, title) }
}

// For a procedure that has become wrong, as when a pump is replaced. That version gets no new
// trial, so the routine is out of the handbook until a later one passes.
export mutation take_out_of_handbook(
  _: Staff,
  edit db: State,
  edit tx: Tx,
  id: Text,
  number: Int,
  reason: Reason,
) {
  claim succeeds == ((old db).handbook.row(id)?.version == number)
  claim if succeeds { db.take_outs.row((id, number))?.reason == reason }

  if db.handbook.get(id)?.version != number {
    fail calls.invalid("That version is no longer in the handbook.")
  }

  db.handbook.remove(id)
  db.take_outs.insert((id, number), TakeOut {
    reason,
    senior_id: tx.user_id,
    at: tx.now,
    latest_version: progress.latest_version(db, id),
  })
}

fn seen_routine(db: State, senior: Staff, now: Moment, seen: Seen<Summary>) -> Routine {
  routine = access.routine_to_manage(db, senior, seen.value.id)
  seen.check_unchanged(summarize(db, now, seen.value.id, routine))
  routine
}
