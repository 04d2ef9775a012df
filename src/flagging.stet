// Anyone who is signed in can flag a step of the handbook as wrong.
import calls
import server/backend { Tx, User }
import ../share/wording { Reason }
import ./access
import ./flags
import ./state { Flag, State }

// `version` is the one that they were reading, and `index` is the step's.
export mutation raise(
  _: User,
  edit db: State,
  edit tx: Tx,
  id: Text,
  version: Int,
  index: Size,
  note: Reason,
) {
  if access.published(db, id)?.1.version != version {
    fail calls.not_found(
      "This page has changed, and the version that you were reading has left the handbook. Your flag wasn't saved."
    )
  }

  flagged = db.versions.get((id, version)) else panic("a version is never removed")
  if index >= flagged.step_count { fail calls.invalid("This version has no such step.") }
  if access.flag_refusal(db, id, version, index, tx.user_id) is some(reason) {
    fail calls.invalid(reason)
  }

  number = db.flags.count_under((id, version)) + 1
  db.flags.insert((id, version, number), Flag { index, note, flagger_id: tx.user_id, at: tx.now })
}
