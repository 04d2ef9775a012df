// Anyone who is signed in can flag a step of the handbook as wrong.
import calls
import server/backend { Tx, User }
import ../share/wording { Reason }
import ./access
import ./state { Flag, State }

// `version` is the one that they were reading, and `index` is the step's.
export mutation raise(
  _: User,
  edit db: State,
  edit tx: Tx,
  id: Text,
  version: Int,
  index: Size,
  note: Reason,
) {
  spec is_step = (old db).handbook.row(id)?.version == version
    and (old db).routines.row(id)?.is_retired == false
    and (old db).versions.row((id, version)) is some(page)
    and index < page.step_count
  claim succeeds
    == (is_step and not access.has_open_flag(old db, id, version, index, (old tx).user_id))

  // It's saved on the very step and version that they read.
  claim if succeeds {
    db.flags.row((id, version, (old db).flags.count_in(:under((id, version))) + 1))
      == Flag { index, note, flagger_id: (old tx).user_id, at: (old tx).now }
  }

  if access.published(db, id)?.1.version != version {
    fail calls.not_found(
      "This page has changed, and the version that you were reading has left the handbook. Your flag wasn't saved."
    )
  }

  flagged = db.version_at(id, version)
  if index >= flagged.step_count { fail calls.invalid("This version has no such step.") }
  if access.flag_refusal(db, id, version, index, tx.user_id) is some(reason) {
    fail calls.invalid(reason)
  }

  number = db.flags.count_under((id, version)) + 1
  db.flags.insert((id, version, number), Flag { index, note, flagger_id: tx.user_id, at: tx.now })
}
