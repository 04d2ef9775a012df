// What a senior does about flags. A flag never changes, so its key says all that they saw of it.
import calls
import server/backend { Staff, Tx }
import ../share/fate { Verdict }
import ../share/wording { Reason }
import ./access
import ./state { Decision, Lifting, State }

// `words` is the reason for a dismissal, or the warning for readers.
export mutation decide(
  senior: Staff,
  edit db: State,
  edit tx: Tx,
  id: Text,
  version: Int,
  number: Int,
  verdict: Verdict,
  words: Reason,
) {
  key = (id, version, number)
  fate = access.flag_to_decide(db, senior, tx, key)
  if fate is :lapsed {
    fail calls.invalid("That flag has lapsed, since its version has left the handbook.")
  }

  if fate is not :waiting { fail calls.invalid("That flag has already been decided.") }
  db.decisions.insert(key, Decision { verdict, words, senior_id: tx.user_id, at: tx.now })
}

// For a warning that's no longer needed, as when the valve has been put back.
export mutation lift(
  senior: Staff,
  edit db: State,
  edit tx: Tx,
  id: Text,
  version: Int,
  number: Int,
  reason: Reason,
) {
  key = (id, version, number)
  if access.flag_to_decide(db, senior, tx, key) is not :standing {
    fail calls.invalid("That flag has no standing warning.")
  }

  db.liftings.insert(key, Lifting { reason, senior_id: tx.user_id, at: tx.now })
}
