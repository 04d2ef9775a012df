// What a senior does about flags. A flag never changes, so its key says all that they saw of it.
import calls
import server/backend { Staff, Tx }
import ../share/fate { Verdict }
import ../share/wording { Reason }
import ./access
import ./flags
import ./state { Decision, Lifting, State }

// `words` is the reason for a dismissal, or the warning for readers.
export mutation decide(
  senior: Staff,
  edit db: State,
  edit tx: Tx,
  id: Text,
  version: Int,
  number: Int,
  verdict: Verdict,
  words: Reason,
) {
  claim succeeds
    == (is_theirs_to_judge(old db, id, (old tx).user_id)
      and flags.is_waiting(old db, (id, version, number)))
  claim if succeeds {
    db.decisions.row((id, version, number)) is some(saved)
      and saved.verdict == verdict
      and saved.words == words
  }

  key = (id, version, number)
  fate = access.flag_to_decide(db, senior, tx, key)
  if fate is :lapsed {
    fail calls.invalid("That flag has lapsed, since its version has left the handbook.")
  }

  if fate is not :waiting { fail calls.invalid("That flag has already been decided.") }
  db.decisions.insert(key, Decision { verdict, words, senior_id: tx.user_id, at: tx.now })
}

// For a warning that's no longer needed, as when the valve has been put back.
export mutation lift(
  senior: Staff,
  edit db: State,
  edit tx: Tx,
  id: Text,
  version: Int,
  number: Int,
  reason: Reason,
) {
  claim succeeds
    == (is_theirs_to_judge(old db, id, (old tx).user_id)
      and flags.is_standing(old db, (id, version, number)))
  claim if succeeds { db.liftings.row((id, version, number))?.reason == reason }

  key = (id, version, number)
  if access.flag_to_decide(db, senior, tx, key) is not :standing {
    fail calls.invalid("That flag has no standing warning.")
  }

  db.liftings.insert(key, Lifting { reason, senior_id: tx.user_id, at: tx.now })
}

spec fn is_theirs_to_judge(db: State, id: Str, senior_id: Str) -> Bool {
  db.routines.row(id) is some(routine)
    and not routine.is_retired
    and senior_id != routine.author_id
    and not routine.past_authors.has(senior_id)
}
