// What a senior does about trials.
import calls { Seen }
import server/backend { Staff, Tx }
import ../share/marks { are_all_clear }
import ../share/wording { Reason }
import ./access
import ./apprentices
import ./flags
import ./invariants { is_valid }
import ./progress
import ./state { Closing, Pass, SendBack, State, Trial }
import ./take_outs
import ./trials { Scorecard, check_status }

export mutation arrange(
  senior: Staff,
  edit db: State,
  edit tx: Tx,
  id: Text,
  seen_version: Seen<Int>,
  tester_id: Text,
) {
  claim if is_valid(old db) {
    succeeds
      == (needs_tester(old db, id, seen_version.value)
        and not is_an_author(old db, id, (old tx).user_id)
        and is_fresh(old db, id, tester_id)
        and apprentices.is_active((old tx).members.get(tester_id)))
  }

  claim if succeeds {
    db.trials.row((id, tester_id))?.version == seen_version.value
  }

  routine = access.routine_to_arrange(db, senior, tx, id)
  number = seen_version.value
  version =
    db.versions.get((id, number)) else fail calls.invalid("That version hasn't been handed in.")
  seen_version.check_unchanged(
    progress.latest_version(db, id),
    message: "A newer version has been handed in.",
  )
  if progress.obstacle_to_trial(db, id) is some(reason) { fail calls.invalid(reason) }
  if access.tester_refusal(db, id, routine, tester_id) is some(reason) {
    fail calls.invalid(reason)
  }

  // The routine's list of authors should have them already. The rule doesn't rest on that.
  is_other_apprentice =
    apprentices.is_active(tx.members.get(tester_id)) and tester_id != version.author_id()
  if not is_other_apprentice {
    fail calls.invalid("The tester has to be another apprentice.")
  }

  trial = Trial {
    version: number,
    marks: List.filled(version.step_count, :unmarked),
    arranged_by: tx.user_id,
    arranged_at: tx.now,
  }

  db.trials.insert((id, tester_id), trial)
}

spec fn needs_tester(db: State, id: Str, number: Int) -> Bool {
  db.routines.row(id)?.is_retired == false
    and db.versions.row((id, number)) is not none
    and number == db.versions.count_in(:under(id))
    and db.handbook.row(id)?.version != number
    and every other_id: Text {
      if db.trials.row((id, other_id)) is some(other) {
        not other.status.is_open and not (other.version == number and other.is_pass())
      }
    }
}

spec fn is_an_author(db: State, id: Str, person_id: Str) -> Bool {
  db.routines.row(id) is some(routine)
    and (person_id == routine.author_id or routine.past_authors.has(person_id))
}

spec fn is_fresh(db: State, id: Str, person_id: Str) -> Bool {
  not is_an_author(db, id, person_id) and db.trials.row((id, person_id)) is none
}

// The tester hasn't seen the steps yet, so they can be asked again.
export mutation call_off(_: Staff, edit db: State, edit tx: Tx, seen: Seen<Scorecard>) {
  check_status(seen_trial(db, tx, seen), :arranged)
  db.trials.remove(key_of(seen))
}

// The senior vouches that the marks are what they saw. If all are clear, the version passes.
// They're stopped if the marks have changed or been sent back since `seen`. A pass is also stopped
// if the question before this is out of date: `seen_tally` is of the flags that it showed, and
// `seen_take_out` is the version that it said was taken out.
export mutation confirm(
  _: Staff,
  edit db: State,
  edit tx: Tx,
  seen: Seen<Scorecard>,
  // allow(unchecked-edit): a caller who leaves this out was shown no flag, so any flag stops them.
  seen_tally: Seen<Int> = Seen.of(0),
  // allow(unchecked-edit): a caller who leaves this out was shown no take-out, so one stops them.
  seen_take_out: Seen<Int?> = Seen.of(none),
) {
  spec card = seen.value
  spec had_a_part = (old tx).user_id == card.tester_id
    or is_an_author(old db, card.routine_id, (old tx).user_id)
    or (old db).versions.row((card.routine_id, card.version))?.author_id() == (old tx).user_id
  spec missed_a_flag = are_all_clear(card.marks)
    and seen_tally.value
      != (old db).flags.count_in(:under(card.routine_id))
        + (old db).decisions.count_in(:under(card.routine_id))
  spec missed_a_take_out = are_all_clear(card.marks) and match seen_take_out.value {
    some(number) => not take_outs.needs_reminder(old db, card.routine_id, number)
    none => any number: Int { take_outs.needs_reminder(old db, card.routine_id, number) }
  }

  claim succeeds
    == (card.is_current(old db)
      and card.status is :handed_in
      and not had_a_part
      and not missed_a_flag
      and not missed_a_take_out)
  claim if succeeds { Scorecard { ..card, status: :confirmed }.is_current(db) }

  // A revision that needed help doesn't cost the crew the procedure that they have.
  claim if card.marks.any(mark => mark is not :clear) {
    db.handbook.row(card.routine_id) == (old db).handbook.row(card.routine_id)
  }

  trial = seen_trial(db, tx, seen)
  check_status(trial, :handed_in)
  closing = Closing { senior_id: tx.user_id, at: tx.now }
  confirmed = Trial { ..trial, status: :confirmed, closing }
  (id, tester_id) = key_of(seen)
  if confirmed.is_pass() {
    seen_tally.check_unchanged(
      flags.tally(db, id),
      message: "A flag has been raised or decided since you were asked. Confirm again to see it.",
    )
    seen_take_out.check_unchanged(
      take_outs.reminder(db, id)?.number,
      message: "A version has been taken out of the handbook since you were asked. Confirm again to see why.",
    )
    db.handbook.put(id, Pass { version: confirmed.version, tester_id })
  }

  db.trials.put((id, tester_id), confirmed)
}

// A senior can't change a mark, so one who saw something else asks the tester to.
export mutation send_back(
  _: Staff,
  edit db: State,
  edit tx: Tx,
  seen: Seen<Scorecard>,
  reason: Reason,
) {
  trial = seen_trial(db, tx, seen)
  check_status(trial, :handed_in)
  (id, tester_id) = key_of(seen)
  number = db.send_backs.count_under((id, tester_id)) + 1
  db.send_backs.insert((id, tester_id, number), SendBack {
    marks: trial.marks,
    reason,
    senior_id: tx.user_id,
    at: tx.now,
  })

  db.trials.put((id, tester_id), Trial { ..trial, status: :under_way, senior_note: reason })
}

// Ends a trial without a result, as when it was interrupted or nobody watched it.
export mutation set_aside(
  _: Staff,
  edit db: State,
  edit tx: Tx,
  seen: Seen<Scorecard>,
  reason: Reason,
) {
  trial = seen_trial(db, tx, seen)
  if trial.status is not :under_way { check_status(trial, :handed_in) }
  closing = Closing { senior_id: tx.user_id, at: tx.now }
  db.trials.put(key_of(seen), Trial { ..trial, status: :set_aside, senior_note: reason, closing })
}

fn key_of(seen: Seen<Scorecard>) -> (Text, Text) { (seen.value.routine_id, seen.value.tester_id) }

fn seen_trial(db: State, tx: Tx, seen: Seen<Scorecard>) -> Trial {
  (id, tester_id) = key_of(seen)
  trial = access.trial_to_supervise(db, tx, id, tester_id)
  seen.check_unchanged(Scorecard(db, id, tester_id, trial))
  trial
}
