// How far a routine has got. This is worked out from its versions, trials and flags, and never
// saved.
import time
import server/members { Members }
import ../share/stage { Stage }
import ./flags
import ./state { Routine, State, Trial }

// This is 0 until a version has been handed in.
pub fn latest_version(db: State, id: Str) -> Int { db.versions.count_under(id) }

// A routine's trials, each with its tester's id, oldest first.
pub fn trials(db: State, id: Str) -> List<(Text, Trial)> {
  rows = db.trials.all().under(id).map(row => (row.key().1, row.value()))
  rows.sorted_by(((_, trial)) => (trial.version, trial.arranged_at))
}

// A routine has at most one open trial at a time.
pub fn open_trial(db: State, id: Str) -> (Text, Trial)? {
  claim if result is some((tester_id, trial)) {
    db.trials.row((id, tester_id)) == trial and trial.status.is_open
  } else {
    every tester_id: Text { db.trials.row((id, tester_id))?.status.is_open != true }
  }

  rows = db.trials.all().under(id).to_list()
  ((_, tester_id), trial) = try rows.first_where(((_, it)) => it.status.is_open)
  (tester_id, trial)
}

pub fn stage_of(db: State, id: Str) -> Stage {
  if db.routines.get(id)?.is_retired == true { return :retired }
  if open_trial(db, id) is some((_, trial)) {
    return if trial.status is :handed_in { :to_confirm } else { :in_trial }
  }

  latest = latest_version(db, id)
  if latest == 0 { return :writing }
  if db.handbook.get(id)?.version == latest {
    return if flags.with_fate(db, id, latest, :standing).is_empty() { :passed } else { :revising }
  }

  was_tried =
    trials(db, id).any(((_, trial)) => trial.version == latest and trial.status is :confirmed)
  if was_tried { :revising } else { :needs_tester }
}

// Whether it waits for an author who has left. A withdrawn invitation leaves no account.
pub fn is_stalled(stage: Stage, everyone: Members, routine: Routine) -> Bool {
  stage is :writing | :revising and everyone.get(routine.author_id)?.disabled != false
}

// Returns why a trial of the latest version can't be arranged now, or none if it can.
pub fn obstacle_to_trial(db: State, id: Str) -> Str? {
  if db.routines.get(id)?.is_retired == true { return "This routine has been retired." }
  latest = latest_version(db, id)
  if db.handbook.get(id)?.version == latest { return "That version has already passed." }
  if has_passed(db, id, latest) {
    return "That version was taken out of the handbook, so it has to be revised."
  }

  if open_trial(db, id) is not none { return "This routine is already in a trial." }
  none
}

// A due date is for the first version, so it stops counting once that's handed in.
pub fn due_date(db: State, id: Str, routine: Routine) -> time.Date? {
  if stage_of(db, id) is :writing { routine.details.due } else { none }
}

// ## Passes
// These go by the trials and not by the handbook, so a version still counts once it has left.

// An earlier release let a version pass again after a take-out, so one may have several of these.
pub data Passed { version: Int, at: Moment }

pub spec fn passed_at(db: State, id: Str, number: Int, at: Moment) -> Bool {
  any tester_id: Text {
    db.trials.row((id, tester_id)) is some(trial)
      and trial.version == number
      and trial.is_pass()
      and trial.closing?.at == at
  }
}

pub spec fn are_its_passes(db: State, id: Str, passes: [Passed]) -> Bool {
  every version: Int, at: Moment {
    passes.has(Passed { version, at }) == passed_at(db, id, version, at)
  }
}

// The server's one search for passes, which the other questions about them start from.
pub fn passes_of(db: State, id: Str) -> List<Passed> {
  claim are_its_passes(db, id, result)

  // These follow from that, in the form that the questions below need.
  claim every pass in result { passed_at(db, id, pass.version, pass.at) }
  claim every tester_id: Text {
    if db.trials.row((id, tester_id)) is some(trial) and trial.is_pass() {
      any pass in result { pass.version == trial.version }
    }
  }

  rows = db.trials.all().under(id).values()
  found = rows.map(trial => pass_of(trial))
  prove every index in 0..rows.size {
    any key: (Text, Text) {
      key.0 == id and identical(db.trials.row(key), some(rows[index]))
    }
  }

  prove every index in 0..rows.size {
    found[index] is not some(pass) or passed_at(db, id, pass.version, pass.at)
  }

  prove every tester_id: Text {
    if db.trials.row((id, tester_id)) is some(trial) { found.has(pass_of(trial)) }
  }

  found.filter_map(it => it)
}

fn pass_of(trial: Trial) -> Passed? {
  if trial.is_pass() { Passed { version: trial.version, at: try trial.closing?.at } } else { none }
}

pub fn has_passed(db: State, id: Str, number: Int) -> Bool {
  claim result == any tester_id: Text {
    db.trials.row((id, tester_id)) is some(trial) and trial.version == number and trial.is_pass()
  }

  passes_of(db, id).any(it => it.version == number)
}

pub fn has_later_pass(db: State, id: Str, number: Int) -> Bool {
  claim result == any tester_id: Text {
    db.trials.row((id, tester_id)) is some(trial) and trial.version > number and trial.is_pass()
  }

  passes_of(db, id).any(it => it.version > number)
}

pub spec fn is_last_pass(db: State, id: Str, number: Int) -> Bool {
  (any tester_id: Text {
    db.trials.row((id, tester_id)) is some(trial) and trial.is_pass() and trial.version == number
  })
    and (every tester_id: Text {
      if db.trials.row((id, tester_id)) is some(trial) and trial.is_pass() {
        trial.version <= number
      }
    })
}

pub fn last_pass(db: State, id: Str) -> Int? {
  claim every number: Int { (result == number) == is_last_pass(db, id, number) }

  passes_of(db, id).max_by(it => it.version)?.version
}
