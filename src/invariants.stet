// How the saved rows agree with one another. rules.stet says how they may change.
import ./progress
import ./state { State }

// `stet prove` shows that every change keeps this true, and a server won't start on rows that
// break it. So a claim about a query may assume it.
pub spec fn is_valid(db: State) -> Bool {
  drafts_are_valid(db)
    and versions_are_valid(db)
    and trials_are_valid(db)
    and open_trials_are_valid(db)
    and trials_take_turns(db)
    and passes_are_valid(db)
}

pub proof fn new_state_is_valid() { claim is_valid(State {}) }

spec fn drafts_are_valid(db: State) -> Bool {
  every id: Text {
    if db.drafts.row(id) is some(draft) { db.routines.row(id)?.author_id == draft.owner }
  }
}

spec fn versions_are_valid(db: State) -> Bool {
  every id: Text, number: Int {
    if db.versions.row((id, number)) is some(version) {
      1 <= number <= db.versions.count_in(:under(id))
        and version.step_count > 0
        and db.routines.row(id) is some(routine)
        and routine.has_author(version.wording.owner)
    }
  }
}

spec fn trials_are_valid(db: State) -> Bool {
  every id: Text, tester_id: Text {
    if db.trials.row((id, tester_id)) is some(trial) {
      db.versions.row((id, trial.version)) is some(version)
        and version.step_count == trial.marks.size
        and version.wording.owner != tester_id
    }
  }
}

spec fn open_trials_are_valid(db: State) -> Bool {
  every id: Text, tester_id: Text {
    if db.trials.row((id, tester_id)) is some(trial) and trial.status.is_open {
      db.routines.row(id) is some(routine)
        and not routine.is_retired
        and not routine.has_author(tester_id)
        and trial.version == db.versions.count_in(:under(id))
    }
  }
}

spec fn trials_take_turns(db: State) -> Bool {
  every id: Text, one: Text, other: Text {
    if db.trials.row((id, one))?.status.is_open == true
        and db.trials.row((id, other))?.status.is_open == true {
      one == other
    }
  }
}

spec fn passes_are_valid(db: State) -> Bool {
  every id: Text {
    if db.handbook.row(id) is some(pass) {
      db.trials.row((id, pass.tester_id)) is some(trial)
        and trial.version == pass.version
        and trial.is_pass()
    }
  }
}

// ## The checks at a start
// Each is proved to give the same answer as its part of `is_valid`, so their tests cover that too.

pub fn drafts_fit(db: State) -> Bool {
  claim result == drafts_are_valid(db)

  for (id, draft) in db.drafts.all().to_list() {
    if db.routines.get(id)?.author_id != draft.owner { return false }
  }

  true
}

pub fn versions_fit(db: State) -> Bool {
  claim result == versions_are_valid(db)

  for ((id, number), version) in db.versions.all().to_list() {
    prove identical(db.versions.row((id, number)), some(version))
    fits = 1 <= number <= db.versions.count_under(id)
      and version.step_count > 0
      and db.routines.get(id) is some(routine)
      and routine.has_author(version.author_id())
    if not fits { return false }
  }

  true
}

pub fn trials_fit(db: State) -> Bool {
  claim result == trials_are_valid(db)

  for ((id, tester_id), trial) in db.trials.all().to_list() {
    prove identical(db.trials.row((id, tester_id)), some(trial))
    fits = db.versions.get((id, trial.version)) is some(version)
      and version.step_count == trial.marks.size
      and version.author_id() != tester_id
    if not fits { return false }
  }

  true
}

pub fn open_trials_fit(db: State) -> Bool {
  claim result == open_trials_are_valid(db)

  for ((id, tester_id), trial) in db.trials.all().to_list() {
    if not trial.status.is_open { continue }
    fits = db.routines.get(id) is some(routine)
      and not routine.is_retired
      and not routine.has_author(tester_id)
      and trial.version == db.versions.count_under(id)
    if not fits { return false }
  }

  true
}

pub fn open_trials_are_alone(db: State) -> Bool {
  claim result == trials_take_turns(db)

  for ((id, tester_id), trial) in db.trials.all().to_list() {
    prove identical(db.trials.row((id, tester_id)), some(trial))
    if trial.status.is_open and progress.open_trial(db, id)?.0 != tester_id { return false }
  }

  true
}

pub fn passes_fit(db: State) -> Bool {
  claim result == passes_are_valid(db)

  for (id, pass) in db.handbook.all().to_list() {
    trial = db.trials.get((id, pass.tester_id)) else return false
    if trial.version != pass.version or not trial.is_pass() { return false }
  }

  true
}
