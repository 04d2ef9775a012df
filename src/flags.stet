// What has become of each flag. This is worked out from the rows, and never saved. warnings.stet
// has what every reader is shown of an upheld flag, and flag_reports.stet has what's private.
import ../share/fate { Fate }
import ./progress
import ./state { Flag, FlagKey, State }

// Gives them oldest first.
pub fn on_version(db: State, id: Str, version: Int) -> List<FlagKey> {
  db.flags.keys_in(:under((id, version)))
}

pub fn flag_at(db: State, key: FlagKey) -> Flag {
  db.flags.get(key) else panic("a flag is never removed")
}

// The claims use these two, and not `fate_of`, so that a slip there can't change them too.
pub spec fn is_waiting(db: State, key: FlagKey) -> Bool {
  db.flags.row(key) is not none
    and db.decisions.row(key) is none
    and db.handbook.row(key.0)?.version == key.1
    and db.routines.row(key.0)?.is_retired != true
}

pub spec fn is_standing(db: State, key: FlagKey) -> Bool {
  db.flags.row(key) is not none
    and db.decisions.row(key)?.verdict == :upheld
    and db.liftings.row(key) is none
    and every tester_id: Text {
      if db.trials.row((key.0, tester_id)) is some(trial) and trial.is_pass() {
        trial.version <= key.1
      }
    }
}

pub fn fate_of(db: State, key: FlagKey) -> Fate {
  claim if db.flags.row(key) is not none {
    (result is :waiting) == is_waiting(db, key) and (result is :standing) == is_standing(db, key)
  }

  (id, version, _) = key
  match db.decisions.get(key)?.verdict {
    none if db.handbook.get(id)?.version != version => :lapsed
    none if db.routines.get(id)?.is_retired == true => :resting
    none => :waiting
    some(:dismissed) => :dismissed
    some(:upheld) if db.liftings.has(key) => :lifted
    some(:upheld) if progress.has_later_pass(db, id, version) => :ended
    some(:upheld) => :standing
  }
}

pub fn with_fate(db: State, id: Str, version: Int, fate: Fate) -> List<FlagKey> {
  having_fate(db, on_version(db, id, version), fate)
}

// privacy.stet can follow a read of `db` in a `map`, but not in a `filter`.
fn having_fate(db: State, keys: [FlagKey], fate: Fate) -> List<FlagKey> {
  claim every key: FlagKey {
    result.has(key) == (keys.has(key) and fate_of(db, key) == fate)
  }

  keys.map(key => (key, fate_of(db, key))).filter(it => it.1 == fate).map(it => it.0)
}

pub fn waiting(db: State, id: Str) -> List<FlagKey> {
  pass = db.handbook.get(id) else return []
  with_fate(db, id, pass.version, :waiting)
}

// These outlast a take-out, so their version may not be in the handbook.
pub fn standing(db: State, id: Str) -> List<FlagKey> {
  having_fate(db, db.flags.keys_in(:under(id)), :standing)
}

// The indexes of the steps that have a waiting flag.
pub fn flagged_steps(db: State, id: Str, version: Int, step_count: Size) -> List<Int> {
  indexes = with_fate(db, id, version, :waiting).map(key => db.flags.get(key)?.index)
  List.filled_by(step_count, index => index).filter(index => indexes.any(it => it == index))
}

// This goes up with each flag and each decision, so it tells whether there's one that's unseen.
pub fn tally(db: State, id: Str) -> Int { db.flags.count_under(id) + db.decisions.count_under(id) }
