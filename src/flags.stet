// What has become of each flag. This is worked out from the rows, and never saved.
import server/backend { User }
import ../share/fate { Fate }
import ../share/wording { Step, Wording, as_read }
import ./access
import ./account { name_of }
import ./progress
import ./state { Flag, FlagKey, State }

// Gives them oldest first.
pub fn on_version(db: State, id: Str, version: Int) -> List<FlagKey> {
  db.flags.keys_in(:under((id, version)))
}

pub fn flag_at(db: State, key: FlagKey) -> Flag {
  db.flags.get(key) else panic("a flag is never removed")
}

// The claims use these two, and not `fate_of`, so that a slip there can't change them too.
pub spec fn is_waiting(db: State, key: FlagKey) -> Bool {
  db.flags.row(key) is not none
    and db.decisions.row(key) is none
    and db.handbook.row(key.0)?.version == key.1
    and db.routines.row(key.0)?.is_retired != true
}

pub spec fn is_standing(db: State, key: FlagKey) -> Bool {
  db.flags.row(key) is not none
    and db.decisions.row(key)?.verdict == :upheld
    and db.liftings.row(key) is none
    and every tester_id: Text {
      if db.trials.row((key.0, tester_id)) is some(trial) and trial.is_pass() {
        trial.version <= key.1
      }
    }
}

pub fn fate_of(db: State, key: FlagKey) -> Fate {
  claim if db.flags.row(key) is not none {
    (result is :waiting) == is_waiting(db, key) and (result is :standing) == is_standing(db, key)
  }

  (id, version, _) = key
  match db.decisions.get(key)?.verdict {
    none if db.handbook.get(id)?.version != version => :lapsed
    none if db.routines.get(id)?.is_retired == true => :resting
    none => :waiting
    some(:dismissed) => :dismissed
    some(:upheld) if db.liftings.has(key) => :lifted
    some(:upheld) if progress.has_later_pass(db, id, version) => :ended
    some(:upheld) => :standing
  }
}

pub fn with_fate(db: State, id: Str, version: Int, fate: Fate) -> List<FlagKey> {
  having_fate(db, on_version(db, id, version), fate)
}

// privacy.stet can follow a read of `db` in a `map`, but not in a `filter`.
fn having_fate(db: State, keys: [FlagKey], fate: Fate) -> List<FlagKey> {
  claim every key: FlagKey {
    result.has(key) == (keys.has(key) and fate_of(db, key) == fate)
  }

  keys.map(key => (key, fate_of(db, key))).filter(it => it.1 == fate).map(it => it.0)
}

pub fn waiting(db: State, id: Str) -> List<FlagKey> {
  pass = db.handbook.get(id) else return []
  with_fate(db, id, pass.version, :waiting)
}

// These outlast a take-out, so their version may not be in the handbook.
pub fn standing(db: State, id: Str) -> List<FlagKey> {
  having_fate(db, db.flags.keys_in(:under(id)), :standing)
}

// This goes up with each flag and each decision, so it tells whether there's one that's unseen.
pub fn tally(db: State, id: Str) -> Int { db.flags.count_under(id) + db.decisions.count_under(id) }

// ## What every reader sees

// The indexes of the steps that have a waiting flag.
pub fn flagged_steps(db: State, id: Str, version: Int, step_count: Size) -> List<Int> {
  indexes = with_fate(db, id, version, :waiting).map(key => db.flags.get(key)?.index)
  List.filled_by(step_count, index => index).filter(index => indexes.any(it => it == index))
}

// `index` is the step that it's shown above, and `version` is the one that it was raised on.
pub data Warning { index: Size, version: Int, words: Text, senior: Text, at: Moment }

spec fn Warning.is_from(self, db: State, key: FlagKey) -> Bool {
  db.flags.row(key)?.index == @index and @quotes(db, key)
}

spec fn Warning.quotes(self, db: State, key: FlagKey) -> Bool {
  @version == key.1
    and db.decisions.row(key) is some(decision)
    and @words == decision.words
    and @senior == name_of(db, decision.senior_id)
    and @at == decision.at
}

// No reader misses a standing warning, or is shown one that was meant for another step or version.
pub spec fn are_its_warnings(db: State, id: Str, version: Int, shown: [Warning]) -> Bool {
  (every key: FlagKey {
    if key.0 == id and key.1 == version and is_standing(db, key) {
      any warning in shown { warning.is_from(db, key) }
    }
  })
    and (every warning in shown {
      any key: FlagKey {
        key.0 == id and key.1 == version and is_standing(db, key) and warning.is_from(db, key)
      }
    })
}

pub fn warnings(db: State, id: Str, version: Int) -> List<Warning> {
  claim are_its_warnings(db, id, version, result)

  keys = with_fate(db, id, version, :standing)
  prove every key: FlagKey {
    keys.has(key) == (key.0 == id and key.1 == version and is_standing(db, key))
  }

  shown = keys.map(key => warning_of(db, key))
  prove every position in 0..keys.size {
    keys.has(keys[position]) and shown[position].is_from(db, keys[position])
  }

  shown
}

fn warning_of(db: State, key: FlagKey) -> Warning {
  claim result.is_from(db, key)

  decision = db.decisions.get(key) else panic("a warning comes from a decision")
  Warning {
    index: flag_at(db, key).index,
    version: key.1,
    words: decision.words,
    senior: name_of(db, decision.senior_id),
    at: decision.at,
  }
}

// ## What a trial's sheet shows

// Whether `step`, from any version, is the one that was flagged, and reads as it did then.
pub spec fn is_about(db: State, key: FlagKey, step: Step) -> Bool {
  db.flags.row(key) is some(flag)
    and db.versions.row((key.0, key.1)) is some(version)
    and any words: Wording {
      version.says(words)
        and words.steps.get(flag.index) is some(flagged)
        and flagged.id == step.id
        and as_read(flagged.text) == as_read(step.text)
        and as_read(flagged.caution) == as_read(step.caution)
    }
}

// Nobody is given one of these steps without the warnings that stand on it, or with any other.
pub spec fn are_warnings_on(db: State, id: Str, steps: [Step], shown: [Warning]) -> Bool {
  (every key: FlagKey {
    every index, step in steps {
      if key.0 == id and is_standing(db, key) and is_about(db, key, step) {
        any warning in shown { warning.index == index and warning.quotes(db, key) }
      }
    }
  })
    and (every warning in shown {
      any key: FlagKey {
        key.0 == id
          and is_standing(db, key)
          and steps.get(warning.index) is some(step)
          and is_about(db, key, step)
          and warning.quotes(db, key)
      }
    })
}

pub fn warnings_on(db: State, id: Str, steps: [Step]) -> List<Warning> {
  claim are_warnings_on(db, id, steps, result)

  keys = standing(db, id)
  prove every key: FlagKey { keys.has(key) == (key.0 == id and is_standing(db, key)) }
  groups = keys.map(key => placed(db, key, steps))
  prove every position in 0..keys.size {
    keys.has(keys[position]) and is_placed(db, keys[position], steps, groups[position])
  }

  shown = groups.flat_map(it => it)
  prove every warning in shown {
    any position in 0..keys.size { groups[position].has(warning) }
  }

  prove every position in 0..keys.size {
    every warning in groups[position] { shown.has(warning) }
  }

  shown
}

spec fn is_placed(db: State, key: FlagKey, steps: [Step], shown: [Warning]) -> Bool {
  (every index, step in steps {
    not is_about(db, key, step) or any warning in shown { warning.index == index }
  })
    and (every warning in shown {
      warning.quotes(db, key) and steps.get(warning.index) is some(step) and is_about(db, key, step)
    })
}

pub fn placed(db: State, key: FlagKey, steps: [Step]) -> List<Warning> {
  claim is_placed(db, key, steps, result)

  warning = warning_of(db, key)
  access.places_of_flagged(db, key, steps).map(index => Warning { ..warning, index })
}

// ## What only the flagger, the routine's author and the seniors see

pub data Remark { words: Text, senior: Text, at: Moment }

fn Remark.new(db: State, words: Str, senior_id: Str, at: Moment) -> Remark {
  Remark { words, senior: name_of(db, senior_id), at }
}

// It has none of the step's words, since its flagger may no longer read those.
pub data FlagReport {
  id: Text,
  version: Int,
  number: Int,
  index: Size,
  note: Text,
  flagger: Text,
  at: Moment,
  fate: Fate,
  decision: Remark?,
  lifting: Remark?,
}

pub fn FlagReport.new(db: State, key: FlagKey) -> FlagReport {
  (id, version, number) = key
  flag = flag_at(db, key)
  FlagReport {
    id,
    version,
    number,
    index: flag.index,
    note: flag.note,
    flagger: name_of(db, flag.flagger_id),
    at: flag.at,
    fate: fate_of(db, key),
    decision: db.decisions.get(key).map(it => Remark(db, it.words, it.senior_id, it.at)),
    lifting: db.liftings.get(key).map(it => Remark(db, it.reason, it.senior_id, it.at)),
  }
}

// A flag with its step, as that was worded for the flagger.
pub data Concern { step: Step, flag: FlagReport }

pub fn concerns(db: State, user: User, keys: [FlagKey]) -> List<Concern> {
  keys.map(key => {
    wording = access.wording(db, user, key.0, key.1) else panic("they may see the whole routine")
    flag = FlagReport(db, key)
    Concern { step: wording.steps[flag.index], flag }
  })
}
