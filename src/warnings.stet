// The standing warnings, as they're shown to whoever reads a step. That can be anyone, so nothing
// here may come from a flag's note or its flagger.
import ../share/wording { Step, Wording, as_read }
import ./access
import ./account { name_of }
import ./flags { is_standing }
import ./state { FlagKey, State }

// `index` is the step that it's shown above, and `version` is the one that it was raised on.
pub data Warning { index: Size, version: Int, words: Text, senior: Text, at: Moment }

spec fn Warning.is_from(self, db: State, key: FlagKey) -> Bool {
  db.flags.row(key)?.index == @index and @quotes(db, key)
}

spec fn Warning.quotes(self, db: State, key: FlagKey) -> Bool {
  @version == key.1
    and db.decisions.row(key) is some(decision)
    and @words == decision.words
    and @senior == name_of(db, decision.senior_id)
    and @at == decision.at
}

fn warning_of(db: State, key: FlagKey) -> Warning {
  claim result.is_from(db, key)

  decision = db.decisions.get(key) else panic("a warning comes from a decision")
  Warning {
    index: flags.flag_at(db, key).index,
    version: key.1,
    words: decision.words,
    senior: name_of(db, decision.senior_id),
    at: decision.at,
  }
}

// ## On a page of the handbook
// A page has its own version's warnings, each at the step that was flagged.

// No reader misses a standing warning, or is shown one that was meant for another step or version.
pub spec fn are_right_for_page(db: State, id: Str, version: Int, shown: [Warning]) -> Bool {
  (every key: FlagKey {
    if key.0 == id and key.1 == version and is_standing(db, key) {
      any warning in shown { warning.is_from(db, key) }
    }
  })
    and (every warning in shown {
      any key: FlagKey {
        key.0 == id and key.1 == version and is_standing(db, key) and warning.is_from(db, key)
      }
    })
}

pub fn for_page(db: State, id: Str, version: Int) -> List<Warning> {
  claim are_right_for_page(db, id, version, result)

  keys = flags.with_fate(db, id, version, :standing)
  prove every key: FlagKey {
    keys.has(key) == (key.0 == id and key.1 == version and is_standing(db, key))
  }

  shown = keys.map(key => warning_of(db, key))
  prove every position in 0..keys.size {
    keys.has(keys[position]) and shown[position].is_from(db, keys[position])
  }

  shown
}

// ## On a trial's sheet
// A sheet has the warnings of any version, each wherever its step is now, if that's unchanged.

// Whether `step`, from any version, is the one that was flagged, and reads as it did then.
pub spec fn is_about(db: State, key: FlagKey, step: Step) -> Bool {
  db.flags.row(key) is some(flag)
    and db.versions.row((key.0, key.1)) is some(version)
    and any words: Wording {
      version.says(words)
        and words.steps.get(flag.index) is some(flagged)
        and flagged.id == step.id
        and as_read(flagged.text) == as_read(step.text)
        and as_read(flagged.caution) == as_read(step.caution)
    }
}

// Nobody is given one of these steps without the warnings that stand on it, or with any other.
pub spec fn are_right_for_sheet(db: State, id: Str, steps: [Step], shown: [Warning]) -> Bool {
  (every key: FlagKey {
    every index, step in steps {
      if key.0 == id and is_standing(db, key) and is_about(db, key, step) {
        any warning in shown { warning.index == index and warning.quotes(db, key) }
      }
    }
  })
    and (every warning in shown {
      any key: FlagKey {
        key.0 == id
          and is_standing(db, key)
          and steps.get(warning.index) is some(step)
          and is_about(db, key, step)
          and warning.quotes(db, key)
      }
    })
}

pub fn for_sheet(db: State, id: Str, steps: [Step]) -> List<Warning> {
  claim are_right_for_sheet(db, id, steps, result)

  keys = flags.standing(db, id)
  prove every key: FlagKey { keys.has(key) == (key.0 == id and is_standing(db, key)) }
  groups = keys.map(key => placed(db, key, steps))
  prove every position in 0..keys.size {
    keys.has(keys[position]) and is_placed(db, keys[position], steps, groups[position])
  }

  // Joining the groups adds no warning, and loses none.
  shown = groups.flat_map(it => it)
  prove every warning in shown {
    any position in 0..keys.size { groups[position].has(warning) }
  }

  prove every position in 0..keys.size {
    every warning in groups[position] { shown.has(warning) }
  }

  shown
}

spec fn is_placed(db: State, key: FlagKey, steps: [Step], shown: [Warning]) -> Bool {
  (every index, step in steps {
    not is_about(db, key, step) or any warning in shown { warning.index == index }
  })
    and (every warning in shown {
      warning.quotes(db, key) and steps.get(warning.index) is some(step) and is_about(db, key, step)
    })
}

// One flag's warning, at its step's place among `steps`. It's only public for privacy.stet's
// proofs.
pub fn placed(db: State, key: FlagKey, steps: [Step]) -> List<Warning> {
  claim is_placed(db, key, steps, result)

  warning = warning_of(db, key)
  access.places_of_flagged(db, key, steps).map(index => Warning { ..warning, index })
}
