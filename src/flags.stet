// What has become of each flag. This is worked out from the rows, and never saved.
import server/backend { User }
import ../share/fate { Fate }
import ../share/wording { Step }
import ./access
import ./account { name_of }
import ./progress
import ./state { Flag, FlagKey, State }

// Gives them oldest first.
pub fn on_version(db: State, id: Str, version: Int) -> List<FlagKey> {
  db.flags.keys_in(:under((id, version)))
}

pub fn flag_at(db: State, key: FlagKey) -> Flag {
  db.flags.get(key) else panic("a flag is never removed")
}

pub fn fate_of(db: State, key: FlagKey) -> Fate {
  (id, version, _) = key
  match db.decisions.get(key)?.verdict {
    none if db.handbook.get(id)?.version != version => :lapsed
    none if db.routines.get(id)?.is_retired == true => :resting
    none => :waiting
    some(:dismissed) => :dismissed
    some(:upheld) if db.liftings.has(key) => :lifted
    some(:upheld) if progress.has_later_pass(db, id, version) => :ended
    some(:upheld) => :standing
  }
}

pub fn with_fate(db: State, id: Str, version: Int, fate: Fate) -> List<FlagKey> {
  on_version(db, id, version).filter(key => fate_of(db, key) == fate)
}

pub fn waiting(db: State, id: Str) -> List<FlagKey> {
  pass = db.handbook.get(id) else return []
  with_fate(db, id, pass.version, :waiting)
}

// These outlast a take-out, so their version may not be in the handbook.
pub fn standing(db: State, id: Str) -> List<FlagKey> {
  db.flags.keys_in(:under(id)).filter(key => fate_of(db, key) is :standing)
}

// This goes up with each flag and each decision, so it tells whether there's one that's unseen.
pub fn tally(db: State, id: Str) -> Int { db.flags.count_under(id) + db.decisions.count_under(id) }

// ## What every reader sees

// The indexes of the steps that have a waiting flag.
pub fn flagged_steps(db: State, id: Str, version: Int, step_count: Size) -> List<Int> {
  indexes = with_fate(db, id, version, :waiting).map(key => Int(flag_at(db, key).index))
  List.filled_by(step_count, index => index).filter(index => indexes.has(index))
}

pub data Warning { index: Size, words: Text, senior: Text, at: Moment }

pub fn warnings(db: State, id: Str, version: Int) -> List<Warning> {
  with_fate(db, id, version, :standing).map(key => {
    decision = db.decisions.get(key) else panic("a warning comes from a decision")
    Warning {
      index: flag_at(db, key).index,
      words: decision.words,
      senior: name_of(db, decision.senior_id),
      at: decision.at,
    }
  })
}

// ## What only the flagger, the routine's author and the seniors see

pub data Remark { words: Text, senior: Text, at: Moment }

fn Remark.new(db: State, words: Str, senior_id: Str, at: Moment) -> Remark {
  Remark { words, senior: name_of(db, senior_id), at }
}

// It has none of the step's words, since its flagger may no longer read those.
pub data FlagReport {
  id: Text,
  version: Int,
  number: Int,
  index: Size,
  note: Text,
  flagger: Text,
  at: Moment,
  fate: Fate,
  decision: Remark?,
  lifting: Remark?,
}

pub fn FlagReport.new(db: State, key: FlagKey) -> FlagReport {
  (id, version, number) = key
  flag = flag_at(db, key)
  FlagReport {
    id,
    version,
    number,
    index: flag.index,
    note: flag.note,
    flagger: name_of(db, flag.flagger_id),
    at: flag.at,
    fate: fate_of(db, key),
    decision: db.decisions.get(key).map(it => Remark(db, it.words, it.senior_id, it.at)),
    lifting: db.liftings.get(key).map(it => Remark(db, it.reason, it.senior_id, it.at)),
  }
}

// A flag with its step, as that was worded for the flagger.
pub data Concern { step: Step, flag: FlagReport }

pub fn concerns(db: State, user: User, keys: [FlagKey]) -> List<Concern> {
  keys.map(key => {
    wording = access.wording(db, user, key.0, key.1) else panic("they may see the whole routine")
    flag = FlagReport(db, key)
    Concern { step: wording.steps[flag.index], flag }
  })
}
