// The private side of a flag: who raised it, their note, and why it was dismissed or lifted. Only
// send these to the flagger, the routine's author and the seniors.
import server/backend { User }
import ../share/fate { Fate }
import ../share/wording { Step }
import ./access
import ./account { name_of }
import ./flags
import ./state { FlagKey, State }

pub data Remark { words: Text, senior: Text, at: Moment }

fn Remark.new(db: State, words: Str, senior_id: Str, at: Moment) -> Remark {
  Remark { words, senior: name_of(db, senior_id), at }
}

// It has none of the step's words, since its flagger may no longer read those.
pub data FlagReport {
  id: Text,
  version: Int,
  number: Int,
  index: Size,
  note: Text,
  flagger: Text,
  at: Moment,
  fate: Fate,
  decision: Remark?,
  lifting: Remark?,
}

pub fn FlagReport.new(db: State, key: FlagKey) -> FlagReport {
  (id, version, number) = key
  flag = flags.flag_at(db, key)
  FlagReport {
    id,
    version,
    number,
    index: flag.index,
    note: flag.note,
    flagger: name_of(db, flag.flagger_id),
    at: flag.at,
    fate: flags.fate_of(db, key),
    decision: db.decisions.get(key).map(it => Remark(db, it.words, it.senior_id, it.at)),
    lifting: db.liftings.get(key).map(it => Remark(db, it.reason, it.senior_id, it.at)),
  }
}

// A flag with its step, as that was worded for the flagger.
pub data Concern { step: Step, flag: FlagReport }

pub fn concerns(db: State, user: User, keys: [FlagKey]) -> List<Concern> {
  keys.map(key => {
    wording = access.wording(db, user, key.0, key.1) else panic("they may see the whole routine")
    flag = FlagReport(db, key)
    Concern { step: wording.steps[flag.index], flag }
  })
}
