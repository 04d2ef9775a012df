// Why a version was taken out of the handbook. Only its routine's author and the seniors are told.
import ./account { name_of }
import ./progress
import ./state { State }

pub data Notice { key number: Int, reason: Text, senior: Text, at: Moment }

pub fn notice(db: State, id: Str, number: Int) -> Notice? {
  take_out = try db.take_outs.get((id, number))
  Notice {
    number,
    reason: take_out.reason,
    senior: name_of(db, take_out.senior_id),
    at: take_out.at,
  }
}

// Those that no version has been handed in since. One from before may have the same mistake.
pub fn unanswered(db: State, id: Str) -> List<Notice> {
  latest = progress.latest_version(db, id)
  List
    .filled_by(latest, index => index + 1)
    .filter(number => db.take_outs.get((id, number))?.latest_version == latest)
    .map(number => notice(db, id, number) else panic("it was just found"))
}

// ## Before the next pass

// A version that passed, and was taken out. An earlier release saved no notice.
pub data Reminder { number: Int, notice: Notice? }

// Whether this is the last of a routine's versions that passed, and has been taken out since.
pub spec fn needs_reminder(db: State, id: Str, number: Int) -> Bool {
  progress.is_last_pass(db, id, number) and db.handbook.row(id)?.version != number
}

pub spec fn is_the_reminder(db: State, id: Str, shown: Reminder?) -> Bool {
  match shown {
    none => every number: Int { not needs_reminder(db, id, number) }
    some(it) => needs_reminder(db, id, it.number) and match db.take_outs.row((id, it.number)) {
      none => it.notice is none
      some(saved) => it.notice == Notice {
        number: it.number,
        reason: saved.reason,
        senior: name_of(db, saved.senior_id),
        at: saved.at,
      }
    }
  }
}

pub fn reminder(db: State, id: Str) -> Reminder? {
  claim is_the_reminder(db, id, result)

  number = try progress.last_pass(db, id)
  if db.handbook.get(id)?.version == number { return none }
  Reminder { number, notice: notice(db, id, number) }
}
