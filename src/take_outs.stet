// Why a version was taken out of the handbook. Only its routine's author and the seniors are told.
import ./account { name_of }
import ./progress
import ./state { State }

pub data Notice { key number: Int, reason: Text, senior: Text, at: Moment }

pub fn notice(db: State, id: Str, number: Int) -> Notice? {
  take_out = try db.take_outs.get((id, number))
  Notice {
    number,
    reason: take_out.reason,
    senior: name_of(db, take_out.senior_id),
    at: take_out.at,
  }
}

// Those that no version has been handed in since. One from before may have the same mistake.
pub fn unanswered(db: State, id: Str) -> List<Notice> {
  latest = progress.latest_version(db, id)
  List
    .filled_by(latest, index => index + 1)
    .filter(number => db.take_outs.get((id, number))?.latest_version == latest)
    .map(number => notice(db, id, number) else panic("it was just found"))
}
