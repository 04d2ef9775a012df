// Who may see and do what. Queries and mutations get their rows from these functions, and don't
// test the user themselves.
import calls
import server/backend { User }
import server/private_rows
import ../share/wording { Wording }
import ./roles
import ./state { Routine, State }

// ## Routines

fn may_follow(user: User, routine: Routine) -> Bool {
  roles.is_senior(user.role) or routine.author_id == user.id
}

// The routines whose whole record the user may see, with their ids, oldest first.
pub fn routines(db: State, user: User) -> List<(Text, Routine)> {
  db.routines.all().to_list().filter(((_, routine)) => may_follow(user, routine))
}

pub fn routine(db: State, user: User, id: Str) -> Routine {
  if db.routines.get(id) is some(found) and may_follow(user, found) { return found }
  fail calls.not_found("That routine doesn't exist, or isn't assigned to you.")
}

pub fn may_write(user: User, routine: Routine) -> Bool {
  routine.author_id == user.id and not routine.is_retired
}

pub fn routine_to_write(db: State, user: User, id: Str) -> Routine {
  found = routine(db, user, id)
  if found.is_retired { fail calls.forbidden("This routine has been retired.") }
  if not may_write(user, found) {
    fail calls.forbidden("Only its author can write this routine.")
  }

  found
}

// ## Words
// These two are the only ways to a procedure's words, as main.stet claims.

pub fn draft(db: State, user: User, id: Str) -> Wording? {
  claim if result is not none { db.drafts.row(id)?.owner == user.id }

  stored = try db.drafts.get(id)
  copy try stored.read(private_rows.read_as(user.id))
}

// A trial means little if the tester has already read the steps.
pub fn wording(db: State, user: User, id: Str, number: Int) -> Wording? {
  claim if result is not none {
    roles.is_senior(user.role)
      or db.routines.row(id)?.author_id == user.id
      or db.handbook.row(id)?.version == number
      or (db.trials.row((id, user.id)) is some(own)
        and own.version == number
        and own.status is not :arranged)
  }

  (found, version) = (try db.routines.get(id), try db.versions.get((id, number)))
  is_published = db.handbook.get(id)?.version == number and not found.is_retired
  has_begun = db.trials.get((id, user.id)) is some(trial)
    and trial.version == number
    and trial.status is not :arranged
  if not (may_follow(user, found) or is_published or has_begun) { return none }
  copy try version.wording.read(private_rows.read_as(version.author_id()))
}
