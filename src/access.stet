// Who may see and do what. Queries and mutations get their rows from these functions, and don't
// test the user themselves.
import calls
import server/backend { Staff, Tx, User }
import server/members { Member }
import server/private_rows
import server/private_rows { Private }
import ../share/fate { Fate }
import ../share/wording { Step, Wording }
import ./apprentices
import ./flags
import ./roles { Role }
import ./state { FlagKey, Pass, Routine, State, Trial, UserName }
import ./warnings

// ## People

// This is the test that `members.set_role` makes.
pub fn may_change_role(senior: Staff, member: Member) -> Bool {
  member.role < senior.role
    or (member.role == senior.role and senior.role >= Role.admin.rank() and member.id != senior.id)
}

pub fn may_correct_name(senior: Staff, member: Member) -> Bool {
  member.id == senior.id or may_change_role(senior, member)
}

pub fn name_to_correct(db: State, senior: Staff, tx: Tx, id: Str) -> UserName {
  member = tx.members.get(id) else fail calls.not_found("That person no longer has an account.")
  if not may_correct_name(senior, member) {
    fail calls.forbidden("Only an admin can correct their name.")
  }

  db.names.get(id) else panic("an account is added with its name")
}

// ## Routines

fn may_follow(user: User, routine: Routine) -> Bool {
  roles.is_senior(user.role) or routine.author_id == user.id
}

// The routines whose whole record the user may see, with their ids, oldest first.
pub fn routines(db: State, user: User) -> List<(Text, Routine)> {
  db.routines.all().to_list().filter(((_, routine)) => may_follow(user, routine))
}

pub fn may_see_record(db: State, user: User, id: Str) -> Bool {
  db.routines.get(id) is some(found) and may_follow(user, found)
}

pub fn routine(db: State, user: User, id: Str) -> Routine {
  if db.routines.get(id) is some(found) and may_follow(user, found) { return found }
  fail calls.not_found("That routine doesn't exist, or isn't assigned to you.")
}

pub fn may_write(user: User, routine: Routine) -> Bool {
  routine.author_id == user.id and not routine.is_retired
}

pub fn routine_to_write(db: State, user: User, id: Str) -> Routine {
  found = routine(db, user, id)
  if found.is_retired { fail calls.forbidden("This routine has been retired.") }
  if not may_write(user, found) {
    fail calls.forbidden("Only its author can write this routine.")
  }

  found
}

pub fn may_manage(user: User) -> Bool { roles.is_senior(user.role) }

pub fn routine_to_manage(db: State, _senior: Staff, id: Str) -> Routine {
  db.routines.get(id) else fail calls.not_found("That routine doesn't exist.")
}

// Everyone who is signed in may see a routine that's in the handbook.
pub fn published(db: State, id: Str) -> (Routine, Pass)? {
  found = try db.routines.get(id)
  if found.is_retired { none } else { (found, try db.handbook.get(id)) }
}

// ## Trials

// Returns why someone can't be a routine's next tester, or none if they can.
pub fn tester_refusal(db: State, id: Str, routine: Routine, person_id: Str) -> Str? {
  claim (result is none)
    == (person_id != routine.author_id
      and not routine.past_authors.has(person_id)
      and db.trials.row((id, person_id)) is none)

  if routine.has_author(person_id) { return "An author can't test their own routine." }
  if db.trials.has((id, person_id)) {
    return "They've already tried this routine, so they'd be working from memory."
  }

  none
}

// The tester waits for whoever arranged the trial, so that has to be someone who can decide it.
pub fn may_arrange(user: User, routine: Routine) -> Bool {
  roles.is_senior(user.role) and not routine.has_author(user.id)
}

pub fn routine_to_arrange(db: State, senior: Staff, tx: Tx, id: Str) -> Routine {
  found = routine_to_manage(db, senior, id)
  if found.has_author(tx.user_id) {
    fail calls.forbidden(
      "Another senior has to arrange this trial, since you're one of its authors."
    )
  }

  found
}

const no_trial = "That trial has been called off, or isn't yours."

pub fn trial(db: State, user: User, id: Str, tester_id: Str) -> Trial {
  if tester_id != user.id and not may_see_record(db, user, id) { fail calls.not_found(no_trial) }
  db.trials.get((id, tester_id)) else fail calls.not_found(no_trial)
}

// The trials in which the user is the tester, each with its routine's id.
pub fn own_trials(db: State, user: User) -> List<(Text, Trial)> {
  db.routines.all().keys().filter_map(id => (id, try db.trials.get((id, user.id))))
}

// `user.role` was read when the request arrived, and they may have been promoted since.
pub fn trial_to_begin(db: State, tx: Tx, user: User, id: Str) -> Trial {
  own = trial(db, user, id, user.id)
  if not apprentices.is_active(tx.members.get(user.id)) {
    fail calls.forbidden(
      "Only an apprentice can test a routine. Ask a senior to call this trial off."
    )
  }

  own
}

pub fn may_supervise(db: State, user: User, id: Str, tester_id: Str, trial: Trial) -> Bool {
  roles.is_senior(user.role) and is_impartial(db, user.id, id, tester_id, trial)
}

pub fn trial_to_supervise(db: State, tx: Tx, id: Str, tester_id: Str) -> Trial {
  require roles.is_senior(tx.role)

  found =
    db.trials.get((id, tester_id)) else fail calls.not_found("That trial has been called off.")
  if not is_impartial(db, tx.user_id, id, tester_id, found) {
    fail calls.forbidden("Another senior has to decide this trial, since you had a part in it.")
  }

  found
}

// A tester or an author may have been made a senior since the trial was arranged.
fn is_impartial(db: State, person_id: Str, id: Str, tester_id: Str, trial: Trial) -> Bool {
  person_id != tester_id
    and db.routines.get(id)?.has_author(person_id) != true
    and db.versions.get((id, trial.version))?.author_id() != person_id
}

// ## Flags

pub fn own_flags(db: State, user: User) -> List<FlagKey> {
  db.flags.keys_in(:all).filter(key => db.flags.get(key)?.flagger_id == user.id)
}

pub spec fn has_open_flag(db: State, id: Str, version: Int, index: Int, person_id: Str) -> Bool {
  any key: FlagKey {
    key.0 == id
      and key.1 == version
      and db.flags.row(key) is some(flag)
      and flag.flagger_id == person_id
      and flag.index == index
      and (flags.is_waiting(db, key) or flags.is_standing(db, key))
  }
}

// Returns why someone can't flag a step again, or none if they can.
pub fn flag_refusal(db: State, id: Str, version: Int, index: Int, person_id: Str) -> Str? {
  claim (result is not none) == has_open_flag(db, id, version, index, person_id)

  for key in flags.on_version(db, id, version) {
    flag = flags.flag_at(db, key)
    if flag.flagger_id != person_id or flag.index != index { continue }
    match flags.fate_of(db, key) {
      :waiting => return "You've already flagged this step, and that's waiting for a senior."
      :standing => return "You've already flagged this step, and its warning still stands."
      else => {}
    }
  }

  none
}

pub fn may_decide(user: User, routine: Routine) -> Bool {
  may_arrange(user, routine) and not routine.is_retired
}

// Returns what has become of a flag that the senior may decide, or whose warning they may lift.
pub fn flag_to_decide(db: State, senior: Staff, tx: Tx, key: FlagKey) -> Fate {
  found = routine_to_manage(db, senior, key.0)
  if found.has_author(tx.user_id) {
    fail calls.forbidden("Another senior has to decide this, since you're one of its authors.")
  }

  if found.is_retired { fail calls.invalid("This routine has been retired.") }
  if not db.flags.has(key) { fail calls.not_found("That flag doesn't exist.") }
  flags.fate_of(db, key)
}

// ## Words
// These three are the only ways to a procedure's words, as main.stet claims.

pub fn draft(db: State, user: User, id: Str) -> Wording? {
  claim (result is not none) == (db.drafts.row(id)?.owner == user.id)
  claim if result is some(words) { db.drafts.row(id) == Private(user.id, words) }

  stored = try db.drafts.get(id)
  copy try stored.read(private_rows.read_as(user.id))
}

// A trial means little if the tester has already read the steps.
pub spec fn may_read(db: State, user: User, id: Str, number: Int) -> Bool {
  roles.is_senior(user.role)
    or db.routines.row(id)?.author_id == user.id
    or (db.handbook.row(id)?.version == number and db.routines.row(id)?.is_retired == false)
    or (db.trials.row((id, user.id)) is some(own)
      and own.version == number
      and own.status is not :arranged)
}

pub fn wording(db: State, user: User, id: Str, number: Int) -> Wording? {
  claim (result is not none)
    == (db.routines.row(id) is not none
      and db.versions.row((id, number)) is not none
      and may_read(db, user, id, number))
  claim if result is some(words) {
    db.versions.row((id, number)) is some(version) and version.says(words)
  }

  (found, version) = (try db.routines.get(id), try db.versions.get((id, number)))
  is_published = published(db, id) is some((_, pass)) and pass.version == number
  has_begun = db.trials.get((id, user.id)) is some(trial)
    and trial.version == number
    and trial.status is not :arranged
  if not (may_follow(user, found) or is_published or has_begun) { return none }
  copy try version.wording.read(private_rows.read_as(version.author_id()))
}

// Where a flagged step is among `steps`, if it's unchanged. A tester needs its warning even when
// they may not read the version that was flagged, so this gives out none of that version's words.
pub fn places_of_flagged(db: State, key: FlagKey, steps: [Step]) -> List<Size> {
  claim every index: Size {
    result.has(index) == (steps.get(index) is some(step) and warnings.is_about(db, key, step))
  }

  claim result.strictly_sorted((a, b) => a < b)

  version = db.version_at(key.0, key.1)
  words = version.wording.read(private_rows.read_as(version.author_id()))
    else panic("its author may read it")
  flagged = words.steps[flags.flag_at(db, key).index]
  List
    .filled_by(steps.size, index => Size(index))
    .filter(index => steps[index].is_unchanged_from(flagged))
}
