// The rules in NOTES.md that are about saved data. Each compares the State before a change with the
// State after it, and `State.rules` applies them all.
import server/members { Members }
import ../share/marks { Status }
import ./progress
import ./roles
import ./roles { Role }
import ./state { Closing, Pass, State }

// ## People

// The rules below trust a rank, so this says who can come by one.
pub fn roles_are_given_from_above(everyone: Members, rank: Int) -> Bool {
  everyone.new_roles().all(given => {
    rank >= Role.admin.rank() or (roles.is_senior(rank) and not roles.is_senior(given.role))
  })
}

pub fn names_are_corrected_from_above(
  before: State,
  after: State,
  everyone: Members,
  user_id: Str,
  rank: Int,
) -> Bool {
  after.names.all_changes(before.names, (person_id, old_name, _) => {
    is_above =
      everyone.get(person_id) is some(person) and (person.role < rank or rank >= Role.admin.rank())
    old_name is none or (roles.is_senior(rank) and (person_id == user_id or is_above))
  })
}

// The mutations ask apprentices.stet. This doesn't, so that a slip there can't loosen the rules.
fn is_apprentice(everyone: Members, person_id: Str) -> Bool {
  everyone.get(person_id) is some(person)
    and Role.apprentice.rank() <= person.role < Role.senior.rank()
    and not person.disabled
}

pub fn authors_are_apprentices(before: State, after: State, everyone: Members) -> Bool {
  after.routines.all_new_values(
    before.routines,
    routine => routine.author_id,
    author_id => is_apprentice(everyone, author_id),
  )
}

// This is asked when they're picked, and again when they begin.
pub fn testers_are_apprentices(before: State, after: State, everyone: Members) -> Bool {
  after.trials.all_changes(before.trials, ((_, tester_id), old_trial, new_trial) => {
    match (old_trial?.status, new_trial?.status) {
      (none, _) | (some(:arranged), some(:under_way)) => is_apprentice(everyone, tester_id)
      else => true
    }
  })
}

// ## Routines

pub fn only_seniors_assign(before: State, after: State, rank: Int) -> Bool {
  after.routines.all_changes(before.routines, (_, _, _) => roles.is_senior(rank))
}

pub fn authors_are_remembered(before: State, after: State) -> Bool {
  after.routines.all_changes(before.routines, (id, old_routine, new_routine) => {
    previous = old_routine else return true
    routine = new_routine else return false
    previous.past_authors.all(author_id => routine.past_authors.has(author_id))
      and (routine.has_author(previous.author_id) or before.versions.count_under(id) == 0)
  })
}

// Its draft may still be discarded, since a retired routine can be given to someone else.
pub fn retired_routines_rest(before: State, after: State) -> Bool {
  after.drafts.all_changes(before.drafts, (id, _, draft) => draft is none or is_in_use(before, id))
    and after.versions.all_changes(before.versions, ((id, _), _, _) => is_in_use(before, id))
    and after.trials.all_changes(before.trials, ((id, _), _, _) => is_in_use(before, id))
}

fn is_in_use(db: State, id: Str) -> Bool { db.routines.get(id)?.is_retired == false }

// ## Writing

// A draft may also go when its routine is given to someone else.
pub fn only_writers_change_drafts(before: State, after: State, user_id: Str) -> Bool {
  after.drafts.all_changes(before.drafts, (id, old_draft, new_draft) => {
    may_replace = old_draft is not some(replaced)
      or replaced.owner == user_id
      or after.routines.get(id)?.author_id != replaced.owner
    may_replace and (new_draft is none or new_draft?.owner == user_id)
  })
}

pub fn only_authors_hand_in(before: State, after: State, user_id: Str) -> Bool {
  after.versions.all_changes(before.versions, ((id, _), _, version) => {
    version?.author_id() == user_id and before.routines.get(id)?.author_id == user_id
  })
}

pub fn versions_are_fixed(before: State, after: State) -> Bool {
  after.versions.all_old_rows(before.versions, _ => false)
}

// The latest version is found by counting them, so there can't be a gap in their numbers.
pub fn versions_are_numbered_in_order(before: State, after: State) -> Bool {
  after.versions.all_changes(before.versions, ((id, number), _, _) => {
    number == before.versions.count_under(id) + 1
  })
}

// This isn't an invariant, since a routine that an earlier release saved may have more.
pub fn versions_are_limited(before: State, after: State) -> Bool {
  after.versions.all_changes(before.versions, ((_, number), _, _) => number <= 50)
}

pub fn versions_have_steps(before: State, after: State) -> Bool {
  after.versions.all_new_values(before.versions, version => version.step_count, count => count > 0)
}

// ## Who may test

pub fn authors_never_test(before: State, after: State) -> Bool {
  after.trials.all_changes(before.trials, ((id, tester_id), old_trial, new_trial) => {
    (none, some(trial)) = (old_trial, new_trial) else return true
    after.routines.get(id) is some(routine)
      and not routine.has_author(tester_id)
      and after.versions.get((id, trial.version))?.author_id() != tester_id
  })
}

pub fn testers_never_become_authors(before: State, after: State) -> Bool {
  after.routines.all_changes(before.routines, (id, old_routine, new_routine) => {
    routine = new_routine else return true
    old_routine?.author_id == routine.author_id
      or after.trials.get((id, routine.author_id))?.status.is_open != true
  })
}

// A tester has just one row for a routine, so this also stops them from trying a later version.
pub fn trials_stay_attached(before: State, after: State) -> Bool {
  after.trials.all_changes(before.trials, (_, old_trial, new_trial) => {
    previous = old_trial else return true
    trial = new_trial else return previous.status is :arranged
    trial.version == previous.version
      and (trial.status is not :arranged or previous.status is :arranged)
  })
}

// A version that has passed is in the handbook, or was replaced, or was taken out as wrong. This
// goes by its trials, since those that were taken out by an earlier release left no other trace.
pub fn passed_versions_rest(before: State, after: State) -> Bool {
  after.trials.all_changes(before.trials, ((id, _), old_trial, new_trial) => {
    (none, some(trial)) = (old_trial, new_trial) else return true
    not progress.has_passed(before, id, trial.version)
  })
}

// ## Trials

pub fn marks_cover_steps(before: State, after: State) -> Bool {
  after.trials.all_changes(before.trials, ((id, _), old_trial, new_trial) => {
    trial = new_trial else return true
    match old_trial {
      some(previous) => previous.marks.size == trial.marks.size
      none => after.versions.get((id, trial.version))?.step_count == trial.marks.size
    }
  })
}

pub fn closed_trials_are_fixed(before: State, after: State) -> Bool {
  after.trials.all_old_rows(before.trials, trial => trial.status.is_open)
}

pub fn only_testers_mark(before: State, after: State, user_id: Str) -> Bool {
  after.trials.all_changes(before.trials, ((_, tester_id), old_trial, new_trial) => {
    trial = new_trial else return true
    previous = old_trial else return trial.marks.all(mark => mark is :unmarked)
    trial.marks == previous.marks or (tester_id == user_id and previous.status is :under_way)
  })
}

pub fn trials_move_in_order(before: State, after: State, user_id: Str, rank: Int) -> Bool {
  after.trials.all_changes(before.trials, ((_, tester_id), old_trial, new_trial) => {
    (from, to) = (old_trial?.status, new_trial?.status)
    from == to or may_move(from, to, tester_id == user_id, roles.is_senior(rank))
  })
}

// A status is none before a trial is arranged, and after it's called off.
table may_move(from: Status?, to: Status?, is_tester: Bool, is_senior: Bool) -> Bool {
  none             | some(:arranged)  | _     | true => true
  some(:arranged)  | none             | _     | true => true
  some(:arranged)  | some(:under_way) | true  | _    => true
  some(:under_way) | some(:handed_in) | true  | _    => true
  some(:under_way) | some(:set_aside) | _     | true => true
  some(:handed_in) | some(:under_way) | _     | true => true
  some(:handed_in) | some(:set_aside) | _     | true => true
  some(:handed_in) | some(:confirmed) | false | true => true
  _                | _                | _     | _    => false
}

pub fn authors_never_confirm(before: State, after: State, user_id: Str) -> Bool {
  after.trials.all_changes(before.trials, ((id, _), _, new_trial) => {
    trial = new_trial else return true
    trial.status is not :confirmed
      or after.versions.get((id, trial.version))?.author_id() != user_id
  })
}

// A version can be an earlier author's words under a new author's name, so this goes by routine.
pub fn authors_never_supervise(before: State, after: State, user_id: Str) -> Bool {
  after.trials.all_changes(before.trials, ((id, tester_id), _, _) => {
    tester_id == user_id or before.routines.get(id)?.has_author(user_id) != true
  })
}

pub fn finished_trials_are_marked(before: State, after: State) -> Bool {
  after.trials.all_changes(before.trials, (_, old_trial, new_trial) => {
    (some(previous), some(trial)) = (old_trial, new_trial) else return true
    is_being_handed_in = previous.status is :under_way and trial.status is :handed_in
    not is_being_handed_in or trial.marks.all(mark => mark is not :unmarked)
  })
}

// ## What's put in a senior's name

pub fn assigners_are_named(before: State, after: State, user_id: Str, now: Moment) -> Bool {
  after.routines.all_changes(before.routines, (_, old_routine, new_routine) => {
    routine = new_routine else return true
    routine.assigned_by == (old_routine?.assigned_by else user_id)
      and routine.assigned_at == (old_routine?.assigned_at else now)
  })
}

pub fn arrangers_are_named(before: State, after: State, user_id: Str, now: Moment) -> Bool {
  after.trials.all_changes(before.trials, (_, old_trial, new_trial) => {
    trial = new_trial else return true
    trial.arranged_by == (old_trial?.arranged_by else user_id)
      and trial.arranged_at == (old_trial?.arranged_at else now)
  })
}

// The handbook prints this name and date.
pub fn closers_are_named(before: State, after: State, user_id: Str, now: Moment) -> Bool {
  after.trials.all_changes(before.trials, (_, _, new_trial) => {
    closing = new_trial?.closing else return true
    closing == Closing { senior_id: user_id, at: now }
  })
}

// Only a senior can send a trial back or set it aside, so nobody else can write this note.
pub fn notes_come_with_decisions(before: State, after: State) -> Bool {
  after.trials.all_changes(before.trials, (_, old_trial, new_trial) => {
    trial = new_trial else return true
    match (old_trial?.status, trial.status) {
      (some(:handed_in), :under_way) | (_, :set_aside) => not trial.senior_note.is_blank()
      else => trial.senior_note == (old_trial?.senior_note else "")
    }
  })
}

// ## Send-backs

// Marks that were handed in can only change after a send-back, so this loses none of them.
pub fn sent_back_marks_are_kept(before: State, after: State) -> Bool {
  after.trials.all_changes(before.trials, ((id, tester_id), old_trial, new_trial) => {
    if old_trial?.status != :handed_in or new_trial?.status != :under_way { return true }
    key = (id, tester_id, before.send_backs.count_under((id, tester_id)) + 1)
    after.send_backs.has(key) and not before.send_backs.has(key)
  })
}

pub fn send_backs_are_fixed(before: State, after: State) -> Bool {
  after.send_backs.all_old_rows(before.send_backs, _ => false)
}

pub fn send_backs_are_true(
  before: State,
  after: State,
  user_id: Str,
  rank: Int,
  now: Moment,
) -> Bool {
  after.send_backs.all_changes(before.send_backs, ((id, tester_id, number), _, new_send_back) => {
    send_back = new_send_back else return true
    previous = before.trials.get((id, tester_id)) else return false
    trial = after.trials.get((id, tester_id)) else return false
    previous.status is :handed_in
      and trial.status is :under_way
      and number == before.send_backs.count_under((id, tester_id)) + 1
      and send_back.marks == previous.marks
      and send_back.reason == trial.senior_note
      and roles.is_senior(rank)
      and send_back.senior_id == user_id
      and send_back.at == now
  })
}

// ## The handbook

pub fn only_seniors_change_handbook(before: State, after: State, rank: Int) -> Bool {
  after.handbook.all_changes(before.handbook, (_, _, _) => roles.is_senior(rank))
}

pub fn passes_are_earned(before: State, after: State) -> Bool {
  after.handbook.all_changes(before.handbook, (id, _, new_pass) => {
    pass = new_pass else return true
    trial = after.trials.get((id, pass.tester_id)) else return false
    trial.version == pass.version
      and trial.status is :confirmed
      and not trial.marks.is_empty()
      and trial.marks.all(mark => mark is :clear)
  })
}

// A trial is confirmed once, so an old one can't bring back what was taken out or replaced.
pub fn passes_are_fresh(before: State, after: State) -> Bool {
  after.handbook.all_changes(before.handbook, (id, _, new_pass) => {
    pass = new_pass else return true
    before.trials.get((id, pass.tester_id))?.status == :handed_in
  })
}

// The crew is never sent back to words that a later version has corrected.
pub fn handbook_never_goes_back(before: State, after: State) -> Bool {
  after.handbook.all_changes(before.handbook, (_, old_pass, new_pass) => {
    (some(previous), some(pass)) = (old_pass, new_pass) else return true
    previous.version <= pass.version
  })
}

pub fn passes_are_listed(before: State, after: State) -> Bool {
  after.trials.all_changes(before.trials, ((id, tester_id), _, new_trial) => {
    trial = new_trial else return true
    not trial.is_pass() or after.handbook.get(id) == Pass { version: trial.version, tester_id }
  })
}

pub fn removals_are_explained(before: State, after: State) -> Bool {
  after.handbook.all_changes(before.handbook, (id, old_pass, new_pass) => {
    (some(pass), none) = (old_pass, new_pass) else return true
    after.take_outs.has((id, pass.version)) and not before.take_outs.has((id, pass.version))
  })
}

pub fn take_outs_are_fixed(before: State, after: State) -> Bool {
  after.take_outs.all_old_rows(before.take_outs, _ => false)
}

pub fn take_outs_are_true(
  before: State,
  after: State,
  user_id: Str,
  rank: Int,
  now: Moment,
) -> Bool {
  after.take_outs.all_changes(before.take_outs, ((id, number), _, new_take_out) => {
    take_out = new_take_out else return true
    before.handbook.get(id)?.version == number
      and not after.handbook.has(id)
      and roles.is_senior(rank)
      and take_out.senior_id == user_id
      and take_out.at == now
      and take_out.latest_version == before.versions.count_under(id)
  })
}

// ## Flags

pub fn flags_are_fixed(before: State, after: State) -> Bool {
  after.flags.all_old_rows(before.flags, _ => false)
}

fn is_published(db: State, id: Str, version: Int) -> Bool {
  is_in_use(db, id) and db.handbook.get(id)?.version == version
}

pub fn flags_are_true(before: State, after: State, user_id: Str, now: Moment) -> Bool {
  after.flags.all_changes(before.flags, ((id, version, number), _, new_flag) => {
    flag = new_flag else return true
    flagged = before.versions.get((id, version)) else return false
    is_published(before, id, version)
      and flag.index < flagged.step_count
      and number == before.flags.count_under((id, version)) + 1
      and flag.flagger_id == user_id
      and flag.at == now
  })
}

pub fn decisions_are_fixed(before: State, after: State) -> Bool {
  after.decisions.all_old_rows(before.decisions, _ => false)
}

fn may_judge(db: State, id: Str, user_id: Str, rank: Int) -> Bool {
  roles.is_senior(rank) and db.routines.get(id)?.has_author(user_id) == false
}

pub fn decisions_are_true(
  before: State,
  after: State,
  user_id: Str,
  rank: Int,
  now: Moment,
) -> Bool {
  after.decisions.all_changes(before.decisions, ((id, version, number), _, new_decision) => {
    decision = new_decision else return true
    before.flags.has((id, version, number))
      and is_published(before, id, version)
      and may_judge(before, id, user_id, rank)
      and decision.senior_id == user_id
      and decision.at == now
  })
}

pub fn liftings_are_fixed(before: State, after: State) -> Bool {
  after.liftings.all_old_rows(before.liftings, _ => false)
}

pub fn liftings_are_true(
  before: State,
  after: State,
  user_id: Str,
  rank: Int,
  now: Moment,
) -> Bool {
  after.liftings.all_changes(before.liftings, ((id, version, number), _, new_lifting) => {
    lifting = new_lifting else return true
    before.decisions.get((id, version, number))?.verdict == :upheld
      and not progress.has_later_pass(before, id, version)
      and is_in_use(before, id)
      and may_judge(before, id, user_id, rank)
      and lifting.senior_id == user_id
      and lifting.at == now
  })
}

// Who may still test, and whose write-up has passed, are both worked out from these four tables.
pub fn flags_change_nothing_else(before: State, after: State) -> Bool {
  are_flags_same = after.flags.all_changes(before.flags, (_, _, _) => false)
    and after.decisions.all_changes(before.decisions, (_, _, _) => false)
    and after.liftings.all_changes(before.liftings, (_, _, _) => false)
  is_rest_same = after.versions.all_changes(before.versions, (_, _, _) => false)
    and after.handbook.all_changes(before.handbook, (_, _, _) => false)
    and after.trials.all_changes(before.trials, (_, _, _) => false)
    and after.routines.all_changes(before.routines, (_, _, _) => false)
  are_flags_same or is_rest_same
}
