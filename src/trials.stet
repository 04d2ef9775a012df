// A trial's sheet, and what the tester does with it. supervising.stet has the senior's side.
import calls { Seen }
import server/backend { Tx, User }
import ../share/marks { Mark, Status, are_all_clear }
import ../share/wording { Wording }
import ./access
import ./account { name_of }
import ./apprentices
import ./flag_reports { Concern }
import ./flags
import ./progress
import ./roles
import ./send_backs { SentBack }
import ./state { State, Trial }
import ./take_outs { Reminder }
import ./warnings { Warning }

// All that a decision about a trial rests on. The page passes it back, so that nobody hands in or
// confirms marks that they haven't seen.
pub data Scorecard {
  routine_id: Text,
  tester_id: Text,
  version: Int,
  status: Status,
  marks: List<Mark>,
  times_sent_back: Int,
}

pub fn Scorecard.new(db: State, routine_id: Str, tester_id: Str, trial: Trial) -> Scorecard {
  Scorecard {
    routine_id,
    tester_id,
    version: trial.version,
    status: trial.status,
    marks: trial.marks,
    times_sent_back: db.send_backs.count_under((routine_id, tester_id)),
  }
}

pub spec fn Scorecard.is_current(self, db: State) -> Bool {
  db.trials.row((@routine_id, @tester_id)) is some(trial)
    and trial.version == @version
    and trial.status == @status
    and trial.marks == @marks
    and db.send_backs.count_in(:under((@routine_id, @tester_id))) == @times_sent_back
}

// `senior` and `at` say who closed the trial and when, or who arranged it while it's open.
pub data Report { card: Scorecard, tester: Text, senior: Text, at: Moment, senior_note: Text }

pub fn Report.new(db: State, routine_id: Str, tester_id: Str, trial: Trial) -> Report {
  Report {
    card: Scorecard(db, routine_id, tester_id, trial),
    tester: name_of(db, tester_id),
    senior: name_of(db, trial.closing?.senior_id else trial.arranged_by),
    at: trial.closing?.at else trial.arranged_at,
    senior_note: trial.senior_note,
  }
}

pub fn open_report(db: State, id: Str) -> Report? {
  (tester_id, trial) = try progress.open_trial(db, id)
  Report(db, id, tester_id, trial)
}

// The warnings that a pass would end and the flags that it would lapse, with the routine's tally,
// and the take-out that it would follow.
pub data AtStake { concerns: List<Concern> = [], tally: Int = 0, take_out: Reminder? = none }

fn at_stake(db: State, user: User, id: Str) -> AtStake {
  keys = flags.standing(db, id) + flags.waiting(db, id)
  AtStake {
    concerns: flag_reports.concerns(db, user, keys),
    tally: flags.tally(db, id),
    take_out: take_outs.reminder(db, id),
  }
}

// `wording` is none for a tester who hasn't begun.
pub data Sheet {
  title: Text,
  author: Text,
  wording: Wording?,
  warnings: List<Warning>,
  report: Report,
  send_backs: List<SentBack>,  // oldest first
  turned_clear: List<Int>,
  at_stake: AtStake,  // It's empty, except for a senior who could now pass this version.
  is_tester: Bool,
  may_supervise: Bool,
  may_see_record: Bool,
}

export query sheet(user: User, db: State, id: Text, tester_id: Text) -> Sheet {
  // A trial is only ever shown with its own marks, beside the words that it was arranged for.
  claim if succeeds {
    db.trials.row((id, tester_id)) is some(trial)
      and result.report.card.marks == trial.marks
      and (result.wording is not some(words)
        or (db.versions.row((id, trial.version)) is some(version) and version.says(words)))
  }

  // Whoever sees the steps sees their warnings, and nobody else sees any.
  claim if succeeds {
    match result.wording {
      some(words) => warnings.are_right_for_sheet(db, id, words.steps, result.warnings)
      none => result.warnings.is_empty()
    }
  }

  // A senior who could pass this version is told if the last one that passed was taken out.
  claim if succeeds
      and result.may_supervise
      and result.report.card.status is :handed_in
      and are_all_clear(result.report.card.marks) {
    take_outs.is_the_reminder(db, id, result.at_stake.take_out)
  }

  claim succeeds
    == (db.trials.row((id, tester_id)) is not none
      and (user.id == tester_id
        or (db.routines.row(id) is some(routine)
          and (roles.is_senior(user.role) or routine.author_id == user.id))))

  trial = access.trial(db, user, id, tester_id)
  version = db.version_at(id, trial.version)
  wording = access.wording(db, user, id, trial.version)
  earlier = send_backs.of_trial(db, id, tester_id)
  may_supervise = access.may_supervise(db, user, id, tester_id, trial)
  may_pass = may_supervise and trial.status is :handed_in and are_all_clear(trial.marks)
  Sheet {
    title: version.title,
    author: name_of(db, version.author_id()),
    warnings: if wording is some(words) { warnings.for_sheet(db, id, words.steps) } else { [] },
    wording,
    report: Report(db, id, tester_id, trial),
    turned_clear: send_backs.turned_clear(earlier, trial.marks),
    send_backs: earlier,
    at_stake: if may_pass { at_stake(db, user, id) } else { AtStake {} },
    is_tester: user.id == tester_id,
    may_supervise,
    may_see_record: access.may_see_record(db, user, id),
  }
}

// From here on the tester has seen the steps, so this is their one trial of the routine.
export mutation begin(user: User, edit db: State, edit tx: Tx, id: Text) {
  spec was = (old db).trials.row((id, user.id))
  claim succeeds == (was is not none and apprentices.is_active((old tx).members.get(user.id)))
  claim if succeeds and was?.status == :arranged {
    db.trials.row((id, user.id))?.status == :under_way
  }

  trial = access.trial_to_begin(db, tx, user, id)
  if trial.status is :arranged {
    db.trials.put((id, user.id), Trial { ..trial, status: :under_way })
  }
}

export mutation mark(user: User, edit db: State, id: Text, index: Int, mark: Mark) {
  spec was = (old db).trials.row((id, user.id))
  claim succeeds
    == (was is some(open) and open.status is :under_way and 0 <= index < open.marks.size)

  // A step is never saved as clear unless that's what its tester said.
  claim if succeeds and was is some(open) {
    db.trials.row((id, user.id)) is some(saved)
      and saved.marks.size == open.marks.size
      and every step in 0..open.marks.size {
        saved.marks[step] == if step == index { mark } else { open.marks[step] }
      }
  }

  var trial = access.trial(db, user, id, user.id)
  check_status(trial, :under_way)
  if not (0 <= index < trial.marks.size) { fail calls.invalid("This version has no such step.") }
  trial.marks[index] = mark
  db.trials.put((id, user.id), trial)
}

export mutation hand_in(user: User, edit db: State, seen: Seen<Scorecard>) {
  spec card = seen.value
  claim succeeds
    == (card.tester_id == user.id
      and card.is_current(old db)
      and card.status is :under_way
      and not card.marks.has(:unmarked))
  claim if succeeds { Scorecard { ..card, status: :handed_in }.is_current(db) }

  id = seen.value.routine_id
  trial = access.trial(db, user, id, user.id)
  check_status(trial, :under_way)
  seen.check_unchanged(Scorecard(db, id, user.id, trial))
  if trial.marks.find(:unmarked) is some(index) {
    fail calls.invalid("Mark step {index + 1} first.")
  }

  db.trials.put((id, user.id), Trial { ..trial, status: :handed_in })
}

pub fn check_status(trial: Trial, wanted: Status) {
  if trial.status != wanted { fail calls.invalid(describe(trial.status)) }
}

table describe(status: Status) -> Str {
  :arranged  => "This trial hasn't begun yet."
  :under_way => "This trial is under way."
  :handed_in => "This trial has already been handed in."
  :confirmed => "This trial has already been confirmed."
  :set_aside => "This trial has been set aside."
}
