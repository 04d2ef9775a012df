// What the server saves. Rows are held in memory, and each change is synced to a log on disk before
// the reply is sent.
import server/members
import server/private_rows { Private }
import server/saved_state
import server/store
import ../share/assignment { Details, Title }
import ../share/fate { Verdict }
import ../share/marks { Mark, Status, are_all_clear }
import ../share/wording { Note, Reason, Wording }
import ./invariants
import ./roles { Role }
import ./rules

// A form shows the message that follows each `where`.
pub type UserName = Text
  where not it.is_blank() and it.char_count() <= 100, "Enter a name of up to 100 characters."

pub data Routine {
  details: Details,
  author_id: Text,
  past_authors: List<Text> = [],  // They've seen its steps, so they can't test it.
  assigned_by: Text,
  assigned_at: Moment,
  is_retired: Bool = false,
}

pub fn Routine.has_author(self, person_id: Str) -> Bool {
  @author_id == person_id or @past_authors.has(person_id)
}

// The title is a part of what's tested, so a version keeps the one that it was handed in under.
pub data Version {
  title: Title,
  wording: Private<Wording>,  // Its owner is the version's author.
  step_count: Size,
  change_note: Note = "",
  handed_in_at: Moment,
}

pub fn Version.author_id(self) -> Text { @wording.owner }

pub spec fn Version.says(self, words: Wording) -> Bool {
  @wording == Private(@wording.owner, words)
}

// Which senior confirmed a trial or set it aside.
pub data Closing { senior_id: Text, at: Moment }

pub data Trial {
  version: Int,
  marks: List<Mark>,  // one for each step, in order
  status: Status = :arranged,
  arranged_by: Text,
  arranged_at: Moment,
  senior_note: Note = "",
  closing: Closing? = none,
} where status.is_open == (closing is none)

pub fn Trial.is_pass(self) -> Bool {
  claim result
    == (@status is :confirmed and @marks.size > 0 and every mark in @marks { mark is :clear })

  // The crew never relies on a step that was skipped or that needed help, or on an unwatched trial.
  claim if any mark in @marks { mark is :unmarked | :needed_help(_) } { not result }
  claim if @closing is none or @status is :set_aside { not result }

  @status is :confirmed and are_all_clear(@marks)
}

// The marks that a tester had handed in, and why a senior sent them back.
pub data SendBack { marks: List<Mark>, reason: Reason, senior_id: Text, at: Moment }

// The version that's in the handbook, and whose trial put it there.
pub data Pass { version: Int, tester_id: Text }

// Why a senior took a version out of the handbook. `latest_version` is the routine's at the time.
pub data TakeOut { reason: Reason, senior_id: Text, at: Moment, latest_version: Int }

// A flag's routine, its version, and its number from 1 among that version's flags.
pub type FlagKey = (Text, Int, Int)

// Someone's word that a step in the handbook is wrong. `index` is the step's, from 0.
pub data Flag { index: Size, note: Reason, flagger_id: Text, at: Moment }

// `words` is the reason for a dismissal, or the warning for readers.
pub data Decision { verdict: Verdict, words: Reason, senior_id: Text, at: Moment }

// Why a senior took a warning down.
pub data Lifting { reason: Reason, senior_id: Text, at: Moment }

pub type State {
  // By user id. Show these to others, and not email addresses.
  pub names: store.Table<Text, UserName> = store.Table(),
  pub routines: store.Table<Text, Routine> = store.Table(),         // by id
  pub drafts: store.Table<Text, Private<Wording>> = store.Table(),  // by routine

  // By routine and number, from 1.
  pub versions: store.Table<(Text, Int), Version> = store.Table(),

  // By routine and tester, which leaves no room for anyone's second trial of a routine.
  pub trials: store.Table<(Text, Text), Trial> = store.Table(),

  // By routine, tester and number, from 1. An earlier release kept none.
  pub send_backs: store.Table<(Text, Text, Int), SendBack> = store.Table(),
  pub handbook: store.Table<Text, Pass> = store.Table(),  // by routine

  // By routine and version. An earlier release took versions out without one.
  pub take_outs: store.Table<(Text, Int), TakeOut> = store.Table(),
  pub flags: store.Table<FlagKey, Flag> = store.Table(),
  pub decisions: store.Table<FlagKey, Decision> = store.Table(),
  pub liftings: store.Table<FlagKey, Lifting> = store.Table(),
}

pub State is store.Tables

// For a number that came from another row, such as a trial's or a flag's, and not from a caller.
pub fn State.version_at(self, id: Str, number: Int) -> Version {
  @versions.get((id, number)) else panic("a version is never removed")
}

pub const database = saved_state.Database<State>.new()

// Users sign in with an email address that they've shown is theirs. Their session is in a cookie.
pub const store_options: saved_state.Options = saved_state.Options {
  members: members.Options {
    token_transport: :cookie,
    names: :confirmed_emails,
    // So that an admin who leaves can be removed by another.
    top_role: Role.admin.rank(),
  },
}

pub State is saved_state.Stored {
  keeps_members = true
  keeps_jobs = true
  staff_role = Role.senior.rank()  // The lowest rank for an export that takes `Staff`.

  // This runs after every change, and nothing is saved if a rule is broken. For each rule that's
  // followed by `proved require`, `stet prove` also shows that no mutation can break it.
  fn rules(before: State, after: State, edit tx: saved_state.Tx) {
    // A new table won't compile until it's listed here.
    State {
      names,
      routines: _,
      drafts: _,
      versions: _,
      trials: _,
      send_backs: _,
      handbook: _,
      take_outs: _,
      flags: _,
      decisions: _,
      liftings: _,
    } = after

    only_own_name = names.all_changes(before.names, (member_id, _, _) => member_id == tx.user_id)
    tx.guard_rule(
      "only a senior can set someone else's name",
      only_own_name or roles.is_senior(tx.role),
    )

    tx.guard_rule(
      "a name is corrected by a senior, if it's theirs or they may change its owner's role",
      rules.names_are_corrected_from_above(before, after, tx.members, tx.user_id, tx.role),
    )

    kept_seniors = tx.keeps_rule(
      "only a senior assigns or changes a routine",
      rules.only_seniors_assign(before, after, tx.role),
    )
    proved require kept_seniors

    kept_authors =
      tx.keeps_rule("a routine remembers its authors", rules.authors_are_remembered(before, after))
    proved require kept_authors

    kept_drafts = tx.keeps_rule(
      "only its writer changes a draft",
      rules.only_writers_change_drafts(before, after, tx.user_id),
    )
    proved require kept_drafts

    kept_handing_in = tx.keeps_rule(
      "only a routine's author hands in a version",
      rules.only_authors_hand_in(before, after, tx.user_id),
    )
    proved require kept_handing_in

    kept_versions =
      tx.keeps_rule("a version never changes", rules.versions_are_fixed(before, after))
    proved require kept_versions

    kept_numbers = tx.keeps_rule(
      "a version takes the next number",
      rules.versions_are_numbered_in_order(before, after),
    )
    proved require kept_numbers

    kept_limit = tx.keeps_rule(
      "a routine gets no more than 50 versions",
      rules.versions_are_limited(before, after),
    )
    proved require kept_limit

    kept_steps = tx.keeps_rule("a version has a step", rules.versions_have_steps(before, after))
    proved require kept_steps

    kept_testers =
      tx.keeps_rule("nobody tests their own routine", rules.authors_never_test(before, after))
    proved require kept_testers

    kept_open_testers = tx.keeps_rule(
      "nobody becomes the author during their trial",
      rules.testers_never_become_authors(before, after),
    )
    proved require kept_open_testers

    kept_attached = tx.keeps_rule(
      "a trial that has begun stays, on its own version",
      rules.trials_stay_attached(before, after),
    )
    proved require kept_attached

    kept_passed = tx.keeps_rule(
      "a version that has passed gets no new trial",
      rules.passed_versions_rest(before, after),
    )
    proved require kept_passed

    kept_coverage =
      tx.keeps_rule("a trial has one mark for each step", rules.marks_cover_steps(before, after))
    proved require kept_coverage

    kept_closed =
      tx.keeps_rule("a closed trial never changes", rules.closed_trials_are_fixed(before, after))
    proved require kept_closed

    kept_marks = tx.keeps_rule(
      "only the tester marks steps, during the trial",
      rules.only_testers_mark(before, after, tx.user_id),
    )
    proved require kept_marks

    kept_order = tx.keeps_rule(
      "a trial is moved on by the right person, in order",
      rules.trials_move_in_order(before, after, tx.user_id, tx.role),
    )
    proved require kept_order

    kept_confirmers = tx.keeps_rule(
      "nobody confirms a trial of their own words",
      rules.authors_never_confirm(before, after, tx.user_id),
    )
    proved require kept_confirmers

    kept_marked = tx.keeps_rule(
      "every step is marked before the marks are handed in",
      rules.finished_trials_are_marked(before, after),
    )
    proved require kept_marked

    kept_assigners = tx.keeps_rule(
      "a routine names the senior who assigned it",
      rules.assigners_are_named(before, after, tx.user_id, tx.now),
    )
    proved require kept_assigners

    kept_arrangers = tx.keeps_rule(
      "a trial names the senior who arranged it",
      rules.arrangers_are_named(before, after, tx.user_id, tx.now),
    )
    proved require kept_arrangers

    kept_closers = tx.keeps_rule(
      "a trial names the senior who closed it",
      rules.closers_are_named(before, after, tx.user_id, tx.now),
    )
    proved require kept_closers

    kept_notes = tx.keeps_rule(
      "a senior's note is their reason for sending back or setting aside",
      rules.notes_come_with_decisions(before, after),
    )
    proved require kept_notes

    kept_handed_in = tx.keeps_rule(
      "marks that are sent back are kept",
      rules.sent_back_marks_are_kept(before, after),
    )
    proved require kept_handed_in

    kept_send_backs =
      tx.keeps_rule("a send-back never changes", rules.send_backs_are_fixed(before, after))
    proved require kept_send_backs

    kept_true_send_backs = tx.keeps_rule(
      "a send-back says what happened, and names the senior who did it",
      rules.send_backs_are_true(before, after, tx.user_id, tx.role, tx.now),
    )
    proved require kept_true_send_backs

    kept_supervisors = tx.keeps_rule(
      "no author of a routine arranges or decides its trials",
      rules.authors_never_supervise(before, after, tx.user_id),
    )
    proved require kept_supervisors

    kept_apprentice_authors = tx.keeps_rule(
      "a routine is given to an apprentice",
      rules.authors_are_apprentices(before, after, tx.members),
    )
    proved require kept_apprentice_authors

    kept_apprentice_testers = tx.keeps_rule(
      "a tester is an apprentice",
      rules.testers_are_apprentices(before, after, tx.members),
    )
    proved require kept_apprentice_testers

    kept_handbook = tx.keeps_rule(
      "only a senior changes the handbook",
      rules.only_seniors_change_handbook(before, after, tx.role),
    )
    proved require kept_handbook

    kept_earned = tx.keeps_rule(
      "only a confirmed, all-clear trial passes a version",
      rules.passes_are_earned(before, after),
    )
    proved require kept_earned

    kept_fresh = tx.keeps_rule(
      "a version enters the handbook only as its trial is confirmed",
      rules.passes_are_fresh(before, after),
    )
    proved require kept_fresh

    kept_listed = tx.keeps_rule(
      "a version that passes goes in the handbook",
      rules.passes_are_listed(before, after),
    )
    proved require kept_listed

    kept_removals = tx.keeps_rule(
      "a version leaves the handbook with a reason, unless it's replaced",
      rules.removals_are_explained(before, after),
    )
    proved require kept_removals

    kept_take_outs =
      tx.keeps_rule("a take-out never changes", rules.take_outs_are_fixed(before, after))
    proved require kept_take_outs

    kept_true_take_outs = tx.keeps_rule(
      "a take-out says what happened, and names the senior who did it",
      rules.take_outs_are_true(before, after, tx.user_id, tx.role, tx.now),
    )
    proved require kept_true_take_outs

    kept_flags = tx.keeps_rule("a flag never changes", rules.flags_are_fixed(before, after))
    proved require kept_flags

    kept_true_flags = tx.keeps_rule(
      "a flag is on a step that's in the handbook, and names who raised it",
      rules.flags_are_true(before, after, tx.user_id, tx.now),
    )
    proved require kept_true_flags

    kept_decisions =
      tx.keeps_rule("a decision never changes", rules.decisions_are_fixed(before, after))
    proved require kept_decisions

    kept_true_decisions = tx.keeps_rule(
      "a decision is on a waiting flag, and names the impartial senior who made it",
      rules.decisions_are_true(before, after, tx.user_id, tx.role, tx.now),
    )
    proved require kept_true_decisions

    kept_liftings =
      tx.keeps_rule("a lifting never changes", rules.liftings_are_fixed(before, after))
    proved require kept_liftings

    kept_true_liftings = tx.keeps_rule(
      "a lifting is of a standing warning, and names the impartial senior who did it",
      rules.liftings_are_true(before, after, tx.user_id, tx.role, tx.now),
    )
    proved require kept_true_liftings

    kept_apart = tx.keeps_rule(
      "a flag changes no words, pass or trial",
      rules.flags_change_nothing_else(before, after),
    )
    proved require kept_apart

    // A proof doesn't know that a change begins with no roles given, so this is only checked.
    tx.guard_rule(
      "only an admin makes a senior, and only a senior gives a role",
      rules.roles_are_given_from_above(tx.members, tx.role),
    )

    // These two are only true of a change that starts from valid rows, so they're proved below.
    retired_rest = rules.retired_routines_rest(before, after)
    tx.guard_rule("nobody writes or tests a retired routine", retired_rest)
    never_goes_back = rules.handbook_never_goes_back(before, after)
    tx.guard_rule("the handbook never goes back to an older version", never_goes_back)

    // The tests that break a rule on purpose skip proofs, and package.stet lets nothing else.
    if not tx.skips_proof {
      proved require if invariants.is_valid(before) { invariants.is_valid(after) }
      proved require if invariants.is_valid(before) { retired_rest and never_goes_back }
    }
  }

  // This runs after `rules`, and on all the rows at a start.
  fn invariants(before: State, after: State, edit checks: saved_state.Checks) {
    // This looks inside a private row, which the helpers in invariants.stet aren't allowed to do.
    steps_are_counted = after.versions.all_changes(before.versions, (_, _, new_version) => {
      version = new_version else return true
      words = version.wording.read(private_rows.read_as(version.author_id())) else return false
      words.steps.size == version.step_count
    })

    kept_count = checks.keeps_rule("a version's count of steps is right", steps_are_counted)
    proved require kept_count

    // `rules` proves that each change keeps these. A start, whose `before` is empty, checks them on
    // the rows that another release saved.
    is_running = before.routines.size() > 0
    checks.guard_rule(
      "a draft is its routine's author's",
      is_running or invariants.drafts_fit(after),
    )
    checks.guard_rule(
      "a version has its number, a step and an author",
      is_running or invariants.versions_fit(after),
    )
    checks.guard_rule(
      "a trial covers someone else's version",
      is_running or invariants.trials_fit(after),
    )
    checks.guard_rule(
      "an open trial is of the latest version of someone else's routine, which is in use",
      is_running or invariants.open_trials_fit(after),
    )
    checks.guard_rule(
      "a routine has one open trial",
      is_running or invariants.open_trials_are_alone(after),
    )
    checks.guard_rule(
      "what's in the handbook has passed",
      is_running or invariants.passes_fit(after),
    )
    proved require if invariants.is_valid(before) and checks.have_passed() {
      invariants.is_valid(after)
    }
  }
}
