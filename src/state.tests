// These tests break each rule on purpose. The mutations never do, so nothing else would notice if a
// rule were weakened or removed. Ann is the author, Bo and Cy are apprentices, and Sam is a senior.
import clock { FakeRandom }
import ./crew { stuck }
import ./rows { blank, routine_by, trial, version_by }

// Whoever is picked to write or to test needs an account. With one seed, each keeps their id.
fn accounts() -> members.Members {
  with Random = FakeRandom() {
    var tx = saved_state.fake_tx("", Moment.epoch())
    for name in ["cy", "kit", "gone"] {
      id = members.add_account(edit tx, "{name}@example.com", members.no_password(), database).id
      if name != "kit" { give_role(edit tx, id, :apprentice) }
      if name == "gone" {
        members.disable(edit tx, id, members.allowed_by_app(), database)
      }
    }

    copy tx.members
  }
}

fn give_role(edit tx: saved_state.Tx, id: Str, role: Role) {
  members.set_role(edit tx, id, role.rank(), members.allowed_by_app(), database)
}

fn account_of(name: Str) -> Text {
  accounts().any_by_name("{name}@example.com")?.id else panic("they have no account")
}

// Two versions and a draft by Ann, Bo's trial, and another routine that's in the handbook.
fn usual_rows(bos: Trial = trial(:handed_in)) -> State {
  var db = State {}
  db.routines.insert("r", routine_by("ann", past_authors: ["di"]))
  db.drafts.insert("r", Private("ann", Wording {}))
  for number in 1..=2 { db.versions.insert(("r", number), version_by("ann")) }
  db.trials.insert(("r", "bo"), bos)
  db.handbook.insert("other", Pass { version: 1, tester_id: "cy" })
  db
}

fn broken_rule(user_id: Str, bos: Trial = trial(:handed_in), make_edit: fn(edit State)) -> Text {
  broken_from(usual_rows(bos: bos), user_id, make_edit)
}

// Returns the name of the first rule that the edit breaks, or "".
fn broken_from(before: State, user_id: Str, make_edit: fn(edit State)) -> Text {
  role = if user_id == "sam" or user_id.ends_with(" promoted") {
    Role.senior
  } else {
    Role.apprentice
  }

  var after = copy before, tx = saved_state.fake_tx(user_id.cut(' ').0, Moment.epoch(), role.rank())

  // Giving them their roles counts as a part of this change, which only a senior may do.
  if role is :senior { tx.members = accounts() }
  make_edit(edit after)
  saved_state.run_rules(before, after, edit tx)
  if tx.broken_rule is some(rule) { "{rule.text()}" } else { "" }
}

fn trial_rule(user_id: Str, from: Trial, to: Trial) -> Text {
  broken_rule(user_id, bos: from, db => db.trials.put(("r", "bo"), to))
}

fn pass(edit db: State, marks: List<Mark> = [:clear, :clear], version: Int = 1) {
  db.trials.put(("r", "bo"), trial(:confirmed, marks: marks))
  db.handbook.put("r", Pass { version, tester_id: "bo" })
}

test "only a senior can set someone else's name" {
  expect broken_rule(each("ann", "sam"), db => db.names.put("ann", "Ann")) == ""
  expect broken_rule("bo", db => db.names.put("ann", "Ann")).contains("someone else's name")
}

test "only a senior assigns a routine, and its authors aren't forgotten" {
  expect broken_rule("sam", db => db.routines.put("new", routine_by(account_of("cy")))) == ""
  expect broken_rule("ann", db => db.routines.put("new", routine_by("ann")))
    .contains("only a senior")
  expect broken_rule("sam", db => db.routines.put("r", routine_by(account_of("cy"), past_authors: [
    "di", "ann",
  ]))) == ""
  forgetful = routine_by("cy", past_authors: [each("di", "ann")])
  expect broken_rule("sam", db => db.routines.put("r", forgetful)).contains("remembers")
  expect broken_rule("sam", db => db.routines.remove("r")).contains("remembers")
}

test "only its writer changes a draft" {
  expect broken_rule("ann", db => db.drafts.remove("r")) == ""
  expect broken_rule("sam", db => db.drafts.remove("r")).contains("draft")
  changed = Private(each("ann", "bo"), Wording { needs: "A wrench" })
  expect broken_rule("bo", db => db.drafts.put("r", changed)).contains("draft")
}

test "only the author hands in a version, and it never changes" {
  expect broken_rule("ann", db => db.versions.put(("r", 3), version_by("ann"))) == ""
  forged = version_by(each("ann", "cy"))
  expect broken_rule("cy", db => db.versions.put(("r", 3), forged)).contains("author hands in")
  reworded = version_by("ann", first_step: "Shut it")
  expect broken_rule("ann", db => db.versions.put(("r", 1), reworded)).contains("never changes")
  miscounted = version_by("ann", step_count: 1)
  expect broken_rule("ann", db => db.versions.put(("r", 3), miscounted)).contains("count of steps")
}

test "a version takes the next number, and has a step" {
  expect broken_rule("ann", db => db.versions.put(("r", each(0, 4)), version_by("ann")))
    .contains("next number")
  empty = Version { ..version_by("ann"), wording: Private("ann", Wording {}), step_count: 0 }
  expect broken_rule("ann", db => db.versions.put(("r", 3), empty)).contains("has a step")
}

test "a routine gets no more than 50 versions" {
  number = each(50, 51, 60)
  var before = usual_rows()
  for earlier in 3..number { before.versions.insert(("r", earlier), version_by("ann")) }
  expect broken_from(before, "ann", db => db.versions.put(("r", number), version_by("ann")))
    == if number == 50 { "" } else { "a routine gets no more than 50 versions" }
}

test "nobody tests their own routine" {
  arranged = trial(:arranged, marks: blank)
  expect broken_rule("sam", db => db.trials.put(("r", account_of("cy")), arranged)) == ""
  author = each("ann", "di")
  expect broken_rule("sam", db => db.trials.put(("r", author), arranged)).contains("their own")
  to_tester = routine_by("bo", past_authors: ["di", "ann"])
  expect broken_rule("sam", db => db.routines.put("r", to_tester)).contains("during their trial")
}

test "a trial that has begun can't be erased, reset or moved to another version" {
  (arranged, begun) = (trial(:arranged, marks: blank), trial(:under_way, marks: blank))
  expect broken_rule("sam", bos: arranged, db => db.trials.remove(("r", "bo"))) == ""
  expect broken_rule("sam", bos: begun, db => db.trials.remove(("r", "bo"))).contains("stays")
  expect trial_rule("sam", begun, arranged).contains("stays")
  expect trial_rule("sam", begun, trial(:under_way, marks: blank, version: 2)).contains("stays")
}

test "a version that has passed gets no new trial, though it has left the handbook" {
  (marks, version) = (each(stuck, [:clear, :clear]), each(1, 2))
  broken = broken_rule("sam", bos: trial(:confirmed, marks: marks), db => {
    db.trials.put(("r", account_of("cy")), trial(:arranged, marks: blank, version: version))
  })

  is_barred = marks != stuck and version == 1
  expect broken == if is_barred { "a version that has passed gets no new trial" } else { "" }
}

test "a trial has one mark for each step" {
  short = trial(:arranged, marks: [:unmarked])
  expect broken_rule("sam", db => db.trials.put(("r", "cy"), short)).contains("each step")
  expect trial_rule("bo", trial(:under_way), trial(:under_way, marks: [:clear]))
    .contains("each step")
}

test "only the tester marks steps, during the trial" {
  expect trial_rule("bo", trial(:under_way, marks: stuck), trial(:under_way)) == ""
  other = each("ann", "sam")
  expect trial_rule(other, trial(:under_way, marks: stuck), trial(:under_way))
    .contains("marks steps")
  expect trial_rule("bo", trial(:handed_in, marks: stuck), trial(:handed_in))
    .contains("marks steps")
  expect broken_rule("sam", db => db.trials.put(("r", "cy"), trial(:arranged)))
    .contains("marks steps")
}

test "only another senior confirms a trial, once it's handed in" {
  expect broken_rule("sam", db => pass(edit db)) == ""
  expect broken_rule(each("bo", "cy", "bo promoted"), db => pass(edit db)).contains("right person")
  expect broken_rule("sam", bos: trial(:under_way), db => pass(edit db)).contains("in order")
  expect broken_rule("ann promoted", db => pass(edit db)).contains("own words")
  expect trial_rule("sam", trial(:under_way), trial(:handed_in)).contains("right person")
}

test "no author of a routine, present or past, arranges or decides its trials" {
  arranged = trial(:arranged, marks: blank)
  author = each("ann", "di")
  expect broken_rule("{author} promoted", bos: arranged, db => db.trials.remove(("r", "bo")))
    .contains("no author of a routine")
  expect broken_rule("{author} promoted", db => {
    db.trials.put(("r", account_of("cy")), Trial { ..arranged, arranged_by: author })
  }).contains("no author of a routine")

  closing = Closing { senior_id: "di", at: Moment.epoch() }
  confirmed = Trial { ..trial(:confirmed, marks: stuck), closing }
  expect trial_rule("di promoted", trial(:handed_in, marks: stuck), confirmed)
    .contains("no author of a routine")
}

test "every step is marked before the marks are handed in" {
  expect trial_rule("bo", trial(:under_way, marks: stuck), trial(:handed_in, marks: stuck)) == ""
  skipped: List<Mark> = [:clear, :unmarked]
  expect trial_rule("bo", trial(:under_way, marks: skipped), trial(:handed_in, marks: skipped))
    .contains("every step is marked")
}

const later = Moment.epoch() + 1h

test "a routine names whoever assigned it, and when, for good" {
  honest = routine_by("ann", past_authors: ["di"])
  forged = each(Routine { ..honest, assigned_by: "sue" }, Routine { ..honest, assigned_at: later })
  expect broken_rule("sam", db => db.routines.put(each("r", "new"), forged)).contains("assigned it")
  taken_over = Routine { ..honest, assigned_by: "sue" }
  expect broken_rule("sue promoted", db => db.routines.put("r", taken_over)).contains("assigned it")
}

test "a trial names whoever arranged it, and when, for good" {
  honest = trial(:arranged, marks: blank)
  forged = each(Trial { ..honest, arranged_by: "sue" }, Trial { ..honest, arranged_at: later })
  expect broken_rule("sam", db => db.trials.put(("r", "cy"), forged)).contains("arranged it")
  expect trial_rule(each("bo", "sam", "sue promoted"), honest, forged).contains("arranged it")
}

test "a trial names whoever closed it, and when" {
  (open, status) = (trial(:handed_in, marks: stuck), each(Status.confirmed, Status.set_aside))
  closed = Trial {
    ..trial(status, marks: stuck),
    senior_note: if status is :set_aside { "Why" } else { "" },
  }

  expect trial_rule("sam", open, closed) == ""
  expect trial_rule("sue promoted", open, closed).contains("closed it")
  misdated = Trial { ..closed, closing: Closing { senior_id: "sam", at: later } }
  expect trial_rule("sam", open, misdated).contains("closed it")
}

test "a senior's note is written just when they send a trial back or set it aside" {
  ended = trial(each(Status.under_way, Status.set_aside))
  expect broken_rule("sam", db => {
    db.trials.put(("r", "bo"), Trial { ..ended, senior_note: "Look again." })
    if ended.status is :under_way { db.send_backs.put(("r", "bo", 1), sams_send_back) }
  }) == ""

  expect trial_rule("sam", trial(:handed_in), Trial { ..ended, senior_note: " " })
    .contains("senior's note")
}

test "nobody else can change a senior's note" {
  sent_back = Trial { ..trial(:under_way), senior_note: "Look again." }
  expect trial_rule(each("ann", "bo", "sam"), sent_back, trial(:under_way))
    .contains("senior's note")
  expect trial_rule("bo", sent_back, trial(:handed_in)).contains("senior's note")
}

const sams_send_back = SendBack {
  marks: [:clear, :clear],
  reason: "Look again.",
  senior_id: "sam",
  at: Moment.epoch(),
}

fn send_back(edit db: State, row: SendBack = sams_send_back, number: Int = 1) {
  db.trials.put(("r", "bo"), Trial { ..trial(:under_way), senior_note: "Look again." })
  db.send_backs.put(("r", "bo", number), row)
}

test "marks that are sent back are kept, under the next number" {
  expect broken_rule("sam", db => send_back(edit db)) == ""
  expect trial_rule("sam", trial(:handed_in), Trial { ..trial(:under_way), senior_note: "Why" })
    .contains("are kept")
  expect broken_rule("sam", db => send_back(edit db, number: each(0, 2))).contains("are kept")
}

test "a send-back has the marks and the reason, and names whoever did it, and when" {
  forged = each(
    SendBack { ..sams_send_back, marks: stuck },
    SendBack { ..sams_send_back, reason: "Another" },
    SendBack { ..sams_send_back, senior_id: "sue" },
    SendBack { ..sams_send_back, at: later },
  )
  expect broken_rule("sam", db => send_back(edit db, row: forged)).contains("what happened")
  expect broken_rule("sam", db => db.send_backs.put(("r", each("bo", "cy"), 1), sams_send_back))
    .contains("what happened")
}

test "a send-back never changes" {
  var before = usual_rows()
  send_back(edit before)
  reworded = SendBack { ..sams_send_back, marks: stuck }
  expect broken_from(before, "sam", db => send_back(edit db, row: reworded))
    .contains("never changes")
  expect broken_from(before, "sam", db => db.send_backs.remove(("r", "bo", 1)))
    .contains("never changes")
}

test "a closed trial never changes" {
  closed = trial(each(Status.confirmed, Status.set_aside), marks: stuck)
  expect trial_rule("sam", closed, trial(:under_way, marks: stuck)).contains("closed trial")
}

test "a version is in the handbook just when a confirmed trial marks every step clear" {
  marks = each(stuck, blank)
  expect broken_rule("sam", bos: trial(:handed_in, marks: marks), db => pass(edit db, marks: marks))
    .contains("all-clear")
  expect broken_rule("sam", db => pass(edit db, version: 2)).contains("all-clear")
  unconfirmed = Pass { version: 1, tester_id: "bo" }
  expect broken_rule("sam", db => db.handbook.put("r", unconfirmed)).contains("all-clear")
  expect trial_rule("sam", trial(:handed_in), trial(:confirmed)).contains("goes in the handbook")
}

const sams_take_out = TakeOut {
  reason: "A new pump",
  senior_id: "sam",
  at: Moment.epoch(),
  latest_version: 0,
}

fn take_out(edit db: State, row: TakeOut = sams_take_out) {
  db.handbook.remove("other")
  db.take_outs.put(("other", 1), row)
}

test "only a senior takes a procedure out of the handbook, and says why" {
  expect broken_rule("sam", db => take_out(edit db)) == ""
  expect broken_rule("ann", db => take_out(edit db)).contains("senior changes the handbook")
  expect broken_rule("sam", db => db.handbook.remove("other")).contains("with a reason")
}

test "a take-out is of the version that left, and names whoever did it, and when" {
  forged = each(
    TakeOut { ..sams_take_out, senior_id: "sue" },
    TakeOut { ..sams_take_out, at: later },
    TakeOut { ..sams_take_out, latest_version: 7 },
  )
  expect broken_rule("sam", db => take_out(edit db, row: forged)).contains("what happened")
  expect broken_rule("sam", db => db.take_outs.put(("other", 1), sams_take_out))
    .contains("what happened")
  expect broken_rule("sam", db => {
    take_out(edit db)
    db.take_outs.put(("other", 2), sams_take_out)
  }).contains("what happened")
}

test "a take-out never changes" {
  var before = usual_rows()
  take_out(edit before)
  reworded = TakeOut { ..sams_take_out, reason: "No reason" }
  expect broken_from(before, "sam", db => take_out(edit db, row: reworded))
    .contains("never changes")
  expect broken_from(before, "sam", db => db.take_outs.remove(("other", 1)))
    .contains("never changes")
}

test "a trial that was confirmed earlier can't put its version back in the handbook" {
  old_pass = Pass { version: 1, tester_id: "bo" }
  expect broken_rule("sam", bos: trial(:confirmed), db => db.handbook.put("r", old_pass))
    .contains("only as its trial is confirmed")
}

test "a trial with no marks passes nothing" {
  expect broken_rule("sam", bos: trial(:handed_in, marks: []), db => pass(edit db, marks: []))
    .contains("all-clear")
}

test "only an apprentice who hasn't left is given a routine or a trial" {
  other = each(account_of("kit"), account_of("gone"), "nobody")
  expect broken_rule("sam", db => db.routines.put("new", routine_by(other)))
    .contains("given to an apprentice")
  expect broken_rule("sam", db => db.trials.put(("r", other), trial(:arranged, marks: blank)))
    .contains("tester is an apprentice")
}

test "a tester begins only while they're an apprentice" {
  (role, id) = (each(Role.crew, Role.apprentice, Role.senior, Role.admin), account_of("cy"))
  var before = State {}, tx = saved_state.fake_tx(id, Moment.epoch(), role.rank())
  before.trials.insert(("r", id), trial(:arranged, marks: blank))
  var after = copy before
  after.trials.put(("r", id), trial(:under_way, marks: blank))
  tx.members = accounts()
  give_role(edit tx, id, role)
  expect rules.testers_are_apprentices(before, after, tx.members) == (role is :apprentice)
}

fn may_give(giver: Role, given: Role) -> Bool {
  var tx = saved_state.fake_tx("giver", Moment.epoch(), giver.rank())
  id = members.add_account(edit tx, "di@example.com", members.no_password(), database).id
  give_role(edit tx, id, given)
  saved_state.run_rules(State {}, State {}, edit tx)
  tx.broken_rule is none
}

test may_give {
  :admin, :admin           => true
  :admin, :senior          => true
  :senior, :admin          => false
  :senior, :senior         => false
  :senior, :apprentice     => true
  :senior, :crew           => true
  :apprentice, :apprentice => false
  :crew, :crew             => false
}

fn may_correct(corrector: Role, owner: Role, is_own: Bool) -> Bool {
  var setting_up = saved_state.fake_tx("", Moment.epoch()), before = State {}
  id = members.add_account(edit setting_up, "di@example.com", members.no_password(), database).id
  give_role(edit setting_up, id, owner)
  before.names.put(id, "Dii")
  var after = copy before
  after.names.put(id, "Di")
  user_id: Text = if is_own { copy id } else { "other" }
  rules.names_are_corrected_from_above(before, after, setting_up.members, user_id, corrector.rank())
}

test may_correct {
  :admin, :admin, false          => true
  :senior, :admin, false         => false
  :senior, :senior, false        => false
  :senior, :senior, true         => true
  :senior, :apprentice, false    => true
  :apprentice, :apprentice, true => false
  :apprentice, :crew, false      => false
}

test "an apprentice can't change the name that they have" {
  var before = usual_rows()
  before.names.put("ann", "Anne")
  expect broken_from(before, "ann", db => db.names.put("ann", "Ann")).contains("is corrected by")
}

test "an older version doesn't replace a newer one in the handbook" {
  var before = usual_rows()
  before.handbook.put("r", Pass { version: 2, tester_id: "cy" })
  expect broken_from(before, "sam", db => pass(edit db)).contains("never goes back")
}

test "nobody writes or tests a retired routine" {
  var before = usual_rows(bos: trial(:under_way, marks: stuck))
  before.routines.put("r", Routine { ..routine_by("ann"), is_retired: true })
  (draft, arranged) =
    (Private("ann", Wording { needs: "A wrench" }), trial(:arranged, marks: blank))
  refusals = [
    broken_from(before, "ann", db => db.drafts.put("r", draft)),
    broken_from(before, "ann", db => db.versions.put(("r", 3), version_by("ann"))),
    broken_from(before, "sam", db => db.trials.put(("r", account_of("cy")), arranged)),
    broken_from(before, "bo", db => db.trials.put(("r", "bo"), trial(:under_way))),
  ]
  expect refusals.all(it => it.contains("retired routine"))
  expect broken_from(before, "ann", db => db.drafts.remove("r")) == ""
}

// ## Flags

const kits_flag = Flag { index: 1, note: "It's blue", flagger_id: "kit", at: Moment.epoch() }

// Version 1 is in the handbook, and Kit has flagged it.
fn flagged_rows() -> State {
  var db = usual_rows()
  pass(edit db)
  db.flags.put(("r", 1, 1), kits_flag)
  db
}

fn retired(take db: State) -> State {
  db.routines.put("r", Routine { ..routine_by("ann"), is_retired: true })
  db
}

test "a flag is on a step that's in the handbook, and names whoever raised it, and when" {
  expect broken_from(flagged_rows(), "kit", db => db.flags.put(("r", 1, 2), kits_flag)) == ""
  (before, key, flag) = each(
    (flagged_rows(), ("r", 1, 2), Flag { ..kits_flag, flagger_id: "bo" }),
    (flagged_rows(), ("r", 1, 2), Flag { ..kits_flag, at: later }),
    (flagged_rows(), ("r", 1, 2), Flag { ..kits_flag, index: 2 }),
    (flagged_rows(), ("r", 1, 3), kits_flag),
    (flagged_rows(), ("r", 2, 1), kits_flag),
    (retired(flagged_rows()), ("r", 1, 2), kits_flag),
  )
  expect broken_from(before, "kit", db => db.flags.put(key, flag)).contains("who raised it")
}

test "a flag never changes" {
  moved = Flag { ..kits_flag, index: 0 }
  expect broken_from(flagged_rows(), "kit", db => db.flags.put(("r", 1, 1), moved))
    .contains("never changes")
  expect broken_from(flagged_rows(), "sam", db => db.flags.remove(("r", 1, 1)))
    .contains("never changes")
}

test "a flag comes with no change to the handbook, a version, a trial or a routine" {
  part = each(0..4)
  user_id = if part == 1 { "ann" } else { "sam" }
  broken = broken_from(flagged_rows(), user_id, db => {
    db.flags.put(("r", 1, 2), Flag { ..kits_flag, flagger_id: user_id })
    match part {
      0 => take_out(edit db)
      1 => db.versions.put(("r", 3), version_by("ann"))
      2 => db.trials.put(("r", account_of("cy")), trial(:arranged, marks: blank, version: 2))
      else => db.routines.put("new", routine_by(account_of("cy")))
    }
  })

  expect broken == "a flag changes no words, pass or trial"
}

const sams_decision = Decision {
  verdict: :upheld,
  words: "It's blue",
  senior_id: "sam",
  at: Moment.epoch(),
}

fn taken_out(take db: State) -> State {
  db.handbook.remove("r")
  db
}

test "a decision is on a waiting flag, and names the senior who made it, who isn't an author" {
  expect broken_from(flagged_rows(), "sam", db => db.decisions.put(("r", 1, 1), sams_decision))
    == ""
  (before, user_id, number, decision) = each(
    (flagged_rows(), "sue promoted", 1, sams_decision),
    (flagged_rows(), "sam", 1, Decision { ..sams_decision, at: later }),
    (flagged_rows(), "bo", 1, Decision { ..sams_decision, senior_id: "bo" }),
    (flagged_rows(), "ann promoted", 1, Decision { ..sams_decision, senior_id: "ann" }),
    (flagged_rows(), "di promoted", 1, Decision { ..sams_decision, senior_id: "di" }),
    (flagged_rows(), "sam", 2, sams_decision),
    (retired(flagged_rows()), "sam", 1, sams_decision),
    (taken_out(flagged_rows()), "sam", 1, sams_decision),
  )
  expect broken_from(before, user_id, db => db.decisions.put(("r", 1, number), decision))
    .contains("on a waiting flag")
}

fn decided_rows(verdict: Verdict = :upheld) -> State {
  var db = flagged_rows()
  db.decisions.put(("r", 1, 1), Decision { ..sams_decision, verdict })
  db
}

test "a decision never changes, and changes nothing else" {
  expect broken_from(
    decided_rows(verdict: :dismissed),
    "sam",
    db => db.decisions.put(("r", 1, 1), sams_decision),
  ).contains("never changes")
  expect broken_from(decided_rows(), "sam", db => db.decisions.remove(("r", 1, 1)))
    .contains("never changes")
  expect broken_from(flagged_rows(), "sam", db => {
    db.decisions.put(("r", 1, 1), sams_decision)
    take_out(edit db)
  }).contains("changes no words")
}

const sams_lifting = Lifting { reason: "It's back", senior_id: "sam", at: Moment.epoch() }

fn replaced(take db: State) -> State {
  db.trials.put(("r", "cy"), trial(:confirmed, version: 2))
  db
}

test "a lifting is of a standing warning, and names the senior who did it, who isn't an author" {
  for before in [decided_rows(), taken_out(decided_rows())] {
    expect broken_from(before, "sam", db => db.liftings.put(("r", 1, 1), sams_lifting)) == ""
  }

  (before, user_id, lifting) = each(
    (decided_rows(), "sue promoted", sams_lifting),
    (decided_rows(), "sam", Lifting { ..sams_lifting, at: later }),
    (decided_rows(), "bo", Lifting { ..sams_lifting, senior_id: "bo" }),
    (decided_rows(), "di promoted", Lifting { ..sams_lifting, senior_id: "di" }),
    (flagged_rows(), "sam", sams_lifting),
    (decided_rows(verdict: :dismissed), "sam", sams_lifting),
    (retired(decided_rows()), "sam", sams_lifting),
    (replaced(decided_rows()), "sam", sams_lifting),
  )
  expect broken_from(before, user_id, db => db.liftings.put(("r", 1, 1), lifting))
    .contains("of a standing warning")
}

test "a lifting never changes, and changes nothing else" {
  var before = decided_rows()
  before.liftings.put(("r", 1, 1), Lifting { ..sams_lifting, reason: "Another" })
  expect broken_from(before, "sam", db => db.liftings.put(("r", 1, 1), sams_lifting))
    .contains("never changes")
  expect broken_from(before, "sam", db => db.liftings.remove(("r", 1, 1))).contains("never changes")
  expect broken_from(decided_rows(), "sam", db => {
    db.liftings.put(("r", 1, 1), sams_lifting)
    take_out(edit db)
  }).contains("changes no words")
}
