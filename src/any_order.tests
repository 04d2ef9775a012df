// Eight people make moves in any order, and the server has to agree with model.tests on which are
// accepted, and on what each person sees afterward.
import calls { CallError, Edit, ExportCall, Seen }
import random { Rng }
import server/scenarios { kill, start }
import ../share/fate { Fate, Verdict }
import ../share/marks { Mark }
import ../share/wording { Step, Wording }
import ./agenda
import ./apprentices
import ./binder
import ./crew { Actor, Crew, hire, signed_in, with_crew, words }
import ./deciding
import ./flagging
import ./flag_reports { FlagReport }
import ./handbook
import ./history
import ./managing
import ./model { Act, Attempt, Decision, Model, Move, Raised, Who, reason }
import ./people
import ./roles { Role }
import ./supervising
import ./trials { AtStake, Scorecard }
import ./writing { Proposal }

test "the server agrees with a plain model, whoever does what" (seed: u64) with scenarios {
  set_time_limit(5m)
  with_crew(crew => {
    var actors = [
      crew.ann,
      crew.bo,
      crew.cy,
      hire("Di"),
      hire("Ed"),
      hire("Flo"),
      hire("Gus"),
      crew.sam,
    ]
    var model = Model {}
    for index, move in plan(seed) {
      is_accepted =
        was_accepted(model.has_left(move.by), () => make_move(crew, actors, model, move))
      expect (index, move, is_accepted) == (index, move, model.allows(move))
      model.apply(move)
      if move.act == :set_disabled(false) { actors[Int(move.by)].client = signed_in(move.by.shown) }

      check_view(crew.id, actors, model, Who.all[index % Who.all.size])
      expect crew.sam.send(Server.agenda.tasks()).first()?.duty == model.duty_of(:sam)
    }

    for who in Who.all { check_view(crew.id, actors, model, who) }
  })
}

// Without this, the test above could pass and never get far.
test "a few plans have every kind of move accepted and refused, and the rare turns" {
  var seen = Set<Text>()
  for seed in 0..8 {
    var model = Model {}, was_taken_out = false
    for move in plan(u64(seed)) {
      (is_allowed, earlier) = (model.allows(move), copy model)
      model.apply(move)
      seen.add("{kind_of(move.act)} {is_allowed}")
      if move.act is :take_out(_) and is_allowed { was_taken_out = true }
      if model.pass is not none and model.pass != earlier.pass {
        if earlier.pass is not none {
          seen.add("replaced")
        } else if was_taken_out {
          seen.add("put back")
        }
      }

      if move.act is :arrange(_, _)
          and Model { ..earlier, taken_out: [] }.allows(move) != is_allowed {
        seen.add("barred")
      }

      if model.is_stalled() { seen.add("stalled {model.stage().name}") }
      if model.to_pull.any(((_, exit)) => exit is :retired) { seen.add("pulled as retired") }
      for flag in model.flags { seen.add(flag.fate.name) }
      if model.pass is none and not model.flags_that_are(:standing).is_empty() {
        seen.add("warned while out")
      }

      if model.open_trial() is some(trial) {
        followed = model.warnings_on(trial.version)
        if not followed.is_empty() { seen.add("warning followed") }
        if followed != model.flags_that_are(:standing) { seen.add("warning left behind") }
      }

      if earlier.is_retired and model.published() is not none { seen.add("brought back") }
      if move.act is :take_role(_) and model.open_trial()?.tester == move.by {
        seen.add("tester moved")
      }
    }
  }

  for kind in "save hand_in arrange begin mark finish reassign set_retired take_out flag judge lift".words()
        .list()
      + Decision.all.map(it => it.name) {
    expect (kind, seen.has("{kind} true"), seen.has("{kind} false")) == (kind, true, true)
  }

  for turn in [
    "replaced",
    "put back",
    "barred",
    "brought back",
    "tester moved",
    "stalled writing",
    "stalled revising",
    "warned while out",
    "pulled as retired",
    "warning followed",
    "warning left behind",
  ] {
    expect (turn, seen.has(turn)) == (turn, true)
  }

  expect Fate.all.filter(fate => not seen.has(fate.name)) == []
}

table kind_of(act: Act) -> Str {
  :save(_)             => "save"
  :hand_in             => "hand_in"
  :arrange(_, _)       => "arrange"
  :begin               => "begin"
  :mark(_, _)          => "mark"
  :finish              => "finish"
  :decide(_, decision) => decision.name
  :reassign(_)         => "reassign"
  :set_retired(_)      => "set_retired"
  :take_out(_)         => "take_out"
  :flag(_, _)          => "flag"
  :judge(_, _, _)      => "judge"
  :lift(_, _)          => "lift"
  else                 => "other"
}

// ## Choosing moves

// Moves at random seldom get as far as a pass, so half are the routine's usual next one.
fn plan(seed: u64) -> List<Move> {
  var rng = random.new(seed), model = Model {}, moves = List<Move>()

  // Flags come between the other moves, and draw numbers of their own, so as to displace none.
  var flag_rng = random.new(~seed)
  for _ in 0..120 {
    if (model.pass is not none or not model.flags.is_empty()) and flag_rng.below(2) == 0 {
      extra = flag_move(edit flag_rng, model)
      model.apply(extra)
      moves.push(extra)
    }

    var move = if rng.below(2) == 0 {
      usual_move(edit rng, model)
    } else {
      odd_move(edit rng, model)
    }

    if rng.below(6) == 0 and move.act is not :take_role(_) | :set_disabled(_) {
      move.by = pick(edit rng, Who.all)
    }

    model.apply(move)
    moves.push(move)
  }

  moves
}

fn pick<T: Copy + Owned>(edit rng: Rng, choices: [T]) -> T { choices[rng.below(choices.size)] }

fn usual_move(edit rng: Rng, model: Model) -> Move {
  if model.is_retired { return Move { by: :sam, act: :set_retired(false) } }
  if model.disabled.first() is some(who) and rng.below(2) == 0 {
    return Move { by: who, act: :set_disabled(false) }
  }

  if model.open_trial() is some(trial) {
    mark: Mark = if rng.below(6) == 0 { :needed_help("Which one?") } else { :clear }
    return match (trial.status, trial.marks.find(:unmarked)) {
      (:arranged, _) if rng.below(6) == 0 => Move {
        by: :sam,
        act: :decide(trial.tester, :call_off),
      }
      (:arranged, _) => Move { by: trial.tester, act: :begin }
      (:under_way, some(index)) => Move { by: trial.tester, act: :mark(index, mark) }
      (:under_way, none) => Move { by: trial.tester, act: :finish }
      _ if rng.below(3) == 0 => Move {
        by: :sam,
        act: :decide(trial.tester, pick(edit rng, Decision.all)),
      }
      else => Move { by: :sam, act: :decide(trial.tester, :confirm) }
    }
  }

  tester = model.fresh_testers().first() else return odd_move(edit rng, model)
  arrange = Move { by: :sam, act: :arrange(tester, model.versions.size) }
  if Model { ..model, taken_out: [] }.allows(arrange) and rng.below(4) > 0 { return arrange }

  hand_in = Move { by: model.author, act: :hand_in }
  if model.allows(hand_in) {
    hand_in
  } else {
    Move { by: model.author, act: :save("Turn valve {rng.below(9)}") }
  }
}

fn odd_move(edit rng: Rng, model: Model) -> Move {
  anyone = pick(edit rng, Who.all.filter(who => who is not :sam))  // Sam stays a senior.
  tester = if rng.below(4) == 0 { anyone } else { model.open_trial()?.tester else anyone }
  senior = pick(edit rng, Who.all.filter(who => model.is_senior(who)))
  number = model.versions.size - pick(edit rng, [0, 0, 0, 1])
  role =
    pick(edit rng, [Role.crew, :senior, :admin, :apprentice, :apprentice, :apprentice, :apprentice])
  mark = pick(edit rng, [Mark.unmarked, :clear, :needed_help("")])
  (by, act): (Who, Act) = match rng.below(15) {
    0 => (model.author, :save("Turn valve {rng.below(2)}"))
    1 => (model.author, :hand_in)
    2 => (senior, :arrange(anyone, number))
    3 => (tester, :begin)
    4 => (tester, :mark(rng.below(4) - 1, mark))
    5 => (tester, :finish)
    6 | 7 | 8 => (senior, :decide(tester, pick(edit rng, Decision.all)))
    9 => (senior, if rng.below(2) == 0 { :reassign(anyone) } else { :restart })
    10 => (senior, :set_retired(rng.below(4) > 0))
    11 => (senior, :take_out(pick(edit rng, [number, model.pass?.version else 1])))
    12 => (pick(edit rng, [anyone, tester, model.author, model.author]), :set_disabled(true))
    else => (pick(edit rng, [anyone, anyone, tester, model.author]), :take_role(role))
  }

  Move { by, act }
}

fn flag_move(edit rng: Rng, model: Model) -> Move {
  anyone = pick(edit rng, Who.all)
  if model.flags.is_empty() or rng.below(5) < 2 {
    version =
      pick(edit rng, [model.pass?.version else 1, model.pass?.version else 1, model.versions.size])
    return Move {
      by: pick(edit rng, [anyone, :gus]),
      act: :flag(version, pick(edit rng, [0, 0, 1, 1, 2])),
    }
  }

  flag = pick(edit rng, model.flags[max(0, model.flags.size - 3)..])
  by = pick(edit rng, [anyone, :sam, pick(edit rng, Who.all.filter(who => model.is_senior(who)))])
  if rng.below(3) == 0 { return Move { by, act: :lift(flag.version, flag.number) } }
  Move {
    by,
    act: :judge(flag.version, flag.number, pick(edit rng, [Verdict.dismissed, :upheld, :upheld])),
  }
}

// ## Making them

// Any other kind of failure, such as a broken rule's, fails the test.
fn was_accepted(has_left: Bool, send: fn() fails CallError) -> Bool {
  send() catch refusal {
    expect if has_left {
      refusal.kind is :signed_out
    } else {
      refusal.kind is :invalid | :not_found | :forbidden
    }

    return false
  }

  true
}

fn wording_with(first_step: Str) -> Wording { words([first_step, "Finish"]) }

fn desk_of(model: Model) -> Wording {
  if model.on_desk() is some(text) {
    wording_with(text)
  } else {
    Wording { steps: [Step { id: 0 }] }
  }
}

fn card_of(id: Str, actors: [Actor], trial: Attempt) -> Scorecard {
  Scorecard {
    routine_id: id,
    tester_id: actors[Int(trial.tester)].id,
    version: trial.version,
    status: trial.status,
    marks: trial.marks,
    times_sent_back: trial.sent_back.size,
  }
}

// What a call says it has seen comes from the model, so even someone who can't see it makes the
// call.
fn make_move(crew: Crew, actors: [Actor], model: Model, move: Move) fails CallError {
  (id, actor) = (crew.id, actors[Int(move.by)])
  match move.act {
    :save(text) =>
      _ = actor.send(Server.writing.save(id, Edit.of(desk_of(model), wording_with(text))))
    :hand_in => {
      wording = if model.on_desk() is none { Wording {} } else { desk_of(model) }
      proposal = Proposal { id, number: model.versions.size + 1, title: "Bleed the loop", wording }
      actor.send(Server.writing.hand_in(Seen.of(proposal), ""))
    }
    :arrange(tester, number) =>
      actor.send(Server.supervising.arrange(id, Seen.of(number), actors[Int(tester)].id))
    :begin => actor.send(Server.trials.begin(id))
    :mark(index, mark) => actor.send(Server.trials.mark(id, index, mark))
    :finish => actor.send(Server.trials.hand_in(seen_card(id, actors, model, move.by)))
    :decide(tester, decision) =>
      actor.send(decide(seen_card(id, actors, model, tester), model, decision))
    :reassign(author) =>
      actor.send(Server.managing.reassign(Seen.of(crew.summary()), actors[Int(author)].id))
    :set_retired(is_retired) =>
      actor.send(Server.managing.set_retired(Seen.of(crew.summary()), is_retired))
    :take_out(number) => actor.send(Server.managing.take_out_of_handbook(id, number, reason))
    :flag(version, index) => actor.send(Server.flagging.raise(id, version, index, reason))
    :judge(version, number, verdict) =>
      actor.send(Server.deciding.decide(id, version, number, verdict, reason))
    :lift(version, number) => actor.send(Server.deciding.lift(id, version, number, reason))
    :take_role(role) => signed_in("admin").send(Server.people.set_role(actor.id, role))
    :set_disabled(is_disabled) =>
      signed_in("admin").send(Server.people.set_disabled(actor.id, is_disabled))
    :restart => {
      kill()
      start([])
    }
  }
}

fn seen_card(id: Str, actors: [Actor], model: Model, tester: Who) -> Seen<Scorecard> {
  Seen.of(card_of(id, actors, model.trial_of(tester)
    else Attempt { tester, version: 1, senior: :sam }))
}

fn tally_of(model: Model) -> Int {
  model.flags.size + model.flags.count(it => it.judge is not none)
}

fn decide(card: Seen<Scorecard>, model: Model, decision: Decision) -> ExportCall<()> {
  match decision {
    :confirm => Server.supervising.confirm(
      card,
      Seen.of(tally_of(model)),
      Seen.of(model.last_take_out()?.number),
    )
    :send_back => Server.supervising.send_back(card, reason)
    :set_aside => Server.supervising.set_aside(card, reason)
    :call_off => Server.supervising.call_off(card)
  }
}

// ## What they see

fn check_view(id: Str, actors: [Actor], model: Model, who: Who) {
  actor = actors[Int(who)]
  if model.has_left(who) {
    expect actor.send(Server.agenda.tasks()) fails e and e.kind is :signed_out
    return
  }

  check_handbook(actor, model)
  check_pages_to_pull(actor, model, who)
  check_today(actor, model, who)
  check_desk(id, actor, model, who)
  check_record(id, actors, model, who)
  check_apprentices(actor, model, who)
  for trial in model.trials { check_sheet(id, actors, model, who, trial) }
}

fn check_handbook(actor: Actor, model: Model) {
  entries = actor.send(Server.handbook.entries())
  expect entries.size == Int(model.published() is not none)
  pass = model.published() else return
  (entry, version) = (entries[0], model.versions[pass.version - 1])
  expect entry.version == pass.version and entry.wording == wording_with(version.first_step)
  expect [entry.author, entry.tester, entry.senior]
    == [version.author, pass.tester, pass.senior].map(it => Text(it.shown))

  (waiting, standing) = (model.flags_that_are(:waiting), model.flags_that_are(:standing))
  expect entry.flagged_steps == [0, 1].filter(index => waiting.any(it => it.index == index))
  expect entry.warnings.map(it => (it.index, some(it.senior)))
    == standing.map(it => (it.index, it.judge.map(judge => Text(judge.shown))))
}

fn check_pages_to_pull(actor: Actor, model: Model, who: Who) {
  shown = actor.send(Server.binder.pages_to_pull())
  expect shown.map(it => it.version) == model.to_pull.reversed().map(it => it.0)
  for index, (_, exit) in model.to_pull.reversed() {
    line = shown[index]
    expect line.current?.version == model.published()?.version
    match exit {
      :taken_out(senior) if model.may_follow(who) => {
        expect line.departure is :taken_out(some(notice)) and notice.senior == senior.shown
      }
      :taken_out(_) => expect line.departure == :taken_out(none)
      :replaced(by) => expect line.departure == :replaced(by)
      :retired => expect line.departure == :retired
    }
  }
}

fn check_today(actor: Actor, model: Model, who: Who) {
  tasks = actor.send(Server.agenda.tasks())
  expect tasks.size <= 1 and tasks.first()?.duty == model.duty_of(who)
  expect tasks.sum(it => it.flags) == model.flags_waiting_for(who)
  check_flags(
    actor.send(Server.agenda.own_flags()).map(it => it.report),
    model.flags.filter(it => it.by == who).reversed(),
  )
}

fn check_desk(id: Str, actor: Actor, model: Model, who: Who) {
  desk = answer(actor, Server.writing.desk(id))
  expect desk?.wording == if model.may_write(who) { some(desk_of(model)) } else { none }
  shown = desk else return
  expect shown.take_outs.map(it => it.number)
    == model.taken_out.filter(it => not it.is_answered).map(it => it.number)
  check_flags(shown.warnings.map(it => it.flag), model.flags_that_are(:standing))
}

fn check_record(id: Str, actors: [Actor], model: Model, who: Who) {
  actor = actors[Int(who)]
  record = answer(actor, Server.history.record(id))
  expect (record is not none) == model.may_follow(who)
  shown = record else return
  expect shown.summary.stage == model.stage() and shown.summary.author == model.author.shown
  expect shown.versions.map(it => (it.author, it.wording))
    == model.versions.map(it => (Text(it.author.shown), wording_with(it.first_step)))
  expect shown.versions.flat_map(it => it.reports).map(it => it.card)
    == model.trials.map(it => card_of(id, actors, it))
  expect actor.send(Server.history.fresh_testers(id)).count == model.fresh_testers().size
  expect shown.versions.filter_map(it => it.take_out).map(it => (it.number, it.senior, it.reason))
    == model.taken_out.map(it => (it.number, Text(it.senior.shown), Text(reason)))
  check_flags(shown.versions.flat_map(it => it.flags), model.flags)
  expect shown.may_decide == model.may_judge(who)
  expect shown.is_stalled == model.is_stalled()
  expect shown.passed_version == model.pass?.version
  expect shown.versions.first_where(it => it.outcome is :in_handbook)?.number
    == model.published()?.version
}

fn check_apprentices(actor: Actor, model: Model, who: Who) {
  figures = answer(actor, Server.apprentices.standings())
  expect (figures is not none) == model.is_senior(who)
  shown = figures else return
  expect shown.map(it => (it.name, not it.passed.is_empty()))
    == Who.all
      .filter(it => model.is_apprentice(it))
      .map(it => (Text(it.shown), model.wrote_a_pass(it)))
}

fn check_sheet(id: Str, actors: [Actor], model: Model, who: Who, trial: Attempt) {
  sheet = answer(actors[Int(who)], Server.trials.sheet(id, actors[Int(trial.tester)].id))
  expect (sheet is not none) == (model.may_follow(who) or trial.tester == who)
  shown = sheet else return
  may_read = model.may_follow(who) or trial.status is not :arranged
  tested = wording_with(model.versions[trial.version - 1].first_step)
  expect shown.wording == if may_read { some(tested) } else { none }
  warnings = if may_read { model.warnings_on(trial.version) } else { [] }
  expect shown.warnings.map(it => (it.index, it.version, some(it.senior)))
    == warnings.map(it => (it.index, it.version, it.judge.map(judge => Text(judge.shown))))
  expect shown.report.card == card_of(id, actors, trial)
  expect shown.report.senior == trial.senior.shown and shown.report.senior_note == trial.note
  expect shown.send_backs.map(it => (it.senior, it.marks))
    == trial.sent_back.map(((senior, marks)) => (Text(senior.shown), marks))
  check_at_stake(shown.at_stake, model, who, trial)
}

fn check_at_stake(shown: AtStake, model: Model, who: Who, trial: Attempt) {
  may_pass = trial.marks == [:clear, :clear]
    and model.allows(Move { by: who, act: :decide(trial.tester, :confirm) })
  open_flags = model.flags_that_are(:standing) + model.flags_that_are(:waiting)
  check_flags(shown.concerns.map(it => it.flag), if may_pass { open_flags } else { [] })
  take_out = if may_pass { model.last_take_out() } else { none }
  expect shown.take_out.map(it => (it.number, it.notice?.senior))
    == take_out.map(it => (it.number, some(Text(it.senior.shown))))
}

fn check_flags(shown: [FlagReport], expected: [Raised]) {
  expect shown.map(it => (it.version, it.number, it.index, it.fate, it.flagger))
    == expected.map(it => (it.version, it.number, it.index, it.fate, Text(it.by.shown)))
  expect shown.map(it => (it.decision?.senior, it.lifting?.senior)) == expected.map(
    it => (it.judge.map(who => Text(who.shown)), it.lifter.map(who => Text(who.shown)))
  )
}

fn answer<T: Owned>(actor: Actor, call: ExportCall<T>) -> T? {
  actor.send(call) catch refusal {
    expect refusal.kind is :not_found | :forbidden
    return none
  }
}
