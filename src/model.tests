// One routine as NOTES.md describes it, with no server. any_order.tests compares the two. This is
// written from the notes, so don't have it call the server's code.
import ../share/fate { Fate, Verdict }
import ../share/marks { Mark, Status }
import ../share/stage { Stage }
import ./agenda { Duty }
import ./roles { Role }

pub table Who | shown: Str {
  ann         | "Ann"
  bo          | "Bo"
  cy          | "Cy"
  di          | "Di"
  ed          | "Ed"
  flo         | "Flo"
  gus         | "Gus"
  sam         | "Sam"
}

pub type Decision = confirm | send_back | set_aside | call_off

// Every wording has two steps, and only the first varies.
pub type Act =
  | save(first_step: Text)
  | hand_in
  | arrange(tester: Who, number: Int)
  | begin
  | mark(index: Int, mark: Mark)
  | finish
  | decide(tester: Who, decision: Decision)
  | reassign(author: Who)
  | set_retired(is_retired: Bool)
  | take_out(number: Int)
  | flag(version: Int, index: Size)
  | judge(version: Int, number: Int, verdict: Verdict)
  | lift(version: Int, number: Int)
  | take_role(role: Role)            // The admin gives it to them.
  | set_disabled(is_disabled: Bool)  // The admin does that to them.
  | restart

pub data Move { by: Who, act: Act }

pub data Written { author: Who, first_step: Text }

pub data Attempt {
  tester: Who,
  version: Int,
  senior: Who,
  status: Status = :arranged,
  marks: List<Mark> = [:unmarked, :unmarked],
  note: Text = "",
  sent_back: List<(Who, List<Mark>)> = [],  // by which senior, oldest first
}

// `is_answered` is set once a version has been handed in since.
pub data Removal { number: Int, senior: Who, is_answered: Bool = false }

// `fate` is changed by each move that bears on it, where the server works it out.
pub data Raised {
  by: Who,
  version: Int,
  number: Int,
  index: Size,
  fate: Fate = :waiting,
  judge: Who? = none,
  lifter: Who? = none,
}

// Why a page left the handbook. The move that removes it sets this, where the server works it out.
pub type Exit = taken_out(senior: Who) | replaced(by: Int) | retired

pub data Model {
  roles: List<Role> = Who.all.map(who => if who is :sam { Role.senior } else { Role.apprentice }),
  disabled: List<Who> = [],
  author: Who = :ann,
  past_authors: List<Who> = [],
  draft: Text? = none,
  versions: List<Written> = [],
  trials: List<Attempt> = [],
  pass: Attempt? = none,
  taken_out: List<Removal> = [],
  is_retired: Bool = false,
  flags: List<Raised> = [],         // oldest first
  to_pull: List<(Int, Exit)> = [],  // by version, oldest first
}

pub const reason = "Look again."

// ## Questions

pub fn Model.has_left(self, who: Who) -> Bool { @disabled.has(who) }
pub fn Model.is_senior(self, who: Who) -> Bool { @roles[Int(who)] is :senior | :admin }

pub fn Model.is_apprentice(self, who: Who) -> Bool {
  @roles[Int(who)] is :apprentice and not @has_left(who)
}

pub fn Model.may_follow(self, who: Who) -> Bool { @is_senior(who) or who == @author }
pub fn Model.may_write(self, who: Who) -> Bool { who == @author and not @is_retired }
pub fn Model.has_author(self, who: Who) -> Bool { who == @author or @past_authors.has(who) }

pub fn Model.published(self) -> Attempt? {
  if @is_retired { none } else { @pass }
}

// The take-out that no pass has followed.
pub fn Model.last_take_out(self) -> Removal? {
  if @pass is none { @taken_out.last() } else { none }
}

pub fn Model.trial_of(self, who: Who) -> Attempt? { @trials.first_where(it => it.tester == who) }

pub fn Model.open_trial(self) -> Attempt? {
  @trials.first_where(it => it.status is :arranged | :under_way | :handed_in)
}

pub fn Model.fresh_testers(self) -> List<Who> {
  Who.all.filter(who => @is_apprentice(who) and not @has_author(who) and @trial_of(who) is none)
}

pub fn Model.wrote_a_pass(self, who: Who) -> Bool {
  @trials.any(it => {
    it.status is :confirmed
      and it.marks == [:clear, :clear]
      and @versions[it.version - 1].author == who
  })
}

pub fn Model.on_desk(self) -> Text? {
  if @draft is some(text) { text } else { @versions.last()?.first_step }
}

pub fn Model.flags_that_are(self, fate: Fate) -> List<Raised> {
  @flags.filter(it => it.fate == fate)
}

// The warnings on a version's steps, whichever version they were raised on.
pub fn Model.warnings_on(self, version: Int) -> List<Raised> {
  first_step = @versions[version - 1].first_step
  @flags_that_are(:standing)
    .filter(it => it.index == 1 or @versions[it.version - 1].first_step == first_step)
}

fn Model.fate_of(self, version: Int, number: Int) -> Fate? {
  @flags.first_where(it => it.version == version and it.number == number)?.fate
}

pub fn Model.may_judge(self, who: Who) -> Bool {
  @is_senior(who) and not @has_author(who) and not @is_retired
}

pub fn Model.flags_waiting_for(self, who: Who) -> Int {
  if @may_judge(who) { @flags_that_are(:waiting).size } else { 0 }
}

pub fn Model.stage(self) -> Stage {
  latest = @versions.size
  if @is_retired { return :retired }
  if @open_trial() is some(open) {
    return if open.status is :handed_in { :to_confirm } else { :in_trial }
  }

  if latest == 0 { return :writing }
  if @flags_that_are(:standing).any(it => it.version == latest) { return :revising }
  if @pass?.version == latest { return :passed }
  was_tried = @trials.any(it => it.version == latest and it.status is :confirmed)
  if was_tried { :revising } else { :needs_tester }
}

pub fn Model.is_stalled(self) -> Bool { @stage() is :writing | :revising and @has_left(@author) }

// What's waiting for someone is the routine's next move, if they may make it.
pub fn Model.duty_of(self, who: Who) -> Duty? {
  if @is_stalled() and @is_senior(who) { return :reassign }
  may_supervise = @is_senior(who) and not @has_author(who) and @open_trial()?.tester != who
  match @stage() {
    :writing if who == @author => :write
    :revising if who == @author => :revise
    :needs_tester if may_supervise => :arrange
    :in_trial if may_supervise => :supervise
    :to_confirm if may_supervise => :confirm
    _ if @flags_waiting_for(who) > 0 => :decide
    else => none
  }
}

// ## Moves

pub fn Model.allows(self, move: Move) -> Bool {
  (by, own) = (move.by, @trial_of(move.by))
  is_at_rest = @open_trial() is none
  if @has_left(by) and move.act is not :take_role(_) | :set_disabled(_) | :restart { return false }
  match move.act {
    :save(_) => @may_write(by)
    :hand_in => @may_write(by) and is_at_rest and @on_desk() != @versions.last()?.first_step
    :arrange(tester, number) => @is_senior(by)
      and not @has_author(by)
      and is_at_rest
      and not @is_retired
      and 1 <= number == @versions.size
      and @pass?.version != number
      and not @taken_out.any(it => it.number == number)
      and @fresh_testers().has(tester)
    :begin => own is not none and @is_apprentice(by)
    :mark(index, _) => own?.status == :under_way and 0 <= index <= 1
    :finish => own is some(trial) and trial.status is :under_way and not trial.marks.has(:unmarked)
    :decide(tester, decision) => @is_senior(by)
      and @trial_of(tester) is some(trial)
      and by != tester
      and not @has_author(by)
      and status_allows(trial.status, decision)
    :reassign(author) => @is_senior(by)
      and author != @author
      and @is_apprentice(author)
      and @open_trial()?.tester != author
    :set_retired(_) => @is_senior(by) and is_at_rest
    :take_out(number) => @is_senior(by) and @pass?.version == number
    :flag(version, index) => @published()?.version == version
      and index <= 1
      and not @flags.any(
        it => (it.by, it.version, it.index) == (by, version, index)
          and it.fate is :waiting | :standing
      )
    :judge(version, number, _) => @may_judge(by) and @fate_of(version, number) == :waiting
    :lift(version, number) => @may_judge(by) and @fate_of(version, number) == :standing
    :take_role(_) | :set_disabled(_) | :restart => true
  }
}

table status_allows(status: Status, decision: Decision) -> Bool {
  :arranged  | :call_off                            => true
  :under_way | :set_aside                           => true
  :handed_in | :confirm or :send_back or :set_aside => true
  _          | _                                    => false
}

// A move that isn't allowed changes nothing.
pub fn Model.apply(edit self, move: Move) {
  if not @allows(move) { return }
  by = move.by
  match move.act {
    :save(first_step) => @draft = first_step
    :hand_in => {
      @versions.push(Written { author: by, first_step: @draft.take() else panic("no draft") })
      for edit removal in @taken_out { removal.is_answered = true }
    }
    :arrange(tester, number) => @trials.push(Attempt { tester, version: number, senior: by })
    :begin => @change_trial(by, it => {
      if it.status is :arranged { it.status = :under_way }
    })
    :mark(index, mark) => @change_trial(by, it => { it.marks[index] = mark })
    :finish => @change_trial(by, it => { it.status = :handed_in })
    :decide(tester, decision) => @decide(by, tester, decision)
    :reassign(author) => {
      if not @versions.is_empty() { @past_authors.push(@author) }
      (@author, @draft) = (author, none)
    }
    :set_retired(is_retired) => {
      @is_retired = is_retired
      @to_pull.retain(((_, exit)) => exit is not :retired)
      if is_retired and @pass is some(pass) { @to_pull.push((pass.version, :retired)) }
      if is_retired { @turn_flags(:waiting, :resting) } else { @turn_flags(:resting, :waiting) }
    }
    :take_out(number) => {
      @pass = none
      @taken_out.push(Removal { number, senior: by })
      @to_pull.retain(((version, _)) => version != number)
      @to_pull.push((number, :taken_out(by)))
      for fate in [Fate.waiting, :resting] { @turn_flags(fate, :lapsed) }
    }
    :flag(version, index) => {
      number = @flags.count(it => it.version == version) + 1
      @flags.push(Raised { by, version, number, index })
    }
    :judge(version, number, verdict) => @change_flag(version, number, it => {
      it.fate = if verdict is :upheld { :standing } else { :dismissed }
      it.judge = by
    })
    :lift(version, number) =>
      @change_flag(version, number, it => { (it.fate, it.lifter) = (:lifted, by) })
    :take_role(role) => @roles[Int(by)] = role
    :set_disabled(is_disabled) => {
      @disabled.retain(who => who != by)
      if is_disabled { @disabled.push(by) }
    }
    :restart => {}
  }
}

fn Model.decide(edit self, senior: Who, tester: Who, decision: Decision) {
  match decision {
    :call_off => @trials.retain(it => it.tester != tester)
    :send_back => @change_trial(tester, it => {
      (it.status, it.note) = (:under_way, reason)
      it.sent_back.push((senior, it.marks))
    })
    :set_aside => @change_trial(tester, it => {
      (it.status, it.note, it.senior) = (:set_aside, reason, senior)
    })
    :confirm => {
      @change_trial(tester, it => { (it.status, it.senior) = (:confirmed, senior) })
      if @trial_of(tester)?.marks == [:clear, :clear] {
        if @pass is some(pass) { @to_pull.push((pass.version, :replaced(@versions.size))) }
        @pass = @trial_of(tester)
        @turn_flags(:waiting, :lapsed)
        @turn_flags(:standing, :ended)
      }
    }
  }
}

fn Model.change_trial(edit self, tester: Who, change: fn(edit Attempt)) {
  for edit trial in @trials {
    if trial.tester == tester { change(edit trial) }
  }
}

fn Model.change_flag(edit self, version: Int, number: Int, change: fn(edit Raised)) {
  for edit flag in @flags {
    if flag.version == version and flag.number == number { change(edit flag) }
  }
}

fn Model.turn_flags(edit self, from: Fate, to: Fate) {
  for edit flag in @flags {
    if flag.fate == from { flag.fate = to }
  }
}
