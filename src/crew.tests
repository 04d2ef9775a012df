// The people in the scenes, and the things that they often do. Sam is a senior, Ann is the
// apprentice who writes, and Bo and Cy are the apprentices who test.
import calls { Edit, ExportCall, Seen }
import test_tabs { BrowserTab }
import time
import server/scenarios {
  Checkpoint, TestClient, anonymous, as_user, becomes_true, checkpoint, last_as_reply,
}
import ../share/assignment { Area, Details }
import ../share/fate { Verdict }
import ../share/marks { Mark }
import ../share/stage { Stage }
import ../share/wording { Step, Wording }
import ./account
import ./deciding
import ./flagging
import ./history
import ./main { play }
import ./managing
import ./people
import ./reset
import ./roles { Role }
import ./routines { Summary }
import ./supervising
import ./trials { Scorecard }
import ./writing

pub data Actor { client: TestClient, id: Text }

// The admin invites them, and they choose a password and sign in.
pub fn hire(name: Str, role: Role = :apprentice) -> Actor {
  (admin, since) = (signed_in("admin"), checkpoint())
  admin.send(Server.people.invite(name, address_of(name), role))
  anonymous().send(Server.reset.set_password(mailed_code(name, since), "a-password"))
  Actor { client: signed_in(name), id: id_of(admin, name) }
}

// `id` is the routine that Sam has assigned to Ann.
pub data Crew { sam: Actor, ann: Actor, bo: Actor, cy: Actor, id: Text }

pub fn Crew.new() -> Crew {
  (sam, ann, bo, cy) = (hire("Sam", :senior), hire("Ann"), hire("Bo"), hire("Cy"))
  details = Details { title: "Bleed the loop", area: :loops, brief: "As we did on Friday." }
  id = sam.send(Server.routines.assign(details, ann.id))
  Crew { sam, ann, bo, cy, id }
}

pub fn with_crew(scene: fn(Crew)) { play(() => scene(Crew())) }

// `Server.FILE.NAME(…)` makes the call that the page would. This sends it and returns the result,
// or fails as it would on the page. A client's `post_call` returns the whole reply.
pub fn Actor.send<T: Owned>(self, call: ExportCall<T>) -> T { @client.send(call) }
pub fn Actor.open_tab(self, path: Str) -> BrowserTab { @client.open_tab(path) }

// Returns what they're told when the call is refused, or "" if it isn't.
pub fn Actor.refusal<T: Owned>(self, call: ExportCall<T>) -> Text {
  _ = @client.send(call) catch error { return copy error.message }
  ""
}

pub fn Crew.summary(self) -> Summary {
  copy (@sam.send(Server.routines.list()).first_where(it => it.id == @id) else panic("not listed"))
}

pub fn Crew.stage(self) -> Stage { @summary().stage }

// ## Accounts

pub fn address_of(name: Str) -> Text { "{name.cut(' ').0.lower_ascii()}@example.com" }

// The settings in `play` add an admin, who is `signed_in("admin")`.
pub fn signed_in(name: Str) -> TestClient {
  signing_in = Server.account.sign_in(address_of(name), "a-password")
  as_user(name).with_login(anonymous().post_call(signing_in))
}

pub fn id_of(staff: TestClient, name: Str) -> Text {
  everyone = staff.send(Server.people.list())
  copy (everyone.first_where(it => it.email == address_of(name)) else panic("not listed")).id
}

// Returns the code in the newest mail to them, which starts with a link that ends in it.
pub fn mailed_code(name: Str, since: Checkpoint) -> Text {
  to_them: Text = "MAIL {address_of(name)}"
  expect becomes_true(20s, () => not since.outgoing_calls(to_them).is_empty())
  line = copy last_as_reply(since.outgoing_calls(to_them)).body.lines()[0]
  Text(line.cut('#').1 else panic("the mail has no link"))
}

pub fn make_senior(person: Actor) {
  signed_in("admin").send(Server.people.set_role(person.id, :senior))
}

pub fn Crew.set_disabled(self, person: Actor, is_disabled: Bool) {
  @sam.send(Server.people.set_disabled(person.id, is_disabled))
}

// ## Routines

// Returns the same people with another routine, whose author stands in Ann's place.
pub fn Crew.assign(
  self,
  title: Str,
  author: Actor,
  area: Area = :heat,
  due: time.Date? = none,
) -> Crew {
  id = @sam.send(Server.routines.assign(Details { title, area, due }, author.id))
  Crew { ..self, ann: author, id }
}

pub fn Crew.rename(self, title: Str) {
  details = @sam.send(Server.history.record(@id)).details
  change = Edit.of(details, Details { ..details, title })
  _ = @sam.send(Server.managing.change_details(@id, change))
}

pub fn Crew.reassign(self, author: Actor) {
  @sam.send(Server.managing.reassign(Seen.of(@summary()), author.id))
}

pub fn Crew.set_retired(self, is_retired: Bool) {
  @sam.send(Server.managing.set_retired(Seen.of(@summary()), is_retired))
}

// Sam does it, unless `by` is another senior.
pub fn Crew.take_out(self, number: Int, reason: Str, by: Actor? = none) {
  (by else @sam).send(Server.managing.take_out_of_handbook(@id, number, reason))
}

// ## Writing

pub const two_steps: [Str] = ["Open the vent", "Shut the valve"]

pub fn words(texts: [Str]) -> Wording {
  Wording { steps: List.filled_by(texts.size, index => Step { id: index, text: texts[index] }) }
}

pub fn Crew.save_draft(self, typed: Wording) {
  saved = @ann.send(Server.writing.desk(@id)).wording
  _ = @ann.send(Server.writing.save(@id, Edit.of(saved, typed)))
}

pub fn Crew.hand_in_draft(self, change_note: Str = "") {
  proposal = @ann.send(Server.writing.review(@id)).proposal
  @ann.send(Server.writing.hand_in(Seen.of(proposal), change_note))
}

pub fn Crew.hand_in(self, texts: [Str]) {
  @save_draft(words(texts))
  @hand_in_draft()
}

// ## Trials

pub const all_clear: List<Mark> = [:clear, :clear]
pub const three_clear: List<Mark> = [:clear, :clear, :clear]
pub const stuck: List<Mark> = [:clear, :needed_help("Which valve?")]

// The tester's scorecard, as Sam sees it now.
pub fn Crew.card(self, tester: Actor) -> Seen<Scorecard> {
  Seen.of(@sam.send(Server.trials.sheet(@id, tester.id)).report.card)
}

pub fn Crew.arrange(self, tester: Actor) {
  @sam.send(Server.supervising.arrange(@id, Seen.of(@summary().latest_version), tester.id))
}

pub fn Crew.carry_out(self, tester: Actor, marks: [Mark]) {
  tester.send(Server.trials.begin(@id))
  for index, mark in marks { tester.send(Server.trials.mark(@id, index, mark)) }
  tester.send(Server.trials.hand_in(@card(tester)))
}

pub fn Crew.confirm(self, tester: Actor) {
  sheet = @sam.send(Server.trials.sheet(@id, tester.id))
  (tally, take_out) = (Seen.of(sheet.at_stake.tally), Seen.of(sheet.at_stake.take_out?.number))
  @sam.send(Server.supervising.confirm(Seen.of(sheet.report.card), tally, take_out))
}

pub fn Crew.send_back(self, tester: Actor, reason: Str) {
  @sam.send(Server.supervising.send_back(@card(tester), reason))
}

pub fn Crew.set_aside(self, tester: Actor, reason: Str) {
  @sam.send(Server.supervising.set_aside(@card(tester), reason))
}

pub fn Crew.call_off(self, tester: Actor) { @sam.send(Server.supervising.call_off(@card(tester))) }

// A trial of the latest version, up to where it waits for a senior to confirm it.
pub fn Crew.try_out(self, tester: Actor, marks: [Mark]) {
  @arrange(tester)
  @carry_out(tester, marks)
}

pub fn Crew.run_trial(self, tester: Actor, marks: [Mark]) {
  @try_out(tester, marks)
  @confirm(tester)
}

// Hands in these steps, which then pass.
pub fn Crew.pass(self, texts: [Str], tester: Actor) {
  @hand_in(texts)
  @run_trial(tester, List.filled(texts.size, :clear))
}

// Passes a version that differs from the last, where its words don't matter.
pub fn Crew.pass_next(self, tester: Actor) {
  @pass(["Open vent {@summary().latest_version + 1}", "Shut the valve"], tester)
}

// ## Flags

pub const valve_steps: [Str] = ["Open the vent", "Shut the red valve", "Read the gauge"]

// Ann's version 1 is in the handbook, by Bo's trial. The scene also gets Kit, who is crew.
pub fn with_page(scene: fn(Crew, Actor)) {
  with_crew(crew => {
    crew.pass(valve_steps, crew.bo)
    scene(crew, hire("Kit", :crew))
  })
}

// `step` counts from 1, as the page does.
pub fn Crew.flag(self, flagger: Actor, step: Int, note: Str = "It's wrong", version: Int = 1) {
  flagger.send(Server.flagging.raise(@id, version, step - 1, note))
}

// `number` counts the version's flags from 1.
pub fn Crew.decide(self, number: Int, verdict: Verdict, text: Str = "Take care", version: Int = 1) {
  @sam.send(Server.deciding.decide(@id, version, number, verdict, text))
}

pub fn Crew.lift(self, number: Int, reason: Str = "It's been put back", version: Int = 1) {
  @sam.send(Server.deciding.lift(@id, version, number, reason))
}

pub const flag_note = "It drained the tank on me"
pub const danger = "Do NOT shut the red valve"

// They raise version 1's first flag, on step 2, and Sam upholds it with a warning.
pub fn Crew.warn(self, flagger: Actor) {
  @flag(flagger, 2, note: flag_note)
  @decide(1, :upheld, text: danger)
}
