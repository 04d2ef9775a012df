// The first screen says what's waiting for this person, and what's new in the handbook.
import ../../src/account
import ../../src/agenda { OwnFlag, OwnTrial }
import ../../src/handbook
import ../../src/routines { Summary }
import ./badges { StageBadge }
import ./flag_views { FlagStory }
import ./handbook_screen { EntryCards }
import ./layout { Shell }
import ./mark_views { describe_marks }
import ./task_cards { RoutineTask, TrialTask }
import ./village_time

view HomeScreen() at "/" in Shell {
  live me = await Server.account.me()
  live tasks = await Server.agenda.tasks()
  live trials = await Server.agenda.own_trials()
  live flags = await Server.agenda.own_flags()
  live summaries = await Server.routines.list()
  live entries = await Server.handbook.entries()
  live to_do = @trials.filter(it => it.report.card.status is :arranged | :under_way)
  live finished = @trials.filter(it => it.report.card.status is not :arranged | :under_way)
  live newest = @entries.sorted_by(entry => entry.passed_at).reversed()

  <title>"Today"</title>
  <hgroup class="greeting">
    <h1>"Hello, {@me.name}"</h1>
    <p>{headline(@tasks.size + @to_do.size)}</p>
  </hgroup>
  <ul class="tasks">
    for trial in @to_do key trial.report.card.routine_id { <TrialTask trial={trial}/> }
    for item in @tasks key item.summary.id { <RoutineTask item={item}/> }
  </ul>
  if @me.is_senior {
    <Overview summaries={@summaries} published={@entries.size}/>
  } else if not @summaries.is_empty() {
    <OwnRoutines summaries={@summaries}/>
  }
  if not @finished.is_empty() { <FinishedTrials trials={@finished}/> }
  if not @flags.is_empty() { <OwnFlags flags={@flags}/> }
  <section>
    <h2>"New in the handbook"</h2>
    if @newest.is_empty() { <p class="empty">"No procedure has passed yet."</p> }
    <EntryCards entries={@newest[..min(3, @newest.size)]}/>
  </section>
}

fn headline(count: Int) -> Text {
  if count == 0 { return "Nothing is waiting for you." }
  "{count.with_noun("thing is", "things are")} waiting for you."
}

view Overview(summaries: [Summary], published: Int) {
  if summaries.is_empty() {
    <p class="note">
      "To begin, "
      <a href="/people">"invite at least two apprentices"</a>
      ". Then teach a routine, and "
      <a href="/routines">"assign it"</a> " to one of them."
    </p>
  } else {
    <dl class="stats">
      <div>
        <dt>"With their authors"</dt>
        <dd>"{summaries.count(it => it.stage is :writing | :revising)}"</dd>
      </div>
      <div>
        <dt>"Need a tester"</dt><dd>"{summaries.count(it => it.stage is :needs_tester)}"</dd>
      </div>
      <div>
        <dt>"In a trial"</dt><dd>"{summaries.count(it => it.stage is :in_trial | :to_confirm)}"</dd>
      </div>
      <div><dt>"In the handbook"</dt><dd>"{published}"</dd></div>
    </dl>
  }
}

view OwnRoutines(summaries: [Summary]) {
  <section>
    <h2>"Your write-ups"</h2>
    <ul class="list own-routines">
      for summary in summaries.reversed() {
        <li>
          <div><a href="/routines/{summary.id}">{summary.title}</a></div>
          <StageBadge summary={summary}/>
        </li>
      }
    </ul>
  </section>
}

view FinishedTrials(trials: [OwnTrial]) {
  <section>
    <h2>"What you've tested"</h2>
    <ul class="list own-trials">
      for trial in trials key trial.report.card.routine_id {
        card = trial.report.card
        <li>
          <div>
            <a href="/trials/{card.routine_id}/{card.tester_id}">{trial.title}</a>
            <small>"{describe_marks(card.marks)} · {village_time.date(trial.report.at)}"</small>
          </div>
          <span class="badge">{card.status.label}</span>
        </li>
      }
    </ul>
  </section>
}

view OwnFlags(flags: [OwnFlag]) {
  <section>
    <h2>"Your flags"</h2>
    <ul class="flag-list own-flags">
      for own in flags key (own.report.id, own.report.version, own.report.number) {
        flag = own.report
        <li>
          <strong>"{own.title}, step {flag.index + 1} of version {flag.version}"</strong>
          <FlagStory flag={flag}/>
        </li>
      }
    </ul>
  </section>
}
