// One trial. The tester marks the steps here, and the senior and the author follow along.
import icons { Icon }
import ../../share/marks { Mark, are_all_clear }
import ../../src/send_backs { SentBack }
import ../../src/trials { Report, Sheet }
import ./flag_views { StepWarnings }
import ./layout { Shell }
import ./mark_views { HelpNote, MarkNote, MarkStrip, describe_marks }
import ./procedure { Procedure }
import ./senior_controls { SeniorButtons }
import ./tester_controls { HandInButton, MarkButtons }
import ./village_time

view TrialScreen(id: Text, tester_id: Text) at "/trials/{id}/{tester_id}" in Shell {
  live sheet = await Server.trials.sheet(id, tester_id)
  live card = @sheet.report.card
  live is_marking = @sheet.is_tester and @card.status is :under_way

  <title>"Trial: {@sheet.title}"</title>
  <article class="reading stack">
    if @sheet.may_see_record {
      <nav><a href="/routines/{id}">"← All versions and trials"</a></nav>
    }
    <hgroup>
      <p class="eyebrow">"Trial of version {@card.version} · {@card.status.label}"</p>
      <h1>{@sheet.title}</h1>
      <p>"Written by {@sheet.author}. The tester is {@sheet.report.tester}."</p>
    </hgroup>
    if @sheet.is_tester and @card.status is :arranged {
      <Invitation id={id} senior={@sheet.report.senior}/>
    } else {
      <StatusNote sheet={@sheet}/>
    }
    if @sheet.wording is some(wording) {
      <Procedure wording={wording}>
        view above(index) {
          <StepWarnings warnings={@sheet.warnings} index={index} names_version={true}/>
        }
        view below(index) {
          mark = @card.marks[index]
          if @is_marking {
            if @sheet.warnings.any(it => it.index == index) {
              <p class="muted">
                "If a warning changes what you do, mark this step as needing help."
              </p>
            }
            <MarkButtons id={id} index={index} mark={mark}/>
          } else {
            <MarkNote tester={@sheet.report.tester} mark={mark}/>
          }
        }
      </Procedure>
      <div class="action-bar">
        <div class="tally">
          <MarkStrip marks={@card.marks}/><p role="status">{describe_marks(@card.marks)}</p>
        </div>
        if @is_marking { <HandInButton card={@card}/> }
        if @sheet.may_supervise {
          <SeniorButtons
            card={@card}
            tester={@sheet.report.tester}
            turned_clear={@sheet.turned_clear}
            at_stake={@sheet.at_stake}
          />
        }
      </div>
    }
    if not @sheet.send_backs.is_empty() { <SendBacks send_backs={@sheet.send_backs}/> }
  </article>
}

view Invitation(id: Str, senior: Str) {
  <div class="card stack">
    <h2>"Wait until {senior} is with you"</h2>
    <ul>
      <li>"It's the words that are being tested, and not you."</li>
      <li>"Do just what each step says. If you have to ask or guess, mark it as needing help."</li>
      <li>"You get one trial of this routine, since afterward you'll know how it goes."</li>
    </ul>
    <button class="primary" on.click={await Server.trials.begin(id)}>
      <Icon name={icons.eye}/>"Show the steps and begin"
    </button>
  </div>
}

view StatusNote(sheet: Sheet) {
  report = sheet.report

  match report.card.status {
    :arranged => <p class="alert">"{report.tester} hasn't seen the steps yet."</p>
    :under_way => if not report.senior_note.is_empty() {
      <p class="alert warning">"Sent back for another look: {report.senior_note}"</p>
    }
    :handed_in if sheet.may_supervise => <p class="alert primary">
      "Check these marks against what you saw, and then confirm them."
    </p>
    :handed_in => <p class="alert">
      "The marks are handed in. They count once a senior confirms them."
    </p>
    :confirmed => <Outcome report={report}/>
    :set_aside => <p class="alert">"{report.senior} set this trial aside: {report.senior_note}"</p>
  }
}

view Outcome(report: Report) {
  confirmation = "{report.senior} confirmed this trial on {village_time.date(report.at)}."

  if are_all_clear(report.card.marks) {
    <p class="alert success">"{confirmation} Every step was clear, so this version passed."</p>
  } else {
    <p class="alert warning">"{confirmation} Help was needed, so it went back to its author."</p>
  }
}

view SendBacks(send_backs: [SentBack]) {
  <div class="send-backs">
    <h2>"Marks that were sent back"</h2>
    <ol>
      for position, sent_back in send_backs key position {
        <li class="card">
          <p>
            "{sent_back.senior} sent these marks back on {village_time.date_time(sent_back.at)}: {sent_back.reason}"
          </p>
          <MarkStrip marks={sent_back.marks}/>
          for index, mark in sent_back.marks key index {
            :needed_help(note) = mark else continue
            <HelpNote subject="Step {index + 1}" note={note}/>
          }
        </li>
      }
    </ol>
  </div>
}
