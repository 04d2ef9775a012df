// The flags that a senior can act on, at the top of a routine's record.
import ../../share/fate { Fate }
import ../../share/wording { Reason }
import ../../src/deciding
import ../../src/flag_reports { FlagReport }
import ../../src/history { Record }
import ./flag_views { FlagStory }
import ./reason_dialog { ReasonDialog }

table Answer | suits: Fate | button: Str | subject: Str | label: Str {
  dismiss    | :waiting    | "Dismiss"   | "flag"       | "Why?"
  uphold     | :waiting    | "Uphold"    | "flag"       | "Warning for readers"
  lift       | :standing   | "Lift"      | "warning"    | "Why?"
}

pub view OpenFlags(record: Record) {
  live flags =
    record.versions.flat_map(it => it.flags).filter(it => it.fate is :waiting | :standing)

  // This keeps the flag that the senior chose, since another may decide it while they type.
  var chosen: (FlagReport, Answer)? = none

  if record.may_decide and not @flags.is_empty() {
    <div class="open-flags">
      <h2>"Flags and warnings"</h2>
      <ul class="flag-list">
        for flag in @flags key (flag.version, flag.number) {
          step = record.versions[flag.version - 1].wording.steps[flag.index]
          <li class="card">
            <strong>"Step {flag.index + 1} of version {flag.version}: “{step.text}”"</strong>
            <FlagStory flag={flag}/>
            <div class="row">
              for answer in Answer.all if answer.suits == flag.fate key answer {
                <button
                  aria-label="{answer.button} the {answer.subject} on step {flag.index + 1}, flagged by {flag.flagger}"
                  on.click={@chosen = (flag, answer)}
                >
                  "{answer.button}…"
                </button>
              }
            </div>
          </li>
        }
      </ul>
    </div>
  }
  if @chosen is some((flag, answer)) {
    <ReasonDialog
      question="{answer.button} this {answer.subject} on step {flag.index + 1}?"
      effect={explain(flag, answer)}
      label={answer.label}
      accept={answer.button}
      on.close={@chosen = none}
      on.give={
        await send(flag, answer, value)
        if @chosen == (flag, answer) { @chosen = none }
      }
    />
  }
}

fn explain(flag: FlagReport, answer: Answer) -> Text {
  note = "{flag.flagger} said “{flag.note}”."
  readers = "Only the flagger, the author and the seniors will see your reason."
  match answer {
    :dismiss => "{note} {readers}"
    :uphold => "{note} Everyone will see your warning beside the step, with your name."
    :lift => "It says “{flag.decision?.words else ""}”. {readers}"
  }
}

fn send(flag: FlagReport, answer: Answer, words: Reason) {
  (id, version, number) = (flag.id, flag.version, flag.number)
  match answer {
    :dismiss => await Server.deciding.decide(id, version, number, :dismissed, words)
    :uphold => await Server.deciding.decide(id, version, number, :upheld, words)
    :lift => await Server.deciding.lift(id, version, number, words)
  }
}
