// The flags that a senior can act on, at the top of a routine's record.
import ../../src/deciding
import ../../src/flags { FlagReport }
import ../../src/history { Record }
import ./flag_views { FlagStory }
import ./reason_dialog { ReasonDialog }

table Answer | button: Str | question: Str       | label: Str            | effect: Str {
  dismiss    | "Dismiss"   | "Dismiss this flag" | "Why?"                | "The flagger, the author and the seniors will see your reason."
  uphold     | "Uphold"    | "Uphold this flag"  | "Warning for readers" | "Everyone will see your warning beside the step, with your name."
}

pub view OpenFlags(record: Record) {
  live flags = record.versions.flat_map(it => it.flags).filter(it => it.fate is :waiting)

  // This keeps the flag that the senior chose, since another may decide it while they type.
  var chosen: (FlagReport, Answer)? = none

  if record.may_decide and not @flags.is_empty() {
    <div class="open-flags">
      <h2>"Flags and warnings"</h2>
      <ul class="flag-list">
        for flag in @flags key (flag.version, flag.number) {
          step = record.versions[flag.version - 1].wording.steps[flag.index]
          <li class="card">
            <strong>"Step {flag.index + 1} of version {flag.version}: “{step.text}”"</strong>
            <FlagStory flag={flag}/>
            <div class="row">
              for answer in Answer.all key answer {
                <button
                  aria-label="{answer.button} {flag.flagger}'s flag on step {flag.index + 1}"
                  on.click={@chosen = (flag, answer)}
                >
                  "{answer.button}…"
                </button>
              }
            </div>
          </li>
        }
      </ul>
    </div>
  }
  if @chosen is some((flag, answer)) {
    <ReasonDialog
      question="{answer.question} on step {flag.index + 1}?"
      effect="{flag.flagger} said “{flag.note}”. {answer.effect}"
      label={answer.label}
      accept={answer.button}
      on.close={@chosen = none}
      on.give={
        match answer {
          :dismiss =>
            await Server.deciding.decide(flag.id, flag.version, flag.number, :dismissed, value)
          :uphold =>
            await Server.deciding.decide(flag.id, flag.version, flag.number, :upheld, value)
        }
        if @chosen == (flag, answer) { @chosen = none }
      }
    />
  }
}
