// How a warning is shown to every reader, and a flag to its flagger, the routine's author and the
// seniors.
import icons { Icon }
import ../../src/flag_reports { FlagReport, Remark }
import ../../src/warnings { Warning }
import ./village_time

// Like a caution, these come before the step's words.
pub view StepWarnings(warnings: [Warning], index: Int, names_version: Bool = false) {
  for position, warning in warnings if warning.index == index key position {
    <div class="step-warning">
      <strong><Icon name={icons.octagon_alert}/>"Warning, not tested"</strong>
      <p>{warning.words}</p>
      <small>
        if names_version { "Raised on version {warning.version}. " }
        "Added by {warning.senior} on {village_time.date(warning.at)}"
      </small>
    </div>
  }
}

pub view FlagStory(flag: FlagReport) {
  <div class="flag-story">
    <span class="badge {flag.fate.tone}">{flag.fate.label}</span>
    <p>"{flag.flagger} flagged it on {village_time.date_time(flag.at)}: {flag.note}"</p>
    if flag.decision is some(decision) {
      <RemarkLine
        remark={decision}
        deed={if flag.fate is :dismissed { "dismissed it" } else { "upheld it with a warning" }}
      />
    }
    if flag.lifting is some(lifting) { <RemarkLine remark={lifting} deed="lifted the warning"/> }
  </div>
}

view RemarkLine(remark: Remark, deed: Str) {
  <p>"{remark.senior} {deed} on {village_time.date_time(remark.at)}: {remark.words}"</p>
}
