// How a flag is shown to its flagger, the routine's author and the seniors.
import locale
import ../../src/flags { FlagReport, Remark }

pub view FlagStory(flag: FlagReport) {
  <div class="flag-story">
    <span class="badge {flag.fate.tone}">{flag.fate.label}</span>
    <p>"{flag.flagger} flagged it on {locale.date_time(flag.at)}: {flag.note}"</p>
    if flag.decision is some(decision) {
      <RemarkLine
        remark={decision}
        deed={if flag.fate is :dismissed { "dismissed it" } else { "upheld it with a warning" }}
      />
    }
    if flag.lifting is some(lifting) { <RemarkLine remark={lifting} deed="lifted the warning"/> }
  </div>
}

view RemarkLine(remark: Remark, deed: Str) {
  <p>"{remark.senior} {deed} on {locale.date_time(remark.at)}: {remark.words}"</p>
}
