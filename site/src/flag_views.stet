// How a flag is shown to its flagger, the routine's author and the seniors.
import locale
import ../../src/flags { FlagReport }

pub view FlagStory(flag: FlagReport) {
  <div class="flag-story">
    <span class="badge {flag.fate.tone}">{flag.fate.label}</span>
    <p>"{flag.flagger} flagged it on {locale.date_time(flag.at)}: {flag.note}"</p>
  </div>
}
