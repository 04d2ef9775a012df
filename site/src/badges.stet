// Small labels that several screens use.
import locale
import ../../src/routines { Summary }

pub view StageBadge(summary: Summary) {
  <span class="row badges">
    <span class="badge {summary.stage.tone}">{summary.stage.label}</span>
    <DueDate summary={summary}/>
  </span>
}

pub view DueDate(summary: Summary) {
  due = summary.due else return

  if summary.is_overdue {
    <span class="badge danger">"Was due {locale.date(due)}"</span>
  } else {
    <small class="muted">"Due {locale.date(due)}"</small>
  }
}
