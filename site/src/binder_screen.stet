// The pages to pull from the paper binder, to work through on a phone or from a printout.
import icons { Icon }
import ../../src/binder { Line }
import ./layout { Shell }
import ./take_out_note { TakeOutNote }
import ./village_time

view BinderScreen() at "/handbook/pull" in Shell {
  live lines = await Server.binder.pages_to_pull()

  <title>"Pages to pull"</title>
  <header>
    <hgroup>
      <h1>"Pages to pull"</h1>
      <p>"Take these out of the paper binder. Match each by its title, version and date."</p>
    </hgroup>
    <button class="primary screen-only" on.click={Window.print()}>
      <Icon name={icons.printer}/>"Print"
    </button>
  </header>
  if @lines.is_empty() {
    <p class="empty">"There's nothing to pull."</p>
  } else {
    <ul class="pull-list">
      for line in @lines key (line.id, line.version) { <PullLine line={line}/> }
    </ul>
  }
}

view PullLine(line: Line) {
  <li>
    <strong>{line.title}</strong>
    <p>"Version {line.version}, confirmed on {village_time.date(line.passed_at)}"</p>
    <p class="departure">
      match line.departure {
        :taken_out(_) => "Taken out"
        :replaced(by) => "Replaced by version {by}"
        :retired => "Retired"
      }
    </p>
    if line.departure is :taken_out(some(notice)) { <TakeOutNote notice={notice}/> }

    // Paper can't be clicked, and the routine may have been renamed, so this gives the title too.
    if line.current is some(current) {
      <p>
        "Print in its place: "
        <a href="/handbook/{line.id}">"{current.title}, version {current.version}"</a>
      </p>
    }
  </li>
}
