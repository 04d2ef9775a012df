// A procedure in the handbook, to work from, and all of them together, to print.
import icons { Icon }
import locale
import ../../src/handbook { Entry }
import ./layout { Shell }
import ./procedure { Needs, Procedure, StepWords }

view EntryScreen(id: Text) at "/handbook/{id}" in Shell {
  live entry = await Server.handbook.entry(id)
  var opened_version = @entry.version

  <title>{@entry.title}</title>
  <article class="reading stack">
    if @entry.version != @opened_version {
      // Taking the focus brings this into view, for a reader who is far down the steps.
      <p class="alert warning" role="alert" key={@entry.version} tabindex="-1" autofocus>
        "A newer version passed while you had this open, and your ticks were cleared. Read it again from the top."
      </p>
    }
    <EntryHeading entry={@entry}/>
    <Checklist entry={@entry} key={@entry.version}/>
  </article>
}

// The ticks only keep the reader's place, so they aren't saved.
view Checklist(entry: Entry) {
  var is_done = List.filled(entry.wording.steps.size, false)

  <Needs needs={entry.wording.needs}/>
  <ol class="steps">
    for index, step in entry.wording.steps {
      <li class="step" class.done={@is_done[index]}>
        <span class="step-number">"{index + 1}"</span>
        <div class="step-body"><StepWords step={step}/></div>
        <input
          type="checkbox"
          aria-label="Step {index + 1} is done"
          data-never-store=""
          checked={edit @is_done[index]}
        />
      </li>
    }
  </ol>
  <div class="action-bar">
    <p role="status">"{@is_done.count(it => it)} of {@is_done.size} done"</p>
    <button class="end" on.click={Window.print()}><Icon name={icons.printer}/>"Print"</button>
  </div>
}

view PaperCopyScreen() at "/handbook/all" in Shell {
  live entries = await Server.handbook.entries()

  <title>"The crew's handbook"</title>
  <div class="reading row screen-only">
    <p>"Keep a copy in the water plant, for when the power or the network is out."</p>
    <button class="primary end" on.click={Window.print()}>
      <Icon name={icons.printer}/>"Print"
    </button>
  </div>
  for entry in @entries {
    <article class="reading stack paper-page">
      <EntryHeading entry={entry}/>
      <Procedure wording={entry.wording}/>
    </article>
  }
}

view EntryHeading(entry: Entry) {
  <hgroup>
    <p class="eyebrow">"{entry.area.label} · Version {entry.version}"</p>
    <h1>{entry.title}</h1>
  </hgroup>
  <p class="seal">
    <Icon name={icons.badge_check}/>
    <span>
      "Written by {entry.author}. {entry.tester} followed it without help, and {entry.senior} confirmed that on {locale.moment_date(entry.passed_at)}."
    </span>
  </p>
}
