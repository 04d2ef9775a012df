// A procedure in the handbook, to work from, and all of them together, to print.
import icons { Icon }
import widgets/toasts
import ../../src/flagging
import ../../src/handbook { Entry }
import ./flag_views { StepWarnings }
import ./layout { Shell }
import ./procedure { Needs, Procedure, StepWords }
import ./reason_dialog { ReasonDialog }
import ./village_time

// The step that a reader chose to flag. It's kept, since another version may pass while they type.
data Chosen { version: Int, index: Size, text: Text }

view EntryScreen(id: Text) at "/handbook/{id}" in Shell {
  live entry = await Server.handbook.entry(id)
  var opened_version = @entry.version
  var flagging: Chosen? = none

  <title>{@entry.title}</title>
  <article class="reading stack">
    if @entry.version != @opened_version {
      // Taking the focus brings this into view, for a reader who is far down the steps.
      <p
        class="alert warning screen-only"
        role="alert"
        key={@entry.version}
        tabindex="-1"
        autofocus
      >
        "A newer version passed while you had this open, and your ticks were cleared. Read it again from the top."
      </p>
    }
    <EntryHeading entry={@entry}/>
    <Checklist entry={@entry} key={@entry.version} on.flag={@flagging = value}/>
  </article>
  if @flagging is some(chosen) {
    <ReasonDialog
      question="Flag step {chosen.index + 1}?"
      effect="It says “{chosen.text}”. Everyone will see that it's flagged. Only its author and the seniors will see your name and your note."
      label="What's wrong with it?"
      accept="Flag it"
      on.close={@flagging = none}
      on.give={
        await Server.flagging.raise(id, chosen.version, chosen.index, value)
        if @flagging == chosen { @flagging = none }
        toasts.show("Your flag is saved.", kind: :success)
      }
    />
  }
}

// The ticks only keep the reader's place, so they aren't saved, and paper has empty boxes.
view Checklist(entry: Entry, on.flag: Chosen) {
  var is_done = List.filled(entry.wording.steps.size, false)

  <Needs needs={entry.wording.needs}/>
  <ol class="steps">
    for index, step in entry.wording.steps {
      <li class="step" class.done={@is_done[index]}>
        <span class="step-number">"{index + 1}"</span>
        <div class="step-body">
          <StepAlerts entry={entry} index={index}/>
          <StepWords step={step}/>
          <button
            class="ghost small flag-button screen-only"
            aria-label="Flag step {index + 1}"
            on.click={on.flag(Chosen { version: entry.version, index, text: step.text })}
          >
            <Icon name={icons.flag}/>"Flag"
          </button>
        </div>
        <input
          type="checkbox"
          class="screen-only"
          aria-label="Step {index + 1} is done"
          data-never-store=""
          checked={edit @is_done[index]}
        />
        <span class="paper-box"></span>
      </li>
    }
  </ol>
  <div class="action-bar">
    <p role="status">"{@is_done.count(it => it)} of {@is_done.size} done"</p>
    <button class="end" on.click={Window.print()}><Icon name={icons.printer}/>"Print"</button>
  </div>
}

view PaperCopyScreen() at "/handbook/all" in Shell {
  live entries = await Server.handbook.entries()

  <title>"The crew's handbook"</title>
  <div class="reading row screen-only">
    <p>"Keep a copy in the water plant, for when the power or the network is out."</p>
    <button class="primary end" on.click={Window.print()}>
      <Icon name={icons.printer}/>"Print"
    </button>
  </div>
  for entry in @entries {
    <article class="reading stack paper-page">
      <EntryHeading entry={entry}/>
      <Procedure wording={entry.wording}>
        view above(index) { <StepAlerts entry={entry} index={index}/> }
      </Procedure>
    </article>
  }
}

view StepAlerts(entry: Entry, index: Int) {
  <StepWarnings warnings={entry.warnings} index={index}/>
  if entry.flagged_steps.has(index) {
    <p class="flagged">
      <Icon name={icons.flag}/>
      <span>"This step has been flagged. A senior has yet to decide."</span>
    </p>
  }
}

view EntryHeading(entry: Entry) {
  <hgroup>
    <p class="eyebrow">"{entry.area.label} · Version {entry.version}"</p>
    <h1>{entry.title}</h1>
  </hgroup>
  <p class="seal">
    <Icon name={icons.badge_check}/>
    <span>
      "Written by {entry.author}. {entry.tester} followed it without help, and {entry.senior} confirmed that on {village_time.date(entry.passed_at)}."
    </span>
  </p>
}
