// Where an author writes a routine's steps.
import drafts
import editing { Draft }
import icons { Icon }
import router
import extra/sortable { Sortable }
import widgets/toasts
import ../../share/wording { Step, Wording, max_steps, step_id_limit }
import ../../src/flag_reports { Concern }
import ../../src/writing { Snag }
import ./flag_views { FlagStory }
import ./layout { Shell }
import ./mark_views { MarkNote }
import ./take_out_note { TakeOutNote }
import ./undo { Undo, UndoOffers, step_ids }

view WriteScreen(id: Text) at "/routines/{id}/write" in Shell {
  live desk = await Server.writing.desk(id)
  var draft = Draft.of(@desk.wording)
  var wants_review = false
  var undo = Undo()

  <title>"Write: {@desk.title}"</title>
  <hgroup class="reading">
    <p class="eyebrow">"Writing version {@desk.number}"</p>
    <h1>{@desk.title}</h1>
    <p>
      "Write for someone who has never done this. Give each step one action, and say how to tell that it worked."
    </p>
  </hgroup>
  if not @desk.brief.is_blank() {
    <p class="reading note"><b>"From the senior: "</b>{@desk.brief}</p>
  }
  for notice in @desk.take_outs {
    <div class="reading"><TakeOutNote notice={notice}/></div>
  }
  <form
    class="reading"
    edits={edit @draft}
    key={id}
    on.submit={
      if @wants_review { @undo.end_for_read_through() }
      await Server.writing.save(id, form)
      if @wants_review {
        router.push("/routines/{id}/review")
      } else {
        toasts.show("Your draft is saved.", kind: :success)
      }
    }
  >
    <label>
      "Before you start"
      <textarea
        value={edit @draft.needs}
        placeholder="Tools, keys, safety gear, and who to tell"
      ></textarea>
    </label>
    <UndoOffers undo={edit @undo} draft={edit @draft} saved={@desk.wording}/>
    <StepList
      wording={edit @draft}
      snags={@desk.snags}
      warnings={@desk.warnings}
      on.remove={@undo.remove_step(edit @draft, value, @desk.wording)}
    />
    <drafts.Autosave name="steps"/>
    <footer>
      <button on.click={@wants_review = false}>"Save draft"</button>
      <button class="primary" on.click={@wants_review = true}>"Save and read it through"</button>
    </footer>
  </form>
}

// A step's place in the draft, which is all that the sortable list needs to know of it.
data Slot { id: Int, index: Size }

view StepList(edit wording: Draft<Wording>, snags: [Snag], warnings: [Concern], on.remove: Size) {
  live ids = step_ids(@wording)
  live slots = List.filled_by(@ids.size, index => Slot { id: @ids[index], index })

  fn add_step() {
    id = Random.below(step_id_limit)
    @wording.steps.add().id.set(id)
    Window.focus("step-{id}")
  }

  fn move_step(from: Size, to: Size) {
    step = @wording.steps.remove(from)
    @wording.steps.insert(to, step)
  }

  for warning in warnings if not @ids.has(warning.step.id) key warning.flag.number {
    <GoneStep warning={warning}/>
  }
  <Sortable
    class="step-editors"
    items={@slots}
    id={slot => slot.id}
    name={slot => "step {slot.index + 1}"}
    label="Steps"
    by_handle_only={true}
    on.move={move_step(value.from.index, value.to.index)}
  >
    view row(slot) {
      <StepFields
        step={edit @wording.steps[slot.index]}
        slot={slot}
        snags={snags.filter(snag => snag.step.id == slot.id)}
        warnings={warnings.filter(warning => warning.step.id == slot.id)}
        on.remove={on.remove(slot.index)}
      />
    }
  </Sortable>
  <button type="button" class="add-step" disabled={@slots.size >= max_steps} on.click={add_step()}>
    <Icon name={icons.plus}/>"Add a step"
  </button>
}

view GoneStep(warning: Concern) {
  <div class="gone-step">
    <p>"This warning is on a step that's gone. It said: “{warning.step.text}”"</p>
    <FlagStory flag={warning.flag}/>
  </div>
}

view StepFields(edit step: Draft<Step>, slot: Slot, snags: [Snag], warnings: [Concern], on.remove) {
  live number = slot.index + 1
  var wants_caution = false

  <span class="step-number">"{@number}"</span>
  <div class="step-body">
    if @wants_caution or not @step.caution.text().is_empty() {
      <label>
        "Caution"
        <textarea
          id="caution-{slot.id}"
          class="caution"
          aria-label="Caution for step {@number}"
          placeholder="What could hurt someone, or freeze a line?"
          value={edit @step.caution}
          on.input={@wants_caution = true}
        ></textarea>
      </label>
    }
    <textarea id="step-{slot.id}" aria-label="Step {@number}" value={edit @step.text}></textarea>
    for index, snag in snags key index {
      <MarkNote tester={snag.tester} mark={:needed_help(snag.note)}/>
    }
    if snags.first() is some(snag) and snag.step.text != @step.text.text() {
      <small class="muted">"It said: “{snag.step.text}”"</small>
    }
    for warning in warnings key warning.flag.number { <FlagStory flag={warning.flag}/> }
    if warnings.first() is some(warning) and warning.step.text != @step.text.text() {
      <small class="muted">"When it was flagged, it said: “{warning.step.text}”"</small>
    }
    <div class="row step-tools">
      if not @wants_caution and @step.caution.text().is_empty() {
        <button
          type="button"
          class="ghost small"
          aria-label="Add a caution to step {@number}"
          on.click={
            @wants_caution = true
            Window.focus("caution-{slot.id}")
          }
        >
          <Icon name={icons.triangle_alert}/>"Add a caution"
        </button>
      }
      <button
        type="button"
        class="ghost small end"
        aria-label="Remove step {@number}"
        on.click={on.remove()}
      >
        "Remove"
      </button>
    </div>
  </div>
}
