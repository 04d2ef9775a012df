// Where an author writes a routine's steps.
import drafts
import editing { Draft }
import icons { Icon }
import router
import extra/sortable { Sortable }
import widgets/toasts
import ../../share/wording { Step, Wording, max_steps, step_id_limit }
import ../../src/flag_reports { Concern }
import ../../src/writing { Snag }
import ./flag_views { FlagStory }
import ./layout { Shell }
import ./mark_views { MarkNote }
import ./take_out_note { TakeOutNote }

view WriteScreen(id: Text) at "/routines/{id}/write" in Shell {
  live desk = await Server.writing.desk(id)
  var draft = Draft.of(@desk.wording)
  var wants_review = false
  var removals = List<Removal>()

  <title>"Write: {@desk.title}"</title>
  <hgroup class="reading">
    <p class="eyebrow">"Writing version {@desk.number}"</p>
    <h1>{@desk.title}</h1>
    <p>
      "Write for someone who has never done this. Give each step one action, and say how to tell that it worked."
    </p>
  </hgroup>
  if not @desk.brief.is_blank() {
    <p class="reading note"><b>"From the senior: "</b>{@desk.brief}</p>
  }
  for notice in @desk.take_outs {
    <div class="reading"><TakeOutNote notice={notice}/></div>
  }
  <form
    class="reading"
    edits={edit @draft}
    key={id}
    on.submit={
      // A step that came back while this was being saved would be missing from the read-through.
      if @wants_review { @removals.clear() }
      await Server.writing.save(id, form)
      if @wants_review {
        router.push("/routines/{id}/review")
      } else {
        toasts.show("Your draft is saved.", kind: :success)
      }
    }
  >
    <label>
      "Before you start"
      <textarea
        value={edit @draft.needs}
        placeholder="Tools, keys, safety gear, and who to tell"
      ></textarea>
    </label>
    <StepList
      wording={edit @draft}
      removals={edit @removals}
      saved_ids={@desk.wording.steps.map(step => Int(step.id))}
      snags={@desk.snags}
      warnings={@desk.warnings}
    />
    <drafts.Autosave name="steps"/>
    <footer>
      <button on.click={@wants_review = false}>"Save draft"</button>
      <button class="primary" on.click={@wants_review = true}>"Save and read it through"</button>
    </footer>
  </form>
}

// A step's place in the draft, which is all that the sortable list needs to know of it.
data Slot { id: Int, index: Size }

// A step that Undo can put back. `number` is the one that it had.
data Removal { key id: Int, number: Int, step: Draft<Step> }

// The toast goes when this view does, so it never outlasts the draft that it would change.
view UndoOffer(number: Int, on.answer: Bool) {
  task offer {
    on.answer(await toasts.show_with_button("Step {number} was removed.", "Undo"))
  }
}

// Where a step goes among `ids`: after the nearest of them that was before it in `order`.
fn place_of(id: Int, order: [Int], ids: [Int]) -> Size {
  position = order.find(id) else panic("a removed step stays in the order")
  previous = order[..position].last_where(it => ids.has(it)) else return 0
  (ids.find(previous) else panic("it was just found")) + 1
}

// Puts back into `ids` those in `order` that it lacks, each in its place.
fn with_removed(take ids: List<Int>, order: [Int]) -> List<Int> {
  for id in order {
    if not ids.has(id) { ids.insert(place_of(id, order, ids), id) }
  }

  ids
}

view StepList(
  edit wording: Draft<Wording>,
  edit removals: List<Removal>,
  saved_ids: [Int],
  snags: [Snag],
  warnings: [Concern],
) {
  // Every step's id as of the last removal, including those that had gone, for Undo.
  var last_order = List<Int>()

  // Steps may have been saved elsewhere since then.
  live order = with_removed(@last_order, saved_ids)
  live ids: List<Int> = @wording.steps.map(step => step.id.value() else 0)
  live slots = List.filled_by(@ids.size, index => Slot { id: @ids[index], index })

  fn add_step() {
    id = Random.below(step_id_limit)
    @wording.steps.add().id.set(id)
    Window.focus("step-{id}")
  }

  fn move_step(from: Size, to: Size) {
    step = @wording.steps.remove(from)
    @wording.steps.insert(to, step)
  }

  fn remove_step(index: Size) {
    id = @ids[index]
    @last_order = with_removed(@ids, @order)
    step = @wording.steps.remove(index)
    if step.text.text().is_blank() and step.caution.text().is_blank() { return }
    @removals.push(Removal { id, number: index + 1, step })
  }

  // A discard or a save elsewhere may bring a step back, and a new step may take the last room.
  task withdraw_offers {
    restart on @ids

    @removals.retain(removal => not @ids.has(removal.id) and @ids.size < max_steps)
  }

  for removal in @removals {
    <UndoOffer
      number={removal.number}
      on.answer={
        if value {
          @wording.steps.insert(place_of(removal.id, @order, @ids), removal.step)
        }
        @removals.retain(other => other.id != removal.id)
      }
    />
  }
  for warning in warnings if not @ids.has(warning.step.id) key warning.flag.number {
    <div class="gone-step">
      <p>"This warning is on a step that's gone. It said: “{warning.step.text}”"</p>
      <FlagStory flag={warning.flag}/>
    </div>
  }
  <Sortable
    class="step-editors"
    items={@slots}
    id={slot => slot.id}
    name={slot => "step {slot.index + 1}"}
    label="Steps"
    by_handle_only={true}
    on.move={move_step(value.from.index, value.to.index)}
  >
    view row(slot) {
      <StepFields
        step={edit @wording.steps[slot.index]}
        slot={slot}
        snags={snags.filter(snag => snag.step.id == slot.id)}
        warnings={warnings.filter(warning => warning.step.id == slot.id)}
        on.remove={remove_step(slot.index)}
      />
    }
  </Sortable>
  <button type="button" class="add-step" disabled={@slots.size >= max_steps} on.click={add_step()}>
    <Icon name={icons.plus}/>"Add a step"
  </button>
}

view StepFields(edit step: Draft<Step>, slot: Slot, snags: [Snag], warnings: [Concern], on.remove) {
  live number = slot.index + 1
  var wants_caution = false

  <span class="step-number">"{@number}"</span>
  <div class="step-body">
    if @wants_caution or not @step.caution.text().is_empty() {
      <label>
        "Caution"
        <textarea
          id="caution-{slot.id}"
          class="caution"
          aria-label="Caution for step {@number}"
          placeholder="What could hurt someone, or freeze a line?"
          value={edit @step.caution}
          on.input={@wants_caution = true}
        ></textarea>
      </label>
    }
    <textarea id="step-{slot.id}" aria-label="Step {@number}" value={edit @step.text}></textarea>
    for index, snag in snags key index {
      <MarkNote tester={snag.tester} mark={:needed_help(snag.note)}/>
    }
    if snags.first() is some(snag) and snag.step.text != @step.text.text() {
      <small class="muted">"It said: “{snag.step.text}”"</small>
    }
    for warning in warnings key warning.flag.number { <FlagStory flag={warning.flag}/> }
    if warnings.first() is some(warning) and warning.step.text != @step.text.text() {
      <small class="muted">"When it was flagged, it said: “{warning.step.text}”"</small>
    }
    <div class="row step-tools">
      if not @wants_caution and @step.caution.text().is_empty() {
        <button
          type="button"
          class="ghost small"
          aria-label="Add a caution to step {@number}"
          on.click={
            @wants_caution = true
            Window.focus("caution-{slot.id}")
          }
        >
          <Icon name={icons.triangle_alert}/>"Add a caution"
        </button>
      }
      <button
        type="button"
        class="ghost small end"
        aria-label="Remove step {@number}"
        on.click={on.remove()}
      >
        "Remove"
      </button>
    </div>
  </div>
}
