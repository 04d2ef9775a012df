// What the tester presses during a trial.
import calls
import icons { Icon }
import widgets/dialog
import ../../share/marks { Mark }
import ../../share/wording { Note }
import ../../src/trials { Scorecard }
import ./mark_views { MarkNote }

pub view MarkButtons(id: Str, index: Int, mark: Mark) {
  var is_explaining = false

  // Clear may have been a slip, so the note that it replaced is offered again.
  var cleared_note = ""
  live note: Text = if mark is :needed_help(text) { text } else { "" }

  <div class="mark-buttons">
    <button
      class="clear"
      aria-label="Step {index + 1} was clear"
      aria-pressed={mark is :clear}
      on.click={
        if mark is :needed_help(text) { @cleared_note = text }
        await Server.trials.mark(id, index, :clear)
      }
    >
      <Icon name={icons.check}/>"Clear"
    </button>
    <button
      class="stuck"
      aria-label="Step {index + 1} needed help"
      aria-pressed={mark is :needed_help(_)}
      on.click={@is_explaining = true}
    >
      <Icon name={icons.hand}/>"Needed help"
    </button>
  </div>
  if not @note.is_blank() { <MarkNote tester="You" mark={mark}/> }
  if @is_explaining {
    <HelpDialog
      id={id}
      index={index}
      saved={if mark is :clear { @cleared_note } else { @note }}
      on.close={@is_explaining = false}
    />
  }
}

// The note is optional, so that nobody with cold hands presses Clear just to avoid typing.
view HelpDialog(id: Str, index: Int, saved: Str, on.close) {
  action save(note: Note) {
    skip if running

    await Server.trials.mark(id, index, :needed_help(note))
    await on.close()
  }

  <dialog.AlertDialog aria-label="Help with step {index + 1}" on.close={on.close()}>
    <form on.submit={save(form)}>
      <h2>"Step {index + 1}"</h2>
      <label>
        "Where did you get stuck?"
        <textarea
          name="note"
          value={saved}
          placeholder="Optional, but it helps the author"
          autofocus
        ></textarea>
      </label>
      <footer>
        <button type="button" on.click={on.close()}>"Cancel"</button>
        <button class="primary">"Mark as needing help"</button>
      </footer>
    </form>
  </dialog.AlertDialog>
}

pub view HandInButton(card: Scorecard) {
  live decision = calls.deciding_on(card)

  <button
    class="primary end"
    disabled={card.marks.has(:unmarked)}
    on.click={await Server.trials.hand_in(@decision.seen)}
  >
    "Hand in my marks"
  </button>
}
