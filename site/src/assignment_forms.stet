// The forms in which a senior says what a routine is, and who will write it.
import calls
import editing { Draft }
import widgets/dialog
import widgets/toasts
import ../../share/assignment { Area, Details }
import ../../src/apprentices
import ./layout { Field }
import ../../src/managing
import ../../src/routines { Summary }

pub view AssignDialog(on.close) {
  var draft = Draft<Details>.blank()

  <dialog.AlertDialog aria-label="New routine" on.close={on.close()}>
    <form
      edits={edit @draft}
      key={1}
      on.submit={
        _ = await Server.routines.assign(form)
        toasts.show("The routine is assigned.", kind: :success)
        on.close()
      }
    >
      <h2>"What have you taught?"</h2>
      <DetailFields details={edit @draft}/>
      <AuthorField/>
      <footer>
        <button type="button" on.click={on.close()}>"Cancel"</button>
        <button class="primary">"Assign"</button>
      </footer>
    </form>
  </dialog.AlertDialog>
}

pub view DetailsDialog(id: Str, details: Details, on.close) {
  var draft = Draft.of(details)

  <dialog.AlertDialog aria-label="Details" on.close={on.close()}>
    <form
      edits={edit @draft}
      key={id}
      on.submit={
        await Server.managing.change_details(id, form)
        on.close()
      }
    >
      <h2>"This routine's details"</h2>
      <DetailFields details={edit @draft}/>
      <footer>
        <button type="button" on.click={on.close()}>"Cancel"</button>
        <button class="primary">"Save"</button>
      </footer>
    </form>
  </dialog.AlertDialog>
}

pub view ReassignDialog(summary: Summary, on.close) {
  live decision = calls.deciding_on(summary)

  <dialog.Dialog aria-label="Another author" on.close={on.close()}>
    <form
      on.submit={
        await Server.managing.reassign(@decision.seen, form)
        on.close()
      }
    >
      <h2>"Who takes over from {summary.author}?"</h2>
      <p>
        "They'll start from the latest version. A draft that hasn't been handed in is discarded."
      </p>
      <AuthorField/>
      <footer>
        <button type="button" on.click={on.close()}>"Cancel"</button>
        <button class="primary">"Reassign"</button>
      </footer>
    </form>
  </dialog.Dialog>
}

view DetailFields(edit details: Draft<Details>) {
  <Field
    label="Name of the routine"
    value={edit @details.title}
    placeholder="Switch to the standby circulation pump"
    required
    autofocus
  />
  <div class="columns field-pair">
    <label>
      "Part of the system"
      <select value={edit @details.area}>
        for area in Area.all key area { <option value={area.name}>{area.label}</option> }
      </select>
    </label>
    <Field label="First version due" type="date" value={edit @details.due}/>
  </div>
  <label>
    "Note to the author"
    <textarea
      value={edit @details.brief}
      placeholder="Optional. Testers never see this."
    ></textarea>
  </label>
}

view AuthorField() {
  live found = Server.apprentices.list()

  <div>
    <label>
      "Who will write it"
      <select name="author_id" required>
        <option value="">"Choose an apprentice"</option>
        for apprentice in @found else [] {
          <option value={apprentice.id}>{apprentice.name}</option>
        }
      </select>
    </label>
    if @found?.is_empty() == true {
      <small>"There's nobody to choose yet. " <a href="/people">"Invite an apprentice"</a></small>
    }
  </div>
}
