// Asks someone why, before they do something that's kept on the record.
import widgets/dialog
import ../../share/wording { Reason }

pub view ReasonDialog(
  question: Str,
  effect: Str,
  accept: Str,
  label: Str = "Why?",
  on.give: Reason,
  on.close,
) {
  action give(reason: Reason) {
    skip if running

    await on.give(reason)
  }

  <dialog.AlertDialog aria-label="Give a reason" on.close={on.close()}>
    <form on.submit={give(form)}>
      <h2>{question}</h2>
      <p>{effect}</p>
      <label>{label} <textarea name="reason" required autofocus></textarea></label>
      <footer>
        <button type="button" on.click={on.close()}>"Cancel"</button>
        <button class="primary">{accept}</button>
      </footer>
    </form>
  </dialog.AlertDialog>
}
