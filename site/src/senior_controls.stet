// What a senior presses to decide a trial.
import calls
import router
import widgets/dialog
import ../../share/marks { are_all_clear }
import ../../share/wording { Reason }
import ../../src/supervising
import ../../src/trials { Scorecard }

table Objection | label: Str  | effect: Str {
  send_back     | "Send back" | "The tester can change their marks, and hand them in again."
  set_aside     | "Set aside" | "The trial won't count, and this tester can't try the routine again."
}

pub view SeniorButtons(card: Scorecard, tester: Str) {
  live decision = calls.deciding_on(card)
  var objection: Objection? = none

  <div class="row end">
    if card.status is :arranged {
      <button
        on.click={
          await Server.supervising.call_off(@decision.seen)
          router.replace("/routines/{card.routine_id}")
        }
      >
        "Call off"
      </button>
    } else if card.status.is_open {
      <button class="ghost" on.click={@objection = :set_aside}>"Set aside…"</button>
    }
    if card.status is :handed_in {
      <button on.click={@objection = :send_back}>"Send back…"</button>
      <button
        class="primary"
        on.click={
          if await ask_to_confirm(tester, are_all_clear(card.marks)) {
            await Server.supervising.confirm(@decision.seen)
          }
        }
      >
        "Confirm the trial"
      </button>
    }
  </div>
  if @objection is some(objection) and card.status.is_open {
    <ReasonDialog
      objection={objection}
      on.close={@objection = none}
      on.give={
        match objection {
          :send_back => await Server.supervising.send_back(@decision.seen, value)
          // allow(unchecked-edit): the marks keep changing as the senior watches.
          :set_aside => await Server.supervising.set_aside(calls.Seen.of(card), value)
        }
        if @objection == objection { @objection = none }
      }
    />
  }
}

fn ask_to_confirm(tester: Str, will_pass: Bool) -> Bool {
  effect = if will_pass {
    "This version will pass, and go in the handbook."
  } else {
    "It will go back to its author to revise."
  }

  await dialog.confirm(
    "Did you watch {tester}, and do these marks match what you saw?",
    detail: effect,
    accept: "Yes, confirm",
  )
}

view ReasonDialog(objection: Objection, on.give: Reason, on.close) {
  action give(reason: Reason) {
    skip if running

    await on.give(reason)
  }

  <dialog.AlertDialog aria-label="Give a reason" on.close={on.close()}>
    <form on.submit={give(form)}>
      <h2>"{objection.label} this trial?"</h2>
      <p>{objection.effect}</p>
      <label>"Why?" <textarea name="reason" required autofocus></textarea></label>
      <footer>
        <button type="button" on.click={on.close()}>"Cancel"</button>
        <button class="primary">{objection.label}</button>
      </footer>
    </form>
  </dialog.AlertDialog>
}
