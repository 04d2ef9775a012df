// What a senior presses to decide a trial.
import calls
import router
import ../../src/supervising
import ../../src/trials { AtStake, Scorecard }
import ./confirm_question
import ./reason_dialog { ReasonDialog }

table Objection | label: Str  | effect: Str {
  send_back     | "Send back" | "The tester can change their marks, and hand them in again."
  set_aside     | "Set aside" | "The trial won't count, and this tester can't try the routine again."
}

pub view SeniorButtons(card: Scorecard, tester: Str, turned_clear: [Int], at_stake: AtStake) {
  live decision = calls.deciding_on(card)
  var objection: Objection? = none

  <div class="row end">
    if card.status is :arranged {
      <button
        on.click={
          await Server.supervising.call_off(@decision.seen)
          router.replace("/routines/{card.routine_id}")
        }
      >
        "Call off"
      </button>
    } else if card.status.is_open {
      <button class="ghost" on.click={@objection = :set_aside}>"Set aside…"</button>
    }
    if card.status is :handed_in {
      <button on.click={@objection = :send_back}>"Send back…"</button>
      <button
        class="primary"
        on.click={
          shown = await confirm_question.ask(tester, card.marks, turned_clear, at_stake) else return
          await Server.supervising.confirm(@decision.seen, shown.tally, shown.take_out)
        }
      >
        "Confirm the trial"
      </button>
    }
  </div>
  if @objection is some(objection) and card.status.is_open {
    <ReasonDialog
      question="{objection.label} this trial?"
      effect={objection.effect}
      accept={objection.label}
      on.close={@objection = none}
      on.give={
        match objection {
          :send_back => await Server.supervising.send_back(@decision.seen, value)
          // allow(unchecked-edit): the marks keep changing as the senior watches.
          :set_aside => await Server.supervising.set_aside(calls.Seen.of(card), value)
        }
        if @objection == objection { @objection = none }
      }
    />
  }
}
