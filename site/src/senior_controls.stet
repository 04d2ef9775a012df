// What a senior presses to decide a trial.
import calls
import locale
import router
import widgets/dialog
import ../../share/marks { are_all_clear }
import ../../share/wording { as_read }
import ../../src/flag_reports { Concern }
import ../../src/supervising
import ../../src/take_outs { Reminder }
import ../../src/trials { AtStake, Scorecard }
import ./reason_dialog { ReasonDialog }
import ./take_out_note { describe_take_out }

table Objection | label: Str  | effect: Str {
  send_back     | "Send back" | "The tester can change their marks, and hand them in again."
  set_aside     | "Set aside" | "The trial won't count, and this tester can't try the routine again."
}

pub view SeniorButtons(card: Scorecard, tester: Str, turned_clear: [Int], at_stake: AtStake) {
  live decision = calls.deciding_on(card)
  var objection: Objection? = none

  <div class="row end">
    if card.status is :arranged {
      <button
        on.click={
          await Server.supervising.call_off(@decision.seen)
          router.replace("/routines/{card.routine_id}")
        }
      >
        "Call off"
      </button>
    } else if card.status.is_open {
      <button class="ghost" on.click={@objection = :set_aside}>"Set aside…"</button>
    }
    if card.status is :handed_in {
      <button on.click={@objection = :send_back}>"Send back…"</button>
      <button
        class="primary"
        on.click={
          // allow(unchecked-edit): the question shows the flags as they are at this press.
          tally = calls.Seen.of(at_stake.tally)
          // allow(unchecked-edit): and the take-out too.
          take_out = calls.Seen.of(at_stake.take_out?.number)
          if await ask_to_confirm(tester, are_all_clear(card.marks), turned_clear, at_stake) {
            await Server.supervising.confirm(@decision.seen, tally, take_out)
          }
        }
      >
        "Confirm the trial"
      </button>
    }
  </div>
  if @objection is some(objection) and card.status.is_open {
    <ReasonDialog
      question="{objection.label} this trial?"
      effect={objection.effect}
      accept={objection.label}
      on.close={@objection = none}
      on.give={
        match objection {
          :send_back => await Server.supervising.send_back(@decision.seen, value)
          // allow(unchecked-edit): the marks keep changing as the senior watches.
          :set_aside => await Server.supervising.set_aside(calls.Seen.of(card), value)
        }
        if @objection == objection { @objection = none }
      }
    />
  }
}

fn ask_to_confirm(tester: Str, will_pass: Bool, turned_clear: [Int], at_stake: AtStake) -> Bool {
  effect = if will_pass {
    "This version will pass, and go in the handbook."
  } else {
    "It will go back to its author to revise."
  }

  numbers = locale.list(turned_clear.map(index => "{index + 1}"))
  warning: Text = match turned_clear.size {
    0 => ""
    1 => "Step {numbers} was handed in earlier as needing help, and is now clear. "
    else => "Steps {numbers} were handed in earlier as needing help, and are now clear. "
  }

  await dialog.confirm(
    "Did you watch {tester}, and do these marks match what you saw?",
    detail: "{remind(at_stake.take_out)}{warning}{effect}{list_concerns(at_stake.concerns)}",
    accept: "Yes, confirm",
  )
}

// This comes first, so that a long list of flags can't push it out of sight.
fn remind(take_out: Reminder?) -> Text {
  Reminder { number, notice } = take_out else return ""
  story = notice.map(describe_take_out) else "Version {number} was taken out of the handbook."
  "{as_read(story)}\n\nCheck that this version doesn't have the same mistake.\n\n"
}

fn list_concerns(concerns: [Concern]) -> Text {
  concern = concerns.first() else return ""
  lines = concerns.map(it => as_read(describe(it))).join("\n\n")
  " The {concerns.size.with_noun("flag", "flags")} on version {concern.flag.version} won't move to it, so check that it doesn't have the same mistakes.\n\n{lines}"
}

fn describe(concern: Concern) -> Text {
  flag = concern.flag
  place = "step {flag.index + 1}, “{concern.step.text}”"
  match flag.decision {
    some(warning) => "{warning.senior}'s warning on {place}: {warning.words}"
    none => "{flag.flagger}'s waiting flag on {place}: {flag.note}"
  }
}
