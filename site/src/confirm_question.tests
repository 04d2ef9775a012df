// A scene reads the question with its line breaks collapsed, so this says where they are.
// src/confirming.tests has the rest.
import messages
import ../../share/wording { Step }
import ../../src/flag_reports { FlagReport }

with Intl = messages.English {}

fn waiting_flag(index: Size, note: Str) -> Concern {
  flag = FlagReport {
    id: "r",
    version: 1,
    number: index + 1,
    index,
    note,
    flagger: "Kit",
    at: Moment.epoch(),
    fate: :waiting,
    decision: none,
    lifting: none,
  }

  Concern { step: Step { id: index, text: "Shut it" }, flag }
}

test "the take-out and each flag have paragraphs of their own, which a note can't break up" {
  at_stake = AtStake {
    concerns: [waiting_flag(0, "It's\n\nblue"), waiting_flag(1, "It sticks")],
    take_out: Reminder { number: 1, notice: none },
  }

  expect paragraphs([:clear, :clear], [0], at_stake) == [
    "Version 1 was taken out of the handbook.",
    "Check that this version doesn't have the same mistake.",
    "Step 1 was handed in earlier as needing help, and is now clear. This version will pass, and go in the handbook. The 2 flags on version 1 won't move to it, so check that it doesn't have the same mistakes.",
    "Kit's waiting flag on step 1, “Shut it”: It's blue",
    "Kit's waiting flag on step 2, “Shut it”: It sticks",
  ]
}
