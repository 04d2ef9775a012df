// The question that a senior is asked before confirming a trial. It shows them, in this order:
// 1. the take-out that this pass would follow, first so that the flags can't push it out of sight
// 2. the steps that were handed in as needing help, and are now clear
// 3. what confirming will do
// 4. the warnings and waiting flags that this pass would leave behind.
//
// The server stops them once if the take-out or the flags aren't as they were `Shown`. The marks
// and their send-backs are checked by the scorecard, as for every other decision about a trial.
import calls { Seen }
import locale
import widgets/dialog
import ../../share/marks { Mark, are_all_clear }
import ../../share/wording { as_read }
import ../../src/flag_reports { Concern }
import ../../src/take_outs { Reminder }
import ../../src/trials { AtStake }
import ./take_out_note { describe_take_out }

// The tally of the routine's flags, and the version that was taken out, as the question had them.
pub data Shown { tally: Seen<Int>, take_out: Seen<Int?> }

// Returns what the senior was shown if they say yes, and otherwise none.
pub fn ask(tester: Str, marks: [Mark], turned_clear: [Int], at_stake: AtStake) -> Shown? {
  // allow(unchecked-edit): they read these in the question, whose words stay fixed while it's open.
  shown = Shown { tally: Seen.of(at_stake.tally), take_out: Seen.of(at_stake.take_out?.number) }
  is_accepted = await dialog.confirm(
    "Did you watch {tester}, and do these marks match what you saw?",
    detail: paragraphs(marks, turned_clear, at_stake).join("\n\n"),
    accept: "Yes, confirm",
  )

  if is_accepted { shown } else { none }
}

fn paragraphs(marks: [Mark], turned_clear: [Int], at_stake: AtStake) -> List<Text> {
  sentences: List<Text?> = [
    name_turned_clear(turned_clear),
    describe_effect(marks),
    introduce(at_stake.concerns),
  ]
  remind(at_stake.take_out)
    + [sentences.filter_map(it => it).join(" ")]
    + at_stake.concerns.map(it => as_read(describe_concern(it)))
}

fn remind(take_out: Reminder?) -> List<Text> {
  Reminder { number, notice } = take_out else return []
  story = notice.map(describe_take_out) else "Version {number} was taken out of the handbook."
  [as_read(story), "Check that this version doesn't have the same mistake."]
}

fn name_turned_clear(indexes: [Int]) -> Text? {
  numbers = locale.list(indexes.map(index => "{index + 1}"))
  match indexes.size {
    0 => none
    1 => "Step {numbers} was handed in earlier as needing help, and is now clear."
    else => "Steps {numbers} were handed in earlier as needing help, and are now clear."
  }
}

fn describe_effect(marks: [Mark]) -> Text {
  if are_all_clear(marks) {
    "This version will pass, and go in the handbook."
  } else {
    "It will go back to its author to revise."
  }
}

fn introduce(concerns: [Concern]) -> Text? {
  version = try concerns.first()?.flag.version
  "The {concerns.size.with_noun("flag", "flags")} on version {version} won't move to it, so check that it doesn't have the same mistakes."
}

fn describe_concern(concern: Concern) -> Text {
  flag = concern.flag
  place = "step {flag.index + 1}, “{concern.step.text}”"
  match flag.decision {
    some(warning) => "{warning.senior}'s warning on {place}: {warning.words}"
    none => "{flag.flagger}'s waiting flag on {place}: {flag.note}"
  }
}
