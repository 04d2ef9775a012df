// Characters that a reader can't see, which come from a slip of the thumb or from pasted text.
import ../share/wording { Step, Wording }
import ./routines { check_title }
import ./rows { routine_by }
import ./state { State }

table Unseen  | text: Str {
  space       | " "
  tab         | "\t"
  line_break  | "\n"
  no_break    | "\u{A0}"
  wide        | "\u{3000}"
  zero_width  | "\u{200B}"
  joiner      | "\u{2060}"
  order_mark  | "\u{FEFF}"
  direction   | "\u{200E}"
  soft_hyphen | "\u{AD}"
}

fn run_of(parts: [Unseen]) -> Text { parts.map(it => Text(it.text)).join("") }

test "a name is taken however it's padded, and another name is still free" (
  before: [Unseen; 2],
  between: [Unseen; 2],
  after: [Unseen; 2],
) {
  var db = State {}
  db.routines.insert("r", routine_by("ann"))
  padded = "{run_of(before)}Bleed{run_of(between)} the loop{run_of(after)}"
  expect check_title(db, "new", padded) fails _
  check_title(db, "new", "{padded}s")
}

test "a step is unchanged however it's padded, unless its words, caution or id differ" (
  parts: [Unseen; 3],
) {
  (pad, step) = (run_of(parts), Step { id: 1, text: "Shut it", caution: "Very hot" })
  padded = Step { id: 1, text: "{pad}Shut{pad} it{pad}", caution: "{pad}Very {pad}hot{pad}" }
  expect padded.is_unchanged_from(step) and step.is_unchanged_from(padded)
  for other in [
    Step { ..step, id: 2 },
    Step { ..step, text: "Shutit" },
    Step { ..step, text: "shut it" },
    Step { ..step, caution: pad },
  ] {
    expect not padded.is_unchanged_from(other)
  }
}

test "text that shows nothing is blank, and any word in it is kept" (parts: [Unseen; 3]) {
  nothing = run_of(parts)
  typed = Wording {
    needs: nothing,
    steps: [
      Step { id: 1, text: nothing, caution: nothing },
      Step { id: 2, text: "{nothing}Open{nothing}", caution: nothing },
      Step { id: 3, text: nothing, caution: "Hot" },
    ],
  }

  Wording { needs, steps } = typed.tidied()
  expect needs == "" and steps.map(it => it.id) == [2, 3]
  expect steps[0].text.contains("Open") and steps[0].caution == ""
  expect steps[1] == Step { id: 3, caution: "Hot" }
}
