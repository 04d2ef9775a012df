// The words of a procedure.
import json { Json }
import unicode

pub const max_steps = 60
pub const step_id_limit = 1 << 50

pub type Instruction = Text
  where it.char_count() <= 600, "Keep a step to 600 characters, or split it."

pub type Caution = Text where it.char_count() <= 300, "Keep a caution to 300 characters."
pub type Needs = Text where it.char_count() <= 1_000, "Keep this to 1,000 characters."
pub type Note = Text where it.char_count() <= 500, "Keep the note to 500 characters."

pub type Reason = Text
  where not it.is_blank() and it.char_count() <= 500, "Say why, in up to 500 characters."

// A step keeps its id through revisions, so that a tester's note can follow it when it's moved.
pub type StepId = Int where 0 <= it < step_id_limit

pub data Step { key id: StepId, text: Instruction = "", caution: Caution = "" }

pub type Steps = List<Step> where it.size <= max_steps, "A procedure can have up to 60 steps."

// `needs` is what to have at hand before the first step.
pub data Wording { needs: Needs = "", steps: Steps = [] }

// All of a Wording is its author's to set, so the page and the store share the type.
pub Wording is Json

// The words that a reader sees, with one space between each two.
pub fn as_read(text: Str) -> Text {
  var shown = ""
  for c in text.chars {
    if c.is_space() {
      shown.push(' ')
    } else if not unicode.is_default_ignorable(c) {
      shown.push_char(c)
    }
  }

  shown.words().list().join(" ")
}

fn tidy(text: Str) -> Text {
  if as_read(text).is_empty() { "" } else { unicode.trim(text) }
}

// Trims each text, and leaves out the steps that show nothing.
pub fn Wording.tidied(self) -> Wording {
  steps = @steps
    .map(step => Step { id: step.id, text: tidy(step.text), caution: tidy(step.caution) })
    .filter(step => not (step.text.is_empty() and step.caution.is_empty()))
  Wording { needs: tidy(@needs), steps }
}

// Whether every text is the same, character for character, whatever the steps' ids are. Unlike
// `Step.is_unchanged_from`, this counts a doubled space as a difference.
pub fn Wording.has_same_text_as(self, other: Wording) -> Bool {
  @needs == other.needs and @steps.map(without_id) == other.steps.map(without_id)
}

fn without_id(step: Step) -> Step { Step { ..step, id: 0 } }

// Whether this is the same step as one from another version, and a reader would see no change.
pub fn Step.is_unchanged_from(self, other: Step) -> Bool {
  @id == other.id
    and as_read(@text) == as_read(other.text)
    and as_read(@caution) == as_read(other.caution)
}

pub fn Wording.has_distinct_ids(self) -> Bool {
  Set.of(@steps.map(step => step.id)).size == @steps.size
}

test "tidying keeps every step that says something, in order" (typed: Wording) {
  kept = typed.steps.filter(step => not as_read("{step.text}{step.caution}").is_empty())
  expect typed.tidied().steps.map(step => step.id) == kept.map(step => step.id)
  expect typed.tidied().tidied() == typed.tidied()
}

expect not Wording { needs: "A wrench" }.has_same_text_as(Wording {})

expect not Wording { steps: [Step { id: 1, caution: "Hot" }] }.has_same_text_as(Wording {
  steps: [Step { id: 1 }],
})

expect not Wording { needs: "A  wrench" }.has_same_text_as(Wording { needs: "A wrench" })
