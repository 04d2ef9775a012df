// The words of a procedure.

pub const max_steps = 60

pub type Instruction = Text
  where it.char_count() <= 600, "Keep a step to 600 characters, or split it."

pub type Caution = Text where it.char_count() <= 300, "Keep a caution to 300 characters."
pub type Needs = Text where it.char_count() <= 1_000, "Keep this to 1,000 characters."
pub type Note = Text where it.char_count() <= 500, "Keep the note to 500 characters."

// A step keeps its id through revisions, so that a tester's note can follow it when it's moved.
pub data Step { key id: Int, text: Instruction = "", caution: Caution = "" }

pub type Steps = List<Step> where it.size <= max_steps, "A procedure can have up to 60 steps."

// `needs` is what to have at hand before the first step.
pub data Wording { needs: Needs = "", steps: Steps = [] }
