// Rows for the tests that build a State by hand, with no server.
import server/private_rows { Private }
import ../share/assignment { Details }
import ../share/marks { Mark, Status }
import ../share/wording { Step, Wording }
import ./state { Closing, Routine, Trial, Version }

pub fn routine_by(author_id: Str, past_authors: List<Text> = []) -> Routine {
  details = Details { title: "Bleed the loop" }
  Routine { details, author_id, past_authors, assigned_by: "sam", assigned_at: Moment.epoch() }
}

pub fn version_by(author_id: Str, first_step: Str = "Open it", step_count: Size = 2) -> Version {
  words = Wording { steps: [Step { id: 1, text: first_step }, Step { id: 2, text: "Close it" }] }
  Version {
    title: "Bleed the loop",
    wording: Private(author_id, words),
    step_count,
    handed_in_at: Moment.epoch(),
  }
}

pub fn trial(status: Status, marks: List<Mark> = [:clear, :clear], version: Int = 1) -> Trial {
  closing = if status.is_open {
    none
  } else {
    some(Closing { senior_id: "sam", at: Moment.epoch() })
  }

  Trial { version, marks, status, arranged_by: "sam", arranged_at: Moment.epoch(), closing }
}

pub const blank: List<Mark> = [:unmarked, :unmarked]
