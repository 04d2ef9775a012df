// How a trial's marks are shown.
import icons { Icon }
import ../../share/marks { Mark }

table tone(mark: Mark) -> Literal {
  :unmarked       => "unmarked"
  :clear          => "clear"
  :needed_help(_) => "stuck"
}

// Says how many marks there are of each kind, as in "3 clear, 1 needed help".
pub fn describe_marks(marks: [Mark]) -> Text {
  counts = [
    (marks.count(mark => mark is :clear), "clear"),
    (marks.count(mark => mark is :needed_help(_)), "needed help"),
    (marks.count(mark => mark is :unmarked), "not marked"),
  ]
  counts.filter(it => it.0 > 0).map(((count, label)) => "{count} {label}").join(", ")
}

// A numbered square for each step, which shows at a glance where the trouble was.
pub view MarkStrip(marks: [Mark]) {
  <span class="mark-strip" role="img" aria-label={describe_marks(marks)}>
    for index, mark in marks key index { <span class={tone(mark)}>"{index + 1}"</span> }
  </span>
}

pub view MarkNote(tester: Str, mark: Mark) {
  if mark is :clear {
    <p class="mark-note clear"><Icon name={icons.check}/><span>"Clear to {tester}"</span></p>
  } else if mark is :needed_help(note) {
    <HelpNote subject={tester} note={note}/>
  }
}

pub view HelpNote(subject: Str, note: Str) {
  <p class="mark-note stuck">
    <Icon name={icons.hand}/>
    <span>
      <b>"{subject} needed help"</b>
      if not note.is_blank() { ": {note}" }
    </span>
  </p>
}
