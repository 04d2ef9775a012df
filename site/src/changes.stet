// What has changed from one version's words to the next's.
import extra/diff_view
import extra/prose_diff { Paragraph, Span }
import ../../share/wording { Wording }

pub view Changes(before: Wording, after: Wording) {
  <diff_view.Prose
    class="changes"
    before={paragraphs(before)}
    after={paragraphs(after)}
    whole_text={true}
  />
}

fn paragraphs(wording: Wording) -> List<Paragraph> {
  var all = List<Paragraph>()
  if not wording.needs.is_empty() {
    all.push(Paragraph { spans: [Span { text: "Before you start: {wording.needs}" }] })
  }

  for index, step in wording.steps {
    caution = if step.caution.is_empty() { "" } else { "Caution: {step.caution}\n" }
    all.push(Paragraph {
      kind: :other("Step"),
      label: "{index + 1}.",
      spans: [Span { text: "{caution}{step.text}" }],
    })
  }

  all
}
