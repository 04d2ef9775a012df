// Where an author reads their draft as a tester will, and hands it in.
import calls
import router
import ../../src/writing { Proposal }
import ./changes { Changes }
import ./layout { Shell }
import ./procedure { Procedure }

view ReviewScreen(id: Text) at "/routines/{id}/review" in Shell {
  live review = await Server.writing.review(id)
  live proposal = @review.proposal

  <title>"Read through: {@proposal.title}"</title>
  <article class="reading stack">
    <hgroup>
      <p class="eyebrow">"Version {@proposal.number}, as your tester will see it"</p>
      <h1>{@proposal.title}</h1>
    </hgroup>
    <Procedure wording={@proposal.wording}/>
    if @review.previous is some(previous) and not previous.has_same_text_as(@proposal.wording) {
      <details>
        <summary>"Compare with version {@proposal.number - 1}"</summary>
        <Changes before={previous} after={@proposal.wording}/>
      </details>
    }
    <HandInForm proposal={@proposal} obstacle={@review.obstacle}/>
  </article>
}

view HandInForm(proposal: Proposal, obstacle: Text?) {
  live decision = calls.deciding_on(proposal)

  <form
    class="card"
    on.submit={
      await Server.writing.hand_in(@decision.seen, form)
      router.push("/routines/{proposal.id}")
    }
  >
    if obstacle is some(reason) {
      <p class="alert warning">{reason}</p>
    } else {
      <p>
        "Once you hand these words in, they can't be changed. Any change makes a new version, which needs a trial of its own."
      </p>
      if proposal.number > 1 {
        <label>
          "What did you change?"
          <textarea name="change_note" placeholder="Optional. Testers never see this."></textarea>
        </label>
      }
    }
    <footer>
      <a class="button" href="/routines/{proposal.id}/write">"Keep writing"</a>
      <button class="primary" disabled={obstacle is not none}>
        "Hand in version {proposal.number}"
      </button>
    </footer>
  </form>
}
