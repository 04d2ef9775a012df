// Says what a routine is waiting for, and offers the button for it to whoever can press it.
import calls
import ../../src/history { FreshTesters, Record }
import ../../src/supervising
import ./assignment_forms { ReassignDialog }

pub view NextMove(record: Record, testers: FreshTesters) {
  live summary = record.summary
  var is_reassigning = false

  <div class="card next-move">
    <p>{explain(record)}</p>
    if record.is_stalled and record.may_manage {
      <button class="primary" on.click={@is_reassigning = true}>"Pick another author"</button>
    }
    if record.open_trial is some(report) {
      <a class="button primary" href="/trials/{@summary.id}/{report.card.tester_id}">
        "Open the trial"
      </a>
    }
    if record.versions.any(version => version.outcome is :in_handbook) {
      <a class="button" href="/handbook/{@summary.id}">"See it in the handbook"</a>
    }
    if record.may_write {
      <a
        class="button"
        class.primary={@summary.stage is :writing | :revising}
        href="/routines/{@summary.id}/write"
      >
        if record.versions.is_empty() { "Write the steps" } else { "Revise the steps" }
      </a>
    }
    if testers.count == 0 and @summary.stage is :writing | :needs_tester | :revising {
      <p class="alert warning">
        "There's no apprentice left who can test this. It can pass once a new one joins."
      </p>
    } else if record.may_arrange {
      <ArrangeForm record={record} testers={testers}/>
    }
  </div>
  if @is_reassigning {
    <ReassignDialog summary={@summary} on.close={@is_reassigning = false}/>
  }
}

fn explain(record: Record) -> Text {
  (author, latest) = (record.summary.author, record.summary.latest_version)
  tester = record.open_trial?.tester else ""
  if record.is_stalled {
    return "{author} has left, so this routine needs another author."
  }

  match record.summary.stage {
    :writing => "{author} is writing the first version."
    :needs_tester => "Version {latest} is ready for a senior to arrange its trial."
    :in_trial => "{tester} is testing version {latest}."
    :to_confirm => "{tester} has marked every step. A senior has to confirm the trial."
    :revising => "Version {latest} is back with {author} to revise."
    :passed => "Version {latest} passed. Someone else could follow it."
    :retired => "This routine is retired, so it isn't in the handbook."
  }
}

view ArrangeForm(record: Record, testers: FreshTesters) {
  live summary = record.summary
  live is_first_try = @summary.stage is :needs_tester
  live decision = calls.deciding_on(@summary.latest_version)

  <form class="row" on.submit={await Server.supervising.arrange(@summary.id, @decision.seen, form)}>
    <div>
      <select name="tester_id" aria-label="Tester" required>
        <option value="">"Choose a tester"</option>
        for tester in testers.choices { <option value={tester.id}>{tester.name}</option> }
      </select>
    </div>
    <button class.primary={@is_first_try}>
      if @is_first_try { "Arrange the trial" } else { "Try it again unchanged" }
    </button>
  </form>
}
