// A card for each thing that's waiting for someone, with a link to where they can do it.
import icons { Icon }
import ../../src/agenda { Duty, OwnTrial, Task }
import ./badges { DueDate }

table button_label(duty: Duty) -> Str {
  :confirm   => "Check the marks"
  :supervise => "Watch the trial"
  :arrange   => "Pick a tester"
  :decide    => "See the flags"
  :reassign  => "Reassign"
  :revise    => "Revise"
  :write     => "Write"
  :chase     => "Open"
}

fn explain(item: Task) -> Text {
  (author, tester) = (item.summary.author, item.trial?.tester else "")
  match item.duty {
    :confirm => "{tester} has handed in their marks."
    :supervise => "{tester} is testing {author}'s steps."
    :arrange => "{author} has handed in version {item.summary.latest_version}."
    :decide => count_flags(item)
    :reassign => "{author} has left, so it needs another author."
    :revise => "Version {item.summary.latest_version} has come back to you."
    :write => "Write up what you were taught."
    :chase => "{author} hasn't handed it in."
  }
}

fn count_flags(item: Task) -> Text {
  "{item.flags.with_noun("flag is", "flags are")} waiting for a decision."
}

pub view RoutineTask(item: Task) {
  id = item.summary.id
  link: Href = match (item.duty, item.trial) {
    (_, some(report)) => "/trials/{id}/{report.card.tester_id}"
    (:write | :revise, _) => "/routines/{id}/write"
    else => "/routines/{id}"
  }

  has_flags_too = item.flags > 0 and item.duty is not :decide

  <li class="card">
    <div>
      <strong>{item.summary.title}</strong>
      <p class="muted">{explain(item)}</p>
      if has_flags_too { <p class="muted">{count_flags(item)}</p> }
    </div>
    <DueDate summary={item.summary}/>
    if has_flags_too {
      <a class="button" href="/routines/{id}">{button_label(:decide)}</a>
    }
    <a class="button" href={link}>{button_label(item.duty)}<Icon name={icons.arrow_right}/></a>
  </li>
}

pub view TrialTask(trial: OwnTrial) {
  card = trial.report.card

  <li class="card">
    <div>
      <strong>{trial.title}</strong>
      <p class="muted">"{trial.report.senior} has asked you to test this."</p>
    </div>
    <a class="button" href="/trials/{card.routine_id}/{card.tester_id}">
      "Go to your trial"<Icon name={icons.arrow_right}/>
    </a>
  </li>
}
