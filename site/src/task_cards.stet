// A card for each thing that's waiting for someone, with a link to where they can do it.
import icons { Icon }
import ../../src/agenda { Duty, OwnTrial, Task }
import ./badges { DueDate }

table button_label(duty: Duty) -> Str {
  :confirm   => "Check the marks"
  :supervise => "Watch the trial"
  :arrange   => "Pick a tester"
  :reassign  => "Reassign"
  :revise    => "Revise"
  :write     => "Write"
  :chase     => "Open"
}

fn explain(item: Task) -> Text {
  (author, tester) = (item.summary.author, item.trial?.tester else "")
  match item.duty {
    :confirm => "{tester} has handed in their marks."
    :supervise => "{tester} is testing {author}'s steps."
    :arrange => "{author} has handed in version {item.summary.latest_version}."
    :reassign => "{author} has left, so it needs another author."
    :revise => "Version {item.summary.latest_version} has come back to you."
    :write => "Write up what you were taught."
    :chase => "{author} hasn't handed it in."
  }
}

pub view RoutineTask(item: Task) {
  id = item.summary.id
  link: Href = match (item.duty, item.trial) {
    (_, some(report)) => "/trials/{id}/{report.card.tester_id}"
    (:write | :revise, _) => "/routines/{id}/write"
    else => "/routines/{id}"
  }

  <li class="card">
    <div><strong>{item.summary.title}</strong><p class="muted">{explain(item)}</p></div>
    <DueDate summary={item.summary}/>
    <a class="button" href={link}>{button_label(item.duty)}<Icon name={icons.arrow_right}/></a>
  </li>
}

pub view TrialTask(trial: OwnTrial) {
  card = trial.report.card

  <li class="card">
    <div>
      <strong>{trial.title}</strong>
      <p class="muted">"{trial.report.senior} has asked you to test this."</p>
    </div>
    <a class="button" href="/trials/{card.routine_id}/{card.tester_id}">
      "Go to your trial"<Icon name={icons.arrow_right}/>
    </a>
  </li>
}
