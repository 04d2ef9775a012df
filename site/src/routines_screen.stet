// The table of routines, where a senior sees how far each has got and assigns new ones.
import icons { Icon }
import extra/data_table { FilterOption }
import ../../share/assignment { Area }
import ../../share/stage { Stage }
import ../../src/routines { Summary }
import ./assignment_forms { AssignDialog }
import ./badges { StageBadge }
import ./layout { Shell }
import ../../src/account

view RoutinesScreen() at "/routines" in Shell {
  live summaries = await Server.routines.list()
  live me = await Server.account.me()
  var is_assigning = false

  <title>"Routines"</title>
  <header>
    <hgroup>
      <h1>"Routines"</h1>
      <p>"What has been taught, and how far each write-up has got."</p>
    </hgroup>
    if @me.is_senior {
      <button class="primary" on.click={@is_assigning = true}>
        <Icon name={icons.plus}/>"Assign a routine"
      </button>
    }
  </header>
  if @summaries.is_empty() {
    <p class="empty">"No routines have been assigned yet."</p>
  } else {
    <RoutineTable summaries={@summaries}/>
  }
  if @is_assigning { <AssignDialog on.close={@is_assigning = false}/> }
}

view RoutineTable(summaries: List<Summary>) {
  live areas = Area.all.map(area => FilterOption { value: area.name, label: area.label })
  live stages = Stage.all.map(stage => FilterOption { value: stage.name, label: stage.label })
  live columns = [
    data_table.column("title", "Routine", cell_class: "wrap"),
    data_table.column("area", "Part", options: @areas),
    data_table.column("author", "Author"),
    data_table.column("stage", "Stage", options: @stages),
    data_table.column("latest_version", "Version"),
  ]
  live table = data_table.table(summaries, summary => summary.id, @columns, default_sort: "stage")

  <data_table.DataTable table={@table} label="Routines">
    view cell(summary, field) {
      match field {
        "title" => <a class="row-link" href="/routines/{summary.id}">{summary.title}</a>
        "stage" => <StageBadge summary={summary}/>
        "latest_version" if summary.latest_version == 0 => "–"
        else => "{@table.cell_text(summary, field)}"
      }
    }
  </data_table.DataTable>
}
