// How each apprentice is getting on, for the seniors.
import avatar { Avatar }
import extra/data_table
import ../../src/apprentices { Figures }
import ./layout { Shell }

view ApprenticesScreen() at "/apprentices" in Shell {
  live everyone = await Server.apprentices.standings()
  live columns = [
    data_table.column("name", "Apprentice"),
    data_table.column("in_progress", "In progress"),
    data_table.column("tested", "Tested"),
    data_table.column("passed", "Passed", cell_class: "wrap", has_data: false),
  ]
  live table = data_table.table(@everyone, it => it.id, @columns, default_sort: "name")

  <title>"Apprentices"</title>
  <header>
    <hgroup>
      <h1>"Apprentices"</h1>
      <p>"An apprentice passes a routine when someone else can follow their words."</p>
    </hgroup>
  </header>
  <data_table.Table
    table={@table}
    label="Apprentices"
    empty="No apprentices have been invited yet."
  >
    view cell(figures, field) {
      match field {
        "name" => <span class="row"><Avatar name={figures.name}/><b>{figures.name}</b></span>
        "passed" => <PassedRoutines figures={figures}/>
        else => "{@table.cell_text(figures, field)}"
      }
    }
  </data_table.Table>
  if @table.page_count > 1 { <data_table.Footer table={@table}/> }
}

view PassedRoutines(figures: Figures) {
  <span class="row badges">
    if figures.passed.is_empty() { <span class="muted">"None yet"</span> }
    for routine in figures.passed {
      <a class="badge success" href="/routines/{routine.id}">{routine.title}</a>
    }
  </span>
}
