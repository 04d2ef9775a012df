// The list of routines.
import ../../src/routines
import ./layout { Shell }

view RoutinesScreen() at "/" in Shell {
  live summaries = await Server.routines.list()

  <h1>"Routines"</h1>
  if @summaries.is_empty() { <p class="empty">"No routines have been assigned yet."</p> }
  <ul class="list">
    for summary in @summaries { <li>"{summary.details.title} ({summary.author})"</li> }
  </ul>
}
