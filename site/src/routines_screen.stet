// The list of routines.
import ../../src/routines
import ./layout { Layout }

view RoutinesScreen() at "/" in Layout {
  live summaries = await Server.routines.list()

  <header>
    <h1>"Routines"</h1>
    <button on.click={Server.sign_out("/")}>"Sign out"</button>
  </header>
  if @summaries.is_empty() { <p class="empty">"No routines have been assigned yet."</p> }
  <ul class="list">
    for summary in @summaries { <li>"{summary.details.title} ({summary.author})"</li> }
  </ul>
}
