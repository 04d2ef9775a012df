// The handbook's contents, to browse or to search.
import icons { Icon }
import text_search
import ../../share/assignment { Area }
import ../../src/handbook { Entry }
import ./layout { Shell }
import ./village_time

view HandbookScreen(edit search: Text = "") at "/handbook" in Shell {
  live entries = await Server.handbook.entries()
  live found = @entries.filter(entry => is_match(entry, @search))

  <title>"Handbook"</title>
  <header>
    <hgroup>
      <h1>"The crew's handbook"</h1>
      <p>"Someone has carried out each of these from its words alone, with a senior watching."</p>
    </hgroup>
    <div class="row">
      if not @entries.is_empty() {
        <a class="button" href="/handbook/all"><Icon name={icons.printer}/>"Paper copy"</a>
      }
      <a class="button" href="/handbook/pull"><Icon name={icons.file_x}/>"Pages to pull"</a>
    </div>
  </header>
  if @entries.is_empty() {
    <p class="empty">
      "Nothing is in the handbook yet. A procedure appears here when it passes its trial."
    </p>
  } else {
    <input
      type="search"
      aria-label="Search"
      placeholder="Search for a routine, a valve, a tool…"
      value={edit @search}
    />
    if @found.is_empty() { <p class="empty">"No procedure mentions that."</p> }
  }
  for area in Area.all key area {
    chapter = @found.filter(entry => entry.area == area)
    if chapter.is_empty() { continue }
    <section>
      <h2 class="chapter"><AreaIcon area={area}/>{area.label}</h2>
      <EntryCards entries={chapter}/>
    </section>
  }
}

// Each word of the search has to be somewhere in the procedure.
fn is_match(entry: Entry, search: Str) -> Bool {
  steps = entry.wording.steps.map(step => "{step.caution} {step.text}").join(" ")
  text = "{entry.title} {entry.wording.needs} {steps}"
  search.words().list().all(word => text_search.contains(text, word))
}

view AreaIcon(area: Area) {
  match area {
    :heat => <Icon name={icons.flame}/>
    :loops => <Icon name={icons.refresh_cw}/>
    :treatment => <Icon name={icons.flask_conical}/>
    :homes => <Icon name={icons.house}/>
    :emergencies => <Icon name={icons.snowflake}/>
    :other => <Icon name={icons.wrench}/>
  }
}

pub view EntryCards(entries: [Entry]) {
  <ul class="entry-cards">
    for entry in entries {
      <li>
        <a class="card" href="/handbook/{entry.id}" aria-label={entry.title}>
          <strong>{entry.title}</strong>
          if not entry.warnings.is_empty() { <span class="badge warning">"Has a warning"</span> }
          <small class="muted">
            "{entry.wording.steps.size.with_noun("step", "steps")} · {entry.author} · {village_time.date(entry.passed_at)}"
          </small>
        </a>
      </li>
    }
  </ul>
}
