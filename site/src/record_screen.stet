// One routine: what it's waiting for, and every version and trial that it has had.
import ../../src/history { FreshTesters, Record }
import ./badges { StageBadge }
import ./layout { Shell }
import ./manage_menu { ManageMenu }
import ./mark_views { MarkStrip }
import ./next_move { NextMove }
import ./open_flags { OpenFlags }
import ./version_tabs { VersionTabs }
import ./village_time

view RecordScreen(id: Text) at "/routines/{id}" in Shell {
  live record = await Server.history.record(id)
  live testers = await Server.history.fresh_testers(id)
  live summary = @record.summary

  <title>{@summary.title}</title>
  <header>
    <hgroup>
      <p class="eyebrow">{@summary.area.label}</p>
      <h1>{@summary.title}</h1>
      <p>
        "Its author is {@summary.author}. {@record.assigned_by} assigned it on {village_time.date(@record.assigned_at)}."
      </p>
    </hgroup>
    <StageBadge summary={@summary}/>
    if @record.may_manage { <ManageMenu record={@record}/> }
  </header>
  <NextMove record={@record} testers={@testers}/>
  <OpenFlags record={@record}/>
  <div class="record">
    <div class="stack">
      if @record.versions.is_empty() {
        <p class="empty">"No version has been handed in yet."</p>
      } else {
        <VersionTabs versions={@record.versions} title={@summary.title}/>
      }
    </div>
    <aside>
      <TrialList record={@record}/>
      <TestersLeft testers={@testers}/>
      if not @record.details.brief.is_blank() {
        <div><h2>"Note to the author"</h2><p class="note">{@record.details.brief}</p></div>
      }
    </aside>
  </div>
}

view TrialList(record: Record) {
  live reports = record.versions.flat_map(version => version.reports).reversed()

  <div>
    <h2>"Trials"</h2>
    if @reports.is_empty() { <p class="muted">"Nobody has tried it yet."</p> }
    <ul class="list trial-list">
      for report in @reports key report.card.tester_id {
        card = report.card
        <li>
          <div>
            <a href="/trials/{card.routine_id}/{card.tester_id}">
              "{report.tester}, version {card.version}"
            </a>
            <small>"{card.status.label} · {village_time.date(report.at)}"</small>
            <MarkStrip marks={card.marks}/>
          </div>
        </li>
      }
    </ul>
  </div>
}

view TestersLeft(testers: FreshTesters) {
  <div class="fresh-testers">
    <h2>"{testers.count.with_noun("tester", "testers")} left"</h2>
    if not testers.choices.is_empty() { <p>{testers.choices.map(it => it.name).join(", ")}</p> }
    <small class="muted">"Each apprentice can try a routine only once."</small>
  </div>
}
