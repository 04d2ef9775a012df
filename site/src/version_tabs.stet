// A routine's versions, each in the words that were tested, with what its testers said of each
// step.
import widgets/tabs
import ../../src/history { TriedVersion }
import ./changes { Changes }
import ./flag_views { FlagStory }
import ./mark_views { MarkNote }
import ./procedure { Procedure }
import ./take_out_note { TakeOutNote }
import ./village_time

pub view VersionTabs(versions: [TriedVersion], title: Str) {
  var chosen: Int? = none
  var shows_changes = false
  live number = @chosen else versions.size

  <tabs.Tabs
    id="versions"
    aria-label="Versions"
    items={versions.map(it => it.number)}
    selected={@number}
    on.select={@chosen = value}
  >
    view label(tab) { "Version {tab}" }
  </tabs.Tabs>
  <tabs.Panel id="versions" class="stack">
    if versions.get(@number - 1) is some(version) {
      previous: read TriedVersion? = versions.get(@number - 2)
      <div class="row">
        <Byline version={version}/>
        if previous is not none {
          <label class="end">
            <input type="checkbox" role="switch" checked={edit @shows_changes}/>"Show changes"
          </label>
        }
      </div>
      if version.take_out is some(notice) { <TakeOutNote notice={notice}/> }
      if version.title != title {
        <p class="muted">"It was handed in as “{version.title}”."</p>
      }
      if not version.change_note.is_blank() {
        <p class="note"><b>"What changed: "</b>{version.change_note}</p>
      }
      if @shows_changes and previous is some(earlier) {
        <Changes before={earlier.wording} after={version.wording}/>
      } else {
        <MarkedSteps version={version}/>
      }
    }
  </tabs.Panel>
}

view Byline(version: TriedVersion) {
  <p class="row badges byline">
    match version.outcome {
      :undecided => <span class="badge">"No confirmed trial"</span>
      :needed_help => <span class="badge warning">"Needed help"</span>
      :passed_earlier => <span class="badge">"Passed, no longer in the handbook"</span>
      :in_handbook => <span class="badge success">"In the handbook"</span>
    }
    <small class="muted">"By {version.author}, {village_time.date(version.handed_in_at)}"</small>
  </p>
}

// Only marks that a senior has confirmed are shown here. The rest are on their trial's own screen.
view MarkedSteps(version: TriedVersion) {
  <Procedure wording={version.wording} key={version.number}>
    view below(index) {
      for report in version.reports if report.card.status is :confirmed key report.card.tester_id {
        <MarkNote tester={report.tester} mark={report.card.marks[index]}/>
      }
      for flag in version.flags if flag.index == index key flag.number { <FlagStory flag={flag}/> }
    }
  </Procedure>
}
