// A senior's menu for one routine.
import calls
import icons { Icon }
import widgets/dialog
import widgets/menus { MenuItem }
import ../../src/history { Record }
import ../../src/managing
import ./assignment_forms { DetailsDialog, ReassignDialog }

pub view ManageMenu(record: Record) {
  live id = record.summary.id
  live is_retired = record.summary.stage is :retired
  live decision = calls.deciding_on(record.summary)
  var is_editing = false
  var is_reassigning = false

  action take_out(number: Int) {
    skip if running

    question = "Take version {number} out of the handbook?"
    detail = "The crew will stop seeing it. Only another clear trial can put it back."
    if await dialog.confirm(question, detail: detail, accept: "Take it out", is_destructive: true) {
      await Server.managing.take_out_of_handbook(@id, number)
    }
  }

  action set_retired(should_retire: Bool) {
    skip if running

    detail = "Nobody will write, test or follow it until it's brought back."
    if not should_retire
        or await dialog.confirm("Retire this routine?", detail: detail, accept: "Retire") {
      await Server.managing.set_retired(@decision.seen, should_retire)
    }
  }

  <menus.Menu>
    view label() { "Manage"<Icon name={icons.chevron_down}/> }
    <MenuItem on.click={@is_editing = true}>"Edit the details"</MenuItem>
    <MenuItem on.click={@is_reassigning = true}>"Give it to another author"</MenuItem>
    if record.versions.first_where(it => it.outcome is :in_handbook) is some(version) {
      <MenuItem on.click={take_out(version.number)}>"Take it out of the handbook"</MenuItem>
    }
    <MenuItem on.click={set_retired(not @is_retired)}>
      if @is_retired { "Bring it back" } else { "Retire it" }
    </MenuItem>
  </menus.Menu>
  if @is_editing {
    <DetailsDialog id={@id} details={record.details} on.close={@is_editing = false}/>
  }
  if @is_reassigning {
    <ReassignDialog summary={record.summary} on.close={@is_reassigning = false}/>
  }
}
