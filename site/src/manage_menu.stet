// A senior's menu for one routine.
import calls
import icons { Icon }
import widgets/dialog
import widgets/menus { MenuItem }
import ../../src/history { Record }
import ../../src/managing
import ./assignment_forms { DetailsDialog, ReassignDialog }
import ./reason_dialog { ReasonDialog }

pub view ManageMenu(record: Record) {
  live id = record.summary.id
  live is_retired = record.summary.stage is :retired
  live decision = calls.deciding_on(record.summary)
  var is_editing = false
  var is_reassigning = false

  // This keeps the version that the senior chose, since another may pass while they type.
  var taking_out: Int? = none

  action retire() {
    skip if running

    detail = "Nobody will write, test or follow it until it's brought back."
    if await dialog.confirm("Retire this routine?", detail: detail, accept: "Retire") {
      await Server.managing.set_retired(@decision.seen, true)
    }
  }

  action bring_back() {
    skip if running

    if record.passed_version is some(number) {
      detail = "Version {number} will go back in the crew's handbook. If it's out of date, take it out first."
      is_sure = await dialog.confirm(
        "Bring this routine back?",
        detail: detail,
        accept: "Yes, bring it back",
      )
      if not is_sure { return }
    }

    await Server.managing.set_retired(@decision.seen, false)
  }

  <menus.Menu>
    view label() { "Manage"<Icon name={icons.chevron_down}/> }
    <MenuItem on.click={@is_editing = true}>"Edit the details"</MenuItem>
    <MenuItem on.click={@is_reassigning = true}>"Give it to another author"</MenuItem>
    if record.passed_version is some(number) {
      <MenuItem on.click={@taking_out = number}>"Take it out of the handbook"</MenuItem>
    }
    if @is_retired {
      <MenuItem on.click={bring_back()}>"Bring it back"</MenuItem>
    } else {
      <MenuItem on.click={retire()}>"Retire it"</MenuItem>
    }
  </menus.Menu>
  if @is_editing {
    <DetailsDialog id={@id} details={record.details} on.close={@is_editing = false}/>
  }
  if @is_reassigning {
    <ReassignDialog summary={record.summary} on.close={@is_reassigning = false}/>
  }
  if @taking_out is some(number) {
    <ReasonDialog
      question="Take version {number} out of the handbook?"
      effect="The crew won't see it, and it can't be tried again. Its author will see your reason."
      accept="Take it out"
      on.close={@taking_out = none}
      on.give={
        await Server.managing.take_out_of_handbook(@id, number, value)
        if @taking_out == number { @taking_out = none }
      }
    />
  }
}
