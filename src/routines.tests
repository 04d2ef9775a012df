import test_tabs { open_tab }
import server/scenarios { anonymous }
import ./account { join_by_form }
import ./main { play }

test "a new server has no routines, and a visitor can't ask for them" with scenarios, test_tabs {
  play(() => {
    tab = open_tab("/")
    join_by_form(tab, "ann")
    expect tab.is_visible("No routines have been assigned yet.")
    expect anonymous().send(Server.routines.list()) fails e and e.kind is :signed_out
  })
}
