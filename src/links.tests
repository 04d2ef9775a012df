// Getting about by the page's own links.
import test_tabs
import server/scenarios
import ./crew { with_crew }

with scenarios, test_tabs

test "Today, in the bar, leads back to what's waiting" {
  with_crew(crew => {
    tab = crew.ann.open_tab("/handbook")
    tab.click("Today")
    expect tab.address() == "/" and tab.is_visible("Hello, Ann")
  })
}
