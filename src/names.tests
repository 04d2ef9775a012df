// A senior corrects someone's name.
import test_tabs { BrowserTab, css }
import server/scenarios
import ../share/assignment { Details }
import ./account { address_of }
import ./crew { Crew, all_clear, hire, two_steps, with_crew }
import ./routines

with scenarios, test_tabs

fn correct(tab: BrowserTab, invited_as: Str, name: Str) {
  tab.click("Change {address_of(invited_as)}")
  tab.click("Correct the name")
  tab.type("The right name", name)
  tab.click("Save")
}

test "a corrected name is in the handbook and on the record, and a blank one is refused" {
  with_crew(crew => {
    anne = hire("Anne")
    id = crew.sam.send(Server.routines.assign(Details { title: "Drain" }, anne.id))
    hers = Crew { ..crew, ann: anne, id }
    hers.hand_in(two_steps)
    hers.run_trial(crew.bo, all_clear)

    tab = crew.sam.open_tab("/people")
    correct(tab, "Anne", " ")
    expect tab.is_visible("Enter a name of up to 100 characters.")
    expect hers.summary().author == "Anne"
    tab.type("The right name", "Ann")
    tab.click("Save")
    expect tab.count(css("dialog[open]")) == 0
    for path in ["/handbook/{id}", "/routines/{id}"] {
      tab.visit(path)
      expect tab.screen().contains("Ann") and not tab.screen().contains("Anne")
    }
  })
}
