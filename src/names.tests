// A senior corrects someone's name.
import test_tabs { BrowserTab, css }
import server/scenarios
import ../share/assignment { Details }
import ./account { address_of }
import ./crew { Crew, all_clear, hire, two_steps, with_crew }
import ./routines
import ./supervising
import ./managing

with scenarios, test_tabs

fn correct(tab: BrowserTab, invited_as: Str, name: Str) {
  tab.click("Change {address_of(invited_as)}")
  tab.click("Correct the name")
  tab.type("The right name", name)
  tab.click("Save")
}

test "a corrected name is in the handbook and on the record, and a blank one is refused" {
  with_crew(crew => {
    anne = hire("Anne")
    id = crew.sam.send(Server.routines.assign(Details { title: "Drain" }, anne.id))
    hers = Crew { ..crew, ann: anne, id }
    hers.hand_in(two_steps)
    hers.run_trial(crew.bo, all_clear)

    tab = crew.sam.open_tab("/people")
    correct(tab, "Anne", " ")
    expect tab.is_visible("Enter a name of up to 100 characters.")
    expect hers.summary().author == "Anne"
    tab.type("The right name", "Ann")
    tab.click("Save")
    expect tab.count(css("dialog[open]")) == 0
    for path in ["/handbook/{id}", "/routines/{id}"] {
      tab.visit(path)
      expect tab.screen().contains("Ann") and not tab.screen().contains("Anne")
    }
  })
}

test "no screen still has anyone's old name" {
  with_crew(crew => {
    crew.hand_in(two_steps)
    crew.arrange(crew.bo)
    crew.carry_out(crew.bo, all_clear)
    crew.sam.send(Server.supervising.send_back(crew.card(crew.bo), "Look again"))
    crew.carry_out(crew.bo, all_clear)
    crew.confirm(crew.bo)
    crew.sam.send(Server.managing.take_out_of_handbook(crew.id, 1, "A new pump"))
    crew.hand_in(["Open the new vent", "Shut the valve"])
    crew.run_trial(crew.cy, all_clear)

    tab = crew.sam.open_tab("/people")
    old_names: [Str] = ["Sam", "Ann", "Bo", "Cy"]
    for index, name in old_names { correct(tab, name, "Person {index}") }
    for path in [
      "/",
      "/people",
      "/apprentices",
      "/routines",
      "/routines/{crew.id}",
      "/handbook/all",
      "/trials/{crew.id}/{crew.bo.id}",
    ] {
      tab.visit(path)
      if tab.is_visible("Version 1") { tab.click("Version 1") }
      shown = tab.screen()
      expect (path, shown.contains("Person"), old_names.filter(name => shown.contains(name)))
        == (path, true, [])
    }
  })
}
