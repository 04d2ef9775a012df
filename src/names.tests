// A senior corrects someone's name.
import calls { Edit }
import test_tabs { BrowserTab, css }
import server/scenarios
import ./account
import ./crew { address_of, all_clear, hire, two_steps, with_crew }
import ./main { play }
import ./people
import ./roles { Role }

with scenarios, test_tabs

fn correct(tab: BrowserTab, invited_as: Str, name: Str) {
  tab.click("Change {address_of(invited_as)}")
  tab.click("Correct the name")
  tab.type("The right name", name)
  tab.click("Save")
}

test "a corrected name is in the handbook and on the record, and a blank one is refused" {
  with_crew(crew => {
    hers = crew.assign("Drain", hire("Anne"))
    hers.pass(two_steps, crew.bo)

    tab = crew.sam.open_tab("/people")
    correct(tab, "Anne", " ")
    expect tab.is_visible("Enter a name of up to 100 characters.")
    expect hers.summary().author == "Anne"
    tab.type("The right name", "Ann")
    tab.click("Save")
    expect tab.count(css("dialog[open]")) == 0
    for path in ["/handbook/{hers.id}", "/routines/{hers.id}"] {
      tab.visit(path)
      expect tab.screen().contains("Ann") and not tab.screen().contains("Anne")
    }
  })
}

test "no screen still has anyone's old name" {
  with_crew(crew => {
    crew.hand_in(two_steps)
    crew.try_out(crew.bo, all_clear)
    crew.send_back(crew.bo, "Look again")
    crew.carry_out(crew.bo, all_clear)
    crew.confirm(crew.bo)
    crew.take_out(1, "A new pump")
    crew.pass(["Open the new vent", "Shut the valve"], crew.cy)

    tab = crew.sam.open_tab("/people")
    old_names: [Str] = ["Sam", "Ann", "Bo", "Cy"]
    for index, name in old_names { correct(tab, name, "Person {index}") }
    for path in [
      "/",
      "/people",
      "/apprentices",
      "/routines",
      "/routines/{crew.id}",
      "/handbook/all",
      "/trials/{crew.id}/{crew.bo.id}",
    ] {
      tab.visit(path)
      if tab.is_visible("Version 1") { tab.click("Version 1") }
      shown = tab.screen()
      expect (path, shown.contains("Person"), old_names.filter(name => shown.contains(name)))
        == (path, true, [])
    }
  })
}

test "a senior corrects their own name, and just those of people whose role they may change" {
  play(() => {
    (role, other_role) = (each(Role.all), each(Role.all))
    (bo, ann) = (hire("Bo", role), hire("Ann", other_role))
    is_senior = role is :senior | :admin
    may_correct_other = role is :admin or (role is :senior and other_role is :crew | :apprentice)
    for (person, name, is_allowed) in [(bo, "Bo", is_senior), (ann, "Ann", may_correct_other)] {
      reply = bo.client.post_call(Server.people.correct_name(person.id, Edit.of(name, "New")))
      expect reply.status() == if is_allowed { 200 } else { 403 }
      expect person.send(Server.account.me()).name == if is_allowed { "New" } else { name }
    }

    if is_senior {
      expect bo.open_tab("/people").is_visible("Change ann@example.com") == may_correct_other
    }

    expect (bo.refusal(Server.people.set_role(ann.id, :crew)) == "") == may_correct_other
  })
}

test "a name has an invitation's limit, and one that's just been corrected isn't overwritten" {
  with_crew(crew => {
    tab = crew.sam.open_tab("/people")
    correct(tab, "Ann", "🧊".repeat(101))
    expect tab.is_visible("Enter a name of up to 100 characters.")
    tab.type("The right name", "🧊".repeat(100))
    tab.click("Save")
    expect crew.summary().author == "🧊".repeat(100)
    expect crew.sam.send(Server.people.correct_name(crew.ann.id, Edit.of("Ann", "Annie"))) fails e
      and e.code == "changed_elsewhere"
  })
}

test "a senior's own menu has nothing else" {
  with_crew(crew => {
    tab = crew.sam.open_tab("/people")
    tab.click("Change sam@example.com")
    expect tab.texts(css("[role=menuitem]")) == ["Correct the name"]
  })
}
