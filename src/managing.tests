import test_tabs { css }
import time
import server/scenarios { wait }
import ./crew { Crew, two_steps, with_crew, words }
import ./handbook
import ./writing

with scenarios

test "a renamed routine keeps its tested title in the handbook" with test_tabs {
  with_crew(crew => {
    crew.pass(two_steps, crew.bo)
    tab = crew.sam.open_tab("/routines/{crew.id}")
    tab.click("Manage")
    tab.click("Edit the details")
    tab.type("Name of the routine", "Bleed the south loop")
    tab.click("Save")
    expect tab.texts(css("h1")) == ["Bleed the south loop"]
    expect tab.is_visible("It was handed in as “Bleed the loop”.")
    expect crew.cy.send(Server.handbook.entry(crew.id)).title == "Bleed the loop"

    twin = Server.routines.assign(Details { title: "Bleed the loop" }, crew.bo.id)
    expect crew.sam.refusal(twin) == name_taken
  })
}

const name_taken = "Another routine already has that name."

test "a name is taken while it's a routine's own, its latest version's or in the handbook" {
  with_crew(crew => {
    crew.pass(two_steps, crew.bo)
    for title in ["Replaced", "Latest"] {
      crew.rename(title)
      crew.hand_in(two_steps)  // The title is tested too, so a new one is enough of a change.
    }

    crew.rename("Own")
    other = crew.assign("Other", crew.ann)
    for title in ["Own", "Latest", "Bleed the loop"] {
      expect other.rename(title) fails e and e.message == name_taken
    }

    other.rename("Replaced")
  })
}

test "a retired routine frees its names, and can't come back while one is taken" {
  with_crew(crew => {
    crew.hand_in(two_steps)
    crew.rename("Own")
    crew.set_retired(true)
    other = crew.assign(each("Own", "Bleed the loop"), crew.ann)
    expect crew.set_retired(false) fails e and e.message == name_taken
    other.rename("Other")
    crew.set_retired(false)
    expect crew.stage() is :needs_tester
  })
}

test "a date that has passed may stay, but can't be chosen" {
  with_crew(crew => {
    details = Details { title: "Test the chlorine", due: time.Date.parse("2027-03-01") }
    id = crew.sam.send(Server.routines.assign(details, crew.bo.id))
    wait(72h)
    moved = Edit.of(details, Details { ..details, due: time.Date.parse("2027-03-02") })
    expect crew.sam.refusal(Server.managing.change_details(id, moved))
      == "That date has already passed."
    noted = Edit.of(details, Details { ..details, brief: "Soon, please." })
    expect crew.sam.refusal(Server.managing.change_details(id, noted)) == ""
  })
}

test "a new author starts from the last version, and the old one still can't test" with test_tabs {
  with_crew(crew => {
    crew.hand_in(two_steps)
    crew.save_draft(words(["Half a thought"]))
    tab = crew.sam.open_tab("/routines/{crew.id}")
    tab.click("Manage")
    tab.click("Give it to another author")
    tab.type("Who will write it", "Bo")
    tab.click("Reassign")
    expect tab.texts(css(".fresh-testers p")) == ["Cy"]
    expect crew.bo.send(Server.writing.desk(crew.id)).wording == words(two_steps)
    expect crew.ann.send(Server.writing.desk(crew.id)) fails e and e.kind is :not_found

    Crew { ..crew, ann: crew.bo }.hand_in(["All new words"])
    expect crew.arrange(crew.ann) fails e and e.message == "An author can't test their own routine."
  })
}

test "an author who is replaced before there's a version can test" {
  with_crew(crew => {
    crew.reassign(crew.bo)
    Crew { ..crew, ann: crew.bo }.hand_in(two_steps)
    crew.arrange(crew.ann)
    expect crew.stage() is :in_trial
  })
}

test "during a trial, a routine isn't retired or given to its tester" {
  with_crew(crew => {
    crew.hand_in(two_steps)
    crew.arrange(crew.bo)
    seen = Seen.of(crew.summary())
    expect crew.sam.refusal(Server.managing.reassign(seen, crew.bo.id))
      .starts_with("They're testing")
    expect crew.sam.refusal(Server.managing.set_retired(seen, true))
      .starts_with("This routine is in a trial.")
  })
}

test "a retired routine can't be read, written or tested until it's brought back" with test_tabs {
  with_crew(crew => {
    crew.pass(two_steps, crew.bo)
    tab = crew.sam.open_tab("/routines/{crew.id}")
    tab.click("Manage")
    tab.click("Retire it")
    tab.click("Retire")
    expect crew.cy.send(Server.handbook.entries()).is_empty()
    expect crew.hand_in(["More"]) fails e and e.message == "This routine has been retired."
    expect crew.arrange(crew.cy) fails e and e.message == "This routine has been retired."

    tab.click("Manage")
    tab.click("Bring it back")
    tab.click("Yes, bring it back")
    expect crew.cy.send(Server.handbook.entries()).size == 1
  })
}

test "a senior is asked before a retired routine's old steps go back to the crew" with test_tabs {
  with_crew(crew => {
    crew.pass(two_steps, crew.bo)
    crew.set_retired(true)
    tab = crew.sam.open_tab("/routines/{crew.id}")
    tab.click("Manage")
    tab.click("Bring it back")
    expect crew.cy.send(Server.handbook.entries()).is_empty()
    expect tab.has_text(css("dialog[open]"), "Version 1 will go back in the crew's handbook")
  })
}
