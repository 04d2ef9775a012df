// A senior takes a version out of the handbook, as wrong.
import test_tabs { BrowserTab, css }
import server/scenarios { kill, start, wait }
import ./crew { Crew, all_clear, stuck, two_steps, with_crew, words }
import ./handbook
import ./managing
import ./screens { open_sheet }
import ./writing

with scenarios

const revised: [Str] = ["Open the new vent", "Shut the valve"]

test "a version that was taken out gets no new trial, and its revision does" with test_tabs {
  with_crew(crew => {
    crew.pass(two_steps, crew.bo)
    crew.take_out(1, "A new pump")
    tab = crew.sam.open_tab("/routines/{crew.id}")
    expect not tab.is_visible("Try it again unchanged") and not tab.is_visible("Tester")
    expect crew.arrange(crew.cy) fails e
      and e.message == "That version was taken out of the handbook, so it has to be revised."

    crew.pass(revised, crew.cy)
    expect crew.bo.send(Server.handbook.entry(crew.id)).version == 2
  })
}

test "taking a version out doesn't stop a trial of one that was already handed in" {
  with_crew(crew => {
    crew.pass(two_steps, crew.bo)
    crew.hand_in(revised)
    crew.take_out(1, "A new pump")
    crew.arrange(crew.cy)
    expect crew.stage() is :in_trial

    // Ann wrote version 2 without knowing the reason, so she's still told it.
    expect crew.ann.send(Server.writing.desk(crew.id)).take_outs.map(it => it.number) == [1]
  })
}

fn open_dialog(crew: Crew) -> BrowserTab {
  tab = crew.sam.open_tab("/routines/{crew.id}")
  tab.click("Manage")
  tab.click("Take it out of the handbook")
  tab
}

const as_shown =
  "Sam took version 1 out of the handbook on Mar 1, 2027, 12:00 AM: The pump was replaced"

test "the record keeps why a version was taken out, and its author is told as they revise"
    with test_tabs {
  with_crew(crew => {
    crew.pass(two_steps, crew.bo)
    sam = open_dialog(crew)
    sam.type("Why?", " ")
    sam.click("Take it out")
    expect sam.is_visible("Say why, in up to 500 characters.") and crew.stage() is :passed
    sam.type("Why?", "The pump was replaced")
    sam.click("Take it out")
    expect sam.texts(css(".take-out")) == [as_shown] and sam.count(css("dialog[open]")) == 0
    expect not open_sheet(crew, crew.bo, crew.bo).screen().contains("replaced")

    crew.save_draft(words(revised))
    ann = crew.ann.open_tab("/routines/{crew.id}/write")
    expect ann.texts(css(".take-out")) == [as_shown]
    crew.hand_in_draft()
    ann.reload()
    expect ann.is_visible("Writing version 3") and ann.count(css(".take-out")) == 0

    crew.run_trial(crew.cy, all_clear)
    kill()
    start([])
    ann.visit("/routines/{crew.id}")
    expect ann.is_visible("In the handbook") and ann.count(css(".take-out")) == 0
    ann.click("Version 1")
    expect ann.texts(css(".take-out")) == [as_shown]
  })
}

test "a reason that was typed for one version doesn't take out the next" with test_tabs {
  with_crew(crew => {
    crew.pass(two_steps, crew.bo)
    sam = open_dialog(crew)
    sam.type("Why?", "The pump was replaced")
    crew.pass(revised, crew.cy)
    wait(3s)
    sam.click("Take it out")
    expect sam.is_visible("That version is no longer in the handbook.") and crew.stage() is :passed
  })
}

test "a version that's taken out of the handbook stays out until a later one passes"
    with test_tabs {
  with_crew(crew => {
    crew.pass(two_steps, crew.bo)
    expect not crew.ann.open_tab("/routines/{crew.id}").is_visible("Manage")
    expect crew.sam.refusal(Server.managing.take_out_of_handbook(crew.id, 2, "A new pump"))
      == "That version is no longer in the handbook."

    tab = open_dialog(crew)
    tab.type("Why?", "A new pump")
    tab.click("Take it out")
    expect tab.is_visible("Needs revising") and tab.is_visible("Passed, no longer in the handbook")
    crew.hand_in(["Open the new vent", "Shut the valve"])
    crew.run_trial(crew.cy, stuck)
    expect crew.cy.send(Server.handbook.entries()).is_empty()
  })
}

test "a pass can be taken out on the page just when there is one, retired or not" with test_tabs {
  with_crew(crew => {
    (marks, is_retired) = (each(all_clear, stuck), each(false, true))
    crew.hand_in(two_steps)
    crew.run_trial(crew.bo, marks)
    crew.set_retired(is_retired)
    tab = crew.sam.open_tab("/routines/{crew.id}")
    tab.click("Manage")
    expect tab.is_visible("Take it out of the handbook") == (marks == all_clear)
    if marks == all_clear {
      tab.click("Take it out of the handbook")
      tab.type("Why?", "A new pump")
      for label in ["Take it out", "Manage"] { tab.click(label) }
    }

    if is_retired { tab.click("Bring it back") }
    expect crew.stage() is :revising and crew.cy.send(Server.handbook.entries()).is_empty()
  })
}
