// A senior takes a version out of the handbook, as wrong.
import test_tabs { BrowserTab, css }
import server/scenarios { kill, start, wait }
import ./crew { Crew, all_clear, two_steps, with_crew, words }
import ./managing
import ./handbook
import ./writing

with scenarios

fn pass_first_version(crew: Crew) {
  crew.hand_in(two_steps)
  crew.run_trial(crew.bo, all_clear)
}

const revised: [Str] = ["Open the new vent", "Shut the valve"]

test "a version that was taken out gets no new trial, and its revision does" with test_tabs {
  with_crew(crew => {
    pass_first_version(crew)
    crew.sam.send(Server.managing.take_out_of_handbook(crew.id, 1, "A new pump"))
    tab = crew.sam.open_tab("/routines/{crew.id}")
    expect not tab.is_visible("Try it again unchanged") and not tab.is_visible("Tester")
    expect crew.arrange(crew.cy) fails e
      and e.message == "That version was taken out of the handbook, so it has to be revised."

    crew.hand_in(revised)
    crew.run_trial(crew.cy, all_clear)
    expect crew.bo.send(Server.handbook.entry(crew.id)).version == 2
  })
}

test "taking a version out doesn't stop a trial of one that was already handed in" {
  with_crew(crew => {
    pass_first_version(crew)
    crew.hand_in(revised)
    crew.sam.send(Server.managing.take_out_of_handbook(crew.id, 1, "A new pump"))
    crew.arrange(crew.cy)
    expect crew.stage() is :in_trial

    // Ann wrote version 2 without knowing the reason, so she's still told it.
    expect crew.ann.send(Server.writing.desk(crew.id)).take_outs.map(it => it.number) == [1]
  })
}

fn open_dialog(crew: Crew) -> BrowserTab {
  tab = crew.sam.open_tab("/routines/{crew.id}")
  tab.click("Manage")
  tab.click("Take it out of the handbook")
  tab
}

const as_shown =
  "Sam took version 1 out of the handbook on Mar 1, 2027, 9:00 AM: The pump was replaced"

test "the record keeps why a version was taken out, and its author is told as they revise"
    with test_tabs {
  with_crew(crew => {
    pass_first_version(crew)
    sam = open_dialog(crew)
    sam.type("Why?", " ")
    sam.click("Take it out")
    expect sam.is_visible("Say why, in up to 500 characters.") and crew.stage() is :passed
    sam.type("Why?", "The pump was replaced")
    sam.click("Take it out")
    expect sam.texts(css(".take-out")) == [as_shown] and sam.count(css("dialog[open]")) == 0
    expect not crew.bo.open_tab("/trials/{crew.id}/{crew.bo.id}").screen().contains("replaced")

    crew.save_draft(words(revised))
    ann = crew.ann.open_tab("/routines/{crew.id}/write")
    expect ann.texts(css(".take-out")) == [as_shown]
    crew.hand_in_draft()
    ann.reload()
    expect ann.is_visible("Writing version 3") and ann.count(css(".take-out")) == 0

    crew.run_trial(crew.cy, all_clear)
    kill()
    start([])
    ann.visit("/routines/{crew.id}")
    expect ann.is_visible("In the handbook") and ann.count(css(".take-out")) == 0
    ann.click("Version 1")
    expect ann.texts(css(".take-out")) == [as_shown]
  })
}

test "a reason that was typed for one version doesn't take out the next" with test_tabs {
  with_crew(crew => {
    pass_first_version(crew)
    sam = open_dialog(crew)
    sam.type("Why?", "The pump was replaced")
    crew.hand_in(revised)
    crew.run_trial(crew.cy, all_clear)
    wait(3s)
    sam.click("Take it out")
    expect sam.is_visible("That version is no longer in the handbook.") and crew.stage() is :passed
  })
}
