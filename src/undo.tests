// Undo is only offered while it can put a removed step back. writing.tests has where the step goes.
import test_tabs { BrowserTab, css }
import server/scenarios { becomes_true, wait }
import ../share/wording { max_steps }
import ./crew { Crew, valve_steps, with_crew, words }
import ./writing

with scenarios, test_tabs

fn open_editor(crew: Crew, steps: [Str]) -> BrowserTab {
  crew.save_draft(words(steps))
  crew.ann.open_tab("/routines/{crew.id}/write")
}

fn in_editor(tab: BrowserTab) -> List<Text> {
  List.filled_by(tab.count(css(".step-editors > li")), index => tab.value("Step {index + 1}"))
}

fn offers(tab: BrowserTab) -> Int { tab.count(css(".toast button", text: "Undo")) }

fn saved(crew: Crew) -> List<Text> {
  crew.ann.send(Server.writing.desk(crew.id)).wording.steps.map(step => Text(step.text))
}

const all_three = valve_steps.map(it => Text(it))

test "Undo goes once the author asks for the read-through, and isn't back when they keep writing" {
  with_crew(crew => {
    tab = open_editor(crew, valve_steps)
    tab.click("Remove step 2")
    tab.set_network(each(:ok, :late_request(3s)))
    tab.click("Save and read it through")
    expect offers(tab) == 0
    tab.set_network(:ok)
    expect becomes_true(5s, () => tab.is_visible("Keep writing"))
    tab.click("Keep writing")
    expect offers(tab) == 0 and in_editor(tab) == ["Open the vent", "Read the gauge"]
  })
}

test "Undo goes once a discard has put its step back, and the draft then saves" {
  with_crew(crew => {
    tab = open_editor(crew, valve_steps)
    tab.type("Step 1", "Open the top vent")
    tab.reload()
    for button in ["Remove step 2", "Discard", "Discard them all"] { tab.click(button) }
    expect in_editor(tab) == all_three and offers(tab) == 0
    tab.click("Save draft")
    expect tab.is_visible("Your draft is saved.") and saved(crew) == all_three

    // The first offer doesn't come back with the second.
    tab.click("Remove step 2")
    expect offers(tab) == 1
  })
}

test "Undo still works after Save draft, even while that's on its way" {
  with_crew(crew => {
    tab = open_editor(crew, valve_steps)
    tab.click("Remove step 2")
    tab.set_network(each(:ok, :late_request(3s)))
    for button in ["Save draft", "Undo"] { tab.click(button) }
    tab.set_network(:ok)
    wait(5s)
    expect in_editor(tab) == all_three and offers(tab) == 0
    tab.click("Save draft")
    expect saved(crew) == all_three
  })
}

test "Undo works on a full procedure, and goes once another step has taken the room" {
  set_time_limit(2m)
  with_crew(crew => {
    tab = open_editor(crew, List.filled(max_steps, "Wait"))
    for button in ["Remove step 2", "Undo", "Remove step 2", "Add a step"] { tab.click(button) }
    expect offers(tab) == 0 and in_editor(tab).size == max_steps
  })
}
