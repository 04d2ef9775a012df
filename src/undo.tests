// Undo puts a removed step back in its place, and is only offered while it can.
import test_tabs { BrowserTab, css }
import server/scenarios { wait }
import ../share/wording { Wording, max_steps }
import ./crew { Crew, two_steps, valve_steps, with_crew, words }
import ./writing

with scenarios, test_tabs

fn open_editor(crew: Crew, steps: [Str]) -> BrowserTab {
  crew.save_draft(words(steps))
  crew.ann.open_tab("/routines/{crew.id}/write")
}

fn in_editor(tab: BrowserTab) -> List<Text> {
  List.filled_by(tab.count(css(".step-editors > li")), index => tab.value("Step {index + 1}"))
}

fn offers(tab: BrowserTab) -> Int { tab.count(css(".toast button", text: "Undo")) }

fn saved(crew: Crew) -> List<Text> {
  crew.ann.send(Server.writing.desk(crew.id)).wording.steps.map(step => Text(step.text))
}

const all_three = valve_steps.map(it => Text(it))

// ## When it's offered

test "Undo is offered for a step that has only a caution, and not for a blank one" {
  with_crew(crew => {
    tab = open_editor(crew, two_steps)
    for button in ["Add a step", "Remove step 3"] { tab.click(button) }
    expect offers(tab) == 0

    for button in ["Add a step", "Add a caution to step 3"] { tab.click(button) }
    tab.type("Caution for step 3", "It's hot")
    for button in ["Remove step 3", "Add a step"] { tab.click(button) }
    tab.type("Step 3", "Wait")
    tab.click("Undo")
    expect in_editor(tab) == ["Open the vent", "Shut the valve", "", "Wait"]
    expect tab.value("Caution for step 3") == "It's hot"
  })
}

test "an Undo that's left alone is showing after nine seconds, and gone after twelve" {
  with_crew(crew => {
    tab = open_editor(crew, two_steps)
    tab.click("Remove step 2")
    wait(9s)
    expect offers(tab) == 1
    wait(3s)
    expect offers(tab) == 0 and in_editor(tab) == ["Open the vent"]
  })
}

test "Undo goes once the author asks for the read-through, and isn't back when they keep writing" {
  with_crew(crew => {
    tab = open_editor(crew, valve_steps)
    tab.click("Remove step 2")
    tab.set_network(each(:ok, :late_request(3s)))
    tab.click("Save and read it through")
    expect offers(tab) == 0
    tab.set_network(:ok)
    wait(5s)
    tab.click("Keep writing")
    expect offers(tab) == 0 and in_editor(tab) == ["Open the vent", "Read the gauge"]
  })
}

test "Undo goes once a discard has put its step back, and the draft then saves" {
  with_crew(crew => {
    tab = open_editor(crew, valve_steps)
    tab.type("Step 1", "Open the top vent")
    tab.reload()
    for button in ["Remove step 2", "Discard", "Discard them all"] { tab.click(button) }
    expect in_editor(tab) == all_three and offers(tab) == 0
    tab.click("Save draft")
    expect tab.is_visible("Your draft is saved.") and saved(crew) == all_three

    // The first offer doesn't come back with the second.
    tab.click("Remove step 2")
    expect offers(tab) == 1
  })
}

test "Undo still works after Save draft, even while that's on its way" {
  with_crew(crew => {
    tab = open_editor(crew, valve_steps)
    tab.click("Remove step 2")
    tab.set_network(each(:ok, :late_request(3s)))
    for button in ["Save draft", "Undo"] { tab.click(button) }
    tab.set_network(:ok)
    wait(5s)
    expect in_editor(tab) == all_three and offers(tab) == 0
    tab.click("Save draft")
    expect saved(crew) == all_three
  })
}

test "Undo works on a full procedure, and goes once another step has taken the room" {
  set_time_limit(2m)
  with_crew(crew => {
    tab = open_editor(crew, List.filled(max_steps, "Wait"))
    for button in ["Remove step 2", "Undo", "Remove step 2", "Add a step"] { tab.click(button) }
    expect offers(tab) == 0 and in_editor(tab).size == max_steps
  })
}

// ## Where the step goes

test "Undo puts a step back in its place, though another has been removed since" {
  with_crew(crew => {
    tab = open_editor(crew, ["Stop the pump", "Wait", "Shut the valve", "Open the drain"])
    tab.click("Remove step 3")
    tab.click("Remove step 1")
    tab.click(css(".toast:nth-of-type(2) button", text: "Undo"))
    expect in_editor(tab) == ["Wait", "Shut the valve", "Open the drain"]
  })
}

test "however steps are removed and brought back, they stay in order" (picks: [u8; 8]) {
  set_time_limit(5m)
  with_crew(crew => {
    steps: [Str] = ["A", "B", "C", "D"]
    tab = open_editor(crew, steps)
    var shown = steps.map(it => Text(it)), removed = List<Text>()  // The newest toast is first.
    for pick in picks {
      choice = Int(pick) % steps.size
      if choice < shown.size {
        tab.click("Remove step {choice + 1}")
        removed.insert(0, shown.remove(choice))
      } else {
        toast = choice - shown.size
        tab.click(css(".toast:nth-of-type({toast + 1}) button", text: "Undo"))
        shown.push(removed.remove(toast))
        shown.sort()
      }

      expect in_editor(tab) == shown
    }
  })
}

test "a step goes back after those that another device has put before it" {
  with_crew(crew => {
    steps = words(valve_steps).steps
    crew.save_draft(Wording { steps: steps[1..] })
    tab = crew.ann.open_tab("/routines/{crew.id}/write")
    tab.click("Remove step 1")
    crew.save_draft(Wording { steps })
    wait(2s)
    tab.click("Undo")
    expect in_editor(tab) == all_three
  })
}

test "a step that was never saved comes back as it was typed, even after a discard" {
  with_crew(crew => {
    tab = open_editor(crew, valve_steps)
    tab.click("Add a step")
    tab.type("Step 4", "Shut the vent")
    tab.reload()
    for button in [
      "Remove step 4", "Remove step 1", "Discard", "Discard them all", "Undo", "Save draft",
    ] {
      tab.click(button)
    }

    expect saved(crew) == all_three + ["Shut the vent"]
  })
}

// ## Whatever happens meanwhile

table Meanwhile | presses: List<Text> {
  nothing       | []
  save          | ["Save draft"]
  read_through  | ["Save and read it through"]
  leave         | ["Today"]
  discard       | ["Discard", "Discard them all"]
  other_device  | []  // It saves all of the steps again.
  undo          | []
}

const lettered: [Str] = ["A", "B", "C", "D", "E"]

// Presses one of the Undos, which has to bring back just one step, in its place.
fn undo_one(tab: BrowserTab, pick: Int) {
  (before, count) = (in_editor(tab), offers(tab))
  tab.click(
    css(".toast:nth-of-type({toast_with_undo(tab, pick % count) + 1}) button", text: "Undo")
  )
  after = in_editor(tab)
  expect after.size == before.size + 1 and offers(tab) == count - 1
  expect after == lettered.filter(it => after.has(it)).map(it => Text(it))
  expect before.all(it => after.has(it))
}

fn toast_with_undo(tab: BrowserTab, rank: Int) -> Int {
  toasts = tab.texts(css(".toast"))
  List.filled_by(toasts.size, it => it).filter(it => toasts[it].contains("Undo"))[rank]
}

test "whatever an author does after removing steps, each Undo that shows puts one back, once" (
  turns: [(u8, Meanwhile); 4],
) {
  set_time_limit(5m)
  with_crew(crew => {
    tab = open_editor(crew, lettered)

    // There's only a Discard for edits from before a reload.
    tab.type("Before you start", "A bucket")
    tab.reload()
    for (pick, meanwhile) in turns {
      count = offers(tab)
      tab.click("Remove step {Int(pick) % in_editor(tab).size + 1}")
      expect offers(tab) == count + 1

      for button in meanwhile.presses {
        if tab.is_visible(button) { tab.click(button) }
      }

      if meanwhile is :undo { undo_one(tab, pick) }
      if meanwhile is :other_device {
        crew.save_draft(words(lettered))
        wait(2s)
      }

      if not tab.address().ends_with("/write") {
        expect offers(tab) == 0
        tab.back()
      }

      expect in_editor(tab).size + offers(tab) <= lettered.size
    }

    while offers(tab) > 0 { undo_one(tab, turns[0].0) }
  })
}
