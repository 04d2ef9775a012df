// A version that has a warning is revised, and then replaced.
import test_tabs { BrowserTab, css }
import server/scenarios
import ../share/wording { Step, Wording }
import ./crew { Actor, Crew, with_page }
import ./managing

with scenarios, test_tabs

fn warn(crew: Crew, kit: Actor) {
  crew.flag(kit, 2, note: "The valve is blue now")
  crew.decide(1, :upheld, text: "Shut the blue valve by the door")
}

const story: List<Text> = [
  "Kit flagged it on Mar 1, 2027, 9:00 AM: The valve is blue now",
  "Sam upheld it with a warning on Mar 1, 2027, 9:00 AM: Shut the blue valve by the door",
]

fn beside(tab: BrowserTab, step: Int) -> List<Text> {
  tab.texts(css(".step-editors > li:nth-child({step}) .flag-story p"))
}

test "the author sees a warning and its note beside its step, wherever that goes" {
  set_time_limit(2m)
  with_page((crew, kit) => {
    warn(crew, kit)
    crew.flag(kit, 1, note: "Only waiting")
    ann = crew.ann.open_tab("/routines/{crew.id}/write")
    expect [1, 2, 3].map(step => beside(ann, step)) == [[], story, []]

    ann.click("Add a step")
    ann.type("Step 4", "Stop the pump")
    ann.press_in("Move step 4", "space")
    for _ in 0..3 { ann.press("arrowup") }
    ann.press("space")
    expect ann.value("Step 3") == "Shut the red valve"
    expect [1, 2, 3, 4].map(step => beside(ann, step)) == [[], [], story, []]
    ann.type("Step 3", "Shut the blue valve")
    expect beside(ann, 3) == story and ann.count(css(".gone-step")) == 0
    expect ann.is_visible("When it was flagged, it said: “Shut the red valve”")

    ann.click("Remove step 3")
    expect ann.texts(css(".gone-step p"))
      == ["This warning is on a step that's gone. It said: “Shut the red valve”"] + story
    expect ann.count(css(".step-editors .flag-story")) == 0
  })
}

test "a warning stands for the author through a take-out and a new version, until it's lifted" {
  with_page((crew, kit) => {
    warn(crew, kit)
    crew.sam.send(Server.managing.take_out_of_handbook(crew.id, 1, "A new pump"))
    ann = crew.ann.open_tab("/routines/{crew.id}/write")
    expect ann.count(css(".take-out")) == 1 and beside(ann, 2) == story

    crew.save_draft(Wording { steps: [Step { id: 1, text: "Shut the valve" }] })
    crew.hand_in_draft()
    ann.reload()
    expect ann.is_visible("Writing version 3") and beside(ann, 1) == story
    crew.lift(1)
    ann.reload()
    expect ann.count(css(".flag-story")) == 0
  })
}
