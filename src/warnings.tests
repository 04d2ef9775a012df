// A standing warning follows its step, for the author who revises it and on every trial's sheet.
// Each scene starts with version 1 in the handbook, by Bo's trial.
import test_tabs { BrowserTab, css }
import server/scenarios { becomes_true }
import ../share/wording { Step, Wording }
import ./crew { Crew, danger, flag_note, hire, three_clear, with_page }
import ./handbook
import ./screens { ask_sam, open_sheet }
import ./writing

with scenarios, test_tabs

// ## While the author revises

const story: List<Text> = [
  "Kit flagged it on Mar 1, 2027, 12:00 AM: {flag_note}",
  "Sam upheld it with a warning on Mar 1, 2027, 12:00 AM: {danger}",
]

fn beside(tab: BrowserTab, step: Int) -> List<Text> {
  tab.texts(css(".step-editors > li:nth-child({step}) .flag-story p"))
}

test "the author sees a warning and its note beside its step, wherever that goes" {
  set_time_limit(2m)
  with_page((crew, kit) => {
    crew.warn(kit)
    crew.flag(kit, 1, note: "Only waiting")
    ann = crew.ann.open_tab("/routines/{crew.id}/write")
    expect [1, 2, 3].map(step => beside(ann, step)) == [[], story, []]

    ann.click("Add a step")
    ann.type("Step 4", "Stop the pump")
    ann.press_in("Move step 4", "space")
    for _ in 0..3 { ann.press("arrowup") }
    ann.press("space")
    expect ann.value("Step 3") == "Shut the red valve"
    expect [1, 2, 3, 4].map(step => beside(ann, step)) == [[], [], story, []]
    ann.type("Step 3", "Shut the blue valve")
    expect beside(ann, 3) == story and ann.count(css(".gone-step")) == 0
    expect ann.is_visible("When it was flagged, it said: “Shut the red valve”")

    ann.click("Remove step 3")
    expect ann.texts(css(".gone-step p"))
      == ["This warning is on a step that's gone. It said: “Shut the red valve”"] + story
    expect ann.count(css(".step-editors .flag-story")) == 0
  })
}

test "a warning stands for the author through a take-out and a new version, until it's lifted" {
  with_page((crew, kit) => {
    crew.warn(kit)
    crew.take_out(1, "A new pump")
    ann = crew.ann.open_tab("/routines/{crew.id}/write")
    expect ann.count(css(".take-out")) == 1 and beside(ann, 2) == story

    crew.save_draft(Wording { steps: [Step { id: 1, text: "Shut the valve" }] })
    crew.hand_in_draft()
    ann.reload()
    expect ann.is_visible("Writing version 3") and beside(ann, 1) == story
    crew.lift(1)
    ann.reload()
    expect ann.count(css(".flag-story")) == 0
  })
}

test "a warning stays on the old version once a revision passes" {
  with_page((crew, kit) => {
    crew.warn(kit)
    crew.pass(["Stop the pump", "Open the vent", "Shut the blue valve", "Read the gauge"], crew.cy)
    entry = kit.send(Server.handbook.entry(crew.id))
    expect entry.version == 2 and entry.warnings.is_empty() and crew.stage() is :passed
    expect crew.ann.send(Server.writing.desk(crew.id)).warnings.is_empty()

    sam = crew.sam.open_tab("/routines/{crew.id}")
    expect sam.count(css(".flag-story")) == 0
    sam.click("Version 1")
    expect sam.texts(css(".step:nth-child(2) .flag-story p")) == story
    expect sam.texts(css(".flag-story .badge")) == ["Ended by a later version"]
  })
}

// ## On a trial's sheet

const warning = "Warning, not tested {danger} Raised on version 1. Added by Sam on Mar 1, 2027"
const advice = "If a warning changes what you do, mark this step as needing help."

// The warnings that are above each step's words.
fn above_steps(tab: BrowserTab) -> List<Text> {
  List.filled_by(
    tab.count(css(".step")),
    index => tab.texts(css(".step:nth-child({index + 1}) .step-warning:has(~ .step-text)"))
      .join(" "),
  )
}

fn revise(crew: Crew, steps: [Step]) {
  crew.save_draft(Wording { steps })
  crew.hand_in_draft()
}

const vent = Step { id: 0, text: "Open the vent" }
const valve = Step { id: 1, text: "Shut the red valve" }
const gauge = Step { id: 2, text: "Read the gauge" }
const gloves = Step { id: 3, text: "Put on gloves" }

test "a warning follows its step into a revision's trial, for whoever sees the steps, until it's lifted" {
  with_page((crew, kit) => {
    crew.warn(kit)
    revise(crew, [gloves, vent, Step { ..valve, text: "Shut the  red valve" }, gauge])
    crew.arrange(crew.cy)
    (sam, cy) = (open_sheet(crew, crew.sam, crew.cy), open_sheet(crew, crew.cy, crew.cy))
    expect above_steps(sam) == ["", "", warning, ""]
    expect above_steps(open_sheet(crew, crew.ann, crew.cy)) == ["", "", warning, ""]
    expect above_steps(cy).is_empty() and not cy.received_text().contains("red valve")

    cy.click("Show the steps and begin")
    expect above_steps(cy) == ["", "", warning, ""]
    expect cy.has_text(css(".step:nth-child(3)"), advice) and not sam.is_visible(advice)
    expect not cy.received_text().contains("Kit") and not cy.received_text().contains(flag_note)

    crew.lift(1)
    for tab in [sam, cy] {
      expect becomes_true(5s, () => above_steps(tab) == ["", "", "", ""])
    }

    expect not cy.is_visible(advice)
  })
}

test "a step that was reworded, given a caution or typed afresh has no warning, but the senior is asked" {
  with_page((crew, kit) => {
    crew.warn(kit)
    changed = each(
      Step { ..valve, text: "Shut the blue valve" },
      Step { ..valve, caution: "It's hot" },
      Step { ..valve, id: 9 },
    )
    revise(crew, [Step { ..vent, text: "Open the top vent" }, changed, gauge])
    crew.arrange(crew.cy)
    cy = open_sheet(crew, crew.cy, crew.cy)
    cy.click("Show the steps and begin")
    expect above_steps(cy) == ["", "", ""] and not cy.received_text().contains(danger)

    crew.carry_out(crew.cy, three_clear)
    sam = ask_sam(crew, crew.cy)
    expect sam.has_text(
      css("dialog[open]"),
      "Sam's warning on step 2, “Shut the red valve”: {danger}",
    )
  })
}

test "an old sheet keeps the warning through a take-out, until a later version passes" {
  with_page((crew, kit) => {
    crew.warn(kit)
    bo = crew.bo.open_tab("/")
    bo.click(css(".own-trials a"))
    expect above_steps(bo) == ["", warning, ""] and not bo.is_visible(advice)

    crew.take_out(1, "A new pump", by: hire("Pat", :senior))
    bo.reload()
    expect above_steps(bo) == ["", warning, ""]
    expect not bo.received_text().contains("A new pump") and not bo.received_text().contains("Pat")

    // Only the marks decide a pass.
    revise(crew, [gloves, valve])
    crew.run_trial(crew.cy, [:clear, :clear])
    expect crew.stage() is :passed
    expect above_steps(open_sheet(crew, crew.bo, crew.bo)) == ["", "", ""]
    expect above_steps(open_sheet(crew, crew.cy, crew.cy)) == ["", ""]
  })
}

test "a tester has the warning of a version that they may not read, and none of its other steps" {
  with_page((crew, kit) => {
    crew.warn(kit)
    crew.take_out(1, "A new pump")
    revise(crew, [valve, gloves])
    crew.arrange(crew.cy)
    cy = open_sheet(crew, crew.cy, crew.cy)
    cy.click("Show the steps and begin")
    expect above_steps(cy) == [warning, ""]
    for secret in [vent.text, gauge.text, "A new pump", "Kit", flag_note] {
      expect not cy.received_text().contains(secret)
    }
  })
}

test "the sheet of an earlier version has a warning on the same step, even once the routine is retired" {
  with_page((crew, kit) => {
    revise(crew, [valve, gloves])
    crew.run_trial(crew.cy, [:clear, :clear])
    for step in [1, 2] {
      crew.flag(kit, step, version: 2)
      crew.decide(step, :upheld, text: danger, version: 2)
    }

    crew.set_retired(true)
    expect above_steps(open_sheet(crew, crew.bo, crew.bo))
      == ["", warning.replace("version 1", "version 2"), ""]
  })
}
