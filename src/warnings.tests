// A version that has a warning is revised, and then replaced.
import test_tabs { BrowserTab, css }
import server/scenarios { wait }
import ../share/wording { Step, Wording }
import ./agenda
import ./crew { all_clear, danger, flag_note, hire, stuck, three_clear, two_steps, with_page }
import ./handbook
import ./screens { ask_sam, open_page, question, will_go_back, will_pass }
import ./trials { AtStake }
import ./writing

with scenarios, test_tabs

const story: List<Text> = [
  "Kit flagged it on Mar 1, 2027, 12:00 AM: {flag_note}",
  "Sam upheld it with a warning on Mar 1, 2027, 12:00 AM: {danger}",
]

fn beside(tab: BrowserTab, step: Int) -> List<Text> {
  tab.texts(css(".step-editors > li:nth-child({step}) .flag-story p"))
}

test "the author sees a warning and its note beside its step, wherever that goes" {
  set_time_limit(2m)
  with_page((crew, kit) => {
    crew.warn(kit)
    crew.flag(kit, 1, note: "Only waiting")
    ann = crew.ann.open_tab("/routines/{crew.id}/write")
    expect [1, 2, 3].map(step => beside(ann, step)) == [[], story, []]

    ann.click("Add a step")
    ann.type("Step 4", "Stop the pump")
    ann.press_in("Move step 4", "space")
    for _ in 0..3 { ann.press("arrowup") }
    ann.press("space")
    expect ann.value("Step 3") == "Shut the red valve"
    expect [1, 2, 3, 4].map(step => beside(ann, step)) == [[], [], story, []]
    ann.type("Step 3", "Shut the blue valve")
    expect beside(ann, 3) == story and ann.count(css(".gone-step")) == 0
    expect ann.is_visible("When it was flagged, it said: “Shut the red valve”")

    ann.click("Remove step 3")
    expect ann.texts(css(".gone-step p"))
      == ["This warning is on a step that's gone. It said: “Shut the red valve”"] + story
    expect ann.count(css(".step-editors .flag-story")) == 0
  })
}

test "a warning stands for the author through a take-out and a new version, until it's lifted" {
  with_page((crew, kit) => {
    crew.warn(kit)
    crew.take_out(1, "A new pump")
    ann = crew.ann.open_tab("/routines/{crew.id}/write")
    expect ann.count(css(".take-out")) == 1 and beside(ann, 2) == story

    crew.save_draft(Wording { steps: [Step { id: 1, text: "Shut the valve" }] })
    crew.hand_in_draft()
    ann.reload()
    expect ann.is_visible("Writing version 3") and beside(ann, 1) == story
    crew.lift(1)
    ann.reload()
    expect ann.count(css(".flag-story")) == 0
  })
}

// ## Replacing the page

const check_them = "on version 1 won't move to it, so check that it doesn't have the same mistakes."

const sams_warning = "Sam's warning on step 2, “Shut the red valve”: {danger}"

test "a senior is shown the warning before a revision passes, and it stays on the old version" {
  with_page((crew, kit) => {
    crew.warn(kit)
    crew.hand_in(["Stop the pump", "Open the vent", "Shut the blue valve", "Read the gauge"])
    crew.try_out(crew.cy, List.filled(4, :clear))
    sam = ask_sam(crew, crew.cy)
    expect question(sam) == "{will_pass} The 1 flag {check_them} {sams_warning}"
    sam.click("Yes, confirm")
    entry = kit.send(Server.handbook.entry(crew.id))
    expect entry.version == 2 and entry.warnings.is_empty() and crew.stage() is :passed
    expect crew.ann.send(Server.writing.desk(crew.id)).warnings.is_empty()

    sam.visit("/routines/{crew.id}")
    expect sam.count(css(".flag-story")) == 0
    sam.click("Version 1")
    expect sam.texts(css(".step:nth-child(2) .flag-story p")) == story
    expect sam.texts(css(".flag-story .badge")) == ["Ended by a later version"]
  })
}

test "they're shown the waiting flags too, which then lapse, and the tester isn't" {
  with_page((crew, kit) => {
    crew.hand_in(two_steps)
    crew.warn(kit)
    crew.flag(kit, 3, note: "It has no needle")
    crew.flag(kit, 1, note: "A mistake")
    crew.decide(3, :dismissed)
    crew.try_out(crew.cy, all_clear)
    sam = ask_sam(crew, crew.cy)
    expect question(sam)
      == "{will_pass} The 2 flags {check_them} {sams_warning} Kit's waiting flag on step 3, “Read the gauge”: It has no needle"
    expect crew.cy.send(Server.trials.sheet(crew.id, crew.cy.id)).at_stake == AtStake {}

    sam.click("Yes, confirm")
    expect kit.send(Server.agenda.own_flags()).map(it => it.report.fate)
      == [:dismissed, :lapsed, :ended]
    expect crew.decide(2, :upheld) fails e and e.message.contains("has lapsed")
    expect crew.decide(2, :upheld, version: 2) fails e and e.kind is :not_found
    expect kit.send(Server.handbook.entry(crew.id)).flagged_steps.is_empty()
  })
}

test "the question has the take-out, the steps that turned clear, the pass and the warnings, in order" {
  with_page((crew, kit) => {
    for flagger in [kit, crew.bo] { crew.flag(flagger, 2) }
    crew.decide(2, :upheld, text: "Use the blue valve")
    crew.decide(1, :upheld, text: danger)
    expect open_page(crew, kit).texts(css(".step-warning p")) == [danger, "Use the blue valve"]

    crew.hand_in(["Open the top vent", "Shut the red valve", "Read the gauge"])
    crew.try_out(crew.cy, [:needed_help(""), :clear, :clear])
    crew.send_back(crew.cy, "Look again")
    crew.carry_out(crew.cy, three_clear)
    crew.take_out(1, "A new pump", by: hire("Pat", :senior))
    sam = ask_sam(crew, crew.cy)
    expect question(sam)
      == [
        "Pat took version 1 out of the handbook on Mar 1, 2027, 12:00 AM: A new pump",
        "Check that this version doesn't have the same mistake.",
        "Step 1 was handed in earlier as needing help, and is now clear.",
        "{will_pass} The 2 flags {check_them}",
        "Sam's warning on step 2, “Shut the red valve”: {danger}",
        "Sam's warning on step 2, “Shut the red valve”: Use the blue valve",
      ].join(" ")
  })
}

test "on a phone, a question that lists many flags opens at its top" {
  set_time_limit(2m)
  with_page((crew, kit) => {
    for step in 1..=3 { crew.flag(kit, step, note: "It's blue. ".repeat(45)) }
    crew.hand_in(two_steps)
    crew.try_out(crew.cy, all_clear)
    sam = ask_sam(crew, crew.cy)
    sam.click("Cancel")
    sam.resize(390, 700)
    sam.click("Confirm the trial")
    expect sam.bounding_box(css("dialog[open] p")).y > sam.bounding_box(css("dialog[open]")).y
  })
}

test "a trial that needed help leaves the flags as they are, and doesn't ask about them" {
  with_page((crew, kit) => {
    crew.warn(kit)
    crew.hand_in(two_steps)
    crew.try_out(crew.cy, stuck)
    sam = ask_sam(crew, crew.cy)
    expect question(sam) == will_go_back
    crew.flag(kit, 3)
    sam.click("Yes, confirm")
    entry = kit.send(Server.handbook.entry(crew.id))
    expect crew.stage() is :revising and entry.warnings.size == 1 and entry.flagged_steps == [2]
  })
}

test "a senior is stopped once if a flag is raised or upheld while they're being asked" {
  with_page((crew, kit) => {
    crew.hand_in(two_steps)
    crew.flag(kit, 1)
    crew.try_out(crew.cy, all_clear)
    sam = ask_sam(crew, crew.cy)
    if each(false, true) {
      crew.decide(1, :upheld, text: "Unseen")
    } else {
      crew.flag(kit, 3, note: "Unseen")
    }

    wait(each(0s, 3s))  // The page has heard of it, or it hasn't yet.
    sam.click("Yes, confirm")
    expect crew.stage() is :to_confirm and sam.screen().contains("raised or decided")

    wait(3s)
    sam.click("Confirm the trial")
    expect question(sam).contains("Unseen")
    sam.click("Yes, confirm")
    expect crew.stage() is :passed
  })
}
