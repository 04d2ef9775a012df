// The question that a senior is asked before confirming a trial: what it shows them, and when
// they're stopped because that has changed.
import test_tabs { css }
import server/scenarios { wait }
import ./agenda
import ./crew {
  Crew, all_clear, danger, hire, stuck, three_clear, two_steps, valve_steps, with_crew, with_page,
}
import ./handbook
import ./screens { ask_sam, open_page, open_sheet, question, will_go_back, will_pass }
import ./trials { AtStake }

with scenarios, test_tabs

const new_vent: [Str] = ["Open the top vent", "Shut the red valve", "Read the gauge"]

const check_them = "on version 1 won't move to it, so check that it doesn't have the same mistakes."

test "the question has the take-out, the steps that turned clear, the pass and the warnings, in order" {
  with_page((crew, kit) => {
    for flagger in [kit, crew.bo] { crew.flag(flagger, 2) }
    crew.decide(2, :upheld, text: "Use the blue valve")
    crew.decide(1, :upheld, text: danger)
    expect open_page(crew, kit).texts(css(".step-warning p")) == [danger, "Use the blue valve"]

    crew.hand_in(new_vent)
    crew.try_out(crew.cy, [:needed_help(""), :clear, :clear])
    crew.send_back(crew.cy, "Look again")
    crew.carry_out(crew.cy, three_clear)
    crew.take_out(1, "A new pump", by: hire("Pat", :senior))
    sam = ask_sam(crew, crew.cy)
    expect question(sam)
      == [
        "Pat took version 1 out of the handbook on Mar 1, 2027, 12:00 AM: A new pump",
        "Check that this version doesn't have the same mistake.",
        "Step 1 was handed in earlier as needing help, and is now clear.",
        "{will_pass} The 2 flags {check_them}",
        "Sam's warning on step 2, “Shut the red valve”: {danger}",
        "Sam's warning on step 2, “Shut the red valve”: Use the blue valve",
      ].join(" ")
  })
}

// ## A take-out

const drains = "The red valve now drains the tank"
const reminded = "Pat took version 1 out of the handbook on Mar 1, 2027, 1:00 AM: {drains} Check that this version doesn't have the same mistake."

fn pat_takes_out(crew: Crew) {
  wait(1h)
  crew.take_out(1, drains, by: hire("Pat", :senior))
}

test "a senior is stopped once by a take-out while they're asked, and the pass after has none" {
  with_page((crew, kit) => {
    crew.hand_in(new_vent)
    crew.try_out(crew.cy, three_clear)
    sam = ask_sam(crew, crew.cy)
    expect question(sam) == will_pass
    pat_takes_out(crew)
    wait(each(0s, 3s))  // The page has heard of it, or it hasn't yet.
    sam.click("Yes, confirm")
    expect kit.send(Server.handbook.entries()).is_empty()
    expect sam.screen().contains("taken out of the handbook since you were asked")

    sam.click("Confirm the trial")
    expect question(sam) == "{reminded} {will_pass}"
    sam.click("Yes, confirm")
    expect kit.send(Server.handbook.entry(crew.id)).version == 2

    crew.hand_in(two_steps)
    di = hire("Di")
    crew.try_out(di, all_clear)
    expect question(ask_sam(crew, di)) == will_pass
  })
}

test "the question has a take-out from before the revision, if that would pass" {
  with_page((crew, _) => {
    pat_takes_out(crew)
    crew.hand_in(new_vent)
    crew.try_out(crew.cy, [:clear, :needed_help(""), :clear])
    sam = ask_sam(crew, crew.cy)
    expect question(sam) == will_go_back
    sam.click("Yes, confirm")

    // A version that didn't pass doesn't use the reminder up.
    crew.hand_in(two_steps)
    di = hire("Di")
    crew.try_out(di, all_clear)
    expect question(ask_sam(crew, di)) == "{reminded} {will_pass}"
    expect not open_sheet(crew, di, di).received_text().contains(drains)
  })
}

test "the question has a take-out and the warnings that outlast it" {
  with_page((crew, kit) => {
    crew.warn(kit)
    pat_takes_out(crew)
    crew.hand_in(new_vent)
    crew.try_out(crew.cy, three_clear)
    sam = ask_sam(crew, crew.cy)
    expect question(sam).starts_with("{reminded} {will_pass} The 1 flag on version 1")
    sam.click("Yes, confirm")
    expect crew.stage() is :passed
  })
}

// ## Steps that turned clear

test "the question names a step once, and not one that still needs help" {
  with_crew(crew => {
    crew.hand_in(valve_steps)
    crew.arrange(crew.bo)
    for _ in 0..2 {
      crew.carry_out(crew.bo, [:needed_help(""), :needed_help(""), :clear])
      crew.send_back(crew.bo, "Look again")
    }

    crew.carry_out(crew.bo, [:clear, :needed_help(""), :needed_help("")])
    expect question(ask_sam(crew, crew.bo))
      == "Step 1 was handed in earlier as needing help, and is now clear. {will_go_back}"
  })
}

test "a senior is stopped once if a step turned clear while they were being asked" {
  with_crew(crew => {
    crew.hand_in(valve_steps)
    crew.try_out(crew.bo, three_clear)
    sam = ask_sam(crew, crew.bo)
    expect not sam.screen().contains("earlier")

    // The marks end as Sam saw them.
    crew.send_back(crew.bo, "Look again")
    crew.carry_out(crew.bo, [:clear, :needed_help(""), :clear])
    crew.send_back(crew.bo, "Look again")
    crew.carry_out(crew.bo, three_clear)
    wait(each(0s, 3s))  // The page has heard of it, or it hasn't yet.
    sam.click("Yes, confirm")
    expect crew.stage() is :to_confirm

    wait(3s)
    sam.click("Confirm the trial")
    expect sam.has_text(css("dialog[open]"), "Step 2 was handed in earlier")
    sam.click("Yes, confirm")
    expect crew.stage() is :passed
  })
}

// ## Warnings and waiting flags

const sams_warning = "Sam's warning on step 2, “Shut the red valve”: {danger}"

test "a senior is shown the warning before a revision passes" {
  with_page((crew, kit) => {
    crew.warn(kit)
    crew.hand_in(["Stop the pump", "Open the vent", "Shut the blue valve", "Read the gauge"])
    crew.try_out(crew.cy, List.filled(4, :clear))
    sam = ask_sam(crew, crew.cy)
    expect question(sam) == "{will_pass} The 1 flag {check_them} {sams_warning}"
    sam.click("Yes, confirm")
    expect crew.stage() is :passed
  })
}

test "they're shown the waiting flags too, which then lapse, and the tester isn't" {
  with_page((crew, kit) => {
    crew.hand_in(two_steps)
    crew.warn(kit)
    crew.flag(kit, 3, note: "It has no needle")
    crew.flag(kit, 1, note: "A mistake")
    crew.decide(3, :dismissed)
    crew.try_out(crew.cy, all_clear)
    sam = ask_sam(crew, crew.cy)
    expect question(sam)
      == "{will_pass} The 2 flags {check_them} {sams_warning} Kit's waiting flag on step 3, “Read the gauge”: It has no needle"
    expect crew.cy.send(Server.trials.sheet(crew.id, crew.cy.id)).at_stake == AtStake {}

    sam.click("Yes, confirm")
    expect kit.send(Server.agenda.own_flags()).map(it => it.report.fate)
      == [:dismissed, :lapsed, :ended]
    expect crew.decide(2, :upheld) fails e and e.message.contains("has lapsed")
    expect crew.decide(2, :upheld, version: 2) fails e and e.kind is :not_found
    expect kit.send(Server.handbook.entry(crew.id)).flagged_steps.is_empty()
  })
}

test "on a phone, a question that lists many flags opens at its top" {
  set_time_limit(2m)
  with_page((crew, kit) => {
    for step in 1..=3 { crew.flag(kit, step, note: "It's blue. ".repeat(45)) }
    crew.hand_in(two_steps)
    crew.try_out(crew.cy, all_clear)
    sam = ask_sam(crew, crew.cy)
    sam.click("Cancel")
    sam.resize(390, 700)
    sam.click("Confirm the trial")
    expect sam.bounding_box(css("dialog[open] p")).y > sam.bounding_box(css("dialog[open]")).y
  })
}

test "a trial that needed help leaves the flags as they are, and doesn't ask about them" {
  with_page((crew, kit) => {
    crew.warn(kit)
    crew.hand_in(two_steps)
    crew.try_out(crew.cy, stuck)
    sam = ask_sam(crew, crew.cy)
    expect question(sam) == will_go_back
    crew.flag(kit, 3)
    sam.click("Yes, confirm")
    entry = kit.send(Server.handbook.entry(crew.id))
    expect crew.stage() is :revising and entry.warnings.size == 1 and entry.flagged_steps == [2]
  })
}

test "a senior is stopped once if a flag is raised or upheld while they're being asked" {
  with_page((crew, kit) => {
    crew.hand_in(two_steps)
    crew.flag(kit, 1)
    crew.try_out(crew.cy, all_clear)
    sam = ask_sam(crew, crew.cy)
    if each(false, true) {
      crew.decide(1, :upheld, text: "Unseen")
    } else {
      crew.flag(kit, 3, note: "Unseen")
    }

    wait(each(0s, 3s))  // The page has heard of it, or it hasn't yet.
    sam.click("Yes, confirm")
    expect crew.stage() is :to_confirm and sam.screen().contains("raised or decided")

    wait(3s)
    sam.click("Confirm the trial")
    expect question(sam).contains("Unseen")
    sam.click("Yes, confirm")
    expect crew.stage() is :passed
  })
}
