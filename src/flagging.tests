// Someone flags a step of the handbook.
import calls { Seen }
import test_tabs { css }
import server/scenarios { wait }
import ./agenda
import ./crew { hire, two_steps, with_page }
import ./handbook
import ./managing
import ./screens { fill_in, open_page }

with scenarios, test_tabs

const flagged = "This step has been flagged. A senior has yet to decide."

test "a reader flags a step with a note, once, and keeps their ticks" {
  with_page((crew, kit) => {
    tab = open_page(crew, kit)
    tab.click("Step 1 is done")
    tab.click("Flag step 2")
    for note in [Text(" "), "x".repeat(501)] {
      fill_in(tab, "What's wrong with it?", note, "Flag it")
      expect tab.is_visible("Say why, in up to 500 characters.")
      by_hand = `{"id":"` + crew.id + `","version":1,"index":1,"note":"` + note + `"}`
      expect kit.client.post("/_calls/flagging/raise", by_hand).contains("Say why")
    }

    expect not tab.is_visible(flagged)
    fill_in(tab, "What's wrong with it?", "The valve is blue now", "Flag it")
    expect tab.count(css("dialog[open]")) == 0 and tab.is_checked("Step 1 is done")
    expect tab.texts(css(".step-body"))
      == ["Open the vent Flag", "{flagged} Shut the red valve Flag", "Read the gauge Flag"]

    tab.click("Flag step 2")
    fill_in(tab, "What's wrong with it?", "It's still blue", "Flag it")
    expect tab.is_visible("You've already flagged this step, and that's waiting for a senior.")
    expect crew.flag(kit, 4) fails e and e.message == "This version has no such step."
    crew.flag(kit, 3, note: "🧊".repeat(500))
  })
}

test "other readers see which steps are flagged, and are sent no note or name" {
  with_page((crew, kit) => {
    crew.flag(kit, 2, note: "The valve is blue now")
    crew.flag(kit, 3, note: "It has no needle")
    crew.flag(crew.cy, 2, note: "It was repainted")
    di = hire("Di").open_tab("/")
    for path in [Text("/handbook/{crew.id}"), "/handbook/all"] {
      di.visit(path)
      expect di.texts(css(".step:has(.flagged) .step-number")) == ["2", "3"]
      expect di.count(css(".flagged")) == 2
    }

    received = di.received_text()
    expect received.contains("Shut the red valve")
    for secret in [Text("is blue"), "needle", "repainted", `"Kit"`, `"Cy"`, kit.id, crew.cy.id] {
      expect (secret, received.contains(secret)) == (secret, false)
    }

    expect crew.stage() is :passed and crew.ann.open_tab("/").count(css(".tasks li")) == 0
  })
}

test "a flag that was typed for one version is saved on neither once the next has passed" {
  with_page((crew, kit) => {
    tab = open_page(crew, kit)
    tab.click("Flag step 1")
    tab.type("What's wrong with it?", "The vent is gone")
    crew.pass(two_steps, crew.cy)
    wait(each(0s, 3s))  // The page has heard of it, or it hasn't yet.
    tab.click("Flag it")
    expect tab.has_text(css("dialog[open]"), "This page has changed")
    expect tab.value("What's wrong with it?") == "The vent is gone"
    expect kit.send(Server.agenda.own_flags()).is_empty()
  })
}

test "only the version that's in the handbook can be flagged" {
  with_page((crew, kit) => {
    crew.hand_in(two_steps)
    expect crew.flag(kit, 1, version: each(0, 2, 3)) fails e and e.message.contains("has changed")
    crew.sam.send(
      each(
        Server.managing.set_retired(Seen.of(crew.summary()), true),
        Server.managing.take_out_of_handbook(crew.id, 1, "A new pump"),
      )
    )
    expect crew.flag(kit, 1) fails e and e.message.contains("has changed")
  })
}

test "the record has each flag under its version and step" {
  with_page((crew, kit) => {
    crew.flag(kit, 2, note: "The valve is blue now")
    crew.flag(kit, 3, note: "It has no needle")
    wait(1h)
    crew.flag(crew.cy, 2, note: "It was repainted")
    crew.hand_in(two_steps)
    ann = crew.ann.open_tab("/routines/{crew.id}")
    expect ann.count(css(".flag-story")) == 0
    ann.click("Version 1")
    expect [1, 2, 3].map(step => ann.texts(css(".step:nth-child({step}) .flag-story"))) == [
      [],
      [
        "Waiting Kit flagged it on Mar 1, 2027, 12:00 AM: The valve is blue now",
        "Waiting Cy flagged it on Mar 1, 2027, 1:00 AM: It was repainted",
      ],
      ["Waiting Kit flagged it on Mar 1, 2027, 12:00 AM: It has no needle"],
    ]
  })
}

test "people see just their own flags on Today, newest first, with what became of each" {
  with_page((crew, kit) => {
    tab = kit.open_tab("/")
    expect not tab.is_visible("Your flags")
    drain = crew.assign("Drain", crew.ann)
    drain.pass(two_steps, crew.bo)
    crew.flag(crew.cy, 1)
    for (routine, step) in [(crew, 3), (drain, 1), (crew, 2)] {
      routine.flag(kit, step)
      wait(1m)
    }

    expect tab.texts(css(".own-flags strong")) == [
      "Bleed the loop, step 2 of version 1",
      "Drain, step 1 of version 1",
      "Bleed the loop, step 3 of version 1",
    ]
    expect tab.texts(css(".own-flags .badge")) == ["Waiting", "Waiting", "Waiting"]

    // Cy flagged version 1, and can still test version 2.
    crew.pass(two_steps, crew.cy)
    drain.set_retired(true)
    tab.reload()
    expect tab.texts(css(".own-flags .badge"))
      == ["Lapsed undecided", "Resting while it's retired", "Lapsed undecided"]
    expect kit.send(Server.handbook.entry(crew.id)).flagged_steps.is_empty()
  })
}
