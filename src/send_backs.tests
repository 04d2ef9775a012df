// What's kept when a senior sends a tester's marks back.
import test_tabs { css }
import server/scenarios { kill, start, wait }
import ./crew { signed_in, three_clear, with_crew }
import ./handbook
import ./screens { ask_sam, question, will_go_back }
import ./supervising

with scenarios, test_tabs

const three_steps: [Str] = ["Stop the pump", "Open the vent", "Shut the valve"]

test "a sheet keeps each send-back, and a senior is told of the steps that turned clear" {
  with_crew(crew => {
    crew.hand_in(three_steps)
    crew.try_out(crew.bo, [:clear, :needed_help("Which valve?"), :clear])
    crew.send_back(crew.bo, "Look again")
    wait(1h)
    crew.carry_out(crew.bo, [:clear, :clear, :needed_help("How far?")])
    signed_in("admin")
      .send(Server.supervising.send_back(crew.card(crew.bo), "You did step 3 alone"))
    crew.carry_out(crew.bo, three_clear)

    path = "/trials/{crew.id}/{crew.bo.id}"
    sam = crew.sam.open_tab(path)
    sam.click("Confirm the trial")
    expect sam.has_text(
      css("dialog[open]"),
      "Steps 2 and 3 were handed in earlier as needing help, and are now clear.",
    )
    sam.click("Yes, confirm")
    expect crew.cy.send(Server.handbook.entry(crew.id)).version == 1

    kill()
    start([])
    for person in [crew.ann, crew.bo, crew.sam] {
      tab = person.open_tab(path)
      expect tab.texts(css(".send-backs li p")) == [
        "Sam sent these marks back on Mar 1, 2027, 12:00 AM: Look again",
        "Step 2 needed help: Which valve?",
        "Admin sent these marks back on Mar 1, 2027, 1:00 AM: You did step 3 alone",
        "Step 3 needed help: How far?",
      ]
      expect tab.texts(css(".send-backs .mark-strip .clear")) == ["1", "3", "1", "2"]
    }

    cy = crew.cy.open_tab(path)
    expect cy.is_visible("That trial has been called off, or isn't yours.")
    cy.visit("/handbook/{crew.id}")
    expect cy.is_visible("Shut the valve")
    for secret in ["Which valve?", "How far?", "Look again", "alone", "Admin"] {
      expect not cy.screen().contains(secret)
    }
  })
}

test "the question names a step once, and not one that still needs help" {
  with_crew(crew => {
    crew.hand_in(three_steps)
    crew.arrange(crew.bo)
    for _ in 0..2 {
      crew.carry_out(crew.bo, [:needed_help(""), :needed_help(""), :clear])
      crew.send_back(crew.bo, "Look again")
    }

    crew.carry_out(crew.bo, [:clear, :needed_help(""), :needed_help("")])
    expect question(ask_sam(crew, crew.bo))
      == "Step 1 was handed in earlier as needing help, and is now clear. {will_go_back}"
  })
}

test "a senior is stopped once if a step turned clear while they were being asked" {
  with_crew(crew => {
    crew.hand_in(three_steps)
    crew.try_out(crew.bo, three_clear)
    sam = ask_sam(crew, crew.bo)
    expect not sam.screen().contains("earlier")

    // The marks end as Sam saw them.
    crew.send_back(crew.bo, "Look again")
    crew.carry_out(crew.bo, [:clear, :needed_help(""), :clear])
    crew.send_back(crew.bo, "Look again")
    crew.carry_out(crew.bo, three_clear)
    wait(each(0s, 3s))  // The page has heard of it, or it hasn't yet.
    sam.click("Yes, confirm")
    expect crew.stage() is :to_confirm

    wait(3s)
    sam.click("Confirm the trial")
    expect sam.has_text(css("dialog[open]"), "Step 2 was handed in earlier")
    sam.click("Yes, confirm")
    expect crew.stage() is :passed
  })
}
