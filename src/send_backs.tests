// What's kept when a senior sends a tester's marks back.
import test_tabs { css }
import server/scenarios { kill, start, wait }
import ./crew { signed_in, three_clear, with_crew }
import ./handbook
import ./supervising

with scenarios, test_tabs

const three_steps: [Str] = ["Stop the pump", "Open the vent", "Shut the valve"]

test "a sheet keeps each send-back, and a senior is told of the steps that turned clear" {
  with_crew(crew => {
    crew.hand_in(three_steps)
    crew.try_out(crew.bo, [:clear, :needed_help("Which valve?"), :clear])
    crew.send_back(crew.bo, "Look again")
    wait(1h)
    crew.carry_out(crew.bo, [:clear, :clear, :needed_help("How far?")])
    signed_in("admin")
      .send(Server.supervising.send_back(crew.card(crew.bo), "You did step 3 alone"))
    crew.carry_out(crew.bo, three_clear)

    path = "/trials/{crew.id}/{crew.bo.id}"
    sam = crew.sam.open_tab(path)
    sam.click("Confirm the trial")
    expect sam.has_text(
      css("dialog[open]"),
      "Steps 2 and 3 were handed in earlier as needing help, and are now clear.",
    )
    sam.click("Yes, confirm")
    expect crew.cy.send(Server.handbook.entry(crew.id)).version == 1

    kill()
    start([])
    for person in [crew.ann, crew.bo, crew.sam] {
      tab = person.open_tab(path)
      expect tab.texts(css(".send-backs li p")) == [
        "Sam sent these marks back on Mar 1, 2027, 12:00 AM: Look again",
        "Step 2 needed help: Which valve?",
        "Admin sent these marks back on Mar 1, 2027, 1:00 AM: You did step 3 alone",
        "Step 3 needed help: How far?",
      ]
      expect tab.texts(css(".send-backs .mark-strip .clear")) == ["1", "3", "1", "2"]
    }

    cy = crew.cy.open_tab(path)
    expect cy.is_visible("That trial has been called off, or isn't yours.")
    cy.visit("/handbook/{crew.id}")
    expect cy.is_visible("Shut the valve")
    for secret in ["Which valve?", "How far?", "Look again", "alone", "Admin"] {
      expect not cy.screen().contains(secret)
    }
  })
}
