// Trials, through the page.
import test_tabs { css }
import server/scenarios { becomes_true, kill, start, wait }
import ./crew { all_clear, stuck, two_steps, with_crew }
import ./screens { ask_sam, open_sheet, will_go_back }

with scenarios

test "a tester sees the steps once they begin, and a senior watches them mark" with test_tabs {
  with_crew(crew => {
    crew.hand_in(["Stop the pump", "Open the vent", "Shut the valve"])
    crew.arrange(crew.bo)
    path = "/trials/{crew.id}/{crew.bo.id}"
    (bo, sam) = (crew.bo.open_tab(path), crew.sam.open_tab(path))
    expect not bo.screen().contains("Open the vent")
    bo.click("Show the steps and begin")
    bo.click("Step 1 was clear")
    bo.click("Step 3 needed help")
    bo.type("Where did you get stuck?", "Which valve?")
    bo.click("Mark as needing help")
    expect bo.is_visible("You needed help: Which valve?") and bo.is_disabled("Hand in my marks")
    expect bo.texts(css("[aria-pressed=true]")) == ["Clear", "Needed help"]
    expect becomes_true(5s, () => sam.is_visible("1 clear, 1 needed help, 1 not marked"))
    expect not sam.is_visible("Confirm the trial") and not sam.is_visible("Step 2 was clear")

    bo.click("Step 2 was clear")
    bo.click("Hand in my marks")
    wait(3s)
    expect sam.texts(css(".step")) == [
      "1 Stop the pump Clear to Bo",
      "2 Open the vent Clear to Bo",
      "3 Shut the valve Bo needed help: Which valve?",
    ]
    expect sam.texts(css(".mark-strip .clear")) == ["1", "2"]
      and sam.texts(css(".mark-strip .stuck")) == ["3"]
    expect sam.texts(css(".tally p")) == ["2 clear, 1 needed help"]
    sam.click("Confirm the trial")
    expect sam.is_visible(will_go_back)
    sam.click("Yes, confirm")
    expect becomes_true(
      5s,
      () => bo.has_text(css("article"), "Sam confirmed this trial on Mar 1, 2027. Help was needed"),
    )
  })
}

test "a senior sends back marks that don't match what they saw" with test_tabs {
  with_crew(crew => {
    crew.hand_in(two_steps)
    crew.try_out(crew.bo, all_clear)
    path = "/trials/{crew.id}/{crew.bo.id}"
    sam = crew.sam.open_tab(path)
    sam.click("Send back…")
    sam.type("Why?", "I showed you the valve.")
    sam.click("Send back")

    bo = crew.bo.open_tab(path)
    expect bo.is_visible("Sent back for another look: I showed you the valve.")
    bo.click("Step 2 needed help")
    bo.click("Mark as needing help")
    expect crew.card(crew.bo).value.marks == [:clear, :needed_help("")]

    wait(3s)
    sam.click("Set aside…")
    sam.type("Why?", "The alarm went off.")
    sam.click("Set aside")
    expect becomes_true(5s, () => bo.is_visible("Sam set this trial aside: The alarm went off."))
    expect not bo.is_visible("Hand in my marks")
  })
}

test "marks last through a restart, and a confirmation through a bad network" with test_tabs {
  with_crew(crew => {
    crew.hand_in(two_steps)
    crew.try_out(crew.bo, all_clear)
    kill()
    start([])
    sam = ask_sam(crew, crew.bo)
    sam.set_network(each(:lost_request(1), :lost_reply(1), :repeat(5s)))
    sam.click("Yes, confirm")
    wait(45s)
    expect sam.has_text(css("article"), "Every step was clear, so this version passed.")
    expect not sam.screen().contains("changed since") and crew.stage() is :passed
  })
}

test "a mark that couldn't be saved isn't shown as made" with test_tabs {
  with_crew(crew => {
    crew.hand_in(two_steps)
    crew.arrange(crew.bo)
    bo = open_sheet(crew, crew.bo, crew.bo)
    bo.click("Show the steps and begin")
    bo.set_network(:offline)
    bo.click("Step 1 was clear")
    wait(1m)
    expect bo.texts(css(".tally p")) == ["2 not marked"]
    expect bo.has_text(css("body"), "The server can't be reached")
  })
}

test "a tester whose trial is called off is told so" with test_tabs {
  with_crew(crew => {
    crew.hand_in(two_steps)
    crew.arrange(crew.bo)
    path = "/trials/{crew.id}/{crew.bo.id}"
    (bo, sam) = (crew.bo.open_tab(path), crew.sam.open_tab(path))
    sam.click("Call off")
    expect sam.is_visible("Needs a tester")
    expect becomes_true(5s, () => bo.is_visible("That trial has been called off, or isn't yours."))
  })
}

test "a revision's tester is never sent the note to the author, what changed or where others stuck"
    with test_tabs {
  with_crew(crew => {
    crew.hand_in(two_steps)
    crew.run_trial(crew.bo, stuck)
    ann = crew.ann.open_tab("/routines/{crew.id}/write")
    ann.type("Step 2", "Shut the red valve")
    ann.click("Save and read it through")
    ann.type("What did you change?", "Named the valve")
    ann.click("Hand in version 2")
    crew.arrange(crew.cy)

    cy = crew.cy.open_tab("/")
    for label in ["Go to your trial", "Show the steps and begin"] { cy.click(label) }
    for label in ["Step 1 was clear", "Step 2 was clear", "Hand in my marks"] { cy.click(label) }
    crew.confirm(crew.cy)
    for label in ["Handbook", "Bleed the loop"] { cy.click(label) }
    expect cy.texts(css(".step-text")) == ["Open the vent", "Shut the red valve"]
    expect cy.received_text().contains("Shut the red valve")

    sam = crew.sam.open_tab("/routines/{crew.id}")
    for secret in ["Friday", "Named the valve", "Which valve?"] {
      expect sam.received_text().contains(secret) and not cy.received_text().contains(secret)
    }
  })
}
