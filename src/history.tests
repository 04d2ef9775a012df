import test_tabs { css }
import server/scenarios { wait }
import ./crew { all_clear, hire, stuck, two_steps, with_crew }

with scenarios

test "each version shows its own words and its own testers' marks" with test_tabs {
  with_crew(crew => {
    crew.hand_in(two_steps)
    crew.run_trial(crew.bo, stuck)
    crew.run_trial(hire("Di"), [:needed_help(""), :needed_help("There are two.")])
    crew.pass(["Stop the pump", "Open the vent", "Shut the red valve"], crew.cy)

    tab = crew.ann.open_tab("/routines/{crew.id}")
    expect tab.texts(css(".byline")) == ["In the handbook By Ann, Mar 1, 2027"]
    expect tab.texts(css(".step"))[2] == "3 Shut the red valve Clear to Cy"
    expect tab.texts(css(".trial-list a")) == ["Cy, version 2", "Di, version 1", "Bo, version 1"]
    expect tab.texts(css(".trial-list .stuck")) == ["1", "2", "2"]

    tab.click("Version 1")
    expect tab.texts(css(".byline .badge")) == ["Needed help"]
    expect tab.texts(css(".step")) == [
      "1 Open the vent Clear to Bo Di needed help",
      "2 Shut the valve Bo needed help: Which valve? Di needed help: There are two.",
    ]

    tab.click("Version 2")
    tab.click("Show changes")
    expect tab.texts(css(".changes ins")) == ["Stop the pump", "red"]
  })
}

test "a version that needed help passes unchanged, and the record keeps both trials"
    with test_tabs {
  with_crew(crew => {
    crew.hand_in(two_steps)
    crew.run_trial(crew.bo, stuck)
    tab = crew.sam.open_tab("/routines/{crew.id}")
    tab.type("Tester", "Cy")
    tab.click("Try it again unchanged")
    crew.carry_out(crew.cy, all_clear)
    crew.confirm(crew.cy)

    tab.reload()
    expect tab.texts(css(".step"))[1] == "2 Shut the valve Bo needed help: Which valve? Clear to Cy"
    tab.click("See it in the handbook")
    expect tab.texts(css(".eyebrow")) == ["Circulation loops · Version 1"]
    expect tab.has_text(css(".seal"), "Cy followed it without help")
  })
}

test "a senior is offered only fresh testers, and is told when there are none" with test_tabs {
  with_crew(crew => {
    crew.hand_in(two_steps)
    crew.run_trial(crew.bo, stuck)
    crew.hand_in(["Open the vent", "Shut the red valve"])
    expect not crew.ann.open_tab("/routines/{crew.id}").is_visible("Arrange the trial")

    expect crew.ann.send(Server.history.fresh_testers(crew.id))
      == FreshTesters { count: 1, choices: [] }

    tab = crew.sam.open_tab("/routines/{crew.id}")
    expect tab.texts(css("option")) == ["Choose a tester", "Cy"] and tab.is_visible("1 tester left")
    tab.type("Tester", "Cy")
    tab.click("Arrange the trial")
    expect tab.is_visible("Cy is testing version 2.")

    crew.carry_out(crew.cy, all_clear)
    crew.set_aside(crew.cy, "Nobody watched.")
    tab.reload()
    expect tab.has_text(css(".next-move"), "There's no apprentice left who can test this.")
    expect tab.is_visible("No confirmed trial") and not tab.is_visible("Clear to Cy")
  })
}

test "a senior is stopped once if a revision arrives as they pick a tester" with test_tabs {
  with_crew(crew => {
    crew.hand_in(two_steps)
    tab = crew.sam.open_tab("/routines/{crew.id}")
    tab.type("Tester", "Bo")
    crew.hand_in(["Something else"])
    wait(each(0s, 3s))  // The page has heard of it, or it hasn't yet.
    tab.click("Arrange the trial")
    expect crew.stage() is :needs_tester

    wait(3s)
    tab.click("Arrange the trial")
    expect tab.is_visible("Bo is testing version 2.")
  })
}

test "a tester can't open the routine's record, or another tester's trial" {
  with_crew(crew => {
    crew.hand_in(two_steps)
    crew.run_trial(crew.bo, stuck)
    crew.arrange(crew.cy)
    for other in [crew.bo, crew.cy, hire("Kit", :crew)] {
      expect other.send(Server.history.record(crew.id)) fails e and e.kind is :not_found
      expect other.send(Server.history.fresh_testers(crew.id)) fails e and e.kind is :not_found
    }

    expect crew.cy.send(Server.trials.sheet(crew.id, crew.bo.id)) fails e and e.kind is :not_found
  })
}
