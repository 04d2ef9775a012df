import test_tabs { css }
import server/scenarios
import ./crew { hire, stuck, two_steps, with_crew }

test "a pass stays with whoever wrote it, and only confirmed trials count"
    with scenarios, test_tabs {
  with_crew(crew => {
    _ = crew.assign("Light the boiler", crew.bo)
    crew.hand_in(two_steps)
    crew.run_trial(crew.bo, stuck)
    expect crew.sam.send(Server.apprentices.standings())[0].passed.is_empty()
    crew.pass(["Open the vent", "Shut the red valve"], crew.cy)
    expect crew.sam.send(Server.apprentices.standings())[0].in_progress == 0
    crew.hand_in(["Open the new vent", "Shut the red valve"])
    crew.arrange(hire("Di"))
    crew.reassign(crew.bo)

    expect crew.sam.open_tab("/apprentices").texts(css("tbody tr"))
      == ["A Ann 0 0 Bleed the loop", "B Bo 2 1 None yet", "C Cy 0 1 None yet", "D Di 0 0 None yet"]
  })
}
