// A senior takes a version out of the handbook, as wrong.
import test_tabs
import server/scenarios
import ./crew { Crew, all_clear, two_steps, with_crew }
import ./managing
import ./handbook

with scenarios

fn pass_first_version(crew: Crew) {
  crew.hand_in(two_steps)
  crew.run_trial(crew.bo, all_clear)
}

const revised: [Str] = ["Open the new vent", "Shut the valve"]

test "a version that was taken out gets no new trial, and its revision does" with test_tabs {
  with_crew(crew => {
    pass_first_version(crew)
    crew.sam.send(Server.managing.take_out_of_handbook(crew.id, 1))
    tab = crew.sam.open_tab("/routines/{crew.id}")
    expect not tab.is_visible("Try it again unchanged") and not tab.is_visible("Tester")
    expect crew.arrange(crew.cy) fails e
      and e.message == "That version was taken out of the handbook, so it has to be revised."

    crew.hand_in(revised)
    crew.run_trial(crew.cy, all_clear)
    expect crew.bo.send(Server.handbook.entry(crew.id)).version == 2
  })
}

test "taking a version out doesn't stop a trial of one that was already handed in" {
  with_crew(crew => {
    pass_first_version(crew)
    crew.hand_in(revised)
    crew.sam.send(Server.managing.take_out_of_handbook(crew.id, 1))
    crew.arrange(crew.cy)
    expect crew.stage() is :in_trial
  })
}
