import server/scenarios
import ./crew { Crew, all_clear, hire, make_senior, signed_in, stuck, two_steps, with_crew }
import ./history
import ./people

with scenarios

test "a version passes when a clear trial is confirmed, and no sooner" {
  with_crew(crew => {
    crew.hand_in(two_steps)
    expect crew.stage() is :needs_tester
    crew.arrange(crew.bo)
    expect crew.stage() is :in_trial
    crew.carry_out(crew.bo, all_clear)
    expect crew.stage() is :to_confirm
    crew.confirm(crew.bo)
    expect crew.stage() is :passed
    expect crew.arrange(crew.cy) fails e and e.message == "That version has already passed."
  })
}

test "one step that needed help stops a pass, and the revision needs a new tester" {
  with_crew(crew => {
    crew.hand_in(two_steps)
    crew.run_trial(crew.bo, each(stuck, stuck.reversed()))
    expect crew.stage() is :revising
    expect crew.arrange(crew.bo) fails e and e.message.contains("already tried this routine")

    crew.hand_in(["Open the vent", "Shut the red valve"])
    expect crew.stage() is :needs_tester
    expect crew.arrange(crew.bo) fails e and e.message.contains("already tried this routine")
    expect crew.sam.refusal(Server.supervising.arrange(crew.id, Seen.of(1), crew.cy.id))
      == "A newer version has been handed in."
    crew.run_trial(crew.cy, all_clear)
    expect crew.stage() is :passed

    sheet = crew.bo.send(Server.trials.sheet(crew.id, crew.bo.id))
    expect sheet.report.card.version == 1 and sheet.wording?.steps[1].text == "Shut the valve"
  })
}

test "the tester is an active apprentice who isn't the author, and there's one at a time" {
  with_crew(crew => {
    expect crew.arrange(crew.bo) fails e and e.message == "That version hasn't been handed in."
    crew.hand_in(two_steps)
    expect crew.arrange(crew.ann) fails e and e.message == "An author can't test their own routine."

    gone = hire("Di")
    crew.set_disabled(gone, true)
    for other in [crew.sam, hire("Kit", :crew), gone] {
      expect crew.arrange(other) fails e and e.message == "The tester has to be another apprentice."
    }

    crew.arrange(crew.bo)
    expect crew.arrange(crew.cy) fails e and e.message == "This routine is already in a trial."
    expect crew.hand_in(["Something else"]) fails e
      and e.message.starts_with("Version 1 is in a trial.")
  })
}

test "a trial can be called off until it begins, and after that it uses up the tester" {
  with_crew(crew => {
    crew.hand_in(two_steps)
    crew.arrange(crew.bo)
    expect crew.bo.send(Server.trials.sheet(crew.id, crew.bo.id)).wording is none
    crew.call_off(crew.bo)
    expect crew.bo.refusal(Server.trials.begin(crew.id)).contains("called off")

    crew.arrange(crew.bo)
    crew.bo.send(Server.trials.begin(crew.id))
    expect crew.sam.refusal(Server.supervising.call_off(crew.card(crew.bo)))
      == "This trial is under way."
    crew.set_aside(crew.bo, "The power went out.")
    expect crew.stage() is :needs_tester
    expect crew.arrange(crew.bo) fails e and e.message.contains("already tried this routine")
  })
}

test "a clear trial that was set aside can't be reopened or confirmed" {
  with_crew(crew => {
    crew.hand_in(two_steps)
    crew.try_out(crew.bo, all_clear)
    crew.set_aside(crew.bo, "Nobody watched.")
    crew.bo.send(Server.trials.begin(crew.id))
    refusal = "This trial has been set aside."
    expect crew.sam.refusal(Server.supervising.send_back(crew.card(crew.bo), "Again")) == refusal
    expect crew.confirm(crew.bo) fails e and e.message == refusal
  })
}

test "steps are marked by the tester, between beginning and handing in, and none is skipped" {
  with_crew(crew => {
    crew.hand_in(two_steps)
    crew.arrange(crew.bo)
    marking = Server.trials.mark(crew.id, 0, :clear)
    expect crew.bo.refusal(marking) == "This trial hasn't begun yet."
    crew.bo.send(Server.trials.begin(crew.id))
    for other in [crew.ann, crew.cy, crew.sam] {
      expect other.send(marking) fails e and e.kind is :not_found
    }

    for index in [-1, 2] {
      expect crew.bo.refusal(Server.trials.mark(crew.id, index, :clear))
        == "This version has no such step."
    }

    crew.bo.send(marking)
    expect crew.bo.refusal(Server.trials.hand_in(crew.card(crew.bo))) == "Mark step 2 first."
    expect crew.confirm(crew.bo) fails e and e.message == "This trial is under way."
    crew.carry_out(crew.bo, stuck)
    expect crew.bo.refusal(marking) == "This trial has already been handed in."
    crew.confirm(crew.bo)
    expect crew.bo.refusal(marking) == "This trial has already been confirmed."
  })
}

test "a senior can't confirm marks that have changed since they looked" {
  with_crew(crew => {
    crew.hand_in(two_steps)
    crew.try_out(crew.bo, stuck)
    as_it_was = crew.card(crew.bo)
    crew.sam.send(Server.supervising.send_back(as_it_was, "Are you sure?"))
    crew.carry_out(crew.bo, all_clear)
    expect crew.sam.send(Server.supervising.confirm(as_it_was)) fails e
      and e.code == "changed_elsewhere"
    expect crew.stage() is :to_confirm
  })
}

test "a tester can't hand in marks that were changed on another device" {
  with_crew(crew => {
    crew.hand_in(["Open the vent"])
    crew.arrange(crew.bo)
    crew.bo.send(Server.trials.begin(crew.id))
    crew.bo.send(Server.trials.mark(crew.id, 0, :needed_help("")))
    as_it_was = crew.card(crew.bo)
    crew.bo.send(Server.trials.mark(crew.id, 0, :clear))
    expect crew.bo.send(Server.trials.hand_in(as_it_was)) fails e and e.code == "changed_elsewhere"
  })
}

test "neither the tester nor the author can confirm, even once they're made a senior" {
  with_crew(crew => {
    crew.hand_in(two_steps)
    crew.try_out(crew.bo, all_clear)
    confirming = Server.supervising.confirm(crew.card(crew.bo))
    for person in [crew.ann, crew.bo] {
      expect person.send(confirming) fails e and e.kind is :forbidden
      make_senior(person)
      expect person.refusal(confirming).starts_with("Another senior has to")
      expect not person.send(Server.trials.sheet(crew.id, crew.bo.id)).may_supervise
    }
  })
}

test "a tester who is no longer an apprentice can't begin" {
  with_crew(crew => {
    crew.hand_in(two_steps)
    crew.arrange(crew.bo)
    signed_in("admin").send(Server.people.set_role(crew.bo.id, each(:crew, :senior)))
    expect crew.bo.refusal(Server.trials.begin(crew.id)).starts_with("Only an apprentice")
  })
}

test "a former author who is made a senior can't confirm their words under another's name" {
  with_crew(crew => {
    crew.hand_in(two_steps)
    crew.reassign(crew.bo)
    make_senior(crew.ann)
    Crew { ..crew, ann: crew.bo }.hand_in(["Open the vent", "Shut the valve."])
    crew.try_out(crew.cy, all_clear)
    expect crew.ann.refusal(Server.supervising.confirm(crew.card(crew.cy)))
      .starts_with("Another senior has to")
    expect not crew.ann.send(Server.trials.sheet(crew.id, crew.cy.id)).may_supervise
    crew.confirm(crew.cy)
    expect crew.stage() is :passed
  })
}

// The tester is told to wait for whoever arranged the trial, so that has to be a senior who can
// confirm it.
test "an author who is made a senior can't arrange their routine's trial" {
  with_crew(crew => {
    crew.hand_in(two_steps)
    make_senior(crew.ann)
    expect crew.ann.refusal(Server.supervising.arrange(crew.id, Seen.of(1), crew.bo.id))
      .starts_with("Another senior has to")
    expect not crew.ann.send(Server.history.record(crew.id)).may_arrange
  })
}
