import test_tabs { css }
import time
import server/scenarios { wait }
import ../share/assignment { Details }
import ./crew { Crew, all_clear, hire, id_of, make_senior, signed_in, stuck, two_steps, with_crew }
import ./people
import ./screens { cards, cards_on }

with scenarios

// What Sam, Ann and Bo are each asked to do.
fn duties(crew: Crew) -> List<List<Text>> {
  [crew.sam, crew.ann, crew.bo].map(person => cards(person.client))
}

test "at each stage, the routine is on the list of whoever has to act" with test_tabs {
  with_crew(crew => {
    expect duties(crew) == [[], ["Bleed the loop Write up what you were taught. Write"], []]
    crew.hand_in(two_steps)
    expect duties(crew) == [["Bleed the loop Ann has handed in version 1. Pick a tester"], [], []]
    crew.arrange(crew.bo)
    expect duties(crew) == [
      ["Bleed the loop Bo is testing Ann's steps. Watch the trial"],
      [],
      ["Bleed the loop Sam has asked you to test this. Go to your trial"],
    ]
    crew.carry_out(crew.bo, stuck)
    expect duties(crew)
      == [["Bleed the loop Bo has handed in their marks. Check the marks"], [], []]

    tab = crew.sam.open_tab("/")
    for label in ["Check the marks", "Confirm the trial", "Yes, confirm"] { tab.click(label) }
    expect duties(crew) == [[], ["Bleed the loop Version 1 has come back to you. Revise"], []]
    crew.pass(["Open the vent", "Shut the red valve"], crew.cy)
    expect duties(crew) == [[], [], []]
    expect crew.ann.open_tab("/").texts(css(".own-routines li")) == ["Bleed the loop Passed"]
    expect crew.bo.open_tab("/").texts(css(".own-trials li"))
      == ["Bleed the loop 1 clear, 1 needed help · Mar 1, 2027 Confirmed"]
  })
}

test "a tester who is made a senior isn't asked to check their own marks" {
  with_crew(crew => {
    crew.hand_in(two_steps)
    crew.try_out(crew.bo, all_clear)
    make_senior(crew.bo)
    expect crew.bo.send(Server.agenda.tasks()).map(it => it.duty) == []
  })
}

test "the soonest write-up comes first, and a senior hears of a late one" with test_tabs {
  with_crew(crew => {
    for (title, day) in [("Later", "2027-03-20"), ("Sooner", "2027-03-02")] {
      _ = crew.assign(title, crew.ann, due: time.Date.parse(day))
    }

    wait(72h)
    ann = crew.ann.open_tab("/")
    expect ann.texts(css(".tasks strong")) == ["Sooner", "Later", "Bleed the loop"]
    expect ann.is_visible("3 things are waiting for you.")
    expect cards(crew.sam.client) == ["Sooner Ann hasn't handed it in. Was due Mar 2, 2027 Open"]
  })
}

test "a senior's figures count a routine that's being revised in the handbook too" with test_tabs {
  with_crew(crew => {
    for title in ["One", "Two"] { _ = crew.assign(title, crew.bo) }
    crew.pass(two_steps, crew.bo)
    crew.hand_in(["Open the new vent", "Shut the valve"])
    tab = crew.sam.open_tab("/")
    expect tab.texts(css(".stats dd")) == ["2", "1", "0", "1"]
    crew.try_out(crew.cy, stuck)
    tab.reload()
    expect tab.texts(css(".stats dd")) == ["2", "0", "1", "1"]
    crew.confirm(crew.cy)
    tab.reload()
    expect tab.texts(css(".stats dd")) == ["3", "0", "0", "1"]
    expect tab.texts(css(".entry-cards strong")) == ["Bleed the loop"]
  })
}

test "the three newest passes are shown, newest first" with test_tabs {
  with_crew(crew => {
    for title in ["B", "D", "A", "C"] {
      crew.assign(title, crew.ann).pass(two_steps, crew.bo)
      wait(1h)
    }

    expect crew.cy.open_tab("/").texts(css(".entry-cards strong")) == ["C", "A", "D"]
  })
}

// ## When an author leaves

test "the seniors hear of each routine that's waiting for an author who has left" with test_tabs {
  with_crew(crew => {
    di = hire("Di")
    [_, revising, passed, retired] = ["Late", "Revising", "Passed", "Retired"].map(title => {
      due = if title == "Late" { time.Date.parse("2027-03-02") } else { none }
      crew.assign(title, di, due: due)
    }) else panic("there are four")

    for (routine, marks) in [(revising, stuck), (passed, all_clear)] {
      routine.hand_in(two_steps)
      routine.run_trial(crew.bo, marks)
    }

    retired.set_retired(true)
    wait(72h)
    sam = crew.sam.open_tab("/")
    crew.set_disabled(di, true)
    wait(3s)
    for tab in [copy sam, signed_in("admin").open_tab("/")] {
      expect cards_on(tab) == [
        "Late Di has left, so it needs another author. Was due Mar 2, 2027 Reassign",
        "Revising Di has left, so it needs another author. Reassign",
      ]
    }

    sam.click(css(".tasks li:last-child a"))
    expect sam.is_visible("Di has left, so this routine needs another author.")
    sam.click("Pick another author")
    sam.type("Who will write it", "Ann")
    sam.click("Reassign")
    expect sam.is_visible("Version 1 is back with Ann to revise.")
    expect not sam.is_visible("Pick another author")
    expect cards(crew.ann.client)[0] == "Revising Version 1 has come back to you. Revise"

    crew.set_disabled(di, false)
    sam.click("Today")
    expect cards_on(sam) == ["Late Di hasn't handed it in. Was due Mar 2, 2027 Open"]
  })
}

test "they also hear when its author's invitation is withdrawn" with test_tabs {
  with_crew(crew => {
    crew.sam.send(Server.people.invite("Ed", "ed@example.com", :apprentice))
    ed_id = id_of(crew.sam.client, "Ed")
    _ = crew.sam.send(Server.routines.assign(Details { title: "Drain" }, ed_id))
    expect cards(crew.sam.client) == []
    crew.sam.send(Server.people.withdraw(ed_id))
    expect cards(crew.sam.client) == ["Drain Ed has left, so it needs another author. Reassign"]
  })
}

test "even a senior who was once its author hears of it" {
  with_crew(crew => {
    crew.hand_in(two_steps)
    crew.run_trial(crew.bo, stuck)
    crew.reassign(crew.cy)
    make_senior(crew.ann)
    crew.set_disabled(crew.cy, true)
    expect crew.ann.send(Server.agenda.tasks()).map(it => it.duty) == [:reassign]
  })
}
