import test_tabs { BrowserTab, css }
import server/scenarios { anonymous, becomes_true, wait }
import ../share/wording { Step, Wording }
import ./crew { Actor, Crew, all_clear, hire, stuck, two_steps, with_crew, words }
import ./screens { open_page }
import ./supervising
import ./trials

with scenarios

test "the handbook keeps the last version that passed, until another does" {
  with_crew(crew => {
    kit = hire("Kit", :crew)
    crew.hand_in(two_steps)
    crew.try_out(crew.bo, all_clear)
    expect kit.send(Server.handbook.entries()).is_empty()
    expect kit.refusal(Server.handbook.entry(crew.id)) == "That procedure isn't in the handbook."

    crew.confirm(crew.bo)
    crew.hand_in(["Open the new vent", "Shut the valve"])
    crew.run_trial(crew.cy, stuck)
    expect kit.send(Server.handbook.entry(crew.id)).wording == words(two_steps)

    crew.pass(["Open the new vent", "Shut the red valve"], hire("Di"))
    expect kit.send(Server.handbook.entries()).map(it => (it.version, it.tester)) == [(3, "Di")]
    expect anonymous().send(Server.handbook.entries()) fails e and e.kind is :signed_out
  })
}

test "the crew find a procedure by its chapter or its words, and can print them all"
    with test_tabs {
  with_crew(crew => {
    boiler = crew.assign("Light the boiler", crew.ann, area: :heat)
    boiler.pass(["Press the red button"], crew.bo)
    crew.pass(two_steps, crew.bo)

    tab = hire("Kit", :crew).open_tab("/handbook")
    expect tab.texts(css("main section")) == [
      "Heat and boilers Light the boiler 1 step · Ann · Mar 1, 2027",
      "Circulation loops Bleed the loop 2 steps · Ann · Mar 1, 2027",
    ]
    tab.type("Search", "VALVE bleed")
    expect tab.texts(css(".entry-cards strong")) == ["Bleed the loop"]
    tab.type("Search", "red valve")
    expect tab.is_visible("No procedure mentions that.")
    tab.click("Paper copy")
    expect tab.texts(css(".step"))
      == ["1 Press the red button", "1 Open the vent", "2 Shut the valve"]
  })
}

test "a search covers what to have at hand and the cautions, and needs every word" with test_tabs {
  with_crew(crew => {
    step = Step { id: 0, text: "Open the vent", caution: "The glycol is hot" }
    crew.save_draft(Wording { needs: "A bucket", steps: [step] })
    crew.hand_in_draft()
    crew.run_trial(crew.bo, [:clear])

    tab = hire("Kit", :crew).open_tab("/handbook")
    for search in ["BUCKET", "glycol vent"] {
      tab.type("Search", search)
      expect tab.texts(css(".entry-cards strong")) == ["Bleed the loop"]
    }

    tab.type("Search", "bucket wrench")
    expect tab.is_visible("No procedure mentions that.") and tab.count(css(".entry-cards")) == 0
  })
}

test "a reader ticks off steps, and is told if a newer version replaces them" with test_tabs {
  with_crew(crew => {
    crew.pass(two_steps, crew.bo)
    tab = hire("Kit", :crew).open_tab("/handbook")
    tab.click("Bleed the loop")
    expect tab.texts(css(".seal"))
      == ["Written by Ann. Bo followed it without help, and Sam confirmed that on Mar 1, 2027."]
    tab.click("Step 1 is done")
    expect tab.is_visible("1 of 2 done")

    crew.pass(["Stop the pump", "Open the vent", "Shut the valve"], crew.cy)
    expect becomes_true(5s, () => tab.is_visible("0 of 3 done"))
    expect tab.has_text(css("article"), "A newer version passed")
  })
}

test "a reader on a phone sees the warning each time, wherever they are in the steps"
    with test_tabs {
  with_crew(crew => {
    publish_long(crew, "Old", crew.bo)
    tab = open_page(crew, hire("Kit", :crew))
    tab.resize(390, 800)
    step = each(1, 20, 25)
    for (word, tester) in [("New", crew.cy), ("Newer", hire("Di"))] {
      tab.click("Step {step} is done")
      publish_long(crew, word, tester)
      wait(5s)
      expect tab.is_visible("{word} 0") and is_on_screen(tab, css("article [role=alert]"))
    }
  })
}

fn publish_long(crew: Crew, word: Str, tester: Actor) {
  crew.save_draft(Wording { steps: List.filled_by(25, id => Step { id, text: "{word} {id}" }) })
  crew.hand_in_draft()
  crew.run_trial(tester, List.filled(25, :clear))
}

// Whether it's all between the bars at the top and the bottom of a phone.
fn is_on_screen(tab: BrowserTab, target: Str) -> Bool {
  (box, top, bottom) = (
    tab.bounding_box(target),
    tab.bounding_box(css(".shell > header")),
    tab.bounding_box(css("header nav")),
  )
  top.y + top.height <= box.y and box.y + box.height <= bottom.y
}

test "a pass names who wrote and who confirmed it, whoever else had the routine" {
  with_crew(crew => {
    crew.hand_in(two_steps)
    crew.try_out(crew.bo, all_clear)
    hire("Sue", :senior).send(Server.supervising.confirm(crew.card(crew.bo)))
    crew.reassign(crew.cy)
    shown = crew.bo.send(Server.handbook.entry(crew.id))
    expect shown.author == "Ann" and shown.senior == "Sue"
    expect crew.bo.send(Server.trials.sheet(crew.id, crew.bo.id)).report.senior == "Sue"
  })
}
