import test_tabs { css }
import server/scenarios { kill, start }
import ./crew { stuck, two_steps, with_crew, words }
import ./history

with scenarios

test "a draft lasts through a restart, and only its author can read or change it" {
  with_crew(crew => {
    crew.save_draft(words(["Open the vent"]))
    kill()
    start([])
    saved = crew.ann.send(Server.writing.desk(crew.id)).wording
    expect saved == words(["Open the vent"])

    proposal = crew.ann.send(Server.writing.review(crew.id)).proposal
    for (other, refusal) in [
      (crew.sam, "Only its author can write this routine."),
      (crew.bo, "That routine doesn't exist, or isn't assigned to you."),
    ] {
      expect other.refusal(Server.writing.desk(crew.id)) == refusal
      expect other.refusal(Server.writing.review(crew.id)) == refusal
      expect other.refusal(Server.writing.save(crew.id, Edit.of(saved, words(["No"])))) == refusal
      expect other.refusal(Server.writing.hand_in(Seen.of(proposal), "")) == refusal
    }
  })
}

test "a version needs a step, and something new" {
  with_crew(crew => {
    expect crew.hand_in([" "]) fails e and e.message == "Write at least one step first."
    crew.hand_in(["Open the vent"])
    expect crew.hand_in(["", "Open the vent "]) fails e
      and e.message == "Nothing has changed since version 1."

    crew.save_draft(Wording { steps: [Step { id: 1, caution: "It's hot" }] })
    expect crew.ann.send(Server.writing.review(crew.id)).obstacle
      == "Step 1 has a caution, but doesn't say what to do."
    expect crew.save_draft(Wording { steps: [Step { id: 1 }, Step { id: 1 }] }) fails e
      and e.message == "Two of those steps have the same id."
  })
}

test "a step that has only an invisible character is blank" {
  with_crew(crew => {
    expect crew.hand_in(["\u{200B}"]) fails e and e.message == "Write at least one step first."
  })
}

test "a screen that's behind can't overwrite a draft, or hand in words that it didn't show" {
  with_crew(crew => {
    crew.save_draft(words(["Open the vent"]))
    seen = crew.ann.send(Server.writing.review(crew.id)).proposal
    crew.save_draft(words(["Shut the vent"]))
    expect crew.ann.send(Server.writing.hand_in(Seen.of(seen), "")) fails e
      and e.code == "changed_elsewhere"
    expect crew.ann.send(Server.writing.save(crew.id, Edit.of(seen.wording, words([
      "Wait",
    ])))) fails e and e.code == "changed_elsewhere"
  })
}

fn longest(number: Int) -> Wording {
  (text, caution) = ("🧊".repeat(600), "🔥".repeat(300))
  steps = List.filled_by(60, index => Step { id: index, text, caution })
  Wording { needs: "{"🔧".repeat(998)}{number.zero_pad(2)}", steps }
}

test "the longest procedure can be saved again and handed in" {
  with_crew(crew => {
    for number in 1..=2 { crew.save_draft(longest(number)) }
    crew.hand_in_draft()
    expect crew.stage() is :needs_tester
  })
}

const at_the_limit = "A routine can have up to 50 versions. Your draft is kept. A senior can retire this routine and assign it anew."

test "a routine stops at 50 versions, and its record opens even if each is the longest" {
  set_time_limit(5m)
  with_crew(crew => {
    for number in 1..=50 {
      crew.save_draft(longest(number))
      crew.hand_in_draft(change_note: "📝".repeat(500))
    }

    expect crew.hand_in(two_steps) fails e and e.message == at_the_limit
    expect crew.ann.send(Server.writing.desk(crew.id)).wording == words(two_steps)
    crew.run_trial(crew.bo, List.filled(60, :clear))
    versions = crew.sam.send(Server.history.record(crew.id)).versions
    expect versions.size == 50 and versions[49].wording == longest(50)
    expect versions[49].outcome is :in_handbook
  })
}

// ## Through the page

test "an author writes, reorders and removes steps, and hands them in" with test_tabs {
  with_crew(crew => {
    tab = crew.ann.open_tab("/routines/{crew.id}/write")
    expect tab.is_visible("From the senior: As we did on Friday.")
    tab.type("Before you start", "A bucket")
    for index, text in ["Shut the vent", "Make coffee", "Open the vent"] {
      tab.type("Step {index + 1}", text)
      tab.click("Add a step")
    }

    tab.click("Add a caution to step 3")
    tab.type("Caution for step 3", "It's hot")
    tab.click("Remove step 1")
    tab.click("Undo")
    tab.click("Remove step 2")
    tab.press_in("Move step 2", "space")
    tab.press("up")
    tab.press("space")
    tab.click("Save and read it through")
    expect tab.texts(css(".needs p")) == ["A bucket"]
    expect tab.texts(css(".step")) == ["1 Caution: It's hot Open the vent", "2 Shut the vent"]

    tab.click("Hand in version 1")
    expect tab.is_visible("Needs a tester")
  })
}

test "steps that weren't saved are back after a reload" with test_tabs {
  with_crew(crew => {
    tab = crew.ann.open_tab("/routines/{crew.id}/write")
    tab.type("Step 1", "Open the vent")
    tab.click("Save draft")
    expect tab.is_visible("Your draft is saved.")
    tab.click("Add a step")
    tab.type("Step 2", "Shut the vent")
    tab.reload()
    expect tab.value("Step 1") == "Open the vent" and tab.value("Step 2") == "Shut the vent"
  })
}

test "a step that's too long is explained, and an empty draft can't be handed in" with test_tabs {
  with_crew(crew => {
    tab = crew.ann.open_tab("/routines/{crew.id}/write")
    tab.type("Step 1", "a".repeat(601))
    tab.click("Save draft")
    expect tab.is_visible("Keep a step to 600 characters, or split it.")
    tab.type("Step 1", "")
    tab.click("Save and read it through")
    expect tab.is_visible("Write at least one step first.") and tab.is_disabled("Hand in version 1")
  })
}

test "the read-through compares a revision with the last version, and a doubled space is a change"
    with test_tabs {
  with_crew(crew => {
    crew.hand_in(two_steps)
    tab = crew.ann.open_tab("/routines/{crew.id}/review")
    expect tab.is_visible("Nothing has changed since version 1.")
    expect not tab.is_visible("Compare with version 1") and tab.is_disabled("Hand in version 2")

    tab.click("Keep writing")
    tab.type("Step 2", "Shut the red valve")
    for label in ["Save and read it through", "Compare with version 1"] { tab.click(label) }
    expect tab.texts(css(".changes ins")) == ["red"] and tab.count(css(".changes del")) == 0

    tab.click("Keep writing")
    tab.type("Step 2", "Shut the  valve")
    for label in ["Save and read it through", "Hand in version 2"] { tab.click(label) }
    expect crew.summary().latest_version == 2
  })
}

test "a tester's note stays beside its step while the author revises" with test_tabs {
  with_crew(crew => {
    crew.hand_in(two_steps)
    crew.try_out(crew.bo, stuck)
    expect crew.ann.send(Server.writing.desk(crew.id)).snags.is_empty()
    crew.confirm(crew.bo)

    tab = crew.ann.open_tab("/routines/{crew.id}")
    tab.click("Revise the steps")
    expect tab.texts(css(".step-editors > li")).map(it => it.contains("Which valve?"))
      == [false, true]
    tab.click("Remove step 1")
    tab.type("Step 1", "Shut the red valve")
    expect tab.is_visible("Bo needed help: Which valve?")
      and tab.is_visible("It said: “Shut the valve”")

    tab.click("Save and read it through")
    tab.type("What did you change?", "Named the valve.")
    tab.click("Hand in version 2")
    expect tab.is_visible("What changed: Named the valve.")
    expect crew.ann.send(Server.writing.desk(crew.id)).snags.is_empty()
  })
}
