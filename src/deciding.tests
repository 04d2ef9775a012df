// A senior dismisses a flag, or upholds it with a warning, which they can later lift.
import calls { Edit }
import test_tabs { css }
import server/scenarios { kill, start, wait }
import ../share/fate { Fate }
import ./agenda
import ./apprentices
import ./crew { Actor, Crew, hire, make_senior, signed_in, two_steps, with_page }
import ./handbook
import ./people
import ./screens { cards, fill_in, open_page }

with scenarios, test_tabs

test "an upheld flag is decided once, and its warning is on the page, on paper and in the contents" {
  with_page((crew, kit) => {
    crew.flag(kit, 2, note: "The valve is blue now")
    wait(24h)
    (sam, admin) =
      (crew.sam.open_tab("/routines/{crew.id}"), signed_in("admin").open_tab("/routines/{crew.id}"))
    admin.click("Dismiss the flag on step 2, flagged by Kit")
    sam.click("Uphold the flag on step 2, flagged by Kit")
    for text in [Text(" "), "x".repeat(501)] {
      fill_in(sam, "Warning for readers", text, "Uphold")
      expect sam.is_visible("Say why, in up to 500 characters.")
    }

    fill_in(sam, "Warning for readers", "Shut the blue valve by the door", "Uphold")
    expect sam.count(css("dialog[open]")) == 0
    wait(each(0s, 3s))  // The admin's page has heard of it, or it hasn't yet.
    fill_in(admin, "Why?", "It's still red", "Dismiss")
    expect admin.is_visible("That flag has already been decided.")
    expect crew.flag(kit, 2) fails e and e.message.contains("its warning still stands")

    kill()
    start([])
    di = hire("Di").open_tab("/handbook")
    expect di.texts(css(".entry-cards .badge")) == ["Has a warning"]
    warned = "Warning, not tested Shut the blue valve by the door Added by Sam on Mar 2, 2027 Shut the red valve"
    di.click("Bleed the loop")
    expect di.texts(css(".step-body"))
      == ["Open the vent Flag", "{warned} Flag", "Read the gauge Flag"]
    di.visit("/handbook/all")
    expect di.texts(css(".step-body")) == ["Open the vent", warned, "Read the gauge"]
    expect not di.received_text().contains("is blue now")
  })
}

test "a page that's printed has its warnings, and no buttons" {
  set_time_limit(2m)
  with_page((crew, kit) => {
    crew.flag(kit, 1)
    crew.decide(1, :upheld, text: "It sticks")
    tab = open_page(crew, kit)
    tab.set_printing(true)
    expect tab.texts(css(".step-body"))[0]
      == "Warning, not tested It sticks Added by Sam on Mar 1, 2027 Open the vent"
  })
}

test "a dismissed flag leaves no sign for readers, and its flagger is told why, and can flag again" {
  with_page((crew, kit) => {
    before = kit.send(Server.handbook.entries())
    crew.flag(crew.cy, 2, note: "It's blue")
    sam = crew.sam.open_tab("/routines/{crew.id}")
    sam.click("Dismiss the flag on step 2, flagged by Cy")
    fill_in(sam, "Why?", "That's the other loop", "Dismiss")
    story = "Dismissed Cy flagged it on Mar 1, 2027, 12:00 AM: It's blue Sam dismissed it on Mar 1, 2027, 12:00 AM: That's the other loop"
    expect crew.cy.open_tab("/").texts(css(".flag-story")) == [story]
    expect sam.count(css(".open-flags")) == 0
    expect kit.send(Server.handbook.entries()) == before

    crew.flag(crew.cy, 2, note: "No, this one")
    sam.reload()
    expect sam.texts(css(".step:nth-child(2) .flag-story"))
      == [story, "Waiting Cy flagged it on Mar 1, 2027, 12:00 AM: No, this one"]
    crew.hand_in(two_steps)
    crew.arrange(crew.cy)
  })
}

test "any senior but its authors decides a routine's flags, even their own" {
  with_page((crew, kit) => {
    make_senior(crew.ann)
    if each(false, true) { crew.reassign(crew.cy) }

    crew.flag(kit, 2)
    expect crew.ann.open_tab("/routines/{crew.id}").count(css(".open-flags")) == 0
    for person in [crew.ann, crew.bo, kit] {
      expect Crew { ..crew, sam: person }.decide(1, :dismissed) fails e and e.kind is :forbidden
    }

    expect crew.decide(2, :upheld) fails e and e.kind is :not_found
    crew.flag(crew.sam, 1)
    crew.decide(2, :upheld)
    for person in [crew.ann, crew.bo, kit] {
      expect Crew { ..crew, sam: person }.lift(2) fails e and e.kind is :forbidden
    }

    _ = crew.sam.send(Server.people.correct_name(kit.id, Edit.of("Kit", "Kitty")))
    expect crew.sam.open_tab("/routines/{crew.id}").texts(css(".step:nth-child(2) .flag-story"))
      == ["Waiting Kitty flagged it on Mar 1, 2027, 12:00 AM: It's wrong"]
  })
}

// ## Today

test "each senior who may decide has one card for a routine, which counts its waiting flags" {
  with_page((crew, kit) => {
    admin = signed_in("admin")
    admin.send(Server.people.set_role(crew.ann.id, :senior))
    for (flagger, step) in [(kit, 2), (kit, 3), (crew.cy, 2)] { crew.flag(flagger, step) }
    for senior in [crew.sam.client, admin] {
      expect cards(senior) == ["Bleed the loop 3 flags are waiting for a decision. See the flags"]
    }

    for other in [crew.ann, crew.bo, kit] { expect cards(other.client) == [] }
    tab = crew.sam.open_tab("/")
    tab.click("See the flags")
    expect tab.texts(css(".open-flags strong")) == [
      "Step 2 of version 1: “Shut the red valve”",
      "Step 3 of version 1: “Read the gauge”",
      "Step 2 of version 1: “Shut the red valve”",
    ]

    for number in 1..=2 { crew.decide(number, :dismissed) }
    expect cards(admin) == ["Bleed the loop 1 flag is waiting for a decision. See the flags"]
    crew.decide(3, :dismissed)
    expect cards(admin) == [] and crew.stage() is :passed
  })
}

test "a warning sends the latest version back to its author, and it stays in the handbook" {
  with_page((crew, kit) => {
    crew.warn(kit)
    expect cards(crew.ann.client) == ["Bleed the loop Version 1 has come back to you. Revise"]
    expect cards(crew.sam.client) == [] and kit.send(Server.handbook.entry(crew.id)).version == 1
    expect crew.arrange(crew.cy) fails e and e.message == "That version has already passed."
    figures = crew.sam.send(Server.apprentices.standings())
    expect figures[0].name == "Ann" and figures[0].passed.size == 1

    crew.flag(kit, 3)
    crew.set_disabled(crew.ann, true)
    expect cards(crew.sam.client) == [
      "Bleed the loop Ann has left, so it needs another author. 1 flag is waiting for a decision. See the flags Reassign",
    ]
  })
}

test "a later version that has been handed in carries on, and shares its card with the flags" {
  with_page((crew, kit) => {
    crew.hand_in(two_steps)
    for step in [2, 3] { crew.flag(kit, step) }
    crew.decide(1, :upheld)
    expect crew.stage() is :needs_tester and cards(crew.ann.client) == []
    expect cards(crew.sam.client) == [
      "Bleed the loop Ann has handed in version 2. 1 flag is waiting for a decision. See the flags Pick a tester",
    ]
  })
}

// ## Lifting

test "lifting the last warning makes the routine passed again, and the record keeps it all" {
  with_page((crew, kit) => {
    for number, step in [2, 3] {
      crew.flag(kit, step, note: "Note {step}")
      crew.decide(number + 1, :upheld, text: "Warning {step}")
    }

    crew.set_disabled(crew.ann, true)
    wait(1h)
    sam = crew.sam.open_tab("/routines/{crew.id}")
    sam.click("Lift the warning on step 2, flagged by Kit")
    fill_in(sam, "Why?", "The old valve is back", "Lift")
    expect cards(crew.sam.client)
      == ["Bleed the loop Ann has left, so it needs another author. Reassign"]
    expect kit.send(Server.handbook.entry(crew.id)).warnings.map(it => it.words) == ["Warning 3"]
    expect crew.lift(1) fails e and e.message == "That flag has no standing warning."

    sam.click("Lift the warning on step 3, flagged by Kit")
    fill_in(sam, "Why?", " ", "Lift")
    expect sam.is_visible("Say why, in up to 500 characters.") and crew.stage() is :revising
    fill_in(sam, "Why?", "It's been mended", "Lift")
    expect crew.stage() is :passed and cards(crew.sam.client) == []
    expect sam.texts(css(".flag-story p")) == [
      "Kit flagged it on Mar 1, 2027, 12:00 AM: Note 2",
      "Sam upheld it with a warning on Mar 1, 2027, 12:00 AM: Warning 2",
      "Sam lifted the warning on Mar 1, 2027, 1:00 AM: The old valve is back",
      "Kit flagged it on Mar 1, 2027, 12:00 AM: Note 3",
      "Sam upheld it with a warning on Mar 1, 2027, 12:00 AM: Warning 3",
      "Sam lifted the warning on Mar 1, 2027, 1:00 AM: It's been mended",
    ]
    tab = open_page(crew, kit)
    expect tab.is_visible("Shut the red valve") and tab.count(css(".step-warning")) == 0
    crew.flag(kit, 2)
  })
}

fn fates(person: Actor) -> List<Fate> {
  person.send(Server.agenda.own_flags()).map(it => it.report.fate)
}

test "a retired routine's flags rest, and a take-out lapses those that wait" {
  with_page((crew, kit) => {
    for step in [2, 3] { crew.flag(kit, step, note: "Note {step}") }
    crew.decide(1, :upheld)
    crew.set_retired(true)
    expect cards(crew.sam.client) == [] and cards(crew.ann.client) == []
    expect crew.sam.open_tab("/routines/{crew.id}").count(css(".open-flags")) == 0
    expect crew.flag(kit, 1) fails e and e.message.contains("has left the handbook")
    expect crew.decide(2, :upheld) fails e and e.message == "This routine has been retired."
    expect crew.lift(1) fails e and e.message == "This routine has been retired."

    crew.set_retired(false)
    expect kit.send(Server.handbook.entry(crew.id)).warnings.size == 1
    expect cards(crew.sam.client)
      == ["Bleed the loop 1 flag is waiting for a decision. See the flags"]

    crew.take_out(1, "A new pump")
    expect crew.decide(2, :upheld) fails e and e.message.contains("has lapsed")
    expect cards(crew.sam.client) == []
    tab = kit.open_tab("/")
    expect tab.texts(css(".flag-story")) == [
      "Lapsed undecided Kit flagged it on Mar 1, 2027, 12:00 AM: Note 3",
      "Upheld Kit flagged it on Mar 1, 2027, 12:00 AM: Note 2 Sam upheld it with a warning on Mar 1, 2027, 12:00 AM: Take care",
    ]
    for secret in ["the vent", "red valve", "the gauge", "new pump"] {
      expect not tab.received_text().contains(secret)
    }

    sam = crew.sam.open_tab("/routines/{crew.id}")
    sam.click("Lift the warning on step 2, flagged by Kit")
    fill_in(sam, "Why?", "The old valve is back", "Lift")
    expect fates(kit) == [:lapsed, :lifted] and crew.stage() is :revising
  })
}

test "a warning that a later version ended stays ended once that's taken out" {
  with_page((crew, kit) => {
    crew.warn(kit)
    crew.pass(two_steps, crew.cy)
    crew.take_out(2, "A new pump")
    expect fates(kit) == [:ended]
    expect crew.lift(1) fails e and e.message == "That flag has no standing warning."
  })
}
