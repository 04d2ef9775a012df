// The list of pages to pull. Each scene starts with version 1 of Ann's "Bleed the loop" in the
// handbook, confirmed on March 1.
import test_tabs { BrowserTab, css, role }
import server/scenarios { anonymous, becomes_true, kill, start, wait }
import ./crew { hire, stuck, two_steps, with_page }
import ./screens { open_pages_to_pull, pull_lines }

with scenarios, test_tabs

const week = 168h
const nothing = "There's nothing to pull."
const first_page = "Bleed the loop Version 1, confirmed on Mar 1, 2027"

fn links(tab: BrowserTab) -> List<Text> { tab.texts(css(".pull-list a")) }

test "there's nothing to pull while a page is in the handbook, even with a warning or a revision" {
  with_page((crew, kit) => {
    tab = open_pages_to_pull(kit)
    expect tab.title() == "Pages to pull" and tab.is_visible(nothing)
    crew.warn(kit)
    tab.reload()
    expect tab.is_visible(nothing)
    crew.hand_in(two_steps)
    tab.reload()
    expect tab.is_visible(nothing)

    visitor = anonymous().open_tab("/handbook/pull")
    expect visitor.is_visible("Password") and not visitor.is_visible(nothing)
    expect anonymous().send(Server.binder.pages_to_pull()) fails e and e.kind is :signed_out
  })
}

test "a replaced page names the next version that passed, after a restart, on a phone and on paper" {
  set_time_limit(2m)
  with_page((crew, kit) => {
    crew.hand_in(two_steps)
    crew.run_trial(crew.cy, stuck)
    wait(week)
    crew.pass_next(hire("Di"))
    expected: List<Text> = [
      "{first_page} Replaced by version 3 Print in its place: Bleed the loop, version 3",
    ]
    tab = open_pages_to_pull(kit)
    expect pull_lines(tab) == expected and not tab.is_visible(nothing)

    kill()
    start([])
    tab.reload()
    expect pull_lines(tab) == expected
    tab.resize(320, 640)
    expect pull_lines(tab) == expected and not tab.overflows_horizontally(css("html"))
    expect tab.is_visible(role(:button, "Print"))
    tab.set_printing(true)
    expect pull_lines(tab) == expected and not tab.is_visible(role(:button, "Print"))
    tab.set_printing(false)
    tab.click("Bleed the loop, version 3")
    expect tab.has_text(css(".eyebrow"), "3") and tab.has_text(css(".seal"), "Mar 8, 2027")
  })
}

test "a line keeps the title that was printed, and its link opens the renamed page" {
  with_page((crew, kit) => {
    crew.rename("Vent the north loop")
    crew.pass_next(crew.cy)
    tab = open_pages_to_pull(kit)
    expect pull_lines(tab)
      == ["{first_page} Replaced by version 2 Print in its place: Vent the north loop, version 2"]
    tab.click(css(".pull-list a"))
    expect tab.texts(css("h1")) == ["Vent the north loop"]
  })
}

test "a retired page is listed though the handbook is empty, until it's brought back" {
  with_page((crew, kit) => {
    crew.set_retired(true)
    tab = kit.open_tab("/handbook")
    expect not tab.is_visible("Paper copy")
    tab.click("Pages to pull")
    expect pull_lines(tab) == ["{first_page} Retired"] and links(tab).is_empty()
    crew.set_retired(false)
    expect becomes_true(5s, () => tab.is_visible(nothing)) and pull_lines(tab).is_empty()
  })
}

const pump_note =
  "Sam took version 1 out of the handbook on Mar 1, 2027, 12:00 AM: The pump was replaced"

test "a page that was taken out has the record's note, and still does once another passes" {
  with_page((crew, _) => {
    crew.take_out(1, "The pump was replaced")
    tab = open_pages_to_pull(crew.sam)
    expect pull_lines(tab) == ["{first_page} Taken out {pump_note}"] and links(tab).is_empty()
    expect crew.sam.open_tab("/routines/{crew.id}").texts(css(".take-out")) == [pump_note]

    crew.pass_next(crew.cy)
    tab.reload()
    expect pull_lines(tab)
      == ["{first_page} Taken out {pump_note} Print in its place: Bleed the loop, version 2"]
    expect tab.attribute(css(".pull-list a"), "href") == "/handbook/{crew.id}"
  })
}

test "only the seniors and the routine's present author get a take-out's note" {
  with_page((crew, kit) => {
    crew.take_out(1, "The pump was replaced")
    expect pull_lines(open_pages_to_pull(crew.ann)) == ["{first_page} Taken out {pump_note}"]
    crew.reassign(crew.cy)
    expect pull_lines(open_pages_to_pull(crew.cy)) == ["{first_page} Taken out {pump_note}"]
    for outsider in [kit, crew.bo, crew.ann] {
      expect outsider.send(Server.binder.pages_to_pull()).map(it => it.departure)
        == [:taken_out(none)]
      expect pull_lines(open_pages_to_pull(outsider)) == ["{first_page} Taken out"]
    }
  })
}

test "retiring a routine doesn't change what became of pages that had already left" {
  with_page((crew, _) => {
    wait(week)
    crew.pass_next(crew.cy)
    crew.take_out(2, "Wrong valve")
    for is_retired in [true, false] {
      crew.set_retired(is_retired)
      expect pull_lines(open_pages_to_pull(crew.sam)) == [
        "Bleed the loop Version 2, confirmed on Mar 8, 2027 Taken out Sam took version 2 out of the handbook on Mar 8, 2027, 12:00 AM: Wrong valve",
        "{first_page} Replaced by version 2",
      ]
    }
  })
}

test "a line names the version that replaced it, and links to the one that's there now" {
  with_page((crew, kit) => {
    for tester in [crew.cy, hire("Di")] { crew.pass_next(tester) }
    link = "Print in its place: Bleed the loop, version 3"
    expect pull_lines(open_pages_to_pull(kit)) == [
      "Bleed the loop Version 2, confirmed on Mar 1, 2027 Replaced by version 3 {link}",
      "{first_page} Replaced by version 2 {link}",
    ]
  })
}

test "a routine that's assigned anew is another routine, and one that never passed has no line" {
  with_page((crew, kit) => {
    crew.set_retired(true)
    wait(week)
    crew.assign("Bleed the loop", crew.cy).pass_next(crew.bo)
    expect pull_lines(open_pages_to_pull(kit)) == ["{first_page} Retired"]

    glycol = crew.assign("add glycol", hire("Di"))
    glycol.pass_next(crew.bo)
    glycol.set_retired(true)
    unpassed = crew.assign("Drain the tank", crew.ann)
    unpassed.hand_in(two_steps)
    unpassed.run_trial(crew.bo, stuck)
    unpassed.set_retired(true)
    expect pull_lines(open_pages_to_pull(kit))
      == ["add glycol Version 1, confirmed on Mar 8, 2027 Retired", "{first_page} Retired"]
  })
}

test "titles that differ only in spaces or in case, in any alphabet, go by their newest pass" {
  with_page((crew, kit) => {
    for title in ["Łuk tank", " łuk  tank", "ŁUK TANK", "łuk pump"] {
      other = crew.assign(title, crew.ann)
      other.pass_next(crew.bo)
      other.set_retired(true)
    }

    expect kit.send(Server.binder.pages_to_pull()).map(it => it.title)
      == ["łuk pump", "ŁUK TANK", " łuk  tank", "Łuk tank"]
  })
}
