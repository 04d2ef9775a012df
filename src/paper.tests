// What's printed is the same whoever prints it.
import test_tabs { BrowserTab, css }
import server/scenarios { becomes_true }
import ./crew { Actor, Crew, all_clear, two_steps, with_page }

with scenarios, test_tabs

fn open_page(crew: Crew, reader: Actor) -> BrowserTab { reader.open_tab("/handbook/{crew.id}") }

fn printed_words(tab: BrowserTab) -> List<Text> {
  tab.set_printing(true)
  tab.texts(css("body"))
}

test "the notice of a newer version is on the reader's screen, and not on their paper" {
  set_time_limit(2m)
  with_page((crew, kit) => {
    tab = open_page(crew, kit)
    crew.hand_in(two_steps)
    crew.run_trial(crew.cy, all_clear)
    expect becomes_true(5s, () => tab.has_text(css("article"), "A newer version passed"))
    expect printed_words(tab) == printed_words(open_page(crew, crew.bo))
    expect tab.has_text(css("article"), "Shut the valve")
  })
}
