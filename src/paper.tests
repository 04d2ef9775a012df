// What's printed is the same whoever prints it.
import test_tabs { BrowserTab, css }
import server/scenarios { becomes_true, wait }
import ./crew { two_steps, with_page }
import ./screens { fill_in, open_page }

with scenarios, test_tabs

fn printed_words(tab: BrowserTab) -> List<Text> {
  tab.set_printing(true)
  tab.texts(css("body"))
}

test "the notice of a newer version is on the reader's screen, and not on their paper" {
  set_time_limit(2m)
  with_page((crew, kit) => {
    tab = open_page(crew, kit)
    crew.pass(two_steps, crew.cy)
    expect becomes_true(5s, () => tab.has_text(css("article"), "A newer version passed"))
    expect printed_words(tab) == printed_words(open_page(crew, crew.bo))
    expect tab.has_text(css("article"), "Shut the valve")
  })
}

type Meanwhile = ticks | flags | half_writes_a_flag | is_warned | is_replaced | loses_the_network

test "whatever has happened while a page was open, it prints as it would for anyone" {
  set_time_limit(5m)
  with_page((crew, kit) => {
    tab = open_page(crew, kit)
    match each(Meanwhile.all) {
      :ticks => tab.click("Step 1 is done")
      :flags => {
        tab.click("Flag step 1")
        fill_in(tab, "What's wrong with it?", "It sticks", "Flag it")
      }
      :half_writes_a_flag => {
        tab.click("Flag step 1")
        tab.type("What's wrong with it?", "It sti")
        tab.reload()
      }
      :is_warned => {
        crew.flag(kit, 1)
        crew.decide(1, :upheld)
      }
      :is_replaced => crew.pass(two_steps, crew.cy)
      :loses_the_network => {
        tab.set_network(:offline)
        wait(1m)
      }
    }

    wait(2s)
    fresh = open_page(crew, crew.bo)
    expect printed_words(tab) == printed_words(fresh)
    expect tab.bounding_boxes(css(".step-body")) == fresh.bounding_boxes(css(".step-body"))
    expect not tab.is_visible(css(":checked"))
  })
}
