// Getting about by the page's own links.
import test_tabs { css }
import server/scenarios
import ./crew { Actor, hire, two_steps, with_crew }

with scenarios, test_tabs

test "Today, in the bar, leads back to what's waiting" {
  with_crew(crew => {
    tab = crew.ann.open_tab("/handbook")
    tab.click("Today")
    expect tab.address() == "/" and tab.is_visible("Hello, Ann")
  })
}

// A link whose address can't be built is drawn as usual, but has no href.
test "every link on every screen has an address" {
  with_crew(crew => {
    crew.pass(two_steps, crew.bo)
    crew.hand_in(["Open the new vent", "Shut the valve"])
    crew.arrange(crew.cy)
    everyones: List<Text> = [
      "/",
      "/account",
      "/handbook",
      "/handbook/all",
      "/handbook/pull",
      "/handbook/{crew.id}",
    ]
    (record, trial): (Text, Text) = ("/routines/{crew.id}", "/trials/{crew.id}/{crew.cy.id}")
    screens: List<(Actor, List<Text>)> = [
      (crew.sam, [record, trial, "/routines", "/apprentices", "/people"]),
      (crew.ann, [record, trial, "{record}/write", "{record}/review"]),
      (crew.cy, [trial, "/nowhere"]),
      (crew.bo, []),
    ]
    for (person, own) in screens {
      tab = person.open_tab("/")
      for path in everyones + own {
        tab.visit(path)
        expect (path, tab.texts(css("a:not([href])"))) == (path, [])
      }
    }
  })
}

test "each link in the bar opens its own section" {
  with_crew(crew => {
    tab = each(crew.sam, crew.ann, hire("Kit", :crew)).open_tab("/account")
    for label in tab.texts(css("header nav a")) {
      tab.click(css("header nav a", text: label))
      expect tab.title() == label and tab.texts(css("header [aria-current=page]")) == [label]
    }
  })
}
