// A tap in the wrong place, as with a glove or to put a phone's keyboard away, loses no typing.
import test_tabs { BrowserTab, css }
import server/scenarios
import ./crew { Crew, two_steps, with_crew }
import ./screens { open_sheet }

with scenarios, test_tabs

fn type_and_tap_outside(tab: BrowserTab, field: Str) {
  tab.type(field, "Which vent?")
  tab.point_at(css("dialog[open]"), -20.0, -20.0)
  tab.pointer_down()
  tab.pointer_up()
  expect tab.count(css("dialog[open]")) == 1 and tab.value(field) == "Which vent?"
}

fn open_help(crew: Crew) -> BrowserTab {
  crew.hand_in(two_steps)
  crew.arrange(crew.bo)
  tab = open_sheet(crew, crew.bo, crew.bo)
  tab.click("Show the steps and begin")
  tab.click("Step 1 needed help")
  tab
}

test "a tester's note outlasts a tap outside its dialog" {
  with_crew(crew => type_and_tap_outside(open_help(crew), "Where did you get stuck?"))
}

test "a tester's note is still there to give again after a tap on Clear" {
  with_crew(crew => {
    tab = open_help(crew)
    tab.type("Where did you get stuck?", "Which vent?")
    tab.click("Mark as needing help")
    for _ in 0..2 { tab.click("Step 1 was clear") }
    tab.click("Step 1 needed help")
    expect tab.value("Where did you get stuck?") == "Which vent?"
  })
}

type SeniorsDialog = assign | details | reason | take_out | name | flag

test "what a senior types in any dialog outlasts a tap outside it, and Escape still cancels" {
  with_crew(crew => {
    crew.pass(["Open the old vent"], crew.cy)
    _ = open_help(crew)
    (path, presses, field): (Text, List<Text>, Text) = match each(SeniorsDialog.all) {
      :assign => ("/routines", ["Assign a routine"], "Note to the author")
      :details => ("/routines/{crew.id}", ["Manage", "Edit the details"], "Note to the author")
      :reason => ("/trials/{crew.id}/{crew.bo.id}", ["Set aside…"], "Why?")
      :name => ("/people", ["Change ann@example.com", "Correct the name"], "The right name")
      :flag => ("/handbook/{crew.id}", ["Flag step 1"], "What's wrong with it?")
      :take_out => ("/routines/{crew.id}", ["Manage", "Take it out of the handbook"], "Why?")
    }

    tab = crew.sam.open_tab(path)
    for label in presses { tab.click(label) }
    type_and_tap_outside(tab, field)
    tab.press("escape")
    expect tab.count(css("dialog[open]")) == 0
  })
}
