// What scenes often open, press and read on the page. crew.tests has the people and their calls.
import test_tabs { BrowserTab, css }
import server/scenarios { TestClient }
import ./crew { Actor, Crew, address_of }

// Types in a form's one field, and sends it.
pub fn fill_in(tab: BrowserTab, field: Str, text: Str, button: Str) {
  tab.type(field, text)
  tab.click(button)
}

pub fn sign_in_by_form(tab: BrowserTab, name: Str, password: Str) {
  tab.type("Email", address_of(name))
  tab.type("Password", password)
  tab.click("Sign in")
}

// ## Today

pub fn cards_on(tab: BrowserTab) -> List<Text> { tab.texts(css(".tasks li")) }

// What's waiting for someone, as they'd see it if they looked now.
pub fn cards(person: TestClient) -> List<Text> {
  tab = person.open_tab("/")
  shown = cards_on(tab)
  tab.close()
  shown
}

// ## The handbook

pub fn open_page(crew: Crew, reader: Actor) -> BrowserTab { reader.open_tab("/handbook/{crew.id}") }

pub fn open_pages_to_pull(reader: Actor) -> BrowserTab {
  tab = reader.open_tab("/handbook")
  tab.click("Pages to pull")
  tab
}

pub fn pull_lines(tab: BrowserTab) -> List<Text> { tab.texts(css(".pull-list li")) }

// ## Trials

pub fn open_sheet(crew: Crew, reader: Actor, tester: Actor) -> BrowserTab {
  reader.open_tab("/trials/{crew.id}/{tester.id}")
}

// Sam presses the button to confirm the marks that are handed in, and hasn't answered yet.
pub fn ask_sam(crew: Crew, tester: Actor) -> BrowserTab {
  sam = open_sheet(crew, crew.sam, tester)
  sam.click("Confirm the trial")
  sam
}

// What the question before confirming says below its heading.
pub fn question(tab: BrowserTab) -> Text { tab.texts(css("dialog[open] p")).join(" ") }

pub const will_pass = "This version will pass, and go in the handbook."
pub const will_go_back = "It will go back to its author to revise."
